// Lemmas about a tree, and the terms that only its proofs use.

part of tree

pub spec fn Tree.has_all(self, ids: [Id]) -> Bool {
  every id in ids { id < @nodes.size }
}

pub spec fn Tree.are_distinct_words(self, ids: [Id]) -> Bool {
  has_no_repeats(ids) and @has_all(ids)
}

// What `next_words` returns.
pub spec fn Tree.children_of(self, ids: [Id]) -> [Id] {
  claim every id: Id {
    result.has(id) == (0 < id < @nodes.size and ids.has(@nodes[id].parent))
  }

  claim if has_no_repeats(ids) { @are_distinct_words(result) }

  id = ids.last() else return []
  @children_of(ids[..ids.size - 1]) + if id < @nodes.size { @nodes[id].children } else { [] }
}

pub spec fn Tree.are_distinct_slots(self, ids: [Id]) -> Bool {
  @are_distinct_words(ids) and every id in ids { @nodes[id].is_slot }
}

// What `next_slots` returns.
pub spec fn Tree.slots_of(self, ids: [Id]) -> [Id] {
  claim every id: Id {
    result.has(id) == (0 < id < @nodes.size and @nodes[id].is_slot and ids.has(@nodes[id].parent))
  }

  claim if has_no_repeats(ids) { @are_distinct_slots(result) }

  id = ids.last() else return []
  @slots_of(ids[..ids.size - 1]) + if @slot_by_parent.get(id) is some(slot) { [slot] } else { [] }
}

pub spec fn Tree.is_parent(self, id: Id) -> Bool {
  id < @nodes.size and @nodes[id].children.size > 0
}

pub proof fn only_parents_are_followed(words: Tree, ids: [Id]) {
  decreases ids.size

  parents = ids.filter(id => words.is_parent(id))
  claim words.children_of(parents) == words.children_of(ids)
  claim words.slots_of(parents) == words.slots_of(ids)

  if ids.last() is some(last) {
    start = ids[..ids.size - 1]
    only_parents_are_followed(words, start)
    prove words.is_parent(last) or not words.slot_by_parent.has(last)
  }
}

// The ids that are below some end, from the lowest.
spec fn in_order(ids: [Id], end: Size) -> [Id] {
  decreases end
  claim result.strictly_sorted((a, b) => a < b)
  claim every id: Id { result.has(id) == (id < end and ids.has(id)) }

  if end == 0 { return [] }
  id = Id(end - 1)
  in_order(ids, id) + if ids.has(id) { [id] } else { [] }
}

spec fn Tree.have_parent(self, ids: [Id], parent: Id) -> Bool {
  any id in ids { id < @nodes.size and @nodes[id].parent == parent }
}

// The words that a typed word can stand for, after any of these.
pub spec fn Tree.readings_after(self, ids: [Id], typed: [u8]) -> [Id] {
  claim every id: Id {
    result.has(id)
      == (0 < id < @nodes.size
        and ids.has(@nodes[id].parent)
        and (spells(typed, @nodes[id])
          or ((abbreviates(typed, @nodes[id]) or @takes(id, typed))
            and every rival in 1..@nodes.size {
              not (ids.has(@nodes[rival].parent) and spells(typed, @nodes[rival]))
            })))
  }

  claim if has_no_repeats(ids) { @are_distinct_words(result) }

  prove every other in 1..@nodes.size {
    @children_of(ids).has(Id(other)) == ids.has(@nodes[other].parent)
  }

  @matching(@children_of(ids), @slots_of(ids), typed)
}

// What `matches` returns.
pub spec fn Tree.matching(self, options: [Id], slots: [Id], typed: [u8]) -> [Id] {
  claim every id: Id {
    result.has(id)
      == (id < @nodes.size
        and if any rival in options { rival < @nodes.size and spells(typed, @nodes[rival]) } {
          options.has(id) and spells(typed, @nodes[id])
        } else {
          (options.has(id) and abbreviates(typed, @nodes[id]))
            or (slots.has(id) and every other in options {
              not (other < @nodes.size
                and @nodes[other].parent == @nodes[id].parent
                and abbreviates(typed, @nodes[other]))
            })
        })
  }

  claim if has_no_repeats(options) { @are_distinct_words(result) }

  spelled = options.filter(id => id < @nodes.size and spells(typed, @nodes[id]))
  if not spelled.is_empty() { return spelled }
  abbreviated = options.filter(id => id < @nodes.size and abbreviates(typed, @nodes[id]))
  if slots.is_empty() { return abbreviated }
  taking = slots.filter(id => id < @nodes.size and not @have_parent(abbreviated, @nodes[id].parent))
  in_order(abbreviated + taking, @nodes.size)
}

// The options that have a spelling which starts with the text.
pub spec fn Tree.started(self, options: [Id], typed: [u8]) -> [Id] {
  options.filter(id => id < @nodes.size and starts(typed, @nodes[id]))
}

// One entry of what `next_words_by_form` returns.
pub spec fn Tree.filed_under(self, options: [Id], form: [u8]) -> [Id] {
  claim every id in result { options.has(id) }
  claim if has_no_repeats(options) { @are_distinct_words(result) }

  if form.size == 0 { [] } else { @started(options, form) }
}

pub spec fn starts(typed: [u8], node: Node) -> Bool {
  not node.is_slot and any spelling in node.spellings { spelling.starts_with(typed) }
}

// Whether all that has changed is that there are new nodes, and that this one has new children.
spec fn grew_under(parent: Int, before: [Node], after: [Node]) -> Bool {
  before.size <= after.size and every id, node in before {
    after[id] == if id == parent { Node { ..node, children: after[id].children } } else { node }
  }
}

// The words under a node depend only on the nodes from there on.
proof fn words_stay(before: Tree, after: Tree, parent: Int, words: [Word]) {
  require before.has_words(parent, words), before.nodes.size <= after.nodes.size
  require every id in parent..before.nodes.size { after.nodes[id] == before.nodes[id] }
  decreases before.nodes.size - parent
  claim after.has_words(parent, words)

  prove every at, word in words {
    after.has_words(before.nodes[parent].children[at], word.children)
  } by {
    words_stay(before, after, before.nodes[parent].children[at], word.children)
  }
}

pub proof fn readings_honor_full_spellings(words: Tree, id: Int, phrase: Phrase) {
  decreases phrase.size
  claim if words.is_reading(id, phrase) { words.honors_full_spellings(id, phrase) }

  if phrase.size > 0 and 0 < id < words.nodes.size {
    readings_honor_full_spellings(words, words.nodes[id].parent, phrase[..phrase.size - 1])
  }
}

pub proof fn full_phrase_has_one_reading(words: Tree, id: Int, phrase: Phrase) {
  decreases phrase.size
  claim if words.is_in_full(id, phrase) or words.is_typed_in_full(id, phrase) {
    words.is_only_reading(id, phrase) and words.spells_dangerous_words(id, phrase)
  }

  if phrase.size > 0 and 0 < id < words.nodes.size {
    full_phrase_has_one_reading(words, words.nodes[id].parent, phrase[..phrase.size - 1])
  }
}

proof fn full_phrase_starts_in_full(words: Tree, phrase: Phrase, count: Int) {
  require 0 <= count <= phrase.size
  require every id: Id { not words.is_in_full(id, phrase[..count]) }
  decreases phrase.size
  claim every id: Id { not words.is_in_full(id, phrase) }

  if count < phrase.size {
    full_phrase_starts_in_full(words, phrase[..phrase.size - 1], count)
  }
}

proof fn ascii_bytes_are_chars(text: [u8]) {
  require is_utf8(text)
  claim every byte in text { byte >= 128 or utf8_chars(text).has(Int(byte)) }
}

// No other word starts as a slot's name does.
pub proof fn slot_takes_its_name(words: Tree, id: Int) {
  require 0 < id < words.nodes.size

  node = words.nodes[id]
  claim if node.is_slot { words.takes(id, node.spellings[0]) }
}

// Each word on the way to a reading is a reading of the phrase so far.
pub proof fn path_is_read(words: Tree, id: Int, phrase: Phrase) {
  require words.is_reading(id, phrase)
  decreases phrase.size
  claim words.path(id).size == phrase.size
  claim every at, step in words.path(id) { words.is_reading(step, phrase[..at + 1]) }

  if phrase.size > 0 {
    path_is_read(words, words.nodes[id].parent, phrase[..phrase.size - 1])
  }
}

// If a phrase could be meant for a word that isn't one of its readings, a full spelling is the
// cause.
pub proof fn only_spelling_rules_out(words: Tree, id: Int, other: Int, phrase: Phrase) {
  require words.is_reading(id, phrase), words.could_be_meant(other, phrase)
  decreases phrase.size
  claim words.is_reading(other, phrase) or words.outspells(id, other, phrase)

  if phrase.size > 0 {
    only_spelling_rules_out(
      words,
      words.nodes[id].parent,
      words.nodes[other].parent,
      phrase[..phrase.size - 1],
    )
  }
}

pub proof fn safe_path_is_reached(words: Tree, id: Int, phrase: Phrase) {
  require words.is_safe_reading(id, phrase)
  decreases phrase.size
  claim words.path(id).size == phrase.size
  claim every at, step in words.path(id) {
    words.nodes[step].is_slot or reaches(phrase[at], words.nodes[step])
  }

  if phrase.size > 0 {
    safe_path_is_reached(words, words.nodes[id].parent, phrase[..phrase.size - 1])
  }
}

pub proof fn paths_nest(words: Tree, id: Int, above: Id) {
  decreases id
  claim if words.path(id).has(above) { words.path(above).is_prefix_of(words.path(id)) }

  if 0 < id < words.nodes.size { paths_nest(words, words.nodes[id].parent, above) }
}

// The names that a word is written by lead back to it.
pub proof fn names_are_in_full(words: Tree, id: Int) {
  require 0 <= id < words.nodes.size
  decreases id
  claim words.is_in_full(id, small_words(words.nodes[id].phrase))

  if id > 0 {
    node = words.nodes[id]
    names_are_in_full(words, node.parent)

    // A word's names are its parent's, and then its own.
    pattern.one_more_word(words.nodes[node.parent].phrase.lower_ascii(), node.spellings[0])
  }
}

pub proof fn names_follow_the_path(words: Tree, id: Int) {
  require 0 <= id < words.nodes.size
  decreases id

  names = small_words(words.nodes[id].phrase)
  claim names.size == words.path(id).size
  claim every at, step in words.path(id) {
    names[at] == words.nodes[step].name.lower_ascii()
      and names_slot(names[at]) == words.nodes[step].is_slot
  }

  if id > 0 {
    node = words.nodes[id]
    names_follow_the_path(words, node.parent)
    pattern.one_more_word(words.nodes[node.parent].phrase.lower_ascii(), node.spellings[0])
  }
}

// No two words are written by the same names.
pub proof fn names_differ(words: Tree, id: Int, other: Int) {
  require 0 <= id < words.nodes.size, 0 <= other < words.nodes.size
  claim if words.nodes[id].phrase == words.nodes[other].phrase { id == other }

  names_are_in_full(words, id)

  // The same goes for the other word.
  names_are_in_full(words, other)
  full_phrase_has_one_reading(words, id, small_words(words.nodes[id].phrase))
  full_phrase_has_one_reading(words, other, small_words(words.nodes[other].phrase))
}

pub proof fn path_is_linked(words: Tree, id: Int) {
  decreases id

  path = words.path(id)
  claim every at, step in path {
    words.nodes[step].parent == if at == 0 { root } else { path[at - 1] }
  }

  if 0 < id < words.nodes.size { path_is_linked(words, words.nodes[id].parent) }
}

pub proof fn only_started_words_match(words: Tree, options: [Id], slots: [Id], typed: [u8]) {
  started = words.filed_under(options, typed)
  claim words.matching(started, slots, typed) == words.matching(options, slots, typed)
  claim words.filed_under(started, typed) == started

  filter_twice(
    options,
    id => id < words.nodes.size and starts(typed, words.nodes[id]),
    id => id < words.nodes.size and spells(typed, words.nodes[id]),
  )
  filter_twice(
    options,
    id => id < words.nodes.size and starts(typed, words.nodes[id]),
    id => id < words.nodes.size and abbreviates(typed, words.nodes[id]),
  )
}

pub proof fn filter_twice(ids: [Id], loose: fn(Id) -> Bool, strict: fn(Id) -> Bool) {
  require every id in ids { loose(id) or not strict(id) }
  claim ids.filter(loose).filter(strict) == ids.filter(strict)
}

// What `counterparts_in` returns. The parents of two counterparts are counterparts too.
pub spec fn Tree.is_paired(self, other: Tree, counterparts: Map<Id, Id>) -> Bool {
  counterparts.get(root) == root
    and (every id, counterpart in counterparts {
      id < @nodes.size
        and counterpart < other.nodes.size
        and (id == root or counterparts.get(@nodes[id].parent) == other.nodes[counterpart].parent)
    })
    and every id, counterpart in counterparts {
      every rival, same in counterparts { same != counterpart or rival == id }
    }
}

pub proof fn counterparts_nest_alike(
  words: Tree,
  other: Tree,
  counterparts: Map<Id, Id>,
  id: Id,
  counterpart: Id,
  above: Id,
  later_above: Id,
) {
  require words.is_paired(other, counterparts)
  require counterparts.get(id) == counterpart, counterparts.get(above) == later_above
  decreases id
  claim words.path(id).has(above) == other.path(counterpart).has(later_above)

  if id != root {
    (parent, later_parent) = (words.nodes[id].parent, other.nodes[counterpart].parent)
    counterparts_nest_alike(words, other, counterparts, parent, later_parent, above, later_above)
  }
}

// Whether each of these words has its counterpart among the others, and the reverse.
pub spec fn are_counterparts(counterparts: Map<Id, Id>, ids: [Id], later_ids: [Id]) -> Bool {
  (every id in ids {
    counterparts.get(id) is some(counterpart) and later_ids.has(counterpart)
  })
    and every counterpart in later_ids {
      any id in ids { counterparts.get(id) == counterpart }
    }
}

pub proof fn filters_pair_up(
  counterparts: Map<Id, Id>,
  ids: [Id],
  later_ids: [Id],
  keep: fn(Id) -> Bool,
  keep_later: fn(Id) -> Bool,
) {
  require are_counterparts(counterparts, ids, later_ids)
  require every id, counterpart in counterparts { keep(id) == keep_later(counterpart) }

  (kept, later_kept) = (ids.filter(keep), later_ids.filter(keep_later))
  claim are_counterparts(counterparts, kept, later_kept)
    and kept.is_empty() == later_kept.is_empty()

  prove are_counterparts(counterparts, kept, later_kept)
}
