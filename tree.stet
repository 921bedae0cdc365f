// The words of a vocabulary, and the rule for which of them a typed word can stand for.

part rules/tree, proofs/tree

import json { Json }
import ./pattern { small_words }

pub type MinLength = Int where it >= 1

// One word of a command, along with the words that may follow it.
pub data Word is Json {
  // A name in angle brackets, such as "<host>", makes this a slot, which takes a typed word as its
  // value.
  name: Text,
  // Other spellings, which can be shortened just as the name can.
  aliases: List<Text> = [],
  // The fewest characters that an abbreviation may have. A full spelling always works.
  min_length: MinLength = 1,
  // A dangerous word has to be spelled out, as its name or as one of its aliases. None of those
  // may be the start of another. A start of one still casts doubt on the words beside it.
  is_dangerous: Bool = false,
  // A reserved word is matched like any other, but neither it nor a word under it is a command. It
  // keeps other commands from taking the abbreviations of one that's planned or retired.
  is_reserved: Bool = false,
  // A word with no children ends a command. Set this if a word with children can end one too.
  stands_alone: Bool = false,
  children: List<Word> = [],
}

// What a phrase is if it ends at some word.
pub type Role = command | group | reserved

// A word's position in its tree. A word comes after its parent.
pub type Id = Size

// The root stands for the empty phrase, and the first words of commands are its children.
pub const root: Id = 0

pub data Node {
  // The names of the words that lead here, such as "show interfaces".
  phrase: Text,
  // The name, just as it was given.
  name: Text = "",
  // The name and then the aliases, in small letters. What's typed is put in small letters too
  // before it's matched against them.
  spellings: List<Text> = [],
  min_length: MinLength = 1,
  is_dangerous: Bool = false,
  // A slot's one spelling is its name, which no typed word spells or abbreviates.
  is_slot: Bool = false,
  role: Role,
  parent: Id,
  children: List<Id> = [],
}

pub type Tree {
  pub readonly nodes: List<Node>,
  by_spelling: Map<(Id, Text), Id>,
  slot_by_parent: Map<Id, Id>,
}
  claim @nodes.size > 0
  // Parents and children agree with each other.
  claim every id in 1..@nodes.size {
    @nodes[id].parent < id and @nodes[@nodes[id].parent].children.has(id)
  }
  claim every id, node in @nodes {
    every child in node.children { 0 < child < @nodes.size and @nodes[child].parent == id }
  }
  claim every node in @nodes { has_no_repeats(node.children) }
  // Every spelling leads to its own word, so siblings never share one.
  claim every id in 1..@nodes.size {
    every spelling in @nodes[id].spellings { @by_spelling.get((@nodes[id].parent, spelling)) == id }
  }
  claim every key, id in @by_spelling {
    0 < id < @nodes.size and @nodes[id].parent == key.0 and @nodes[id].spellings.has(key.1)
  }
  claim every node in @nodes {
    every spelling in node.spellings { pattern.is_form(spelling) and pattern.is_small(spelling) }
  }
  // A word is written as its name, after the names that lead to it.
  claim @nodes[root].phrase == "" and @nodes[root].role is :group
  claim every id in 1..@nodes.size {
    node = @nodes[id]
    node.spellings.size > 0
      and node.spellings[0] == node.name.lower_ascii()
      and node.phrase
        == if node.parent == root {
          node.name
        } else {
          @nodes[node.parent].phrase + " " + node.name
        }
  }
  claim every node in @nodes {
    if node.is_dangerous {
      every spelling in node.spellings { not cuts_short(spelling, node.spellings) }
    }
  }
  // Only a slot's name starts with "<".
  claim every node in @nodes {
    if node.is_slot {
      node.spellings.size == 1 and names_slot(node.spellings[0]) and not node.is_dangerous
    } else {
      every spelling in node.spellings { not spelling.starts_with("<") }
    }
  }
  // A word has at most one slot under it, and the root has none.
  claim every id, node in @nodes {
    if node.is_slot { @slot_by_parent.get(node.parent) == id }
  }
  claim every parent, id in @slot_by_parent {
    root < parent < id < @nodes.size and @nodes[id].is_slot and @nodes[id].parent == parent
  }

pub type WordProblem =
  | bad_spelling(Text)
  | spelling_in_use(Text)
  | abbreviates_dangerous(Text)
  | starts_like_slot(Text)
  | slot_comes_first
  | second_slot
  | slot_is_dangerous
  | slot_has_alias
  | slot_has_min_length

// Says which word was refused, by the names that lead to it.
pub data InvalidWord { phrase: Text, problem: WordProblem }

InvalidWord is Shown {
  fn text(self) -> Text {
    reason = match @problem {
      :bad_spelling(spelling) if spelling.chars.first_where(is_blank) is some(blank) => {
        code = Int(blank).hex(4).upper_ascii()
        "\"{spelling}\" has a space or an invisible character, U+{code}"
      }
      :bad_spelling(spelling) =>
        "\"{spelling}\" is empty, or has a space, a control character or one of []|*"
      :spelling_in_use(spelling) => "\"{spelling}\" is already in use there"
      :abbreviates_dangerous(short) =>
        "it's dangerous, and \"{short}\" abbreviates another of its spellings"
      :starts_like_slot(spelling) =>
        "\"{spelling}\" starts with <, as only the name of a slot such as <host> may"
      :slot_comes_first => "a slot can't be a first word"
      :second_slot => "there's already a slot there"
      :slot_is_dangerous => "a slot can't be dangerous"
      :slot_has_alias => "a slot can't have an alias"
      :slot_has_min_length => "a slot can't have a minimum length above 1"
    }

    "can't add \"{@phrase}\": {reason}"
  }
}

pub fn Tree.new(words: [Word]) -> Tree {
  claim succeeds == are_valid(words, are_first: true)
  claim if succeeds { result.has_words(root, words) }

  top = Node { phrase: "", role: :group, parent: root }
  var tree = Tree { nodes: [top], by_spelling: Map(), slot_by_parent: Map() }
  tree.add_all(root, words)
  tree
}

fn Tree.add_all(edit self, parent: Id, words: [Word]) {
  proved require parent < @nodes.size and @nodes[parent].children.is_empty()
  claim succeeds == are_valid(words, parent == root)
  claim if succeeds { @has_words(parent, words) }
  claim grew_under(parent, old @nodes, @nodes)

  for done, word in words {
    invariant grew_under(parent, old @nodes, @nodes) and @has_words(parent, words[..done])
    invariant are_valid(words[..done], parent == root)

    spec before = self
    id = @add(parent, word)
    @add_all(id, word.children)
    prove every at in 0..done {
      @has_words(before.nodes[parent].children[at], words[at].children)
    } by {
      words_stay(before, self, before.nodes[parent].children[at], words[at].children)
    }
  }
}

// Adds a word without its children.
fn Tree.add(edit self, parent: Id, word: Word) -> Id {
  proved require parent < @nodes.size
  claim every siblings: List<Word> {
    if (old self).has_words(parent, siblings) {
      succeeds == is_valid_after(siblings, word, parent == root)
    }
  }

  claim grew_under(parent, old @nodes, @nodes)
  claim if succeeds {
    result == old @nodes.size
      and result < @nodes.size
      and @nodes[parent].children == (old @nodes)[parent].children + [result]
      and keeps(@nodes[result], word, @nodes[parent].role)
      and @nodes[result].children.is_empty()
  }

  phrase = if parent == root { word.name } else { "{@nodes[parent].phrase} {word.name}" }
  given = [word.name] + word.aliases
  spellings = given.map(spelling => spelling.lower_ascii())
  for at, spelling in given {
    if not is_spelling(spelling) {
      fail InvalidWord { phrase, problem: :bad_spelling(spelling) }
    }

    if @by_spelling.has((parent, spellings[at])) {
      fail InvalidWord { phrase, problem: :spelling_in_use(spelling) }
    }
  }

  if word.is_dangerous and start_of_another(spellings) is some(at) {
    fail InvalidWord { phrase, problem: :abbreviates_dangerous(given[at]) }
  }

  if @slot_problem(parent, word) is some(problem) { fail InvalidWord { phrase, problem } }

  id = @nodes.size
  for at, spelling in spellings {
    invariant every done in spellings[..at] { @by_spelling.get((parent, done)) == id }
    invariant every key, earlier in old @by_spelling { @by_spelling.get(key) == earlier }
    invariant every key, owner in @by_spelling {
      (old @by_spelling).get(key) == owner
        or (owner == id and key.0 == parent and spellings.has(key.1))
    }

    @by_spelling[(parent, spelling)] = id
  }

  is_slot = is_slot_name(word.name)
  if is_slot { @slot_by_parent[parent] = id }
  @nodes.push(Node {
    phrase,
    name: word.name,
    spellings,
    min_length: word.min_length,
    is_dangerous: word.is_dangerous,
    is_slot,
    role: role_of(word, @nodes[parent].role),
    parent,
  })

  @nodes[parent].children.push(id)
  id
}

// Says what's wrong with a slot, or with another word that looks like one.
fn Tree.slot_problem(self, parent: Id, word: Word) -> WordProblem? {
  claim every siblings: List<Word> {
    if @has_words(parent, siblings) {
      (result is none) == keeps_slot_rules(siblings, word, parent == root)
    }
  }

  if not is_slot_name(word.name) {
    if word.name.starts_with("<") { return :starts_like_slot(word.name) }
    return :starts_like_slot(try word.aliases.first_where(alias => alias.starts_with("<")))
  }

  if parent == root { return :slot_comes_first }
  if @slot_by_parent.has(parent) { return :second_slot }
  if word.is_dangerous { return :slot_is_dangerous }
  if not word.aliases.is_empty() { return :slot_has_alias }
  if word.min_length > 1 { return :slot_has_min_length }
  none
}

pub fn is_slot_name(name: Str) -> Bool {
  claim result == names_slot(name)

  name.size > 2 and name.starts_with("<") and name.ends_with(">")
}

// Finds the first spelling that's only the start of another.
fn start_of_another(spellings: [Text]) -> Size? {
  spellings.find_where(short => spellings.any(long => long != short and long.starts_with(short)))
}

fn role_of(word: Word, parent_role: Role) -> Role {
  if word.is_reserved or parent_role is :reserved { return :reserved }
  if word.stands_alone or word.children.is_empty() { :command } else { :group }
}

// Nobody could type a word that's empty or has a space or a control character in it, and no pattern
// could name one that has a pattern's own symbols. A dangerous word with an invisible character
// would leave its abbreviations to its neighbors.
fn is_spelling(text: Str) -> Bool {
  claim result == can_be_typed(text)

  proof ascii_bytes_are_chars(text)
  prove text.char_list() == text.chars.remaining()
  has_blank = text.chars.any(is_blank)
  pattern.is_literal(text) and not text.has_controls() and not has_blank
}

// The last three are a byte-order mark, a zero-width space and a word joiner.
fn is_blank(char: Char) -> Bool {
  claim result == is_unseen(Int(char))

  char.is_space() or char is '\u{feff}' | '\u{200b}' | '\u{2060}'
}

// Returns the words that may follow any of these.
pub fn Tree.next_words(self, ids: [Id]) -> List<Id> {
  proved require @has_all(ids)
  claim result == @children_of(ids)

  ids.flat_map(id => @nodes[id].children)
}

pub fn Tree.has_children(self, id: Id) -> Bool {
  claim result == @is_parent(id)

  @nodes.get(id) is some(node) and not node.children.is_empty()
}

// Returns the slots that may follow any of these.
pub fn Tree.next_slots(self, ids: [Id]) -> List<Id> {
  claim result == @slots_of(ids)

  if @slot_by_parent.is_empty() { return [] }
  ids.filter_map(id => @slot_by_parent.get(id))
}

// Returns the words that may follow, each under every one of its forms. Matching a form against
// just its own entry gives the same answer as matching it against them all.
pub fn Tree.next_words_by_form(self, ids: [Id]) -> Map<Text, List<Id>> {
  proved require @has_all(ids)
  claim every form: Text {
    (result.get(form) else []) == @filed_under(@children_of(ids), form)
  }

  claim every form, _ in result { pattern.is_form(form) and pattern.is_small(form) }

  var by_form = Map<Text, List<Id>>()
  next = @next_words(ids)
  for done, id in next {
    invariant every form: Text {
      (by_form.get(form) else []) == @filed_under(next[..done], form)
    }

    invariant every form, _ in by_form { pattern.is_form(form) and pattern.is_small(form) }

    spec before = by_form
    forms = @nodes[id].forms()
    for count, form in forms {
      invariant every other: Text {
        (by_form.get(other) else [])
          == (before.get(other) else []) + if forms[..count].has(other) { [id] } else { [] }
      }

      invariant every other, _ in by_form { pattern.is_form(other) and pattern.is_small(other) }

      by_form.get_or_insert(form, []).push(id)
    }
  }

  by_form
}

// Returns the options that a typed word can stand for, whether or not they're dangerous, and the
// slots that take it. If it spells any option in full, it stands for no others and is no value.
pub fn Tree.matches(self, options: [Id], slots: [Id], typed: Str) -> List<Id> {
  proved require @are_distinct_words(options) and @are_distinct_slots(slots)
  claim result == @matching(options, slots, typed)

  spelled = options.filter(id => @nodes[id].is_spelled(typed))
  if not spelled.is_empty() { return spelled }
  abbreviated = options.filter(id => @nodes[id].is_abbreviated(typed))
  if slots.is_empty() { return abbreviated }

  // Ids are in the vocabulary's order.
  parents = Set.of(abbreviated.map(id => @nodes[id].parent))
  taking = slots.filter(id => not parents.has(@nodes[id].parent))
  readings = (abbreviated + taking).sorted()
  prove every id: Id { readings.has(id) == @matching(options, slots, typed).has(id) }
  proof same_members_sorted<Id>(readings, @matching(options, slots, typed), (a, b) => a < b)
  readings
}

// Whether a typed word spells or abbreviates one of the options that's beside a slot.
pub fn Tree.captures(self, options: [Id], slot: Id, typed: Str) -> Bool {
  proved require @has_all(options) and slot < @nodes.size
  claim every ids: List<Id> {
    if @nodes[slot].is_slot
        and ids.has(@nodes[slot].parent)
        and options == @filed_under(@children_of(ids), typed) {
      result != @takes(slot, typed)
    }
  }

  options.any(id => {
    node = @nodes[id]
    node.parent == @nodes[slot].parent and (node.is_spelled(typed) or node.is_abbreviated(typed))
  })
}

pub fn Node.is_spelled(self, typed: Str) -> Bool {
  not @is_slot and @spellings.any(spelling => spelling == typed)
}

pub fn Node.starts_with(self, typed: Str) -> Bool {
  not @is_slot and @spellings.any(spelling => spelling.starts_with(typed))
}

fn Node.is_abbreviated(self, typed: Str) -> Bool {
  @starts_with(typed) and typed.char_count() >= @min_length
}

// Whether a phrase could get to this word by typing it this way.
pub fn Node.is_reached(self, typed: Str) -> Bool {
  claim result == reaches(typed, self)

  @is_spelled(typed) or (not @is_dangerous and @is_abbreviated(typed))
}

// Returns every start of the name and of each alias, once each, whether or not it's long enough.
// A slot has none.
pub fn Node.forms(self) -> List<Text> {
  claim every form: Text { result.has(form) == (form.size > 0 and starts(form, self)) }
  claim result.all_distinct(form => form)

  if @is_slot { return [] }
  var forms = Set<Text>()
  for done, spelling in @spellings {
    invariant every form: Text {
      forms.has(form)
        == (form.size > 0 and any whole in @spellings[..done] { whole.starts_with(form) })
    }

    spec before = forms
    prefixes = pattern.prefixes(spelling)
    for count, prefix in prefixes {
      invariant every form: Text {
        forms.has(form) == (before.has(form) or prefixes[..count].has(form))
      }

      forms.add(prefix)
    }
  }

  forms.keys()
}

pub fn Tree.phrases(self, ids: [Id]) -> List<Text> {
  proved require @has_all(ids)

  ids.map(id => @nodes[id].phrase)
}

// Returns the word that a phrase ends at, if it has each word in full, and each slot's name.
pub fn Tree.find(self, phrase: Str) -> Id? {
  claim every id: Id { (result == id) == @is_in_full(id, small_words(phrase)) }

  // So the names that a word is written by lead back to it.
  claim every id, node in @nodes {
    if phrase == node.phrase { result == id }
  }

  prove every id, node in @nodes { @is_in_full(id, small_words(node.phrase)) } by {
    names_are_in_full(self, id)
  }

  var id = root
  spec var done = 0
  small = phrase.lower_ascii()
  for typed in small.words() {
    spec all = small.word_list()

    invariant 0 <= done <= all.size and _rest.remaining() == all[done..]
    invariant every other: Id { (other == id) == @is_in_full(other, all[..done]) }

    proof if not @by_spelling.has((id, typed)) { full_phrase_starts_in_full(self, all, done + 1) }
    id = try @by_spelling.get((id, typed))
    spec done += 1
  }

  id
}

// Returns the word under this one that has a spelling, which is given in small letters.
pub inline fn Tree.child_spelled(self, parent: Id, spelling: Str) -> Id? {
  @by_spelling.get((parent, spelling))
}

pub fn Tree.slot_under(self, parent: Id) -> Id? { @slot_by_parent.get(parent) }

// Whether each typed word does the same to both of these.
pub fn Node.is_matched_like(self, other: Node) -> Bool {
  @is_slot == other.is_slot
    and @is_dangerous == other.is_dangerous
    and (@is_slot or (@spellings == other.spellings and @min_length == other.min_length))
}

// Returns the words that lead to this one, ending with itself.
pub fn Tree.path_to(self, id: Id) -> List<Id> {
  claim result == @path(id)

  var path = List<Id>(), at = id
  while at != root {
    invariant @path(id) == @path(at) + path.reversed()

    path.push(at)
    at = @nodes[at].parent
  }

  path.reverse()
  path
}

// Whether a word is the other one, or is somewhere under it.
pub fn Tree.is_within(self, id: Id, other: Id) -> Bool {
  proved require other != root and id < @nodes.size
  claim result == @path(id).has(other)

  var at = id
  while at > other {
    invariant @path(id).has(other) == @path(at).has(other) and at <= id

    at = @nodes[at].parent
  }

  at == other
}
