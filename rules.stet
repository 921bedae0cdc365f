// The terms that the claims about expanding are written in. None of this is compiled, and it shares
// no helper with the code that it judges.

part of tree

pub spec fn spells(typed: Str, node: Node) -> Bool {
  any spelling in node.spellings { spelling == typed }
}

pub spec fn abbreviates(typed: Str, node: Node) -> Bool {
  not node.is_dangerous
    and typed.char_count() >= node.min_length
    and any spelling in node.spellings { spelling.starts_with(typed) }
}

// Whether a phrase can stand for the words that lead to this one, leaving preferences aside.
pub spec fn Tree.is_reading(self, id: Int, phrase: [Str]) -> Bool {
  decreases phrase.size

  typed = phrase.last() else return id == root
  start = phrase[..phrase.size - 1]
  if not (0 < id < @nodes.size and @is_reading(@nodes[id].parent, start)) { return false }
  spells(typed, @nodes[id])
    or (abbreviates(typed, @nodes[id]) and every rival in 1..@nodes.size {
      not (@is_reading(@nodes[rival].parent, start) and spells(typed, @nodes[rival]))
    })
}

pub spec fn Tree.is_only_reading(self, id: Int, phrase: [Str]) -> Bool {
  every other in 0..@nodes.size { @is_reading(other, phrase) == (other == id) }
}

// Whether every word on the way to this one was typed in full.
pub spec fn Tree.is_in_full(self, id: Int, phrase: [Str]) -> Bool {
  decreases phrase.size

  typed = phrase.last() else return id == root
  0 < id < @nodes.size
    and spells(typed, @nodes[id])
    and @is_in_full(@nodes[id].parent, phrase[..phrase.size - 1])
}

// Whether each dangerous word on the way to this one was typed in full.
pub spec fn Tree.spells_dangerous_words(self, id: Int, phrase: [Str]) -> Bool {
  decreases phrase.size

  typed = phrase.last() else return id == root
  if not 0 < id < @nodes.size { return false }
  node = @nodes[id]
  (not node.is_dangerous or spells(typed, node))
    and @spells_dangerous_words(node.parent, phrase[..phrase.size - 1])
}

// Whether no word on the way to this one was taken in place of a sibling that was typed in full.
pub spec fn Tree.honors_full_spellings(self, id: Int, phrase: [Str]) -> Bool {
  decreases phrase.size

  typed = phrase.last() else return id == root
  if not 0 < id < @nodes.size { return false }
  parent = @nodes[id].parent
  (every rival in 1..@nodes.size {
    if @nodes[rival].parent == parent and spells(typed, @nodes[rival]) { rival == id }
  }) and @honors_full_spellings(parent, phrase[..phrase.size - 1])
}

pub proof fn readings_do_no_harm(words: Tree, id: Int, phrase: [Str]) {
  decreases phrase.size
  claim if words.is_reading(id, phrase) {
    words.spells_dangerous_words(id, phrase) and words.honors_full_spellings(id, phrase)
  }

  if phrase.size > 0 and 0 < id < words.nodes.size {
    readings_do_no_harm(words, words.nodes[id].parent, phrase[..phrase.size - 1])
  }
}

pub proof fn full_phrase_has_one_reading(words: Tree, id: Int, phrase: [Str]) {
  decreases phrase.size
  claim if words.is_in_full(id, phrase) { words.is_only_reading(id, phrase) }

  if phrase.size > 0 and 0 < id < words.nodes.size {
    full_phrase_has_one_reading(words, words.nodes[id].parent, phrase[..phrase.size - 1])
  }
}

pub spec fn has_no_repeats(ids: [Id]) -> Bool { ids.all_distinct(id => id) }
