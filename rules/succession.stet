// What the claims mean by "the same command". It shares no helper with succession.stet.

part of abbrev

// Whether another tree's names lead to this word. Each slot's name leads to any slot in its place.
spec fn is_destination(words: Tree, id: Int, names: tree.Phrase) -> Bool {
  decreases names.size

  name = names.last() else return id == root
  0 < id < words.nodes.size
    and (if tree.names_slot(name) {
      words.nodes[id].is_slot
    } else {
      tree.spells(name, words.nodes[id])
    })
    and is_destination(words, words.nodes[id].parent, names[..names.size - 1])
}

// Whether two commands' names are the same, but for those of their slots.
spec fn are_same_names(first: tree.Phrase, second: tree.Phrase) -> Bool {
  first.size == second.size and every at, name in first {
    name == second[at] or (tree.names_slot(name) and tree.names_slot(second[at]))
  }
}

// Whether a slot's name is new in its place, and was in another place before.
spec fn takes_slot_name(before: tree.Phrase, after: tree.Phrase) -> Bool {
  any at, name in after {
    tree.names_slot(name) and before.get(at) != name and before.has(name)
  }
}

// Whether an earlier command's names, in full, lead to this command.
spec fn Vocabulary.answers_to(self, id: Int, was: [u8]) -> Bool {
  0 <= id < @words.nodes.size
    and @words.nodes[id].role is :command
    and is_destination(@words, id, small_words(was))
}

// Whether the source is a command of the earlier vocabulary, and its names lead to this one.
spec fn Vocabulary.takes_in(self, earlier: Vocabulary, id: Int, source: Int) -> Bool {
  0 <= source < earlier.words.nodes.size
    and earlier.words.nodes[source].role is :command
    and @answers_to(id, earlier.words.nodes[source].phrase)
}

// Whether two or more earlier commands lead to this one.
spec fn Vocabulary.is_merged(self, earlier: Vocabulary, id: Int) -> Bool {
  opaque
  any second in 0..earlier.words.nodes.size {
    @takes_in(earlier, id, second) and any first in 0..second { @takes_in(earlier, id, first) }
  }
}

// Whether this is the command that an earlier one has become.
spec fn Vocabulary.is_successor(self, earlier: Vocabulary, id: Int, was: [u8]) -> Bool {
  if not @answers_to(id, was) { return false }
  before = small_words(was)
  after = small_words(@words.nodes[id].phrase)
  not takes_slot_name(before, after)
    and (are_same_names(after, before) or not @is_merged(earlier, id))
}

// Whether an answer of this vocabulary is the same command as an earlier one's.
spec fn Vocabulary.is_same(self, earlier: Vocabulary, now: Expansion, was: [u8]) -> Bool {
  any id, node in @words.nodes {
    @is_successor(earlier, id, was) and now == :command(node.phrase)
  }
}
