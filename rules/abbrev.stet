// The terms that the claims about a whole vocabulary are written in.

part of abbrev

// Whether this is a reading of the phrase, and no preference puts another one ahead of it.
spec fn Vocabulary.is_candidate(self, id: Int, phrase: tree.Phrase) -> Bool {
  @preferences.leave(@words, phrase, id)
}

// Whether this is a reading of the phrase, and a preference puts it ahead of each other one.
spec fn Vocabulary.wins(self, id: Int, phrase: tree.Phrase) -> Bool {
  @words.is_reading(id, phrase) and every other in 0..@words.nodes.size {
    if other != id and @words.is_reading(other, phrase) {
      @preferences.favors(@words, phrase, id, other)
    }
  }
}

// Whether this is the command that an earlier one has become: its old names, in full, lead here.
spec fn Vocabulary.inherits(self, id: Int, was: [u8]) -> Bool {
  0 <= id < @words.nodes.size
    and @words.nodes[id].role is :command
    and @words.is_in_full(id, was.word_list())
}

// Whether an answer of this vocabulary is the same command as an earlier one's.
spec fn Vocabulary.is_same(self, now: Expansion, was: [u8]) -> Bool {
  any id, node in @words.nodes { @inherits(id, was) and now == :command(node.phrase) }
}

// Whether the phrase can stand for an earlier command, leaving preferences aside.
spec fn Vocabulary.can_still_read(self, phrase: tree.Phrase, was: [u8]) -> Bool {
  any id in 0..@words.nodes.size { @inherits(id, was) and @words.is_reading(id, phrase) }
}
