// The terms that the claims about a whole vocabulary are written in.

part of abbrev

// Whether this is a reading of the phrase, and no preference puts another one ahead of it.
spec fn Vocabulary.is_candidate(self, id: Int, phrase: tree.Phrase) -> Bool {
  @preferences.leave(@words, phrase, id)
}

// Whether this is a reading of the phrase, and a preference puts it ahead of each other one.
spec fn Vocabulary.wins(self, id: Int, phrase: tree.Phrase) -> Bool {
  @words.is_reading(id, phrase) and every other in 0..@words.nodes.size {
    if other != id and @words.is_reading(other, phrase) {
      @preferences.favors(@words, phrase, id, other)
    }
  }
}
