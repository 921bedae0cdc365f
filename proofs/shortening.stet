// Lemmas about shortening, and the terms that only its proofs use.

part of abbrev

// Whether each phrase makes the progress that it's kept under.
spec fn Vocabulary.are_traced(self, phrases: Map<Progress, Text>) -> Bool {
  every progress, phrase in phrases { progress.trace() == @trace(phrase.word_list()) }
}

// Whether some phrase can stand for this word and no other.
spec fn has_no_doubt(phrases: Map<Progress, Text>, word: Id) -> Bool {
  any progress, _ in phrases { progress.readings == [word] }
}

proof fn traces_grow(vocabulary: Vocabulary, phrase: [u8], typed: [u8]) {
  require pattern.is_word(typed)

  longer = if phrase.is_empty() { typed } else { phrase + " " + typed }
  claim vocabulary.trace(longer.word_list())
    == vocabulary.step(vocabulary.trace(phrase.word_list()), typed)
}

proof fn full_word_leaves_no_doubt(vocabulary: Vocabulary, trace: Trace, word: Id) {
  require 0 < word < vocabulary.words.nodes.size, vocabulary.can_make(trace)

  node = vocabulary.words.nodes[word]
  claim if trace.readings == [node.parent] {
    vocabulary.step(trace, node.spellings[0]).readings == [word]
  }

  if trace.readings == [node.parent] {
    words = vocabulary.words
    readings = words.matching(words.children_of(trace.readings), node.spellings[0])
    prove readings.has(word) and every other in readings { other == word }
    prove readings[0] == word and readings[readings.size - 1] == word
    danger.hazard_is_found(words, trace.hazards, trace.matched, node.spellings[0], readings, word)
  }
}

proof fn sole_reading_is_concluded(vocabulary: Vocabulary, trace: Trace, id: Id) {
  require vocabulary.can_make(trace), trace.readings == [id], id < vocabulary.words.nodes.size

  node = vocabulary.words.nodes[id]
  claim if node.role is :command { vocabulary.concludes(trace, :command(node.phrase)) }
}
