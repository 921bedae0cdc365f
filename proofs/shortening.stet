// Lemmas about shortening, and the terms that only its proofs use.

part of abbrev

spec fn Vocabulary.can_make_all(self, outcomes: [Progress]) -> Bool {
  every progress in outcomes { @can_make(progress.trace()) }
}

spec fn progress_of(prompts: [Prompt]) -> [Progress] { prompts.map(prompt => prompt.progress) }

spec fn all_reach(outcomes: [Progress], word: Id) -> Bool {
  every progress in outcomes { progress.readings.has(word) }
}

spec fn only_reach(outcomes: [Progress], word: Id) -> Bool {
  every progress in outcomes { progress.readings == [word] }
}

spec fn has_trace(outcomes: Set<Progress>, trace: Trace) -> Bool {
  any progress in outcomes { progress.trace() == trace }
}

spec fn has_first(all: [Progress], keys: [Progress], kept: [Progress], key: Progress) -> Bool {
  any at, progress in all { at < keys.size and keys[at] == key and kept.has(progress) }
}

// What `deduped_by` keeps.
spec fn are_deduped_by(all: [Progress], keys: [Progress], kept: [Progress]) -> Bool {
  (every progress in kept { all.has(progress) })
    and every key in keys { has_first(all, keys, kept, key) }
}

// What `samples_of` keeps.
spec fn Vocabulary.are_samples(self, outcomes: [Progress], samples: [Progress]) -> Bool {
  (every sample in samples { outcomes.has(sample) }) and every progress in outcomes {
    any sample in samples { @outlook_of(sample.trace()) == @outlook_of(progress.trace()) }
  }
}

proof fn samples_are_enough(
  vocabulary: Vocabulary,
  outcomes: [Progress],
  samples: [Progress],
  typed: [u8],
  after: [Progress],
) {
  require vocabulary.are_samples(outcomes, samples), vocabulary.follow_on(samples, typed, after)
  claim vocabulary.follow_on(outcomes, typed, after)

  prove every progress in outcomes {
    vocabulary.step(vocabulary.outlook_of(progress.trace()), typed)
      == vocabulary.step(progress.trace(), typed)
  } by {
    outlook_is_enough(vocabulary, progress.trace(), typed)
  }
}

// Whether a typed word takes each of some outcomes to one of the others.
spec fn Vocabulary.follow_on(self, outcomes: [Progress], typed: [u8], after: [Progress]) -> Bool {
  every progress in outcomes {
    any next in after { next.trace() == @step(progress.trace(), typed) }
  }
}

// Neither their order nor their repeats matter.
proof fn same_outcomes(
  vocabulary: Vocabulary,
  before: [Progress],
  after: [Progress],
  same: [Progress],
  word: Id,
) {
  require every progress: Progress { same.has(progress) == after.has(progress) }
  claim if only_reach(after, word) { only_reach(same, word) }
  claim every typed: Text {
    if vocabulary.follow_on(before, typed, after) { vocabulary.follow_on(before, typed, same) }
  }
}

// Whether a short form of this word has one of these outcomes, whatever its values.
spec fn Vocabulary.has_outcomes(self, word: Id, short: [u8], outcomes: [Progress]) -> Bool {
  opaque
  @fills(word, short.word_list(), small_words(short)) and every phrase: List<Text> {
    if @fills(word, short.word_list(), phrase) {
      any progress in outcomes { progress.trace() == @trace(phrase) }
    }
  }
}

// Whether each phrase has the outcomes that it's kept under.
spec fn Vocabulary.are_traced(self, phrases: Map<Outcomes, Text>, word: Id) -> Bool {
  every outcomes, phrase in phrases {
    @can_make_all(outcomes.made)
      and all_reach(outcomes.made, word)
      and @has_outcomes(word, phrase, outcomes.made)
  }
}

// Whether some phrase can stand for this word and no other.
spec fn has_no_doubt(phrases: Map<Outcomes, Text>, word: Id) -> Bool {
  any outcomes, _ in phrases { only_reach(outcomes.made, word) }
}

spec fn Vocabulary.always_concludes(self, word: Id, short: [u8], answer: Expansion) -> Bool {
  @fills(word, short.word_list(), small_words(short)) and every line: Text {
    if @fills(word, short.word_list(), small_words(line)) {
      @concludes(@trace(small_words(line)), answer)
    }
  }
}

proof fn outcomes_conclude(
  vocabulary: Vocabulary,
  outcomes: [Progress],
  short: Text,
  word: Id,
  answer: Expansion,
) {
  require vocabulary.has_outcomes(word, short, outcomes)
  require every progress in outcomes { vocabulary.concludes(progress.trace(), answer) }
  claim vocabulary.always_concludes(word, short, answer)

  prove every line: Text {
    if vocabulary.fills(word, short.word_list(), small_words(line)) {
      vocabulary.concludes(vocabulary.trace(small_words(line)), answer)
    }
  } by {
    typed = pattern.texts_in(line.lower_ascii())
    prove vocabulary.concludes(vocabulary.trace(typed), answer)
  }
}

proof fn outcomes_grow(
  vocabulary: Vocabulary,
  outcomes: [Progress],
  samples: [Progress],
  after: [Progress],
  short: [u8],
  typed: [u8],
  longer: [u8],
  word: Id,
) {
  require 0 < word < vocabulary.words.nodes.size, pattern.is_word(typed)
  require longer == if short.is_empty() { typed } else { short + " " + typed }

  node = vocabulary.words.nodes[word]

  require vocabulary.has_outcomes(node.parent, short, outcomes),
    vocabulary.are_samples(outcomes, samples)
  require if node.is_slot {
    typed == node.name and every value: Text {
      if vocabulary.words.takes(word, value) { vocabulary.follow_on(samples, value, after) }
    }
  } else {
    pattern.is_small(typed) and vocabulary.follow_on(samples, typed, after)
  }

  claim vocabulary.has_outcomes(word, longer, after)

  prove longer.word_list() == short.word_list() + [typed]
  pattern.words_in_small_letters(short)
  pattern.words_in_small_letters(longer)
  prove small_words(longer) == small_words(short) + [typed.lower_ascii()]
  tree.slot_takes_its_name(vocabulary.words, word)
  prove every phrase: List<Text> {
    if vocabulary.fills(word, longer.word_list(), phrase) {
      any next in after { next.trace() == vocabulary.trace(phrase) }
    }
  } by {
    (start, last) = (phrase[..phrase.size - 1], phrase[phrase.size - 1])
    prove vocabulary.fills(node.parent, short.word_list(), start)
    samples_are_enough(vocabulary, outcomes, samples, last, after)
  }
}

proof fn full_word_leaves_no_doubt(vocabulary: Vocabulary, trace: Trace, word: Id, typed: [u8]) {
  require 0 < word < vocabulary.words.nodes.size, vocabulary.can_make(trace)

  words = vocabulary.words
  node = words.nodes[word]
  is_in_full =
    trace.readings == [node.parent] and (tree.spells(typed, node) or words.takes(word, typed))
  claim if is_in_full {
    vocabulary.step(trace, typed).readings == [word] and vocabulary.step(trace, typed).reaches(word)
  }

  if is_in_full {
    readings = words.readings_after(trace.readings, typed)
    prove readings.has(word) and every other in readings { other == word }
    prove readings[0] == word and readings[readings.size - 1] == word
    danger.hazard_is_found(words, trace.hazards, trace.matched, typed, readings, word)
  }
}

proof fn sole_reading_is_concluded(vocabulary: Vocabulary, trace: Trace, id: Id) {
  require vocabulary.can_make(trace), trace.readings == [id], id < vocabulary.words.nodes.size

  node = vocabulary.words.nodes[id]
  claim if node.role is :command { vocabulary.concludes(trace, :command(node.phrase)) }
}
