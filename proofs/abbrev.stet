// Lemmas about expanding, and the terms that only its proofs use.

part of abbrev

// A Progress with no limits on its numbers and lists, so that a spec function can make one.
spec data Trace {
  matched: Int,
  readings: List<Id>,
  hazards: List<Hazard>,
  near_misses: List<Id>,
  ranks: List<Int>,
}

spec fn Progress.trace(self) -> Trace {
  Trace {
    matched: @matched,
    readings: @readings,
    hazards: @hazards,
    near_misses: @near_misses,
    ranks: @ranks,
  }
}

spec fn Trace.reaches(self, id: Id) -> Bool {
  @readings.has(id) and not danger.is_hazard(@hazards, id)
}

// Whether a trace's ids are in range and at its depth, its ranks are in range and in order, and its
// readings aren't all hazards.
spec fn Vocabulary.can_make(self, trace: Trace) -> Bool {
  @words.are_distinct_words(trace.readings)
    and @words.has_all(trace.near_misses)
    and danger.are_for(trace.hazards, @words)
    and (every hazard in trace.hazards { hazard.at < trace.matched })
    and (trace.readings.is_empty() or not danger.are_covered(trace.hazards, trace.readings))
    and @preferences.has_all(trace.ranks)
    and preferring.is_rising(trace.ranks)
    and every id in trace.readings {
      trace.matched <= id and @words.path(id).size == trace.matched
    }
}

// What `follow` returns.
spec fn Vocabulary.trace(self, phrase: tree.Phrase) -> Trace {
  decreases phrase.size
  claim @can_make(result)

  typed = phrase.last()
    else return Trace { matched: 0, readings: [root], hazards: [], near_misses: [], ranks: [] }
  @step(@trace(phrase[..phrase.size - 1]), typed)
}

spec fn Vocabulary.step(self, trace: Trace, typed: [u8]) -> Trace {
  claim if @can_make(trace) { @can_make(result) }

  proof if @can_make(trace) { step_can_be_made(self, trace, typed) }

  @step_among(trace, @words.children_of(trace.readings), typed)
}

proof fn step_can_be_made(vocabulary: Vocabulary, trace: Trace, typed: [u8]) {
  require vocabulary.can_make(trace)

  words = vocabulary.words
  options = words.children_of(trace.readings)
  claim vocabulary.can_make(vocabulary.step_among(trace, options, typed))

  readings = words.readings_after(trace.readings, typed)
  hazards = danger.advanced(words, trace.hazards, trace.matched, typed, readings, words.nodes.size)
  prove danger.are_for(hazards, words)
  prove every hazard in hazards { hazard.at <= trace.matched } by {
    danger.hazard_has_a_source(words, trace.hazards, trace.matched, typed, readings, hazard)
  }

  prove words.has_all(words.filed_under(options, typed))
  prove every id in readings {
    trace.matched < id and words.path(id).size == trace.matched + 1
  }

  prove vocabulary.preferences.has_all(
    vocabulary.preferences.admitted(trace.ranks, trace.matched, typed, readings)
  )
}

// What `advance_among` returns.
spec fn Vocabulary.step_among(self, trace: Trace, options: [Id], typed: [u8]) -> Trace {
  if trace.readings.is_empty() { return trace }
  readings = @words.matching(options, @words.slots_of(trace.readings), typed)
  hazards =
    danger.advanced(@words, trace.hazards, trace.matched, typed, readings, @words.nodes.size)
  is_stopped = danger.are_covered(hazards, readings)
  if is_stopped and every hazard in hazards { hazard.at == trace.matched } {
    return Trace {
      matched: trace.matched,
      readings: [],
      hazards: [],
      near_misses: @words.filed_under(options, typed),
      ranks: [],
    }
  }

  ranks = @preferences.admitted(trace.ranks, trace.matched, typed, readings)
  if not is_stopped {
    return Trace { matched: trace.matched + 1, readings, hazards, near_misses: [], ranks }
  }

  @stopped(hazards, @preferences.settled(@words, ranks, readings))
}

// The trace of a phrase whose readings are all hazards.
spec fn Vocabulary.stopped(self, hazards: [Hazard], readings: [Id]) -> Trace {
  claim if danger.are_for(hazards, @words) { @can_make(result) }
  claim if readings.size > 0 and danger.are_covered(hazards, readings) {
    result.near_misses.size > 0
  }

  left = danger.hazards_of(hazards, readings)
  Trace {
    matched: danger.first_position(left),
    readings: [],
    hazards: [],
    near_misses: danger.first_of(left),
    ranks: [],
  }
}

// Whether this is what `conclude` returns.
spec fn Vocabulary.concludes(self, trace: Trace, answer: Expansion) -> Bool {
  opaque
  kept = @preferences.settled(@words, trace.ranks, trace.readings)
  if not kept.is_empty() and danger.are_covered(trace.hazards, kept) {
    left = danger.hazards_of(trace.hazards, kept)
    return answer is :too_short(at, candidates)
      and at == danger.first_position(left)
      and @are_phrases(candidates, danger.first_of(left))
  }

  match answer {
    :unknown(at) => kept.is_empty() and trace.near_misses.is_empty() and at == trace.matched
    :too_short(at, candidates) => kept.is_empty()
      and not trace.near_misses.is_empty()
      and at == trace.matched
      and @are_phrases(candidates, trace.near_misses)
    :ambiguous(candidates) => kept.size > 1 and @are_phrases(candidates, kept)
    :command(command) =>
      @only_node(kept) is some(node) and node.role is :command and node.phrase == command
    :reserved(phrase) =>
      @only_node(kept) is some(node) and node.role is :reserved and node.phrase == phrase
    :incomplete(choices) => @only_node(kept) is some(node)
      and node.role is :group
      and @are_phrases(
        choices,
        node.children.filter(child => @words.nodes[child].role is not :reserved),
      )
  }
}

spec fn Vocabulary.only_node(self, ids: [Id]) -> tree.Node? {
  if ids.size == 1 and ids[0] < @words.nodes.size { @words.nodes[ids[0]] } else { none }
}

spec fn Vocabulary.are_phrases(self, phrases: [Text], ids: [Id]) -> Bool {
  phrases.size == ids.size and every at, id in ids {
    id < @words.nodes.size and phrases[at] == @words.nodes[id].phrase
  }
}

// A trace has all of a phrase's readings, until every one of them abbreviates a dangerous word.
proof fn trace_has_readings(vocabulary: Vocabulary, phrase: tree.Phrase) {
  decreases phrase.size

  (words, trace) = (vocabulary.words, vocabulary.trace(phrase))
  claim trace.readings.is_empty()
    or every id: Id { trace.readings.has(id) == words.is_reading(id, phrase) }
  claim trace.readings.is_empty() or trace.matched == phrase.size
  claim every id: Id { trace.reaches(id) == words.is_safe_reading(id, phrase) }
  claim if trace.readings.is_empty() and trace.near_misses.is_empty() {
    every id: Id { not words.is_reading(id, phrase) }
  }

  if phrase.size > 0 {
    (start, typed) = (phrase[..phrase.size - 1], phrase[phrase.size - 1])
    before = vocabulary.trace(start)
    trace_has_readings(vocabulary, start)
    if not before.readings.is_empty() {
      readings = words.readings_after(before.readings, typed)
      hazards =
        danger.advanced(words, before.hazards, before.matched, typed, readings, words.nodes.size)
      prove every id: Id { readings.has(id) == words.is_reading(id, phrase) }
      prove every id in readings {
        danger.is_hazard(hazards, id) != words.spells_dangerous_words(id, phrase)
      } by {
        danger.hazard_is_found(words, before.hazards, before.matched, typed, readings, id)
        prove before.reaches(words.nodes[id].parent)
          == words.is_safe_reading(words.nodes[id].parent, start)
      }

      match_is_never_unknown(vocabulary, before, typed)
    }
  }
}

// A word that has a reading either goes on, or is too short for something.
proof fn match_is_never_unknown(vocabulary: Vocabulary, trace: Trace, typed: [u8]) {
  require vocabulary.can_make(trace), not trace.readings.is_empty()

  words = vocabulary.words
  readings = words.readings_after(trace.readings, typed)
  next = vocabulary.step(trace, typed)
  claim readings.is_empty() or not next.readings.is_empty() or not next.near_misses.is_empty()

  hazards = danger.advanced(words, trace.hazards, trace.matched, typed, readings, words.nodes.size)
  if readings.size > 0
      and hazards.first_where(each => each.reading == readings[0]) is some(hazard) {
    danger.hazard_has_a_source(words, trace.hazards, trace.matched, typed, readings, hazard)
    if hazard.at == trace.matched {
      node = words.nodes[readings[0]]
      prove node.is_dangerous and not node.is_slot
      prove tree.spells(typed, node) or tree.abbreviates(typed, node)
      prove typed.size > 0 and tree.starts(typed, node)
      prove words.children_of(trace.readings).has(readings[0])
      prove words.filed_under(words.children_of(trace.readings), typed).has(readings[0])
    }
  }
}

// The readings of a phrase, and the rules that apply to it, even if its last word ends its trace.
spec fn Vocabulary.last_readings(self, phrase: tree.Phrase) -> [Id] {
  typed = phrase.last() else return [root]
  @words.readings_after(@trace(phrase[..phrase.size - 1]).readings, typed)
}

spec fn Vocabulary.last_ranks(self, phrase: tree.Phrase) -> [Int] {
  typed = phrase.last() else return []
  before = @trace(phrase[..phrase.size - 1])
  @preferences.admitted(before.ranks, before.matched, typed, @last_readings(phrase))
}

// Whether a phrase's trace hadn't ended before its last word.
spec fn Vocabulary.reads_last_word(self, phrase: tree.Phrase) -> Bool {
  phrase.size == 0 or not @trace(phrase[..phrase.size - 1]).readings.is_empty()
}

proof fn open_trace_is_last(vocabulary: Vocabulary, phrase: tree.Phrase) {
  trace = vocabulary.trace(phrase)

  require not trace.readings.is_empty()

  claim vocabulary.reads_last_word(phrase)
  claim trace.ranks == vocabulary.last_ranks(phrase)
    and trace.readings == vocabulary.last_readings(phrase)
}

proof fn last_word_is_tracked(vocabulary: Vocabulary, phrase: tree.Phrase) {
  require vocabulary.reads_last_word(phrase)
  decreases phrase.size
  claim vocabulary.preferences.track(
    vocabulary.words,
    phrase,
    vocabulary.last_ranks(phrase),
    vocabulary.last_readings(phrase),
  )

  if phrase.size > 0 {
    start = phrase[..phrase.size - 1]
    trace_has_readings(vocabulary, start)
    open_trace_is_last(vocabulary, start)
    last_word_is_tracked(vocabulary, start)
  }
}

// What's kept at the end of a phrase's trace, in the terms of the claims.
proof fn kept_are_candidates(vocabulary: Vocabulary, phrase: tree.Phrase) {
  (words, preferences) = (vocabulary.words, vocabulary.preferences)
  trace = vocabulary.trace(phrase)

  require not trace.readings.is_empty()

  kept = preferences.settled(words, trace.ranks, trace.readings)
  claim tree.has_no_repeats(kept)
  claim every id: Id { kept.has(id) == vocabulary.is_candidate(id, phrase) }
  claim every id in 0..words.nodes.size { (kept == [id]) == vocabulary.wins(id, phrase) }

  last_word_is_tracked(vocabulary, phrase)
  preferring.settling_follows_preferences(preferences, words, phrase, trace.ranks, trace.readings)
  prove every id in 0..words.nodes.size {
    if vocabulary.wins(id, phrase) { kept == [id] }
  } by {
    prove every other in kept { other == id }
    prove kept.size > 0 and kept[0] == id and kept[kept.size - 1] == id
  }
}

proof fn trace_is_fair(vocabulary: Vocabulary, phrase: tree.Phrase) {
  (words, preferences) = (vocabulary.words, vocabulary.preferences)
  trace = vocabulary.trace(phrase)
  kept = preferences.settled(words, trace.ranks, trace.readings)
  is_safe = vocabulary.has_safe_candidate(phrase)
  claim tree.has_no_repeats(kept)
  claim is_safe == not danger.are_covered(trace.hazards, kept)
  claim if is_safe {
    every id: Id { kept.has(id) == vocabulary.is_candidate(id, phrase) }
  }

  claim every id in 0..words.nodes.size {
    (is_safe and kept == [id])
      == (vocabulary.wins(id, phrase) and words.spells_dangerous_words(id, phrase))
  }

  claim every id in 0..words.nodes.size {
    if vocabulary.is_candidate(id, phrase) {
      not (kept.is_empty() and trace.near_misses.is_empty())
    }
  }

  trace_has_readings(vocabulary, phrase)
  if not trace.readings.is_empty() {
    kept_are_candidates(vocabulary, phrase)
    prove every id in kept {
      danger.is_hazard(trace.hazards, id) != words.spells_dangerous_words(id, phrase)
    }
  }
}

// How the claims' other terms lead to a reading's winning, or follow from it.
spec fn Vocabulary.wins_fairly(self, id: Int, phrase: tree.Phrase) -> Bool {
  (if @words.is_only_reading(id, phrase) { @wins(id, phrase) })
    and (if @words.is_in_full(id, phrase) or @words.is_typed_in_full(id, phrase) {
      @wins(id, phrase) and @words.spells_dangerous_words(id, phrase)
    })
    and if @wins(id, phrase) {
      @words.honors_full_spellings(id, phrase) and @leaves_no_doubt(id, phrase)
    }
}

proof fn winner_is_fair(vocabulary: Vocabulary, phrase: tree.Phrase, id: Int) {
  words = vocabulary.words

  require 0 <= id < words.nodes.size

  claim vocabulary.wins_fairly(id, phrase)

  tree.full_phrase_has_one_reading(words, id, phrase)
  tree.readings_honor_full_spellings(words, id, phrase)
  if words.is_reading(id, phrase) {
    prove every other in 0..words.nodes.size {
      if words.could_be_meant(other, phrase) {
        words.is_reading(other, phrase) or words.outspells(id, other, phrase)
      }
    } by {
      tree.only_spelling_rules_out(words, id, other, phrase)
    }
  }
}

proof fn one_conclusion(vocabulary: Vocabulary, trace: Trace, a: Expansion, b: Expansion) {
  about vocabulary.concludes(trace, a), vocabulary.concludes(trace, b)
  claim if vocabulary.concludes(trace, a) and vocabulary.concludes(trace, b) { a == b }
}
