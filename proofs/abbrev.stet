// Lemmas about expanding, and the terms that only its proofs use.

part of abbrev

// A Progress with no limits on its numbers and lists, so that a spec function can make one.
spec data Trace {
  matched: Int,
  readings: List<Id>,
  hazards: List<Hazard>,
  near_misses: List<Id>,
  ranks: List<Int>,
}

spec fn Progress.trace(self) -> Trace {
  Trace {
    matched: @matched,
    readings: @readings,
    hazards: @hazards,
    near_misses: @near_misses,
    ranks: @ranks,
  }
}

spec fn Trace.reaches(self, id: Id) -> Bool {
  @readings.has(id) and not danger.is_hazard(@hazards, id)
}

// Whether a trace's ids are in range and at its depth, its ranks are in range and in order, and its
// readings aren't all hazards.
spec fn Vocabulary.can_make(self, trace: Trace) -> Bool {
  @words.are_distinct_words(trace.readings)
    and @words.has_all(trace.near_misses)
    and danger.are_for(trace.hazards, @words)
    and (trace.readings.is_empty() or not danger.are_covered(trace.hazards, trace.readings))
    and @preferences.has_all(trace.ranks)
    and preferring.is_rising(trace.ranks)
    and every id in trace.readings {
      trace.matched <= id and @words.path(id).size == trace.matched
    }
}

// What `follow` returns.
spec fn Vocabulary.trace(self, phrase: tree.Phrase) -> Trace {
  decreases phrase.size
  claim @can_make(result)

  typed = phrase.last()
    else return Trace { matched: 0, readings: [root], hazards: [], near_misses: [], ranks: [] }
  @step(@trace(phrase[..phrase.size - 1]), typed)
}

spec fn Vocabulary.step(self, trace: Trace, typed: [u8]) -> Trace {
  claim if @can_make(trace) { @can_make(result) }

  @step_among(trace, @words.children_of(trace.readings), typed)
}

// What `advance` returns.
spec fn Vocabulary.step_among(self, trace: Trace, options: [Id], typed: [u8]) -> Trace {
  if trace.readings.is_empty() { return trace }
  readings = @words.matching(options, typed)
  hazards =
    danger.advanced(@words, trace.hazards, trace.matched, typed, readings, @words.nodes.size)
  is_stopped = danger.are_covered(hazards, readings)
  if is_stopped and every hazard in hazards { hazard.at == trace.matched } {
    return Trace {
      matched: trace.matched,
      readings: [],
      hazards: [],
      near_misses: @words.started(options, typed),
      ranks: [],
    }
  }

  ranks = @preferences.admitted(trace.ranks, trace.matched, typed, readings)
  if not is_stopped {
    return Trace { matched: trace.matched + 1, readings, hazards, near_misses: [], ranks }
  }

  left = danger.hazards_of(hazards, @preferences.settled(@words, ranks, readings))
  Trace {
    matched: danger.first_position(left),
    readings: [],
    hazards: [],
    near_misses: danger.first_of(left),
    ranks: [],
  }
}

// Whether this is what `conclude` returns.
spec fn Vocabulary.concludes(self, trace: Trace, answer: Expansion) -> Bool {
  kept = @preferences.settled(@words, trace.ranks, trace.readings)
  if not kept.is_empty() and danger.are_covered(trace.hazards, kept) {
    left = danger.hazards_of(trace.hazards, kept)
    return answer is :too_short(at, candidates)
      and at == danger.first_position(left)
      and @are_phrases(candidates, danger.first_of(left))
  }

  match answer {
    :unknown(at) => kept.is_empty() and trace.near_misses.is_empty() and at == trace.matched
    :too_short(at, candidates) => kept.is_empty()
      and not trace.near_misses.is_empty()
      and at == trace.matched
      and @are_phrases(candidates, trace.near_misses)
    :ambiguous(candidates) => kept.size > 1 and @are_phrases(candidates, kept)
    :command(command) =>
      @only_node(kept) is some(node) and node.role is :command and node.phrase == command
    :reserved(phrase) =>
      @only_node(kept) is some(node) and node.role is :reserved and node.phrase == phrase
    :incomplete(choices) => @only_node(kept) is some(node)
      and node.role is :group
      and @are_phrases(
        choices,
        node.children.filter(child => @words.nodes[child].role is not :reserved),
      )
  }
}

spec fn Vocabulary.only_node(self, ids: [Id]) -> tree.Node? {
  if ids.size == 1 and ids[0] < @words.nodes.size { @words.nodes[ids[0]] } else { none }
}

spec fn Vocabulary.are_phrases(self, phrases: [Text], ids: [Id]) -> Bool {
  phrases.size == ids.size and every at, id in ids {
    id < @words.nodes.size and phrases[at] == @words.nodes[id].phrase
  }
}

proof fn trace_has_readings(vocabulary: Vocabulary, phrase: tree.Phrase) {
  decreases phrase.size

  trace = vocabulary.trace(phrase)
  claim every id: Id {
    trace.readings.has(id) == vocabulary.words.is_reading(id, phrase)
  }

  claim trace.readings.is_empty() or trace.matched == phrase.size

  if phrase.size > 0 { trace_has_readings(vocabulary, phrase[..phrase.size - 1]) }
}

proof fn trace_has_ranks(vocabulary: Vocabulary, phrase: tree.Phrase) {
  decreases phrase.size

  trace = vocabulary.trace(phrase)
  claim vocabulary.preferences.track(vocabulary.words, phrase, trace.ranks, trace.readings)

  trace_has_readings(vocabulary, phrase)
  if phrase.size > 0 { trace_has_ranks(vocabulary, phrase[..phrase.size - 1]) }
}

// What's kept at the end of a phrase's trace, in the terms of the claims.
proof fn trace_is_fair(vocabulary: Vocabulary, phrase: tree.Phrase) {
  (words, preferences) = (vocabulary.words, vocabulary.preferences)
  trace = vocabulary.trace(phrase)
  kept = preferences.settled(words, trace.ranks, trace.readings)
  claim tree.has_no_repeats(kept)
  claim every id: Id { kept.has(id) == vocabulary.is_candidate(id, phrase) }
  claim every id in 0..words.nodes.size { (kept == [id]) == vocabulary.wins(id, phrase) }
  claim every id in 0..words.nodes.size {
    if words.is_in_full(id, phrase) or words.is_only_reading(id, phrase) { kept == [id] }
  }

  claim every id in kept {
    id < words.nodes.size
      and words.spells_dangerous_words(id, phrase)
      and words.honors_full_spellings(id, phrase)
  }

  trace_has_ranks(vocabulary, phrase)
  preferring.settling_follows_preferences(preferences, words, phrase, trace.ranks, trace.readings)
  prove every id in 0..words.nodes.size {
    if words.is_in_full(id, phrase) { words.is_only_reading(id, phrase) }
  } by {
    tree.full_phrase_has_one_reading(words, id, phrase)
  }

  prove every id in kept {
    words.spells_dangerous_words(id, phrase) and words.honors_full_spellings(id, phrase)
  } by {
    tree.readings_honor_full_spellings(words, id, phrase)
  }

  prove every id in 0..words.nodes.size {
    if vocabulary.wins(id, phrase) { kept == [id] }
  } by {
    prove every other in kept { other == id }
    prove kept.size > 0 and kept[0] == id and kept[kept.size - 1] == id
  }
}

proof fn one_conclusion(vocabulary: Vocabulary, trace: Trace, a: Expansion, b: Expansion) {
  about vocabulary.concludes(trace, a), vocabulary.concludes(trace, b)
  claim if vocabulary.concludes(trace, a) and vocabulary.concludes(trace, b) { a == b }
}
