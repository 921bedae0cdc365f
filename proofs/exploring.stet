// Lemmas about trying every word that could follow a phrase, and the terms that only they use.

part of abbrev

spec fn Vocabulary.expects_value(self, trace: Trace) -> Bool {
  not @words.slots_of(trace.readings).is_empty()
}

// What `outlook` returns.
spec fn Vocabulary.outlook_of(self, trace: Trace) -> Trace {
  opaque
  if trace.readings.is_empty() { return trace }
  readings = trace.readings.filter(id => @words.is_parent(id))
  if readings.is_empty() {
    return Trace { matched: trace.matched, readings: [], hazards: [], near_misses: [], ranks: [] }
  }

  Trace {
    matched: trace.matched,
    readings,
    hazards: trace.hazards.filter(hazard => @words.is_parent(hazard.reading)),
    near_misses: [],
    ranks: trace.ranks.filter(rank => @preferences.is_unfinished(rank, trace.matched)),
  }
}

proof fn outlook_is_enough(vocabulary: Vocabulary, trace: Trace, typed: [u8]) {
  (words, outlook) = (vocabulary.words, vocabulary.outlook_of(trace))
  claim vocabulary.step(outlook, typed) == vocabulary.step(trace, typed)

  if not trace.readings.is_empty() {
    readings = words.readings_after(trace.readings, typed)
    tree.only_parents_are_followed(words, trace.readings)
    if outlook.readings.is_empty() {
      hazards =
        danger.advanced(words, trace.hazards, trace.matched, typed, readings, words.nodes.size)
      prove hazards.size == 0 or hazards.has(hazards[0])
      prove hazards.is_empty()
    } else {
      danger.only_parents_pass_hazards_on(
        words, trace.hazards, trace.matched, typed, readings, words.nodes.size,
      )
      preferring.only_unfinished_are_admitted(
        vocabulary.preferences, trace.ranks, trace.matched, typed, readings,
      )
    }
  }
}

proof fn shortlist_is_enough(
  vocabulary: Vocabulary,
  progress: Progress,
  narrowed: Progress,
  lists: Shortlists,
  typed: Text,
) {
  (preferences, trace) = (vocabulary.preferences, progress.trace())

  require vocabulary.can_make(trace),
    preferences.are_shortlisted(progress.ranks, progress.matched, lists)
  require narrowed == Progress { ..progress, ranks: narrowed.ranks },
    preferring.is_rising(narrowed.ranks)
  require every rank: Rank { narrowed.ranks.has(rank) == lists.have(typed, rank) }

  claim vocabulary.can_make(narrowed.trace())
  claim trace.readings.is_empty()
    or vocabulary.step(narrowed.trace(), typed) == vocabulary.step(trace, typed)

  readings = vocabulary.words.readings_after(trace.readings, typed)
  preferring.only_shortlisted_are_admitted(
    preferences,
    trace.ranks,
    narrowed.trace().ranks,
    trace.matched,
    typed,
    readings,
  )
}

// What a Menu has under each word.
spec fn Vocabulary.has_options(self, trace: Trace, options: Map<Text, List<Id>>) -> Bool {
  (every form: Text {
    (options.get(form) else []) == @words.filed_under(@words.children_of(trace.readings), form)
  })
    and (every form, _ in options { pattern.is_word(form) or form == other_value })
    and (every form, _ in options { pattern.is_small(form) })
    and (options.has(other_value) or not @expects_value(trace))
    and every form: Text {
      options.has(form) or @step(trace, form) == @step(trace, other_value)
    }
}

// Matching a form against its own entry is the same as matching it against all the next words.
proof fn entry_is_enough(vocabulary: Vocabulary, trace: Trace, form: Text) {
  words = vocabulary.words
  options = words.children_of(trace.readings)
  claim vocabulary.step_among(trace, words.filed_under(options, form), form)
    == vocabulary.step(trace, form)

  tree.only_started_words_match(words, options, words.slots_of(trace.readings), form)
}

proof fn other_value_starts_nothing(words: Tree) {
  claim every node in words.nodes { not tree.starts(other_value, node) }
}

// A word that starts nothing, and that no preference names, makes the same progress as any other.
proof fn unnamed_word_is_other_value(vocabulary: Vocabulary, trace: Trace, form: Text) {
  (words, preferences) = (vocabulary.words, vocabulary.preferences)
  options = words.children_of(trace.readings)

  require vocabulary.can_make(trace), words.filed_under(options, form).is_empty()
  require not (vocabulary.expects_value(trace)
    and preferences.name(trace.ranks, trace.matched, form))

  claim vocabulary.step(trace, form) == vocabulary.step(trace, other_value)

  other_value_starts_nothing(words)
  prove words.filed_under(options, other_value).is_empty()
  entry_is_enough(vocabulary, trace, form)

  // The same goes for the other value.
  entry_is_enough(vocabulary, trace, other_value)
  slots = words.slots_of(trace.readings)
  readings = words.matching([], slots, form)
  prove readings == words.matching([], slots, other_value)
  danger.plain_readings_ignore_typing(
    words, trace.hazards, trace.matched, form, other_value, readings, words.nodes.size,
  )
  if not slots.is_empty() {
    prove trace.readings.has(words.nodes[slots[0]].parent) and trace.matched > 0
    prove other_value[5] == ' '
    preferring.only_words_are_named(preferences, trace.ranks, trace.matched, other_value)
    preferring.unnamed_words_are_alike(
      preferences, trace.ranks, trace.matched, form, other_value, readings,
    )
  }
}

proof fn no_entry_is_no_match(vocabulary: Vocabulary, trace: Trace, form: Text) {
  words = vocabulary.words
  options = words.children_of(trace.readings)
  claim if words.filed_under(options, form).is_empty() and not vocabulary.expects_value(trace) {
    vocabulary.step(trace, form).readings.is_empty()
  }

  entry_is_enough(vocabulary, trace, form)
}
