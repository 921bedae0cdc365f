// Lemmas about comparing, and the terms that only its proofs use.

part of abbrev

spec fn Pair.is_of(self, earlier: Vocabulary, later: Vocabulary) -> Bool {
  earlier.can_make(@earlier.trace()) and later.can_make(@later.trace())
}

// A Pair with no limits on its numbers and lists, along with its vocabularies.
spec data Walk { earlier: Vocabulary, later: Vocabulary, before: Trace, after: Trace }

spec fn Pair.walk(self, earlier: Vocabulary, later: Vocabulary) -> Walk {
  Walk { earlier, later, before: @earlier.trace(), after: @later.trace() }
}

spec fn Walk.step(self, typed: [u8]) -> Walk {
  opaque
  Walk { ..self, before: @earlier.step(@before, typed), after: @later.step(@after, typed) }
}

spec fn Walk.steps(self, phrase: [Text]) -> Walk {
  decreases phrase.size

  if phrase.size == 0 { self } else { @step(phrase[0]).steps(phrase[1..]) }
}

// Whether a phrase that ends here has broken.
spec fn Walk.is_broken(self) -> Bool {
  opaque
  any node in @earlier.words.nodes {
    @earlier.concludes(@before, :command(node.phrase))
      and every id, successor in @later.words.nodes {
        not (@later.is_successor(@earlier, id, node.phrase)
          and @later.concludes(@after, :command(successor.phrase)))
      }
  }
}

// Whether this is how a phrase that ends here has broken.
spec fn Walk.has_change(self, change: Change) -> Bool {
  opaque
  if change.was >= @earlier.words.nodes.size { return false }
  was = @earlier.words.nodes[change.was].phrase
  @earlier.concludes(@before, :command(was))
    and @later.concludes(@after, change.now)
    and not @later.is_same(@earlier, change.now, was)
    and every id: Id {
      (change.candidate == id) == (@later.is_successor(@earlier, id, was) and @after.reaches(id))
    }
}

// Whether every way of typing these words leads to this change.
spec fn Walk.leads_to(self, words: [WordSet], change: Change) -> Bool {
  decreases words.size

  if words.size == 0 { return @has_change(change) }
  words[0].can_be_written() and pattern.are_small(words[0].forms) and every form: Text {
    if words[0].covers(form) { @step(form).leads_to(words[1..], change) }
  }
}

// Whether each word of the phrase is in the set for its place.
spec fn are_among(words: [WordSet], phrase: [Text]) -> Bool {
  words.size == phrase.size and every at, set in words { set.covers(phrase[at]) }
}

// Whether these are the ways to finish a phrase that break, and no others.
spec fn Walk.has_endings(self, endings: [Ending]) -> Bool {
  (every ending in endings { @leads_to(ending.words, ending.change) })
    and every phrase: List<Text> {
      if @steps(phrase).is_broken() {
        any ending in endings { are_among(ending.words, phrase) }
      }
    }
}

// The same, with at least one more word.
spec fn Walk.has_longer_endings(self, endings: [Ending]) -> Bool {
  (every ending in endings {
    ending.words.size > 0 and @leads_to(ending.words, ending.change)
  })
    and every phrase: List<Text> {
      if phrase.size > 0 and @steps(phrase).is_broken() {
        any ending in endings { are_among(ending.words, phrase) }
      }
    }
}

spec fn are_known(earlier: Vocabulary, later: Vocabulary, known: Map<Pair, List<Ending>>) -> Bool {
  every pair, endings in known { pair.walk(earlier, later).has_longer_endings(endings) }
}

spec fn Walk.can_try(self, form: Text) -> Bool {
  pattern.is_small(form)
    and (pattern.is_word(form) or (form == other_value and @earlier.expects_value(@before)))
}

spec fn Walk.can_try_all(self, forms: [Text]) -> Bool {
  forms.size > 0 and every form in forms { @can_try(form) }
}

spec fn Walk.is_untried(self, values: [Text], form: Text) -> Bool {
  @earlier.expects_value(@before) and not values.has(form)
}

// Whether `other_value` is among these values, and stands for all that aren't.
spec fn Walk.has_values(self, values: [Text]) -> Bool {
  if @earlier.expects_value(@before) {
    values.has(other_value)
      and @can_try_all(values)
      and every form: Text { values.has(form) or @step(form) == @step(other_value) }
  }
}

// What `word_set` returns.
spec fn is_set_of(set: WordSet, forms: [Text], values: [Text]) -> Bool {
  set.is_negated == forms.has(other_value) and every form: Text {
    set.forms.has(form)
      == if set.is_negated { values.has(form) and not forms.has(form) } else { forms.has(form) }
  }
}

// Whether each of these first words, and the rest of its ending, leads to that ending's change.
spec fn Walk.has_first_words(self, first_words: Map<Ending, Forms>) -> Bool {
  every rest, forms in first_words {
    @can_try_all(forms) and every form in forms { @step(form).leads_to(rest.words, rest.change) }
  }
}

// Whether each broken phrase that starts with this form is among the endings.
spec fn Walk.has_explored(self, first_words: Map<Ending, Forms>, form: Text) -> Bool {
  every phrase: List<Text> {
    if @step(form).steps(phrase).is_broken() {
      any rest, forms in first_words { forms.has(form) and are_among(rest.words, phrase) }
    }
  }
}

spec fn Walk.has_group(self, next: Pair, forms: [Text]) -> Bool {
  next.is_of(@earlier, @later)
    and @can_try_all(forms)
    and every form in forms { @step(form) == next.walk(@earlier, @later) }
}

spec fn Walk.ends_with(self, here: Change?) -> Bool {
  if here is some(change) { @has_change(change) } else { not @is_broken() }
}

spec fn lists(first_words: Map<Ending, Forms>, rest: Ending, form: Text) -> Bool {
  first_words.get(rest) is some(forms) and forms.has(form)
}

// What `add_first_words` does.
spec fn has_added(
  before: Map<Ending, Forms>,
  after: Map<Ending, Forms>,
  forms: [Text],
  rests: [Ending],
) -> Bool {
  every rest: Ending {
    after.has(rest) == (before.has(rest) or rests.has(rest)) and every form: Text {
      lists(after, rest, form)
        == (lists(before, rest, form) or (rests.has(rest) and forms.has(form)))
    }
  }
}

proof fn explore(
  walk: Walk,
  before: Map<Ending, Forms>,
  after: Map<Ending, Forms>,
  forms: Forms,
  rests: List<Ending>,
) {
  require has_added(before, after, forms, rests), walk.has_first_words(before)
  require walk.can_try_all(forms), every form in forms { walk.step(form).has_endings(rests) }
  claim walk.has_first_words(after)
  claim every form: Text {
    if forms.has(form) or walk.has_explored(before, form) { walk.has_explored(after, form) }
  }

  prove every rest, listed in after {
    walk.can_try_all(listed)
      and every form in listed { walk.step(form).leads_to(rest.words, rest.change) }
  } by {
    some_form = if before.get(rest) is some(earlier) { earlier[0] } else { forms[0] }
    prove lists(after, rest, some_form)
    prove every form in listed {
      lists(before, rest, form) or (rests.has(rest) and forms.has(form))
    }
  }

  prove every rest, listed in before {
    every form in listed { lists(after, rest, form) }
  }

  prove every rest in rests {
    every form in forms { lists(after, rest, form) }
  }
}

// Whether an ending is a first word and then the rest.
spec fn Ending.joins(self, forms: [Text], values: [Text], rest: Ending) -> Bool {
  @words.size > 0
    and is_set_of(@words[0], forms, values)
    and @words[1..] == rest.words
    and @change == rest.change
}

// What `endings_of` returns.
spec fn are_assembled(first_words: Map<Ending, Forms>, values: [Text], endings: [Ending]) -> Bool {
  (every ending in endings {
    any rest, forms in first_words { ending.joins(forms, values, rest) }
  })
    and every rest, forms in first_words {
      any ending in endings { ending.joins(forms, values, rest) }
    }
}

proof fn joined_ending_leads(
  walk: Walk,
  ending: Ending,
  forms: [Text],
  values: [Text],
  rest: Ending,
) {
  require ending.joins(forms, values, rest), walk.has_values(values), walk.can_try_all(forms)
  require every form in forms { walk.step(form).leads_to(rest.words, rest.change) }
  claim walk.leads_to(ending.words, ending.change)

  set = ending.words[0]
  prove other_value[5] == ' ' and not pattern.is_word(other_value)
  prove set.is_negated or set.forms.has(forms[0])
  prove set.can_be_written()
  prove every form: Text {
    if set.covers(form) { walk.step(form).leads_to(rest.words, rest.change) }
  }
}

proof fn assemble(walk: Walk, first_words: Map<Ending, Forms>, values: [Text], endings: [Ending]) {
  require are_assembled(first_words, values, endings),
    walk.has_values(values),
    walk.has_first_words(first_words)
  require every form: Text {
    walk.has_explored(first_words, form) or walk.is_untried(values, form)
  }

  claim walk.has_longer_endings(endings)

  prove every ending in endings {
    every rest, forms in first_words {
      if ending.joins(forms, values, rest) { walk.leads_to(ending.words, ending.change) }
    }
  } by {
    joined_ending_leads(walk, ending, forms, values, rest)
  }

  prove every phrase: List<Text> {
    if phrase.size > 0 and walk.steps(phrase).is_broken() {
      any ending in endings { are_among(ending.words, phrase) }
    }
  } by {
    if phrase.size > 0 {
      first: Text = if walk.is_untried(values, phrase[0]) { other_value } else { phrase[0] }
      prove walk.has_explored(first_words, first) and walk.step(first) == walk.step(phrase[0])
      prove any rest, forms in first_words {
        forms.has(first) and are_among(rest.words, phrase[1..])
      }
    }
  }
}

// Once a word has matched nothing in the earlier vocabulary, the phrase was never a command.
proof fn dead_end(walk: Walk, phrase: [Text]) {
  require walk.before.readings.is_empty()
  decreases phrase.size
  claim not walk.steps(phrase).is_broken()

  if phrase.size > 0 { dead_end(walk.step(phrase[0]), phrase[1..]) }
}

spec fn Walk.outlook(self) -> Walk {
  Walk { ..self, before: @earlier.outlook_of(@before), after: @later.outlook_of(@after) }
}

proof fn outlook_has_the_endings(walk: Walk, endings: [Ending]) {
  claim walk.outlook().has_longer_endings(endings) == walk.has_longer_endings(endings)

  prove every form: Text { identical(walk.outlook().step(form), walk.step(form)) } by {
    outlook_is_enough(walk.earlier, walk.before, form)

    // The same goes for the later vocabulary.
    outlook_is_enough(walk.later, walk.after, form)
  }
}

// Whether two traces only differ in rules that have the same tails.
spec fn Vocabulary.differ_only_before_tails(self, trace: Trace, other: Trace) -> Bool {
  Trace { ..trace, ranks: other.ranks } == other
    and @preferences.have_same_tails(trace.ranks, other.ranks, trace.matched)
}

spec fn Walk.differs_only_before_tails(self, other: Walk) -> Bool {
  identical(@earlier, other.earlier)
    and identical(@later, other.later)
    and @earlier.differ_only_before_tails(@before, other.before)
    and @later.differ_only_before_tails(@after, other.after)
}

proof fn same_tails_step_alike(vocabulary: Vocabulary, trace: Trace, other: Trace, typed: [u8]) {
  require vocabulary.differ_only_before_tails(trace, other)
  claim vocabulary.differ_only_before_tails(
    vocabulary.step(trace, typed),
    vocabulary.step(other, typed),
  )

  (words, preferences, at) = (vocabulary.words, vocabulary.preferences, trace.matched)
  readings = words.readings_after(trace.readings, typed)
  preferring.same_tails_are_admitted_alike(
    preferences, trace.ranks, other.ranks, at, typed, readings,
  )
  preferring.same_tails_settle_alike(
    preferences,
    words,
    preferences.admitted(trace.ranks, at, typed, readings),
    preferences.admitted(other.ranks, at, typed, readings),
    at + 1,
    readings,
  )
}

proof fn same_tails_conclude_alike(vocabulary: Vocabulary, trace: Trace, other: Trace) {
  require vocabulary.differ_only_before_tails(trace, other)
  claim every answer: Expansion {
    vocabulary.concludes(trace, answer) == vocabulary.concludes(other, answer)
  }

  preferring.same_tails_settle_alike(
    vocabulary.preferences, vocabulary.words, trace.ranks, other.ranks, trace.matched,
    trace.readings,
  )
}

proof fn same_tails_walk_alike(walk: Walk, other: Walk, typed: [u8]) {
  require walk.differs_only_before_tails(other)
  claim walk.step(typed).differs_only_before_tails(other.step(typed))

  same_tails_step_alike(walk.earlier, walk.before, other.before, typed)

  // The same goes for the later vocabulary.
  same_tails_step_alike(walk.later, walk.after, other.after, typed)
}

proof fn same_tails_break_alike(walk: Walk, other: Walk, phrase: [Text]) {
  require walk.differs_only_before_tails(other)
  decreases phrase.size
  claim walk.steps(phrase).is_broken() == other.steps(phrase).is_broken()

  if phrase.size > 0 {
    same_tails_walk_alike(walk, other, phrase[0])
    same_tails_break_alike(walk.step(phrase[0]), other.step(phrase[0]), phrase[1..])
  } else {
    same_tails_conclude_alike(walk.earlier, walk.before, other.before)
    same_tails_conclude_alike(walk.later, walk.after, other.after)
  }
}

proof fn same_tails_lead_alike(walk: Walk, other: Walk, words: [WordSet], change: Change) {
  require walk.differs_only_before_tails(other)
  decreases words.size
  claim walk.leads_to(words, change) == other.leads_to(words, change)

  if words.size > 0 {
    prove every form: Text {
      walk.step(form).leads_to(words[1..], change) == other.step(form).leads_to(words[1..], change)
    } by {
      same_tails_walk_alike(walk, other, form)
      same_tails_lead_alike(walk.step(form), other.step(form), words[1..], change)
    }
  } else {
    same_tails_conclude_alike(walk.earlier, walk.before, other.before)
    same_tails_conclude_alike(walk.later, walk.after, other.after)
  }
}

proof fn same_tails_have_the_endings(walk: Walk, other: Walk, endings: [Ending]) {
  require walk.differs_only_before_tails(other)
  claim walk.has_longer_endings(endings) == other.has_longer_endings(endings)

  prove every ending in endings {
    walk.leads_to(ending.words, ending.change) == other.leads_to(ending.words, ending.change)
  } by {
    same_tails_lead_alike(walk, other, ending.words, ending.change)
  }

  prove every phrase: List<Text> {
    walk.steps(phrase).is_broken() == other.steps(phrase).is_broken()
  } by {
    same_tails_break_alike(walk, other, phrase)
  }
}

proof fn dead_end_has_no_endings(walk: Walk) {
  claim if walk.before.readings.is_empty() { walk.has_longer_endings([]) }

  if walk.before.readings.is_empty() {
    prove every phrase: List<Text> { not walk.steps(phrase).is_broken() } by {
      dead_end(walk, phrase)
    }
  }
}
