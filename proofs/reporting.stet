// Lemmas that carry what's known of the endings over to the text of each Break.

part of abbrev

spec fn walk_of(earlier: Vocabulary, later: Vocabulary, phrase: tree.Phrase) -> Walk {
  Walk { earlier, later, before: earlier.trace(phrase), after: later.trace(phrase) }
}

// All that `compare` claims of one Break.
spec fn Break.is_true(self, earlier: Vocabulary, later: Vocabulary) -> Bool {
  not later.is_same(earlier, @now, @was)
    and pattern.fits(@typed, small_words(@example))
    and (every phrase: Text {
      if pattern.fits(@typed, small_words(phrase)) {
        @is_true_of(earlier, later, small_words(phrase))
      }
    })
    and if @preference is some(preference) {
      preference.typed == @typed
        and later.is_same(earlier, :command(preference.means), @was)
        and preferring.is_valid(later.words, preference)
        and is_for_safe_phrases(later.words, preference)
    }
}

// Whether each phrase that fits a preference has a reading that abbreviates no dangerous word.
spec fn is_for_safe_phrases(words: Tree, preference: Preference) -> Bool {
  opaque
  every phrase: List<Text> {
    if preferring.are_short(phrase) and pattern.fits(preference.typed, phrase) {
      any id in 0..words.nodes.size { words.is_safe_reading(id, phrase) }
    }
  }
}

spec fn Break.is_true_of(
  self,
  earlier: Vocabulary,
  later: Vocabulary,
  phrase: tree.Phrase,
) -> Bool {
  earlier.concludes(earlier.trace(phrase), :command(@was))
    and later.concludes(later.trace(phrase), @now)
    and (@preference is not none) == later.can_still_read(earlier, phrase, @was)
}

proof fn steps_follow_the_trace(earlier: Vocabulary, later: Vocabulary, phrase: [Text], done: Int) {
  require 0 <= done <= phrase.size
  decreases phrase.size - done
  claim identical(
    walk_of(earlier, later, phrase[..done]).steps(phrase[done..]),
    walk_of(earlier, later, phrase),
  )

  if done < phrase.size {
    steps_follow_the_trace(earlier, later, phrase, done + 1)
    prove identical(
      walk_of(earlier, later, phrase[..done]).step(phrase[done]),
      walk_of(earlier, later, phrase[..done + 1]),
    )
  }
}

proof fn words_can_be_written(walk: Walk, words: [WordSet], change: Change) {
  require walk.leads_to(words, change)
  decreases words.size
  claim every set in words { set.can_be_written() and pattern.are_small(set.forms) }

  if words.size > 0 {
    form: Text = if words[0].is_negated { "" } else { words[0].forms[0] }
    prove words[0].covers(form)
    words_can_be_written(walk.step(form), words[1..], change)
  }
}

proof fn steps_reach_the_change(walk: Walk, words: [WordSet], change: Change, phrase: [Text]) {
  require walk.leads_to(words, change), are_among(words, phrase)
  decreases words.size
  claim walk.steps(phrase).has_change(change)

  if words.size > 0 {
    steps_reach_the_change(walk.step(phrase[0]), words[1..], change, phrase[1..])
  }
}

proof fn phrase_has_the_change(
  earlier: Vocabulary,
  later: Vocabulary,
  ending: Ending,
  phrase: [Text],
) {
  require walk_of(earlier, later, []).leads_to(ending.words, ending.change),
    are_among(ending.words, phrase)

  change = ending.change
  claim change.was < earlier.words.nodes.size
  was = earlier.words.nodes[change.was].phrase
  claim earlier.concludes(earlier.trace(phrase), :command(was))
    and later.concludes(later.trace(phrase), change.now)
  claim not later.is_same(earlier, change.now, was)
  claim every id: Id {
    (change.candidate == id)
      == (later.is_successor(earlier, id, was) and later.words.is_safe_reading(id, phrase))
  }

  steps_reach_the_change(walk_of(earlier, later, []), ending.words, change, phrase)
  steps_follow_the_trace(earlier, later, phrase, 0)
  trace_has_readings(later, phrase)
}

// Swapping one word of the example for another of its forms gives a phrase with the same candidate.
proof fn form_stands_for_its_word(
  earlier: Vocabulary,
  later: Vocabulary,
  ending: Ending,
  example: List<Text>,
  id: Id,
  at: Int,
  form: Text,
) {
  require walk_of(earlier, later, []).leads_to(ending.words, ending.change),
    are_among(ending.words, example)
  require ending.change.candidate == id, 0 <= at < example.size, ending.words[at].covers(form)

  path = later.words.path(id)
  claim path.size == example.size
  claim later.words.nodes[path[at]].is_slot or tree.reaches(form, later.words.nodes[path[at]])

  phrase = example.with_item_at(at, form)
  phrase_has_the_change(earlier, later, ending, phrase)
  tree.safe_path_is_reached(later.words, id, phrase)
}

proof fn preference_is_valid(
  earlier: Vocabulary,
  later: Vocabulary,
  ending: Ending,
  example: List<Text>,
  id: Id,
  preference: Preference,
) {
  require walk_of(earlier, later, []).leads_to(ending.words, ending.change),
    are_among(ending.words, example)
  require Pattern { words: ending.words }.is_matched(preference.typed),
    ending.change.candidate == id
  require id < later.words.nodes.size, preference.means == later.words.nodes[id].phrase
  claim preferring.is_valid(later.words, preference)
  claim is_for_safe_phrases(later.words, preference)

  prove every phrase: List<Text> {
    if preferring.are_short(phrase) and pattern.fits(preference.typed, phrase) {
      later.words.is_safe_reading(id, phrase)
    }
  } by {
    phrase_has_the_change(earlier, later, ending, phrase)
  }

  phrase_has_the_change(earlier, later, ending, example)
  tree.path_is_read(later.words, id, example)
  tree.names_are_in_full(later.words, id)
  prove every at, step in later.words.path(id) {
    every form: Text {
      if ending.words[at].covers(form) {
        later.words.nodes[step].is_slot or tree.reaches(form, later.words.nodes[step])
      }
    }
  } by {
    form_stands_for_its_word(earlier, later, ending, example, id, at, form)
  }

  prove preferring.can_mean(later.words, preference.typed, id)
}

proof fn fits_means_among(words: List<WordSet>, typed: [u8], phrase: List<Text>) {
  require Pattern { words }.is_matched(typed),
    every word in phrase { word.size <= Size.max_items() }
  claim pattern.fits(typed, phrase) == are_among(words, phrase)
}

proof fn break_is_true(
  earlier: Vocabulary,
  later: Vocabulary,
  ending: Ending,
  example: List<Text>,
  found: Break,
) {
  change = ending.change

  require walk_of(earlier, later, []).leads_to(ending.words, change),
    are_among(ending.words, example)
  require Pattern { words: ending.words }.is_matched(found.typed),
    pattern.are_words(example),
    pattern.are_small(example),
    found.example == example.join(" ")
  require change.was < earlier.words.nodes.size,
    found.was == earlier.words.nodes[change.was].phrase,
    found.now == change.now
  require if change.candidate is some(id) {
    id < later.words.nodes.size
      and found.preference is some(preference)
      and preference.typed == found.typed
      and preference.means == later.words.nodes[id].phrase
  } else {
    found.preference is none
  }

  claim found.is_true(earlier, later)

  phrase_has_the_change(earlier, later, ending, example)
  pattern.words_rejoin(example)
  pattern.words_in_small_letters(found.example)
  prove small_words(found.example) == example
  fits_means_among(ending.words, found.typed, example)
  prove every phrase: Text {
    if pattern.fits(found.typed, small_words(phrase)) {
      found.is_true_of(earlier, later, small_words(phrase))
    }
  } by {
    typed = pattern.texts_in(phrase.lower_ascii())
    phrase_has_the_change(earlier, later, ending, typed)
  }

  if change.candidate is some(id) and found.preference is some(preference) {
    preference_is_valid(earlier, later, ending, example, id, preference)
  }
}

proof fn nothing_is_left_out(
  earlier: Vocabulary,
  later: Vocabulary,
  endings: [Ending],
  breaks: [Break],
) {
  require walk_of(earlier, later, []).has_endings(endings)
  require every ending in endings {
    any found in breaks { Pattern { words: ending.words }.is_matched(found.typed) }
  }

  claim every phrase: Text {
    if walk_of(earlier, later, small_words(phrase)).is_broken() {
      any found in breaks { pattern.fits(found.typed, small_words(phrase)) }
    }
  } by {
    typed = pattern.texts_in(phrase.lower_ascii())
    steps_follow_the_trace(earlier, later, typed, 0)
    if endings.first_where(ending => are_among(ending.words, typed)) is some(ending) {
      prove every found in breaks {
        if Pattern { words: ending.words }.is_matched(found.typed) {
          pattern.fits(found.typed, typed)
        }
      } by {
        // A Break's text has the same phrases as its ending.
        fits_means_among(ending.words, found.typed, typed)
      }
    }
  }
}

spec fn Vocabulary.has_value_at(
  self,
  path: [Id],
  phrase: tree.Phrase,
  at: Int,
  value: Value,
) -> Bool {
  0 <= at < path.size <= phrase.size
    and path[at] < @words.nodes.size
    and @words.nodes[path[at]].is_slot
    and @words.nodes[path[at]].name == value.slot
    and phrase[at] == value.text
}

// The values are just what was typed at the slots' places.
proof fn values_are_at_slots(
  vocabulary: Vocabulary,
  path: [Id],
  phrase: tree.Phrase,
  values: [Value],
) {
  require vocabulary.has_values(path, phrase, values)
  decreases path.size

  nodes = vocabulary.words.nodes
  claim path.size <= phrase.size and vocabulary.words.has_all(path)
  claim every value: Value {
    values.has(value) == any at in 0..path.size { vocabulary.has_value_at(path, phrase, at, value) }
  }

  if path.last() is some(id) {
    rest = if nodes[id].is_slot { values[..values.size - 1] } else { values }
    values_are_at_slots(vocabulary, path[..path.size - 1], phrase, rest)
  }
}

spec fn Vocabulary.gives_values(self, id: Int, phrase: tree.Phrase, found: Invocation) -> Bool {
  0 <= id < @words.nodes.size
    and @words.nodes[id].phrase == found.command
    and @has_values(@words.path(id), phrase, found.values)
}

proof fn name_keeps_its_value(
  earlier: Vocabulary,
  later: Vocabulary,
  phrase: tree.Phrase,
  was: Invocation,
  now: Invocation,
  before: Value,
  value: Value,
) {
  require later.is_same(earlier, :command(now.command), was.command)
  require any id in 0..earlier.words.nodes.size { earlier.gives_values(id, phrase, was) }
  require any id in 0..later.words.nodes.size { later.gives_values(id, phrase, now) }
  require was.values.has(before), now.values.has(value)
  require before.slot.lower_ascii() == value.slot.lower_ascii()
  claim any kept in was.values {
    kept.slot.lower_ascii() == value.slot.lower_ascii() and kept.text == value.text
  }

  id = range_list(0, earlier.words.nodes.size)
      .first_where(each => earlier.gives_values(each, phrase, was))
    else never
  successor = range_list(0, later.words.nodes.size)
      .first_where(each => later.gives_values(each, phrase, now))
    else never
  (old_path, new_path) = (earlier.words.path(id), later.words.path(successor))
  (old_names, new_names) = (small_words(was.command), small_words(now.command))
  values_are_at_slots(earlier, old_path, phrase, was.values)
  values_are_at_slots(later, new_path, phrase, now.values)
  tree.names_follow_the_path(earlier.words, id)
  tree.names_follow_the_path(later.words, successor)
  at = range_list(0, new_path.size)
      .first_where(each => later.has_value_at(new_path, phrase, each, value))
    else never
  from = range_list(0, old_path.size)
      .first_where(each => earlier.has_value_at(old_path, phrase, each, before))
    else never
  prove new_names[at] == value.slot.lower_ascii()
  prove tree.names_slot(new_names[at])
  prove old_names[from] == new_names[at]

  // The name was in the command before, so it can't be new in its place.
  prove not takes_slot_name(old_names, new_names)
  prove at < old_names.size and old_names[at] == new_names[at]
  kept = Value { slot: earlier.words.nodes[old_path[at]].name, text: value.text }
  prove earlier.has_value_at(old_path, phrase, at, kept)
}
