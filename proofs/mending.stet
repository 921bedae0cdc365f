// Lemmas about a vocabulary that has taken the advice of `compare`.

part of abbrev

// Whether these are the same words, with more preferences after the later vocabulary's own.
spec fn Vocabulary.extends(self, later: Vocabulary, own: [Preference], all: [Preference]) -> Bool {
  identical(@words, later.words)
    and later.preferences.are(later.words, own)
    and @preferences.are(@words, all)
    and own.is_prefix_of(all)
}

// Whether the added preferences have no star, and are only for phrases that have a safe reading.
spec fn are_safe(words: Tree, own: [Preference], all: [Preference]) -> Bool {
  every at in own.size..all.size {
    not pattern.has_star(all[at].typed) and is_for_safe_phrases(words, all[at])
  }
}

// Preferences can choose which word a phrase is too short at, but no added one is for such a
// phrase.
proof fn readings_ignore_advice(
  later: Vocabulary,
  mended: Vocabulary,
  own: [Preference],
  all: [Preference],
  phrase: [Text],
) {
  require mended.extends(later, own, all),
    preferring.are_short(phrase),
    are_safe(later.words, own, all)
  decreases phrase.size
  claim Trace { ..later.trace(phrase), ranks: [] } == Trace { ..mended.trace(phrase), ranks: [] }

  if phrase.size > 0 {
    start = phrase[..phrase.size - 1]
    readings_ignore_advice(later, mended, own, all, start)
    if not later.trace(start).readings.is_empty() and later.trace(phrase).readings.is_empty() {
      trace_has_readings(later, phrase)
      prove every id in 0..later.words.nodes.size {
        not later.words.is_safe_reading(id, phrase)
      } by {
        prove not later.trace(phrase).reaches(Id(id))
      }

      prove preferring.rest_mean(later.words, all, own.size, phrase, none)
      same_are_kept(later, mended, own, all, phrase)
    }
  }
}

proof fn same_are_kept(
  later: Vocabulary,
  mended: Vocabulary,
  own: [Preference],
  all: [Preference],
  phrase: [Text],
) {
  (words, readings) = (later.words, later.last_readings(phrase))

  require mended.extends(later, own, all), preferring.are_short(phrase)
  require preferring.rest_mean(words, all, own.size, phrase, none)
  require later.reads_last_word(phrase),
    mended.reads_last_word(phrase),
    mended.last_readings(phrase) == readings

  (before, after) = (later.last_ranks(phrase), mended.last_ranks(phrase))
  kept = later.preferences.settled(words, before, readings)
  now = mended.preferences.settled(words, after, readings)
  claim kept == now

  preferring.added_preferences_leave_the_rest(
    later.preferences, mended.preferences, words, own, all, phrase,
  )
  last_word_is_tracked(later, phrase)

  // The same goes for the mended vocabulary.
  last_word_is_tracked(mended, phrase)
  preferring.settling_follows_preferences(later.preferences, words, phrase, before, readings)
  preferring.settling_follows_preferences(mended.preferences, words, phrase, after, readings)
  preferring.settling_keeps_order(later.preferences, words, before, readings)

  // Both keep the same readings, and in the same order.
  preferring.settling_keeps_order(mended.preferences, words, after, readings)
  filter_same(readings, id => kept.has(id), id => now.has(id))
}

proof fn other_phrase_is_unchanged(
  later: Vocabulary,
  mended: Vocabulary,
  own: [Preference],
  all: [Preference],
  phrase: [Text],
) {
  require mended.extends(later, own, all),
    preferring.are_short(phrase),
    are_safe(later.words, own, all)
  require preferring.rest_mean(later.words, all, own.size, phrase, none)

  (before, after) = (later.trace(phrase), mended.trace(phrase))
  claim every answer: Expansion {
    later.concludes(before, answer) == mended.concludes(after, answer)
  }

  readings_ignore_advice(later, mended, own, all, phrase)
  if not before.readings.is_empty() {
    open_trace_is_last(later, phrase)
    open_trace_is_last(mended, phrase)
    same_are_kept(later, mended, own, all, phrase)
  }
}

proof fn covered_phrase_is_restored(
  mended: Vocabulary,
  all: [Preference],
  phrase: [Text],
  at: Int,
  id: Id,
) {
  require mended.preferences.are(mended.words, all), preferring.are_short(phrase)
  require preferring.rest_mean(mended.words, all, at, phrase, id),
    at < all.size,
    pattern.fits(all[at].typed, phrase)
  require id < mended.words.nodes.size,
    mended.words.nodes[id].role is :command,
    mended.words.is_safe_reading(id, phrase)
  claim mended.concludes(mended.trace(phrase), :command(mended.words.nodes[id].phrase))

  prove every other in 0..mended.words.nodes.size {
    if other != id and mended.words.is_reading(other, phrase) {
      mended.preferences.favors(mended.words, phrase, id, other)
    }
  } by {
    preferring.added_preference_wins(mended.preferences, mended.words, all, phrase, at, id, other)
  }

  trace_is_fair(mended, phrase)
}

// Whether a preference is the one of a true Break.
spec fn is_advice(
  earlier: Vocabulary,
  later: Vocabulary,
  breaks: [Break],
  preference: Preference,
) -> Bool {
  any found in breaks {
    found.preference == preference and found.is_true(earlier, later)
  }
}

// Two suggestions that cover one phrase are for the same old command, and so for the same new one.
proof fn advice_agrees(
  earlier: Vocabulary,
  later: Vocabulary,
  found: Break,
  preference: Preference,
  phrase: Text,
  was: Text,
  id: Id,
) {
  require found.is_true(earlier, later), found.preference == preference
  require earlier.concludes(earlier.trace(small_words(phrase)), :command(was)),
    later.is_successor(earlier, id, was)
  require pattern.fits(preference.typed, small_words(phrase)), phrase.size <= Size.max_items()
  claim preference.means == later.words.nodes[id].phrase

  prove every other in 0..later.words.nodes.size {
    if later.is_successor(earlier, other, was) { other == id }
  } by {
    one_destination(later.words, id, other, small_words(was), small_words(was))
  }
}

proof fn advice_mends(
  earlier: Vocabulary,
  later: Vocabulary,
  mended: Vocabulary,
  own: [Preference],
  all: [Preference],
  breaks: [Break],
  phrase: Text,
  at: Int,
) {
  require mended.extends(later, own, all), phrase.size <= Size.max_items()
  require every added in own.size..all.size { is_advice(earlier, later, breaks, all[added]) }
  require own.size <= at < all.size, pattern.fits(all[at].typed, small_words(phrase))
  claim mended.concludes(mended.trace(small_words(phrase)), :command(all[at].means))

  typed = pattern.texts_in(phrase.lower_ascii())
  found = breaks.first_where(each => each.preference == all[at] and each.is_true(earlier, later))
    else never
  prove found.is_true_of(earlier, later, small_words(phrase))
  id = range_list(0, later.words.nodes.size).first_where(
    each => later.is_successor(earlier, each, found.was)
      and later.words.is_safe_reading(each, typed)
  ) else never
  tree.names_are_in_full(later.words, id)
  prove every added in at..all.size {
    if pattern.fits(all[added].typed, typed) { all[added].means == later.words.nodes[id].phrase }
  } by {
    other = breaks.first_where(
      each => each.preference == all[added] and each.is_true(earlier, later)
    ) else never
    advice_agrees(earlier, later, other, all[added], phrase, found.was, Id(id))
  }

  covered_phrase_is_restored(mended, all, typed, at, Id(id))
}
