// Lemmas about adding preferences that have no star to the end of a list.

part of preferences

// Whether the preferences from this position on have no star, and those that the phrase fits all
// mean this word. If there's no word, it fits none of them.
pub spec fn rest_mean(
  words: Tree,
  given: [Preference],
  from: Int,
  phrase: [Text],
  id: Id?,
) -> Bool {
  0 <= from and every at in from..given.size {
    not pattern.has_star(given[at].typed)
      and if pattern.fits(given[at].typed, phrase) {
        id is some(meant) and words.is_in_full(meant, small_words(given[at].means))
      }
  }
}

pub spec fn are_short(phrase: [Text]) -> Bool {
  every word in phrase { word.size <= Size.max_items() }
}

proof fn covering_is_fitting(rule: Rule, words: Tree, preference: Preference, phrase: [Text]) {
  require rule.says(words, preference), are_short(phrase)
  claim pattern.fits(preference.typed, phrase)
    == (rule.typed.covers(phrase) and not rule.typed.is_open)
}

// The strongest rule that covers the phrase is one of those that were added.
pub proof fn added_preference_wins(
  preferences: Preferences,
  words: Tree,
  given: [Preference],
  phrase: [Text],
  at: Int,
  id: Id,
  other: Id,
) {
  require preferences.are(words, given), are_short(phrase), rest_mean(words, given, at, phrase, id)
  require at < given.size, pattern.fits(given[at].typed, phrase)
  require words.is_reading(id, phrase), words.is_reading(other, phrase), other != id
  claim preferences.favors(words, phrase, id, other)

  rules = preferences.rules
  added = rules.find_where(rule => rule.position == at) else never
  covering_is_fitting(rules[added], words, given[at], phrase)
  rank = rules.find_last_where(rule => rule.typed.covers(phrase)) else never
  strongest = rules[rank]
  prove rank == added or rules[added].is_weaker(strongest)
  covering_is_fitting(strongest, words, given[strongest.position], phrase)
  tree.full_phrase_has_one_reading(words, id, small_words(given[strongest.position].means))
  tree.full_phrase_has_one_reading(
    words,
    strongest.target(),
    small_words(given[strongest.position].means),
  )
  prove strongest.target() == id
  tree.path_is_read(words, other, phrase)
  tree.paths_nest(words, other, id)
}

spec fn Rule.is_duplicate(self, other: Rule, phrase: [Text]) -> Bool {
  @position == other.position
    and @path == other.path
    and @typed.is_open == other.typed.is_open
    and @typed.covers(phrase) == other.typed.covers(phrase)
}

// Whether each of these rules that covers the phrase is among the others too.
spec fn Preferences.have_duplicates(self, others: Preferences, phrase: [Text]) -> Bool {
  every rule in @rules {
    if rule.typed.covers(phrase) {
      any duplicate in others.rules { rule.is_duplicate(duplicate, phrase) }
    }
  }
}

proof fn same_preference(
  rule: Rule,
  duplicate: Rule,
  words: Tree,
  preference: Preference,
  phrase: [Text],
) {
  require rule.says(words, preference), duplicate.says(words, preference), are_short(phrase)
  require rule.position == duplicate.position
  claim rule.is_duplicate(duplicate, phrase)

  tree.full_phrase_has_one_reading(words, rule.target(), small_words(preference.means))
  tree.full_phrase_has_one_reading(words, duplicate.target(), small_words(preference.means))
}

proof fn duplicates_favor_alike(
  a: Preferences,
  b: Preferences,
  words: Tree,
  phrase: [Text],
  id: Int,
  other: Int,
) {
  require a.have_duplicates(b, phrase),
    b.have_duplicates(a, phrase),
    a.favors(words, phrase, id, other)
  claim b.favors(words, phrase, id, other)

  rank = a.rules.find_last_where(
    rule => rule.chooses(words, phrase, id) != rule.chooses(words, phrase, other)
  ) else never
  prove a.rules[rank].chooses(words, phrase, id)
  duplicate = b.rules.find_where(rule => a.rules[rank].is_duplicate(rule, phrase)) else never
  prove every stronger in duplicate + 1..b.rules.size {
    b.rules[stronger].chooses(words, phrase, id) == b.rules[stronger].chooses(words, phrase, other)
  } by {
    prove b.rules[duplicate].is_weaker(b.rules[stronger])
    back = a.rules.find_where(rule => b.rules[stronger].is_duplicate(rule, phrase)) else never
    prove back > rank
  }
}

pub proof fn added_preferences_leave_the_rest(
  before: Preferences,
  after: Preferences,
  words: Tree,
  own: [Preference],
  all: [Preference],
  phrase: [Text],
) {
  require before.are(words, own), after.are(words, all), own.is_prefix_of(all)
  require are_short(phrase), rest_mean(words, all, own.size, phrase, none)
  claim every id: Id {
    before.leave(words, phrase, id) == after.leave(words, phrase, id)
  }

  prove every rule in before.rules {
    every duplicate in after.rules {
      if rule.position == duplicate.position { rule.is_duplicate(duplicate, phrase) }
    }
  } by {
    same_preference(rule, duplicate, words, own[rule.position], phrase)
  }

  prove every rule in after.rules {
    if rule.typed.covers(phrase) { rule.position < own.size }
  } by {
    covering_is_fitting(rule, words, all[rule.position], phrase)
  }

  prove every duplicate in after.rules {
    if duplicate.typed.covers(phrase) {
      any rule in before.rules { duplicate.is_duplicate(rule, phrase) }
    }
  } by {
    rule = before.rules.first_where(each => each.position == duplicate.position) else never
    prove duplicate.is_duplicate(rule, phrase)
  }

  // So each side has a duplicate for every rule of the other that covers the phrase.
  prove before.have_duplicates(after, phrase) and after.have_duplicates(before, phrase)
  prove every id in 0..words.nodes.size {
    every other in 0..words.nodes.size {
      before.favors(words, phrase, id, other) == after.favors(words, phrase, id, other)
    }
  } by {
    if before.favors(words, phrase, id, other) {
      duplicates_favor_alike(before, after, words, phrase, id, other)
    } else {
      duplicates_favor_alike(after, before, words, phrase, id, other)
    }
  }
}

pub proof fn settling_keeps_order(
  preferences: Preferences,
  words: Tree,
  ranks: [Int],
  readings: [Id],
) {
  decreases ranks.size

  kept = preferences.settled(words, ranks, readings)
  claim kept == readings.filter(id => kept.has(id))

  if ranks.size > 0 {
    settling_keeps_order(preferences, words, ranks[1..], readings)
    before = preferences.settled(words, ranks[1..], readings)
    tree.filter_twice(readings, id => before.has(id), id => kept.has(id))
    prove kept == before.filter(id => kept.has(id))
  }
}
