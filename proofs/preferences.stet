// Lemmas about preferences, and the terms that only their proofs use.

part of preferences

pub spec fn is_rising(ranks: [Int]) -> Bool { ranks.strictly_sorted((a, b) => a < b) }

pub spec fn Preferences.has_all(self, ranks: [Int]) -> Bool {
  every rank in ranks { 0 <= rank < @rules.size }
}

spec fn Rule.has_sorted_words(self) -> Bool {
  every set in @typed.words {
    set.forms.is_sorted() and pattern.are_words(set.forms) and pattern.are_small(set.forms)
  }
}

spec fn Index.under_word(self, at: Size, id: Id) -> [Rank] { @by_word.get((at, id)) else [] }

spec fn Index.under_value(self, at: Size, id: Id, value: Text) -> [Rank] {
  @by_value.get((at, id, value)) else []
}

spec fn Index.is_of(self, rules: [Rule]) -> Bool {
  @is_sound(rules) and @has_rules(rules, rules.size)
}

// Whether each rule is only listed under the words of its path.
spec fn Index.is_sound(self, rules: [Rule]) -> Bool {
  (every key, ranks in @by_word {
    every rank in ranks { rank < rules.size and rules[rank].path.get(key.0) == key.1 }
  })
    and every key, ranks in @by_value {
      every rank in ranks { rank < rules.size and rules[rank].path.get(key.0) == key.1 }
    }
}

// Whether the first rules can be found by each word that they cover.
spec fn Index.has_rules(self, rules: [Rule], count: Int) -> Bool {
  every rank, rule in rules {
    rank >= count or every at in 0..rule.path.size { @has_word(rule, rank, at) }
  }
}

spec fn Index.has_word(self, rule: Rule, rank: Int, at: Int) -> Bool {
  position = Size.of(at) else return false
  id = rule.path.get(at) else return false
  set = rule.typed.words.get(at) else return false
  @under_word(position, id).has(Size.of(rank) else 0)
    or (not set.is_negated
      and every value in set.forms { @under_value(position, id, value).has(Size.of(rank) else 0) })
}

// Whether all that has changed is that more rules are listed by value.
spec fn Index.has_all_of(self, before: Index) -> Bool {
  identical(@by_word, before.by_word) and every key, ranks in before.by_value {
    every rank in ranks { @under_value(key.0, key.1, key.2).has(rank) }
  }
}

spec fn Preferences.has_reading(self, rank: Rank, at: Size, readings: [Id]) -> Bool {
  rank < @rules.size and at < @rules[rank].path.size and readings.has(@rules[rank].path[at])
}

// Whether one of these rules has the form at this position, to cover it or to leave it out.
pub spec fn Preferences.name(self, ranks: [Int], at: Int, form: [u8]) -> Bool {
  any rank in ranks {
    0 <= rank < @rules.size
      and 0 <= at < @rules[rank].typed.words.size
      and @rules[rank].typed.words[at].forms.has(form)
  }
}

// No rule tells apart two words that none of them names.
pub proof fn unnamed_words_are_alike(
  preferences: Preferences,
  ranks: [Int],
  at: Int,
  a: [u8],
  b: [u8],
  readings: [Id],
) {
  require at > 0, not preferences.name(ranks, at, a), not preferences.name(ranks, at, b)
  claim preferences.admitted(ranks, at, a, readings) == preferences.admitted(ranks, at, b, readings)

  filter_same(
    ranks,
    rank => preferences.admits(rank, at, a, readings),
    rank => preferences.admits(rank, at, b, readings),
  )
}

pub proof fn only_words_are_named(preferences: Preferences, ranks: [Int], at: Int, form: Text) {
  claim if preferences.name(ranks, at, form) { pattern.is_word(form) }
}

// Whether a rule still applies after a word at this position, if it did before.
pub spec fn Preferences.admits(self, rank: Int, at: Int, typed: [u8], readings: [Id]) -> Bool {
  if not 0 <= rank < @rules.size { return false }
  rule = @rules[rank]
  if at >= rule.path.size { return rule.typed.is_open }
  0 <= at < rule.typed.words.size
    and rule.typed.words[at].covers(typed)
    and readings.has(rule.path[at])
}

// What `advance` returns.
pub spec fn Preferences.admitted(
  self,
  ranks: [Int],
  at: Int,
  typed: [u8],
  readings: [Id],
) -> [Int] {
  claim every rank: Int {
    result.has(rank) == ((at == 0 or ranks.has(rank)) and @admits(rank, at, typed, readings))
  }

  claim if at == 0 or is_rising(ranks) { is_rising(result) }

  before = if at == 0 { range_list(0, @rules.size) } else { ranks }
  before.filter(rank => @admits(rank, at, typed, readings))
}

pub spec fn Preferences.is_unfinished(self, rank: Int, word_count: Int) -> Bool {
  0 <= rank < @rules.size and (@rules[rank].typed.is_open or word_count < @rules[rank].path.size)
}

pub proof fn only_unfinished_are_admitted(
  preferences: Preferences,
  ranks: [Int],
  at: Int,
  typed: [u8],
  readings: [Id],
) {
  unfinished = ranks.filter(rank => preferences.is_unfinished(rank, at))
  claim preferences.admitted(unfinished, at, typed, readings)
    == preferences.admitted(ranks, at, typed, readings)

  prove unfinished.filter(rank => preferences.admits(rank, at, typed, readings))
    == ranks.filter(rank => preferences.admits(rank, at, typed, readings))
}

pub proof fn only_shortlisted_are_admitted(
  preferences: Preferences,
  ranks: [Int],
  short: [Int],
  at: Int,
  typed: [u8],
  readings: [Id],
) {
  require is_rising(ranks), is_rising(short), every rank in short { ranks.has(rank) }
  require every rank in ranks { short.has(rank) or preferences.leave_out(rank, at, typed) }

  (few, all) = (
    preferences.admitted(short, at, typed, readings),
    preferences.admitted(ranks, at, typed, readings),
  )
  claim few == all

  same_members_sorted<Int>(few, all, (a, b) => a < b)
}

spec fn Shortlists.under_form(self, form: Text) -> [Rank] { @by_form.get(form) else [] }

pub spec fn Shortlists.have(self, typed: Text, rank: Rank) -> Bool {
  @general.has(rank) or @under_form(typed).has(rank)
}

// Whether a rule has only certain forms at this position, and this isn't one of them.
pub spec fn Preferences.leave_out(self, rank: Int, at: Int, typed: [u8]) -> Bool {
  0 <= rank < @rules.size
    and 0 <= at < @rules[rank].typed.words.size
    and not @rules[rank].typed.words[at].is_negated
    and not @rules[rank].typed.words[at].forms.has(typed)
}

// What `shortlists` returns.
pub spec fn Preferences.are_shortlisted(self, ranks: [Rank], at: Int, lists: Shortlists) -> Bool {
  every typed: Text {
    every rank: Rank {
      lists.have(typed, rank) == (ranks.has(rank) and not @leave_out(rank, at, typed))
    }
  }
}

// Whether a rule applies after every word of a phrase.
pub spec fn Preferences.applies(self, words: Tree, rank: Int, phrase: tree.Phrase) -> Bool {
  if phrase.size == 0 or not 0 <= rank < @rules.size { return false }
  rule = @rules[rank]
  every at, typed in phrase {
    if at >= rule.path.size {
      rule.typed.is_open
    } else {
      at < rule.typed.words.size
        and rule.typed.words[at].covers(typed)
        and words.is_reading(rule.path[at], phrase[..at + 1])
    }
  }
}

spec fn Preferences.is_above(self, words: Tree, rank: Int, id: Int) -> Bool {
  0 <= rank < @rules.size and words.path(id).has(@rules[rank].target())
}

// What `settle` returns.
pub spec fn Preferences.settled(self, words: Tree, ranks: [Int], readings: [Id]) -> [Id] {
  decreases ranks.size
  claim every id in result { readings.has(id) }
  claim result.is_empty() == readings.is_empty() and result.size <= readings.size
  claim if tree.has_no_repeats(readings) { tree.has_no_repeats(result) }

  if ranks.size == 0 { return readings }
  kept = @settled(words, ranks[1..], readings)
  preferred = kept.filter(id => @is_above(words, ranks[0], id))
  if preferred.size == 0 { kept } else { preferred }
}

spec fn Preferences.agree(self, words: Tree, ranks: [Int], id: Int, other: Int) -> Bool {
  every rank in ranks { @is_above(words, rank, id) == @is_above(words, rank, other) }
}

spec fn Preferences.beats(self, words: Tree, ranks: [Int], id: Int, other: Int) -> Bool {
  any at, rank in ranks {
    @is_above(words, rank, id)
      and not @is_above(words, rank, other)
      and @agree(words, ranks[at + 1..], id, other)
  }
}

proof fn kept_beats_dropped(
  preferences: Preferences,
  words: Tree,
  ranks: [Int],
  readings: [Id],
  id: Id,
  other: Id,
) {
  require preferences.settled(words, ranks, readings).has(id), readings.has(other)
  decreases ranks.size
  claim if preferences.settled(words, ranks, readings).has(other) {
    preferences.agree(words, ranks, id, other)
  } else {
    preferences.beats(words, ranks, id, other)
  }

  if ranks.size > 0 {
    kept_beats_dropped(preferences, words, ranks[1..], readings, id, other)
  }
}

// A rule that still applies, and is above a reading, is one that covers the phrase.
proof fn applying_is_choosing(
  preferences: Preferences,
  words: Tree,
  phrase: tree.Phrase,
  rank: Int,
  id: Int,
) {
  require preferences.are_for(words),
    words.is_reading(id, phrase),
    0 <= rank < preferences.rules.size

  rule = preferences.rules[rank]
  claim rule.chooses(words, phrase, id)
    == (preferences.applies(words, rank, phrase) and preferences.is_above(words, rank, id))

  tree.path_is_read(words, id, phrase)
  tree.paths_nest(words, id, rule.target())
}

// Whether these are a phrase's readings, and the rules that apply to it.
pub spec fn Preferences.track(
  self,
  words: Tree,
  phrase: tree.Phrase,
  ranks: [Int],
  readings: [Id],
) -> Bool {
  (every id: Id { readings.has(id) == words.is_reading(id, phrase) })
    and is_rising(ranks)
    and (readings.is_empty()
      or every rank: Int { ranks.has(rank) == @applies(words, rank, phrase) })
}

proof fn kept_is_favored(
  preferences: Preferences,
  words: Tree,
  phrase: tree.Phrase,
  ranks: [Int],
  readings: [Id],
  id: Id,
  other: Id,
) {
  kept = preferences.settled(words, ranks, readings)

  require preferences.are_for(words), preferences.track(words, phrase, ranks, readings)
  require kept.has(id), readings.has(other)

  claim not preferences.favors(words, phrase, other, id)
  claim kept.has(other) or preferences.favors(words, phrase, id, other)

  kept_beats_dropped(preferences, words, ranks, readings, id, other)
  prove every rank, rule in preferences.rules {
    rule.chooses(words, phrase, id) == (ranks.has(rank) and preferences.is_above(words, rank, id))
      and rule.chooses(words, phrase, other)
        == (ranks.has(rank) and preferences.is_above(words, rank, other))
  } by {
    applying_is_choosing(preferences, words, phrase, rank, id)

    // The same goes for the other reading.
    applying_is_choosing(preferences, words, phrase, rank, other)
  }
}

pub proof fn settling_follows_preferences(
  preferences: Preferences,
  words: Tree,
  phrase: tree.Phrase,
  ranks: [Int],
  readings: [Id],
) {
  kept = preferences.settled(words, ranks, readings)

  require preferences.are_for(words), preferences.track(words, phrase, ranks, readings)

  claim every id: Id { kept.has(id) == preferences.leave(words, phrase, id) }
  claim every id in kept {
    every other in readings {
      kept.has(other) or preferences.favors(words, phrase, id, other)
    }
  }

  prove every id in kept {
    every other in readings {
      not preferences.favors(words, phrase, other, id)
        and (kept.has(other) or preferences.favors(words, phrase, id, other))
    }
  } by {
    kept_is_favored(preferences, words, phrase, ranks, readings, id, other)
  }

  if kept.size > 0 {
    prove every id in readings {
      kept.has(id) or preferences.favors(words, phrase, kept[0], id)
    }
  }
}
