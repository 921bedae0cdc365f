// Lemmas about rules that only differ in words that have already been typed.

part of preferences

spec fn Preferences.end_alike(self, rank: Int, other: Int, from: Int) -> Bool {
  if rank == other { return true }
  if not (0 <= rank < @rules.size and 0 <= other < @rules.size) { return false }
  (ours, theirs) = (@rules[rank], @rules[other])
  ours.path == theirs.path
    and ours.typed.is_open == theirs.typed.is_open
    and every at, set in ours.typed.words { at < from or theirs.typed.words.get(at) == set }
}

pub spec fn Preferences.all_end_alike(self, ranks: [Int], others: [Int], from: Int) -> Bool {
  ranks.size == others.size and every place, rank in ranks { @end_alike(rank, others[place], from) }
}

// What `tails` returns, and what it keeps on the way.
pub spec fn Preferences.have_tails(self, tails: Tails) -> Bool {
  every key, first in tails.firsts { @end_alike(key.0, first, key.1) }
}

spec fn Preferences.are_by_path(self, firsts: Map<(List<Id>, Bool), Rank>) -> Bool {
  every key, first in firsts {
    first < @rules.size and @rules[first].path == key.0 and @rules[first].typed.is_open == key.1
  }
}

spec fn Preferences.are_by_set(self, firsts: Map<(Rank, Size, WordSet), Rank>) -> Bool {
  every key, first in firsts {
    first < @rules.size
      and @end_alike(first, key.0, key.1 + 1)
      and @rules[first].typed.words.get(key.1) == key.2
  }
}

pub proof fn tails_are_admitted_alike(
  preferences: Preferences,
  ranks: [Int],
  others: [Int],
  at: Int,
  typed: [u8],
  readings: [Id],
) {
  require preferences.all_end_alike(ranks, others, at)
  decreases ranks.size
  claim preferences.all_end_alike(
    preferences.admitted(ranks, at, typed, readings),
    preferences.admitted(others, at, typed, readings),
    at + 1,
  )

  if at != 0 and ranks.size > 0 {
    last = ranks.size - 1
    tails_are_admitted_alike(preferences, ranks[..last], others[..last], at, typed, readings)
    prove preferences.admits(ranks[last], at, typed, readings)
      == preferences.admits(others[last], at, typed, readings)
  }
}

pub proof fn tails_settle_alike(
  preferences: Preferences,
  words: Tree,
  ranks: [Int],
  others: [Int],
  at: Int,
  readings: [Id],
) {
  require preferences.all_end_alike(ranks, others, at)
  decreases ranks.size
  claim preferences.settled(words, ranks, readings) == preferences.settled(words, others, readings)

  if ranks.size > 0 {
    tails_settle_alike(preferences, words, ranks[1..], others[1..], at, readings)
    (rank, other) = (ranks[0], others[0])
    filter_same(
      preferences.settled(words, ranks[1..], readings),
      id => preferences.is_above(words, rank, id),
      id => preferences.is_above(words, other, id),
    )
  }
}
