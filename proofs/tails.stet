// Lemmas about rules of one vocabulary that have the same tails.

part of preferences

spec fn Preferences.have_same_tail(self, rank: Int, other: Int, from: Int) -> Bool {
  if rank == other { return true }
  if not (0 <= rank < @rules.size and 0 <= other < @rules.size) { return false }
  (ours, theirs) = (@rules[rank], @rules[other])
  ours.path == theirs.path
    and ours.typed.is_open == theirs.typed.is_open
    and every at, set in ours.typed.words { at < from or theirs.typed.words.get(at) == set }
}

pub spec fn Preferences.have_same_tails(self, ranks: [Int], others: [Int], from: Int) -> Bool {
  ranks.size == others.size
    and every place, rank in ranks { @have_same_tail(rank, others[place], from) }
}

// What `tails` returns, and what it keeps on the way.
pub spec fn Preferences.have_tails(self, tails: Tails) -> Bool {
  every key, first in tails.firsts { @have_same_tail(key.0, first, key.1) }
}

spec fn Preferences.are_by_path(self, firsts: Map<(List<Id>, Bool), Rank>) -> Bool {
  every key, first in firsts {
    first < @rules.size and @rules[first].path == key.0 and @rules[first].typed.is_open == key.1
  }
}

spec fn Preferences.are_by_set(self, firsts: Map<(Rank, Size, WordSet), Rank>) -> Bool {
  every key, first in firsts {
    first < @rules.size
      and @have_same_tail(first, key.0, key.1 + 1)
      and @rules[first].typed.words.get(key.1) == key.2
  }
}

pub proof fn same_tails_are_admitted_alike(
  preferences: Preferences,
  ranks: [Int],
  others: [Int],
  at: Int,
  typed: [u8],
  readings: [Id],
) {
  require preferences.have_same_tails(ranks, others, at)
  decreases ranks.size
  claim preferences.have_same_tails(
    preferences.admitted(ranks, at, typed, readings),
    preferences.admitted(others, at, typed, readings),
    at + 1,
  )

  if at != 0 and ranks.size > 0 {
    last = ranks.size - 1
    same_tails_are_admitted_alike(preferences, ranks[..last], others[..last], at, typed, readings)
    prove preferences.admits(ranks[last], at, typed, readings)
      == preferences.admits(others[last], at, typed, readings)
  }
}

pub proof fn same_tails_settle_alike(
  preferences: Preferences,
  words: Tree,
  ranks: [Int],
  others: [Int],
  at: Int,
  readings: [Id],
) {
  require preferences.have_same_tails(ranks, others, at)
  decreases ranks.size
  claim preferences.settled(words, ranks, readings) == preferences.settled(words, others, readings)

  if ranks.size > 0 {
    same_tails_settle_alike(preferences, words, ranks[1..], others[1..], at, readings)
    (rank, other) = (ranks[0], others[0])
    filter_same(
      preferences.settled(words, ranks[1..], readings),
      id => preferences.is_above(words, rank, id),
      id => preferences.is_above(words, other, id),
    )
  }
}
