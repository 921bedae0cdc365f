// Lemmas about rules of two vocabularies that have mirrored tails.

part of preferences

spec fn Rule.has_mirrored_tail(self, other: Rule, from: Int, counterparts: Map<Id, Id>) -> Bool {
  @path.size == other.path.size == @typed.words.size == other.typed.words.size
    and @typed.is_open == other.typed.is_open
    and every at, id in @path {
      counterparts.get(id) == other.path[at]
        and (at < from or @typed.words[at] == other.typed.words[at])
    }
}

// What `are_tails_mirrored` finds.
pub spec fn Preferences.have_mirrored_tails(
  self,
  ranks: [Int],
  others: Preferences,
  other_ranks: [Int],
  at: Int,
  counterparts: Map<Id, Id>,
) -> Bool {
  ranks.size == other_ranks.size and every place, rank in ranks {
    0 <= rank < @rules.size
      and 0 <= other_ranks[place] < others.rules.size
      and @rules[rank].has_mirrored_tail(others.rules[other_ranks[place]], at, counterparts)
  }
}

// Whether each word that has a counterpart is among these just if that's among the others.
pub spec fn agree_on(counterparts: Map<Id, Id>, ids: [Id], later_ids: [Id]) -> Bool {
  every id, counterpart in counterparts { ids.has(id) == later_ids.has(counterpart) }
}

pub proof fn mirrored_tails_are_admitted_alike(
  preferences: Preferences,
  ranks: [Int],
  others: Preferences,
  other_ranks: [Int],
  at: Int,
  counterparts: Map<Id, Id>,
  typed: [u8],
  readings: [Id],
  later_ids: [Id],
) {
  require preferences.have_mirrored_tails(ranks, others, other_ranks, at, counterparts), at > 0
  require agree_on(counterparts, readings, later_ids)
  decreases ranks.size
  claim preferences.have_mirrored_tails(
    preferences.admitted(ranks, at, typed, readings),
    others,
    others.admitted(other_ranks, at, typed, later_ids),
    at + 1,
    counterparts,
  )

  if ranks.size > 0 {
    last = ranks.size - 1
    mirrored_tails_are_admitted_alike(
      preferences,
      ranks[..last],
      others,
      other_ranks[..last],
      at,
      counterparts,
      typed,
      readings,
      later_ids,
    )
    is_admitted = preferences.admits(ranks[last], at, typed, readings)
    prove is_admitted == others.admits(other_ranks[last], at, typed, later_ids)
  }
}

pub proof fn mirrored_tails_settle_alike(
  words: Tree,
  preferences: Preferences,
  ranks: [Int],
  other_words: Tree,
  others: Preferences,
  other_ranks: [Int],
  at: Int,
  counterparts: Map<Id, Id>,
  readings: [Id],
  later_ids: [Id],
) {
  require preferences.have_mirrored_tails(ranks, others, other_ranks, at, counterparts)
  require words.is_paired(other_words, counterparts),
    tree.are_counterparts(counterparts, readings, later_ids)
  decreases ranks.size
  claim tree.are_counterparts(
    counterparts,
    preferences.settled(words, ranks, readings),
    others.settled(other_words, other_ranks, later_ids),
  )

  if ranks.size > 0 {
    mirrored_tails_settle_alike(
      words,
      preferences,
      ranks[1..],
      other_words,
      others,
      other_ranks[1..],
      at,
      counterparts,
      readings,
      later_ids,
    )
    (target, other_target) =
      (preferences.rules[ranks[0]].target(), others.rules[other_ranks[0]].target())
    prove every id, counterpart in counterparts {
      preferences.is_above(words, ranks[0], id)
        == others.is_above(other_words, other_ranks[0], counterpart)
    } by {
      tree.counterparts_nest_alike(
        words, other_words, counterparts, id, counterpart, target, other_target,
      )
    }

    (rank, other_rank) = (ranks[0], other_ranks[0])
    tree.filters_pair_up(
      counterparts,
      preferences.settled(words, ranks[1..], readings),
      others.settled(other_words, other_ranks[1..], later_ids),
      id => preferences.is_above(words, rank, id),
      id => others.is_above(other_words, other_rank, id),
    )
  }
}
