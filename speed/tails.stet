// Finds the rules that do the same as each other from some word on, for `compare`.
//
// A rule's tail is all that still matters of it once some words have been typed: the words
// that it prefers, its star, and the rest of its pattern.
// - Rules of one vocabulary have the *same* tail if those are equal, as they are for "s host1 *"
//   and "s host2 *" after two words, if both mean "show <host>". What follows is explored once.
// - Rules of two vocabularies have *mirrored* tails if one prefers the counterparts of the other's
//   words, and the rest is equal. What follows may not have to be explored at all.

part of preferences

// For each rule and each number of its words, the first rule with the same tail after that many.
pub type Tails { firsts: Map<(Rank, Size), Rank> = Map() }

pub fn Preferences.tails(self) -> Tails {
  claim @have_tails(result)

  var tails = Tails {}
  var by_path = Map<(List<Id>, Bool), Rank>(), by_set = Map<(Rank, Size, WordSet), Rank>()
  for rank, rule in @rules {
    invariant @have_tails(tails) and @are_by_path(by_path) and @are_by_set(by_set)

    var first = copy by_path.get_or_insert((rule.path, rule.typed.is_open), rank)
    tails.firsts[(rank, rule.path.size)] = first
    for at in reverse 1..rule.path.size {
      invariant @have_tails(tails) and @are_by_set(by_set) and @have_same_tail(rank, first, at)

      first = copy by_set.get_or_insert((first, at, rule.typed.words[at]), rank)
      tails.firsts[(rank, at)] = first
    }
  }

  tails
}

// Returns, for each of these rules, the first that has the same tail after this many words.
pub fn Preferences.first_with_same_tail(
  self,
  tails: Tails,
  ranks: [Rank],
  word_count: Size,
) -> List<Rank> {
  proved require @has_all(ranks) and @have_tails(tails)
  claim @have_same_tails(ranks, result, word_count)

  ranks.map(rank => tails.firsts.get((rank, min(word_count, @rules[rank].path.size))) else rank)
}

// Whether another vocabulary's rules mirror the tails of these, one for one, from this position on.
pub fn Preferences.are_tails_mirrored(
  self,
  ranks: [Rank],
  others: Preferences,
  other_ranks: [Rank],
  at: Size,
  counterparts: Map<Id, Id>,
) -> Bool {
  proved require @has_all(ranks) and others.has_all(other_ranks)
  claim if result {
    @have_mirrored_tails(ranks, others, other_ranks, at, counterparts)
  }

  if ranks.size != other_ranks.size { return false }
  for place, rank in ranks {
    if not @rules[rank].is_tail_mirrored(others.rules[other_ranks[place]], at, counterparts) {
      return false
    }
  }

  true
}

fn Rule.is_tail_mirrored(self, other: Rule, from: Size, counterparts: Map<Id, Id>) -> Bool {
  proved require @path.size == @typed.words.size and other.path.size == other.typed.words.size
  claim if result { @has_mirrored_tail(other, from, counterparts) }

  if @path.size != other.path.size or @typed.is_open != other.typed.is_open { return false }
  for at, id in @path {
    if counterparts.get(id) != other.path[at] { return false }
    if at >= from and @typed.words[at] != other.typed.words[at] { return false }
  }

  true
}
