// Finds the rules that could cover each of many values after one phrase. The index can't tell which
// of a slot's rules still apply to that phrase, so each value would have to go through them all.

part of preferences

// Some rules, filed by the words that they could cover at one position.
pub type Shortlists { general: List<Rank> = [], by_form: Map<Text, List<Rank>> = Map() }

pub fn Preferences.shortlists(self, ranks: [Rank], at: Size) -> Shortlists {
  proved require @has_all(ranks)
  claim @are_shortlisted(ranks, at, result)

  var lists = Shortlists {}
  for done, rank in ranks {
    invariant @are_shortlisted(ranks[..done], at, lists)

    if @rules[rank].typed.words.get(at) is some(set) and not set.is_negated {
      spec before = lists
      for count, form in set.forms {
        invariant every typed: Text {
          every other: Rank {
            lists.have(typed, other)
              == (before.have(typed, other) or (other == rank and set.forms[..count].has(typed)))
          }
        }

        lists.by_form.get_or_insert(form, []).push(rank)
      }
    } else {
      lists.general.push(rank)
    }
  }

  lists
}

// Returns the rules that could cover this word, weakest first.
pub fn Shortlists.get(self, typed: Str) -> List<Rank> {
  claim is_rising(result) and every rank: Rank { result.has(rank) == @have(typed, rank) }

  var ranks = @general + (@by_form.get(typed) else [])
  ranks.sort()
  ranks.dedup()
  ranks
}
