// Finds the rules that fit a typed word, without going through them all.

part of preferences

// Each rule is listed under every word of its path, along with that word's position. Where it only
// covers certain values of a slot, it's listed under each of those instead, since one slot can have
// as many such rules as there are words.
data Index {
  by_word: Map<(Size, Id), List<Rank>> = Map(),
  by_value: Map<(Size, Id, Text), List<Rank>> = Map(),
}

fn index_of(words: Tree, rules: [Rule]) -> Index {
  proved require every rule in rules { rule.is_for(words) }
  claim result.is_of(rules)

  var index = Index {}
  for rank, rule in rules {
    invariant index.is_sound(rules) and index.has_rules(rules, rank)

    for at, id in rule.path {
      invariant index.is_sound(rules) and index.has_rules(rules, rank)
      invariant every done in 0..at { index.has_word(rule, rank, done) }

      set = rule.typed.words[at]
      if words.nodes[id].is_slot and not set.is_negated {
        spec before = index
        for count, value in set.forms {
          invariant index.is_sound(rules) and index.has_all_of(before)
          invariant every done in set.forms[..count] { index.under_value(at, id, done).has(rank) }

          index.by_value.get_or_insert((at, id, value), []).push(rank)
        }
      } else {
        index.by_word.get_or_insert((at, id), []).push(rank)
      }
    }
  }

  index
}

// Returns the rules that applied before this position, and have this form and one of its readings
// there.
fn Preferences.fitting(self, before: [Rank], at: Size, typed: Str, readings: [Id]) -> List<Rank> {
  proved require @has_all(before) and is_rising(before)
  claim is_rising(result)
  claim every rank: Rank {
    result.has(rank)
      == ((at == 0 or before.has(rank))
        and @admits(rank, at, typed, readings)
        and at < @rules[rank].path.size)
  }

  if @rules.is_empty() or (at > 0 and before.is_empty()) { return [] }
  var ranks = @listed(before, at, typed, readings)
  spec found = ranks
  ranks.sort()
  ranks.dedup()
  prove every rank: Rank { ranks.has(rank) == found.has(rank) }
  if at > 0 { ranks = in_both(ranks, before) }
  prove every rank in ranks { @rules[rank].typed.words[at].forms.is_sorted() }
  fits = ranks.filter(rank => @rules[rank].typed.words[at].has(typed))
  prove fits == ranks.filter(rank => @rules[rank].typed.words[at].covers(typed))
  fits
}

// Returns those rules in any order, along with some that only have the reading.
fn Preferences.listed(self, before: [Rank], at: Size, typed: Str, readings: [Id]) -> List<Rank> {
  proved require @has_all(before)
  claim every rank in result { @has_reading(rank, at, readings) }
  claim every rank: Rank {
    if (at == 0 or before.has(rank))
        and @has_reading(rank, at, readings)
        and @rules[rank].typed.words[at].covers(typed) {
      result.has(rank)
    }
  }

  var ranks = List<Rank>()
  for id in readings {
    invariant every rank in ranks { @has_reading(rank, at, readings) }

    by_word: [Rank] = @index.by_word.get((at, id)) else []
    by_value: [Rank] = if @index.by_value.is_empty() {
      []
    } else {
      @index.by_value.get((at, id, typed)) else []
    }

    // Under a slot, nearly all of a word's rules may be for other values than the one that was
    // typed.
    if at > 0 and before.size < by_word.size + by_value.size {
      ranks.append(before.filter(rank => @rules[rank].path.get(at) == id))
    } else {
      ranks.extend(by_word)
      ranks.extend(by_value)
    }
  }

  ranks
}

// Returns the ranks that are in both lists, without reading through the long one.
fn in_both(short: [Rank], long: [Rank]) -> List<Rank> {
  proved require is_rising(short) and is_rising(long)
  claim is_rising(result)
  claim every rank: Rank { result.has(rank) == (short.has(rank) and long.has(rank)) }

  var both = List<Rank>()
  for rank in short {
    if long.get(long.partition_point(other => other < rank)) == rank { both.push(rank) }
  }

  both
}
