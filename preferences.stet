// Chooses among the candidates of a phrase that would otherwise be ambiguous.

part rules/preferences, proofs/preferences, proofs/adding, proofs/mirroring, proofs/tails

import json { Json }
import ./pattern { Pattern, WordSet }
import ./tree { Id, Tree }

// Says what some phrases mean when they could mean several things. It only chooses among a phrase's
// candidates, so it can't override a full spelling, a minimum length or a dangerous word.
pub data Preference is Json {
  // A phrase such as "sh int", or a pattern for several, such as "sh[ow]|d i[nt]". If it ends with
  // " *", it covers longer phrases too, and prefers the commands that start with `means`. At a
  // slot's place it has certain values, or "<any>", or any but some, as in "<not:a[ll]|b>". The
  // case of A to Z is ignored, in values too.
  typed: Text,
  // The words that it stands for, in full, with each slot's name.
  means: Text,
}

pub type PreferenceProblem =
  | bad_pattern
  | no_such_words
  | not_a_command
  | word_counts_differ
  | cannot_stand_for(form: Text, word: Text)

pub data InvalidPreference { preference: Preference, problem: PreferenceProblem }

InvalidPreference is Shown {
  fn text(self) -> Text {
    reason = match @problem {
      :bad_pattern => "the pattern is malformed"
      :no_such_words => "the vocabulary has no such words"
      :not_a_command => "that isn't a command (to prefer those that start with it, add \" *\")"
      :word_counts_differ => "they have different numbers of words"
      :cannot_stand_for(form, word) => "\"{form}\" can't stand for \"{word}\""
    }

    "can't prefer \"{@preference.means}\" for \"{@preference.typed}\": {reason}"
  }
}

// A checked preference, with its pattern in small letters. Its path has a word for each word of its
// pattern, and its position is in the caller's list.
data Rule { typed: Pattern, path: List<Id>, position: Size }

// A rule's position in order of strength, from the weakest.
pub type Rank = Size

// Each rule is listed under every word of its path, along with that word's position. Where it only
// covers certain values of a slot, it's listed under each of those instead, since one slot can have
// as many such rules as there are words.
data Index {
  by_word: Map<(Size, Id), List<Rank>> = Map(),
  by_value: Map<(Size, Id, Text), List<Rank>> = Map(),
}

pub type Preferences { rules: List<Rule>, index: Index }
  claim every rule in @rules { 0 < rule.path.size == rule.typed.words.size }
  claim @index.is_of(@rules)
  claim every rule in @rules { rule.has_sorted_words() }
  claim every rank, rule in @rules {
    every weak in @rules[..rank] { weak.is_weaker(rule) }
  }

pub fn Preferences.new(words: Tree, preferences: [Preference]) -> Preferences {
  claim succeeds == every preference in preferences { is_valid(words, preference) }
  claim if succeeds { result.are(words, preferences) }

  var rules = List<Rule>()
  for position, preference in preferences {
    rule = rule_for(words, preference, position) catch problem {
      fail InvalidPreference { preference, problem }
    }

    rules.push(rule)
  }

  // A longer pattern is stronger, then one with no star, and then a later one.
  rules.sort_by(rule => (rule.path.size, not rule.typed.is_open, rule.position))

  Preferences { index: index_of(words, rules), rules }
}

fn index_of(words: Tree, rules: [Rule]) -> Index {
  proved require every rule in rules { rule.is_for(words) }
  claim result.is_of(rules)

  var index = Index {}
  for rank, rule in rules {
    invariant index.is_sound(rules) and index.has_rules(rules, rank)

    for at, id in rule.path {
      invariant index.is_sound(rules) and index.has_rules(rules, rank)
      invariant every done in 0..at { index.has_word(rule, rank, done) }

      set = rule.typed.words[at]
      if words.nodes[id].is_slot and not set.is_negated {
        spec before = index
        for count, value in set.forms {
          invariant index.is_sound(rules) and index.has_all_of(before)
          invariant every done in set.forms[..count] { index.under_value(at, id, done).has(rank) }

          index.by_value.get_or_insert((at, id, value), []).push(rank)
        }
      } else {
        index.by_word.get_or_insert((at, id), []).push(rank)
      }
    }
  }

  index
}

fn rule_for(words: Tree, preference: Preference, position: Size) -> Rule fails PreferenceProblem {
  claim succeeds == is_valid(words, preference)
  claim if succeeds {
    result.says(words, preference) and result.position == position and result.has_sorted_words()
  }

  typed = pattern.parse(preference.typed) else fail :bad_pattern
  target = words.find(preference.means) else fail :no_such_words
  path = words.path_to(target)
  if path.size != typed.words.size { fail :word_counts_differ }
  if not typed.is_open and words.nodes[target].role is not :command { fail :not_a_command }
  spec parts = pattern.parts_of(preference.typed)
  for at, id in path {
    invariant every done in 0..at { can_stand_for(parts[done], words.nodes[path[done]]) }

    // A value that a word captures is accepted, so that adding a word spoils no saved preference.
    node = words.nodes[id]
    if node.is_slot { continue }

    set = typed.words[at]
    proof pattern.small_forms_are_matched(set, parts[at])
    prove pattern.matches(parts[at], Text("")) == set.is_negated
    if set.is_negated { fail :cannot_stand_for(set.text(), node.name) }
    for count, form in set.forms {
      invariant every done in set.forms[..count] { tree.reaches(done.lower_ascii(), node) }

      if not node.is_reached(form.lower_ascii()) { fail :cannot_stand_for(form, node.name) }
    }
  }

  sets = typed.words.map(set => set.in_small_letters())
  prove every at, set in sets { set.is_matched(parts[at]) } by {
    pattern.small_forms_are_matched(typed.words[at], parts[at])
  }

  Rule { typed: Pattern { ..typed, words: sets }, path, position }
}

// Returns the rules that still apply after a phrase's word at this position, weakest first. It's
// given the ones that applied before that word, and the word's readings.
pub fn Preferences.advance(
  self,
  ranks: [Rank],
  at: Size,
  typed: Str,
  readings: [Id],
) -> List<Rank> {
  proved require @has_all(ranks) and is_rising(ranks)
  claim result == @admitted(ranks, at, typed, readings)

  // A rule that has run out of words goes on only if it has a star.
  starred = @no_longer_than(ranks, at).filter(rank => @rules[rank].typed.is_open)

  // The others are looked up by word, since nearly all of `ranks` may be for other words.
  going_on = @fitting(ranks, at, typed, readings)

  prove every rank: Rank {
    starred.has(rank)
      == (ranks.has(rank) and @admits(rank, at, typed, readings) and @rules[rank].path.size <= at)
  }

  prove every rank: Rank {
    going_on.has(rank)
      == ((at == 0 or ranks.has(rank))
        and @admits(rank, at, typed, readings)
        and at < @rules[rank].path.size)
  }

  prove every short in starred {
    every long in going_on { short < long }
  }

  admitted = starred + going_on
  prove every rank in admitted { @admitted(ranks, at, typed, readings).has(rank) }
  proof same_members_sorted<Int>(admitted, @admitted(ranks, at, typed, readings), (a, b) => a < b)
  admitted
}

// Returns the rules that have at most this many words. They're the weakest, so they come first.
fn Preferences.no_longer_than(self, ranks: [Rank], word_count: Size) -> [Rank] {
  proved require @has_all(ranks) and is_rising(ranks)
  claim is_rising(result)
  claim every rank: Rank {
    result.has(rank) == (ranks.has(rank) and @rules[rank].path.size <= word_count)
  }

  ranks[..ranks.partition_point(rank => @rules[rank].path.size <= word_count)]
}

// Returns the rules that applied before this position, and have this form and one of its readings
// there.
fn Preferences.fitting(self, before: [Rank], at: Size, typed: Str, readings: [Id]) -> List<Rank> {
  proved require @has_all(before) and is_rising(before)
  claim is_rising(result)
  claim every rank: Rank {
    result.has(rank)
      == ((at == 0 or before.has(rank))
        and @admits(rank, at, typed, readings)
        and at < @rules[rank].path.size)
  }

  if @rules.is_empty() or (at > 0 and before.is_empty()) { return [] }
  var ranks = @listed(before, at, typed, readings)
  spec found = ranks
  ranks.sort()
  ranks.dedup()
  prove every rank: Rank { ranks.has(rank) == found.has(rank) }
  if at > 0 { ranks = in_both(ranks, before) }
  prove every rank in ranks { @rules[rank].typed.words[at].forms.is_sorted() }
  fits = ranks.filter(rank => @rules[rank].typed.words[at].has(typed))
  prove fits == ranks.filter(rank => @rules[rank].typed.words[at].covers(typed))
  fits
}

// Returns those rules in any order, along with some that only have the reading.
fn Preferences.listed(self, before: [Rank], at: Size, typed: Str, readings: [Id]) -> List<Rank> {
  proved require @has_all(before)
  claim every rank in result { @has_reading(rank, at, readings) }
  claim every rank: Rank {
    if (at == 0 or before.has(rank))
        and @has_reading(rank, at, readings)
        and @rules[rank].typed.words[at].covers(typed) {
      result.has(rank)
    }
  }

  var ranks = List<Rank>()
  for id in readings {
    invariant every rank in ranks { @has_reading(rank, at, readings) }

    by_word: [Rank] = @index.by_word.get((at, id)) else []
    by_value: [Rank] = if @index.by_value.is_empty() {
      []
    } else {
      @index.by_value.get((at, id, typed)) else []
    }

    // Under a slot, nearly all of a word's rules may be for other values than the one that was
    // typed.
    if at > 0 and before.size < by_word.size + by_value.size {
      ranks.append(before.filter(rank => @rules[rank].path.get(at) == id))
    } else {
      ranks.extend(by_word)
      ranks.extend(by_value)
    }
  }

  ranks
}

// Returns the ranks that are in both lists, without reading through the long one.
fn in_both(short: [Rank], long: [Rank]) -> List<Rank> {
  proved require is_rising(short) and is_rising(long)
  claim is_rising(result)
  claim every rank: Rank { result.has(rank) == (short.has(rank) and long.has(rank)) }

  var both = List<Rank>()
  for rank in short {
    if long.get(long.partition_point(other => other < rank)) == rank { both.push(rank) }
  }

  both
}

// Returns the rules that could cover a phrase with more words than this.
pub fn Preferences.unfinished(self, ranks: [Rank], word_count: Size) -> List<Rank> {
  proved require @has_all(ranks)
  claim result == ranks.filter(rank => @is_unfinished(rank, word_count))

  ranks.filter(rank => @rules[rank].typed.is_open or word_count < @rules[rank].path.size)
}

// Whether another vocabulary's rules are, one for one, for the counterparts of these rules' words,
// and cover the same words from this position on.
pub fn Preferences.go_on_like(
  self,
  ranks: [Rank],
  others: Preferences,
  other_ranks: [Rank],
  at: Size,
  counterparts: Map<Id, Id>,
) -> Bool {
  proved require @has_all(ranks) and others.has_all(other_ranks)
  claim if result { @mirror(ranks, others, other_ranks, at, counterparts) }

  if ranks.size != other_ranks.size { return false }
  for place, rank in ranks {
    if not @rules[rank].goes_on_like(others.rules[other_ranks[place]], at, counterparts) {
      return false
    }
  }

  true
}

fn Rule.goes_on_like(self, other: Rule, from: Size, counterparts: Map<Id, Id>) -> Bool {
  proved require @path.size == @typed.words.size and other.path.size == other.typed.words.size
  claim if result { @mirrors(other, from, counterparts) }

  if @path.size != other.path.size or @typed.is_open != other.typed.is_open { return false }
  for at, id in @path {
    if counterparts.get(id) != other.path[at] { return false }
    if at >= from and @typed.words[at] != other.typed.words[at] { return false }
  }

  true
}

// For each rule and each number of its words, the first rule that's the same after that many.
pub type Tails { firsts: Map<(Rank, Size), Rank> = Map() }

pub fn Preferences.tails(self) -> Tails {
  claim @have_tails(result)

  var tails = Tails {}
  var by_path = Map<(List<Id>, Bool), Rank>(), by_set = Map<(Rank, Size, WordSet), Rank>()
  for rank, rule in @rules {
    invariant @have_tails(tails) and @are_by_path(by_path) and @are_by_set(by_set)

    var first = copy by_path.get_or_insert((rule.path, rule.typed.is_open), rank)
    tails.firsts[(rank, rule.path.size)] = first
    for at in reverse 1..rule.path.size {
      invariant @have_tails(tails) and @are_by_set(by_set) and @end_alike(rank, first, at)

      first = copy by_set.get_or_insert((first, at, rule.typed.words[at]), rank)
      tails.firsts[(rank, at)] = first
    }
  }

  tails
}

// Returns, for each of these rules, the first that does the same after this many words.
pub fn Preferences.first_alike(self, tails: Tails, ranks: [Rank], word_count: Size) -> List<Rank> {
  proved require @has_all(ranks) and @have_tails(tails)
  claim @all_end_alike(ranks, result, word_count)

  ranks.map(rank => tails.firsts.get((rank, min(word_count, @rules[rank].path.size))) else rank)
}

// Returns the forms that these rules name at a position, whether to cover them or to leave them
// out.
pub fn Preferences.forms_at(self, ranks: [Rank], at: Size) -> List<Text> {
  proved require @has_all(ranks)
  claim pattern.are_words(result) and pattern.are_small(result)
  claim every form: Text { result.has(form) == @name(ranks, at, form) }

  var forms = List<Text>()
  for rank in ranks {
    if @rules[rank].typed.words.get(at) is some(set) { forms.extend(set.forms) }
  }

  forms
}

// Some rules, filed by the words that they could cover at one position.
pub type Shortlists { general: List<Rank> = [], by_form: Map<Text, List<Rank>> = Map() }

// The index can't tell which of a slot's rules are among these. So this is for trying many values
// after one phrase, without going through all of its rules for each.
pub fn Preferences.shortlists(self, ranks: [Rank], at: Size) -> Shortlists {
  proved require @has_all(ranks)
  claim @are_shortlisted(ranks, at, result)

  var lists = Shortlists {}
  for done, rank in ranks {
    invariant @are_shortlisted(ranks[..done], at, lists)

    if @rules[rank].typed.words.get(at) is some(set) and not set.is_negated {
      spec before = lists
      for count, form in set.forms {
        invariant every typed: Text {
          every other: Rank {
            lists.have(typed, other)
              == (before.have(typed, other) or (other == rank and set.forms[..count].has(typed)))
          }
        }

        lists.by_form.get_or_insert(form, []).push(rank)
      }
    } else {
      lists.general.push(rank)
    }
  }

  lists
}

// Returns the rules that could cover this word, weakest first.
pub fn Shortlists.get(self, typed: Str) -> List<Rank> {
  claim is_rising(result) and every rank: Rank { result.has(rank) == @have(typed, rank) }

  var ranks = @general + (@by_form.get(typed) else [])
  ranks.sort()
  ranks.dedup()
  ranks
}

// Narrows the readings of a phrase that has this many words. Each rule gets a turn, from the
// strongest. One that would leave nothing is passed over.
pub fn Preferences.settle(
  self,
  words: Tree,
  ranks: [Rank],
  word_count: Size,
  readings: [Id],
) -> List<Id> {
  proved require @are_for(words) and @has_all(ranks) and words.has_all(readings)
  proved require every id in readings { words.path(id).size == word_count }
  claim result == @settled(words, ranks, readings)

  var kept = copy readings
  for at, rank in reverse ranks {
    invariant kept == @settled(words, ranks[at..], readings)

    path = @rules[rank].path
    prove ranks[at..][0] == rank and ranks[at..][1..] == ranks[at + 1..]
    prove every id in kept {
      if @is_above(words, rank, id) { path.size <= word_count }
    } by {
      tree.paths_nest(words, id, @rules[rank].target())
    }

    // A rule with more words would leave nothing, and there can be too many of them to try.
    if path.size > word_count { continue }
    preferred = kept.filter(id => words.is_within(id, path[path.size - 1]))
    prove preferred == kept.filter(id => @is_above(words, rank, id))
    if not preferred.is_empty() { kept = preferred }
  }

  kept
}
