// Chooses among the candidates of a phrase that would otherwise be ambiguous.

part rules/preferences, proofs/preferences, proofs/adding

import json { Json }
import ./pattern { Pattern }
import ./tree { Id, Tree }

// Says what some phrases mean when they could mean several things. It only chooses among a phrase's
// candidates, so it can't override a full spelling, a minimum length or a dangerous word.
pub data Preference is Json {
  // A phrase such as "sh int", or a pattern for several, such as "sh[ow]|d i[nt]". If it ends with
  // " *", it covers longer phrases too, and prefers the commands that start with `means`.
  typed: Text,
  // The words that it stands for, in full.
  means: Text,
}

pub type PreferenceProblem =
  | bad_pattern
  | no_such_words
  | not_a_command
  | word_counts_differ
  | cannot_stand_for(form: Text, word: Text)

pub data InvalidPreference { preference: Preference, problem: PreferenceProblem }

InvalidPreference is Shown {
  fn text(self) -> Text {
    reason = match @problem {
      :bad_pattern => "the pattern is malformed"
      :no_such_words => "the vocabulary has no such words"
      :not_a_command => "that isn't a command (to prefer those that start with it, add \" *\")"
      :word_counts_differ => "they have different numbers of words"
      :cannot_stand_for(form, word) => "\"{form}\" can't stand for \"{word}\""
    }

    "can't prefer \"{@preference.means}\" for \"{@preference.typed}\": {reason}"
  }
}

// A checked preference. Its path has a word for each word of its pattern, and its position is
// in the caller's list.
data Rule { typed: Pattern, path: List<Id>, position: Size }

// A rule's position in order of strength, from the weakest.
pub type Rank = Size

pub type Preferences { rules: List<Rule>, by_first_word: Map<Id, List<Rank>> }
  claim every rule in @rules { rule.path.size == rule.typed.words.size }
  claim indexes(@by_first_word, @rules)
  claim every rank, rule in @rules {
    every weak in @rules[..rank] { weak.is_weaker(rule) }
  }

pub fn Preferences.new(words: Tree, preferences: [Preference]) -> Preferences {
  claim succeeds == every preference in preferences { is_valid(words, preference) }
  claim if succeeds { result.are(words, preferences) }

  var rules = List<Rule>()
  for position, preference in preferences {
    rule = rule_for(words, preference, position) catch problem {
      fail InvalidPreference { preference, problem }
    }

    rules.push(rule)
  }

  // A longer pattern is stronger, then one with no star, and then a later one.
  rules.sort_by(rule => (rule.path.size, not rule.typed.is_open, rule.position))

  var by_first_word = Map<Id, List<Rank>>()
  for rank, rule in rules {
    invariant indexes(by_first_word, rules[..rank])

    by_first_word.get_or_insert(rule.path[0], []).push(rank)
  }

  Preferences { rules, by_first_word }
}

fn rule_for(words: Tree, preference: Preference, position: Size) -> Rule fails PreferenceProblem {
  claim succeeds == is_valid(words, preference)
  claim if succeeds {
    result.says(words, preference) and result.position == position
  }

  typed = pattern.parse(preference.typed) else fail :bad_pattern
  target = words.find(preference.means) else fail :no_such_words
  path = words.path_to(target)
  if path.size != typed.words.size { fail :word_counts_differ }
  if not typed.is_open and words.nodes[target].role is not :command { fail :not_a_command }
  spec parts = pattern.parts_of(preference.typed)
  for at, id in path {
    invariant every done in 0..at { can_stand_for(parts[done], words.nodes[path[done]]) }

    for count, form in typed.words[at] {
      invariant every done in typed.words[at][..count] {
        tree.spells(done, words.nodes[id]) or tree.abbreviates(done, words.nodes[id])
      }

      if words.matches([id], form).is_empty() {
        fail :cannot_stand_for(form, words.nodes[id].spellings[0])
      }
    }
  }

  Rule { typed, path, position }
}

// Returns the rules that still apply after a phrase's word at this position, weakest first. It's
// given the ones that applied before that word, and the word's readings.
pub fn Preferences.advance(
  self,
  ranks: [Rank],
  at: Size,
  typed: Str,
  readings: [Id],
) -> List<Rank> {
  proved require @has_all(ranks) and tree.has_no_repeats(readings)
  claim result == @admitted(ranks, at, typed, readings)

  applies = if at == 0 { @starting_with(readings) } else { copy ranks }
  admitted = applies.filter(rank => @rules[rank].allows(at, typed, readings))
  prove admitted == applies.filter(rank => @admits(rank, at, typed, readings))
  proof if at == 0 {
    same_members_sorted<Int>(admitted, @admitted(ranks, at, typed, readings), (a, b) => a < b)
  }

  admitted
}

fn Preferences.starting_with(self, first_words: [Id]) -> List<Rank> {
  claim every rank: Rank {
    result.has(rank) == (rank < @rules.size and first_words.has(@rules[rank].path[0]))
  }

  claim if tree.has_no_repeats(first_words) { is_rising(result) }

  var ranks = List<Rank>()
  for done, id in first_words {
    invariant every rank: Rank {
      ranks.has(rank) == (rank < @rules.size and first_words[..done].has(@rules[rank].path[0]))
    }

    invariant if tree.has_no_repeats(first_words) { tree.has_no_repeats(ranks) }

    if @by_first_word.get(id) is some(more) { ranks.extend(more) }
  }

  ranks.sort()
  ranks
}

fn Rule.allows(self, at: Size, typed: Str, readings: [Id]) -> Bool {
  proved require @path.size == @typed.words.size

  if at >= @path.size { return @typed.is_open }
  @typed.words[at].any(form => form == typed) and readings.has(@path[at])
}

// Narrows a phrase's readings. Each rule gets a turn, from the strongest. One that would leave
// nothing is passed over, which includes one that has more words than the phrase.
pub fn Preferences.settle(self, words: Tree, ranks: [Rank], readings: [Id]) -> List<Id> {
  proved require @are_for(words) and @has_all(ranks) and words.has_all(readings)
  claim result == @settled(words, ranks, readings)

  var kept = copy readings
  for at, rank in reverse ranks {
    invariant kept == @settled(words, ranks[at..], readings)

    path = @rules[rank].path
    preferred = kept.filter(id => words.is_within(id, path[path.size - 1]))
    prove preferred == kept.filter(id => @is_above(words, rank, id))
    prove ranks[at..][0] == rank and ranks[at..][1..] == ranks[at + 1..]
    if not preferred.is_empty() { kept = preferred }
  }

  kept
}
