// Chooses among the candidates of a phrase that would otherwise be ambiguous. `advance` keeps track
// of the preferences that cover a phrase, and `settle` lets them choose. The parts in speed/ only
// save work.

part speed/index, speed/shortlists, speed/tails
part rules/preferences, proofs/preferences, proofs/adding, proofs/mirroring, proofs/tails

import json { Json }
import ./pattern { Pattern, WordSet, small_words }
import ./tree { Id, Tree }

// Says what some phrases mean when they could mean several things. It only chooses among a phrase's
// candidates, so it can't override a full spelling, a minimum length or a dangerous word.
pub data Preference is Json {
  // A phrase such as "sh int", or a pattern for several, such as "sh[ow]|d i[nt]". If it ends with
  // " *", it covers longer phrases too, and prefers the commands that start with `means`. At a
  // slot's place it has certain values, or "<any>", or any but some, as in "<not:a[ll]|b>". The
  // case of A to Z is ignored, in values too.
  typed: Text,
  // The words that it stands for, in full, with each slot's name.
  means: Text,
}

pub type PreferenceProblem =
  | bad_pattern
  | no_such_words
  | not_a_command
  | word_counts_differ
  | cannot_stand_for(form: Text, word: Text)

pub data InvalidPreference { preference: Preference, problem: PreferenceProblem }

InvalidPreference is Shown {
  fn text(self) -> Text {
    reason = match @problem {
      :bad_pattern => "the pattern is malformed"
      :no_such_words => "the vocabulary has no such words"
      :not_a_command => "that isn't a command (to prefer those that start with it, add \" *\")"
      :word_counts_differ => "they have different numbers of words"
      :cannot_stand_for(form, word) => "\"{form}\" can't stand for \"{word}\""
    }

    "can't prefer \"{@preference.means}\" for \"{@preference.typed}\": {reason}"
  }
}

// A checked preference, with its pattern in small letters. Its path has a word for each word of its
// pattern, and its position is in the caller's list.
data Rule { typed: Pattern, path: List<Id>, position: Size }

// A rule's position in order of strength, from the weakest.
pub type Rank = Size

pub type Preferences { rules: List<Rule>, index: Index }
  claim every rule in @rules { 0 < rule.path.size == rule.typed.words.size }
  claim @index.is_of(@rules)
  claim every rule in @rules { rule.has_sorted_words() }
  claim every rank, rule in @rules {
    every weak in @rules[..rank] { weak.is_weaker(rule) }
  }

pub fn Preferences.new(words: Tree, preferences: [Preference]) -> Preferences {
  claim succeeds == every preference in preferences { is_valid(words, preference) }
  claim if succeeds { result.are(words, preferences) }

  var rules = List<Rule>()
  for position, preference in preferences {
    rule = rule_for(words, preference, position) catch problem {
      fail InvalidPreference { preference, problem }
    }

    rules.push(rule)
  }

  // A longer pattern is stronger, then one with no star, and then a later one.
  rules.sort_by(rule => (rule.path.size, not rule.typed.is_open, rule.position))

  Preferences { index: index_of(words, rules), rules }
}

fn rule_for(words: Tree, preference: Preference, position: Size) -> Rule fails PreferenceProblem {
  claim succeeds == is_valid(words, preference)
  claim if succeeds {
    result.says(words, preference) and result.position == position and result.has_sorted_words()
  }

  typed = pattern.parse(preference.typed) else fail :bad_pattern
  target = words.find(preference.means) else fail :no_such_words
  path = words.path_to(target)
  if path.size != typed.words.size { fail :word_counts_differ }
  if not typed.is_open and words.nodes[target].role is not :command { fail :not_a_command }
  spec parts = pattern.parts_of(preference.typed)
  for at, id in path {
    invariant every done in 0..at { can_stand_for(parts[done], words.nodes[path[done]]) }

    // A value that a word captures is accepted, so that adding a word spoils no saved preference.
    node = words.nodes[id]
    if node.is_slot { continue }

    set = typed.words[at]
    proof pattern.small_forms_are_matched(set, parts[at])
    prove pattern.matches(parts[at], Text("")) == set.is_negated
    if set.is_negated { fail :cannot_stand_for(set.text(), node.name) }
    for count, form in set.forms {
      invariant every done in set.forms[..count] { tree.reaches(done.lower_ascii(), node) }

      if not node.is_reached(form.lower_ascii()) { fail :cannot_stand_for(form, node.name) }
    }
  }

  sets = typed.words.map(set => set.in_small_letters())
  prove every at, set in sets { set.is_matched(parts[at]) } by {
    pattern.small_forms_are_matched(typed.words[at], parts[at])
  }

  Rule { typed: Pattern { ..typed, words: sets }, path, position }
}

// Returns the rules that still apply after a phrase's word at this position, weakest first. It's
// given the ones that applied before that word, and the word's readings.
pub fn Preferences.advance(
  self,
  ranks: [Rank],
  at: Size,
  typed: Str,
  readings: [Id],
) -> List<Rank> {
  proved require @has_all(ranks) and is_rising(ranks)
  claim result == @admitted(ranks, at, typed, readings)

  // A rule that has run out of words goes on only if it has a star.
  starred = @no_longer_than(ranks, at).filter(rank => @rules[rank].typed.is_open)

  // The others are looked up by word, since nearly all of `ranks` may be for other words.
  going_on = @fitting(ranks, at, typed, readings)

  prove every rank: Rank {
    starred.has(rank)
      == (ranks.has(rank) and @admits(rank, at, typed, readings) and @rules[rank].path.size <= at)
  }

  prove every rank: Rank {
    going_on.has(rank)
      == ((at == 0 or ranks.has(rank))
        and @admits(rank, at, typed, readings)
        and at < @rules[rank].path.size)
  }

  prove every short in starred {
    every long in going_on { short < long }
  }

  admitted = starred + going_on
  prove every rank in admitted { @admitted(ranks, at, typed, readings).has(rank) }
  proof same_members_sorted<Int>(admitted, @admitted(ranks, at, typed, readings), (a, b) => a < b)
  admitted
}

// Returns the rules that have at most this many words. They're the weakest, so they come first.
fn Preferences.no_longer_than(self, ranks: [Rank], word_count: Size) -> [Rank] {
  proved require @has_all(ranks) and is_rising(ranks)
  claim is_rising(result)
  claim every rank: Rank {
    result.has(rank) == (ranks.has(rank) and @rules[rank].path.size <= word_count)
  }

  ranks[..ranks.partition_point(rank => @rules[rank].path.size <= word_count)]
}

// Narrows the readings of a phrase that has this many words. Each rule gets a turn, from the
// strongest. One that would leave nothing is passed over.
pub fn Preferences.settle(
  self,
  words: Tree,
  ranks: [Rank],
  word_count: Size,
  readings: [Id],
) -> List<Id> {
  proved require @are_for(words) and @has_all(ranks) and words.has_all(readings)
  proved require every id in readings { words.path(id).size == word_count }
  claim result == @settled(words, ranks, readings)

  var kept = copy readings
  for at, rank in reverse ranks {
    invariant kept == @settled(words, ranks[at..], readings)

    path = @rules[rank].path
    prove ranks[at..][0] == rank and ranks[at..][1..] == ranks[at + 1..]
    prove every id in kept {
      if @is_above(words, rank, id) { path.size <= word_count }
    } by {
      tree.paths_nest(words, id, @rules[rank].target())
    }

    // A rule with more words would leave nothing, and there can be too many of them to try.
    if path.size > word_count { continue }
    preferred = kept.filter(id => words.is_within(id, path[path.size - 1]))
    prove preferred == kept.filter(id => @is_above(words, rank, id))
    if not preferred.is_empty() { kept = preferred }
  }

  kept
}

// Returns the rules that could cover a phrase with more words than this.
pub fn Preferences.unfinished(self, ranks: [Rank], word_count: Size) -> List<Rank> {
  proved require @has_all(ranks)
  claim result == ranks.filter(rank => @is_unfinished(rank, word_count))

  ranks.filter(rank => @rules[rank].typed.is_open or word_count < @rules[rank].path.size)
}

// Returns the forms that these rules name at a position, whether to cover them or to leave them
// out.
pub fn Preferences.forms_at(self, ranks: [Rank], at: Size) -> List<Text> {
  proved require @has_all(ranks)
  claim pattern.are_words(result) and pattern.are_small(result)
  claim every form: Text { result.has(form) == @name(ranks, at, form) }

  var forms = List<Text>()
  for rank in ranks {
    if @rules[rank].typed.words.get(at) is some(set) { forms.extend(set.forms) }
  }

  forms
}
