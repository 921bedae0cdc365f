// Expands shortened commands, such as "sh int" for "show interfaces".

pub module

part comparing
part exploring
part shortening
part succession
part values
part speed/linking
part rules/abbrev
part rules/succession
part proofs/abbrev
part proofs/exploring
part proofs/shortening
part proofs/succession
part proofs/comparing
part proofs/linking
part proofs/reporting
part proofs/mending

import ./hazards as danger { Hazard }
import ./pattern { Forms, Pattern, WordSet, small_words }
import ./preferences as preferring { Preferences, Rank, Shortlists, Tails }
import ./tree { Id, Tree, root }

pub type MinLength = tree.MinLength

pub type Word = tree.Word
pub type InvalidWord = tree.InvalidWord
pub type WordProblem = tree.WordProblem
pub type Preference = preferring.Preference
pub type InvalidPreference = preferring.InvalidPreference
pub type PreferenceProblem = preferring.PreferenceProblem

// A checked tree of words, with its preferences. It never changes once it's made.
pub type Vocabulary { words: Tree, preferences: Preferences }
  claim @preferences.are_for(@words)

// What a phrase means. Commands are written by the names of their words and slots, with single
// spaces between.
pub type Expansion =
  | command(Text)
  // The phrase could be any of these, which are in the vocabulary's order.
  | ambiguous(candidates: List<Text>)
  // The phrase is only the start of a command, and could go on to any of the choices.
  | incomplete(choices: List<Text>)
  // The phrase ends at a reserved word.
  | reserved(Text)
  // The word at this position, counting from 0, starts these words, which need more of their
  // letters because they're dangerous or have a minimum length. Nothing else is left to run.
  | too_short(at: Int, candidates: List<Text>)
  // The word at this position matches nothing.
  | unknown(at: Int)

Expansion is Shown {
  fn text(self) -> Text {
    match self {
      :command(command) => command
      :ambiguous(candidates) => "ambiguous ({candidates.join(", ")})"
      :incomplete(choices) => "incomplete ({choices.join(", ")})"
      :reserved(phrase) => "reserved ({phrase})"
      :too_short(at, candidates) => "too short at word {at + 1} ({candidates.join(", ")})"
      :unknown(at) => "unknown at word {at + 1}"
    }
  }
}

// Where preferences disagree, the one with more words wins, then the one with no star, and then the
// later one.
pub fn Vocabulary.new(words: [Word], preferences: [Preference] = []) -> Vocabulary
    fails InvalidWord | InvalidPreference {
  // It has exactly the caller's words, with their aliases, minimum lengths and marks, and
  // exactly the caller's preferences.
  claim if succeeds { result.words.has_words(root, words) }
  claim if succeeds { result.preferences.are(result.words, preferences) }

  // The preferences have no effect on the tree.
  claim if succeeds {
    Tree.new(words) returns _ and identical(result.words, Tree.new(words))
  }

  // It takes all that's valid, and nothing else.
  claim (fails InvalidWord) == not tree.are_valid(words, are_first: true)
  claim if Tree.new(words) returns built {
    succeeds == every preference in preferences { preferring.is_valid(built, preference) }
  }

  checked = Tree.new(words)
  Vocabulary { preferences: Preferences.new(checked, preferences), words: checked }
}

// Returns every command in full, in the vocabulary's order.
pub fn Vocabulary.commands(self) -> List<Text> {
  claim every command: Text {
    result.has(command)
      == any node in @words.nodes { node.role is :command and node.phrase == command }
  }

  @words.nodes.filter_map(node => if node.role is :command { node.phrase } else { none })
}

// Finds a command that's spelled in full.
fn Vocabulary.command_id(self, command: Str) -> Id? {
  id = try @words.find(command)
  if @words.nodes[id].role is :command { id } else { none }
}

// Says what a phrase means. Its words are separated by ASCII whitespace, and A to Z count as a to
// z. To get a command's values too, call `invocation`.
pub fn Vocabulary.expand(self, phrase: Str) -> Expansion {
  spec typed = small_words(phrase)

  // A command is only ever reached by a fair reading of the phrase.
  claim if result is :command(command) {
    any id, node in @words.nodes {
      node.role is :command
        and node.phrase == command
        and @words.is_reading(id, typed)
        and @words.spells_dangerous_words(id, typed)
        and @words.honors_full_spellings(id, typed)
    }
  }

  // If the phrase could have been meant for something else, dangerous or not, then a full spelling
  // or a preference chose the command over that.
  claim if result is :command(command) {
    any id, node in @words.nodes { node.phrase == command and @leaves_no_doubt(id, typed) }
  }

  // A command is found if it's typed in full, or if it's all that the phrase can stand for and its
  // dangerous words are spelled out.
  claim every id, node in @words.nodes {
    if node.role is :command
        and (@words.is_in_full(id, typed)
          or @words.is_typed_in_full(id, typed)
          or (@words.is_only_reading(id, typed) and @words.spells_dangerous_words(id, typed))) {
      result == :command(node.phrase)
    }
  }

  // A command is only taken over another reading by a preference that covers this very phrase.
  claim if result is :command(command) {
    any id, node in @words.nodes { node.phrase == command and @wins(id, typed) }
  }

  // If the preferences do put a command ahead of the other readings, it's found.
  claim every id, node in @words.nodes {
    if node.role is :command and @wins(id, typed) and @words.spells_dangerous_words(id, typed) {
      result == :command(node.phrase)
    }
  }

  // If all that they leave abbreviates a dangerous word, the phrase is too short.
  claim every id in 0..@words.nodes.size {
    if @is_candidate(id, typed) and not @has_safe_candidate(typed) { result is :too_short(_, _) }
  }

  // Otherwise, if they leave several, it's ambiguous, and lists those and no others.
  claim every id, node in @words.nodes {
    if @is_candidate(id, typed) and not @wins(id, typed) and @has_safe_candidate(typed) {
      result is :ambiguous(candidates) and candidates.has(node.phrase)
    }
  }

  claim if result is :ambiguous(candidates) {
    candidates.size > 1 and @has_safe_candidate(typed) and every candidate in candidates {
      any id, node in @words.nodes { node.phrase == candidate and @is_candidate(id, typed) }
    }
  }

  // No phrase makes it crash or hang.
  claim never panics
  claim terminates

  // The proofs about shortening and comparing start from this.
  claim @concludes(@trace(typed), result)

  proof trace_is_fair(self, typed)
  prove every id in 0..@words.nodes.size { @wins_fairly(id, typed) } by {
    winner_is_fair(self, typed, id)
  }

  small = phrase.lower_ascii()
  @conclude(@follow(small.words().list()))
}

fn Vocabulary.follow(self, phrase: [Str]) -> Progress {
  proved require every typed in phrase { typed.size > 0 }
  claim result.trace() == @trace(phrase)

  var progress = Progress {}
  for at, typed in phrase {
    invariant progress.trace() == @trace(phrase[..at])

    progress = @prompt(progress).advance(typed)
  }

  progress
}

// All that matters about the words that have been typed so far.
data Progress {
  // How many of them matched something, or came before the one that's too short.
  matched: Size = 0,
  // The words that the last one could stand for. Keeping them all lets later words choose.
  readings: List<Id> = [root],
  // Those of them that abbreviate a dangerous word. If they all would, there are no readings.
  hazards: List<Hazard> = [],
  // If there are no readings, the words that the next one was too short for.
  near_misses: List<Id> = [],
  // The preferences whose patterns fit so far.
  ranks: List<Rank> = [],
}

// Whether the phrase can stand for this word without abbreviating a dangerous one.
fn Progress.reaches(self, id: Id) -> Bool {
  proved require danger.are_sorted(@hazards)
  claim result == @trace().reaches(id)

  @readings.has(id) and danger.find(@hazards, id) is none
}

// A phrase that's waiting for its next word, with the words and the slots that may follow it.
type Prompt {
  vocabulary: read Vocabulary,
  progress: read Progress,
  options: List<Id>,
  slots: List<Id>,
}
  claim @vocabulary.can_make(@progress.trace())
  claim @options == @vocabulary.words.children_of(@progress.readings)
  claim @slots == @vocabulary.words.slots_of(@progress.readings)

inline fn Vocabulary.prompt(self, progress: Progress) -> Prompt {
  proved require @can_make(progress.trace())

  Prompt {
    vocabulary: self,
    progress,
    options: @words.next_words(progress.readings),
    slots: @words.next_slots(progress.readings),
  }
}

// Reads one more word.
inline fn Prompt.advance(self, typed: Str) -> Progress {
  proved require typed.size > 0
  claim result.trace() == @vocabulary.step(@progress.trace(), typed)

  @vocabulary.advance_among(@progress, @options, @slots, typed)
}

// The rule for one more word, which is matched against just these options and slots. Call it
// through a Prompt or a Menu, which keep those in agreement with the progress.
fn Vocabulary.advance_among(
  self,
  progress: Progress,
  options: [Id],
  slots: [Id],
  typed: Str,
) -> Progress {
  proved require @can_make(progress.trace()) and typed.size > 0
  proved require slots == @words.slots_of(progress.readings)
  proved require @words.are_distinct_words(options) and every id in options {
    progress.matched < id and @words.path(id).size == progress.matched + 1
  }

  claim result.trace() == @step_among(progress.trace(), options, typed)

  if progress.readings.is_empty() { return progress }
  readings = @words.matches(options, slots, typed)
  hazards = danger.advance(@words, progress.hazards, progress.matched, typed, readings)
  is_stopped = danger.cover(hazards, readings)
  if is_stopped and hazards.all(hazard => hazard.at == progress.matched) {
    near_misses = options.filter(id => @words.nodes[id].starts_with(typed))
    return Progress { matched: progress.matched, readings: [], near_misses }
  }

  ranks = @preferences.advance(progress.ranks, progress.matched, typed, readings)
  if not is_stopped {
    return Progress { matched: progress.matched + 1, readings, hazards, ranks }
  }

  // This word has ruled out the last reading that could run, so an earlier one may be too short.
  candidates = @preferences.settle(@words, ranks, progress.matched + 1, readings)
  (at, near_misses) = danger.first_words(hazards, candidates)
  Progress { matched: at, readings: [], near_misses }
}

// Says what the phrase means if it ends here.
fn Vocabulary.conclude(self, progress: Progress) -> Expansion {
  proved require @can_make(progress.trace())
  claim @concludes(progress.trace(), result)

  if progress.readings.is_empty() {
    if progress.near_misses.is_empty() { return :unknown(progress.matched) }
    return :too_short(progress.matched, @words.phrases(progress.near_misses))
  }

  candidates = @preferences.settle(@words, progress.ranks, progress.matched, progress.readings)
  if danger.cover(progress.hazards, candidates) {
    (at, near_misses) = danger.first_words(progress.hazards, candidates)
    return :too_short(at, @words.phrases(near_misses))
  }

  [id] = candidates else return :ambiguous(@words.phrases(candidates))
  node = @words.nodes[id]
  match node.role {
    :command => :command(node.phrase)
    :group => :incomplete(
      @words.phrases(node.children.filter(child => @words.nodes[child].role is not :reserved))
    )
    :reserved => :reserved(node.phrase)
  }
}
