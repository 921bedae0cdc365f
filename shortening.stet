part of abbrev

// Returns a phrase with the fewest characters that expands to this command, which has to be given
// in full. Returns none if it isn't a command. The phrase keeps each slot's name, and works with
// any values in their places that the command takes when it's typed in full.
pub fn Vocabulary.shorten(self, command: Str) -> Text? {
  // Each command has a short form, whichever full spellings it's given by, and that expands back.
  claim every id, node in @words.nodes {
    if node.role is :command
        and (command == node.phrase or @words.is_in_full(id, command.word_list())) {
      result is some(short) and @expand(short) == :command(node.phrase)
    }
  }

  // Nothing else has one.
  claim result is none or any id, node in @words.nodes {
    node.role is :command and @words.is_in_full(id, command.word_list())
  }

  prove every id, node in @words.nodes { @words.is_in_full(id, node.phrase.word_list()) } by {
    tree.names_are_in_full(@words, id)
  }

  id = try @command_id(command)

  // How short a word can be depends on the others, so every combination is tried.
  var shortest = Map<Outcomes, Text>()
  shortest[[Progress {}]] = ""
  for word in @words.path_to(id) { shortest = @extend_phrases(shortest, word) }

  wanted = Expansion.command(@words.nodes[id].phrase)
  var phrases = List<Text>()
  for outcomes, phrase in shortest {
    if outcomes.all(progress => @conclude(progress) == wanted) { phrases.push(phrase) }
  }

  phrases.min_by(phrase => phrase.char_count())
}

// Each progress that a phrase can make, depending on its values. With no slots, there's just one.
type Outcomes = List<Progress>

// Follows each phrase with each way of typing a word. Phrases that have the same outcomes are
// interchangeable, so only the shortest of them is kept.
fn Vocabulary.extend_phrases(self, phrases: Map<Outcomes, Text>, word: Id) -> Map<Outcomes, Text> {
  var extended = Map<Outcomes, Text>()
  node = @words.nodes[word]
  forms = if node.is_slot { node.spellings } else { node.forms() }
  for outcomes, phrase in phrases {
    options = outcomes.map(progress => @words.next_words(progress.readings))
    for typed in forms {
      after = if node.is_slot {
        @after_values(outcomes, word)
      } else {
        @after_word(outcomes, options, word, typed)
      }

      next = after else continue
      longer: Text = if phrase.is_empty() { typed } else { "{phrase} {typed}" }
      edit best = extended.get_or_insert(next, longer)
      if longer.char_count() < best.char_count() { best = longer }
    }
  }

  extended
}

// Returns the outcomes after one way of typing a word, or none if one of them doesn't reach it.
// It's given the words that may follow each.
fn Vocabulary.after_word(
  self,
  outcomes: [Progress],
  options: [List<Id>],
  word: Id,
  typed: Str,
) -> Outcomes? {
  var after = Outcomes()
  for at, progress in outcomes {
    next = @advance(progress, options[at], @words.next_slots(progress.readings), typed)
    if not next.reaches(word) { return none }
    after.push(next)
  }

  after
}

// Returns the outcomes after every value that a slot takes, or none if one of them doesn't reach
// it.
fn Vocabulary.after_values(self, outcomes: [Progress], slot: Id) -> Outcomes? {
  var after = Set<Progress>()
  for progress in outcomes {
    slots = @words.next_slots(progress.readings)
    for typed, options in @options_by_word(progress, slots) {
      if @words.captures(options, slot, typed) { continue }
      next = @advance(progress, options, slots, typed)
      if not next.reaches(slot) { return none }
      after.add(next)
    }
  }

  after.keys()
}
