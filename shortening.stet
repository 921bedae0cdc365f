part of abbrev

// Returns a phrase with the fewest characters that expands to this command, which has to be given
// in full. Returns none if it isn't a command.
pub fn Vocabulary.shorten(self, command: Str) -> Text? {
  claim (result is none) == (@command_id(command) is none)
  claim if result is some(short) and @command_id(command) is some(id) {
    @expand(short) == :command(@words.nodes[id].phrase)
  }

  id = try @command_id(command)

  // How short a word can be depends on the others, so every combination is tried.
  var shortest = Map.of_pairs([(Progress {}, Text(""))])
  for word in @words.path_to(id) { shortest = @extend_phrases(shortest, word) }

  wanted = Expansion.command(@words.nodes[id].phrase)
  phrases = shortest.values().filter(phrase => @expand(phrase) == wanted)
  phrases.min_by(phrase => phrase.char_count()) else panic("a command in full expands to itself")
}

// Follows each phrase with each way of typing a word. Phrases that make the same progress are
// interchangeable, so only the shortest of them is kept.
fn Vocabulary.extend_phrases(self, phrases: Map<Progress, Text>, word: Id) -> Map<Progress, Text> {
  var extended = Map<Progress, Text>()
  forms = @words.nodes[word].forms()
  for progress, phrase in phrases {
    options = @words.next_words(progress.readings)
    for typed in forms {
      next = @advance(progress, options, typed)
      if not next.readings.has(word) { continue }
      longer: Text = if phrase.is_empty() { typed } else { "{phrase} {typed}" }
      edit best = extended.get_or_insert(next, longer)
      if longer.char_count() < best.char_count() { best = longer }
    }
  }

  extended
}
