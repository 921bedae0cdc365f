// What several files of tests share.

import abbrev { Break, Preference, Vocabulary, Word, compare }

// Builds a tree from whole commands, such as "show ip route".
pub fn words_of(commands: [Str]) -> List<Word> {
  var words = List<Word>()
  for command in commands { add_command(edit words, command.words().list()) }
  words
}

fn add_command(edit words: List<Word>, names: [Str]) {
  at = words.find_where(word => word.name == names[0]) else words.size
  if at == words.size { words.push(Word { name: names[0] }) }
  if names.size == 1 {
    words[at].stands_alone = true
  } else {
    add_command(edit words[at].children, names[1..])
  }
}

// Builds a tree from whole commands, in which the words with these names are dangerous.
pub fn marked(commands: [Str], dangerous: [Str] = ["reload"]) -> List<Word> {
  mark(words_of(commands), dangerous)
}

fn mark(words: [Word], dangerous: [Str]) -> List<Word> {
  words.map(word => Word {
    ..word,
    is_dangerous: dangerous.has(word.name),
    children: mark(word.children, dangerous),
  })
}

// Returns each break, and whether it has a preference.
pub fn report(earlier: [Word], later: [Word]) -> List<(Text, Bool)> {
  compare(Vocabulary(earlier), Vocabulary(later))
    .map(found => ("{found}", found.preference is not none))
}

pub fn advice_in(breaks: [Break]) -> List<Preference> {
  breaks.filter_map(found => found.preference)
}

// Returns the later vocabulary, with the advice of `compare` after its own preferences.
pub fn mended(words: [Word], breaks: [Break], own: [Preference] = []) -> Vocabulary {
  Vocabulary(words, own + advice_in(breaks))
}

pub const pings: List<Word> = words_of(["ping <host>", "ping <host> count <n>"])

pub const shows: List<Word> = words_of([
  "show interfaces",
  "show interfaces brief",
  "show interfaces <name>",
  "show interfaces <name> counters",
  "show ip route",
])

// Returns the command that a phrase runs, followed by its values.
pub fn run(vocabulary: Vocabulary, phrase: Str) -> List<Text> {
  found = vocabulary.invocation(phrase) else return []
  [found.command] + found.values.map(value => value.text)
}

// Returns what a vocabulary says when it refuses these, or "accepted".
pub fn refusal(words: [Word], preferences: [Preference] = []) -> Text {
  _ = Vocabulary(words, preferences) catch e { return "{e}" }
  "accepted"
}
