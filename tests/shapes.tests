// Vocabularies that can be made any size, for test/growth.py to measure. It explains the notation.

import abbrev { Expansion, Preference, Vocabulary, Word, compare }
import ./helpers { advice_in }

fn shaped(commands: Str, preferences: [Str], count: Int, is_revised: Bool = false) -> Vocabulary {
  if preferences is ["advice"] | ["advice *"] {
    words = words_in(commands, count, ["old", "new"])
    breaks = compare(Vocabulary(words_in(commands, count, ["old"])), Vocabulary(words))
    star = preferences[0].trim_prefix("advice")
    advice = advice_in(breaks).map(one => Preference { ..one, typed: one.typed + star })
    return Vocabulary(if is_revised { respelled(words) } else { words }, advice)
  }

  words = words_in(commands, count, ["new"])
  Vocabulary(if is_revised { with_spare_words(words) } else { words }, numbered(preferences, count))
}

test "a shape has the commands and the preferences that its notation says" {
  expect shaped("go # #,stop ?", [], 2).commands() == [
    "go w0000-new w0000-new",
    "go w0001-new w0001-new",
    "stop w0000-new",
    "stop w0001-new",
    "stop <value>",
  ]

  expect shaped("!", [], 1).expand("w") == :too_short(0, ["w0000-new"])
  expect shaped("#,+quit", ["advice"], 1).commands() == ["w0000-old", "w0000-new", "quit"]
  expect shaped("#", ["advice"], 1).expand("w") == :command("w0000-old")
  expect shaped("set <a>,show <a>", ["s #=show <a>"], 2).expand("s v1") == :command("show <a>")
}

fn words_in(commands: Str, count: Int, versions: [Str]) -> List<Word> {
  numbers = List.filled_by(count, number => number)
  commands.split(',')
    .filter(command => versions.has("new") or not command.starts_with("+"))
    .flat_map(command => words_like(command.trim_prefix("+").words().list(), numbers, versions))
}

fn words_like(shape: [Str], numbers: [Int], versions: [Str]) -> List<Word> {
  [name, ..] = shape else return []
  if name == "?" {
    return words_like(["#"] + shape[1..], numbers, versions) + [Word { name: "<value>" }]
  }

  if name != "#" and name != "!" {
    return [Word { name, children: words_like(shape[1..], numbers, versions) }]
  }

  numbers.flat_map(number => versions.map(version => Word {
    name: "w{number.zero_pad(4)}-{version}",
    is_dangerous: name == "!" and version == "new",
    children: words_like(shape[1..], [number], versions),
  }))
}

fn numbered(preferences: [Str], count: Int) -> List<Preference> {
  var all = List<Preference>()
  for number in 0..count {
    for preference in preferences {
      (typed, means) = preference.cut('=')
      all.push(Preference { typed: typed.replace("#", "v{number}"), means: means else "" })
    }
  }

  all
}

// Gives each word its own name as an alias. That breaks nothing, but `compare` has to look.
fn respelled(words: [Word]) -> List<Word> {
  words.map(word => Word {
    ..word,
    aliases: if word.name.starts_with("<") { [] } else { [word.name] },
    children: respelled(word.children),
  })
}

fn with_spare_words(words: [Word]) -> List<Word> {
  if words.is_empty() { return [] }
  spare: List<Word> = if words[0].children.is_empty() { [Word { name: "spare" }] } else { [] }
  words.map(word => Word { ..word, children: with_spare_words(word.children) }) + spare
}

// Expands the phrases with the most candidates, such as "c", "c w" and "c w p".
fn expand_initials(vocabulary: Vocabulary, command: Str) -> List<Expansion> {
  initials = command.words().map(word => word.first_chars(1))
  List.filled_by(initials.size, last => vocabulary.expand(initials[..last + 1].join(" ")))
}
