// Vocabularies that can be made any size, for test/growth.py to measure.

import abbrev { Expansion, Preference, Vocabulary, Word, compare }
import ./helpers { advice_in }

// In a shape such as "connect # ping", each # stands for a word for each number and version. Under
// such a word, a later # has just that word's number. A ! is a # whose new version is dangerous.
// A ? is a # with a slot beside it.
fn words_like(shape: [Str], numbers: [Int], versions: [Str]) -> List<Word> {
  [name, ..] = shape else return []
  if name == "?" {
    return words_like(["#"] + shape[1..], numbers, versions) + [Word { name: "<value>" }]
  }

  if name != "#" and name != "!" {
    return [Word { name, children: words_like(shape[1..], numbers, versions) }]
  }

  numbers.flat_map(number => versions.map(version => Word {
    name: "w{number.zero_pad(4)}-{version}",
    is_dangerous: name == "!" and version == "new",
    children: words_like(shape[1..], [number], versions),
  }))
}

// Shapes may be joined by commas, and one that starts with + is only in the new version.
fn words_in(shapes: Str, count: Int, versions: [Str]) -> List<Word> {
  numbers = List.filled_by(count, number => number)
  shapes.split(',')
    .filter(shape => versions.has("new") or not shape.starts_with("+"))
    .flat_map(shape => words_like(shape.trim_prefix("+").words().list(), numbers, versions))
}

// Returns a vocabulary that has doubled its commands, and taken the advice of `compare`.
fn doubled(shape: Str, count: Int, has_stars: Bool, is_respelled: Bool = false) -> Vocabulary {
  words = words_in(shape, count, ["old", "new"])
  advice = advice_in(compare(Vocabulary(words_in(shape, count, ["old"])), Vocabulary(words)))
  star = if has_stars { " *" } else { "" }
  Vocabulary(if is_respelled { respelled(words) } else { words }, advice.map(one => Preference {
    ..one,
    typed: one.typed + star,
  }))
}

// Gives each word its own name as an alias. That breaks nothing, but `compare` has to look.
fn respelled(words: [Word]) -> List<Word> {
  words.map(word => Word {
    ..word,
    aliases: if word.name.starts_with("<") { [] } else { [word.name] },
    children: respelled(word.children),
  })
}

// Returns a vocabulary that has a preference for each number and choice, such as "s #=show <a>". A
// revised one has a new word at the end of each command, so that no part of it is the same.
fn given(shapes: Str, choices: [Str], count: Int, is_revised: Bool = false) -> Vocabulary {
  words = words_in(shapes, count, ["new"])
  var preferences = List<Preference>()
  for number in 0..count {
    for choice in choices {
      (typed, means) = choice.cut('=')
      preferences.push(Preference { typed: typed.replace("#", "v{number}"), means: means else "" })
    }
  }

  Vocabulary(if is_revised { with_spare_words(words) } else { words }, preferences)
}

fn with_spare_words(words: [Word]) -> List<Word> {
  if words.is_empty() { return [] }
  spare: List<Word> = if words[0].children.is_empty() { [Word { name: "spare" }] } else { [] }
  words.map(word => Word { ..word, children: with_spare_words(word.children) }) + spare
}

// Expands the phrases with the most candidates, such as "c", "c w" and "c w p".
fn expand_initials(vocabulary: Vocabulary, command: Str) -> List<Expansion> {
  initials = command.words().map(word => word.first_chars(1))
  List.filled_by(initials.size, last => vocabulary.expand(initials[..last + 1].join(" ")))
}
