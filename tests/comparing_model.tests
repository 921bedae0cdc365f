// Checks `compare` against trying every phrase, with a slow and plain version of "the same command"
// that shares no code with the package.

import abbrev { Break, Expansion, InvalidPreference, Preference, Vocabulary, Word, compare }
import random
import ./helpers { mended }
import ./worlds { World, all_phrases, is_slot, random_world, values, with_capitals }

// Returns the new names of a command, by following its old ones through the caller's own words.
fn destination(words: [Word], names: [Str]) -> Text? {
  word = try words.first_where(word => {
    if is_slot(names[0]) { return is_slot(word.name) }
    word.name == names[0] or word.aliases.any(alias => alias == names[0])
  })

  if names.size == 1 {
    word.name
  } else {
    "{word.name} {try destination(word.children, names[1..])}"
  }
}

// Where several commands have one destination, only the one with those very names survives. None
// does if one of its slots has a new name that another had before.
fn successor(earlier: Vocabulary, words: [Word], command: Str) -> Text? {
  names = command.words().list()
  now = try destination(words, names)
  for at, name in now.words().list() {
    if is_slot(name) and name != names[at] and names.has(name) { return none }
  }

  sources = earlier.commands().filter(other => destination(words, other.words().list()) == now)
  if sources.size == 1 or now.replace("<w>", "<v>") == command.replace("<w>", "<v>") {
    now
  } else {
    none
  }
}

// Writes out a pattern, without the package's own reader. Any value is any of a world's values.
fn phrases_of(typed: Str) -> List<Text> {
  (first, rest) = typed.cut(' ')
  forms = forms_of(first)
  endings = phrases_of(rest else return forms)
  forms.flat_map(form => endings.map(ending => "{form} {ending}"))
}

fn forms_of(part: Str) -> List<Text> {
  if part == "<any>" { return values }
  if part.strip_prefix("<not:") is some(rest) {
    // allow(may-not-terminate): each call has a shorter part.
    excepted = forms_of(rest[..rest.size - 1])
    expect excepted.all(value => values.has(value))
    return values.filter(value => not excepted.has(value))
  }

  var forms = List<Text>()
  for span in part.replace("<is:%3Cv%3E>", "<v>").split('|') {
    if span == "<is:a%7Cb%2A>" {
      forms.push("a|b*")
      continue
    }

    (required, optional) = span.trim_suffix("]").cut('[')
    letters = optional else ""
    for count in 0..=letters.char_count() { forms.push(required + letters.first_chars(count)) }
  }

  forms
}

fn values_in(vocabulary: Vocabulary, phrase: Str) -> List<Text>? {
  vocabulary.invocation(phrase).map(found => found.values.map(value => value.text))
}

test "the breaks are exactly the phrases that stop meaning their command, once each and in order" {
  set_time_limit(120s)
  var rng = random.new(each(0..300))
  first = random_world(edit rng, has_slots: each(false, true))
  expect_exact_breaks(first, first.revised(edit rng))
}

test "the breaks are exact too if most of the vocabulary stays as it was" {
  set_time_limit(120s)
  var rng = random.new(each(0..300))
  first = random_world(edit rng, has_slots: each(false, true))
  expect_exact_breaks(first, first.retouched(edit rng))
}

fn expect_exact_breaks(first: World, second: World) {
  (earlier, later) = (first.vocabulary(), second.vocabulary())

  var broken = Map<Text, (Text, Expansion)>()
  for words in all_phrases(first.has_slots) {
    phrase = words.join(" ")
    :command(was) = earlier.expand(phrase) else continue
    now = later.expand(phrase)
    is_kept = now is :command(command) and successor(earlier, second.words, was) == command
    if not is_kept { broken[phrase] = (was, now) }

    // A phrase that isn't reported never has a word turn into a value, or the reverse.
    if is_kept {
      expect values_in(later, phrase) == values_in(earlier, phrase)
    }
  }

  var reported = Map<Text, (Text, Expansion)>()
  breaks = compare(earlier, later)
  for found in breaks {
    phrases = phrases_of(found.typed)

    // A preference may name "1", and then the example has "2", which is as good as "x".
    expect phrases.has(found.example.replace("2", "x"))
    for phrase in phrases {
      expect not reported.has(phrase) and phrase.char_count() >= found.example.char_count()
      reported[phrase] = (found.was, found.now)
    }
  }

  expect reported == broken
  commands = earlier.commands()
  expect breaks.filter_map(found => commands.find(found.was)).is_sorted()
  expect compare(earlier, earlier).is_empty()
}

test "the suggested preferences bring back their phrases, and change no others" {
  set_time_limit(120s)
  var rng = random.new(each(0..300))
  first = random_world(edit rng, has_slots: each(false, true))
  second = first.revised(edit rng)
  (earlier, later) = (first.vocabulary(), second.vocabulary())
  breaks = compare(earlier, later)
  repaired = mended(second.words, breaks, second.preferences())

  var restored = Map<Text, Expansion>()
  for found in breaks {
    command = successor(earlier, second.words, found.was) else {
      expect found.preference is none
      continue
    }

    if found.preference is none {
      expect not can_be_preferred(second, found.example, command)
      continue
    }

    for phrase in phrases_of(found.typed) { restored[phrase] = :command(command) }
  }

  for words in all_phrases(first.has_slots) {
    phrase = words.join(" ")
    expect repaired.expand(phrase) == (restored.get(phrase) else later.expand(phrase))
  }

  expect compare(earlier, repaired).all(found => found.preference is none)
}

fn can_be_preferred(world: World, phrase: Str, means: Str) -> Bool {
  typed = phrase.words().map(word => "<is:{word.percent_encode()}>").join(" ")
  vocabulary = Vocabulary(
    world.words,
    world.preferences() + [Preference { typed, means }],
  ) catch InvalidPreference(_) {
    return false
  }

  vocabulary.expand(phrase) == :command(means)
}

test "capitals in two vocabularies change only the case of their breaks, and the advice works" {
  set_time_limit(120s)
  var rng = random.new(each(0..300))
  first = random_world(edit rng, has_slots: each(false, true))
  second = first.revised(edit rng)
  (earlier, later) = (first.with_capitals(edit rng).vocabulary(), second.with_capitals(edit rng))
  breaks = compare(earlier, later.vocabulary())
  expect breaks.map(found => in_small_letters(found))
    == compare(first.vocabulary(), second.vocabulary()).map(found => in_small_letters(found))

  repaired = mended(later.words, breaks, later.preferences())
  for found in breaks {
    example = with_capitals(edit rng, found.example)
    expect earlier.expand(example) == :command(found.was)
    expect repaired.expand(example)
      == if found.preference is some(advice) { :command(advice.means) } else { found.now }
  }
}

fn in_small_letters(found: Break) -> Text {
  "{found}, as in {found.example}, mended by {found.preference?.means else "nothing"}".lower_ascii()
}
