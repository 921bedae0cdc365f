import abbrev { Break, Expansion, InvalidPreference, Preference, Vocabulary, Word, compare }
import random
import ../helpers { mended, report, words_of }
import ./worlds { World, all_phrases, is_slot, random_world, values }

test "a new command breaks the abbreviations that it shares" {
  earlier = Vocabulary(words_of(["show interfaces", "show users"]))
  later = Vocabulary(words_of(["show interfaces", "show users", "show internals"]))
  expect compare(earlier, later) == [
    Break {
      typed: "s[how] i[nter]",
      example: "s i",
      was: "show interfaces",
      now: :ambiguous(["show interfaces", "show internals"]),
      preference: Preference { typed: "s[how] i[nter]", means: "show interfaces" },
    },
  ]
}

test "a new command breaks nothing if later words tell it apart" {
  expect report(words_of(["show users"]), words_of(["show users", "shut down"])).is_empty()
}

test "a phrase that now runs another command is reported" {
  expect report(words_of(["show ipv6"]), words_of(["show ipv6", "show ip"])) == [
    ("s[how] i: was show ipv6, now ambiguous (show ipv6, show ip)", true),
    ("s[how] ip: was show ipv6, now show ip", false),
  ]

  expect report(words_of(["reload"]), words_of(["release"])) == [
    ("r[el]: was reload, now release", false),
    ("relo[ad]: was reload, now unknown at word 1", false),
  ]

  expect report(words_of(["ip"]), words_of(["ipv6"])) == [("i[p]: was ip, now ipv6", false)]
}

test "a word that becomes dangerous loses its abbreviations" {
  expect report(words_of(["erase"]), [Word { name: "erase", is_dangerous: true }])
    == [("e[ras]: was erase, now too short at word 1 (erase)", false)]
}

test "a word that stops being dangerous or reserved breaks nothing" {
  plain = words_of(["reload"])
  expect report([Word { name: "reload", is_dangerous: true }], plain).is_empty()
  expect Vocabulary(plain).expand("r") == :command("reload")

  reserved = [Word { name: "wipe", is_reserved: true }, Word { name: "show" }]
  expect report(reserved, words_of(["wipe", "show"])).is_empty()
}

test "an empty later vocabulary breaks every command, and an empty earlier one has none to break" {
  words = words_of(["show users", "ping <host>"])
  breaks = compare(Vocabulary(words), Vocabulary([]))
  expect breaks.map(found => found.typed) == ["s[how] u[sers]", "p[ing] <any>"]
  expect breaks.all(found => found.now == :unknown(0) and found.preference is none)
  expect report([], words).is_empty()
}

test "a renamed command is the same one if it keeps its old name as an alias" {
  expect report(words_of(["show"]), [Word { name: "display", aliases: ["show"] }]).is_empty()
}

test "a command that's merged into another loses every phrase, even its full spelling" {
  later = Vocabulary([Word { name: "purge", aliases: ["delete"] }])
  expect compare(Vocabulary(words_of(["delete", "purge"])), later) == [
    Break {
      typed: "d[elete]",
      example: "d",
      was: "delete",
      now: :command("purge"),
      preference: none,
    },
  ]

  expect compare(Vocabulary(words_of(["delete"])), later).is_empty()
}

test "commands that are merged under a new name all break" {
  later = Vocabulary([Word { name: "remove", aliases: ["delete", "purge"] }])
  breaks = compare(Vocabulary(words_of(["delete", "purge"])), later)
  expect breaks.map(found => "{found}")
    == ["d[elete]: was delete, now remove", "p[urge]: was purge, now remove"]
  expect breaks.all(found => found.now is :command(_) and found.preference is none)
}

test "merging two first words only breaks the commands that both of them had" {
  earlier = words_of(["display version", "display users", "show version"])
  show = Word { name: "show", aliases: ["display"], children: words_of(["version", "users"]) }
  expect report(earlier, [show])
    == [("d[isplay] v[ersion]: was display version, now show version", false)]
}

test "phrases that break alike are one break, whatever order their forms were found in" {
  set = words_of(["set mode fast"])
  ip = Word { name: "ip", aliases: ["m"], children: [Word { name: "route" }] }
  earlier = set + [Word { name: "show", children: [ip] }]
  later = set + [Word { name: "show", children: [Word { ..ip, children: [] }] }]
  expect report(earlier, later)
    == [("s[how] i[p]|m r[oute]: was show ip route, now unknown at word 3", false)]
}

test "a long command's abbreviations aren't tried one by one" {
  start = "configuration ".repeat(40)
  expect report(words_of([start + "on"]), words_of([start + "on", start + "off"])).size == 1
}

test "a change above a word breaks its phrases, though all that's under it is the same" {
  earlier = words_of(["write <file> now"])
  rival = words_of(["watch <file> later"])
  expect report(earlier + rival, [Word { ..earlier[0], is_dangerous: true }] + rival)
    == [("w[rit] <any> n[ow]: was write <file> now, now too short at word 1 (write)", false)]
}

test "preferences can pull one word in two directions" {
  earlier = Vocabulary(words_of(["show interfaces", "set terminal"]))
  words = words_of(["show interfaces", "show terminal", "set interval", "set terminal"])
  repaired = mended(words, compare(earlier, Vocabulary(words)))
  expect repaired.expand("s int") == :command("show interfaces")
  expect repaired.expand("s term") == :command("set terminal")
  expect compare(earlier, repaired).is_empty()
}

test "no preference is offered against a full spelling, or to abbreviate a dangerous word" {
  earlier = Vocabulary(words_of(["delay", "erase"]))
  later = Vocabulary(
    words_of(["delay"])
      + [Word { name: "del", is_dangerous: true }, Word { name: "erase", is_dangerous: true }]
  )

  breaks = compare(earlier, later)
  expect breaks.map(found => found.typed) == ["d[e]", "del", "e[ras]"]
  expect breaks.map(found => found.preference?.means) == [some("delay"), none, none]
}

// Returns the new names of a command, by following its old ones through the caller's own words.
fn destination(words: [Word], names: [Str]) -> Text? {
  word = try words.first_where(word => {
    if is_slot(names[0]) { return is_slot(word.name) }
    word.name == names[0] or word.aliases.any(alias => alias == names[0])
  })

  if names.size == 1 {
    word.name
  } else {
    "{word.name} {try destination(word.children, names[1..])}"
  }
}

// Where several commands have one destination, only the one with those very names survives. None
// does if one of its slots has a new name that another had before.
fn successor(earlier: Vocabulary, words: [Word], command: Str) -> Text? {
  names = command.words().list()
  now = try destination(words, names)
  for at, name in now.words().list() {
    if is_slot(name) and name != names[at] and names.has(name) { return none }
  }

  sources = earlier.commands().filter(other => destination(words, other.words().list()) == now)
  if sources.size == 1 or now.replace("<w>", "<v>") == command.replace("<w>", "<v>") {
    now
  } else {
    none
  }
}

// Writes out a pattern, without the package's own reader. Any value is any of a world's values.
fn phrases_of(typed: Str) -> List<Text> {
  (first, rest) = typed.cut(' ')
  forms = forms_of(first)
  endings = phrases_of(rest else return forms)
  forms.flat_map(form => endings.map(ending => "{form} {ending}"))
}

fn forms_of(part: Str) -> List<Text> {
  if part == "<any>" { return values }
  if part.strip_prefix("<not:") is some(rest) {
    // allow(may-not-terminate): each call has a shorter part.
    excepted = forms_of(rest[..rest.size - 1])
    expect excepted.all(value => values.has(value))
    return values.filter(value => not excepted.has(value))
  }

  var forms = List<Text>()
  for span in part.replace("<is:%3Cv%3E>", "<v>").split('|') {
    if span == "<is:a%7Cb%2A>" {
      forms.push("a|b*")
      continue
    }

    (required, optional) = span.trim_suffix("]").cut('[')
    letters = optional else ""
    for count in 0..=letters.char_count() { forms.push(required + letters.first_chars(count)) }
  }

  forms
}

fn values_in(vocabulary: Vocabulary, phrase: Str) -> List<Text>? {
  vocabulary.invocation(phrase).map(found => found.values.map(value => value.text))
}

test "the breaks are exactly the phrases that stop meaning their command, once each and in order" {
  set_time_limit(120s)
  var rng = random.new(each(0..300))
  first = random_world(edit rng, has_slots: each(false, true))
  expect_exact_breaks(first, first.revised(edit rng))
}

test "the breaks are exact too if most of the vocabulary stays as it was" {
  set_time_limit(120s)
  var rng = random.new(each(0..300))
  first = random_world(edit rng, has_slots: each(false, true))
  expect_exact_breaks(first, first.retouched(edit rng))
}

fn expect_exact_breaks(first: World, second: World) {
  (earlier, later) = (first.vocabulary(), second.vocabulary())

  var broken = Map<Text, (Text, Expansion)>()
  for words in all_phrases(first.has_slots) {
    phrase = words.join(" ")
    :command(was) = earlier.expand(phrase) else continue
    now = later.expand(phrase)
    is_kept = now is :command(command) and successor(earlier, second.words, was) == command
    if not is_kept { broken[phrase] = (was, now) }

    // A phrase that isn't reported never has a word turn into a value, or the reverse.
    if is_kept {
      expect values_in(later, phrase) == values_in(earlier, phrase)
    }
  }

  var reported = Map<Text, (Text, Expansion)>()
  breaks = compare(earlier, later)
  for found in breaks {
    phrases = phrases_of(found.typed)

    // A preference may name "1", and then the example has "2", which is as good as "x".
    expect phrases.has(found.example.replace("2", "x"))
    for phrase in phrases {
      expect not reported.has(phrase) and phrase.char_count() >= found.example.char_count()
      reported[phrase] = (found.was, found.now)
    }
  }

  expect reported == broken
  commands = earlier.commands()
  expect breaks.filter_map(found => commands.find(found.was)).is_sorted()
  expect compare(earlier, earlier).is_empty()
}

test "however three slots are renamed, a break is reported just if a name gets another's value" {
  names: List<Str> = ["<a>", "<A>", "<b>", "<c>"]
  was = Vocabulary(words_of(["go {each("<a>", "<B>")} {each(names)} to {each(names)}"]))
  now = Vocabulary(words_of(["go {each(names)} {each(names)} to {each(names)}"]))
  (before, after) = (named_values(was, "g 1 2 t 3"), named_values(now, "g 1 2 t 3"))
  is_swapped = after.any(value => not before.has(value) and before.any(had => had.0 == value.0))
  expect compare(was, now).map(found => (found.typed, found.preference))
    == if is_swapped { [("g[o] <any> <any> t[o] <any>", none)] } else { [] }
}

fn named_values(vocabulary: Vocabulary, phrase: Str) -> List<(Text, Text)> {
  found = vocabulary.invocation(phrase) else panic("{phrase} runs nothing")
  found.values.map(value => (value.slot.lower_ascii(), value.text))
}

test "the suggested preferences bring back their phrases, and change no others" {
  set_time_limit(120s)
  var rng = random.new(each(0..300))
  first = random_world(edit rng, has_slots: each(false, true))
  second = first.revised(edit rng)
  (earlier, later) = (first.vocabulary(), second.vocabulary())
  breaks = compare(earlier, later)
  repaired = mended(second.words, breaks, second.preferences())

  var restored = Map<Text, Expansion>()
  for found in breaks {
    command = successor(earlier, second.words, found.was) else {
      expect found.preference is none
      continue
    }

    if found.preference is none {
      expect not can_be_preferred(second, found.example, command)
      continue
    }

    for phrase in phrases_of(found.typed) { restored[phrase] = :command(command) }
  }

  for words in all_phrases(first.has_slots) {
    phrase = words.join(" ")
    expect repaired.expand(phrase) == (restored.get(phrase) else later.expand(phrase))
  }

  expect compare(earlier, repaired).all(found => found.preference is none)
}

fn can_be_preferred(world: World, phrase: Str, means: Str) -> Bool {
  typed = phrase.words().map(word => "<is:{word.percent_encode()}>").join(" ")
  vocabulary = Vocabulary(
    world.words,
    world.preferences() + [Preference { typed, means }],
  ) catch InvalidPreference(_) {
    return false
  }

  vocabulary.expand(phrase) == :command(means)
}

test "a wide vocabulary is compared and mended" {
  var words = List<Word>()
  for number in 0..20_000 { words.push(Word { name: "w{number.zero_pad(5)}-old" }) }
  earlier = Vocabulary(words)
  for number in 0..20_000 by 10 { words.push(Word { name: "w{number.zero_pad(5)}-new" }) }

  breaks = compare(earlier, Vocabulary(words))
  expect breaks.size == 2_000 and breaks[1].typed == "w00010[-]"
  repaired = mended(words, breaks)
  expect compare(earlier, repaired).is_empty()
  expect repaired.shorten("w19990-old") == "w19990"
}

test "a wide list under one word is compared and mended" {
  var hosts = List<Word>()
  for number in 0..20_000 { hosts.push(Word { name: "w{number.zero_pad(5)}-old" }) }
  earlier = Vocabulary([Word { name: "connect", children: hosts }])
  for number in 0..20_000 { hosts.push(Word { name: "w{number.zero_pad(5)}-new" }) }

  words: List<Word> = [Word { name: "connect", children: hosts }]
  breaks = compare(earlier, Vocabulary(words))
  expect breaks.size == 20_000 and breaks[1].typed == "c[onnect] w00001[-]"
  repaired = mended(words, breaks)
  expect compare(earlier, repaired).is_empty()
}

test "a wide list is merged with another" {
  hosts = List.filled_by(10_000, number => Word { name: "w{number.zero_pad(5)}" })
  (connect, open) =
    (Word { name: "connect", children: hosts }, Word { name: "open", children: hosts })
  breaks = compare(Vocabulary([connect, open]), Vocabulary([Word { ..connect, aliases: ["open"] }]))
  expect breaks.size == 10_000
  expect "{breaks[1]}" == "o[pen] w00001: was open w00001, now connect w00001"
}

test "a command of a thousand words is compared and shortened" {
  start = "go ".repeat(999)
  earlier = Vocabulary(words_of([start + "on"]))
  expect earlier.shorten(start + "on") == "g ".repeat(999) + "o"
  breaks = compare(earlier, Vocabulary(words_of([start + "on", start + "off"])))
  expect breaks.map(found => found.typed) == ["g[o] ".repeat(999) + "o"]
}
