// The short forms that `shorten` suggests.

import abbrev { Preference, Vocabulary, Word }
import random
import ./helpers { words_of }
import ./worlds { all_phrases, is_slot, random_world, values, with_capitals }

test "a short form leans on later words and on preferences" {
  words = words_of(["show interfaces", "show ip", "set interval", "set terminal"])
  expect Vocabulary(words).shorten("set terminal") == "s t"
  expect Vocabulary(words).shorten("show interfaces") == "sh in"

  preferring = Vocabulary(words, [Preference { typed: "s i", means: "show interfaces" }])
  expect preferring.shorten("show interfaces") == "s i"
}

test "a longer first word can make a shorter phrase" {
  vocabulary = Vocabulary(words_of(["show interfaces", "set interference"]))
  expect vocabulary.shorten("show interfaces") == "sh i"
}

test "a short form respects aliases, minimum lengths and dangerous words" {
  vocabulary = Vocabulary([
    Word { name: "delete", aliases: ["rm"], min_length: 4 },
    Word { name: "write", children: [Word { name: "erase", is_dangerous: true }] },
    Word { name: "quit", min_length: 2 },
  ])

  expect vocabulary.shorten(each("delete", "rm")) == "rm"
  expect vocabulary.shorten("write erase") == "w erase"
  expect vocabulary.shorten("quit") == "qu"
}

test "only a command in full has a short form" {
  vocabulary = Vocabulary(words_of(["show ip"]) + [Word { name: "undo", is_reserved: true }])
  expect vocabulary.shorten(each("", "show", "sh ip", "show ip route", "undo")) is none
}

test "a short form keeps each slot's name, and doesn't lean on the value" {
  shows = Vocabulary(words_of([
    "show interfaces",
    "show interfaces brief",
    "show interfaces <name>",
    "show interfaces <name> counters",
    "show ip route",
  ]))

  // With the value "route", "s i <name>" would show the routes.
  expect shows.shorten("show interfaces <name>") == "s in <name>"
  expect shows.shorten("show ip route") == "s ip r"
  expect shows.shorten(each("show interfaces eth0", "show interfaces <other>")) is none

  pings = Vocabulary(words_of(["ping <host> count <n>", "print <file>"]))
  expect pings.shorten("ping <host> count <n>") == "p <host> c <n>"
}

test "a command is shortened in any case, and keeps each slot's name as it was given" {
  vocabulary = Vocabulary(words_of(["show GigabitEthernet <Port>", "show gateway <name>"]))
  expect vocabulary.shorten(each("show GigabitEthernet <Port>", "SHOW gigabitethernet <PORT>"))
    == "s gi <Port>"
}

test "a short form only leans on a preference that covers every value" {
  (typed, short) = each(
    ("p <any>", "p <host>"),
    ("p <not:a[ll]>", "p <host>"),
    ("p <not:gw>", "pi <host>"),
    ("p <is:<host>>", "pi <host>"),
  )

  words = words_of(["ping <host>", "ping all", "print <file>"])
  expect Vocabulary(words, [Preference { typed, means: "ping <host>" }]).shorten("ping <host>")
    == short
}

// With these preferences, the answer changes if `Outcomes` loses track of its `places`.
test "the first alias is suggested if the second would make a form that's just as short" {
  word = Word { name: "ab", aliases: ["x", "y"], children: words_of(["<v>", "<v> on"]) }
  vocabulary = Vocabulary(
    [Word { name: "a" }, word],
    [
      Preference { typed: "x <any> o", means: "ab <v> on" },
      Preference { typed: "y 1", means: "ab <v>" },
    ],
  )

  expect vocabulary.shorten("ab <v> on") == "x <v> o"
}

test "a long command's values aren't tried one by one" {
  (ping, print) = ("ping" + " <a> to".repeat(40), "print" + " <b> to".repeat(40))
  vocabulary = Vocabulary(words_of([ping + " once", print + " now"]))
  expect vocabulary.shorten(ping + " once") == "p" + " <a> t".repeat(40) + " o"
}

// Returns the phrase with each choice of values in place of its slots' names.
fn fillings(phrase: Str) -> List<Text> {
  (first, rest) = phrase.cut(' ')
  choices: List<Text> = if is_slot(first) { values } else { [first] }
  endings = fillings(rest else return choices)
  choices.flat_map(choice => endings.map(ending => "{choice} {ending}"))
}

// Whether a phrase runs a command with all the values that the command takes in full.
fn always_runs(vocabulary: Vocabulary, phrase: Str, command: Str) -> Bool {
  (short, full) = (fillings(phrase), fillings(command))
  for at, line in full {
    if vocabulary.expand(line) == :command(command)
        and vocabulary.expand(short[at]) != :command(command) {
      return false
    }
  }

  true
}

test "every command has a short form that runs it with any values, and no shorter phrase does" {
  set_time_limit(120s)
  var rng = random.new(each(0..200))
  world = random_world(edit rng, has_slots: each(false, true))
  vocabulary = world.vocabulary()
  var fewest = Map<Text, Int>()
  for words in all_phrases(world.has_slots) {
    :command(command) = vocabulary.expand(words.join(" ")) else continue
    var names = command.words().map(name => Text(name))
    for at, typed in words {
      if not is_slot(names[at]) { names[at] = typed }
    }

    phrase = names.join(" ")
    is_shorter = phrase.char_count() < (fewest.get(command) else Int.max_value())
    if is_shorter and always_runs(vocabulary, phrase, command) {
      fewest[command] = phrase.char_count()
    }
  }

  for command in vocabulary.commands() {
    short = vocabulary.shorten(command) else panic("{command} has no short form")
    expect vocabulary.expand(command) == :command(command)
    expect vocabulary.expand(short) == :command(command)
    expect always_runs(vocabulary, short, command)
    expect fewest.get(command) == short.char_count()
  }
}

// The test above checks each short form of these worlds in small letters.
test "capitals in a vocabulary change only the case of its short forms" {
  set_time_limit(120s)
  var rng = random.new(each(0..200))
  world = random_world(edit rng, has_slots: each(false, true))
  (small, mixed) = (world.vocabulary(), world.with_capitals(edit rng).vocabulary())
  for command in mixed.commands() {
    short = mixed.shorten(command) else panic("{command} has no short form")
    expect small.shorten(command.lower_ascii()) == short.lower_ascii()
    expect mixed.expand(with_capitals(edit rng, short)) == :command(command)
  }
}
