// Commands that take values.

import abbrev { InvalidPreference, Invocation, Preference, Value, Vocabulary, Word }
import ../helpers { marked, words_of }

// Returns the command that a phrase runs, followed by its values.
fn run(vocabulary: Vocabulary, phrase: Str) -> List<Text> {
  found = vocabulary.invocation(phrase) else return []
  [found.command] + found.values.map(value => value.text)
}

const pings: List<Word> = words_of(["ping <host>", "ping <host> count <n>"])

const shows: List<Word> = words_of([
  "show interfaces",
  "show interfaces brief",
  "show interfaces <name>",
  "show interfaces <name> counters",
  "show ip route",
])

test "a slot takes one word, of any characters" {
  vocabulary = Vocabulary(pings)
  expect vocabulary.expand("p 10.0.0.1 c 5") == :command("ping <host> count <n>")
  expect vocabulary.expand(each("ping a|b*", "ping count")) == :command("ping <host>")
  expect vocabulary.expand("ping") == :incomplete(["ping <host>"])
  expect vocabulary.expand("ping a b") == :unknown(2)
  expect vocabulary.commands() == ["ping <host>", "ping <host> count <n>"]
}

test "a command comes with its values in order, and its line in full" {
  expect Vocabulary(pings).invocation("p 10.0.0.1 c 5") == Invocation {
    command: "ping <host> count <n>",
    values: [Value { slot: "<host>", text: "10.0.0.1" }, Value { slot: "<n>", text: "5" }],
    line: "ping 10.0.0.1 count 5",
  }

  expect Vocabulary(pings).invocation(each("ping", "ping a b")) is none
  expect Vocabulary(shows).invocation("sh int br")
    == Invocation { command: "show interfaces brief", values: [], line: "show interfaces brief" }
}

test "a value comes back exactly as it was typed" {
  text = each("a|b*", "count", "*", "<n>", `"a`, "%41", "É\u{a0}\u{1}\u{b}")
  expect Vocabulary(pings).invocation(" p\t{text}\n") == Invocation {
    command: "ping <host>",
    values: [Value { slot: "<host>", text }],
    line: "ping {text}",
  }
}

test "a slot doesn't take an abbreviation of the word beside it, whatever follows" {
  vocabulary = Vocabulary(shows)
  expect vocabulary.expand("sh int br") == :command("show interfaces brief")
  expect run(vocabulary, "sh int briefs") == ["show interfaces <name>", "briefs"]
  expect run(vocabulary, "sh int Eth0 c") == ["show interfaces <name> counters", "Eth0"]
  expect vocabulary.expand("sh int b c") == :unknown(3)
}

test "a start that's below a word's minimum length is a value" {
  var words = copy shows
  words[0].children[0].children[0].min_length = 2
  expect run(Vocabulary(words), "sh int b c") == ["show interfaces <name> counters", "b"]
  expect Vocabulary(words).expand("sh int br c") == :unknown(3)
}

test "under another parent, a full spelling beats a slot, and an abbreviation casts doubt" {
  vocabulary = Vocabulary(shows)
  expect vocabulary.expand("s i eth0") == :command("show interfaces <name>")
  expect vocabulary.expand("s i route") == :command("show ip route")
  expect vocabulary.expand("s i r") == :ambiguous(["show interfaces <name>", "show ip route"])
  expect run(vocabulary, "s i r c") == ["show interfaces <name> counters", "r"]
}

test "a preference settles the doubt between a slot and a word" {
  vocabulary = Vocabulary(shows, [Preference { typed: "s i *", means: "show ip" }])
  expect vocabulary.expand("s i r") == :command("show ip route")
  expect vocabulary.expand("s i eth0") == :command("show interfaces <name>")
}

test "a preference covers certain values, any value, or any but certain ones" {
  (typed, covered): (Text, List<Text>) = each(
    ("p gw[12]|<is:a%7Cb%2A>", ["gw", "gw1", "a|b*"]),
    ("p <any>", ["gw", "gw1", "gw2", "a|b*"]),
    ("p <not:gw[12]>", ["gw2", "a|b*"]),
  )

  words = words_of(["ping <host>", "print <file>"])
  vocabulary = Vocabulary(words, [Preference { typed, means: "ping <host>" }])
  for value in ["gw", "gw1", "gw2", "a|b*"] {
    expect vocabulary.expand("p {value}")
      == if covered.has(value) {
        :command("ping <host>")
      } else {
        :ambiguous(["ping <host>", "print <file>"])
      }
  }
}

test "a preference is accepted for a value that a word captures, and doesn't undo that" {
  preference = Preference {
    typed: each("s i b[rief]|route", "s i <any> *"),
    means: "show interfaces <name>",
  }

  vocabulary = Vocabulary(shows, [preference])
  expect vocabulary.expand(each("s i b", "s i brief")) == :command("show interfaces brief")
  expect vocabulary.expand("s i route") == :command("show ip route")
}

test "a preference names a slot by its own name" {
  preference = Preference { typed: "p a", means: each("ping a", "ping <address>") }
  expect Vocabulary(pings, [preference]) fails InvalidPreference {
    preference: _,
    problem: :no_such_words,
  }
}

test "a value doesn't hide the start of a dangerous word" {
  vocabulary = Vocabulary(marked(["delete <file>", "delete all", "debug tcp"], ["delete", "all"]))
  expect vocabulary.expand("delete al") == :too_short(1, ["delete all"])
  expect run(vocabulary, "delete alt") == ["delete <file>", "alt"]
  expect vocabulary.expand("de x") == :too_short(0, ["delete"])
  expect vocabulary.expand("de t") == :ambiguous(["delete <file>", "debug tcp"])
  expect vocabulary.expand("de tcp") == :command("debug tcp")
}

test "a slot may be reserved, and doesn't take the start of a reserved word" {
  vocabulary = Vocabulary([
    Word { name: "kill", children: [Word { name: "<job>", is_reserved: true }] },
    Word {
      name: "stop",
      children: [Word { name: "<job>" }, Word { name: "all", is_reserved: true }],
    },
  ])

  expect vocabulary.expand("k 7") == :reserved("kill <job>")
  expect vocabulary.expand("s a") == :reserved("stop all")
}

test "a slot's name is a value like any other, and no full spelling" {
  vocabulary = Vocabulary(words_of(["ping <host>", "print <file>"]))
  expect vocabulary.expand(each("p <host>", "p <h")) == :ambiguous(["ping <host>", "print <file>"])
  expect vocabulary.expand("pi <file>") == :command("ping <host>")
}
