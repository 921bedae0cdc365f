// Which words a slot takes, and the values that `invocation` gives back.

import abbrev { Invocation, Value, Vocabulary, Word }
import ./helpers { marked, pings, report, run, shows, words_of }

test "a slot takes one word, of any characters" {
  vocabulary = Vocabulary(pings)
  expect vocabulary.expand("p 10.0.0.1 c 5") == :command("ping <host> count <n>")
  expect vocabulary.expand(each("ping a|b*", "ping count")) == :command("ping <host>")
  expect vocabulary.expand("ping") == :incomplete(["ping <host>"])
  expect vocabulary.expand("ping a b") == :unknown(2)
  expect vocabulary.commands() == ["ping <host>", "ping <host> count <n>"]
}

test "a command comes with its values in order, and its line in full" {
  expect Vocabulary(pings).invocation("p 10.0.0.1 c 5") == Invocation {
    command: "ping <host> count <n>",
    values: [Value { slot: "<host>", text: "10.0.0.1" }, Value { slot: "<n>", text: "5" }],
    line: "ping 10.0.0.1 count 5",
  }

  expect Vocabulary(pings).invocation(each("ping", "ping a b")) is none
  expect Vocabulary(shows).invocation("sh int br")
    == Invocation { command: "show interfaces brief", values: [], line: "show interfaces brief" }
}

test "a value comes back exactly as it was typed" {
  text = each("a|b*", "count", "*", "<n>", `"a`, "%41", "É\u{a0}\u{1}\u{b}")
  expect Vocabulary(pings).invocation(" p\t{text}\n") == Invocation {
    command: "ping <host>",
    values: [Value { slot: "<host>", text }],
    line: "ping {text}",
  }
}

test "a value keeps its case, and a slot doesn't take the word beside it in any case" {
  vocabulary = Vocabulary(marked(["Drop <Table>", "Drop all"], ["all"]))
  expect vocabulary.invocation("dR MyTable") == Invocation {
    command: "Drop <Table>",
    values: [Value { slot: "<Table>", text: "MyTable" }],
    line: "Drop MyTable",
  }

  expect vocabulary.expand("DROP ALL") == :command("Drop all")
  expect vocabulary.expand("DROP AL") == :too_short(1, ["Drop all"])
}

test "a slot doesn't take an abbreviation of the word beside it, whatever follows" {
  vocabulary = Vocabulary(shows)
  expect vocabulary.expand("sh int br") == :command("show interfaces brief")
  expect run(vocabulary, "sh int briefs") == ["show interfaces <name>", "briefs"]
  expect run(vocabulary, "sh int Eth0 c") == ["show interfaces <name> counters", "Eth0"]
  expect vocabulary.expand("sh int b c") == :unknown(3)
}

test "a start that's below a word's minimum length is a value" {
  var words = copy shows
  words[0].children[0].children[0].min_length = 2
  expect run(Vocabulary(words), "sh int b c") == ["show interfaces <name> counters", "b"]
  expect Vocabulary(words).expand("sh int br c") == :unknown(3)
}

test "a minimum length can leave a phrase to another command's slot" {
  var words = words_of(["configure terminal", "connect <host>"])
  words[0].min_length = 4
  vocabulary = Vocabulary(words)
  expect run(vocabulary, "con terminal") == ["connect <host>", "terminal"]
  expect vocabulary.expand("conf t") == :command("configure terminal")
  expect vocabulary.shorten("configure terminal") == "conf t"
  expect vocabulary.shorten("connect <host>") == "c <host>"
}

test "under another parent, a full spelling beats a slot, and an abbreviation casts doubt" {
  vocabulary = Vocabulary(shows)
  expect vocabulary.expand("s i eth0") == :command("show interfaces <name>")
  expect vocabulary.expand("s i route") == :command("show ip route")
  expect vocabulary.expand("s i r") == :ambiguous(["show interfaces <name>", "show ip route"])
  expect run(vocabulary, "s i r c") == ["show interfaces <name> counters", "r"]
}

test "a value doesn't hide the start of a dangerous word" {
  vocabulary = Vocabulary(marked(["delete <file>", "delete all", "debug tcp"], ["delete", "all"]))
  expect vocabulary.expand("delete al") == :too_short(1, ["delete all"])
  expect run(vocabulary, "delete alt") == ["delete <file>", "alt"]
  expect vocabulary.expand("de x") == :too_short(0, ["delete"])
  expect vocabulary.expand("de t") == :ambiguous(["delete <file>", "debug tcp"])
  expect vocabulary.expand("de tcp") == :command("debug tcp")
}

test "a slot may be reserved, and doesn't take the start of a reserved word" {
  vocabulary = Vocabulary([
    Word { name: "kill", children: [Word { name: "<job>", is_reserved: true }] },
    Word {
      name: "stop",
      children: [Word { name: "<job>" }, Word { name: "all", is_reserved: true }],
    },
  ])

  expect vocabulary.expand("k 7") == :reserved("kill <job>")
  expect vocabulary.expand("s a") == :reserved("stop all")
}

test "a slot's name is a value like any other, and no full spelling" {
  vocabulary = Vocabulary(words_of(["ping <host>", "print <file>"]))
  expect vocabulary.expand(each("p <host>", "p <h")) == :ambiguous(["ping <host>", "print <file>"])
  expect vocabulary.expand("pi <file>") == :command("ping <host>")
}

test "a command with a thousand values gives them all back" {
  texts = List.filled_by(1_000, number => "{number}")
  command = "sum" + " <n>".repeat(1_000)
  vocabulary = Vocabulary(words_of([command]))
  expect run(vocabulary, "s " + texts.join(" ")) == [command] + texts
  expect vocabulary.shorten(command) == "s" + " <n>".repeat(1_000)
  expect report(words_of([command]), words_of([command + " now"])).size == 1
}
