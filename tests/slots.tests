// Commands that take values.

import abbrev { Break, InvalidPreference, Invocation, Preference, Value, Vocabulary, Word, compare }
import ../helpers { marked, mended, report, words_of }

// Returns the command that a phrase runs, followed by its values.
fn run(vocabulary: Vocabulary, phrase: Str) -> List<Text> {
  found = vocabulary.invocation(phrase) else return []
  [found.command] + found.values.map(value => value.text)
}

const pings: List<Word> = words_of(["ping <host>", "ping <host> count <n>"])

const shows: List<Word> = words_of([
  "show interfaces",
  "show interfaces brief",
  "show interfaces <name>",
  "show interfaces <name> counters",
  "show ip route",
])

test "a slot takes one word, of any characters" {
  vocabulary = Vocabulary(pings)
  expect vocabulary.expand("p 10.0.0.1 c 5") == :command("ping <host> count <n>")
  expect vocabulary.expand(each("ping a|b*", "ping count")) == :command("ping <host>")
  expect vocabulary.expand("ping") == :incomplete(["ping <host>"])
  expect vocabulary.expand("ping a b") == :unknown(2)
  expect vocabulary.commands() == ["ping <host>", "ping <host> count <n>"]
}

test "a command comes with its values in order, and its line in full" {
  expect Vocabulary(pings).invocation("p 10.0.0.1 c 5") == Invocation {
    command: "ping <host> count <n>",
    values: [Value { slot: "<host>", text: "10.0.0.1" }, Value { slot: "<n>", text: "5" }],
    line: "ping 10.0.0.1 count 5",
  }

  expect Vocabulary(pings).invocation(each("ping", "ping a b")) is none
  expect Vocabulary(shows).invocation("sh int br")
    == Invocation { command: "show interfaces brief", values: [], line: "show interfaces brief" }
}

test "a value comes back exactly as it was typed" {
  text = each("a|b*", "count", "*", "<n>", `"a`, "%41", "É\u{a0}\u{1}\u{b}")
  expect Vocabulary(pings).invocation(" p\t{text}\n") == Invocation {
    command: "ping <host>",
    values: [Value { slot: "<host>", text }],
    line: "ping {text}",
  }
}

test "a slot doesn't take an abbreviation of the word beside it, whatever follows" {
  vocabulary = Vocabulary(shows)
  expect vocabulary.expand("sh int br") == :command("show interfaces brief")
  expect run(vocabulary, "sh int briefs") == ["show interfaces <name>", "briefs"]
  expect run(vocabulary, "sh int Eth0 c") == ["show interfaces <name> counters", "Eth0"]
  expect vocabulary.expand("sh int b c") == :unknown(3)
}

test "a start that's below a word's minimum length is a value" {
  var words = copy shows
  words[0].children[0].children[0].min_length = 2
  expect run(Vocabulary(words), "sh int b c") == ["show interfaces <name> counters", "b"]
  expect Vocabulary(words).expand("sh int br c") == :unknown(3)
}

test "a minimum length can leave a phrase to another command's slot" {
  var words = words_of(["configure terminal", "connect <host>"])
  words[0].min_length = 4
  vocabulary = Vocabulary(words)
  expect run(vocabulary, "con terminal") == ["connect <host>", "terminal"]
  expect vocabulary.expand("conf t") == :command("configure terminal")
  expect vocabulary.shorten("configure terminal") == "conf t"
  expect vocabulary.shorten("connect <host>") == "c <host>"
}

test "a number abbreviates a longer one, unless that has a minimum length" {
  var words = words_of(["vlan 100", "vlan 2000"])
  expect Vocabulary(words).expand("vlan 10") == :command("vlan 100")
  words[0].children[0].min_length = 3
  expect Vocabulary(words).expand("vlan 10") == :too_short(1, ["vlan 100"])
}

test "under another parent, a full spelling beats a slot, and an abbreviation casts doubt" {
  vocabulary = Vocabulary(shows)
  expect vocabulary.expand("s i eth0") == :command("show interfaces <name>")
  expect vocabulary.expand("s i route") == :command("show ip route")
  expect vocabulary.expand("s i r") == :ambiguous(["show interfaces <name>", "show ip route"])
  expect run(vocabulary, "s i r c") == ["show interfaces <name> counters", "r"]
}

test "a preference settles the doubt between a slot and a word" {
  vocabulary = Vocabulary(shows, [Preference { typed: "s i *", means: "show ip" }])
  expect vocabulary.expand("s i r") == :command("show ip route")
  expect vocabulary.expand("s i eth0") == :command("show interfaces <name>")
}

test "a preference covers certain values, any value, or any but certain ones" {
  (typed, covered): (Text, List<Text>) = each(
    ("p gw[12]|<is:a%7Cb%2A>", ["gw", "gw1", "a|b*"]),
    ("p <any>", ["gw", "gw1", "gw2", "a|b*"]),
    ("p <not:gw[12]>", ["gw2", "a|b*"]),
  )

  words = words_of(["ping <host>", "print <file>"])
  vocabulary = Vocabulary(words, [Preference { typed, means: "ping <host>" }])
  for value in ["gw", "gw1", "gw2", "a|b*"] {
    expect vocabulary.expand("p {value}")
      == if covered.has(value) {
        :command("ping <host>")
      } else {
        :ambiguous(["ping <host>", "print <file>"])
      }
  }
}

test "a value may have a character that a spelling can't, even in a preference" {
  text = each("a\u{a0}b", "\u{feff}a", "a\u{200b}", "\u{2060}", "\u{3000}")
  words = words_of(["ping <host>", "print <file>"])
  vocabulary = Vocabulary(words, [Preference { typed: "p {text}", means: "ping <host>" }])
  expect run(vocabulary, "p {text}") == ["ping <host>", text]
  expect compare(vocabulary, Vocabulary(words)).map(found => found.example) == ["p {text}"]
}

test "a preference is accepted for a value that a word captures, and doesn't undo that" {
  preference = Preference {
    typed: each("s i b[rief]|route", "s i <any> *"),
    means: "show interfaces <name>",
  }

  vocabulary = Vocabulary(shows, [preference])
  expect vocabulary.expand(each("s i b", "s i brief")) == :command("show interfaces brief")
  expect vocabulary.expand("s i route") == :command("show ip route")
}

test "a preference names a slot by its own name" {
  preference = Preference { typed: "p a", means: each("ping a", "ping <address>") }
  expect Vocabulary(pings, [preference]) fails InvalidPreference {
    preference: _,
    problem: :no_such_words,
  }
}

test "a value doesn't hide the start of a dangerous word" {
  vocabulary = Vocabulary(marked(["delete <file>", "delete all", "debug tcp"], ["delete", "all"]))
  expect vocabulary.expand("delete al") == :too_short(1, ["delete all"])
  expect run(vocabulary, "delete alt") == ["delete <file>", "alt"]
  expect vocabulary.expand("de x") == :too_short(0, ["delete"])
  expect vocabulary.expand("de t") == :ambiguous(["delete <file>", "debug tcp"])
  expect vocabulary.expand("de tcp") == :command("debug tcp")
}

test "a dangerous word in full beats a preferred slot, unless its parent is dangerous too" {
  commands: List<Str> = ["describe <name>", "delete all"]
  preference = Preference { typed: "d <any>", means: "describe <name>" }
  vocabulary = Vocabulary(marked(commands, ["all"]), [preference])
  expect vocabulary.expand("d al") == :command("describe <name>")
  expect vocabulary.expand("d all") == :command("delete all")
  expect Vocabulary(marked(commands, ["delete", "all"]), [preference]).expand("d all")
    == :too_short(0, ["delete"])
}

test "a slot may be reserved, and doesn't take the start of a reserved word" {
  vocabulary = Vocabulary([
    Word { name: "kill", children: [Word { name: "<job>", is_reserved: true }] },
    Word {
      name: "stop",
      children: [Word { name: "<job>" }, Word { name: "all", is_reserved: true }],
    },
  ])

  expect vocabulary.expand("k 7") == :reserved("kill <job>")
  expect vocabulary.expand("s a") == :reserved("stop all")
}

test "a slot's name is a value like any other, and no full spelling" {
  vocabulary = Vocabulary(words_of(["ping <host>", "print <file>"]))
  expect vocabulary.expand(each("p <host>", "p <h")) == :ambiguous(["ping <host>", "print <file>"])
  expect vocabulary.expand("pi <file>") == :command("ping <host>")
}

test "a new word captures what was a value, and a removed word becomes one" {
  (without, with_all) = (words_of(["drop <table>"]), words_of(["drop <table>", "drop all"]))
  expect report(without, with_all) == [("d[rop] a[ll]: was drop <table>, now drop all", false)]
  expect report(with_all, without) == [("d[rop] a[ll]: was drop all, now drop <table>", false)]
}

test "renaming a slot breaks nothing" {
  expect report(words_of(["drop <table>"]), words_of(["drop <name>"])).is_empty()
}

test "slots that trade places break every phrase of their commands, and no other" {
  earlier = words_of(["copy <from> <to>", "copy <from> <to> force", "ping <host>"])
  later = words_of(["copy <to> <from>", "copy <to> <from> force", "ping <host>"])
  expect report(earlier, later) == [
    ("c[opy] <any> <any>: was copy <from> <to>, now copy <to> <from>", false),
    ("c[opy] <any> <any> f[orce]: was copy <from> <to> force, now copy <to> <from> force", false),
  ]
}

test "a slot that takes another's name, in any case, breaks its command" {
  now = each("copy <source> <FROM>", "copy <from> <from>", "copy <To> <target>")
  expect report(words_of(["copy <from> <to>"]), words_of([now]))
    == [("c[opy] <any> <any>: was copy <from> <to>, now {now}", false)]
}

test "a slot may keep a name that it shared, or take one from outside its command" {
  (was, now): (List<Str>, List<Str>) = each(
    (["copy <from> <to>"], ["copy <source> <target>"]),
    (["copy <from> <to>"], ["copy <FROM> <target>"]),
    (["copy <file> <file>"], ["copy <file> <target>"]),
    (["ping <host>", "drop <table>"], ["ping <table>", "drop <host>"]),
  )

  expect report(words_of(was), words_of(now)).is_empty()
}

test "a slot that takes the name of one below it only breaks the commands that have both" {
  expect report(words_of(["cut <a>", "cut <a> <b>"]), words_of(["cut <b>", "cut <b> <c>"]))
    == [("c[ut] <any> <any>: was cut <a> <b>, now cut <b> <c>", false)]
}

test "a command whose slots trade places still counts in a merge" {
  move = Word { name: "move", aliases: ["rename"], children: words_of(["<to> <from>"]) }
  expect report(words_of(["move <from> <to>", "rename <old> <new>"]), [move]) == [
    ("m[ove] <any> <any>: was move <from> <to>, now move <to> <from>", false),
    ("r[ename] <any> <any>: was rename <old> <new>, now move <to> <from>", false),
  ]
}

test "a slot never leads to an ordinary word" {
  expect report(words_of(["drop <table>"]), words_of(["drop table"])) == [
    ("d[rop] <not:t[able]>: was drop <table>, now unknown at word 2", false),
    ("d[rop] t[able]: was drop <table>, now drop table", false),
  ]
}

test "a command keeps its names through a merge, even if its slot is renamed" {
  purge = Word {
    name: "purge",
    aliases: ["delete"],
    children: words_of([each("<file>", "<path>")]),
  }

  expect report(words_of(["delete <file>", "purge <file>"]), [purge])
    == [("d[elete] <any>: was delete <file>, now purge {purge.children[0].name}", false)]
}

test "a new word under another parent breaks the values that start it" {
  (earlier, later) = (words_of(["ping <host>"]), words_of(["ping <host>", "port reset"]))
  expect report(earlier, later) == [
    ("p r[ese]: was ping <host>, now ambiguous (ping <host>, port reset)", true),
    ("p reset: was ping <host>, now port reset", false),
  ]

  repaired = mended(later, compare(Vocabulary(earlier), Vocabulary(later)))
  expect repaired.expand(each("p r", "p re", "p res", "p rese")) == :command("ping <host>")
}

test "a new slot breaks endlessly many phrases, and a preference brings back just those" {
  earlier = words_of(["ping <host>", "port reset"])
  later = earlier + words_of(["print <file>"])
  breaks = compare(Vocabulary(earlier), Vocabulary(later))
  expect breaks == [
    Break {
      typed: "p <not:r[eset]>",
      example: "p 1",
      was: "ping <host>",
      now: :ambiguous(["ping <host>", "print <file>"]),
      preference: Preference { typed: "p <not:r[eset]>", means: "ping <host>" },
    },
  ]

  vocabulary = mended(later, breaks)
  expect vocabulary.expand(each("p 10.0.0.1", "p resets", "p a|b*")) == :command("ping <host>")
  expect vocabulary.expand("p r") == :ambiguous(["ping <host>", "port reset", "print <file>"])
  expect vocabulary.expand("p reset") == :command("port reset")
}

test "a value that only a preference names is reported, and is typed plainly in the example" {
  words = words_of(["ping <host>", "print <file>"])
  preference = Preference { typed: "p <is:a%7Cb%2A>", means: "ping <host>" }
  breaks = compare(Vocabulary(words, [preference]), Vocabulary(words))
  expect breaks.map(found => (found.example, found.preference)) == [("p a|b*", some(preference))]
}

test "an example has a value that no word captures" {
  sizes = "0123456789abcdefghijklmnopqrstuvwxyz".chars.map(first => "size {first}0")
  kept = words_of(sizes.map(size => size[..]))
  later = Vocabulary(kept)
  breaks = compare(Vocabulary(words_of(sizes.map(size => size[..]) + ["size <n>"])), later)
  expect breaks.map(found => found.example) == ["s 11"]
}

test "a long command's values aren't compared one by one" {
  start = "go" + " <a> to".repeat(40)
  expect report(words_of([start + " on"]), words_of([start + " on", start + " off"])).size == 1
}

test "a slot beside a wide list under another word is compared, mended and shortened" {
  ports = List.filled_by(10_000, number => Word { name: "w{number.zero_pad(5)}-up" })
  earlier = words_of(["ping <host>"])
  later = earlier + [Word { name: "port", children: ports }]
  vocabulary = mended(later, compare(Vocabulary(earlier), Vocabulary(later)))
  expect run(vocabulary, "p w00042-u") == ["ping <host>", "w00042-u"]
  expect vocabulary.shorten("ping <host>") == "pi <host>"

  // Only the full spellings stay broken.
  left = compare(Vocabulary(earlier), vocabulary)
  expect left.size == 10_000 and left.all(found => found.now is :command(_))
}

test "a command with a thousand values gives them all back" {
  texts = List.filled_by(1_000, number => "{number}")
  command = "sum" + " <n>".repeat(1_000)
  vocabulary = Vocabulary(words_of([command]))
  expect run(vocabulary, "s " + texts.join(" ")) == [command] + texts
  expect vocabulary.shorten(command) == "s" + " <n>".repeat(1_000)
  expect report(words_of([command]), words_of([command + " now"])).size == 1
}
