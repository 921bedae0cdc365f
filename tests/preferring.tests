// What preferences choose, and which of them a vocabulary refuses.

import abbrev { InvalidPreference, Preference, PreferenceProblem, Vocabulary, Word, compare }
import ./helpers { marked, pings, refusal, run, shows, words_of }

fn router(preferences: [(Str, Str)]) -> Vocabulary {
  var words = words_of([
    "show interfaces",
    "show interfaces brief",
    "show ip",
    "show ipv6",
    "set interval",
    "set interval brief",
    "set terminal",
  ])

  words.push(Word { name: "reload", is_dangerous: true })
  words.push(Word { name: "delete", aliases: ["rm"], min_length: 3 })
  Vocabulary(words, preferences.map(((typed, means)) => Preference { typed, means }))
}

test "a preference settles just the phrases that its pattern covers" {
  vocabulary = router([("s in[t]", "show interfaces")])
  expect vocabulary.expand(each("s in", "s int")) == :command("show interfaces")
  expect vocabulary.expand("s inte") == :ambiguous(["show interfaces", "set interval"])
  expect vocabulary.expand("s int b") is :ambiguous(_)
  expect vocabulary.expand("s") == :ambiguous(["show", "set"])
}

test "a star covers longer phrases, but later words come first" {
  vocabulary = router([("s *", "show")])
  expect vocabulary.expand("s int b") == :command("show interfaces brief")
  expect vocabulary.expand("s i") == :ambiguous(["show interfaces", "show ip", "show ipv6"])
  expect vocabulary.expand("s") is :incomplete(_)
  expect vocabulary.expand("s t") == :command("set terminal")
}

test "a preference doesn't beat a fully spelled word" {
  vocabulary = router([("sh i[pv6]", "show ipv6")])
  expect vocabulary.expand("sh i") == :command("show ipv6")
  expect vocabulary.expand("sh ip") == :command("show ip")
}

test "a full spelling under another parent beats a preference" {
  preference = Preference { typed: "sh *", means: "show" }
  vocabulary = Vocabulary(words_of(["show ipv6", "shutdown ip"]), [preference])
  expect vocabulary.expand(each("sh i", "sho ip")) == :command("show ipv6")
  expect vocabulary.expand("sh ip") == :command("shutdown ip")
}

test "the longer preference wins, then the one with no star, then the later one" {
  exception = ("s int", "set interval")
  expect router([exception, ("s *", "show")]).expand("s int") == :command("set interval")
  expect router([exception, ("s int *", "show interfaces")]).expand("s int")
    == :command("set interval")
  expect router([("s int", "show interfaces"), exception]).expand("s int")
    == :command("set interval")
}

test "a preference settles the doubt, but never reaches the dangerous word" {
  words = marked(["system reload", "show release"])
  expect Vocabulary(words).expand("s rel") == :ambiguous(["system reload", "show release"])
  expect Vocabulary(words, [Preference { typed: "s *", means: "system" }]).expand("s rel")
    == :too_short(1, ["system reload"])
  expect Vocabulary(words, [Preference { typed: "s *", means: "show" }]).expand("s rel")
    == :command("show release")
  expect Vocabulary(words, [
    Preference { typed: "s rel", means: "system reload" },
  ]) fails InvalidPreference { preference: _, problem: :cannot_stand_for("rel", "reload") }
}

test "a preference settles the doubt between a slot and a word" {
  vocabulary = Vocabulary(shows, [Preference { typed: "s i *", means: "show ip" }])
  expect vocabulary.expand("s i r") == :command("show ip route")
  expect vocabulary.expand("s i eth0") == :command("show interfaces <name>")
}

test "a preference covers certain values, any value, or any but certain ones" {
  (typed, covered): (Text, List<Text>) = each(
    ("p gw[12]|<is:a%7Cb%2A>", ["gw", "gw1", "a|b*"]),
    ("p <any>", ["gw", "gw1", "gw2", "a|b*"]),
    ("p <not:gw[12]>", ["gw2", "a|b*"]),
  )

  words = words_of(["ping <host>", "print <file>"])
  vocabulary = Vocabulary(words, [Preference { typed, means: "ping <host>" }])
  for value in ["gw", "gw1", "gw2", "a|b*"] {
    expect vocabulary.expand("p {value}")
      == if covered.has(value) {
        :command("ping <host>")
      } else {
        :ambiguous(["ping <host>", "print <file>"])
      }
  }
}

test "a value may have a character that a spelling can't, even in a preference" {
  text = each("a\u{a0}b", "\u{feff}a", "a\u{200b}", "\u{2060}", "\u{3000}")
  words = words_of(["ping <host>", "print <file>"])
  vocabulary = Vocabulary(words, [Preference { typed: "p {text}", means: "ping <host>" }])
  expect run(vocabulary, "p {text}") == ["ping <host>", text]
  expect compare(vocabulary, Vocabulary(words)).map(found => found.example) == ["p {text}"]
}

test "a preference is accepted for a value that a word captures, and doesn't undo that" {
  preference = Preference {
    typed: each("s i b[rief]|route", "s i <any> *"),
    means: "show interfaces <name>",
  }

  vocabulary = Vocabulary(shows, [preference])
  expect vocabulary.expand(each("s i b", "s i brief")) == :command("show interfaces brief")
  expect vocabulary.expand("s i route") == :command("show ip route")
}

test "a dangerous word in full beats a preferred slot, unless its parent is dangerous too" {
  commands: List<Str> = ["describe <name>", "delete all"]
  preference = Preference { typed: "d <any>", means: "describe <name>" }
  vocabulary = Vocabulary(marked(commands, ["all"]), [preference])
  expect vocabulary.expand("d al") == :command("describe <name>")
  expect vocabulary.expand("d all") == :command("delete all")
  expect Vocabulary(marked(commands, ["delete", "all"]), [preference]).expand("d all")
    == :too_short(0, ["delete"])
}

test "a preference covers a phrase in any case, whichever its pattern is in" {
  preference = Preference {
    typed: each("sh int", "SH INT", "S[How] iN[T]", "sh <is:%49nt>"),
    means: each("show interfaces", "SHOW Interfaces"),
  }

  vocabulary = Vocabulary(words_of(["show interfaces", "show internals"]), [preference])
  expect vocabulary.expand(each("SH INT", "sh Int", "sh int")) == :command("show interfaces")
  expect vocabulary.expand("SH INTE") == :ambiguous(["show interfaces", "show internals"])
}

test "a preference covers a value in any case, and the value comes back as it was typed" {
  preference = Preference { typed: "p Gw|é", means: "ping <host>" }
  vocabulary = Vocabulary(words_of(["ping <host>", "print <file>"]), [preference])
  value = each("gw", "Gw", "GW", "é")
  expect vocabulary.invocation("P {value}")?.line == "ping {value}"
  expect vocabulary.expand("p É") == :ambiguous(["ping <host>", "print <file>"])
}

test "Caps Lock doesn't turn a word into a value that a preference covers" {
  preference = Preference {
    typed: each("p <not:r[eset]>", "P <not:R[ESET]>"),
    means: "ping <host>",
  }

  vocabulary = Vocabulary(words_of(["ping <host>", "port reset"]), [preference])
  expect vocabulary.expand(each("p r", "P R")) == :ambiguous(["ping <host>", "port reset"])
}

test "preferences for longer phrases don't hold up a short one that has many candidates" {
  names = List.filled_by(100_000, number => "host{number.zero_pad(5)}")
  vocabulary = Vocabulary(
    names.map(name => Word { name, children: [Word { name: "ping-{name}" }] }),
    names.map(name => Preference { typed: "h ping-{name}", means: "{name} ping-{name}" }),
  )

  expect vocabulary.expand("h") == :ambiguous(names)
}

fn problem_with(typed: Str, means: Str) -> PreferenceProblem? {
  _ = router([(typed, means)]) catch InvalidPreference(invalid) { return invalid.problem }
  none
}

test "a preference that couldn't do what it says is refused" {
  expect problem_with("s[", "show") == :bad_pattern
  expect problem_with("s i", "sh int") == :no_such_words
  expect problem_with("s", "show") == :not_a_command
  expect problem_with("s", each("show ip", "")) == :word_counts_differ
  expect problem_with("s x", "show ip") == :cannot_stand_for("x", "ip")
  expect problem_with("rel", "reload") == :cannot_stand_for("rel", "reload")
  expect problem_with("de[l]", "delete") == :cannot_stand_for("de", "delete")
  expect problem_with("s <any>", "show ip") == :cannot_stand_for("<any>", "ip")
  expect problem_with("<not:r>", "reload") == :cannot_stand_for("<not:r>", "reload")
  expect problem_with("del|rm", "rm") is none
}

test "a preference names a slot by its own name" {
  preference = Preference { typed: "p a", means: each("ping a", "ping <address>") }
  expect Vocabulary(pings, [preference]) fails InvalidPreference {
    preference: _,
    problem: :no_such_words,
  }
}

test "a preference in capitals can't abbreviate a dangerous word, and its refusal quotes it" {
  preference = Preference { typed: "REL", means: "reload" }
  expect Vocabulary(marked(["Reload"], ["Reload"]), [preference]) fails InvalidPreference {
    preference: _,
    problem: :cannot_stand_for("REL", "Reload"),
  }
}

test "a pattern's own words have to be in small letters, though the rest of it needn't be" {
  (words, means) = (words_of(["ping <host>", "print <file>"]), "ping <host>")
  typed = each("p <ANY>", "p <NOT:gw>", "p <IS:gw>")
  expect Vocabulary(words, [Preference { typed, means }]) fails InvalidPreference {
    preference: _,
    problem: :bad_pattern,
  }

  expect Vocabulary(words, [Preference { typed: "P <any>", means }]).expand("p x")
    == :command(means)
}

test "a refusal says which preference it's about, and why" {
  (typed, means, reason) = each(
    ("s[", "show", "the pattern is malformed"),
    ("s i", "sh ip", "the vocabulary has no such words"),
    ("s", "show", `that isn't a command (to prefer those that start with it, add " *")`),
    ("s", "show ip", "they have different numbers of words"),
    ("s i|u", "show ip", `"u" can't stand for "ip"`),
  )

  expect refusal(words_of(["show ip", "show users"]), [Preference { typed, means }])
    == "can't prefer \"{means}\" for \"{typed}\": {reason}"
}
