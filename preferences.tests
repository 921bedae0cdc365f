import ./abbrev { Vocabulary, Word }
import ./helpers { words_of }

fn router(preferences: [(Str, Str)]) -> Vocabulary {
  var words = words_of([
    "show interfaces",
    "show interfaces brief",
    "show ip",
    "show ipv6",
    "set interval",
    "set interval brief",
    "set terminal",
  ])

  words.push(Word { name: "reload", is_dangerous: true })
  words.push(Word { name: "delete", aliases: ["rm"], min_length: 3 })
  Vocabulary(words, preferences.map(((typed, means)) => Preference { typed, means }))
}

test "a preference settles just the phrases that its pattern covers" {
  vocabulary = router([("s in[t]", "show interfaces")])
  expect vocabulary.expand(each("s in", "s int")) == :command("show interfaces")
  expect vocabulary.expand("s inte") == :ambiguous(["show interfaces", "set interval"])
  expect vocabulary.expand("s int b") is :ambiguous(_)
  expect vocabulary.expand("s") == :ambiguous(["show", "set"])
}

test "a star covers longer phrases, but later words come first" {
  vocabulary = router([("s *", "show")])
  expect vocabulary.expand("s int b") == :command("show interfaces brief")
  expect vocabulary.expand("s i") == :ambiguous(["show interfaces", "show ip", "show ipv6"])
  expect vocabulary.expand("s") is :incomplete(_)
  expect vocabulary.expand("s t") == :command("set terminal")
}

test "a preference doesn't beat a fully spelled word" {
  vocabulary = router([("sh i[pv6]", "show ipv6")])
  expect vocabulary.expand("sh i") == :command("show ipv6")
  expect vocabulary.expand("sh ip") == :command("show ip")
}

test "a full spelling under another parent beats a preference" {
  preference = Preference { typed: "sh *", means: "show" }
  vocabulary = Vocabulary(words_of(["show ipv6", "shutdown ip"]), [preference])
  expect vocabulary.expand(each("sh i", "sho ip")) == :command("show ipv6")
  expect vocabulary.expand("sh ip") == :command("shutdown ip")
}

test "the longer preference wins, then the one with no star, then the later one" {
  exception = ("s int", "set interval")
  expect router([exception, ("s *", "show")]).expand("s int") == :command("set interval")
  expect router([exception, ("s int *", "show interfaces")]).expand("s int")
    == :command("set interval")
  expect router([("s int", "show interfaces"), exception]).expand("s int")
    == :command("set interval")
}

test "preferences for longer phrases don't hold up a short one that has many candidates" {
  names = List.filled_by(100_000, number => "host{number.zero_pad(5)}")
  vocabulary = Vocabulary(
    names.map(name => Word { name, children: [Word { name: "ping-{name}" }] }),
    names.map(name => Preference { typed: "h ping-{name}", means: "{name} ping-{name}" }),
  )

  expect vocabulary.expand("h") == :ambiguous(names)
}

fn problem_with(typed: Str, means: Str) -> PreferenceProblem? {
  _ = router([(typed, means)]) catch InvalidPreference(invalid) { return invalid.problem }
  none
}

test "a preference that couldn't do what it says is refused" {
  expect problem_with("s[", "show") == :bad_pattern
  expect problem_with("s i", "sh int") == :no_such_words
  expect problem_with("s", "show") == :not_a_command
  expect problem_with("s", each("show ip", "")) == :word_counts_differ
  expect problem_with("s x", "show ip") == :cannot_stand_for("x", "ip")
  expect problem_with("rel", "reload") == :cannot_stand_for("rel", "reload")
  expect problem_with("de[l]", "delete") == :cannot_stand_for("de", "delete")
  expect problem_with("s <any>", "show ip") == :cannot_stand_for("<any>", "ip")
  expect problem_with("<not:r>", "reload") == :cannot_stand_for("<not:r>", "reload")
  expect problem_with("del|rm", "rm") is none
}
