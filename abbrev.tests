import ./helpers { words_of }

fn router() -> Vocabulary {
  Vocabulary(words_of([
    "show interfaces",
    "show interfaces brief",
    "show ip route",
    "show ipv6 route",
    "show ipv6 neighbors",
    "set terminal",
    "save",
  ]))
}

test "each word can be shortened" {
  expect router().expand("sh int") == :command("show interfaces")
  expect router().expand(" sh\tint  b\n") == :command("show interfaces brief")
  expect router().expand("SH INT") == :command("show interfaces")
}

test "later words settle earlier doubts" {
  expect router().expand("s t") == :command("set terminal")
  expect router().expand("s i n") == :command("show ipv6 neighbors")
}

test "a doubt that remains lists the candidates" {
  expect router().expand("s i r") == :ambiguous(["show ip route", "show ipv6 route"])

  // Someone who pressed Enter too soon shouldn't find that they've saved.
  expect router().expand("s") == :ambiguous(["show", "set", "save"])
}

test "a fully spelled word beats a longer one, whatever follows" {
  expect router().expand("sh ip r") == :command("show ip route")
  expect router().expand("sh ip neighbors") == :unknown(2)

  cousins = Vocabulary(words_of(["show ip", "set ipv6", "set ipv6 route"]))
  expect cousins.expand("s ip") == :command("show ip")
  expect cousins.expand("s ip route") == :unknown(2)
  expect cousins.expand("se ip route") == :command("set ipv6 route")
}

test "the start of a command lists what may follow" {
  expect router().expand("sh ipv") == :incomplete(["show ipv6 route", "show ipv6 neighbors"])
  expect router().expand("") == :incomplete(["show", "set", "save"])
  expect Vocabulary([]).expand(" ") == :incomplete([])
}

test "the first word that matches nothing is pointed out" {
  expect router().expand("shows int") == :unknown(0)
  expect router().expand("sh x route") == :unknown(1)
  expect router().expand("save it now") == :unknown(1)
  expect "{router().expand("sh x")}" == "unknown at word 2"
}

test "only commands are listed" {
  expect Vocabulary(words_of(["a b c", "d", "a"])).commands() == ["a", "a b c", "d"]
}

test "a word that nobody could type, or no pattern could name, is refused" {
  name = each("", "two words", "tab\tbed", "a|b", "a[b]", "*")
  expect Vocabulary([Word { name }]) fails InvalidWord { phrase: _, problem: :bad_spelling(_) }
}

test "two words in one place can't have the same name" {
  show = Word { name: "show", children: [Word { name: "ip" }, Word { name: "ip" }] }
  expect Vocabulary([show]) fails InvalidWord { phrase: "show ip", problem: :spelling_in_use("ip") }
}

test "an alias is shortened like a name, and expands to the name" {
  vocabulary = Vocabulary([
    Word { name: "show", aliases: ["display", "shew"], children: [Word { name: "users" }] },
    Word { name: "list", aliases: ["ls"] },
    Word { name: "lsof" },
  ])

  expect vocabulary.expand(each("display users", "d u", "sh u")) == :command("show users")
  expect vocabulary.expand("ls") == :command("list")
  expect vocabulary.expand("l") == :ambiguous(["list", "lsof"])
}

test "an alias can't be another word's spelling" {
  words = [Word { name: "list" }, Word { name: "dir", aliases: ["list"] }]
  expect Vocabulary(words) fails InvalidWord { phrase: "dir", problem: :spelling_in_use("list") }
}

test "a word may repeat its own spellings" {
  vocabulary =
    Vocabulary([Word { name: "erase", aliases: ["erase", "rm", "rm"], is_dangerous: true }])
  expect vocabulary.expand(each("erase", "rm")) == :command("erase")
}

test "a minimum length leaves the shorter forms to other words" {
  vocabulary =
    Vocabulary([Word { name: "delete", aliases: ["rm"], min_length: 3 }, Word { name: "dir" }])

  expect vocabulary.expand("d") == :command("dir")
  expect vocabulary.expand("de") == :too_short(0, ["delete"])
  expect vocabulary.expand(each("del", "rm")) == :command("delete")
}

test "a minimum length counts characters" {
  vocabulary = Vocabulary([Word { name: "éteindre", min_length: 2 }])
  expect vocabulary.expand("é") == :too_short(0, ["éteindre"])
  expect vocabulary.expand("ét") == :command("éteindre")
}

test "a letter with an accent isn't matched by the plain letter and a combining accent" {
  vocabulary = Vocabulary(words_of(["\u{e9}tat"]))
  expect vocabulary.expand("\u{e9}t") == :command("\u{e9}tat")
  expect vocabulary.expand(each("e\u{301}t", "e")) == :unknown(0)
}

test "a dangerous word has to be spelled out, even if later words leave no doubt" {
  vocabulary = Vocabulary([
    Word {
      name: "erase",
      aliases: ["wipe"],
      is_dangerous: true,
      children: [Word { name: "disk" }],
    },
    Word { name: "exit" },
  ])

  expect vocabulary.expand(each("eras disk", "wip disk")) == :too_short(0, ["erase"])
  expect vocabulary.expand(each("erase d", "wipe d")) == :command("erase disk")
  expect vocabulary.expand("e") == :ambiguous(["erase", "exit"])
  expect vocabulary.expand("e disk") == :too_short(0, ["erase"])
}

test "an alias can't be used to abbreviate a dangerous word" {
  words = [Word { name: "erase", aliases: ["er"], is_dangerous: true }]
  expect Vocabulary(words) fails InvalidWord {
    phrase: "erase",
    problem: :abbreviates_dangerous("er"),
  }
}

test "no spelling of a dangerous word can abbreviate another" {
  (name, aliases, short): (Text, List<Text>, Text) =
    each(("erase", ["wipe", "w"], "w"), ("erase", ["w", "wipe"], "w"), ("er", ["erase"], "er"))

  expect Vocabulary([Word { name, aliases, is_dangerous: true }]) fails InvalidWord {
    phrase: name,
    problem: :abbreviates_dangerous(short),
  }

  // A plain word may have such spellings, and the short one then works as any full spelling does.
  expect Vocabulary([Word { name, aliases, min_length: 4 }]).expand(short) == :command(name)
}

test "a reserved word keeps its abbreviations, and never runs" {
  vocabulary = Vocabulary([
    Word { name: "release" },
    Word { name: "reload", is_reserved: true, children: [Word { name: "now" }] },
  ])

  expect vocabulary.expand("rel") == :ambiguous(["release", "reload"])
  expect vocabulary.expand("relo") == :reserved("reload")
  expect vocabulary.expand("r n") == :reserved("reload now")
  expect vocabulary.expand("") == :incomplete(["release"])
  expect vocabulary.commands() == ["release"]
  expect "{vocabulary.expand("relo")}" == "reserved (reload)"
  expect "{vocabulary.expand("")}" == "incomplete (release)"
}

test "a word that has only reserved children has no choices, and only runs if it stands alone" {
  debug = Word { name: "debug", children: [Word { name: "trace", is_reserved: true }] }
  vocabulary = Vocabulary([debug])
  expect vocabulary.expand("d") == :incomplete([])
  expect vocabulary.expand("d t") == :reserved("debug trace")
  expect vocabulary.commands().is_empty()

  alone = Vocabulary([Word { ..debug, stands_alone: true }])
  expect alone.expand("d") == :command("debug")
  expect alone.expand("d t") == :reserved("debug trace")
}
