// The doubt that the start of a dangerous word casts on its neighbors.

import abbrev { InvalidPreference, Preference, Vocabulary, Word, compare }
import ../helpers { marked, mended, report, words_of }

test "the start of a dangerous word doesn't run its neighbor" {
  vocabulary = Vocabulary(marked(["reload", "release"]))
  expect vocabulary.expand(each("r", "rel")) == :ambiguous(["reload", "release"])
  expect vocabulary.expand("relo") == :too_short(0, ["reload"])
  expect vocabulary.expand("rele") == :command("release")
  expect vocabulary.expand("reload") == :command("reload")
  expect vocabulary.shorten("release") == "rele"
}

test "a dangerous word's minimum length leaves the shortest starts to its neighbor" {
  vocabulary = Vocabulary([
    Word { name: "reload", is_dangerous: true, min_length: 3 },
    Word { name: "release" },
  ])

  expect vocabulary.expand(each("r", "re")) == :command("release")
  expect vocabulary.expand("rel") == :ambiguous(["reload", "release"])
}

test "later words settle the doubt, but never reach the dangerous word" {
  vocabulary = Vocabulary(marked(["reload in", "release interface", "release lease"]))
  expect vocabulary.expand("rel l") == :command("release lease")
  expect vocabulary.expand("rel int") == :command("release interface")
  expect vocabulary.expand("rel i") == :ambiguous(["reload in", "release interface"])
  expect vocabulary.expand(each("rel in", "rel in x", "relo x")) == :too_short(0, ["reload"])
  expect vocabulary.expand("rel x") == :unknown(1)
}

test "a preference settles the doubt, but never reaches the dangerous word" {
  words = marked(["system reload", "show release"])
  expect Vocabulary(words).expand("s rel") == :ambiguous(["system reload", "show release"])
  expect Vocabulary(words, [Preference { typed: "s *", means: "system" }]).expand("s rel")
    == :too_short(1, ["system reload"])
  expect Vocabulary(words, [Preference { typed: "s *", means: "show" }]).expand("s rel")
    == :command("show release")
  expect Vocabulary(words, [
    Preference { typed: "s rel", means: "system reload" },
  ]) fails InvalidPreference { preference: _, problem: :cannot_stand_for("rel", "reload") }
}

test "a new dangerous word breaks its neighbor's abbreviations, and a preference preserves them" {
  words = marked(["release", "reload"])
  breaks = compare(Vocabulary(marked(["release"])), Vocabulary(words))
  expect breaks.map(found => "{found}") == ["r[el]: was release, now ambiguous (release, reload)"]

  repaired = mended(words, breaks)
  expect repaired.expand(each("r", "re", "rel")) == :command("release")
  expect repaired.expand("relo") == :too_short(0, ["reload"])
}

test "a word that becomes dangerous doesn't hand its doubtful starts to a neighbor" {
  earlier = Vocabulary(words_of(["release", "reboot"]))
  later = Vocabulary(marked(["release", "reboot"], ["reboot"]))
  breaks = compare(earlier, later)
  expect breaks.map(found => "{found}") == ["reb[oo]: was reboot, now too short at word 1 (reboot)"]
  expect breaks[0].preference is none
  expect earlier.expand("re") == :ambiguous(["release", "reboot"])
  expect later.expand("re") == :ambiguous(["release", "reboot"])
}

test "a word that can't reach anything lists all that it starts, whatever follows or is preferred" {
  vocabulary = Vocabulary([
    Word { name: "reload", is_dangerous: true, children: words_of(["in"]) },
    Word { name: "reboot", is_dangerous: true, min_length: 4 },
    Word { name: "release", min_length: 4 },
  ])

  expect vocabulary.expand(each("re", "re in")) == :too_short(0, ["reload", "reboot", "release"])

  words = marked(["system reload", "show reload"])
  expect Vocabulary(words, [Preference { typed: "s *", means: "show" }]).expand("s rel")
    == :too_short(1, ["system reload", "show reload"])
}

test "a phrase is too short at the first dangerous word among the readings that are left" {
  words = marked(
    ["reload in", "reload idle", "reboot now", "release install", "release lease"],
    ["reload", "reboot", "install"],
  )

  expect Vocabulary(words).expand(each("re i", "re i x")) == :too_short(0, ["reload"])
  expect Vocabulary(words, [Preference { typed: "re *", means: "release" }])
      .expand(each("re i", "re i x"))
    == :too_short(1, ["release install"])
}

test "a full spelling under an abbreviated dangerous word beats a longer word elsewhere" {
  expect report(marked(["release interface"]), marked(["release interface", "reload in"])) == [
    ("r[el] i: was release interface, now ambiguous (release interface, reload in)", true),
    ("r[el] in: was release interface, now too short at word 1 (reload)", false),
  ]
}

test "no preference is suggested for a phrase that would abbreviate a dangerous word" {
  earlier = Vocabulary(words_of(["reload"]))
  breaks = compare(earlier, Vocabulary(marked(["reload", "release"])))
  expect breaks.map(found => "{found}") == [
    "r[el]: was reload, now ambiguous (reload, release)",
    "relo[a]: was reload, now too short at word 1 (reload)",
  ]

  expect breaks.all(found => found.preference is none)
}

test "the ways to abbreviate a long run of dangerous words aren't tried one by one" {
  (start, plain) = ("erase ".repeat(40), "erase ".repeat(39) + "erased")
  earlier = Vocabulary(marked(["release " + plain], []))
  later =
    Vocabulary(marked(["release " + plain], []) + marked(["reload " + start], ["reload", "erase"]))
  expect compare(earlier, later).map(found => found.now)
    == [:ambiguous(["release " + plain, "reload " + start.trim()]), :too_short(0, ["reload"])]
  expect later.shorten("reload " + start) == "reload " + start.trim()
  expect later.shorten("release " + plain) == "rele" + " e".repeat(40)
}
