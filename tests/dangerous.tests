// The doubt that the start of a dangerous word casts on its neighbors.

import abbrev { InvalidPreference, Preference, Vocabulary, Word, compare }
import ../helpers { words_of }

// Builds a tree from whole commands, in which the words with these names are dangerous.
fn marked(commands: [Str], dangerous: [Str] = ["reload"]) -> List<Word> {
  mark(words_of(commands), dangerous)
}

fn mark(words: [Word], dangerous: [Str]) -> List<Word> {
  words.map(word => Word {
    ..word,
    is_dangerous: dangerous.has(word.name),
    children: mark(word.children, dangerous),
  })
}

test "the start of a dangerous word doesn't run its neighbor" {
  vocabulary = Vocabulary(marked(["reload", "release"]))
  expect vocabulary.expand(each("r", "rel")) == :ambiguous(["reload", "release"])
  expect vocabulary.expand("relo") == :too_short(0, ["reload"])
  expect vocabulary.expand("rele") == :command("release")
  expect vocabulary.expand("reload") == :command("reload")
  expect vocabulary.shorten("release") == "rele"
}

test "a dangerous word's minimum length leaves the shortest starts to its neighbor" {
  vocabulary = Vocabulary([
    Word { name: "reload", is_dangerous: true, min_length: 3 },
    Word { name: "release" },
  ])

  expect vocabulary.expand(each("r", "re")) == :command("release")
  expect vocabulary.expand("rel") == :ambiguous(["reload", "release"])
}

test "later words settle the doubt, but never reach the dangerous word" {
  vocabulary = Vocabulary(marked(["reload in", "release interface", "release lease"]))
  expect vocabulary.expand("rel l") == :command("release lease")
  expect vocabulary.expand("rel int") == :command("release interface")
  expect vocabulary.expand("rel i") == :ambiguous(["reload in", "release interface"])
  expect vocabulary.expand(each("rel in", "rel in x", "relo x")) == :too_short(0, ["reload"])
  expect vocabulary.expand("rel x") == :unknown(1)
}

test "a preference settles the doubt, but never reaches the dangerous word" {
  words = marked(["system reload", "show release"])
  expect Vocabulary(words).expand("s rel") == :ambiguous(["system reload", "show release"])
  expect Vocabulary(words, [Preference { typed: "s *", means: "system" }]).expand("s rel")
    == :too_short(1, ["system reload"])
  expect Vocabulary(words, [Preference { typed: "s *", means: "show" }]).expand("s rel")
    == :command("show release")
  expect Vocabulary(words, [
    Preference { typed: "s rel", means: "system reload" },
  ]) fails InvalidPreference { preference: _, problem: :cannot_stand_for("rel", "reload") }
}

test "a new dangerous word breaks its neighbor's abbreviations, and a preference preserves them" {
  words = marked(["release", "reload"])
  breaks = compare(Vocabulary(marked(["release"])), Vocabulary(words))
  expect breaks.map(found => "{found}") == ["r[el]: was release, now ambiguous (release, reload)"]

  mended = Vocabulary(words, breaks.filter_map(found => found.preference))
  expect mended.expand(each("r", "re", "rel")) == :command("release")
  expect mended.expand("relo") == :too_short(0, ["reload"])
}

test "a word that becomes dangerous doesn't hand its doubtful starts to a neighbor" {
  earlier = Vocabulary(words_of(["release", "reboot"]))
  later = Vocabulary(marked(["release", "reboot"], ["reboot"]))
  breaks = compare(earlier, later)
  expect breaks.map(found => "{found}") == ["reb[oo]: was reboot, now too short at word 1 (reboot)"]
  expect breaks[0].preference is none
  expect earlier.expand("re") == :ambiguous(["release", "reboot"])
  expect later.expand("re") == :ambiguous(["release", "reboot"])
}
