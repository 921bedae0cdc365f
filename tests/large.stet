// Large vocabularies that once took minutes. It checks the answers for the one that's named, and
// test/large.py limits the time.

import abbrev { Break, Expansion, Preference, Vocabulary, Word, compare }

fn word(name: Str, children: [Word] = []) -> Word { Word { name, children } }

// Returns a text for each number, with that many digits in place of its #.
fn numbered(text: Str, count: Size, digits: Int) -> List<Text> {
  List.filled_by(count, number => text.replace("#", number.zero_pad(digits)))
}

fn words(names: [Text], children: [Word] = []) -> List<Word> {
  names.map(name => word(name, children))
}

fn ambiguity(typed: Str, example: Str, candidates: [Text]) -> Break {
  was = candidates[0]
  Break {
    typed,
    example,
    was,
    now: Expansion.ambiguous(candidates),
    preference: Preference { typed, means: was },
  }
}

fn packages() -> Bool {
  (names, fields) = (numbered("p#-lib", 60_000, 5), numbered("field#-info", 1_000, 3))
  install = word("install", words(names))
  earlier = Vocabulary([install, word("inspect", [word("<name>", words(fields))])])
  later = Vocabulary([
    install,
    word("inspect", [word("<name>", words(fields) + [word("field000-index")])]),
  ])

  both: List<Text> = ["inspect <name> field000-info", "inspect <name> field000-index"]
  compare(earlier, earlier).is_empty()
    and compare(earlier, later) == [
      ambiguity("i[ns] <not:{names.join("|")}> field000[-in]", "i 1 field000", both),
      ambiguity("insp[ect] <any> field000[-in]", "insp 1 field000", both),
    ]
}

fn devices() -> Bool {
  options = words(numbered("#-option", 250, 3), [word("<value>", [word("<scope>")])])
  counters = words(numbered("#-counter", 250, 3), [word("<count>")])
  set = word("set", options)
  show = word("show", [word("<device>", counters)])
  send = word("send", [word("<host>", [word("<port>", words(numbered("#-event", 250, 3)))])])
  earlier = Vocabulary([set, show, send])
  preferred = Vocabulary([set, show, send], preferring(["s *"], "show"))

  compare(earlier, earlier).is_empty()
    and compare(preferred, preferred).is_empty()
    and compare(earlier, Vocabulary([word("stop"), send, show, set])).is_empty()
}

fn preferring(patterns: [Text], means: Str) -> List<Preference> {
  patterns.map(typed => Preference { typed, means })
}

fn hosts() -> Bool {
  options = words(numbered("opt#-name", 3_000, 4))
  show = word("show", [word("<host>")])
  set = word("set", [Word { name: "<host>", stands_alone: true, children: options }])
  saved = preferring(numbered("s host#", 10_000, 4), "show <host>")
  earlier = Vocabulary([show, set], saved)
  starred = preferring(numbered("s host# *", 10_000, 4), "show <host>")
  var shorter = set
  _ = shorter.children[0].children.pop()

  compare(earlier, earlier).is_empty()
    and compare(earlier, Vocabulary([show, set], saved[1..]))
      == [ambiguity("s host0000", "s host0000", ["show <host>", "set <host>"])]
    and compare(earlier, Vocabulary([show, shorter], saved)).map(found => found.typed)
      == ["s[et] <any> opt2999[-name]"]
    and compare(Vocabulary([show, set], starred), Vocabulary([show, shorter], starred)).size == 1
    and earlier.shorten("set <host> opt2999-name") == "s <host> opt2999"
}

fn copies() -> Bool {
  slots = [word("<from>", [word("<to>")])]
  commands = [word("copy", slots), word("compare", slots)]
  both: List<Text> = ["copy <from> <to>", "compare <from> <to>"]
  patterns = numbered("#", 2_000, 4).flat_map(n => ["c src{n} <any>", "c <any> dst{n}"])
  saved = preferring(patterns, both[0])
  earlier = Vocabulary(commands, saved)
  targets = numbered("dst#", 2_000, 4).join("|")

  earlier.shorten(both[0]) == "cop <from> <to>"
    and earlier.shorten(both[1]) == "com <from> <to>"
    and compare(earlier, earlier).is_empty()
    and compare(earlier, Vocabulary(commands, saved[1..]))
      == [ambiguity("c src0000 <not:{targets}>", "c src0000 1", both)]
}

fn main() -> u8 {
  [name] = Env.args() else panic("name one vocabulary")
  is_right = match name.utf8_lossy() {
    "packages" => packages()
    "devices" => devices()
    "hosts" => hosts()
    "copies" => copies()
    else => panic("there's no such vocabulary")
  }

  if is_right { 0 } else { 1 }
}
