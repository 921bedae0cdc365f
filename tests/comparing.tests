// Which phrases `compare` reports, and the preferences that it suggests for them.

import abbrev { Break, Preference, Vocabulary, Word, compare }
import ./helpers { marked, mended, report, run, words_of }

test "a new command breaks the abbreviations that it shares" {
  earlier = Vocabulary(words_of(["show interfaces", "show users"]))
  later = Vocabulary(words_of(["show interfaces", "show users", "show internals"]))
  expect compare(earlier, later) == [
    Break {
      typed: "s[how] i[nter]",
      example: "s i",
      was: "show interfaces",
      now: :ambiguous(["show interfaces", "show internals"]),
      preference: Preference { typed: "s[how] i[nter]", means: "show interfaces" },
    },
  ]
}

test "a new command breaks nothing if later words tell it apart" {
  expect report(words_of(["show users"]), words_of(["show users", "shut down"])).is_empty()
}

test "a phrase that now runs another command is reported" {
  expect report(words_of(["show ipv6"]), words_of(["show ipv6", "show ip"])) == [
    ("s[how] i: was show ipv6, now ambiguous (show ipv6, show ip)", true),
    ("s[how] ip: was show ipv6, now show ip", false),
  ]

  expect report(words_of(["reload"]), words_of(["release"])) == [
    ("r[el]: was reload, now release", false),
    ("relo[ad]: was reload, now unknown at word 1", false),
  ]

  expect report(words_of(["ip"]), words_of(["ipv6"])) == [("i[p]: was ip, now ipv6", false)]
}

test "a word that becomes dangerous loses its abbreviations" {
  expect report(words_of(["erase"]), [Word { name: "erase", is_dangerous: true }])
    == [("e[ras]: was erase, now too short at word 1 (erase)", false)]
}

test "a word that stops being dangerous or reserved breaks nothing" {
  plain = words_of(["reload"])
  expect report([Word { name: "reload", is_dangerous: true }], plain).is_empty()
  expect Vocabulary(plain).expand("r") == :command("reload")

  reserved = [Word { name: "wipe", is_reserved: true }, Word { name: "show" }]
  expect report(reserved, words_of(["wipe", "show"])).is_empty()
}

test "an empty later vocabulary breaks every command, and an empty earlier one has none to break" {
  words = words_of(["show users", "ping <host>"])
  breaks = compare(Vocabulary(words), Vocabulary([]))
  expect breaks.map(found => found.typed) == ["s[how] u[sers]", "p[ing] <any>"]
  expect breaks.all(found => found.now == :unknown(0) and found.preference is none)
  expect report([], words).is_empty()
}

test "phrases that break alike are one break, whatever order their forms were found in" {
  set = words_of(["set mode fast"])
  ip = Word { name: "ip", aliases: ["m"], children: [Word { name: "route" }] }
  earlier = set + [Word { name: "show", children: [ip] }]
  later = set + [Word { name: "show", children: [Word { ..ip, children: [] }] }]
  expect report(earlier, later)
    == [("s[how] i[p]|m r[oute]: was show ip route, now unknown at word 3", false)]
}

test "a change above a word breaks its phrases, though all that's under it is the same" {
  earlier = words_of(["write <file> now"])
  rival = words_of(["watch <file> later"])
  expect report(earlier + rival, [Word { ..earlier[0], is_dangerous: true }] + rival)
    == [("w[rit] <any> n[ow]: was write <file> now, now too short at word 1 (write)", false)]
}

test "preferences can pull one word in two directions" {
  earlier = Vocabulary(words_of(["show interfaces", "set terminal"]))
  words = words_of(["show interfaces", "show terminal", "set interval", "set terminal"])
  repaired = mended(words, compare(earlier, Vocabulary(words)))
  expect repaired.expand("s int") == :command("show interfaces")
  expect repaired.expand("s term") == :command("set terminal")
  expect compare(earlier, repaired).is_empty()
}

test "no preference is offered against a full spelling, or to abbreviate a dangerous word" {
  earlier = Vocabulary(words_of(["delay", "erase"]))
  later = Vocabulary(
    words_of(["delay"])
      + [Word { name: "del", is_dangerous: true }, Word { name: "erase", is_dangerous: true }]
  )

  breaks = compare(earlier, later)
  expect breaks.map(found => found.typed) == ["d[e]", "del", "e[ras]"]
  expect breaks.map(found => found.preference?.means) == [some("delay"), none, none]
}

test "a new dangerous word breaks its neighbor's abbreviations, and a preference preserves them" {
  words = marked(["release", "reload"])
  breaks = compare(Vocabulary(marked(["release"])), Vocabulary(words))
  expect breaks.map(found => "{found}") == ["r[el]: was release, now ambiguous (release, reload)"]

  repaired = mended(words, breaks)
  expect repaired.expand(each("r", "re", "rel")) == :command("release")
  expect repaired.expand("relo") == :too_short(0, ["reload"])
}

test "a word that becomes dangerous doesn't hand its doubtful starts to a neighbor" {
  earlier = Vocabulary(words_of(["release", "reboot"]))
  later = Vocabulary(marked(["release", "reboot"], ["reboot"]))
  breaks = compare(earlier, later)
  expect breaks.map(found => "{found}") == ["reb[oo]: was reboot, now too short at word 1 (reboot)"]
  expect breaks[0].preference is none
  expect earlier.expand("re") == :ambiguous(["release", "reboot"])
  expect later.expand("re") == :ambiguous(["release", "reboot"])
}

test "a full spelling under an abbreviated dangerous word beats a longer word elsewhere" {
  expect report(marked(["release interface"]), marked(["release interface", "reload in"])) == [
    ("r[el] i: was release interface, now ambiguous (release interface, reload in)", true),
    ("r[el] in: was release interface, now too short at word 1 (reload)", false),
  ]
}

test "no preference is suggested for a phrase that would abbreviate a dangerous word" {
  earlier = Vocabulary(words_of(["reload"]))
  breaks = compare(earlier, Vocabulary(marked(["reload", "release"])))
  expect breaks.map(found => "{found}") == [
    "r[el]: was reload, now ambiguous (reload, release)",
    "relo[a]: was reload, now too short at word 1 (reload)",
  ]

  expect breaks.all(found => found.preference is none)
}

test "a new word breaks the abbreviations and values that it shares in any case" {
  expect report(words_of(["show gateway"]), words_of(["show gateway", "show GigabitEthernet"]))
    == [("s[how] g: was show gateway, now ambiguous (show gateway, show GigabitEthernet)", true)]
  expect report(words_of(["drop <table>"]), words_of(["drop <table>", "drop ALL"]))
    == [("d[rop] a[ll]: was drop <table>, now drop ALL", false)]
}

test "a new word captures what was a value, and a removed word becomes one" {
  (without, with_all) = (words_of(["drop <table>"]), words_of(["drop <table>", "drop all"]))
  expect report(without, with_all) == [("d[rop] a[ll]: was drop <table>, now drop all", false)]
  expect report(with_all, without) == [("d[rop] a[ll]: was drop all, now drop <table>", false)]
}

test "a new word under another parent breaks the values that start it" {
  (earlier, later) = (words_of(["ping <host>"]), words_of(["ping <host>", "port reset"]))
  expect report(earlier, later) == [
    ("p r[ese]: was ping <host>, now ambiguous (ping <host>, port reset)", true),
    ("p reset: was ping <host>, now port reset", false),
  ]

  repaired = mended(later, compare(Vocabulary(earlier), Vocabulary(later)))
  expect repaired.expand(each("p r", "p re", "p res", "p rese")) == :command("ping <host>")
}

test "a new slot breaks endlessly many phrases, and a preference brings back just those" {
  earlier = words_of(["ping <host>", "port reset"])
  later = earlier + words_of(["print <file>"])
  breaks = compare(Vocabulary(earlier), Vocabulary(later))
  expect breaks == [
    Break {
      typed: "p <not:r[eset]>",
      example: "p 1",
      was: "ping <host>",
      now: :ambiguous(["ping <host>", "print <file>"]),
      preference: Preference { typed: "p <not:r[eset]>", means: "ping <host>" },
    },
  ]

  vocabulary = mended(later, breaks)
  expect vocabulary.expand(each("p 10.0.0.1", "p resets", "p a|b*")) == :command("ping <host>")
  expect vocabulary.expand("p r") == :ambiguous(["ping <host>", "port reset", "print <file>"])
  expect vocabulary.expand("p reset") == :command("port reset")
}

test "a value that only a preference names is reported, and is typed plainly in the example" {
  words = words_of(["ping <host>", "print <file>"])
  preference = Preference { typed: "p <is:a%7Cb%2A>", means: "ping <host>" }
  breaks = compare(Vocabulary(words, [preference]), Vocabulary(words))
  expect breaks.map(found => (found.example, found.preference)) == [("p a|b*", some(preference))]
}

test "an example has a value that no word captures" {
  sizes = "0123456789abcdefghijklmnopqrstuvwxyz".chars.map(first => "size {first}0")
  kept = words_of(sizes.map(size => size[..]))
  later = Vocabulary(kept)
  breaks = compare(Vocabulary(words_of(sizes.map(size => size[..]) + ["size <n>"])), later)
  expect breaks.map(found => found.example) == ["s 11"]
}

test "a long command's abbreviations aren't tried one by one" {
  start = "configuration ".repeat(40)
  expect report(words_of([start + "on"]), words_of([start + "on", start + "off"])).size == 1
}

test "a long command's values aren't compared one by one" {
  start = "go" + " <a> to".repeat(40)
  expect report(words_of([start + " on"]), words_of([start + " on", start + " off"])).size == 1
}

test "the ways to abbreviate a long run of dangerous words aren't tried one by one" {
  (start, plain) = ("erase ".repeat(40), "erase ".repeat(39) + "erased")
  earlier = Vocabulary(marked(["release " + plain], []))
  later =
    Vocabulary(marked(["release " + plain], []) + marked(["reload " + start], ["reload", "erase"]))
  expect compare(earlier, later).map(found => found.now)
    == [:ambiguous(["release " + plain, "reload " + start.trim()]), :too_short(0, ["reload"])]
  expect later.shorten("reload " + start) == "reload " + start.trim()
  expect later.shorten("release " + plain) == "rele" + " e".repeat(40)
}

test "a wide vocabulary is compared and mended" {
  var words = List<Word>()
  for number in 0..20_000 { words.push(Word { name: "w{number.zero_pad(5)}-old" }) }
  earlier = Vocabulary(words)
  for number in 0..20_000 by 10 { words.push(Word { name: "w{number.zero_pad(5)}-new" }) }

  breaks = compare(earlier, Vocabulary(words))
  expect breaks.size == 2_000 and breaks[1].typed == "w00010[-]"
  repaired = mended(words, breaks)
  expect compare(earlier, repaired).is_empty()
  expect repaired.shorten("w19990-old") == "w19990"
}

test "a wide list under one word is compared and mended" {
  var hosts = List<Word>()
  for number in 0..20_000 { hosts.push(Word { name: "w{number.zero_pad(5)}-old" }) }
  earlier = Vocabulary([Word { name: "connect", children: hosts }])
  for number in 0..20_000 { hosts.push(Word { name: "w{number.zero_pad(5)}-new" }) }

  words: List<Word> = [Word { name: "connect", children: hosts }]
  breaks = compare(earlier, Vocabulary(words))
  expect breaks.size == 20_000 and breaks[1].typed == "c[onnect] w00001[-]"
  repaired = mended(words, breaks)
  expect compare(earlier, repaired).is_empty()
}

test "a wide list is merged with another" {
  hosts = List.filled_by(10_000, number => Word { name: "w{number.zero_pad(5)}" })
  (connect, open) =
    (Word { name: "connect", children: hosts }, Word { name: "open", children: hosts })
  breaks = compare(Vocabulary([connect, open]), Vocabulary([Word { ..connect, aliases: ["open"] }]))
  expect breaks.size == 10_000
  expect "{breaks[1]}" == "o[pen] w00001: was open w00001, now connect w00001"
}

test "a slot beside a wide list under another word is compared, mended and shortened" {
  ports = List.filled_by(10_000, number => Word { name: "w{number.zero_pad(5)}-up" })
  earlier = words_of(["ping <host>"])
  later = earlier + [Word { name: "port", children: ports }]
  vocabulary = mended(later, compare(Vocabulary(earlier), Vocabulary(later)))
  expect run(vocabulary, "p w00042-u") == ["ping <host>", "w00042-u"]
  expect vocabulary.shorten("ping <host>") == "pi <host>"

  // Only the full spellings stay broken.
  left = compare(Vocabulary(earlier), vocabulary)
  expect left.size == 10_000 and left.all(found => found.now is :command(_))
}

test "a command of a thousand words is compared and shortened" {
  start = "go ".repeat(999)
  earlier = Vocabulary(words_of([start + "on"]))
  expect earlier.shorten(start + "on") == "g ".repeat(999) + "o"
  breaks = compare(earlier, Vocabulary(words_of([start + "on", start + "off"])))
  expect breaks.map(found => found.typed) == ["g[o] ".repeat(999) + "o"]
}
