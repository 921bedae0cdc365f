// What `expand` says of a phrase with no values.

import abbrev { Invocation, Preference, Vocabulary, Word }
import ./helpers { marked, words_of }

fn router() -> Vocabulary {
  Vocabulary(words_of([
    "show interfaces",
    "show interfaces brief",
    "show ip route",
    "show ipv6 route",
    "show ipv6 neighbors",
    "set terminal",
    "save",
  ]))
}

test "each word can be shortened" {
  expect router().expand("sh int") == :command("show interfaces")
  expect router().expand(" sh\tint  b\n") == :command("show interfaces brief")
  expect router().expand("SH INT") == :command("show interfaces")
}

test "later words settle earlier doubts" {
  expect router().expand("s t") == :command("set terminal")
  expect router().expand("s i n") == :command("show ipv6 neighbors")
}

test "a doubt that remains lists the candidates" {
  expect router().expand("s i r") == :ambiguous(["show ip route", "show ipv6 route"])

  // Someone who pressed Enter too soon shouldn't find that they've saved.
  expect router().expand("s") == :ambiguous(["show", "set", "save"])
}

test "a fully spelled word beats a longer one, whatever follows" {
  expect router().expand("sh ip r") == :command("show ip route")
  expect router().expand("sh ip neighbors") == :unknown(2)

  cousins = Vocabulary(words_of(["show ip", "set ipv6", "set ipv6 route"]))
  expect cousins.expand("s ip") == :command("show ip")
  expect cousins.expand("s ip route") == :unknown(2)
  expect cousins.expand("se ip route") == :command("set ipv6 route")
}

test "the start of a command lists what may follow" {
  expect router().expand("sh ipv") == :incomplete(["show ipv6 route", "show ipv6 neighbors"])
  expect router().expand("") == :incomplete(["show", "set", "save"])
  expect Vocabulary([]).expand(" ") == :incomplete([])
}

test "the first word that matches nothing is pointed out" {
  expect router().expand("shows int") == :unknown(0)
  expect router().expand("sh x route") == :unknown(1)
  expect router().expand("save it now") == :unknown(1)
  expect "{router().expand("sh x")}" == "unknown at word 2"
}

test "an alias is shortened like a name, and expands to the name" {
  vocabulary = Vocabulary([
    Word { name: "show", aliases: ["display", "shew"], children: [Word { name: "users" }] },
    Word { name: "list", aliases: ["ls"] },
    Word { name: "lsof" },
  ])

  expect vocabulary.expand(each("display users", "d u", "sh u")) == :command("show users")
  expect vocabulary.expand("ls") == :command("list")
  expect vocabulary.expand("l") == :ambiguous(["list", "lsof"])
}

test "a minimum length leaves the shorter forms to other words" {
  vocabulary =
    Vocabulary([Word { name: "delete", aliases: ["rm"], min_length: 3 }, Word { name: "dir" }])

  expect vocabulary.expand("d") == :command("dir")
  expect vocabulary.expand("de") == :too_short(0, ["delete"])
  expect vocabulary.expand(each("del", "rm")) == :command("delete")
}

test "a minimum length counts characters" {
  vocabulary = Vocabulary([Word { name: "éteindre", min_length: 2 }])
  expect vocabulary.expand("é") == :too_short(0, ["éteindre"])
  expect vocabulary.expand("ét") == :command("éteindre")
}

test "a number abbreviates a longer one, unless that has a minimum length" {
  var words = words_of(["vlan 100", "vlan 2000"])
  expect Vocabulary(words).expand("vlan 10") == :command("vlan 100")
  words[0].children[0].min_length = 3
  expect Vocabulary(words).expand("vlan 10") == :too_short(1, ["vlan 100"])
}

test "a letter with an accent isn't matched by the plain letter and a combining accent" {
  vocabulary = Vocabulary(words_of(["\u{e9}tat"]))
  expect vocabulary.expand("\u{e9}t") == :command("\u{e9}tat")
  expect vocabulary.expand(each("e\u{301}t", "e")) == :unknown(0)
}

test "a dangerous word has to be spelled out, even if later words leave no doubt" {
  vocabulary = Vocabulary([
    Word {
      name: "erase",
      aliases: ["wipe"],
      is_dangerous: true,
      children: [Word { name: "disk" }],
    },
    Word { name: "exit" },
  ])

  expect vocabulary.expand(each("eras disk", "wip disk")) == :too_short(0, ["erase"])
  expect vocabulary.expand(each("erase d", "wipe d")) == :command("erase disk")
  expect vocabulary.expand("e") == :ambiguous(["erase", "exit"])
  expect vocabulary.expand("e disk") == :too_short(0, ["erase"])
}

test "the start of a dangerous word doesn't run its neighbor" {
  vocabulary = Vocabulary(marked(["reload", "release"]))
  expect vocabulary.expand(each("r", "rel")) == :ambiguous(["reload", "release"])
  expect vocabulary.expand("relo") == :too_short(0, ["reload"])
  expect vocabulary.expand("rele") == :command("release")
  expect vocabulary.expand("reload") == :command("reload")
  expect vocabulary.shorten("release") == "rele"
}

test "a dangerous word's minimum length leaves the shortest starts to its neighbor" {
  vocabulary = Vocabulary([
    Word { name: "reload", is_dangerous: true, min_length: 3 },
    Word { name: "release" },
  ])

  expect vocabulary.expand(each("r", "re")) == :command("release")
  expect vocabulary.expand("rel") == :ambiguous(["reload", "release"])
}

test "later words settle the doubt, but never reach the dangerous word" {
  vocabulary = Vocabulary(marked(["reload in", "release interface", "release lease"]))
  expect vocabulary.expand("rel l") == :command("release lease")
  expect vocabulary.expand("rel int") == :command("release interface")
  expect vocabulary.expand("rel i") == :ambiguous(["reload in", "release interface"])
  expect vocabulary.expand(each("rel in", "rel in x", "relo x")) == :too_short(0, ["reload"])
  expect vocabulary.expand("rel x") == :unknown(1)
}

test "a word that can't reach anything lists all that it starts, whatever follows or is preferred" {
  vocabulary = Vocabulary([
    Word { name: "reload", is_dangerous: true, children: words_of(["in"]) },
    Word { name: "reboot", is_dangerous: true, min_length: 4 },
    Word { name: "release", min_length: 4 },
  ])

  expect vocabulary.expand(each("re", "re in")) == :too_short(0, ["reload", "reboot", "release"])

  words = marked(["system reload", "show reload"])
  expect Vocabulary(words, [Preference { typed: "s *", means: "show" }]).expand("s rel")
    == :too_short(1, ["system reload", "show reload"])
}

test "a phrase is too short at the first dangerous word among the readings that are left" {
  words = marked(
    ["reload in", "reload idle", "reboot now", "release install", "release lease"],
    ["reload", "reboot", "install"],
  )

  expect Vocabulary(words).expand(each("re i", "re i x")) == :too_short(0, ["reload"])
  expect Vocabulary(words, [Preference { typed: "re *", means: "release" }])
      .expand(each("re i", "re i x"))
    == :too_short(1, ["release install"])
}

test "a reserved word keeps its abbreviations, and never runs" {
  vocabulary = Vocabulary([
    Word { name: "release" },
    Word { name: "reload", is_reserved: true, children: [Word { name: "now" }] },
  ])

  expect vocabulary.expand("rel") == :ambiguous(["release", "reload"])
  expect vocabulary.expand("relo") == :reserved("reload")
  expect vocabulary.expand("r n") == :reserved("reload now")
  expect vocabulary.expand("") == :incomplete(["release"])
  expect vocabulary.commands() == ["release"]
  expect "{vocabulary.expand("relo")}" == "reserved (reload)"
  expect "{vocabulary.expand("")}" == "incomplete (release)"
}

test "a word that has only reserved children has no choices, and only runs if it stands alone" {
  debug = Word { name: "debug", children: [Word { name: "trace", is_reserved: true }] }
  vocabulary = Vocabulary([debug])
  expect vocabulary.expand("d") == :incomplete([])
  expect vocabulary.expand("d t") == :reserved("debug trace")
  expect vocabulary.commands().is_empty()

  alone = Vocabulary([Word { ..debug, stands_alone: true }])
  expect alone.expand("d") == :command("debug")
  expect alone.expand("d t") == :reserved("debug trace")
}

test "a phrase in capitals gets the answer that it gets in small letters" {
  vocabulary = Vocabulary(words_of(["show interfaces", "show ip route", "set terminal"]))
  expect vocabulary.expand(each("SH INT", "Sh Int", "sHOW INTERFACES"))
    == :command("show interfaces")
  expect vocabulary.expand("S T") == :command("set terminal")
  expect vocabulary.expand("SH I") == :ambiguous(["show interfaces", "show ip"])
  expect vocabulary.expand("SH IP") == :incomplete(["show ip route"])
  expect vocabulary.expand("SH X") == :unknown(1)
}

test "a name with capitals is reached in either case, and answers write it as it was given" {
  command: Text = "show GigabitEthernet"
  vocabulary = Vocabulary(words_of([command, "show gateway"]))
  phrase = each("sh gig", "SH GIG", "show gigabitethernet")
  expect vocabulary.expand(phrase) == :command(command)
  expect vocabulary.invocation(phrase) == Invocation { command, values: [], line: command }
  expect vocabulary.expand(each("sh g", "sh G")) == :ambiguous([command, "show gateway"])
  expect vocabulary.expand("SH") == :incomplete([command, "show gateway"])
  expect vocabulary.commands() == [command, "show gateway"]
}

test "aliases and minimum lengths work in capitals" {
  vocabulary = Vocabulary([
    Word { name: "show", aliases: [each("display", "Display")], children: words_of(["users"]) },
    Word { name: "configure", min_length: 4 },
  ])

  expect vocabulary.expand("DISP U") == :command("show users")
  expect vocabulary.expand("CONF") == :command("configure")
  expect vocabulary.expand("CON") == :too_short(0, ["configure"])
}

test "a dangerous word can be spelled out in capitals, but not abbreviated" {
  vocabulary = Vocabulary(marked(["reload"]))
  expect vocabulary.expand(each("RELOAD", "Reload")) == :command("reload")
  expect vocabulary.expand("REL") == :too_short(0, ["reload"])

  // Its neighbor doesn't win by having the case that was typed.
  expect Vocabulary(marked(["reload", "RELEASE"])).expand("REL")
    == :ambiguous(["reload", "RELEASE"])
}

test "a full spelling in another case beats a longer word in the same case" {
  expect Vocabulary(words_of(["ip", "IPv6"])).expand("IP") == :command("ip")
}

test "only the letters A to Z have their case ignored" {
  vocabulary = Vocabulary(words_of(["état", "az", "k", "`", "\{"]))
  expect vocabulary.expand("éT") == :command("état")
  expect vocabulary.expand("AZ") == :command("az")

  // The last is the Kelvin sign, whose small letter is k.
  expect vocabulary.expand(each("ÉT", "@", "[", "\u{212a}")) == :unknown(0)
  expect Vocabulary(words_of(["état", "État"])).expand("ÉT") == :command("État")
}
