// Words that are typed, or named, in capitals.

import abbrev {
  Break, InvalidPreference, InvalidWord, Invocation, Preference, Value, Vocabulary, Word, compare,
}
import random
import ../helpers { marked, mended, report, words_of }
import ./worlds { random_world, with_capitals }

test "a phrase in capitals gets the answer that it gets in small letters" {
  vocabulary = Vocabulary(words_of(["show interfaces", "show ip route", "set terminal"]))
  expect vocabulary.expand(each("SH INT", "Sh Int", "sHOW INTERFACES"))
    == :command("show interfaces")
  expect vocabulary.expand("S T") == :command("set terminal")
  expect vocabulary.expand("SH I") == :ambiguous(["show interfaces", "show ip"])
  expect vocabulary.expand("SH IP") == :incomplete(["show ip route"])
  expect vocabulary.expand("SH X") == :unknown(1)
}

test "a name with capitals is reached in either case, and answers write it as it was given" {
  command: Text = "show GigabitEthernet"
  vocabulary = Vocabulary(words_of([command, "show gateway"]))
  phrase = each("sh gig", "SH GIG", "show gigabitethernet")
  expect vocabulary.expand(phrase) == :command(command)
  expect vocabulary.invocation(phrase) == Invocation { command, values: [], line: command }
  expect vocabulary.expand(each("sh g", "sh G")) == :ambiguous([command, "show gateway"])
  expect vocabulary.expand("SH") == :incomplete([command, "show gateway"])
  expect vocabulary.commands() == [command, "show gateway"]
}

test "aliases and minimum lengths work in capitals" {
  vocabulary = Vocabulary([
    Word { name: "show", aliases: [each("display", "Display")], children: words_of(["users"]) },
    Word { name: "configure", min_length: 4 },
  ])

  expect vocabulary.expand("DISP U") == :command("show users")
  expect vocabulary.expand("CONF") == :command("configure")
  expect vocabulary.expand("CON") == :too_short(0, ["configure"])
}

test "a dangerous word can be spelled out in capitals, but not abbreviated" {
  vocabulary = Vocabulary(marked(["reload"]))
  expect vocabulary.expand(each("RELOAD", "Reload")) == :command("reload")
  expect vocabulary.expand("REL") == :too_short(0, ["reload"])

  // Its neighbor doesn't win by having the case that was typed.
  expect Vocabulary(marked(["reload", "RELEASE"])).expand("REL")
    == :ambiguous(["reload", "RELEASE"])
}

test "a full spelling in another case beats a longer word in the same case" {
  expect Vocabulary(words_of(["ip", "IPv6"])).expand("IP") == :command("ip")
}

test "only the letters A to Z have their case ignored" {
  vocabulary = Vocabulary(words_of(["état", "az", "k", "`", "\{"]))
  expect vocabulary.expand("éT") == :command("état")
  expect vocabulary.expand("AZ") == :command("az")

  // The last is the Kelvin sign, whose small letter is k.
  expect vocabulary.expand(each("ÉT", "@", "[", "\u{212a}")) == :unknown(0)
  expect Vocabulary(words_of(["état", "État"])).expand("ÉT") == :command("État")
}

test "a value keeps its case, and a slot doesn't take the word beside it in any case" {
  vocabulary = Vocabulary(marked(["Drop <Table>", "Drop all"], ["all"]))
  expect vocabulary.invocation("dR MyTable") == Invocation {
    command: "Drop <Table>",
    values: [Value { slot: "<Table>", text: "MyTable" }],
    line: "Drop MyTable",
  }

  expect vocabulary.expand("DROP ALL") == :command("Drop all")
  expect vocabulary.expand("DROP AL") == :too_short(1, ["Drop all"])
}

test "two words in one place can't differ only in case, but one word's spellings can" {
  other = each(Word { name: "-V" }, Word { name: "version", aliases: ["-V"] })
  expect Vocabulary([Word { name: "-v" }, other]) fails InvalidWord {
    phrase: other.name,
    problem: :spelling_in_use("-V"),
  }

  erase = Word { name: "erase", aliases: ["ERASE"], is_dangerous: true }
  expect Vocabulary([erase]).expand("Erase") == :command("erase")
}

test "no spelling of a dangerous word can abbreviate another in a different case" {
  expect Vocabulary([
    Word { name: "rmdir", aliases: ["RM"], is_dangerous: true },
  ]) fails InvalidWord { phrase: "rmdir", problem: :abbreviates_dangerous("RM") }
}

test "a command is shortened in any case, and keeps each slot's name as it was given" {
  vocabulary = Vocabulary(words_of(["show GigabitEthernet <Port>", "show gateway <name>"]))
  expect vocabulary.shorten(each("show GigabitEthernet <Port>", "SHOW gigabitethernet <PORT>"))
    == "s gi <Port>"
}

test "a preference covers a phrase in any case, whichever its pattern is in" {
  preference = Preference {
    typed: each("sh int", "SH INT", "S[How] iN[T]", "sh <is:%49nt>"),
    means: each("show interfaces", "SHOW Interfaces"),
  }

  vocabulary = Vocabulary(words_of(["show interfaces", "show internals"]), [preference])
  expect vocabulary.expand(each("SH INT", "sh Int", "sh int")) == :command("show interfaces")
  expect vocabulary.expand("SH INTE") == :ambiguous(["show interfaces", "show internals"])
}

test "a preference covers a value in any case, and the value comes back as it was typed" {
  preference = Preference { typed: "p Gw|é", means: "ping <host>" }
  vocabulary = Vocabulary(words_of(["ping <host>", "print <file>"]), [preference])
  value = each("gw", "Gw", "GW", "é")
  expect vocabulary.invocation("P {value}")?.line == "ping {value}"
  expect vocabulary.expand("p É") == :ambiguous(["ping <host>", "print <file>"])
}

test "Caps Lock doesn't turn a word into a value that a preference covers" {
  preference = Preference {
    typed: each("p <not:r[eset]>", "P <not:R[ESET]>"),
    means: "ping <host>",
  }

  vocabulary = Vocabulary(words_of(["ping <host>", "port reset"]), [preference])
  expect vocabulary.expand(each("p r", "P R")) == :ambiguous(["ping <host>", "port reset"])
}

test "a preference in capitals can't abbreviate a dangerous word, and its refusal quotes it" {
  preference = Preference { typed: "REL", means: "reload" }
  expect Vocabulary(marked(["Reload"], ["Reload"]), [preference]) fails InvalidPreference {
    preference: _,
    problem: :cannot_stand_for("REL", "Reload"),
  }
}

test "a pattern's own words have to be in small letters, though the rest of it needn't be" {
  (words, means) = (words_of(["ping <host>", "print <file>"]), "ping <host>")
  typed = each("p <ANY>", "p <NOT:gw>", "p <IS:gw>")
  expect Vocabulary(words, [Preference { typed, means }]) fails InvalidPreference {
    preference: _,
    problem: :bad_pattern,
  }

  expect Vocabulary(words, [Preference { typed: "P <any>", means }]).expand("p x")
    == :command(means)
}

test "a new word breaks the abbreviations and values that it shares in any case" {
  expect report(words_of(["show gateway"]), words_of(["show gateway", "show GigabitEthernet"]))
    == [("s[how] g: was show gateway, now ambiguous (show gateway, show GigabitEthernet)", true)]
  expect report(words_of(["drop <table>"]), words_of(["drop <table>", "drop ALL"]))
    == [("d[rop] a[ll]: was drop <table>, now drop ALL", false)]
}

test "changing the case of a name breaks nothing, even through a merge" {
  expect report(words_of(["Show ip"]), words_of(["show IP"])).is_empty()
  expect report(words_of(["delete", "Purge"]), [Word { name: "purge", aliases: ["DELETE"] }])
    == [("d[elete]: was delete, now purge", false)]
}

// The other random tests check each short form and break of these worlds in small letters.
test "capitals in a vocabulary change only the case of its short forms" {
  set_time_limit(120s)
  var rng = random.new(each(0..200))
  world = random_world(edit rng, has_slots: each(false, true))
  (small, mixed) = (world.vocabulary(), world.with_capitals(edit rng).vocabulary())
  for command in mixed.commands() {
    short = mixed.shorten(command) else panic("{command} has no short form")
    expect small.shorten(command.lower_ascii()) == short.lower_ascii()
    expect mixed.expand(with_capitals(edit rng, short)) == :command(command)
  }
}

test "capitals in two vocabularies change only the case of their breaks, and the advice works" {
  set_time_limit(120s)
  var rng = random.new(each(0..300))
  first = random_world(edit rng, has_slots: each(false, true))
  second = first.revised(edit rng)
  (earlier, later) = (first.with_capitals(edit rng).vocabulary(), second.with_capitals(edit rng))
  breaks = compare(earlier, later.vocabulary())
  expect breaks.map(found => in_small_letters(found))
    == compare(first.vocabulary(), second.vocabulary()).map(found => in_small_letters(found))

  repaired = mended(later.words, breaks, later.preferences())
  for found in breaks {
    example = with_capitals(edit rng, found.example)
    expect earlier.expand(example) == :command(found.was)
    expect repaired.expand(example)
      == if found.preference is some(advice) { :command(advice.means) } else { found.now }
  }
}

fn in_small_letters(found: Break) -> Text {
  "{found}, as in {found.example}, mended by {found.preference?.means else "nothing"}".lower_ascii()
}
