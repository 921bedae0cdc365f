// What `compare` counts as the same command, through renames and merges.

import abbrev { Break, Vocabulary, Word, compare }
import ./helpers { report, words_of }

test "a renamed command is the same one if it keeps its old name as an alias" {
  expect report(words_of(["show"]), [Word { name: "display", aliases: ["show"] }]).is_empty()
}

test "a command that's merged into another loses every phrase, even its full spelling" {
  later = Vocabulary([Word { name: "purge", aliases: ["delete"] }])
  expect compare(Vocabulary(words_of(["delete", "purge"])), later) == [
    Break {
      typed: "d[elete]",
      example: "d",
      was: "delete",
      now: :command("purge"),
      preference: none,
    },
  ]

  expect compare(Vocabulary(words_of(["delete"])), later).is_empty()
}

test "commands that are merged under a new name all break" {
  later = Vocabulary([Word { name: "remove", aliases: ["delete", "purge"] }])
  breaks = compare(Vocabulary(words_of(["delete", "purge"])), later)
  expect breaks.map(found => "{found}")
    == ["d[elete]: was delete, now remove", "p[urge]: was purge, now remove"]
  expect breaks.all(found => found.now is :command(_) and found.preference is none)
}

test "merging two first words only breaks the commands that both of them had" {
  earlier = words_of(["display version", "display users", "show version"])
  show = Word { name: "show", aliases: ["display"], children: words_of(["version", "users"]) }
  expect report(earlier, [show])
    == [("d[isplay] v[ersion]: was display version, now show version", false)]
}

test "changing the case of a name breaks nothing, even through a merge" {
  expect report(words_of(["Show ip"]), words_of(["show IP"])).is_empty()
  expect report(words_of(["delete", "Purge"]), [Word { name: "purge", aliases: ["DELETE"] }])
    == [("d[elete]: was delete, now purge", false)]
}

test "renaming a slot breaks nothing" {
  expect report(words_of(["drop <table>"]), words_of(["drop <name>"])).is_empty()
}

test "a command keeps its names through a merge, even if its slot is renamed" {
  purge = Word {
    name: "purge",
    aliases: ["delete"],
    children: words_of([each("<file>", "<path>")]),
  }

  expect report(words_of(["delete <file>", "purge <file>"]), [purge])
    == [("d[elete] <any>: was delete <file>, now purge {purge.children[0].name}", false)]
}

test "a slot never leads to an ordinary word" {
  expect report(words_of(["drop <table>"]), words_of(["drop table"])) == [
    ("d[rop] <not:t[able]>: was drop <table>, now unknown at word 2", false),
    ("d[rop] t[able]: was drop <table>, now drop table", false),
  ]
}

test "slots that trade places break every phrase of their commands, and no other" {
  earlier = words_of(["copy <from> <to>", "copy <from> <to> force", "ping <host>"])
  later = words_of(["copy <to> <from>", "copy <to> <from> force", "ping <host>"])
  expect report(earlier, later) == [
    ("c[opy] <any> <any>: was copy <from> <to>, now copy <to> <from>", false),
    ("c[opy] <any> <any> f[orce]: was copy <from> <to> force, now copy <to> <from> force", false),
  ]
}

test "a slot that takes another's name, in any case, breaks its command" {
  now = each("copy <source> <FROM>", "copy <from> <from>", "copy <To> <target>")
  expect report(words_of(["copy <from> <to>"]), words_of([now]))
    == [("c[opy] <any> <any>: was copy <from> <to>, now {now}", false)]
}

test "a slot may keep a name that it shared, or take one from outside its command" {
  (was, now): (List<Str>, List<Str>) = each(
    (["copy <from> <to>"], ["copy <source> <target>"]),
    (["copy <from> <to>"], ["copy <FROM> <target>"]),
    (["copy <file> <file>"], ["copy <file> <target>"]),
    (["ping <host>", "drop <table>"], ["ping <table>", "drop <host>"]),
  )

  expect report(words_of(was), words_of(now)).is_empty()
}

test "a slot that takes the name of one below it only breaks the commands that have both" {
  expect report(words_of(["cut <a>", "cut <a> <b>"]), words_of(["cut <b>", "cut <b> <c>"]))
    == [("c[ut] <any> <any>: was cut <a> <b>, now cut <b> <c>", false)]
}

test "a command whose slots trade places still counts in a merge" {
  move = Word { name: "move", aliases: ["rename"], children: words_of(["<to> <from>"]) }
  expect report(words_of(["move <from> <to>", "rename <old> <new>"]), [move]) == [
    ("m[ove] <any> <any>: was move <from> <to>, now move <to> <from>", false),
    ("r[ename] <any> <any>: was rename <old> <new>, now move <to> <from>", false),
  ]
}

test "however three slots are renamed, a break is reported just if a name gets another's value" {
  names: List<Str> = ["<a>", "<A>", "<b>", "<c>"]
  was = Vocabulary(words_of(["go {each("<a>", "<B>")} {each(names)} to {each(names)}"]))
  now = Vocabulary(words_of(["go {each(names)} {each(names)} to {each(names)}"]))
  (before, after) = (named_values(was, "g 1 2 t 3"), named_values(now, "g 1 2 t 3"))
  is_swapped = after.any(value => not before.has(value) and before.any(had => had.0 == value.0))
  expect compare(was, now).map(found => (found.typed, found.preference))
    == if is_swapped { [("g[o] <any> <any> t[o] <any>", none)] } else { [] }
}

fn named_values(vocabulary: Vocabulary, phrase: Str) -> List<(Text, Text)> {
  found = vocabulary.invocation(phrase) else panic("{phrase} runs nothing")
  found.values.map(value => (value.slot.lower_ascii(), value.text))
}
