import abbrev { Preference, Vocabulary, Word }
import random
import ../helpers { words_of }
import ./worlds { all_phrases, random_world }

test "a short form leans on later words and on preferences" {
  words = words_of(["show interfaces", "show ip", "set interval", "set terminal"])
  expect Vocabulary(words).shorten("set terminal") == "s t"
  expect Vocabulary(words).shorten("show interfaces") == "sh in"

  preferring = Vocabulary(words, [Preference { typed: "s i", means: "show interfaces" }])
  expect preferring.shorten("show interfaces") == "s i"
}

test "a longer first word can make a shorter phrase" {
  vocabulary = Vocabulary(words_of(["show interfaces", "set interference"]))
  expect vocabulary.shorten("show interfaces") == "sh i"
}

test "a short form respects aliases, minimum lengths and dangerous words" {
  vocabulary = Vocabulary([
    Word { name: "delete", aliases: ["rm"], min_length: 4 },
    Word { name: "write", children: [Word { name: "erase", is_dangerous: true }] },
    Word { name: "quit", min_length: 2 },
  ])

  expect vocabulary.shorten(each("delete", "rm")) == "rm"
  expect vocabulary.shorten("write erase") == "w erase"
  expect vocabulary.shorten("quit") == "qu"
}

test "only a command in full has a short form" {
  vocabulary = Vocabulary(words_of(["show ip"]) + [Word { name: "undo", is_reserved: true }])
  expect vocabulary.shorten(each("", "show", "sh ip", "show ip route", "undo")) is none
}

test "every command has a short form that expands back, and no shorter phrase does" {
  set_time_limit(120s)
  var rng = random.new(each(0..200))
  vocabulary = random_world(edit rng, has_slots: false).vocabulary()
  var fewest = Map<Text, Int>()
  for words in all_phrases(has_slots: false) {
    phrase = words.join(" ")
    :command(command) = vocabulary.expand(phrase) else continue
    edit count = fewest.get_or_insert(command, phrase.char_count())
    count = min(count, phrase.char_count())
  }

  for command in vocabulary.commands() {
    short = vocabulary.shorten(command) else panic("{command} has no short form")
    expect vocabulary.expand(command) == :command(command)
    expect vocabulary.expand(short) == :command(command)
    expect fewest.get(command) == short.char_count()
  }
}
