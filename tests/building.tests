// Which words a vocabulary takes, and what it says about the rest.

import abbrev { InvalidWord, Vocabulary, Word }
import ./helpers { refusal, words_of }
import ./worlds { spellings }

test "only commands are listed" {
  expect Vocabulary(words_of(["a b c", "d", "a"])).commands() == ["a", "a b c", "d"]
}

test "a word that nobody could type, or no pattern could name, is refused" {
  name = each("", "two words", "tab\tbed", "a|b", "a[b]", "*")
  expect Vocabulary([Word { name }]) fails InvalidWord { phrase: _, problem: :bad_spelling(_) }
}

test "an alias is checked as a name is, wherever it stands in the list" {
  bad = each("", "two words", "line\nfeed", "form\u{c}feed", "a|b", "a[", "a]", "*")
  expect Vocabulary([Word { name: "list", aliases: ["ls", bad] }]) fails InvalidWord {
    phrase: "list",
    problem: :bad_spelling(bad),
  }
}

test "two words in one place can't have the same name" {
  show = Word { name: "show", children: [Word { name: "ip" }, Word { name: "ip" }] }
  expect Vocabulary([show]) fails InvalidWord { phrase: "show ip", problem: :spelling_in_use("ip") }
}

test "an alias can't be another word's spelling" {
  words = [Word { name: "list" }, Word { name: "dir", aliases: ["list"] }]
  expect Vocabulary(words) fails InvalidWord { phrase: "dir", problem: :spelling_in_use("list") }
}

test "two words in one place can't share any spelling" {
  list = Word { name: "list", aliases: ["ls", "l"] }
  shared = each("list", "ls", "l")
  other = each(Word { name: shared }, Word { name: "dir", aliases: ["d", shared] })
  expect Vocabulary([list, other]) fails InvalidWord {
    phrase: other.name,
    problem: :spelling_in_use(shared),
  }

  expect Vocabulary([Word { ..list, children: [other] }]).commands() == ["list {other.name}"]
}

test "two words in one place can't differ only in case, but one word's spellings can" {
  other = each(Word { name: "-V" }, Word { name: "version", aliases: ["-V"] })
  expect Vocabulary([Word { name: "-v" }, other]) fails InvalidWord {
    phrase: other.name,
    problem: :spelling_in_use("-V"),
  }

  erase = Word { name: "erase", aliases: ["ERASE"], is_dangerous: true }
  expect Vocabulary([erase]).expand("Erase") == :command("erase")
}

test "a word may repeat its own spellings" {
  vocabulary =
    Vocabulary([Word { name: "erase", aliases: ["erase", "rm", "rm"], is_dangerous: true }])
  expect vocabulary.expand(each("erase", "rm")) == :command("erase")
}

test "an alias can't be used to abbreviate a dangerous word" {
  words = [Word { name: "erase", aliases: ["er"], is_dangerous: true }]
  expect Vocabulary(words) fails InvalidWord {
    phrase: "erase",
    problem: :abbreviates_dangerous("er"),
  }
}

test "no spelling of a dangerous word can abbreviate another" {
  (name, aliases, short): (Text, List<Text>, Text) =
    each(("erase", ["wipe", "w"], "w"), ("erase", ["w", "wipe"], "w"), ("er", ["erase"], "er"))

  expect Vocabulary([Word { name, aliases, is_dangerous: true }]) fails InvalidWord {
    phrase: name,
    problem: :abbreviates_dangerous(short),
  }

  // A plain word may have such spellings, and the short one then works as any full spelling does.
  expect Vocabulary([Word { name, aliases, min_length: 4 }]).expand(short) == :command(name)
}

test "no spelling of a dangerous word can abbreviate another in a different case" {
  expect Vocabulary([
    Word { name: "rmdir", aliases: ["RM"], is_dangerous: true },
  ]) fails InvalidWord { phrase: "rmdir", problem: :abbreviates_dangerous("RM") }
}

test "a dangerous word is only refused if it could be abbreviated, and otherwise never is" {
  for name in spellings {
    for first in spellings {
      for second in spellings {
        own: List<Text> = [name, first, second]
        starts =
          spellings.filter(typed => own.any(long => long != typed and long.starts_with(typed)))
        word = Word { name, aliases: [first, second], is_dangerous: true }
        vocabulary = Vocabulary([word]) catch InvalidWord(invalid) {
          expect invalid.problem is :abbreviates_dangerous(short)
            and own.has(short)
            and starts.has(short)
          continue
        }

        for typed in starts { expect vocabulary.expand(typed) == :too_short(0, [name]) }
        for typed in own { expect vocabulary.expand(typed) == :command(name) }
      }
    }
  }
}

// Tries a word under "show", beside "ip".
fn refusal_of(word: Word) -> Text {
  refusal([Word { name: "show", children: [Word { name: "ip" }, word] }])
}

test "a refusal says which word it's about, and why" {
  expect refusal_of(Word { name: "a*" })
    == `can't add "show a*": "a*" is empty, or has a space, a control character or one of []|*`
  expect refusal_of(Word { name: "inet", aliases: ["ip"] })
    == `can't add "show inet": "ip" is already in use there`
  expect refusal_of(Word { name: "key", aliases: ["keys"], is_dangerous: true })
    == `can't add "show key": it's dangerous, and "key" abbreviates another of its spellings`
}

test "a spelling can't hide a space or an invisible character, and the refusal says which" {
  (word, spelling, code) = each(
    (Word { name: "\u{feff}reload", is_dangerous: true }, "\u{feff}reload", "U+FEFF"),
    (Word { name: "all\u{a0}" }, "all\u{a0}", "U+00A0"),
    (Word { name: "show", aliases: ["dis\u{200b}play"] }, "dis\u{200b}play", "U+200B"),
    (Word { name: "<\u{3000}>" }, "<\u{3000}>", "U+3000"),
  )

  expect refusal_of(word)
    == "can't add \"show {word.name}\": \"{spelling}\" has a space or an invisible character, {code}"
  expect refusal_of(Word { name: each("état", "a\u{200c}b") }) == "accepted"
}

// Unicode's White_Space, and then the three others that the rules name.
const unseen: Text = "\t\n\u{b}\u{c}\r \u{85}\u{a0}\u{1680}\u{2000}\u{2001}\u{2002}\u{2003}\u{2004}"
  + "\u{2005}\u{2006}\u{2007}\u{2008}\u{2009}\u{200a}\u{2028}\u{2029}\u{202f}\u{205f}\u{3000}"
  + "\u{feff}\u{200b}\u{2060}"

test "each unseen character is refused by its code point, wherever it stands" {
  char = each(unseen.char_list())
  text = each("{char}ab", "a{char}b", "ab{char}")
  word = each(Word { name: text }, Word { name: "x", aliases: [text] }, Word { name: "<{text}>" })
  expect refusal_of(word).ends_with("U+{Int(char).hex(4).upper_ascii()}")
}

test "every other character is accepted, but for controls and a pattern's symbols" {
  set_time_limit(120s)
  for code in 0..=0x10ffff {
    char = Char.of(u32(code)) else continue
    is_refused = code < 0x20 or 0x7f <= code <= 0x9f or "[]|*{unseen}".contains("{char}")
    expect (code, refusal_of(Word { name: "a{char}" }) == "accepted") == (code, not is_refused)
  }
}

test "a slot can't come first, have a slot beside it, or be marked as a spelling is" {
  expect Vocabulary([Word { name: "<host>" }]) fails InvalidWord {
    phrase: "<host>",
    problem: :slot_comes_first,
  }

  expect refusal_of(Word { name: "host", children: words_of(["<host>", "<address>"]) })
    == `can't add "show host <address>": there's already a slot there`
  expect refusal_of(Word { name: "<file>", is_dangerous: true })
    == `can't add "show <file>": a slot can't be dangerous`
  expect refusal_of(Word { name: "<file>", aliases: [each("f", "<f>", "<file>")] })
    == `can't add "show <file>": a slot can't have an alias`
  expect refusal_of(Word { name: "<file>", min_length: 2 })
    == `can't add "show <file>": a slot can't have a minimum length above 1`
}

test "only a slot's name may start with an angle bracket" {
  name = each("<=", "<", "<>", "<a>b")
  expect refusal_of(Word { name })
    == "can't add \"show {name}\": \"{name}\" starts with <, as only the name of a slot such as "
      + "<host> may"
  expect Vocabulary([Word { name: "less", aliases: ["lt", "<lt>"] }]) fails InvalidWord {
    phrase: "less",
    problem: :starts_like_slot("<lt>"),
  }

  expect refusal_of(Word { name: each(">=", "a<b>", "<é>") }) == "accepted"
  expect refusal_of(Word { name: each("<a b>", "<a|b>") }).contains("has a space")
}
