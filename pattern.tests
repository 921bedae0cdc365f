fn sets(words: [Forms]) -> List<WordSet> { words.map(forms => WordSet { forms }) }

test "brackets, bars and a star are read" {
  expect parse("sh[ow]|d  int") == Pattern { words: sets([["sh", "sho", "show", "d"], ["int"]]) }
  expect parse("c[éz] *") == Pattern { words: sets([["c", "cé", "céz"]]), is_open: true }
}

test "a malformed pattern is refused" {
  expect parse(each("", "*", "a * b", "a*", "[a]", "a[", "a[]", "a]", "a[b]c", "a[b[c]]", "a|"))
    is none
}

test "values are written as any, as any but some, or percent-encoded" {
  (text, set) = each(
    ("<any>", WordSet { forms: [], is_negated: true }),
    ("<not:a[l]|b>>", WordSet { forms: ["a", "al", "b>"], is_negated: true }),
    ("%41|<is:%2A>|<is:%3Cany%3E>", WordSet { forms: ["%41", "*", "<any>"] }),
    ("<not:<is:a%7Cb%2A>>", WordSet { forms: ["a|b*"], is_negated: true }),
  )

  expect parse(text) == Pattern { words: [set] } and set.text() == text
}

test "malformed values are refused" {
  expect parse(each("<host>", "<any>|a", "<not:>", "<not:a", "<not:<any>>", "<is:a", "<is:%G>"))
    is none
  expect parse(each("<is:>", "<is:a%20b>", "<is:%0A>", "<is:%FF>")) is none
}

test "any value can be written and read back" (text: Text, is_negated: Bool) {
  for value in text.words() {
    pattern = Pattern { words: [WordSet { forms: [value], is_negated }] }
    expect parse("{pattern}") == pattern
  }
}

test "runs of forms are written with brackets" {
  pattern = Pattern { words: sets([["show", "d", "sh", "sho"], ["i", "int"]]), is_open: true }
  expect "{pattern}" == "d|sh[ow] i|int *"
}

test "any set of forms reads back as it was written" {
  all: Forms = ["a", "aa", "aaa", "aé", "aéa", "aéé", "é", "éa"]
  for chosen in 1..(1 << all.size) {
    var forms = Forms()
    for at, form in all {
      if ((chosen >> at) & 1) == 1 { forms.push(form) }
    }

    for is_negated in [false, true] {
      pattern = Pattern { words: [WordSet { forms, is_negated }] }
      expect parse("{pattern}") == pattern
    }
  }
}

test "whatever is read can be written and read again" (text: Text) {
  pattern = parse(text) else return
  expect parse("{pattern}")?.words.size == pattern.words.size
}
