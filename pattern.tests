test "brackets, bars and a star are read" {
  expect parse("sh[ow]|d  int") == Pattern { words: [["sh", "sho", "show", "d"], ["int"]] }
  expect parse("c[éz] *") == Pattern { words: [["c", "cé", "céz"]], is_open: true }
}

test "a malformed pattern is refused" {
  expect parse(each("", "*", "a * b", "a*", "[a]", "a[", "a[]", "a]", "a[b]c", "a[b[c]]", "a|"))
    is none
}

test "runs of forms are written with brackets" {
  pattern = Pattern { words: [["show", "d", "sh", "sho"], ["i", "int"]], is_open: true }
  expect "{pattern}" == "d|sh[ow] i|int *"
}

test "any set of forms reads back as it was written" {
  all: Forms = ["a", "aa", "aaa", "aé", "aéa", "aéé", "é", "éa"]
  for chosen in 1..(1 << all.size) {
    var forms = Forms()
    for at, form in all {
      if ((chosen >> at) & 1) == 1 { forms.push(form) }
    }

    pattern = Pattern { words: [forms] }
    expect parse("{pattern}") == pattern
  }
}

test "whatever is read can be written and read again" (text: Text) {
  pattern = parse(text) else return
  expect parse("{pattern}")?.words.size == pattern.words.size
}
