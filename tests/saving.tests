import abbrev { Preference, Vocabulary, Word }
import json

test "words and preferences can be kept as JSON" {
  words = json.decode_strict<List<Word>>(
    `[{"name":"show","aliases":["display"]},{"name":"set"},{"name":"reload","is_dangerous":true}]`
  )

  preferences = json.decode_strict<List<Preference>>(`[{"typed":"s","means":"show"}]`)
  vocabulary = Vocabulary(words, preferences)
  expect vocabulary.expand(each("s", "d")) == :command("show")
  expect vocabulary.expand("rel") == :too_short(0, ["reload"])
  expect json.decode_strict<List<Word>>(json.encode_deep(words)) == words
}

test "a misspelled mark, or a minimum length of zero, is refused" {
  text = each(`{"name":"reload","dangerous":true}`, `{"name":"reload","min_length":0}`)
  expect json.decode_strict<Word>(text) fails json.Error { .. }
}

test "a slot is kept as any other word is" {
  words = json.decode_strict<List<Word>>(`[{"name":"ping","children":[{"name":"<host>"}]}]`)
  expect Vocabulary(words).expand("p 10.0.0.1") == :command("ping <host>")
  expect json.decode_strict<List<Word>>(json.encode_deep(words)) == words
}
