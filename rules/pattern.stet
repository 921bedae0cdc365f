// What a pattern's text means, for the claims to use.

part of pattern

// Whether this text is one word of a phrase, and has none of a pattern's symbols.
pub spec fn is_form(text: [u8]) -> Bool {
  is_plain(text) and every byte in text { byte > ' ' }
}

// Whether this text could be typed as one word.
pub spec fn is_word(text: [u8]) -> Bool {
  text.size > 0 and every byte in text { byte is not ' ' | '\t' | '\n' | '\r' | 0x0c }
}

// Whether this text has none of the letters A to Z.
pub spec fn is_small(text: [u8]) -> Bool {
  every byte in text { byte is not 'A'..='Z' }
}

// A text's words with A to Z in small letters, which is how every phrase and name is matched.
pub spec fn small_words(text: [u8]) -> [List<u8>] { text.lower_ascii().word_list() }

pub spec fn are_small(forms: [Text]) -> Bool {
  every form in forms { is_small(form) }
}

spec fn is_plain(text: [u8]) -> Bool {
  text.size > 0 and every byte in text { byte is not '[' | ']' | '|' | '*' }
}

pub spec fn has_star(text: [u8]) -> Bool {
  parts = text.word_list()
  parts.size > 0 and parts[parts.size - 1] == "*"
}

// A pattern's words, without its star.
pub spec fn parts_of(text: [u8]) -> [List<u8>] {
  parts = text.word_list()
  if has_star(text) { parts[..parts.size - 1] } else { parts }
}

pub spec fn is_pattern(text: [u8]) -> Bool {
  parts_of(text).size > 0 and every part in parts_of(text) { is_part(part) }
}

spec fn is_part(part: [u8]) -> Bool { part == "<any>" or is_list(list_in(part)) }

// Whether a word of a pattern is like "<not:a|b>".
spec fn is_exception(part: [u8]) -> Bool { part.starts_with("<not:") and part.ends_with(">") }

spec fn list_in(part: [u8]) -> [u8] {
  if is_exception(part) and part.size > 5 { part[5..part.size - 1] } else { part }
}

spec fn is_list(list: [u8]) -> Bool {
  every item in list.parts('|') { is_item(item) }
}

spec fn is_item(item: [u8]) -> Bool {
  if item.starts_with("<") { is_escape(item) } else { is_span(item) }
}

spec fn is_escape(item: [u8]) -> Bool {
  item.starts_with("<is:")
    and item.ends_with(">")
    and is_word(escaped_in(item))
    and is_utf8(escaped_in(item))
}

// This is the "a|b" of "<is:a%7Cb>".
spec fn escaped_in(item: [u8]) -> [u8] {
  if item.size > 4 { item[4..item.size - 1].percent_decoded(false) else [] } else { [] }
}

spec fn is_span(span: [u8]) -> Bool {
  is_plain(required_in(span))
    and (span == required_in(span) or (span.ends_with("]") and is_plain(optional_in(span))))
}

// These are the "sh" and the "ow" of "sh[ow]".
spec fn required_in(span: [u8]) -> [u8] { span.cut('[').0 }

spec fn optional_in(span: [u8]) -> [u8] {
  if span.cut('[').1 is some(rest) and rest.size > 0 { rest[..rest.size - 1] } else { [] }
}

// Whether one word of a pattern, such as "sh[ow]|d", includes this form, in just this case.
pub spec fn includes(part: [u8], form: [u8]) -> Bool {
  part == "<any>" or lists(list_in(part), form) != is_exception(part)
}

// Whether it matches a word that has been put in small letters, whatever the case of its own forms.
pub spec fn matches(part: [u8], typed: [u8]) -> Bool {
  part == "<any>" or lists_in_any_case(list_in(part), typed) != is_exception(part)
}

spec fn lists_in_any_case(list: [u8], typed: [u8]) -> Bool {
  any form: Text { lists(list, form) and form.lower_ascii() == typed }
}

spec fn lists(list: [u8], form: [u8]) -> Bool {
  any item in list.parts('|') { item_includes(item, form) }
}

spec fn item_includes(item: [u8], form: [u8]) -> Bool {
  if item.starts_with("<") { form == escaped_in(item) } else { span_includes(item, form) }
}

spec fn span_includes(span: [u8], form: [u8]) -> Bool {
  form.starts_with(required_in(span)) and (required_in(span) + optional_in(span)).starts_with(form)
}

// Whether the text is a way to write this pattern.
pub spec fn Pattern.is_written(self, text: [u8]) -> Bool {
  is_pattern(text)
    and @is_open == has_star(text)
    and @words.size == parts_of(text).size
    and every at, set in @words { set.is_written(parts_of(text)[at]) }
}

pub spec fn WordSet.is_written(self, part: [u8]) -> Bool {
  every form: Text { @covers(form) == includes(part, form) }
}

// Whether this pattern covers just what the text matches.
pub spec fn Pattern.is_matched(self, text: [u8]) -> Bool {
  is_pattern(text)
    and @is_open == has_star(text)
    and @words.size == parts_of(text).size
    and every at, set in @words { set.is_matched(parts_of(text)[at]) }
}

pub spec fn WordSet.is_matched(self, part: [u8]) -> Bool {
  every typed: Text { @covers(typed) == matches(part, typed) }
}

spec fn are_written(forms: [Text], list: [u8]) -> Bool {
  every form: Text { forms.has(form) == lists(list, form) }
}

pub spec fn WordSet.covers(self, typed: [u8]) -> Bool { @forms.has(typed) != @is_negated }

// Whether a phrase fits this pattern.
pub spec fn Pattern.covers(self, phrase: [List<u8>]) -> Bool {
  (phrase.size == @words.size or (@is_open and phrase.size > @words.size))
    and every at, set in @words { set.covers(phrase[at]) }
}

pub spec fn can_be_written(forms: [Text]) -> Bool { forms.size > 0 and are_words(forms) }

pub spec fn WordSet.can_be_written(self) -> Bool {
  (@is_negated or @forms.size > 0) and are_words(@forms)
}

pub spec fn are_words(forms: [Text]) -> Bool {
  every form in forms { is_word(form) }
}

// Whether the text is a pattern with no star, and a phrase fits it. The phrase's words have been
// put in small letters.
pub spec fn fits(text: [u8], phrase: [List<u8>]) -> Bool {
  is_pattern(text)
    and not has_star(text)
    and parts_of(text).size == phrase.size
    and every at, part in parts_of(text) { matches(part, phrase[at]) }
}
