// What a pattern's text means, for the claims to use.

part of pattern

// Whether this text is one word of a phrase, and means only itself in a pattern.
pub spec fn is_form(text: [u8]) -> Bool {
  is_plain(text) and every byte in text { byte > ' ' }
}

spec fn is_plain(text: [u8]) -> Bool {
  text.size > 0 and every byte in text { byte is not '[' | ']' | '|' | '*' }
}

pub spec fn has_star(text: [u8]) -> Bool {
  parts = text.word_list()
  parts.size > 0 and parts[parts.size - 1] == "*"
}

// A pattern's words, without its star.
pub spec fn parts_of(text: [u8]) -> [List<u8>] {
  parts = text.word_list()
  if has_star(text) { parts[..parts.size - 1] } else { parts }
}

pub spec fn is_pattern(text: [u8]) -> Bool {
  parts_of(text).size > 0 and every part in parts_of(text) { is_part(part) }
}

spec fn is_part(part: [u8]) -> Bool {
  every span in part.parts('|') { is_span(span) }
}

spec fn is_span(span: [u8]) -> Bool {
  is_plain(required_in(span))
    and (span == required_in(span) or (span.ends_with("]") and is_plain(optional_in(span))))
}

// These are the "sh" and the "ow" of "sh[ow]".
spec fn required_in(span: [u8]) -> [u8] { span.cut('[').0 }

spec fn optional_in(span: [u8]) -> [u8] {
  if span.cut('[').1 is some(rest) and rest.size > 0 { rest[..rest.size - 1] } else { [] }
}

// Whether one word of a pattern, such as "sh[ow]|d", includes this form.
pub spec fn includes(part: [u8], form: [u8]) -> Bool {
  any span in part.parts('|') { span_includes(span, form) }
}

spec fn span_includes(span: [u8], form: [u8]) -> Bool {
  form.starts_with(required_in(span)) and (required_in(span) + optional_in(span)).starts_with(form)
}

// Whether the text is a way to write this pattern.
pub spec fn Pattern.is_written(self, text: [u8]) -> Bool {
  is_pattern(text)
    and @is_open == has_star(text)
    and @words.size == parts_of(text).size
    and every at, set in @words { are_written(set.forms, parts_of(text)[at]) }
}

pub spec fn are_written(forms: [Text], part: [u8]) -> Bool {
  every form: Text { forms.has(form) == includes(part, form) }
}

// Whether a phrase fits this pattern.
pub spec fn Pattern.covers(self, phrase: [List<u8>]) -> Bool {
  (phrase.size == @words.size or (@is_open and phrase.size > @words.size))
    and every at, set in @words { set.forms.has(phrase[at]) }
}

pub spec fn can_be_written(forms: [Text]) -> Bool {
  forms.size > 0 and every form in forms { is_form(form) }
}

// Whether the text is a pattern with no star, and a phrase with these words fits it.
pub spec fn fits(text: [u8], phrase: [List<u8>]) -> Bool {
  is_pattern(text)
    and not has_star(text)
    and parts_of(text).size == phrase.size
    and every at, part in parts_of(text) { includes(part, phrase[at]) }
}
