// Lemmas about text, and the terms that only the proofs about patterns use.

part of pattern

// Whether a form is written as it is, with no escape.
spec fn is_bare(form: [u8]) -> Bool {
  is_word(form) and is_plain(form) and not form.starts_with("<")
}

spec fn can_be_joined(item: [u8]) -> Bool {
  is_word(item) and not item.has('|') and not item.has('*')
}

pub proof fn one_word(word: [u8]) {
  require is_word(word)
  claim word.word_list() == [word]
}

pub proof fn one_more_word(start: [u8], word: [u8]) {
  require is_word(word)
  decreases start.size
  claim (start + " " + word).word_list() == start.word_list() + [word]
}

pub proof fn words_rejoin(words: [List<u8>]) {
  require every word in words { is_word(word) }
  decreases words.size
  claim words.join(" ").word_list() == words

  if words.last() is some(last) {
    start = words[..words.size - 1]
    words_rejoin(start)
  }
}

spec fn Span.has(self, form: [u8]) -> Bool {
  form.starts_with(@shortest) and @longest.starts_with(form)
}

spec fn Span.is_written(self, text: [u8]) -> Bool {
  is_span(text)
    and not text.starts_with("<")
    and can_be_joined(text)
    and required_in(text) == @shortest
    and required_in(text) + optional_in(text) == @longest
}

// A list of spans and then escapes has the forms that they were written from.
proof fn items_come_back(spans: [Span], odd: [Text], items: [Text]) {
  require items.size == spans.size + odd.size > 0
  require every at, span in spans { span.is_written(items[at]) }
  require every at, value in odd {
    item = items[spans.size + at]
    can_be_joined(item) and is_escape(item) and escaped_in(item) == value
  }

  list = items.join("|")
  claim is_word(list) and not list.has('*') and is_list(list)
  claim every form: Text {
    lists(list, form) == (odd.has(form) or any span in spans { span.has(form) })
  }

  prove every at, item in items {
    can_be_joined(item) and is_item(item) and every form: Text {
      item_includes(item, form)
        == if at < spans.size { spans[at].has(form) } else { form == odd[at - spans.size] }
    }
  }
}

spec fn Span.is_among(self, forms: [Text]) -> Bool {
  forms.has(@shortest) and forms.has(@longest) and @longest.starts_with(@shortest)
}

// No text lies between one and another that has one more character.
proof fn one_more_character(shortest: [u8], before: [u8], after: [u8]) {
  require is_utf8(before), is_utf8(after), before.starts_with(shortest), after.starts_with(before)
  require after[before.size..].char_count() == 1
  claim every form: Text {
    (form.starts_with(shortest) and after.starts_with(form))
      == (form == after or (form.starts_with(shortest) and before.starts_with(form)))
  }

  prove every form: Text {
    not (after.starts_with(form) and before.size < form.size < after.size)
  } by {
    utf8_match(after, before, 0)
    utf8_match(after, form, 0)
    utf8_chars_cut(after, before.size)
  }
}

// A phrase's words, which are valid text as it is.
pub spec fn texts_in(phrase: Str) -> [Text] {
  claim result == phrase.word_list() and result.size <= phrase.size
  claim every word in result { word.size <= phrase.size }

  phrase.words().remaining().map(word => word.utf8() else "")
}

// A word of a pattern matches the forms that it's written with, once they're in small letters.
pub proof fn small_forms_are_matched(set: WordSet, part: [u8]) {
  require is_part(part), set.is_written(part), are_words(set.forms)
  claim every typed: Text {
    matches(part, typed)
      == ((any form in set.forms { form.lower_ascii() == typed }) != set.is_negated)
  }

  prove set.covers("") == includes(part, Text(""))
}

pub proof fn small_pattern_is_matched(pattern: Pattern, text: [u8]) {
  require pattern.is_written(text)
  require every set in pattern.words { are_words(set.forms) and are_small(set.forms) }
  claim pattern.is_matched(text)

  prove every at, set in pattern.words { set.is_matched(parts_of(text)[at]) } by {
    small_forms_are_matched(set, parts_of(text)[at])
  }
}

pub proof fn words_in_small_letters(text: [u8]) {
  claim small_words(text) == text.word_list().map(word => word.lower_ascii())
}
