// A short way to write a set of phrases, as in "sh[ow]|d int *".
//
// Letters in brackets can be cut off from the end, so "sh[ow]" is sh, sho or show. A bar separates
// alternatives, and a final "*" stands for any further words, or none.
//
// For values, "<any>" is any word, and "<not:a[ll]|b>" is any but those. A value that has one of
// these symbols, or starts with "<", is percent-encoded, as in "<is:a%7Cb>".

part rules/pattern, proofs/pattern

const syntax = ascii_set("[]|*")
const further_words = "*"
const any_word = "<any>"

// The ways of typing one word.
pub type Forms = List<Text>

// Some forms, or every word but those.
pub data WordSet { forms: Forms, is_negated: Bool = false }

// The forms have to be sorted, since a slot's can be as many as there are words.
pub fn WordSet.has(self, typed: Str) -> Bool {
  proved require @forms.is_sorted()
  claim result == @covers(typed)

  (@forms.get(@forms.partition_point(form => form < typed)) == typed) != @is_negated
}

// Returns the set with its forms in small letters, and sorted.
pub fn WordSet.in_small_letters(self) -> WordSet {
  claim result.is_negated == @is_negated and result.forms.is_sorted() and are_small(result.forms)
  claim if are_words(@forms) { are_words(result.forms) }
  claim every typed: Text {
    result.forms.has(typed) == any form in @forms { form.lower_ascii() == typed }
  }

  WordSet { ..self, forms: @forms.map(form => form.lower_ascii()).sorted() }
}

// A phrase fits if each of its words is in the set for that position.
pub data Pattern { words: List<WordSet>, is_open: Bool = false }

// Whether this text has none of a pattern's symbols.
pub fn is_literal(text: Str) -> Bool {
  claim result == is_plain(text)

  not text.is_empty() and text.bytes.find_in(syntax) is none
}

// Returns every start of the text that isn't empty, from its first character to all of it.
pub fn prefixes(text: Str) -> List<Str> {
  claim every start: Text {
    result.has(start) == (start.size > 0 and text.starts_with(start))
  }

  claim every end in 1..=text.size {
    if text.is_boundary(end) { result.has(text[..end]) }
  }

  var found = List<Str>()
  for end in 1..=text.size {
    if text.is_boundary(end) { found.push(text[..end]) }
  }

  found
}

pub fn parse(text: Str) -> Pattern? {
  claim (result is not none) == is_pattern(text)
  claim if result is some(pattern) {
    pattern.is_written(text) and every set in pattern.words { are_words(set.forms) }
  }

  var parts = text.words().list(), words = List<WordSet>()
  is_open = parts.last() == further_words
  if is_open { _ = parts.pop() }
  if parts.is_empty() { return none }
  for part in parts { words.push(try parse_part(part)) }
  Pattern { words, is_open }
}

fn parse_part(part: Str) -> WordSet? {
  claim (result is not none) == is_part(part)
  claim if result is some(set) { set.is_written(part) }
  claim if result is some(set) and is_word(part) { are_words(set.forms) }

  if part == any_word { return WordSet { forms: [], is_negated: true } }
  excepted = part.strip_prefix("<not:") else return WordSet { forms: try parse_list(part) }
  WordSet { forms: try parse_list(try excepted.strip_suffix(">")), is_negated: true }
}

fn parse_list(list: Str) -> Forms? {
  claim (result is not none) == is_list(list)
  claim if result is some(forms) { are_written(forms, list) }
  claim if result is some(forms) and is_word(list) { are_words(forms) }

  var forms = Forms()
  for span in list.split('|') {
    forms.append(
      if span.starts_with("<") { [try parse_escape(span)] } else { try parse_span(span) }
    )
  }

  forms
}

// A value that nobody could type is refused, since `compare` would report phrases that have it.
fn parse_escape(text: Str) -> Text? {
  claim (result is not none) == is_escape(text)
  claim if result is some(value) { value == escaped_in(text) }

  encoded = try text.strip_prefix("<is:")?.strip_suffix(">")
  value = try encoded.percent_decode()
  if value.is_empty() or value.bytes.any(byte => byte.is_space()) { none } else { value }
}

fn parse_span(span: Str) -> Forms? {
  claim (result is not none) == is_span(span)
  claim if result is some(forms) {
    every form: Text { forms.has(form) == span_includes(span, form) }
  }

  (required, rest) = span.cut('[')
  if not is_literal(required) { return none }
  bracketed = rest else return [required]
  optional = try bracketed.strip_suffix("]")
  if not is_literal(optional) { return none }
  var forms: Forms = [required]
  extras = prefixes(optional)
  for done, extra in extras {
    invariant forms.size == done + 1 and forms[0] == required
    invariant every at in 0..done { forms[at + 1] == required + extras[at] }

    forms.push(required + extra)
  }

  prove every form: Text {
    if span_includes(span, form) and form != required { forms.has(form) }
  } by {
    utf8_match(required + optional, form, 0)
    end = form.size - required.size
    prove optional.is_boundary(end) and form == required + optional[..end]
  }

  forms
}

pub Pattern is Shown {
  fn text(self) -> Text {
    claim if @words.size > 0 and every set in @words { set.can_be_written() } {
      @is_written(result)
    }

    var parts = @words.map(set => set.text())
    if @is_open { parts.push(further_words) }
    proof if every set in @words { set.can_be_written() } { words_rejoin(parts) }
    parts.join(" ")
  }
}

pub fn WordSet.text(self) -> Text {
  claim if @can_be_written() {
    is_word(result) and result != "*" and is_part(result) and @is_written(result)
  }

  if not @is_negated { return forms_text(@forms) }
  if @forms.is_empty() { any_word } else { "<not:{forms_text(@forms)}>" }
}

// A run of forms in which each has one more character than the last.
data Span { shortest: Str, longest: Str }

fn forms_text(forms: [Text]) -> Text {
  claim if can_be_written(forms) {
    is_word(result) and not result.has('*') and is_list(result) and are_written(forms, result)
  }

  bare = forms.filter(form => not needs_escape(form)).sorted()
  odd = forms.filter(form => needs_escape(form))
  spans = spans_of(bare)
  texts = spans.map(span => span.text()) + odd.map(form => escape(form))
  proof if can_be_written(forms) {
    prove every form: Text { forms.has(form) == (bare.has(form) or odd.has(form)) }
    items_come_back(spans, odd, texts)
  }

  texts.join("|")
}

fn needs_escape(form: Str) -> Bool {
  not is_literal(form) or form.starts_with("<") or form.has_controls()
}

fn escape(form: Str) -> Text {
  claim can_be_joined(result)
  claim if is_word(form) { is_escape(result) and escaped_in(result) == form }

  "<is:{form.percent_encode()}>"
}

fn spans_of(sorted: [Text]) -> List<Span> {
  claim every span in result { span.is_among(sorted) }
  claim every form: Text {
    sorted.has(form) == any span in result { span.has(form) }
  }

  var spans = List<Span>()
  for done, form in sorted {
    // The spans have exactly the forms so far.
    invariant every other: Text {
      sorted[..done].has(other) == any span in spans { span.has(other) }
    }

    if edit spans.last() is some(span) and form.strip_prefix(span.longest)?.char_count() == 1 {
      proof one_more_character(span.shortest, span.longest, form)
      span.longest = form
    } else {
      spans.push(Span { shortest: form, longest: form })
    }
  }

  spans
}

fn Span.text(self) -> Text {
  claim if is_bare(@shortest) and is_bare(@longest) and @longest.starts_with(@shortest) {
    @is_written(result)
  }

  optional = @longest[@shortest.size..]
  if optional.is_empty() { @shortest } else { "{@shortest}[{optional}]" }
}
