// A short way to write a set of phrases, as in "sh[ow]|d int *".
//
// Letters in brackets can be cut off from the end, so "sh[ow]" is sh, sho or show. A bar separates
// alternatives, and a final "*" stands for any further words, or none.

const syntax = ascii_set("[]|*")
const further_words = "*"

// The ways of typing one word.
pub type Forms = List<Text>

// A phrase fits if each of its words is among the forms for that position.
pub data Pattern { words: List<Forms>, is_open: Bool = false }

// Whether this text would mean only itself in a pattern.
pub fn is_literal(text: Str) -> Bool { not text.is_empty() and text.bytes.find_in(syntax) is none }

// Whether this text is one word of a phrase, and means only itself in a pattern.
pub spec fn is_form(text: [u8]) -> Bool {
  text.size > 0 and every byte in text { byte > ' ' and byte is not '[' | ']' | '|' | '*' }
}

// Returns every start of the text that isn't empty, from its first character to all of it.
pub fn prefixes(text: Str) -> List<Str> {
  var found = List<Str>()
  for end in 1..=text.size {
    if text.is_boundary(end) { found.push(text[..end]) }
  }

  found
}

pub fn parse(text: Str) -> Pattern? {
  var parts = text.words().list(), words = List<Forms>()
  is_open = parts.last() == further_words
  if is_open { _ = parts.pop() }
  if parts.is_empty() { return none }
  for part in parts {
    var forms = Forms()
    for span in part.split('|') { forms.append(try parse_span(span)) }
    words.push(forms)
  }

  Pattern { words, is_open }
}

fn parse_span(span: Str) -> Forms? {
  (required, rest) = span.cut('[')
  if not is_literal(required) { return none }
  bracketed = rest else return [required]
  optional = try bracketed.strip_suffix("]")
  if not is_literal(optional) { return none }
  var forms: Forms = [required]
  for extra in prefixes(optional) { forms.push(required + extra) }
  forms
}

pub Pattern is Shown {
  fn text(self) -> Text {
    var parts = @words.map(forms => forms_text(forms))
    if @is_open { parts.push(further_words) }
    parts.join(" ")
  }
}

// A run of forms in which each has one more character than the last.
data Span { shortest: Str, longest: Str }

fn forms_text(forms: [Text]) -> Text {
  sorted = forms.sorted()
  var spans = List<Span>()
  for form in sorted {
    if edit spans.last() is some(span) and form.strip_prefix(span.longest)?.char_count() == 1 {
      span.longest = form
    } else {
      spans.push(Span { shortest: form, longest: form })
    }
  }

  spans.map(span => span.text()).join("|")
}

fn Span.text(self) -> Text {
  optional = @longest[@shortest.size..]
  if optional.is_empty() { @shortest } else { "{@shortest}[{optional}]" }
}
