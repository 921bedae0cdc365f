// Times each call on large vocabularies, to which a new version adds 1% more words.

import abbrev { Vocabulary, Word, compare }
import random

const syllables: List<Text> = [
  "con", "de", "fi", "in", "ka", "lo", "mu", "ne", "por", "re", "set", "sho", "ter", "un", "vi",
  "xa",
]

// Adds words until there are this many in each place at each level.
fn grow(edit rng: random.Rng, edit words: List<Word>, widths: [Int]) {
  [width, ..] = widths else return
  var names = Set.of(words.map(word => word.name))
  while words.size < width {
    var name = ""
    for _ in 0..2 + rng.below(4) { name.add(syllables[rng.below(syllables.size)]) }
    if names.has(name) { continue }
    names.add(name)
    var word = Word { name }

    // allow(may-not-terminate): each call has one width fewer.
    grow(edit rng, edit word.children, widths[1..])
    words.push(word)
  }
}

fn grow_everywhere(edit rng: random.Rng, edit words: List<Word>, widths: [Int]) {
  [width, ..] = widths else return

  // allow(may-not-terminate): each call has one width fewer.
  for edit word in words { grow_everywhere(edit rng, edit word.children, widths[1..]) }
  extra = (width + rng.below(100)) / 100
  grow(edit rng, edit words, [width + extra] + widths[1..])
}

// Turns the first child of each word into a slot.
fn with_slots(words: [Word]) -> List<Word> {
  words.map(word => {
    // allow(may-not-terminate): each call is one level further down.
    var children = with_slots(word.children)
    if edit children.first() is some(first) { first.name = "<value>" }
    Word { ..word, children }
  })
}

fn timed<T, E>(label: Str, work: fn() -> T fails E) -> T fails E {
  start = Clock.monotonic()
  answer = work()
  Console.print("  {label}: {Clock.monotonic() - start}")
  answer
}

fn measure(widths: [Int], has_slots: Bool = false) {
  Console.print("words at each level: {widths}, slots: {has_slots}")
  var rng = random.new(1), words = List<Word>()
  grow(edit rng, edit words, widths)
  if has_slots { words = with_slots(words) }
  earlier = timed("build", () => Vocabulary(words))
  grow_everywhere(edit rng, edit words, widths)
  later = Vocabulary(words)

  sample = earlier.commands().first_items(100)
  shorts = timed("shorten 100", () => sample.filter_map(command => earlier.shorten(command)))
  _ = timed("expand 100", () => shorts.map(short => earlier.expand(short)))
  breaks = timed("compare", () => compare(earlier, later))
  mended = Vocabulary(words, breaks.filter_map(found => found.preference))
  left = timed("compare with the preferences", () => compare(earlier, mended))
  Console.print("  {breaks.size} breaks, and {left.size} with the preferences")
}

fn main() {
  measure([20, 10, 10])
  measure([100, 30, 30])
  measure([100_000])
  measure([5, 5, 5, 5, 5, 5, 5])
  measure([20, 10, 10], has_slots: true)
  measure([100, 30, 30], has_slots: true)
}
