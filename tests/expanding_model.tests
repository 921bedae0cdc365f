// A slow and plain version of expanding, which works on the caller's own words and shares no code
// with the package.

import abbrev { Expansion, Invocation, Value, Word }
import random
import ./worlds { Wish, World, all_phrases, is_slot, random_world, with_capitals }

// `cut` is the position of the first dangerous word that the phrase abbreviates.
data Path { names: List<Text>, last: Word, is_reserved: Bool, cut: Int? = none }

fn Path.text(self) -> Text { @names.join(" ") }

fn Path.extensions(self) -> List<Path> {
  @last.children.map(word => Path {
    names: @names + [word.name],
    last: word,
    is_reserved: @is_reserved or word.is_reserved,
    cut: @cut,
  })
}

fn starts(typed: Str, word: Word) -> Bool {
  not is_slot(word.name)
    and ([word.name] + word.aliases).any(whole => whole.starts_with_no_case_ascii(typed))
}

fn is_among(typed: Str, texts: [Text]) -> Bool {
  texts.any(text => text.equals_no_case_ascii(typed))
}

// Whether a word beside the slot keeps it from taking a typed word that spells nothing in full.
fn captures(parent: Word, typed: Str) -> Bool {
  parent.children.any(word => starts(typed, word) and typed.char_count() >= word.min_length)
}

fn texts(paths: [Path]) -> List<Text> { paths.map(path => path.text()) }

fn model_expand(world: World, phrase: [Text]) -> Expansion {
  top = Word { name: "", children: world.words }
  var paths: List<Path> = [Path { names: [], last: top, is_reserved: false }]
  for at, typed in phrase {
    options = paths.flat_map(path => path.extensions().filter(next => {
      if is_slot(next.last.name) {
        not captures(path.last, typed)
      } else {
        starts(typed, next.last)
      }
    }))

    if options.is_empty() { return :unknown(at) }
    started = options.filter(path => not is_slot(path.last.name))
    paths = started.filter(path => is_among(typed, [path.last.name] + path.last.aliases))
    if paths.is_empty() {
      paths = options.filter(path => typed.char_count() >= path.last.min_length)
      for edit path in paths {
        if path.last.is_dangerous and path.cut is none { path.cut = at }
      }
    }

    if paths.all(path => path.cut == at) { return :too_short(at, texts(started)) }
    if paths.all(path => path.cut is not none) {
      return first_cut(preferred(world, phrase[..at + 1], paths))
    }
  }

  paths = preferred(world, phrase, paths)
  if paths.all(path => path.cut is not none) { return first_cut(paths) }
  [path] = paths else return :ambiguous(texts(paths))
  if path.is_reserved { return :reserved(path.text()) }
  if path.last.stands_alone or path.last.children.is_empty() { return :command(path.text()) }
  :incomplete(texts(path.extensions().filter(next => not next.is_reserved)))
}

fn preferred(world: World, phrase: [Text], take paths: List<Path>) -> List<Path> {
  for wish in world.wishes.sorted_by(wish => (wish.names.size, not wish.is_open)).reversed() {
    if not covers(wish, phrase) { continue }
    means = wish.names.join(" ")
    chosen =
      paths.filter(path => path.names[..wish.names.size].join(" ").equals_no_case_ascii(means))
    if not chosen.is_empty() { paths = chosen }
  }

  paths
}

fn first_cut(paths: [Path]) -> Expansion {
  at = paths.filter_map(path => path.cut).min() else panic("some path is cut")
  var words = List<Text>()
  for path in paths {
    if path.cut == at { words.push_unique(path.names[..at + 1].join(" ")) }
  }

  :too_short(at, words)
}

fn covers(wish: Wish, phrase: [Text]) -> Bool {
  if phrase.size < wish.places.size or (phrase.size > wish.places.size and not wish.is_open) {
    return false
  }

  for at, place in wish.places {
    if is_among(phrase[at], place.forms) == place.is_negated { return false }
  }

  true
}

test "every phrase expands as it does in the model" {
  set_time_limit(120s)
  var rng = random.new(each(0..100))
  world = random_world(edit rng, has_slots: each(false, true))
  phrases = all_phrases(world.has_slots)
  vocabulary = world.vocabulary()
  for phrase in phrases {
    expect (phrase, vocabulary.expand(phrase.join(" "))) == (phrase, model_expand(world, phrase))
  }
}

test "with capitals, every phrase expands as it does in the model, and as it does without" {
  set_time_limit(120s)
  var rng = random.new(each(0..100))
  world = random_world(edit rng, has_slots: each(false, true)).with_capitals(edit rng)
  vocabulary = world.vocabulary()
  for small in all_phrases(world.has_slots) {
    phrase = small.map(word => with_capitals(edit rng, word))
    answer = vocabulary.expand(phrase.join(" "))
    expect (phrase, answer) == (phrase, model_expand(world, phrase))
    expect (phrase, answer) == (phrase, vocabulary.expand(small.join(" ")))
  }
}

test "a command's line in full runs it again, with the same values" {
  set_time_limit(120s)
  var rng = random.new(each(0..100))
  has_capitals = each(false, true)
  world = random_world(edit rng, has_slots: true)
  vocabulary = (if has_capitals { world.with_capitals(edit rng) } else { world }).vocabulary()
  for small in all_phrases(has_slots: true) {
    words = if has_capitals { small.map(word => with_capitals(edit rng, word)) } else { small }
    phrase = words.join(" ")
    :command(command) = vocabulary.expand(phrase) else {
      expect vocabulary.invocation(phrase) is none
      continue
    }

    var values = List<Value>(), line = command.words().map(name => Text(name))
    for at, name in copy line {
      if not is_slot(name) { continue }
      values.push(Value { slot: name, text: words[at] })
      line[at] = words[at]
    }

    wanted = Invocation { command, values, line: line.join(" ") }
    expect vocabulary.invocation(phrase) == wanted and vocabulary.invocation(wanted.line) == wanted
  }
}

fn without_danger(words: [Word]) -> List<Word> {
  words.map(word => Word { ..word, is_dangerous: false, children: without_danger(word.children) })
}

test "marking words as dangerous can make a phrase too short, and changes no other answer" {
  set_time_limit(120s)
  var rng = random.new(each(0..100))
  world = random_world(edit rng, has_slots: each(false, true))
  phrases = all_phrases(world.has_slots).map(words => words.join(" "))
  marked = world.vocabulary()
  plain = World { ..world, words: without_danger(world.words) }.vocabulary()
  for phrase in phrases {
    answer = marked.expand(phrase)
    if answer is not :too_short(_, _) { expect (phrase, answer) == (phrase, plain.expand(phrase)) }
  }
}
