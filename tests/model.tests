// A slow and plain version of expanding, which works on the caller's own words and shares no code
// with the package.

import abbrev { Expansion, Word }
import random
import ./worlds { Wish, World, all_phrases, random_world }

data Path { names: List<Text>, last: Word, is_reserved: Bool }

fn Path.text(self) -> Text { @names.join(" ") }

fn Path.extensions(self) -> List<Path> {
  @last.children.map(word => Path {
    names: @names + [word.name],
    last: word,
    is_reserved: @is_reserved or word.is_reserved,
  })
}

fn texts(paths: [Path]) -> List<Text> { paths.map(path => path.text()) }

fn model_expand(world: World, phrase: [Text]) -> Expansion {
  top = Word { name: "", children: world.words }
  var paths: List<Path> = [Path { names: [], last: top, is_reserved: false }]
  for at, typed in phrase {
    started = paths.flat_map(path => path.extensions()).filter(path => {
      path.last.name.starts_with(typed) or path.last.aliases.any(alias => alias.starts_with(typed))
    })

    if started.is_empty() { return :unknown(at) }
    paths = started.filter(path => path.last.name == typed or path.last.aliases.has(typed))
    if paths.is_empty() {
      paths = started.filter(path => {
        not path.last.is_dangerous and typed.char_count() >= path.last.min_length
      })
    }

    if paths.is_empty() { return :too_short(at, texts(started)) }
  }

  for wish in world.wishes.sorted_by(wish => (wish.names.size, not wish.is_open)).reversed() {
    if not covers(wish, phrase) { continue }
    preferred = paths.filter(path => path.names[..wish.names.size] == wish.names)
    if not preferred.is_empty() { paths = preferred }
  }

  [path] = paths else return :ambiguous(texts(paths))
  if path.is_reserved { return :reserved(path.text()) }
  if path.last.stands_alone or path.last.children.is_empty() { return :command(path.text()) }
  :incomplete(texts(path.extensions().filter(next => not next.is_reserved)))
}

fn covers(wish: Wish, phrase: [Text]) -> Bool {
  if phrase.size < wish.forms.size or (phrase.size > wish.forms.size and not wish.is_open) {
    return false
  }

  for at, forms in wish.forms {
    if not forms.has(phrase[at]) { return false }
  }

  true
}

test "every phrase expands as it does in the model" {
  set_time_limit(120s)
  phrases = all_phrases()
  var rng = random.new(each(0..100))
  world = random_world(edit rng)
  vocabulary = world.vocabulary()
  for phrase in phrases {
    expect (phrase, vocabulary.expand(phrase.join(" "))) == (phrase, model_expand(world, phrase))
  }
}
