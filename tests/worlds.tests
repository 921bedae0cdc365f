// Small random vocabularies. Their words have only two letters, so that they collide all the time.

import abbrev { Preference, Vocabulary, Word }
import random

const max_depth_of_tree = 3

// A preference with its pattern written out, so that a model needn't parse it.
pub data Wish { forms: List<List<Text>>, is_open: Bool, names: List<Text> }

pub data World { words: List<Word>, wishes: List<Wish> }

pub fn World.preferences(self) -> List<Preference> {
  @wishes.map(wish => Preference {
    typed: wish.forms.map(forms => forms.join("|")).join(" ")
      + if wish.is_open { " *" } else { "" },
    means: wish.names.join(" "),
  })
}

pub fn World.vocabulary(self) -> Vocabulary { Vocabulary(@words, @preferences()) }

const spellings: List<Text> = [
  "a", "é", "aa", "aé", "éa", "éé", "aaa", "aaé", "aéa", "aéé", "éaa", "éaé", "ééa", "ééé",
]

// Returns every phrase that could match anything in a world.
pub fn all_phrases() -> List<List<Text>> {
  var all: List<List<Text>> = [[]], next = 0
  while all[next].size < max_depth_of_tree {
    for spelling in spellings { all.push(all[next] + [spelling]) }
    next += 1
  }

  all
}

pub fn random_world(edit rng: random.Rng) -> World {
  words = random_words(edit rng, [], max_depth_of_tree)
  World { wishes: random_wishes(edit rng, words), words }
}

// Returns a later version, with some words removed, renamed, marked differently or added.
pub fn World.revised(self, edit rng: random.Rng) -> World {
  words = revised_words(edit rng, @words, max_depth_of_tree)
  World { wishes: random_wishes(edit rng, words), words }
}

fn revised_words(edit rng: random.Rng, words: [Word], depth: Int) -> List<Word> {
  var kept = List<Word>()
  for original in words {
    var word = copy original
    match rng.below(16) {
      0 => continue
      1 => mark_at_random(edit rng, edit word)
      2 => word.aliases.clear()
      3 | 4 => if word.aliases.size == 1 { swap(edit word.name, edit word.aliases[0]) }
      else => {}
    }

    // A vocabulary would refuse this.
    if word.is_dangerous {
      word.aliases.retain(
        alias => not word.name.starts_with(alias) and not alias.starts_with(word.name)
      )
    }

    if depth > 1 {
      word.children = revised_words(edit rng, word.children, depth - 1)
    }

    kept.push(word)
  }

  if rng.below(3) == 0 { random_words(edit rng, kept, depth) } else { kept }
}

// Adds a few new words beside the given ones.
fn random_words(edit rng: random.Rng, take words: List<Word>, depth: Int) -> List<Word> {
  for _ in 0..=rng.below(4) {
    name = spellings[rng.below(spellings.size)]
    if is_taken(words, name) { continue }
    var word = Word { name }
    alias = spellings[rng.below(spellings.size)]
    if rng.below(3) == 0 and not is_taken(words, alias) and not name.starts_with(alias) {
      word.aliases.push(alias)
    }

    mark_at_random(edit rng, edit word)
    if word.is_dangerous { word.aliases.retain(other => not other.starts_with(name)) }
    if depth > 1 and rng.below(4) > 0 { word.children = random_words(edit rng, [], depth - 1) }
    words.push(word)
  }

  words
}

fn is_taken(words: [Word], spelling: Text) -> Bool {
  words.any(word => word.name == spelling or word.aliases.has(spelling))
}

fn mark_at_random(edit rng: random.Rng, edit word: Word) {
  word.min_length = if rng.below(6) == 0 { 2 + rng.below(3) } else { 1 }
  word.is_dangerous = rng.below(8) == 0
  word.is_reserved = rng.below(16) == 0
  word.stands_alone = rng.below(2) == 0
}

fn random_wishes(edit rng: random.Rng, words: [Word]) -> List<Wish> {
  var wishes = List<Wish>()
  for _ in 0..rng.below(10) {
    var wish = Wish { forms: [], is_open: rng.below(2) == 0, names: [] }
    var options = copy words, is_reserved = false
    while rng.choice(options) is some(choice) {
      word = copy choice
      wish.forms.push(random_forms(edit rng, word))
      wish.names.push(word.name)
      is_reserved = is_reserved or word.is_reserved
      is_command = not is_reserved and (word.stands_alone or word.children.is_empty())
      if (wish.is_open or is_command) and rng.below(2) == 0 {
        wishes.push(wish)
        break
      }

      options = word.children
    }
  }

  wishes
}

fn random_forms(edit rng: random.Rng, word: Word) -> List<Text> {
  var forms: List<Text> = [word.name]
  for form in spellings {
    starts_it = word.name.starts_with(form) or word.aliases.any(alias => alias.starts_with(form))
    is_allowed = starts_it and not word.is_dangerous and form.char_count() >= word.min_length
    if is_allowed and rng.below(4) > 0 { forms.push(form) }
  }

  forms
}
