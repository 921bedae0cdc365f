// Small random vocabularies. Their words have only two letters, so that they collide all the time.

import abbrev { Preference, Vocabulary, Word }
import random

const max_depth_of_tree = 3

// A preference with its pattern written out, so that a model needn't parse it.
pub data Wish { places: List<Place>, is_open: Bool, names: List<Text> }

pub data Place { forms: List<Text>, is_negated: Bool = false }

fn Place.text(self) -> Text {
  list = @forms
    .map(form => {
      if form.has('|') or is_slot(form) { "<is:{form.replace("|", "%7C")}>" } else { form }
    })
    .join("|")

  if not @is_negated { list } else if @forms.is_empty() { "<any>" } else { "<not:{list}>" }
}

pub data World { words: List<Word>, wishes: List<Wish>, has_slots: Bool }

pub fn World.preferences(self) -> List<Preference> {
  @wishes.map(wish => Preference {
    typed: wish.places.map(place => place.text()).join(" ") + if wish.is_open { " *" } else { "" },
    means: wish.names.join(" "),
  })
}

pub fn World.vocabulary(self) -> Vocabulary { Vocabulary(@words, @preferences()) }

pub const spellings: List<Text> = [
  "a", "é", "aa", "aé", "éa", "éé", "aaa", "aaé", "aéa", "aéé", "éaa", "éaé", "ééa", "ééé",
]

const slot_names: List<Text> = ["<v>", "<w>"]

// What's typed for a slot. Besides the spellings, there's a slot's name, a pattern's own symbols
// and some plain values.
pub const values: List<Text> = spellings + ["<v>", "a|b*", "1", "x"]

pub fn is_slot(name: Str) -> Bool { name.starts_with("<") }

// Returns every phrase that could match anything in a world, with any of those values.
pub fn all_phrases(has_slots: Bool) -> List<List<Text>> {
  var all: List<List<Text>> = [[]], next = 0
  while all[next].size < max_depth_of_tree {
    for typed in if has_slots and next > 0 { values } else { spellings } {
      all.push(all[next] + [typed])
    }

    next += 1
  }

  all
}

pub fn random_world(edit rng: random.Rng, has_slots: Bool) -> World {
  words = random_words(edit rng, [], max_depth_of_tree, has_slots)
  World { wishes: random_wishes(edit rng, words), words, has_slots }
}

// Returns a later version, with some words removed, renamed, merged, moved, re-marked or added.
pub fn World.revised(self, edit rng: random.Rng) -> World {
  words = revised_words(edit rng, @words, max_depth_of_tree, @has_slots)
  World { ..self, wishes: random_wishes(edit rng, words), words }
}

// Returns a later version that's nearly the same. It has one list of words revised, or one
// preference removed or moved.
pub fn World.retouched(self, edit rng: random.Rng) -> World {
  var world = self
  if @wishes.is_empty() or rng.below(2) == 0 {
    retouch(edit rng, edit world.words, @has_slots)
  } else {
    wish = world.wishes.remove(rng.below(@wishes.size))
    if rng.below(2) == 0 { world.wishes.push(wish) }
  }

  World { ..world, wishes: world.wishes.filter(wish => world.accepts(wish)) }
}

fn retouch(edit rng: random.Rng, edit words: List<Word>, has_slots: Bool) {
  edit word = words[rng.below(words.size)]
  if word.children.any(child => not child.children.is_empty()) and rng.below(2) == 0 {
    // allow(may-not-terminate): each call is one level further down.
    retouch(edit rng, edit word.children, has_slots)
  } else {
    word.children = revised_words(edit rng, word.children, 1, has_slots)
  }
}

fn World.accepts(self, wish: Wish) -> Bool {
  _ = World { ..self, wishes: [wish] }.vocabulary() catch _ { return false }
  true
}

// Returns the same world, with capitals here and there in its words and preferences.
pub fn World.with_capitals(self, edit rng: random.Rng) -> World {
  var world = self
  add_capitals(edit rng, edit world.words)
  for edit wish in world.wishes {
    for edit name in wish.names { name = with_capitals(edit rng, name) }
    for edit place in wish.places {
      for edit form in place.forms { form = with_capitals(edit rng, form) }
    }
  }

  world
}

fn add_capitals(edit rng: random.Rng, edit words: List<Word>) {
  for edit word in words {
    word.name = with_capitals(edit rng, word.name)
    for edit alias in word.aliases { alias = with_capitals(edit rng, alias) }

    // allow(may-not-terminate): each call is one level further down.
    add_capitals(edit rng, edit word.children)
  }
}

// Turns about half of the letters a to z into capitals.
pub fn with_capitals(edit rng: random.Rng, text: Str) -> Text {
  var mixed = ""
  for char in text.chars {
    mixed.push_char(if rng.below(2) == 0 { char.upper_ascii() } else { char })
  }

  mixed
}

// A word that takes in a neighbor gets its spellings and its children, and may be renamed.
fn merge(edit rng: random.Rng, edit word: Word, neighbor: Word) {
  word.aliases += [neighbor.name] + neighbor.aliases
  for child in neighbor.children {
    if not ([child.name] + child.aliases).any(spelling => is_taken(word.children, spelling)) {
      word.children.push(child)
    }
  }

  if rng.below(2) == 0 { rename(edit rng, edit word) }
  drop_refused_aliases(edit word)
}

fn rename(edit rng: random.Rng, edit word: Word) {
  if is_slot(word.name) { word.name = slot_names[rng.below(slot_names.size)] }
  if word.aliases.is_empty() { return }
  at = rng.below(word.aliases.size)
  swap(edit word.name, edit word.aliases[at])
}

fn revised_words(edit rng: random.Rng, words: [Word], depth: Int, has_slots: Bool) -> List<Word> {
  var kept = List<Word>()
  for original in words {
    var word = copy original
    match rng.below(16) {
      0 => continue
      1 => mark_at_random(edit rng, edit word)
      2 => word.aliases.clear()
      3 | 4 => rename(edit rng, edit word)
      5 => add_aliases(edit rng, edit word, words + kept)
      else => {}
    }

    drop_refused_aliases(edit word)
    if depth > 1 {
      word.children = revised_words(edit rng, word.children, depth - 1, has_slots)
    }

    kept.push(word)
  }

  while kept.size > 1 and rng.below(4) == 0 {
    neighbor = kept.remove(rng.below(kept.size))
    at = rng.below(kept.size)
    if is_slot(kept[at].name) or is_slot(neighbor.name) {
      kept.push(neighbor)
    } else {
      merge(edit rng, edit kept[at], neighbor)
    }
  }

  if rng.below(4) == 0 { rng.shuffle(edit kept) }
  if rng.below(3) == 0 { random_words(edit rng, kept, depth, has_slots) } else { kept }
}

// Adds a few new words beside the given ones.
fn random_words(
  edit rng: random.Rng,
  take words: List<Word>,
  depth: Int,
  has_slots: Bool,
) -> List<Word> {
  for _ in 0..=rng.below(4) {
    wants_slot = has_slots and depth < max_depth_of_tree and rng.below(3) == 0
    names = if wants_slot { slot_names } else { spellings }
    name = names[rng.below(names.size)]
    if is_taken(words, name) { continue }
    var word = Word { name }
    if rng.below(5) < 2 { add_aliases(edit rng, edit word, words) }
    mark_at_random(edit rng, edit word)
    drop_refused_aliases(edit word)
    if depth > 1 and rng.below(4) > 0 {
      word.children = random_words(edit rng, [], depth - 1, has_slots)
    }

    words.push(word)
  }

  words
}

// An alias may start, extend or repeat another of the word's own spellings.
fn add_aliases(edit rng: random.Rng, edit word: Word, siblings: [Word]) {
  if is_slot(word.name) { return }
  for _ in 0..=rng.below(3) {
    alias = spellings[rng.below(spellings.size)]
    if not is_taken(siblings, alias) { word.aliases.push(alias) }
  }
}

// A vocabulary refuses a dangerous word whose spellings abbreviate each other. building.tests has
// those.
fn drop_refused_aliases(edit word: Word) {
  if not word.is_dangerous { return }
  var kept: List<Text> = [word.name]
  for alias in word.aliases {
    if kept.all(
      other => other == alias or not (other.starts_with(alias) or alias.starts_with(other))
    ) {
      kept.push(alias)
    }
  }

  word.aliases = kept.split_off(1)
}

fn is_taken(words: [Word], spelling: Text) -> Bool {
  if is_slot(spelling) { return words.any(word => is_slot(word.name)) }
  words.any(word => word.name == spelling or word.aliases.has(spelling))
}

fn mark_at_random(edit rng: random.Rng, edit word: Word) {
  if not is_slot(word.name) {
    word.min_length = if rng.below(6) == 0 { 2 + rng.below(3) } else { 1 }
    word.is_dangerous = rng.below(8) == 0
  }

  word.is_reserved = rng.below(16) == 0
  word.stands_alone = rng.below(2) == 0
}

fn random_wishes(edit rng: random.Rng, words: [Word]) -> List<Wish> {
  var wishes = List<Wish>()
  for _ in 0..rng.below(10) {
    var wish = Wish { places: [], is_open: rng.below(2) == 0, names: [] }
    var options = copy words, is_reserved = false
    while rng.choice(options) is some(choice) {
      word = copy choice
      wish.places.push(
        if is_slot(word.name) {
          random_values(edit rng)
        } else {
          Place { forms: random_forms(edit rng, word) }
        }
      )
      wish.names.push(word.name)
      is_reserved = is_reserved or word.is_reserved
      is_command = not is_reserved and (word.stands_alone or word.children.is_empty())
      if (wish.is_open or is_command) and rng.below(2) == 0 {
        wishes.push(wish)
        break
      }

      options = word.children
    }
  }

  wishes
}

// No preference names "x", so it stands for all the values that are never tried.
fn random_values(edit rng: random.Rng) -> Place {
  var forms = values.filter(value => value != "x")
  rng.shuffle(edit forms)
  forms.truncate(rng.below(3) * rng.below(6))
  Place { is_negated: forms.is_empty() or rng.below(2) == 0, forms }
}

fn random_forms(edit rng: random.Rng, word: Word) -> List<Text> {
  var forms: List<Text> = [rng.choice([word.name] + word.aliases) else word.name]
  for form in spellings {
    starts_it = word.name.starts_with(form) or word.aliases.any(alias => alias.starts_with(form))
    is_allowed = starts_it and not word.is_dangerous and form.char_count() >= word.min_length
    if is_allowed and rng.below(4) > 0 { forms.push(form) }
  }

  forms
}
