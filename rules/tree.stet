// The terms that the claims about words are written in. None of this is compiled, and it shares
// no helper with the code that it judges.

part of tree

// The words that were typed. The claims put them in small letters, by `small_words`, as a node's
// spellings are.
pub type Phrase = List<List<u8>>

// Whether the words under this node are the given ones and no others, in order and at every depth.
pub spec fn Tree.has_words(self, parent: Int, words: [Word]) -> Bool {
  0 <= parent < @nodes.size
    and @nodes[parent].children.size == words.size
    and every at, word in words {
      id = @nodes[parent].children[at]
      keeps(@nodes[id], word, @nodes[parent].role) and @has_words(id, word.children)
    }
}

// Whether a node has a word's name, spellings and marks.
pub spec fn keeps(node: Node, word: Word, parent_role: Role) -> Bool {
  is_reserved = word.is_reserved or parent_role is :reserved
  node.name == word.name
    and node.spellings == spellings_of(word)
    and node.min_length == word.min_length
    and node.is_dangerous == word.is_dangerous
    and node.is_slot == names_slot(word.name)
    and (node.role is :reserved) == is_reserved
    and (node.role is :command)
      == (not is_reserved and (word.stands_alone or word.children.size == 0))
}

// A word's name and aliases, in small letters.
spec fn spellings_of(word: Word) -> [Text] {
  ([word.name] + word.aliases).map(spelling => spelling.lower_ascii())
}

pub spec fn names_slot(name: [u8]) -> Bool {
  name.size > 2 and name[0] == '<' and name[name.size - 1] == '>'
}

// Whether a vocabulary has to accept these words, as its first words or as some word's children.
pub spec fn are_valid(words: [Word], are_first: Bool) -> Bool {
  every at, word in words {
    is_valid_after(words[..at], word, are_first) and are_valid(word.children, false)
  }
}

spec fn is_valid_after(siblings: [Word], word: Word, is_first: Bool) -> Bool {
  spellings = spellings_of(word)
  keeps_slot_rules(siblings, word, is_first)
    and (every spelling in [word.name] + word.aliases { can_be_typed(spelling) })
    and every spelling in spellings {
      not (word.is_dangerous and cuts_short(spelling, spellings))
        and every sibling in siblings { not spellings_of(sibling).has(spelling) }
    }
}

spec fn keeps_slot_rules(siblings: [Word], word: Word, is_first: Bool) -> Bool {
  if not names_slot(word.name) {
    return not word.name.starts_with("<")
      and every alias in word.aliases { not alias.starts_with("<") }
  }

  not is_first
    and not word.is_dangerous
    and word.aliases.is_empty()
    and word.min_length == 1
    and every sibling in siblings { not names_slot(sibling.name) }
}

spec fn can_be_typed(text: [u8]) -> Bool {
  pattern.is_form(text) and every char in utf8_chars(text) {
    char > 0x1f and not 0x7f <= char <= 0x9f and not is_unseen(char)
  }
}

// Unicode's white space, and then its three spaces that have no width.
spec fn is_unseen(char: Int) -> Bool {
  char is 0x09..=0x0d | 0x20 | 0x85 | 0xa0 | 0x1680 | 0x2000..=0x200a | 0x2028 | 0x2029
    or char is 0x202f | 0x205f | 0x3000
    or char is 0x200b | 0x2060 | 0xfeff
}

// Whether the text is the start of one of a word's spellings, but not all of that one.
pub spec fn cuts_short(typed: [u8], spellings: [Text]) -> Bool {
  any spelling in spellings { spelling.starts_with(typed) and typed.size < spelling.size }
}

pub spec fn spells(typed: [u8], node: Node) -> Bool {
  not node.is_slot and any spelling in node.spellings { spelling == typed }
}

pub spec fn abbreviates(typed: [u8], node: Node) -> Bool {
  not node.is_slot
    and typed.char_count() >= node.min_length
    and any spelling in node.spellings { spelling.starts_with(typed) }
}

pub spec fn reaches(typed: [u8], node: Node) -> Bool {
  spells(typed, node) or (abbreviates(typed, node) and not node.is_dangerous)
}

// Whether this is a slot, and the typed word neither spells nor abbreviates a word beside it.
pub spec fn Tree.takes(self, id: Int, typed: [u8]) -> Bool {
  0 < id < @nodes.size and @nodes[id].is_slot and every other in 1..@nodes.size {
    not (@nodes[other].parent == @nodes[id].parent
      and (spells(typed, @nodes[other]) or abbreviates(typed, @nodes[other])))
  }
}

// The words that lead to this one, ending with itself.
pub spec fn Tree.path(self, id: Int) -> [Id] {
  decreases id
  claim every step in result { 0 < step <= id and step < @nodes.size }
  claim if 0 < id < @nodes.size { result.size > 0 and result[result.size - 1] == id }

  if 0 < id < @nodes.size { @path(@nodes[id].parent) + [id] } else { [] }
}

// Whether a phrase can stand for the words that lead to this one, leaving preferences aside. A
// reading may abbreviate a dangerous word.
pub spec fn Tree.is_reading(self, id: Int, phrase: Phrase) -> Bool {
  decreases phrase.size

  typed = phrase.last() else return id == root
  start = phrase[..phrase.size - 1]
  if not (0 < id < @nodes.size and @is_reading(@nodes[id].parent, start)) { return false }
  spells(typed, @nodes[id])
    or ((abbreviates(typed, @nodes[id]) or @takes(id, typed)) and every rival in 1..@nodes.size {
      not (@is_reading(@nodes[rival].parent, start) and spells(typed, @nodes[rival]))
    })
}

pub spec fn Tree.is_only_reading(self, id: Int, phrase: Phrase) -> Bool {
  every other in 0..@nodes.size { @is_reading(other, phrase) == (other == id) }
}

// Whether the phrase has each word on the way to this one in full, and each slot's name.
pub spec fn Tree.is_in_full(self, id: Int, phrase: Phrase) -> Bool {
  decreases phrase.size

  typed = phrase.last() else return id == root
  0 < id < @nodes.size
    and (any spelling in @nodes[id].spellings { spelling == typed })
    and @is_in_full(@nodes[id].parent, phrase[..phrase.size - 1])
}

// The same, with any value that each slot takes.
pub spec fn Tree.is_typed_in_full(self, id: Int, phrase: Phrase) -> Bool {
  decreases phrase.size

  typed = phrase.last() else return id == root
  0 < id < @nodes.size
    and (spells(typed, @nodes[id]) or @takes(id, typed))
    and @is_typed_in_full(@nodes[id].parent, phrase[..phrase.size - 1])
}

// Whether each dangerous word on the way to this one was typed in full, by a spelling that doesn't
// abbreviate another of its own.
pub spec fn Tree.spells_dangerous_words(self, id: Int, phrase: Phrase) -> Bool {
  decreases phrase.size

  typed = phrase.last() else return id == root
  if not 0 < id < @nodes.size { return false }
  node = @nodes[id]
  (not node.is_dangerous or (spells(typed, node) and not cuts_short(typed, node.spellings)))
    and @spells_dangerous_words(node.parent, phrase[..phrase.size - 1])
}

pub spec fn Tree.is_safe_reading(self, id: Int, phrase: Phrase) -> Bool {
  @is_reading(id, phrase) and @spells_dangerous_words(id, phrase)
}

// Whether no word on the way to this one was taken in place of a sibling that was typed in full.
pub spec fn Tree.honors_full_spellings(self, id: Int, phrase: Phrase) -> Bool {
  decreases phrase.size

  typed = phrase.last() else return id == root
  if not 0 < id < @nodes.size { return false }
  parent = @nodes[id].parent
  (every rival in 1..@nodes.size {
    if @nodes[rival].parent == parent and spells(typed, @nodes[rival]) { rival == id }
  }) and @honors_full_spellings(parent, phrase[..phrase.size - 1])
}

// Whether someone could type this phrase for the words that lead to this one. Only the spellings
// and the minimum lengths count, and not the marks or the other words, except those beside a slot.
pub spec fn Tree.could_be_meant(self, id: Int, phrase: Phrase) -> Bool {
  decreases phrase.size

  typed = phrase.last() else return id == root
  if not 0 < id < @nodes.size { return false }
  node = @nodes[id]
  if not @could_be_meant(node.parent, phrase[..phrase.size - 1]) { return false }
  if node.is_slot { return @takes(id, typed) }
  any spelling in node.spellings {
    spelling == typed or (spelling.starts_with(typed) and typed.char_count() >= node.min_length)
  }
}

// Whether some word of the phrase spells in full the word in its place on the way to this one, and
// not the one on the way to the other.
pub spec fn Tree.outspells(self, id: Int, other: Int, phrase: Phrase) -> Bool {
  decreases phrase.size

  typed = phrase.last() else return false
  if not (0 < id < @nodes.size and 0 < other < @nodes.size) { return false }
  (spells(typed, @nodes[id]) and not spells(typed, @nodes[other]))
    or @outspells(@nodes[id].parent, @nodes[other].parent, phrase[..phrase.size - 1])
}

pub spec fn has_no_repeats(ids: [Id]) -> Bool { ids.all_distinct(id => id) }
