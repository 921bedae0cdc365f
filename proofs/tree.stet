// Lemmas about a tree, and the terms that only its proofs use.

part of tree

// Whether all that has changed is that there are new nodes, and that this one has new children.
spec fn grew_under(parent: Int, before: [Node], after: [Node]) -> Bool {
  before.size <= after.size and every id, node in before {
    after[id] == if id == parent { Node { ..node, children: after[id].children } } else { node }
  }
}

// The words under a node depend only on the nodes from there on.
proof fn words_stay(before: Tree, after: Tree, parent: Int, words: [Word]) {
  require before.has_words(parent, words), before.nodes.size <= after.nodes.size
  require every id in parent..before.nodes.size { after.nodes[id] == before.nodes[id] }
  decreases before.nodes.size - parent
  claim after.has_words(parent, words)

  prove every at, word in words {
    after.has_words(before.nodes[parent].children[at], word.children)
  } by {
    words_stay(before, after, before.nodes[parent].children[at], word.children)
  }
}

proof fn full_phrase_starts_in_full(words: Tree, phrase: Phrase, count: Int) {
  require 0 <= count <= phrase.size
  require every id: Id { not words.is_in_full(id, phrase[..count]) }
  decreases phrase.size
  claim every id: Id { not words.is_in_full(id, phrase) }

  if count < phrase.size {
    full_phrase_starts_in_full(words, phrase[..phrase.size - 1], count)
  }
}

proof fn ascii_bytes_are_chars(text: [u8]) {
  require is_utf8(text)
  claim every byte in text { byte >= 128 or utf8_chars(text).has(Int(byte)) }

  prove every at, byte in text { byte >= 128 or utf8_chars(text).has(Int(byte)) } by {
    utf8_chars_cut(text, at)
  }
}
