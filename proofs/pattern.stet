// Lemmas about text, and the terms that only the proofs about patterns use.

part of pattern

pub spec fn is_word(text: [u8]) -> Bool {
  text.size > 0 and every byte in text { byte > ' ' }
}

pub proof fn one_word(word: [u8]) {
  require is_word(word)
  claim word.word_list() == [word]
}

pub proof fn one_more_word(start: [u8], word: [u8]) {
  require is_word(word)
  decreases start.size
  claim (start + " " + word).word_list() == start.word_list() + [word]
}
