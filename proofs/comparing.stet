// Lemmas about comparing, and the terms that only its proofs use.

part of abbrev

spec fn Pair.is_of(self, earlier: Vocabulary, later: Vocabulary) -> Bool {
  earlier.can_make(@earlier.trace()) and later.can_make(@later.trace())
}
