// Lemmas about the parts of two vocabularies that are the same.

part of abbrev

spec fn Links.are_between(self, earlier: Vocabulary, later: Vocabulary) -> Bool {
  are_merged(earlier, later, @merged)
}
