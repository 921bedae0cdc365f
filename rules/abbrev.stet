// The terms that the claims about a whole vocabulary are written in, and the claim about taking the
// advice of `compare`.

part of abbrev

// Whether this is a reading of the phrase, and no preference puts another one ahead of it.
spec fn Vocabulary.is_candidate(self, id: Int, phrase: tree.Phrase) -> Bool {
  @preferences.leave(@words, phrase, id)
}

// Whether this is a reading of the phrase, and a preference puts it ahead of each other one.
spec fn Vocabulary.wins(self, id: Int, phrase: tree.Phrase) -> Bool {
  @words.is_reading(id, phrase) and every other in 0..@words.nodes.size {
    if other != id and @words.is_reading(other, phrase) {
      @preferences.favors(@words, phrase, id, other)
    }
  }
}

// Whether this is the command that an earlier one has become: its old names, in full, lead here.
spec fn Vocabulary.inherits(self, id: Int, was: [u8]) -> Bool {
  0 <= id < @words.nodes.size
    and @words.nodes[id].role is :command
    and @words.is_in_full(id, was.word_list())
}

// Whether an answer of this vocabulary is the same command as an earlier one's.
spec fn Vocabulary.is_same(self, now: Expansion, was: [u8]) -> Bool {
  any id, node in @words.nodes { @inherits(id, was) and now == :command(node.phrase) }
}

// Whether the phrase can stand for an earlier command, leaving preferences aside.
spec fn Vocabulary.can_still_read(self, phrase: tree.Phrase, was: [u8]) -> Bool {
  any id in 0..@words.nodes.size { @inherits(id, was) and @words.is_reading(id, phrase) }
}

// Say that the preferences that `compare` suggests are put after the later vocabulary's own. Then a
// phrase that one of them is for has its command back, and every other phrase means what it did.
pub proof fn advice_is_safe(
  earlier: Vocabulary,
  later: Vocabulary,
  mended: Vocabulary,
  words: [Word],
  own: [Preference],
  all: [Preference],
  phrase: Text,
) {
  require phrase.size <= Size.max_items()
  require Vocabulary(words, own) returns built and identical(built, later)
  require compare(earlier, later) returns _
  require all == own + compare(earlier, later).filter_map(found => found.preference)
  require Vocabulary(words, all) returns built and identical(built, mended)

  advice = all[own.size..]
  claim every preference in advice {
    if pattern.fits(preference.typed, phrase.word_list()) {
      mended.expand(phrase) == :command(preference.means)
    }
  }

  claim if every preference in advice { not pattern.fits(preference.typed, phrase.word_list()) } {
    mended.expand(phrase) == later.expand(phrase)
  }

  breaks = compare(earlier, later)

  // The two vocabularies differ only by the advice.
  prove mended.extends(later, own, all)
  prove every at in own.size..all.size {
    if pattern.fits(all[at].typed, phrase.word_list()) {
      mended.concludes(mended.trace(phrase.word_list()), :command(all[at].means))
    }
  } by {
    advice_mends(earlier, later, mended, own, all, breaks, phrase, at)
  }

  if every preference in advice { not pattern.fits(preference.typed, phrase.word_list()) } {
    other_phrase_is_unchanged(later, mended, own, all, pattern.texts_in(phrase))
  }
}

// However "the same command" is defined, a habit never lands on another's command unreported.
pub proof fn no_merge_is_silent(earlier: Vocabulary, later: Vocabulary, phrase: Text, other: Text) {
  require phrase.size <= Size.max_items(), other.size <= Size.max_items()
  require compare(earlier, later) returns _

  breaks = compare(earlier, later)

  // If two phrases ran different commands, and now run the same one, at least one is reported.
  claim if earlier.expand(phrase) is :command(was)
      and earlier.expand(other) is :command(other_was)
      and was != other_was
      and later.expand(phrase) == later.expand(other) {
    is_reported(breaks, phrase) or is_reported(breaks, other)
  }

  // So is a phrase that now runs what was already a different command.
  claim if earlier.expand(phrase) is :command(was)
      and later.expand(phrase) is :command(now)
      and was != now
      and earlier.commands().has(now) {
    is_reported(breaks, phrase)
  }
}

spec fn is_reported(breaks: [Break], phrase: [u8]) -> Bool {
  any found in breaks { pattern.fits(found.typed, phrase.word_list()) }
}
