// The terms that the claims about a whole vocabulary are written in, and the claims that relate
// one call to another.

part of abbrev

// Whether this is a reading of the phrase, and no preference puts another one ahead of it.
spec fn Vocabulary.is_candidate(self, id: Int, phrase: tree.Phrase) -> Bool {
  @preferences.leave(@words, phrase, id)
}

// Whether some candidate abbreviates no dangerous word.
spec fn Vocabulary.has_safe_candidate(self, phrase: tree.Phrase) -> Bool {
  any id in 0..@words.nodes.size {
    @is_candidate(id, phrase) and @words.spells_dangerous_words(id, phrase)
  }
}

// Whether this is a reading of the phrase, and a preference puts it ahead of each other one.
spec fn Vocabulary.wins(self, id: Int, phrase: tree.Phrase) -> Bool {
  @words.is_reading(id, phrase) and every other in 0..@words.nodes.size {
    if other != id and @words.is_reading(other, phrase) {
      @preferences.favors(@words, phrase, id, other)
    }
  }
}

// Whether a full spelling or a preference rules out all else that the phrase could be meant for.
spec fn Vocabulary.leaves_no_doubt(self, id: Int, phrase: tree.Phrase) -> Bool {
  every other in 0..@words.nodes.size {
    if other != id and @words.could_be_meant(other, phrase) {
      @words.outspells(id, other, phrase) or @preferences.favors(@words, phrase, id, other)
    }
  }
}

// Whether these are the words that were typed for the slots on a path, in order, and each is one
// that its slot takes.
spec fn Vocabulary.has_values(self, path: [Id], phrase: tree.Phrase, values: [Value]) -> Bool {
  decreases path.size

  id = path.last() else return values.is_empty()
  at = path.size - 1
  if id >= @words.nodes.size or at >= phrase.size { return false }
  node = @words.nodes[id]
  if not node.is_slot { return @has_values(path[..at], phrase, values) }
  value = values.last() else return false
  node.name == value.slot
    and value.text == phrase[at]
    and @words.takes(id, value.text.lower_ascii())
    and @has_values(path[..at], phrase, values[..values.size - 1])
}

// Whether a line has the name of each word on a path, and what was typed for each slot.
spec fn Vocabulary.is_line(self, path: [Id], phrase: tree.Phrase, line: tree.Phrase) -> Bool {
  line.size == path.size <= phrase.size and every at, id in path {
    0 < id < @words.nodes.size
      and line[at] == if @words.nodes[id].is_slot { phrase[at] } else { @words.nodes[id].name }
  }
}

// Whether a phrase is a short form with a value that each slot takes in place of that slot's name.
spec fn Vocabulary.fills(self, id: Int, short: tree.Phrase, phrase: tree.Phrase) -> Bool {
  decreases phrase.size

  typed = phrase.last() else return id == root and short.is_empty()
  written = short.last() else return false
  if not 0 < id < @words.nodes.size { return false }
  node = @words.nodes[id]
  (if node.is_slot {
    written == node.name and @words.takes(id, typed)
  } else {
    typed == written.lower_ascii()
  }) and @fills(node.parent, short[..short.size - 1], phrase[..phrase.size - 1])
}

// Whether the phrase can stand for an earlier command without abbreviating a dangerous word,
// leaving preferences aside.
spec fn Vocabulary.can_still_read(
  self,
  earlier: Vocabulary,
  phrase: tree.Phrase,
  was: [u8],
) -> Bool {
  any id in 0..@words.nodes.size {
    @is_successor(earlier, id, was) and @words.is_safe_reading(id, phrase)
  }
}

// Two phrases that differ only in the case of A to Z get the same answer.
pub proof fn case_is_ignored(vocabulary: Vocabulary, phrase: Text, other: Text) {
  require phrase.size <= Size.max_items(), other.size <= Size.max_items()
  claim if phrase.equals_no_case_ascii(other) {
    vocabulary.expand(phrase) == vocabulary.expand(other)
  }
}

// Say that the preferences that `compare` suggests are put after the later vocabulary's own. Then a
// phrase that one of them is for has its command back, and every other phrase means what it did.
pub proof fn advice_is_safe(
  earlier: Vocabulary,
  later: Vocabulary,
  mended: Vocabulary,
  words: [Word],
  own: [Preference],
  all: [Preference],
  phrase: Text,
) {
  require phrase.size <= Size.max_items()
  require Vocabulary(words, own) returns built and identical(built, later)
  require compare(earlier, later) returns _
  require all == own + compare(earlier, later).filter_map(found => found.preference)
  require Vocabulary(words, all) returns built and identical(built, mended)

  advice = all[own.size..]
  claim every preference in advice {
    if pattern.fits(preference.typed, small_words(phrase)) {
      mended.expand(phrase) == :command(preference.means)
    }
  }

  claim if every preference in advice { not pattern.fits(preference.typed, small_words(phrase)) } {
    mended.expand(phrase) == later.expand(phrase)
  }

  breaks = compare(earlier, later)

  // The two vocabularies differ only by the advice.
  prove mended.extends(later, own, all)
  prove every at in own.size..all.size {
    if pattern.fits(all[at].typed, small_words(phrase)) {
      mended.concludes(mended.trace(small_words(phrase)), :command(all[at].means))
    }
  } by {
    advice_mends(earlier, later, mended, own, all, breaks, phrase, at)
  }

  if every preference in advice { not pattern.fits(preference.typed, small_words(phrase)) } {
    other_phrase_is_unchanged(later, mended, own, all, pattern.texts_in(phrase.lower_ascii()))
  }
}

// However "the same command" is defined, a habit never lands on another's command unreported.
pub proof fn no_merge_is_silent(
  earlier: Vocabulary,
  later: Vocabulary,
  phrase: Text,
  other: Text,
  was: Text,
  other_was: Text,
  now: Text,
) {
  require phrase.size <= Size.max_items(), other.size <= Size.max_items()
  require earlier.expand(phrase) returns _ and earlier.expand(phrase) == :command(was)
  require later.expand(phrase) returns _ and later.expand(phrase) == :command(now)
  require earlier.expand(other) returns _ and earlier.expand(other) == :command(other_was)
  require later.expand(other) returns _, compare(earlier, later) returns _

  breaks = compare(earlier, later)

  // If two phrases ran different commands, and now run the same one, at least one is reported.
  claim if was != other_was and later.expand(other) == :command(now) {
    is_reported(breaks, phrase) or is_reported(breaks, other)
  }

  // So is a phrase that now runs what was already a different command.
  claim if was != now and earlier.has_command(now) { is_reported(breaks, phrase) }

  // A phrase that isn't reported still means the same command.
  prove is_reported(breaks, phrase) or later.is_same(earlier, :command(now), was)
  successors_differ(earlier, later, :command(now), was, other_was)
  successor_takes_no_other_name(earlier, later, was, now)
}

// However "the same command" is defined, a slot's name never gets another slot's value unreported.
pub proof fn no_swap_is_silent(
  earlier: Vocabulary,
  later: Vocabulary,
  phrase: Text,
  was: Invocation,
  now: Invocation,
) {
  require phrase.size <= Size.max_items(), compare(earlier, later) returns _
  require earlier.expand(phrase) returns _, later.expand(phrase) returns _
  require earlier.invocation(phrase) returns _ and earlier.invocation(phrase) == was
  require later.invocation(phrase) returns _ and later.invocation(phrase) == now

  // If a name had a value before, then the one that it has now is one that it had.
  claim is_reported(compare(earlier, later), phrase) or every value in now.values {
    if any before in was.values { before.slot.lower_ascii() == value.slot.lower_ascii() } {
      any before in was.values {
        before.slot.lower_ascii() == value.slot.lower_ascii() and before.text == value.text
      }
    }
  }

  if not is_reported(compare(earlier, later), phrase) {
    // The phrase still means the same command, so none of its slots has taken another's name.
    prove later.is_same(earlier, :command(now.command), was.command)
    prove every value in now.values {
      every before in was.values {
        if before.slot.lower_ascii() == value.slot.lower_ascii() {
          any kept in was.values {
            kept.slot.lower_ascii() == value.slot.lower_ascii() and kept.text == value.text
          }
        }
      }
    } by {
      name_keeps_its_value(earlier, later, phrase.word_list(), was, now, before, value)
    }
  }
}

spec fn Vocabulary.has_command(self, command: [u8]) -> Bool {
  any node in @words.nodes { node.role is :command and node.phrase == command }
}

spec fn is_reported(breaks: [Break], phrase: [u8]) -> Bool {
  any found in breaks { pattern.fits(found.typed, small_words(phrase)) }
}
