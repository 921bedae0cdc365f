// Finds the phrases that a later vocabulary breaks.
//
// `compare` reads phrases in both vocabularies at once, a word at a time, and keeps their progress
// in a Pair. Wherever the earlier one would run a command, `change_at` asks whether the later one
// runs that command's successor, which succession.stet decides. From each Pair, `broken_endings`
// returns the ways to finish the phrase that break. Those from the empty phrase become the Breaks.
//
// There are far too many phrases to try one by one. These shortcuts change no answer:
// - A Menu lists the few words that are worth trying next, and `other_value` stands for the endless
//   rest (exploring.stet). Each word is matched against just the options that it starts, and each
//   value against just the preferences on its shortlist (speed/shortlists.stet).
// - `next_pairs` groups the words that lead to the same Pair, as "sh", "sho" and "show" often do,
//   and each group is followed once.
// - `longer_endings` remembers its answers by outlook, which leaves out whatever can't affect a
//   longer phrase. So what follows a long list of words that end their commands is explored once.
// - In that outlook, preferences with the same tail count as one (speed/tails.stet). So what
//   follows thousands of values that each have a preference is explored once too.
// - Where the words and preferences ahead are the same in both vocabularies, nothing is explored
//   (speed/linking.stet). So the less that has changed, the less there is to do.

part of abbrev

// Some phrases that meant one command in the earlier vocabulary, and don't in the later one.
pub data Break {
  // A pattern for exactly these phrases, such as "sh[ow] i[nter]" or "p <not:r[eset]>".
  typed: Text,
  // The shortest of them, such as "sh i". Where any value but some would do, it has one like "1".
  example: Text,
  was: Text,
  // If this is a command, then the old habit now runs something else without any warning.
  now: Expansion,
  // Adding this after the later vocabulary's own preferences brings back these phrases, and changes
  // no others. It's none if no preference could, because the command is no longer a candidate.
  preference: Preference?,
}

Break is Shown {
  fn text(self) -> Text { "{@typed}: was {@was}, now {@now}" }
}

// Returns every phrase that expands to a command in the earlier vocabulary, but not to the same
// command in the later one. Each is in one Break, and those are in the earlier vocabulary's order.
//
// A command that's renamed is still the same command if its old names remain as aliases. But where
// several are merged into one, only the one with exactly its names is. Case doesn't count, and nor
// does a slot's name, unless it's a new one that another slot of the command had before.
pub fn compare(earlier: Vocabulary, later: Vocabulary) -> List<Break> {
  // Each phrase that's reported meant `was`, and now means `now`, which isn't the same command.
  claim every found in result {
    not later.is_same(earlier, found.now, found.was) and every phrase: Text {
      if pattern.fits(found.typed, small_words(phrase)) {
        earlier.expand(phrase) == :command(found.was) and later.expand(phrase) == found.now
      }
    }
  }

  // The example is one of them.
  claim every found in result { pattern.fits(found.typed, small_words(found.example)) }

  // No broken phrase is left out.
  claim every phrase: Text {
    if earlier.expand(phrase) is :command(was)
        and not later.is_same(earlier, later.expand(phrase), was) {
      any found in result { pattern.fits(found.typed, small_words(phrase)) }
    }
  }

  // A suggested preference is for just those phrases and their command, and will be accepted.
  claim every found in result {
    if found.preference is some(preference) {
      preference.typed == found.typed
        and later.is_same(earlier, :command(preference.means), found.was)
        and preferring.is_valid(later.words, preference)
    }
  }

  // There's one whenever the phrases can still stand for their command.
  claim every found in result {
    every phrase: Text {
      if pattern.fits(found.typed, small_words(phrase)) {
        (found.preference is not none)
          == later.can_still_read(earlier, small_words(phrase), found.was)
      }
    }
  }

  // The proof of `advice_is_safe` starts from this.
  claim every found in result { found.is_true(earlier, later) }

  var known = Map<Pair, List<Ending>>()
  endings = Comparison(earlier, later).broken_endings(Pair {}, edit known)
  spec all = endings
  breaks =
    endings.sorted_by(ending => ending.change.was).map(ending => break_for(earlier, later, ending))

  proof nothing_is_left_out(earlier, later, all, breaks)
  breaks
}

// Two vocabularies, with all that's worked out about them before any phrase is tried.
type Comparison {
  earlier: read Vocabulary,
  later: read Vocabulary,
  succession: Succession,
  links: Links,
  earlier_tails: Tails,
  later_tails: Tails,
}
  claim identical(@succession.earlier, @earlier) and identical(@succession.later, @later)
  claim @links.are_between(@earlier, @later)
  claim @earlier.preferences.have_tails(@earlier_tails)
  claim @later.preferences.have_tails(@later_tails)

fn Comparison.new(earlier: Vocabulary, later: Vocabulary) -> Comparison {
  claim identical(result.earlier, earlier) and identical(result.later, later)

  succession = Succession(earlier, later)
  Comparison {
    earlier,
    later,
    links: links_between(succession),
    succession,
    earlier_tails: earlier.preferences.tails(),
    later_tails: later.preferences.tails(),
  }
}

// The progress that one phrase has made in each vocabulary.
data Pair { earlier: Progress = Progress {}, later: Progress = Progress {} }

// The candidate is the command that was meant, if a preference could still choose it.
data Change { was: Id, now: Expansion, candidate: Id? }

// Ways to finish a phrase that all lead to the same change. Each word's forms are sorted, so that
// equal sets compare as equal.
data Ending { words: List<WordSet>, change: Change }

// Returns the ending with no more words, if that's a change, and then those that have more.
fn Comparison.broken_endings(
  self,
  pair: Pair,
  edit known: Map<Pair, List<Ending>>,
) -> List<Ending> {
  proved require pair.is_of(@earlier, @later) and are_known(@earlier, @later, known)
  claim pair.walk(@earlier, @later).has_endings(result) and are_known(@earlier, @later, known)

  // allow(may-not-terminate): each round of calls goes one level further down the earlier tree.
  var endings = @longer_endings(pair, edit known)
  if @change_at(pair) is some(change) { endings.insert(0, Ending { words: [], change }) }

  endings
}

// Says how a phrase that ends here has broken, if it has.
fn Comparison.change_at(self, pair: Pair) -> Change? {
  proved require pair.is_of(@earlier, @later)
  claim pair.walk(@earlier, @later).ends_with(result)

  :command(command) = @earlier.conclude(pair.earlier) else return none
  was = @earlier.words.find(command) else panic("a command's names lead to it")
  now = @later.conclude(pair.later)
  id = @succession.successor_of(command) else return Change { was, now, candidate: none }
  if now == :command(@later.words.nodes[id].phrase) { return none }
  Change { was, now, candidate: if pair.later.reaches(id) { id } else { none } }
}

// Returns the endings that have at least one more word. Phrases that have the same outlook in each
// vocabulary go on in the same ways, so each pair of outlooks is explored once.
fn Comparison.longer_endings(
  self,
  pair: Pair,
  edit known: Map<Pair, List<Ending>>,
) -> List<Ending> {
  spec walk = pair.walk(@earlier, @later)
  proved require pair.is_of(@earlier, @later) and are_known(@earlier, @later, known)
  claim walk.has_longer_endings(result) and are_known(@earlier, @later, known)

  outlook = Pair {
    earlier: @earlier.shared_outlook(pair.earlier, @earlier_tails),
    later: @later.shared_outlook(pair.later, @later_tails),
  }

  spec ahead = outlook.walk(@earlier, @later)
  prove every endings: List<Ending> {
    ahead.has_longer_endings(endings) == walk.has_longer_endings(endings)
  } by {
    outlook_has_the_endings(walk, endings)
    same_tails_have_the_endings(walk.outlook(), ahead, endings)
  }

  proof dead_end_has_no_endings(ahead)
  if outlook.earlier.readings.is_empty() { return [] }
  if known.get(outlook) is some(endings) { return endings }
  if @links.are_in_step(@earlier, @later, outlook) {
    proof in_step_has_no_endings(ahead, @links)
    known[outlook] = []
    return []
  }

  // Endings that differ only in their first word become one.
  var first_words = Map<Ending, Forms>()
  (groups, values) = @next_pairs(pair)
  for next, forms in groups {
    invariant are_known(@earlier, @later, known) and walk.has_first_words(first_words)
    invariant every done, typed in groups {
      _rest.has(done) or every form in typed { walk.has_explored(first_words, form) }
    }

    spec before = first_words
    rests = @broken_endings(next, edit known)
    add_first_words(edit first_words, forms, rests)
    proof explore(walk, before, first_words, forms, rests)
  }

  endings = endings_of(first_words, values)
  prove every form: Text {
    walk.has_explored(first_words, form) or walk.is_untried(values, form)
  } by {
    if walk.step(form).before.readings.is_empty() {
      prove every phrase: List<Text> { not walk.step(form).steps(phrase).is_broken() } by {
        dead_end(walk.step(form), phrase)
      }
    }
  }

  proof assemble(walk, first_words, values, endings)
  known[outlook] = endings
  endings
}

// Returns an outlook that's the same for all the values whose preferences have the same tails.
fn Vocabulary.shared_outlook(self, progress: Progress, tails: Tails) -> Progress {
  proved require @can_make(progress.trace()) and @preferences.have_tails(tails)
  claim @differ_only_before_tails(@outlook_of(progress.trace()), result.trace())
    and @is_orderly(result.trace())

  var outlook = @outlook(progress)
  outlook.ranks = @preferences.first_with_same_tail(tails, outlook.ranks, outlook.matched)
  outlook
}

// Groups every word that the earlier vocabulary would accept next by the Pair that it leads to. If
// a slot may come next, it also returns the values that it tried.
fn Comparison.next_pairs(self, pair: Pair) -> (Map<Pair, Forms>, Forms) {
  proved require pair.is_of(@earlier, @later)
  spec walk = pair.walk(@earlier, @later)
  claim every next, forms in result.0 { walk.has_group(next, forms) }
  claim every form: Text {
    walk.step(form).before.readings.is_empty()
      or walk.is_untried(result.1, form)
      or any _, forms in result.0 { forms.has(form) }
  }

  claim walk.has_values(result.1)

  later_menu = @later.menu(pair.later)
  var menu = @earlier.menu(pair.earlier)

  // A word that only the later vocabulary knows may have been a value.
  menu.add_as_values(later_menu)

  var groups = Map<Pair, Forms>()
  for typed, options in menu.by_word {
    invariant every next, forms in groups { walk.has_group(next, forms) }
    invariant every form, _ in menu.by_word {
      _rest.has(form)
        or walk.step(form).before.readings.is_empty()
        or any _, forms in groups { forms.has(form) }
    }

    progress = menu.try_entry(typed, options)
    if progress.readings.is_empty() { continue }
    next = Pair { earlier: progress, later: later_menu.try_word(typed) }
    prove walk.can_try(typed)
      and next.is_of(@earlier, @later)
      and next.walk(@earlier, @later) == walk.step(typed)
    groups.get_or_insert(next, []).push(typed)
  }

  prove every form: Text {
    menu.by_word.has(form)
      or if menu.slots.is_empty() {
        walk.step(form).before.readings.is_empty()
      } else {
        walk.step(form) == walk.step(other_value)
      }
  } by {
    no_entry_is_no_match(@earlier, walk.before, form)
  }

  (groups, if menu.slots.is_empty() { [] } else { menu.by_word.keys() })
}

fn add_first_words(edit first_words: Map<Ending, Forms>, forms: [Text], rests: [Ending]) {
  claim has_added(old first_words, first_words, forms, rests)

  for done, rest in rests {
    invariant has_added(old first_words, first_words, forms, rests[..done])

    first_words.get_or_insert(rest, []).extend(forms)
  }
}

fn endings_of(first_words: Map<Ending, Forms>, values: [Text]) -> List<Ending> {
  claim are_assembled(first_words, values, result)

  var endings = List<Ending>()
  for rest, forms in first_words {
    endings.push(Ending { words: [word_set(forms, values)] + rest.words, change: rest.change })
  }

  endings
}

// If `other_value` is among the forms, so is every word but the values that were tried.
fn word_set(forms: [Text], values: [Text]) -> WordSet {
  claim is_set_of(result, forms, values)

  if not forms.has(other_value) { return WordSet { forms: forms.sorted() } }
  included = Set.of(forms)
  WordSet { forms: values.filter(value => not included.has(value)).sorted(), is_negated: true }
}

fn break_for(earlier: Vocabulary, later: Vocabulary, ending: Ending) -> Break {
  proved require walk_of(earlier, later, []).leads_to(ending.words, ending.change)
  claim Pattern { words: ending.words }.is_matched(result.typed) and result.is_true(earlier, later)

  proof words_can_be_written(walk_of(earlier, later, []), ending.words, ending.change)
  typed = Pattern { words: ending.words }.text()
  proof pattern.small_pattern_is_matched(Pattern { words: ending.words }, typed)
  example = ending.words.map(set => example_of(set))
  change = ending.change
  found = Break {
    typed,
    example: example.join(" "),
    was: earlier.words.nodes[change.was].phrase,
    now: change.now,
    preference: change.candidate.map(id => Preference {
      typed,
      means: later.words.nodes[id].phrase,
    }),
  }

  proof break_is_true(earlier, later, ending, example, found)
  found
}

fn example_of(set: WordSet) -> Text {
  proved require set.can_be_written() and pattern.are_small(set.forms)
  claim set.covers(result) and pattern.is_word(result) and pattern.is_small(result)

  if not set.is_negated {
    return set.forms.min_by(form => form.char_count())
      else panic("each word of an ending has a form")
  }

  // Digits come first and then letters, so that it's nearly always one character.
  excluded = Set.of(set.forms)
  for number in 1..=set.forms.size + 1 {
    value = number.to_radix(36)
    if not excluded.has(value) { return value }
  }

  panic("there are more numbers than forms")
}
