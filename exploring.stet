// Tries every word that could follow a phrase, as `shorten` and `compare` do. `expand` uses none of
// this.

part of abbrev

// Returns the part of a phrase's progress that matters if another word follows. That leaves out
// the readings that have no children and the preferences that end here, of which there may be one
// for each of thousands of words or values.
fn Vocabulary.outlook(self, progress: Progress) -> Progress {
  proved require @can_make(progress.trace())
  claim result.trace() == @outlook_of(progress.trace())
  claim @is_orderly(result.trace())

  if progress.readings.is_empty() { return progress }
  readings = progress.readings.filter(id => @words.has_children(id))
  if readings.is_empty() { return Progress { matched: progress.matched, readings } }
  Progress {
    matched: progress.matched,
    readings,
    hazards: progress.hazards.filter(hazard => @words.has_children(hazard.reading)),
    ranks: @preferences.unfinished(progress.ranks, progress.matched),
  }
}

// Stands for every value that no word starts with and no preference names, since they all make the
// same progress. Its space keeps it from being anything else.
const other_value: Text = "other value"

// A phrase with every word that's worth trying after it. It's a Prompt for when there are many to
// try, since each word is only matched against what's filed under it.
type Menu {
  vocabulary: read Vocabulary,
  progress: read Progress,
  // Each word, with the options that it starts. Any word that's left out makes the same progress as
  // `other_value`, which is here if a slot may follow.
  by_word: Map<Text, List<Id>>,
  slots: List<Id>,
  // The phrase's preferences, by the values that they could cover next, if a slot may follow.
  shortlists: Shortlists?,
}
  claim @vocabulary.can_make(@progress.trace())
  claim @vocabulary.has_options(@progress.trace(), @by_word)
  claim @slots == @vocabulary.words.slots_of(@progress.readings)
  claim if @slots.is_empty() { not @by_word.has(other_value) }
  claim if @shortlists is some(lists) {
    not @slots.is_empty()
      and @vocabulary.preferences.are_shortlisted(@progress.ranks, @progress.matched, lists)
  }

fn Vocabulary.menu(self, progress: Progress) -> Menu {
  proved require @can_make(progress.trace())
  claim identical(result.vocabulary, self) and result.progress == progress
  claim @has_options(progress.trace(), result.by_word)

  slots = @words.next_slots(progress.readings)
  var by_word = @words.next_words_by_form(progress.readings), shortlists: Shortlists? = none
  if not slots.is_empty() {
    add_values(edit by_word, @preferences.forms_at(progress.ranks, progress.matched))
    add_values(edit by_word, [other_value])
    if not progress.ranks.is_empty() {
      shortlists = @preferences.shortlists(progress.ranks, progress.matched)
    }
  }

  prove every form: Text {
    by_word.has(form) or @step(progress.trace(), form) == @step(progress.trace(), other_value)
  } by {
    unnamed_word_is_other_value(self, progress.trace(), form)
  }

  Menu { vocabulary: self, progress, by_word, slots, shortlists }
}

// Adds another menu's words to this one's, if a slot could take them as values.
fn Menu.add_as_values(edit self, other: Menu) {
  claim identical(@vocabulary, old @vocabulary) and @progress == old @progress
  claim @slots.is_empty() or every form, _ in other.by_word { @by_word.has(form) }

  if not @slots.is_empty() { add_values(edit @by_word, other.by_word.keys()) }
}

fn add_values(edit by_word: Map<Text, List<Id>>, values: [Text]) {
  claim every form: Text {
    by_word.has(form) == ((old by_word).has(form) or values.has(form))
      and (by_word.get(form) else []) == ((old by_word).get(form) else [])
  }

  for value in values { _ = by_word.get_or_insert(value, []) }
}

// Reads one more word, which needn't be on the menu.
fn Menu.try_word(self, typed: Text) -> Progress {
  proved require typed.size > 0
  claim result.trace() == @vocabulary.step(@progress.trace(), typed)

  @try_entry(typed, @by_word.get(typed) else [])
}

// The same, for a loop over `by_word`, which needn't look each word up again. If the word can only
// be a value, it takes just the preferences on its shortlist.
inline fn Menu.try_entry(self, typed: Text, options: [Id]) -> Progress {
  proved require typed.size > 0 and options == (@by_word.get(typed) else [])
  claim result.trace() == @vocabulary.step(@progress.trace(), typed)

  if options.is_empty() and @shortlists is some(lists) {
    narrowed = Progress { ..@progress, ranks: lists.get(typed) }
    proof shortlist_is_enough(@vocabulary, @progress, narrowed, lists, typed)
    proof entry_is_enough(@vocabulary, narrowed.trace(), typed)
    return @vocabulary.advance_among(narrowed, options, @slots, typed)
  }

  @vocabulary.advance_among(@progress, options, @slots, typed)
}
