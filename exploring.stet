// Tries every word that could follow a phrase, as `shorten` and `compare` do. `expand` uses none of
// this.

part of abbrev

// Returns the part of a phrase's progress that matters if another word follows. That leaves out
// the readings that have no children and the preferences that end here, of which there may be one
// for each of thousands of words or values.
fn Vocabulary.outlook(self, progress: Progress) -> Progress {
  proved require @can_make(progress.trace())
  claim result.trace() == @outlook_of(progress.trace())
  claim @is_orderly(result.trace())

  if progress.readings.is_empty() { return progress }
  readings = progress.readings.filter(id => @words.has_children(id))
  if readings.is_empty() { return Progress { matched: progress.matched, readings } }
  Progress {
    matched: progress.matched,
    readings,
    hazards: progress.hazards.filter(hazard => @words.has_children(hazard.reading)),
    ranks: @preferences.unfinished(progress.ranks, progress.matched),
  }
}

// Stands for every value that no word starts with and no preference names, since they all make the
// same progress. Its space keeps it from being anything else.
const other_value: Text = "other value"

// Returns each word that could follow a phrase, with the options to match it against. Any word
// that's left out makes the same progress as `other_value`, which is there if a slot may follow.
fn Vocabulary.options_by_word(self, progress: Progress, slots: [Id]) -> Map<Text, List<Id>> {
  proved require @can_make(progress.trace()) and slots == @words.slots_of(progress.readings)
  claim @has_options(progress.trace(), result)
  claim if slots.is_empty() { not result.has(other_value) }

  var options = @words.next_words_by_form(progress.readings)
  if not slots.is_empty() {
    add_values(edit options, @preferences.forms_at(progress.ranks, progress.matched))
    add_values(edit options, [other_value])
  }

  prove every form: Text {
    options.has(form) or @step(progress.trace(), form) == @step(progress.trace(), other_value)
  } by {
    unnamed_word_is_other_value(self, progress.trace(), form)
  }

  options
}

// Returns a phrase's preferences by the values that they could cover next, if a slot may follow.
fn Vocabulary.shortlists(self, progress: Progress, slots: [Id]) -> Shortlists? {
  proved require @can_make(progress.trace())
  claim if result is some(lists) {
    not slots.is_empty() and @preferences.are_shortlisted(progress.ranks, progress.matched, lists)
  }

  if slots.is_empty() or progress.ranks.is_empty() { return none }
  @preferences.shortlists(progress.ranks, progress.matched)
}

// Reads one of the many words that are tried after a phrase. If it can only be a value, that takes
// just the preferences on its shortlist.
fn Vocabulary.try_word(
  self,
  progress: Progress,
  options: [Id],
  slots: [Id],
  shortlists: Shortlists?,
  typed: Str,
) -> Progress {
  proved require @can_make(progress.trace()) and typed.size > 0
  proved require slots == @words.slots_of(progress.readings)
  proved require options == @words.filed_under(@words.children_of(progress.readings), typed)
  proved require if shortlists is some(lists) {
    not slots.is_empty() and @preferences.are_shortlisted(progress.ranks, progress.matched, lists)
  }

  claim result.trace() == @step(progress.trace(), typed)

  if options.is_empty() and shortlists is some(lists) {
    narrowed = Progress { ..progress, ranks: lists.get(typed) }
    proof shortlist_is_enough(self, progress, narrowed, lists, typed)
    proof entry_is_enough(self, narrowed.trace(), typed)
    return @advance_among(narrowed, options, slots, typed)
  }

  @advance_among(progress, options, slots, typed)
}

fn add_values(edit options: Map<Text, List<Id>>, values: [Text]) {
  claim every form: Text {
    options.has(form) == ((old options).has(form) or values.has(form))
      and (options.get(form) else []) == ((old options).get(form) else [])
  }

  for value in values { _ = options.get_or_insert(value, []) }
}
