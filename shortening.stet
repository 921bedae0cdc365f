part of abbrev

// Returns a phrase with the fewest characters that expands to this command, which has to be given
// in full. Returns none if it isn't a command. The phrase keeps each slot's name, and works with
// any values in their places that the command takes when it's typed in full.
pub fn Vocabulary.shorten(self, command: Str) -> Text? {
  // Each command has a short form, whichever full spellings it's given by, and that expands back.
  claim every id, node in @words.nodes {
    if node.role is :command
        and (command == node.phrase or @words.is_in_full(id, small_words(command))) {
      result is some(short) and @expand(short) == :command(node.phrase)
    }
  }

  // It has each slot's name in its place, and expands back with any values that the slots take.
  claim every id, node in @words.nodes {
    if @words.is_in_full(id, small_words(command)) and result is some(short) {
      @fills(id, short.word_list(), small_words(short)) and every line: Text {
        if @fills(id, short.word_list(), small_words(line)) {
          @expand(line) == :command(node.phrase)
        }
      }
    }
  }

  // Nothing else has one.
  claim result is none or any id, node in @words.nodes {
    node.role is :command and @words.is_in_full(id, small_words(command))
  }

  id = try @command_id(command)

  // How short a word can be depends on the others, so every combination is tried.
  var shortest = Map<Outcomes, Text>()
  shortest[Outcomes([Progress {}])] = ""
  var known = Map<Progress, Bool>()
  path = @words.path_to(id)
  proof tree.path_is_linked(@words, id)
  for done in 0..path.size {
    invariant @are_traced(shortest, if done == 0 { root } else { path[done - 1] })
    invariant has_no_doubt(shortest, if done == 0 { root } else { path[done - 1] })

    shortest = @extend_phrases(shortest, path[done..], edit known)
  }

  wanted = Expansion.command(@words.nodes[id].phrase)
  var phrases = List<Text>()
  for outcomes, phrase in shortest {
    invariant every found in phrases { @always_concludes(id, found, wanted) }
    invariant not phrases.is_empty()
      or every key, _ in shortest { _rest.has(key) or not only_reach(key.made, id) }

    prove if only_reach(outcomes.made, id) {
      every progress in outcomes.made { @concludes(progress.trace(), wanted) }
    } by {
      prove every progress in outcomes.made { @concludes(progress.trace(), wanted) } by {
        sole_reading_is_concluded(self, progress.trace(), id)
      }
    }

    if outcomes.made.all(progress => @conclude(progress) == wanted) {
      proof outcomes_conclude(self, outcomes.made, phrase, id, wanted)
      phrases.push(phrase)
    }
  }

  prove not phrases.is_empty()
  phrases.min_by(phrase => phrase.char_count())
}

// Each progress that a phrase can make, depending on its values. With no slots, there's just one.
//
// The last slot's values may have made thousands, which later words often bring together. So each
// is kept once, and `places` says which of them those values have come to. Phrases that differ in
// that are kept apart, which decides among short forms of the same length.
data Outcomes { made: List<Progress>, places: List<Size> }

fn Outcomes.new(take made: List<Progress>) -> Outcomes {
  Outcomes { places: List.filled_by(made.size, place => place), made }
}

// Keeps the first progress with each key, in place of the others that have it.
fn Outcomes.deduped_by(take self, keys: [Progress]) -> Outcomes {
  proved require keys.size == @made.size
  claim are_deduped_by(@made, keys, result.made)

  if keys.size == 1 { return self }
  var made = List<Progress>(), moved = List<Size>(), by_key = Map<Progress, Size>()
  for done, key in keys {
    invariant every at in 0..done { by_key.has(keys[at]) }
    invariant every known, _ in by_key { has_first(@made, keys, made, known) }

    if by_key.get(key) is some(place) {
      moved.push(place)
    } else {
      by_key[key] = made.size
      moved.push(made.size)
      made.push(@made[done])
    }
  }

  Outcomes { made, places: @places.map(place => moved[place]) }
}

// Puts the next progress in place of each one.
fn Outcomes.moved_to(self, next: [Progress]) -> Outcomes {
  claim every progress: Progress { result.made.has(progress) == next.has(progress) }

  Outcomes { made: next, places: @places }.deduped_by(next)
}

// Outcomes with the same outlook go on alike, so only one of them has to be followed.
fn Vocabulary.samples_of(self, outcomes: Outcomes) -> Outcomes {
  proved require @can_make_all(outcomes.made)
  claim @are_samples(outcomes.made, result.made)

  outcomes.deduped_by(outcomes.made.map(progress => @outlook(progress)))
}

// Whether it's plain that no way of typing the rest of a command works with every value. Each slot
// multiplies a phrase's outcomes by the values that its preferences name, so it pays to ask first.
fn Vocabulary.is_hopeless(
  self,
  outcomes: [Progress],
  rest: [Id],
  edit known: Map<Progress, Bool>,
) -> Bool {
  proved require @can_make_all(outcomes) and @words.has_all(rest) and rest.size > 0
  claim if result {
    any progress in outcomes { progress.readings.size != 1 }
  }

  // One outcome that fails is enough. Preferences are what settle a doubt, so the one that has the
  // fewest left, typically for values that none of them names, is the likeliest to. A wrong guess
  // only costs time, since `shorten` checks every outcome in the end.
  progress = outcomes.min_by(each => each.ranks.size) else return false

  // With no preferences there's nothing to multiply, and with no doubt the full words will do.
  not progress.ranks.is_empty()
    and progress.readings.size != 1
    and not @can_finish(progress, rest, edit known)
}

// Whether some way of typing the rest of a command runs it, with `other_value` for each slot.
fn Vocabulary.can_finish(
  self,
  progress: Progress,
  rest: [Id],
  edit known: Map<Progress, Bool>,
) -> Bool {
  proved require @can_make(progress.trace()) and @words.has_all(rest) and rest.size > 0
  decreases rest.size

  outlook = @outlook(progress)
  if known.get(outlook) is some(answer) { return answer }
  node = @words.nodes[rest[0]]
  prompt = @prompt(progress)
  forms: List<Text> = if node.is_slot { [other_value] } else { node.forms() }
  var works = false

  // The longest forms are the likeliest to work.
  for _, typed in reverse forms {
    next = prompt.advance(typed)
    works = if rest.size == 1 {
      @conclude(next) == :command(node.phrase)
    } else {
      // allow(deep-input): each call has one word fewer of a command.
      next.reaches(rest[0]) and @can_finish(next, rest[1..], edit known)
    }

    if works { break }
  }

  known[outlook] = works
  works
}

// Follows each phrase with each way of typing the first of the words that are left. Phrases that
// have the same outcomes are interchangeable, so only the shortest of them is kept.
fn Vocabulary.extend_phrases(
  self,
  phrases: Map<Outcomes, Text>,
  rest: [Id],
  edit known: Map<Progress, Bool>,
) -> Map<Outcomes, Text> {
  proved require rest.size > 0 and rest[0] != root and @words.has_all(rest)
  spec parent = @words.nodes[rest[0]].parent
  proved require @are_traced(phrases, parent) and has_no_doubt(phrases, parent)
  claim @are_traced(result, rest[0]) and has_no_doubt(result, rest[0])

  var extended = Map<Outcomes, Text>()
  word = rest[0]
  node = @words.nodes[word]
  forms: List<Text> = if node.is_slot { [node.name] } else { node.forms() }
  spec full = if node.is_slot { node.name } else { node.spellings[0] }
  prove forms.has(full)
  for outcomes, phrase in phrases {
    invariant @are_traced(extended, word)
    invariant every key, _ in phrases {
      if only_reach(key.made, parent) and not _rest.has(key) { has_no_doubt(extended, word) }
    }

    if node.is_slot and @is_hopeless(outcomes.made, rest, edit known) { continue }
    spec had_one = has_no_doubt(extended, word)
    samples = @samples_of(outcomes)
    prompts = samples.made.map(progress => @prompt(progress))
    prove node.is_slot or pattern.are_small(forms)
    for done, typed in forms {
      invariant @are_traced(extended, word)
      invariant if had_one or (only_reach(outcomes.made, parent) and forms[..done].has(full)) {
        has_no_doubt(extended, word)
      }

      prove pattern.is_form(typed) and (node.is_slot or pattern.is_small(typed))
      after = if node.is_slot {
        @after_values(samples.made, word)
      } else {
        @after_word(prompts, word, typed)
      }

      made = after else continue
      next = if node.is_slot { Outcomes(made) } else { samples.moved_to(made) }
      prove every progress: Progress { next.made.has(progress) == made.has(progress) }
      proof same_outcomes(self, samples.made, made, next.made, word)
      longer: Text = if phrase.is_empty() { typed } else { "{phrase} {typed}" }
      proof outcomes_grow(self, outcomes.made, samples.made, next.made, phrase, typed, longer, word)
      edit best = extended.get_or_insert(next, longer)
      if longer.char_count() < best.char_count() { best = longer }
    }
  }

  extended
}

// Returns the outcomes after one way of typing a word, or none if one of them doesn't reach it.
fn Vocabulary.after_word(self, prompts: [Prompt], word: Id, typed: Str) -> List<Progress>? {
  spec outcomes = progress_of(prompts)
  proved require 0 < word < @words.nodes.size and not @words.nodes[word].is_slot and typed.size > 0
  proved require every prompt in prompts { identical(prompt.vocabulary, self) }
  claim if result is some(after) {
    @can_make_all(after) and all_reach(after, word) and @follow_on(outcomes, typed, after)
  }

  claim if only_reach(outcomes, @words.nodes[word].parent)
      and typed == @words.nodes[word].spellings[0] {
    result is some(after) and only_reach(after, word)
  }

  var after = List<Progress>()
  for at, prompt in prompts {
    invariant after.size == at and all_reach(after, word)

    proof full_word_leaves_no_doubt(self, prompt.progress.trace(), word, typed)
    next = prompt.advance(typed)
    if not next.reaches(word) { return none }
    after.push(next)
  }

  after
}

// Returns the outcomes after every value that a slot takes, or none if one of them doesn't reach
// it.
fn Vocabulary.after_values(self, outcomes: [Progress], slot: Id) -> List<Progress>? {
  proved require 0 < slot < @words.nodes.size and @words.nodes[slot].is_slot
  proved require @can_make_all(outcomes) and all_reach(outcomes, @words.nodes[slot].parent)
  claim if result is some(after) {
    @can_make_all(after) and all_reach(after, slot) and every value: Text {
      if @words.takes(slot, value) { @follow_on(outcomes, value, after) }
    }
  }

  claim if only_reach(outcomes, @words.nodes[slot].parent) {
    result is some(after) and only_reach(after, slot)
  }

  spec is_sure = only_reach(outcomes, @words.nodes[slot].parent)
  var after = Set<Progress>()
  for done, progress in outcomes {
    invariant every next in after {
      @can_make(next.trace())
        and next.readings.has(slot)
        and (next.readings == [slot] or not is_sure)
    }

    invariant every before in outcomes[..done] {
      every value: Text {
        if @words.takes(slot, value) { has_trace(after, @step(before.trace(), value)) }
      }
    }

    menu = @menu(progress)
    spec earlier = after
    for typed, options in menu.by_word {
      invariant every next in after {
        @can_make(next.trace())
          and next.readings.has(slot)
          and (next.readings == [slot] or not is_sure)
      }

      invariant every next in earlier { after.has(next) }
      invariant every value, _ in menu.by_word {
        if @words.takes(slot, value) and not _rest.has(value) {
          has_trace(after, @step(progress.trace(), value))
        }
      }

      proof full_word_leaves_no_doubt(self, progress.trace(), slot, typed)
      prove options == @words.filed_under(@words.children_of(progress.readings), typed)
      if @words.captures(options, slot, typed) { continue }
      next = menu.try_entry(typed, options)
      prove next.trace() == @step(progress.trace(), typed)
      if not next.reaches(slot) { return none }
      spec known = after
      after.add(next)
      prove has_trace(after, @step(progress.trace(), typed))
        and every each in known { after.has(each) }
    }

    proof other_value_starts_nothing(@words)
    prove menu.slots.has(slot) and @words.takes(slot, other_value)
    prove menu.by_word.has(other_value) and has_trace(after, @step(progress.trace(), other_value))
    prove every value: Text {
      if @words.takes(slot, value) { has_trace(after, @step(progress.trace(), value)) }
    }
  }

  after.keys()
}
