part of abbrev

// Returns a phrase with the fewest characters that expands to this command, which has to be given
// in full. Returns none if it isn't a command.
pub fn Vocabulary.shorten(self, command: Str) -> Text? {
  // Each command has a short form, whichever full spellings it's given by, and that expands back.
  claim every id, node in @words.nodes {
    if node.role is :command
        and (command == node.phrase or @words.is_in_full(id, command.word_list())) {
      result is some(short) and @expand(short) == :command(node.phrase)
    }
  }

  // Nothing else has one.
  claim result is none or any id, node in @words.nodes {
    node.role is :command and @words.is_in_full(id, command.word_list())
  }

  prove every id, node in @words.nodes { @words.is_in_full(id, node.phrase.word_list()) } by {
    tree.names_are_in_full(@words, id)
  }

  id = try @command_id(command)

  // How short a word can be depends on the others, so every combination is tried.
  var shortest = Map.of_pairs([(Progress {}, Text(""))])
  path = @words.path_to(id)
  proof tree.path_is_linked(@words, id)
  for done, word in path {
    invariant @are_traced(shortest)
    invariant has_no_doubt(shortest, if done == 0 { root } else { path[done - 1] })

    shortest = @extend_phrases(shortest, word)
  }

  wanted = Expansion.command(@words.nodes[id].phrase)
  var phrases = List<Text>()
  for progress, phrase in shortest {
    invariant every found in phrases { @concludes(@trace(found.word_list()), wanted) }
    invariant not phrases.is_empty()
      or every key, _ in shortest { _rest.has(key) or key.readings != [id] }

    proof if progress.readings == [id] { sole_reading_is_concluded(self, progress.trace(), id) }
    if @conclude(progress) == wanted { phrases.push(phrase) }
  }

  prove not phrases.is_empty()
  prove every phrase in phrases { @concludes(@trace(phrase.word_list()), wanted) }
  phrases.min_by(phrase => phrase.char_count())
}

// Follows each phrase with each way of typing a word. Phrases that make the same progress are
// interchangeable, so only the shortest of them is kept.
fn Vocabulary.extend_phrases(self, phrases: Map<Progress, Text>, word: Id) -> Map<Progress, Text> {
  proved require 0 < word < @words.nodes.size and @are_traced(phrases)
  proved require has_no_doubt(phrases, @words.nodes[word].parent)
  claim @are_traced(result) and has_no_doubt(result, word)

  var extended = Map<Progress, Text>()
  forms = @words.nodes[word].forms()
  prove forms.has(@words.nodes[word].spellings[0])
  for progress, phrase in phrases {
    invariant @are_traced(extended)
    invariant every key, _ in phrases {
      if key.readings == [@words.nodes[word].parent] and not _rest.has(key) {
        has_no_doubt(extended, word)
      }
    }

    options = @words.next_words(progress.readings)
    spec had_one = has_no_doubt(extended, word)
    for done, typed in forms {
      invariant @are_traced(extended)
      invariant if had_one
          or (progress.readings == [@words.nodes[word].parent]
            and forms[..done].has(@words.nodes[word].spellings[0])) {
        has_no_doubt(extended, word)
      }

      next = @advance(progress, options, [], typed)
      proof full_word_leaves_no_doubt(self, progress.trace(), word)
      if not next.reaches(word) { continue }
      longer: Text = if phrase.is_empty() { typed } else { "{phrase} {typed}" }
      proof traces_grow(self, phrase, typed)
      edit best = extended.get_or_insert(next, longer)
      if longer.char_count() < best.char_count() { best = longer }
    }
  }

  extended
}
