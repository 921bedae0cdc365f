part of abbrev

// What was typed for a slot, along with the slot's name, such as "<host>".
pub data Value { slot: Text, text: Text }

// A command to run, such as "ping <host>", with its values in order.
pub data Invocation {
  command: Text,
  values: List<Value>,
  // The command in full with its values in place, such as "ping 10.0.0.1".
  line: Text,
}

// Returns the command that a phrase runs, with its values. If it runs none, `expand` says why.
pub fn Vocabulary.invocation(self, phrase: Str) -> Invocation? {
  spec words = phrase.word_list()
  spec small = small_words(phrase)

  // There's one just when the phrase expands to a command, and it's for that command.
  claim (result is not none) == (@expand(phrase) is :command(_))
  claim if result is some(found) { @expand(phrase) == :command(found.command) }

  // The values and the line are what was typed, and no word beside a slot could have had its value.
  claim if result is some(found) {
    any id, node in @words.nodes {
      node.phrase == found.command
        and @has_values(@words.path(id), words, found.values)
        and @is_line(@words.path(id), words, found.line.word_list())
    }
  }

  :command(command) = @expand(phrase) else return none
  id = @words.find(command) else panic("a command's names lead to it")
  prove @words.nodes[id].phrase == command and @words.is_reading(id, small)
  proof tree.path_is_read(@words, id, small)
  proof pattern.words_in_small_letters(phrase)
  spec path = @words.path(id)
  typed = phrase.words().list()
  var values = List<Value>(), in_full = List<Text>()
  for at, step in @words.path_to(id) {
    invariant @has_values(path[..at], words, values)
    invariant @is_line(path[..at], words, in_full) and pattern.are_words(in_full)

    prove @words.is_reading(step, small[..at + 1])
    node = @words.nodes[step]
    if node.is_slot { values.push(Value { slot: node.name, text: typed[at] }) }

    in_full.push(if node.is_slot { typed[at] } else { node.name })
  }

  proof pattern.words_rejoin(in_full)
  Invocation { command, values, line: in_full.join(" ") }
}
