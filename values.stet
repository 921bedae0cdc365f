part of abbrev

// What was typed for a slot, along with the slot's name, such as "<host>".
pub data Value { slot: Text, text: Text }

// A command to run, such as "ping <host>", with its values in order.
pub data Invocation {
  command: Text,
  values: List<Value>,
  // The command in full with its values in place, such as "ping 10.0.0.1".
  line: Text,
}

// Returns the command that a phrase runs, with its values. If it runs none, `expand` says why.
pub fn Vocabulary.invocation(self, phrase: Str) -> Invocation? {
  :command(command) = @expand(phrase) else return none
  id = @words.find(command) else panic("a command's names lead to it")
  typed = phrase.words().list()
  var values = List<Value>(), in_full = List<Text>()
  for at, step in @words.path_to(id) {
    node = @words.nodes[step]
    if node.is_slot {
      values.push(Value { slot: node.spellings[0], text: typed[at] })
    }

    in_full.push(if node.is_slot { typed[at] } else { node.spellings[0] })
  }

  Invocation { command, values, line: in_full.join(" ") }
}
