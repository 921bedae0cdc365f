// The terms that the claims about preferences are written in.

part of preferences

// Whether a vocabulary with these words has to accept the preference.
pub spec fn is_valid(words: Tree, preference: Preference) -> Bool {
  any id in 0..words.nodes.size {
    words.is_in_full(id, preference.means.word_list()) and can_mean(words, preference.typed, id)
  }
}

// Whether a pattern can stand for the words that lead to this one.
pub spec fn can_mean(words: Tree, typed: [u8], id: Int) -> Bool {
  parts = pattern.parts_of(typed)
  path = words.path(id)
  pattern.is_pattern(typed)
    and 0 <= id < words.nodes.size
    and (pattern.has_star(typed) or words.nodes[id].role is :command)
    and path.size == parts.size
    and every at, step in path { can_stand_for(parts[at], words.nodes[step]) }
}

pub spec fn can_stand_for(part: [u8], node: tree.Node) -> Bool {
  every form: Text {
    if pattern.includes(part, form) { tree.spells(form, node) or tree.abbreviates(form, node) }
  }
}

// Whether the rules are these preferences and no others.
pub spec fn Preferences.are(self, words: Tree, preferences: [Preference]) -> Bool {
  @rules.size == preferences.size
    and (every rule in @rules {
      any preference in preferences { rule.says(words, preference) }
    })
    and every preference in preferences {
      any rule in @rules { rule.says(words, preference) }
    }
}

spec fn Rule.says(self, words: Tree, preference: Preference) -> Bool {
  @typed.is_written(preference.typed)
    and @is_for(words)
    and words.is_in_full(@target(), preference.means.word_list())
}

spec fn Rule.target(self) -> Int { @path.last() else tree.root }

spec fn Rule.is_for(self, words: Tree) -> Bool {
  @path.size > 0 and @path.size == @typed.words.size and @path == words.path(@target())
}
