// The terms that the claims about preferences are written in.

part of preferences

// Whether a vocabulary with these words has to accept the preference.
pub spec fn is_valid(words: Tree, preference: Preference) -> Bool {
  opaque
  any id in 0..words.nodes.size {
    words.is_in_full(id, small_words(preference.means)) and can_mean(words, preference.typed, id)
  }
}

// Whether a pattern can stand for the words that lead to this one.
pub spec fn can_mean(words: Tree, typed: [u8], id: Int) -> Bool {
  parts = pattern.parts_of(typed)
  path = words.path(id)
  pattern.is_pattern(typed)
    and 0 <= id < words.nodes.size
    and (pattern.has_star(typed) or words.nodes[id].role is :command)
    and path.size == parts.size
    and every at, step in path { can_stand_for(parts[at], words.nodes[step]) }
}

pub spec fn can_stand_for(part: [u8], node: tree.Node) -> Bool {
  node.is_slot or every form: Text {
    if pattern.matches(part, form) { tree.reaches(form, node) }
  }
}

// Whether the rules are these preferences and no others.
pub spec fn Preferences.are(self, words: Tree, preferences: [Preference]) -> Bool {
  @rules.size == preferences.size
    and (every rule in @rules {
      rule.position < preferences.size and rule.says(words, preferences[rule.position])
    })
    and every position in 0..preferences.size {
      any rule in @rules { rule.position == position }
    }
}

// The one with more words is stronger, then the one with no star, and then the later one.
spec fn Rule.is_weaker(self, other: Rule) -> Bool {
  if @path.size != other.path.size { return @path.size < other.path.size }
  if @typed.is_open != other.typed.is_open { return @typed.is_open }
  @position < other.position
}

spec fn Rule.says(self, words: Tree, preference: Preference) -> Bool {
  @typed.is_matched(preference.typed)
    and @is_for(words)
    and words.is_in_full(@target(), small_words(preference.means))
}

spec fn Rule.target(self) -> Id { @path.last() else tree.root }

pub spec fn Preferences.are_for(self, words: Tree) -> Bool {
  every rule in @rules { rule.is_for(words) }
}

spec fn Rule.is_for(self, words: Tree) -> Bool {
  @path.size > 0 and @path.size == @typed.words.size and @path == words.path(@target())
}

// Whether a rule covers the phrase, and prefers this word or one above it.
spec fn Rule.chooses(self, words: Tree, phrase: tree.Phrase, id: Int) -> Bool {
  @typed.covers(phrase) and words.path(id).has(@target())
}

// Whether the strongest preference that tells two readings apart chooses the first of them.
pub spec fn Preferences.favors(
  self,
  words: Tree,
  phrase: tree.Phrase,
  id: Int,
  other: Int,
) -> Bool {
  any rank, rule in @rules {
    rule.chooses(words, phrase, id)
      and not rule.chooses(words, phrase, other)
      and every stronger in rank + 1..@rules.size {
        @rules[stronger].chooses(words, phrase, id)
          == @rules[stronger].chooses(words, phrase, other)
      }
  }
}

// Whether this is a reading of the phrase, and no preference puts another one ahead of it.
pub spec fn Preferences.leave(self, words: Tree, phrase: tree.Phrase, id: Int) -> Bool {
  words.is_reading(id, phrase) and every other in 0..words.nodes.size {
    not (words.is_reading(other, phrase) and @favors(words, phrase, other, id))
  }
}
