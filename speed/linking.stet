// Finds what a later vocabulary has left as it was, since no phrase can break there.

part of abbrev

// How the words of an earlier vocabulary are related to those of a later one.
data Links {
  // The later word that an earlier one's names lead to. No two have the same one.
  counterparts: Map<Id, Id>,
  // The earlier words under which nothing has changed, at any depth.
  intact: Set<Id> = Set(),
}

fn links_between(succession: Succession) -> Links {
  claim result.are_between(succession.earlier, succession.later)

  (earlier, later) = (succession.earlier, succession.later)
  var links = Links { counterparts: counterparts_between(earlier.words, later.words) }

  // A word comes after its parent, so its children are settled before it is.
  for id in reverse 0..earlier.words.nodes.size {
    invariant links.are_between(earlier, later)

    if links.are_children_unchanged(succession, id) { links.intact.add(id) }
  }

  links
}

// Whether a word's counterpart has just the counterparts of its children, with nothing changed in
// them or under them.
fn Links.are_children_unchanged(self, succession: Succession, id: Id) -> Bool {
  claim if result {
    @have_same_children(succession.earlier, succession.later, id)
  }

  (earlier, later) = (succession.earlier, succession.later)
  counterpart = @counterparts.get(id) else return false
  children = earlier.words.nodes[id].children
  @are_intact_pairs(children, later.words.nodes[counterpart].children)
    and children.all(child => @is_word_unchanged(succession, child))
}

// Whether nothing has changed under the earlier words, and the later ones are their counterparts.
fn Links.are_intact_pairs(self, ids: [Id], later_ids: [Id]) -> Bool {
  claim if result { @have_intact_pairs(ids, later_ids) }

  ids.size == later_ids.size
    and ids.all(id => @intact.has(id) and @counterparts.has(id))
    and ids.filter_map(id => @counterparts.get(id)).sorted() == later_ids
}

// Whether a word's counterpart is matched as it is, and is the same command if it was one.
fn Links.is_word_unchanged(self, succession: Succession, id: Id) -> Bool {
  claim if result { @have_same_word(succession.earlier, succession.later, id) }

  (earlier, later) = (succession.earlier, succession.later)
  counterpart = @counterparts.get(id) else return false
  node = earlier.words.nodes[id]
  node.is_matched_like(later.words.nodes[counterpart])
    and (node.role is not :command or succession.successor_of(node.phrase) == counterpart)
}

// Whether a phrase has got to the same place in both vocabularies, and all that lies ahead of it is
// the same. Then no more words can break it.
fn Links.are_in_step(self, earlier: Vocabulary, later: Vocabulary, pair: Pair) -> Bool {
  proved require earlier.is_orderly(pair.earlier.trace()) and later.is_orderly(pair.later.trace())
  claim if result { pair.walk(earlier, later).is_in_step(self) }

  (before, after) = (pair.earlier, pair.later)

  // Before the first word, a progress doesn't list its preferences.
  0 < before.matched == after.matched
    and @are_intact_pairs(before.readings, after.readings)
    and (after.hazards.is_empty() or before.readings.all(id => {
      danger.find(before.hazards, id) is not none
        or (@counterparts.get(id) is some(counterpart)
          and danger.find(after.hazards, counterpart) is none)
    }))
    and earlier.preferences.are_tails_mirrored(
      before.ranks, later.preferences, after.ranks, before.matched, @counterparts,
    )
}
