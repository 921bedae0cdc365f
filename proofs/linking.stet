// Lemmas about the parts of two vocabularies that are the same.

part of abbrev

// What `are_intact_pairs` finds.
spec fn Links.have_intact_pairs(self, ids: [Id], later_ids: [Id]) -> Bool {
  tree.are_counterparts(@counterparts, ids, later_ids) and every id in ids { @intact.has(id) }
}

// What `is_word_unchanged` finds.
spec fn Links.have_same_word(self, earlier: Vocabulary, later: Vocabulary, id: Id) -> Bool {
  counterpart = @counterparts.get(id) else return false
  if id >= earlier.words.nodes.size or counterpart >= later.words.nodes.size { return false }
  node = earlier.words.nodes[id]
  node.is_matched_like(later.words.nodes[counterpart])
    and (node.role is not :command or later.is_successor(earlier, counterpart, node.phrase))
}

// What `links_between` returns.
spec fn Links.are_between(self, earlier: Vocabulary, later: Vocabulary) -> Bool {
  opaque
  earlier.words.is_paired(later.words, @counterparts)
    and every id in @intact { @have_same_children(earlier, later, id) }
}

spec fn Links.have_same_children(self, earlier: Vocabulary, later: Vocabulary, id: Id) -> Bool {
  counterpart = @counterparts.get(id) else return false
  if id >= earlier.words.nodes.size or counterpart >= later.words.nodes.size { return false }
  children = earlier.words.nodes[id].children
  @have_intact_pairs(children, later.words.nodes[counterpart].children)
    and every child in children { @have_same_word(earlier, later, child) }
}

// Whether a reading is only a hazard in the later vocabulary if it was one in the earlier.
spec fn Links.add_no_hazard(self, ids: [Id], before: [Hazard], after: [Hazard]) -> Bool {
  every id in ids {
    danger.is_hazard(before, id)
      or (@counterparts.get(id) is some(counterpart) and not danger.is_hazard(after, counterpart))
  }
}

// What `are_in_step` finds.
spec fn Walk.is_in_step(self, links: Links) -> Bool {
  0 < @before.matched == @after.matched
    and tree.has_no_repeats(@after.readings)
    and links.have_intact_pairs(@before.readings, @after.readings)
    and links.add_no_hazard(@before.readings, @before.hazards, @after.hazards)
    and @earlier.preferences.have_mirrored_tails(
      @before.ranks, @later.preferences, @after.ranks, @before.matched, links.counterparts,
    )
}

spec fn Walk.has_same_words(self, links: Links) -> Bool {
  every id in @before.readings { links.have_same_word(@earlier, @later, id) }
}

// Whether the same words may follow in both vocabularies, and a typed word does the same to each.
spec fn Links.have_same_options(
  self,
  earlier: Vocabulary,
  later: Vocabulary,
  ids: [Id],
  later_ids: [Id],
) -> Bool {
  options = earlier.words.children_of(ids)
  @have_intact_pairs(options, later.words.children_of(later_ids))
    and every id in options { @have_same_word(earlier, later, id) }
}

proof fn options_pair_up(
  links: Links,
  earlier: Vocabulary,
  later: Vocabulary,
  ids: [Id],
  later_ids: [Id],
) {
  require links.are_between(earlier, later), links.have_intact_pairs(ids, later_ids)
  claim links.have_same_options(earlier, later, ids, later_ids)

  (options, later_options) = (earlier.words.children_of(ids), later.words.children_of(later_ids))
  prove every id in options {
    links.intact.has(id)
      and links.have_same_word(earlier, later, id)
      and links.counterparts.get(id) is some(counterpart)
      and later_options.has(counterpart)
  } by {
    parent = earlier.words.nodes[id].parent
    prove links.have_same_children(earlier, later, parent)
      and earlier.words.nodes[parent].children.has(id)
  }

  prove every counterpart in later_options {
    any id in options { links.counterparts.get(id) == counterpart }
  } by {
    above = later.words.nodes[counterpart].parent
    parent = ids.first_where(each => links.counterparts.get(each) == above) else never
    prove links.have_same_children(earlier, later, parent)
      and later.words.nodes[above].children.has(counterpart)
    id = earlier.words.nodes[parent].children.first_where(
      each => links.counterparts.get(each) == counterpart
    ) else never
    prove options.has(id)
  }
}

proof fn counterpart_is_read_alike(
  links: Links,
  earlier: Vocabulary,
  later: Vocabulary,
  ids: [Id],
  later_ids: [Id],
  typed: [u8],
  id: Id,
  counterpart: Id,
) {
  (words, others) = (earlier.words, later.words)

  require words.is_paired(others, links.counterparts),
    links.have_same_options(earlier, later, ids, later_ids)
  require words.children_of(ids).has(id), links.counterparts.get(id) == counterpart

  claim words.readings_after(ids, typed).has(id)
    == others.readings_after(later_ids, typed).has(counterpart)

  (options, later_options) = (words.children_of(ids), others.children_of(later_ids))
  prove every rival in options {
    links.counterparts.get(rival) is some(same)
      and later_options.has(same)
      and tree.spells(typed, words.nodes[rival]) == tree.spells(typed, others.nodes[same])
      and tree.abbreviates(typed, words.nodes[rival]) == tree.abbreviates(typed, others.nodes[same])
      and (words.nodes[rival].parent == words.nodes[id].parent)
        == (others.nodes[same].parent == others.nodes[counterpart].parent)
  }

  prove (any rival in options { tree.spells(typed, words.nodes[rival]) })
    == any same in later_options { tree.spells(typed, others.nodes[same]) }
  prove (any rival in options {
    words.nodes[rival].parent == words.nodes[id].parent
      and tree.abbreviates(typed, words.nodes[rival])
  })
    == any same in later_options {
      others.nodes[same].parent == others.nodes[counterpart].parent
        and tree.abbreviates(typed, others.nodes[same])
    }

  prove words.slots_of(ids).has(id) == others.slots_of(later_ids).has(counterpart)
  prove words.matching(options, words.slots_of(ids), typed).has(id)
    == others.matching(later_options, others.slots_of(later_ids), typed).has(counterpart)
}

proof fn readings_pair_up(
  links: Links,
  earlier: Vocabulary,
  later: Vocabulary,
  ids: [Id],
  later_ids: [Id],
  typed: [u8],
) {
  require links.are_between(earlier, later), links.have_intact_pairs(ids, later_ids)

  (readings, later_readings) =
    (earlier.words.readings_after(ids, typed), later.words.readings_after(later_ids, typed))
  claim links.have_intact_pairs(readings, later_readings)
  claim every id in readings { links.have_same_word(earlier, later, id) }
  claim preferring.agree_on(links.counterparts, readings, later_readings)

  options_pair_up(links, earlier, later, ids, later_ids)
  prove earlier.words.is_paired(later.words, links.counterparts)
  prove every id, counterpart in links.counterparts {
    if earlier.words.children_of(ids).has(id) {
      readings.has(id) == later_readings.has(counterpart)
    }
  } by {
    counterpart_is_read_alike(links, earlier, later, ids, later_ids, typed, id, counterpart)
  }

  prove every id in readings { earlier.words.children_of(ids).has(id) }
  prove every counterpart in later_readings { later.words.children_of(later_ids).has(counterpart) }
  prove every counterpart in later_readings {
    any id in readings { links.counterparts.get(id) == counterpart }
  } by {
    id = earlier.words.children_of(ids)
        .first_where(each => links.counterparts.get(each) == counterpart)
      else never
    prove readings.has(id)
  }
}

proof fn step_stays_in_step(walk: Walk, links: Links, typed: [u8]) {
  require links.are_between(walk.earlier, walk.later), walk.is_in_step(links)

  next = walk.step(typed)
  claim next.before.readings.is_empty() or (next.is_in_step(links) and next.has_same_words(links))

  (earlier, later, before, after) = (walk.earlier, walk.later, walk.before, walk.after)
  (words, others) = (earlier.words, later.words)
  (readings, later_ids) =
    (words.readings_after(before.readings, typed), others.readings_after(after.readings, typed))
  hazards =
    danger.advanced(words, before.hazards, before.matched, typed, readings, words.nodes.size)
  later_hazards =
    danger.advanced(others, after.hazards, after.matched, typed, later_ids, others.nodes.size)
  prove next.before == earlier.step(before, typed) and next.after == later.step(after, typed)
  if not next.before.readings.is_empty() {
    readings_pair_up(links, earlier, later, before.readings, after.readings, typed)
    prove words.is_paired(others, links.counterparts)
    prove every id in readings {
      danger.is_hazard(hazards, id)
        or (links.counterparts.get(id) is some(counterpart)
          and not danger.is_hazard(later_hazards, counterpart))
    } by {
      counterpart = links.counterparts.get(id) else never
      danger.hazard_is_found(words, before.hazards, before.matched, typed, readings, id)
      danger.hazard_is_found(others, after.hazards, after.matched, typed, later_ids, counterpart)
      prove before.readings.has(words.nodes[id].parent)
        and links.counterparts.get(words.nodes[id].parent) == others.nodes[counterpart].parent
      prove links.have_same_word(earlier, later, id)
    }

    preferring.mirrored_tails_are_admitted_alike(
      earlier.preferences, before.ranks, later.preferences, after.ranks, before.matched,
      links.counterparts, typed, readings, later_ids,
    )
    prove not danger.are_covered(hazards, readings)
    prove not danger.are_covered(later_hazards, later_ids)
    prove not after.readings.is_empty()
    prove next.before == Trace {
      matched: before.matched + 1,
      readings,
      hazards,
      near_misses: [],
      ranks: earlier.preferences.admitted(before.ranks, before.matched, typed, readings),
    }

    prove next.after == Trace {
      matched: after.matched + 1,
      readings: later_ids,
      hazards: later_hazards,
      near_misses: [],
      ranks: later.preferences.admitted(after.ranks, after.matched, typed, later_ids),
    }
  }
}

proof fn in_step_is_unbroken(walk: Walk, links: Links) {
  require links.are_between(walk.earlier, walk.later),
    walk.is_in_step(links),
    walk.has_same_words(links)
  claim not walk.is_broken()

  (earlier, later, before, after) = (walk.earlier, walk.later, walk.before, walk.after)
  kept = earlier.preferences.settled(earlier.words, before.ranks, before.readings)
  later_ids = later.preferences.settled(later.words, after.ranks, after.readings)
  preferring.mirrored_tails_settle_alike(
    earlier.words, earlier.preferences, before.ranks, later.words, later.preferences, after.ranks,
    before.matched, links.counterparts, before.readings, after.readings,
  )
  if walk.is_broken() {
    node = earlier.words.nodes.first_where(each => earlier.concludes(before, :command(each.phrase)))
      else never
    prove kept.size == 1 and kept.has(kept[0]) and not danger.is_hazard(before.hazards, kept[0])
    was = earlier.words.nodes[kept[0]]
    prove was.role is :command and was.phrase == node.phrase
    counterpart = links.counterparts.get(kept[0]) else never
    prove later_ids.has(counterpart) and every other in later_ids { other == counterpart }
    prove later_ids[0] == counterpart and later_ids[later_ids.size - 1] == counterpart
    prove later.is_successor(earlier, counterpart, was.phrase)
      and not danger.is_hazard(after.hazards, counterpart)
    prove later.concludes(after, :command(later.words.nodes[counterpart].phrase))
  }
}

proof fn in_step_stays_unbroken(walk: Walk, links: Links, phrase: [Text]) {
  require links.are_between(walk.earlier, walk.later), walk.is_in_step(links), phrase.size > 0
  decreases phrase.size
  claim not walk.steps(phrase).is_broken()

  next = walk.step(phrase[0])
  step_stays_in_step(walk, links, phrase[0])
  if next.before.readings.is_empty() {
    dead_end(next, phrase[1..])
  } else if phrase.size == 1 {
    in_step_is_unbroken(next, links)
  } else {
    in_step_stays_unbroken(next, links, phrase[1..])
  }
}

proof fn in_step_has_no_endings(walk: Walk, links: Links) {
  require links.are_between(walk.earlier, walk.later), walk.is_in_step(links)
  claim walk.has_longer_endings([])

  prove every phrase: List<Text> {
    if phrase.size > 0 { not walk.steps(phrase).is_broken() }
  } by {
    in_step_stays_unbroken(walk, links, phrase)
  }
}

// What `are_in_step` needs of an outlook, whose readings may all be hazards.
spec fn Vocabulary.is_orderly(self, trace: Trace) -> Bool {
  tree.has_no_repeats(trace.readings)
    and danger.are_sorted(trace.hazards)
    and @preferences.has_all(trace.ranks)
}
