// Lemmas about hazards, and the terms that only their proofs use.

part of hazards

pub spec fn are_sorted(hazards: [Hazard]) -> Bool {
  hazards.strictly_sorted((a, b) => a.reading < b.reading)
}

// What `find` returns.
pub spec fn hazard_of(hazards: [Hazard], reading: Int) -> Hazard? {
  hazards.first_where(hazard => hazard.reading == reading)
}

pub spec fn is_hazard(hazards: [Hazard], reading: Int) -> Bool {
  any hazard in hazards { hazard.reading == reading }
}

// What `cover` returns.
pub spec fn are_covered(hazards: [Hazard], readings: [Id]) -> Bool {
  every reading in readings { is_hazard(hazards, reading) }
}

pub spec fn are_for(hazards: [Hazard], words: Tree) -> Bool {
  are_sorted(hazards) and every hazard in hazards { hazard.word < words.nodes.size }
}

// The hazard of one reading, given those from before its word.
spec fn hazard_after(words: Tree, before: [Hazard], at: Int, typed: [u8], reading: Id) -> Hazard? {
  if reading >= words.nodes.size { return none }
  node = words.nodes[reading]
  if hazard_of(before, node.parent) is some(hazard) { return Hazard { ..hazard, reading } }
  if not node.is_dangerous or tree.spells(typed, node) { return none }
  Hazard { reading, word: reading, at: Size.of(at) else 0 }
}

// What `advance` returns, for the readings that are below some id.
pub spec fn advanced(
  words: Tree,
  before: [Hazard],
  at: Int,
  typed: [u8],
  readings: [Id],
  end: Int,
) -> [Hazard] {
  decreases end
  claim are_sorted(result)
  claim if end <= words.nodes.size {
    every hazard: Hazard {
      result.has(hazard)
        == (hazard.reading < end
          and readings.has(hazard.reading)
          and hazard_after(words, before, at, typed, hazard.reading) == hazard)
    }
  }

  if not 0 < end <= words.nodes.size { return [] }
  id = Id(end - 1)
  rest = advanced(words, before, at, typed, readings, id)
  if readings.has(id) and hazard_after(words, before, at, typed, id) is some(hazard) {
    rest + [hazard]
  } else {
    rest
  }
}

pub proof fn hazard_is_found(
  words: Tree,
  before: [Hazard],
  at: Int,
  typed: [u8],
  readings: [Id],
  id: Id,
) {
  require readings.has(id), id < words.nodes.size

  node = words.nodes[id]
  hazards = advanced(words, before, at, typed, readings, words.nodes.size)
  claim is_hazard(hazards, id)
    == (is_hazard(before, node.parent) or (node.is_dangerous and not tree.spells(typed, node)))

  if hazard_after(words, before, at, typed, id) is some(hazard) { prove hazards.has(hazard) }
}

// A hazard is either at a dangerous word that was just typed, or where an earlier one is.
pub proof fn hazard_has_a_source(
  words: Tree,
  before: [Hazard],
  at: Int,
  typed: [u8],
  readings: [Id],
  hazard: Hazard,
) {
  require advanced(words, before, at, typed, readings, words.nodes.size).has(hazard)
  claim readings.has(hazard.reading) and hazard.reading < words.nodes.size
  claim (words.nodes[hazard.reading].is_dangerous and hazard.at == (Size.of(at) else 0))
    or any earlier in before { earlier.at == hazard.at }
}

pub spec fn hazards_of(hazards: [Hazard], readings: [Id]) -> [Hazard] {
  claim every hazard in result { hazards.has(hazard) }
  claim if readings.size > 0 and are_covered(hazards, readings) { result.size > 0 }

  readings.filter_map(reading => hazard_of(hazards, reading))
}

// These two are what `first_words` returns.
pub spec fn first_position(hazards: [Hazard]) -> Int {
  claim every hazard in hazards { result <= hazard.at }
  claim hazards.size == 0 or any hazard in hazards { hazard.at == result }

  last = hazards.last() else return 0
  if hazards.size == 1 {
    last.at
  } else {
    min(first_position(hazards[..hazards.size - 1]), last.at)
  }
}

pub spec fn first_of(hazards: [Hazard]) -> [Id] {
  claim every id in result {
    any hazard in hazards { hazard.word == id }
  }

  claim result.is_empty() == hazards.is_empty()

  at = first_position(hazards)
  hazards.filter(hazard => hazard.at == at).map(hazard => hazard.word).deduped()
}

// What was typed only matters to a reading that's dangerous.
pub proof fn plain_readings_ignore_typing(
  words: Tree,
  before: [Hazard],
  at: Int,
  a: [u8],
  b: [u8],
  readings: [Id],
  end: Int,
) {
  require every id in readings { id < words.nodes.size and not words.nodes[id].is_dangerous }
  decreases end
  claim advanced(words, before, at, a, readings, end)
    == advanced(words, before, at, b, readings, end)

  if 0 < end {
    plain_readings_ignore_typing(words, before, at, a, b, readings, end - 1)
  }
}

// Only the hazards of parents are passed on.
pub proof fn only_parents_pass_hazards_on(
  words: Tree,
  before: [Hazard],
  at: Int,
  typed: [u8],
  readings: [Id],
  end: Int,
) {
  require not readings.has(tree.root)
  decreases end

  kept = before.filter(hazard => words.is_parent(hazard.reading))
  claim advanced(words, kept, at, typed, readings, end)
    == advanced(words, before, at, typed, readings, end)

  if 0 < end <= words.nodes.size {
    only_parents_pass_hazards_on(words, before, at, typed, readings, end - 1)
    if end > 1 {
      parent = words.nodes[end - 1].parent
      parent_keeps_its_hazard(words, before, parent)
    }
  }
}

proof fn parent_keeps_its_hazard(words: Tree, hazards: [Hazard], parent: Id) {
  require words.is_parent(parent)
  decreases hazards.size
  claim hazard_of(hazards.filter(hazard => words.is_parent(hazard.reading)), parent)
    == hazard_of(hazards, parent)

  if hazards.size > 0 { parent_keeps_its_hazard(words, hazards[1..], parent) }
}
