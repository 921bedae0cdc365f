// Keeps track of the readings that abbreviate a dangerous word. They cast doubt on a phrase as any
// reading does, but it never expands to one.

part proofs/hazards

import ./tree { Id, Tree }

// A reading, with the first dangerous word that it abbreviates and that word's position. A list of
// them is sorted by reading, so that it can be searched.
pub data Hazard { reading: Id, word: Id, at: Size }

// Returns the hazards among the readings of a phrase's word at this position. It's given the ones
// from before that word.
pub fn advance(
  words: Tree,
  before: [Hazard],
  at: Size,
  typed: Str,
  readings: [Id],
) -> List<Hazard> {
  proved require are_sorted(before) and words.are_distinct_words(readings)
  claim result == advanced(words, before, at, typed, readings, words.nodes.size)

  var hazards = List<Hazard>()
  for done, reading in readings {
    invariant every hazard: Hazard {
      hazards.has(hazard)
        == (readings[..done].has(hazard.reading)
          and hazard_after(words, before, at, typed, hazard.reading) == hazard)
    }

    invariant hazards.all_distinct(hazard => hazard.reading)

    node = words.nodes[reading]
    if find(before, node.parent) is some(hazard) {
      hazards.push(Hazard { ..hazard, reading })
    } else if node.is_dangerous and not node.is_spelled(typed) {
      hazards.push(Hazard { reading, word: reading, at })
    }
  }

  hazards.sort_by(hazard => hazard.reading)
  proof same_members_sorted<Hazard>(
    hazards,
    advanced(words, before, at, typed, readings, words.nodes.size),
    (a, b) => a.reading < b.reading,
  )
  hazards
}

pub fn find(hazards: [Hazard], reading: Id) -> Hazard? {
  proved require are_sorted(hazards)
  claim result == hazard_of(hazards, reading)

  hazard = try hazards.get(hazards.partition_point(other => other.reading < reading))
  if hazard.reading == reading { hazard } else { none }
}

// Whether every one of the readings abbreviates a dangerous word.
pub fn cover(hazards: [Hazard], readings: [Id]) -> Bool {
  proved require are_sorted(hazards)
  claim result == are_covered(hazards, readings)

  readings.all(reading => find(hazards, reading) is not none)
}

// Returns the first position at which one of the readings abbreviates a dangerous word, and the
// words that they abbreviate there.
pub fn first_words(hazards: [Hazard], readings: [Id]) -> (Size, List<Id>) {
  proved require are_sorted(hazards) and readings.size > 0 and are_covered(hazards, readings)
  claim result.0 == first_position(hazards_of(hazards, readings))
  claim result.1 == first_of(hazards_of(hazards, readings))

  found = readings.filter_map(reading => find(hazards, reading))
  prove found == hazards_of(hazards, readings)
  at = found.map(hazard => hazard.at).min() else panic("each reading has a hazard")

  // Readings under the same word are side by side.
  var ids = found.filter(hazard => hazard.at == at).map(hazard => hazard.word)
  ids.dedup()
  (at, ids)
}
