// Lemmas about what an earlier command has become, and the terms that only their proofs use.

part of abbrev

// What `merged_commands` returns.
spec fn are_merged(earlier: Vocabulary, later: Vocabulary, merged: Set<Id>) -> Bool {
  every id: Id { merged.has(id) == later.is_merged(earlier, id) }
}

proof fn lost_names_stay_lost(words: Tree, names: tree.Phrase, count: Int) {
  require 0 <= count <= names.size
  decreases names.size
  claim if every id: Id { not is_destination(words, id, names[..count]) } {
    every id: Id { not is_destination(words, id, names) }
  }

  if count < names.size { lost_names_stay_lost(words, names[..names.size - 1], count) }
}

// The same names lead to the same word, and to only one.
proof fn one_destination(
  words: Tree,
  id: Int,
  other: Int,
  names: tree.Phrase,
  others: tree.Phrase,
) {
  decreases names.size
  claim if are_same_names(names, others)
      and is_destination(words, id, names)
      and is_destination(words, other, others) {
    id == other
  }

  if names.size > 0
      and others.size > 0
      and 0 < id < words.nodes.size
      and 0 < other < words.nodes.size {
    one_destination(
      words,
      words.nodes[id].parent,
      words.nodes[other].parent,
      names[..names.size - 1],
      others[..others.size - 1],
    )
  }
}

proof fn full_phrase_leads_back(words: Tree, id: Int, names: tree.Phrase) {
  decreases names.size
  claim if words.is_in_full(id, names) { is_destination(words, id, names) }

  if names.size > 0 and 0 < id < words.nodes.size {
    full_phrase_leads_back(words, words.nodes[id].parent, names[..names.size - 1])
  }
}

// No two words have the same names, even if their slots' names don't count.
proof fn same_names_mean_same_word(words: Tree, id: Int, other: Int) {
  require 0 <= id < words.nodes.size, 0 <= other < words.nodes.size

  (names, others) = (small_words(words.nodes[id].phrase), small_words(words.nodes[other].phrase))
  claim if are_same_names(names, others) { id == other }

  tree.names_are_in_full(words, id)
  full_phrase_leads_back(words, id, names)

  // The same goes for the other word.
  tree.names_are_in_full(words, other)
  full_phrase_leads_back(words, other, others)
  one_destination(words, id, other, names, others)
}

// No later command is the same as two earlier ones.
proof fn successors_differ(
  earlier: Vocabulary,
  later: Vocabulary,
  now: Expansion,
  a: Text,
  b: Text,
) {
  claim if earlier.has_command(a)
      and earlier.has_command(b)
      and later.is_same(earlier, now, a)
      and later.is_same(earlier, now, b) {
    a == b
  }

  if earlier.has_command(a)
      and earlier.has_command(b)
      and later.is_same(earlier, now, a)
      and later.is_same(earlier, now, b) {
    ids = range_list(0, later.words.nodes.size)
    id = ids.first_where(
      each => later.is_successor(earlier, each, a)
        and now == :command(later.words.nodes[each].phrase)
    ) else never
    other = ids.first_where(
      each => later.is_successor(earlier, each, b)
        and now == :command(later.words.nodes[each].phrase)
    ) else never
    tree.names_differ(later.words, id, other)
    two_sources_merge(earlier, later, id, a, b)
    same_names_mean_same_command(earlier, a, b)
  }
}

proof fn successor_takes_no_other_name(
  earlier: Vocabulary,
  later: Vocabulary,
  was: Text,
  now: Text,
) {
  claim if earlier.has_command(was)
      and earlier.has_command(now)
      and later.is_same(earlier, :command(now), was) {
    was == now
  }

  if later.is_same(earlier, :command(now), was) {
    id = range_list(0, later.words.nodes.size).first_where(
      each => later.is_successor(earlier, each, was) and later.words.nodes[each].phrase == now
    ) else never
    tree.names_are_in_full(later.words, id)
    full_phrase_leads_back(later.words, id, small_words(now))
    two_sources_merge(earlier, later, id, was, now)
    same_names_mean_same_command(earlier, now, was)
  }
}

proof fn same_names_mean_same_command(vocabulary: Vocabulary, a: Text, b: Text) {
  claim if vocabulary.has_command(a)
      and vocabulary.has_command(b)
      and are_same_names(small_words(a), small_words(b)) {
    a == b
  }

  nodes = vocabulary.words.nodes
  if nodes.find_where(node => node.phrase == a) is some(id)
      and nodes.find_where(node => node.phrase == b) is some(other) {
    same_names_mean_same_word(vocabulary.words, id, other)
  }
}

proof fn two_sources_merge(earlier: Vocabulary, later: Vocabulary, id: Int, a: Text, b: Text) {
  require later.answers_to(id, a), later.answers_to(id, b)
  claim if a != b and earlier.has_command(a) and earlier.has_command(b) {
    later.is_merged(earlier, id)
  }
}
