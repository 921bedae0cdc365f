// Decides what counts as the same command in two versions of a vocabulary.
//
// An earlier command's names are followed through the later words, to its destination. That's its
// successor, the same command, unless it has been merged away or its slots have traded names.

part of abbrev

// What the commands of an earlier vocabulary have become in a later one.
type Succession {
  earlier: read Vocabulary,
  later: read Vocabulary,
  // The later commands that are the destination of more than one earlier command.
  merged: Set<Id>,
}
  claim are_merged(@earlier, @later, @merged)

fn Succession.new(earlier: Vocabulary, later: Vocabulary) -> Succession {
  Succession { earlier, later, merged: merged_commands(earlier, later) }
}

// Returns what an earlier command has become, or none if it's gone, has been merged away, or would
// give one slot's value to another.
fn Succession.successor_of(self, command: Str) -> Id? {
  claim every id: Id { (result == id) == @later.is_successor(@earlier, id, command) }

  small_command = command.lower_ascii()
  before = small_command.words().list()
  id = try destination_of(@later.words, before)
  destination = @later.words.nodes[id].phrase
  if destination == command { return id }

  small_destination = destination.lower_ascii()
  after = small_destination.words().list()
  if @merged.has(id) and not have_same_names(after, before) { return none }
  if trades_slots(before, after) { none } else { id }
}

fn merged_commands(earlier: Vocabulary, later: Vocabulary) -> Set<Id> {
  claim are_merged(earlier, later, result)

  var reached = Set<Id>(), merged = Set<Id>()
  for done, node in earlier.words.nodes {
    invariant every id: Id {
      reached.has(id) == any source in 0..done { later.takes_in(earlier, id, source) }
    }

    invariant every id: Id {
      merged.has(id) == any second in 0..done {
        later.takes_in(earlier, id, second)
          and any first in 0..second { later.takes_in(earlier, id, first) }
      }
    }

    if node.role is not :command { continue }
    small = node.phrase.lower_ascii()
    id = destination_of(later.words, small.words().list()) else continue
    if reached.has(id) { merged.add(id) } else { reached.add(id) }
  }

  merged
}

// Returns the later command that an earlier one's names lead to. Here and below, names are in small
// letters.
fn destination_of(later: Tree, names: [Str]) -> Id? {
  claim every id: Id {
    (result == id) == (is_destination(later, id, names) and later.nodes[id].role is :command)
  }

  var id = root
  for done, name in names {
    invariant every other: Id { (other == id) == is_destination(later, other, names[..done]) }

    proof lost_names_stay_lost(later, names, done + 1)
    id = try follow_name(later, id, name)
  }

  if later.nodes[id].role is :command { id } else { none }
}

// Returns the later word under this one that an earlier word's name leads to. A slot leads to the
// slot in its place, whatever that's called.
inline fn follow_name(later: Tree, parent: Id, name: Str) -> Id? {
  if tree.is_slot_name(name) { later.slot_under(parent) } else { later.child_spelled(parent, name) }
}

// Whether two commands have the same names, but for those of their slots.
fn have_same_names(first: [Str], second: [Str]) -> Bool {
  claim result == are_same_names(first, second)

  if first.size != second.size { return false }
  for at, name in first {
    if name != second[at] and not (tree.is_slot_name(name) and tree.is_slot_name(second[at])) {
      return false
    }
  }

  true
}

// Whether one of a command's slots has a new name that another of them had before.
fn trades_slots(before: [Str], after: [Str]) -> Bool {
  claim result == takes_slot_name(before, after)

  for at, name in after {
    if tree.is_slot_name(name) and before.get(at) != name and before.has(name) { return true }
  }

  false
}

// Pairs each earlier word with its counterpart, which is the later word that its names lead to.
// Where several lead to the same one, the first has it. Any word may have a counterpart, but only a
// command has a successor.
fn counterparts_between(earlier: Tree, later: Tree) -> Map<Id, Id> {
  claim earlier.is_paired(later, result)

  var counterparts = Map<Id, Id>(), taken = Set<Id>()
  counterparts[root] = root
  for id in 1..earlier.nodes.size {
    invariant earlier.is_paired(later, counterparts)
    invariant every done, counterpart in counterparts {
      done < id and (done == root or taken.has(counterpart))
    }

    node = earlier.nodes[id]
    parent = counterparts.get(node.parent) else continue
    if follow_name(later, parent, node.spellings[0]) is some(counterpart)
        and not taken.has(counterpart) {
      counterparts[id] = counterpart
      taken.add(counterpart)
    }
  }

  counterparts
}
