// Puts businesses in an order in which each follows its sources, or finds that a loop prevents it.
// Businesses are numbered here, and `sources[i]` has those that business i buys from.

fn are_all_numbered(sources: [List<Int>]) -> Bool {
  sources.all(listed => listed.all(source => 0 <= source < sources.size))
}

// In a loop, every member buys from a member. So following the sources goes round for ever.
pub spec fn is_loop(sources: [List<Int>], members: [Int]) -> Bool {
  members.size > 0 and every member in members {
    0 <= member < sources.size and any source in sources[member] { members.has(source) }
  }
}

spec fn follow_their_sources(sources: [List<Int>], positions: [Size?]) -> Bool {
  positions.size == sources.size and are_all_numbered(sources) and every i in 0..sources.size {
    if positions[i] is some(position) {
      every source in sources[i] { positions[source] is some(earlier) and earlier < position }
    }
  }
}

spec fn are_all_before(positions: [Size?], next: Int) -> Bool {
  every position in positions {
    if position is some(taken) { taken < next }
  }
}

spec fn is_ordered_or_waiting(sources: [List<Int>], positions: [Size?], i: Int) -> Bool {
  positions[i] is not none or any source in sources[i] { positions[source] is none }
}

// Gives each business a position after all of its sources, or none if it's in a loop or depends on
// one.
pub fn positions_in_order(sources: [List<Int>]) -> List<Size?> {
  require are_all_numbered(sources)
  claim follow_their_sources(sources, result)
  claim every i in 0..sources.size {
    if result[i] is none {
      any source in sources[i] { result[source] is none }
    }
  }

  var positions: List<Size?> = List.filled(sources.size, none)
  var ordered: Size = 0
  loop {
    invariant follow_their_sources(sources, positions) and are_all_before(positions, ordered)

    ordered_before = ordered

    // A source is usually numbered after the customer that named it, so this takes few rounds.
    for i in reverse 0..sources.size {
      invariant follow_their_sources(sources, positions) and are_all_before(positions, ordered)
      invariant ordered >= ordered_before
      invariant if ordered == ordered_before {
        every later in i + 1..sources.size { is_ordered_or_waiting(sources, positions, later) }
      }

      if positions[i] is none and sources[i].all(source => positions[source] is not none) {
        positions[i] = ordered
        ordered += 1
      }
    }

    if ordered == ordered_before { return positions }
  }
}

// Returns all the businesses, with each after its sources. There mustn't be a loop.
pub fn in_order(sources: [List<Int>]) -> List<Int> {
  require are_all_numbered(sources)
  claim is_permutation(result, range_list(0, sources.size))
  claim every number in result { 0 <= number < sources.size }
  claim every i in 0..result.size {
    every j in 0..result.size {
      if sources[result[i]].has(result[j]) { j < i }
    }
  }

  positions =
    positions_in_order(sources).map(position => position else panic("the saved chain has no loop"))
  List.filled_by(sources.size, number => number).sorted_by(number => positions[number])
}

// Returns the businesses that are in a loop or depend on one.
pub fn caught_in_loops(sources: [List<Int>]) -> List<Int> {
  require are_all_numbered(sources)

  // It misses no loop, and it raises no false alarm.
  claim every members: List<Int> {
    if is_loop(sources, members) {
      not result.is_empty() and every member in members { result.has(member) }
    }
  }

  claim result.is_empty() or is_loop(sources, result)

  positions = positions_in_order(sources)
  prove every members: List<Int> {
    if is_loop(sources, members) {
      every member in members { positions[member] is none }
    }
  } by {
    if is_loop(sources, members) {
      prove every member in members { positions[member] is none } by {
        no_member_has_a_position(sources, positions, members, member)
      }
    }
  }

  caught = List.filled_by(sources.size, i => i).filter(i => positions[i] is none)
  prove every i in 0..sources.size { caught.has(i) == (positions[i] is none) }
  caught
}

// A member with a position would have a source in the loop with an earlier one, and so on without
// end.
proof fn no_member_has_a_position(
  sources: [List<Int>],
  positions: [Size?],
  members: [Int],
  member: Int,
) {
  require follow_their_sources(sources, positions)
    and is_loop(sources, members)
    and members.has(member)
  claim positions[member] is none
  decreases positions[member] else 0

  if positions[member] is not none {
    prove every source in sources[member] { not members.has(source) } by {
      if members.has(source) {
        no_member_has_a_position(sources, positions, members, source)
      }
    }
  }
}
