// Finds the supply loops in the saved answers, and orders the businesses when there are none.
import ./state { State }
import ./supply_links { buys_from, suppliers_of }
import ./supply_order

// In a loop, every member buys from a member. So following the sources goes round for ever.
pub spec fn is_loop(db: State, members: [Text]) -> Bool {
  members.size > 0 and every member in members {
    db.entries.row(member) is not none and any other in members { buys_from(db, member, other) }
  }
}

pub spec fn has_no_loop(db: State) -> Bool {
  opaque

  every members: List<Text> { not is_loop(db, members) }
}

// Whether two states have the same addresses, answers and merges, which are all that a loop is made
// of.
pub spec fn has_same_links(first: State, second: State) -> Bool {
  every id: Text {
    first.entry_of(id)?.address == second.entry_of(id)?.address
      and first.replies.row(id) == second.replies.row(id)
      and first.duplicates.row(id) == second.duplicates.row(id)
  }
}

pub proof fn same_links_make_no_loop(before: State, after: State) {
  require has_same_links(before, after) and has_no_loop(before)
  claim has_no_loop(after)
}

// Whether a business is in a loop or depends on one.
pub spec fn is_caught(db: State, id: Str) -> Bool {
  opaque

  any members: List<Text> { is_loop(db, members) and members.has(id) }
}

// The ids of the businesses that are in a loop or depend on one.
pub fn caught(db: State) -> List<Text> {
  claim result.is_empty() == has_no_loop(db)
  claim every id: Text { result.has(id) == is_caught(db, id) }

  ids = all_ids(db)
  sources = numbered_sources(db, ids)
  numbers = supply_order.caught_in_loops(sources)
  found = numbers.map(number => ids[number])
  prove every members: List<Text> {
    if is_loop(db, members) {
      every member in members { found.has(member) }
    }
  } by {
    if is_loop(db, members) {
      loop_has_numbers(db, ids, sources, members)
      prove every i in 0..ids.size {
        if members.has(ids[i]) { numbers.has(i) }
      }
    }
  }

  if not numbers.is_empty() {
    proof loop_has_ids(db, ids, sources, numbers)
  }

  prove found.is_empty() or is_loop(db, found)
  found
}

// The ids of all the businesses, with each after its sources.
pub fn in_supply_order(db: State) -> List<Text> {
  claim lists_all_once(db, result)
  claim every i in 0..result.size {
    every j in 0..result.size {
      if buys_from(db, result[i], result[j]) { j < i }
    }
  }

  ids = all_ids(db)
  supply_order.in_order(numbered_sources(db, ids)).map(number => ids[number])
}

pub spec fn lists_all_once(db: State, ids: [Text]) -> Bool {
  ids.all_distinct(id => id) and every id: Text { ids.has(id) == (db.entries.row(id) is not none) }
}

fn all_ids(db: State) -> List<Text> {
  claim lists_all_once(db, result)

  db.entries.all().keys()
}

// Whether `sources` says just what the saved answers do, with each business's position in `ids`.
spec fn are_numbered_answers(db: State, ids: [Text], sources: [List<Int>]) -> Bool {
  sources.size == ids.size and every i in 0..ids.size {
    (every number in sources[i] { 0 <= number < ids.size })
      and every j in 0..ids.size { sources[i].has(j) == buys_from(db, ids[i], ids[j]) }
  }
}

// Numbers the businesses as they come in `ids`, and gives each one's sources by those numbers. No
// address leads to a duplicate, so the answer that one gave can't be part of a loop.
fn numbered_sources(db: State, ids: [Text]) -> List<List<Int>> {
  proved require ids.all_distinct(id => id)
  claim are_numbered_answers(db, ids, result)

  var numbers = Map<Text, Int>()
  for number, id in ids {
    invariant are_numbers_of(numbers, ids[..number])

    numbers[id] = number
  }

  ids.map(id => numbered(suppliers_of(db, id), numbers, ids))
}

spec fn are_numbers_of(numbers: Map<Text, Int>, ids: [Text]) -> Bool {
  (every i in 0..ids.size { numbers.get(ids[i]) == i })
    and every id, number in numbers { 0 <= number < ids.size and ids[number] == id }
}

fn numbered(suppliers: [Text], numbers: Map<Text, Int>, ids: [Text]) -> List<Int> {
  proved require are_numbers_of(numbers, ids)
  claim every number in result { 0 <= number < ids.size }
  claim every j in 0..ids.size { result.has(j) == suppliers.has(ids[j]) }

  suppliers.filter_map(supplier => numbers.get(supplier))
}

// A loop among the answers is one among their numbers.
proof fn loop_has_numbers(db: State, ids: [Text], sources: [List<Int>], members: [Text]) {
  require lists_all_once(db, ids)
    and are_numbered_answers(db, ids, sources)
    and is_loop(db, members)
  claim any numbers: List<Int> {
    supply_order.is_loop(sources, numbers)
      and every i in 0..ids.size { numbers.has(i) == members.has(ids[i]) }
  }

  spec numbers = range_list(0, ids.size).filter(i => members.has(ids[i]))
  prove every i in 0..ids.size { numbers.has(i) == members.has(ids[i]) }
  prove every member in members {
    any i in 0..ids.size { ids[i] == member and numbers.has(i) }
  }

  prove ids.has(members[0])
  prove numbers.size > 0
  prove every i in numbers {
    0 <= i < ids.size and any j in sources[i] { numbers.has(j) }
  }

  prove supply_order.is_loop(sources, numbers)
}

// And one among their numbers is one among the answers.
proof fn loop_has_ids(db: State, ids: [Text], sources: [List<Int>], numbers: [Int]) {
  require lists_all_once(db, ids) and are_numbered_answers(db, ids, sources)
  require supply_order.is_loop(sources, numbers)
  claim is_loop(db, numbers.map(number => ids[number]))
}
