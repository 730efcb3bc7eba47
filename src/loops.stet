// Looks for supply loops among the saved answers. That takes reading all of them, whoever is
// asking, so nothing but ids leaves this module.
import server/private_rows
import ./state { State }
import ./supply_order

// The ids of the businesses that are in a loop or depend on one.
pub fn caught(db: State) -> List<Text> {
  ids = db.entries.all().keys()
  supply_order.caught_in_loops(numbered_sources(db, ids)).map(number => ids[number])
}

// The ids of all the businesses, with each after its sources.
pub fn in_supply_order(db: State) -> List<Text> {
  ids = db.entries.all().keys()
  places = supply_order.places_in_order(numbered_sources(db, ids))
  List
    .filled_by(ids.size, number => number)
    .sorted_by(number => places[number] else panic("the saved chain has no loop"))
    .map(number => ids[number])
}

// Numbers the businesses as they come in `ids`, and gives each one's sources by those numbers. No
// address leads to a duplicate, so the answer that one gave can't be part of a loop.
fn numbered_sources(db: State, ids: [Text]) -> List<List<Int>> {
  var numbers = Map<Text, Int>()
  for number, id in ids { numbers[id] = number }

  ids.map(id => {
    sources = db.replies.get(id)?.read(private_rows.read_as(id))?.answer.sources() else []
    sources.filter_map(source => numbers.get(try db.business_at("{source.address}")))
  })
}
