// Looks for supply loops among the saved answers. That takes reading all of them, whoever is
// asking, so nothing but ids leaves this module.
import server/private_rows
import ./state { State }
import ./supply_order
import ../share/answer

// The ids of the businesses that are in a loop or depend on one.
pub fn caught(db: State) -> List<Text> {
  ids = db.entries.all().keys()
  sources = numbered_sources(db, ids, id => {
    db.replies.get(id)?.read(private_rows.read_as(id))?.answer.sources() else []
  })

  supply_order.caught_in_loops(sources).map(number => ids[number])
}

// Numbers the businesses as they come in `ids`, and gives each one's sources by those numbers.
fn numbered_sources(
  db: State,
  ids: [Text],
  sources_of: fn(Str) -> List<answer.Source>,
) -> List<List<Int>> {
  var numbers = Map<Text, Int>()
  for number, id in ids { numbers[id] = number }

  ids.map(
    id => sources_of(id).filter_map(source => numbers.get(try db.business_at("{source.address}")))
  )
}
