// Which towns and countries would hurt most if they closed, and whose place isn't known.
import ./chain { Chain }
import ./rankings { Ranked }
import ./whereabouts { Area }

// The factories that an area's closure would lose. `only_together` has those of `stopped` that no
// single business in it would stop.
pub data Loss { area: Area, closed: List<Int>, stopped: List<Int>, only_together: List<Int> }

pub fn Loss.count(self) -> Int { @closed.size + @stopped.size }

// Those that lose the most come first, and those that tie stay in the order of `areas`.
pub fn losses(chain: Chain, areas: [Area]) -> List<Loss> {
  areas.map(area => loss_of(chain, area)).sorted_by(loss => -loss.count())
}

fn loss_of(chain: Chain, area: Area) -> Loss {
  stopped = chain.factories_stopped_by(area.members)
  var only_together = copy stopped
  for member in area.members {
    if only_together.is_empty() { break }
    is_stopped = chain.stopped_by([member])
    only_together.retain(factory => not is_stopped[factory])
  }

  Loss { area, closed: chain.factories_among(area.members), stopped, only_together }
}

// The areas that would stop a business, apart from those that it's in.
pub fn threats_to(chain: Chain, areas: [Area], position: Int) -> List<Area> {
  areas.filter(area => not area.members.has(position) and chain.stopped_by(area.members)[position])
}

// Every business that lacks a country or a town, with the most factories downstream first.
pub fn unplaced(chain: Chain) -> List<Ranked> {
  places = whereabouts.places(chain)
  var found = List<Ranked>()
  for position, place in places {
    if place?.has_town() != true {
      found.push(Ranked { position, factories: chain.factories_downstream_of([position]) })
    }
  }

  found.sort_by(it => (-it.factories.size, chain.businesses[it.position].name.lower_ascii()))
  found
}
