// Which towns and countries would hurt most if they closed, and whose place isn't known.
import ./chain { Chain }
import ./rankings { Ranked }
import ./whereabouts { Area }

// The factories that an area's closure would lose. `only_together` has those of `stopped` that no
// single business in it would stop.
pub data Loss { area: Area, closed: List<Int>, stopped: List<Int>, only_together: List<Int> }

pub fn Loss.count(self) -> Int { @closed.size + @stopped.size }

// Those that lose the most come first, and those that tie stay in the order of `areas`.
pub fn losses(chain: Chain, areas: [Area]) -> List<Loss> {
  claim is_permutation(result.map(loss => loss.area), areas)
  claim every loss in result { is_loss_in(chain, loss) }
  claim every i in 1..result.size {
    (above, below) = (result[i - 1], result[i])
    above.closed.size + above.stopped.size >= below.closed.size + below.stopped.size
  }

  areas.map(area => loss_of(chain, area)).sorted_by(loss => -loss.count())
}

// Each factory that would be lost is listed as closing or as stopping, and never as both.
spec fn is_loss_in(chain: Chain, loss: Loss) -> Bool {
  members = loss.area.members
  loss.closed == members.filter(i => chain.businesses[i].is_factory)
    and loss.stopped == chain.factories_stopped_by(members)
    and every i in 0..chain.businesses.size {
      is_lost = chain.businesses[i].is_factory and chain.stops(members, i)
      loss.closed.has(i) == (is_lost and members.has(i))
        and loss.stopped.has(i) == (is_lost and not members.has(i))
        and loss.only_together.has(i)
          == (loss.stopped.has(i) and every member in members { not chain.stops([member], i) })
    }
}

fn loss_of(chain: Chain, area: Area) -> Loss {
  claim result.area == area and is_loss_in(chain, result)

  stopped = chain.factories_stopped_by(area.members)
  var only_together = copy stopped
  for member in area.members {
    if only_together.is_empty() { break }
    is_stopped = chain.stopped_by([member])
    only_together.retain(factory => not is_stopped[factory])
  }

  Loss { area, closed: chain.factories_among(area.members), stopped, only_together }
}

// The areas that would stop a business, apart from those that it's in.
pub fn threats_to(chain: Chain, areas: [Area], position: Int) -> List<Area> {
  require 0 <= position < chain.businesses.size
  claim result
    == areas.filter(area => not area.members.has(position) and chain.stops(area.members, position))

  areas.filter(area => not area.members.has(position) and chain.stopped_by(area.members)[position])
}

// Every business that lacks a country or a town, with the most factories downstream first.
pub fn unplaced(chain: Chain) -> List<Ranked> {
  claim rankings.has_most_first(result) and rankings.lists_businesses_once(chain, result)
  claim every row in result {
    row.factories == chain.factories_downstream_of([row.position])
  }

  claim every position in 0..chain.businesses.size {
    (whereabouts.places(chain)[position] is some(place) and place.town_key != "")
      != any row in result { row.position == position }
  }

  places = whereabouts.places(chain)
  var found = List<Ranked>()
  for position, place in places {
    invariant found.all_distinct(it => it.position)
      and every it in found { 0 <= it.position < position }

    if place?.has_town() != true {
      found.push(Ranked { position, factories: chain.factories_downstream_of([position]) })
    }
  }

  found.sort_by(it => (-it.factories.size, chain.businesses[it.position].name.lower_ascii()))
  found
}
