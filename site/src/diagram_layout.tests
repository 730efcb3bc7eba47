import ../../share/chain { Business, business }
import ./example { example_chain }

type Picks = List<u8> where it.size <= 4
type Customers = List<Picks> where it.size <= 25

// Each business buys from the earlier ones that its numbers pick.
fn chain_of(customers: Customers) -> Chain {
  var businesses: List<Business> = [business("first")]
  for picks in customers {
    count = businesses.size
    businesses.push(business("{count}", picks.map(pick => [Size(Int(pick) % count)])))
  }

  Chain { businesses }
}

fn check_drawing(chain: Chain) {
  for starts_at_top in [false, true] {
    check_boxes_and_threads(chain, draw(chain, chain.positions(), starts_at_top))
  }
}

fn check_boxes_and_threads(chain: Chain, drawing: Drawing) {
  expect drawing.boxes.map(box => box.position) == chain.positions()
  corners = drawing.boxes.map(box => box.corner)
  for i, corner in corners {
    expect 0 <= corner.x <= drawing.width - box_width
      and 0 <= corner.y <= drawing.height - box_height
    expect corners[..i].all(other => other.x != corner.x or (other.y - corner.y).abs() > box_height)
    drawn = drawing.threads.filter(thread => thread.customer == i).map(thread => thread.source)
    listed = chain.businesses[i].sources().map(source => Int(source.position))
    expect drawn.all(it => listed.has(it))
      and listed.all(it => drawn.count(other => other == it) == 1)
  }

  for thread in drawing.threads {
    (source, customer) = (corners[thread.source], corners[thread.customer])
    expect thread.points.first() == Point { x: source.x + box_width, y: source.y + box_height / 2 }
    expect thread.points.last() == Point { x: customer.x, y: customer.y + box_height / 2 }
    for passing in thread.points[..thread.points.size - 1] {
      expect not corners.any(box => box.x == passing.x and box.y <= passing.y <= box.y + box_height)
    }
  }
}

test "no boxes overlap, and each thread joins its two without passing behind another" (
  customers: Customers,
) {
  check_drawing(chain_of(customers))
}

test "the example and an empty chain are drawn" {
  check_drawing(example_chain())
  check_drawing(Chain { businesses: [] })
}

test "a thread runs level past a tier that it skips" {
  points = [
    Point { x: 0, y: 1 },
    Point { x: 10, y: 2 },
    Point { x: 30, y: 2 },
    Point { x: 40, y: 3 },
  ]
  expect Thread { source: 0, customer: 1, points }.path() == "M0 1C5 1 5 2 10 2L30 2C35 2 35 3 40 3"
}
