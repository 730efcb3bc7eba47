// Where the diagram puts things. Each tier is a column, with the factories on the right, so that
// materials flow the way that one reads.
import ../../share/chain { Chain }

pub const box_width = 176
pub const box_height = 48
const column_gap = 60
const column_step = box_width + column_gap
const row_gap = 14
const margin = 16
const top = 44  // This leaves room for the columns' headings.

// With less room than this, a short chain would be blown up to fill the screen.
const fewest_columns = 4
const least_height = 320

pub data Point { x: Int, y: Int }

// `corner` is the top left one.
pub data Box { key position: Int, corner: Point }

// A line from a source to its customer. It bends between each pair of points, and runs level from
// one pair to the next, where it passes a column.
pub data Thread { source: Int, customer: Int, points: List<Point> }

// `columns` has the left edge of each tier, from tier 1.
pub data Drawing {
  width: Int,
  height: Int,
  columns: List<Int>,
  boxes: List<Box>,
  threads: List<Thread>,
}

// A place in a column. In a business's own tier it holds its box, and in a later one it keeps a gap
// open for its threads, so that none passes behind a box.
// `left` and `right` have the slots that its threads lead to in the next columns.
data Slot { position: Int, is_box: Bool, y: Int = 0, left: List<Int> = [], right: List<Int> = [] }

type Side = left | right

data Grid {
  slots: List<Slot> = [],
  columns: List<List<Int>>,                    // the numbers of each tier's slots, from the top
  slot_numbers: Map<(Int, Int), Int> = Map(),  // by position and tier
  starts_at_top: Bool,
}

// `shown` has the positions to draw. A thread is drawn only if both of its ends are. With
// `starts_at_top`, a short column isn't spread out beside a long one.
pub fn draw(chain: Chain, shown: [Int], starts_at_top: Bool = false) -> Drawing {
  tiers = chain.tiers()
  tier_count = shown.map(position => tiers[position]).max() else 1
  var grid = Grid { columns: List.filled(tier_count, List<Int>()), starts_at_top }
  for position in shown.sorted_by(position => chain.businesses[position].name[..]) {
    grid.slots[grid.slot_for(position, tiers[position])].is_box = true
  }

  routes =
    links_of(chain, shown).map(((source, customer)) => grid.add_route(source, customer, tiers))
  height = max(least_height, grid.columns.map(column => grid.height_of(column)).max() else 0)
  grid.untangle(height)

  width = max(tier_count, fewest_columns) * column_step - column_gap + 2 * margin
  last_left = (width + tier_count * column_step - column_gap) / 2 - box_width
  columns = List.filled_by(tier_count, i => last_left - i * column_step)
  Drawing {
    width,
    height: top + height + margin,
    columns,
    boxes: shown.map(position => {
      middle = grid.slots[grid.slot_for(position, tiers[position])].y
      Box {
        position,
        corner: Point { x: columns[tiers[position] - 1], y: middle - box_height / 2 },
      }
    }),
    threads: routes.map(route => grid.thread_along(route, columns, tiers)),
  }
}

// Each source and its customer, once, even if it supplies several materials.
fn links_of(chain: Chain, shown: [Int]) -> List<(Int, Int)> {
  is_shown = Set.of(shown)
  var links = Set<(Int, Int)>()
  for customer in shown {
    for source in chain.businesses[customer].sources() {
      if is_shown.has(source.position) { _ = links.add((source.position, customer)) }
    }
  }

  links.into_list()
}

fn Grid.slot_for(edit self, position: Int, tier: Int) -> Int {
  if @slot_numbers.get((position, tier)) is some(number) { return number }
  number = @slots.size
  @slots.push(Slot { position, is_box: false })
  @columns[tier - 1].push(number)
  @slot_numbers[(position, tier)] = number
  number
}

// Returns the slots that a thread visits, from its source's box to its customer's.
fn Grid.add_route(edit self, source: Int, customer: Int, tiers: [Int]) -> List<Int> {
  var route = List<Int>()
  for tier in reverse tiers[customer] + 1..=tiers[source] { route.push(@slot_for(source, tier)) }
  route.push(@slot_for(customer, tiers[customer]))
  for i in 1..route.size {
    @slots[route[i - 1]].right.push(route[i])
    @slots[route[i]].left.push(route[i - 1])
  }

  route
}

fn Slot.height(self) -> Int {
  row_gap + if @is_box { box_height } else { 0 }
}

fn Grid.height_of(self, column: [Int]) -> Int { column.sum(number => @slots[number].height()) }

// Sweeps to and fro, sorting each column to suit the one before, which removes most crossings.
fn Grid.untangle(edit self, height: Int) {
  for i in 0..@columns.size { @spread(i, height) }
  for _ in 0..4 {
    for i in 1..@columns.size { @sort_column(i, :right, height) }
    for i in reverse 0..@columns.size - 1 { @sort_column(i, :left, height) }
  }
}

fn Grid.sort_column(edit self, column: Int, toward: Side, height: Int) {
  sorted = (copy @columns[column]).sorted_by(number => @pull_on(@slots[number], toward))
  @columns[column] = sorted
  @spread(column, height)
}

// Where a slot would like to be. One that's linked to nothing sinks to the bottom, out of the way.
fn Grid.pull_on(self, slot: Slot, toward: Side) -> Int {
  if slot.left.is_empty() and slot.right.is_empty() { return Int.max_value() }
  linked = if toward is :left { slot.left } else { slot.right }
  if linked.is_empty() { slot.y } else { linked.sum(other => @slots[other].y) / linked.size }
}

// Shares out a column's spare room evenly, or leaves it all at the bottom.
fn Grid.spread(edit self, column: Int, height: Int) {
  numbers = copy @columns[column]
  spare = if @starts_at_top { 0 } else { height - @height_of(numbers) }
  var used = 0
  for i, number in numbers {
    edit slot = @slots[number]
    slot.y = top + used + slot.height() / 2 + spare * (i + 1) / (numbers.size + 1)
    used += slot.height()
  }
}

fn Grid.thread_along(self, route: [Int], columns: [Int], tiers: [Int]) -> Thread {
  source = @slots[route[0]].position
  var points = List<Point>()
  for i in 1..route.size {
    column = tiers[source] - i
    points.push(Point { x: columns[column] + box_width, y: @slots[route[i - 1]].y })
    points.push(Point { x: columns[column - 1], y: @slots[route[i]].y })
  }

  Thread { source, customer: @slots[route[route.size - 1]].position, points }
}

// The thread's shape, as an SVG path.
pub fn Thread.path(self) -> Text {
  var path = ""
  for pair in @points.chunks(2) {
    (from, to) = (pair[0], pair[1])
    middle = (from.x + to.x) / 2
    path.add(if path.is_empty() { "M" } else { "L" })
    path.add("{from.x} {from.y}C{middle} {from.y} {middle} {to.y} {to.x} {to.y}")
  }

  path
}
