// What's left of the measured rappels, where measured lengths make up the rest of them.
//
// No way down is shorter than the rope that hung straight. So if measured lengths lead from a
// rappel's anchor to one place, and from another to its landing, the stretch between those two is
// at least the difference. That holds however any of it is drawn.
import parallel
import ./grid { Cell }
import ./lengths { to_millimeters }
import ./topo { Topo }

// By a stretch's upper end and then its lower one, the millimeters that it has at least.
pub type Remainders { least: Map<Cell, Map<Cell, Int>> }

// From each place, the places that one measured length leads to.
type Links = Map<Cell, List<(Cell, Int)>>

pub fn Remainders.new(sketch: Topo) -> Remainders {
  climbs = sketch.unrappelled_climbs()
  ways_down = sketch.rappels
    + climbs.map(climb => topo.Measurement { ..climb, from: climb.to, to: climb.from })
    + climbs.filter(climb => climb.to.row <= climb.from.row)
  var down = Links(), up = Links()
  for way in ways_down {
    (from, to, length) = (way.from, with_ground_merged(way.to), to_millimeters(way.meters))
    down.get_or_insert(from, []).push((to, length))
    up.get_or_insert(to, []).push((from, length))
  }

  var by_landing = Map<Cell, Map<Cell, Int>>()
  for rappel in sketch.rappels {
    by_landing.get_or_insert(with_ground_merged(rappel.to), Map())[rappel.from] =
      to_millimeters(rappel.meters)
  }

  // The rest is taken off the upper ends first, and then off the lower ones.
  var by_start = Map<Cell, Map<Cell, Int>>()
  for landing, starts in shortened(by_landing, down) {
    for start, left in starts { by_start.get_or_insert(start, Map())[landing] = left }
  }

  Remainders { least: shortened(by_start, up) }
}

// The ground is level, so all of it is one place.
fn with_ground_merged(cell: Cell) -> Cell {
  if cell.is_ground() { Cell { column: 0, row: 0 } } else { cell }
}

// These stretches, by the end that stays, and all that are left as the other end follows the links.
fn shortened(stretches: Map<Cell, Map<Cell, Int>>, links: Links) -> Map<Cell, Map<Cell, Int>> {
  fixed = stretches.keys()
  found = parallel.map(fixed, end => follow(stretches[end], links))
  Map.of_pairs(List.filled_by(fixed.size, i => (fixed[i], found[i])))
}

// The most that's left of these lengths at each place, by the shortest way there.
fn follow(lengths: Map<Cell, Int>, links: Links) -> Map<Cell, Int> {
  var left = copy lengths, queue = Heap.of(lengths.map((at, length) => (length, at)), has_more)
  while queue.pop(has_more) is some((length, at)) {
    if length < left[at] { continue }
    for (next, passed) in links.get(at) else continue {
      if length - passed > (left.get(next) else 0) {
        left[next] = length - passed
        queue.push((length - passed, next), has_more)
      }
    }
  }

  left
}

fn has_more(first: (Int, Cell), second: (Int, Cell)) -> Bool { first.0 > second.0 }

// In millimeters. It's 0 if no measured rappel has any left for the way down from one to the other.
pub fn Remainders.between(self, from: Cell, to: Cell) -> Int {
  if @least.is_empty() { return 0 }
  @least.get(with_ground_merged(from))?.get(with_ground_merged(to)) else 0
}

// The same for a stretch of the route. A way down goes back along it, or on if it climbs down.
pub fn Remainders.for_pitch(self, earlier: Cell, later: Cell) -> Int {
  back = @between(later, earlier)
  if later.row > earlier.row { back } else { max(back, @between(earlier, later)) }
}
