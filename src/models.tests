// Slow, plain answers about a topo's measurements, to check the estimates against. They use nothing
// of the code that makes those, so that one slip can't change both.
import ./grid { Cell }
import ./lengths { Meters }
import ./topo { Measurement, Topo }

// Whether one pair of cells reaches at least as high, as low, and as far to each side as another.
pub fn takes_in(outer: (Cell, Cell), inner: (Cell, Cell)) -> Bool {
  (a, b) = outer
  [inner.0, inner.1].all(
    cell => min(a.row, b.row) <= cell.row <= max(a.row, b.row)
      and min(a.column, b.column) <= cell.column <= max(a.column, b.column)
  )
}

// The measured climbs that are drawn with no bend, so that they're straight lines on the rock.
pub fn straight_climbs(sketch: Topo) -> List<Measurement> {
  positions = sketch.positions()
  sketch.climbs.filter(
    climb => not sketch.route.any(
      bend => positions[climb.from] < positions[bend] < positions[climb.to]
    )
  )
}

fn is_same_place(a: Cell, b: Cell) -> Bool { a == b or (a.is_ground() and b.is_ground()) }

// The measured lengths, each from the end that's reached first on the way down. A climb that gains
// no height may be followed either way. A stretch that was measured both as a climb and as a rappel
// has the rappel's length.
pub fn ways_down(sketch: Topo) -> List<Measurement> {
  climbs = sketch.climbs.filter(
    climb => not sketch.rappels.any(
      known => (known.from == climb.to and is_same_place(known.to, climb.from))
        or (known.from, known.to) == (climb.from, climb.to)
    )
  )
  var ways = copy sketch.rappels
  for climb in climbs {
    ways.push(Measurement { ..climb, from: climb.to, to: climb.from })
    if climb.to.row <= climb.from.row { ways.push(climb) }
  }

  ways
}

// The total of each way to get from one place to another by measured lengths.
fn measured_totals(from: Cell, to: Cell, ways: [Measurement]) -> List<Meters> {
  if is_same_place(from, to) { return [0] }
  ways.filter(way => way.from == from).flat_map(way => {
    rest = measured_totals(way.to, to, ways.filter(other => other != way))
    rest.map(total => total + way.meters)
  })
}

// The most that any measured rappel leaves for the way down from one cell to the other, by trying
// every chain of these measured lengths as the rest of it. It's 0 if none leaves any.
pub fn remainder(from: Cell, to: Cell, rappels: [Measurement], ways: [Measurement]) -> Meters {
  var most = Meters(0)
  for whole in rappels {
    below = measured_totals(to, whole.to, ways).min() else continue
    above = measured_totals(whole.from, from, ways).min() else continue
    most = max(most, whole.meters - above - below)
  }

  most
}

// Whether a way down could follow the route from one of its cells to the other.
pub fn leads_down(from: Cell, to: Cell, positions: Map<Cell, Size>) -> Bool {
  from != to and (positions[to] < positions[from] or to.row <= from.row)
}
