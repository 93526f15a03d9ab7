import ./samples { at }

// An extent goes by a climb's corners, and not by its steps.
fn climbed(take corners: List<Cell>, millimeters: Int) -> Climb {
  Climb { first: 0, end: 0, drawn_rows: 0.0, corners, millimeters }
}

test "with nothing measured, it's the distance that's drawn" {
  expect Extent(2000, []).between(at(0, 0), at(6, 4)) == 10_000
}

type Millimeters = Int where 100 <= it <= 10_000_000

test "a straight measurement is kept exactly, anywhere on the grid" (
  from: Cell,
  to: Cell,
  millimeters: Millimeters,
) {
  if from == to { return }
  expect Extent(0, [climbed([from, to], millimeters)]).between(from, to) == millimeters
}

test "a bent measurement is shared between height and width" {
  // It's drawn as 8 m up and 6 m across, and is five times that.
  extent = Extent(2000, [climbed([at(0, 0), at(0, 4), at(6, 4)], 70_000)])
  expect extent.between(at(6, 4), at(0, 0)) == 50_000
}

test "two traverses add up if one carries on from the other, and not if it comes back" {
  there = climbed([at(0, 1), at(2, 1)], 30_000)
  onward = climbed([at(2, 2), at(4, 2)], 10_000)
  back = climbed([at(2, 2), at(0, 2)], 10_000)
  expect Extent(0, [there, onward]).between(at(0, 1), at(4, 2)) == 40_000
  expect Extent(0, [there, back]).between(at(0, 1), at(4, 2)) == 30_000
}

// With so few cells, lines often cross, touch or just miss each other.
type Near = Int where 0 <= it <= 8
data Stroke { from: (Near, Near), to: (Near, Near), millimeters: Millimeters }

// Whether more than a point of a line is in the rows and the columns between two cells. This tries
// a point between each two places where the line meets a row or a column.
fn passes_between(climb: Climb, a: Cell, b: Cell) -> Bool {
  (from, to) = (climb.corners[0], climb.corners[1])
  (across, up) = (to.column - from.column, to.row - from.row)
  parts = 2 * max(across.abs(), 1) * max(up.abs(), 1)
  for part in 1..parts by 2 {
    (column, row) = (from.column * parts + across * part, from.row * parts + up * part)
    is_in_columns = min(a.column, b.column) * parts <= column <= max(a.column, b.column) * parts
    if is_in_columns and min(a.row, b.row) * parts <= row <= max(a.row, b.row) * parts {
      return true
    }
  }

  false
}

test "the width between two cells comes from the lines that pass between them, and no others" (
  strokes: [Stroke; 6],
) {
  climbs = strokes
    .filter(stroke => stroke.from != stroke.to)
    .map(
      stroke => climbed(
        [at(stroke.from.0, stroke.from.1), at(stroke.to.0, stroke.to.1)],
        stroke.millimeters,
      )
    )

  extent = Extent(2000, climbs)
  for (from, to) in [(at(2, 6), at(5, 2)), (at(4, 8), at(3, 5)), (at(0, 4), at(7, 3))] {
    crossed = Extent(2000, climbs.filter(climb => passes_between(climb, from, to)))
    expect (extent.width_between(from, to) - crossed.width_between(from, to)).abs() < 0.001
  }
}
