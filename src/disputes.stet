// Where the measured rappels cast doubt on a length that a rappel borrows from the route.
//
// A measured rappel casts none on a shorter measured stretch that it takes in. What it adds to that
// is in src/remainders.stet.
import ./grid { Cell, Coordinate, max_coordinate }
import ./heights { Heights }
import ./lengths { whole_millimeters }
import ./route { Climb }
import ./splits { Split, highest_taken_in }
import ./windows { Window }

// Each list has, for a landing's row, the highest row that a rappel to it can start from without
// passing a row of that kind. A plan asks about every two anchors, so this is worked out once.
pub type Disputes {
  // Rows that a measured rappel makes taller than the measured climbs do.
  below_taller: List<Int>,
  // Rows that a measured rappel passes at all.
  below_passed: List<Int>,
}

pub fn Disputes.new(splits: [Split], climbs: [Climb]) -> Disputes {
  by_climbs = Heights(0, climbs, [], :along_route)
  Disputes {
    below_taller: highest_starts(
      splits,
      (row, height) => whole_millimeters(height) > whole_millimeters(by_climbs.of_row(row)),
    ),
    below_passed: highest_starts(splits, (_, _) => true),
  }
}

// `counts` says which rows are of the kind, from a row and the height that a rappel gives it.
fn highest_starts(splits: [Split], counts: fn(Coordinate, F64) -> Bool) -> List<Int> {
  var starts = List<Int>.filled(max_coordinate + 1, max_coordinate)
  for split in splits { keep_clear_of(split, edit starts, counts) }
  starts
}

// A rappel is clear of a measured one if it passes none of its rows that count, or if it's taken
// in. The measured parts were chosen by the whole of that rule, so it's taken in if it fits among
// the rows, and each that counts is in one of those parts.
fn keep_clear_of(split: Split, edit starts: [Int], counts: fn(Coordinate, F64) -> Bool) {
  whole = Window(split.from, split.to)

  // From the landing up: the first row that counts, and the first of those that's in no part.
  var first_counted: Int = max_coordinate, first_unmeasured: Int = max_coordinate
  for landing in reverse 0..whole.high {
    row = landing - whole.low
    if row >= 0 and counts(landing, split.heights[row]) {
      first_counted = landing
      if not split.is_measured_on_route[row] { first_unmeasured = landing }
    }

    taken_in = min(highest_taken_in(whole, landing), first_unmeasured)
    starts[landing] = min(starts[landing], max(first_counted, taken_in))
  }
}

// Whether a measured rappel that doesn't take this one in makes some of its rows taller.
pub fn Disputes.has_taller_row(self, from: Cell, to: Cell) -> Bool {
  from.row > @below_taller[to.row]
}

// Whether any that doesn't take it in shares a row with it.
pub fn Disputes.has_shared_row(self, from: Cell, to: Cell) -> Bool {
  from.row > @below_passed[to.row]
}
