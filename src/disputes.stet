// Where the measured rappels cast doubt on a length that a rappel borrows from the route.
//
// A measured rappel casts none on a shorter measured stretch that it takes in. What it adds to that
// is in src/remainders.stet.
import ./grid { Cell, Coordinate, max_coordinate }
import ./heights { Heights }
import ./lengths { whole_millimeters }
import ./route { Climb }
import ./splits { Split }

// Each list has, for a landing's row, the highest row that a rappel to it can start from without
// passing a row of that kind.
pub type Disputes {
  // Rows that a measured rappel makes taller than the measured climbs do.
  below_taller: List<Int>,
  // Rows that a measured rappel passes at all.
  below_passed: List<Int>,
}

pub fn Disputes.new(splits: [Split], climbs: [Climb]) -> Disputes {
  by_climbs = Heights(0, climbs, [], :along_route)
  Disputes {
    below_taller: highest_starts(
      splits,
      (row, height) => whole_millimeters(height) > whole_millimeters(by_climbs.of_row(row)),
    ),
    below_passed: highest_starts(splits, (_, _) => true),
  }
}

fn highest_starts(splits: [Split], counts: fn(Coordinate, F64) -> Bool) -> List<Int> {
  var starts = List<Int>.filled(max_coordinate + 1, max_coordinate)
  for split in splits {
    (low, high) = (split.to.row, split.from.row)

    // The nearest row above the landing that counts, and the nearest that's outside the parts too.
    var nearest: Int = max_coordinate, nearest_open: Int = max_coordinate
    for landing in reverse 0..high {
      if landing >= low and counts(landing, split.heights[landing - low]) {
        nearest = landing
        if not split.is_measured_on_route[landing - low] { nearest_open = landing }
      }

      // Up to this row, a rappel to the landing is inside this one, and has fewer rows.
      taken_in = if landing < low { 0 } else if landing == low { high - 1 } else { high }
      starts[landing] = min(starts[landing], max(nearest, min(taken_in, nearest_open)))
    }
  }

  starts
}

// Whether a measured rappel that doesn't take this one in makes some of its rows taller.
pub fn Disputes.has_taller_row(self, from: Cell, to: Cell) -> Bool {
  from.row > @below_taller[to.row]
}

// Whether any that doesn't take it in shares a row with it.
pub fn Disputes.has_shared_row(self, from: Cell, to: Cell) -> Bool {
  from.row > @below_passed[to.row]
}
