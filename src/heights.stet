// How tall each row is, in millimeters.
//
// Topos are seldom to scale. Where a measurement shows that some rows are drawn too short, they're
// taken to be taller in every estimate that crosses them. Otherwise, the sketch could offer one
// short rappel past two long pitches that were measured. Rows are never taken to be shorter.
import ./grid { Cell, Coordinate, max_coordinate, rows_between }
import ./route { Climb }
import ./splits { Split }
import ./totals { running_totals, total_at }

// The two ways to take a measured climb's length on the sketch. They agree unless it ends partway
// along a slanting leg, at a cell that's a little off the leg's line. Then either may give the
// taller rows, and neither can stand in for the other.
pub type Ruler =
  // By the route's steps, so that an estimate of the same steps comes to the measured length.
  | along_route
  // By straight lines between its cells, so that an estimate between those comes to it.
  | cell_to_cell

// How tall a row is at the scale that gives this climb its measured length.
pub fn Ruler.row_height(self, climb: Climb) -> F64 {
  drawn_rows = match self {
    :along_route => climb.drawn_rows
    :cell_to_cell => climb.legs().sum(((from, to)) => rows_between(from, to))
  }

  F64(climb.millimeters) / drawn_rows
}

// A row's share of a length isn't rounded, since that would add up from row to row.
pub type Heights { rows: List<F64>, above_ground: List<F64> }

// `scale` is how tall a row is where nothing shows it to be taller.
pub fn Heights.new(scale: Int, climbs: [Climb], rappels: [Split], ruler: Ruler) -> Heights {
  var rows = List.filled(max_coordinate + 1, F64(scale))
  for climb in climbs {
    height = ruler.row_height(climb)
    for (from, to) in climb.legs() {
      for row in min(from.row, to.row)..max(from.row, to.row) { rows[row] = max(rows[row], height) }
    }
  }

  for rappel in rappels {
    for i, height in rappel.heights {
      rows[rappel.to.row + i] = max(rows[rappel.to.row + i], height)
    }
  }

  above_ground = running_totals(rows)
  Heights { rows, above_ground }
}

// From this row to the one above it.
pub fn Heights.of_row(self, row: Coordinate) -> F64 { @rows[row] }

pub fn Heights.between(self, from: Cell, to: Cell) -> F64 {
  (@above_ground[to.row] - @above_ground[from.row]).abs()
}

// How high above the ground a point is, whose row is this fraction.
pub fn Heights.level_at(self, numerator: Int, denominator: Int) -> F64 {
  total_at(@above_ground, numerator, denominator)
}
