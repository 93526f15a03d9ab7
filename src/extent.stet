// How far apart two cells are at least, going by the measurements that lie between them.
//
// Taller rows aren't enough for that. A traverse crosses no row, and only a part of a slanting
// length is height, so this also keeps the width that the sketch leaves out.
import ./grid { Cell, Coordinate, max_coordinate, rows_between }
import ./lengths { nearest }

// A length that was measured along straight lines, from each of these cells to the next.
pub data Trace { corners: List<Cell>, millimeters: Int }

// Everything is in millimeters, and each list is a running total.
pub type Extent {
  column_width: F64,
  heights: List<F64>,
  // The width that's missing from the sketch, by the columns that it's in, and by how high it is.
  // What's between two cells is in both, so it's no more than the smaller of them.
  missing_by_column: List<F64>,
  // A slant's is at its middle, in half rows.
  slants_by_level: List<F64>,
  // A level traverse's is by row and then by column, so that it counts only in its own columns.
  traverses_by_row: List<Frozen<List<F64>>>,
}

// `scale` is how tall a row is where nothing shows it to be taller.
pub fn Extent.new(scale: Int, traces: [Trace]) -> Extent {
  column_width = F64(scale) / 2
  var rows = List.filled(max_coordinate, F64(scale))
  var columns = List.filled(max_coordinate, 0.0), levels = List.filled(2 * max_coordinate + 1, 0.0)
  var traverses = Map<Coordinate, List<F64>>()
  for trace in traces {
    legs = List.filled_by(trace.corners.size - 1, i => (trace.corners[i], trace.corners[i + 1]))
    height = F64(trace.millimeters) / legs.sum(((from, to)) => rows_between(from, to))
    missing = max(height / 2 - column_width, 0.0)
    for (from, to) in legs {
      raise(edit rows, from.row, to.row, height)
      raise(edit columns, from.column, to.column, missing)
      if from.row == to.row {
        edit widths = traverses.get_or_insert_by(from.row, () => List.filled(max_coordinate, 0.0))
        raise(edit widths, from.column, to.column, missing)
      } else {
        levels[from.row + to.row] += missing * F64((to.column - from.column).abs())
      }
    }
  }

  Extent {
    column_width,
    heights: running_totals(rows),
    missing_by_column: running_totals(columns),
    slants_by_level: running_totals(levels),
    traverses_by_row: running_totals_by_row(traverses),
  }
}

fn raise(edit sizes: [F64], from: Int, to: Int, least: F64) {
  for i in min(from, to)..max(from, to) { sizes[i] = max(sizes[i], least) }
}

// Each total is of the sizes before its position, so there's one more than there are sizes.
pub fn running_totals(sizes: [F64]) -> List<F64> {
  var totals: List<F64> = [0.0]
  for i, size in sizes { totals.push(totals[i] + size) }
  totals
}

// For each row and column, the total below it and to its left. A row that adds nothing is shared.
fn running_totals_by_row(rows: Map<Coordinate, List<F64>>) -> List<Frozen<List<F64>>> {
  var below = Frozen.of(List.filled(max_coordinate + 1, 0.0))
  var totals: List<Frozen<List<F64>>> = [below]
  for row in 0..=max_coordinate {
    if rows.get(row) is some(sizes) {
      along = running_totals(sizes)
      below = Frozen.of(List.filled_by(along.size, column => below.value[column] + along[column]))
    }

    totals.push(below)
  }

  totals
}

// The straight distance between two cells, in millimeters.
pub fn Extent.between(self, from: Cell, to: Cell) -> Int {
  (up, across) = (@height_between(from, to), @width_between(from, to))
  nearest((up * up + across * across).sqrt())
}

// Whether two cells are no more than half as far apart sideways as in height, to the millimeter.
pub fn Extent.is_steep(self, from: Cell, to: Cell) -> Bool {
  (2 * @width_between(from, to) - @height_between(from, to)).round() <= 0
}

pub fn Extent.height_between(self, from: Cell, to: Cell) -> F64 {
  (@heights[to.row] - @heights[from.row]).abs()
}

fn Extent.width_between(self, from: Cell, to: Cell) -> F64 {
  (low, high) = (min(from.row, to.row), max(from.row, to.row))
  @width_with(from, to, @slants_by_level[2 * high + 1] - @slants_by_level[2 * low])
}

// The width by the sketch and the level traverses alone. Unlike a slant's, a traverse's width is in
// known columns, so this can be added up a column at a time.
pub fn Extent.level_width_between(self, from: Cell, to: Cell) -> F64 { @width_with(from, to, 0.0) }

fn Extent.width_with(self, from: Cell, to: Cell, slants: F64) -> F64 {
  (low, high) = (min(from.row, to.row), max(from.row, to.row))
  (left, right) = (min(from.column, to.column), max(from.column, to.column))
  (below, up_to) = (@traverses_by_row[low].value, @traverses_by_row[high + 1].value)
  traverses = (up_to[right] - up_to[left]) - (below[right] - below[left])
  missing = min(@missing_by_column[right] - @missing_by_column[left], slants + traverses)
  F64(right - left) * @column_width + missing
}
