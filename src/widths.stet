// The width that a sketch leaves out, where a measured traverse or slant is drawn too narrow.
//
// A line counts between two cells only if some of it is in both their rows and their columns.
// Running totals by row and by column can't tell that, so this keeps the lines themselves.
import ./grid { Cell, Coordinate }
import ./windows { Tally, Window }

// A straight line, with the millimeters that are missing from each of its columns, from the left.
pub data NarrowLine { left: Cell, right: Cell, missing: List<F64> }

// The lines that lead from one column to the next, by their positions, and with the widest first.
data Column { at: Coordinate, lines: List<(F64, Size)> }

pub type Widths {
  // In order of their levels.
  lines: List<NarrowLine>,
  // All that's missing from each.
  by_line: Tally,
  // From left to right, and only those that have a line.
  columns: List<Column>,
  // What's missing from each one's widest line.
  by_column: Tally,
}

pub fn Widths.new(narrow: [NarrowLine]) -> Widths {
  lines =
    narrow.filter(line => line.missing.any(width => width > 0)).sorted_by(line => line.level())
  var passing = Map<Coordinate, List<(F64, Size)>>()
  for position, line in lines {
    for i, width in line.missing {
      passing.get_or_insert(line.left.column + i, []).push((width, position))
    }
  }

  var columns = passing.map((at, found) => Column { at, lines: found.sorted_by(line => -line.0) })
  columns.sort_by(column => column.at)
  widest = columns.map(column => {
    (width, line) = column.lines[0]
    (lines[line].window_at(column.at), width)
  })

  by_line = Tally(lines.map(line => (Window(line.left, line.right), line.missing.sum())))
  Widths { lines, by_line, columns, by_column: Tally(widest) }
}

// The least window that holds the part of it from this column to the next.
fn NarrowLine.window_at(self, column: Coordinate) -> Window {
  (low, high) = @rows_in(column, column + 1)
  Window { left: column, right: column + 1, low: low / @across(), high: high.ceil_div(@across()) }
}

fn NarrowLine.across(self) -> Int { @right.column - @left.column }

// How low and how high it is between two of its columns, in rows times `across`.
fn NarrowLine.rows_in(self, first: Coordinate, last: Coordinate) -> (Int, Int) {
  (start, up) = (@left.row * @across(), @right.row - @left.row)
  (enters, leaves) = (start + up * (first - @left.column), start + up * (last - @left.column))
  (min(enters, leaves), max(enters, leaves))
}

// How high its middle is, in half rows.
fn NarrowLine.level(self) -> Int { @left.row + @right.row }

pub fn NarrowLine.is_level(self) -> Bool { @left.row == @right.row }

// Touching a side or a corner doesn't count, but running along the top or the bottom does.
fn NarrowLine.crosses(self, window: Window) -> Bool {
  (first, last) = (max(@left.column, window.left), min(@right.column, window.right))
  if first >= last { return false }
  if @is_level() { return window.low <= @left.row <= window.high }
  (low, high) = @rows_in(first, last)
  low < window.high * @across() and high > window.low * @across()
}

// What's missing between two cells. Lines that share a column don't add up, since one may come back
// along the other.
pub fn Widths.between(self, from: Cell, to: Cell) -> F64 {
  if @lines.is_empty() { return 0.0 }
  window = Window(from, to)
  @total_by_line(window, most: @total_by_column(window))
}

fn Widths.total_by_column(self, window: Window) -> F64 {
  first = @columns.partition_point(column => column.at < window.left)
  end = @columns.partition_point(column => column.at < window.right)
  @by_column.total(window, first, end, F64.infinity(), i => {
    @columns[i].lines.first_where(((_, line)) => @lines[line].crosses(window))?.0 else 0.0
  })
}

// A slant counts in the rows that its middle is in, and a traverse in its own columns.
fn Widths.total_by_line(self, window: Window, most: F64) -> F64 {
  first = @lines.partition_point(line => line.level() < 2 * window.low)
  end = @lines.partition_point(line => line.level() <= 2 * window.high)
  @by_line.total(window, first, end, most, i => {
    line = @lines[i]
    if not line.crosses(window) { return 0.0 }
    if not line.is_level() { return @by_line.amount(i) }
    shared = min(line.right.column, window.right) - max(line.left.column, window.left)
    F64(shared) * line.missing[0]
  })
}
