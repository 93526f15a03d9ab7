// The cells that a face is sketched on. A cell is half as wide as it's tall, as on a terminal.

// A drawing has to end somewhere. At 2 m a row, this is taller than any cliff.
pub const max_coordinate = 999

pub type Coordinate = Int where 0 <= it <= max_coordinate

// Rows count upward, and row 0 is the ground.
pub data Cell { column: Coordinate, row: Coordinate }

pub fn Cell.is_ground(self) -> Bool { @row == 0 }

pub fn Cell.ground_below(self) -> Cell { Cell { column: @column, row: 0 } }

// Stops at the edge of the grid.
pub fn Cell.moved(self, right: Int, up: Int) -> Cell {
  Cell {
    column: (@column + right).clamp(0, max_coordinate),
    row: (@row + up).clamp(0, max_coordinate),
  }
}

// Returns the cells on a straight line, including both ends. Each touches the one before it.
pub fn cells_between(from: Cell, to: Cell) -> List<Cell> {
  claim result.first() == from and result.last() == to
  claim has_no_gaps(result)

  right = to.column - from.column
  up = to.row - from.row
  steps = max(right.abs(), up.abs())
  var cells: List<Cell> = [from]
  for step in 1..=steps {
    invariant has_no_gaps(cells) and cells.size == step
    invariant steps == 0
      or cells[step - 1].column == from.column + rounded_quotient(right * (step - 1), steps)
    invariant steps == 0
      or cells[step - 1].row == from.row + rounded_quotient(up * (step - 1), steps)

    proof quotient_moves_by_one(right * (step - 1), right * step, steps)
    proof quotient_moves_by_one(up * (step - 1), up * step, steps)
    cells.push(Cell {
      column: from.column + rounded_quotient(right * step, steps),
      row: from.row + rounded_quotient(up * step, steps),
    })
  }

  cells
}

pub spec fn has_no_gaps(cells: [Cell]) -> Bool {
  every i in 1..cells.size {
    (cells[i].column - cells[i - 1].column).abs() <= 1
      and (cells[i].row - cells[i - 1].row).abs() <= 1
  }
}

// A half is rounded up.
fn rounded_quotient(numerator: Int, denominator: Int) -> Int {
  (2 * numerator + denominator).floor_div(2 * denominator)
}

proof fn quotient_moves_by_one(before: Int, after: Int, steps: Int) {
  require 0 < steps <= max_coordinate, (after - before).abs() <= steps
  require before.abs() <= max_coordinate * steps, after.abs() <= max_coordinate * steps
  claim (rounded_quotient(after, steps) - rounded_quotient(before, steps)).abs() <= 1
}

// The straight distance between two cells as it's drawn, in rows.
pub fn rows_between(from: Cell, to: Cell) -> F64 {
  (across, up) = (F64(to.column - from.column) / 2, F64(to.row - from.row))
  (across * across + up * up).sqrt()
}

expect rows_between(Cell { column: 0, row: 0 }, Cell { column: 6, row: 4 }) == 5

test "a line has no gaps" (from: Cell, to: Cell) {
  cells = cells_between(from, to)
  expect cells.first() == from and cells.last() == to
  for i in 1..cells.size {
    across = cells[i].column - cells[i - 1].column
    expect max(across.abs(), (cells[i].row - cells[i - 1].row).abs()) == 1
  }
}

test "a move stops at the edges" {
  expect Cell { column: 3, row: 2 }.moved(-5, -5) == Cell { column: 0, row: 0 }
  expect Cell { column: 3, row: 998 }.moved(1, 5) == Cell { column: 4, row: 999 }
}
