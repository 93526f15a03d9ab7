// The cells that a face is sketched on. A cell is half as wide as it's tall, as on a terminal.

// A drawing has to end somewhere. At 2 m a row, this is taller than any cliff.
pub const max_coordinate = 999

pub type Coordinate = Int where 0 <= it <= max_coordinate

// Rows count upward, and row 0 is the ground.
pub data Cell { column: Coordinate, row: Coordinate }

pub fn Cell.is_ground(self) -> Bool { @row == 0 }

pub fn Cell.ground_below(self) -> Cell { Cell { column: @column, row: 0 } }

// Stops at the edge of the grid.
pub fn Cell.moved(self, right: Int, up: Int) -> Cell {
  Cell {
    column: (@column + right).clamp(0, max_coordinate),
    row: (@row + up).clamp(0, max_coordinate),
  }
}

test "a move stops at the edges" {
  expect Cell { column: 3, row: 2 }.moved(-5, -5) == Cell { column: 0, row: 0 }
  expect Cell { column: 3, row: 998 }.moved(1, 5) == Cell { column: 4, row: 999 }
}
