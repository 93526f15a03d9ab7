// Rectangles of cells, and quick totals of what lies in one.
import ./grid { Cell, Coordinate }

// The rows and the columns between two cells, including theirs.
pub data Window { left: Coordinate, right: Coordinate, low: Coordinate, high: Coordinate }

pub fn Window.new(from: Cell, to: Cell) -> Window {
  Window {
    left: min(from.column, to.column),
    right: max(from.column, to.column),
    low: min(from.row, to.row),
    high: max(from.row, to.row),
  }
}

pub fn Window.holds(self, other: Window) -> Bool {
  @left <= other.left and other.right <= @right and @low <= other.low and other.high <= @high
}

pub fn Window.has(self, cell: Cell) -> Bool { @holds(Window(cell, cell)) }

fn Window.joined(self, other: Window) -> Window {
  Window {
    left: min(@left, other.left),
    right: max(@right, other.right),
    low: min(@low, other.low),
    high: max(@high, other.high),
  }
}

// Some items that follow each other, with the window that holds them all.
data Run { count: Size, bounds: Window, amount: F64 }

// A list of amounts that each have a place. A plan asks for a total for every two anchors, which
// would take seconds on a long route if they were added one by one.
pub type Tally {
  // For each item, the runs of 1, 2, 4 and so on that start there.
  runs: List<List<Run>>,
}

pub fn Tally.new(items: [(Window, F64)]) -> Tally {
  var runs = List.filled(items.size, List<Run>())
  for at, (bounds, amount) in reverse items {
    var run = Run { count: 1, bounds, amount }
    loop {
      runs[at].push(run)
      next = runs.get(at + run.count)?.get(runs[at].size - 1) else break
      run = Run {
        count: 2 * run.count,
        bounds: run.bounds.joined(next.bounds),
        amount: run.amount + next.amount,
      }
    }
  }

  Tally { runs }
}

pub fn Tally.amount(self, item: Size) -> F64 { @runs[item][0].amount }

// Adds up the items from `first` to before `end`, which has to include all that the window holds.
// Those count in full, and `part_of` says how much of any other does. It stops at `most`.
pub fn Tally.total(
  self,
  window: Window,
  first: Size,
  end: Size,
  most: F64,
  part_of: fn(Size) -> F64,
) -> F64 {
  var total = 0.0, at = first
  while at < end and total < most {
    runs = @runs[at]
    held = runs.partition_point(run => window.holds(run.bounds))
    total += if held > 0 { runs[held - 1].amount } else { part_of(at) }
    at += if held > 0 { runs[held - 1].count } else { 1 }
  }

  min(total, most)
}

test "a total is that of the items one by one" (items: List<(Cell, u8)>, from: Cell, to: Cell) {
  window = Window(from, to)
  tally = Tally(items.map(((cell, amount)) => (Window(cell, cell), F64(amount))))
  expect tally.total(window, 0, items.size, F64.infinity(), _ => 0.5)
    == items.sum(((cell, amount)) => if window.has(cell) { F64(amount) } else { 0.5 })
}
