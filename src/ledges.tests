import ./samples { at, ledge, random_ledges }
import ./topo { Line }

fn ledges_of(lines: List<Line>) -> Ledges {
  sketch = Topo { ..Topo.blank(), lines }
  Ledges(sketch, Survey(sketch))
}

test "lines join where they share a cell, or have cells side by side in one row" {
  (second, is_joined) = each(
    (ledge(at(17, 10), at(30, 10)), true),
    (ledge(at(30, 10), at(18, 10)), true),
    (ledge(at(0, 10), at(9, 10)), true),
    (ledge(at(2, 5), at(22, 15)), true),
    (ledge(at(19, 10), at(30, 10)), false),
    (ledge(at(18, 9), at(30, 9)), false),
    (ledge(at(10, 11), at(17, 11)), false),
  )
  ledges = ledges_of([ledge(at(10, 10), at(17, 10)), second])
  expect ledges.are_joined(at(10, 10), second.from) == is_joined
  expect ledges.are_joined(second.to, at(17, 10)) == is_joined
}

test "the end of a row isn't beside the start of the next" {
  ledges = ledges_of([ledge(at(990, 5), at(999, 5)), ledge(at(0, 6), at(9, 6))])
  expect not ledges.are_joined(at(999, 5), at(0, 6))
}

test "only a ledge that can be walked closes a gap, and nothing drawn over one breaks it" {
  (left, right) = (ledge(at(0, 10), at(5, 10)), ledge(at(15, 5), at(20, 5)))
  other = Line { rock: each(:crack, :roof, :edge), from: at(5, 10), to: at(15, 5) }
  steep = ledge(at(5, 10), at(14, 5))
  expect not ledges_of([left, other, steep, right]).are_joined(at(0, 10), at(20, 5))

  ramp = ledge(at(5, 10), at(15, 5))
  expect ledges_of([left, ramp, other, steep, right]).are_joined(at(0, 10), at(20, 5))
}

test "a cell that's only next to a ledge isn't on it" {
  ledges = ledges_of([ledge(at(10, 10), at(17, 10))])
  expect not ledges.are_joined(at(10, 10), each(at(9, 10), at(18, 10), at(12, 9), at(12, 11)))
}

// A model that spreads from line to line, and compares every pair of cells.
fn joined_cells(start: Cell, lines: [List<Cell>]) -> Set<Cell> {
  var reached = Set.of(lines.filter(cells => cells.has(start)).flat_map(cells => copy cells))
  for _ in lines {
    for cells in lines {
      is_touching = cells.any(
        cell => reached.any(
          other => cell.row == other.row and (cell.column - other.column).abs() <= 1
        )
      )
      if is_touching { reached.extend(cells) }
    }
  }

  reached
}

test "on any face, the cells that are joined agree with spreading from line to line" (seed: Int) {
  sketch = random_ledges(seed)
  ledges = Ledges(sketch, Survey(sketch))
  drawn = sketch.lines.flat_map(line => cells_between(line.from, line.to))
  for start in sketch.anchors {
    joined = joined_cells(start, ledges.lines)
    for cell in drawn { expect ledges.are_joined(start, cell) == joined.has(cell) }
  }
}
