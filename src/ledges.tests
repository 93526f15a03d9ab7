import ./models { straight_climbs, takes_in }
import ./samples { at, ladder, ledge, random_ledges }
import ./topo { Line }

fn ledges_of(lines: List<Line>) -> Ledges {
  sketch = Topo { ..Topo.blank(), lines }
  Ledges(sketch, Survey(sketch))
}

test "lines join where they share a cell, or have cells side by side in one row" {
  (second, is_joined) = each(
    (ledge(at(17, 10), at(30, 10)), true),
    (ledge(at(30, 10), at(18, 10)), true),
    (ledge(at(0, 10), at(9, 10)), true),
    (ledge(at(2, 5), at(22, 15)), true),
    (ledge(at(19, 10), at(30, 10)), false),
    (ledge(at(18, 9), at(30, 9)), false),
    (ledge(at(10, 11), at(17, 11)), false),
  )
  ledges = ledges_of([ledge(at(10, 10), at(17, 10)), second])
  expect ledges.are_joined(at(10, 10), second.from) == is_joined
  expect ledges.are_joined(second.to, at(17, 10)) == is_joined
}

test "the end of a row isn't beside the start of the next" {
  ledges = ledges_of([ledge(at(990, 5), at(999, 5)), ledge(at(0, 6), at(9, 6))])
  expect not ledges.are_joined(at(999, 5), at(0, 6))
}

test "only a ledge that can be walked closes a gap, and nothing drawn over one breaks it" {
  (left, right) = (ledge(at(0, 10), at(5, 10)), ledge(at(15, 5), at(20, 5)))
  other = Line { rock: each(:crack, :roof, :edge), from: at(5, 10), to: at(15, 5) }
  steep = ledge(at(5, 10), at(14, 5))
  expect not ledges_of([left, other, steep, right]).are_joined(at(0, 10), at(20, 5))

  ramp = ledge(at(5, 10), at(15, 5))
  expect ledges_of([left, ramp, other, steep, right]).are_joined(at(0, 10), at(20, 5))
}

test "a cell that's only next to a ledge isn't on it" {
  ledges = ledges_of([ledge(at(10, 10), at(17, 10))])
  expect not ledges.are_joined(at(10, 10), each(at(9, 10), at(18, 10), at(12, 9), at(12, 11)))
}

// A model that spreads from line to line, and compares every pair of cells.
fn joined_cells(start: Cell, lines: [List<Cell>]) -> Set<Cell> {
  var reached = Set.of(lines.filter(cells => cells.has(start)).flat_map(cells => copy cells))
  for _ in lines {
    for cells in lines {
      is_touching = cells.any(
        cell => reached.any(
          other => cell.row == other.row and (cell.column - other.column).abs() <= 1
        )
      )
      if is_touching { reached.extend(cells) }
    }
  }

  reached
}

test "on any face, the cells that are joined agree with spreading from line to line" (seed: Int) {
  sketch = random_ledges(seed)
  ledges = Ledges(sketch, Survey(sketch))
  drawn = sketch.lines.flat_map(line => cells_between(line.from, line.to))
  for start in sketch.anchors {
    joined = joined_cells(start, ledges.network.lines)
    for cell in drawn { expect ledges.are_joined(start, cell) == joined.has(cell) }
  }
}

// The walks from the first of these anchors, with nothing measured.
fn walks_along(lines: List<Line>, anchors: [Cell]) -> List<(Cell, Text)> {
  sketch = Topo { ..Topo.blank(), lines, anchors: Set.of(anchors) }
  survey = Survey(sketch)
  Ledges(sketch, survey).walks_from(anchors[0], survey).map((end, length) => (end, length.label()))
}

test "a walk is rounded up once, however many lines it takes" {
  lines = List.filled_by(5, i => ledge(at(2 * i, 10 + i % 2), at(2 * i + 2, 11 - i % 2)))
  expect walks_along(lines, [at(0, 10), at(10, 11)]) == [(at(10, 11), "~15 m")]
}

test "a walk takes the shorter of two ways, and may pass an anchor" {
  over: List<Line> = [ledge(at(0, 10), at(20, 20)), ledge(at(20, 20), at(40, 10))]
  expect walks_along(over, [at(0, 10), at(40, 10)]) == [(at(40, 10), "~57 m")]
  expect walks_along(over + [ledge(at(40, 10), at(0, 10))], [at(0, 10), at(9, 10), at(40, 10)])
    == [(at(9, 10), "~9 m"), (at(40, 10), "~40 m")]
}

test "a ramp that's drawn over again is no shorter" {
  (out, back) = (ledge(at(0, 10), at(80, 40)), ledge(at(80, 40), at(0, 70)))
  again = ledge(at(40, 25), at(0, 10))
  ends = [at(0, 10), at(0, 70)]
  expect walks_along([again, out, back, out], ends) == walks_along([out, back], ends)
}

test "a ramp across stretched rows is stretched sideways too" {
  var sketch = ladder([5, 15])
  sketch.measure_climb(at(10, 15), 30)
  sketch.lines = [ledge(at(10, 15), at(40, 5))]
  sketch.toggle_anchor(at(40, 5))
  survey = Survey(sketch)
  expect Ledges(sketch, survey).walks_from(at(10, 15), survey)[at(40, 5)].label() == "~55 m"
}

test "a walk ends at the first cell of the ground" {
  lines: List<Line> = [
    ledge(at(0, 2), at(4, 0)),
    ledge(at(4, 0), at(9, 0)),
    ledge(at(9, 0), at(13, 2)),
  ]
  expect walks_along(lines, [at(0, 2), at(13, 2)]) == [(at(4, 0), "~6 m")]
}

// A model that lists every step from one cell to the next.
fn all_steps(lines: [List<Cell>], survey: Survey) -> Map<(Cell, Cell), F64> {
  var steps = Map<(Cell, Cell), F64>()
  for cells in lines {
    for i, length in survey.steps_on_foot(cells) {
      for step in [(cells[i], cells[i + 1]), (cells[i + 1], cells[i])] {
        steps[step] = min(steps.get(step) else length, length)
      }
    }
  }

  on_ledges = Set.of(lines.flat_map(cells => copy cells))
  for from in on_ledges {
    for to in [from.moved(-1, 0), from.moved(1, 0)] {
      if to != from and on_ledges.has(to) and not steps.has((from, to)) {
        steps[(from, to)] = survey.steps_on_foot([from, to])[0]
      }
    }
  }

  steps
}

// It tries every step again until none gives a shorter way.
fn all_distances(start: Cell, steps: Map<(Cell, Cell), F64>) -> Map<Cell, F64> {
  var found = Map.of_pairs([(start, 0.0)])
  loop {
    before = copy found
    for (from, to), length in steps {
      if from.is_ground() { continue }
      further = (found.get(from) else continue) + length
      found[to] = min(found.get(to) else further, further)
    }

    if found == before { return found }
  }
}

test "on any face, each walk and its cells agree with trying every step" (seed: Int) {
  sketch = random_ledges(seed)
  survey = Survey(sketch)
  ledges = Ledges(sketch, survey)
  steps = all_steps(ledges.network.lines, survey)
  for start in sketch.anchors.keys() + [sketch.top() else return] {
    found = all_distances(start, steps)
    ends =
      found.filter((cell, _) => cell != start and (cell.is_ground() or sketch.anchors.has(cell)))
    walks = ledges.walks_from(start, survey)
    expect Set.of(walks.keys()) == Set.of(ends.keys())
    for end, distance in ends {
      expect walks[end] == survey.walk(start, end, distance)
      trail = ledges.network.trail(start, end)
      expect trail.first() == start and trail.last() == end
      expect not trail[..trail.size - 1].any(cell => cell.is_ground())
      walked = List.filled_by(trail.size - 1, i => steps[(trail[i], trail[i + 1])]).sum()
      expect (walked - distance).abs() < 0.001
    }
  }
}

test "on any face, no walk hides a straight measurement that it takes in" (seed: Int) {
  sketch = random_ledges(seed)
  survey = Survey(sketch)
  (ledges, straight) = (Ledges(sketch, survey), straight_climbs(sketch))
  for start in sketch.anchors {
    for end, length in ledges.walks_from(start, survey) {
      for known in sketch.rappels + straight {
        if takes_in((start, end), (known.from, known.to)) { expect length.meters >= known.meters }
      }
    }
  }
}
