// The route as steps from cell to cell, and the measured climbs that cover some of them.
import ./grid { Cell, Coordinate, cells_between, rows_between }
import ./lengths { to_millimeters }
import ./topo { Measurement, Topo, position_of }

// From one cell of the route to the next. `drawn_rows` is an equal share of its leg's length, and
// `row` is the lower cell's.
pub data Step { drawn_rows: F64, row: Coordinate }

// A measured climb, as it lies on the route.
pub data Climb {
  // The steps that it covers, and their length as they're drawn.
  first: Size,
  end: Size,
  drawn_rows: F64,
  // Its two ends, and the route's bends between them.
  corners: List<Cell>,
  millimeters: Int,
}

// The straight lines from each of its corners to the next.
pub fn Climb.legs(self) -> List<(Cell, Cell)> {
  List.filled_by(@corners.size - 1, i => (@corners[i], @corners[i + 1]))
}

// `positions` has where each of the route's cells is in its path.
pub data Route { positions: Map<Cell, Size>, steps: List<Step>, climbs: List<Climb> }

// Whether it's this topo's, with each of its measured climbs in order.
pub spec fn Route.is_of(self, sketch: Topo) -> Bool {
  identical(@positions, sketch.positions()) and are_made_from(@climbs, sketch.climbs, @positions)
}

pub spec fn are_made_from(
  climbs: [Climb],
  measured: [Measurement],
  positions: Map<Cell, Size>,
) -> Bool {
  climbs.size == measured.size and every i in 0..measured.size {
    climbs[i].first == position_of(measured[i].from, positions)
      and climbs[i].end == position_of(measured[i].to, positions)
      and climbs[i].millimeters == 100 * measured[i].meters.units
  }
}

// The topo has to have passed its check.
pub fn Route.new(sketch: Topo) -> Route {
  claim result.is_of(sketch)

  (positions, steps) = (sketch.positions(), steps_along(sketch.route))
  (path, bends) = (sketch.path(), Set.of(sketch.route))
  climbs = sketch.climbs.map(climb => {
    (first, end) = (positions[climb.from], positions[climb.to])
    Climb {
      first,
      end,
      drawn_rows: steps[first..end].sum(step => step.drawn_rows),
      corners: [climb.from] + path[first + 1..end].filter(cell => bends.has(cell)) + [climb.to],
      millimeters: to_millimeters(climb.meters),
    }
  })

  Route { positions, steps, climbs }
}

fn steps_along(bends: [Cell]) -> List<Step> {
  var steps = List<Step>()
  for bend in 1..bends.size {
    cells = cells_between(bends[bend - 1], bends[bend])
    drawn_rows = rows_between(bends[bend - 1], bends[bend]) / F64(cells.size - 1)
    for i in 1..cells.size {
      steps.push(Step { drawn_rows, row: min(cells[i - 1].row, cells[i].row) })
    }
  }

  steps
}
