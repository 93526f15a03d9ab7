// Works out how long each climb and each rappel is, from the measurements and the sketch.
//
// Topos are seldom to scale. Where a measurement shows that some rows are drawn too short, they're
// taken to be taller in every estimate that crosses them. Otherwise, the sketch could offer one
// short rappel past two long pitches that were measured. Rows are never taken to be shorter.
// A measurement that goes sideways adds its width too, to the estimates that take it in.
import ./extent { Extent, Trace }
import ./grid { Cell, Coordinate, cells_between, max_coordinate, span }
import ./lengths { Length, Meters, to_millimeters }
import ./topo { Topo }

// The heights and distances here are in millimeters.
pub type Survey {
  // For each row, how far it is above the ground.
  heights: List<Int>,
  // For each row, whether a measured rappel makes it taller than the measured climbs do.
  is_disputed: List<Bool>,
  // The straight distances: by the sketch and every measurement, and by the measured rappels alone.
  extent: Extent,
  rappelled: Extent,
  start: Cell?,
  waypoints: Map<Cell, Waypoint>,
  rappels: Map<(Cell, Cell), Meters>,
}

// A cell of the route. The ends of measurements that follow each other with no gap share a `run`,
// so the way between two cells of a run is all measured.
data Waypoint { distance: Int, run: Size? }

// From one cell of the route to the next. `span` is as in grid, and `row` is the lower cell's.
data Step { span: Int, row: Coordinate }

// A measured climb, by the steps that it covers.
data Stretch { first: Size, end: Size, millimeters: Int }

// The topo has to have passed its check.
pub fn Survey.new(sketch: Topo) -> Survey {
  steps = steps_along(sketch.route)
  positions = sketch.positions()
  stretches = sketch.climbs.map(climb => Stretch {
    first: positions[climb.from],
    end: positions[climb.to],
    millimeters: to_millimeters(climb.meters),
  })

  by_climbs = rows_by_climbs(steps, stretches)
  by_rappels = rows_by_rappels(sketch.rappels)
  rows = List.filled_by(
    by_climbs.size,
    row => max(to_millimeters(sketch.scale), max(by_climbs[row], by_rappels[row])),
  )

  var heights: List<Int> = [0]
  for row, height in rows { heights.push(heights[row] + height) }

  along = waypoints_along(steps, stretches, rows)
  rappel_traces = sketch.rappels.map(rappel => Trace {
    corners: [rappel.from, rappel.to],
    millimeters: to_millimeters(rappel.meters),
  })

  Survey {
    heights,
    is_disputed: List.filled_by(rows.size, row => by_rappels[row] > by_climbs[row]),
    extent: Extent(to_millimeters(sketch.scale), climb_traces(sketch, stretches) + rappel_traces),
    rappelled: Extent(0, rappel_traces),
    start: sketch.route.first(),
    waypoints: Map.of_pairs(positions.map((cell, position) => (cell, along[position]))),
    rappels: Map.of(sketch.rappels, rappel => ((rappel.from, rappel.to), rappel.meters)),
  }
}

fn steps_along(route: [Cell]) -> List<Step> {
  var steps = List<Step>()
  for bend in 1..route.size {
    cells = cells_between(route[bend - 1], route[bend])
    (leg_span, count) = (span(route[bend - 1], route[bend]), cells.size - 1)
    for i in 1..=count {
      // Rounding each step by itself would add up along the leg.
      step_span = leg_span * i / count - leg_span * (i - 1) / count
      steps.push(Step { span: step_span, row: min(cells[i - 1].row, cells[i].row) })
    }
  }

  steps
}

fn climb_traces(sketch: Topo, stretches: [Stretch]) -> List<Trace> {
  (path, bends) = (sketch.path(), Set.of(sketch.route))
  stretches.map(stretch => {
    passed = path[stretch.first + 1..stretch.end].filter(cell => bends.has(cell))
    Trace {
      corners: [path[stretch.first]] + passed + [path[stretch.end]],
      millimeters: stretch.millimeters,
    }
  })
}

// How tall each row has to be for the measured climbs to fit. It's 0 where there are none.
fn rows_by_climbs(steps: [Step], stretches: [Stretch]) -> List<Int> {
  var rows = List.filled(max_coordinate + 1, 0)
  for stretch in stretches {
    covered = steps[stretch.first..stretch.end]
    height = (stretch.millimeters * 1000).ceil_div(covered.sum(step => step.span))
    for step in covered { rows[step.row] = max(rows[step.row], height) }
  }

  rows
}

// The same for the measured rappels.
fn rows_by_rappels(rappels: [topo.Measurement]) -> List<Int> {
  var rows = List.filled(max_coordinate + 1, 0)
  for rappel in rappels {
    height = (to_millimeters(rappel.meters) * 1000).ceil_div(span(rappel.from, rappel.to))
    for row in rappel.to.row..rappel.from.row { rows[row] = max(rows[row], height) }
  }

  rows
}

fn waypoints_along(steps: [Step], stretches: [Stretch], rows: [Int]) -> List<Waypoint> {
  var step_lengths = steps.map(step => (step.span * rows[step.row]).ceil_div(1000))
  var runs = List<Size?>.filled(steps.size + 1, none)
  for stretch in stretches.sorted_by(other => other.first) {
    run = runs[stretch.first] else stretch.first
    (runs[stretch.first], runs[stretch.end]) = (run, run)

    // The measured length is shared among its steps, as the sketch suggests.
    var length_left = stretch.millimeters
    var span_left = steps[stretch.first..stretch.end].sum(step => step.span)
    for i in stretch.first..stretch.end {
      step_lengths[i] = length_left * steps[i].span / span_left
      length_left -= step_lengths[i]
      span_left -= steps[i].span
    }
  }

  var along: List<Waypoint> = [Waypoint { distance: 0, run: runs[0] }]
  for i, length in step_lengths {
    along.push(Waypoint { distance: along[i].distance + length, run: runs[i + 1] })
  }

  along
}

pub fn Survey.height_of(self, cell: Cell) -> Length { Length.estimated(@heights[cell.row]) }

// The length of the route between two cells, if they're both on it.
pub fn Survey.climb(self, from: Cell, to: Cell) -> Length? {
  (first, second) = (try @waypoints.get(from), try @waypoints.get(to))
  distance = (second.distance - first.distance).abs()
  is_measured = first.run is not none and first.run == second.run
  if is_measured {
    Length.measured(Meters.units(distance / 100))
  } else {
    Length.estimated(max(distance, @rappelled.between(from, to)))
  }
}

// The length of a rappel, or none if it doesn't go down, or swings too far to the side.
pub fn Survey.rappel(self, from: Cell, to: Cell) -> Length? {
  drop = from.row - to.row
  if drop <= 0 { return none }
  if @rappels.get((from, to)) is some(meters) { return Length.measured(meters) }
  if (from.column - to.column).abs() > drop { return none }

  by_rows = (span(from, to) * (@heights[from.row] - @heights[to.row])).ceil_div(drop * 1000)
  sketched = max(by_rows, @extent.between(from, to))
  climbed = @measured_climb_to(from, to) else return Length.estimated(sketched)

  // The way down is no longer than the way up, unless a rappel that was measured says otherwise, as
  // where the ground falls away from the route's start.
  millimeters = to_millimeters(climbed.meters)
  is_disputed =
    @is_disputed[to.row..from.row].has(true) or @rappelled.between(from, to) > millimeters
  if is_disputed { Length.estimated(max(sketched, millimeters)) } else { climbed }
}

// The climb from a rappel's landing to its anchor, if all of it was measured.
fn Survey.measured_climb_to(self, anchor: Cell, landing: Cell) -> Length? {
  climbed = try @climb(if landing.is_ground() { try @start } else { landing }, anchor)
  if climbed.is_estimate { none } else { climbed }
}
