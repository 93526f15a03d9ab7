// Works out how long each climb and each rappel is, from the measurements and the sketch.
part proofs/survey

import ./disputes { Disputes }
import ./extent { Extent }
import ./grid { Cell, rows_between }
import ./heights { Heights }
import ./lengths { Length, Meters, from_micrometers, rounded, to_millimeters, whole_millimeters }
import ./remainders { Remainders }
import ./route { Climb, Route, Step }
import ./splits { split_rappels }
import ./topo { Measurement, Topo, are_apart, position_of }
import ./totals { running_totals }

// The heights and distances here are in millimeters.
pub type Survey {
  // How tall a row is drawn, which is the width of two columns.
  scale: Int,
  // The rows by the route's ruler. `extent` has them by the other.
  heights: Heights,
  disputes: Disputes,
  // The straight distances: by the sketch and every measurement, and by the measured rappels alone.
  extent: Extent,
  rappelled: Extent,
  remainders: Remainders,
  start: Cell?,
  waypoints: Map<Cell, Waypoint>,
  rappels: Map<(Cell, Cell), Meters>,
}

// A cell of the route. The ends of measurements that follow each other with no gap share a `run`,
// so the way between two cells of a run is all measured. `distance` is in micrometers.
data Waypoint { distance: Int, run: Size? }

// Whether the route between these cells was all measured, in climbs that add up to this length.
pub spec fn was_climbed(
  from: Cell,
  to: Cell,
  meters: Meters,
  climbs: [Measurement],
  positions: Map<Cell, Size>,
) -> Bool {
  low = min(position_of(from, positions), position_of(to, positions))
  high = max(position_of(from, positions), position_of(to, positions))
  positions.has(from)
    and positions.has(to)
    and is_all_measured(low, high, climbs, positions)
    and meters.units == climbed_between(low, high, climbs, positions)
}

pub spec fn is_all_measured(
  low: Int,
  high: Int,
  climbs: [Measurement],
  positions: Map<Cell, Size>,
) -> Bool {
  every step in low..high {
    any climb in climbs {
      low <= position_of(climb.from, positions) <= step < position_of(climb.to, positions) <= high
    }
  }
}

pub spec fn was_rappelled(from: Cell, to: Cell, meters: Meters, rappels: [Measurement]) -> Bool {
  any known in rappels {
    known.from == from and known.to == to and known.meters == meters
  }
}

// The total of the measured climbs between two positions in the route's path, in tenths of a meter.
pub spec fn climbed_between(
  low: Int,
  high: Int,
  climbs: [Measurement],
  positions: Map<Cell, Size>,
) -> Int {
  climbs.sum(
    climb => if low <= position_of(climb.from, positions)
        and position_of(climb.to, positions) <= high {
      climb.meters.units
    } else {
      0
    }
  )
}

// The topo has to have passed its check.
pub fn Survey.new(sketch: Topo) -> Survey {
  // A length is called measured only if it was.
  claim if are_apart(sketch.climbs, sketch.positions()) {
    every from: Cell, to: Cell {
      if result.climb(from, to) is some(length) and not length.is_estimate {
        was_climbed(from, to, length.meters, sketch.climbs, sketch.positions())
      }
    }
  }

  claim if are_apart(sketch.climbs, sketch.positions()) {
    every from: Cell, to: Cell {
      if result.rappel(from, to) is some(length) and not length.is_estimate {
        was_rappelled(from, to, length.meters, sketch.rappels)
          or was_climbed(to, from, length.meters, sketch.climbs, sketch.positions())
      }
    }
  }

  // A rappel with no ~ was measured itself, or else it's known to be borrowed.
  claim every from: Cell, to: Cell {
    if result.rappel(from, to) is some(length) and not length.is_estimate {
      length.is_borrowed or was_rappelled(from, to, length.meters, sketch.rappels)
    }
  }

  // A borrowed length is that of the measured climb to the rappel's anchor, at most rounded up.
  claim every from: Cell, to: Cell {
    if result.rappel(from, to) is some(length) and length.is_borrowed {
      result.climb(if to.is_ground() { sketch.route[0] } else { to }, from) is some(climbed)
        and not climbed.is_estimate
        and climbed.meters.units <= length.meters.units < climbed.meters.units + 10
    }
  }

  // However the route is drawn, no climb is shorter than those that were measured along it.
  claim if are_apart(sketch.climbs, sketch.positions()) {
    every from, low in sketch.positions() {
      every to, high in sketch.positions() {
        if low <= high and result.climb(from, to) returns found {
          found is some(length)
            and length.meters.units >= climbed_between(low, high, sketch.climbs, sketch.positions())
        }
      }
    }
  }

  // A rappel that was measured is never taken to be any other length.
  claim every known in sketch.rappels {
    if known.to.row < known.from.row {
      result.rappel(known.from, known.to) is some(length)
        and not length.is_estimate
        and not length.is_borrowed
        and was_rappelled(known.from, known.to, length.meters, sketch.rappels)
    }
  }

  (scale, route, splits) = (to_millimeters(sketch.scale), Route(sketch), split_rappels(sketch))
  (positions, stretches) = (route.positions, route.climbs)
  heights = Heights(scale, route.climbs, splits, :along_route)
  along = waypoints_along(route.steps, stretches, heights)
  prove if are_apart(sketch.climbs, positions) { are_disjoint(stretches) }
  prove every j in 0..along.size {
    every i in 0..=j {
      if are_apart(sketch.climbs, positions) {
        agree_with_climbs(i, j, along, sketch.climbs, positions)
      }
    }
  } by {
    stretches_are_climbs(i, j, along, stretches, sketch.climbs, positions)
  }

  Survey {
    scale,
    heights,
    disputes: Disputes(splits, route.climbs),
    extent: Extent(scale, route.climbs, splits),
    rappelled: Extent(0, [], splits),
    remainders: Remainders(sketch),
    start: sketch.route.first(),
    waypoints: by_cell(along, positions),
    rappels: Map.of(sketch.rappels, rappel => ((rappel.from, rappel.to), rappel.meters)),
  }
}

fn by_cell(along: [Waypoint], positions: Map<Cell, Size>) -> Map<Cell, Waypoint> {
  claim every cell: Cell {
    result.get(cell)
      == if positions.get(cell) is some(position) { along.get(position) } else { none }
  }

  claim every cell, _ in positions { result.has(cell) }

  var waypoints = Map<Cell, Waypoint>()
  for cell, position in positions { waypoints[cell] = along[position] }
  waypoints
}

fn waypoints_along(steps: [Step], stretches: [Climb], heights: Heights) -> List<Waypoint> {
  claim result.size == steps.size + 1
  claim if are_disjoint(stretches) {
    every j in 0..result.size {
      every i in 0..=j { agree(i, j, result, stretches) }
    }
  }

  var step_lengths =
    rounded_steps(steps.map(step => 1000 * step.drawn_rows * heights.of_row(step.row)))
  var runs = List<Size?>.filled(steps.size + 1, none)
  in_order = stretches.sorted_by(other => other.first)
  for done, stretch in in_order {
    invariant every i, known in runs {
      if known is some(run) { is_run(run, i, stretches) }
    }

    invariant if are_disjoint(stretches) {
      every earlier in in_order[..done] {
        earlier.end <= steps.size
          and step_lengths[earlier.first..earlier.end].sum() == 1000 * earlier.millimeters
      }
    }

    run = runs[stretch.first] else stretch.first
    (runs[stretch.first], runs[stretch.end]) = (run, run)

    // The measured length is shared among its steps, as the sketch suggests.
    shares = share_among(steps[stretch.first..stretch.end], 1000 * stretch.millimeters)
    step_lengths[stretch.first..stretch.end].copy_from(shares)
  }

  var along: List<Waypoint> = [Waypoint { distance: 0, run: runs[0] }]
  for i, length in step_lengths {
    invariant every j, waypoint in along {
      waypoint.run == runs[j] and waypoint.distance == step_lengths[..j].sum()
    }

    along.push(Waypoint { distance: along[i].distance + length, run: runs[i + 1] })
  }

  prove every j in 0..along.size {
    every i in 0..=j {
      if are_disjoint(stretches) { agree(i, j, along, stretches) }
    }
  } by {
    waypoints_agree(i, j, along, step_lengths, stretches)
  }

  along
}

fn share_among(steps: [Step], total: Int) -> List<Size> {
  claim result.size == steps.size and result.sum() == total

  per_row = F64(total) / steps.sum(step => step.drawn_rows)
  var shares = rounded_steps(steps[1..].map(step => step.drawn_rows * per_row))
  shares.insert(0, total - shares.sum())
  shares
}

// Rounds the running total, since rounding each length by itself would add up along the route.
fn rounded_steps(lengths: [F64]) -> List<Size> {
  claim result.size == lengths.size

  totals = running_totals(lengths).map(rounded)
  List.filled_by(lengths.size, i => Size(totals[i + 1] - totals[i]))
}

pub fn Survey.height_of(self, cell: Cell) -> Length {
  Length.estimated(whole_millimeters(@heights.between(cell.ground_below(), cell)))
}

// The length of the route between two cells, if they're both on it.
pub fn Survey.climb(self, from: Cell, to: Cell) -> Length? {
  (first, second) = (try @waypoints.get(from), try @waypoints.get(to))
  distance = (second.distance - first.distance).abs()
  is_measured = first.run is not none and first.run == second.run
  if is_measured { return Length.measured(Meters.units(distance / 100_000)) }

  left = if first.distance < second.distance {
    @remainders.for_pitch(from, to)
  } else {
    @remainders.for_pitch(to, from)
  }

  Length.estimated(max(from_micrometers(distance), max(left, @rappelled.between(from, to))))
}

// The length of a rappel, or none if it doesn't go down, or swings too far to the side, whether as
// it's drawn or as the measurements show it.
pub fn Survey.rappel(self, from: Cell, to: Cell) -> Length? {
  drop = from.row - to.row
  if drop <= 0 { return none }
  if @rappels.get((from, to)) is some(meters) { return Length.measured(meters) }
  if (from.column - to.column).abs() > drop { return none }

  straight = try @extent.steep_between(from, to)
  by_rows = whole_millimeters(rows_between(from, to) * @heights.between(from, to) / F64(drop))
  left = @remainders.between(from, to)
  sketched = max(by_rows, max(straight, left))
  climbed = @measured_climb_to(from, to) else return Length.estimated(sketched)

  // The way down is no longer than the way up, unless a rappel that was measured says otherwise, as
  // where the ground falls away from the route's start.
  millimeters = to_millimeters(climbed.meters)
  is_disputed = @disputes.has_taller_row(from, to)
    or (@disputes.has_shared_row(from, to)
      and @rappelled.between(from, to) > max(millimeters, left))
  if is_disputed and sketched > millimeters { return Length.estimated(sketched) }

  // A measured rappel that takes it in adds only what the measured lengths fall short by.
  least = max(left, rounded(@rappelled.height_between(from, to)))
  if least > millimeters { return Length.estimated(least) }

  // Beside the route's start, only the sketch says that the ground is no lower.
  is_beside_start = to.is_ground() and @start != to
  length = if is_disputed or is_beside_start { Length.estimated(millimeters) } else { climbed }
  length.borrowed()
}

// The climb from a rappel's landing to its anchor, if all of it was measured.
fn Survey.measured_climb_to(self, anchor: Cell, landing: Cell) -> Length? {
  climbed = try @climb(if landing.is_ground() { try @start } else { landing }, anchor)
  if climbed.is_estimate { none } else { climbed }
}

// Whether a ledge between these cells rises by no more than its width as it's drawn.
pub fn Survey.can_walk(self, from: Cell, to: Cell) -> Bool {
  width = (to.column - from.column).abs() * @scale / 2

  // The two rulers can differ a little, and a ledge that's too steep by either isn't walked.
  rise = max(@heights.between(from, to), @extent.height_between(from, to))
  rise.round() <= F64(width)
}

// The length of each step along a ledge's line, from one of its cells to the next. They aren't
// rounded, and they follow the line, which is shorter than the stairs that it's drawn as.
pub fn Survey.steps_on_foot(self, cells: [Cell]) -> List<F64> {
  (count, first) = (cells.size - 1, cells[0].row)
  up = cells[count].row - first

  // As on a slanting rappel, a row that's stretched stretches the whole of the line across it.
  slant = if up == 0 { 0.0 } else { F64(up).hypot(F64(count) / 2) / F64(up.abs()) }
  levels = List.filled_by(cells.size, i => @heights.level_at(first * count + up * i, max(count, 1)))
  List.filled_by(count, i => {
    rise = (levels[i + 1] - levels[i]).abs()
    width = @extent.level_width_between(cells[i], cells[i + 1])
    max(rise * slant, (rise * rise + width * width).sqrt())
  })
}

// The length of a walk whose steps add up to this much. However it winds, it takes in whatever was
// measured between its ends.
pub fn Survey.walk(self, from: Cell, to: Cell, steps: F64) -> Length {
  claim result.is_estimate

  Length.estimated(max(rounded(steps), @extent.between(from, to)))
}
