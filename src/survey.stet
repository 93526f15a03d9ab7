// Works out how long each climb and each rappel is, from the measurements and the sketch.
import ./disputes { Disputes }
import ./extent { Extent }
import ./grid { Cell, rows_between }
import ./heights { Heights }
import ./lengths { Length, Meters, rounded, to_millimeters, whole_millimeters }
import ./remainders { Remainders }
import ./route { Route }
import ./splits { split_rappels }
import ./topo { Measurement, Topo, are_apart }
import ./waypoints { Section, Waypoints, climbed_between, was_climbed }

// The heights and distances here are in millimeters.
pub type Survey {
  // How tall a row is drawn, which is the width of two columns.
  scale: Int,
  // The rows by the route's ruler. `extent` has them by the other.
  heights: Heights,
  disputes: Disputes,
  // The straight distances: by the sketch and every measurement, and by the measured rappels alone.
  extent: Extent,
  rappelled: Extent,
  remainders: Remainders,
  start: Cell?,
  waypoints: Waypoints,
  rappels: Map<(Cell, Cell), Meters>,
}

pub spec fn was_rappelled(from: Cell, to: Cell, meters: Meters, rappels: [Measurement]) -> Bool {
  any known in rappels {
    known.from == from and known.to == to and known.meters == meters
  }
}

// The topo has to have passed its check.
pub fn Survey.new(sketch: Topo) -> Survey {
  // A length is called measured only if it was.
  claim if are_apart(sketch.climbs, sketch.positions()) {
    every from: Cell, to: Cell {
      if result.climb(from, to) is some(length) and not length.is_estimate {
        was_climbed(from, to, length.meters, sketch.climbs, sketch.positions())
      }
    }
  }

  claim if are_apart(sketch.climbs, sketch.positions()) {
    every from: Cell, to: Cell {
      if result.rappel(from, to) is some(length) and not length.is_estimate {
        was_rappelled(from, to, length.meters, sketch.rappels)
          or was_climbed(to, from, length.meters, sketch.climbs, sketch.positions())
      }
    }
  }

  // A rappel with no ~ was measured itself, or else it's known to be borrowed.
  claim every from: Cell, to: Cell {
    if result.rappel(from, to) is some(length) and not length.is_estimate {
      length.is_borrowed or was_rappelled(from, to, length.meters, sketch.rappels)
    }
  }

  // A borrowed length is that of the measured climb to the rappel's anchor, at most rounded up.
  claim every from: Cell, to: Cell {
    if result.rappel(from, to) is some(length) and length.is_borrowed {
      result.climb(if to.is_ground() { sketch.route[0] } else { to }, from) is some(climbed)
        and not climbed.is_estimate
        and climbed.meters.units <= length.meters.units < climbed.meters.units + 10
    }
  }

  // However the route is drawn, no climb is shorter than those that were measured along it.
  claim if are_apart(sketch.climbs, sketch.positions()) {
    every from, low in sketch.positions() {
      every to, high in sketch.positions() {
        if low <= high and result.climb(from, to) returns found {
          found is some(length)
            and length.meters.units >= climbed_between(low, high, sketch.climbs, sketch.positions())
        }
      }
    }
  }

  // A rappel that was measured is never taken to be any other length.
  claim every known in sketch.rappels {
    if known.to.row < known.from.row {
      result.rappel(known.from, known.to) is some(length)
        and not length.is_estimate
        and not length.is_borrowed
        and was_rappelled(known.from, known.to, length.meters, sketch.rappels)
    }
  }

  (scale, route, splits) = (to_millimeters(sketch.scale), Route(sketch), split_rappels(sketch))
  heights = Heights(scale, route.climbs, splits, :along_route)
  Survey {
    scale,
    heights,
    disputes: Disputes(splits, route.climbs),
    extent: Extent(scale, route.climbs, splits),
    rappelled: Extent(0, [], splits),
    remainders: Remainders(sketch),
    start: sketch.route.first(),
    waypoints: Waypoints(sketch, route, heights),
    rappels: Map.of(sketch.rappels, rappel => ((rappel.from, rappel.to), rappel.meters)),
  }
}

pub fn Survey.height_of(self, cell: Cell) -> Length {
  Length.estimated(whole_millimeters(@heights.between(cell.ground_below(), cell)))
}

// The length of the route between two cells, if they're both on it.
pub fn Survey.climb(self, from: Cell, to: Cell) -> Length? {
  Section { earlier, later, length } = try @waypoints.section(from, to)
  if not length.is_estimate { return length }

  // A measured rappel may show it to be longer than the sketch does.
  by_rappels = max(@remainders.for_pitch(earlier, later), @rappelled.between(from, to))
  Length.estimated(max(to_millimeters(length.meters), by_rappels))
}

// The length of a rappel, or none if it doesn't go down, or swings too far to the side, whether as
// it's drawn or as the measurements show it.
pub fn Survey.rappel(self, from: Cell, to: Cell) -> Length? {
  drop = from.row - to.row
  if drop <= 0 { return none }
  if @rappels.get((from, to)) is some(meters) { return Length.measured(meters) }
  if (from.column - to.column).abs() > drop { return none }

  straight = try @extent.steep_between(from, to)
  by_rows = whole_millimeters(rows_between(from, to) * @heights.between(from, to) / F64(drop))
  left = @remainders.between(from, to)
  sketched = max(by_rows, max(straight, left))
  climbed = @measured_climb_to(from, to) else return Length.estimated(sketched)

  // The way down is no longer than the way up, unless a rappel that was measured says otherwise, as
  // where the ground falls away from the route's start.
  millimeters = to_millimeters(climbed.meters)
  is_disputed = @disputes.has_taller_row(from, to)
    or (@disputes.has_shared_row(from, to)
      and @rappelled.between(from, to) > max(millimeters, left))
  if is_disputed and sketched > millimeters { return Length.estimated(sketched) }

  // A measured rappel that takes it in adds only what the measured lengths fall short by.
  least = max(left, rounded(@rappelled.height_between(from, to)))
  if least > millimeters { return Length.estimated(least) }

  // Beside the route's start, only the sketch says that the ground is no lower.
  is_beside_start = to.is_ground() and @start != to
  length = if is_disputed or is_beside_start { Length.estimated(millimeters) } else { climbed }
  length.borrowed()
}

// The climb from a rappel's landing to its anchor, if all of it was measured.
fn Survey.measured_climb_to(self, anchor: Cell, landing: Cell) -> Length? {
  climbed = try @climb(if landing.is_ground() { try @start } else { landing }, anchor)
  if climbed.is_estimate { none } else { climbed }
}

// Whether a ledge between these cells rises by no more than its width as it's drawn.
pub fn Survey.can_walk(self, from: Cell, to: Cell) -> Bool {
  width = (to.column - from.column).abs() * @scale / 2

  // The two rulers can differ a little, and a ledge that's too steep by either isn't walked.
  rise = max(@heights.between(from, to), @extent.height_between(from, to))
  rise.round() <= F64(width)
}

// The length of each step along a ledge's line, from one of its cells to the next. They aren't
// rounded, and they follow the line, which is shorter than the stairs that it's drawn as.
pub fn Survey.steps_on_foot(self, cells: [Cell]) -> List<F64> {
  (count, first) = (cells.size - 1, cells[0].row)
  up = cells[count].row - first

  // As on a slanting rappel, a row that's stretched stretches the whole of the line across it.
  slant = if up == 0 { 0.0 } else { F64(up).hypot(F64(count) / 2) / F64(up.abs()) }
  levels = List.filled_by(cells.size, i => @heights.level_at(first * count + up * i, max(count, 1)))
  List.filled_by(count, i => {
    rise = (levels[i + 1] - levels[i]).abs()
    width = @extent.level_width_between(cells[i], cells[i + 1])
    max(rise * slant, (rise * rise + width * width).sqrt())
  })
}

// The length of a walk whose steps add up to this much. However it winds, it takes in whatever was
// measured between its ends.
pub fn Survey.walk(self, from: Cell, to: Cell, steps: F64) -> Length {
  claim result.is_estimate

  Length.estimated(max(rounded(steps), @extent.between(from, to)))
}
