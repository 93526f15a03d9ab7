// Works out how long each climb, rappel and walk is, from the measurements and the sketch.
part rappels, walking

import ./disputes { Disputes }
import ./extent { Extent }
import ./grid { Cell, rows_between }
import ./heights { Heights }
import ./lengths { Length, Meters, rounded, to_millimeters, whole_millimeters }
import ./remainders { Remainders }
import ./route { Route }
import ./splits { split_rappels }
import ./topo { Measurement, Topo, are_apart }
import ./waypoints { Section, Waypoints, climbed_between, was_climbed }

// The heights and distances here are in millimeters.
pub type Survey {
  // How tall a row is drawn, which is the width of two columns.
  scale: Int,
  // The rows by the route's ruler. `extent` has them by the other.
  heights: Heights,
  disputes: Disputes,
  // The straight distances: by the sketch and every measurement, and by the measured rappels alone.
  extent: Extent,
  rappelled: Extent,
  remainders: Remainders,
  start: Cell?,
  waypoints: Waypoints,
  rappels: Map<(Cell, Cell), Meters>,
}

pub spec fn was_rappelled(from: Cell, to: Cell, meters: Meters, rappels: [Measurement]) -> Bool {
  any known in rappels {
    known.from == from and known.to == to and known.meters == meters
  }
}

// The topo has to have passed its check.
pub fn Survey.new(sketch: Topo) -> Survey {
  // A length is called measured only if it was.
  claim if are_apart(sketch.climbs, sketch.positions()) {
    every from: Cell, to: Cell {
      if result.climb(from, to) is some(length) and not length.is_estimate {
        was_climbed(from, to, length.meters, sketch.climbs, sketch.positions())
      }
    }
  }

  claim if are_apart(sketch.climbs, sketch.positions()) {
    every from: Cell, to: Cell {
      if result.rappel(from, to) is some(length) and not length.is_estimate {
        was_rappelled(from, to, length.meters, sketch.rappels)
          or was_climbed(to, from, length.meters, sketch.climbs, sketch.positions())
      }
    }
  }

  // A rappel with no ~ was measured itself, or else it's known to be borrowed.
  claim every from: Cell, to: Cell {
    if result.rappel(from, to) is some(length) and not length.is_estimate {
      length.is_borrowed or was_rappelled(from, to, length.meters, sketch.rappels)
    }
  }

  // A borrowed length is that of the measured climb to the rappel's anchor, at most rounded up.
  claim every from: Cell, to: Cell {
    if result.rappel(from, to) is some(length) and length.is_borrowed {
      result.climb(if to.is_ground() { sketch.route[0] } else { to }, from) is some(climbed)
        and not climbed.is_estimate
        and climbed.meters.units <= length.meters.units < climbed.meters.units + 10
    }
  }

  // However the route is drawn, no climb is shorter than those that were measured along it.
  claim if are_apart(sketch.climbs, sketch.positions()) {
    every from, low in sketch.positions() {
      every to, high in sketch.positions() {
        if low <= high and result.climb(from, to) returns found {
          found is some(length)
            and length.meters.units >= climbed_between(low, high, sketch.climbs, sketch.positions())
        }
      }
    }
  }

  // A rappel that was measured is never taken to be any other length.
  claim every known in sketch.rappels {
    if known.to.row < known.from.row {
      result.rappel(known.from, known.to) is some(length)
        and not length.is_estimate
        and not length.is_borrowed
        and was_rappelled(known.from, known.to, length.meters, sketch.rappels)
    }
  }

  (scale, route, splits) = (to_millimeters(sketch.scale), Route(sketch), split_rappels(sketch))
  heights = Heights(scale, route.climbs, splits, :along_route)
  Survey {
    scale,
    heights,
    disputes: Disputes(splits, route.climbs),
    extent: Extent(scale, route.climbs, splits),
    rappelled: Extent(0, [], splits),
    remainders: Remainders(sketch),
    start: sketch.route.first(),
    waypoints: Waypoints(sketch, route, heights),
    rappels: Map.of(sketch.rappels, rappel => ((rappel.from, rappel.to), rappel.meters)),
  }
}

pub fn Survey.height_of(self, cell: Cell) -> Length {
  Length.estimated(whole_millimeters(@heights.between(cell.ground_below(), cell)))
}

// The length of the route between two cells, if they're both on it.
pub fn Survey.climb(self, from: Cell, to: Cell) -> Length? {
  Section { length, is_forward } = try @waypoints.section(from, to)
  if not length.is_estimate { return length }

  // A measured rappel may show it to be longer than the sketch does.
  (earlier, later) = if is_forward { (from, to) } else { (to, from) }
  by_rappels = max(@remainders.for_pitch(earlier, later), @rappelled.between(from, to))
  Length.estimated(max(to_millimeters(length.meters), by_rappels))
}
