// How far along the route each of its cells is, and which of its sections were all measured.
//
// Only this module keeps lengths in micrometers. A measured climb is shared among its steps in
// whole numbers, so that they add up to exactly its length, and millimeters would be too coarse.
part proofs/waypoints

import ./grid { Cell }
import ./heights { Heights }
import ./lengths {
  Length, Meters, from_micrometers, micrometers_per_millimeter, micrometers_per_tenth, rounded,
}
import ./route { Climb, Route, Step, are_made_from }
import ./topo { Measurement, Topo, are_apart, position_of }
import ./totals { running_totals }

pub type Waypoints { by_cell: Map<Cell, Waypoint> }

// The ends of measurements that follow each other with no gap share a `run`, so the way between two
// cells of a run is all measured.
data Waypoint { micrometers: Int, run: Size? }

// The route from one of its cells to another. `is_forward` says that it's climbed that way.
pub data Section { length: Length, is_forward: Bool }

// Whether the route between these cells was all measured, in climbs that add up to this length.
pub spec fn was_climbed(
  from: Cell,
  to: Cell,
  meters: Meters,
  climbs: [Measurement],
  positions: Map<Cell, Size>,
) -> Bool {
  low = min(position_of(from, positions), position_of(to, positions))
  high = max(position_of(from, positions), position_of(to, positions))
  positions.has(from)
    and positions.has(to)
    and is_all_measured(low, high, climbs, positions)
    and meters.units == climbed_between(low, high, climbs, positions)
}

pub spec fn is_all_measured(
  low: Int,
  high: Int,
  climbs: [Measurement],
  positions: Map<Cell, Size>,
) -> Bool {
  every step in low..high {
    any climb in climbs {
      low <= position_of(climb.from, positions) <= step < position_of(climb.to, positions) <= high
    }
  }
}

// The total of the measured climbs between two positions in the route's path, in tenths of a meter.
pub spec fn climbed_between(
  low: Int,
  high: Int,
  climbs: [Measurement],
  positions: Map<Cell, Size>,
) -> Int {
  climbs.sum(
    climb => if low <= position_of(climb.from, positions)
        and position_of(climb.to, positions) <= high {
      climb.meters.units
    } else {
      0
    }
  )
}

pub fn Waypoints.new(sketch: Topo, route: Route, heights: Heights) -> Waypoints {
  proved require route.is_of(sketch)

  // A length is called measured only if it was.
  claim if are_apart(sketch.climbs, route.positions) {
    every from: Cell, to: Cell {
      if result.section(from, to) is some(section) and not section.length.is_estimate {
        was_climbed(from, to, section.length.meters, sketch.climbs, route.positions)
      }
    }
  }

  // No section is shorter than the climbs that were measured along it.
  claim if are_apart(sketch.climbs, route.positions) {
    every from, low in route.positions {
      every to, high in route.positions {
        if low <= high and result.section(from, to) returns found {
          found is some(section)
            and section.length.meters.units
              >= climbed_between(low, high, sketch.climbs, route.positions)
        }
      }
    }
  }

  along = waypoints_along(route.steps, route.climbs, heights)
  prove every j in 0..along.size {
    every i in 0..=j {
      if are_apart(sketch.climbs, route.positions) {
        agree_with_measurements(i, j, along, sketch.climbs, route.positions)
      }
    }
  } by {
    climbs_are_measurements(i, j, along, route.climbs, sketch.climbs, route.positions)
  }

  Waypoints { by_cell: by_cell(along, route.positions) }
}

// It's none unless both cells are on the route.
pub fn Waypoints.section(self, from: Cell, to: Cell) -> Section? {
  (first, second) = (try @by_cell.get(from), try @by_cell.get(to))
  micrometers = (second.micrometers - first.micrometers).abs()
  length = if first.run is not none and first.run == second.run {
    Length.measured(Meters.units(micrometers / micrometers_per_tenth))
  } else {
    Length.estimated(from_micrometers(micrometers))
  }

  Section { length, is_forward: first.micrometers < second.micrometers }
}

fn by_cell(along: [Waypoint], positions: Map<Cell, Size>) -> Map<Cell, Waypoint> {
  claim every cell: Cell {
    result.get(cell)
      == if positions.get(cell) is some(position) { along.get(position) } else { none }
  }

  claim every cell, _ in positions { result.has(cell) }

  var waypoints = Map<Cell, Waypoint>()
  for cell, position in positions { waypoints[cell] = along[position] }
  waypoints
}

fn waypoints_along(steps: [Step], climbs: [Climb], heights: Heights) -> List<Waypoint> {
  claim result.size == steps.size + 1
  claim if are_disjoint(climbs) {
    every j in 0..result.size {
      every i in 0..=j { agree(i, j, result, climbs) }
    }
  }

  sketched =
    steps.map(step => F64(micrometers_per_millimeter) * step.drawn_rows * heights.of_row(step.row))
  var step_lengths = rounded_steps(sketched)
  var runs = List<Size?>.filled(steps.size + 1, none)
  in_order = climbs.sorted_by(other => other.first)
  for done, climb in in_order {
    invariant every i, known in runs {
      if known is some(run) { is_run(run, i, climbs) }
    }

    invariant if are_disjoint(climbs) {
      every earlier in in_order[..done] {
        earlier.end <= steps.size
          and step_lengths[earlier.first..earlier.end].sum()
            == micrometers_per_millimeter * earlier.millimeters
      }
    }

    run = runs[climb.first] else climb.first
    (runs[climb.first], runs[climb.end]) = (run, run)

    // The measured length is shared among its steps, as the sketch suggests.
    shares =
      share_among(steps[climb.first..climb.end], micrometers_per_millimeter * climb.millimeters)
    step_lengths[climb.first..climb.end].copy_from(shares)
  }

  var along: List<Waypoint> = [Waypoint { micrometers: 0, run: runs[0] }]
  for i, length in step_lengths {
    invariant every j, waypoint in along {
      waypoint.run == runs[j] and waypoint.micrometers == step_lengths[..j].sum()
    }

    along.push(Waypoint { micrometers: along[i].micrometers + length, run: runs[i + 1] })
  }

  prove every j in 0..along.size {
    every i in 0..=j {
      if are_disjoint(climbs) { agree(i, j, along, climbs) }
    }
  } by {
    waypoints_agree(i, j, along, step_lengths, climbs)
  }

  along
}

fn share_among(steps: [Step], total: Int) -> List<Size> {
  claim result.size == steps.size and result.sum() == total

  per_row = F64(total) / steps.sum(step => step.drawn_rows)
  var shares = rounded_steps(steps[1..].map(step => step.drawn_rows * per_row))
  shares.insert(0, total - shares.sum())
  shares
}

// Rounds the running total, since rounding each length by itself would add up along the route.
fn rounded_steps(lengths: [F64]) -> List<Size> {
  claim result.size == lengths.size

  totals = running_totals(lengths).map(rounded)
  List.filled_by(lengths.size, i => Size(totals[i + 1] - totals[i]))
}
