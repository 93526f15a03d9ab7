// What the waypoints say about the measured climbs.
part of survey

spec fn are_disjoint(stretches: [Climb]) -> Bool {
  (every stretch in stretches { stretch.first < stretch.end }) and every j in 0..stretches.size {
    every i in 0..j {
      stretches[i].end <= stretches[j].first or stretches[j].end <= stretches[i].first
    }
  }
}

// Whether a stretch starts or ends at this position, and they cover every step since `run`.
spec fn is_run(run: Int, position: Int, stretches: [Climb]) -> Bool {
  run <= position
    and (any stretch in stretches { stretch.first == position or stretch.end == position })
    and every step in run..position {
      any stretch in stretches { stretch.first <= step < stretch.end }
    }
}

spec fn total_between(low: Int, high: Int, stretches: [Climb]) -> Int {
  stretches.sum(stretch => if low <= stretch.first and stretch.end <= high {
    1000 * stretch.millimeters
  } else {
    0
  })
}

// Whether every step between two positions is in a stretch that lies between them.
spec fn is_covered(low: Int, high: Int, stretches: [Climb]) -> Bool {
  every step in low..high {
    any stretch in stretches { low <= stretch.first <= step < stretch.end <= high }
  }
}

// Two waypoints are at least as far apart as the stretches between them, and exactly that in a run.
spec fn agree(low: Int, high: Int, along: [Waypoint], stretches: [Climb]) -> Bool {
  if not (0 <= low <= high < along.size) { return false }
  distance = along[high].distance - along[low].distance
  distance >= max(total_between(low, high, stretches), 0)
    and if along[low].run is not none and along[low].run == along[high].run {
      is_covered(low, high, stretches) and distance == total_between(low, high, stretches)
    } else {
      true
    }
}

// Each call passes the stretch that starts at `low`, or one step if there is none.
proof fn steps_add_up(low: Int, high: Int, lengths: [Size], stretches: [Climb]) {
  require 0 <= low <= high <= lengths.size,
    are_disjoint(stretches),
    have_their_lengths(stretches, lengths)
  claim lengths[low..high].sum() >= total_between(low, high, stretches)
  claim if is_covered(low, high, stretches) {
    lengths[low..high].sum() == total_between(low, high, stretches)
  }

  decreases high - low

  if low == high { return }
  if stretches.find_where(stretch => stretch.first == low and stretch.end <= high) is some(at) {
    next = stretches[at].end
    steps_add_up(next, high, lengths, stretches)
  } else {
    steps_add_up(low + 1, high, lengths, stretches)
  }
}

spec fn have_their_lengths(stretches: [Climb], lengths: [Size]) -> Bool {
  every stretch in stretches {
    stretch.first <= stretch.end <= lengths.size
      and lengths[stretch.first..stretch.end].sum() == 1000 * stretch.millimeters
  }
}

proof fn waypoints_agree(
  low: Int,
  high: Int,
  along: [Waypoint],
  lengths: [Size],
  stretches: [Climb],
) {
  require 0 <= low <= high <= lengths.size, along.size == lengths.size + 1
  require are_disjoint(stretches), have_their_lengths(stretches, lengths)
  require along[low].distance == lengths[..low].sum(), along[high].distance == lengths[..high].sum()
  require if along[low].run is some(run) { is_run(run, low, stretches) }
  require if along[high].run is some(run) { is_run(run, high, stretches) }
  claim agree(low, high, along, stretches)

  steps_add_up(low, high, lengths, stretches)
}

// The same as `agree`, for the climbs that the stretches were made from.
spec fn agree_with_climbs(
  low: Int,
  high: Int,
  along: [Waypoint],
  climbs: [Measurement],
  positions: Map<Cell, Size>,
) -> Bool {
  if not (0 <= low <= high < along.size) { return false }
  distance = along[high].distance - along[low].distance
  distance >= max(100_000 * climbed_between(low, high, climbs, positions), 0)
    and if along[low].run is not none and along[low].run == along[high].run {
      is_all_measured(low, high, climbs, positions)
        and distance == 100_000 * climbed_between(low, high, climbs, positions)
    } else {
      true
    }
}

proof fn stretches_are_climbs(
  low: Int,
  high: Int,
  along: [Waypoint],
  stretches: [Climb],
  climbs: [Measurement],
  positions: Map<Cell, Size>,
) {
  require agree(low, high, along, stretches), are_made_from(stretches, climbs, positions)
  claim agree_with_climbs(low, high, along, climbs, positions)
}

spec fn are_made_from(
  stretches: [Climb],
  climbs: [Measurement],
  positions: Map<Cell, Size>,
) -> Bool {
  stretches.size == climbs.size and every i in 0..climbs.size {
    stretches[i].first == position_of(climbs[i].from, positions)
      and stretches[i].end == position_of(climbs[i].to, positions)
      and stretches[i].millimeters == 100 * climbs[i].meters.units
  }
}
