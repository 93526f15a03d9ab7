// What the waypoints say about the measured climbs.
part of waypoints

spec fn are_disjoint(climbs: [Climb]) -> Bool {
  (every climb in climbs { climb.first < climb.end }) and every j in 0..climbs.size {
    every i in 0..j {
      climbs[i].end <= climbs[j].first or climbs[j].end <= climbs[i].first
    }
  }
}

// Whether a climb starts or ends at this position, and they cover every step since `run`.
spec fn is_run(run: Int, position: Int, climbs: [Climb]) -> Bool {
  run <= position
    and (any climb in climbs { climb.first == position or climb.end == position })
    and every step in run..position {
      any climb in climbs { climb.first <= step < climb.end }
    }
}

spec fn total_between(low: Int, high: Int, climbs: [Climb]) -> Int {
  climbs.sum(climb => if low <= climb.first and climb.end <= high {
    micrometers_per_millimeter * climb.millimeters
  } else {
    0
  })
}

// Whether every step between two positions is in a climb that lies between them.
spec fn is_covered(low: Int, high: Int, climbs: [Climb]) -> Bool {
  every step in low..high {
    any climb in climbs { low <= climb.first <= step < climb.end <= high }
  }
}

// Two waypoints are at least as far apart as the climbs between them, and exactly that in a run.
spec fn agree(low: Int, high: Int, along: [Waypoint], climbs: [Climb]) -> Bool {
  if not (0 <= low <= high < along.size) { return false }
  distance = along[high].micrometers - along[low].micrometers
  distance >= max(total_between(low, high, climbs), 0)
    and if along[low].run is not none and along[low].run == along[high].run {
      is_covered(low, high, climbs) and distance == total_between(low, high, climbs)
    } else {
      true
    }
}

// Each call passes the climb that starts at `low`, or one step if there is none.
proof fn steps_add_up(low: Int, high: Int, lengths: [Size], climbs: [Climb]) {
  require 0 <= low <= high <= lengths.size,
    are_disjoint(climbs),
    have_their_lengths(climbs, lengths)
  claim lengths[low..high].sum() >= total_between(low, high, climbs)
  claim if is_covered(low, high, climbs) {
    lengths[low..high].sum() == total_between(low, high, climbs)
  }

  decreases high - low

  if low == high { return }
  if climbs.find_where(climb => climb.first == low and climb.end <= high) is some(at) {
    next = climbs[at].end
    steps_add_up(next, high, lengths, climbs)
  } else {
    steps_add_up(low + 1, high, lengths, climbs)
  }
}

spec fn have_their_lengths(climbs: [Climb], lengths: [Size]) -> Bool {
  every climb in climbs {
    climb.first <= climb.end <= lengths.size
      and lengths[climb.first..climb.end].sum() == micrometers_per_millimeter * climb.millimeters
  }
}

proof fn waypoints_agree(low: Int, high: Int, along: [Waypoint], lengths: [Size], climbs: [Climb]) {
  require 0 <= low <= high <= lengths.size, along.size == lengths.size + 1
  require are_disjoint(climbs), have_their_lengths(climbs, lengths)
  require along[low].micrometers == lengths[..low].sum(),
    along[high].micrometers == lengths[..high].sum()
  require if along[low].run is some(run) { is_run(run, low, climbs) }
  require if along[high].run is some(run) { is_run(run, high, climbs) }
  claim agree(low, high, along, climbs)

  steps_add_up(low, high, lengths, climbs)
}

// The same as `agree`, for the measurements that the climbs were made from.
spec fn agree_with_measurements(
  low: Int,
  high: Int,
  along: [Waypoint],
  measured: [Measurement],
  positions: Map<Cell, Size>,
) -> Bool {
  if not (0 <= low <= high < along.size) { return false }
  distance = along[high].micrometers - along[low].micrometers
  distance >= max(micrometers_per_tenth * climbed_between(low, high, measured, positions), 0)
    and if along[low].run is not none and along[low].run == along[high].run {
      is_all_measured(low, high, measured, positions)
        and distance == micrometers_per_tenth * climbed_between(low, high, measured, positions)
    } else {
      true
    }
}

proof fn climbs_are_measurements(
  low: Int,
  high: Int,
  along: [Waypoint],
  climbs: [Climb],
  measured: [Measurement],
  positions: Map<Cell, Size>,
) {
  require agree(low, high, along, climbs), are_made_from(climbs, measured, positions)
  claim agree_with_measurements(low, high, along, measured, positions)
}
