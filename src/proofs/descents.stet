// A search that never reaches the ground has reached the end of every leg that a team could take.
part of descents

spec fn are_sound(
  arrivals: Map<Cell, Arrival>,
  sketch: Topo,
  survey: Survey,
  reach: Meters,
) -> Bool {
  every _, arrival in arrivals {
    if arrival.rappel is some(leg) {
      is_rappel(leg, sketch, survey) and leg.length.meters <= reach
    }
  }
}

spec fn has_ground(arrivals: Map<Cell, Arrival>) -> Bool {
  any stop, _ in arrivals { stop.row == 0 }
}

// Whether each of a round's places is one of the landings or is joined to one, and has its rappel.
spec fn come_from(round: Map<Cell, Arrival>, landings: Map<Cell, Arrival>, ledges: Ledges) -> Bool {
  every stop, arrival in round {
    any start, landed in landings {
      arrival.rappel == landed.rappel and (stop == start or ledges.are_joined(start, stop))
    }
  }
}

spec fn has_every_walk(arrivals: Map<Cell, Arrival>, ledges: Ledges) -> Bool {
  every from, _ in arrivals { has_walks_from(from, arrivals, ledges) }
}

spec fn has_walks_from(from: Cell, arrivals: Map<Cell, Arrival>, ledges: Ledges) -> Bool {
  every end in ledges.ends {
    if ledges.are_joined(from, end) { arrivals.has(end) }
  }
}

// Whether each rappel from these starts ends at one of the arrivals or the landings.
spec fn has_every_rappel(
  starts: Map<Cell, Arrival>,
  arrivals: Map<Cell, Arrival>,
  landings: Map<Cell, Arrival>,
  sketch: Topo,
  survey: Survey,
  reach: Meters,
) -> Bool {
  every from, _ in starts {
    has_rappels_from(from, arrivals, landings, sketch, survey, reach)
  }
}

spec fn has_rappels_from(
  from: Cell,
  arrivals: Map<Cell, Arrival>,
  landings: Map<Cell, Arrival>,
  sketch: Topo,
  survey: Survey,
  reach: Meters,
) -> Bool {
  every to: Cell {
    if sketch.anchors.has(from)
        and (if to.row == 0 { to.column == from.column } else { sketch.anchors.has(to) })
        and is_in_reach(from, to, survey, reach) {
      arrivals.has(to) or landings.has(to)
    }
  }
}

spec fn is_in_reach(from: Cell, to: Cell, survey: Survey, reach: Meters) -> Bool {
  survey.rappel(from, to) is some(length) and length.meters <= reach
}

proof fn leg_is_reached(
  legs: [Leg],
  i: Int,
  top: Cell,
  arrivals: Map<Cell, Arrival>,
  sketch: Topo,
  survey: Survey,
  ledges: Ledges,
  reach: Meters,
) {
  require is_way(legs, top, sketch, survey, ledges, reach), 0 <= i < legs.size
  require arrivals.has(top), ledges.may_end_at(sketch.anchors), has_every_walk(arrivals, ledges)
  require has_every_rappel(arrivals, arrivals, arrivals, sketch, survey, reach)
  claim arrivals.has(legs[i].to)

  if i > 0 {
    leg_is_reached(legs, i - 1, top, arrivals, sketch, survey, ledges, reach)
  }

  prove arrivals.has(legs[i].from)
  if legs[i].trail is some(cells) and cells.size > 1 {
    chain_is_joined(ledges, cells, cells.size - 1)
    prove ledges.are_joined(legs[i].to, legs[i].to)
  }
}
