// The way up and the way down, for one set of ropes.
part proofs/plans

import ./descents
import ./grid { Cell, has_no_gaps }
import ./ledges { Ledges }
import ./lengths { Length }
import ./network { is_on, is_trail, trail_has_no_gaps }
import ./ropes { Ropes }
import ./stages
import ./survey { Survey }
import ./topo { Topo }

// A pitch, a rappel or a walk. Only a walk has a `trail`, which is each of its cells in order.
pub data Leg { from: Cell, to: Cell, length: Length, trail: List<Cell>? = none }

pub fn Leg.is_walk(self) -> Bool { @trail is not none }

// `too_long` holds the leg that decides how much rope it would take.
pub type Way = found(List<Leg>) | too_long(Leg) | no_route | no_top_anchor

pub type Plan { pub readonly ropes: Ropes, pub readonly pitches: Way, pub readonly descent: Way }
  // Every pitch and rappel fits the ropes that the plan is shown under.
  claim every leg in @pitches.legs() { leg.length.meters + @ropes.reserve <= @ropes.main }
  claim every leg in @descent.rappels() { @ropes.can_rappel(leg.length.meters) }

pub fn Plan.new(sketch: Topo, survey: Survey, ledges: Ledges, ropes: Ropes) -> Plan {
  claim result.ropes == ropes
  claim result.pitches == pitches(sketch, survey, ropes)
  claim result.descent == descent(sketch, survey, ledges, ropes)

  Plan {
    ropes,
    pitches: pitches(sketch, survey, ropes),
    descent: descent(sketch, survey, ledges, ropes),
  }
}

// How to hang two ropes for a descent. It names neither by its length, since what's left of one
// may be what the other is known by.
pub type Rigging = longer_doubled | either_doubled | tied

// It's none if there's just one rope, or no rappel.
pub fn Plan.rigging(self) -> Rigging? {
  claim (result is not none) == (@ropes.second is not none and @descent.rappels().size > 0)

  // A team that does as it's told has the reserve left on both strands, on every rappel.
  claim if result is some(:longer_doubled | :either_doubled) and @ropes.second is some(second) {
    (result is some(:either_doubled)) == (second == @ropes.main)
      and every leg in @descent.rappels() {
        2 * (leg.length.meters.units + @ropes.reserve.units) <= max(@ropes.main, second).units
      }
  }

  claim if result is some(:tied) and @ropes.second is some(second) {
    every leg in @descent.rappels() {
      leg.length.meters + @ropes.reserve <= min(@ropes.main, second)
    }
  }

  // The ropes are tied only if neither would do by itself.
  claim if result is some(:tied) and @ropes.second is some(second) {
    any leg in @descent.rappels() {
      2 * (leg.length.meters.units + @ropes.reserve.units) > max(@ropes.main, second).units
    }
  }

  second = try @ropes.second
  longest = try @descent.rappels().map(leg => leg.length.meters).max()
  longer = Ropes { ..@ropes, main: max(@ropes.main, second), second: none }
  if longest > longer.rappel_reach() { return :tied }
  if second == @ropes.main { :either_doubled } else { :longer_doubled }
}

// Only a way that was found has legs.
pub fn Way.legs(self) -> List<Leg> {
  if self is :found(legs) { legs } else { [] }
}

pub fn Way.rappels(self) -> List<Leg> { @legs().filter(leg => not leg.is_walk()) }

// Whether there's a leg, and each starts where the one before it ended.
pub spec fn is_unbroken(legs: [Leg]) -> Bool {
  legs.size > 0 and every i in 1..legs.size { legs[i].from == legs[i - 1].to }
}

// Whether a team with these ropes could lead the route, whose cells are `path`, in these pitches.
pub spec fn is_ascent(
  legs: [Leg],
  path: [Cell],
  sketch: Topo,
  survey: Survey,
  ropes: Ropes,
) -> Bool {
  is_unbroken(legs)
    and sketch.route.size >= 2
    and legs[0].from == sketch.route[0]
    and legs[legs.size - 1].to == sketch.route[sketch.route.size - 1]
    and every leg in legs {
      (sketch.stances.has(leg.to) or leg.to == sketch.route[sketch.route.size - 1])
        and goes_forward(leg.from, leg.to, path)
        and survey.climb(leg.from, leg.to) == leg.length
        and leg.length.meters + ropes.reserve <= ropes.main
    }
}

pub spec fn goes_forward(from: Cell, to: Cell, path: [Cell]) -> Bool {
  any j in 0..path.size { path[j] == to and path[..j].has(from) }
}

pub fn pitches(sketch: Topo, survey: Survey, ropes: Ropes) -> Way {
  claim if result is :found(legs) {
    is_unbroken(legs)
      and legs[0].from == sketch.route[0]
      and legs[legs.size - 1].to == sketch.route[sketch.route.size - 1]
  }

  claim if result is :found(legs) {
    every leg in legs {
      (sketch.stances.has(leg.to) or leg.to == sketch.route[sketch.route.size - 1])
        and survey.climb(leg.from, leg.to) == leg.length
        and leg.length.meters + ropes.reserve <= ropes.main
    }
  }

  // If there's a way up, by any of the stances, one is found.
  claim if sketch.is_one_line() and result is :found(legs) {
    is_ascent(legs, sketch.path(), sketch, survey, ropes)
  }

  claim if sketch.is_one_line() and result is not :found(_) {
    every legs: List<Leg> { not is_ascent(legs, sketch.path(), sketch, survey, ropes) }
  }

  top = sketch.top() else return :no_route
  start = sketch.route[0]
  stances = sketch.path().filter(cell => sketch.stances.has(cell) and cell != top)
  stops: List<Cell> = [start] + stances + [top]
  spec path = sketch.path()
  prove if sketch.is_one_line() { lists_every_stance(stops, path, sketch) }

  goal = stops.size - 1
  if stages.find(goal, ropes.lead_reach(), (from, to) => survey.climb(stops[from], stops[to]))
      is some(way) {
    prove every stage in way {
      if sketch.is_one_line() { goes_forward(stops[stage.from], stops[stage.to], path) }
    } by {
      stops_go_forward(stage.from, stage.to, stops, path, sketch)
    }

    return :found(way.map(stage => pitch(stops, stage)))
  }

  prove every legs: List<Leg> {
    if sketch.is_one_line() { not is_ascent(legs, path, sketch, survey, ropes) }
  } by {
    if is_ascent(legs, path, sketch, survey, ropes) {
      ascent_is_a_way(legs, stops, path, sketch, survey, ropes)
    }
  }

  crux = stages.crux(goal, (from, to) => if from < to {
    survey.climb(stops[from], stops[to])
  } else {
    none
  })

  :too_long(pitch(stops, crux else panic("a long enough rope leads the whole route")))
}

fn pitch(stops: [Cell], stage: stages.Stage) -> Leg {
  Leg { from: stops[stage.from], to: stops[stage.to], length: stage.length }
}

// Whether a team with these ropes could get from the top to the ground by these rappels and walks.
pub spec fn is_descent(
  legs: [Leg],
  sketch: Topo,
  survey: Survey,
  ledges: Ledges,
  ropes: Ropes,
) -> Bool {
  is_unbroken(legs)
    and sketch.route.size >= 2
    and legs[0].from == sketch.route[sketch.route.size - 1]
    and legs[0].from.row > 0
    and legs[legs.size - 1].to.row == 0
    and (every i in 1..legs.size { not (legs[i - 1].is_walk() and legs[i].is_walk()) })
    and every leg in legs {
      is_walk_along(leg, sketch, ledges)
        or (is_rappel(leg, sketch, survey) and ropes.can_rappel(leg.length.meters))
    }
}

// Whether it leads down from an anchor, to another or to the ground below, and has its true length.
pub spec fn is_rappel(leg: Leg, sketch: Topo, survey: Survey) -> Bool {
  leg.trail is none
    and sketch.anchors.has(leg.from)
    and leg.to.row < leg.from.row
    and (if leg.to.row == 0 {
      leg.to.column == leg.from.column
    } else {
      sketch.anchors.has(leg.to)
    })
    and survey.rappel(leg.from, leg.to) == leg.length
}

// Whether it follows these ledges all the way to an anchor or the ground, and is an estimate.
pub spec fn is_walk_along(leg: Leg, sketch: Topo, ledges: Ledges) -> Bool {
  leg.trail is some(cells)
    and leg.from != leg.to
    and is_trail(cells, leg.from, leg.to, ledges.network.lines)
    and (sketch.anchors.has(leg.to) or leg.to.row == 0)
    and leg.length.is_estimate
}

// Whether each walk leads between its ends by cells that touch, and that are all on these ledges.
pub spec fn keeps_to_ledges(way: Way, ledges: Ledges) -> Bool {
  every leg in way.legs() {
    if leg.trail is some(cells) {
      cells.first() == leg.from
        and cells.last() == leg.to
        and has_no_gaps(cells)
        and every cell in cells { is_on(cell, ledges.network.lines) }
    }
  }
}

pub fn descent(sketch: Topo, survey: Survey, ledges: Ledges, ropes: Ropes) -> Way {
  // Nobody is left hanging.
  claim if result is :found(legs) { is_descent(legs, sketch, survey, ledges, ropes) }

  // Nobody is sent on foot off the ledges, or across a gap.
  claim keeps_to_ledges(result, ledges)

  // Nobody slides off the end of a single rope.
  claim if ropes.second is none {
    every leg in result.rappels() {
      2 * leg.length.meters.units <= ropes.main.units - 2 * ropes.reserve.units
    }
  }

  // If there's a way down, by any of the anchors and ledges, one is found.
  claim if ledges.may_end_at(sketch.anchors) and result is not :found(_) {
    every legs: List<Leg> { not is_descent(legs, sketch, survey, ledges, ropes) }
  }

  top = sketch.top() else return :no_route
  if top.is_ground() { return :no_route }
  if descents.find(top, sketch, survey, ledges, ropes.rappel_reach()) is some(legs) {
    prove every leg in legs {
      if leg.trail is some(cells) {
        has_no_gaps(cells) and every cell in cells { is_on(cell, ledges.network.lines) }
      }
    } by {
      if leg.trail is some(walked) { trail_has_no_gaps(ledges.network, walked) }
    }

    return :found(legs)
  }

  // A long enough rope reaches the ground from any anchor.
  :too_long(descents.crux(top, sketch, survey, ledges) else return :no_top_anchor)
}
