// Finds the best way from the top to the ground, by rappels and walks.
//
// A walk may go uphill, so the anchors have no one order, as a route's stances do. The search goes
// in rounds instead, and each finds the places that take one more rappel to reach.
part proofs/descents

import parallel
import ./grid { Cell }
import ./ledges { Ledges, chain_is_joined }
import ./lengths { Length, Meters }
import ./network { is_trail }
import ./plans { Leg, is_rappel, is_unbroken, is_walk_along }
import ./stages
import ./survey { Survey }
import ./topo { Topo }

// The best way to an anchor or the ground, by its last rappel. If that lands somewhere else, or
// there's none, the rest of the way is a walk. `walked` and `strain` are for the whole way.
data Arrival { rappel: Leg?, walked: Meters, strain: Int }

// The ways of one round have as many rappels. A tie goes to the higher anchor, and then the left.
fn Arrival.rank(self) -> (Meters, Int, Int, Int) {
  last = @rappel else return (@walked, @strain, 0, 0)
  (@walked, @strain, -last.from.row, last.from.column)
}

fn offer(edit best: Map<Cell, Arrival>, stop: Cell, arrival: Arrival) {
  if best.get(stop) is some(known) and known.rank() <= arrival.rank() { return }
  best[stop] = arrival
}

// Whether these rappels and walks lead from the top to the ground.
pub spec fn is_way(
  legs: [Leg],
  top: Cell,
  sketch: Topo,
  survey: Survey,
  ledges: Ledges,
  reach: Meters,
) -> Bool {
  is_unbroken(legs)
    and legs[0].from == top
    and legs[legs.size - 1].to.row == 0
    and (every i in 1..legs.size { legs[i - 1].trail is none or legs[i].trail is none })
    and every leg in legs {
      is_walk_along(leg, sketch, ledges)
        or (is_rappel(leg, sketch, survey) and leg.length.meters <= reach)
    }
}

// Returns none if there's no way within this reach.
pub fn find(top: Cell, sketch: Topo, survey: Survey, ledges: Ledges, reach: Meters) -> List<Leg>? {
  require top.row > 0
  claim if result is some(legs) { is_way(legs, top, sketch, survey, ledges, reach) }
  claim if result is none and ledges.may_end_at(sketch.anchors) {
    every legs: List<Leg> { not is_way(legs, top, sketch, survey, ledges, reach) }
  }

  var arrivals = Map<Cell, Arrival>()
  var landings = Map.of_pairs([(top, Arrival { rappel: none, walked: 0, strain: 0 })])
  while not landings.is_empty() {
    invariant are_sound(arrivals, sketch, survey, reach)
      and are_sound(landings, sketch, survey, reach)
    invariant arrivals.has(top) or landings.has(top)
    invariant not has_ground(arrivals) and has_every_walk(arrivals, ledges)
    invariant has_every_rappel(arrivals, arrivals, landings, sketch, survey, reach)

    round = with_walks(landings, survey, ledges)
    prove are_sound(round, sketch, survey, reach)
    add_all(edit arrivals, round)
    prove are_sound(arrivals, sketch, survey, reach)
    if round.keys().filter(stop => stop.is_ground()).min_by(stop => round[stop].rank())
        is some(end) {
      return legs_to(end, top, arrivals, sketch, survey, ledges, reach)
    }

    landings = landings_from(round, arrivals, sketch, survey, reach)
  }

  prove every legs: List<Leg> {
    if ledges.may_end_at(sketch.anchors) { not is_way(legs, top, sketch, survey, ledges, reach) }
  } by {
    if is_way(legs, top, sketch, survey, ledges, reach) {
      leg_is_reached(legs, legs.size - 1, top, arrivals, sketch, survey, ledges, reach)
    }
  }

  none
}

fn add_all(edit arrivals: Map<Cell, Arrival>, round: Map<Cell, Arrival>) {
  claim every stop: Cell {
    arrivals.get(stop) == (round.get(stop) else (old arrivals).get(stop))
  }

  for stop, arrival in round { arrivals[stop] = arrival }
}

// These places, and all that are one walk from them.
fn with_walks(landings: Map<Cell, Arrival>, survey: Survey, ledges: Ledges) -> Map<Cell, Arrival> {
  claim every stop, _ in landings { result.has(stop) }
  claim come_from(result, landings, ledges)
  claim has_ground(result) or has_every_walk(result, ledges)

  // A hundred rappels may land on one web of ledges, and each has to search it.
  starts = landings.keys().filter(start => not start.is_ground())
  all_walks = parallel.map(starts, start => ledges.walks_from(start, survey))
  var round = copy landings
  for i, start in starts {
    invariant every stop, _ in landings { round.has(stop) }
    invariant has_ground(round) or every from in starts[..i] { has_walks_from(from, round, ledges) }

    (landed, walks) = (landings[start], all_walks[i])
    spec before = round
    for end, length in walks {
      invariant every stop, _ in before { round.has(stop) }
      invariant come_from(round, landings, ledges)
      invariant every stop, _ in walks { _rest.has(stop) or round.has(stop) }

      offer(edit round, end, Arrival { ..landed, walked: landed.walked + length.meters })
    }
  }

  round
}

// The new places that are one rappel from this round's. An anchor that took fewer rappels to reach
// on foot isn't new, since whatever it has a walk to was reached along with it.
fn landings_from(
  round: Map<Cell, Arrival>,
  arrivals: Map<Cell, Arrival>,
  sketch: Topo,
  survey: Survey,
  reach: Meters,
) -> Map<Cell, Arrival> {
  claim are_sound(result, sketch, survey, reach)
  claim has_every_rappel(round, arrivals, result, sketch, survey, reach)

  unreached =
    sketch.anchors.keys().filter(anchor => not arrivals.has(anchor) and not anchor.is_ground())
  var landings = Map<Cell, Arrival>()
  for from, before in round {
    invariant are_sound(landings, sketch, survey, reach)
    invariant every stop, _ in round {
      _rest.has(stop) or has_rappels_from(stop, arrivals, landings, sketch, survey, reach)
    }

    if not sketch.anchors.has(from) { continue }
    spec earlier = landings
    for done, to in unreached {
      invariant are_sound(landings, sketch, survey, reach)
      invariant every stop, _ in earlier { landings.has(stop) }
      invariant every stop in unreached[..done] {
        if is_in_reach(from, stop, survey, reach) { landings.has(stop) }
      }

      offer_rappel(edit landings, from, to, before, survey, reach)
    }

    offer_rappel(edit landings, from, from.ground_below(), before, survey, reach)
  }

  landings
}

fn offer_rappel(
  edit landings: Map<Cell, Arrival>,
  from: Cell,
  to: Cell,
  before: Arrival,
  survey: Survey,
  reach: Meters,
) {
  length = survey.rappel(from, to) else return
  if length.meters > reach { return }
  strain = before.strain + stages.strain_of(length)
  offer(edit landings, to, Arrival {
    rappel: Leg { from, to, length },
    walked: before.walked,
    strain,
  })
}

fn legs_to(
  end: Cell,
  top: Cell,
  arrivals: Map<Cell, Arrival>,
  sketch: Topo,
  survey: Survey,
  ledges: Ledges,
  reach: Meters,
) -> List<Leg> {
  proved require end.row == 0, top.row > 0, are_sound(arrivals, sketch, survey, reach)
  claim is_way(result, top, sketch, survey, ledges, reach)

  var legs = List<Leg>(), at = end
  loop {
    invariant if legs.is_empty() {
      at == end
    } else {
      legs[0].trail is none and is_way(legs, at, sketch, survey, ledges, reach)
    }

    rappel = arrivals[at].rappel
    landing = rappel?.to else top
    if landing != at { legs.insert(0, walk(landing, at, survey, ledges)) }
    leg = rappel else return legs
    legs.insert(0, leg)
    at = leg.from
  }
}

fn walk(from: Cell, to: Cell, survey: Survey, ledges: Ledges) -> Leg {
  claim result.from == from and result.to == to and result.length.is_estimate
  claim result.trail is some(cells) and is_trail(cells, from, to, ledges.network.lines)

  Leg {
    from,
    to,
    length: ledges.walks_from(from, survey)[to],
    trail: ledges.network.trail(from, to),
  }
}

// Returns the rappel that decides how much rope is needed, where there's no way on foot alone. It's
// none if no anchor can be reached.
pub fn crux(top: Cell, sketch: Topo, survey: Survey, ledges: Ledges) -> Leg? {
  others = sketch.anchors.keys().filter(anchor => anchor != top)
  stops: List<Cell> = [top] + others.sorted_by(anchor => (-anchor.row, anchor.column))
  ground = stops.size
  can_walk_off = stops.map(stop => ledges.leads_to_ground(stop))
  has_top_anchor = sketch.anchors.has(top)
  stage = try stages.crux(ground, (from, to) => {
    is_walk = if to == ground {
      can_walk_off[from]
    } else {
      ledges.are_joined(stops[from], stops[to])
    }

    if is_walk { return no_rope }
    if from > 0 or has_top_anchor {
      survey.rappel(stops[from], landing(stops, from, to))
    } else {
      none
    }
  })

  Leg { from: stops[stage.from], to: landing(stops, stage.from, stage.to), length: stage.length }
}

const no_rope = Length.measured(0)

// The stop after the last anchor is the ground.
fn landing(stops: [Cell], from: Size, to: Size) -> Cell {
  if to < stops.size { stops[to] } else { stops[from].ground_below() }
}
