// Finds the best way from the top to the ground, by rappels and walks.
//
// A walk may go uphill, so the anchors have no one order, as a route's stances do. The search goes
// in rounds instead, and each finds the places that take one more rappel to reach.
import ./grid { Cell }
import ./ledges { Ledges }
import ./lengths { Length, Meters }
import ./plans { Leg }
import ./stages
import ./survey { Survey }
import ./topo { Topo }

// The best way to an anchor or the ground, by its last rappel. If that lands somewhere else, or
// there's none, the rest of the way is a walk. `walked` and `strain` are for the whole way.
data Arrival { rappel: Leg?, walked: Meters, strain: Int }

// The ways of one round have as many rappels. A tie goes to the higher anchor, and then the left.
fn Arrival.rank(self) -> (Meters, Int, Int, Int) {
  last = @rappel else return (@walked, @strain, 0, 0)
  (@walked, @strain, -last.from.row, last.from.column)
}

fn offer(edit best: Map<Cell, Arrival>, stop: Cell, arrival: Arrival) {
  if best.get(stop) is some(known) and known.rank() <= arrival.rank() { return }
  best[stop] = arrival
}

// Returns none if there's no way within this reach.
pub fn find(top: Cell, sketch: Topo, survey: Survey, ledges: Ledges, reach: Meters) -> List<Leg>? {
  var arrivals = Map<Cell, Arrival>()
  var landings = Map.of_pairs([(top, Arrival { rappel: none, walked: 0, strain: 0 })])
  while not landings.is_empty() {
    round = with_walks(landings, survey, ledges)
    for stop, arrival in round { arrivals[stop] = arrival }
    if round.keys().filter(stop => stop.is_ground()).min_by(stop => round[stop].rank())
        is some(end) {
      return legs_to(end, top, arrivals, survey, ledges)
    }

    landings = landings_from(round, arrivals, sketch.anchors, survey, reach)
  }

  none
}

// These places, and all that are one walk from them.
fn with_walks(landings: Map<Cell, Arrival>, survey: Survey, ledges: Ledges) -> Map<Cell, Arrival> {
  var round = copy landings
  for start, landed in landings {
    if start.is_ground() { continue }
    for end, length in ledges.walks_from(start, survey) {
      offer(edit round, end, Arrival { ..landed, walked: landed.walked + length.meters })
    }
  }

  round
}

// The new places that are one rappel from this round's. An anchor that took fewer rappels to reach
// on foot isn't new, since whatever it has a walk to was reached along with it.
fn landings_from(
  round: Map<Cell, Arrival>,
  arrivals: Map<Cell, Arrival>,
  anchors: Set<Cell>,
  survey: Survey,
  reach: Meters,
) -> Map<Cell, Arrival> {
  unreached = anchors.keys().filter(anchor => not arrivals.has(anchor) and not anchor.is_ground())
  var landings = Map<Cell, Arrival>()
  for from, before in round {
    if not anchors.has(from) { continue }
    for to in unreached { offer_rappel(edit landings, from, to, before, survey, reach) }
    offer_rappel(edit landings, from, from.ground_below(), before, survey, reach)
  }

  landings
}

fn offer_rappel(
  edit landings: Map<Cell, Arrival>,
  from: Cell,
  to: Cell,
  before: Arrival,
  survey: Survey,
  reach: Meters,
) {
  length = survey.rappel(from, to) else return
  if length.meters > reach { return }
  strain = before.strain + stages.strain_of(length)
  offer(edit landings, to, Arrival {
    rappel: Leg { from, to, length },
    walked: before.walked,
    strain,
  })
}

fn legs_to(
  end: Cell,
  top: Cell,
  arrivals: Map<Cell, Arrival>,
  survey: Survey,
  ledges: Ledges,
) -> List<Leg> {
  var legs = List<Leg>(), at = end
  loop {
    rappel = arrivals[at].rappel
    landing = rappel?.to else top
    if landing != at { legs.insert(0, walk(landing, at, survey, ledges)) }
    leg = rappel else return legs
    legs.insert(0, leg)
    at = leg.from
  }
}

fn walk(from: Cell, to: Cell, survey: Survey, ledges: Ledges) -> Leg {
  Leg { from, to, length: ledges.walks_from(from, survey)[to], trail: ledges.trail(from, to) }
}

// Returns the rappel that decides how much rope is needed, where there's no way on foot alone. It's
// none if no anchor can be reached.
pub fn crux(top: Cell, sketch: Topo, survey: Survey, ledges: Ledges) -> Leg? {
  others = sketch.anchors.keys().filter(anchor => anchor != top)
  stops: List<Cell> = [top] + others.sorted_by(anchor => (-anchor.row, anchor.column))
  ground = stops.size
  can_walk_off = stops.map(stop => ledges.leads_to_ground(stop))
  has_top_anchor = sketch.anchors.has(top)
  stage = try stages.crux(ground, (from, to) => {
    is_walk = if to == ground {
      can_walk_off[from]
    } else {
      ledges.are_joined(stops[from], stops[to])
    }

    if is_walk { return no_rope }
    if from > 0 or has_top_anchor {
      survey.rappel(stops[from], landing(stops, from, to))
    } else {
      none
    }
  })

  Leg { from: stops[stage.from], to: landing(stops, stage.from, stage.to), length: stage.length }
}

const no_rope = Length.measured(0)

// The stop after the last anchor is the ground.
fn landing(stops: [Cell], from: Size, to: Size) -> Cell {
  if to < stops.size { stops[to] } else { stops[from].ground_below() }
}
