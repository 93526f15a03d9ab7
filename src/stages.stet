// Divides a way into stages that each fit a rope.
//
// The places where a team can stop are numbered from 0, where it starts, to `goal`, and a stage
// always leads to a later one. `length_of` is none for two stops that no stage can join.
import ./lengths { Length, Meters }

pub data Stage { from: Size, to: Size, length: Length }

// Ways are ranked by these, in order. `strain` adds up the squares of the lengths, so it's least
// where the stages are even and have the most rope to spare.
data Cost { stages: Int, strain: Int }

Cost is Ordered

const no_cost = Cost { stages: 0, strain: 0 }

fn Cost.with_stage(self, length: Length) -> Cost {
  Cost { stages: @stages + 1, strain: @strain + strain_of(length) }
}

// An estimate counts double, since it needs the spare rope more.
pub fn strain_of(length: Length) -> Int {
  square = length.meters.units * length.meters.units
  if length.is_estimate { 2 * square } else { square }
}

// The best way to a stop, by its last stage.
data Arrival { stage: Stage, cost: Cost }

// Returns the best way to the goal, or none if there's no way within this reach.
pub fn find(goal: Size, reach: Meters, length_of: pure fn(Size, Size) -> Length?) -> List<Stage>? {
  claim if result is some(way) { is_way(way, goal, reach, length_of) }
  claim if result is none {
    every way: List<Stage> { not is_way(way, goal, reach, length_of) }
  }

  var arrivals = Map<Size, Arrival>()
  for done in 0..goal {
    invariant every stop, arrival in arrivals {
      arrival.stage.to == stop
        and stop <= done
        and fits(arrival.stage, goal, reach, length_of)
        and is_reached(arrivals, arrival.stage.from)
    }

    invariant has_every_arrival(arrivals, done, reach, length_of)

    to = done + 1
    if best_arrival(arrivals, to, reach, length_of) is some(arrival) { arrivals[to] = arrival }
  }

  if goal > 0 and not arrivals.has(goal) {
    prove every way: List<Stage> { not is_way(way, goal, reach, length_of) } by {
      every_way_is_reached(way, goal, arrivals, reach, length_of)
    }

    return none
  }

  var way = List<Stage>(), at = goal
  while at > 0 {
    invariant leads_to(way, at, goal)
    invariant every stage in way { fits(stage, goal, reach, length_of) }

    stage = arrivals[at].stage
    way.insert(0, stage)
    at = stage.from
  }

  way
}

// `arrivals` has the best way to each earlier stop that can be reached.
fn best_arrival(
  arrivals: Map<Size, Arrival>,
  to: Size,
  reach: Meters,
  length_of: pure fn(Size, Size) -> Length?,
) -> Arrival? {
  var best: Arrival? = none
  for from in 0..to {
    invariant if best is some(known) {
      known.stage.to == to
        and fits(known.stage, to, reach, length_of)
        and is_reached(arrivals, known.stage.from)
    }

    invariant if best is none {
      every stop in 0..from {
        not (is_reached(arrivals, stop) and can_join(stop, to, reach, length_of))
      }
    }

    before = if from == 0 { no_cost } else { arrivals.get(from)?.cost else continue }
    length = length_of(from, to) else continue
    if length.meters > reach { continue }
    cost = before.with_stage(length)
    if best is some(known) and known.cost <= cost { continue }
    best = Arrival { stage: Stage { from, to, length }, cost }
  }

  best
}

pub spec fn is_way(
  way: [Stage],
  goal: Int,
  reach: Meters,
  length_of: pure fn(Size, Size) -> Length?,
) -> Bool {
  leads_to(way, 0, goal) and every stage in way { fits(stage, goal, reach, length_of) }
}

// Whether a stage leads toward the goal, has its true length and is within reach.
pub spec fn fits(
  stage: Stage,
  goal: Int,
  reach: Meters,
  length_of: pure fn(Size, Size) -> Length?,
) -> Bool {
  stage.from < stage.to <= goal
    and length_of(stage.from, stage.to) == stage.length
    and stage.length.meters <= reach
}

// Whether each stage starts where the one before it ended, from `start` to `goal`.
pub spec fn leads_to(way: [Stage], start: Int, goal: Int) -> Bool {
  if way.is_empty() { return start == goal }
  way[0].from == start
    and way[way.size - 1].to == goal
    and every i in 1..way.size { way[i].from == way[i - 1].to }
}

// Returns the stage that decides how much rope is needed: the longest one, on the way whose longest
// is shortest. It's none if no rope would do. Here a stage may lead to an earlier stop too.
pub fn crux(goal: Size, length_of: pure fn(Size, Size) -> Length?) -> Stage? {
  // A stop is due whenever a better way to it is found. One pass is enough unless that leads back.
  var cruxes = Map<Size, Stage>(), is_due = List.filled_by(goal + 1, stop => stop == 0)
  while is_due.has(true) {
    for from in 0..=goal {
      if not replace(edit is_due[from], false) or from == goal { continue }
      earlier = copy cruxes.get(from)
      for to in 1..=goal {
        var longest = Stage { from, to, length: length_of(from, to) else continue }
        if earlier is some(stage) and stage.length.meters > longest.length.meters {
          longest = stage
        }

        if cruxes.get(to) is some(best) and best.length.meters <= longest.length.meters { continue }
        cruxes[to] = longest
        is_due[to] = true
      }
    }
  }

  cruxes.get(goal)
}

spec fn is_reached(arrivals: Map<Size, Arrival>, stop: Size) -> Bool {
  stop == 0 or arrivals.has(stop)
}

spec fn can_join(
  from: Size,
  to: Size,
  reach: Meters,
  length_of: pure fn(Size, Size) -> Length?,
) -> Bool {
  length_of(from, to) is some(length) and length.meters <= reach
}

// Whether the search has missed no stop up to `last`.
spec fn has_every_arrival(
  arrivals: Map<Size, Arrival>,
  last: Size,
  reach: Meters,
  length_of: pure fn(Size, Size) -> Length?,
) -> Bool {
  every to in 1..=last {
    every from in 0..to {
      if is_reached(arrivals, from) and can_join(from, to, reach, length_of) { arrivals.has(to) }
    }
  }
}

proof fn every_way_is_reached(
  way: [Stage],
  goal: Size,
  arrivals: Map<Size, Arrival>,
  reach: Meters,
  length_of: pure fn(Size, Size) -> Length?,
) {
  require has_every_arrival(arrivals, goal, reach, length_of)
  claim if is_way(way, goal, reach, length_of) { is_reached(arrivals, goal) }

  if is_way(way, goal, reach, length_of) and way.size > 0 {
    stage_is_reached(way, way.size - 1, goal, arrivals, reach, length_of)
  }
}

proof fn stage_is_reached(
  way: [Stage],
  i: Size,
  goal: Size,
  arrivals: Map<Size, Arrival>,
  reach: Meters,
  length_of: pure fn(Size, Size) -> Length?,
) {
  require has_every_arrival(arrivals, goal, reach, length_of)
  require i < way.size, is_way(way, goal, reach, length_of)
  claim arrivals.has(way[i].to)

  if i > 0 {
    stage_is_reached(way, i - 1, goal, arrivals, reach, length_of)
  }

  prove is_reached(arrivals, way[i].from) and can_join(way[i].from, way[i].to, reach, length_of)
}
