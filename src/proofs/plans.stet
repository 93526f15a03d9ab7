// Any way up the face is a way among the stops that the search is given.
part of plans

spec fn stances_among(cells: [Cell], sketch: Topo, top: Cell) -> [Cell] {
  cells.filter(cell => sketch.stances.has(cell) and cell != top)
}

// Whether these are the start, every stance on the route in order, and the top.
spec fn lists_every_stance(stops: [Cell], path: [Cell], sketch: Topo) -> Bool {
  path.size > 0
    and path.first() == sketch.route.first()
    and path.last() == sketch.route.last()
    and topo.has_no_repeats(path)
    and stops
      == [path[0]] + stances_among(path, sketch, path[path.size - 1]) + [path[path.size - 1]]
}

// The number of the stop at this position in the path.
spec fn stop_at(position: Int, path: [Cell], sketch: Topo) -> Int {
  if position <= 0 or position >= path.size { return 0 }
  1 + stances_among(path[..position], sketch, path[path.size - 1]).size
}

proof fn stop_is_listed(position: Int, stops: [Cell], path: [Cell], sketch: Topo) {
  require lists_every_stance(stops, path, sketch), 0 <= position < path.size
  require position == 0 or position == path.size - 1 or sketch.stances.has(path[position])
  claim stop_at(position, path, sketch) < stops.size
    and stops[stop_at(position, path, sketch)] == path[position]
  claim if 0 < position == path.size - 1 { stop_at(position, path, sketch) == stops.size - 1 }

  prove path == path[..position] + [path[position]] + path[position + 1..]
}

spec fn stop_number(cell: Cell, path: [Cell], sketch: Topo) -> Int {
  opaque

  claim 0 <= result

  stop_at(path.find(cell) else 0, path, sketch)
}

// Each pitch of an ascent leads from a listed stop to a later one.
proof fn pitch_is_a_stage(
  legs: [Leg],
  i: Int,
  stops: [Cell],
  path: [Cell],
  sketch: Topo,
  survey: Survey,
  ropes: Ropes,
) {
  require lists_every_stance(stops, path, sketch), is_ascent(legs, path, sketch, survey, ropes)
  require 0 <= i < legs.size

  spec from = stop_number(legs[i].from, path, sketch)
  spec to = stop_number(legs[i].to, path, sketch)
  claim 0 <= from < to < stops.size and stops[from] == legs[i].from and stops[to] == legs[i].to
  claim if i == 0 { from == 0 }
  claim if i == legs.size - 1 { to == stops.size - 1 }

  first = path.find(legs[i].from) else 0
  last = path.find(legs[i].to) else 0
  stop_is_listed(first, stops, path, sketch)
  stop_is_listed(last, stops, path, sketch)
}

// The same for all of an ascent's pitches.
spec fn are_stages(legs: [Leg], stops: [Cell], path: [Cell], sketch: Topo) -> Bool {
  legs.size > 0
    and stop_number(legs[0].from, path, sketch) == 0
    and stop_number(legs[legs.size - 1].to, path, sketch) == stops.size - 1
    and every i in 0..legs.size { is_stage(legs[i], stops, path, sketch) }
}

spec fn is_stage(leg: Leg, stops: [Cell], path: [Cell], sketch: Topo) -> Bool {
  (from, to) = (stop_number(leg.from, path, sketch), stop_number(leg.to, path, sketch))
  0 <= from < to < stops.size and stops[from] == leg.from and stops[to] == leg.to
}

// The `min` only shows that each number fits in a Size.
spec fn pitch_stage(leg: Leg, path: List<Cell>, sketch: Topo) -> stages.Stage {
  stages.Stage {
    from: min(stop_number(leg.from, path, sketch), 1 << 56),
    to: min(stop_number(leg.to, path, sketch), 1 << 56),
    length: leg.length,
  }
}

// So the search, which misses no way, would have found one.
proof fn ascent_is_a_way(
  legs: List<Leg>,
  stops: List<Cell>,
  path: List<Cell>,
  sketch: Topo,
  survey: Survey,
  ropes: Ropes,
) {
  require lists_every_stance(stops, path, sketch), is_ascent(legs, path, sketch, survey, ropes)
  claim any way: List<stages.Stage> { is_way_up(way, stops, survey, ropes) }

  prove every i in 0..legs.size { is_stage(legs[i], stops, path, sketch) } by {
    pitch_is_a_stage(legs, i, stops, path, sketch, survey, ropes)
  }

  stages_are_a_way(legs, stops, path, sketch, survey, ropes)
}

spec fn is_way_up(way: [stages.Stage], stops: [Cell], survey: Survey, ropes: Ropes) -> Bool {
  stages.is_way(
    way,
    stops.size - 1,
    ropes.lead_reach(),
    (from, to) => survey.climb(stops[from], stops[to]),
  )
}

proof fn stages_are_a_way(
  legs: List<Leg>,
  stops: List<Cell>,
  path: List<Cell>,
  sketch: Topo,
  survey: Survey,
  ropes: Ropes,
) {
  require is_unbroken(legs), are_stages(legs, stops, path, sketch), stops.size <= 1 << 56
  require every leg in legs {
    survey.climb(leg.from, leg.to) == leg.length and leg.length.meters + ropes.reserve <= ropes.main
  }

  claim any way: List<stages.Stage> { is_way_up(way, stops, survey, ropes) }

  way = legs.map(leg => pitch_stage(leg, path, sketch))

  prove is_way_up(way, stops, survey, ropes)
}

// The stops are listed in the order that the route passes them.
proof fn stops_go_forward(i: Int, j: Int, stops: [Cell], path: [Cell], sketch: Topo) {
  require lists_every_stance(stops, path, sketch), 0 <= i < j < stops.size
  require path[0] != path[path.size - 1], not sketch.stances.has(path[0])
  claim goes_forward(stops[i], stops[j], path)
}
