import ./lengths { Meters }
import ./samples { at, ladder, ledge, random_face, random_ledges }

fn plan_for(sketch: Topo, ropes: Ropes) -> Plan {
  survey = Survey(sketch)
  Plan(sketch, survey, Ledges(sketch, survey), ropes)
}

fn full_plan(sketch: Topo) -> Plan { plan_for(sketch, sketch.gear.full()) }

fn short_plan(sketch: Topo) -> Plan { plan_for(sketch, sketch.gear.shortened()) }

fn end_rows(way: Way) -> List<Int> { way.legs().map(leg => Int(leg.to.row)) }

test "a shortened rope takes more pitches and more rappels" {
  sketch = ladder([7, 14, 21, 28])
  expect end_rows(full_plan(sketch).pitches) == [28]
  expect end_rows(full_plan(sketch).descent) == [14, 0]
  expect end_rows(short_plan(sketch).pitches) == [14, 28]
  expect end_rows(short_plan(sketch).descent) == [21, 14, 7, 0]
}

test "a rappel that's a tenth of a meter too long isn't offered, and is named" {
  var sketch = ladder([5, 10])
  sketch.measure_rappel(at(10, 10), at(10, 5), 28)
  expect end_rows(full_plan(sketch).descent) == [5, 0]
  sketch.measure_rappel(at(10, 10), at(10, 5), 28.1)
  expect full_plan(sketch).descent
    == :too_long(Leg { from: at(10, 10), to: at(10, 5), length: Length.measured(28.1) })

  // Two ropes reach 48 m, which is enough for the 10 m below as well.
  sketch.gear.second_rope = 50
  expect full_plan(sketch).descent.legs().map(leg => leg.length.label()) == ["~39 m"]
}

test "a descent stops at no stance without an anchor, and a pitch at no anchor without a stance" {
  var sketch = ladder([14, 28, 42])
  sketch.toggle_anchor(at(10, 28))
  expect full_plan(sketch).descent is :too_long(leg) and leg.length.label() == "~56 m"
  sketch.toggle_stance(at(10, 14))
  sketch.toggle_stance(at(10, 28))
  expect full_plan(sketch).pitches is :too_long(pitch) and pitch.length.label() == "~84 m"
}

test "a descent may leave the route, and passes up an anchor that leads nowhere" {
  var sketch = ladder([30])
  for anchor in [at(2, 19), at(16, 22), at(24, 11), at(50, 40)] { sketch.toggle_anchor(anchor) }
  expect full_plan(sketch).descent.legs().map(leg => leg.to) == [at(16, 22), at(24, 11), at(24, 0)]
}

// The top is 10 m above the last anchor, and 20 m to its side, however the traverse is drawn.
test "a descent doesn't swing back across a long traverse that's drawn narrow" {
  var sketch = ladder([12, 17])
  sketch.toggle_anchor(at(10, 17))
  top = at(each(30, 14), 17)
  sketch.extend_route(top)
  sketch.toggle_anchor(top)
  sketch.measure_climb(top, 20)
  expect full_plan(sketch).descent is :too_long(leg) and leg.to == top.ground_below()
}

test "a stance counts anywhere on the route, and nowhere off it" {
  var sketch = ladder([40])
  sketch.toggle_stance(at(11, 20))
  expect full_plan(sketch).pitches is :too_long(_)
  sketch.toggle_stance(at(10, 17))
  expect end_rows(full_plan(sketch).pitches) == [17, 40]
}

test "there's no descent without a route, or without an anchor at its top" {
  expect full_plan(Topo.blank()).pitches == :no_route
  expect full_plan(Topo.blank()).descent == :no_route
  var sketch = ladder([5])
  sketch.extend_route(at(10, 6))
  expect full_plan(sketch).descent == :no_top_anchor
}

type Column = Int where 0 <= it <= 20
type Row = Int where 1 <= it <= 29

// A model of a 28 m reach, on a sketch with nothing measured: a row is 2 m, and a column is 1 m.
fn fewest_rappels(anchors: [Cell], from: Cell) -> Int? {
  if from.row * 2 <= 28 { return 1 }
  var counts = List<Int>()
  for to in anchors {
    (down, across) = (from.row - to.row, (from.column - to.column).abs())
    if down > 0 and across <= down and (2 * down).pow(2) + across.pow(2) <= 28 * 28 {
      if fewest_rappels(anchors, to) is some(rest) { counts.push(rest + 1) }
    }
  }

  counts.min()
}

test "the descent agrees with a search of every anchor" (spots: [(Column, Row); 8]) {
  var sketch = ladder([30])
  for (column, row) in spots { sketch.anchors.add(at(column, row)) }
  fewest = fewest_rappels(sketch.anchors.keys(), at(10, 30))
  expect full_plan(sketch).descent.legs().size == (fewest else 0)
}

// Every way from the first of these cells of the route to the last, whatever the rope.
fn all_ascents(sketch: Topo, survey: Survey, path: [Cell]) -> List<List<Leg>> {
  if path.size == 1 { return [[]] }
  var ways = List<List<Leg>>()
  for i in 1..path.size {
    if i < path.size - 1 and not sketch.stances.has(path[i]) { continue }
    length = survey.climb(path[0], path[i]) else panic("both are on the route")
    for rest in all_ascents(sketch, survey, path[i..]) {
      ways.push([Leg { from: path[0], to: path[i], length }] + rest)
    }
  }

  ways
}

// Every way from this anchor to the ground, whatever the rope.
fn all_descents(sketch: Topo, survey: Survey, from: Cell) -> List<List<Leg>> {
  if from.row == 0 { return [[]] }
  var ways = List<List<Leg>>()
  for to in sketch.anchors.keys() + [at(from.column, 0)] {
    length = survey.rappel(from, to) else continue
    for rest in all_descents(sketch, survey, to) { ways.push([Leg { from, to, length }] + rest) }
  }

  ways
}

fn longest(legs: [Leg]) -> Meters {
  legs.map(leg => leg.length.meters).max() else panic("a way has a leg")
}

// The fewest legs, and then the most even ones, where an estimate counts double.
fn rank(legs: [Leg]) -> (Int, Int) {
  estimates = legs.filter(leg => leg.length.is_estimate)
  (legs.size, (estimates + legs).sum(leg => leg.length.meters.units.pow(2)))
}

// Whether it's the best of the ways within reach, or with none, names the leg that decides.
fn is_best(way: Way, ways: [List<Leg>], reach: Meters) -> Bool {
  fitting = ways.filter(legs => longest(legs) <= reach)
  match way {
    :found(legs) => fitting.has(legs) and fitting.all(other => rank(legs) <= rank(other))
    :too_long(leg) => fitting.is_empty()
      and ways.all(legs => longest(legs) >= leg.length.meters)
      and ways.any(legs => legs.has(leg) and longest(legs) == leg.length.meters)
    :no_route | :no_top_anchor => false
  }
}

test "on any face, both plans agree with trying every way up and down" (seed: Int) {
  sketch = random_face(seed)
  top = sketch.top() else return
  survey = Survey(sketch)
  ascents = all_ascents(sketch, survey, sketch.path())
  descents = all_descents(sketch, survey, top)
  for plan in [full_plan(sketch), short_plan(sketch)] {
    expect is_best(plan.pitches, ascents, plan.ropes.main - plan.ropes.reserve)
    expect if sketch.anchors.has(top) {
      is_best(plan.descent, descents, plan.ropes.rappel_reach())
    } else {
      plan.descent == :no_top_anchor
    }
  }
}

test "the random faces have both long plans and none" {
  plans = List.filled_by(200, seed => short_plan(random_face(seed)))
  for ways in [plans.map(plan => plan.pitches), plans.map(plan => plan.descent)] {
    expect ways.count(way => way.legs().size >= 3) >= 10
    expect ways.count(way => way is :too_long(_)) >= 10
  }
}

test "the pitches follow the route where it climbs down" {
  var sketch = ladder([25])
  for stop in [at(40, 10), at(40, 35)] {
    sketch.extend_route(stop)
    sketch.toggle_stance(stop)
  }

  expect end_rows(full_plan(sketch).pitches) == [25, 10, 35]
}

// Each leg's letter, and where it ends.
fn outline(way: Way) -> List<(Char, Cell)> {
  way.legs().map(leg => (if leg.is_walk() { 'W' } else { 'R' }, leg.to))
}

test "a long walk is better than another rappel, and a shorter walk than even rappels" {
  var sketch = ladder([7, 14, 21, 28])
  sketch.lines = [ledge(at(10, 21), at(510, 21)), ledge(at(510, 21), at(610, 5))]
  sketch.anchors.extend([at(610, 5), at(550, 15), at(566, 12), at(585, 9)])
  expect outline(short_plan(sketch).descent)
    == [('R', at(10, 21)), ('W', at(585, 9)), ('R', at(585, 0))]

  // The full rope takes two rappels either way.
  expect outline(full_plan(sketch).descent) == [('R', at(10, 14)), ('R', at(10, 0))]
}

test "walks that are listed as the same length leave it to the rappels" {
  var sketch = ladder([10])
  sketch.toggle_anchor(at(10, 10))
  sketch.lines = [ledge(at(10, 10), at(1, 11)), ledge(at(10, 10), at(19, 8))]
  sketch.anchors.extend([at(1, 11), at(19, 8)])
  expect outline(full_plan(sketch).descent) == [('W', at(19, 8)), ('R', at(19, 0))]
}

test "a descent may walk back up to an anchor above the one that it rappelled from" {
  var sketch = ladder([20, 25])
  sketch.lines = [ledge(at(10, 20), at(50, 30)), ledge(at(50, 24), at(100, 0))]
  sketch.anchors.extend([at(50, 30), at(50, 24)])
  expect outline(full_plan(sketch).descent)
    == [('R', at(10, 20)), ('W', at(50, 30)), ('R', at(50, 24)), ('W', at(99, 0))]

  sketch.gear.rope = 26
  expect full_plan(sketch).descent
    == :too_long(Leg { from: at(50, 30), to: at(50, 24), length: Length.estimated(12_000) })
}

test "a top with no anchor needs a walk to one, or to the ground" {
  var sketch = ladder([10])
  sketch.toggle_anchor(at(10, 10))
  sketch.lines = [ledge(at(0, 10), at(20, 10))]
  sketch.toggle_stance(at(20, 10))
  sketch.anchors.extend([at(21, 10), at(10, 9)])
  expect full_plan(sketch).descent == :no_top_anchor
}

// What ways are ranked by, in order.
data Cost { rappels: Int, walked: Meters, strain: Int }

Cost is Ordered

// A model that tries every leg from every place, until none gives a better way.
fn best_descent(sketch: Topo, survey: Survey, ledges: Ledges, reach: Meters) -> Cost? {
  start = Cost { rappels: 0, walked: 0, strain: 0 }
  var best = Map.of_pairs([((try sketch.top(), false), start)])
  loop {
    before = copy best
    for (from, has_walked), way in before {
      if from.row == 0 { continue }
      var next = List<((Cell, Bool), Cost)>()
      for to, length in ledges.walks_from(from, survey) {
        if not has_walked {
          next.push(((to, true), Cost { ..way, walked: way.walked + length.meters }))
        }
      }

      for to in sketch.anchors.keys() + [at(from.column, 0)] {
        length = survey.rappel(from, to) else continue
        if not sketch.anchors.has(from) or length.meters > reach { continue }
        strain = way.strain + rank([Leg { from, to, length }]).1
        next.push(((to, false), Cost { rappels: way.rappels + 1, walked: way.walked, strain }))
      }

      for (place, cost) in next { best[place] = min(best.get(place) else cost, cost) }
    }

    if best == before {
      return best.filter((place, _) => place.0.row == 0).values().min()
    }
  }
}

test "on any face with ledges, both descents agree with trying every rappel and walk" (seed: Int) {
  sketch = random_ledges(seed)
  if sketch.top() is none { return }
  survey = Survey(sketch)
  ledges = Ledges(sketch, survey)
  for plan in [full_plan(sketch), short_plan(sketch)] {
    expect plan.pitches == plan_for(Topo { ..sketch, lines: [] }, plan.ropes).pitches
    best = best_descent(sketch, survey, ledges, plan.ropes.rappel_reach())
    match plan.descent {
      :found(legs) => {
        (rappels, strain) = rank(plan.descent.rappels())
        walks = legs.filter(leg => leg.is_walk())
        expect best == Cost { rappels, walked: walks.sum(leg => leg.length.meters), strain }
      }
      :too_long(leg) => {
        expect best is none and sketch.anchors.has(leg.from)
        expect survey.rappel(leg.from, leg.to) == leg.length
        expect best_descent(sketch, survey, ledges, leg.length.meters) is not none
        expect best_descent(sketch, survey, ledges, leg.length.meters - 0.1) is none
      }
      :no_top_anchor | :no_route => expect best_descent(sketch, survey, ledges, 100_000) is none
    }
  }
}

test "the random faces with ledges have walks of every kind, and tops with no way down" {
  ways = List.filled_by(300, seed => short_plan(random_ledges(seed)).descent)
  letters = ways.map(way => outline(way).map(leg => "{leg.0}").join(""))
  for part in ["WR", "RW", "RWR"] { expect letters.count(word => word.contains(part)) >= 5 }
  expect letters.count(word => word == "W") >= 5
  expect ways.count(way => way.legs().any(leg => leg.to.row > leg.from.row)) >= 2
  expect ways.count(way => way is :too_long(_)) >= 10
  expect ways.count(way => way is :no_top_anchor) >= 10
}
