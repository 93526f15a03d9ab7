import ./grid { Coordinate, cells_between, max_coordinate }
import ./lengths { Distance }
import ./models { leads_down, remainder, straight_climbs, takes_in, ways_down }
import ./samples { at, ladder, random_face, random_ladder }

fn climb(sketch: Topo, from: Cell, to: Cell) -> Text? { Survey(sketch).climb(from, to)?.label() }

fn rappel(sketch: Topo, from: Cell, to: Cell) -> Text? { Survey(sketch).rappel(from, to)?.label() }

test "with nothing measured, lengths come from the sketch" {
  var sketch = ladder([10])
  sketch.extend_route(at(16, 14))
  expect climb(sketch, at(10, 0), at(16, 14)) == "~30 m"
  expect climb(sketch, at(10, 0), at(3, 3)) is none
  expect rappel(sketch, at(16, 14), at(16, 0)) == "~28 m"
  expect rappel(Topo { ..sketch, scale: 3 }, at(10, 10), at(10, 0)) == "~30 m"
}

test "a climb counts as measured only if all of it was" {
  var sketch = ladder([10, 20, 30, 40])
  sketch.measure_climb(at(10, 20), 12.5)
  sketch.measure_climb(at(10, 10), 30)
  sketch.measure_climb(at(10, 40), 10)
  expect climb(sketch, at(10, 0), at(10, 20)) == "42.5 m"
  expect climb(sketch, at(10, 0), at(10, 5)) == "~15 m"
  expect climb(sketch, at(10, 10), at(10, 40)) == "~43 m"
}

test "a rappel goes down, and no more than a column sideways for each row, unless it's measured" {
  var sketch = ladder([10])
  sketch.toggle_anchor(at(15, 6))
  expect rappel(sketch, at(10, 10), at(14, 6)) == "~9 m"
  expect rappel(sketch, at(10, 10), each(at(15, 6), at(10, 10), at(10, 11))) is none
  sketch.measure_rappel(at(10, 10), at(15, 6), 11)
  expect rappel(sketch, at(10, 10), at(15, 6)) == "11 m"
}

test "a rappel down a measured climb has its length, until it's measured itself" {
  var sketch = ladder([10, 20])
  sketch.bend_route(at(20, 15))
  sketch.measure_climb(at(10, 20), 35)
  expect rappel(sketch, at(10, 20), at(10, 10)) == "35 m"
  sketch.measure_rappel(at(10, 20), at(10, 10), 26)
  expect rappel(sketch, at(10, 20), at(10, 10)) == "26 m"
  expect climb(sketch, at(10, 10), at(10, 20)) == "35 m"
}

test "a rappel that lands beside the route's start is an estimate, though the climb was measured" {
  var sketch = Topo { ..Topo.blank(), route: [at(10, 0), at(40, 6)] }
  sketch.measure_climb(at(40, 6), 22.5)
  expect rappel(sketch, at(40, 6), at(40, 0)) == "~23 m"
}

fn borrows(sketch: Topo, from: Cell, to: Cell) -> Bool? {
  Survey(sketch).rappel(from, to)?.is_borrowed
}

test "a rappel borrows from one measured climb or several, until it's measured itself" {
  var sketch = ladder([10, 20, 30])
  sketch.measure_climb(at(10, 10), 20)
  sketch.measure_climb(at(10, 20), 22.5)
  expect borrows(sketch, at(10, 20), at(10, each(0, 10))) == true
  expect borrows(sketch, at(10, 30), at(10, each(0, 20))) == false

  // It makes no difference that the two lengths are the same.
  sketch.measure_rappel(at(10, 20), at(10, 10), 22.5)
  expect borrows(sketch, at(10, 20), at(10, 10)) == false
}

test "a disputed rappel is borrowed unless it's stretched beyond the climb's length" {
  (meters, label, is_the_climb) =
    each((3, "~60 m", true), (42, "~60 m", true), (43, "~61 m", false))
  var sketch = ladder([10, 20])
  sketch.bend_route(at(40, 15))
  sketch.measure_climb(at(10, 20), 60)
  for anchor in [at(5, 12), at(5, 11)] { sketch.toggle_anchor(anchor) }
  sketch.measure_rappel(at(5, 12), at(5, 11), Meters(meters))
  expect rappel(sketch, at(10, 20), at(10, 10)) == label
  expect borrows(sketch, at(10, 20), at(10, 10)) == is_the_climb
}

test "a pitch that's drawn too short stretches the rappels beside it, and a long one doesn't" {
  var sketch = ladder([5, 15])
  sketch.measure_climb(at(10, 5), 40)
  sketch.measure_climb(at(10, 15), 8)
  expect rappel(sketch, at(30, 5), at(30, 0)) == "~40 m"
  expect rappel(sketch, at(30, 15), at(30, 5)) == "~20 m"
}

test "ground that falls away counts for the rappels from higher up too" {
  var sketch = ladder([10, 12])
  sketch.measure_climb(at(10, 10), 20)
  sketch.measure_climb(at(10, 12), 5)
  sketch.measure_rappel(at(10, 10), at(10, 0), 35)
  expect rappel(sketch, at(10, 12), at(10, 0)) == "~40 m"
  expect rappel(sketch, at(10, 12), at(10, 10)) == "5 m"
}

type Rise = Int where 1 <= it <= 20
data Tier { rise: Rise, climbed: Distance?, rappelled: Distance? }

// The sections stand one above another. A rappel that passes several is at least as long as those
// that were measured, however they're drawn.
test "the sketch never hides a measurement" (drawn: List<Tier>, scale: Distance) {
  sections = drawn.first_items(8)
  var rows: List<Coordinate> = [0]
  for i, section in sections { rows.push(rows[i] + section.rise) }
  var sketch = Topo { ..ladder(rows[1..]), scale }
  for i, section in sections {
    sketch.measure_climb(at(10, rows[i + 1]), section.climbed)
    sketch.measure_rappel(at(10, rows[i + 1]), at(10, rows[i]), section.rappelled)
  }

  survey = Survey(sketch)
  for high in 1..rows.size {
    for low in 0..high {
      passed = sections[low..high]
      down = survey.rappel(at(10, rows[high]), at(10, rows[low])) else panic("it's straight down")
      expect down.meters
        >= passed.sum(section => Meters(section.rappelled else section.climbed else 0))
      if passed.any(section => section.climbed is none and section.rappelled is none) {
        expect down.is_estimate
      }

      up = survey.climb(at(10, rows[low]), at(10, rows[high])) else panic("it's on the route")
      measured = passed.sum(section => Meters(section.climbed else 0))
      expect up.is_estimate == passed.any(section => section.climbed is none)
      expect if up.is_estimate { up.meters > measured } else { up.meters == measured }
    }
  }
}

// Whether a rappel goes to the ground, and has the length of the measured climb from the start.
fn is_borrowed(length: Length, from: Cell, to: Cell, sketch: Topo, survey: Survey) -> Bool {
  climbed = survey.climb(sketch.route[0], from) else return false
  to.is_ground()
    and not climbed.is_estimate
    and length == Length.estimated(to_millimeters(climbed.meters)).borrowed()
}

test "on any face, no rappel hides a measurement that it takes in" (seed: Int) {
  sketch = random_face(seed)
  survey = Survey(sketch)
  straight = straight_climbs(sketch)
  spots = sketch.anchors.keys() + sketch.route
  for from in spots {
    for to in spots + [from.ground_below()] {
      if sketch.rappels.any(known => (known.from, known.to) == (from, to)) { continue }
      length = survey.rappel(from, to) else continue

      // The climb between a rappel's own ends counts for more than other climbs do.
      is_sketched = length.is_estimate and not is_borrowed(length, from, to, sketch, survey)
      for known in if is_sketched { sketch.rappels + straight } else { sketch.rappels } {
        if takes_in((from, to), (known.from, known.to)) { expect length.meters >= known.meters }
      }
    }
  }
}

test "on any face, no climb hides a measurement that it takes in" (seed: Int) {
  sketch = random_face(seed)
  survey = Survey(sketch)
  positions = sketch.positions()
  stops = sketch.path().filter(cell => sketch.is_stop(cell) or sketch.route.has(cell))
  for j, to in stops {
    for from in stops[..j] {
      length = survey.climb(from, to) else panic("both are on the route")
      passed = sketch.climbs.filter(
        known => positions[from] <= positions[known.from] and positions[known.to] <= positions[to]
      )
      steps = passed.sum(known => positions[known.to] - positions[known.from])
      expect length.is_estimate == (steps < positions[to] - positions[from])

      measured = passed.sum(known => Meters(known.meters))
      expect if length.is_estimate { length.meters >= measured } else { length.meters == measured }
      for known in sketch.rappels {
        if length.is_estimate and takes_in((from, to), (known.from, known.to)) {
          expect length.meters >= known.meters
        }
      }
    }
  }
}

// The climb up to a rappel's anchor, from its landing or the route's start, if it was all measured.
fn measured_climb(from: Cell, to: Cell, sketch: Topo, survey: Survey) -> Meters? {
  climbed = try survey.climb(if to.is_ground() { sketch.route[0] } else { to }, from)
  if climbed.is_estimate { none } else { climbed.meters }
}

// Whether a rappel down a measured climb has just what a measured rappel around it leaves for it.
// Where the measured lengths don't join, that's the share of its rows.
fn has_shortfall(length: Length, from: Cell, to: Cell, sketch: Topo, survey: Survey) -> Bool {
  share = rounded(Extent(0, [], split_rappels(sketch)).height_between(from, to))
  left = max(to_millimeters(remainder(from, to, sketch.rappels, ways_down(sketch))), share)
  measured_climb(from, to, sketch, survey) is some(climbed)
    and left > to_millimeters(climbed)
    and length == Length.estimated(left)
}

// No random measurement is over 40 m, and at this scale a column is wider than that.
test "on any face, measurements that the sketch has room for stretch no rappel" (seed: Int) {
  sketch = Topo { ..random_face(seed), scale: 100 }
  (measured, bare) = (Survey(sketch), Survey(Topo { ..sketch, climbs: [], rappels: [] }))
  for from in sketch.anchors {
    for to in sketch.anchors.keys() + [from.ground_below()] {
      if measured.rappel(from, to) is some(length) and length.is_estimate {
        expect length == bare.rappel(from, to)
          or is_borrowed(length, from, to, sketch, measured)
          or has_shortfall(length, from, to, sketch, measured)
      }
    }
  }
}

type Drop = Int where 1 <= it <= 30
type Width = Int where 1 <= it <= 40

// The route goes up, across and up again. At this scale, a column that's drawn true is 1 m.
test "a traverse leaves the same rappels possible, however narrow it's drawn" (
  drop: Drop,
  rise: Drop,
  width: Width,
  drawn: Width,
  is_all_measured: Bool,
) {
  (level, side) = (5 + min(rise - 1, drop), 10 + min(drawn, width))
  top = at(side, 5 + drop)
  var sketch = Topo.blank()
  for stop in [at(10, 5), at(10, level), at(side, level), top] {
    if sketch.top() == stop { continue }
    sketch.extend_route(stop)
    sketch.stances.add(stop)
    (from, _) = sketch.section_at(stop)
    if is_all_measured {
      sketch.measure_climb(stop, Meters(max(2 * (stop.row - from.row), 1)))
    }
  }

  sketch.measure_climb(at(side, level), Meters(width))
  expect (rappel(sketch, top, at(10, 5)) is not none) == (width <= drop)
}

data Stair { rise: Rise, width: Width, drawn: Width }

// The route goes up and to the right by turns. A row is 2 m, and a column is 1 m.
fn staircase(stairs: [Stair], is_drawn_true: Bool) -> Topo {
  var sketch = Topo { ..Topo.blank(), route: [at(10, 0)] }, top = at(10, 0)
  for stair in stairs {
    columns = if is_drawn_true { stair.width } else { min(stair.drawn, stair.width) }
    for (right, up) in [(0, Int(stair.rise)), (Int(columns), 0)] {
      top = top.moved(right, up)
      sketch.extend_route(top)
      sketch.toggle_stance(top)
    }

    sketch.measure_climb(top, Meters(stair.width))
  }

  sketch
}

test "measured traverses give the lengths of a true sketch, however narrow they're drawn" (
  stairs: [Stair; 4],
) {
  (narrow, wide) = (staircase(stairs, false), staircase(stairs, true))
  (survey, truth) = (Survey(narrow), Survey(wide))
  for j, high in narrow.route {
    expect survey.height_of(high) == Length.estimated(2000 * high.row)
    for i, low in narrow.route[..j] {
      expect survey.climb(low, high) == truth.climb(wide.route[i], wide.route[j])
      expect survey.rappel(high, low) == truth.rappel(wide.route[j], wide.route[i])
    }
  }
}

fn Survey.row_height(self, row: Coordinate) -> Int { whole_millimeters(@heights.of_row(row)) }

// The exception is the rest of a measured rappel that takes it in.
test "on any face, a measured climb stretches only the rows that it rises or falls through" (
  seed: Int,
) {
  sketch = random_face(seed)
  (survey, path, positions) = (Survey(sketch), sketch.path(), sketch.positions())
  for known in sketch.climbs {
    passed = path[positions[known.from]..=positions[known.to]]
    without = Survey(Topo { ..sketch, climbs: sketch.climbs.filter(other => other != known) })
    around = sketch.rappels.filter(
      whole => [known.from, known.to].all(end => whole.to.row <= end.row <= whole.from.row)
    )
    for row in 0..=max_coordinate {
      if around.any(whole => whole.to.row <= row < whole.from.row) { continue }
      if passed.all(cell => cell.row <= row) or passed.all(cell => cell.row > row) {
        expect survey.row_height(row) == without.row_height(row)
      }
    }
  }
}

fn at_least(length: Length?, least: Meters) -> Length? {
  known = try length
  if least > known.meters { Length.estimated(to_millimeters(least)) } else { known }
}

// The exception is where the traverse helps to make up the rest of a measured rappel.
test "on any face, measuring a level traverse changes nothing that doesn't cross it" (
  seed: Int,
  meters: Distance,
) {
  var sketch = random_face(seed)
  (route, path) = (sketch.route, sketch.path())
  legs = List.filled_by(route.size - 1, i => (route[i], route[i + 1]))
  level = legs.first_where(((from, to)) => from.row == to.row) else return
  sketch.stances.extend([level.0, level.1])
  (start, end) = sketch.section_at(level.1)
  sketch.measure_climb(end, none)
  before = Survey(sketch)
  sketch.measure_climb(end, meters)
  after = Survey(sketch)

  (positions, ways) = (sketch.positions(), ways_down(sketch))
  for rest in [path[..=positions[start]], path[positions[end]..]] {
    for cell in rest[1..] {
      var least = Meters(0)
      for (from, to) in [(cell, rest[0]), (rest[0], cell)] {
        if leads_down(from, to, positions) {
          least = max(least, remainder(from, to, sketch.rappels, ways))
        }
      }

      earlier = before.climb(rest[0], cell)
      expect after.climb(rest[0], cell)
        == if earlier?.is_estimate == true { at_least(earlier, least) } else { earlier }
    }
  }

  (left, right) = (min(start.column, end.column), max(start.column, end.column))
  spots = sketch.anchors.keys() + path
  for from in spots {
    for to in spots + [from.ground_below()] {
      is_aside = max(from.column, to.column) <= left or min(from.column, to.column) >= right
      is_missed = is_aside or not (to.row <= end.row <= from.row)

      // A rappel may take the length of a climb that the traverse is part of.
      if is_missed
          and measured_climb(from, to, sketch, after) == measured_climb(from, to, sketch, before) {
        is_measured = sketch.rappels.any(known => (known.from, known.to) == (from, to))
        least = if is_measured { Meters(0) } else { remainder(from, to, sketch.rappels, ways) }
        expect after.rappel(from, to) == at_least(before.rappel(from, to), least)
      }
    }
  }
}

// The part of a straight measurement that goes sideways, in tenths of a meter.
fn sideways(known: topo.Measurement) -> F64 {
  across = F64(known.to.column - known.from.column).abs() / 2
  F64(known.meters.units) * across / across.hypot(F64(known.to.row - known.from.row))
}

// A rappel that goes sideways by half its drop is the square root of 5 times as long as its swing.
test "on any face, no estimated rappel is too short for the swing that was measured" (seed: Int) {
  sketch = random_face(seed)
  survey = Survey(sketch)
  straight = sketch.rappels + straight_climbs(sketch)
  spots = sketch.anchors.keys() + sketch.route
  for from in spots {
    for to in spots {
      length = survey.rappel(from, to) else continue
      for known in straight {
        if length.is_estimate and takes_in((from, to), (known.from, known.to)) {
          expect F64(length.meters.units) >= (sideways(known) * F64(5).sqrt()).floor()
        }
      }
    }
  }
}

test "a traverse that's drawn too short lengthens the rappel back across it" {
  var sketch = ladder([5, 10])
  sketch.extend_route(at(14, 10))
  sketch.measure_climb(at(14, 10), 40)
  expect rappel(sketch, at(14, 10), at(10, 5)) is none

  // This one drops 90 m, which is enough for the swing.
  var taller = ladder([5, 50])
  taller.extend_route(at(14, 50))
  taller.measure_climb(at(14, 50), 40)
  expect rappel(taller, at(14, 50), at(10, 5)) == "~99 m"

  // The ones that stay below it, or to one side, don't cross it.
  expect rappel(sketch, at(14, 9), at(10, 5)) == "~9 m"
  expect rappel(sketch, at(14, 10), at(18, 5)) == "~11 m"
  expect rappel(sketch, at(14, 10), at(14, 0)) == "~20 m"
}

test "a measured traverse doesn't lengthen the route beyond its ends, even on the same row" {
  var sketch = ladder([10])
  for stop in [at(14, 10), at(18, 10), at(22, 10)] {
    sketch.extend_route(stop)
    sketch.toggle_stance(stop)
  }

  sketch.measure_climb(at(18, 10), 12)
  expect climb(sketch, at(10, 10), at(14, 10)) == "~4 m"
  expect climb(sketch, at(18, 10), at(22, 10)) == "~4 m"
  expect climb(sketch, at(10, 10), at(22, 10)) == "~20 m"
}

// Its last few cells are all on its top row.
test "a shallow slant doesn't stretch the row above it" {
  var sketch = ladder([10])
  for stop in [at(22, 11), at(22, 21)] {
    sketch.extend_route(stop)
    sketch.toggle_stance(stop)
  }

  sketch.measure_climb(at(22, 11), 40)
  expect climb(sketch, at(22, 11), at(22, 21)) == "~20 m"
}

test "a traverse doesn't widen a rappel that's to one side of it" {
  var sketch = ladder([5])
  for stop in [at(14, 5), at(14, 20), at(18, 20)] {
    sketch.extend_route(stop)
    sketch.toggle_stance(stop)
  }

  // The rappel is above the first traverse, and to the left of the second.
  sketch.measure_climb(at(14, 5), 20)
  expect rappel(sketch, at(14, 20), at(10, 10)) == "~21 m"
  sketch.measure_climb(at(18, 20), 20)
  expect rappel(sketch, at(14, 20), at(10, 10)) == "~21 m"
}

test "a bent pitch that's drawn too short stretches both its height and its traverse" {
  // It's drawn as 8 m up and 6 m across, and is five times that.
  var sketch = Topo { ..Topo.blank(), route: [at(10, 0), at(10, 4), at(16, 4), at(16, 6)] }
  sketch.toggle_stance(at(16, 4))
  sketch.measure_climb(at(16, 4), 70)
  expect rappel(sketch, at(30, 4), at(30, 0)) == "~40 m"

  // It takes a drop of 60 m to swing back across those 30 m.
  expect rappel(sketch, at(16, each(6, 13)), at(10, 0)) is none
  expect rappel(sketch, at(16, 14), at(10, 0)) == "~68 m"
}

test "a rappel that slants across stretched rows is stretched sideways too" {
  var sketch = ladder([4])
  sketch.measure_climb(at(10, 4), 40)
  expect rappel(sketch, at(30, 4), at(34, 0)) == "~45 m"
}

test "a measurement stretches the climbs across its rows, going up or down" {
  var sketch = ladder([5, 10])
  for stop in [at(12, 10), at(12, 5)] {
    sketch.extend_route(stop)
    sketch.toggle_stance(stop)
  }

  sketch.measure_climb(at(10, 10), 40)
  expect climb(sketch, at(12, 10), at(12, 5)) == "~40 m"

  sketch.toggle_anchor(at(30, 5))
  sketch.measure_rappel(at(30, 5), at(30, 0), 25)
  expect climb(sketch, at(10, 0), at(10, 10)) == "~65 m"
}

test "a disputed rappel is no shorter than the climb between its ends" {
  var sketch = ladder([10, 20])
  sketch.bend_route(at(40, 15))
  sketch.measure_climb(at(10, 20), 60)
  for anchor in [at(5, 12), at(5, 11)] { sketch.toggle_anchor(anchor) }
  sketch.measure_rappel(at(5, 12), at(5, 11), 3)
  expect rappel(sketch, at(10, 20), at(10, 10)) == "~60 m"
}

test "a slanting rappel that's too long isn't offered from just above its anchor" {
  var sketch = ladder([10])
  sketch.toggle_anchor(at(11, 11))
  sketch.measure_rappel(at(11, 11), at(10, 10), 28.1)
  expect rappel(sketch, at(11, 12), at(10, 10)) == "~30 m"
}

test "a climb is no shorter than the rappel that was measured between its ends" {
  var sketch = ladder([10, 11])
  sketch.extend_route(at(20, 11))
  sketch.toggle_anchor(at(20, 11))
  sketch.measure_rappel(at(20, 11), at(10, 10), 40)
  expect climb(sketch, at(10, 10), at(20, 11)) == "~40 m"
}

test "ground that falls away counts even where the route later climbs down beside it" {
  var sketch = ladder([1, 10])
  sketch.extend_route(at(20, 1))
  sketch.measure_climb(at(10, 1), 7)
  sketch.measure_climb(at(10, 10), 10)
  sketch.measure_climb(at(20, 1), 80)
  sketch.toggle_anchor(at(5, 5))
  sketch.measure_rappel(at(5, 5), at(5, 0), 35)
  expect Survey(sketch).rappel(at(10, 10), at(10, 0)) is some(length) and length.meters >= 35
}

test "a ledge can be walked either way if it has two columns for each row" (
  from: Cell,
  to: Cell,
  scale: Distance,
) {
  is_gentle = (to.column - from.column).abs() >= 2 * (to.row - from.row).abs()
  expect Survey(Topo { ..Topo.blank(), scale }).can_walk(from, to) == is_gentle
}

test "a ledge across stretched rows needs a column for each meter that was measured" (rows: Rise) {
  var sketch = ladder([rows])
  if each(true, false) {
    sketch.measure_climb(at(10, rows), 50)
  } else {
    sketch.measure_rappel(at(10, rows), at(10, 0), 50)
  }

  survey = Survey(sketch)
  expect survey.can_walk(at(100, rows), at(150, 0)) and survey.can_walk(at(150, 0), at(100, rows))
  expect not survey.can_walk(at(100, rows), at(149, 0))
  expect survey.can_walk(at(100, rows), at(102, rows + 1))
}

test "a measured traverse doesn't make a steep ledge walkable" {
  var sketch = ladder([10])
  sketch.toggle_stance(at(14, 10))
  sketch.extend_route(at(14, 10))
  sketch.measure_climb(at(14, 10), 40)
  expect not Survey(sketch).can_walk(at(10, 10), at(14, 7))
}

// Along one straight ledge.
fn walk(sketch: Topo, from: Cell, to: Cell) -> Text {
  survey = Survey(sketch)
  survey.walk(from, to, survey.steps_on_foot(cells_between(from, to)).sum()).label()
}

test "with nothing measured, a walk along a line is as long as that line" (from: Cell, to: Cell) {
  (across, up) = ((to.column - from.column).abs(), (to.row - from.row).abs())
  if across < 2 * up { return }
  meters = F64(across).hypot(F64(2 * up))
  expect walk(Topo.blank(), from, to) == "~{((meters * 1000).round() / 1000).ceil()} m"
}

test "a walk is stretched by the rows that it rises or falls through, as a rappel is" {
  var sketch = ladder([10, 13])
  expect walk(sketch, at(20, 10), at(36, 13)) == "~18 m"
  sketch.measure_climb(at(10, 13), 12)
  expect walk(sketch, at(20, 10), at(36, 13)) == "~35 m"
  expect walk(sketch, at(36, 13), at(20, 10)) == "~35 m"

  // These are level, or wholly above or below those rows.
  row = each(10, 11, 13)
  expect walk(sketch, at(20, row), at(36, row)) == "~16 m"
  expect walk(sketch, at(20, 13), at(36, 16)) == "~18 m"
  expect walk(sketch, at(20, 10), at(36, 7)) == "~18 m"
}

test "a walk is widened by as much of a measured traverse as it takes in" {
  var sketch = ladder([10])
  sketch.extend_route(at(14, 10))
  sketch.measure_climb(at(14, 10), 12)
  expect walk(sketch, at(14, 10), at(4, 10)) == "~18 m"
  expect walk(sketch, at(12, 10), at(20, 10)) == "~12 m"
  expect walk(sketch, at(10, 10), at(18, 13)) == "~18 m"
  expect walk(sketch, at(14, 10), at(24, 10)) == "~10 m"
  expect walk(sketch, at(14, 11), at(4, 11)) == "~10 m"
}

type WholeMeters = Int where 3 <= it <= 200
type Pieces = Int where 1 <= it <= 40

// A straight line of equal pieces is measured as a whole, and is drawn too short.
test "an estimate that comes to a whole meter is that meter, however many rows share it" (
  meters: WholeMeters,
  rows: Rise,
  lean: u8,
  pieces: Pieces,
  chosen: (u8, u8),
) {
  columns = lean % (rows + 1)
  line = List.filled_by(pieces + 1, i => at(10 + i * columns, 5 + i * rows))
  var sketch = Topo { ..Topo.blank(), scale: 0.1, route: [at(10, 0), line[0], line[pieces]] }
  sketch.stances.add(line[0])
  if each(true, false) {
    sketch.measure_climb(line[pieces], Meters(pieces * meters))
  } else {
    sketch.anchors.extend([line[0], line[pieces]])
    sketch.measure_rappel(line[pieces], line[0], Meters(pieces * meters))
  }

  low = chosen.0 % pieces
  high = low + 1 + chosen.1 % (pieces - low)
  (survey, exact) = (Survey(sketch), Meters((high - low) * meters))
  expect survey.climb(line[low], line[high])?.meters == exact
  expect survey.rappel(line[high].moved(100, 0), line[low].moved(100, 0))?.meters == exact
}

// The ramp is a triangle of 3, 4 and 5.
test "nor is a height or a walk rounded up from a whole meter" (third: WholeMeters, rows: Rise) {
  var sketch = Topo { ..ladder([3 * rows]), scale: 0.1 }
  sketch.measure_climb(at(10, 3 * rows), Meters(3 * third))
  expect Survey(sketch).height_of(at(10, 3 * rows)).meters == Meters(3 * third)
  expect walk(sketch, at(20, 3 * rows), at(20 + 8 * rows, 0)) == "~{5 * third} m"
}

test "nor is a part of a slant that comes to a whole meter as it's drawn" {
  sketch = Topo { ..Topo.blank(), scale: 3, route: [at(10, 0), at(16, 4)] }
  (path, first) = (sketch.path(), each(0..=4))
  expect climb(sketch, path[first], path[first + 2]) == "~5 m"
}

test "no rappel or pitch is shorter than a measured rappel, less the measured rest" (seed: Int) {
  sketch = each(random_ladder(seed), random_face(seed))
  (survey, ways, positions) = (Survey(sketch), ways_down(sketch), sketch.positions())
  spots = Set.of(ways.flat_map(way => [way.from, way.to]) + sketch.route)
  for from in spots {
    for to in spots {
      least = remainder(from, to, sketch.rappels, ways)
      if survey.climb(to, from) is some(pitch)
          and pitch.is_estimate
          and leads_down(from, to, positions) {
        expect pitch.meters >= least
      }

      landing = if to.is_ground() { from.ground_below() } else { to }
      if sketch.rappels.any(known => (known.from, known.to) == (from, landing)) { continue }
      if survey.rappel(from, landing) is some(length) { expect length.meters >= least }
    }
  }
}

// A team that takes these at their word mustn't run out of rope before it's down.
test "the rappels or pitches along a measured rappel add up to all of it" (seed: Int, stops: u8) {
  sketch = random_ladder(seed)
  survey = Survey(sketch)
  for whole in sketch.rappels {
    var from = whole.from, down = Meters(0), up = Meters(0)
    for i, to in reverse sketch.route {
      is_passed = (stops >> i) % 2 == 0 and to != whole.to
      if is_passed or not (whole.to.row <= to.row < from.row) { continue }
      down += survey.rappel(from, to)?.meters else panic("it's straight down")
      up += survey.climb(to, from)?.meters else panic("it's on the route")
      from = to
    }

    expect down >= whole.meters and up >= whole.meters
  }
}

type PitchLength = Distance where it <= 60
data Pitch { rise: Rise, meters: PitchLength }

// A straight line of measured pitches that starts a row above the ground. With a lean of 1 or 2,
// it goes a column sideways for each two rows, or for each row.
fn measured_line(pitches: [Pitch], lean: Int) -> Topo {
  var sketch = ladder([1]), top = at(10, 1)
  for pitch in pitches {
    top = top.moved(lean * pitch.rise, 2 * pitch.rise)
    sketch.extend_route(top)
    sketch.stances.add(top)
    sketch.anchors.add(top)
    sketch.measure_climb(top, pitch.meters)
  }

  sketch
}

test "measuring rappels as the sums of their pitches changes no rappel along them" (
  pitches: [Pitch; 4],
  spans: [(u8, u8); 3],
) {
  var sketch = measured_line(pitches, each(0, 1, 2))
  (before, stops) = (Survey(sketch), copy sketch.route[1..])
  for (first, count) in spans {
    low = first % 3
    high = low + 2 + count % (3 - low)
    sum = pitches[low..high].sum(pitch => Meters(pitch.meters))
    sketch.measure_rappel(stops[high], stops[low], sum)
  }

  after = Survey(sketch)
  for i, pitch in pitches {
    expect after.rappel(stops[i + 1], stops[i]) == Length.measured(pitch.meters).borrowed()

    // Nor does it change one from an anchor that's two rows up the pitch.
    across = (stops[i + 1].column - stops[i].column) / pitch.rise
    between = stops[i].moved(across, 2)
    expect after.rappel(between, stops[i]) == before.rappel(between, stops[i])
  }
}

test "a rappel down a measured pitch gains what the pitches fall short by, and no more" (
  pitches: [Pitch; 3],
  whole: Distance,
) {
  var sketch = measured_line(pitches, each(0, 1))
  stops = copy sketch.route[1..]
  sum = pitches.sum(pitch => Meters(pitch.meters))
  meters = each(whole, Distance(sum + 0.1))
  sketch.measure_rappel(stops[3], stops[0], meters)
  survey = Survey(sketch)
  for i, pitch in pitches {
    expect survey.climb(stops[i], stops[i + 1]) == Length.measured(pitch.meters)
    expect survey.rappel(stops[i + 1], stops[i])
      == if meters > sum {
        Length.estimated(to_millimeters(pitch.meters + meters - sum))
      } else {
        Length.measured(pitch.meters).borrowed()
      }
  }
}

test "the one stretch that's left has the difference, and after a climb at least its drawn share" (
  pitches: [Pitch; 3],
  is_climb: [Bool; 3],
  whole: PitchLength,
) {
  (open, meters) = (each(0..3), Meters(2 * whole))
  var rows: List<Coordinate> = [0], rest = Meters(0), has_climb = false
  for i, pitch in pitches { rows.push(rows[i] + pitch.rise) }
  var sketch = ladder(rows[1..])
  stops = copy sketch.route
  sketch.measure_rappel(stops[3], stops[0], meters)
  for i, pitch in pitches {
    if i == open { continue }
    (rest, has_climb) = (rest + pitch.meters, has_climb or is_climb[i])
    if is_climb[i] {
      sketch.measure_climb(stops[i + 1], pitch.meters)
    } else {
      sketch.measure_rappel(stops[i + 1], stops[i], pitch.meters)
    }
  }

  rise = pitches[open].rise
  share = if has_climb { (to_millimeters(meters) * rise).ceil_div(rows[3]) } else { 0 }
  expected = Length.estimated(max(to_millimeters(meters - rest), max(2000 * rise, share)))
  survey = Survey(sketch)
  expect survey.rappel(stops[open + 1], stops[open]) == expected
  expect survey.climb(stops[open], stops[open + 1]) == expected
}

test "rappels that only partly overlap are each shared as they're drawn" {
  var sketch = ladder([10, 20, 30, 40])
  sketch.measure_rappel(at(10, 30), at(10, 10), 50)
  sketch.measure_rappel(at(10, 20), at(10, 0), 70)
  for (row, label) in [(10, "~35 m"), (20, "~35 m"), (30, "~25 m"), (40, "~20 m")] {
    expect rappel(sketch, at(10, row), at(10, row - 10)) == label
  }

  // So is one that takes in both.
  sketch.measure_rappel(at(10, 40), at(10, 0), 160)
  for row in [10, 20, 30, 40] {
    expect rappel(sketch, at(10, row), at(10, row - 10)) == "~40 m"
  }
}

test "a rappel that's measured away from the route doesn't take in its pitches" {
  var sketch = ladder([10, 20])
  sketch.measure_climb(at(10, 10), 8)
  sketch.toggle_anchor(at(50, 20))
  sketch.measure_rappel(at(50, 20), at(50, 0), 58)
  for row in [10, 20] {
    expect rappel(sketch, at(10, row), at(10, row - 10)) == "~29 m"
  }
}

test "on any face, the rows and the columns of a measured rappel add up to its length" (seed: Int) {
  sketch = each(random_face(seed), random_ladder(seed))
  splits = split_rappels(sketch)
  expect splits.size == sketch.rappels.size
  for known in sketch.rappels {
    own = splits.filter(split => (split.from, split.to) == (known.from, known.to))
    expect Extent(0, [], own).between(known.from, known.to) == to_millimeters(known.meters)
  }
}

test "pitches that wander keep their lengths under a rappel that's no longer than they are" (
  pitches: [Pitch; 2],
  whole: PitchLength,
) {
  rows: List<Coordinate> = [0, 2 * pitches[0].rise, 2 * (pitches[0].rise + pitches[1].rise)]
  var sketch = ladder(rows[1..])
  sketch.route.insert(1, at(11, 1))
  for i, pitch in pitches { sketch.measure_climb(at(10, rows[i + 1]), pitch.meters) }
  sum = pitches.sum(pitch => Meters(pitch.meters))
  sketch.measure_rappel(at(10, rows[2]), at(10, 0), each(sum, min(Meters(whole), sum)))
  for i, pitch in pitches {
    expect rappel(sketch, at(10, rows[i + 1]), at(10, rows[i])) == lengths.with_unit(pitch.meters)
  }
}

test "so do pitches along a slant whose stance is a part of a column off its line" {
  var sketch = ladder([1])
  sketch.extend_route(at(13, 21))
  sketch.stances.extend([at(10, 1), at(12, 12)])
  sketch.anchors.extend([at(12, 12), at(13, 21)])
  sketch.measure_climb(at(12, 12), 20)
  sketch.measure_climb(at(13, 21), 27)
  sketch.measure_rappel(at(13, 21), at(10, 1), 47)
  expect rappel(sketch, at(13, 21), at(12, 12)) == "27 m"
  expect rappel(sketch, at(12, 12), at(10, 1)) == "20 m"
}

test "a rappel from above a measured one has what its pitches fall short by" {
  var sketch = ladder([10, 20, 30])
  for row in [10, 20, 30] { sketch.measure_climb(at(10, row), 20) }
  sketch.measure_rappel(at(10, 20), at(10, 0), 55)
  expect rappel(sketch, at(10, 30), at(10, 0)) == "~75 m"
  expect rappel(sketch, at(10, 30), at(10, 20)) == "20 m"
}

test "pitches with an unmeasured traverse between them share what they fall short by" {
  var sketch = ladder([10])
  for stop in [at(14, 10), at(14, 20)] {
    sketch.extend_route(stop)
    sketch.stances.add(stop)
    sketch.anchors.add(stop)
  }

  for top in [at(10, 10), at(14, 20)] { sketch.measure_climb(top, 20) }
  sketch.measure_rappel(at(14, 20), at(14, 0), 54)
  expect rappel(sketch, at(14, 20), at(14, 10)) == "~27 m"
  expect rappel(sketch, at(10, 10), at(10, 0)) == "~27 m"
}

test "where the ground falls away, the rest is the rappel that was measured, and not the climb" {
  var sketch = ladder([10, 20])
  sketch.measure_climb(at(10, 10), 22)
  sketch.measure_climb(at(10, 20), 27)
  sketch.measure_rappel(at(10, 10), at(10, 0), 28)
  sketch.measure_rappel(at(10, 20), at(10, 0), 55)
  expect rappel(sketch, at(10, 20), at(10, 10)) == "27 m"
}

test "a pitch that's beyond the ends of a measured rappel gets none of it" {
  var sketch = ladder([10, 20, 30])
  sketch.measure_rappel(at(10, 20), at(10, 10), 90)
  sketch.measure_rappel(at(10, 20), at(10, 0), 30)
  sketch.measure_rappel(at(10, 30), at(10, 10), 30)
  expect climb(sketch, at(10, 0), at(10, 10)) == "~20 m"
  expect climb(sketch, at(10, 20), at(10, 30)) == "~20 m"
}

test "a rappel that's shorter than its pitch leaves more for the rest, though the pitches add up" {
  var sketch = ladder([10, 20])
  for row in [10, 20] { sketch.measure_climb(at(10, row), 20) }
  sketch.measure_rappel(at(10, 20), at(10, 10), 15)
  sketch.measure_rappel(at(10, 20), at(10, 0), 40)
  expect rappel(sketch, at(10, 10), at(10, 0)) == "~25 m"
}
