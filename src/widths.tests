import ./app { App }
import ./labels { climb, measured_climb, rappel }
import ./lengths { Distance, Length, Meters, to_millimeters }
import ./models { leads_down, remainder, straight_climbs, takes_in, ways_down }
import ./samples { Rise, at, ladder, random_face }
import ./screens {
  both_ascents, both_descents, both_plans, no_way_down, no_way_down_climb, press, right, up,
}
import ./survey { Survey }
import ./topo { Topo }

type Drop = Int where 1 <= it <= 30
type Width = Int where 1 <= it <= 40

data Stair { rise: Rise, width: Width, drawn: Width }

// The route goes up and to the right by turns. A row is 2 m, and a column is 1 m.
fn staircase(stairs: [Stair], is_drawn_true: Bool) -> Topo {
  var sketch = Topo { ..Topo.blank(), route: [at(10, 0)] }, top = at(10, 0)
  for stair in stairs {
    columns = if is_drawn_true { stair.width } else { min(stair.drawn, stair.width) }
    for (across, rise) in [(0, Int(stair.rise)), (Int(columns), 0)] {
      top = top.moved(across, rise)
      sketch.extend_route(top)
      sketch.toggle_stance(top)
    }

    sketch.measure_climb(top, Meters(stair.width))
  }

  sketch
}

fn at_least(length: Length?, least: Meters) -> Length? {
  known = try length
  if least > known.meters { Length.estimated(to_millimeters(least)) } else { known }
}

// The part of a straight measurement that goes sideways, in tenths of a meter.
fn sideways(known: topo.Measurement) -> F64 {
  across = F64(known.to.column - known.from.column).abs() / 2
  F64(known.meters.units) * across / across.hypot(F64(known.to.row - known.from.row))
}

test "a traverse that's drawn too short lengthens the rappel back across it" {
  var sketch = ladder([5, 10])
  sketch.extend_route(at(14, 10))
  sketch.measure_climb(at(14, 10), 40)
  expect rappel(sketch, at(14, 10), at(10, 5)) is none

  // This one drops 90 m, which is enough for the swing.
  var taller = ladder([5, 50])
  taller.extend_route(at(14, 50))
  taller.measure_climb(at(14, 50), 40)
  expect rappel(taller, at(14, 50), at(10, 5)) == "~99 m"

  // The ones that stay below it, or to one side, don't cross it.
  expect rappel(sketch, at(14, 9), at(10, 5)) == "~9 m"
  expect rappel(sketch, at(14, 10), at(18, 5)) == "~11 m"
  expect rappel(sketch, at(14, 10), at(14, 0)) == "~20 m"
}

test "a traverse doesn't widen a rappel that's to one side of it" {
  var sketch = ladder([5])
  for stop in [at(14, 5), at(14, 20), at(18, 20)] {
    sketch.extend_route(stop)
    sketch.toggle_stance(stop)
  }

  // The rappel is above the first traverse, and to the left of the second.
  sketch.measure_climb(at(14, 5), 20)
  expect rappel(sketch, at(14, 20), at(10, 10)) == "~21 m"
  sketch.measure_climb(at(18, 20), 20)
  expect rappel(sketch, at(14, 20), at(10, 10)) == "~21 m"
}

test "a measured traverse doesn't lengthen the route beyond its ends, even on the same row" {
  var sketch = ladder([10])
  for stop in [at(14, 10), at(18, 10), at(22, 10)] {
    sketch.extend_route(stop)
    sketch.toggle_stance(stop)
  }

  sketch.measure_climb(at(18, 10), 12)
  expect climb(sketch, at(10, 10), at(14, 10)) == "~4 m"
  expect climb(sketch, at(18, 10), at(22, 10)) == "~4 m"
  expect climb(sketch, at(10, 10), at(22, 10)) == "~20 m"
}

test "a bent pitch that's drawn too short stretches both its height and its traverse" {
  // It's drawn as 8 m up and 6 m across, and is five times that.
  var sketch = Topo { ..Topo.blank(), route: [at(10, 0), at(10, 4), at(16, 4), at(16, 6)] }
  sketch.toggle_stance(at(16, 4))
  sketch.measure_climb(at(16, 4), 70)
  expect rappel(sketch, at(30, 4), at(30, 0)) == "~40 m"

  // It takes a drop of 60 m to swing back across those 30 m.
  expect rappel(sketch, at(16, each(6, 13)), at(10, 0)) is none
  expect rappel(sketch, at(16, 14), at(10, 0)) == "~68 m"
}

// The route goes up, across and up again. At this scale, a column that's drawn true is 1 m.
test "a traverse leaves the same rappels possible, however narrow it's drawn" (
  drop: Drop,
  rise: Drop,
  width: Width,
  drawn: Width,
  is_all_measured: Bool,
) {
  (level, side) = (5 + min(rise - 1, drop), 10 + min(drawn, width))
  top = at(side, 5 + drop)
  var sketch = Topo.blank()
  for stop in [at(10, 5), at(10, level), at(side, level), top] {
    if sketch.top() == stop { continue }
    sketch.extend_route(stop)
    sketch.stances.add(stop)
    (from, _) = sketch.section_at(stop)
    if is_all_measured {
      sketch.measure_climb(stop, Meters(max(2 * (stop.row - from.row), 1)))
    }
  }

  sketch.measure_climb(at(side, level), Meters(width))
  expect (rappel(sketch, top, at(10, 5)) is not none) == (width <= drop)
}

test "measured traverses give the lengths of a true sketch, however narrow they're drawn" (
  stairs: [Stair; 4],
) {
  (narrow, wide) = (staircase(stairs, false), staircase(stairs, true))
  (survey, truth) = (Survey(narrow), Survey(wide))
  for j, high in narrow.route {
    expect survey.height_of(high) == Length.estimated(2000 * high.row)
    for i, low in narrow.route[..j] {
      expect survey.climb(low, high) == truth.climb(wide.route[i], wide.route[j])
      expect survey.rappel(high, low) == truth.rappel(wide.route[j], wide.route[i])
    }
  }
}

// The exception is where the traverse helps to make up the rest of a measured rappel.
test "on any face, measuring a level traverse changes nothing that doesn't cross it" (
  seed: Int,
  meters: Distance,
) {
  var sketch = random_face(seed)
  (route, path) = (sketch.route, sketch.path())
  legs = List.filled_by(route.size - 1, i => (route[i], route[i + 1]))
  level = legs.first_where(((from, to)) => from.row == to.row) else return
  sketch.stances.extend([level.0, level.1])
  (start, end) = sketch.section_at(level.1)
  sketch.measure_climb(end, none)
  before = Survey(sketch)
  sketch.measure_climb(end, meters)
  after = Survey(sketch)

  (positions, ways) = (sketch.positions(), ways_down(sketch))
  for rest in [path[..=positions[start]], path[positions[end]..]] {
    for cell in rest[1..] {
      var least = Meters(0)
      for (from, to) in [(cell, rest[0]), (rest[0], cell)] {
        if leads_down(from, to, positions) {
          least = max(least, remainder(from, to, sketch.rappels, ways))
        }
      }

      earlier = before.climb(rest[0], cell)
      expect after.climb(rest[0], cell)
        == if earlier?.is_estimate == true { at_least(earlier, least) } else { earlier }
    }
  }

  (first, last) = (min(start.column, end.column), max(start.column, end.column))
  spots = sketch.anchors.keys() + path
  for from in spots {
    for to in spots + [from.ground_below()] {
      is_aside = max(from.column, to.column) <= first or min(from.column, to.column) >= last
      is_missed = is_aside or not (to.row <= end.row <= from.row)

      // A rappel may take the length of a climb that the traverse is part of.
      if is_missed
          and measured_climb(from, to, sketch, after) == measured_climb(from, to, sketch, before) {
        is_measured = sketch.rappels.any(known => (known.from, known.to) == (from, to))
        least = if is_measured { Meters(0) } else { remainder(from, to, sketch.rappels, ways) }
        expect after.rappel(from, to) == at_least(before.rappel(from, to), least)
      }
    }
  }
}

// A rappel that goes sideways by half its drop is the square root of 5 times as long as its swing.
test "on any face, no estimated rappel is too short for the swing that was measured" (seed: Int) {
  sketch = random_face(seed)
  survey = Survey(sketch)
  straight = sketch.rappels + straight_climbs(sketch)
  spots = sketch.anchors.keys() + sketch.route
  for from in spots {
    for to in spots {
      length = survey.rappel(from, to) else continue
      for known in straight {
        if length.is_estimate and takes_in((from, to), (known.from, known.to)) {
          expect F64(length.meters.units) >= (sideways(known) * F64(5).sqrt()).floor()
        }
      }
    }
  }
}

// The tests from here on type into the editor, and read its screen.

test "measuring a level traverse doesn't lengthen the pitch above it" {
  var app = App(Topo.blank())
  screen = press(edit app, "KKrsa{right.repeat(4)}rsaKK{up.repeat(3)}rsa[m12\r]")
  expect screen.contains("~46 m up. The climb from A2 to A3 is ~26 m.")
  (full, shortened) = both_plans(edit app)
  expect full.ends_with("R1 A3 to A2 ~26 m\nR2 A2 to ground ~20 m\nin all ~46 m")
  expect shortened.ends_with(no_way_down("A3 to A2, ~26 m", "~56", "~28"))
}

test "the level part of a measured climb doesn't lengthen the pitch above it" {
  var app = App(Topo.blank())
  screen = press(edit app, "KKrLLrsaKK{up.repeat(3)}rsa[m45\r]")
  expect screen.contains("~56 m up. The climb from A1 to A2 is ~26 m.")
  (full, shortened) = both_plans(edit app)
  for plan in [full, shortened] {
    expect plan.ends_with(no_way_down_climb("A1 to ground, ~45 m", "~94", "~47"))
  }
}

test "a level traverse still limits the swing back across it" {
  var app = App(Topo.blank())
  _ = press(edit app, "KKrsaKrs{right.repeat(4)}rsam20\r")
  expect app.study.survey.rappel(at(24, 15), at(20, 10)) is none
  (full, shortened) = both_plans(edit app)
  for plan in [full, shortened] {
    expect plan.ends_with(no_way_down("A3 to ground, ~30 m", "~64", "~32"))
  }
}

test "measuring a traverse five rows below a rappel leaves the descent as it was" {
  var app = App(Topo.blank())
  _ = press(edit app, "KrsaKaJ{right.repeat(4)}rsK{up}{up}rsLL{up}{up}rsm20\rHHK{up}rsa")
  descent = "R1 A6 to A3 ~24 m\nR2 A3 to ground ~20 m\nin all ~44 m"
  expect both_descents(edit app)[0] == descent
  _ = press(edit app, "JJJm15\r")
  expect both_descents(edit app)[0] == descent
  expect both_ascents(edit app)[0] == "P1 ground to S4 ~39 m\nP2 S4 to A6 ~36 m\nin all ~75 m"
}
