import ./app { App }
import ./labels { climb, rappel }
import ./lengths { Distance, Length, Meters }
import ./models { leads_down, remainder, ways_down }
import ./samples { Pitch, at, ladder, measured_line, random_face, random_ladder }
import ./screens { both, both_ascents, both_descents, no_way_down, press, takes }
import ./survey { Survey }

test "where the ground falls away, the rest is the rappel that was measured, and not the climb" {
  var sketch = ladder([10, 20])
  sketch.measure_climb(at(10, 10), 22)
  sketch.measure_climb(at(10, 20), 27)
  sketch.measure_rappel(at(10, 10), at(10, 0), 28)
  sketch.measure_rappel(at(10, 20), at(10, 0), 55)
  expect rappel(sketch, at(10, 20), at(10, 10)) == "27 m"
}

test "a rappel that's shorter than its pitch leaves more for the rest, though the pitches add up" {
  var sketch = ladder([10, 20])
  for row in [10, 20] { sketch.measure_climb(at(10, row), 20) }
  sketch.measure_rappel(at(10, 20), at(10, 10), 15)
  sketch.measure_rappel(at(10, 20), at(10, 0), 40)
  expect rappel(sketch, at(10, 10), at(10, 0)) == "~25 m"
}

test "a pitch that's beyond the ends of a measured rappel gets none of it" {
  var sketch = ladder([10, 20, 30])
  sketch.measure_rappel(at(10, 20), at(10, 10), 90)
  sketch.measure_rappel(at(10, 20), at(10, 0), 30)
  sketch.measure_rappel(at(10, 30), at(10, 10), 30)
  expect climb(sketch, at(10, 0), at(10, 10)) == "~20 m"
  expect climb(sketch, at(10, 20), at(10, 30)) == "~20 m"
}

test "a rappel down a measured pitch gains what the pitches fall short by, and no more" (
  pitches: [Pitch; 3],
  whole: Distance,
) {
  var sketch = measured_line(pitches, each(0, 1))
  stops = copy sketch.route[1..]
  sum = pitches.sum(pitch => Meters(pitch.meters))
  meters = each(whole, Distance(sum + 0.1))
  sketch.measure_rappel(stops[3], stops[0], meters)
  survey = Survey(sketch)
  for i, pitch in pitches {
    expect survey.climb(stops[i], stops[i + 1]) == Length.measured(pitch.meters)
    expect survey.rappel(stops[i + 1], stops[i])
      == if meters > sum {
        Length.estimated(to_millimeters(pitch.meters + meters - sum))
      } else {
        Length.measured(pitch.meters).borrowed()
      }
  }
}

test "no rappel or pitch is shorter than a measured rappel, less the measured rest" (seed: Int) {
  sketch = each(random_ladder(seed), random_face(seed))
  (survey, ways, positions) = (Survey(sketch), ways_down(sketch), sketch.positions())
  spots = Set.of(ways.flat_map(way => [way.from, way.to]) + sketch.route)
  for from in spots {
    for to in spots {
      least = remainder(from, to, sketch.rappels, ways)
      if survey.climb(to, from) is some(pitch)
          and pitch.is_estimate
          and leads_down(from, to, positions) {
        expect pitch.meters >= least
      }

      landing = if to.is_ground() { from.ground_below() } else { to }
      if sketch.rappels.any(known => (known.from, known.to) == (from, landing)) { continue }
      if survey.rappel(from, landing) is some(length) { expect length.meters >= least }
    }
  }
}

// The tests from here on type into the editor, and read its screen.

test "the rest of a measured rappel is as long as the difference" {
  var app = App(Topo.blank())
  _ = press(edit app, "KKrsaKKrsadJJJJ\r55\rKKKKd[\r20\r")
  expect both_ascents(edit app)[0] == "P1 ground to A2 ~55 m"
  expect both_descents(edit app) == both(no_way_down("A1 to ground, ~35 m", "~74", "~37"))
  _ = press(edit app, "]dJJJJ\r48\r")
  expect both_descents(edit app)[0] == "R1 A2 to A1 20 m\nR2 A1 to ground ~28 m\nin all ~48 m"
}

test "a pitch is as long as a measured rappel, less the pitch below it" {
  var app = App(Topo.blank())
  _ = press(edit app, "KKrsam8\rKKrsadJJJJ\r58\r")
  expect both_ascents(edit app) == [
    "P1 ground to A2 ~58 m",
    "None. This pitch is too long:\nA1 to A2, ~50 m\nIt takes a lead rope of ~52 m.",
  ]
  expect both_descents(edit app) == both(no_way_down("A2 to A1, ~50 m", "~104", "~52"))
}

test "a borrowed length is as long as a measured rappel, less the other pitch" {
  var app = App(Topo.blank())
  _ = press(edit app, "KKrsam20\rKKrsam20\rdJJJJ\r55\r")
  expect both_ascents(edit app)[0] == "P1 ground to A2 40 m"
  for row in [10, 20] {
    expect app.study.survey.rappel(at(20, row), at(20, row - 10))?.label() == "~35 m"
  }

  expect both_descents(edit app)[0].ends_with(", ~35 m\n{takes("~74", "~37")}")
}

test "pitches that fall a meter short of a measured rappel each gain that meter" {
  var app = App(Topo.blank())
  _ = press(edit app, "KKKrsam20\rKKKrsam20\rdJJJJJJ\r41\r")
  expect both_descents(edit app) == both("R1 A2 to A1 ~21 m\nR2 A1 to ground ~21 m\nin all ~42 m")
}

test "a measured rappel keeps its length where a part of it was measured as longer" {
  var app = App(Topo.blank())
  _ = press(edit app, "KKrsaKKrsadJJJJ\r25\rKKKKd[\r27\r")
  expect both_descents(edit app)
    == ["R1 A2 to ground 25 m", no_way_down("A2 to ground, 25 m", "54", "27")]
}
