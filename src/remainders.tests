import ./labels { climb, rappel }
import ./lengths { Distance, Length, Meters }
import ./models { leads_down, remainder, ways_down }
import ./samples { Pitch, at, ladder, measured_line, random_face, random_ladder }
import ./survey { Survey }

test "where the ground falls away, the rest is the rappel that was measured, and not the climb" {
  var sketch = ladder([10, 20])
  sketch.measure_climb(at(10, 10), 22)
  sketch.measure_climb(at(10, 20), 27)
  sketch.measure_rappel(at(10, 10), at(10, 0), 28)
  sketch.measure_rappel(at(10, 20), at(10, 0), 55)
  expect rappel(sketch, at(10, 20), at(10, 10)) == "27 m"
}

test "a rappel that's shorter than its pitch leaves more for the rest, though the pitches add up" {
  var sketch = ladder([10, 20])
  for row in [10, 20] { sketch.measure_climb(at(10, row), 20) }
  sketch.measure_rappel(at(10, 20), at(10, 10), 15)
  sketch.measure_rappel(at(10, 20), at(10, 0), 40)
  expect rappel(sketch, at(10, 10), at(10, 0)) == "~25 m"
}

test "a pitch that's beyond the ends of a measured rappel gets none of it" {
  var sketch = ladder([10, 20, 30])
  sketch.measure_rappel(at(10, 20), at(10, 10), 90)
  sketch.measure_rappel(at(10, 20), at(10, 0), 30)
  sketch.measure_rappel(at(10, 30), at(10, 10), 30)
  expect climb(sketch, at(10, 0), at(10, 10)) == "~20 m"
  expect climb(sketch, at(10, 20), at(10, 30)) == "~20 m"
}

test "a rappel down a measured pitch gains what the pitches fall short by, and no more" (
  pitches: [Pitch; 3],
  whole: Distance,
) {
  var sketch = measured_line(pitches, each(0, 1))
  stops = copy sketch.route[1..]
  sum = pitches.sum(pitch => Meters(pitch.meters))
  meters = each(whole, Distance(sum + 0.1))
  sketch.measure_rappel(stops[3], stops[0], meters)
  survey = Survey(sketch)
  for i, pitch in pitches {
    expect survey.climb(stops[i], stops[i + 1]) == Length.measured(pitch.meters)
    expect survey.rappel(stops[i + 1], stops[i])
      == if meters > sum {
        Length.estimated(to_millimeters(pitch.meters + meters - sum))
      } else {
        Length.measured(pitch.meters).borrowed()
      }
  }
}

test "no rappel or pitch is shorter than a measured rappel, less the measured rest" (seed: Int) {
  sketch = each(random_ladder(seed), random_face(seed))
  (survey, ways, positions) = (Survey(sketch), ways_down(sketch), sketch.positions())
  spots = Set.of(ways.flat_map(way => [way.from, way.to]) + sketch.route)
  for from in spots {
    for to in spots {
      least = remainder(from, to, sketch.rappels, ways)
      if survey.climb(to, from) is some(pitch)
          and pitch.is_estimate
          and leads_down(from, to, positions) {
        expect pitch.meters >= least
      }

      landing = if to.is_ground() { from.ground_below() } else { to }
      if sketch.rappels.any(known => (known.from, known.to) == (from, landing)) { continue }
      if survey.rappel(from, landing) is some(length) { expect length.meters >= least }
    }
  }
}
