import ./grid { Coordinate, max_coordinate }
import ./labels { climb, rappel, walk }
import ./lengths { Distance }
import ./models { takes_in }
import ./samples { Rise, at, ladder, random_face }

data Tier { rise: Rise, climbed: Distance?, rappelled: Distance? }

type WholeMeters = Int where 3 <= it <= 200
type Pieces = Int where 1 <= it <= 40

fn Survey.row_height(self, row: Coordinate) -> Int { whole_millimeters(@heights.of_row(row)) }

test "with nothing measured, lengths come from the sketch" {
  var sketch = ladder([10])
  sketch.extend_route(at(16, 14))
  expect climb(sketch, at(10, 0), at(16, 14)) == "~30 m"
  expect climb(sketch, at(10, 0), at(3, 3)) is none
  expect rappel(sketch, at(16, 14), at(16, 0)) == "~28 m"
  expect rappel(Topo { ..sketch, scale: 3 }, at(10, 10), at(10, 0)) == "~30 m"
}

test "a climb counts as measured only if all of it was" {
  var sketch = ladder([10, 20, 30, 40])
  sketch.measure_climb(at(10, 20), 12.5)
  sketch.measure_climb(at(10, 10), 30)
  sketch.measure_climb(at(10, 40), 10)
  expect climb(sketch, at(10, 0), at(10, 20)) == "42.5 m"
  expect climb(sketch, at(10, 0), at(10, 5)) == "~15 m"
  expect climb(sketch, at(10, 10), at(10, 40)) == "~43 m"
}

test "a climb is no shorter than the rappel that was measured between its ends" {
  var sketch = ladder([10, 11])
  sketch.extend_route(at(20, 11))
  sketch.toggle_anchor(at(20, 11))
  sketch.measure_rappel(at(20, 11), at(10, 10), 40)
  expect climb(sketch, at(10, 10), at(20, 11)) == "~40 m"
}

// The sections stand one above another. A rappel that passes several is at least as long as those
// that were measured, however they're drawn.
test "the sketch never hides a measurement" (drawn: List<Tier>, scale: Distance) {
  sections = drawn.first_items(8)
  var rows: List<Coordinate> = [0]
  for i, section in sections { rows.push(rows[i] + section.rise) }
  var sketch = Topo { ..ladder(rows[1..]), scale }
  for i, section in sections {
    sketch.measure_climb(at(10, rows[i + 1]), section.climbed)
    sketch.measure_rappel(at(10, rows[i + 1]), at(10, rows[i]), section.rappelled)
  }

  survey = Survey(sketch)
  for high in 1..rows.size {
    for low in 0..high {
      passed = sections[low..high]
      down = survey.rappel(at(10, rows[high]), at(10, rows[low])) else panic("it's straight down")
      expect down.meters
        >= passed.sum(section => Meters(section.rappelled else section.climbed else 0))
      if passed.any(section => section.climbed is none and section.rappelled is none) {
        expect down.is_estimate
      }

      up = survey.climb(at(10, rows[low]), at(10, rows[high])) else panic("it's on the route")
      measured = passed.sum(section => Meters(section.climbed else 0))
      expect up.is_estimate == passed.any(section => section.climbed is none)
      expect if up.is_estimate { up.meters > measured } else { up.meters == measured }
    }
  }
}

test "on any face, no climb hides a measurement that it takes in" (seed: Int) {
  sketch = random_face(seed)
  survey = Survey(sketch)
  positions = sketch.positions()
  stops = sketch.path().filter(cell => sketch.is_stop(cell) or sketch.route.has(cell))
  for j, to in stops {
    for from in stops[..j] {
      length = survey.climb(from, to) else panic("both are on the route")
      passed = sketch.climbs.filter(
        known => positions[from] <= positions[known.from] and positions[known.to] <= positions[to]
      )
      steps = passed.sum(known => positions[known.to] - positions[known.from])
      expect length.is_estimate == (steps < positions[to] - positions[from])

      measured = passed.sum(known => Meters(known.meters))
      expect if length.is_estimate { length.meters >= measured } else { length.meters == measured }
      for known in sketch.rappels {
        if length.is_estimate and takes_in((from, to), (known.from, known.to)) {
          expect length.meters >= known.meters
        }
      }
    }
  }
}

// The exception is the rest of a measured rappel that takes it in.
test "on any face, a measured climb stretches only the rows that it rises or falls through" (
  seed: Int,
) {
  sketch = random_face(seed)
  (survey, path, positions) = (Survey(sketch), sketch.path(), sketch.positions())
  for known in sketch.climbs {
    passed = path[positions[known.from]..=positions[known.to]]
    without = Survey(Topo { ..sketch, climbs: sketch.climbs.filter(other => other != known) })
    around = sketch.rappels.filter(
      whole => [known.from, known.to].all(end => whole.to.row <= end.row <= whole.from.row)
    )
    for row in 0..=max_coordinate {
      if around.any(whole => whole.to.row <= row < whole.from.row) { continue }
      if passed.all(cell => cell.row <= row) or passed.all(cell => cell.row > row) {
        expect survey.row_height(row) == without.row_height(row)
      }
    }
  }
}

// A straight line of equal pieces is measured as a whole, and is drawn too short.
test "an estimate that comes to a whole meter is that meter, however many rows share it" (
  meters: WholeMeters,
  rows: Rise,
  lean: u8,
  pieces: Pieces,
  chosen: (u8, u8),
) {
  columns = lean % (rows + 1)
  line = List.filled_by(pieces + 1, i => at(10 + i * columns, 5 + i * rows))
  var sketch = Topo { ..Topo.blank(), scale: 0.1, route: [at(10, 0), line[0], line[pieces]] }
  sketch.stances.add(line[0])
  if each(true, false) {
    sketch.measure_climb(line[pieces], Meters(pieces * meters))
  } else {
    sketch.anchors.extend([line[0], line[pieces]])
    sketch.measure_rappel(line[pieces], line[0], Meters(pieces * meters))
  }

  low = chosen.0 % pieces
  high = low + 1 + chosen.1 % (pieces - low)
  (survey, exact) = (Survey(sketch), Meters((high - low) * meters))
  expect survey.climb(line[low], line[high])?.meters == exact
  expect survey.rappel(line[high].moved(100, 0), line[low].moved(100, 0))?.meters == exact
}

// The ramp is a triangle of 3, 4 and 5.
test "a height or a walk that comes to a whole meter isn't rounded up" (
  third: WholeMeters,
  rows: Rise,
) {
  var sketch = Topo { ..ladder([3 * rows]), scale: 0.1 }
  sketch.measure_climb(at(10, 3 * rows), Meters(3 * third))
  expect Survey(sketch).height_of(at(10, 3 * rows)).meters == Meters(3 * third)
  expect walk(sketch, at(20, 3 * rows), at(20 + 8 * rows, 0)) == "~{5 * third} m"
}

test "a part of a slant that comes to a whole meter as it's drawn isn't rounded up" {
  sketch = Topo { ..Topo.blank(), scale: 3, route: [at(10, 0), at(16, 4)] }
  (path, first) = (sketch.path(), each(0..=4))
  expect climb(sketch, path[first], path[first + 2]) == "~5 m"
}
