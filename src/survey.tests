import ./lengths { Distance }
import ./samples { at, ladder }

fn climb(sketch: Topo, from: Cell, to: Cell) -> Text? { Survey(sketch).climb(from, to)?.label() }

fn rappel(sketch: Topo, from: Cell, to: Cell) -> Text? { Survey(sketch).rappel(from, to)?.label() }

test "with nothing measured, lengths come from the sketch" {
  var sketch = ladder([10])
  sketch.extend_route(at(16, 14))
  expect climb(sketch, at(10, 0), at(16, 14)) == "~30 m"
  expect climb(sketch, at(10, 0), at(3, 3)) is none
  expect rappel(sketch, at(16, 14), at(16, 0)) == "~28 m"
  expect rappel(Topo { ..sketch, scale: 3 }, at(10, 10), at(10, 0)) == "~30 m"
}

test "a climb counts as measured only if all of it was" {
  var sketch = ladder([10, 20, 30, 40])
  sketch.measure_climb(at(10, 20), 12.5)
  sketch.measure_climb(at(10, 10), 30)
  sketch.measure_climb(at(10, 40), 10)
  expect climb(sketch, at(10, 0), at(10, 20)) == "42.5 m"
  expect climb(sketch, at(10, 0), at(10, 5)) == "~15 m"
  expect climb(sketch, at(10, 10), at(10, 40)) == "~43 m"
}

test "a rappel goes down, and no more than a column sideways for each row, unless it's measured" {
  var sketch = ladder([10])
  sketch.toggle_anchor(at(15, 6))
  expect rappel(sketch, at(10, 10), at(14, 6)) == "~9 m"
  expect rappel(sketch, at(10, 10), each(at(15, 6), at(10, 10), at(10, 11))) is none
  sketch.measure_rappel(at(10, 10), at(15, 6), 11)
  expect rappel(sketch, at(10, 10), at(15, 6)) == "11 m"
}

test "a rappel down a measured climb has its length, until it's measured itself" {
  var sketch = ladder([10, 20])
  sketch.bend_route(at(20, 15))
  sketch.measure_climb(at(10, 20), 35)
  expect rappel(sketch, at(10, 20), at(10, 10)) == "35 m"
  sketch.measure_rappel(at(10, 20), at(10, 10), 26)
  expect rappel(sketch, at(10, 20), at(10, 10)) == "26 m"
  expect climb(sketch, at(10, 10), at(10, 20)) == "35 m"
}

test "a pitch that's drawn too short stretches the rappels beside it, and a long one doesn't" {
  var sketch = ladder([5, 15])
  sketch.measure_climb(at(10, 5), 40)
  sketch.measure_climb(at(10, 15), 8)
  expect rappel(sketch, at(30, 5), at(30, 0)) == "~40 m"
  expect rappel(sketch, at(30, 15), at(30, 5)) == "~20 m"
}

test "ground that falls away counts for the rappels from higher up too" {
  var sketch = ladder([10, 12])
  sketch.measure_climb(at(10, 10), 20)
  sketch.measure_climb(at(10, 12), 5)
  sketch.measure_rappel(at(10, 10), at(10, 0), 35)
  expect rappel(sketch, at(10, 12), at(10, 0)) == "~40 m"
  expect rappel(sketch, at(10, 12), at(10, 10)) == "5 m"
}

type Rise = Int where 1 <= it <= 20
data Section { rise: Rise, climbed: Distance?, rappelled: Distance? }

// The sections stand one above another. A rappel that passes several is at least as long as those
// that were measured, however they're drawn.
test "the sketch never hides a measurement" (drawn: List<Section>, scale: Distance) {
  sections = drawn.first_items(8)
  var rows: List<Coordinate> = [0]
  for i, section in sections { rows.push(rows[i] + section.rise) }
  var sketch = Topo { ..ladder(rows[1..]), scale }
  for i, section in sections {
    sketch.measure_climb(at(10, rows[i + 1]), section.climbed)
    sketch.measure_rappel(at(10, rows[i + 1]), at(10, rows[i]), section.rappelled)
  }

  survey = Survey(sketch)
  for high in 1..rows.size {
    for low in 0..high {
      passed = sections[low..high]
      down = survey.rappel(at(10, rows[high]), at(10, rows[low])) else panic("it's straight down")
      expect down.meters
        >= passed.sum(section => Meters(section.rappelled else section.climbed else 0))
      if passed.any(section => section.climbed is none and section.rappelled is none) {
        expect down.is_estimate
      }

      up = survey.climb(at(10, rows[low]), at(10, rows[high])) else panic("it's on the route")
      measured = passed.sum(section => Meters(section.climbed else 0))
      expect up.is_estimate == passed.any(section => section.climbed is none)
      expect if up.is_estimate { up.meters > measured } else { up.meters == measured }
    }
  }
}
