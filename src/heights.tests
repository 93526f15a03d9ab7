import ./app { App }
import ./labels { climb, rappel }
import ./route { Route }
import ./samples { at, ladder, random_face }
import ./screens { both_ascents, both_descents, escape, no_way_down, press, up, walk_note }
import ./topo { Topo }

test "a pitch that's drawn too short stretches the rappels beside it, and a long one doesn't" {
  var sketch = ladder([5, 15])
  sketch.measure_climb(at(10, 5), 40)
  sketch.measure_climb(at(10, 15), 8)
  expect rappel(sketch, at(30, 5), at(30, 0)) == "~40 m"
  expect rappel(sketch, at(30, 15), at(30, 5)) == "~20 m"
}

test "a measurement stretches the climbs across its rows, going up or down" {
  var sketch = ladder([5, 10])
  for stop in [at(12, 10), at(12, 5)] {
    sketch.extend_route(stop)
    sketch.toggle_stance(stop)
  }

  sketch.measure_climb(at(10, 10), 40)
  expect climb(sketch, at(12, 10), at(12, 5)) == "~40 m"

  sketch.toggle_anchor(at(30, 5))
  sketch.measure_rappel(at(30, 5), at(30, 0), 25)
  expect climb(sketch, at(10, 0), at(10, 10)) == "~65 m"
}

test "a rappel that slants across stretched rows is stretched sideways too" {
  var sketch = ladder([4])
  sketch.measure_climb(at(10, 4), 40)
  expect rappel(sketch, at(30, 4), at(34, 0)) == "~45 m"
}

// Its last few cells are all on its top row.
test "a shallow slant doesn't stretch the row above it" {
  var sketch = ladder([10])
  for stop in [at(22, 11), at(22, 21)] {
    sketch.extend_route(stop)
    sketch.toggle_stance(stop)
  }

  sketch.measure_climb(at(22, 11), 40)
  expect climb(sketch, at(22, 11), at(22, 21)) == "~20 m"
}

test "on any face, the two rulers agree on a climb that ends at bends" (seed: Int) {
  sketch = random_face(seed)
  for climb in Route(sketch).climbs {
    if not climb.corners.all(corner => sketch.route.has(corner)) { continue }
    difference = Ruler.along_route.row_height(climb) - Ruler.cell_to_cell.row_height(climb)
    expect difference.abs() < 0.001
  }
}

// The leg rises a row for each three columns, so its cell in column 11 is below its line.
test "either ruler may give the taller rows, where a climb ends off the line of a slant" {
  var sketch = Topo { ..Topo.blank(), route: [at(10, 0), at(10, 1), at(16, 3)] }
  sketch.stances.add(at(11, 1))
  for top in [at(11, 1), at(16, 3)] { sketch.measure_climb(top, 20) }
  [lower, upper] = Route(sketch).climbs else panic("two were measured")
  expect Ruler.along_route.row_height(lower) < Ruler.cell_to_cell.row_height(lower)
  expect Ruler.along_route.row_height(upper) > Ruler.cell_to_cell.row_height(upper)
}

// The tests from here on type into the editor, and read its screen.

test "rows that are drawn too long aren't shrunk, so a height may exceed a measured rappel" {
  var app = App(Topo.blank())
  screen = press(edit app, "KKrsam8\rKKrsadJJJJ\r58\r]]")
  expect screen.contains("~70 m up. The climb from A1 to A2 is ~50 m.")
  expect both_ascents(edit app)[0] == "P1 ground to A2 ~58 m"
}

test "a rappel beside a pitch of nine rows isn't a meter longer than the pitch" {
  for (pitch, descent) in [
    ("28", Text("W1 S1 to A2 ~10 m\nR1 A2 to ground ~28 m\n{walk_note}")),
    ("28.1", no_way_down("A2 to ground, ~29 m", "~62", "~31")),
  ] {
    var app = App(Topo.blank())
    _ = press(edit app, "K{up.repeat(4)}rsm{pitch}\rlLL\r{escape}a")
    expect both_descents(edit app)[0] == descent
  }
}
