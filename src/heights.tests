import ./route { Route }
import ./samples { at, random_face }
import ./topo { Topo }

test "on any face, the two rulers agree on a climb that ends at bends" (seed: Int) {
  sketch = random_face(seed)
  for climb in Route(sketch).climbs {
    if not climb.corners.all(corner => sketch.route.has(corner)) { continue }
    difference = Ruler.along_route.row_height(climb) - Ruler.cell_to_cell.row_height(climb)
    expect difference.abs() < 0.001
  }
}

// The leg rises a row for each three columns, so its cell in column 11 is below its line.
test "either ruler may give the taller rows, where a climb ends off the line of a slant" {
  var sketch = Topo { ..Topo.blank(), route: [at(10, 0), at(10, 1), at(16, 3)] }
  sketch.stances.add(at(11, 1))
  for top in [at(11, 1), at(16, 3)] { sketch.measure_climb(top, 20) }
  [lower, upper] = Route(sketch).climbs else panic("two were measured")
  expect Ruler.along_route.row_height(lower) < Ruler.cell_to_cell.row_height(lower)
  expect Ruler.along_route.row_height(upper) > Ruler.cell_to_cell.row_height(upper)
}
