// Topos for the tests of several modules.
import ./grid { Cell, Coordinate }
import ./topo { Topo }

pub fn at(column: Coordinate, row: Coordinate) -> Cell { Cell { column, row } }

// A route straight up column 10, with a stance and an anchor at each of these rows. A row is 2 m.
pub fn ladder(rows: [Coordinate]) -> Topo {
  var sketch = Topo.blank()
  for row in rows {
    sketch.extend_route(at(10, row))
    sketch.toggle_stance(at(10, row))
    sketch.toggle_anchor(at(10, row))
  }

  sketch
}
