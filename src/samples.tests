// Topos for the tests of several modules.
import ./grid { Cell, Coordinate }
import ./topo { Line, Topo }

pub fn at(column: Coordinate, row: Coordinate) -> Cell { Cell { column, row } }

// A route straight up column 10, with a stance and an anchor at each of these rows. A row is 2 m.
pub fn ladder(rows: [Coordinate]) -> Topo {
  var sketch = Topo.blank()
  for row in rows {
    sketch.extend_route(at(10, row))
    sketch.toggle_stance(at(10, row))
    sketch.toggle_anchor(at(10, row))
  }

  sketch
}

// A route of some 80 m with a bit of everything, and an anchor off to its side.
pub fn buttress() -> Topo {
  var sketch = Topo { ..Topo.blank(), scale: 4 }
  sketch.lines = [
    Line { rock: :edge, from: at(2, 1), to: at(8, 20) },
    Line { rock: :crack, from: at(10, 1), to: at(10, 5) },
    Line { rock: :ledge, from: at(7, 6), to: at(15, 6) },
    Line { rock: :roof, from: at(7, 10), to: at(11, 10) },
    Line { rock: :crack, from: at(18, 14), to: at(15, 19) },
    Line { rock: :ledge, from: at(9, 19), to: at(22, 19) },
  ]
  for bend in [at(10, 6), at(16, 10), at(16, 12), at(12, 19)] { sketch.extend_route(bend) }
  for stance in [at(10, 6), at(16, 10), at(16, 12)] { sketch.toggle_stance(stance) }
  for anchor in [at(10, 6), at(16, 12), at(12, 19), at(9, 14), at(6, 11)] {
    sketch.toggle_anchor(anchor)
  }

  sketch.measure_climb(at(10, 6), 22.5)
  sketch.measure_rappel(at(12, 19), at(16, 12), 26)
  sketch
}
