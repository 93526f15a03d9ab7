import ./samples { at, ladder }

fn full_plan(sketch: Topo) -> Plan { Plan(sketch, Survey(sketch), sketch.gear.full()) }

fn short_plan(sketch: Topo) -> Plan { Plan(sketch, Survey(sketch), sketch.gear.shortened()) }

fn end_rows(way: Way) -> List<Int> { way.legs().map(leg => Int(leg.to.row)) }

test "a shortened rope takes more pitches and more rappels" {
  sketch = ladder([7, 14, 21, 28])
  expect end_rows(full_plan(sketch).pitches) == [28]
  expect end_rows(full_plan(sketch).descent) == [14, 0]
  expect end_rows(short_plan(sketch).pitches) == [14, 28]
  expect end_rows(short_plan(sketch).descent) == [21, 14, 7, 0]
}

test "a rappel that's a tenth of a meter too long isn't offered, and is named" {
  var sketch = ladder([5, 10])
  sketch.measure_rappel(at(10, 10), at(10, 5), 28)
  expect end_rows(full_plan(sketch).descent) == [5, 0]
  sketch.measure_rappel(at(10, 10), at(10, 5), 28.1)
  expect full_plan(sketch).descent
    == :too_long(Leg { from: at(10, 10), to: at(10, 5), length: Length.measured(28.1) })

  // Two ropes reach 48 m, which is enough for the 10 m below as well.
  sketch.gear.second_rope = 50
  expect full_plan(sketch).descent.legs().map(leg => leg.length.label()) == ["~39 m"]
}

test "a descent stops at no stance without an anchor, and a pitch at no anchor without a stance" {
  var sketch = ladder([14, 28, 42])
  sketch.toggle_anchor(at(10, 28))
  expect full_plan(sketch).descent is :too_long(leg) and leg.length.label() == "~56 m"
  sketch.toggle_stance(at(10, 14))
  sketch.toggle_stance(at(10, 28))
  expect full_plan(sketch).pitches is :too_long(pitch) and pitch.length.label() == "~84 m"
}

test "a descent may leave the route, and passes up an anchor that leads nowhere" {
  var sketch = ladder([30])
  for anchor in [at(2, 19), at(16, 22), at(24, 11), at(50, 40)] { sketch.toggle_anchor(anchor) }
  expect full_plan(sketch).descent.legs().map(leg => leg.to) == [at(16, 22), at(24, 11), at(24, 0)]
}

test "a stance counts anywhere on the route, and nowhere off it" {
  var sketch = ladder([40])
  sketch.toggle_stance(at(11, 20))
  expect full_plan(sketch).pitches is :too_long(_)
  sketch.toggle_stance(at(10, 17))
  expect end_rows(full_plan(sketch).pitches) == [17, 40]
}

test "there's no descent without a route, or without an anchor at its top" {
  expect full_plan(Topo.blank()).pitches == :no_route
  expect full_plan(Topo.blank()).descent == :no_route
  var sketch = ladder([5])
  sketch.extend_route(at(10, 6))
  expect full_plan(sketch).descent == :no_top_anchor
}

type Column = Int where 0 <= it <= 20
type Row = Int where 1 <= it <= 29

// A model of a 28 m reach, on a sketch with nothing measured: a row is 2 m, and a column is 1 m.
fn fewest_rappels(anchors: [Cell], from: Cell) -> Int? {
  if from.row * 2 <= 28 { return 1 }
  var counts = List<Int>()
  for to in anchors {
    (down, across) = (from.row - to.row, (from.column - to.column).abs())
    if down > 0 and across <= down and (2 * down).pow(2) + across.pow(2) <= 28 * 28 {
      if fewest_rappels(anchors, to) is some(rest) { counts.push(rest + 1) }
    }
  }

  counts.min()
}

test "the descent agrees with a search of every anchor" (spots: [(Column, Row); 8]) {
  var sketch = ladder([30])
  for (column, row) in spots { sketch.anchors.add(at(column, row)) }
  fewest = fewest_rappels(sketch.anchors.keys(), at(10, 30))
  expect full_plan(sketch).descent.legs().size == (fewest else 0)
}
