import ./samples { at, ladder, random_face }

test "a route starts on the ground below its first point, and the start can be moved" {
  var sketch = Topo.blank()
  sketch.extend_route(at(5, 2))
  expect sketch.path() == [at(5, 0), at(5, 1), at(5, 2)] and sketch.top() == at(5, 2)
  sketch.extend_route(at(3, 0))
  expect sketch.path() == [at(3, 0), at(4, 1), at(5, 2)]
}

test "a start alone has no top" {
  sketch = Topo.blank().changed((edit draft) => draft.extend_route(at(5, 0)))
  expect sketch.top() is none
  expect sketch.changed((edit draft) => draft.bend_route(at(1, 1))) fails :no_route
}

test "a bend goes in the nearest leg" {
  var sketch = ladder([10, 20])
  sketch.bend_route(at(14, 15))
  expect sketch.route == [at(10, 0), at(10, 10), at(14, 15), at(10, 20)]
}

test "changes that would make nonsense are refused" {
  sketch = ladder([10, 20])
  expect sketch.changed(
    (edit draft) => draft.extend_route(at(10, each(5, 20)))
  ) fails :route_crosses_itself
  expect sketch.changed((edit draft) => draft.toggle_anchor(at(3, 0))) fails :mark_on_ground
  expect sketch.changed((edit draft) => draft.toggle_stance(at(3, 0))) fails :mark_on_ground
  expect sketch.changed((edit draft) => draft.bend_route(at(3, 0))) fails :bend_on_ground
  expect sketch.changed((edit draft) => draft.erase(at(10, 0))) fails :start_above_ground
}

test "erasing takes the marks, then the bend, then the rock" {
  var sketch = ladder([10, 20])
  sketch.lines.push(Line { rock: :ledge, from: at(5, 10), to: at(15, 10) })
  sketch.erase(at(10, 10))
  expect sketch.marks() == [at(10, 20)] and sketch.route.size == 3
  sketch.erase(at(10, 10))
  expect sketch.route.size == 2 and sketch.lines.size == 1
  sketch.erase(at(10, 10))
  expect sketch.lines.is_empty()
  expect sketch.erase(at(10, 10)) fails :nothing_to_erase
}

test "a climb is measured between the stops around the cursor" {
  sketch = ladder([10, 20])
  expect sketch.section_at(at(10, each(0, 1, 10))) == (at(10, 0), at(10, 10))
  expect sketch.section_at(at(10, each(11, 20))) == (at(10, 10), at(10, 20))
  expect sketch.section_at(at(11, 5)) fails :not_on_route
}

test "a measurement outlasts a new stance or bend, until one that overlaps replaces it" {
  var sketch = ladder([10, 20])
  sketch.measure_climb(at(10, 10), 21)
  sketch.measure_climb(at(10, 20), 40)
  sketch = sketch.changed((edit draft) => {
    draft.bend_route(at(12, 15))
    draft.toggle_stance(at(12, 15))
  })

  expect sketch.climbs.map(climb => climb.meters) == [21, 40]

  sketch.measure_climb(at(12, 15), 12)
  expect sketch.climbs.map(climb => climb.meters) == [21, 12]
  sketch.measure_climb(at(10, 3), none)
  expect sketch.climbs == [Measurement { from: at(10, 10), to: at(12, 15), meters: 12 }]
}

test "a rappel is measured from an anchor to a lower one, or to the ground" {
  var sketch = ladder([10, 20])
  sketch.measure_rappel(at(10, 20), at(3, 0), 50)
  sketch.measure_rappel(at(10, 20), at(4, 0), 45)
  expect sketch.rappels == [Measurement { from: at(10, 20), to: at(10, 0), meters: 45 }]
  expect sketch.measure_rappel(at(10, 15), at(10, 10), 9) fails :not_an_anchor
  expect sketch.measure_rappel(at(10, 10), at(10, each(5, 10, 20)), 9) fails :not_a_landing
}

test "a measurement goes when one of its ends does" {
  var sketch = ladder([10, 20])
  sketch.measure_climb(at(10, 20), 25)
  sketch.measure_rappel(at(10, 20), at(10, 10), 24)
  sketch = sketch.changed((edit draft) => draft.erase(at(10, 20)))
  expect sketch.rappels.is_empty() and sketch.climbs.size == 1
  expect sketch.changed((edit draft) => draft.erase(at(10, 20))).climbs.is_empty()
}

type Edit = extend | bend | stance | anchor | erase

test "on any face, a change keeps just the measurements that still have both ends" (
  seed: Int,
  spot: u8,
  aside: Bool,
) {
  before = random_face(seed)
  spots = before.route + before.marks()
  cell = spots[spot % spots.size].moved(if aside { 1 } else { 0 }, 0)
  change = each(Edit.all)
  after = before.changed((edit draft) => match change {
    :extend => draft.extend_route(cell)
    :bend => draft.bend_route(cell)
    :stance => draft.toggle_stance(cell)
    :anchor => draft.toggle_anchor(cell)
    :erase => draft.erase(cell)
  }) catch _ {
    return
  }

  path = after.path()
  expect after.climbs == before.climbs.filter(climb => path.has(climb.from) and path.has(climb.to))
  expect after.rappels == before.rappels.filter(
    rappel => after.anchors.has(rappel.from)
      and (rappel.to.row == 0 or after.anchors.has(rappel.to))
  )
}

test "measurements that overlap, repeat or run the wrong way fail the check" {
  sketch = ladder([10, 20])
  up = Measurement { from: at(10, 0), to: at(10, 10), meters: 20 }
  down = Measurement { from: at(10, 10), to: at(10, 0), meters: 20 }
  expect Topo { ..sketch, climbs: [up], rappels: [down] }.check() succeeds
  expect each(
    Topo { ..sketch, climbs: [down] },
    Topo { ..sketch, climbs: [Measurement { ..up, to: up.from }] },
    Topo { ..sketch, climbs: [up, Measurement { ..up, from: at(10, 9), to: at(10, 20) }] },
    Topo { ..sketch, rappels: [up] },
    Topo { ..sketch, rappels: [down, Measurement { ..down, meters: 5 }] },
    Topo { ..sketch, rappels: [Measurement { ..down, to: at(11, 0) }] },
  ).check() fails :stray_measurement
}

test "a measured route that would run over itself is refused" {
  var sketch = Topo { ..Topo.blank(), route: [at(19, 0), at(19, 1), at(14, 1), at(9, 1)] }
  sketch.measure_climb(at(9, 1), 0.1)
  expect sketch.changed((edit draft) => draft.extend_route(at(9, 0))) fails :route_crosses_itself
}
