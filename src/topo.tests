import ./samples { at, ladder }

test "a route starts on the ground below its first point, and the start can be moved" {
  var sketch = Topo.blank()
  sketch.extend_route(at(5, 2))
  expect sketch.path() == [at(5, 0), at(5, 1), at(5, 2)] and sketch.top() == at(5, 2)
  sketch.extend_route(at(3, 0))
  expect sketch.path() == [at(3, 0), at(4, 1), at(5, 2)]
}

test "a start alone has no top" {
  sketch = Topo.blank().changed((edit draft) => draft.extend_route(at(5, 0)))
  expect sketch.top() is none
  expect sketch.changed((edit draft) => draft.bend_route(at(1, 1))) fails :no_route
}

test "a bend goes in the nearest leg" {
  var sketch = ladder([10, 20])
  sketch.bend_route(at(14, 15))
  expect sketch.route == [at(10, 0), at(10, 10), at(14, 15), at(10, 20)]
}

test "changes that would make nonsense are refused" {
  sketch = ladder([10, 20])
  expect sketch.changed(
    (edit draft) => draft.extend_route(at(10, each(5, 20)))
  ) fails :route_crosses_itself
  expect sketch.changed((edit draft) => draft.toggle_anchor(at(3, 0))) fails :mark_on_ground
  expect sketch.changed((edit draft) => draft.toggle_stance(at(3, 0))) fails :mark_on_ground
  expect sketch.changed((edit draft) => draft.bend_route(at(3, 0))) fails :bend_on_ground
  expect sketch.changed((edit draft) => draft.erase(at(10, 0))) fails :start_above_ground
}

test "erasing takes the marks, then the bend, then the rock" {
  var sketch = ladder([10, 20])
  sketch.lines.push(Line { rock: :ledge, from: at(5, 10), to: at(15, 10) })
  sketch.erase(at(10, 10))
  expect sketch.marks() == [at(10, 20)] and sketch.route.size == 3
  sketch.erase(at(10, 10))
  expect sketch.route.size == 2 and sketch.lines.size == 1
  sketch.erase(at(10, 10))
  expect sketch.lines.is_empty()
  expect sketch.erase(at(10, 10)) fails :nothing_to_erase
}
