import ./app { App }
import ./grid { Cell }
import ./labels { walk }
import ./lengths { Distance }
import ./samples { Rise, at, ladder }
import ./screens {
  both, both_descents, both_plans, clear_field, ledge_keys, left, no_way_down, press, right,
  walk_note,
}
import ./survey { Survey }
import ./topo { Topo }

test "a ledge can be walked either way if it has two columns for each row" (
  from: Cell,
  to: Cell,
  scale: Distance,
) {
  is_gentle = (to.column - from.column).abs() >= 2 * (to.row - from.row).abs()
  expect Survey(Topo { ..Topo.blank(), scale }).can_walk(from, to) == is_gentle
}

test "a ledge across stretched rows needs a column for each meter that was measured" (rows: Rise) {
  var sketch = ladder([rows])
  if each(true, false) {
    sketch.measure_climb(at(10, rows), 50)
  } else {
    sketch.measure_rappel(at(10, rows), at(10, 0), 50)
  }

  survey = Survey(sketch)
  expect survey.can_walk(at(100, rows), at(150, 0)) and survey.can_walk(at(150, 0), at(100, rows))
  expect not survey.can_walk(at(100, rows), at(149, 0))
  expect survey.can_walk(at(100, rows), at(102, rows + 1))
}

test "a measured traverse doesn't make a steep ledge walkable" {
  var sketch = ladder([10])
  sketch.toggle_stance(at(14, 10))
  sketch.extend_route(at(14, 10))
  sketch.measure_climb(at(14, 10), 40)
  expect not Survey(sketch).can_walk(at(10, 10), at(14, 7))
}

test "with nothing measured, a walk along a line is as long as that line" (from: Cell, to: Cell) {
  (across, up) = ((to.column - from.column).abs(), (to.row - from.row).abs())
  if across < 2 * up { return }
  meters = F64(across).hypot(F64(2 * up))
  expect walk(Topo.blank(), from, to) == "~{((meters * 1000).round() / 1000).ceil()} m"
}

test "a walk is stretched by the rows that it rises or falls through, as a rappel is" {
  var sketch = ladder([10, 13])
  expect walk(sketch, at(20, 10), at(36, 13)) == "~18 m"
  sketch.measure_climb(at(10, 13), 12)
  expect walk(sketch, at(20, 10), at(36, 13)) == "~35 m"
  expect walk(sketch, at(36, 13), at(20, 10)) == "~35 m"

  // These are level, or wholly above or below those rows.
  row = each(10, 11, 13)
  expect walk(sketch, at(20, row), at(36, row)) == "~16 m"
  expect walk(sketch, at(20, 13), at(36, 16)) == "~18 m"
  expect walk(sketch, at(20, 10), at(36, 7)) == "~18 m"
}

test "a walk is widened by as much of a measured traverse as it takes in" {
  var sketch = ladder([10])
  sketch.extend_route(at(14, 10))
  sketch.measure_climb(at(14, 10), 12)
  expect walk(sketch, at(14, 10), at(4, 10)) == "~18 m"
  expect walk(sketch, at(12, 10), at(20, 10)) == "~12 m"
  expect walk(sketch, at(10, 10), at(18, 13)) == "~18 m"
  expect walk(sketch, at(14, 10), at(24, 10)) == "~10 m"
  expect walk(sketch, at(14, 11), at(4, 11)) == "~10 m"
}

// The tests from here on type into the editor, and read its screen.

test "a ramp to the ground is walked off, until a measurement shows it to be too steep" {
  var app = App(Topo.blank())
  screen = press(edit app, "KKrsa{ledge_keys("LLLLJJ")}")
  expect screen.count("rope: 1 up, walk off") == 2
  _ = press(edit app, each("", "g\t60\r"))
  (full, shortened) = both_plans(edit app)
  for plan in [full, shortened] {
    expect plan.ends_with("Down: on foot\nW1 A1 to ground ~29 m\n{walk_note}")
  }

  screen_now = press(edit app, "g\t{clear_field}\r]m21\rLLJ")
  expect screen_now.contains("~11 m up. This ledge is too steep to walk.")
  expect both_descents(edit app) == both("R1 A1 to ground 21 m")
}

test "a ramp that's a column too narrow is only drawn" {
  var app = App(Topo.blank())
  screen = press(edit app, "KKrsa{ledge_keys("LLLLJJ" + left)}KHH{right}")
  expect screen.contains("~10 m up. This ledge is too steep to walk.")
  expect both_descents(edit app) == both("R1 A1 to ground ~20 m")
}

test "a ramp beside the rest of a measured rappel needs a column for each meter of that" {
  ramp = "KKrsaKKrsadJJJJ\r55\rKKKKd[\r20\rlLLLLLLLJJ"
  var wide = App(Topo.blank()), narrow = App(Topo.blank())
  _ = press(edit wide, "{ramp}\r\r")
  expect both_descents(edit wide)[0] == "R1 A2 to A1 20 m\nW1 A1 to ground ~69 m\n{walk_note}"

  screen = press(edit narrow, "{ramp}{left}\r\r")
  expect screen.contains("On the ground. This ledge is too steep to walk.")
  expect both_descents(edit narrow)[0] == no_way_down("A1 to ground, ~35 m", "~74", "~37")
}

test "a walk back along a measured traverse has its width" {
  var app = App(Topo.blank())
  _ = press(edit app, "KKrs{right.repeat(4)}rsm12\r{ledge_keys("HH")}a")
  expect both_descents(edit app) == both("W1 S3 to A1 ~18 m\nR1 A1 to ground ~20 m\n{walk_note}")
}
