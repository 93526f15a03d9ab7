// What a plan says about ropes, as it's shown in the editor: how much it takes, and how to rig two.
import ./app { App }
import ./screens {
  both, both_ascents, both_descents, both_plans, clear_field, ledge_keys, left, no_anchor,
  no_way_down, no_way_down_climb, press, right, takes, walk_note,
}
import ./sheet
import ./topo { Topo }

test "a pitch that's too long says what lead rope it takes, whatever the second rope" {
  var app = App(Topo.blank())
  _ = press(edit app, "KKrsm61\r" + each("", "g\t70\r"))
  expect both_ascents(edit app)
    == both("None. This pitch is too long:\nground to S1, 61 m\nIt takes a lead rope of 63 m.")
  expect both_descents(edit app) == both(no_anchor)
  expect sheet.lines(app.study).join("\n").count("It takes a lead rope of 63 m.") == 2

  _ = press(edit app, "g{clear_field}63\r")
  expect both_ascents(edit app)[0] == "P1 ground to S1 61 m"
}

test "a rappel that's too long says what ropes it takes, until the plan has them" {
  var app = App(Topo.blank())
  _ = press(edit app, "KKrsam31\r" + each("", "g{clear_field}65\r"))
  too_long = no_way_down_climb("A1 to ground, 31 m", "66", "33")
  expect both_ascents(edit app) == both("P1 ground to A1 31 m")
  expect both_descents(edit app) == both(too_long)
  page = sheet.lines(app.study).join("\n")
  for line in too_long.lines() { expect page.count(line) == 2 }

  _ = press(edit app, "g{clear_field}66\r")
  expect both_descents(edit app) == ["R1 A1 to ground 31 m", too_long]
  _ = press(edit app, "g{clear_field}33\t33\r")
  expect both_descents(edit app) == ["R1 A1 to ground 31 m\nTie both ropes together.", too_long]
}

test "the reserve counts on both strands, and each figure is rounded up by itself" {
  (reserve, one, two) = each(("2", "65", "33"), ("0", "61", "31"), ("5", "71", "36"))
  var app = App(Topo.blank())
  _ = press(edit app, "KKrsam40\rd[\r30.2\rg\t\t{clear_field}{reserve}\r")
  expect both_descents(edit app) == both(no_way_down("A1 to ground, 30.2 m", one, two))
}

test "the shortened plan says how much rope has to be left, and adds nothing for what's lost" {
  var app = App(Topo.blank())
  screen = press(edit app, "KKrsam20\rKKrsam20\rKKrsam27.5\r")
  expect screen.contains("50 m rope: 2 up, no way down")
  expect both_descents(edit app) == [
    "R1 A3 to A2 27.5 m\nR2 A2 to A1 20 m\nR3 A1 to ground 20 m\nin all 67.5 m",
    no_way_down_climb("A3 to A2, 27.5 m", "59", "30"),
  ]
}

test "with two ropes and no way up or down, each part ends with the rope that it takes" {
  var app = App(Topo.blank())
  _ = press(edit app, "g\t60\rKKrsam70.5\r")
  expect both_ascents(edit app)
    == both("None. This pitch is too long:\nground to A1, 70.5 m\nIt takes a lead rope of 73 m.")
  expect both_descents(edit app) == both(no_way_down_climb("A1 to ground, 70.5 m", "145", "73"))
}

test "the rope is for the shortest rappel that a walk leads to" {
  var app = App(Topo.blank())
  _ = press(edit app, "KKrsm35\r{ledge_keys(right.repeat(16))}a{left.repeat(7)}a")
  _ = press(edit app, "dJJ\r35\r]]]dJJ\r31\r")
  expect both_descents(edit app) == both(no_way_down("A3 to ground, 31 m", "66", "33"))
  _ = press(edit app, "g{clear_field}66\r")
  expect both_descents(edit app)[0] == "W1 S1 to A3 ~16 m\nR1 A3 to ground 31 m\n{walk_note}"
}

test "a rope is given even if it's too long to enter" {
  var app = App(Topo.blank())
  _ = press(edit app, "KKrsam10000\rg\t\t{clear_field}10000\r")
  for lines in both_ascents(edit app) { expect lines.ends_with("It takes a lead rope of 20000 m.") }
  for lines in both_descents(edit app) { expect lines.ends_with(takes("40000", "20000")) }
}

test "the rope to double isn't named by what's left of it, which may be the other's length" {
  (first, second, advice) = each(
    ("60", "50", "Double the longer rope."),
    ("50", "60", "Double the longer rope."),
    ("60", "60", "Double either rope."),
  )
  var app = App(Topo.blank())
  _ = press(edit app, "KKrsad[\r23\rg{clear_field}{first}\t{second}\r")
  (full, shortened) = both_plans(edit app)
  expect shortened.ends_with("R1 A1 to ground 23 m\n{advice}")
  expect full.ends_with("R1 A1 to ground 23 m\n{advice}")
  expect sheet.lines(app.study).join("\n").count(advice) == 2
}

test "one plan may tie the ropes together, and the other double the longer" {
  var app = App(Topo.blank())
  _ = press(edit app, "KKrsa".repeat(3) + "g\t50\r")
  (full, shortened) = both_plans(edit app)
  expect full.count("\nR") == 2 and full.ends_with("\nTie both ropes together.")
  expect shortened.ends_with(
    "R1 A3 to A2 ~20 m\nR2 A2 to A1 ~20 m\nR3 A1 to ground ~20 m\nin all ~60 m\nDouble the longer rope."
  )
}

test "a walk that's longer than the ropes doesn't change how they're rigged" {
  var app = App(Topo.blank())
  _ = press(edit app, "KKrs{ledge_keys("L".repeat(20))}ag\t60\r")
  expect both_descents(edit app)
    == both("W1 S1 to A2 ~100 m\nR1 A2 to ground ~20 m\n{walk_note}\nDouble either rope.")
}
