// These type a face with ledges into the editor, and read its descents from the screen.
import ./app { App }
import ./screens {
  both, both_descents, down, ledge_keys, left, listed_plan, no_anchor, no_way_down, press, right,
  up, walk_note,
}
import ./sheet

test "a top with no anchor walks along its ledge to one, until the ledge is erased" {
  var app = App(Topo.blank())
  screen = press(edit app, "KKrs{ledge_keys("LLL")}a")
  walked = both("W1 S1 to A2 ~15 m\nR1 A2 to ground ~20 m\n{walk_note}")
  expect both_descents(edit app) == walked
  expect screen.contains("60 m rope: 1 up, 1 down") and screen.contains("○{"↔".repeat(14)}×")

  page = sheet.lines(app.study).join("\n")
  expect page.contains("○{"↔".repeat(14)}×") and page.contains("↔ walk")
  expect page.count("┌W1 ~15 m, R1 ~20 m") == 2

  _ = press(edit app, "Hx")
  expect both_descents(edit app) == both(no_anchor)
  _ = press(edit app, "u")
  expect both_descents(edit app) == walked
}

test "a ledge in two lines is walked if they're side by side, whatever is drawn across it" {
  var app = App(Topo.blank())
  _ = press(edit app, "KKrs{ledge_keys(right.repeat(7))}{right}{ledge_keys(right.repeat(7))}a")
  _ = press(edit app, each("", "H{down}c{up}{up}\r\r"))
  expect both_descents(edit app) == both("W1 S1 to A2 ~15 m\nR1 A2 to ground ~20 m\n{walk_note}")
}

test "a ledge isn't walked across a gap, or a step down" {
  (gap, width) = each((right + right, 6), (right + down, 7))
  var app = App(Topo.blank())
  _ = press(edit app, "KKrs{ledge_keys(right.repeat(7))}{gap}{ledge_keys(right.repeat(width))}a")
  expect both_descents(edit app) == both(no_anchor)
}

test "the shortened rope may need a walk where the full one doesn't" {
  var app = App(Topo.blank())
  _ = press(edit app, "KK{up.repeat(3)}rsaKKrsaJJ{ledge_keys(right.repeat(12))}a{down.repeat(7)}a")
  expect both_descents(edit app)[0] == "R1 A4 to A2 ~20 m\nR2 A2 to ground ~26 m\nin all ~46 m"
  screen = press(edit app, "\t")
  expect screen.contains("50 m rope: 1 up, 3 down") and screen.contains("↔")
  listed: List<Text> = [
    "Down: rappels, at most 23 m",
    "R1  A4 to A2          ~20 m",
    "W1  A2 to A3          ~12 m",
    "R2  A3 to A1          ~14 m",
    "R3  A1 to ground      ~12 m",
    "    rappels in all    ~46 m",
    walk_note,
  ]
  expect listed_plan(screen).ends_with(listed.map(line => line.words().list().join(" ")).join("\n"))
  for line in listed { expect screen.contains(line) }
}

test "a walk may go above the top, and isn't listed where there's no way down" {
  var app = App(Topo.blank())
  _ = press(edit app, "KKrs{ledge_keys(right.repeat(8) + up.repeat(3))}a")
  expect both_descents(edit app) == [
    "W1 S1 to A2 ~10 m\nR1 A2 to ground ~26 m\n{walk_note}",
    no_way_down("A2 to ground, ~26 m", "~56", "~28"),
  ]
}

test "a rappel doesn't land on a ledge without an anchor" {
  var app = App(Topo.blank())
  _ = press(edit app, "KKKKrsaJJH{ledge_keys("LLLL")}a")
  expect both_descents(edit app) == both(no_way_down("A2 to ground, ~40 m", "~84", "~42"))
  expect not sheet.lines(app.study).any(line => line.contains("↔"))
}

test "a walk goes to the nearest anchor that the ropes reach the ground from" {
  var app = App(Topo.blank())
  _ = press(edit app, "KKrs{ledge_keys(right.repeat(16))}a{left.repeat(7)}a")
  expect both_descents(edit app) == both("W1 S1 to A2 ~9 m\nR1 A2 to ground ~20 m\n{walk_note}")
  _ = press(edit app, "dJJ\r30\r]]]dJJ\r20\r")
  expect both_descents(edit app) == both("W1 S1 to A3 ~16 m\nR1 A3 to ground 20 m\n{walk_note}")
  _ = press(edit app, "g\t60\r")
  expect both_descents(edit app)
    == both("W1 S1 to A2 ~9 m\nR1 A2 to ground 30 m\n{walk_note}\nTie both ropes together.")
}
