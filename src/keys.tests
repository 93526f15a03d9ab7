import ./samples { at, ladder }
import ./screens { both_ascents, both_descents, escape, press, render, right, shift_up, up }
import ./sheet
import ./topo { Line, Topo }

test "the arrows move the cursor, and the face scrolls to follow it" {
  var app = App(Topo.blank()), session = ui.Session.new((80, 24))
  expect press(edit app, up + right).contains("▒▒▒")
  expect app.cursor == at(21, 1)

  session.send_keys(shift_up.repeat(10))
  frame = render(edit session, edit app)
  expect app.cursor.row == 51 and not frame.text().contains("▒")
  expect frame.cursor is some((_, row)) and 0 < row < 20
}

test "the brackets jump between the marks and the ground" {
  var app = App(ladder([7, 14]))
  _ = press(edit app, "]]]")
  expect app.cursor == at(10, 14)
  _ = press(edit app, "[[")
  expect app.cursor == at(10, 0)
}

test "a line of rock is shown as it's stretched, and kept only if it's pinned" {
  var app = App(Topo.blank())
  expect press(edit app, up + "l" + right.repeat(3)).contains(" ════ ")
  expect not press(edit app, escape).contains("═")

  _ = press(edit app, "c" + up + "\r" + up + right + "\r\r")
  expect app.mode is :roaming
  expect app.study.sketch.lines == [
    Line { rock: :crack, from: at(23, 1), to: at(23, 2) },
    Line { rock: :crack, from: at(23, 2), to: at(24, 3) },
  ]
}

test "a route is drawn and marked, and each change can be undone and redone" {
  var app = App(Topo.blank())
  expect press(edit app, shift_up + "rsa").contains("◉A1")
  expect press(edit app, "u").contains("○S1")
  expect press(edit app, "uuu").contains("nothing to undo") and app.study.sketch == Topo.blank()
  expect press(edit app, "UUU").contains("◉A1")
  expect press(edit app, "uxU").contains("nothing to redo")
}

test "a refused change says why, until the next key" {
  var app = App(Topo.blank())
  expect press(edit app, "a").contains("go above the ground") and app.past.is_empty()
  expect not press(edit app, up).contains("go above the ground")
}

test "a rappel is measured from an anchor to where it lands" {
  var app = App(ladder([7, 14]))
  expect press(edit app, "d").contains("A rappel starts at an anchor.")
  expect press(edit app, "]]d" + up + "\r").contains("A rappel ends at a lower anchor")
  expect press(edit app, "[[[\r").contains("The rappel from A2 to ground")
  expect press(edit app, "26\r").contains("R1  A2 to ground       26 m")
}

test "the user is told when a change takes a measurement with it" {
  var app = App(ladder([7]))
  expect press(edit app, "]d[\r15\r]a").contains("That also removed 1 measurement.")
  expect press(edit app, "u").contains("R1  A1 to ground       15 m")
}

test "an anchor that's removed and put back has lost its measured rappel" {
  var app = App(Topo.blank())
  _ = press(edit app, "KKrsadJJ\r35\r]aa")
  expect both_descents(edit app)[0] == "R1 A1 to ground ~20 m"
}

test "a measured climb outlasts its stance, and goes with a notice once the route leaves its end" {
  var app = App(Topo.blank())
  expect not press(edit app, "KKrsam25\rKKrsa[x").contains("removed")
  expect sheet.lines(app.study).has("  climb from ground to unmarked spot: 25 m")
  expect press(edit app, "").contains("P1  ground to A1      ~45 m")

  // The bend goes too, but the route is straight, and still passes through there.
  expect not press(edit app, "x").contains("removed") and app.study.sketch.climbs.size == 1
  expect press(edit app, "Lb").contains("That also removed 1 measurement.")
  expect not sheet.lines(app.study).has("Measured")
}

test "a measured climb keeps its length after a new bend" {
  var app = App(Topo.blank())
  _ = press(edit app, "KKrsam20\rJLLb")
  expect app.study.sketch.route.size == 3
  expect both_ascents(edit app)[0] == "P1 ground to A1 20 m"
  expect both_descents(edit app)[0] == "R1 A1 to ground 20 m"
}
