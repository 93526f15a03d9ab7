import ./samples { at, ladder, random_face, random_ledges }
import ./screens { escape, page_down, press, render, right }
import ./topo { Topo }

test "the edge of the face doesn't turn A12 into A1" {
  var sketch = Topo.blank()
  for row in 1..=12 { sketch.toggle_anchor(at(38, row)) }
  var app = App(sketch)
  expect press(edit app, "").count("×A1") == 1
}

test "the plans follow each change, and Tab shows the other one" {
  var app = App(ladder([7, 14]))
  screen = press(edit app, "")
  expect screen.contains("60 m rope: 1 up, 1 down") and screen.contains("50 m rope: 1 up, 2 down")
  expect screen.contains("R1  A2 to ground      ~28 m") and screen.contains(report.estimate_note)
  expect press(edit app, "\t").contains("R1  A2 to A1          ~14 m")
  expect press(edit app, "]a").contains("50 m rope: 1 up, no way down")
}

test "on any face, the screen lists the whole of the plan that's chosen" (
  seed: Int,
  is_shortened: Bool,
) {
  var app = App(each(random_face(seed), random_ledges(seed))), session = ui.Session.new((80, 50))
  if app.study.sketch.top() is none { return }
  if is_shortened { session.send_keys("\t", uses_alt: false) }
  screen = render(edit session, edit app).text()
  plan = if is_shortened { app.study.shortened } else { app.study.full }
  for remark in report.describe(plan, app.study.drawing) { expect screen.contains(remark.text) }
}

test "a long plan scrolls" {
  var app = App(ladder(List.filled_by(20, i => (i + 1) * 14)))
  expect not press(edit app, "").contains("R20")
  expect press(edit app, page_down.repeat(4)).contains("R20")
}

test "the preview scrolls, and Esc leaves it without printing" {
  var app = App(ladder([14, 28]))
  expect press(edit app, "p").contains("┌R1 ~28 m")
  expect press(edit app, page_down.repeat(3)).contains("Check it against the rock")
  expect not press(edit app, right.repeat(2)).contains("◉")
  expect press(edit app, escape).contains("Plans") and not app.prints_on_exit
}

test "? explains the keys" {
  var app = App(Topo.blank())
  expect press(edit app, "?").contains("so do H, J, K and L")
  screen = press(edit app, page_down)
  expect screen.contains("Changes are saved") and screen.contains("It's drawn as ↔")
  expect press(edit app, escape + "KKLJ").contains("Topo") and app.cursor == at(25, 5)
}
