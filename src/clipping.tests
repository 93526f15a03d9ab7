import extra/term_ui as ui
import extra/tui { Frame }
import ./app { App }
import ./ropes { Gear }
import ./samples { at, ladder }
import ./screens { escape, page_down, press, render, right }
import ./topo { Topo }

// No part of one of its lengths is another, or the number in a name. Only the full plan has a way
// down.
fn long_face() -> Topo {
  var sketch = Topo { ..ladder([6, 12, 18]), scale: 77.7 }
  sketch.gear = Gear { rope: 987.6, second_rope: 876.5, reserve: 45.6, cut: 456.7 }
  sketch.measure_climb(at(10, 18), 567.8)
  sketch
}

// What can be open: the editor, both plans, scrolled or not, each dialog, a notice, and the
// preview.
const showings: List<Text> = [
  "",
  "\t",
  page_down,
  "g",
  "\tg",
  page_down + "g",
  "m",
  "\tm654.9",
  "d[\r",
  "mx\r",
  "p",
  "p" + right,
]

fn screen_after(take app: App, keys: Str, size: (Int, Int)) -> Text {
  var session = ui.Session.new(size)
  session.send_keys("]]]" + keys, uses_alt: false)
  render(edit session, edit app).text()
}

// Each run of digits, with its point and its ~.
fn numbers_in(screen: Str) -> List<Text> {
  spaced = screen.char_list().map(c => if c is '~' | '.' | '0'..='9' { "{c}" } else { " " })
  spaced.join("")
    .words()
    .map(word => Text(word.trim_chars(".")))
    .filter(word => not word.is_empty())
}

fn cells_of(frame: Frame) -> List<List<Char>> {
  frame.text().lines().map(line => line.pad_end(frame.columns).char_list())
}

// The columns where each length starts and ends in a row of the screen.
fn lengths_in(row: [Char]) -> List<(Size, Size)> {
  var found = List<(Size, Size)>()
  for unit in 2..row.size {
    if not (row[unit - 2].is_digit() and row[unit - 1] == ' ' and row[unit] == 'm') { continue }
    gap = row[..unit - 1].find_last_where(c => c is not ('~' | '.' | '0'..='9')) else -1
    found.push((gap + 1, unit + 1))
  }

  found
}

// The dialog is 50 columns wide, and in the middle.
fn expect_only_reached_hidden(closed: [List<Char>], open: [List<Char>], columns: Int) {
  edge = (max(columns, 50) - 50) / 2
  top = open.find_last_where(row => row[edge] == '╭') else panic("there's a dialog")
  bottom = top + (open[top..].find_where(row => row[edge] == '╰') else panic("it has a border"))
  for y, row in closed {
    for (first, end) in lengths_in(row) {
      is_reached = top <= y <= bottom and first < edge + 50 and end > edge
      for x in first..end {
        if is_reached and edge <= x < edge + 50 { continue }
        expect open[y][x] == if is_reached { ' ' } else { row[x] }
      }
    }
  }
}

test "scrolling sideways never parts an estimate from its label" {
  expect from_column("R1 ~28.5 m", 3) == "~28.5 m"
  expect from_column("R1 ~28.5 m  R2 9 m", each(4..9)).trim() == "m  R2 9 m"
}

test "the preview leaves out a length at its right edge, and all but the unit at its left" {
  var app = App(Topo.blank()), session = ui.Session.new((29, 24))
  session.send_keys("KKrsam27.5\rKKrsaKKrsap", uses_alt: false)
  screen = render(edit session, edit app).text()
  row = screen.lines().find_where(line => line.contains("A1")) else panic("A1 is shown")
  expect screen.lines()[row] == " ◉A1   ├P1 27.5 m  ├R3     …"

  session.send_keys(right.repeat(3), uses_alt: false)
  expect render(edit session, edit app).text().lines()[row] == " m  ├R3 27.5 m  ├P1 27.5 m"
}

test "on any size of screen, a length is whole, with its ~, or isn't shown" {
  set_time_limit(120s)
  (app, keys, rows) = (App(long_face()), each(showings), each(3, 4, 6, 11, 24))
  whole = Set.of(numbers_in(screen_after(app, keys, (200, 80))) + ["1", "2", "3"])
  for columns in 1..=130 {
    shown = numbers_in(screen_after(app, keys, (columns, rows)))
    expect shown.filter(one => not whole.has(one)) == []
  }
}

test "no length is cut just after the screen changes its size" (sizes: [(u8, u8); 8]) {
  keys = page_down + each("g", "m")
  var app = App(long_face()), session = ui.Session.new((80, 12))
  whole = Set.of(numbers_in(screen_after(app, keys, (200, 80))) + ["1", "2", "3"])
  session.send_keys("]]]" + keys, uses_alt: false)
  for (columns, rows) in sizes {
    session.resize((columns % 131, rows % 31))
    expect numbers_in(render(edit session, edit app).text()).filter(one => not whole.has(one)) == []
  }
}

test "the ropes dialog doesn't take the ~ from the totals beside it" {
  var app = App(Topo.blank())
  screen = press(edit app, "KKrsam27.5\rKKrsaKKrsag")
  expect screen.count("67.5") == screen.count("~67.5 m")
  expect screen.contains("│27.5 m") and screen.count("│ ~20 m") == 2
  expect press(edit app, escape).count("~67.5 m") == 2
}

test "a dialog hides the lengths that it reaches, and leaves the others" {
  set_time_limit(120s)
  (keys, dialog, rows) = (each("", "\t", page_down), each("g", "m"), each(5, 9, 14, 24))
  var app = App(long_face())
  app.save_failure = each(none, "the disk is full")
  for columns in 30..=130 {
    var session = ui.Session.new((columns, rows)), shown = copy app
    session.send_keys("]]]" + keys, uses_alt: false)
    closed = cells_of(render(edit session, edit shown))
    session.send_keys(dialog, uses_alt: false)
    expect_only_reached_hidden(closed, cells_of(render(edit session, edit shown)), columns)
  }
}
