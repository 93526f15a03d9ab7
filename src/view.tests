import extra/tui { Frame }
import ./lengths { Distance, number }
import ./report
import ./ropes { Gear }
import ./samples { at, ladder, random_face, random_ledges }
import ./screens {
  borrowed_note, both, both_ascents, both_descents, both_plans, clear_field, down, escape,
  ledge_keys, left, listed_plan, no_anchor, no_way_down, no_way_down_climb, page_down, press,
  render, right, shift_up, takes, up, walk_note,
}
import ./sheet
import ./storage
import ./topo { Line, Topo }

test "the arrows move the cursor, and the face scrolls to follow it" {
  var app = App(Topo.blank()), session = ui.Session.new((80, 24))
  expect press(edit app, up + right).contains("▒▒▒")
  expect app.cursor == at(21, 1)

  session.send_keys(shift_up.repeat(10))
  frame = render(edit session, edit app)
  expect app.cursor.row == 51 and not frame.text().contains("▒")
  expect frame.cursor is some((_, row)) and 0 < row < 20
}

test "the edge of the face doesn't turn A12 into A1" {
  var sketch = Topo.blank()
  for row in 1..=12 { sketch.toggle_anchor(at(38, row)) }
  var app = App(sketch)
  expect press(edit app, "").count("×A1") == 1
}

test "a line of rock is shown as it's stretched, and kept only if it's pinned" {
  var app = App(Topo.blank())
  expect press(edit app, up + "l" + right.repeat(3)).contains(" ════ ")
  expect not press(edit app, escape).contains("═")

  _ = press(edit app, "c" + up + "\r" + up + right + "\r\r")
  expect app.mode is :roaming
  expect app.study.sketch.lines == [
    Line { rock: :crack, from: at(23, 1), to: at(23, 2) },
    Line { rock: :crack, from: at(23, 2), to: at(24, 3) },
  ]
}

test "a route is drawn and marked, and each change can be undone and redone" {
  var app = App(Topo.blank())
  expect press(edit app, shift_up + "rsa").contains("◉A1")
  expect press(edit app, "u").contains("○S1")
  expect press(edit app, "uuu").contains("nothing to undo") and app.study.sketch == Topo.blank()
  expect press(edit app, "UUU").contains("◉A1")
  expect press(edit app, "uxU").contains("nothing to redo")
}

test "a refused change says why, until the next key" {
  var app = App(Topo.blank())
  expect press(edit app, "a").contains("go above the ground") and app.past.is_empty()
  expect not press(edit app, up).contains("go above the ground")
}

test "the brackets jump between the marks and the ground" {
  var app = App(ladder([7, 14]))
  _ = press(edit app, "]]]")
  expect app.cursor == at(10, 14)
  _ = press(edit app, "[[")
  expect app.cursor == at(10, 0)
}

test "the plans follow each change, and Tab shows the other one" {
  var app = App(ladder([7, 14]))
  screen = press(edit app, "")
  expect screen.contains("60 m rope: 1 up, 1 down") and screen.contains("50 m rope: 1 up, 2 down")
  expect screen.contains("R1  A2 to ground      ~28 m") and screen.contains(report.estimate_note)
  expect press(edit app, "\t").contains("R1  A2 to A1          ~14 m")
  expect press(edit app, "]a").contains("50 m rope: 1 up, no way down")
}

test "on any face, the screen lists the whole of the plan that's chosen" (
  seed: Int,
  is_shortened: Bool,
) {
  var app = App(each(random_face(seed), random_ledges(seed))), session = ui.Session.new((80, 50))
  if app.study.sketch.top() is none { return }
  if is_shortened { session.send_keys("\t", uses_alt: false) }
  screen = render(edit session, edit app).text()
  plan = if is_shortened { app.study.shortened } else { app.study.full }
  for remark in report.describe(plan, app.study.drawing) { expect screen.contains(remark.text) }
}

test "a long plan scrolls" {
  var app = App(ladder(List.filled_by(20, i => (i + 1) * 14)))
  expect not press(edit app, "").contains("R20")
  expect press(edit app, page_down.repeat(4)).contains("R20")
}

test "a measured climb loses its label, and gets it back when it's forgotten" {
  var app = App(ladder([7, 14]))
  expect press(edit app, "]").contains("~14 m up. The climb from ground to A1 is ~14 m.")
  expect press(edit app, "m").contains("The climb from ground to A1")
  expect press(edit app, "12.5\r").contains("The climb from ground to A1 is 12.5 m.")
  expect press(edit app, "m").contains("This replaces 12.5 m, from ground to A1.")
  expect press(edit app, "\x04").contains("The climb from ground to A1 is ~14 m.")
}

test "measuring a level traverse doesn't lengthen the pitch above it" {
  var app = App(Topo.blank())
  screen = press(edit app, "KKrsa{right.repeat(4)}rsaKK{up.repeat(3)}rsa[m12\r]")
  expect screen.contains("~46 m up. The climb from A2 to A3 is ~26 m.")
  (full, shortened) = both_plans(edit app)
  expect full.ends_with("R1 A3 to A2 ~26 m\nR2 A2 to ground ~20 m\nin all ~46 m")
  expect shortened.ends_with(no_way_down("A3 to A2, ~26 m", "~56", "~28"))
}

test "a level traverse still limits the swing back across it" {
  var app = App(Topo.blank())
  _ = press(edit app, "KKrsaKrs{right.repeat(4)}rsam20\r")
  expect app.study.survey.rappel(at(24, 15), at(20, 10)) is none
  (full, shortened) = both_plans(edit app)
  for plan in [full, shortened] {
    expect plan.ends_with(no_way_down("A3 to ground, ~30 m", "~64", "~32"))
  }
}

test "the level part of a measured climb doesn't lengthen the pitch above it" {
  var app = App(Topo.blank())
  screen = press(edit app, "KKrLLrsaKK{up.repeat(3)}rsa[m45\r]")
  expect screen.contains("~56 m up. The climb from A1 to A2 is ~26 m.")
  (full, shortened) = both_plans(edit app)
  for plan in [full, shortened] {
    expect plan.ends_with(no_way_down_climb("A1 to ground, ~45 m", "~94", "~47"))
  }
}

test "a rappel that's too long says that its length is the climb's, until it's measured" {
  var app = App(Topo.blank())
  (out, back) = (right.repeat(12) + up.repeat(6), left.repeat(12) + up.repeat(6))
  _ = press(edit app, "KKrsa{out}r{back}rsam34\r")
  (full, shortened) = both_plans(edit app)
  for plan in [full, shortened] {
    expect plan.ends_with(no_way_down_climb("A2 to A1, 34 m", "72", "36"))
  }

  page = sheet.lines(app.study).join("\n")
  for line in borrowed_note.lines() { expect page.count(line) == 2 }

  _ = press(edit app, "d[\r25\r")
  (full_now, shortened_now) = both_plans(edit app)
  expect full_now.ends_with("R1 A2 to A1 25 m\nR2 A1 to ground ~20 m\nin all ~45 m")
  expect shortened_now.ends_with(no_way_down("A2 to A1, 25 m", "54", "27"))
}

test "a descent that's found doesn't say where a length was borrowed from" {
  var app = App(Topo.blank())
  _ = press(edit app, "KKrsa".repeat(3) + "m27.5\r")
  (full, shortened) = both_plans(edit app)
  expect full.ends_with(
    "R1 A3 to A2 27.5 m\nR2 A2 to A1 ~20 m\nR3 A1 to ground ~20 m\nin all ~67.5 m"
  )
  expect shortened.ends_with(no_way_down_climb("A3 to A2, 27.5 m", "59", "30"))
}

test "a top with no anchor walks along its ledge to one, until the ledge is erased" {
  var app = App(Topo.blank())
  screen = press(edit app, "KKrs{ledge_keys("LLL")}a")
  walked = both("W1 S1 to A2 ~15 m\nR1 A2 to ground ~20 m\n{walk_note}")
  expect both_descents(edit app) == walked
  expect screen.contains("60 m rope: 1 up, 1 down") and screen.contains("○{"↔".repeat(14)}×")

  page = sheet.lines(app.study).join("\n")
  expect page.contains("○{"↔".repeat(14)}×") and page.contains("↔ walk")
  expect page.count("┌W1 ~15 m, R1 ~20 m") == 2

  _ = press(edit app, "Hx")
  expect both_descents(edit app) == both(no_anchor)
  _ = press(edit app, "u")
  expect both_descents(edit app) == walked
}

test "a ledge in two lines is walked if they're side by side, whatever is drawn across it" {
  var app = App(Topo.blank())
  _ = press(edit app, "KKrs{ledge_keys(right.repeat(7))}{right}{ledge_keys(right.repeat(7))}a")
  _ = press(edit app, each("", "H{down}c{up}{up}\r\r"))
  expect both_descents(edit app) == both("W1 S1 to A2 ~15 m\nR1 A2 to ground ~20 m\n{walk_note}")
}

test "a ledge isn't walked across a gap, or a step down" {
  (gap, width) = each((right + right, 6), (right + down, 7))
  var app = App(Topo.blank())
  _ = press(edit app, "KKrs{ledge_keys(right.repeat(7))}{gap}{ledge_keys(right.repeat(width))}a")
  expect both_descents(edit app) == both(no_anchor)
}

test "the shortened rope may need a walk where the full one doesn't" {
  var app = App(Topo.blank())
  _ = press(edit app, "KK{up.repeat(3)}rsaKKrsaJJ{ledge_keys(right.repeat(12))}a{down.repeat(7)}a")
  expect both_descents(edit app)[0] == "R1 A4 to A2 ~20 m\nR2 A2 to ground ~26 m\nin all ~46 m"
  screen = press(edit app, "\t")
  expect screen.contains("50 m rope: 1 up, 3 down") and screen.contains("↔")
  listed: List<Text> = [
    "Down: rappels, at most 23 m",
    "R1  A4 to A2          ~20 m",
    "W1  A2 to A3          ~12 m",
    "R2  A3 to A1          ~14 m",
    "R3  A1 to ground      ~12 m",
    "    rappels in all    ~46 m",
    walk_note,
  ]
  expect listed_plan(screen).ends_with(listed.map(line => line.words().list().join(" ")).join("\n"))
  for line in listed { expect screen.contains(line) }
}

test "a ramp to the ground is walked off, until a measurement shows it to be too steep" {
  var app = App(Topo.blank())
  screen = press(edit app, "KKrsa{ledge_keys("LLLLJJ")}")
  expect screen.count("rope: 1 up, walk off") == 2
  _ = press(edit app, each("", "g\t60\r"))
  (full, shortened) = both_plans(edit app)
  for plan in [full, shortened] {
    expect plan.ends_with("Down: on foot\nW1 A1 to ground ~29 m\n{walk_note}")
  }

  screen_now = press(edit app, "g\t{clear_field}\r]m21\rLLJ")
  expect screen_now.contains("~11 m up. This ledge is too steep to walk.")
  expect both_descents(edit app) == both("R1 A1 to ground 21 m")
}

test "a ramp that's a column too narrow is only drawn" {
  var app = App(Topo.blank())
  screen = press(edit app, "KKrsa{ledge_keys("LLLLJJ" + left)}KHH{right}")
  expect screen.contains("~10 m up. This ledge is too steep to walk.")
  expect both_descents(edit app) == both("R1 A1 to ground ~20 m")
}

test "a walk may go above the top, and isn't listed where there's no way down" {
  var app = App(Topo.blank())
  _ = press(edit app, "KKrs{ledge_keys(right.repeat(8) + up.repeat(3))}a")
  expect both_descents(edit app) == [
    "W1 S1 to A2 ~10 m\nR1 A2 to ground ~26 m\n{walk_note}",
    no_way_down("A2 to ground, ~26 m", "~56", "~28"),
  ]
}

test "a rappel doesn't land on a ledge without an anchor" {
  var app = App(Topo.blank())
  _ = press(edit app, "KKKKrsaJJH{ledge_keys("LLLL")}a")
  expect both_descents(edit app) == both(no_way_down("A2 to ground, ~40 m", "~84", "~42"))
  expect not sheet.lines(app.study).any(line => line.contains("↔"))
}

test "a walk goes to the nearest anchor that the ropes reach the ground from" {
  var app = App(Topo.blank())
  _ = press(edit app, "KKrs{ledge_keys(right.repeat(16))}a{left.repeat(7)}a")
  expect both_descents(edit app) == both("W1 S1 to A2 ~9 m\nR1 A2 to ground ~20 m\n{walk_note}")
  _ = press(edit app, "dJJ\r30\r]]]dJJ\r20\r")
  expect both_descents(edit app) == both("W1 S1 to A3 ~16 m\nR1 A3 to ground 20 m\n{walk_note}")
  _ = press(edit app, "g\t60\r")
  expect both_descents(edit app)
    == both("W1 S1 to A2 ~9 m\nR1 A2 to ground 30 m\n{walk_note}\nTie both ropes together.")
}

test "a walk back along a measured traverse has its width" {
  var app = App(Topo.blank())
  _ = press(edit app, "KKrs{right.repeat(4)}rsm12\r{ledge_keys("HH")}a")
  expect both_descents(edit app) == both("W1 S3 to A1 ~18 m\nR1 A1 to ground ~20 m\n{walk_note}")
}

test "a walk that's longer than the ropes doesn't change how they're rigged" {
  var app = App(Topo.blank())
  _ = press(edit app, "KKrs{ledge_keys("L".repeat(20))}ag\t60\r")
  expect both_descents(edit app)
    == both("W1 S1 to A2 ~100 m\nR1 A2 to ground ~20 m\n{walk_note}\nDouble either rope.")
}

test "a pitch that's too long says what lead rope it takes, whatever the second rope" {
  var app = App(Topo.blank())
  _ = press(edit app, "KKrsm61\r" + each("", "g\t70\r"))
  expect both_ascents(edit app)
    == both("None. This pitch is too long:\nground to S1, 61 m\nIt takes a lead rope of 63 m.")
  expect both_descents(edit app) == both(no_anchor)
  expect sheet.lines(app.study).join("\n").count("It takes a lead rope of 63 m.") == 2

  _ = press(edit app, "g{clear_field}63\r")
  expect both_ascents(edit app)[0] == "P1 ground to S1 61 m"
}

test "a rappel that's too long says what ropes it takes, until the plan has them" {
  var app = App(Topo.blank())
  _ = press(edit app, "KKrsam31\r" + each("", "g{clear_field}65\r"))
  too_long = no_way_down_climb("A1 to ground, 31 m", "66", "33")
  expect both_ascents(edit app) == both("P1 ground to A1 31 m")
  expect both_descents(edit app) == both(too_long)
  page = sheet.lines(app.study).join("\n")
  for line in too_long.lines() { expect page.count(line) == 2 }

  _ = press(edit app, "g{clear_field}66\r")
  expect both_descents(edit app) == ["R1 A1 to ground 31 m", too_long]
  _ = press(edit app, "g{clear_field}33\t33\r")
  expect both_descents(edit app) == ["R1 A1 to ground 31 m\nTie both ropes together.", too_long]
}

test "the reserve counts on both strands, and each figure is rounded up by itself" {
  (reserve, one, two) = each(("2", "65", "33"), ("0", "61", "31"), ("5", "71", "36"))
  var app = App(Topo.blank())
  _ = press(edit app, "KKrsam40\rd[\r30.2\rg\t\t{clear_field}{reserve}\r")
  expect both_descents(edit app) == both(no_way_down("A1 to ground, 30.2 m", one, two))
}

test "the shortened plan says how much rope has to be left, and adds nothing for what's lost" {
  var app = App(Topo.blank())
  screen = press(edit app, "KKrsam20\rKKrsam20\rKKrsam27.5\r")
  expect screen.contains("50 m rope: 2 up, no way down")
  expect both_descents(edit app) == [
    "R1 A3 to A2 27.5 m\nR2 A2 to A1 20 m\nR3 A1 to ground 20 m\nin all 67.5 m",
    no_way_down_climb("A3 to A2, 27.5 m", "59", "30"),
  ]
}

test "with two ropes and no way up or down, each part ends with the rope that it takes" {
  var app = App(Topo.blank())
  _ = press(edit app, "g\t60\rKKrsam70.5\r")
  expect both_ascents(edit app)
    == both("None. This pitch is too long:\nground to A1, 70.5 m\nIt takes a lead rope of 73 m.")
  expect both_descents(edit app) == both(no_way_down_climb("A1 to ground, 70.5 m", "145", "73"))
}

test "the rope is for the shortest rappel that a walk leads to" {
  var app = App(Topo.blank())
  _ = press(edit app, "KKrsm35\r{ledge_keys(right.repeat(16))}a{left.repeat(7)}a")
  _ = press(edit app, "dJJ\r35\r]]]dJJ\r31\r")
  expect both_descents(edit app) == both(no_way_down("A3 to ground, 31 m", "66", "33"))
  _ = press(edit app, "g{clear_field}66\r")
  expect both_descents(edit app)[0] == "W1 S1 to A3 ~16 m\nR1 A3 to ground 31 m\n{walk_note}"
}

test "a rope is given even if it's too long to enter" {
  var app = App(Topo.blank())
  _ = press(edit app, "KKrsam10000\rg\t\t{clear_field}10000\r")
  for lines in both_ascents(edit app) { expect lines.ends_with("It takes a lead rope of 20000 m.") }
  for lines in both_descents(edit app) { expect lines.ends_with(takes("40000", "20000")) }
}

test "a rappel beside a pitch of nine rows isn't a meter longer than the pitch" {
  for (pitch, descent) in [
    ("28", Text("W1 S1 to A2 ~10 m\nR1 A2 to ground ~28 m\n{walk_note}")),
    ("28.1", no_way_down("A2 to ground, ~29 m", "~62", "~31")),
  ] {
    var app = App(Topo.blank())
    _ = press(edit app, "K{up.repeat(4)}rsm{pitch}\rlLL\r{escape}a")
    expect both_descents(edit app)[0] == descent
  }
}

test "measuring a traverse five rows below a rappel leaves the descent as it was" {
  var app = App(Topo.blank())
  _ = press(edit app, "KrsaKaJ{right.repeat(4)}rsK{up}{up}rsLL{up}{up}rsm20\rHHK{up}rsa")
  descent = "R1 A6 to A3 ~24 m\nR2 A3 to ground ~20 m\nin all ~44 m"
  expect both_descents(edit app)[0] == descent
  _ = press(edit app, "JJJm15\r")
  expect both_descents(edit app)[0] == descent
  expect both_ascents(edit app)[0] == "P1 ground to S4 ~39 m\nP2 S4 to A6 ~36 m\nin all ~75 m"
}

test "the ropes dialog doesn't take the ~ from the totals beside it" {
  var app = App(Topo.blank())
  screen = press(edit app, "KKrsam27.5\rKKrsaKKrsag")
  expect screen.count("67.5") == screen.count("~67.5 m")
  expect screen.contains("│27.5 m") and screen.count("│ ~20 m") == 2
  expect press(edit app, escape).count("~67.5 m") == 2
}

// No part of one of its lengths is another, or the number in a name. Only the full plan has a way
// down.
fn long_face() -> Topo {
  var sketch = Topo { ..ladder([6, 12, 18]), scale: 77.7 }
  sketch.gear = Gear { rope: 987.6, second_rope: 876.5, reserve: 45.6, cut: 456.7 }
  sketch.measure_climb(at(10, 18), 567.8)
  sketch
}

// What can be open: the editor, both plans, scrolled or not, each dialog, a notice, and the
// preview.
const showings: List<Text> = [
  "",
  "\t",
  page_down,
  "g",
  "\tg",
  page_down + "g",
  "m",
  "\tm654.9",
  "d[\r",
  "mx\r",
  "p",
  "p" + right,
]

// Each run of digits, with its point and its ~.
fn numbers_in(screen: Str) -> List<Text> {
  spaced = screen.char_list().map(c => if c is '~' | '.' | '0'..='9' { "{c}" } else { " " })
  spaced.join("")
    .words()
    .map(word => Text(word.trim_chars(".")))
    .filter(word => not word.is_empty())
}

fn screen_after(take app: App, keys: Str, size: (Int, Int)) -> Text {
  var session = ui.Session.new(size)
  session.send_keys("]]]" + keys, uses_alt: false)
  render(edit session, edit app).text()
}

test "on any size of screen, a length is whole, with its ~, or isn't shown" {
  set_time_limit(120s)
  (app, keys, rows) = (App(long_face()), each(showings), each(3, 4, 6, 11, 24))
  whole = Set.of(numbers_in(screen_after(app, keys, (200, 80))) + ["1", "2", "3"])
  for columns in 1..=130 {
    shown = numbers_in(screen_after(app, keys, (columns, rows)))
    expect shown.filter(one => not whole.has(one)) == []
  }
}

test "nor is a length cut just after the screen changes its size" (sizes: [(u8, u8); 8]) {
  keys = page_down + each("g", "m")
  var app = App(long_face()), session = ui.Session.new((80, 12))
  whole = Set.of(numbers_in(screen_after(app, keys, (200, 80))) + ["1", "2", "3"])
  session.send_keys("]]]" + keys, uses_alt: false)
  for (columns, rows) in sizes {
    session.resize((columns % 131, rows % 31))
    expect numbers_in(render(edit session, edit app).text()).filter(one => not whole.has(one)) == []
  }
}

// The columns where each length starts and ends in a row of the screen.
fn lengths_in(row: [Char]) -> List<(Size, Size)> {
  var found = List<(Size, Size)>()
  for unit in 2..row.size {
    if not (row[unit - 2].is_digit() and row[unit - 1] == ' ' and row[unit] == 'm') { continue }
    gap = row[..unit - 1].find_last_where(c => c is not ('~' | '.' | '0'..='9')) else -1
    found.push((gap + 1, unit + 1))
  }

  found
}

// The dialog is 50 columns wide, and in the middle.
fn expect_only_reached_hidden(closed: [List<Char>], open: [List<Char>], columns: Int) {
  edge = (max(columns, 50) - 50) / 2
  top = open.find_last_where(row => row[edge] == '╭') else panic("there's a dialog")
  bottom = top + (open[top..].find_where(row => row[edge] == '╰') else panic("it has a border"))
  for y, row in closed {
    for (first, end) in lengths_in(row) {
      is_reached = top <= y <= bottom and first < edge + 50 and end > edge
      for x in first..end {
        if is_reached and edge <= x < edge + 50 { continue }
        expect open[y][x] == if is_reached { ' ' } else { row[x] }
      }
    }
  }
}

fn cells_of(frame: Frame) -> List<List<Char>> {
  frame.text().lines().map(line => line.pad_end(frame.columns).char_list())
}

test "a dialog hides the lengths that it reaches, and leaves the others" {
  set_time_limit(120s)
  (keys, dialog, rows) = (each("", "\t", page_down), each("g", "m"), each(5, 9, 14, 24))
  var app = App(long_face())
  app.save_failure = each(none, "the disk is full")
  for columns in 30..=130 {
    var session = ui.Session.new((columns, rows)), shown = copy app
    session.send_keys("]]]" + keys, uses_alt: false)
    closed = cells_of(render(edit session, edit shown))
    session.send_keys(dialog, uses_alt: false)
    expect_only_reached_hidden(closed, cells_of(render(edit session, edit shown)), columns)
  }
}

test "the rest of a measured rappel is as long as the difference" {
  var app = App(Topo.blank())
  _ = press(edit app, "KKrsaKKrsadJJJJ\r55\rKKKKd[\r20\r")
  expect both_ascents(edit app)[0] == "P1 ground to A2 ~55 m"
  expect both_descents(edit app) == both(no_way_down("A1 to ground, ~35 m", "~74", "~37"))
  _ = press(edit app, "]dJJJJ\r48\r")
  expect both_descents(edit app)[0] == "R1 A2 to A1 20 m\nR2 A1 to ground ~28 m\nin all ~48 m"
}

test "a pitch is as long as a measured rappel, less the pitch below it" {
  var app = App(Topo.blank())
  _ = press(edit app, "KKrsam8\rKKrsadJJJJ\r58\r")
  expect both_ascents(edit app) == [
    "P1 ground to A2 ~58 m",
    "None. This pitch is too long:\nA1 to A2, ~50 m\nIt takes a lead rope of ~52 m.",
  ]
  expect both_descents(edit app) == both(no_way_down("A2 to A1, ~50 m", "~104", "~52"))
}

test "two stretches share what's left of a measured rappel" {
  var app = App(Topo.blank())
  _ = press(edit app, "KKrsaKKrsaKKrsadJJJJJJ\r80\rKKKKKKd[\r20\r")
  for row in [10, 20] {
    expect app.study.survey.rappel(at(20, row), at(20, row - 10))?.label() == "~30 m"
  }

  expect both_descents(edit app)[0].ends_with(", ~30 m\n{takes("~64", "~32")}")
}

test "a borrowed length is as long as a measured rappel, less the other pitch" {
  var app = App(Topo.blank())
  _ = press(edit app, "KKrsam20\rKKrsam20\rdJJJJ\r55\r")
  expect both_ascents(edit app)[0] == "P1 ground to A2 40 m"
  for row in [10, 20] {
    expect app.study.survey.rappel(at(20, row), at(20, row - 10))?.label() == "~35 m"
  }

  expect both_descents(edit app)[0].ends_with(", ~35 m\n{takes("~74", "~37")}")
}

test "measuring a rappel as the sum of its pitches leaves the descent as it was" {
  var app = App(Topo.blank())
  _ = press(edit app, "Krsam27\rKKKrsam27\r" + each("", "dJJJJ\r54\r"))
  expect both_descents(edit app)[0] == "R1 A2 to A1 27 m\nR2 A1 to ground 27 m\nin all 54 m"
}

test "pitches that fall a meter short of a measured rappel each gain that meter" {
  var app = App(Topo.blank())
  _ = press(edit app, "KKKrsam20\rKKKrsam20\rdJJJJJJ\r41\r")
  expect both_descents(edit app) == both("R1 A2 to A1 ~21 m\nR2 A1 to ground ~21 m\nin all ~42 m")
}

test "the difference of two rappels in one line is the estimate, however unevenly it's drawn" {
  var app = App(Topo.blank())
  _ = press(edit app, "KrsadJ\r27\rKKK{up.repeat(3)}rsadJJJJ\r54\r")
  expect both_ascents(edit app)[0] == "P1 ground to A2 ~54 m"
  expect both_descents(edit app)[0] == "R1 A2 to A1 ~27 m\nR2 A1 to ground 27 m\nin all ~54 m"
}

test "a length that can't be read changes nothing, and stays to be corrected" {
  var app = App(ladder([7]))
  expect press(edit app, "m" + each("", "0", "q", "1,5") + "\r").contains("Enter meters from")
  expect app.mode is :measuring(_, _, _) and app.past.is_empty()
  _ = press(edit app, escape)
  expect app.mode is :roaming and app.past.is_empty()
}

test "a rappel is measured from an anchor to where it lands" {
  var app = App(ladder([7, 14]))
  expect press(edit app, "d").contains("A rappel starts at an anchor.")
  expect press(edit app, "]]d" + up + "\r").contains("A rappel ends at a lower anchor")
  expect press(edit app, "[[[\r").contains("The rappel from A2 to ground")
  expect press(edit app, "26\r").contains("R1  A2 to ground       26 m")
}

test "the user is told when a change takes a measurement with it" {
  var app = App(ladder([7]))
  expect press(edit app, "]d[\r15\r]a").contains("That also removed 1 measurement.")
  expect press(edit app, "u").contains("R1  A1 to ground       15 m")
}

test "a measured climb outlasts its stance, and goes with a notice once the route leaves its end" {
  var app = App(Topo.blank())
  expect not press(edit app, "KKrsam25\rKKrsa[x").contains("removed")
  expect sheet.lines(app.study).has("  climb from ground to unmarked spot: 25 m")
  expect press(edit app, "").contains("P1  ground to A1      ~45 m")

  // The bend goes too, but the route is straight, and still passes through there.
  expect not press(edit app, "x").contains("removed") and app.study.sketch.climbs.size == 1
  expect press(edit app, "Lb").contains("That also removed 1 measurement.")
  expect not sheet.lines(app.study).has("Measured")
}

test "the plans are made for the ropes in the form" {
  var app = App(ladder([20]))
  expect press(edit app, "").contains("60 m rope: 1 up, no way down")
  screen = press(edit app, "g" + clear_field + "70\t50\t\t" + clear_field + "15\r")
  expect screen.contains("70 + 50 m ropes: 1 up, 1 down") and screen.contains("55 + 35 m ropes")
}

test "the rope to double isn't named by what's left of it, which may be the other's length" {
  (first, second, advice) = each(
    ("60", "50", "Double the longer rope."),
    ("50", "60", "Double the longer rope."),
    ("60", "60", "Double either rope."),
  )
  var app = App(Topo.blank())
  _ = press(edit app, "KKrsad[\r23\rg{clear_field}{first}\t{second}\r")
  (full, shortened) = both_plans(edit app)
  expect shortened.ends_with("R1 A1 to ground 23 m\n{advice}")
  expect full.ends_with("R1 A1 to ground 23 m\n{advice}")
  expect sheet.lines(app.study).join("\n").count(advice) == 2
}

test "one plan may tie the ropes together, and the other double the longer" {
  var app = App(Topo.blank())
  _ = press(edit app, "KKrsa".repeat(3) + "g\t50\r")
  (full, shortened) = both_plans(edit app)
  expect full.count("\nR") == 2 and full.ends_with("\nTie both ropes together.")
  expect shortened.ends_with(
    "R1 A3 to A2 ~20 m\nR2 A2 to A1 ~20 m\nR3 A1 to ground ~20 m\nin all ~60 m\nDouble the longer rope."
  )
}

test "each length in the form goes where its title says" (gear: Gear, scale: Distance) {
  var app = App(ladder([20]))
  fields: List<(Text, Text)> = [
    ("Rope", number(gear.rope)),
    ("Second rope, if any", if gear.second_rope is some(meters) { number(meters) } else { "" }),
    ("Reserve", number(gear.reserve)),
    ("Lost from a shortened rope", number(gear.cut)),
    ("Height of one row", number(scale)),
  ]
  screen = press(edit app, "g" + fields.map(field => clear_field + field.1).join("\t"))
  for (title, typed) in fields { expect screen.contains("│ {title.pad_end(29)}{typed} ") }
  _ = press(edit app, "\r")
  expect app.study.sketch.gear == gear and app.study.sketch.scale == scale
}

test "a form with a mistake stays open, and Esc discards it" {
  var app = App(ladder([20]))
  expect press(edit app, "g5\tx\r").contains("The second rope has to be")
  expect press(edit app, escape).contains("60 m rope") and app.past.is_empty()
  expect not press(edit app, "g").contains("605")
}

test "the preview scrolls, and Esc leaves it without printing" {
  var app = App(ladder([14, 28]))
  expect press(edit app, "p").contains("┌R1 ~28 m")
  expect press(edit app, page_down.repeat(3)).contains("Check it against the rock")
  expect not press(edit app, right.repeat(2)).contains("◉")
  expect press(edit app, escape).contains("Plans") and not app.prints_on_exit
}

test "? explains the keys" {
  var app = App(Topo.blank())
  expect press(edit app, "?").contains("so do H, J, K and L")
  screen = press(edit app, page_down)
  expect screen.contains("Changes are saved") and screen.contains("It's drawn as ↔")
  expect press(edit app, escape + "KKLJ").contains("Topo") and app.cursor == at(25, 5)
}

// Several keys each, so that a short list of them gets somewhere.
table Action  | keys: Str {
  climb       | "Krsa"
  wander      | "KLr"
  veer        | "\x1b[A\x1b[Dr"
  traverse    | "Hrs"
  side_anchor | "\x1b[C\x1b[Ca"
  down        | "J"
  back        | "["
  forward     | "]"
  start       | "JJJJr"
  bend        | "\x1b[Db"
  stance      | "s"
  erase       | "x"
  crack       | "cKL\r\r"
  ledge       | "lLL\r\r"
  ramp        | "lHHJ\r\r"
  short_climb | "m0.1\r\x1b"
  long_climb  | "m10000\r\x1b"
  rappel      | "d[\r27.9\r\x1b"
  second_rope | "g\t\x1545\r"
  undo        | "u"
  redo        | "U"
  other_plan  | "\t"
  preview     | "p\x1b[C\x1b"
}

test "whatever is typed, the topo can be read back, and undone to the start" (
  actions: List<Action>,
  columns: u8,
  rows: u8,
) {
  var app = App(Topo.blank()), session = ui.Session.new((columns % 100, rows % 30))
  for action in actions.first_items(25) {
    session.send_keys(action.keys, uses_alt: false)
    _ = render(edit session, edit app)
    expect storage.from_json(storage.to_json(app.study.sketch)) == app.study.sketch
  }

  while not app.past.is_empty() { app.undo() }
  expect app.study.sketch == Topo.blank()
}

test "what's left of a measured rappel is shared as its rows are drawn" {
  var app = App(Topo.blank())
  _ = press(edit app, "KrsaKKKrsaKKrsadJJJJJJ\r80\rKKKKKKd[\r20\r")
  expect both_ascents(edit app)[0]
    == "P1 ground to A1 ~15 m\nP2 A1 to A2 ~45 m\nP3 A2 to A3 ~20 m\nin all ~80 m"
  expect both_descents(edit app)[0] == no_way_down("A2 to A1, ~45 m", "~94", "~47")
}

test "forgetting a part of a measured rappel shares the whole evenly again, until that's undone" {
  var app = App(Topo.blank())
  screen = press(edit app, "KKrsaKKrsadJJJJ\r55\rKKKKd[\r20\r]d[\r")
  expect screen.contains("This replaces 20 m, from A2 to A1.")
  _ = press(edit app, "d[\r\x04")
  expect both_descents(edit app)[0] == "R1 A2 to A1 ~28 m\nR2 A1 to ground ~28 m\nin all ~56 m"
  _ = press(edit app, "u")
  expect both_descents(edit app)[0] == no_way_down("A1 to ground, ~35 m", "~74", "~37")
}

test "a ramp beside the rest of a measured rappel needs a column for each meter of that" {
  ramp = "KKrsaKKrsadJJJJ\r55\rKKKKd[\r20\rlLLLLLLLJJ"
  var wide = App(Topo.blank()), narrow = App(Topo.blank())
  _ = press(edit wide, "{ramp}\r\r")
  expect both_descents(edit wide)[0] == "R1 A2 to A1 20 m\nW1 A1 to ground ~69 m\n{walk_note}"

  screen = press(edit narrow, "{ramp}{left}\r\r")
  expect screen.contains("On the ground. This ledge is too steep to walk.")
  expect both_descents(edit narrow)[0] == no_way_down("A1 to ground, ~35 m", "~74", "~37")
}

test "a measured rappel keeps its length where a part of it was measured as longer" {
  var app = App(Topo.blank())
  _ = press(edit app, "KKrsaKKrsadJJJJ\r25\rKKKKd[\r27\r")
  expect both_descents(edit app)
    == ["R1 A2 to ground 25 m", no_way_down("A2 to ground, 25 m", "54", "27")]
}

test "rows that are drawn too long aren't shrunk, so a height may exceed a measured rappel" {
  var app = App(Topo.blank())
  screen = press(edit app, "KKrsam8\rKKrsadJJJJ\r58\r]]")
  expect screen.contains("~70 m up. The climb from A1 to A2 is ~50 m.")
  expect both_ascents(edit app)[0] == "P1 ground to A2 ~58 m"
}

test "a measured climb keeps its length after a new bend" {
  var app = App(Topo.blank())
  _ = press(edit app, "KKrsam20\rJLLb")
  expect app.study.sketch.route.size == 3
  expect both_ascents(edit app)[0] == "P1 ground to A1 20 m"
  expect both_descents(edit app)[0] == "R1 A1 to ground 20 m"
}

test "an anchor that's removed and put back has lost its measured rappel" {
  var app = App(Topo.blank())
  _ = press(edit app, "KKrsadJJ\r35\r]aa")
  expect both_descents(edit app)[0] == "R1 A1 to ground ~20 m"
}

test "the preview leaves out a length at its right edge, and all but the unit at its left" {
  var app = App(Topo.blank()), session = ui.Session.new((29, 24))
  session.send_keys("KKrsam27.5\rKKrsaKKrsap", uses_alt: false)
  screen = render(edit session, edit app).text()
  row = screen.lines().find_where(line => line.contains("A1")) else panic("A1 is shown")
  expect screen.lines()[row] == " ◉A1   ├P1 27.5 m  ├R3     …"

  session.send_keys(right.repeat(3), uses_alt: false)
  expect render(edit session, edit app).text().lines()[row] == " m  ├R3 27.5 m  ├P1 27.5 m"
}
