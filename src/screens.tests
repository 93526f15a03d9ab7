// Types keys into the editor and reads its screen, for the tests of several modules. A Session runs
// the view with no terminal.
import extra/term_ui as ui
import extra/tui { Frame }
import ./app { App }
import ./report
import ./view

pub const up = "\x1b[A"
pub const down = "\x1b[B"
pub const left = "\x1b[D"
pub const right = "\x1b[C"
pub const shift_up = "\x1b[1;2A"
pub const page_down = "\x1b[6~"
pub const clear_field = "\x15"
pub const escape = "\x1b"

pub const walk_note = "W is a walk along a ledge."
pub const no_anchor = "None. The top has no anchor."
pub const borrowed_note = "That's the length of the climb.\nMeasure the rappel to be sure."

pub fn render(edit session: ui.Session, edit app: App) -> Frame {
  session.render((edit provider) => with ui.View = edit provider { view.show(edit app) })
}

// Returns the text on the screen after these keys are typed.
pub fn press(edit app: App, keys: Str) -> Text {
  var session = ui.Session.new((80, 24))
  session.send_keys(keys, uses_alt: false)
  render(edit session, edit app).text()
}

// Draws a ledge from the cursor, and leaves the cursor at its end.
pub fn ledge_keys(moves: Str) -> Text { "l{moves}\r\r" }

// The full plan and the shortened one as the screen shows them, with one space between words.
pub fn both_plans(edit app: App) -> (Text, Text) {
  full = listed_plan(press(edit app, ""))
  shortened = listed_plan(press(edit app, "\t"))
  _ = press(edit app, "\t")
  (full, shortened)
}

// The plan is in the panel on the right, from below its rule to the last four lines.
pub fn listed_plan(screen: Str) -> Text {
  rows = screen.lines()
  note = rows.find_where(row => row.contains(report.estimate_note)) else panic("there's a plan")
  inside = rows[note + 2..rows.size - 4].map(row => {
    parts = row.split_text("│").list()
    Text(parts[parts.size - 2].words().list().join(" "))
  })

  Text(inside.join("\n").trim_end())
}

// What both plans list below "Up: ", from its second line on.
pub fn both_ascents(edit app: App) -> List<Text> {
  (full, shortened) = both_plans(edit app)
  [full, shortened].map(plan => Text(plan.cut_text("\n\nDown: ").0.cut('\n').1 else ""))
}

// What both plans list below "Down: ", from its second line on.
pub fn both_descents(edit app: App) -> List<Text> {
  (full, shortened) = both_plans(edit app)
  [full, shortened].map(plan => Text(plan.cut_text("Down: ").1?.cut('\n').1 else ""))
}

pub fn both(lines: Str) -> List<Text> { [lines, lines] }

// The lines for a rappel that's too long, with the one rope and the two that it takes.
pub fn no_way_down(leg: Str, one: Str, two: Str) -> Text {
  "None. This rappel is too long:\n{leg}\n{takes(one, two)}"
}

// The same, where its length is borrowed.
pub fn no_way_down_climb(leg: Str, one: Str, two: Str) -> Text {
  no_way_down("{leg}\n{borrowed_note}", one, two)
}

// The last two lines below a rappel that's too long.
pub fn takes(one: Str, two: Str) -> Text {
  "It takes one rope of {one} m,\nor two of {two} m tied together."
}
