// What the screen shows, and what each key does.
import extra/term_ui as ui
import extra/tui { Key, Style }
import ./app { App, Subject, Tool }
import ./face
import ./grid { Cell }
import ./help
import ./lengths { with_unit }
import ./report { Tone }
import ./sheet
import ./topo { Rock }

// How many cells Shift and an arrow move the cursor.
const stride = 5

const plans_width = 37

const first_steps = "Move up the face with the arrows, and press r at each turn of the route. Mark its stances with s, and its anchors with a."

// Each has a letter too, since some terminals don't send Shift with an arrow.
const arrows: List<(Key, Char, Int, Int)> = [
  (:left, 'H', -1, 0),
  (:right, 'L', 1, 0),
  (:up, 'K', 0, 1),
  (:down, 'J', 0, -1),
]

const pens: List<(Char, Rock)> = [('c', :crack), ('l', :ledge), ('o', :roof), ('e', :edge)]

const tools: List<(Char, Tool)> = [
  ('r', :route),
  ('b', :bend),
  ('s', :stance),
  ('a', :anchor),
  ('x', :eraser),
]

// This runs again after every key or timer, so change the state only inside a handler, such as
// `if ui.is_pressed(…)`.
pub fn show(edit app: App) {
  ui.intercept_keys(_ => {
    app.notice.clear()
    false
  })

  if app.save_failure is some(reason) {
    ui.text("Not saved: {reason}", style: Style { color: :red, reverse: true })
  }

  if app.mode is not (:previewing(_) | :reading_help) { editor(app) }
  mode = copy app.mode
  match mode {
    :roaming => roaming_keys(edit app)
    :drawing(rock, from) => drawing_keys(edit app, rock, from)
    :aiming(from) => aiming_keys(edit app, from)
    :measuring(subject, from, to) => length_dialog(edit app, subject, from, to)
    :choosing_gear => gear_dialog(edit app)
    :reading_help => help_page(edit app)
    :previewing(lines) => preview(edit app, lines)
  }
}

fn editor(app: App) {
  ui.row(height: :fill, () => {
    ui.panel("Topo", width: :fill, () => ui.canvas((edit frame) => face.paint(edit frame, app)))
    ui.panel("Plans (Tab to switch)", width: :fixed(plans_width), () => plans(app))
  })

  if app.notice.is_empty() {
    ui.label(report.describe_cell(app.study, app.cursor))
  } else {
    ui.label(app.notice, style: Style { color: :yellow, bold: true })
  }
}

table tone_style(tone: Tone) -> Style {
  :heading  => Style { bold: true }
  :plain    => Style {}
  :estimate => Style { color: :yellow }
  :warning  => Style { color: :red }
}

fn plans(app: App) {
  study = app.study
  if study.sketch.top() is none { return ui.text(first_steps) }

  ui.text(report.summary(study.full), style: Style { reverse: not app.shows_shortened })
  ui.text(report.summary(study.shortened), style: Style { reverse: app.shows_shortened })
  ui.label(report.estimate_note, style: tone_style(:estimate))
  ui.separator()
  plan = if app.shows_shortened { study.shortened } else { study.full }
  ui.scroll("legs", takes_focus: false, () => {
    for remark in report.describe(plan, study.drawing) {
      ui.text(remark.text, style: tone_style(remark.tone))
    }
  })
}

fn hints(first: Str, second: Str) {
  ui.label(first, style: Style { dim: true })
  ui.label(second, style: Style { dim: true })
}

fn cursor_keys(edit app: App) {
  for (key, letter, right, up) in arrows {
    if ui.is_pressed(key) { app.move_cursor(right, up) }
    if ui.is_pressed(key, mods: :shift) or ui.is_pressed(:char(letter)) {
      app.move_cursor(right * stride, up * stride)
    }
  }

  if ui.is_pressed(:char(']')) { app.jump(true) }
  if ui.is_pressed(:char('[')) { app.jump(false) }
}

fn roaming_keys(edit app: App) {
  hints(
    "c crack  l ledge  o roof  e edge  r route  b bend  s stance  a anchor  x erase",
    "m measure climb  d measure rappel  g ropes  p print  u undo  ? help  q quit",
  )

  cursor_keys(edit app)
  for (key, rock) in pens {
    if ui.is_pressed(:char(key)) { app.mode = :drawing(rock, app.cursor) }
  }

  for (key, tool) in tools {
    if ui.is_pressed(:char(key)) { app.use_tool(tool) }
  }

  if ui.is_pressed(:char('m')) { app.measure_climb() }
  if ui.is_pressed(:char('d')) { app.aim_rappel() }
  if ui.is_pressed(:char('g')) { app.open_form() }
  if ui.is_pressed(:char('p')) { app.preview() }
  if ui.is_pressed(:char('?')) { app.mode = :reading_help }
  if ui.is_pressed(:tab) { app.shows_shortened = not app.shows_shortened }
  if ui.is_pressed(:char('u')) { app.undo() }
  if ui.is_pressed(:char('U')) { app.redo() }
  if ui.is_pressed(:char('q')) { ui.quit() }
}

fn drawing_keys(edit app: App, rock: Rock, from: Cell) {
  hints(
    "Drawing: {rock.name}. Move the cursor to stretch the line.",
    "Enter pin it and go on  Enter again or Esc stop",
  )

  cursor_keys(edit app)
  if ui.is_pressed(:enter) { app.pin_line(rock, from) }
  if ui.is_pressed(:escape) { app.cancel() }
}

fn aiming_keys(edit app: App, from: Cell) {
  hints(
    "Move to where the rappel from {app.study.drawing.name_of(from)} lands: a lower anchor, or the ground.",
    "[ next mark down  Enter choose  Esc cancel",
  )

  cursor_keys(edit app)
  if ui.is_pressed(:enter) { app.measure_rappel(from) }
  if ui.is_pressed(:escape) { app.cancel() }
}

fn length_dialog(edit app: App, subject: Subject, from: Cell, to: Cell) {
  hints("", "")
  title = "The {subject.name} from {report.ends(from, to, app.study.drawing)}"
  ui.dialog("length", title, () => {
    if ui.text_input("meters", edit app.typed_length, placeholder: "measured length in meters") {
      app.enter_length(subject, from, to)
    }

    replaced = app.replaced_by(subject, from, to)
    for earlier in replaced {
      stretch = report.ends(earlier.from, earlier.to, app.study.drawing)
      ui.text("This replaces {with_unit(earlier.meters)}, from {stretch}.")
    }

    if not replaced.is_empty() and ui.is_pressed(:char('d'), mods: :ctrl, help: "forget that") {
      app.record_length(subject, from, to, none)
    }

    if ui.is_pressed(:escape, help: "cancel") { app.cancel() }
    ui.key_help()
  })
}

fn gear_dialog(edit app: App) {
  hints("", "")
  ui.dialog("gear", "Ropes and scale, in meters", () => {
    entered = [
      form_field("Rope", edit app.form.rope),
      form_field("Second rope, if any", edit app.form.second_rope),
      form_field("Reserve", edit app.form.reserve),
      form_field("Lost from a shortened rope", edit app.form.cut),
      form_field("Height of one row", edit app.form.scale),
    ]
    if entered.has(true) { app.submit_form() }
    if ui.is_pressed(:escape) { app.cancel() }
    ui.label("Tab next field  Enter apply  Esc cancel", style: Style { dim: true })
  })
}

// Returns true at Enter.
fn form_field(title: Str, edit value: Text) -> Bool {
  var is_entered = false
  ui.row(() => {
    ui.label(title, width: :fixed(29))
    is_entered = ui.text_input(title, edit value)
  })

  is_entered
}

fn preview(edit app: App, lines: [Text]) {
  ui.scroll_list(
    "sheet",
    lines.size,
    i => ui.label(sheet.from_column(lines[i], app.preview_column)),
  )
  ui.label("Arrows scroll  Enter print and quit  Esc back", style: Style { reverse: true })
  if ui.is_pressed(:left) { app.preview_column = max(app.preview_column - stride, 0) }
  if ui.is_pressed(:right) { app.preview_column += stride }
  if ui.is_pressed(:escape) or ui.is_pressed(:char('q')) { app.cancel() }
  if ui.is_pressed(:enter) {
    app.prints_on_exit = true
    ui.quit()
  }
}

fn help_page(edit app: App) {
  ui.scroll("help", () => ui.text(help.page))
  ui.label("Arrows scroll  Esc back", style: Style { reverse: true })
  if ui.is_pressed(:escape) or ui.is_pressed(:char('q')) or ui.is_pressed(:char('?')) {
    app.cancel()
  }
}
