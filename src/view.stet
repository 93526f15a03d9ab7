// What the screen shows, and what each key does.
import extra/term_ui as ui
import extra/tui { Key, Style }
import ./app { App, Subject, Tool }
import ./clipping { from_column, without_cut_numbers, wrapped }
import ./face
import ./grid { Cell }
import ./help
import ./lengths { with_unit }
import ./report { Remark, Tone }
import ./topo { Rock }

// How many cells Shift and an arrow move the cursor.
const stride = 5

const plans_width = 37
const dialog_width = 50
const title_width = 29

// The widest length that can be entered, and the cursor after it.
const input_width = 7

// A part of the screen, by its top left cell and its size.
data Area { column: Int, row: Int, width: Size, height: Size }

fn Area.has(self, column: Int, row: Int) -> Bool {
  0 <= column - @column < @width and 0 <= row - @row < @height
}

// What's left below this many of its rows.
fn Area.below(self, rows: Int) -> Area {
  Area { ..self, row: @row + rows, height: max(@height - rows, 0) }
}

// A list keeps its last column for that, whether or not it scrolls.
fn Area.beside_scroll_bar(self) -> Area { Area { ..self, width: max(@width - 1, 0) } }

const first_steps = "Move up the face with the arrows, and press r at each turn of the route. Mark its stances with s, and its anchors with a."

// Each has a letter too, since some terminals don't send Shift with an arrow.
const arrows: List<(Key, Char, Int, Int)> = [
  (:left, 'H', -1, 0),
  (:right, 'L', 1, 0),
  (:up, 'K', 0, 1),
  (:down, 'J', 0, -1),
]

const pens: List<(Char, Rock)> = [('c', :crack), ('l', :ledge), ('o', :roof), ('e', :edge)]

const tools: List<(Char, Tool)> = [
  ('r', :route),
  ('b', :bend),
  ('s', :stance),
  ('a', :anchor),
  ('x', :eraser),
]

// This runs again after every key or timer, so change the state only inside a handler, such as
// `if ui.is_pressed(…)`.
pub fn show(edit app: App) {
  ui.intercept_keys(_ => {
    app.notice.clear()
    false
  })

  ui.with_size((columns, rows) => {
    var screen = Area { column: 0, row: 0, width: columns, height: rows }
    covered = dialog(edit app, screen)
    if app.save_failure is some(reason) {
      lines = wrapped("Not saved: {reason}", columns)
      for line in lines { ui.label(line, style: Style { color: :red, reverse: true }) }
      screen = screen.below(lines.size)
    }

    if app.mode is not (:previewing(_) | :reading_help) { editor(app, screen, covered) }
    mode = copy app.mode
    match mode {
      :roaming => roaming_keys(edit app)
      :drawing(rock, from) => drawing_keys(edit app, rock, from)
      :aiming(from) => aiming_keys(edit app, from)
      :measuring(_, _, _) | :choosing_gear => hints("", "")
      :reading_help => help_page(edit app)
      :previewing(lines) => preview(edit app, lines)
    }
  })
}

// `covered` is the part of the screen that a dialog hides.
fn editor(app: App, screen: Area, covered: Area?) {
  var status = screen
  ui.with_size((_, rows) => ui.row(height: :fill, () => {
    status = screen.below(rows)
    ui.panel("Topo", width: :fill, () => ui.canvas((edit frame) => face.paint(edit frame, app)))
    ui.panel(
      "Plans (Tab to switch)",
      width: :fixed(plans_width),
      () => ui.with_size((width, height) => {
        inside = Area { column: screen.width - 1 - width, row: screen.row + 1, width, height }
        plans(app, inside, covered)
      }),
    )
  }))

  if app.notice.is_empty() {
    whole_label(report.describe_cell(app.study, app.cursor), Style {}, status, covered)
  } else {
    whole_label(app.notice, Style { color: :yellow, bold: true }, status, covered)
  }
}

// A label in the top row of `area`, without any length that's cut by its edge or by a dialog.
fn whole_label(line: Str, style: Style, area: Area, covered: Area?) {
  // An ellipsis takes the last column if the line is too long, or if no row is left for the next.
  is_whole = line.char_count() <= area.width and area.height > 1
  shown = without_cut_numbers(
    line,
    x => (is_whole or x < area.width - 1) and covered?.has(area.column + x, area.row) != true,
  )
  ui.label(shown, style: style)
}

table tone_style(tone: Tone) -> Style {
  :heading  => Style { bold: true }
  :plain    => Style {}
  :estimate => Style { color: :yellow }
  :warning  => Style { color: :red }
}

fn plans(app: App, inside: Area, covered: Area?) {
  study = app.study
  if study.sketch.top() is none { return ui.text(first_steps) }

  var area = inside
  for (plan, is_chosen) in [
    (study.full, not app.shows_shortened),
    (study.shortened, app.shows_shortened),
  ] {
    for line in wrapped(report.summary(plan), area.width) {
      whole_label(line, Style { reverse: is_chosen }, area, covered)
      area = area.below(1)
    }
  }

  ui.label(report.estimate_note, style: tone_style(:estimate))
  ui.separator()
  plan = if app.shows_shortened { study.shortened } else { study.full }
  legs(report.describe(plan, study.drawing), area.below(2), covered)
}

// The remarks are wrapped here, so that it's known which row of the screen each length is in.
fn legs(remarks: [Remark], area: Area, covered: Area?) {
  list = area.beside_scroll_bar()
  rows = remarks.flat_map(remark => wrapped(remark.text, list.width)
    .map(text => Remark { ..remark, text }))
  (first, _) = ui.visible_items("legs")
  ui.scroll_list("legs", rows.size, takes_focus: false, i => {
    place = Area { ..list, row: list.row + i - first }
    whole_label(rows[i].text, tone_style(rows[i].tone), place, covered)
  })
}

fn hints(first: Str, second: Str) {
  ui.label(first, style: Style { dim: true })
  ui.label(second, style: Style { dim: true })
}

fn cursor_keys(edit app: App) {
  for (key, letter, right, up) in arrows {
    if ui.is_pressed(key) { app.move_cursor(right, up) }
    if ui.is_pressed(key, mods: :shift) or ui.is_pressed(:char(letter)) {
      app.move_cursor(right * stride, up * stride)
    }
  }

  if ui.is_pressed(:char(']')) { app.jump(true) }
  if ui.is_pressed(:char('[')) { app.jump(false) }
}

fn roaming_keys(edit app: App) {
  hints(
    "c crack  l ledge  o roof  e edge  r route  b bend  s stance  a anchor  x erase",
    "m measure climb  d measure rappel  g ropes  p print  u undo  ? help  q quit",
  )

  cursor_keys(edit app)
  for (key, rock) in pens {
    if ui.is_pressed(:char(key)) { app.mode = :drawing(rock, app.cursor) }
  }

  for (key, tool) in tools {
    if ui.is_pressed(:char(key)) { app.use_tool(tool) }
  }

  if ui.is_pressed(:char('m')) { app.measure_climb() }
  if ui.is_pressed(:char('d')) { app.aim_rappel() }
  if ui.is_pressed(:char('g')) { app.open_form() }
  if ui.is_pressed(:char('p')) { app.preview() }
  if ui.is_pressed(:char('?')) { app.mode = :reading_help }
  if ui.is_pressed(:tab) { app.shows_shortened = not app.shows_shortened }
  if ui.is_pressed(:char('u')) { app.undo() }
  if ui.is_pressed(:char('U')) { app.redo() }
  if ui.is_pressed(:char('q')) { ui.quit() }
}

fn drawing_keys(edit app: App, rock: Rock, from: Cell) {
  hints(
    "Drawing: {rock.name}. Move the cursor to stretch the line.",
    "Enter pin it and go on  Enter again or Esc stop",
  )

  cursor_keys(edit app)
  if ui.is_pressed(:enter) { app.pin_line(rock, from) }
  if ui.is_pressed(:escape) { app.cancel() }
}

fn aiming_keys(edit app: App, from: Cell) {
  hints(
    "Move to where the rappel from {app.study.drawing.name_of(from)} lands: a lower anchor, or the ground.",
    "[ next mark down  Enter choose  Esc cancel",
  )

  cursor_keys(edit app)
  if ui.is_pressed(:enter) { app.measure_rappel(from) }
  if ui.is_pressed(:escape) { app.cancel() }
}

// Draws the dialog, if one is open, and returns the part of the screen that it hides.
fn dialog(edit app: App, screen: Area) -> Area? {
  mode = copy app.mode
  if mode is :choosing_gear {
    return framed("gear", "Ropes and scale, in meters", screen, width => gear_form(edit app, width))
  }

  :measuring(subject, from, to) = mode else return none
  title = "The {subject.name} from {report.ends(from, to, app.study.drawing)}"
  framed("length", title, screen, width => length_form(edit app, subject, from, to, width))
}

// `form` is given the width inside the border and its padding, and returns how many rows it drew.
fn framed(name: Str, title: Str, screen: Area, form: fn(Size) -> Size) -> Area {
  width = min(dialog_width, screen.width)
  var rows: Size = 0
  ui.dialog(name, title, width: :fixed(dialog_width), () => { rows = form(max(width - 4, 0)) })

  height = min(rows + 2, screen.height)
  Area { column: (screen.width - width) / 2, row: (screen.height - height) / 2, width, height }
}

fn length_form(edit app: App, subject: Subject, from: Cell, to: Cell, width: Size) -> Size {
  if length_input("meters", edit app.typed_length, width, "measured length in meters") {
    app.enter_length(subject, from, to)
  }

  replaced = app.replaced_by(subject, from, to)
  warnings = replaced.flat_map(earlier => {
    stretch = report.ends(earlier.from, earlier.to, app.study.drawing)
    wrapped("This replaces {with_unit(earlier.meters)}, from {stretch}.", width)
  })

  for line in warnings { ui.label(line) }

  if not replaced.is_empty() and ui.is_pressed(:char('d'), mods: :ctrl, help: "forget that") {
    app.record_length(subject, from, to, none)
  }

  if ui.is_pressed(:escape, help: "cancel") { app.cancel() }
  ui.key_help()
  warnings.size + 2
}

fn gear_form(edit app: App, width: Size) -> Size {
  entered = [
    form_field("Rope", edit app.form.rope, width),
    form_field("Second rope, if any", edit app.form.second_rope, width),
    form_field("Reserve", edit app.form.reserve, width),
    form_field("Lost from a shortened rope", edit app.form.cut, width),
    form_field("Height of one row", edit app.form.scale, width),
  ]
  if entered.has(true) { app.submit_form() }
  if ui.is_pressed(:escape) { app.cancel() }
  ui.label("Tab next field  Enter apply  Esc cancel", style: Style { dim: true })
  entered.size + 1
}

// Returns true at Enter. On a narrow screen, the title gives way to the length.
fn form_field(title: Str, edit value: Text, width: Size) -> Bool {
  var is_entered = false
  ui.row(() => {
    ui.label(title, width: :fixed((width - input_width).clamp(0, title_width)))
    is_entered = length_input(title, edit value, width)
  })

  is_entered
}

// An input scrolls if it's too narrow for its length, so it's hidden instead.
fn length_input(name: Str, edit value: Text, room: Size, placeholder: Str = "") -> Bool {
  ui.text_input(name, edit value, placeholder, if room < input_width { :fixed(0) } else { :fill })
}

fn preview(edit app: App, lines: [Text]) {
  ui.with_size((width, height) => {
    list = Area { column: 0, row: 0, width, height }.beside_scroll_bar()
    ui.scroll_list("sheet", lines.size, i => {
      whole_label(from_column(lines[i], app.preview_column), Style {}, list, none)
    })
  })

  ui.label("Arrows scroll  Enter print and quit  Esc back", style: Style { reverse: true })
  if ui.is_pressed(:left) { app.preview_column = max(app.preview_column - stride, 0) }
  if ui.is_pressed(:right) { app.preview_column += stride }
  if ui.is_pressed(:escape) or ui.is_pressed(:char('q')) { app.cancel() }
  if ui.is_pressed(:enter) {
    app.prints_on_exit = true
    ui.quit()
  }
}

fn help_page(edit app: App) {
  ui.scroll("help", () => ui.text(help.page))
  ui.label("Arrows scroll  Esc back", style: Style { reverse: true })
  if ui.is_pressed(:escape) or ui.is_pressed(:char('q')) or ui.is_pressed(:char('?')) {
    app.cancel()
  }
}
