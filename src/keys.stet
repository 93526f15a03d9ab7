// What each key does in each mode, and the hints that say so. A dialog has its own keys.
import extra/term_ui as ui
import extra/tui { Key, Style }
import ./app { App, Tool }
import ./grid { Cell }
import ./topo { Rock }

// How many cells Shift and an arrow move the cursor.
const stride = 5

// Each has a letter too, since some terminals don't send Shift with an arrow.
const arrows: List<(Key, Char, Int, Int)> = [
  (:left, 'H', -1, 0),
  (:right, 'L', 1, 0),
  (:up, 'K', 0, 1),
  (:down, 'J', 0, -1),
]

const pens: List<(Char, Rock)> = [('c', :crack), ('l', :ledge), ('o', :roof), ('e', :edge)]

const tools: List<(Char, Tool)> = [
  ('r', :route),
  ('b', :bend),
  ('s', :stance),
  ('a', :anchor),
  ('x', :eraser),
]

pub fn hints(first: Str, second: Str) {
  ui.label(first, style: Style { dim: true })
  ui.label(second, style: Style { dim: true })
}

fn cursor_keys(edit app: App) {
  for (key, letter, right, up) in arrows {
    if ui.is_pressed(key) { app.move_cursor(right, up) }
    if ui.is_pressed(key, mods: :shift) or ui.is_pressed(:char(letter)) {
      app.move_cursor(right * stride, up * stride)
    }
  }

  if ui.is_pressed(:char(']')) { app.jump(true) }
  if ui.is_pressed(:char('[')) { app.jump(false) }
}

pub fn roaming_keys(edit app: App) {
  hints(
    "c crack  l ledge  o roof  e edge  r route  b bend  s stance  a anchor  x erase",
    "m measure climb  d measure rappel  g ropes  p print  u undo  ? help  q quit",
  )

  cursor_keys(edit app)
  for (key, rock) in pens {
    if ui.is_pressed(:char(key)) { app.mode = :drawing(rock, app.cursor) }
  }

  for (key, tool) in tools {
    if ui.is_pressed(:char(key)) { app.use_tool(tool) }
  }

  if ui.is_pressed(:char('m')) { app.measure_climb() }
  if ui.is_pressed(:char('d')) { app.aim_rappel() }
  if ui.is_pressed(:char('g')) { app.open_form() }
  if ui.is_pressed(:char('p')) { app.preview() }
  if ui.is_pressed(:char('?')) { app.mode = :reading_help }
  if ui.is_pressed(:tab) { app.shows_shortened = not app.shows_shortened }
  if ui.is_pressed(:char('u')) { app.undo() }
  if ui.is_pressed(:char('U')) { app.redo() }
  if ui.is_pressed(:char('q')) { ui.quit() }
}

pub fn drawing_keys(edit app: App, rock: Rock, from: Cell) {
  hints(
    "Drawing: {rock.name}. Move the cursor to stretch the line.",
    "Enter pin it and go on  Enter again or Esc stop",
  )

  cursor_keys(edit app)
  if ui.is_pressed(:enter) { app.pin_line(rock, from) }
  if ui.is_pressed(:escape) { app.cancel() }
}

pub fn aiming_keys(edit app: App, from: Cell) {
  hints(
    "Move to where the rappel from {app.study.drawing.name_of(from)} lands: a lower anchor, or the ground.",
    "[ next mark down  Enter choose  Esc cancel",
  )

  cursor_keys(edit app)
  if ui.is_pressed(:enter) { app.measure_rappel(from) }
  if ui.is_pressed(:escape) { app.cancel() }
}

pub fn preview_keys(edit app: App) {
  ui.label("Arrows scroll  Enter print and quit  Esc back", style: Style { reverse: true })
  if ui.is_pressed(:left) { app.preview_column = max(app.preview_column - stride, 0) }
  if ui.is_pressed(:right) { app.preview_column += stride }
  if ui.is_pressed(:escape) or ui.is_pressed(:char('q')) { app.cancel() }
  if ui.is_pressed(:enter) {
    app.prints_on_exit = true
    ui.quit()
  }
}

pub fn help_keys(edit app: App) {
  ui.label("Arrows scroll  Esc back", style: Style { reverse: true })
  if ui.is_pressed(:escape) or ui.is_pressed(:char('q')) or ui.is_pressed(:char('?')) {
    app.cancel()
  }
}
