// What the screen shows, and what each key does.
import extra/term_ui as ui
import extra/tui { Frame, Key, Style }
import ./app { App }

// How many cells Shift and an arrow move the cursor.
const stride = 5

const arrows: List<(Key, Int, Int)> = [(:left, -1, 0), (:right, 1, 0), (:up, 0, 1), (:down, 0, -1)]

// This runs again after every key or timer, so change the state only inside a handler, such as
// `if ui.is_pressed(…)`.
pub fn show(edit app: App) {
  ui.panel("Topo", height: :fill, () => ui.canvas((edit frame) => draw_face(edit frame, app)))
  cursor_keys(edit app)
  if ui.is_pressed(:char('q'), help: "quit") { ui.quit() }
  ui.key_help()
}

fn cursor_keys(edit app: App) {
  for (key, right, up) in arrows {
    if ui.is_pressed(key) { app.move_cursor(right, up) }
    if ui.is_pressed(key, mods: :shift) { app.move_cursor(right * stride, up * stride) }
  }

  if ui.is_pressed(:page_up) { app.move_cursor(0, stride) }
  if ui.is_pressed(:page_down) { app.move_cursor(0, -stride) }
}

// Returns the first of `size` rows or columns to show, so that the cursor stays in the first three
// quarters of them.
fn first_shown(cursor: Int, size: Int) -> Int { max(cursor - size * 3 / 4, 0) }

fn draw_face(edit frame: Frame, app: App) {
  left = first_shown(app.cursor.column, frame.columns)
  top = first_shown(app.cursor.row, frame.rows) + frame.rows - 1
  frame.put(0, top, "▒".repeat(frame.columns), Style { color: :green })
  frame.cursor = (app.cursor.column - left, top - app.cursor.row)
}
