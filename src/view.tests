// A Session runs the view with no terminal.
import ./grid { Cell }

const up = "\x1b[A"
const right = "\x1b[C"
const shift_up = "\x1b[1;2A"

fn press(edit app: App, keys: Str) -> Frame {
  var session = ui.Session.new((80, 24))
  session.send_keys(keys)
  session.render((edit provider) => with ui.View = edit provider { show(edit app) })
}

test "the arrows move the cursor, and the face scrolls to follow it" {
  var app = App {}
  expect press(edit app, up + right).text().contains("▒▒▒")
  expect app.cursor == Cell { column: 21, row: 1 }

  frame = press(edit app, shift_up.repeat(10))
  expect app.cursor.row == 51 and not frame.text().contains("▒")
  expect frame.cursor is some((_, row)) and 0 < row < 23
}
