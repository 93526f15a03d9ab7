type Rows = Int where 1 <= it <= 12

test "a dialog hides the cells up to its border, however many rows it has" (
  rows: Rows,
  size: (u8, u8),
) {
  screen = Area { column: 0, row: 0, width: 4 + size.0 % 100, height: 3 + size.1 % 30 }
  var session = ui.Session.new((screen.width, screen.height)), covered = screen
  frame = session.render((edit provider) => with ui.View = edit provider {
    covered = framed("test", "", 50, screen, (edit stack) => {
      for _ in 0..rows { stack.add(() => ui.label("row")) }
    })
  })

  cells = frame.text().lines().map(line => line.char_list())
  expect cells[covered.row][covered.column] == '╭'
  expect cells[covered.row + covered.height - 1][covered.column + covered.width - 1] == '╯'
}
