import ./samples { at, random_face }

type Offset = Int where 0 <= it <= 20

test "wherever the face is scrolled to, each name that shows is whole, and by its mark" (
  seed: Int,
  across: Offset,
  columns: Offset,
) {
  var app = App(random_face(seed)), frame = Frame.new((columns, 40))
  app.cursor = at(30 + across, 0)
  paint(edit frame, app)
  (cursor_x, ground_y) = frame.cursor else panic("the cursor is shown")
  for y, line in frame.text().lines() {
    var name = ""
    for x, symbol in line.char_list() + [' '] {
      if symbol is ('A' | 'S' | '0'..='9') {
        name.push_char(symbol)
      } else if not name.is_empty() {
        (after, row) = (app.cursor.column + x - cursor_x, ground_y - y)
        expect app.study.sketch.marks().any(
          mark => app.study.drawing.name_of(mark) == name
            and after - name.size - 1 <= mark.column <= after
            and (mark.row - row).abs() <= 1
        )
        name.clear()
      }
    }
  }
}
