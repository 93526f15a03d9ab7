// Where things are on the screen. The widgets don't say, and a length can be kept whole only if
// it's known which of its cells are shown.
import extra/term_ui as ui
import extra/tui { Style }
import ./clipping { without_cut_numbers }

// What the widgets take on each side of a panel or a dialog.
const border = 1
const dialog_padding = 1

// A part of the screen, by its top left cell and its size.
pub data Area { column: Int, row: Int, width: Size, height: Size }

fn Area.has(self, column: Int, row: Int) -> Bool {
  0 <= column - @column < @width and 0 <= row - @row < @height
}

// What's left below this many of its rows.
pub fn Area.below(self, rows: Int) -> Area {
  Area { ..self, row: @row + rows, height: max(@height - rows, 0) }
}

// A list keeps its last column for that, whether or not it scrolls.
pub fn Area.beside_scroll_bar(self) -> Area { Area { ..self, width: max(@width - 1, 0) } }

// The inside of a panel at its top right, which has been given this size.
pub fn Area.inside_right_panel(self, width: Size, height: Size) -> Area {
  Area { column: @column + @width - border - width, row: @row + border, width, height }
}

fn Area.middle(self, width: Size, height: Size) -> Area {
  (columns, rows) = (min(width, @width), min(height, @height))
  Area {
    column: @column + (@width - columns) / 2,
    row: @row + (@height - rows) / 2,
    width: columns,
    height: rows,
  }
}

// Rows that fill an area from its top. Draw each of them by `add`, so that they're counted as
// they're drawn, and whatever comes after them knows where it is.
pub type Stack { area: Area, rows: Size = 0 }

pub fn Stack.new(area: Area) -> Stack { Stack { area } }

pub fn Stack.width(self) -> Size { @area.width }

// What's left below the rows so far.
pub fn Stack.rest(self) -> Area { @area.below(@rows) }

// `draw` has to draw one row.
pub fn Stack.add(edit self, draw: fn()) {
  draw()
  @rows += 1
}

// Draws a dialog around the rows that `form` adds, and returns the part of the screen that it
// hides.
pub fn framed(name: Str, title: Str, width: Size, screen: Area, form: fn(edit Stack)) -> Area {
  // Its rows aren't placed until they've all been counted, so the form can only use its width.
  inside = max(min(width, screen.width) - 2 * (border + dialog_padding), 0)
  var stack = Stack(Area { ..screen, width: inside })
  ui.dialog(name, title, width: :fixed(width), () => form(edit stack))
  screen.middle(width, stack.rows + 2 * border)
}

// A label in the top row of `area`, without any length that's cut by its edge or by a dialog.
pub fn whole_label(line: Str, style: Style, area: Area, covered: Area?) {
  // An ellipsis takes the last column if the line is too long, or if no row is left for the next.
  is_whole = line.char_count() <= area.width and area.height > 1
  shown = without_cut_numbers(
    line,
    x => (is_whole or x < area.width - 1) and covered?.has(area.column + x, area.row) != true,
  )
  ui.label(shown, style: style)
}
