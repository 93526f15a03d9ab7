// Where things are on the screen. The widgets don't say, and a length can be kept whole only if
// it's known which of its cells are shown.
import extra/term_ui as ui
import extra/tui { Style }
import ./clipping { without_cut_numbers }

// A part of the screen, by its top left cell and its size.
pub data Area { column: Int, row: Int, width: Size, height: Size }

pub fn Area.has(self, column: Int, row: Int) -> Bool {
  0 <= column - @column < @width and 0 <= row - @row < @height
}

// What's left below this many of its rows.
pub fn Area.below(self, rows: Int) -> Area {
  Area { ..self, row: @row + rows, height: max(@height - rows, 0) }
}

// A list keeps its last column for that, whether or not it scrolls.
pub fn Area.beside_scroll_bar(self) -> Area { Area { ..self, width: max(@width - 1, 0) } }

// A label in the top row of `area`, without any length that's cut by its edge or by a dialog.
pub fn whole_label(line: Str, style: Style, area: Area, covered: Area?) {
  // An ellipsis takes the last column if the line is too long, or if no row is left for the next.
  is_whole = line.char_count() <= area.width and area.height > 1
  shown = without_cut_numbers(
    line,
    x => (is_whole or x < area.width - 1) and covered?.has(area.column + x, area.row) != true,
  )
  ui.label(shown, style: style)
}
