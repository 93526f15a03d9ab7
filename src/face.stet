// Paints the part of the face that's around the cursor.
import extra/tui { Frame, Style }
import ./app { App }
import ./drawing { Glyph, Ink }
import ./grid
import ./topo { Line }

pub table style_of(ink: Ink) -> Style {
  :crack or :ledge or :roof    => Style {}
  :edge                        => Style { dim: true }
  :route                       => Style { color: :yellow }
  :stance or :anchor or :belay => Style { color: :red, bold: true }
  :rappel                      => Style { color: :cyan }
  :short_rappel                => Style { color: :magenta }
  :ground                      => Style { color: :green }
  :name                        => Style { bold: true }
}

// Returns the first of `size` rows or columns to show, so that the cursor stays in the first three
// quarters of them.
fn first_shown(cursor: Int, size: Int) -> Int { max(cursor - size * 3 / 4, 0) }

pub fn paint(edit frame: Frame, app: App) {
  left = first_shown(app.cursor.column, frame.columns)
  top = first_shown(app.cursor.row, frame.rows) + frame.rows - 1
  for y in 0..frame.rows {
    for x in 0..frame.columns {
      if app.study.drawing.at(left + x, top - y) is some(glyph) { put(edit frame, x, y, glyph) }
    }
  }

  if app.mode is :drawing(rock, from) {
    for (cell, glyph) in drawing.stroke(Line { rock, from, to: app.cursor }) {
      put(edit frame, cell.column - left, top - cell.row, glyph)
    }
  }

  if app.mode is :aiming(from) {
    for cell in grid.cells_between(from, app.cursor)[1..] {
      if app.study.sketch.anchors.has(cell) { continue }
      put(edit frame, cell.column - left, top - cell.row, Glyph { symbol: '*', ink: :rappel })
    }
  }

  frame.cursor = (app.cursor.column - left, top - app.cursor.row)
}

fn put(edit frame: Frame, x: Int, y: Int, glyph: Glyph) {
  frame.put(x, y, "{glyph.symbol}", style_of(glyph.ink))
}
