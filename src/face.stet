// Paints the part of the face that's around the cursor.
import extra/tui { Frame, Style }
import ./app { App }
import ./drawing { Drawing, Glyph, Ink }
import ./grid
import ./topo { Line }

pub table style_of(ink: Ink) -> Style {
  :crack or :ledge or :roof    => Style {}
  :edge                        => Style { dim: true }
  :route                       => Style { color: :yellow }
  :stance or :anchor or :belay => Style { color: :red, bold: true }
  :rappel                      => Style { color: :cyan }
  :short_rappel                => Style { color: :magenta }
  :walk                        => Style { color: :cyan, bold: true }
  :ground                      => Style { color: :green }
  :name                        => Style { bold: true }
}

// Returns the first of `size` rows or columns to show, so that the cursor stays in the first three
// quarters of them.
fn first_shown(cursor: Int, size: Int) -> Int { max(cursor - size * 3 / 4, 0) }

pub fn paint(edit frame: Frame, app: App) {
  left = first_shown(app.cursor.column, frame.columns)
  top = first_shown(app.cursor.row, frame.rows) + frame.rows - 1
  for y in 0..frame.rows {
    for x in 0..frame.columns {
      glyph = app.study.drawing.at(left + x, top - y) else continue
      if glyph.ink is :name and is_cut(app.study.drawing, left + x, top - y, left, frame.columns) {
        continue
      }

      put(edit frame, x, y, glyph)
    }
  }

  if app.mode is :drawing(rock, from) {
    for (cell, glyph) in drawing.stroke(Line { rock, from, to: app.cursor }) {
      put(edit frame, cell.column - left, top - cell.row, glyph)
    }
  }

  if app.mode is :aiming(from) {
    for cell in grid.cells_between(from, app.cursor)[1..] {
      if app.study.sketch.anchors.has(cell) { continue }
      put(edit frame, cell.column - left, top - cell.row, Glyph { symbol: '*', ink: :rappel })
    }
  }

  frame.cursor = (app.cursor.column - left, top - app.cursor.row)
}

// Whether the name at this cell runs past an edge of the frame. A part of it could read as another.
fn is_cut(drawing: Drawing, column: Int, row: Int, left: Int, width: Int) -> Bool {
  is_all_name(drawing, left - 1, column, row) or is_all_name(drawing, column, left + width, row)
}

fn is_all_name(drawing: Drawing, first: Int, last: Int, row: Int) -> Bool {
  for column in first..=last {
    if drawing.at(column, row)?.ink != :name { return false }
  }

  true
}

fn put(edit frame: Frame, x: Int, y: Int, glyph: Glyph) {
  frame.put(x, y, "{glyph.symbol}", style_of(glyph.ink))
}
