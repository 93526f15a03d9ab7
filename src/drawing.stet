// The topo as characters, for both the screen and the printed sheet.
import ./grid { Cell, cells_between }
import ./plans { Leg }
import ./topo { Line, Topo }

pub table Ink  | symbol: Char | meaning: Str {
  crack        | '│'          | "crack"
  ledge        | '═'          | "ledge"
  roof         | '▀'          | "roof"
  edge         | '░'          | "edge of the face"
  route        | '•'          | "route"
  stance       | '○'          | "stance"
  anchor       | '×'          | "anchor"
  belay        | '◉'          | "stance with an anchor"
  rappel       | ':'          | "rappel"
  short_rappel | '¦'          | "rappel only on the shortened rope"
  walk         | '↔'          | "walk"
  ground       | '▒'          | "ground"
  name         | 'A'          | "name"
}

pub data Glyph { symbol: Char, ink: Ink }

pub type Drawing {
  // By column and row. A name may stick out past the grid.
  pub readonly glyphs: Map<(Int, Int), Glyph>,
  names: Map<Cell, Text>,
  top: Cell?,
}

pub fn Drawing.new(sketch: Topo, descent: [Leg], short_descent: [Leg]) -> Drawing {
  var drawing = Drawing { glyphs: Map(), names: Map(), top: sketch.top() }
  drawing.draw_rappels(short_descent, :short_rappel)
  drawing.draw_rappels(descent, :rappel)
  for line in sketch.lines {
    for (cell, glyph) in stroke(line) { drawing.glyphs[(cell.column, cell.row)] = glyph }
  }

  drawing.draw_walks(short_descent)
  drawing.draw_walks(descent)

  // A route often follows a crack, so the rock shows through at every other cell.
  for position, cell in sketch.path() {
    is_on_rock = drawing.at(cell.column, cell.row)?.ink is some(:crack | :ledge | :roof | :edge)
    if not is_on_rock or position % 2 == 0 { drawing.put(cell, :route) }
  }

  for bend in sketch.route { drawing.put(bend, :route) }

  marks = sketch.marks()
  for mark in marks {
    drawing.put(mark, mark_ink(sketch.stances.has(mark), sketch.anchors.has(mark)))
  }

  for i, mark in marks {
    name = if sketch.anchors.has(mark) { "A{i + 1}" } else { "S{i + 1}" }
    drawing.write_beside(mark, name)
    drawing.names[mark] = name
  }

  drawing
}

table mark_ink(is_stance: Bool, is_anchor: Bool) -> Ink {
  true  | true  => :belay
  true  | false => :stance
  false | _     => :anchor
}

pub fn Drawing.at(self, column: Int, row: Int) -> Glyph? {
  if @glyphs.get((column, row)) is some(glyph) { return glyph }
  if row == 0 { Glyph { symbol: Ink.ground.symbol, ink: :ground } } else { none }
}

// What the plans call this cell.
pub fn Drawing.name_of(self, cell: Cell) -> Text {
  if @names.get(cell) is some(name) { return name }
  if cell.is_ground() { "ground" } else if @top == cell { "top" } else { "unmarked spot" }
}

// The cells of a line of rock, and how each is drawn.
pub fn stroke(line: Line) -> List<(Cell, Glyph)> {
  ink: Ink = match line.rock {
    :crack => :crack
    :ledge => :ledge
    :roof => :roof
    :edge => :edge
  }

  cells = cells_between(line.from, line.to)
  List.filled_by(cells.size, i => {
    is_slanted = ink is :crack and cells.size > 1
    symbol = if is_slanted {
      crack_symbol(cells[max(i, 1) - 1], cells[max(i, 1)])
    } else {
      ink.symbol
    }

    (cells[i], Glyph { symbol, ink })
  })
}

fn crack_symbol(from: Cell, to: Cell) -> Char {
  if from.column == to.column { return '│' }
  if from.row == to.row { return '─' }
  if (from.column < to.column) == (from.row < to.row) { '/' } else { '\\' }
}

fn Drawing.put(edit self, cell: Cell, ink: Ink) {
  @glyphs[(cell.column, cell.row)] = Glyph { symbol: ink.symbol, ink }
}

fn Drawing.draw_rappels(edit self, descent: [Leg], ink: Ink) {
  for leg in descent {
    if leg.is_walk() { continue }
    for cell in cells_between(leg.from, leg.to) { @put(cell, ink) }
  }
}

fn Drawing.draw_walks(edit self, descent: [Leg]) {
  for leg in descent {
    for cell in leg.trail else continue { @put(cell, :walk) }
  }
}

// Writes a name where it hides least. It's left out if it would hide a mark or another name, or
// could be taken for another mark's.
fn Drawing.write_beside(edit self, mark: Cell, name: Str) {
  (right, left) = (mark.column + 1, mark.column - name.size)
  (above, below) = (mark.row + 1, mark.row - 1)
  spots = [
    (right, mark.row),
    (left, mark.row),
    (right, above),
    (left, above),
    (mark.column, above),
    (left + 1, above),
    (mark.column, below),
    (left + 1, below),
  ]
  plain = spots.filter(((column, row)) => @is_nearest(mark, column, row, name.size))
  free = plain.filter_map(((column, row)) => (try @hidden_by(column, row, name.size), column, row))
  (_, start, line) = free.min_by(spot => spot.0) else return
  for i, symbol in name.char_list() { @glyphs[(start + i, line)] = Glyph { symbol, ink: :name } }
}

// Whether this mark is nearer than any other to a name that touches it.
fn Drawing.is_nearest(self, mark: Cell, start: Int, row: Int, width: Int) -> Bool {
  last = start + width - 1
  own = squared_gap(mark.column, start, last, mark.row - row)
  for up in -1..=1 {
    for column in start - 2..=last + 2 {
      is_rival = (column, row + up) != (mark.column, mark.row)
        and @at(column, row + up)?.ink is some(:stance | :anchor | :belay)
      if is_rival and squared_gap(column, start, last, up) <= own { return false }
    }
  }

  true
}

// From a column to the nearest of `first..=last`, that many rows apart. A row is two columns tall.
fn squared_gap(column: Int, first: Int, last: Int, rows: Int) -> Int {
  (column - column.clamp(first, last)).pow(2) + (2 * rows).pow(2)
}

// How much a name would hide here, or none if it can't go here.
fn Drawing.hidden_by(self, start: Int, row: Int, width: Int) -> Int? {
  if start < 0 { return none }

  // Two names that touch would read as one.
  if [start - 1, start + width].any(column => @at(column, row)?.ink == :name) { return none }

  var hidden = 0
  for column in start..start + width {
    glyph = @at(column, row) else continue
    hidden += match glyph.ink {
      :stance | :anchor | :belay | :name => return none
      :route => 3
      :crack | :ledge | :roof | :edge | :rappel | :short_rappel | :walk | :ground => 1
    }
  }

  hidden
}
