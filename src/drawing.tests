import ./lengths { Length }
import ./samples { at, ladder, random_face }

// Columns 6 to 15, from this row down to the ground.
fn picture(drawing: Drawing, top: Int) -> List<Text> {
  List.filled_by(top + 1, down => {
    var line = ""
    for column in 6..16 {
      line.push_char(drawing.at(column, top - down)?.symbol else ' ')
    }

    line
  })
}

test "rock, route, marks, names and rappels are drawn in layers" {
  var sketch = ladder([6])
  sketch.lines = [
    Line { rock: :ledge, from: at(9, 6), to: at(14, 6) },
    Line { rock: :crack, from: at(10, 1), to: at(10, 4) },
    Line { rock: :crack, from: at(6, 1), to: at(8, 3) },
  ]
  sketch.toggle_stance(at(10, 2))
  sketch.toggle_anchor(at(14, 4))
  rappel = Leg { from: at(14, 4), to: at(14, 0), length: Length.measured(8) }
  expect picture(Drawing(sketch, [rappel], []), 7) == [
    "     A3   ",
    "   ═◉════ ",
    "    •     ",
    "    •   ×A",
    "  / │   : ",
    " /  ○S1 : ",
    "/   │   : ",
    "▒▒▒▒•▒▒▒:▒",
  ]
}

test "no name hides a mark, however crowded they are" {
  var sketch = Topo.blank()
  for column in 0..4 {
    for row in 1..4 { sketch.toggle_anchor(at(column, row)) }
  }

  drawing = Drawing(sketch, [], [])
  expect sketch.marks().all(mark => drawing.at(mark.column, mark.row)?.ink == :anchor)
  expect drawing.name_of(at(3, 3)) == "A12" and drawing.name_of(at(3, 0)) == "ground"
}

test "a name isn't moved off its ledge to stand beside another anchor" {
  var sketch = Topo.blank()
  sketch.lines = [Line { rock: :ledge, from: at(6, 1), to: at(15, 1) }]
  for row in [1, 2] { sketch.toggle_anchor(at(10, row)) }
  expect picture(Drawing(sketch, [], []), 2)[..2] == ["    ×A2   ", "════×A1═══"]
}

// The cells that this name is written in, which are none if it's left out.
fn cells_of(name: Str, drawing: Drawing) -> List<(Int, Int)> {
  symbols = name.char_list()
  for (column, row), _ in drawing.glyphs {
    cells = List.filled_by(symbols.size, i => (column + i, row))
    written = cells.filter_map(((x, y)) => drawing.at(x, y)?.symbol)
    if written == symbols and drawing.at(column + symbols.size, row)?.ink != :name { return cells }
  }

  []
}

// The square of the distance from a mark to the nearest of these cells. A row is two columns tall.
fn nearness(mark: Cell, cells: [(Int, Int)]) -> Int? {
  cells.map(((column, row)) => (column - mark.column).pow(2) + (2 * (row - mark.row)).pow(2)).min()
}

test "on any face, each name is nearer to its own mark than to any other" (seed: Int) {
  var sketch = random_face(seed)
  marks = sketch.marks()
  for mark in sketch.stances {
    sketch.lines.push(Line { rock: :ledge, from: mark.moved(-3, 0), to: mark.moved(3, 0) })
  }

  drawing = Drawing(sketch, [], [])
  for mark in marks {
    others = marks.filter(other => other != mark)
    cells = cells_of(drawing.name_of(mark), drawing)
    if nearness(mark, cells) is some(own) {
      expect own <= 5 and others.all(other => nearness(other, cells) is some(far) and far > own)
    } else {
      // A name is left out only where marks are crowded.
      expect others.any(
        other => nearness(other, [(mark.column, mark.row)]) is some(far) and far < 64
      )
    }
  }
}

test "the cells that either plan walks are over the rock, and under the route and the marks" {
  var sketch = ladder([3])
  sketch.lines = [
    Line { rock: :ledge, from: at(6, 1), to: at(15, 1) },
    Line { rock: :crack, from: at(12, 1), to: at(12, 2) },
  ]
  sketch.toggle_anchor(at(7, 1))
  trail = cells_between(at(7, 1), at(13, 1))
  walk = Leg { from: at(7, 1), to: at(13, 1), length: Length.estimated(6000), trail }
  drawing = if each(true, false) {
    Drawing(sketch, [walk], [])
  } else {
    Drawing(sketch, [], [walk])
  }

  expect picture(drawing, 3) == ["    ◉A2   ", "1   • │   ", "═×↔↔•↔↔↔══", "▒▒▒▒•▒▒▒▒▒"]
}
