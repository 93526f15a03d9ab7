import ./lengths { Length }
import ./samples { at, ladder }

// Columns 6 to 15, from this row down to the ground.
fn picture(drawing: Drawing, top: Int) -> List<Text> {
  List.filled_by(top + 1, down => {
    var line = ""
    for column in 6..16 {
      line.push_char(drawing.at(column, top - down)?.symbol else ' ')
    }

    line
  })
}

test "rock, route, marks, names and rappels are drawn in layers" {
  var sketch = ladder([6])
  sketch.lines = [
    Line { rock: :ledge, from: at(9, 6), to: at(14, 6) },
    Line { rock: :crack, from: at(10, 1), to: at(10, 4) },
    Line { rock: :crack, from: at(6, 1), to: at(8, 3) },
  ]
  sketch.toggle_stance(at(10, 2))
  sketch.toggle_anchor(at(14, 4))
  rappel = Leg { from: at(14, 4), to: at(14, 0), length: Length.measured(8) }
  expect picture(Drawing(sketch, [rappel], []), 7) == [
    "     A3   ",
    "   ═◉════ ",
    "    •     ",
    "    •   ×A",
    "  / │   : ",
    " /  ○S1 : ",
    "/   │   : ",
    "▒▒▒▒•▒▒▒:▒",
  ]
}

test "no name hides a mark, however crowded they are" {
  var sketch = Topo.blank()
  for column in 0..4 {
    for row in 1..4 { sketch.toggle_anchor(at(column, row)) }
  }

  drawing = Drawing(sketch, [], [])
  expect sketch.marks().all(mark => drawing.at(mark.column, mark.row)?.ink == :anchor)
  expect drawing.name_of(at(3, 3)) == "A12" and drawing.name_of(at(3, 0)) == "ground"
}

test "a name isn't moved off its ledge to stand beside another anchor" {
  var sketch = Topo.blank()
  sketch.lines = [Line { rock: :ledge, from: at(6, 1), to: at(15, 1) }]
  for row in [1, 2] { sketch.toggle_anchor(at(10, row)) }
  expect picture(Drawing(sketch, [], []), 2)[..2] == ["    ×A2   ", "════×A1═══"]
}
