// How far apart two cells are at least, going by the measurements that lie between them.
//
// Taller rows aren't enough for that. A traverse crosses no row, and only a part of a slanting
// length is height, so this also keeps the width that the sketch leaves out.
import ./grid { Cell }
import ./heights { Heights, Ruler }
import ./lengths { rounded }
import ./route { Climb }
import ./splits { Split }
import ./widths { NarrowLine, Widths }

// Everything is in millimeters.
pub type Extent {
  column_width: F64,
  heights: Heights,
  missing: Widths,
  missing_from_traverses: Widths,
}

// `scale` is how tall a row is where nothing shows it to be taller.
pub fn Extent.new(scale: Int, climbs: [Climb], rappels: [Split] = []) -> Extent {
  column_width = F64(scale) / 2
  var narrow = List<NarrowLine>()
  for climb in climbs {
    width = Ruler.cell_to_cell.row_height(climb) / 2
    for (from, to) in climb.legs() {
      widths = List.filled((to.column - from.column).abs(), width)
      narrow.push(narrow_line(from, to, widths, column_width))
    }
  }

  for rappel in rappels {
    narrow.push(narrow_line(rappel.from, rappel.to, rappel.column_widths(), column_width))
  }

  Extent {
    column_width,
    heights: Heights(scale, climbs, rappels, :cell_to_cell),
    missing: Widths(narrow),
    missing_from_traverses: Widths(narrow.filter(line => line.is_level())),
  }
}

fn narrow_line(from: Cell, to: Cell, widths: [F64], drawn: F64) -> NarrowLine {
  (left, right) = if from.column < to.column { (from, to) } else { (to, from) }
  NarrowLine { left, right, missing: widths.map(width => max(width - drawn, 0.0)) }
}

// The straight distance between two cells, in millimeters.
pub fn Extent.between(self, from: Cell, to: Cell) -> Int {
  diagonal(@height_between(from, to), @width_between(from, to))
}

// The same, or none if they're more than half as far apart sideways as in height, to the
// millimeter.
pub fn Extent.steep_between(self, from: Cell, to: Cell) -> Int? {
  (up, across) = (@height_between(from, to), @width_between(from, to))
  if (2 * across - up).round() <= 0 { diagonal(up, across) } else { none }
}

fn diagonal(up: F64, across: F64) -> Int { rounded((up * up + across * across).sqrt()) }

pub fn Extent.height_between(self, from: Cell, to: Cell) -> F64 { @heights.between(from, to) }

fn Extent.width_between(self, from: Cell, to: Cell) -> F64 {
  @drawn_width(from, to) + @missing.between(from, to)
}

// The width by the sketch and the level traverses alone. Unlike a slant's, a traverse's width is in
// known columns, so this can be added up a column at a time.
pub fn Extent.level_width_between(self, from: Cell, to: Cell) -> F64 {
  @drawn_width(from, to) + @missing_from_traverses.between(from, to)
}

fn Extent.drawn_width(self, from: Cell, to: Cell) -> F64 {
  F64((to.column - from.column).abs()) * @column_width
}
