// Which ledges can be walked, and how long a walk along them is.
part of survey

// Whether a ledge between these cells rises by no more than its width as it's drawn.
pub fn Survey.can_walk(self, from: Cell, to: Cell) -> Bool {
  width = (to.column - from.column).abs() * @scale / 2

  // The two rulers can differ a little, and a ledge that's too steep by either isn't walked.
  rise = max(@heights.between(from, to), @extent.height_between(from, to))
  rise.round() <= F64(width)
}

// The length of each step along a ledge's line, from one of its cells to the next. They aren't
// rounded, and they follow the line, which is shorter than the stairs that it's drawn as.
pub fn Survey.steps_on_foot(self, cells: [Cell]) -> List<F64> {
  (count, first) = (cells.size - 1, cells[0].row)
  up = cells[count].row - first

  // As on a slanting rappel, a row that's stretched stretches the whole of the line across it.
  slant = if up == 0 { 0.0 } else { F64(up).hypot(F64(count) / 2) / F64(up.abs()) }
  levels = List.filled_by(cells.size, i => @heights.level_at(first * count + up * i, max(count, 1)))
  List.filled_by(count, i => {
    rise = (levels[i + 1] - levels[i]).abs()
    width = @extent.level_width_between(cells[i], cells[i + 1])
    max(rise * slant, (rise * rise + width * width).sqrt())
  })
}

// The length of a walk whose steps add up to this much. However it winds, it takes in whatever was
// measured between its ends.
pub fn Survey.walk(self, from: Cell, to: Cell, steps: F64) -> Length {
  claim result.is_estimate

  Length.estimated(max(rounded(steps), @extent.between(from, to)))
}
