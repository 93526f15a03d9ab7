// How long a rappel is: as it was measured, as the climb between its ends, or as it's drawn.
part of survey

// It's none if the rappel doesn't go down, or wasn't measured and swings too far to the side.
pub fn Survey.rappel(self, from: Cell, to: Cell) -> Length? {
  if to.row >= from.row { return none }

  // A plan asks about every two anchors, so it's worth skipping a lookup that can't find anything.
  if not @rappels.is_empty() and @rappels.get((from, to)) is some(meters) {
    return Length.measured(meters)
  }

  straight = try @straight_line(from, to)

  // By rule 12, it's never shorter than what's left of a measured rappel.
  remainder = @remainders.between(from, to)
  climbed = @measured_climb_to(from, to) else return Length.estimated(max(straight, remainder))
  @down_measured_climb(from, to, climbed, straight, remainder)
}

// The millimeters along a straight line, across the rows and columns as measurements stretch them.
// It's none if that goes sideways by more than half its drop, as it's drawn or as they show it.
fn Survey.straight_line(self, from: Cell, to: Cell) -> Int? {
  drop = from.row - to.row
  if (from.column - to.column).abs() > drop { return none }
  with_widths = try @extent.steep_between(from, to)

  // A row that's stretched stretches the whole of the line across it, sideways too.
  by_rows = whole_millimeters(rows_between(from, to) * @heights.between(from, to) / F64(drop))
  max(with_widths, by_rows)
}

// The climb from a rappel's landing to its anchor, if all of it was measured. For one that lands
// anywhere on the ground, that's the climb from the route's start.
fn Survey.measured_climb_to(self, anchor: Cell, landing: Cell) -> Length? {
  foot = if landing.is_ground() { try @start } else { landing }
  climbed = (try @waypoints.section(foot, anchor)).length
  if climbed.is_estimate { none } else { climbed }
}

// The way down is no longer than the way up, so a rappel borrows the climb's length, unless the
// measured rappels show it to be longer, as where the ground falls away.
inline fn Survey.down_measured_climb(
  self,
  from: Cell,
  to: Cell,
  climbed: Length,
  straight: Int,
  remainder: Int,
) -> Length {
  millimeters = to_millimeters(climbed.meters)
  is_disputed = @is_disputed(from, to, max(millimeters, remainder))

  // A dispute brings the sketch back in. With none, only its share of the measured rappels counts.
  least = if is_disputed { straight } else { rounded(@rappelled.height_between(from, to)) }
  if max(least, remainder) > millimeters { return Length.estimated(max(least, remainder)) }

  // Beside the route's start, only the sketch says that the ground is no lower.
  is_beside_start = to.is_ground() and @start != to
  length = if is_disputed or is_beside_start { Length.estimated(millimeters) } else { climbed }
  length.borrowed()
}

// Whether measured rappels that don't take this one in show its rows to be taller than the climbs
// do, or its ends to be further apart than this.
fn Survey.is_disputed(self, from: Cell, to: Cell, millimeters: Int) -> Bool {
  @disputes.has_taller_row(from, to)
    or (@disputes.has_shared_row(from, to) and @rappelled.between(from, to) > millimeters)
}
