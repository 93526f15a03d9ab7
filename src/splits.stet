// Shares the length of each measured rappel among the rows that it passes.
//
// A shorter stretch that was measured inside it takes no more than its own length, and the other
// rows share the difference as they're drawn. The shares always add up to the whole, so an estimate
// across all of its rows can't hide it.
import ./grid { Cell, Coordinate, rows_between }
import ./lengths { to_millimeters }
import ./topo { Measurement, Topo }
import ./totals { running_totals, total_at }
import ./windows { Window }

// A measured rappel. The lists have an item for each of its rows, from the lowest up.
pub data Split {
  from: Cell,
  to: Cell,
  // In millimeters.
  heights: List<F64>,
  // Whether the rappel is by the route, and the row is in a measurement that it takes in.
  is_measured_on_route: List<Bool>,
}

// A measured rappel, or a measured climb that isn't level, by its two ends alone. Either can be a
// part of the other here, and a rappel has none of the steps and corners of a `route.Climb`.
data MeasuredDrop {
  ends: [Cell; 2],
  window: Window,
  millimeters: F64,
  is_rappel: Bool,
  // Whether it has an end on the route, or one of the route's bends or stances is in its window.
  is_by_route: Bool,
}

fn MeasuredDrop.rows(self) -> Size { @window.high - @window.low }

// A measurement takes in only a stretch of fewer rows, all among its own. This is the highest row
// that such a stretch can reach from `foot`, which is `foot` itself if that's below them.
pub fn highest_taken_in(whole: Window, foot: Coordinate) -> Int {
  if foot < whole.low { return foot }
  if foot == whole.low { whole.high - 1 } else { whole.high }
}

// Whether a measurement is of a shorter stretch of the same way down, and not of one elsewhere on
// the face. Climbs don't overlap, so one never takes in another.
fn MeasuredDrop.takes_in(self, other: MeasuredDrop) -> Bool {
  other.window.high <= highest_taken_in(@window, other.window.low)
    and (@is_rappel or other.is_rappel)
    and ((@is_by_route and other.is_by_route) or other.ends.any(end => @window.has(end)))
}

// Whether both are rappels in one vertical line, so that their difference is exact.
fn MeasuredDrop.is_plumb_with(self, other: MeasuredDrop) -> Bool {
  @is_rappel
    and other.is_rappel
    and other.ends.all(end => end.column == @window.left and end.column == @window.right)
}

pub fn split_rappels(sketch: Topo) -> List<Split> {
  if sketch.rappels.is_empty() { return [] }

  // Each is shared out before any that takes it in.
  all = measured_drops(sketch).sorted_by(drop => drop.rows())
  var shares = List<List<F64>>(), splits = List<Split>()
  for whole in all {
    parts = parts_of(whole, all[..shares.size])
    shared = share_out(whole, parts, all, shares)
    if whole.is_rappel {
      [from, to] = whole.ends
      steepness = F64(whole.rows()) / rows_between(from, to)
      splits.push(Split {
        from,
        to,
        heights: shared.map(share => share * steepness),
        is_measured_on_route: whole.rows_in(parts.chosen, all)
          .map(is_part => is_part and whole.is_by_route),
      })
    }

    shares.push(shared)
  }

  splits
}

fn measured_drops(sketch: Topo) -> List<MeasuredDrop> {
  positions = sketch.positions()
  waypoints = sketch.route + sketch.stances.filter(stance => positions.has(stance)).keys()
  rappels = sketch.rappels.map(rappel => {
    window = Window(rappel.from, rappel.to)
    is_by_route = positions.has(rappel.from)
      or positions.has(rappel.to)
      or waypoints.any(cell => window.has(cell))
    MeasuredDrop(rappel, is_rappel: true, is_by_route: is_by_route)
  })

  climbs = sketch.unrappelled_climbs().filter(climb => climb.from.row != climb.to.row)
  rappels + climbs.map(climb => MeasuredDrop(climb, is_rappel: false, is_by_route: true))
}

fn MeasuredDrop.new(measured: Measurement, is_rappel: Bool, is_by_route: Bool) -> MeasuredDrop {
  MeasuredDrop {
    ends: [measured.from, measured.to],
    window: Window(measured.from, measured.to),
    millimeters: F64(to_millimeters(measured.meters)),
    is_rappel,
    is_by_route,
  }
}

// The measurements that a length is split by, as positions in the list of all. `is_exact` says that
// they're all rappels in its own vertical line, and that none was left out for a partial overlap.
data Parts { chosen: List<Size>, is_exact: Bool }

fn parts_of(whole: MeasuredDrop, shorter: [MeasuredDrop]) -> Parts {
  var inside = List<Size>()
  for i, drop in shorter {
    if whole.takes_in(drop) { inside.push(i) }
  }

  best = best_cover(whole, inside, shorter)

  // One that has rows outside that cover only partly overlaps it, so neither can settle the split.
  is_covered = whole.rows_in(best, shorter)
  unsettled = inside.filter(
    i => is_covered[whole.first_row(shorter[i])..whole.end_row(shorter[i])].has(false)
  )
  is_unsettled = whole.rows_in(unsettled, shorter)
  chosen = best.filter(
    i => not is_unsettled[whole.first_row(shorter[i])..whole.end_row(shorter[i])].has(true)
  )
  is_exact = unsettled.is_empty() and chosen.all(i => whole.is_plumb_with(shorter[i]))
  Parts { chosen, is_exact }
}

// For each of its rows, whether one of these parts has it.
fn MeasuredDrop.rows_in(self, parts: [Size], all: [MeasuredDrop]) -> List<Bool> {
  var rows = List.filled(@rows(), false)
  for i in parts { rows[@first_row(all[i])..@end_row(all[i])].fill(true) }
  rows
}

// Where a part starts and ends among these rows.
fn MeasuredDrop.first_row(self, part: MeasuredDrop) -> Size { part.window.low - @window.low }

fn MeasuredDrop.end_row(self, part: MeasuredDrop) -> Size { part.window.high - @window.low }

// Measurements that don't overlap, by the highest of them.
data Cover { rows: Int, plumb_rows: Int, millimeters: F64, last: Size? }

fn Cover.rank(self) -> (Int, Int, F64) { (@rows, @plumb_rows, -@millimeters) }

// The choice that has the most rows, then the most by rappels in the same line, then is shortest.
fn best_cover(whole: MeasuredDrop, inside: [Size], all: [MeasuredDrop]) -> List<Size> {
  var ending_at = List.filled(whole.rows() + 1, List<Size>())
  for i in inside { ending_at[whole.end_row(all[i])].push(i) }

  // The best for the rows below each.
  var covers: List<Cover> = [Cover { rows: 0, plumb_rows: 0, millimeters: 0.0, last: none }]
  for row in 1..=whole.rows() {
    var best = covers[row - 1]
    for i in ending_at[row] {
      (part, below) = (all[i], covers[whole.first_row(all[i])])
      cover = Cover {
        rows: below.rows + part.rows(),
        plumb_rows: below.plumb_rows + if whole.is_plumb_with(part) { part.rows() } else { 0 },
        millimeters: below.millimeters + part.millimeters,
        last: i,
      }

      if cover.rank() > best.rank() { best = cover }
    }

    covers.push(best)
  }

  var chosen = List<Size>(), row = whole.rows()
  while covers[row].last is some(i) {
    chosen.push(i)
    row = whole.first_row(all[i])
  }

  chosen
}

// The millimeters for each row. `shares` has the same for each of the parts.
fn share_out(
  whole: MeasuredDrop,
  parts: Parts,
  all: [MeasuredDrop],
  shares: [List<F64>],
) -> List<F64> {
  measured = parts.chosen.sum(i => all[i].millimeters)
  var rows_left = parts.chosen.sum(i => all[i].rows())
  open_rows = F64(whole.rows() - rows_left)

  // A climb may wander, so the difference alone could be too short.
  least = if parts.is_exact { 0.0 } else { whole.millimeters / F64(whole.rows()) }
  open_share = if open_rows == 0 {
    0.0
  } else {
    max((whole.millimeters - measured) / open_rows, least)
  }

  var shared = List.filled(whole.rows(), open_share)

  // The parts share the rest as they're drawn, each up to its own length. It's more only where they
  // make up the whole and fall short.
  var left = whole.millimeters - open_share * open_rows
  most = max(left / measured, 1.0)
  for i in parts.chosen.sorted_by(other => all[other].millimeters / F64(all[other].rows())) {
    part = all[i]
    taken = min(part.millimeters * most, left * F64(part.rows()) / F64(rows_left))
    for row, share in shares[i] {
      shared[whole.first_row(part) + row] = share * taken / part.millimeters
    }

    (left, rows_left) = (left - taken, rows_left - part.rows())
  }

  shared
}

// How wide each of its columns is, from the left. That's half the height of the rows beside it.
pub fn Split.column_widths(self) -> List<F64> {
  (rows, columns) = (@heights.size, (@from.column - @to.column).abs())
  totals = running_totals(if @to.column < @from.column { @heights } else { @heights.reversed() })
  levels = List.filled_by(columns + 1, i => total_at(totals, i * rows, max(columns, 1)))
  List.filled_by(columns, i => (levels[i + 1] - levels[i]) * F64(columns) / F64(2 * rows))
}
