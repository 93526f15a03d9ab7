import ./route { Route }
import ./samples { at, random_face, random_ladder }
import ./splits { split_rappels }

// A model that looks at each row that a rappel shares with a measured one.
fn passes_outside(split: Split, high: Int, low: Int, counts: fn(Int, F64) -> Bool) -> Bool {
  (top, foot) = (split.from.row, split.to.row)
  is_inside = foot <= low and high <= top and high - low < top - foot
  for row in max(low, foot)..min(high, top) {
    is_taken_in = is_inside and split.is_measured_on_route[row - foot]
    if not is_taken_in and counts(row, split.heights[row - foot]) { return true }
  }

  false
}

test "on any face, the disputes agree with trying each row of each measured rappel" (seed: Int) {
  sketch = each(random_face(seed), random_ladder(seed))
  (splits, climbs) = (split_rappels(sketch), Route(sketch).climbs)
  (disputes, by_climbs) = (Disputes(splits, climbs), Heights(0, climbs, [], :along_route))
  for high in 1..=(sketch.anchors.map(anchor => anchor.row).max() else 0) + 1 {
    for low in 0..high {
      has_taller_row = splits.any(split => passes_outside(split, high, low, (row, height) => {
        whole_millimeters(height) > whole_millimeters(by_climbs.of_row(row))
      }))

      expect disputes.has_taller_row(at(0, high), at(0, low)) == has_taller_row
      expect disputes.has_shared_row(at(0, high), at(0, low))
        == splits.any(split => passes_outside(split, high, low, (_, _) => true))
    }
  }
}
