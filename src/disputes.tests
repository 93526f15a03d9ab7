import ./labels { borrows, rappel }
import ./lengths { Meters }
import ./route { Route }
import ./samples { Pitch, PitchLength, at, ladder, random_face, random_ladder }
import ./splits { split_rappels }
import ./survey { Survey }

// A model that looks at each row that a rappel shares with a measured one.
fn passes_outside(split: Split, high: Int, low: Int, counts: fn(Int, F64) -> Bool) -> Bool {
  (top, foot) = (split.from.row, split.to.row)
  is_inside = foot <= low and high <= top and high - low < top - foot
  for row in max(low, foot)..min(high, top) {
    is_taken_in = is_inside and split.is_measured_on_route[row - foot]
    if not is_taken_in and counts(row, split.heights[row - foot]) { return true }
  }

  false
}

test "a disputed rappel is borrowed unless it's stretched beyond the climb's length" {
  (meters, label, is_the_climb) =
    each((3, "~60 m", true), (42, "~60 m", true), (43, "~61 m", false))
  var sketch = ladder([10, 20])
  sketch.bend_route(at(40, 15))
  sketch.measure_climb(at(10, 20), 60)
  for anchor in [at(5, 12), at(5, 11)] { sketch.toggle_anchor(anchor) }
  sketch.measure_rappel(at(5, 12), at(5, 11), Meters(meters))
  expect rappel(sketch, at(10, 20), at(10, 10)) == label
  expect borrows(sketch, at(10, 20), at(10, 10)) == is_the_climb
}

test "a disputed rappel is no shorter than the climb between its ends" {
  var sketch = ladder([10, 20])
  sketch.bend_route(at(40, 15))
  sketch.measure_climb(at(10, 20), 60)
  for anchor in [at(5, 12), at(5, 11)] { sketch.toggle_anchor(anchor) }
  sketch.measure_rappel(at(5, 12), at(5, 11), 3)
  expect rappel(sketch, at(10, 20), at(10, 10)) == "~60 m"
}

test "ground that falls away counts for the rappels from higher up too" {
  var sketch = ladder([10, 12])
  sketch.measure_climb(at(10, 10), 20)
  sketch.measure_climb(at(10, 12), 5)
  sketch.measure_rappel(at(10, 10), at(10, 0), 35)
  expect rappel(sketch, at(10, 12), at(10, 0)) == "~40 m"
  expect rappel(sketch, at(10, 12), at(10, 10)) == "5 m"
}

test "ground that falls away counts even where the route later climbs down beside it" {
  var sketch = ladder([1, 10])
  sketch.extend_route(at(20, 1))
  sketch.measure_climb(at(10, 1), 7)
  sketch.measure_climb(at(10, 10), 10)
  sketch.measure_climb(at(20, 1), 80)
  sketch.toggle_anchor(at(5, 5))
  sketch.measure_rappel(at(5, 5), at(5, 0), 35)
  expect Survey(sketch).rappel(at(10, 10), at(10, 0)) is some(length) and length.meters >= 35
}

test "a rappel from above a measured one has what its pitches fall short by" {
  var sketch = ladder([10, 20, 30])
  for row in [10, 20, 30] { sketch.measure_climb(at(10, row), 20) }
  sketch.measure_rappel(at(10, 20), at(10, 0), 55)
  expect rappel(sketch, at(10, 30), at(10, 0)) == "~75 m"
  expect rappel(sketch, at(10, 30), at(10, 20)) == "20 m"
}

test "a rappel that's measured away from the route doesn't take in its pitches" {
  var sketch = ladder([10, 20])
  sketch.measure_climb(at(10, 10), 8)
  sketch.toggle_anchor(at(50, 20))
  sketch.measure_rappel(at(50, 20), at(50, 0), 58)
  for row in [10, 20] {
    expect rappel(sketch, at(10, row), at(10, row - 10)) == "~29 m"
  }
}

test "pitches that wander keep their lengths under a rappel that's no longer than they are" (
  pitches: [Pitch; 2],
  whole: PitchLength,
) {
  rows: List<Coordinate> = [0, 2 * pitches[0].rise, 2 * (pitches[0].rise + pitches[1].rise)]
  var sketch = ladder(rows[1..])
  sketch.route.insert(1, at(11, 1))
  for i, pitch in pitches { sketch.measure_climb(at(10, rows[i + 1]), pitch.meters) }
  sum = pitches.sum(pitch => Meters(pitch.meters))
  sketch.measure_rappel(at(10, rows[2]), at(10, 0), each(sum, min(Meters(whole), sum)))
  for i, pitch in pitches {
    expect rappel(sketch, at(10, rows[i + 1]), at(10, rows[i])) == lengths.with_unit(pitch.meters)
  }
}

test "pitches along a slant keep their lengths, though their stance is a little off its line" {
  var sketch = ladder([1])
  sketch.extend_route(at(13, 21))
  sketch.stances.extend([at(10, 1), at(12, 12)])
  sketch.anchors.extend([at(12, 12), at(13, 21)])
  sketch.measure_climb(at(12, 12), 20)
  sketch.measure_climb(at(13, 21), 27)
  sketch.measure_rappel(at(13, 21), at(10, 1), 47)
  expect rappel(sketch, at(13, 21), at(12, 12)) == "27 m"
  expect rappel(sketch, at(12, 12), at(10, 1)) == "20 m"
}

test "on any face, the disputes agree with trying each row of each measured rappel" (seed: Int) {
  sketch = each(random_face(seed), random_ladder(seed))
  (splits, climbs) = (split_rappels(sketch), Route(sketch).climbs)
  (disputes, by_climbs) = (Disputes(splits, climbs), Heights(0, climbs, [], :along_route))
  for high in 1..=(sketch.anchors.map(anchor => anchor.row).max() else 0) + 1 {
    for low in 0..high {
      has_taller_row = splits.any(split => passes_outside(split, high, low, (row, height) => {
        whole_millimeters(height) > whole_millimeters(by_climbs.of_row(row))
      }))

      expect disputes.has_taller_row(at(0, high), at(0, low)) == has_taller_row
      expect disputes.has_shared_row(at(0, high), at(0, low))
        == splits.any(split => passes_outside(split, high, low, (_, _) => true))
    }
  }
}
