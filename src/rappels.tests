import ./app { App }
import ./extent { Extent }
import ./grid { Cell }
import ./labels { borrows, climb, measured_climb, rappel }
import ./lengths { Length, rounded, to_millimeters }
import ./models { remainder, straight_climbs, takes_in, ways_down }
import ./samples { at, ladder, random_face }
import ./screens {
  borrowed_note, both_plans, left, no_way_down, no_way_down_climb, press, right, up,
}
import ./sheet
import ./splits { split_rappels }
import ./survey { Survey }
import ./topo { Topo }

// Whether a rappel goes to the ground, and has the length of the measured climb from the start.
fn is_borrowed(length: Length, from: Cell, to: Cell, sketch: Topo, survey: Survey) -> Bool {
  climbed = survey.climb(sketch.route[0], from) else return false
  to.is_ground()
    and not climbed.is_estimate
    and length == Length.estimated(to_millimeters(climbed.meters)).borrowed()
}

// Whether a rappel down a measured climb has just what a measured rappel around it leaves for it.
// Where the measured lengths don't join, that's the share of its rows.
fn has_shortfall(length: Length, from: Cell, to: Cell, sketch: Topo, survey: Survey) -> Bool {
  share = rounded(Extent(0, [], split_rappels(sketch)).height_between(from, to))
  least = max(to_millimeters(remainder(from, to, sketch.rappels, ways_down(sketch))), share)
  measured_climb(from, to, sketch, survey) is some(climbed)
    and least > to_millimeters(climbed)
    and length == Length.estimated(least)
}

test "a rappel goes down, and no more than a column sideways for each row, unless it's measured" {
  var sketch = ladder([10])
  sketch.toggle_anchor(at(15, 6))
  expect rappel(sketch, at(10, 10), at(14, 6)) == "~9 m"
  expect rappel(sketch, at(10, 10), each(at(15, 6), at(10, 10), at(10, 11))) is none
  sketch.measure_rappel(at(10, 10), at(15, 6), 11)
  expect rappel(sketch, at(10, 10), at(15, 6)) == "11 m"
}

test "a rappel down a measured climb has its length, until it's measured itself" {
  var sketch = ladder([10, 20])
  sketch.bend_route(at(20, 15))
  sketch.measure_climb(at(10, 20), 35)
  expect rappel(sketch, at(10, 20), at(10, 10)) == "35 m"
  sketch.measure_rappel(at(10, 20), at(10, 10), 26)
  expect rappel(sketch, at(10, 20), at(10, 10)) == "26 m"
  expect climb(sketch, at(10, 10), at(10, 20)) == "35 m"
}

test "a rappel that lands beside the route's start is an estimate, though the climb was measured" {
  var sketch = Topo { ..Topo.blank(), route: [at(10, 0), at(40, 6)] }
  sketch.measure_climb(at(40, 6), 22.5)
  expect rappel(sketch, at(40, 6), at(40, 0)) == "~23 m"
}

test "a rappel borrows from one measured climb or several, until it's measured itself" {
  var sketch = ladder([10, 20, 30])
  sketch.measure_climb(at(10, 10), 20)
  sketch.measure_climb(at(10, 20), 22.5)
  expect borrows(sketch, at(10, 20), at(10, each(0, 10))) == true
  expect borrows(sketch, at(10, 30), at(10, each(0, 20))) == false

  // It makes no difference that the two lengths are the same.
  sketch.measure_rappel(at(10, 20), at(10, 10), 22.5)
  expect borrows(sketch, at(10, 20), at(10, 10)) == false
}

test "a slanting rappel that's too long isn't offered from just above its anchor" {
  var sketch = ladder([10])
  sketch.toggle_anchor(at(11, 11))
  sketch.measure_rappel(at(11, 11), at(10, 10), 28.1)
  expect rappel(sketch, at(11, 12), at(10, 10)) == "~30 m"
}

test "on any face, no rappel hides a measurement that it takes in" (seed: Int) {
  sketch = random_face(seed)
  survey = Survey(sketch)
  straight = straight_climbs(sketch)
  spots = sketch.anchors.keys() + sketch.route
  for from in spots {
    for to in spots + [from.ground_below()] {
      if sketch.rappels.any(known => (known.from, known.to) == (from, to)) { continue }
      length = survey.rappel(from, to) else continue

      // The climb between a rappel's own ends counts for more than other climbs do.
      is_sketched = length.is_estimate and not is_borrowed(length, from, to, sketch, survey)
      for known in if is_sketched { sketch.rappels + straight } else { sketch.rappels } {
        if takes_in((from, to), (known.from, known.to)) { expect length.meters >= known.meters }
      }
    }
  }
}

// No random measurement is over 40 m, and at this scale a column is wider than that.
test "on any face, measurements that the sketch has room for stretch no rappel" (seed: Int) {
  sketch = Topo { ..random_face(seed), scale: 100 }
  (measured, bare) = (Survey(sketch), Survey(Topo { ..sketch, climbs: [], rappels: [] }))
  for from in sketch.anchors {
    for to in sketch.anchors.keys() + [from.ground_below()] {
      if measured.rappel(from, to) is some(length) and length.is_estimate {
        expect length == bare.rappel(from, to)
          or is_borrowed(length, from, to, sketch, measured)
          or has_shortfall(length, from, to, sketch, measured)
      }
    }
  }
}

// The tests from here on type into the editor, and read its screen.

test "a rappel that's too long says that its length is the climb's, until it's measured" {
  var app = App(Topo.blank())
  (out, back) = (right.repeat(12) + up.repeat(6), left.repeat(12) + up.repeat(6))
  _ = press(edit app, "KKrsa{out}r{back}rsam34\r")
  (full, shortened) = both_plans(edit app)
  for plan in [full, shortened] {
    expect plan.ends_with(no_way_down_climb("A2 to A1, 34 m", "72", "36"))
  }

  page = sheet.lines(app.study).join("\n")
  for line in borrowed_note.lines() { expect page.count(line) == 2 }

  _ = press(edit app, "d[\r25\r")
  (full_now, shortened_now) = both_plans(edit app)
  expect full_now.ends_with("R1 A2 to A1 25 m\nR2 A1 to ground ~20 m\nin all ~45 m")
  expect shortened_now.ends_with(no_way_down("A2 to A1, 25 m", "54", "27"))
}

test "a descent that's found doesn't say where a length was borrowed from" {
  var app = App(Topo.blank())
  _ = press(edit app, "KKrsa".repeat(3) + "m27.5\r")
  (full, shortened) = both_plans(edit app)
  expect full.ends_with(
    "R1 A3 to A2 27.5 m\nR2 A2 to A1 ~20 m\nR3 A1 to ground ~20 m\nin all ~67.5 m"
  )
  expect shortened.ends_with(no_way_down_climb("A3 to A2, 27.5 m", "59", "30"))
}
