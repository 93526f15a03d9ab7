import ./app { App }
import ./extent { Extent }
import ./labels { rappel }
import ./lengths { Length, Meters }
import ./samples { Pitch, PitchLength, at, ladder, measured_line, random_face, random_ladder }
import ./screens { both_ascents, both_descents, no_way_down, press, takes, up }
import ./survey { Survey }

test "rappels that only partly overlap are each shared as they're drawn" {
  var sketch = ladder([10, 20, 30, 40])
  sketch.measure_rappel(at(10, 30), at(10, 10), 50)
  sketch.measure_rappel(at(10, 20), at(10, 0), 70)
  for (row, label) in [(10, "~35 m"), (20, "~35 m"), (30, "~25 m"), (40, "~20 m")] {
    expect rappel(sketch, at(10, row), at(10, row - 10)) == label
  }

  // So is one that takes in both.
  sketch.measure_rappel(at(10, 40), at(10, 0), 160)
  for row in [10, 20, 30, 40] {
    expect rappel(sketch, at(10, row), at(10, row - 10)) == "~40 m"
  }
}

test "pitches with an unmeasured traverse between them share what they fall short by" {
  var sketch = ladder([10])
  for stop in [at(14, 10), at(14, 20)] {
    sketch.extend_route(stop)
    sketch.stances.add(stop)
    sketch.anchors.add(stop)
  }

  for top in [at(10, 10), at(14, 20)] { sketch.measure_climb(top, 20) }
  sketch.measure_rappel(at(14, 20), at(14, 0), 54)
  expect rappel(sketch, at(14, 20), at(14, 10)) == "~27 m"
  expect rappel(sketch, at(10, 10), at(10, 0)) == "~27 m"
}

test "the one stretch that's left has the difference, and after a climb at least its drawn share" (
  pitches: [Pitch; 3],
  is_climb: [Bool; 3],
  whole: PitchLength,
) {
  (open, meters) = (each(0..3), Meters(2 * whole))
  var rows: List<Coordinate> = [0], rest = Meters(0), has_climb = false
  for i, pitch in pitches { rows.push(rows[i] + pitch.rise) }
  var sketch = ladder(rows[1..])
  stops = copy sketch.route
  sketch.measure_rappel(stops[3], stops[0], meters)
  for i, pitch in pitches {
    if i == open { continue }
    (rest, has_climb) = (rest + pitch.meters, has_climb or is_climb[i])
    if is_climb[i] {
      sketch.measure_climb(stops[i + 1], pitch.meters)
    } else {
      sketch.measure_rappel(stops[i + 1], stops[i], pitch.meters)
    }
  }

  rise = pitches[open].rise
  share = if has_climb { (to_millimeters(meters) * rise).ceil_div(rows[3]) } else { 0 }
  expected = Length.estimated(max(to_millimeters(meters - rest), max(2000 * rise, share)))
  survey = Survey(sketch)
  expect survey.rappel(stops[open + 1], stops[open]) == expected
  expect survey.climb(stops[open], stops[open + 1]) == expected
}

test "measuring rappels as the sums of their pitches changes no rappel along them" (
  pitches: [Pitch; 4],
  spans: [(u8, u8); 3],
) {
  var sketch = measured_line(pitches, each(0, 1, 2))
  (before, stops) = (Survey(sketch), copy sketch.route[1..])
  for (first, count) in spans {
    low = first % 3
    high = low + 2 + count % (3 - low)
    sum = pitches[low..high].sum(pitch => Meters(pitch.meters))
    sketch.measure_rappel(stops[high], stops[low], sum)
  }

  after = Survey(sketch)
  for i, pitch in pitches {
    expect after.rappel(stops[i + 1], stops[i]) == Length.measured(pitch.meters).borrowed()

    // Nor does it change one from an anchor that's two rows up the pitch.
    across = (stops[i + 1].column - stops[i].column) / pitch.rise
    between = stops[i].moved(across, 2)
    expect after.rappel(between, stops[i]) == before.rappel(between, stops[i])
  }
}

// A team that takes these at their word mustn't run out of rope before it's down.
test "the rappels or pitches along a measured rappel add up to all of it" (seed: Int, stops: u8) {
  sketch = random_ladder(seed)
  survey = Survey(sketch)
  for whole in sketch.rappels {
    var from = whole.from, rappelled = Meters(0), climbed = Meters(0)
    for i, to in reverse sketch.route {
      is_passed = (stops >> i) % 2 == 0 and to != whole.to
      if is_passed or not (whole.to.row <= to.row < from.row) { continue }
      rappelled += survey.rappel(from, to)?.meters else panic("it's straight down")
      climbed += survey.climb(to, from)?.meters else panic("it's on the route")
      from = to
    }

    expect rappelled >= whole.meters and climbed >= whole.meters
  }
}

test "on any face, the rows and the columns of a measured rappel add up to its length" (seed: Int) {
  sketch = each(random_face(seed), random_ladder(seed))
  splits = split_rappels(sketch)
  expect splits.size == sketch.rappels.size
  for known in sketch.rappels {
    own = splits.filter(split => (split.from, split.to) == (known.from, known.to))
    expect Extent(0, [], own).between(known.from, known.to) == to_millimeters(known.meters)
  }
}

// The tests from here on type into the editor, and read its screen.

test "two stretches share what's left of a measured rappel" {
  var app = App(Topo.blank())
  _ = press(edit app, "KKrsaKKrsaKKrsadJJJJJJ\r80\rKKKKKKd[\r20\r")
  for row in [10, 20] {
    expect app.study.survey.rappel(at(20, row), at(20, row - 10))?.label() == "~30 m"
  }

  expect both_descents(edit app)[0].ends_with(", ~30 m\n{takes("~64", "~32")}")
}

test "what's left of a measured rappel is shared as its rows are drawn" {
  var app = App(Topo.blank())
  _ = press(edit app, "KrsaKKKrsaKKrsadJJJJJJ\r80\rKKKKKKd[\r20\r")
  expect both_ascents(edit app)[0]
    == "P1 ground to A1 ~15 m\nP2 A1 to A2 ~45 m\nP3 A2 to A3 ~20 m\nin all ~80 m"
  expect both_descents(edit app)[0] == no_way_down("A2 to A1, ~45 m", "~94", "~47")
}

test "forgetting a part of a measured rappel shares the whole evenly again, until that's undone" {
  var app = App(Topo.blank())
  screen = press(edit app, "KKrsaKKrsadJJJJ\r55\rKKKKd[\r20\r]d[\r")
  expect screen.contains("This replaces 20 m, from A2 to A1.")
  _ = press(edit app, "d[\r\x04")
  expect both_descents(edit app)[0] == "R1 A2 to A1 ~28 m\nR2 A1 to ground ~28 m\nin all ~56 m"
  _ = press(edit app, "u")
  expect both_descents(edit app)[0] == no_way_down("A1 to ground, ~35 m", "~74", "~37")
}

test "the difference of two rappels in one line is the estimate, however unevenly it's drawn" {
  var app = App(Topo.blank())
  _ = press(edit app, "KrsadJ\r27\rKKK{up.repeat(3)}rsadJJJJ\r54\r")
  expect both_ascents(edit app)[0] == "P1 ground to A2 ~54 m"
  expect both_descents(edit app)[0] == "R1 A2 to A1 ~27 m\nR2 A1 to ground 27 m\nin all ~54 m"
}

test "measuring a rappel as the sum of its pitches leaves the descent as it was" {
  var app = App(Topo.blank())
  _ = press(edit app, "Krsam27\rKKKrsam27\r" + each("", "dJJJJ\r54\r"))
  expect both_descents(edit app)[0] == "R1 A2 to A1 27 m\nR2 A1 to ground 27 m\nin all 54 m"
}
