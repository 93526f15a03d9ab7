import ./ropes { Gear, usual_gear }
import ./samples { at, ladder, ledge, random_face, random_ledges }
import ./topo { Line, Topo }

fn full_report(sketch: Topo) -> List<Text> {
  study = Study(sketch)
  describe(study.full, study.drawing).map(remark => remark.text)
}

test "each leg has its ends and its length, and so do the totals" {
  var sketch = ladder([12, 24, 36])
  sketch.measure_climb(at(10, 12), 27.5)
  expect full_report(sketch) == [
    "Up: pitches, at most 58 m",
    "P1  ground to A1     27.5 m",
    "P2  A1 to A3          ~48 m",
    "    in all          ~75.5 m",
    "",
    "Down: rappels, at most 28 m",
    "R1  A3 to A2          ~24 m",
    "R2  A2 to A1          ~24 m",
    "R3  A1 to ground     27.5 m",
    "    in all          ~75.5 m",
  ]
  expect summary(Study(sketch).shortened) == "50 m rope: 2 up, no way down"
}

test "where there's no way, it says what's in the way, and lists no legs" {
  expect full_report(ladder([5, 40])) == [
    "Up: pitches, at most 58 m",
    "None. This pitch is too long:",
    "A1 to A2, ~70 m",
    "It takes a lead rope of ~72 m.",
    "",
    "Down: rappels, at most 28 m",
    "None. This rappel is too long:",
    "A2 to A1, ~70 m",
    "It takes one rope of ~144 m,",
    "or two of ~72 m tied together.",
  ]
}

test "a borrowed length is pointed out below the rappel, and not below the pitch that it's from" {
  var sketch = ladder([10])
  sketch.route[0] = at(12, 0)
  sketch.measure_climb(at(10, 10), 70.5)
  expect full_report(sketch) == [
    "Up: pitches, at most 58 m",
    "None. This pitch is too long:",
    "ground to A1, 70.5 m",
    "It takes a lead rope of 73 m.",
    "",
    "Down: rappels, at most 28 m",
    "None. This rappel is too long:",
    "A1 to ground, ~71 m",
    "That's the length of the climb.",
    "Measure the rappel to be sure.",
    "It takes one rope of ~146 m,",
    "or two of ~73 m tied together.",
  ]
}

test "a rappel that's stretched beyond the climb's length isn't said to have it" {
  var sketch = ladder([10, 12])
  sketch.measure_climb(at(10, 10), 20)
  sketch.measure_climb(at(10, 12), 5)
  sketch.toggle_anchor(at(10, 10))
  sketch.toggle_anchor(at(40, 10))
  sketch.measure_rappel(at(40, 10), at(40, 0), 35)
  expect full_report(sketch).last_items(3)
    == ["A3 to ground, ~40 m", "It takes one rope of ~84 m,", "or two of ~42 m tied together."]
}

// Reads a rope from the one line that has it between these words. That line has to be a warning,
// and to label the rope as an estimate just if the leg is one.
fn rope_between(before: Str, after: Str, remarks: [Remark], leg: Leg) -> Allowance {
  [remark] = remarks.filter(remark => remark.text.starts_with(before)) else panic("it's said once")
  expect remark.tone == :warning
  label = if leg.length.is_estimate { "~" } else { "" }
  figure = remark.text.strip_prefix(before + label)?.strip_suffix(after) else panic("it's labeled")
  Meters.units(10 * (figure.parse_digits(10) else panic("it's in whole meters")))
}

fn replanned(sketch: Topo, rope: Meters, second_rope: Meters?) -> Plan {
  gear = Gear { ..sketch.gear, rope, second_rope }
  Study(Topo { ..sketch, gear }).full
}

test "on any face, the rope that it takes gives a way, and a meter less doesn't" (seed: Int) {
  // Ropes this short leave most faces with no way.
  var sketch = each(random_face(seed), random_ledges(seed))
  sketch.gear.rope = each(sketch.gear.rope, 5)
  (study, second) = (Study(sketch), sketch.gear.second_rope)
  for plan in [study.full, study.shortened] {
    remarks = describe(plan, study.drawing)
    expect remarks.count(remark => remark.text.starts_with("It takes"))
      == [plan.pitches, plan.descent].count(way => way is :too_long(_))

    if plan.pitches is :too_long(pitch) {
      lead = rope_between("It takes a lead rope of ", " m.", remarks, pitch)
      expect replanned(sketch, lead, second).pitches is :found(_)
      if lead > 1 {
        expect replanned(sketch, lead - 1, none).pitches is :too_long(_)
      }
    }

    if plan.descent is :too_long(rappel) {
      one = rope_between("It takes one rope of ", " m,", remarks, rappel)
      expect replanned(sketch, one, second).descent is :found(_)
      if one > 1 {
        expect replanned(sketch, one - 1, none).descent is :too_long(_)
      }

      two = rope_between("or two of ", " m tied together.", remarks, rappel)
      expect replanned(sketch, two, two).descent is :found(_)
      if two > 1 {
        expect replanned(sketch, two - 1, two - 1).descent is :too_long(_)
      }
    }
  }
}

test "with two ropes, it says how to rig them" {
  var sketch = ladder([20])
  sketch.gear.second_rope = 50
  expect full_report(sketch).last() == "Tie both ropes together."
  sketch.gear.second_rope = 90
  expect full_report(sketch).last() == "Double the longer rope."
}

test "the longest rappel decides the rigging, wherever it comes in the descent" {
  var sketch = ladder([10, 20])
  (long, short) = each((10, 20), (20, 10))
  sketch.measure_climb(at(10, long), 45)
  sketch.measure_climb(at(10, short), 20)
  sketch.gear.second_rope = 50
  expect full_report(sketch).last() == "Tie both ropes together."
}

test "a rope is doubled only if that leaves the reserve" {
  var sketch = ladder([10])
  (sketch.gear.rope, sketch.gear.second_rope) = each((60, 50), (50, 60))
  sketch.measure_climb(at(10, 10), 28)
  expect full_report(sketch).last() == "Double the longer rope."

  study = Study(sketch)
  expect describe(study.shortened, study.drawing).last()?.text == "Tie both ropes together."

  sketch.measure_climb(at(10, 10), 28.1)
  expect full_report(sketch).last() == "Tie both ropes together."
}

test "a stance that's off the route is pointed out" {
  var sketch = ladder([20])
  sketch.toggle_stance(at(11, 5))
  expect describe_cell(Study(sketch), at(11, 5)).contains("off the route")
  expect describe_cell(Study(sketch), at(12, 5)) == "~10 m up."
}

test "a ledge that's too steep is pointed out, where there's only the height to give" {
  var sketch = ladder([10])
  sketch.lines = [
    ledge(at(10, 10), at(29, 0)),
    ledge(at(40, 10), at(60, 0)),
    Line { rock: :crack, from: at(70, 1), to: at(70, 9) },
  ]
  sketch.toggle_stance(at(12, 9))
  study = Study(sketch)
  expect describe_cell(study, at(20, 5)) == "~10 m up. This ledge is too steep to walk."
  expect describe_cell(study, at(29, 0)) == "On the ground. This ledge is too steep to walk."
  expect describe_cell(study, at(each(22, 50, 70), 5)) == "~10 m up."
  expect describe_cell(study, at(10, 10)) == "~20 m up. The climb from ground to A2 is ~20 m."
  expect describe_cell(study, at(12, 9)).ends_with("so no pitch ends here.")
}

// A descent by way of the anchors of a ladder, where each W is a walk and each R a rappel.
fn descent_report(letters: Str) -> List<Text> {
  count = letters.size
  legs = List.filled_by(count, i => {
    (from, to) = (at(10, count - i), at(10, count - i - 1))
    if letters[i] == 'W' {
      Leg { from, to, length: Length.estimated(12_000), trail: [from, to] }
    } else {
      Leg { from, to, length: Length.measured(20.5) }
    }
  })

  drawing = Drawing(ladder([1, 2, 3, 4]), [], [])
  describe_way(:found(legs), :down, usual_gear.shortened(), drawing).map(remark => remark.text)
}

test "walks are numbered by themselves, and the total is of two or more rappels alone" {
  expect descent_report("WRWR") == [
    "Down: rappels, at most 23 m",
    "W1  A4 to A3          ~12 m",
    "R1  A3 to A2         20.5 m",
    "W2  A2 to A1          ~12 m",
    "R2  A1 to ground     20.5 m",
    "    rappels in all     41 m",
    "W is a walk along a ledge.",
  ]
  expect descent_report("WRW")[3..] == ["W2  A1 to ground      ~12 m", "W is a walk along a ledge."]
  expect descent_report("W")
    == ["Down: on foot", "W1  A1 to ground      ~12 m", "W is a walk along a ledge."]
}
