// The plans in words, for both the screen and the printed sheet.
import ./drawing { Drawing }
import ./grid { Cell }
import ./ledges
import ./lengths { Allowance, Length, Meters, with_unit }
import ./plans { Leg, Plan, Rigging, Way }
import ./ropes { Ropes, both_strands, one_strand }
import ./study { Study }

pub const estimate_note = "~ marks an estimate from the sketch"

pub type Tone = heading | plain | estimate | warning

pub data Remark { text: Text, tone: Tone }

// The words that differ between the way up and the way down.
pub table Direction | letter: Str | title: Str | noun: Str | plural: Str {
  up                | "P"         | "Up"       | "pitch"   | "pitches"
  down              | "R"         | "Down"     | "rappel"  | "rappels"
}

pub fn rope_title(ropes: Ropes) -> Text {
  second = ropes.second else return "{with_unit(ropes.main)} rope"
  "{lengths.number(ropes.main)} + {with_unit(second)} ropes"
}

pub fn summary(plan: Plan) -> Text {
  down = if is_on_foot(plan.descent) { "walk off" } else { "{count(plan.descent)} down" }
  "{rope_title(plan.ropes)}: {count(plan.pitches)} up, {down}"
}

fn is_on_foot(way: Way) -> Bool { way is :found(legs) and legs.all(leg => leg.is_walk()) }

fn count(way: Way) -> Text {
  if way is :found(legs) { "{legs.count(leg => not leg.is_walk())}" } else { "no way" }
}

// Whether a team that follows these words has this much rope on both strands, whichever of its two
// ropes it could take them to mean.
spec fn is_sound(words: Str, strand: Int, first: Meters, second: Meters) -> Bool {
  (shorter, longer) = (min(first.units, second.units), max(first.units, second.units))
  (words == "Double the longer rope." and shorter < longer and 2 * strand <= longer)
    or (words == "Double either rope." and 2 * strand <= shorter)
    or (words == "Tie both ropes together." and strand <= shorter)
}

pub fn describe(plan: Plan, drawing: Drawing) -> List<Remark> {
  claim if plan.rigging() is some(rigging) { result.last()?.text == advice(rigging) }

  // Nobody is told to use a rope that's too short for one of the plan's rappels.
  claim if plan.ropes.second is some(second) {
    every leg in plan.descent.rappels() {
      result.last() is some(last)
        and is_sound(
          last.text,
          leg.length.meters.units + plan.ropes.reserve.units,
          plan.ropes.main,
          second,
        )
    }
  }

  var remarks = describe_way(plan.pitches, :up, plan.ropes, drawing)
  remarks.push(Remark { text: "", tone: :plain })
  remarks += describe_way(plan.descent, :down, plan.ropes, drawing)
  if plan.rigging() is some(rigging) {
    remarks.push(Remark { text: advice(rigging), tone: :heading })
  }

  remarks
}

fn advice(rigging: Rigging) -> Text {
  match rigging {
    :longer_doubled => "Double the longer rope."
    :either_doubled => "Double either rope."
    :tied => "Tie both ropes together."
  }
}

fn describe_way(way: Way, direction: Direction, ropes: Ropes, drawing: Drawing) -> List<Remark> {
  reach = match direction {
    :up => ropes.lead_reach()
    :down => ropes.rappel_reach()
  }

  limit = if reach > 0 { "at most {with_unit(reach)}" } else { "no rope to spare" }
  means = if is_on_foot(way) { "on foot" } else { "{direction.plural}, {limit}" }
  heading = Remark { text: "{direction.title}: {means}", tone: :heading }
  troubles: List<Text> = match way {
    :found(legs) => return [heading] + list_legs(legs, direction, drawing)
    :no_route => ["There's no route yet."]
    :no_top_anchor => ["None. The top has no anchor."]
    :too_long(leg) => describe_too_long(leg, direction, drawing)
      + rope_it_takes(leg.length, direction, ropes.reserve)
  }

  [heading] + troubles.map(text => Remark { text, tone: :warning })
}

fn describe_too_long(leg: Leg, direction: Direction, drawing: Drawing) -> List<Text> {
  var lines: List<Text> = [
    "None. This {direction.noun} is too long:",
    "{ends(leg.from, leg.to, drawing)}, {leg.length.label()}",
  ]
  if leg.length.is_borrowed {
    lines += ["That's the length of the climb.", "Measure the rappel to be sure."]
  }

  lines
}

fn rope_it_takes(leg: Length, direction: Direction, reserve: Allowance) -> List<Text> {
  match direction {
    :up => ["It takes a lead rope of {one_strand(leg, reserve).label()}."]
    :down => [
      "It takes one rope of {both_strands(leg, reserve).label()},",
      "or two of {one_strand(leg, reserve).label()} tied together.",
    ]
  }
}

fn list_legs(legs: [Leg], direction: Direction, drawing: Drawing) -> List<Remark> {
  var remarks = List<Remark>(), total = Length.measured(0)
  for i, tag in tags(legs, direction) {
    leg = legs[i]
    remarks.push(length_row("{tag.pad_end(3)} {ends(leg.from, leg.to, drawing)}", leg.length))
    if not leg.is_walk() { total = total.plus(leg.length) }
  }

  walks = legs.count(leg => leg.is_walk())
  if legs.size - walks > 1 {
    remarks.push(length_row(if walks > 0 { "    rappels in all" } else { "    in all" }, total))
  }

  if walks > 0 {
    remarks.push(Remark { text: "W is a walk along a ledge.", tone: :plain })
  }

  remarks
}

// What each leg is called. Walks are numbered by themselves.
pub fn tags(legs: [Leg], direction: Direction) -> List<Text> {
  var named = List<Text>(), walks = 0
  for i, leg in legs {
    if leg.is_walk() { walks += 1 }
    named.push(if leg.is_walk() { "W{walks}" } else { "{direction.letter}{i + 1 - walks}" })
  }

  named
}

fn length_row(what: Str, length: Length) -> Remark {
  Remark {
    text: "{what.pad_end(18)} {length.label().pad_start(8)}",
    tone: if length.is_estimate { :estimate } else { :plain },
  }
}

pub fn ends(from: Cell, to: Cell, drawing: Drawing) -> Text {
  "{drawing.name_of(from)} to {drawing.name_of(to)}"
}

// How high a cell is, and the section of the route that it's in.
pub fn describe_cell(study: Study, cell: Cell) -> Text {
  height = if cell.is_ground() {
    "On the ground."
  } else {
    "{study.survey.height_of(cell).label()} up."
  }

  (from, to) = study.sketch.section_at(cell) catch _ {
    return if study.sketch.stances.has(cell) {
      "{height} This stance is off the route, so no pitch ends here."
    } else if ledges.is_too_steep_at(cell, study.sketch, study.survey) {
      "{height} This ledge is too steep to walk."
    } else {
      height
    }
  }

  length = study.survey.climb(from, to) else panic("a section is on the route")
  "{height} The climb from {ends(from, to, study.drawing)} is {length.label()}."
}
