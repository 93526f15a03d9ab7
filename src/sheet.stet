// The page to print: the drawing, with both plans marked beside it and listed below it.
import ./drawing { Drawing, Ink }
import ./lengths { with_unit }
import ./plans { Leg, Plan }
import ./report { Direction }
import ./study { Study }
import ./topo { Measurement }

const gap = "  "
const list_width = 38

const caution = "Check it against the rock. It knows only what was drawn and measured."

pub fn lines(study: Study) -> List<Text> {
  var page = annotated_drawing(study)
  page += [""] + legend(study.drawing) + [""]
  page += side_by_side([plan_column(study.full, study), plan_column(study.shortened, study)])
  page += measurements(study)
  page += [
    "",
    "{report.estimate_note}, with a row as {with_unit(study.sketch.scale)} or more.",
    "Each pitch, and each strand of a rappel, keeps {with_unit(study.sketch.gear.reserve)} of rope in reserve.",
    caution,
  ]
  page
}

fn annotated_drawing(study: Study) -> List<Text> {
  places = study.drawing.glyphs.keys()
  left = places.map(place => place.0).min() else return ["Nothing has been drawn."]
  right = places.map(place => place.0).max() else panic("there's a glyph")
  top = places.map(place => place.1).max() else panic("there's a glyph")

  var face: List<Text> = [""]
  for row in reverse 0..=top {
    var line = ""
    for column in left - 1..=right + 1 {
      line.push_char(study.drawing.at(column, row)?.symbol else ' ')
    }

    face.push(line)
  }

  side_by_side([face, margin(study.full, top), margin(study.shortened, top)])
}

// A plan's pitches, rappels and walks as brackets, level with the drawing.
fn margin(plan: Plan, top: Int) -> List<Text> {
  lanes = [lane(plan.pitches, :up, top), lane(plan.descent, :down, top)]
  [report.rope_title(plan.ropes)] + side_by_side(lanes)
}

// Returns a line for each row, from the top down. Each leg's label is at its upper end.
fn lane(way: plans.Way, direction: Direction, top: Int) -> List<Text> {
  if way is not :found(_) { return ["no way {direction.name}"] }

  var labels = List.filled(top + 1, List<Text>())
  var goes_up = List.filled(top + 1, false), goes_down = List.filled(top + 1, false)
  legs = way.legs()
  for i, tag in report.tags(legs, direction) {
    leg = legs[i]
    (low, high) = (min(leg.from.row, leg.to.row), max(leg.from.row, leg.to.row))
    labels[high].push("{tag} {leg.length.label()}")
    for row in low..high { (goes_up[row], goes_down[row + 1]) = (true, true) }
  }

  List.filled_by(top + 1, down => {
    row = top - down
    bracket(not labels[row].is_empty(), goes_up[row], goes_down[row]) + labels[row].join(", ")
  })
}

table bracket(has_label: Bool, goes_up: Bool, goes_down: Bool) -> Str {
  false | false | false => ""
  false | true  | true  => "│"
  true  | true  | true  => "├"
  _     | false | true  => "┌"
  _     | true  | false => "└"
  true  | false | false => "─"
}

// Explains the symbols that are in this drawing.
fn legend(drawing: Drawing) -> List<Text> {
  used =
    Ink.all.filter(ink => ink is not :name and drawing.glyphs.any((_, glyph) => glyph.ink == ink))
  wrap(used.map(ink => "{ink.symbol} {ink.meaning}"), "   ", 2 * list_width)
}

fn plan_column(plan: Plan, study: Study) -> List<Text> {
  heading: List<Text> = [report.rope_title(plan.ropes), "─".repeat(list_width)]
  heading + report.describe(plan, study.drawing).map(remark => remark.text)
}

fn measurements(study: Study) -> List<Text> {
  if study.sketch.measurement_count() == 0 { return [] }
  climbs = study.sketch.climbs.map(climb => measured("climb", climb, study.drawing))
  rappels = study.sketch.rappels.map(rappel => measured("rappel", rappel, study.drawing))
  ["", "Measured"] + climbs + rappels
}

fn measured(what: Str, measurement: Measurement, drawing: Drawing) -> Text {
  "  {what} from {report.ends(measurement.from, measurement.to, drawing)}: {with_unit(measurement.meters)}"
}

// Fills lines with pieces, and splits none of them.
fn wrap(pieces: [Text], separator: Str, width: Int) -> List<Text> {
  var filled = List<Text>()
  for piece in pieces {
    if edit filled.last() is some(line)
        and line.char_count() + separator.size + piece.char_count() <= width {
      line.add(separator + piece)
    } else {
      filled.push(piece)
    }
  }

  filled
}

// Every character on the sheet is one column wide.
fn side_by_side(columns: [List<Text>]) -> List<Text> {
  var joined = List<Text>(), indent = 0
  for column in columns {
    joined.grow_to(column.size, "")
    var width = 0
    for row, line in column {
      if not line.is_empty() { joined[row] = joined[row].pad_end(indent) + line }
      width = max(width, line.char_count())
    }

    indent += width + gap.size
  }

  joined.map(line => Text(line.trim_end()))
}
