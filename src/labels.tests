// Short ways to ask a topo's survey for one length, for the tests of several modules.
import ./grid { Cell, cells_between }
import ./lengths { Meters }
import ./survey { Survey }
import ./topo { Topo }

pub fn climb(sketch: Topo, from: Cell, to: Cell) -> Text? {
  Survey(sketch).climb(from, to)?.label()
}

pub fn rappel(sketch: Topo, from: Cell, to: Cell) -> Text? {
  Survey(sketch).rappel(from, to)?.label()
}

pub fn borrows(sketch: Topo, from: Cell, to: Cell) -> Bool? {
  Survey(sketch).rappel(from, to)?.is_borrowed
}

// Along one straight ledge.
pub fn walk(sketch: Topo, from: Cell, to: Cell) -> Text {
  survey = Survey(sketch)
  survey.walk(from, to, survey.steps_on_foot(cells_between(from, to)).sum()).label()
}

// The climb up to a rappel's anchor, from its landing or the route's start, if it was all measured.
pub fn measured_climb(from: Cell, to: Cell, sketch: Topo, survey: Survey) -> Meters? {
  climbed = try survey.climb(if to.is_ground() { sketch.route[0] } else { to }, from)
  if climbed.is_estimate { none } else { climbed.meters }
}
