// A topo with all that follows from it. Only `new` makes one, so its plans are never out of date.
import ./drawing { Drawing }
import ./plans { Plan }
import ./survey { Survey }
import ./topo { Topo }

pub type Study {
  pub readonly sketch: Topo,
  pub readonly survey: Survey,
  pub readonly full: Plan,
  pub readonly shortened: Plan,
  pub readonly drawing: Drawing,
}

pub fn Study.new(sketch: Topo) -> Study {
  survey = Survey(sketch)
  full = Plan(sketch, survey, sketch.gear.full())
  shortened = Plan(sketch, survey, sketch.gear.shortened())
  drawing = Drawing(sketch, full.descent.legs(), shortened.descent.legs())
  Study { sketch, survey, full, shortened, drawing }
}
