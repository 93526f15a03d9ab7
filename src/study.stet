// A topo with all that follows from it. Only `new` makes one, so its plans are never out of date.
import ./drawing { Drawing }
import ./ledges { Ledges, walkable_lines }
import ./plans { Leg, Plan, is_descent, keeps_to_ledges }
import ./survey { Survey }
import ./topo { Topo }

pub type Study {
  pub readonly sketch: Topo,
  pub readonly survey: Survey,
  pub readonly ledges: Ledges,
  pub readonly full: Plan,
  pub readonly shortened: Plan,
  pub readonly drawing: Drawing,
}
  // The plans are for this topo: one with the ropes as they were entered, and one with them cut.
  claim identical(@survey, Survey(@sketch))
  claim identical(@ledges, Ledges(@sketch, @survey))
  claim @full == Plan(@sketch, @survey, @ledges, @full.ropes)
  claim @shortened == Plan(@sketch, @survey, @ledges, @shortened.ropes)
  claim @full.ropes.main == @sketch.gear.rope
    and @full.ropes.second == @sketch.gear.second_rope
    and @full.ropes.reserve == @sketch.gear.reserve
  claim @shortened.ropes == @sketch.gear.shortened()

  // Nobody who has lost some of a single rope slides off what's left of it.
  claim if @sketch.gear.second_rope is none {
    every leg in @shortened.descent.rappels() {
      2 * (leg.length.meters.units + @sketch.gear.reserve.units)
        <= max(@sketch.gear.rope.units - @sketch.gear.cut.units, 0)
    }
  }

  // If there's a way down by rappels and walks, each plan has one.
  claim misses_no_descent(@full, @sketch, @survey, @ledges)
  claim misses_no_descent(@shortened, @sketch, @survey, @ledges)

  // Nobody is sent on foot off the ledges that were drawn and can be walked, or across a gap.
  claim @ledges.network.lines == walkable_lines(@sketch, @survey)
  claim keeps_to_ledges(@full.descent, @ledges) and keeps_to_ledges(@shortened.descent, @ledges)

spec fn misses_no_descent(plan: Plan, sketch: Topo, survey: Survey, ledges: Ledges) -> Bool {
  plan.descent is :found(_)
    or every legs: List<Leg> { not is_descent(legs, sketch, survey, ledges, plan.ropes) }
}

pub fn Study.new(sketch: Topo) -> Study {
  claim identical(result.sketch, sketch)

  survey = Survey(sketch)
  ledges = Ledges(sketch, survey)
  full = Plan(sketch, survey, ledges, sketch.gear.full())
  shortened = Plan(sketch, survey, ledges, sketch.gear.shortened())
  drawing = Drawing(sketch, full.descent.legs(), shortened.descent.legs())
  Study { sketch, survey, ledges, full, shortened, drawing }
}
