// The ropes that a team carries, and how far they reach.
import ./lengths { Allowance, Distance, Length, Meters }

// What the user has entered. `cut` is how much each rope loses in the second plan.
pub data Gear { rope: Distance, second_rope: Distance?, reserve: Allowance, cut: Allowance }

pub const usual_gear = Gear { rope: 60, second_rope: none, reserve: 2, cut: 10 }

// The ropes that one plan is made for. The team leads on `main`.
pub data Ropes { main: Allowance, second: Allowance?, reserve: Allowance }

pub fn Gear.full(self) -> Ropes {
  Ropes { main: @rope, second: @second_rope, reserve: @reserve }
}

// Both ropes are cut, so that the plan holds whichever of them is damaged.
pub fn Gear.shortened(self) -> Ropes {
  claim result.reserve == @reserve and result.main == max(@rope - @cut, 0)
  claim if @second_rope is some(second) {
    result.second is some(left) and left == max(second - @cut, 0)
  } else {
    result.second is none
  }

  // "The longer rope" is the same one before and after, unless nothing is left of either.
  claim if @second_rope is some(second)
      and result.second is some(left)
      and max(result.main, left) > 0 {
    (result.main > left) == (@rope > second) and (result.main < left) == (@rope < second)
  }

  // A rope that has been cut never reaches further than it did.
  claim result.rappel_reach() <= @full().rappel_reach()

  Ropes {
    main: after_cut(@rope, @cut),
    second: if @second_rope is some(second) { after_cut(second, @cut) } else { none },
    reserve: @reserve,
  }
}

fn after_cut(rope: Distance, cut: Allowance) -> Allowance { max(rope - cut, 0) }

// Whether a rappel this long leaves the reserve on both strands: of one rope that's doubled, or of
// two that are tied together.
pub spec fn Ropes.can_rappel(self, length: Meters) -> Bool {
  strand = length.units + @reserve.units
  2 * strand <= @main.units
    or (@second is some(second) and 2 * strand <= second.units)
    or (@second is some(second) and strand <= second.units and strand <= @main.units)
}

// The longest rappel. It's below 0 if the reserve takes the whole rope.
pub fn Ropes.rappel_reach(self) -> Meters {
  claim every length: Meters { (length <= result) == @can_rappel(length) }

  second = @second else return half(@main) - @reserve
  max(min(@main, second), half(max(@main, second))) - @reserve
}

fn half(rope: Meters) -> Meters { rope.div(2, :down) }

// The longest pitch.
pub fn Ropes.lead_reach(self) -> Meters { @main - @reserve }

// The rope that a pitch takes, or each of the two that are tied together for a rappel.
pub fn one_strand(leg: Length, reserve: Allowance) -> Length {
  claim is_rounded_up(result, leg.meters.units + reserve.units)
  claim result.is_estimate == leg.is_estimate

  leg.plus(Length.measured(reserve)).rounded_up()
}

// The rope that a rappel takes when it's doubled. This may be less than twice `one_strand`, since
// it's rounded only once.
pub fn both_strands(rappel: Length, reserve: Allowance) -> Length {
  claim is_rounded_up(result, 2 * (rappel.meters.units + reserve.units))
  claim result.is_estimate == rappel.is_estimate

  strand = rappel.plus(Length.measured(reserve))
  strand.plus(strand).rounded_up()
}

spec fn is_rounded_up(rope: Length, tenths: Int) -> Bool {
  rope.meters.units % 10 == 0 and rope.meters.units - 10 < tenths <= rope.meters.units
}

// A team that packs what it's told can lead the pitch or make the rappel, whatever else it carries.
pub proof fn what_it_takes_is_enough(leg: Length, ropes: Ropes) {
  spec one = one_strand(leg, ropes.reserve).meters
  spec both = both_strands(leg, ropes.reserve).meters
  claim if ropes.main >= one { leg.meters <= ropes.lead_reach() }
  claim if ropes.main >= both or (ropes.second is some(second) and second >= both) {
    leg.meters <= ropes.rappel_reach()
  }

  claim if ropes.second is some(second) and min(ropes.main, second) >= one {
    leg.meters <= ropes.rappel_reach()
  }
}

// With ropes that are each a meter shorter, and no other, it can't.
pub proof fn a_meter_less_is_too_short(leg: Length, ropes: Ropes) {
  spec one = one_strand(leg, ropes.reserve).meters
  spec both = both_strands(leg, ropes.reserve).meters
  claim if ropes.main + 1 <= one { leg.meters > ropes.lead_reach() }
  claim if ropes.second is none and ropes.main + 1 <= both { leg.meters > ropes.rappel_reach() }
  claim if ropes.second is some(second) and max(ropes.main, second) + 1 <= one {
    leg.meters > ropes.rappel_reach()
  }
}
