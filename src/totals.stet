// Running totals, such as the height of each row above the ground.

// Each total is of the sizes before its position, so there's one more than there are sizes.
pub fn running_totals(sizes: [F64]) -> List<F64> {
  var totals: List<F64> = [0.0]
  for i, size in sizes { totals.push(totals[i] + size) }
  totals
}

// The total at a position that's a fraction.
pub fn total_at(totals: [F64], numerator: Int, denominator: Int) -> F64 {
  (at, rest) = (numerator / denominator, numerator % denominator)
  if rest == 0 { return totals[at] }
  totals[at] + (totals[at + 1] - totals[at]) * F64(rest) / F64(denominator)
}
