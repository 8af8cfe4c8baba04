// Cuts earnings into stretches, so that a search can look at their ends and not at every cent.
part of fees

// How fast the charge grows just above these earnings, in millionths of a cent for each cent.
fn Budget.rate_above(self, tier: Size, earnings: Cents) -> i128 {
  require tier < @rules.tiers.size
  claim result == slope(self, @rules.tiers[tier].kind, earnings)

  :copay(copay) = @rules.tiers[tier].kind else return 0
  copay.of_income + @rules.reductions.sum(reduction => i128(reduction.rate_above(earnings)))
}

fn Reduction.rate_above(self, earnings: Cents) -> Rate {
  is_growing = @start <= earnings and not (@end is some(end) and end <= earnings)
  if is_growing { @rate } else { 0 }
}

// A stretch is a range of earnings with one tier and one rate, so that the line is straight there
// but for rounding. Returns the last cent of the one that begins at `first`, or at most `limit`.
pub fn Budget.stretch_end(self, first: Cents, limit: Cents) -> Cents {
  require first <= limit
  claim first <= result <= limit
  claim never_falls(self, first, result) or never_rises(self, first, result)
  claim tier_of(@rules.tiers, result) == tier_of(@rules.tiers, first)
  claim is_straight(self, first, money_left(self, first), result, money_left(self, result))
  claim grows_evenly(self, first, result)

  tier = @rules.tier_at(first)
  var last = limit
  if @rules.tiers.get(tier + 1) is some(next) { last = min(last, next.start.first_cent() - 1) }
  spec tier_end = last
  for reduction in @rules.reductions {
    invariant first <= last <= tier_end

    if first < reduction.start { last = min(last, reduction.start) }
    if reduction.end is some(end) and first < end { last = min(last, end) }
  }

  // The line also bends where the charge reaches the minimum fee, or the price of care.
  charge = @unrounded_charge(tier, first)
  top_up = i128(@rules.minimum) * whole - charge
  subsidy = i128(@household.price) * whole - charge
  rate = @rate_above(tier, first)
  if top_up > 0 and rate > 0 { last = Int(min(i128(last), first + top_up / rate)) }
  if subsidy > 0 and rate > 0 { last = Int(min(i128(last), first + subsidy / rate)) }

  proof stays_in_tier(@rules, first, last)
  proof stretch_is_steady(self, @rules.tiers[tier].kind, first, last)
  proof stretch_is_straight(self, @rules.tiers[tier].kind, first, last)
  proof stretch_grows_evenly(self, @rules.tiers[tier].kind, first, last)
  last
}
