// What the rules mean, for the claims. The code has to give the same answers.
part of fees

spec fn has_reached(earnings: Int, threshold: Threshold) -> Bool {
  earnings > threshold.amount or (earnings == threshold.amount and threshold.side == :from)
}

// The last tier whose threshold these earnings have reached.
pub spec fn tier_of(tiers: [Tier], earnings: Int) -> Int {
  claim 0 <= result < max(tiers.size, 1)
  claim result == 0 or has_reached(earnings, tiers[result].start)
  claim every i in result + 1..tiers.size { not has_reached(earnings, tiers[i].start) }

  if tiers.size <= 1 { return 0 }
  last = tiers.size - 1
  if has_reached(earnings, tiers[last].start) { last } else { tier_of(tiers[..last], earnings) }
}

spec fn reduced_by(reduction: Reduction, earnings: Int) -> Int {
  if earnings <= reduction.start { return 0 }
  if reduction.end is some(end) and earnings > end {
    return reduction.rate * (end - reduction.start)
  }

  reduction.rate * (earnings - reduction.start)
}

// The charge, before any minimum, in millionths of a cent.
spec fn owed(budget: Budget, kind: TierKind, earnings: Int) -> Int {
  household = budget.household
  :copay(copay) = kind else return household.price * 1_000_000
  copay.flat * 1_000_000
    + copay.per_child * household.children * 1_000_000
    + copay.of_price * household.price
    + copay.of_income * earnings
    + budget.rules.reductions.sum(reduction => reduced_by(reduction, earnings))
}

// The minimum takes the place of anything less.
spec fn fee(budget: Budget, kind: TierKind, earnings: Int) -> Int {
  least = budget.rules.minimum * 1_000_000
  if owed(budget, kind, earnings) < least { least } else { owed(budget, kind, earnings) }
}

pub spec fn left_under(budget: Budget, kind: TierKind, earnings: Int) -> Int {
  earnings - min((fee(budget, kind, earnings) + 500_000) / 1_000_000, budget.household.price)
}

// The money that's left after childcare.
pub spec fn money_left(budget: Budget, earnings: Int) -> Int {
  tiers = budget.rules.tiers
  left_under(budget, tiers[tier_of(tiers, earnings)].kind, earnings)
}

// The payment before rounding, held to the price of care. It's in millionths of a cent.
pub spec fn unrounded(budget: Budget, earnings: Int) -> Int {
  tiers = budget.rules.tiers
  kind = tiers[tier_of(tiers, earnings)].kind
  min(fee(budget, kind, earnings), budget.household.price * 1_000_000)
}

// Before rounding, each cent of earnings from `first` to `last` adds the same to the payment.
pub spec fn grows_evenly(budget: Budget, first: Int, last: Int) -> Bool {
  opaque
  step = unrounded(budget, first + 1) - unrounded(budget, first)
  every earnings in first..=last {
    unrounded(budget, earnings) == unrounded(budget, first) + step * (earnings - first)
  }
}

pub spec fn never_falls(budget: Budget, first: Int, last: Int) -> Bool {
  every low in first..=last {
    every high in low..=last { money_left(budget, low) <= money_left(budget, high) }
  }
}

pub spec fn never_rises(budget: Budget, first: Int, last: Int) -> Bool {
  every low in first..=last {
    every high in low..=last { money_left(budget, low) >= money_left(budget, high) }
  }
}

// A straight line is drawn from `start`, at earnings of `first`, to `end`, at `last`. It passes
// less than a cent from what's kept at all the earnings in between.
pub spec fn is_straight(budget: Budget, first: Int, start: Int, last: Int, end: Int) -> Bool {
  opaque
  width = last - first
  every earnings in first + 1..last {
    -width
      < (money_left(budget, earnings) - start) * width - (end - start) * (earnings - first)
      < width
  }
}
