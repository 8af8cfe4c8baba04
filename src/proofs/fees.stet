// Why what's kept only rises, or only falls, along a stretch, and keeps to a straight line.
part of fees

spec fn has_no_bend(reduction: Reduction, first: Int, last: Int) -> Bool {
  not (first < reduction.start < last) and not (reduction.end is some(end) and first < end < last)
}

spec fn reduction_slope(reduction: Reduction, earnings: Int) -> Int {
  has_ended = reduction.end is some(end) and end <= earnings
  if earnings < reduction.start or has_ended { 0 } else { reduction.rate }
}

spec fn slope(budget: Budget, kind: TierKind, earnings: Int) -> Int {
  :copay(copay) = kind else return 0
  copay.of_income + budget.rules.reductions.sum(reduction => reduction_slope(reduction, earnings))
}

proof fn stays_in_tier(rules: Rules, first: Int, last: Int) {
  require 0 <= first <= last
  require if rules.tiers.get(tier_of(rules.tiers, first) + 1) is some(next) {
    not has_reached(last, next.start)
  }

  claim every earnings in first..=last {
    tier_of(rules.tiers, earnings) == tier_of(rules.tiers, first)
  }
}

proof fn reductions_are_straight(reductions: [Reduction], first: Int, earnings: Int) {
  require first <= earnings
  require every reduction in reductions { has_no_bend(reduction, first, earnings) }
  claim reductions.sum(reduction => reduced_by(reduction, earnings))
    == reductions.sum(reduction => reduced_by(reduction, first))
      + reductions.sum(reduction => reduction_slope(reduction, first)) * (earnings - first)

  if reductions.size > 0 {
    reductions_are_straight(reductions[..reductions.size - 1], first, earnings)
  }
}

proof fn charge_is_straight(budget: Budget, kind: TierKind, first: Int, earnings: Int) {
  require first <= earnings
  require every reduction in budget.rules.reductions { has_no_bend(reduction, first, earnings) }
  claim owed(budget, kind, earnings)
    == owed(budget, kind, first) + slope(budget, kind, first) * (earnings - first)

  reductions_are_straight(budget.rules.reductions, first, earnings)
}

// The charge has reached the minimum, but not the price, so the payment grows along with it.
spec fn pays_the_charge(budget: Budget, kind: TierKind, first: Int) -> Bool {
  budget.rules.minimum * 1_000_000 <= owed(budget, kind, first) < budget.household.price * 1_000_000
}

// The payment outruns a raise just when it grows, at a rate that's over 100%.
spec fn is_falling(budget: Budget, kind: TierKind, first: Int) -> Bool {
  pays_the_charge(budget, kind, first) and slope(budget, kind, first) > 1_000_000
}

// Along the stretch, the charge crosses neither the minimum fee nor the price of care.
spec fn keeps_to_one_side(budget: Budget, kind: TierKind, first: Int, last: Int) -> Bool {
  top_up = budget.rules.minimum * 1_000_000 - owed(budget, kind, first)
  subsidy = budget.household.price * 1_000_000 - owed(budget, kind, first)
  rise = slope(budget, kind, first) * (last - first)
  (top_up <= 0 or rise <= top_up) and (subsidy <= 0 or rise <= subsidy)
}

proof fn compare_two(budget: Budget, kind: TierKind, first: Int, last: Int, low: Int, high: Int) {
  require 0 <= first <= low <= high <= last
  require every reduction in budget.rules.reductions { has_no_bend(reduction, first, last) }
  require keeps_to_one_side(budget, kind, first, last)
  claim if is_falling(budget, kind, first) {
    left_under(budget, kind, low) >= left_under(budget, kind, high)
  } else {
    left_under(budget, kind, low) <= left_under(budget, kind, high)
  }

  charge_is_straight(budget, kind, first, low)
  charge_is_straight(budget, kind, first, high)
}

proof fn stretch_is_steady(budget: Budget, kind: TierKind, first: Int, last: Int) {
  require 0 <= first <= last
  require every earnings in first..=last {
    budget.rules.tiers[tier_of(budget.rules.tiers, earnings)].kind == kind
  }

  require every reduction in budget.rules.reductions { has_no_bend(reduction, first, last) }
  require keeps_to_one_side(budget, kind, first, last)
  claim if is_falling(budget, kind, first) {
    never_rises(budget, first, last)
  } else {
    never_falls(budget, first, last)
  }

  prove every low in first..=last {
    every high in low..=last {
      if is_falling(budget, kind, first) {
        money_left(budget, low) >= money_left(budget, high)
      } else {
        money_left(budget, low) <= money_left(budget, high)
      }
    }
  } by {
    compare_two(budget, kind, first, last, low, high)
  }
}

// Three charges on a straight line, `near` and `width` cents apart, are each rounded to a cent.
// None moves by more than half a cent, so the middle one stays within a cent of the line through
// the other two.
proof fn rounding_stays_near(
  charge: Int,
  rate: Int,
  near: Int,
  width: Int,
  start: Int,
  middle: Int,
  end: Int,
) {
  require 0 < near < width
  require -500_000 < start * 1_000_000 - charge <= 500_000
  require -500_000 < middle * 1_000_000 - (charge + rate * near) <= 500_000
  require -500_000 < end * 1_000_000 - (charge + rate * width) <= 500_000
  claim -width < (middle - start) * width - (end - start) * near < width

  at_start = start * 1_000_000 - charge
  at_middle = middle * 1_000_000 - (charge + rate * near)
  at_end = end * 1_000_000 - (charge + rate * width)

  // The unrounded charges cancel out, which leaves only what the rounding added to each.
  prove ((middle - start) * width - (end - start) * near) * 1_000_000
    == at_middle * width - at_start * (width - near) - at_end * near
  prove -500_000 * width < at_middle * width <= 500_000 * width
}

proof fn point_is_near(budget: Budget, kind: TierKind, first: Int, earnings: Int, last: Int) {
  require 0 <= first < earnings < last
  require every reduction in budget.rules.reductions { has_no_bend(reduction, first, last) }
  require keeps_to_one_side(budget, kind, first, last)

  spec start = left_under(budget, kind, first)
  spec middle = left_under(budget, kind, earnings)
  spec end = left_under(budget, kind, last)
  spec width = last - first
  claim -width < (middle - start) * width - (end - start) * (earnings - first) < width

  charge_is_straight(budget, kind, first, earnings)
  charge_is_straight(budget, kind, first, last)
  charge = owed(budget, kind, first)
  rate = slope(budget, kind, first)
  prove rate >= 0
  if pays_the_charge(budget, kind, first) {
    rounding_stays_near(
      charge,
      rate,
      earnings - first,
      width,
      first - start,
      earnings - middle,
      last - end,
    )
  }
}

proof fn stretch_is_straight(budget: Budget, kind: TierKind, first: Int, last: Int) {
  require 0 <= first <= last
  require every earnings in first..=last {
    budget.rules.tiers[tier_of(budget.rules.tiers, earnings)].kind == kind
  }

  require every reduction in budget.rules.reductions { has_no_bend(reduction, first, last) }
  require keeps_to_one_side(budget, kind, first, last)

  spec start = money_left(budget, first)
  spec end = money_left(budget, last)
  claim is_straight(budget, first, start, last, end)

  width = last - first
  prove every earnings in first + 1..last {
    -width
      < (money_left(budget, earnings) - start) * width - (end - start) * (earnings - first)
      < width
  } by {
    point_is_near(budget, kind, first, earnings, last)
  }
}

proof fn stretch_grows_evenly(budget: Budget, kind: TierKind, first: Int, last: Int) {
  require 0 <= first <= last
  require every earnings in first..=last {
    budget.rules.tiers[tier_of(budget.rules.tiers, earnings)].kind == kind
  }

  require every reduction in budget.rules.reductions { has_no_bend(reduction, first, last) }
  require keeps_to_one_side(budget, kind, first, last)
  claim grows_evenly(budget, first, last)

  rate = slope(budget, kind, first)
  step = if pays_the_charge(budget, kind, first) { rate } else { 0 }
  prove every earnings in first..=last {
    unrounded(budget, earnings) == unrounded(budget, first) + step * (earnings - first)
  } by {
    charge_is_straight(budget, kind, first, earnings)
  }
}
