// What a Line has to hold, for the claims in line.stet.
part of line

// A run goes from its tier's threshold to the next tier's, whichever side each of them is on, as
// far as the chart shows them.
spec fn left_edge(budget: Budget, tier: Size, span: Span) -> Int {
  if budget.rules.tiers.get(tier) is some(own) and own.start.amount > span.first {
    own.start.amount
  } else {
    span.first
  }
}

spec fn right_edge(budget: Budget, tier: Size, span: Span) -> Int {
  if budget.rules.tiers.get(tier + 1) is some(next) and next.start.amount < span.last {
    next.start.amount
  } else {
    span.last
  }
}

spec fn is_on_chart(budget: Budget, tier: Size, span: Span) -> Bool {
  left_edge(budget, tier, span) <= right_edge(budget, tier, span)
}

// The run goes from edge to edge and no further, all of it follows one tier's rules, and it misses
// no bend.
spec fn traces(run: Run, budget: Budget, tier: Size, span: Span) -> Bool {
  points = run.points
  tier < budget.rules.tiers.size
    and points.size > 0
    and points[0].earnings == left_edge(budget, tier, span)
    and points[points.size - 1].earnings == right_edge(budget, tier, span)
    and every point in points {
      left_edge(budget, tier, span) <= point.earnings <= right_edge(budget, tier, span)
        and point.kept == left_under(budget, budget.rules.tiers[tier].kind, point.earnings)
    }
    and every i in 1..points.size { joins(points[i - 1], points[i], budget) }
}

spec fn joins(left: Point, right: Point, budget: Budget) -> Bool {
  left.earnings < right.earnings
    and is_straight(budget, left.earnings, left.kept, right.earnings, right.kept)
}

spec fn starts_at(run: Run) -> Int { run.points.first()?.earnings else -1 }

spec fn ends_at(run: Run) -> Int { run.points.last()?.earnings else -1 }

// The runs go from `first` to `last`, and each starts at the earnings where the one before it ends.
spec fn is_unbroken(runs: [Run], first: Int, last: Int) -> Bool {
  runs.size > 0
    and starts_at(runs[0]) == first
    and ends_at(runs[runs.size - 1]) == last
    and every i in 1..runs.size { ends_at(runs[i - 1]) == starts_at(runs[i]) }
}

// There's a run for each tier that's on the chart, in order, and there are no others.
spec fn are_the_runs(runs: [Run], budget: Budget, span: Span) -> Bool {
  count = budget.rules.tiers.size
  is_unbroken(runs, span.first, span.last)
    and every run in runs {
      any tier in 0..count { traces(run, budget, tier, span) }
    }
    and every tier in 0..count {
      if is_on_chart(budget, tier, span) {
        any run in runs { traces(run, budget, tier, span) }
      }
    }
}

// What's kept at these earnings is one of the run's corners, or is within a cent of the straight
// line between two.
spec fn shows(run: Run, budget: Budget, earnings: Int) -> Bool {
  points = run.points
  (any point in points {
    point.earnings == earnings and point.kept == money_left(budget, earnings)
  })
    or any i in 1..points.size {
      points[i - 1].earnings < earnings < points[i].earnings
        and joins(points[i - 1], points[i], budget)
    }
}

// The tier's threshold is on the chart, and its two sides differ there.
spec fn has_jump(budget: Budget, tier: Size, span: Span) -> Bool {
  tiers = budget.rules.tiers
  if tier == 0 or tier >= tiers.size { return false }
  at = tiers[tier].start.amount
  span.first <= at <= span.last
    and left_under(budget, tiers[tier - 1].kind, at) != left_under(budget, tiers[tier].kind, at)
}

// This is that tier's jump. Its closed dot is what's really kept, and its open dot is the other
// side.
spec fn marks(jump: Jump, budget: Budget, tier: Size, span: Span) -> Bool {
  if not has_jump(budget, tier, span) { return false }
  tiers = budget.rules.tiers
  at = tiers[tier].start.amount
  jump.tier == tiers[tier]
    and jump.before == left_under(budget, tiers[tier - 1].kind, at)
    and jump.after == left_under(budget, tiers[tier].kind, at)
    and jump.closed() == money_left(budget, at)
    and jump.open() == jump.before + jump.after - jump.closed()
}

spec fn are_in_order(jumps: [Jump]) -> Bool {
  every i in 1..jumps.size {
    jumps[i - 1].tier.start.first_cent() < jumps[i].tier.start.first_cent()
  }
}

// Each jump that's on the chart is listed once, in order, and nothing else is.
spec fn are_the_jumps(jumps: [Jump], budget: Budget, span: Span) -> Bool {
  count = budget.rules.tiers.size
  are_in_order(jumps)
    and every jump in jumps {
      any tier in 1..count { marks(jump, budget, tier, span) }
    }
    and every tier in 1..count {
      if has_jump(budget, tier, span) {
        any jump in jumps { marks(jump, budget, tier, span) }
      }
    }
}

// The ranges are correct, in order, and at least partly on the chart. There, earnings are in one
// just when earning less would leave more.
spec fn are_the_losses(ranges: [Loss], budget: Budget, span: Span) -> Bool {
  (every loss in ranges {
    is_correct(loss, budget, span.last) and loss.last >= span.first
  })
    and every i in 1..ranges.size { ranges[i - 1].last < ranges[i].first }
    and every earnings in span.first..=span.last {
      is_shaded(ranges, earnings) == not beats_all_lower(budget, earnings)
    }
}

// These earnings leave less than one cent lower does.
spec fn is_drop(budget: Budget, earnings: Int) -> Bool {
  money_left(budget, earnings) < money_left(budget, earnings - 1)
}

// This is the first one-cent raise of all that loses money, and the loss is regained by the chart's
// start. It's none just when any drop below the chart leaves the family short all the way to it.
spec fn is_the_drop_before(found: Raise?, budget: Budget, span: Span) -> Bool {
  match found {
    some(raise) => raise.from == raise.to - 1
      and is_drop(budget, raise.to)
      and every earnings in 1..raise.to { not is_drop(budget, earnings) }
      and any earnings in raise.to..=span.first {
        money_left(budget, earnings) >= money_left(budget, raise.from)
      }
    none => every drop in 1..=span.first {
      if is_drop(budget, drop) {
        every earnings in drop..=span.first { not beats_all_lower(budget, earnings) }
      }
    }
  }
}

// This is the first one-cent raise to earnings past the chart's end that loses money. It's none
// just when there isn't one, up to the most that a chart can show.
spec fn is_the_drop_past(found: Raise?, budget: Budget, span: Span) -> Bool {
  match found {
    some(raise) => span.last < raise.to <= promised_limit
      and raise.from == raise.to - 1
      and is_drop(budget, raise.to)
      and every earnings in span.last + 1..raise.to { not is_drop(budget, earnings) }
    none => every earnings in span.last + 1..=promised_limit { not is_drop(budget, earnings) }
  }
}
