// Why the runs follow what's kept at every cent and stop at every threshold, and why the ranges
// stay in order.
part of line

proof fn neighbors_join(budget: Budget, tier: Size, span: Span, left: Point, right: Point) {
  require tier < budget.rules.tiers.size
  require left_edge(budget, tier, span) <= left.earnings
    and right.earnings <= right_edge(budget, tier, span)
  require has_no_corner(budget, left.earnings, right.earnings)
  require left.kept == left_under(budget, budget.rules.tiers[tier].kind, left.earnings)
  require right.kept == left_under(budget, budget.rules.tiers[tier].kind, right.earnings)
  claim joins(left, right, budget)

  if right.earnings > left.earnings + 1 { prove tier_of(budget.rules.tiers, left.earnings) == tier }
}

proof fn run_shows_its_tier(run: Run, budget: Budget, tier: Size, span: Span, earnings: Int) {
  require traces(run, budget, tier, span)
  require span.first <= earnings <= span.last and tier_of(budget.rules.tiers, earnings) == tier
  claim shows(run, budget, earnings)
}

proof fn runs_show_all(runs: [Run], budget: Budget, span: Span) {
  require are_the_runs(runs, budget, span)
  claim every earnings in span.first..=span.last {
    any run in runs { shows(run, budget, earnings) }
  }

  prove every earnings in span.first..=span.last {
    any run in runs { shows(run, budget, earnings) }
  } by {
    tier = tier_of(budget.rules.tiers, earnings)
    if runs.first_where(run => traces(run, budget, tier, span)) is some(run) {
      run_shows_its_tier(run, budget, tier, span, earnings)
    }
  }
}

proof fn amounts_rise(rules: Rules, low: Size, high: Size) {
  require low <= high < rules.tiers.size
  claim rules.tiers[low].start.amount <= rules.tiers[high].start.amount

  if low < high { amounts_rise(rules, low, high - 1) }
}

proof fn run_crosses_nothing(run: Run, budget: Budget, own: Size, span: Span) {
  require traces(run, budget, own, span)
  claim every tier in budget.rules.tiers { not (starts_at(run) < tier.start.amount < ends_at(run)) }

  tiers = budget.rules.tiers
  prove every other in 0..tiers.size {
    not (starts_at(run) < tiers[other].start.amount < ends_at(run))
  } by {
    if other <= own {
      amounts_rise(budget.rules, other, own)
    } else {
      amounts_rise(budget.rules, own + 1, other)
    }
  }
}

proof fn runs_cross_nothing(runs: [Run], budget: Budget, span: Span) {
  require are_the_runs(runs, budget, span)
  claim every run in runs {
    every tier in budget.rules.tiers { not (starts_at(run) < tier.start.amount < ends_at(run)) }
  }

  prove every run in runs {
    every own in 0..budget.rules.tiers.size {
      if traces(run, budget, own, span) {
        every tier in budget.rules.tiers { not (starts_at(run) < tier.start.amount < ends_at(run)) }
      }
    }
  } by {
    run_crosses_nothing(run, budget, own, span)
  }
}

proof fn filter_keeps_order(found: [Loss], span: Span) {
  require every loss in found { loss.first <= loss.last }
  require every i in 1..found.size { found[i - 1].last < found[i].first }

  spec shown = found.filter(loss => loss.last >= span.first)
  claim every i in 1..shown.size { shown[i - 1].last < shown[i].first }
  claim every loss in shown { loss.last <= found[found.size - 1].last }

  if found.size > 0 { filter_keeps_order(found[..found.size - 1], span) }
}
