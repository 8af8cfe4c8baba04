// Why the runs follow what's kept between their corners.
part of line

proof fn neighbors_join(budget: Budget, tier: Size, span: Span, left: Point, right: Point) {
  require tier < budget.rules.tiers.size
  require left_edge(budget, tier, span) <= left.earnings
    and right.earnings <= right_edge(budget, tier, span)
  require has_no_corner(budget, left.earnings, right.earnings)
  require left.kept == left_under(budget, budget.rules.tiers[tier].charge, left.earnings)
  require right.kept == left_under(budget, budget.rules.tiers[tier].charge, right.earnings)
  claim joins(left, right, budget)

  if right.earnings > left.earnings + 1 {
    prove tier_of(budget.rules.tiers, left.earnings) == tier
    prove left.kept == money_left(budget, left.earnings)
    prove right.kept == money_left(budget, right.earnings)
  }
}
