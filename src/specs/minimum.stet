// Two theorems about a minimum fee. Nothing calls them, but README.md promises what they claim.
part of fees

spec fn is_without_minimum(without: Budget, budget: Budget) -> Bool {
  without.household == budget.household
    and without.rules.tiers == budget.rules.tiers
    and without.rules.reductions == budget.rules.reductions
    and without.rules.minimum == 0
}

// What a minimum does, going by the same household under the same rules without one.
pub proof fn minimum_raises_only_lower_fees(without: Budget, budget: Budget, earnings: Cents) {
  require is_without_minimum(without, budget)

  spec minimum = budget.rules.minimum
  spec price = budget.household.price
  claim if without.unrounded_payment(earnings) < minimum * 1_000_000 {
    budget.unrounded_payment(earnings) == min(minimum, price) * 1_000_000
      and budget.payment(earnings) == min(minimum, price)
  } else {
    budget.unrounded_payment(earnings) == without.unrounded_payment(earnings)
      and budget.payment(earnings) == without.payment(earnings)
  }
}

// A minimum never makes a raise lose money, or lose more than it did.
pub proof fn minimum_makes_no_cliff(without: Budget, budget: Budget, low: Cents, high: Cents) {
  require is_without_minimum(without, budget) and low <= high
  claim budget.kept(low) - budget.kept(high) <= max(without.kept(low) - without.kept(high), 0)
}
