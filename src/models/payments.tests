// A slow model of what a household pays and keeps. It calls none of the program's code.
import ../fees { Budget, TierKind, Rules, Threshold, Tier }

// Follows the rules as a caseworker would. The fee is in millionths of a cent, and may be more
// than the price.
pub fn model_fee(budget: Budget, earnings: Int) -> Int {
  price = budget.household.price
  var millionths = 0
  for tier in budget.rules.tiers {
    amount = tier.start.amount
    if earnings < amount or (earnings == amount and tier.start.side == :over) { continue }
    :copay(copay) = tier.kind else return price * 1_000_000
    millionths = (copay.flat + copay.per_child * budget.household.children) * 1_000_000
    millionths += copay.of_income * earnings + copay.of_price * price
  }

  for reduction in budget.rules.reductions {
    if earnings > reduction.start { millionths += reduction.rate * (earnings - reduction.start) }
    if reduction.end is some(end) and earnings > end {
      millionths -= reduction.rate * (earnings - end)
    }
  }

  max(millionths, budget.rules.minimum * 1_000_000)
}

pub fn model_kept(budget: Budget, earnings: Int) -> Int {
  price = budget.household.price
  millionths = model_fee(budget, earnings)
  cents = millionths / 1_000_000 + if millionths % 1_000_000 >= 500_000 { 1 } else { 0 }
  if cents > price { earnings - price } else { earnings - cents }
}

// What would be kept if a tier of this kind applied to all earnings.
pub fn model_kept_under(budget: Budget, kind: TierKind, earnings: Int) -> Int {
  only = Tier { start: Threshold { side: :from, amount: 0 }, kind }
  model_kept(Budget { ..budget, rules: Rules { ..budget.rules, tiers: [only] } }, earnings)
}
