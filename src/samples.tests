// Budgets for the tests, and a slow model of what they leave a household.
import ./fees { Budget, Copay, Household, Reduction, Rules, Side, Threshold, Tier }
import ./money { Cents, Rate }
import ./plan { Sample }

pub fn percent(n: Int) -> Rate { n * 10_000 }

pub fn bracket(side: Side, amount: Cents, take copay: Copay) -> Tier {
  Tier { start: Threshold { side, amount }, charge: :copay(copay) }
}

pub fn flat(side: Side, amount: Cents, copay: Cents) -> Tier {
  bracket(side, amount, Copay { flat: copay })
}

pub fn cutoff(side: Side, amount: Cents) -> Tier {
  Tier { start: Threshold { side, amount }, charge: :cutoff }
}

// A household of three, with two children in care.
pub fn budget_of(
  price: Cents,
  tiers: [Tier],
  reductions: [Reduction] = [],
  minimum: Cents = 0,
) -> Budget {
  Budget {
    household: Household { name: "Sample", people: 3, children: 2, price },
    rules: Rules { tiers, reductions, minimum },
  }
}

pub fn sample_of(before: [Tier], after: [Tier], price: Cents = 900_00) -> Sample {
  Sample { under_old: budget_of(price, before), under_new: budget_of(price, after) }
}

// Generated budgets use a few dollars, so that rules often meet and every cent can be tried.
pub type Few = Int where 0 <= it <= 40
pub type SmallRate = Int where 0 <= it <= 1_500_000
pub type SmallPrice = Int where 0 <= it <= 200
pub type Earnings = Int where 0 <= it <= 300

pub data DrawnCopay { flat: Few, per_child: Few, of_income: SmallRate?, of_price: SmallRate? }
pub data DrawnBracket { gap: Few, side: Side, copay: DrawnCopay }
pub data DrawnReduction { rate: SmallRate, start: Earnings, length: Few? }

pub data Drawn {
  price: SmallPrice,
  first: DrawnCopay,
  brackets: List<DrawnBracket>,
  reductions: List<DrawnReduction>,
  cutoff: (Few, Side)?,
  minimum: SmallPrice?,
}

fn DrawnCopay.copay(self) -> Copay {
  Copay {
    flat: @flat,
    per_child: @per_child,
    of_income: @of_income else 0,
    of_price: @of_price else 0,
  }
}

// A threshold whose first cent is `gap` cents past the earliest that could follow these tiers.
fn next_threshold(tiers: [Tier], gap: Few, side: Side) -> Threshold {
  previous = tiers[tiers.size - 1].start.first_cent()
  Threshold { side, amount: previous + gap + if side == :from { 1 } else { 0 } }
}

pub fn Drawn.budget(self) -> Budget {
  var tiers: List<Tier> = [bracket(:from, 0, @first.copay())]
  for each in @brackets {
    start = next_threshold(tiers, each.gap, each.side)
    tiers.push(Tier { start, charge: :copay(each.copay.copay()) })
  }

  if @cutoff is some((gap, side)) {
    tiers.push(Tier { start: next_threshold(tiers, gap, side), charge: :cutoff })
  }

  reductions = @reductions.map(each => Reduction {
    rate: each.rate,
    start: each.start,
    end: each.length.map(length => each.start + length + 1),
  })

  budget_of(@price, tiers, reductions, @minimum else 0)
}

// Follows the rules as a caseworker would, and calls none of the program's code. The charge is in
// millionths of a cent, and may be more than the price.
pub fn model_charge(budget: Budget, earnings: Int) -> Int {
  price = budget.household.price
  var millionths = 0
  for tier in budget.rules.tiers {
    amount = tier.start.amount
    if earnings < amount or (earnings == amount and tier.start.side == :over) { continue }
    :copay(copay) = tier.charge else return price * 1_000_000
    millionths = (copay.flat + copay.per_child * budget.household.children) * 1_000_000
    millionths += copay.of_income * earnings + copay.of_price * price
  }

  for reduction in budget.rules.reductions {
    if earnings > reduction.start { millionths += reduction.rate * (earnings - reduction.start) }
    if reduction.end is some(end) and earnings > end {
      millionths -= reduction.rate * (earnings - end)
    }
  }

  max(millionths, budget.rules.minimum * 1_000_000)
}

pub fn model_kept(budget: Budget, earnings: Int) -> Int {
  price = budget.household.price
  millionths = model_charge(budget, earnings)
  cents = millionths / 1_000_000 + if millionths % 1_000_000 >= 500_000 { 1 } else { 0 }
  if cents > price { earnings - price } else { earnings - cents }
}

// Where the lowest range begins, if it's regained at or below `start`, by trying every cent.
pub fn model_drop_before(budget: Budget, start: Int) -> Int? {
  // Below all the other rules only the first copay applies, and it loses nothing at 100% or less.
  var calm = start
  for tier in budget.rules.tiers[1..] { calm = min(calm, max(tier.start.amount - 1, 0)) }
  for each in budget.rules.reductions { calm = min(calm, each.start) }
  if budget.rules.tiers[0].charge is :copay(copay) and copay.of_income > 1_000_000 { calm = 0 }

  var best = model_kept(budget, calm), begun: Int? = none
  for earnings in calm..=start {
    kept = model_kept(budget, earnings)
    if kept >= best and begun is not none { return begun }
    if kept < best and begun is none { begun = earnings }
    best = max(best, kept)
  }

  none
}

// The lowest earnings above `end` that leave less than one cent lower does, by trying every cent.
pub fn model_drop_past(budget: Budget, end: Int) -> Int? {
  // Past the last earnings in the rules, the copay and the reductions grow at one rate. A rate of
  // 100% or less loses nothing, and a higher one adds a cent or more each time. Once they reach the
  // price, the payment stops there, whatever the minimum is.
  var settled = end
  for tier in budget.rules.tiers { settled = max(settled, tier.start.amount) }
  for each in budget.rules.reductions { settled = max(settled, each.end else each.start) }

  for earnings in end + 1..=min(settled + budget.household.price + 2, 999_999_999_99) {
    if model_kept(budget, earnings) < model_kept(budget, earnings - 1) { return earnings }
  }

  none
}
