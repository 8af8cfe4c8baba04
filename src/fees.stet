// The rules of a fee schedule, and what they leave a household at any level of earnings.
import ./money { Cents, Rate, whole }

part proofs/fees

// Whether a rule already applies at its own amount (from), or only from the next cent (over).
pub type Side = from | over
pub data Threshold { side: Side, amount: Cents }

// A copayment is the sum of these four parts.
pub data Copay { flat: Cents = 0, per_child: Cents = 0, of_income: Rate = 0, of_price: Rate = 0 }

pub type Charge = copay(Copay) | cutoff

// An income bracket, or the cutoff. It lasts until the next tier starts.
pub data Tier { start: Threshold, charge: Charge }

// The subsidy shrinks by `rate` of the income that's over `start`, and up to `end` if there is one.
pub data Reduction { rate: Rate, start: Cents, end: Cents? = none }
  where if end is some(last) { start < last }

// Every level of earnings is in exactly one tier. The minimum fee is for the whole household.
pub data Rules { tiers: List<Tier>, reductions: List<Reduction> = [], minimum: Cents = 0 }
  where tiers.size > 0 and tiers[0].start.first_cent() == 0,
    every i in 1..tiers.size {
      tiers[i - 1].start.first_cent() < tiers[i].start.first_cent()
    }

pub type Count = Int where it >= 1

// `price` is what the care of all its children costs with no subsidy.
pub data Household { name: Text, people: Count, children: Count, price: Cents }

// One household under one schedule's rules.
pub data Budget { household: Household, rules: Rules }

// The spec functions below say what the rules mean. The code has to give the same answers.

spec fn has_reached(earnings: Int, threshold: Threshold) -> Bool {
  earnings > threshold.amount or (earnings == threshold.amount and threshold.side == :from)
}

// The last tier whose threshold these earnings have reached.
pub spec fn tier_of(tiers: [Tier], earnings: Int) -> Int {
  claim 0 <= result < max(tiers.size, 1)
  claim result == 0 or has_reached(earnings, tiers[result].start)
  claim every i in result + 1..tiers.size { not has_reached(earnings, tiers[i].start) }

  if tiers.size <= 1 { return 0 }
  last = tiers.size - 1
  if has_reached(earnings, tiers[last].start) { last } else { tier_of(tiers[..last], earnings) }
}

spec fn reduced_by(reduction: Reduction, earnings: Int) -> Int {
  if earnings <= reduction.start { return 0 }
  if reduction.end is some(end) and earnings > end {
    return reduction.rate * (end - reduction.start)
  }

  reduction.rate * (earnings - reduction.start)
}

// Before any minimum, in millionths of a cent.
spec fn owed(budget: Budget, charge: Charge, earnings: Int) -> Int {
  household = budget.household
  :copay(copay) = charge else return household.price * 1_000_000
  copay.flat * 1_000_000
    + copay.per_child * household.children * 1_000_000
    + copay.of_price * household.price
    + copay.of_income * earnings
    + budget.rules.reductions.sum(reduction => reduced_by(reduction, earnings))
}

// The minimum takes the place of anything less.
spec fn fee(budget: Budget, charge: Charge, earnings: Int) -> Int {
  least = budget.rules.minimum * 1_000_000
  if owed(budget, charge, earnings) < least { least } else { owed(budget, charge, earnings) }
}

pub spec fn left_under(budget: Budget, charge: Charge, earnings: Int) -> Int {
  earnings - min((fee(budget, charge, earnings) + 500_000) / 1_000_000, budget.household.price)
}

// The money that's left after childcare.
pub spec fn money_left(budget: Budget, earnings: Int) -> Int {
  tiers = budget.rules.tiers
  left_under(budget, tiers[tier_of(tiers, earnings)].charge, earnings)
}

// The payment before rounding, held to the price of care. It's in millionths of a cent.
pub spec fn unrounded(budget: Budget, earnings: Int) -> Int {
  tiers = budget.rules.tiers
  charge = tiers[tier_of(tiers, earnings)].charge
  min(fee(budget, charge, earnings), budget.household.price * 1_000_000)
}

// Before rounding, each cent of earnings from `first` to `last` adds the same to the payment.
pub spec fn grows_evenly(budget: Budget, first: Int, last: Int) -> Bool {
  opaque
  step = unrounded(budget, first + 1) - unrounded(budget, first)
  every earnings in first..=last {
    unrounded(budget, earnings) == unrounded(budget, first) + step * (earnings - first)
  }
}

pub spec fn never_falls(budget: Budget, first: Int, last: Int) -> Bool {
  every low in first..=last {
    every high in low..=last { money_left(budget, low) <= money_left(budget, high) }
  }
}

pub spec fn never_rises(budget: Budget, first: Int, last: Int) -> Bool {
  every low in first..=last {
    every high in low..=last { money_left(budget, low) >= money_left(budget, high) }
  }
}

// A straight line is drawn from `start`, at earnings of `first`, to `end`, at `last`. It passes
// less than a cent from what's kept at all the earnings in between.
pub spec fn is_straight(budget: Budget, first: Int, start: Int, last: Int, end: Int) -> Bool {
  opaque
  width = last - first
  every earnings in first + 1..last {
    -width
      < (money_left(budget, earnings) - start) * width - (end - start) * (earnings - first)
      < width
  }
}

// The lowest earnings at which the rule applies.
pub fn Threshold.first_cent(self) -> Int {
  match @side {
    :from => @amount
    :over => @amount + 1
  }
}

// Returns the position of the tier that these earnings are in.
pub fn Rules.tier_at(self, earnings: Int) -> Size {
  require earnings >= 0
  claim result == tier_of(@tiers, earnings)

  after = @tiers.partition_point(tier => tier.start.first_cent() <= earnings)
  after - 1
}

// The income that the rate is taken of.
fn Reduction.counted(self, earnings: Cents) -> Int {
  max(min(earnings, @end else earnings) - @start, 0)
}

// What a tier's rules add up to, in millionths of a cent. It may be more than the price of care.
fn Budget.exact_charge(self, tier: Size, earnings: Cents) -> i128 {
  require tier < @rules.tiers.size
  claim result == owed(self, @rules.tiers[tier].charge, earnings) and result >= 0

  price = i128(@household.price)
  :copay(copay) = @rules.tiers[tier].charge else return price * whole

  fixed =
    (copay.flat + i128(copay.per_child) * @household.children) * whole + price * copay.of_price
  reduced = @rules.reductions.sum(reduction => i128(reduction.rate) * reduction.counted(earnings))
  fixed + i128(copay.of_income) * earnings + reduced
}

// The charge, brought up to the minimum and then held to the price of care. So a household whose
// care costs less than the minimum pays only the price.
fn Budget.exact_payment_in(self, tier: Size, earnings: Cents) -> Int {
  require tier < @rules.tiers.size

  raised = max(@exact_charge(tier, earnings), i128(@rules.minimum) * whole)
  Int(min(raised, i128(@household.price) * whole))
}

// What the household would keep if this tier applied. The payment is rounded just once, so that
// rounding alone can't make a cliff.
pub fn Budget.kept_in(self, tier: Size, earnings: Cents) -> Int {
  require tier < @rules.tiers.size
  claim result == left_under(self, @rules.tiers[tier].charge, earnings)

  earnings - (@exact_payment_in(tier, earnings) + whole / 2) / whole
}

// The money that's left after childcare. It's negative if care costs more than the household earns.
pub fn Budget.kept(self, earnings: Cents) -> Int {
  claim result == money_left(self, earnings)

  // Nobody pays more than their care costs, or less than nothing.
  claim earnings - @household.price <= result <= earnings

  // Only a household that pays its full price can pay less than the minimum.
  claim earnings - result >= @rules.minimum or earnings - result == @household.price

  @kept_in(@rules.tier_at(earnings), earnings)
}

// What the household pays for its care, in whole cents.
pub fn Budget.payment(self, earnings: Cents) -> Int { earnings - @kept(earnings) }

// The payment before it's rounded, in millionths of a cent.
pub fn Budget.exact_payment(self, earnings: Cents) -> Int {
  claim result == unrounded(self, earnings)

  @exact_payment_in(@rules.tier_at(earnings), earnings)
}

// How fast the exact charge grows just above these earnings, in millionths of a cent for each cent.
fn Budget.rate_above(self, tier: Size, earnings: Cents) -> i128 {
  require tier < @rules.tiers.size
  claim result == slope(self, @rules.tiers[tier].charge, earnings)

  :copay(copay) = @rules.tiers[tier].charge else return 0
  copay.of_income + @rules.reductions.sum(reduction => i128(reduction.rate_above(earnings)))
}

fn Reduction.rate_above(self, earnings: Cents) -> Rate {
  is_growing = @start <= earnings and not (@end is some(end) and end <= earnings)
  if is_growing { @rate } else { 0 }
}

// A stretch is a range of earnings with one tier and one rate, so that the line is straight there
// but for rounding. Returns the last cent of the one that begins at `first`, or at most `limit`.
pub fn Budget.stretch_end(self, first: Cents, limit: Cents) -> Cents {
  require first <= limit
  claim first <= result <= limit
  claim never_falls(self, first, result) or never_rises(self, first, result)
  claim tier_of(@rules.tiers, result) == tier_of(@rules.tiers, first)
  claim is_straight(self, first, money_left(self, first), result, money_left(self, result))
  claim grows_evenly(self, first, result)

  tier = @rules.tier_at(first)
  var last = limit
  if @rules.tiers.get(tier + 1) is some(next) { last = min(last, next.start.first_cent() - 1) }
  spec tier_end = last
  for reduction in @rules.reductions {
    invariant first <= last <= tier_end

    if first < reduction.start { last = min(last, reduction.start) }
    if reduction.end is some(end) and first < end { last = min(last, end) }
  }

  // The line also bends where the charge reaches the minimum fee, or the price of care.
  charge = @exact_charge(tier, first)
  top_up = i128(@rules.minimum) * whole - charge
  subsidy = i128(@household.price) * whole - charge
  rate = @rate_above(tier, first)
  if top_up > 0 and rate > 0 { last = Int(min(i128(last), first + top_up / rate)) }
  if subsidy > 0 and rate > 0 { last = Int(min(i128(last), first + subsidy / rate)) }

  proof stays_in_tier(@rules, first, last)
  proof stretch_is_steady(self, @rules.tiers[tier].charge, first, last)
  proof stretch_is_straight(self, @rules.tiers[tier].charge, first, last)
  proof stretch_grows_evenly(self, @rules.tiers[tier].charge, first, last)
  last
}

spec fn is_without_minimum(without: Budget, budget: Budget) -> Bool {
  without.household == budget.household
    and without.rules.tiers == budget.rules.tiers
    and without.rules.reductions == budget.rules.reductions
    and without.rules.minimum == 0
}

// What a minimum does, going by the same household under the same rules without one.
pub proof fn minimum_raises_only_lower_fees(without: Budget, budget: Budget, earnings: Cents) {
  require is_without_minimum(without, budget)

  spec minimum = budget.rules.minimum
  spec price = budget.household.price
  claim if without.exact_payment(earnings) < minimum * 1_000_000 {
    budget.exact_payment(earnings) == min(minimum, price) * 1_000_000
      and budget.payment(earnings) == min(minimum, price)
  } else {
    budget.exact_payment(earnings) == without.exact_payment(earnings)
      and budget.payment(earnings) == without.payment(earnings)
  }
}

// A minimum never makes a raise lose money, or lose more than it did.
pub proof fn minimum_makes_no_cliff(without: Budget, budget: Budget, low: Cents, high: Cents) {
  require is_without_minimum(without, budget) and low <= high
  claim budget.kept(low) - budget.kept(high) <= max(without.kept(low) - without.kept(high), 0)
}
