// What a household pays, and what it keeps, at any level of earnings.
//
// The charge is what a tier's rules add up to. The fee is the charge, brought up to any minimum.
// The payment is the fee, held to the price of care and then rounded to a cent.
part of fees

// Returns the position of the tier that these earnings are in.
pub fn Rules.tier_at(self, earnings: Int) -> Size {
  require earnings >= 0
  claim result == tier_of(@tiers, earnings)

  after = @tiers.partition_point(tier => tier.start.first_cent() <= earnings)
  after - 1
}

// The income that the rate is taken of.
fn Reduction.counted(self, earnings: Cents) -> Int {
  max(min(earnings, @end else earnings) - @start, 0)
}

// In millionths of a cent. It may be more than the price of care.
fn Budget.unrounded_charge(self, tier: Size, earnings: Cents) -> i128 {
  require tier < @rules.tiers.size
  claim result == owed(self, @rules.tiers[tier].kind, earnings) and result >= 0

  price = i128(@household.price)
  :copay(copay) = @rules.tiers[tier].kind else return price * whole

  fixed =
    (copay.flat + i128(copay.per_child) * @household.children) * whole + price * copay.of_price
  reduced = @rules.reductions.sum(reduction => i128(reduction.rate) * reduction.counted(earnings))
  fixed + i128(copay.of_income) * earnings + reduced
}

// The price comes last, so a household whose care costs less than the minimum pays only the price.
fn Budget.unrounded_payment_in(self, tier: Size, earnings: Cents) -> Int {
  require tier < @rules.tiers.size

  raised = max(@unrounded_charge(tier, earnings), i128(@rules.minimum) * whole)
  Int(min(raised, i128(@household.price) * whole))
}

// What the household would keep if this tier applied. The payment is rounded just once, so that
// rounding alone can't make a cliff.
pub fn Budget.kept_in(self, tier: Size, earnings: Cents) -> Int {
  require tier < @rules.tiers.size
  claim result == left_under(self, @rules.tiers[tier].kind, earnings)

  earnings - (@unrounded_payment_in(tier, earnings) + whole / 2) / whole
}

// The money that's left after childcare. It's negative if care costs more than the household earns.
pub fn Budget.kept(self, earnings: Cents) -> Int {
  claim result == money_left(self, earnings)

  // Nobody pays more than their care costs, or less than nothing.
  claim earnings - @household.price <= result <= earnings

  // Only a household that pays its full price can pay less than the minimum.
  claim earnings - result >= @rules.minimum or earnings - result == @household.price

  @kept_in(@rules.tier_at(earnings), earnings)
}

// What the household pays for its care, in whole cents.
pub fn Budget.payment(self, earnings: Cents) -> Int { earnings - @kept(earnings) }

// The payment before it's rounded, in millionths of a cent.
pub fn Budget.unrounded_payment(self, earnings: Cents) -> Int {
  claim result == unrounded(self, earnings)

  @unrounded_payment_in(@rules.tier_at(earnings), earnings)
}
