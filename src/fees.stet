// The rules of a fee schedule, and the household that they apply to. The parts work out what it
// pays.
import ./money { Cents, Rate, whole }

part payments, stretches, specs/fees, specs/minimum, proofs/fees

// Whether a rule already applies at its own amount (from), or only from the next cent (over).
pub type Side = from | over
pub data Threshold { side: Side, amount: Cents }

// The lowest earnings at which the rule applies.
pub fn Threshold.first_cent(self) -> Int {
  match @side {
    :from => @amount
    :over => @amount + 1
  }
}

// A copayment is the sum of these four parts.
pub data Copay { flat: Cents = 0, per_child: Cents = 0, of_income: Rate = 0, of_price: Rate = 0 }

pub type TierKind = copay(Copay) | cutoff

// An income bracket, or the cutoff. It lasts until the next tier starts.
pub data Tier { start: Threshold, kind: TierKind }

// The subsidy shrinks by `rate` of the income that's over `start`, and up to `end` if there is one.
pub data Reduction { rate: Rate, start: Cents, end: Cents? = none }
  where if end is some(last) { start < last }

// Every level of earnings is in exactly one tier. The minimum fee is for the whole household.
pub data Rules { tiers: List<Tier>, reductions: List<Reduction> = [], minimum: Cents = 0 }
  where tiers.size > 0 and tiers[0].start.first_cent() == 0,
    every i in 1..tiers.size {
      tiers[i - 1].start.first_cent() < tiers[i].start.first_cent()
    }

pub type Count = Int where it >= 1

// `price` is what the care of all its children costs with no subsidy.
pub data Household { name: Text, people: Count, children: Count, price: Cents }

// One household under one schedule's rules.
pub data Budget { household: Household, rules: Rules }
