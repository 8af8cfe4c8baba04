// Budgets for the tests, written by hand or generated. The slow models are under models/.
import ./fees { Budget, Copay, Household, Reduction, Rules, Side, Threshold, Tier }
import ./money { Cents, Rate }
import ./plan { Sample }

pub fn percent(n: Int) -> Rate { n * 10_000 }

pub fn bracket(side: Side, amount: Cents, take copay: Copay) -> Tier {
  Tier { start: Threshold { side, amount }, kind: :copay(copay) }
}

pub fn flat(side: Side, amount: Cents, copay: Cents) -> Tier {
  bracket(side, amount, Copay { flat: copay })
}

pub fn cutoff(side: Side, amount: Cents) -> Tier {
  Tier { start: Threshold { side, amount }, kind: :cutoff }
}

// A household of three, with two children in care.
pub fn budget_of(
  price: Cents,
  tiers: [Tier],
  reductions: [Reduction] = [],
  minimum: Cents = 0,
) -> Budget {
  Budget {
    household: Household { name: "Sample", people: 3, children: 2, price },
    rules: Rules { tiers, reductions, minimum },
  }
}

pub fn sample_of(before: [Tier], after: [Tier], price: Cents = 900_00) -> Sample {
  Sample { under_old: budget_of(price, before), under_new: budget_of(price, after) }
}

// Generated budgets use a few dollars, so that rules often meet and every cent can be tried.
pub type Few = Int where 0 <= it <= 40
pub type SmallRate = Int where 0 <= it <= 1_500_000
pub type SmallPrice = Int where 0 <= it <= 200
pub type Earnings = Int where 0 <= it <= 300

pub data DrawnCopay { flat: Few, per_child: Few, of_income: SmallRate?, of_price: SmallRate? }
pub data DrawnBracket { gap: Few, side: Side, copay: DrawnCopay }
pub data DrawnReduction { rate: SmallRate, start: Earnings, length: Few? }

pub data Drawn {
  price: SmallPrice,
  first: DrawnCopay,
  brackets: List<DrawnBracket>,
  reductions: List<DrawnReduction>,
  cutoff: (Few, Side)?,
  minimum: SmallPrice?,
}

fn DrawnCopay.copay(self) -> Copay {
  Copay {
    flat: @flat,
    per_child: @per_child,
    of_income: @of_income else 0,
    of_price: @of_price else 0,
  }
}

// A threshold whose first cent is `gap` cents past the earliest that could follow these tiers.
fn next_threshold(tiers: [Tier], gap: Few, side: Side) -> Threshold {
  previous = tiers[tiers.size - 1].start.first_cent()
  Threshold { side, amount: previous + gap + if side == :from { 1 } else { 0 } }
}

pub fn Drawn.budget(self) -> Budget {
  var tiers: List<Tier> = [bracket(:from, 0, @first.copay())]
  for each in @brackets {
    start = next_threshold(tiers, each.gap, each.side)
    tiers.push(Tier { start, kind: :copay(each.copay.copay()) })
  }

  if @cutoff is some((gap, side)) {
    tiers.push(Tier { start: next_threshold(tiers, gap, side), kind: :cutoff })
  }

  reductions = @reductions.map(each => Reduction {
    rate: each.rate,
    start: each.start,
    end: each.length.map(length => each.start + length + 1),
  })

  budget_of(@price, tiers, reductions, @minimum else 0)
}
