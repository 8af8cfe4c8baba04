import ./models/payments { model_kept }
import ./samples { Drawn, bracket, budget_of, cutoff, flat, percent }

fn paid(budget: Budget, earnings: Cents) -> Int { earnings - budget.kept(earnings) }

test "a cutoff takes effect on the side that its rule gives" {
  over = budget_of(900_00, [flat(:from, 0, 50_00), cutoff(:over, 3000_00)])
  expect paid(over, 3000_00) == 50_00
  expect paid(over, 3000_01) == 900_00

  from = budget_of(900_00, [flat(:from, 0, 50_00), cutoff(:from, 3000_00)])
  expect paid(from, 2999_99) == 50_00
  expect paid(from, 3000_00) == 900_00
}

test "the parts of a copayment add up" {
  copay = Copay { flat: 10_00, per_child: 25_00, of_income: percent(2), of_price: percent(10) }
  expect paid(budget_of(900_00, [bracket(:from, 0, copay)]), 2000_00) == 190_00
}

test "a reduction grows between its start and its end, and then stays" {
  reduction = Reduction { rate: percent(25), start: 1000_00, end: 2000_00 }
  budget = budget_of(900_00, [flat(:from, 0, 0)], [reduction])
  expect paid(budget, 1000_00) == 0
  expect paid(budget, 1400_00) == 100_00
  expect paid(budget, each(2000_00, 5000_00)) == 250_00
}

test "the total is rounded once, with half a cent going up" {
  tiers = [bracket(:from, 0, Copay { of_income: percent(25) })]
  budget = budget_of(900_00, tiers, [Reduction { rate: percent(25), start: 0 }])
  expect [0, 1, 2, 3].map(earnings => paid(budget, earnings)) == [0, 1, 1, 2]
}

test "a minimum takes the place of a lower total, and isn't added or counted per child" {
  tiers = [flat(:from, 0, 0), bracket(:from, 500_00, Copay { per_child: 10_00 })]
  reduction = Reduction { rate: percent(10), start: 1000_00 }
  budget = budget_of(900_00, tiers, [reduction], minimum: 50_00)
  expect paid(budget, each(0, 500_00, 1200_00, 1300_00)) == 50_00
  expect paid(budget, 1300_10) == 50_01
  expect paid(budget, 2000_00) == 120_00
}

test "a minimum is applied before rounding" {
  budget = budget_of(900_00, [bracket(:from, 0, Copay { of_income: percent(7) })], minimum: 50_00)
  expect budget.unrounded_payment(714_28) == 50_00_000_000
  expect budget.unrounded_payment(714_29) == 50_00_030_000
}

test "a minimum never makes a family pay more than the price, on either side of a cutoff" {
  minimum = each(40_00, 40_01, 999_999_999_99)
  budget = budget_of(40_00, [flat(:from, 0, 0), cutoff(:over, 3000_00)], minimum: minimum)
  expect paid(budget, each(0, 3000_00, 3000_01)) == 40_00
}

test "the largest rules charge only the price of care" {
  most = 99_999_999_999
  copay = Copay { flat: most, per_child: most, of_income: percent(1000), of_price: percent(1000) }
  reductions = List.filled(100, Reduction { rate: percent(1000), start: 0 })
  var budget = budget_of(most, [bracket(:from, 0, copay)], reductions)
  budget.household.children = Int.max_value()
  expect paid(budget, most) == most
}

test "what's kept matches the model at every cent" (drawn: Drawn) {
  budget = drawn.budget()
  for earnings in 0..=400 { expect budget.kept(earnings) == model_kept(budget, earnings) }
}
