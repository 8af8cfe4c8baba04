import ./fees { Copay, Reduction }
import ./models/findings { model_drop_before, model_drop_past }
import ./models/payments { model_kept }
import ./samples { Drawn, Earnings, bracket, budget_of, cutoff, flat, percent }

const chart = Span { first: 0, last: 6000_00 }

// Each jump's amount, its closed dot and its open dot.
fn dots(line: Line) -> List<(Int, Int, Int)> {
  line.jumps.map(jump => (Int(jump.tier.start.amount), jump.closed(), jump.open()))
}

test "the closed dot is on the side that the rule gives" {
  over = budget_of(900_00, [flat(:from, 0, 100_00), cutoff(:over, 3000_00)])
  expect dots(Line(over, chart)) == [(3000_00, 2900_00, 2100_00)]

  from = budget_of(900_00, [flat(:from, 0, 100_00), cutoff(:from, 3000_00)])
  expect dots(Line(from, chart)) == [(3000_00, 2100_00, 2900_00)]
}

test "a bracket of one cent has a closed dot between two open ones" {
  tiers = [flat(:from, 0, 0), flat(:from, 3000_00, 100_00), cutoff(:over, 3000_00)]
  expect dots(Line(budget_of(900_00, tiers), chart))
    == [(3000_00, 2900_00, 3000_00), (3000_00, 2900_00, 2100_00)]
}

test "tiers that meet have no dots" {
  tiers = [
    flat(:from, 0, 100_00),
    bracket(:over, 1000_00, Copay { of_income: percent(10) }),
    cutoff(:over, 5000_00),
  ]
  expect Line(budget_of(400_00, tiers), chart).jumps.is_empty()
}

test "a step under the minimum is no jump or loss, and one across it is smaller" {
  tiers = [flat(:from, 0, 0), flat(:from, 1000_00, 10_00), flat(:over, 2000_00, 60_00)]
  line = Line(budget_of(900_00, tiers, minimum: 25_00), chart)
  expect dots(line) == [(2000_00, 1975_00, 1940_00)]
  expect line.losses.map(loss => (Int(loss.first), Int(loss.last))) == [(2000_01, 2034_99)]
}

test "the line bends with no dots where a fee passes the minimum, and again at the price" {
  tiers = [bracket(:from, 0, Copay { of_income: percent(7) })]
  line = Line(budget_of(350_00, tiers, minimum: 50_00), chart)
  [run] = line.runs else panic("there's no threshold")
  expect run.points.has(Point { earnings: 714_28, kept: 664_28 })
  expect run.points.has(Point { earnings: 5000_00, kept: 4650_00 })
  expect line.jumps.is_empty()
}

test "a range that began left of the chart keeps its earlier best" {
  budget = budget_of(900_00, [flat(:from, 0, 100_00), cutoff(:over, 3000_00)])
  line = Line(budget, Span { first: 3799_99, last: 6000_00 })
  expect line.jumps.is_empty()
  expect line.losses.map(loss => loss.best) == [2900_00]
  expect Line(budget, Span { first: 3800_00, last: 6000_00 }).losses.is_empty()
}

test "a cliff just over the chart's last cent is a jump, but has no range" {
  budget = budget_of(900_00, [flat(:from, 0, 100_00), cutoff(:over, 3000_00)])
  line = Line(budget, Span { first: 0, last: 3000_00 })
  expect dots(line) == [(3000_00, 2900_00, 2100_00)]
  expect line.losses.is_empty()
  expect line.drop_past_end == Raise { from: 3000_00, to: 3000_01 }
}

// Where the first drop lands, past a chart that ends at `last`.
fn drop_after(last: Cents, budget: Budget) -> Int? {
  Line(budget, Span { first: 0, last }).drop_past_end.map(raise => Int(raise.to))
}

test "only the first drop past the end counts, and not one on the chart's last cent" {
  tiers = [flat(:from, 0, 0), flat(:from, 3000_00, 100_00), cutoff(:from, 3050_00)]
  expect drop_after(2999_99, budget_of(900_00, tiers)) == 3000_00
  expect drop_after(3000_00, budget_of(900_00, tiers)) == 3050_00
  expect drop_after(3050_00, budget_of(900_00, tiers)) is none
}

test "a slope that's barely over 100% drops where its rounding first takes two cents" {
  budget = budget_of(90_000_00, [flat(:from, 0, 0)], [Reduction { rate: 1_000_001, start: 0 }])
  expect drop_after(3000_00, budget) == 5000_00
  expect drop_after(5000_00, budget) == 15_000_00
}

test "a steep reduction loses nothing until it passes the minimum" {
  steep = Reduction { rate: percent(200), start: 1000_00, end: 1200_00 }
  expect drop_after(500_00, budget_of(900_00, [flat(:from, 0, 0)], [steep], minimum: 390_00))
    == 1195_01
  expect drop_after(500_00, budget_of(900_00, [flat(:from, 0, 0)], [steep], minimum: 400_00))
    is none
}

test "the search for a drop goes as far as a chart can, and no further" {
  most = 999_999_999_99
  from = budget_of(900_00, [flat(:from, 0, 0), cutoff(:from, most)])
  expect drop_after(each(1, most - 1), from) == most
  expect drop_after(most, from) is none

  over = budget_of(900_00, [flat(:from, 0, 0), cutoff(:over, most)])
  expect drop_after(each(1, most - 1, most), over) is none
}

test "the drop past the end matches a walk over every cent" (
  drawn: Drawn,
  first: Earnings,
  width: Earnings,
) {
  budget = drawn.budget()
  span = Span { first, last: first + width + 1 }
  expect Line(budget, span).drop_past_end
    == model_drop_past(budget, span.last).map(to => Raise { from: to - 1, to })
}

test "the drop before the start matches a walk over every cent" (
  drawn: Drawn,
  first: Earnings,
  width: Earnings,
) {
  budget = drawn.budget()
  expect Line(budget, Span { first, last: first + width + 1 }).drop_before_start
    == model_drop_before(budget, first).map(to => Raise { from: to - 1, to })
}

// Whether the straight line between two points passes within a cent of this one.
fn passes_near(left: Point, right: Point, point: Point) -> Bool {
  width = right.earnings - left.earnings
  rise = (right.kept - left.kept) * (point.earnings - left.earnings)
  left.earnings <= point.earnings <= right.earnings
    and ((point.kept - left.kept) * width - rise).abs() < width
}

test "the runs pass through what's kept at every cent" (
  drawn: Drawn,
  first: Earnings,
  width: Earnings,
) {
  budget = drawn.budget()
  span = Span { first, last: first + width + 1 }
  line = Line(budget, span)
  for earnings in span.first..=span.last {
    point = Point { earnings, kept: model_kept(budget, earnings) }
    expect any run in line.runs {
      run.points.has(point)
        or any i in 1..run.points.size { passes_near(run.points[i - 1], run.points[i], point) }
    }
  }
}

test "each break between runs is a jump" (drawn: Drawn, first: Earnings, width: Earnings) {
  line = Line(drawn.budget(), Span { first, last: first + width + 1 })
  var breaks = List<(Cents, Int, Int)>()
  for i in 1..line.runs.size {
    end = line.runs[i - 1].points.last() else panic("a run has a point")
    start = line.runs[i].points[0]
    expect end.earnings == start.earnings
    if end != start { breaks.push((end.earnings, end.kept, start.kept)) }
  }

  expect breaks == line.jumps.map(jump => (jump.tier.start.amount, jump.before, jump.after))
}
