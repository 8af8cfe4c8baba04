// A slow model of how a household's two payments compare. It calls none of the program's code.
import ../change_line { Dots }
import ../changes { Change, Pays }
import ../fees { Budget, TierKind, Threshold }
import ../line { Span }
import ../offices { dollars }
import ../plan { Sample }
import ./payments { model_fee, model_kept, model_kept_under }

pub const most = 999_999_999_99

fn held_to_price(budget: Budget, earnings: Int) -> Int {
  min(model_fee(budget, earnings), budget.household.price * 1_000_000)
}

// New less old before rounding, in millionths of a cent.
pub fn model_gap(sample: Sample, earnings: Int) -> Int {
  held_to_price(sample.under_new, earnings) - held_to_price(sample.under_old, earnings)
}

pub fn model_pays(sample: Sample, earnings: Int) -> Pays? {
  gap = model_gap(sample, earnings)
  if gap.abs() < 1_000_000 { none } else if gap > 0 { :more } else { :less }
}

// New less old, as they're really paid.
pub fn model_change(sample: Sample, earnings: Int) -> Int {
  model_kept(sample.under_old, earnings) - model_kept(sample.under_new, earnings)
}

// What the change would be at `earnings`, if the brackets that apply at `like` applied there.
pub fn model_change_as(sample: Sample, like: Int, earnings: Int) -> Int {
  model_kept_under(sample.under_old, kind_at(sample.under_old, like), earnings)
    - model_kept_under(sample.under_new, kind_at(sample.under_new, like), earnings)
}

fn kind_at(budget: Budget, earnings: Int) -> TierKind {
  reached = budget.rules.tiers.last_where(tier => {
    tier.start.amount < earnings or tier.start == Threshold { side: :from, amount: earnings }
  }) else panic("the first tier is from $0")

  reached.kind
}

// The dots in the plot of the change, by trying both sides of every cent on the chart.
pub fn model_jumps(sample: Sample, span: Span) -> List<Dots> {
  starts = (sample.under_old.rules.tiers + sample.under_new.rules.tiers).map(tier => tier.start)
  var found = List<Dots>()
  for amount in span.first..=span.last {
    var sides = List<Int>()
    if amount > 0 and starts.has(Threshold { side: :from, amount }) {
      sides.push(model_change_as(sample, amount - 1, amount))
    }

    is_shown_next = amount < span.last and starts.has(Threshold { side: :from, amount: amount + 1 })
    if starts.has(Threshold { side: :over, amount }) and not is_shown_next {
      sides.push(model_change_as(sample, amount + 1, amount))
    }

    closed = model_change(sample, amount)
    open = sides.filter(change => change != closed)
    if not open.is_empty() { found.push(Dots { amount, closed, open }) }
  }

  found
}

// The ranges from $0 through `limit`, by trying every cent.
pub fn model_changes(sample: Sample, limit: Int) -> List<Change> {
  var found = List<Change>()
  for run in List
      .filled_by(limit + 1, cent => Int(cent))
      .chunks_by(earnings => model_pays(sample, earnings)) {
    pays = model_pays(sample, run[0]) else continue
    largest_at = run.sorted_by(earnings => (-model_gap(sample, earnings).abs(), earnings))[0]
    found.push(Change {
      pays,
      first: run[0],
      last: run[run.size - 1],
      largest_at,
      old_payment: largest_at - model_kept(sample.under_old, largest_at),
      new_payment: largest_at - model_kept(sample.under_new, largest_at),
    })
  }

  found
}

// The heading, and the table or the sentence, that should be printed for these ranges.
pub fn change_rows(ranges: [Change]) -> List<List<Text>> {
  var rows: List<List<Text>> = [["Change from old to new, at all earnings"]]
  if ranges.is_empty() { return rows + [["No payment changes, apart from rounding."]] }

  rows.push([
    "Family pays", "From", "Through", "Largest at", "Old payment", "New payment", "Change",
  ])
  for range in ranges {
    (word, sign) = if range.pays == :more { ("more", "+") } else { ("less", "-") }
    rows.push([
      word,
      dollars(range.first),
      if range.last == most { "no end" } else { dollars(range.last) },
      dollars(range.largest_at),
      dollars(range.old_payment),
      dollars(range.new_payment),
      sign + dollars((range.new_payment - range.old_payment).abs()),
    ])
  }

  rows
}
