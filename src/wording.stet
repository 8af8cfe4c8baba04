// The sentences and tables that the report and the chart share.
import ./changes { Change }
import ./fees { Household }
import ./line { Jump, Line, Raise, Span }
import ./losses { Loss }
import ./money { in_dollars, max_cents }
import ./plan { Plan }
import ./statement { Period }

pub const no_losses = "No raise on this chart loses money."
pub const no_changes = "No payment changes, apart from rounding."
pub const changes_label = "Change from old to new, at all earnings"

// A line for each side of the chart that hides a loss.
pub fn warnings(traced: Line) -> List<Text> {
  var lines = List<Text>()
  if traced.drop_before_start is some(drop) { lines.push(warning("Before", drop)) }
  if traced.drop_past_end is some(drop) { lines.push(warning("Past", drop)) }
  lines
}

fn warning(side: Str, drop: Raise) -> Text {
  "{side} this chart, a raise from {in_dollars(drop.from)} to {in_dollars(drop.to)} loses money."
}

pub fn old_label(shown: Plan) -> Text { "Old: {shown.old_name}" }

pub fn new_label(shown: Plan) -> Text { "New: {shown.new_name}" }

pub fn scope(span: Span, period: Period) -> Text {
  "Earnings from {in_dollars(span.first)} to {in_dollars(span.last)} a {period.name}"
}

pub fn facts(household: Household, period: Period) -> Text {
  people = household.people.with_noun("person", "people")
  children = household.children.with_noun("child", "children")
  "{people}, with {children} in care at a full price of {in_dollars(household.price)} a {period.name}"
}

pub fn describe(loss: Loss) -> Text {
  end = match loss.regained_at() {
    some(at) => "until {in_dollars(at)}"
    none => "to the end of the chart, and maybe more beyond it"
  }

  "Up to {in_dollars(loss.best - loss.lowest)} worse off, from {in_dollars(loss.first)} {end}"
}

pub fn describe_change(range: Change) -> Text {
  end = if range.last == max_cents { "on" } else { "through {in_dollars(range.last)}" }
  "The family pays {range.pays.name} from {in_dollars(range.first)} {end}"
}

// A row of headings, and then a row for each range.
pub fn loss_table(ranges: [Loss]) -> List<List<Text>> {
  var rows: List<List<Text>> = [
    ["Loss range", "Starts at", "Regained at", "Earlier best", "Worst loss", "Worst at"],
  ]
  for index, loss in ranges {
    regained = if loss.regained_at() is some(at) { in_dollars(at) } else { "off the chart" }

    // The search stops at the chart's end, and a range that runs off may get worse after that.
    worst = in_dollars(loss.best - loss.lowest)
    rows.push([
      "{index + 1}",
      in_dollars(loss.first),
      regained,
      in_dollars(loss.best),
      if loss.runs_off { "at least {worst}" } else { worst },
      in_dollars(loss.lowest_at),
    ])
  }

  rows
}

// A row of headings, and then a row for each jump.
pub fn jump_table(jumps: [Jump]) -> List<List<Text>> {
  var rows: List<List<Text>> = [["Jump", "Closed dot", "Open dot", "Change"]]
  for jump in jumps {
    change = signed(jump.after - jump.before)
    rows.push([rule(jump), in_dollars(jump.closed()), in_dollars(jump.open()), change])
  }

  rows
}

// A row of headings, and then a row for each range.
pub fn change_table(ranges: [Change]) -> List<List<Text>> {
  var rows: List<List<Text>> = [
    ["Family pays", "From", "Through", "Largest at", "Old payment", "New payment", "Change"],
  ]
  for range in ranges {
    rows.push([
      range.pays.name,
      in_dollars(range.first),
      if range.last == max_cents { "no end" } else { in_dollars(range.last) },
      in_dollars(range.largest_at),
      in_dollars(range.old_payment),
      in_dollars(range.new_payment),
      signed(range.new_payment - range.old_payment),
    ])
  }

  rows
}

pub fn signed(change: Int) -> Text {
  if change > 0 { "+{in_dollars(change)}" } else { in_dollars(change) }
}

// The rule that makes a jump, as in "Cutoff over $3,000.00".
pub fn rule(jump: Jump) -> Text {
  kind = match jump.tier.kind {
    :copay(_) => "Bracket"
    :cutoff => "Cutoff"
  }

  "{kind} {jump.tier.start.side.name} {in_dollars(jump.tier.start.amount)}"
}
