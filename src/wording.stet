// The sentences and tables that the report and the chart share.
import ./fees { Household }
import ./line { Jump, Raise, Span }
import ./losses { Loss }
import ./money { exact }
import ./plan { Plan }
import ./statement { Period }

pub const no_losses = "No raise on this chart loses money."

pub fn warning(drop: Raise) -> Text {
  "Past this chart, a raise from {exact(drop.from)} to {exact(drop.to)} loses money."
}

pub fn old_label(shown: Plan) -> Text { "Old: {shown.old_name}" }

pub fn new_label(shown: Plan) -> Text { "New: {shown.new_name}" }

pub fn scope(span: Span, period: Period) -> Text {
  "Earnings from {exact(span.first)} to {exact(span.last)} a {period.name}"
}

pub fn facts(household: Household, period: Period) -> Text {
  people = household.people.with_noun("person", "people")
  children = household.children.with_noun("child", "children")
  "{people}, with {children} in care at a full price of {exact(household.price)} a {period.name}"
}

pub fn describe(loss: Loss) -> Text {
  end = match loss.regained_at() {
    some(at) => "until {exact(at)}"
    none => "to the end of the chart, and maybe more beyond it"
  }

  "Up to {exact(loss.best - loss.lowest)} worse off, from {exact(loss.first)} {end}"
}

// A row of headings, and then a row for each range.
pub fn loss_table(ranges: [Loss]) -> List<List<Text>> {
  var rows: List<List<Text>> = [
    ["Loss range", "Starts at", "Regained at", "Earlier best", "Worst loss", "Worst at"],
  ]
  for index, loss in ranges {
    regained = if loss.regained_at() is some(at) { exact(at) } else { "off the chart" }

    // The search stops at the chart's end, and a range that runs off may get worse after that.
    worst = exact(loss.best - loss.lowest)
    rows.push([
      "{index + 1}",
      exact(loss.first),
      regained,
      exact(loss.best),
      if loss.runs_off { "at least {worst}" } else { worst },
      exact(loss.lowest_at),
    ])
  }

  rows
}

// A row of headings, and then a row for each jump.
pub fn jump_table(jumps: [Jump]) -> List<List<Text>> {
  var rows: List<List<Text>> = [["Jump", "Closed dot", "Open dot", "Change"]]
  for jump in jumps {
    change = jump.after - jump.before
    sign = if change > 0 { "+" } else { "" }
    rows.push([rule(jump), exact(jump.closed()), exact(jump.open()), "{sign}{exact(change)}"])
  }

  rows
}

// The rule that makes a jump, as in "Cutoff over $3,000.00".
pub fn rule(jump: Jump) -> Text {
  kind = match jump.tier.charge {
    :copay(_) => "Bracket"
    :cutoff => "Cutoff"
  }

  "{kind} {jump.tier.start.side.name} {exact(jump.tier.start.amount)}"
}
