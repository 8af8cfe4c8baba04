// The chart's exact amounts, as plain text.
import unicode { Align }
import ./changes { Change }
import ./line { Line }
import ./plan { Plan }
import ./wording

pub fn write(shown: Plan, with_changes: Bool = false) -> Text {
  var report = "{shown.title}\n{wording.scope(shown.span, shown.period)}\n"
  for sample in shown.samples {
    household = sample.under_old.household
    report.add("\n{household.name}\n{wording.facts(household, shown.period)}\n")
    report.add(findings(wording.old_label(shown), Line(sample.under_old, shown.span)))
    report.add(findings(wording.new_label(shown), Line(sample.under_new, shown.span)))
    if with_changes { report.add(comparison(changes.find(sample))) }
  }

  report
}

fn findings(label: Str, traced: Line) -> Text {
  var text = "\n  {label}\n"
  if traced.losses.is_empty() {
    text.add("    {wording.no_losses}\n")
  } else {
    text.add(indented(wording.loss_table(traced.losses)))
  }

  for warning in wording.warnings(traced) { text.add("    {warning}\n") }
  if not traced.jumps.is_empty() { text.add("\n{indented(wording.jump_table(traced.jumps))}") }
  text
}

fn comparison(ranges: [Change]) -> Text {
  heading = "\n  {wording.changes_label}\n"
  if ranges.is_empty() { return "{heading}    {wording.no_changes}\n" }
  heading + indented(wording.change_table(ranges))
}

fn indented(rows: [List<Text>]) -> Text {
  alignments =
    List.filled_by(rows[0].size, column => if column == 0 { Align.left } else { Align.right })
  unicode.format_table(rows, alignments).lines().map(row => "    {row}\n").join("")
}
