// These tests run the real main on a simulated machine, for its options and on generated files. A
// rules file with its whole report, or its refusal, goes under cases/ (see cases.tests).
import server/scenarios { CommandResult, read_file, run_command }
import ./changes
import ./models/comparisons { change_rows }
import ./models/findings { Row, expected_rows, with_ties_settled }
import ./offices { dollars, office, short_office, short_scales }

const rules = """
  title Fees for 2027
  period week
  chart $0 to $1,000
  old schedule Current
    bracket from $0 copay $20
    bracket over $400 copay $50
    cutoff from $900
  new schedule Proposed
    bracket from $0 copay 5% of income
  household Ann
    people 2
    children 1
    price $250
  """

const expected_report = """
  Fees for 2027
  Earnings from $0.00 to $1,000.00 a week

  Ann
  2 people, with 1 child in care at a full price of $250.00 a week

    Old: Current
      Loss range  Starts at    Regained at  Earlier best        Worst loss  Worst at
      1             $400.01        $430.00       $380.00            $29.99   $400.01
      2             $900.00  off the chart       $849.99  at least $199.99   $900.00

      Jump                  Closed dot  Open dot    Change
      Bracket over $400.00     $380.00   $350.00   -$30.00
      Cutoff from $900.00      $650.00   $850.00  -$200.00

    New: Proposed
      No raise on this chart loses money.

  """

fn with_tool(scene: fn()) {
  scenarios.run(main, autostart: false, files: [("fees", rules.bytes)], scene)
}

test "the report is printed or saved" with scenarios {
  with_tool(() => {
    expect run_command("fees --report") == CommandResult { stdout: expected_report }
    expect run_command("fees --report -o saved") == CommandResult {}
    expect read_file("saved") == expected_report
  })
}

test "--changes adds a third part to the report" with scenarios {
  part = """

      Change from old to new, at all earnings
        Family pays     From    Through  Largest at  Old payment  New payment    Change
        less           $0.00    $399.80       $0.00       $20.00        $0.00   -$20.00
        less         $400.01  $4,999.80     $900.00      $250.00       $45.00  -$205.00

    """
  with_tool(() => {
    expect run_command("fees --report --changes")
      == CommandResult { stdout: expected_report + part }
  })
}

test "the chart is printed or saved" with scenarios {
  with_tool(() => {
    printed = run_command("fees").stdout
    expect printed.starts_with("<svg ") and printed.ends_with("</svg>\n")
    expect run_command("fees -o chart.svg") == CommandResult {}
    expect read_file("chart.svg") == printed
  })
}

test "--changes adds a third part to the chart" with scenarios {
  with_tool(() => {
    expect run_command("fees --changes -o chart.svg") == CommandResult {}
    expect read_file("chart.svg") == chart.draw(plan.read(rules), with_changes: true)
    expect not run_command("fees").stdout.contains("Change from old to new")
  })
}

// The words of this refusal come from the cli library, so it isn't among the cases.
test "a bad option exits with 2, and nothing is saved" with scenarios {
  with_tool(() => {
    expect run_command("fees --png -o saved").exit_code == 2
    expect read_file("saved") is none
  })
}

// The cells of each line that isn't blank. Two spaces or more separate them.
fn rows_of(printed: Str) -> List<Row> {
  printed.lines()
    .map(words => words.split_text("  ").map(cell => Text(cell.trim())).filter(cell => cell != ""))
    .filter(row => not row.is_empty())
}

fn report_for(meant: plan.Plan, with_changes: Bool = false) -> List<Row> {
  span = meant.span
  period = meant.period.name
  var rows: List<Row> = [
    [meant.title],
    ["Earnings from {dollars(span.first)} to {dollars(span.last)} a {period}"],
  ]
  for sample in meant.samples {
    family = sample.under_old.household
    people = if family.people == 1 { "1 person" } else { "{family.people} people" }
    children = if family.children == 1 { "1 child" } else { "{family.children} children" }
    rows.push([family.name])
    rows.push([
      "{people}, with {children} in care at a full price of {dollars(family.price)} a {period}",
    ])
    rows.push(["Old: {meant.old_name}"])
    rows.extend(expected_rows(sample.under_old, span))
    rows.push(["New: {meant.new_name}"])
    rows.extend(expected_rows(sample.under_new, span))
    if with_changes { rows.extend(change_rows(changes.find(sample))) }
  }

  rows
}

test "the report on a generated file matches a walk over every cent" (seed: Int) with scenarios {
  with_tool(() => {
    for scale in short_scales {
      written = office(seed, scale)
      scenarios.write_file("office", written.text())
      outcome = run_command("office --report")
      expect (outcome.exit_code, outcome.stderr) == (0, "")
      printed = rows_of(outcome.stdout)
      expect printed == with_ties_settled(report_for(written.plan), printed)
    }
  })
}

test "with --changes, each household's ranges follow its new schedule" (seed: Int) with scenarios {
  with_tool(() => {
    written = short_office(seed)
    scenarios.write_file("office", written.text())
    printed = rows_of(run_command("office --report --changes").stdout)
    expect printed == with_ties_settled(report_for(written.plan, with_changes: true), printed)
  })
}
