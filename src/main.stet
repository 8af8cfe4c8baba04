// The command line: reads a rules file, and prints or saves what's made from it.
import cli
import io
import system
import ./chart
import ./plan
import ./report

// Shows where a raise would leave a family worse off, under old and new childcare fees.
data Options {
  rules: cli.File,  // the schedules and the sample households
  out: cli.File?,   // save to this file instead of printing
  report: Bool,     // list the exact amounts as text, in place of the SVG
  changes: Bool,    // also show where each household pays more or less than before
}

Options is cli.Cli { rules as "RULES", out as "-o --out FILE" }

type WouldOverwriteRules {}

fn run(options: Options) {
  rules = options.rules.path()
  shown = plan.read(io.read_text(rules))
  if options.out is some(out) and io.is_same_file(rules, out.path()) { fail WouldOverwriteRules {} }

  output = if options.report {
    report.write(shown, options.changes)
  } else {
    chart.draw(shown, options.changes)
  }

  io.save_or_print(options.out?.path(), add => add(output))
}

fn stop(exit_code: u8, message: Str) -> u8 {
  io.report(exit_code, "cliffs: {system.unquoted_line(message)}")
}

fn main() -> u8 {
  // A file with a mistake never gets a chart, and never replaces an earlier one.
  claim before io.save_or_print(_, _) { plan.read returned _ }
  claim before plan.read(text) { io.read_text returned text }

  // The output never replaces the rules.
  claim before io.save_or_print(out, _) {
    if out is some(path) {
      every io.read_text(rules, _) returned _ { io.is_same_file(rules, path) returned false }
    }
  }

  claim never uses files except [io.read_text, io.is_same_file, io.save_or_print]

  options = cli.read<Options>("cliffs") catch e { return cli.report(e) }
  run(options) catch e {
    return match e {
      plan.Mistake(mistake) => {
        place = if mistake.line_number is some(number) { ", line {number}" } else { "" }
        stop(1, "{options.rules.text()}{place}: {mistake.message}")
      }
      WouldOverwriteRules(_) => stop(2, "the output would overwrite the rules")
      io.Error(reason) => stop(2, "{reason}")
    }
  }

  0
}
