// The example that README.md begins with has to run as it's shown there.
import ./plan
import ./report

const readme: Str = embed "../README.md"
const rules: Str = embed "../examples/simple.txt"

// Whether README.md has just these lines as a block, indented by this much more.
fn is_shown(text: Str, indent: Str = "    ") -> Bool {
  block = text.lines().map(words => if words.is_empty() { "\n" } else { "{indent}{words}\n" })
  readme.contains("\n\n{block.join("")}\n")
}

test "README.md shows the example's rules, its report and its changes" {
  plain = report.write(plan.read(rules))
  expect is_shown(rules) and is_shown(plain)

  whole = report.write(plan.read(rules), with_changes: true)
  expect is_shown(whole.trim_prefix("{plain}\n"), indent: "  ")
}
