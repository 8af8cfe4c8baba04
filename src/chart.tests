const rules = """
  chart $0 to $1,000
  old schedule Current
    bracket from $0 copay $20
    cutoff over $400
  new schedule Proposed
    bracket from $0 copay 5% of income
  household Ann
    people 2
    children 1
    price $250
  """

// The picture's words, in order, with a bar between the pieces.
fn words_of(picture: Str) -> Text {
  picture.split_text("</text>")
    .filter_map(piece => piece.cut_last('>').1.map(words => Text(words)))
    .join("|")
}

test "each schedule's exact amounts are under its own plot" {
  (old_side, some(new_side)) = words_of(draw(plan.read(rules))).cut_text("New: Proposed") else {
    panic("the new schedule is named")
  }

  expect old_side.contains("|1|$400.01|$630.00|$380.00|$229.99|$400.01|")
  expect old_side.contains("|Cutoff over $400.00|$380.00|$150.00|-$230.00|")
  expect new_side.contains(wording.no_losses) and not new_side.contains("Cutoff")
}

test "a name can't add markup" {
  picture = draw(plan.read("title </title><script>\n" + rules.replace("Ann", "A & B <b>")))
  expect picture.contains("A &amp; B &lt;b&gt;")
  expect not picture.contains("<script>")
}

const example: Str = embed "../examples/proposal.txt"

test "the example has a cliff that runs off the chart, and a loss with no jump" {
  words = words_of(draw(plan.read(example)))
  expect words.contains("|3|$5,200.00|off the chart|$4,699.99|$1,799.99|$5,200.00|")
  expect words.contains("|2|$4,600.02|$5,618.86|$4,038.00|$222.00|$5,200.00|")
}
