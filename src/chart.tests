import ./models/comparisons { change_rows }
import ./models/findings { Row, expected_rows, with_ties_settled }
import ./offices { Scale, dollars, office, short_office }
import ./pictures { example, picture_of }
import ./report
import ./samples { Few }
import ./viewer { Half, Panel, Place, is_near }

const rules = """
  chart $0 to $1,000
  old schedule Current
    bracket from $0 copay $20
    cutoff over $400
  new schedule Proposed
    bracket from $0 copay 5% of income
  household Ann
    people 2
    children 1
    price $250
  """

test "each schedule's exact amounts are under its own plot" {
  (old_side, some(new_side)) = picture_of(rules).words().cut_text("New: Proposed") else {
    panic("the new schedule is named")
  }

  expect old_side.contains("|1|$400.01|$630.00|$380.00|$229.99|$400.01|")
  expect old_side.contains("|Cutoff over $400.00|$380.00|$150.00|-$230.00|")
  expect new_side.contains(wording.no_losses) and not new_side.contains("Cutoff")
}

test "a name can't add markup" {
  picture = draw(plan.read("title </title><script>\n" + rules.replace("Ann", "A & B <b>")))
  expect picture.contains("A &amp; B &lt;b&gt;")
  expect not picture.contains("<script>")
}

test "the example has a cliff that runs off the chart, and a loss with no jump" {
  words = picture_of(example).words()
  expect words.contains("|3|$5,200.00|off the chart|$4,699.99|at least $1,799.99|$5,200.00|")
  expect words.contains("|2|$4,600.02|$5,618.86|$4,038.00|$222.00|$5,200.00|")
}

const thin_last_range = """
  chart $0 to $4,000
  old schedule Current
    bracket from $0 copay $0
  new schedule Proposed
    bracket from $0 copay $0
    bracket over $2,950 copay $1,000
    cutoff from $4,000
  household Ann
    people 2
    children 1
    price $2,000
  """

test "a mark names its own range, even where it lies in another's band" {
  expect picture_of(thin_last_range).words().contains("|range 2 runs off the chart|")

  thin_first_range = thin_last_range.replace("$0 to $4,000", "$3,949 to $7,000")
  expect picture_of(thin_first_range).words().contains("|range 1 starts off the chart|")
}

// Whether the plot has just these shapes of this class, each with just these corners.
fn Panel.has(self, class: Str, expected: [List<Place>]) -> Bool {
  drawn = @all(class).map(shape => shape.places())
  drawn.map(corners => corners.size) == expected.map(corners => corners.size)
    and every i in 0..drawn.size {
      every j in 0..drawn[i].size {
        is_near(drawn[i][j].x, expected[i][j].x) and is_near(drawn[i][j].y, expected[i][j].y)
      }
    }
}

fn Panel.along(self, runs: [Run]) -> List<List<Place>> {
  runs.map(run => run.points.map(point => @at(point.earnings, point.kept)))
}

// Earnings rise to the right, over just the chart's span, and more money left is higher up.
fn Panel.check_axes(self, span: line.Span) {
  expect is_near(@across.place(span.first), @top_left.x)
  expect is_near(@across.place(span.last), @bottom_right.x)
  expect @up.place(100_00) < @up.place(0)
}

fn Panel.check_line(self, traced: Line, former: [Run]) {
  expect @has("run", @along(traced.runs))
  expect @has("former", @along(former))
  expect @along(traced.runs + former).all(corners => corners.all(at => @holds(at)))

  jumps = traced.jumps
  expect @has("closed", jumps.map(jump => [@at(jump.tier.start.amount, jump.closed())]))
  expect @has("open", jumps.map(jump => [@at(jump.tier.start.amount, jump.open())]))
  for index, jump in jumps {
    start = jump.tier.start
    rule = "{start.side.name} {dollars(start.amount)}"
    expect @all("closed")[index].hint
      .ends_with("{rule}: earning exactly that leaves {dollars(jump.closed())}")
    expect @all("open")[index].hint
      .ends_with("{rule}: the line stops short of {dollars(jump.open())}")
  }
}

fn Panel.check_ranges(self, traced: Line, span: line.Span) {
  var bands = List<List<Place>>(), bests = List<List<Place>>(), hints = List<Text>()
  for loss in traced.losses {
    left = @at(max(loss.first, span.first), loss.best)
    right = @at(if loss.runs_off { span.last } else { loss.last + 1 }, loss.best)
    expect @holds(left) and @holds(right)
    top = Place { ..left, y: @top_left.y }
    bands.push([top, Place { ..right, y: @bottom_right.y }])
    bests.push([left, right])
    end = if loss.runs_off {
      "to the end of the chart, and maybe more beyond it"
    } else {
      "until {dollars(loss.last + 1)}"
    }

    hints.push(
      "Up to {dollars(loss.best - loss.lowest)} worse off, from {dollars(loss.first)} {end}"
    )
  }

  expect @has("band", bands)
  expect @has("best", bests)
  expect @all("band").map(band => band.hint) == hints

  // A band's number is its row in the table. The first always has room.
  numbers = @all("warning").filter(shape => shape.place().y < @top_left.y)
  expect numbers.is_empty() == bands.is_empty()
  for label in numbers {
    band = bands[(label.words.to_int() else panic("it's a number")) - 1]
    expect is_near(label.place().x, (band[0].x + band[1].x) / 2.0)
  }

  @check_edges(traced, span)
  @check_marks(traced, span)
}

// Where each shape of this class starts, in whole hundredths of a pixel.
fn Panel.lefts(self, class: Str) -> List<F64> {
  @all(class).map(shape => (shape.place().x * 100.0).round())
}

// The dark edges are where ranges start, and at least 4 pixels apart. A range that starts on the
// chart has one there, or less than 4 pixels before.
fn Panel.check_edges(self, traced: Line, span: line.Span) {
  edges = @lefts("brink")
  bands = @lefts("band")
  starts = bands.last_items(traced.losses.count(loss => loss.first >= span.first))
  expect edges.all(edge => starts.has(edge))
  expect every i in 1..edges.size { edges[i] - edges[i - 1] >= 400.0 }
  expect starts.all(start => edges.any(edge => edge <= start < edge + 400.0))

  // An edge is as tall as the plot, but for a corner that has a mark.
  for edge in @all("brink") {
    [top, foot] = edge.places() else panic("an edge has two ends")
    expect top.x == foot.x
    expect is_near(top.y, @top_left.y) or @is_by_mark("runs-on", top)
    expect is_near(foot.y, @bottom_right.y) or @is_by_mark("runs-off", foot)
  }
}

fn Panel.is_by_mark(self, class: Str, at: Place) -> Bool {
  tips = @all(class).map(arrow => arrow.places()[1])
  tips.any(tip => (tip.x - at.x).abs() < 260.0 and (tip.y - at.y).abs() < 12.0)
}

// Each end of a range that's off the chart has a mark, with the number of that range's row in the
// table. There are no other marks.
fn Panel.check_marks(self, traced: Line, span: line.Span) {
  rows = @rows()
  var marks = 0
  for loss in traced.losses {
    row = rows.first_where(cells => cells.get(1) == dollars(loss.first))
      else panic("a range has a row")
    if loss.first < span.first {
      expect @marker("runs-on", "range {row[0]} starts off the chart") == Half.left
      marks += 1
    }

    if loss.runs_off {
      expect @marker("runs-off", "range {row[0]} runs off the chart") == Half.right
      marks += 1
    }
  }

  expect @all("runs-on").size + @all("runs-off").size == marks
  expect @shapes.count(shape => shape.is_plotted and shape.words.contains("off the chart")) == marks
}

// The edge that has this arrow, pointing out of the plot, with these words beside it.
fn Panel.marker(self, class: Str, words: Str) -> Half? {
  arrows = @all(class)
  labels = @all("warning").filter(shape => shape.words == words)
  expect arrows.size == labels.size and arrows.size <= 1
  [base, tip, _] = (try arrows.first()).places() else panic("an arrowhead has three corners")
  expect @holds(labels[0].place()) and (labels[0].place().x - base.x).abs() < 10.0
  if tip.x < base.x and is_near(tip.x, @top_left.x) { return :left }
  expect tip.x > base.x and is_near(base.x, @bottom_right.x)
  :right
}

// A Line's amounts are proved, so what's left to check is where they're drawn.
fn check_picture(text: Str, meant: Plan) {
  picture = picture_of(text)
  expect picture.dividers().size == meant.samples.size
  for row, sample in meant.samples {
    (left, right) = (picture.panel(row, :left), picture.panel(row, :right))
    old_line = Line(sample.under_old, meant.span)
    new_line = Line(sample.under_new, meant.span)
    expect left.up == right.up

    left.check_axes(meant.span)
    left.check_line(old_line, [])
    left.check_ranges(old_line, meant.span)

    right.check_axes(meant.span)
    right.check_line(new_line, old_line.runs)
    right.check_ranges(new_line, meant.span)
  }
}

test "the example's lines, dots and bands are where its labels say" {
  check_picture(example, plan.read(example))
}

test "any chart's lines, dots and bands are where its labels say" (seed: Int, scale: Scale) {
  written = office(seed, scale)
  check_picture(written.text(), written.plan)
}

// Generated files have too few brackets to crowd a plot. Here a pixel is about six cents.
test "ranges are drawn where the labels say, however close they are" (gaps: List<Few>, first: Few) {
  var steps = "", at = 0
  for index, gap in gaps {
    at += gap + 2
    steps.add("bracket from {dollars(at)} copay {dollars(20_03 + 3 * index)}\n")
  }

  text = rules
    .replace("$0 to $1,000", "{dollars(first)} to $30")
    .replace("cutoff over $400", steps)
    .replace("5% of income", "$20\n{steps}")
  check_picture(text, plan.read(text))
}

test "the words around each plot match a walk over every cent" (seed: Int) {
  written = short_office(seed)
  picture = picture_of(written.text())
  period = written.plan.period.name
  captions: List<Row> = [["Money left after childcare, per {period}"], ["Earnings per {period}"]]
  for row, sample in written.plan.samples {
    family = sample.under_old.household
    above: List<Row> = [
      [family.name],
      [wording.facts(family, written.plan.period)],
      ["Old: Current"],
    ]
    left = picture.panel(row, :left).rows()
    expect left == with_ties_settled(
      above + captions + expected_rows(sample.under_old, written.plan.span),
      left,
    )

    heading: List<Row> = [["New: Plan B"]]
    right = picture.panel(row, :right).rows()
    expect right == with_ties_settled(
      heading + captions + expected_rows(sample.under_new, written.plan.span),
      right,
    )
  }
}

// A walk over every cent is too slow for the larger scales, but the two can still be compared.
test "the picture and the report give each plot the same warnings" (seed: Int, scale: Scale) {
  shown = plan.read(office(seed, scale).text())
  picture = viewer.read(draw(shown))
  var drawn = List<Text>()
  for row in 0..shown.samples.size {
    for half in Half.all {
      drawn.extend(picture.panel(row, half).rows().map(cells => cells[0]))
    }
  }

  expect labels_and_warnings(drawn)
    == labels_and_warnings(report.write(shown).lines().map(words => Text(words.trim())))
}

fn labels_and_warnings(lines: [Text]) -> List<Text> {
  starts = ["Family", "Old:", "New:", "Before", "Past"]
  lines.filter(words => starts.any(start => words.starts_with(start)))
}

fn Panel.check_change_line(self, traced: ChangeLine) {
  runs = traced.runs.map(run => run.map(corner => @at(corner.earnings, corner.change)))
  expect @has("change", runs) and runs.all(corners => corners.all(at => @holds(at)))

  zero = Place { ..@top_left, y: @up.place(0) }
  expect @up.marks.any(((cents, _)) => cents == 0)
  expect @holds(zero) and @has("zero", [[zero, Place { ..zero, x: @bottom_right.x }]])

  jumps = traced.jumps
  expect @has("change-closed", jumps.map(dots => [@at(dots.amount, dots.closed)]))
  expect @has("change-open", jumps.flat_map(dots => dots.open.map(change => [
    @at(dots.amount, change),
  ])))
  expect @all("change-closed").map(dot => dot.hint) == jumps.map(dots => {
    sign = if dots.closed > 0 { "+" } else { "" }
    "At exactly {dollars(dots.amount)}, the change is {sign}{dollars(dots.closed)}"
  })
}

// Each range that's on the chart has one band. It goes from the first cent to the last, or else
// it's three pixels wide and covers them.
fn Panel.check_change_bands(self, ranges: [changes.Change], span: line.Span) {
  shown = ranges.filter(range => max(range.first, span.first) <= min(range.last, span.last))
  expect @all("more-band").size + @all("less-band").size == shown.size
  for range in shown {
    word = if range.pays == :more { "more" } else { "less" }
    end = if range.last == 999_999_999_99 { "on" } else { "through {dollars(range.last)}" }
    hint = "The family pays {word} from {dollars(range.first)} {end}"
    [band] = @all("{word}-band").filter(shape => shape.hint == hint) else panic("it has one band")
    [from, to] = band.places() else panic("a band is a rectangle")
    expect is_near(from.y, @top_left.y) and is_near(to.y, @bottom_right.y)
    expect @top_left.x - 0.05 < from.x and to.x < @bottom_right.x + 0.05

    left = @across.place(max(range.first, span.first))
    right = @across.place(min(range.last, span.last))
    expect from.x < left + 0.05 and right - 0.05 < to.x
    expect is_near(to.x - from.x, max(right - left, 3.0))
  }
}

// The amounts are checked where they're worked out, so this checks where they're drawn.
fn check_changes(text: Str, meant: Plan) {
  picture = picture_of(text, with_changes: true)
  period = meant.period.name
  captions: List<Row> = [
    [
      "The change in payment",
      "At exactly this amount",
      "Just to one side of it",
      "The family pays more",
      "The family pays less",
    ],
    ["New payment less old, per {period}"],
    ["Earnings per {period}"],
  ]

  expect picture.dividers().size == meant.samples.size
  for row, sample in meant.samples {
    panel = picture.change_panel(row)
    ranges = changes.find(sample)
    panel.check_axes(meant.span)
    panel.check_change_line(ChangeLine(sample, meant.span))
    panel.check_change_bands(ranges, meant.span)

    // The report is compared with these same rows. Nothing of the two columns is among them.
    listed = change_rows(ranges)
    expect panel.rows() == listed[..1] + captions + listed[1..]
  }
}

test "the example's changes are listed, and drawn where their labels say" {
  check_changes(example, plan.read(example))
}

test "any chart's changes are listed, and drawn where their labels say" (seed: Int, scale: Scale) {
  written = office(seed, scale)
  check_changes(written.text(), written.plan)
}

test "the change is drawn even if there's none, or it's far from $0, or it's off the chart" {
  copay = each("$20\ncutoff over $400", "$250\nbracket over $400 copay $0", "$20\ncutoff over $900")
  text = rules.replace("5% of income", copay).replace("$1,000", each("$300", "$400", "$400.01"))
  check_changes(text, plan.read(text))
}

test "without the option, nothing of the changes is in the picture, not even a style" {
  plain = draw(plan.read(example))
  expect not ["change", "Change from", "pays", "zero"].any(word => plain.contains(word))
}
