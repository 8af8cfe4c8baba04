// Lays out the SVG: a row for each household, with the old schedule beside the new one, and
// the change between them underneath if it's asked for.
import markup
import ./change_line { ChangeLine }
import ./changes { Change, Pays }
import ./line { Line, Run }
import ./money { in_dollars }
import ./plan { Plan, Sample }
import ./plot { Heights, Plot }
import ./statement { Period }
import ./svg { Frame, Spot }
import ./wording

const style: Html = embed "style.svg"
const change_style: Html = embed "change_style.svg"

const margin = 48.0
const gutter = 48.0
const column_width = 568.0
const full_width = 2.0 * column_width + gutter
const finding_size = 13.0  // of the letters under a plot

// A column that's filled from the top down. `y` is how far it has got.
type Column { left: F64, width: F64, y: F64, parts: List<Html> = [] }

// Adds a line of text. If it may shrink, it gets smaller letters where it wouldn't fit.
fn Column.write(edit self, class: Str, size: F64, words: Str, may_shrink: Bool = true) {
  @y += size * 1.5
  fitted = if may_shrink { min(size, @width / svg.text_width(words, 1.0)) } else { size }
  @parts.push(svg.text(class, @left, @y, words, fitted))
}

pub fn draw(shown: Plan, with_changes: Bool = false) -> Text {
  var page = Column { left: margin, width: full_width, y: 20.0 }
  page.write("bold", 26.0, shown.title)
  page.write("quiet", 15.0, wording.scope(shown.span, shown.period))
  page.add_legend(legend(), per_row: 4)
  for sample in shown.samples {
    page.add_sample(shown, sample)
    if with_changes { page.add_changes(shown, sample) }
  }

  paper = Frame {
    left: 0.0,
    top: 0.0,
    width: full_width + 2.0 * margin,
    height: (page.y + 36.0).ceil(),
  }

  width = svg.number(paper.width)
  height = svg.number(paper.height)
  styles: List<Html> = if with_changes { [style, change_style] } else { [style] }
  picture: Html = """
    <svg xmlns='http://www.w3.org/2000/svg' width='{width}' height='{height}' viewBox='0 0 {width} {height}'>
    <title>{shown.title}</title>
    {styles}{svg.rectangle("paper", paper)}{page.parts}</svg>

    """
  picture.xml()
}

// A legend's symbols are drawn around the origin.
const origin = Spot { x: 0.0, y: 0.0 }
const swatch = Frame { left: -10.0, top: -7.0, width: 20.0, height: 14.0 }
const dash = [Spot { x: -10.0, y: 0.0 }, Spot { x: 10.0, y: 0.0 }]

fn legend() -> List<(Html, Str)> {
  [
    (svg.polyline("run", dash), "Money left after childcare"),
    (plot.closed_circle("closed", origin), "Kept at exactly this amount"),
    (plot.open_circle("open", origin), "The other side of the jump"),
    (svg.polyline("former", dash), "The old line, behind the new"),
    (svg.rectangle("band", swatch), "Earning less would leave more"),
    (svg.polyline("best", dash), "The family's earlier best"),
    (svg.rectangle("shortfall", swatch), "How far short of that it falls"),
    (svg.arrowhead("warning", Spot { x: -4.0, y: 0.0 }, 9.0), "The range runs off the chart"),
  ]
}

fn change_legend() -> List<(Html, Str)> {
  [
    (svg.polyline("change", dash), "The change in payment"),
    (plot.closed_circle("change-closed", origin), "At exactly this amount"),
    (plot.open_circle("change-open", origin), "Just to one side of it"),
    (band_symbol(:more), "The family pays more"),
    (band_symbol(:less), "The family pays less"),
  ]
}

fn band_symbol(pays: Pays) -> Html {
  tall = Frame { ..swatch, top: -9.0, height: 18.0 }
  "{plot.change_band(pays, tall)}{plot.change_tab(pays, tall)}"
}

fn Column.add_legend(edit self, entries: [(Html, Str)], per_row: Int) {
  @y += 8.0
  for index, (symbol, meaning) in entries {
    if index % per_row == 0 { @y += 22.0 }
    x = @left + 10.0 + F64(index % per_row) * (@width + gutter) / F64(per_row)
    @parts.push("<g transform='translate({svg.number(x)} {svg.number(@y - 4.5)})'>{symbol}</g>\n")
    @parts.push(svg.text("quiet", x + 18.0, @y, meaning, 13.0))
  }
}

fn Column.add_divider(edit self) {
  @parts.push(svg.segment("rule", Spot { x: @left, y: @y }, Spot { x: @left + @width, y: @y }))
}

fn Column.add_sample(edit self, shown: Plan, sample: Sample) {
  household = sample.under_old.household
  @y += 28.0
  @add_divider()
  @y += 4.0
  @write("bold", 20.0, household.name)
  @write("quiet", 14.0, wording.facts(household, shown.period))

  old_line = Line(sample.under_old, shown.span)
  new_line = Line(sample.under_new, shown.span)
  heights = Heights.covering(old_line, new_line)

  var left = Column { left: @left, width: column_width, y: @y + 12.0 }
  left.write("bold", 16.0, wording.old_label(shown))
  left.add_line_plot(shown, heights, old_line, [])
  left.add_findings(old_line)

  var right = Column { left: @left + column_width + gutter, width: column_width, y: @y + 12.0 }
  right.write("bold", 16.0, wording.new_label(shown))
  right.add_line_plot(shown, heights, new_line, old_line.runs)
  right.add_findings(new_line)

  @y = max(left.y, right.y)
  @parts.append(left.parts + right.parts)
}

fn Column.add_changes(edit self, shown: Plan, sample: Sample) {
  @y += 20.0
  @write("bold", 16.0, wording.changes_label)
  @add_legend(change_legend(), per_row: 5)
  @y += 8.0

  ranges = changes.find(sample)
  @add_change_plot(shown, ChangeLine(sample, shown.span), ranges)
  @add_change_findings(ranges)
}

// A plot's height, and the space that's left clear above it and to its right.
data PlotSize { height: F64, above: F64, right: F64 = 0.0 }

// Adds a plot with a caption for each axis. `draw_in` draws it in the room between them.
fn Column.add_plot(
  edit self,
  caption: Str,
  period: Period,
  size: PlotSize,
  draw_in: fn(Frame) -> Html,
) {
  @write("quiet", 12.0, "{caption}, per {period.name}")
  room = Frame {
    left: @left,
    top: @y + size.above,
    width: @width - size.right,
    height: size.height,
  }

  @parts.push(draw_in(room))
  @y = room.bottom() + 38.0
  @parts.push(svg.text("quiet end", room.right(), @y, "Earnings per {period.name}"))
}

fn Column.add_line_plot(edit self, shown: Plan, heights: Heights, traced: Line, former: [Run]) {
  size = PlotSize { height: 400.0, above: 24.0 }
  @add_plot("Money left after childcare", shown.period, size, room => {
    Plot(room, shown.span, heights).draw(traced, former)
  })
}

fn Column.add_change_plot(edit self, shown: Plan, traced: ChangeLine, ranges: [Change]) {
  // The last label may be centered on the plot's right edge, and be too long for the page's margin.
  overhang = max(svg.text_width(in_dollars(shown.span.last), 12.0) / 2.0 - margin, 0.0)
  size = PlotSize { height: 300.0, above: 14.0, right: overhang }
  @add_plot("New payment less old", shown.period, size, room => {
    Plot(room, shown.span, Heights.covering_change(traced)).draw_change(traced, ranges)
  })
}

// No picture is fine enough to show a cent, so the exact amounts go under each plot.
fn Column.add_findings(edit self, traced: Line) {
  if traced.losses.is_empty() {
    @write("bold", finding_size, wording.no_losses)
  } else {
    @add_table("warning bold", wording.loss_table(traced.losses))
  }

  // Unlike a name, a warning never shrinks. Its longest form fits, though `text_width` guesses not.
  for warning in wording.warnings(traced) {
    @write("warning bold", finding_size, warning, may_shrink: false)
  }

  if not traced.jumps.is_empty() { @add_table("plain", wording.jump_table(traced.jumps)) }
}

fn Column.add_change_findings(edit self, ranges: [Change]) {
  if ranges.is_empty() {
    @write("bold", finding_size, wording.no_changes)
  } else {
    @add_table("bold", wording.change_table(ranges))
  }
}

// The first row has the headings. The first column has class `key_class`, and the rest are amounts.
fn Column.add_table(edit self, key_class: Str, rows: [List<Text>]) {
  widths = List.filled_by(rows[0].size, column => {
    rows.map(row => svg.text_width(row[column], 1.0)).max() else panic("a table has headings")
  })

  total = widths.sum()
  size = min(finding_size, @width / total)

  @y += 10.0
  for index, row in rows {
    @y += 19.0
    @parts.push(svg.text(if index == 0 { "quiet" } else { key_class }, @left, @y, row[0], size))
    for column in 1..row.size {
      right = @left + @width * widths[..column + 1].sum() / total
      @parts.push(
        svg.text(if index == 0 { "quiet end" } else { "end" }, right, @y, row[column], size)
      )
    }

    if index == 0 {
      @y += 6.0
      @add_divider()
    }
  }
}
