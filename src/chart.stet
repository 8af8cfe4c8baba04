// Lays out the SVG: a row for each household, with the old schedule beside the new one.
import markup
import ./line { Line, Run }
import ./plan { Plan, Sample }
import ./plot { Heights, Plot }
import ./svg { Frame, Spot }
import ./wording

const style: Html = embed "style.svg"

const margin = 48.0
const gutter = 48.0
const column_width = 568.0
const full_width = 2.0 * column_width + gutter
const plot_height = 400.0

// A column that's filled from the top down. `y` is how far it has got.
type Column { left: F64, width: F64, y: F64, parts: List<Html> = [] }

// Adds a line of text, in smaller letters if it wouldn't fit.
fn Column.write(edit self, class: Str, size: F64, words: Str) {
  @y += size * 1.5
  fitted = min(size, @width / svg.text_width(words, 1.0))
  @parts.push(svg.text(class, @left, @y, words, fitted))
}

pub fn draw(shown: Plan) -> Text {
  var page = Column { left: margin, width: full_width, y: 20.0 }
  page.write("bold", 26.0, shown.title)
  page.write("quiet", 15.0, wording.scope(shown.span, shown.period))
  page.add_legend()
  for sample in shown.samples { page.add_sample(shown, sample) }

  paper = Frame {
    left: 0.0,
    top: 0.0,
    width: full_width + 2.0 * margin,
    height: (page.y + 36.0).ceil(),
  }

  width = svg.number(paper.width)
  height = svg.number(paper.height)
  picture: Html = """
    <svg xmlns='http://www.w3.org/2000/svg' width='{width}' height='{height}' viewBox='0 0 {width} {height}'>
    <title>{shown.title}</title>
    {style}{svg.rectangle("paper", paper)}{page.parts}</svg>

    """
  picture.xml()
}

// The legend's symbols are drawn around the origin.
fn legend() -> List<(Html, Str)> {
  origin = Spot { x: 0.0, y: 0.0 }
  swatch = Frame { left: -10.0, top: -7.0, width: 20.0, height: 14.0 }
  dash = [Spot { x: -10.0, y: 0.0 }, Spot { x: 10.0, y: 0.0 }]
  [
    (svg.polyline("run", dash), "Money left after childcare"),
    (svg.circle("closed", origin, 3.25), "Kept at exactly this amount"),
    (svg.circle("open", origin, 4.25), "The other side of the jump"),
    (svg.polyline("former", dash), "The old line, behind the new"),
    (svg.rectangle("band", swatch), "Earning less would leave more"),
    (svg.polyline("best", dash), "The family's earlier best"),
    (svg.rectangle("shortfall", swatch), "How far short of that it falls"),
    (svg.arrowhead("warning", Spot { x: -4.0, y: 0.0 }, 9.0), "The range runs off the chart"),
  ]
}

fn Column.add_legend(edit self) {
  @y += 8.0
  for index, (symbol, meaning) in legend() {
    if index % 4 == 0 { @y += 22.0 }
    x = @left + 10.0 + F64(index % 4) * (@width + gutter) / 4.0
    @parts.push("<g transform='translate({svg.number(x)} {svg.number(@y - 4.5)})'>{symbol}</g>\n")
    @parts.push(svg.text("quiet", x + 18.0, @y, meaning, 13.0))
  }
}

fn Column.add_divider(edit self) {
  @parts.push(svg.segment("rule", Spot { x: @left, y: @y }, Spot { x: @left + @width, y: @y }))
}

fn Column.add_sample(edit self, shown: Plan, sample: Sample) {
  household = sample.under_old.household
  @y += 28.0
  @add_divider()
  @y += 4.0
  @write("bold", 20.0, household.name)
  @write("quiet", 14.0, wording.facts(household, shown.period))

  old_line = Line(sample.under_old, shown.span)
  new_line = Line(sample.under_new, shown.span)
  heights = Heights.covering(old_line, new_line)

  var left = Column { left: @left, width: column_width, y: @y + 12.0 }
  left.write("bold", 16.0, wording.old_label(shown))
  left.add_plot(shown, heights, old_line, [])
  left.add_findings(old_line)

  var right = Column { left: @left + column_width + gutter, width: column_width, y: @y + 12.0 }
  right.write("bold", 16.0, wording.new_label(shown))
  right.add_plot(shown, heights, new_line, old_line.runs)
  right.add_findings(new_line)

  @y = max(left.y, right.y)
  @parts.append(left.parts + right.parts)
}

fn Column.add_plot(edit self, shown: Plan, heights: Heights, traced: Line, former: [Run]) {
  period = shown.period.name
  @write("quiet", 12.0, "Money left after childcare, per {period}")
  room = Frame { left: @left, top: @y + 24.0, width: @width, height: plot_height }
  @parts.push(Plot(room, shown.span, heights).draw(traced, former))
  @y = room.bottom() + 38.0
  @parts.push(svg.text("quiet end", room.right(), @y, "Earnings per {period}"))
}

// No picture is fine enough to show a cent, so the exact amounts go under each plot.
fn Column.add_findings(edit self, traced: Line) {
  if traced.losses.is_empty() {
    @write("bold", 13.0, wording.no_losses)
  } else {
    @add_table("warning bold", wording.loss_table(traced.losses))
  }

  // Unlike a name, this never shrinks. Its longest form fits, though `text_width` guesses not.
  if traced.drop_past_end is some(drop) {
    @y += 19.5
    @parts.push(svg.text("warning bold", @left, @y, wording.warning(drop), 13.0))
  }

  if not traced.jumps.is_empty() { @add_table("plain", wording.jump_table(traced.jumps)) }
}

// The first row has the headings. The first column has class `key_class`, and the rest are amounts.
fn Column.add_table(edit self, key_class: Str, rows: [List<Text>]) {
  widths = List.filled_by(rows[0].size, column => {
    rows.map(row => svg.text_width(row[column], 1.0)).max() else panic("a table has headings")
  })

  total = widths.sum()
  size = min(13.0, @width / total)

  @y += 10.0
  for index, row in rows {
    @y += 19.0
    @parts.push(svg.text(if index == 0 { "quiet" } else { key_class }, @left, @y, row[0], size))
    for column in 1..row.size {
      right = @left + @width * widths[..column + 1].sum() / total
      @parts.push(
        svg.text(if index == 0 { "quiet end" } else { "end" }, right, @y, row[column], size)
      )
    }

    if index == 0 {
      @y += 6.0
      @add_divider()
    }
  }
}
