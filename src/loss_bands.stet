// Shades the loss ranges behind a schedule's line.
part of plot

// Each range gets a pale band, which is darker between the line and the earlier best.
fn Plot.shading(self, traced: Line) -> Html {
  // The darker part is painted down to the axis, and then all that's under the line is covered up.
  shortfalls = traced.losses.map(loss => {
    top = @up.place(loss.best)
    svg.rectangle("shortfall", Frame { ..@band(loss), top, height: @frame.bottom() - top })
  })

  feet = [@spot(@across.high, @up.low), @spot(@across.low, @up.low)]
  cover = svg.polygon("paper", traced.runs.flat_map(run => @spots(run)) + feet)

  "{shortfalls}{cover}{@ranges(traced.losses)}"
}

// Edges that were any closer would merge into a block, and look worse than a real cliff.
const least_edge_gap = 4_00  // in hundredths of a pixel

fn Plot.ranges(self, ranges: [Loss]) -> List<Html> {
  var drawn = List<Html>(), free_from = Int.min_value()
  for index, loss in ranges {
    left = @band(loss).left
    var edge: Html? = none
    if loss.first >= @across.low and svg.hundredths(left) >= free_from {
      edge = @edge(left, ranges)
      free_from = svg.hundredths(left) + least_edge_gap
    }

    drawn.push(@range(index + 1, loss, edge))
  }

  drawn
}

// An edge keeps a range visible even if it's only a few cents wide. It stops short of a mark.
fn Plot.edge(self, x: F64, ranges: [Loss]) -> Html {
  var top = @frame.top, bottom = @frame.bottom()
  if ranges[0].first < @across.low and x < @frame.left + mark_width(start_mark(1)) {
    top += mark_height
  }

  if ranges[ranges.size - 1].runs_off and x > @frame.right() - mark_width(end_mark(ranges.size)) {
    bottom -= mark_height
  }

  svg.segment("brink", Spot { x, y: top }, Spot { x, y: bottom })
}

fn start_mark(number: Int) -> Text { "range {number} starts off the chart" }

fn end_mark(number: Int) -> Text { "range {number} runs off the chart" }

// A mark takes this much of the plot's corner, with its arrow.
const mark_height = 23.0

fn mark_width(words: Str) -> F64 { 14.0 + svg.text_width(words, 12.0) }

fn Plot.band(self, loss: Loss) -> Frame {
  left = @across.place(max(loss.first, @across.low))
  right = @across.place(loss.regained_at() else @across.high)
  Frame { ..@frame, left, width: right - left }
}

fn Plot.range(self, number: Int, loss: Loss, edge: Html?) -> Html {
  band = @band(loss)
  left = Spot { x: band.left, y: @up.place(loss.best) }
  right = Spot { ..left, x: band.right() }
  var parts: List<Html> = [svg.rectangle("band", band), svg.segment("best", left, right)]

  if loss.first < @across.low {
    parts.push(svg.arrowhead("runs-on", Spot { x: left.x + 9.0, y: band.top + 12.0 }, -9.0))
    parts.push(svg.text("warning bold", left.x + 14.0, band.top + 16.0, start_mark(number)))
  }

  if edge is some(brink) { parts.push(brink) }

  if loss.runs_off {
    parts.push(svg.arrowhead("runs-off", Spot { x: right.x, y: band.bottom() - 14.0 }, 9.0))
    parts.push(svg.text("warning bold end", right.x - 5.0, band.bottom() - 10.0, end_mark(number)))
  }

  svg.hinted(wording.describe(loss), Html.join(parts))
}

// Numbers the bands along the top, as the table does. One that would overlap the last is left out.
fn Plot.numbers(self, ranges: [Loss]) -> List<Html> {
  var labels = List<Html>(), free_from = -F64.infinity()
  for index, loss in ranges {
    band = @band(loss)
    label = "{index + 1}"
    middle = band.left + band.width / 2.0
    reach = svg.text_width(label, 12.0) / 2.0 + 2.0
    if middle - reach < free_from { continue }
    labels.push(svg.text("warning bold middle", middle, band.top - 5.0, label))
    free_from = middle + reach
  }

  labels
}
