// Draws one household's line under one schedule.
import markup
import ./axis { Axis, Tick }
import ./change_line { ChangeLine }
import ./changes { Change, Pays }
import ./line { Jump, Line, Run, Span }
import ./losses { Loss }
import ./money { exact }
import ./svg { Frame, Spot }
import ./wording

part change_plot

// The amounts that the upright axis covers.
pub data Heights { low: Int, high: Int } where low < high

// Covers both lines, so that a household's two plots have the same scale. It spares a strip above
// and below them, for the marks on a range that goes off the chart.
pub fn Heights.covering(first: Line, second: Line) -> Heights {
  Heights.around(amounts_in(first) + amounts_in(second))
}

fn Heights.around(amounts: [Int]) -> Heights {
  low = amounts.min() else panic("a line has a point")
  high = amounts.max() else panic("a line has a point")
  spare = (high - low) / 12 + 1
  Heights { low: low - spare, high: high + spare }
}

fn amounts_in(traced: Line) -> List<Int> {
  traced.runs.flat_map(run => run.points.map(point => point.kept))
    + traced.losses.map(loss => loss.best)
}

pub type Plot { frame: Frame, across: Axis, up: Axis }

const height_steps = 8

// The plot fills `room`, but for a margin on the left for its labels.
pub fn Plot.new(room: Frame, span: Span, heights: Heights) -> Plot {
  margin = widest_label(axis.ticks(heights.low, heights.high, height_steps)) + 8.0
  frame = Frame { ..room, left: room.left + margin, width: room.width - margin }
  Plot {
    frame,
    across: Axis { low: span.first, high: span.last, start: frame.left, end: frame.right() },
    up: Axis { low: heights.low, high: heights.high, start: frame.bottom(), end: frame.top },
  }
}

fn widest_label(ticks: [Tick]) -> F64 {
  ticks.map(tick => svg.text_width(tick.label, 12.0)).max() else panic("an axis has a tick")
}

fn Plot.spot(self, earnings: Int, kept: Int) -> Spot {
  Spot { x: @across.place(earnings), y: @up.place(kept) }
}

fn Plot.spots(self, run: Run) -> List<Spot> {
  run.points.map(point => @spot(point.earnings, point.kept))
}

// The `former` runs go faintly behind the line, for comparison.
pub fn Plot.draw(self, traced: Line, former: [Run]) -> Html {
  behind = former.map(run => svg.polyline("former", @spots(run)))
  runs = traced.runs.map(run => svg.polyline("run", @spots(run)))

  // A closed dot is smaller and goes on top, so that both show even at a tiny jump.
  open = traced.jumps.map(jump => @open_dot(jump))
  closed = traced.jumps.map(jump => @closed_dot(jump))
  "<g class='plot'>\n{@shading(traced)}{@grid()}{behind}{runs}{open}{closed}{@numbers(traced.losses)}</g>\n"
}

fn Plot.grid(self) -> Html {
  var parts = List<Html>()
  for tick in axis.ticks(@up.low, @up.high, height_steps) {
    left = @spot(@across.low, tick.cents)
    class = if tick.cents == 0 { "rule" } else { "grid" }
    parts.push(svg.segment(class, left, @spot(@across.high, tick.cents)))
    parts.push(svg.text("quiet end", left.x - 8.0, left.y + 4.0, tick.label))
  }

  // Fewer than five steps might leave just one label, so very long ones get smaller letters.
  label_width = svg.text_width(exact(@across.high), 12.0)
  steps = (@frame.width / label_width).to_int_clamped(5, 8)
  ticks = axis.ticks(@across.low, @across.high, steps)
  size = 12.0 * min(1.0, @frame.width / F64(steps) / widest_label(ticks))
  for tick in ticks {
    foot = @spot(tick.cents, @up.low)
    parts.push(svg.segment("grid", foot, @spot(tick.cents, @up.high)))
    parts.push(svg.text("quiet middle", foot.x, foot.y + 18.0, tick.label, size))
  }

  parts.push(svg.segment("rule", @spot(@across.low, @up.low), @spot(@across.high, @up.low)))
  Html.join(parts)
}

fn Plot.open_dot(self, jump: Jump) -> Html {
  amount = jump.tier.start.amount
  hint = "{wording.rule(jump)}: the line stops short of {exact(jump.open())}"
  svg.hinted(hint, svg.circle("open", @spot(amount, jump.open()), 4.25))
}

fn Plot.closed_dot(self, jump: Jump) -> Html {
  amount = jump.tier.start.amount
  hint = "{wording.rule(jump)}: earning exactly that leaves {exact(jump.closed())}"
  svg.hinted(hint, svg.circle("closed", @spot(amount, jump.closed()), 3.25))
}

// Each range gets a pale band, which is darker between the line and the earlier best.
fn Plot.shading(self, traced: Line) -> Html {
  // The darker part is painted down to the axis, and then all that's under the line is covered up.
  shortfalls = traced.losses.map(loss => {
    top = @up.place(loss.best)
    svg.rectangle("shortfall", Frame { ..@band(loss), top, height: @frame.bottom() - top })
  })

  feet = [@spot(@across.high, @up.low), @spot(@across.low, @up.low)]
  cover = svg.polygon("paper", traced.runs.flat_map(run => @spots(run)) + feet)

  "{shortfalls}{cover}{@ranges(traced.losses)}"
}

// Edges that were any closer would merge into a block, and look worse than a real cliff.
const least_edge_gap = 4_00  // in hundredths of a pixel

fn Plot.ranges(self, ranges: [Loss]) -> List<Html> {
  var drawn = List<Html>(), free_from = Int.min_value()
  for index, loss in ranges {
    left = @band(loss).left
    var edge: Html? = none
    if loss.first >= @across.low and svg.hundredths(left) >= free_from {
      edge = @edge(left, ranges)
      free_from = svg.hundredths(left) + least_edge_gap
    }

    drawn.push(@range(index + 1, loss, edge))
  }

  drawn
}

// An edge keeps a range visible even if it's only a few cents wide. It stops short of a mark.
fn Plot.edge(self, x: F64, ranges: [Loss]) -> Html {
  var top = @frame.top, bottom = @frame.bottom()
  if ranges[0].first < @across.low and x < @frame.left + mark_width(start_mark(1)) {
    top += mark_height
  }

  if ranges[ranges.size - 1].runs_off and x > @frame.right() - mark_width(end_mark(ranges.size)) {
    bottom -= mark_height
  }

  svg.segment("brink", Spot { x, y: top }, Spot { x, y: bottom })
}

fn start_mark(number: Int) -> Text { "range {number} starts off the chart" }

fn end_mark(number: Int) -> Text { "range {number} runs off the chart" }

// A mark takes this much of the plot's corner, with its arrow.
const mark_height = 23.0

fn mark_width(words: Str) -> F64 { 14.0 + svg.text_width(words, 12.0) }

fn Plot.band(self, loss: Loss) -> Frame {
  left = @across.place(max(loss.first, @across.low))
  right = @across.place(loss.regained_at() else @across.high)
  Frame { ..@frame, left, width: right - left }
}

fn Plot.range(self, number: Int, loss: Loss, edge: Html?) -> Html {
  band = @band(loss)
  left = Spot { x: band.left, y: @up.place(loss.best) }
  right = Spot { ..left, x: band.right() }
  var parts: List<Html> = [svg.rectangle("band", band), svg.segment("best", left, right)]

  if loss.first < @across.low {
    parts.push(svg.arrowhead("runs-on", Spot { x: left.x + 9.0, y: band.top + 12.0 }, -9.0))
    parts.push(svg.text("warning bold", left.x + 14.0, band.top + 16.0, start_mark(number)))
  }

  if edge is some(brink) { parts.push(brink) }

  if loss.runs_off {
    parts.push(svg.arrowhead("runs-off", Spot { x: right.x, y: band.bottom() - 14.0 }, 9.0))
    parts.push(svg.text("warning bold end", right.x - 5.0, band.bottom() - 10.0, end_mark(number)))
  }

  svg.hinted(wording.describe(loss), Html.join(parts))
}

// Numbers the bands along the top, as the table does. One that would overlap the last is left out.
fn Plot.numbers(self, ranges: [Loss]) -> List<Html> {
  var labels = List<Html>(), free_from = -F64.infinity()
  for index, loss in ranges {
    band = @band(loss)
    label = "{index + 1}"
    middle = band.left + band.width / 2.0
    reach = svg.text_width(label, 12.0) / 2.0 + 2.0
    if middle - reach < free_from { continue }
    labels.push(svg.text("warning bold middle", middle, band.top - 5.0, label))
    free_from = middle + reach
  }

  labels
}
