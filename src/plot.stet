// What every plot has: its axes and its grid. The parts draw on them.
import markup
import ./axis { Axis, Tick }
import ./change_line { ChangeLine }
import ./changes { Change, Pays }
import ./line { Jump, Line, Run, Span }
import ./losses { Loss }
import ./money { in_dollars }
import ./svg { Frame, Spot }
import ./wording

part line_plot, loss_bands, marks, change_plot

// The amounts that the upright axis covers.
pub data Heights { low: Int, high: Int } where low < high

// It spares a strip above and below the amounts.
fn Heights.around(amounts: [Int]) -> Heights {
  low = amounts.min() else panic("a line has a point")
  high = amounts.max() else panic("a line has a point")
  spare = (high - low) / 12 + 1
  Heights { low: low - spare, high: high + spare }
}

pub type Plot { frame: Frame, across: Axis, up: Axis }

const height_steps = 8

// The plot fills `room`, but for a margin on the left for its labels.
pub fn Plot.new(room: Frame, span: Span, heights: Heights) -> Plot {
  margin = widest_label(axis.ticks(heights.low, heights.high, height_steps)) + 8.0
  frame = Frame { ..room, left: room.left + margin, width: room.width - margin }
  Plot {
    frame,
    across: Axis { low: span.first, high: span.last, start: frame.left, end: frame.right() },
    up: Axis { low: heights.low, high: heights.high, start: frame.bottom(), end: frame.top },
  }
}

fn widest_label(ticks: [Tick]) -> F64 {
  ticks.map(tick => svg.text_width(tick.label, 12.0)).max() else panic("an axis has a tick")
}

fn Plot.spot(self, earnings: Int, kept: Int) -> Spot {
  Spot { x: @across.place(earnings), y: @up.place(kept) }
}

fn Plot.grid(self) -> Html {
  var parts = List<Html>()
  for tick in axis.ticks(@up.low, @up.high, height_steps) {
    left = @spot(@across.low, tick.cents)
    class = if tick.cents == 0 { "rule" } else { "grid" }
    parts.push(svg.segment(class, left, @spot(@across.high, tick.cents)))
    parts.push(svg.text("quiet end", left.x - 8.0, left.y + 4.0, tick.label))
  }

  // Fewer than five steps might leave just one label, so very long ones get smaller letters.
  label_width = svg.text_width(in_dollars(@across.high), 12.0)
  steps = (@frame.width / label_width).to_int_clamped(5, 8)
  ticks = axis.ticks(@across.low, @across.high, steps)
  size = 12.0 * min(1.0, @frame.width / F64(steps) / widest_label(ticks))
  for tick in ticks {
    foot = @spot(tick.cents, @up.low)
    parts.push(svg.segment("grid", foot, @spot(tick.cents, @up.high)))
    parts.push(svg.text("quiet middle", foot.x, foot.y + 18.0, tick.label, size))
  }

  parts.push(svg.segment("rule", @spot(@across.low, @up.low), @spot(@across.high, @up.low)))
  Html.join(parts)
}

// A jump's two dots, in either plot or its legend. The closed one is smaller and is drawn on top,
// so that both show even at a tiny jump.
pub fn closed_circle(class: Str, center: Spot) -> Html { svg.circle(class, center, 3.25) }

pub fn open_circle(class: Str, center: Spot) -> Html { svg.circle(class, center, 4.25) }
