// Draws the change in one household's payment, over bands where it pays more or less.
part of plot

const thinnest_band = 3.0

// Covers the line and $0. The strips that it spares above and below hold the bands' tabs.
pub fn Heights.covering_change(traced: ChangeLine) -> Heights {
  Heights.around(traced.runs.flat_map(run => run.map(corner => corner.change)) + [0])
}

pub fn Plot.draw_change(self, traced: ChangeLine, ranges: [Change]) -> Html {
  zero = svg.segment("zero", @spot(@across.low, 0), @spot(@across.high, 0))
  runs = traced.runs.map(run => {
    svg.polyline("change", run.map(corner => @spot(corner.earnings, corner.change)))
  })

  open = traced.jumps.flat_map(dots => dots.open.map(change => {
    hint = "At {in_dollars(dots.amount)}, the line stops short of {wording.signed(change)}"
    svg.hinted(hint, open_circle("change-open", @spot(dots.amount, change)))
  }))

  closed = traced.jumps.map(dots => {
    hint = "At exactly {in_dollars(dots.amount)}, the change is {wording.signed(dots.closed)}"
    svg.hinted(hint, closed_circle("change-closed", @spot(dots.amount, dots.closed)))
  })

  "<g class='plot'>\n{@change_bands(ranges)}{@grid()}{zero}{runs}{open}{closed}</g>\n"
}

// A thin band may overlap its neighbors. So it's painted after them, and the tabs after every band.
fn Plot.change_bands(self, ranges: [Change]) -> Html {
  shown = ranges
    .filter(range => range.first <= @across.high and range.last >= @across.low)
    .sorted_by(range => -@change_frame(range).width)
  bands = shown.map(range => {
    svg.hinted(wording.describe_change(range), change_band(range.pays, @change_frame(range)))
  })

  tabs = shown.map(range => change_tab(range.pays, @change_frame(range)))
  "{bands}{tabs}"
}

// The part of the range that's on the chart, widened if it's too thin to see.
fn Plot.change_frame(self, range: Change) -> Frame {
  left = @across.place(max(range.first, @across.low))
  right = @across.place(min(range.last, @across.high))
  width = max(right - left, thinnest_band)
  centered = (left + right - width) / 2.0
  Frame { ..@frame, left: max(@frame.left, min(centered, @frame.right() - width)), width }
}

pub fn change_band(pays: Pays, band: Frame) -> Html { svg.rectangle("{pays.name}-band", band) }

// A dark tab along the top of a "more" band, or the bottom of a "less" one. It tells them apart
// without color, and shows both even where they fall on the same pixel.
pub fn change_tab(pays: Pays, band: Frame) -> Html {
  height = 6.0
  top = match pays {
    :more => band.top
    :less => band.bottom() - height
  }

  svg.rectangle(pays.name, Frame { ..band, top, height })
}
