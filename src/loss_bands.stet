// Shades the loss ranges behind a schedule's line.
part of plot

// A loss range as it lies on the plot. Its number is its row in the table.
data Band {
  number: Int,
  loss: Loss,
  frame: Frame,
  has_edge: Bool,     // whether it starts with a dark edge
  marks: List<Mark>,  // one for each of its ends that's off the chart
}

// Edges that were any closer would merge into a block, and look worse than a real cliff.
const least_edge_gap = 4_00  // in hundredths of a pixel

fn Plot.bands(self, ranges: [Loss]) -> List<Band> {
  var bands = List<Band>(), free_from = Int.min_value()
  for index, loss in ranges {
    number = index + 1
    starts_off = loss.first < @across.low
    left = if starts_off { @frame.left } else { @across.place(loss.first) }
    right = @across.place(loss.regained_at() else @across.high)

    has_edge = not starts_off and svg.hundredths(left) >= free_from
    if has_edge { free_from = svg.hundredths(left) + least_edge_gap }

    var marks = List<Mark>()
    if starts_off { marks.push(Mark(:starts_off, number, @frame)) }
    if loss.runs_off { marks.push(Mark(:runs_off, number, @frame)) }

    frame = Frame { ..@frame, left, width: right - left }
    bands.push(Band { number, loss, frame, has_edge, marks })
  }

  bands
}

// Each range gets a pale band, which is darker between the line and the earlier best.
fn Plot.shading(self, bands: [Band], runs: [Run]) -> Html {
  // The darker part is painted down to the axis, and then all that's under the line is covered up.
  shortfalls = bands.map(band => {
    top = @up.place(band.loss.best)
    svg.rectangle("shortfall", Frame { ..band.frame, top, height: @frame.bottom() - top })
  })

  feet = [@spot(@across.high, @up.low), @spot(@across.low, @up.low)]
  cover = svg.polygon("paper", runs.flat_map(run => @spots(run)) + feet)

  all_marks = bands.flat_map(band => band.marks)
  "{shortfalls}{cover}{bands.map(band => @draw_band(band, all_marks))}"
}

// A mark may reach over other bands than its own, so an edge has to keep clear of them all.
fn Plot.draw_band(self, band: Band, all_marks: [Mark]) -> Html {
  left = Spot { x: band.frame.left, y: @up.place(band.loss.best) }
  right = Spot { ..left, x: band.frame.right() }
  var parts: List<Html> = [svg.rectangle("band", band.frame), svg.segment("best", left, right)]
  if band.has_edge { parts.push(band.edge(all_marks)) }
  for mark in band.marks { parts.push(mark.draw()) }
  svg.hinted(wording.describe(band.loss), Html.join(parts))
}

// An edge keeps a range visible even if it's only a few cents wide. It stops short of a mark.
fn Band.edge(self, all_marks: [Mark]) -> Html {
  x = @frame.left
  var top = @frame.top, bottom = @frame.bottom()
  for mark in all_marks {
    match mark.kind {
      :starts_off => if x < mark.room.right() { top = mark.room.bottom() }
      :runs_off => if x > mark.room.left { bottom = mark.room.top }
    }
  }

  svg.segment("brink", Spot { x, y: top }, Spot { x, y: bottom })
}

// Numbers the bands along the top, as the table does. One that would overlap the last is left out.
fn band_numbers(bands: [Band]) -> List<Html> {
  var labels = List<Html>(), free_from = -F64.infinity()
  for band in bands {
    label = "{band.number}"
    middle = band.frame.left + band.frame.width / 2.0
    reach = svg.text_width(label, 12.0) / 2.0 + 2.0
    if middle - reach < free_from { continue }
    labels.push(svg.text("warning bold middle", middle, band.frame.top - 5.0, label))
    free_from = middle + reach
  }

  labels
}
