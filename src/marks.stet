// The arrow and the words that mark a loss range as going off the chart.
part of plot

table MarkKind | verb: Str {
  starts_off   | "starts"
  runs_off     | "runs"
}

// `room` is the corner of the plot that the mark takes. It's drawn from there, and dark edges keep
// out of it, so the two move together.
data Mark { kind: MarkKind, words: Text, room: Frame }

const mark_height = 23.0
const arrow_length = 9.0
const arrow_gap = 5.0  // between the arrow and the words

// A range that starts off the chart is marked at the top left, and one that runs off it at the
// bottom right.
fn Mark.new(kind: MarkKind, number: Int, frame: Frame) -> Mark {
  words = "range {number} {kind.verb} off the chart"
  width = arrow_length + arrow_gap + svg.text_width(words, 12.0)
  height = mark_height
  room = match kind {
    :starts_off => Frame { ..frame, width, height }
    :runs_off => Frame { left: frame.right() - width, top: frame.bottom() - height, width, height }
  }

  Mark { kind, words, room }
}

fn Mark.draw(self) -> Html {
  match @kind {
    :starts_off => {
      base = Spot { x: @room.left + arrow_length, y: @room.top + 12.0 }
      arrow = svg.arrowhead("runs-on", base, -arrow_length)
      "{arrow}{svg.text("warning bold", base.x + arrow_gap, base.y + 4.0, @words)}"
    }
    :runs_off => {
      base = Spot { x: @room.right(), y: @room.top + 9.0 }
      arrow = svg.arrowhead("runs-off", base, arrow_length)
      "{arrow}{svg.text("warning bold end", base.x - arrow_gap, base.y + 4.0, @words)}"
    }
  }
}
