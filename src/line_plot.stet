// Draws one household's line under one schedule.
part of plot

// Covers both lines, so that a household's two plots have the same scale. The strips that it spares
// above and below hold the marks on a range that goes off the chart.
pub fn Heights.covering(first: Line, second: Line) -> Heights {
  Heights.around(amounts_in(first) + amounts_in(second))
}

fn amounts_in(traced: Line) -> List<Int> {
  traced.runs.flat_map(run => run.points.map(point => point.kept))
    + traced.losses.map(loss => loss.best)
}

fn Plot.spots(self, run: Run) -> List<Spot> {
  run.points.map(point => @spot(point.earnings, point.kept))
}

// The `former` runs go faintly behind the line, for comparison.
pub fn Plot.draw(self, traced: Line, former: [Run]) -> Html {
  bands = @bands(traced.losses)
  shading = @shading(bands, traced.runs)
  behind = former.map(run => svg.polyline("former", @spots(run)))
  runs = traced.runs.map(run => svg.polyline("run", @spots(run)))
  open = traced.jumps.map(jump => @open_dot(jump))
  closed = traced.jumps.map(jump => @closed_dot(jump))
  "<g class='plot'>\n{shading}{@grid()}{behind}{runs}{open}{closed}{band_numbers(bands)}</g>\n"
}

fn Plot.open_dot(self, jump: Jump) -> Html {
  amount = jump.tier.start.amount
  hint = "{wording.rule(jump)}: the line stops short of {in_dollars(jump.open())}"
  svg.hinted(hint, open_circle("open", @spot(amount, jump.open())))
}

fn Plot.closed_dot(self, jump: Jump) -> Html {
  amount = jump.tier.start.amount
  hint = "{wording.rule(jump)}: earning exactly that leaves {in_dollars(jump.closed())}"
  svg.hinted(hint, closed_circle("closed", @spot(amount, jump.closed())))
}
