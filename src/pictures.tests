// Draws a rules file with the program, and reads the SVG back with the viewer.
import ./chart
import ./plan
import ./viewer { Picture }

pub const example: Str = embed "../examples/proposal.txt"

pub fn picture_of(text: Str, with_changes: Bool = false) -> Picture {
  viewer.read(chart.draw(plan.read(text), with_changes))
}
