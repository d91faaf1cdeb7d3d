import extra/tui
import ./grid { Grid }

// Returns what a terminal shows after this output, with the cursor where the output left it.
pub fn drawn(output: Str) -> Grid {
  var pane = tui.Pane.new(40, 8, 0)
  _ = pane.push(output.replace("\n", "\r\n").bytes)
  Grid.of(pane)
}
