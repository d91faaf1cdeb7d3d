import extra/tui
import ./grid { Grid }
import ./keys { Key }
import ./rules_file
import ./stations { Station }

// Returns what a terminal shows after this output, with the cursor where the output left it.
pub fn drawn(output: Str) -> Grid {
  var pane = tui.Pane.new(40, 8, 0)
  _ = pane.push(output.replace("\n", "\r\n").bytes)
  Grid.of(pane)
}

pub fn keys_named(names: Str) -> List<Key> {
  names.words().list().flat_map(name => keys.named(name) else panic("not a key"))
}

pub fn key(name: Str) -> Key { keys_named(name)[0] }

// Returns the first station in a rules file.
pub fn station_in(rules: Str) -> Station { rules_file.parse(rules).stations[0] }
