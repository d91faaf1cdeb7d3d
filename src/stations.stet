// What a station may do on each screen.
import extra/tui
import ./fields { Field }
import ./grid { Grid }
import ./keys { Key }
import ./landmarks { Landmark }
import ./pacing { Pacing }

pub data Region { row: u16, column: u16, width: u16 }

pub fn Region.has(self, row: Int, column: Int) -> Bool {
  row == @row and 0 <= column - @column < @width
}

// Each of these keys takes the program to one of the screens that are named.
pub data Lead { keys: List<Key>, screens: List<Text> }

// One description of a screen, with what one station may do there.
pub data Screen {
  name: Text,
  landmarks: List<Landmark>,
  fields: List<Field> = [],
  leads: List<Lead> = [],
  is_one_key: Bool = false,     // In line mode, the program still reads just one character here.
  edit_keys: List<Key> = [],    // These change the field under the cursor, and submit nothing.
  move_keys: List<Key> = [],    // These leave that field, which may submit it.
  submit_keys: List<Key> = [],  // These may do anything, such as submit every field.
  cancel_keys: List<Key> = [],  // These submit nothing.
  is_granted: Bool = false,     // The station names it with `on`.
  is_covered: Bool = true,      // The operator sees none of it.
  hidden: List<Region> = [],    // The operator doesn't see these parts.
}

pub data Station { name: Text, screens: List<Screen> }

// All of a rules file. The size is that of the terminal that the program is given.
pub data Rules {
  columns: tui.Dimension = 80,
  rows: tui.Dimension = 24,
  pacing: Pacing = Pacing {},
  stations: List<Station> = [],
}

pub spec fn Screen.describes(self, shown: Grid) -> Bool {
  every landmark in @landmarks { landmark.is_there(shown) }
}

pub fn Screen.matches(self, shown: Grid) -> Bool {
  claim result == @describes(shown)

  @landmarks.all(landmark => landmark.is_on(shown))
}

pub fn Screen.has_cursor_in_field(self, shown: Grid) -> Bool {
  @fields.any(field => field.has_cursor(shown))
}

pub fn Screen.has_secrets(self) -> Bool { @is_covered or not @hidden.is_empty() }

pub fn Station.matching(self, shown: Grid) -> List<Screen> {
  @screens.filter(screen => screen.matches(shown))
}

pub fn Station.screen_names(self, shown: Grid) -> List<Text> {
  @screens.filter_map(screen => if screen.matches(shown) { screen.name } else { none })
}

// Returns the keys that are listed for this screen, and lead to none that the station has.
pub fn Station.dead_ends(self, screen: Screen) -> List<Key> {
  listed = Set.of(screen.submit_keys + screen.move_keys + screen.cancel_keys).keys()
  listed.filter(key => {
    screen.leads.first_where(lead => lead.keys.has(key)) is some(lead)
      and not @screens.any(other => other.is_granted and lead.screens.has(other.name))
  })
}
