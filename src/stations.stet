// What a station may do on each screen.
import ./grid { Grid }
import ./keys { Key }
import ./landmarks { Landmark }

// One description of a screen, with what one station may do there.
pub data Screen { name: Text, landmarks: List<Landmark>, submit_keys: List<Key> = [] }

pub data Station { name: Text, screens: List<Screen> }

pub fn Screen.matches(self, shown: Grid) -> Bool {
  @landmarks.all(landmark => landmark.is_on(shown))
}

pub fn Station.screen_names(self, shown: Grid) -> List<Text> {
  @screens.filter_map(screen => if screen.matches(shown) { screen.name } else { none })
}
