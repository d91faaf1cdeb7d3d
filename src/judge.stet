// Decides whether a key may go to the screen that's waiting for it.
import ./grid { Grid }
import ./keys { Key }
import ./refusals { Refusal }
import ./stations { Screen, Station }

fn screen_refusal(screen: Screen, _shown: Grid, key: Key) -> Refusal? {
  if screen.submit_keys.has(key) { none } else { :not_allowed(screen.name) }
}

// Returns why the key mustn't be sent, or none if it may be.
pub fn refusal(station: Station, shown: Grid, key: Key) -> Refusal? {
  // A key passes exactly when the screen is known, and every description that matches allows it.
  claim (result is none)
    == (station.screens.any(screen => screen.matches(shown)) and station.screens.all(screen => {
      not screen.matches(shown) or screen_refusal(screen, shown, key) is none
    }))

  if not station.screens.any(screen => screen.matches(shown)) { return :unknown_screen }
  for screen in station.screens {
    if screen.matches(shown) and screen_refusal(screen, shown, key) is some(found) { return found }
  }

  none
}
