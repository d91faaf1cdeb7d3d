import ./helpers { drawn, key, keys_named }
import ./landmarks { Landmark }

fn titled(title: Str, allowed: Str) -> Screen {
  landmark = Landmark { row: none, column: 0, text: grid.columns_of(title) }
  Screen { name: title, landmarks: [landmark], submit_keys: keys_named(allowed) }
}

fn station_with(screens: [Screen]) -> Station { Station { name: "oven", screens: copy screens } }

test "only the screen's own keys pass" {
  station = station_with([titled("Menu", "1 2"), titled("Status", "3")])
  expect refusal(station, drawn("Menu"), key(each("1", "2"))) is none
  expect refusal(station, drawn("Menu"), key(each("3", "ctrl+c", "alt+1"))) == :not_allowed("Menu")
}

test "nothing passes on an unknown screen" {
  station = station_with([titled("Menu", "1")])
  expect refusal(station, drawn(each("", "Service")), key("1")) == :unknown_screen
}

test "a screen that matches two descriptions gets only the keys that both allow" {
  var screens = [titled("Menu", "1 2"), titled("Alarm", "2 3")]
  if each(false, true) { screens.reverse() }
  station = station_with(screens)
  shown = drawn("Menu\nAlarm")
  expect refusal(station, shown, key("1")) == :not_allowed("Alarm")
  expect refusal(station, shown, key("2")) is none
  expect refusal(station, shown, key("3")) == :not_allowed("Menu")
}
