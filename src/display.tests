import ./helpers { station_in }

const rules = """
  screen Oven
    landmark 1 1 Oven
  screen Service
    landmark any 1 Service
  screen Recipes
    landmark 1 1 Recipes
  station baking
    on Oven
      hide 2 7 3
    on Recipes
      hide all
      cancel esc
  """

fn seen(output: Str, echo: Str = "") -> Frame {
  var pane = tui.Pane.new(50, 3, 0)
  _ = pane.push(output.bytes)
  picture(pane.frame(0), station_in(rules).matching(Grid.of(pane)), echo)
}

test "hidden parts are blank, and nothing is hidden without a description" {
  expect seen("Oven\r\nLimit 310 C").text().trim() == "Oven\nLimit     C"
  expect seen("Alarm\r\nLimit 310 C").text().trim() == "Alarm\nLimit 310 C"
}

test "a screen that isn't the station's is covered, even if it also matches one that is" {
  expect seen(each("Service\r\n4471", "Oven\r\nService 4471")).text().trim()
    == "Service isn't available at this station."
  expect seen("Recipes\r\n310").text().trim() == "Recipes isn't available at this station."
}

test "an unfinished line is drawn at the cursor" {
  frame = seen("Oven ", "18")
  expect frame.text().trim() == "Oven 18" and frame.cursor == (7, 0)
}

test "the bar only covers the program's last row for an alert" {
  shown = seen("a\r\nb\r\nc")
  calm = Bar { status: "baking", alert: none }
  expect with_bar(shown, calm, (50, 4)).text().lines() == ["a", "b", "c", " baking"]
  expect with_bar(shown, calm, (50, 3)).text().lines() == ["a", "b", "c"]
  expect with_bar(shown, Bar { ..calm, alert: "No" }, (50, 3)).text().lines() == ["a", "b", " No"]
}
