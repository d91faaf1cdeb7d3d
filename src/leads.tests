import ./helpers { drawn, press, station_in }

const rules = """
  screen Menu
    landmark 1 1 Menu
    leads 1 to Oven Error
    leads enter to Error
  screen Confirm
    landmark any 1 Sure?
    leads n to Menu
    leads 1 enter to Error
  screen Oven
    landmark 1 1 Oven
    field heat 2 1 5
    leads 1 q to Menu
    leads enter to Confirm
  screen Error
    landmark 1 1 Error
  station s
    on Oven
      edit 0-9
      allow 1 enter
      cancel q
  """

test "each matching description's `leads` applies to a key, unless that's editing its field" {
  (output, name, screens) = each(
    ("Menu", "1", "Oven or Error"),
    ("Menu", "n", ""),
    ("Menu\nSure?", "n", "Menu"),
    ("Menu\nSure?", "1", "Oven or Error, and Error"),
    ("Menu\nSure?", "enter", "Error"),
    ("Oven", "1", "Menu"),
    ("Oven\n2", "1", ""),
    ("Oven\n2", "enter", "Confirm"),
    ("Oven\n2\nSure?\u{1b}[2;2H", "1", "Error"),
  )

  expect expected(station_in(rules), drawn(output), press(name)) == screens
}

test "a line counts as the key that it's judged as, or else as Enter" {
  (output, line, screens) = each(
    ("Menu", "1", "Oven or Error"),
    ("Menu", "2", ""),
    ("Menu", "", "Error"),
    ("Oven\n", "180", "Confirm"),
    ("Oven\n", "1", "Confirm"),
    ("Oven\n", "", "Confirm"),
    ("Oven\n", "q", "Menu"),
  )

  step = each(Step.line(line, :enter), :line(line, :bare))
  expect expected(station_in(rules), drawn(output), step) == screens
}

test "a screen has come when every line is met, and the descriptions that match have changed" {
  (before, name, after, has_come) = each(
    ("Menu", "1", "Oven", true),
    ("Menu", "1", "Error\nSure?", true),
    ("Menu", "1", "Menu wait", false),
    ("Menu", "1", "Menu\nSure?", false),
    ("Menu", "1", "Please wait", false),
    ("Menu\nSure?", "n", "Menu", true),
    ("Menu\nSure?", "n", "Menu\n\nSure?", false),
    ("Menu\nSure?", "1", "Error", true),
    ("Menu\nSure?", "1", "Oven", false),
  )

  expect have_arrived(station_in(rules), drawn(before), press(name), drawn(after)) == has_come
}
