import ./helpers { drawn }

fn mark(row: Row?, column: u16, text: Str) -> Landmark {
  Landmark { row, column, text: grid.columns_of(text) }
}

test "a landmark has to be exactly in its place" {
  shown = drawn("\n  MAIN MENU")
  expect mark(:fixed(1), 2, "MAIN MENU").is_on(shown)
  expect mark(:fixed(1), 7, "MENU  ").is_on(shown)
  expect not mark(:fixed(0), 2, "MAIN MENU").is_on(shown)
  expect not mark(:fixed(1), 1, "MAIN MENU").is_on(shown)
  expect not mark(:fixed(1), 2, "MAIN MENUS").is_on(shown)
  expect not mark(:fixed(99), 2, "MAIN").is_on(shown)
}

test "what was overwritten or cleared is no landmark" {
  expect not mark(:fixed(0), 0, "MAIN").is_on(drawn(each("MAIN\rP", "MAIN\u{1b}[2J")))
}

test "a landmark may be on the cursor's row, or on any" {
  shown = drawn("Speed: 5\nHeat: ")
  expect mark(:cursor, 0, "Heat:").is_on(shown)
  expect not mark(:cursor, 0, "Speed:").is_on(shown)
  expect mark(none, 0, "Speed:").is_on(shown)
  expect not mark(none, 1, "Speed:").is_on(shown)
  expect not mark(:cursor, 0, "Heat:").is_on(drawn("Heat: \u{1b}[?25l"))
}

test "a highlighted landmark needs reverse video" {
  chosen = Landmark { ..mark(none, 0, "Service"), is_highlighted: true }
  expect chosen.is_on(drawn("Oven\n\u{1b}[7mService"))
  expect not chosen.is_on(drawn("\u{1b}[7mOven\u{1b}[m\nService"))
}

test "wide characters, accents and line drawing keep the columns right" {
  expect mark(:fixed(0), 5, "OK")
    .is_on(drawn(each("温度 OK", "e\u{301}tat OK", "\u{1b}(0lqqk\u{1b}(B OK")))
  expect mark(:fixed(0), 0, "温度").is_on(drawn("温度"))
}

expect drawn("a\n\n  b\n").lines() == ["a", "", "  b"]
