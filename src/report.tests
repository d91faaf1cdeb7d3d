import ./helpers { Word, drawn, spelling, station_in }

// Returns the row that the supervisor reads for this output, less its number.
fn reported(output: Str) -> Text { with_rulers(pictures.of(drawn(output))).lines()[1][4..] }

test "an unknown screen's wide characters are printed once" {
  expect reported("温度 180") == "温度 180"
}

test "each character of an unknown screen is printed in the column that it had" {
  var row = ""
  for _ in 0..4 { row.add(each("a", " ", "°", "温", "👩")) }
  expect reported(row + "|") == row + "|"
}

test "a landmark can be copied from an unknown screen, whose ruler is as wide as it was" (
  word: Word,
) {
  row = "{spelling(word)}|"
  shown = drawn(row)
  expect reported(row) == row
  expect station_in("screen A\nlandmark 1 1 {reported(row)}\nstation s").screen_names(shown)
    == ["A"]
  ruler = with_rulers(pictures.of(shown)).lines()[0].trim()
  expect shown.cursor is :visible(cursor) and ruler.size == cursor.column
}
