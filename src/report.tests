import ./helpers { drawn }

// Returns the row that the supervisor reads for this output, less its number.
fn reported(output: Str) -> Text { with_rulers(drawn(output).lines()).lines()[1][4..] }

test "an unknown screen's wide characters are printed once" {
  expect reported("温度 180") == "温度 180"
}
