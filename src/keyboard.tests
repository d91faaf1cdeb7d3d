fn Keyboard.names(edit self, input: Str, elapsed: Duration = 0s) -> Text {
  decoded = @decode(input.bytes, Clock.monotonic() + elapsed)
  decoded.map(each => if each is some(key) { keys.name_of(key) } else { "?" }).join(" ")
}

test "a burst is split into keys" {
  var keyboard = Keyboard.new()
  expect keyboard.names("1Q\r\n\u{8}\u{7f}\u{3}\u{1b}[D\u{1b}OP\u{1b}3")
    == "1 Q enter enter backspace backspace ctrl+c left f1 escape 3"
}

test "a lone Esc waits briefly for the rest of a sequence" {
  var keyboard = Keyboard.new()
  expect keyboard.names("\u{1b}") == "" and keyboard.names("[A", 10ms) == "up"
  expect keyboard.names("\u{1b}") == "" and keyboard.names("", 49ms) == ""
  expect keyboard.names("", 50ms) == "escape" and keyboard.deadline is none
}

test "clicks, replies and marked pastes aren't keys, and don't jam the keyboard" {
  var keyboard = Keyboard.new()
  expect keyboard.names(
    each("\u{1b}[<0;1;1M", "\u{1b}[5;5R", "\u{1b}[200~3\u{1b}[201~", "\u{1b}[200~3")
  ) == "?"
  expect keyboard.names("1") == "1"
}
