// Where the program's cursor is, even while it's hidden.
import extra/tui

pub data Position { row: u16, column: u16 }

fn cursor_once_shown(take pane: tui.Pane) -> (Int, Int) {
  _ = pane.push("\u{18}\u{1b}[?25h")  // The first byte cancels any unfinished sequence.
  pane.frame(0).cursor else panic("the cursor is shown")
}

// A pane only says where its cursor is while that's shown, so this shows it on a copy.
pub fn hidden_cursor(pane: tui.Pane) -> (Int, Int) {
  (column, row) = cursor_once_shown(copy pane)
  if column > 1 { return (column, row) }

  // Canceling half a character draws U+FFFD, which may have wrapped. This slower way leaves it out.
  var rebuilt = tui.Pane.new(pane.columns, pane.rows, 0)
  _ = rebuilt.push(pane.snapshot(0).trim_partial_char())
  cursor_once_shown(rebuilt)
}
