// Where the program's cursor is, even while it's hidden.
import extra/tui

pub data Position { row: u16, column: u16 }

// A hidden cursor is in no field, so only its row matters, for landmarks.
pub type Cursor = visible(Position) | hidden(row: u16)

pub fn Cursor.row(self) -> u16 {
  match self {
    :visible(position) => position.row
    :hidden(row) => row
  }
}

fn cursor_once_shown(take pane: tui.Pane) -> (Int, Int) {
  _ = pane.push("\u{18}\u{1b}[?25h")  // The first byte cancels any unfinished sequence.
  pane.frame(0).cursor else panic("the cursor is shown")
}

// A pane only says where its cursor is while that's shown, so this shows it on a copy.
fn hidden_row(pane: tui.Pane) -> Int {
  (column, row) = cursor_once_shown(copy pane)
  if column > 1 { return row }

  // Canceling half a character draws U+FFFD, which may have wrapped. This slower way leaves it out.
  var rebuilt = tui.Pane.new(pane.columns, pane.rows, 0)
  _ = rebuilt.push(pane.snapshot(0).trim_partial_char())
  cursor_once_shown(rebuilt).1
}

// `frame` is what the pane now shows.
pub fn Cursor.of(pane: tui.Pane, frame: tui.Frame) -> Cursor {
  (column, row) = frame.cursor else return :hidden(u16(hidden_row(pane)))
  :visible(Position { row: u16(row), column: u16(column) })
}
