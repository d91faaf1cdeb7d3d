// A picture is a screen as the log keeps it: a text for each row. A character that's wide even
// without marks is there twice, so that the columns can be counted, and then come any marks.
import printf
import extra/tui
import ./grid { Cell, Grid }

fn text_of(cell: Cell) -> Text {
  base = "{cell.char}"
  if not cell.is_left_half { return base + cell.marks }
  if tui.display_width(base) == 2 { base } else { "" }
}

// Returns the rows as far as the last that isn't blank.
pub fn of(shown: Grid) -> List<Text> {
  end = (shown.rows.find_last_where(cells => not cells.is_empty()) else -1) + 1
  shown.rows[..end].map(cells => cells.map(cell => text_of(cell)).join(""))
}

// Returns a row of a picture as it looked on the screen, and safe to print.
pub fn as_drawn(row: Str) -> Text {
  var text = "", first_half: Char? = none
  for char in row.chars {
    if first_half.take() == char { continue }
    text.push_char(char)
    if tui.display_width("{char}") == 2 { first_half = char }
  }

  printf.replace_control_chars(text)
}
