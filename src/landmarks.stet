// Landmarks: the fixed texts by which a screen is recognized.
import ./grid { Grid }

// A program that scrolls has no fixed rows, so its prompts are found on the cursor's.
pub type Row = fixed(u16) | cursor

pub fn Row.number(self, shown: Grid) -> u16? {
  match self {
    :fixed(row) => row
    :cursor => shown.cursor?.row
  }
}

// `row` is none for a text that may be on any row. `text` has one Char for each column.
pub data Landmark { row: Row?, column: u16, text: List<Char>, is_highlighted: Bool = false }

fn Landmark.is_on_row(self, shown: Grid, row: Int) -> Bool {
  for offset, char in @text {
    cell = shown.cell(row, @column + offset)
    if cell.char != char or (@is_highlighted and not cell.is_highlighted) { return false }
  }

  true
}

pub fn Landmark.is_on(self, shown: Grid) -> Bool {
  if @row is some(row) {
    return row.number(shown) is some(number) and @is_on_row(shown, number)
  }

  for row in 0..shown.rows.size {
    if @is_on_row(shown, row) { return true }
  }

  false
}
