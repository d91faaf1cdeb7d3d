// Landmarks: the fixed texts by which a screen is recognized.
import ./grid { Cell, Grid }

// A program that scrolls has no fixed rows, so its prompts are found on the cursor's, whether
// that's shown or hidden.
pub type LandmarkRow = fixed(u16) | cursor | any

// `text` has one Cell for each column.
pub data Landmark { row: LandmarkRow, column: u16, text: List<Cell>, is_highlighted: Bool = false }

spec fn Landmark.is_spelled(self, shown: Grid, row: Int) -> Bool {
  not grid.is_mark(shown.drawn_at(row, @column + @text.size).char)
    and every offset in 0..@text.size {
      cell = shown.drawn_at(row, @column + offset)
      cell.char == @text[offset].char
        and cell.marks == @text[offset].marks
        and (cell.is_highlighted or not @is_highlighted)
    }
}

// What README.md means by a landmark being there.
pub spec fn Landmark.is_there(self, shown: Grid) -> Bool {
  match @row {
    :fixed(row) => @is_spelled(shown, row)
    :cursor => match shown.cursor {
      :visible(cursor) => @is_spelled(shown, cursor.row)
      :hidden(row) => @is_spelled(shown, row)
    }
    :any => any row in 0..shown.rows.size { @is_spelled(shown, row) }
  }
}

fn Landmark.is_on_row(self, shown: Grid, row: Int) -> Bool {
  claim result == @is_spelled(shown, row)

  for offset, expected in @text {
    cell = shown.cell(row, @column + offset)
    if not cell.reads_as(expected) or (@is_highlighted and not cell.is_highlighted) { return false }
  }

  // The last character may have a further mark in the next column.
  not grid.is_mark(shown.cell(row, @column + @text.size).char)
}

pub fn Landmark.is_on(self, shown: Grid) -> Bool {
  claim result == @is_there(shown)

  match @row {
    :fixed(row) => @is_on_row(shown, row)
    :cursor => @is_on_row(shown, shown.cursor.row())
    :any => any row in 0..shown.rows.size { @is_on_row(shown, row) }
  }
}
