// The characters on the program's screen, addressed by row and column from 0.
import unicode
import extra/tui
import ./cursors { Cursor }
import ./measuring

// `marks` has what's joined to the character in its cell. Both halves of a wide one have it all.
pub data Cell {
  char: Char = ' ',
  marks: Text = "",
  is_left_half: Bool = false,
  is_highlighted: Bool = false,
}

pub fn Cell.reads_as(self, other: Cell) -> Bool { @char == other.char and @marks == other.marks }

// A row may stop short of the right edge.
pub data Grid { rows: List<List<Cell>>, cursor: Cursor }

// Whether this combines with the character before it. Some marks take a column of their own, as
// many of Hindi's vowels do.
pub fn is_mark(char: Char) -> Bool { unicode.grapheme_count("a{char}") == 1 }

pub fn Grid.of(pane: tui.Pane) -> Grid {
  frame = pane.frame(0)
  Grid { rows: measuring.rows_of(frame), cursor: Cursor.of(pane, frame) }
}

// What claims take a cell to hold. It's kept apart from `cell`, so that a slip there is caught.
pub spec fn Grid.drawn_at(self, row: Int, column: Int) -> Cell {
  if 0 <= row < @rows.size and 0 <= column < @rows[row].size {
    @rows[row][column]
  } else {
    Cell { char: ' ', is_highlighted: false }
  }
}

// Everything beyond what was drawn is blank.
pub fn cell_in(row: [Cell], column: Int) -> Cell { row.get(column) else Cell {} }

pub fn Grid.cell(self, row: Int, column: Int) -> Cell {
  claim result == @drawn_at(row, column)

  cells = @rows.get(row) else return Cell {}
  cell_in(cells, column)
}

pub fn Grid.chars(self, row: Int, column: u16, width: u16) -> List<Char> {
  List.filled_by(width, offset => @cell(row, column + offset).char)
}
