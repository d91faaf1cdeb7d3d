// The characters on the program's screen, addressed by row and column from 0.
import unicode
import extra/tui

pub data Cell { char: Char = ' ', is_highlighted: Bool = false }
pub data Position { row: u16, column: u16 }

// A row may stop short of the right edge. `cursor` is none while the program hides it.
pub data Grid { rows: List<List<Cell>>, cursor: Position? }

// How the program is reading. In the two line modes, it gets nothing until Enter.
pub type InputMode = keys | lines | hidden_lines

// The screen at which the program is waiting for input.
pub data Prompt { shown: Grid, mode: InputMode }

// Returns one Char for each column that the text takes up, so a wide character is repeated.
pub fn columns_of(text: Str) -> List<Char> {
  var columns = List<Char>()
  for grapheme in unicode.graphemes(text) {
    columns.grow_by(tui.display_width(grapheme), grapheme.char_list()[0])
  }

  columns
}

pub fn Grid.of(pane: tui.Pane) -> Grid { Grid.of_frame(pane.frame(0)) }

pub fn Grid.of_frame(frame: tui.Frame) -> Grid {
  rows = frame.runs().map(runs => runs.flat_map(run => {
    columns_of(run.text).map(char => Cell { char, is_highlighted: run.style.reverse })
  }))

  Grid { rows, cursor: frame.cursor.map(((x, y)) => Position { row: u16(y), column: u16(x) }) }
}

// What claims take a cell to hold. It's kept apart from `cell`, so that a slip there is caught.
pub spec fn Grid.drawn_at(self, row: Int, column: Int) -> Cell {
  if 0 <= row < @rows.size and 0 <= column < @rows[row].size {
    @rows[row][column]
  } else {
    Cell { char: ' ', is_highlighted: false }
  }
}

// Everything beyond what was drawn is blank.
pub fn Grid.cell(self, row: Int, column: Int) -> Cell {
  claim result == @drawn_at(row, column)

  cells = @rows.get(row) else return Cell {}
  cells.get(column) else Cell {}
}

pub fn Grid.chars(self, row: Int, column: u16, width: u16) -> List<Char> {
  List.filled_by(width, offset => @cell(row, column + offset).char)
}

// Returns the rows as text, as far as the last that isn't blank. A wide character is repeated, so
// that the columns can be counted.
pub fn Grid.lines(self) -> List<Text> {
  end = (@rows.find_last_where(cells => not cells.is_empty()) else -1) + 1
  @rows[..end].map(cells => cells.map(cell => "{cell.char}").join(""))
}
