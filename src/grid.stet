// The characters on the program's screen, addressed by row and column from 0.
import unicode
import extra/tui

pub data Cell { char: Char = ' ', is_highlighted: Bool = false }
pub data Position { row: u16, column: u16 }

// A row may stop short of the right edge. `cursor` is none while the program hides it, but
// `cursor_row` follows it even then.
pub data Grid { rows: List<List<Cell>>, cursor: Position?, cursor_row: u16 }

// How the program is reading. In the two line modes, it gets nothing until Enter.
pub type InputMode = keys | lines | hidden_lines

// The screen at which the program is waiting for input. `reserved` has the bytes that its terminal
// wouldn't pass on as part of a line. `is_final` means that the last step is no longer expected to
// bring another screen.
pub data Prompt { shown: Grid, mode: InputMode, reserved: List<u8> = [], is_final: Bool = false }

// Returns one Char for each column that the text takes up, so a wide character is repeated.
pub fn columns_of(text: Str) -> List<Char> {
  var columns = List<Char>()
  for grapheme in unicode.graphemes(text) {
    columns.grow_by(tui.display_width(grapheme), grapheme.char_list()[0])
  }

  columns
}

fn cursor_once_shown(take pane: tui.Pane) -> (Int, Int) {
  _ = pane.push("\u{18}\u{1b}[?25h")  // The first byte cancels any unfinished sequence.
  pane.frame(0).cursor else panic("the cursor is shown")
}

// A pane only says where its cursor is while that's shown, so this shows it on a copy.
fn hidden_cursor(pane: tui.Pane) -> (Int, Int) {
  (column, row) = cursor_once_shown(copy pane)
  if column > 1 { return (column, row) }

  // Canceling half a character draws U+FFFD, which may have wrapped. This slower way leaves it out.
  var rebuilt = tui.Pane.new(pane.columns, pane.rows, 0)
  _ = rebuilt.push(pane.snapshot(0).trim_partial_char())
  cursor_once_shown(rebuilt)
}

pub fn Grid.of(pane: tui.Pane) -> Grid {
  frame = pane.frame(0)
  (_, cursor_row) = frame.cursor else hidden_cursor(pane)
  Grid {
    rows: rows_of(frame),
    cursor: frame.cursor.map(((x, y)) => Position { row: u16(y), column: u16(x) }),
    cursor_row: u16(cursor_row),
  }
}

// One read of the program's output, with the pane as it was before.
pub data Change { before: tui.Pane, output: List<u8> = [] }

// Returns false only if no stage can show these characters. It's much quicker than trying them all.
pub fn Change.may_show(self, chars: [Char]) -> Bool {
  earlier = @before.snapshot(0)
  chars.all(
    char => char is not '!'..='~' or @output.contains("{char}") or earlier.contains("{char}")
  )
}

// Passes on the screens that the output goes through: one wherever a control interrupts the text.
pub fn Change.each_stage(self, visit: fn(Grid)) {
  var pane = copy @before, drawn = 0
  for at in 1..@output.size {
    if @output[at] < ' ' and @output[at - 1] >= ' ' {
      _ = pane.push(@output[drawn..at])
      drawn = at
      visit(Grid.of(pane))
    }
  }
}

// Returns a Cell for each Char that's to the left of the column, in each row.
fn chars_before(frame: tui.Frame, column: Size) -> List<List<Cell>> {
  var part = tui.Frame.new((column, frame.rows)), marked = tui.Frame.new((column + 1, frame.rows))
  part.put_frame(0, 0, frame)
  marked.put_frame(0, 0, part)
  for row in 0..frame.rows { marked.put(column, row, "|", tui.Style {}) }  // This keeps the blanks.
  marked.runs().map(runs => {
    var cells = runs.flat_map(run => cells_of(run.text.char_list(), run.style))
    cells.pop()
    cells
  })
}

// Finds what each column holds by widening the frame one column at a time, which is slow.
fn measure_rows(frame: tui.Frame) -> List<List<Cell>> {
  var rows = List.filled(frame.rows, List<Cell>()), earlier = chars_before(frame, 0)
  for column in 0..frame.columns {
    later = chars_before(frame, column + 1)
    for at, edit cells in rows {
      // Half of a wide character was a blank, which the whole of it now replaces.
      is_wide = column > 0
        and later[at][earlier[at].size - 1].char != earlier[at][earlier[at].size - 1].char
      cell = later[at][earlier[at].size - Int(is_wide)]
      if is_wide { cells[column - 1] = cell }
      cells.push(cell)
    }

    earlier = later
  }

  for edit cells in rows {
    cells.truncate((cells.find_last_where(cell => cell != Cell {}) else -1) + 1)
  }

  rows
}

fn cells_of(chars: [Char], style: tui.Style) -> List<Cell> {
  chars.map(char => Cell { char, is_highlighted: style.reverse })
}

// A frame only gives out its text. Where characters join, that doesn't say if they share a cell.
fn has_joined_chars(text: Str) -> Bool {
  not text.is_ascii() and unicode.graphemes(text).any(grapheme => grapheme.char_count() > 1)
}

pub fn rows_of(frame: tui.Frame) -> List<List<Cell>> {
  texts = frame.runs()
  if texts.any(runs => runs.any(run => has_joined_chars(run.text))) {
    measure_rows(frame)
  } else {
    texts.map(runs => runs.flat_map(run => cells_of(columns_of(run.text), run.style)))
  }
}

// What claims take a cell to hold. It's kept apart from `cell`, so that a slip there is caught.
pub spec fn Grid.drawn_at(self, row: Int, column: Int) -> Cell {
  if 0 <= row < @rows.size and 0 <= column < @rows[row].size {
    @rows[row][column]
  } else {
    Cell { char: ' ', is_highlighted: false }
  }
}

// Everything beyond what was drawn is blank.
pub fn cell_in(row: [Cell], column: Int) -> Cell { row.get(column) else Cell {} }

pub fn Grid.cell(self, row: Int, column: Int) -> Cell {
  claim result == @drawn_at(row, column)

  cells = @rows.get(row) else return Cell {}
  cell_in(cells, column)
}

pub fn Grid.chars(self, row: Int, column: u16, width: u16) -> List<Char> {
  List.filled_by(width, offset => @cell(row, column + offset).char)
}

// Returns the rows as text, as far as the last that isn't blank. A wide character is repeated, so
// that the columns can be counted.
pub fn Grid.lines(self) -> List<Text> {
  end = (@rows.find_last_where(cells => not cells.is_empty()) else -1) + 1
  @rows[..end].map(cells => cells.map(cell => "{cell.char}").join(""))
}
