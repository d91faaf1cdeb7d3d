// The characters on the program's screen, addressed by row and column from 0.
import unicode
import extra/tui

// `marks` has what's joined to the character in its cell. Both halves of a wide one have it all.
pub data Cell {
  char: Char = ' ',
  marks: Text = "",
  is_left_half: Bool = false,
  is_highlighted: Bool = false,
}

pub fn Cell.reads_as(self, other: Cell) -> Bool { @char == other.char and @marks == other.marks }

pub data Position { row: u16, column: u16 }

// A row may stop short of the right edge. `cursor` is none while the program hides it, but
// `cursor_row` follows it even then.
pub data Grid { rows: List<List<Cell>>, cursor: Position?, cursor_row: u16 }

// How the program is reading. In the two line modes, it gets nothing until Enter.
pub type InputMode = keys | lines | hidden_lines

// The screen at which the program is waiting for input. `reserved` has the bytes that its terminal
// wouldn't pass on as part of a line. `is_final` means that the last step is no longer expected to
// bring another screen.
pub data Prompt { shown: Grid, mode: InputMode, reserved: List<u8> = [], is_final: Bool = false }

// Whether this combines with the character before it. Some marks take a column of their own, as
// many of Hindi's vowels do.
pub fn is_mark(char: Char) -> Bool { unicode.grapheme_count("a{char}") == 1 }

// Whether this is no part of any character, as a zero-width space isn't.
fn is_formatting(char: Char) -> Bool { unicode.category(char) is :format and not is_mark(char) }

// Returns the cells that a program would fill with the text, or none if they don't fit in a row.
// Only a pane can say, as `Frame.put` joins characters differently. Controls aren't obeyed.
pub fn columns_of(text: Str, row_size: tui.Dimension) -> List<Cell>? {
  var pane = tui.Pane.new(min(2 * text.char_count() + 1, row_size), 1, 0)
  for char in text.chars {
    _ = pane.push("{if unicode.category(char) is :control { '\u{fffd}' } else { char }}")
  }

  if pane.lines_scrolled > 0 { return none }
  frame = pane.frame(0)
  rows = rows_of(frame)

  // The cursor is just past the text, unless that fills the row, when one more character wraps.
  (column, _) = frame.cursor else panic("the cursor is shown")
  _ = pane.push(" ")
  List.filled_by(column + pane.lines_scrolled, at => cell_in(rows[0], at))
}

fn cursor_once_shown(take pane: tui.Pane) -> (Int, Int) {
  _ = pane.push("\u{18}\u{1b}[?25h")  // The first byte cancels any unfinished sequence.
  pane.frame(0).cursor else panic("the cursor is shown")
}

// A pane only says where its cursor is while that's shown, so this shows it on a copy.
fn hidden_cursor(pane: tui.Pane) -> (Int, Int) {
  (column, row) = cursor_once_shown(copy pane)
  if column > 1 { return (column, row) }

  // Canceling half a character draws U+FFFD, which may have wrapped. This slower way leaves it out.
  var rebuilt = tui.Pane.new(pane.columns, pane.rows, 0)
  _ = rebuilt.push(pane.snapshot(0).trim_partial_char())
  cursor_once_shown(rebuilt)
}

pub fn Grid.of(pane: tui.Pane) -> Grid {
  frame = pane.frame(0)
  (_, cursor_row) = frame.cursor else hidden_cursor(pane)
  Grid {
    rows: rows_of(frame),
    cursor: frame.cursor.map(((x, y)) => Position { row: u16(y), column: u16(x) }),
    cursor_row: u16(cursor_row),
  }
}

// One read of the program's output, with the pane as it was before.
pub data Change { before: tui.Pane, output: List<u8> = [] }

// Returns false only if no stage can show these characters. It's much quicker than trying them all.
pub fn Change.may_show(self, chars: [Char]) -> Bool {
  earlier = @before.snapshot(0)
  chars.all(
    char => char is not '!'..='~' or @output.contains("{char}") or earlier.contains("{char}")
  )
}

// Passes on the screens that the output goes through: one wherever a control interrupts the text.
pub fn Change.each_stage(self, visit: fn(Grid)) {
  var pane = copy @before, drawn = 0
  for at in 1..@output.size {
    if @output[at] < ' ' and @output[at - 1] >= ' ' {
      _ = pane.push(@output[drawn..at])
      drawn = at
      visit(Grid.of(pane))
    }
  }
}

data Drawn { char: Char, is_highlighted: Bool }

// Returns each Char that's to the left of the column, in each row.
fn chars_before(frame: tui.Frame, column: Size) -> List<List<Drawn>> {
  var part = tui.Frame.new((column, frame.rows)), marked = tui.Frame.new((column + 1, frame.rows))
  part.put_frame(0, 0, frame)
  marked.put_frame(0, 0, part)
  for row in 0..frame.rows { marked.put(column, row, "|", tui.Style {}) }  // This keeps the blanks.
  marked.runs().map(runs => {
    var chars = runs.flat_map(run => {
      run.text.char_list().map(char => Drawn { char, is_highlighted: run.style.reverse })
    })

    chars.pop()
    chars
  })
}

fn cell_of(chars: [Drawn]) -> Cell {
  var marks = ""
  for each in chars[1..] {
    if not is_formatting(each.char) { marks.push_char(each.char) }
  }

  Cell { char: chars[0].char, marks, is_highlighted: chars[0].is_highlighted }
}

// Finds what each column holds by widening the frame one column at a time, which is slow.
fn measure_rows(frame: tui.Frame) -> List<List<Cell>> {
  var rows = List.filled(frame.rows, List<Cell>()), earlier = chars_before(frame, 0)
  for column in 0..frame.columns {
    later = chars_before(frame, column + 1)
    for at, edit cells in rows {
      // Half of a wide character was a blank, which the whole of it now replaces.
      is_wide = column > 0
        and later[at][earlier[at].size - 1].char != earlier[at][earlier[at].size - 1].char
      cell = cell_of(later[at][earlier[at].size - Int(is_wide)..])
      if is_wide { cells[column - 1] = Cell { ..cell, is_left_half: true } }
      cells.push(cell)
    }

    earlier = later
  }

  for edit cells in rows {
    cells.truncate((cells.find_last_where(cell => cell != Cell {}) else -1) + 1)
  }

  rows
}

// This is for a run in which no characters are joined.
fn cells_of(run: tui.Run) -> List<Cell> {
  var cells = List<Cell>()
  for grapheme in unicode.graphemes(run.text) {
    char = grapheme.char_list()[0]
    for remaining in reverse 0..tui.display_width(grapheme) {
      cells.push(Cell { char, is_left_half: remaining > 0, is_highlighted: run.style.reverse })
    }
  }

  cells
}

// A frame only gives out its text. Where characters join, that doesn't say if they share a cell.
fn has_joined_chars(text: Str) -> Bool {
  not text.is_ascii() and unicode.graphemes(text).any(grapheme => {
    grapheme.char_count() > 1
      or (tui.display_width(grapheme) == 0 and not is_formatting(grapheme.char_list()[0]))
  })
}

pub fn rows_of(frame: tui.Frame) -> List<List<Cell>> {
  texts = frame.runs()
  if texts.any(runs => runs.any(run => has_joined_chars(run.text))) {
    measure_rows(frame)
  } else {
    texts.map(runs => runs.flat_map(run => cells_of(run)))
  }
}

// What claims take a cell to hold. It's kept apart from `cell`, so that a slip there is caught.
pub spec fn Grid.drawn_at(self, row: Int, column: Int) -> Cell {
  if 0 <= row < @rows.size and 0 <= column < @rows[row].size {
    @rows[row][column]
  } else {
    Cell { char: ' ', is_highlighted: false }
  }
}

// Everything beyond what was drawn is blank.
pub fn cell_in(row: [Cell], column: Int) -> Cell { row.get(column) else Cell {} }

pub fn Grid.cell(self, row: Int, column: Int) -> Cell {
  claim result == @drawn_at(row, column)

  cells = @rows.get(row) else return Cell {}
  cell_in(cells, column)
}

pub fn Grid.chars(self, row: Int, column: u16, width: u16) -> List<Char> {
  List.filled_by(width, offset => @cell(row, column + offset).char)
}

// A character that's wide even without marks is repeated, so that the columns can be counted.
fn Cell.in_picture(self) -> Text {
  base = "{@char}"
  if not @is_left_half { base + @marks } else if tui.display_width(base) == 2 { base } else { "" }
}

// Returns the rows as text, as far as the last that isn't blank.
pub fn Grid.lines(self) -> List<Text> {
  end = (@rows.find_last_where(cells => not cells.is_empty()) else -1) + 1
  @rows[..end].map(cells => cells.map(cell => cell.in_picture()).join(""))
}
