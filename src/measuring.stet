// Works out which characters are in which cells, since a frame only gives out its rows as text.
import unicode
import extra/tui
import ./grid { Cell, cell_in, is_mark }

// Whether this is no part of any character, as a zero-width space isn't.
fn is_formatting(char: Char) -> Bool { unicode.category(char) is :format and not is_mark(char) }

data Drawn { char: Char, is_highlighted: Bool }

// Returns each Char that's to the left of the column, in each row.
fn chars_before(frame: tui.Frame, column: Size) -> List<List<Drawn>> {
  var part = tui.Frame.new((column, frame.rows)), marked = tui.Frame.new((column + 1, frame.rows))
  part.put_frame(0, 0, frame)
  marked.put_frame(0, 0, part)
  for row in 0..frame.rows { marked.put(column, row, "|", tui.Style {}) }  // This keeps the blanks.
  marked.runs().map(runs => {
    var chars = runs.flat_map(run => {
      run.text.char_list().map(char => Drawn { char, is_highlighted: run.style.reverse })
    })

    chars.pop()
    chars
  })
}

fn cell_of(chars: [Drawn]) -> Cell {
  var marks = ""
  for each in chars[1..] {
    if not is_formatting(each.char) { marks.push_char(each.char) }
  }

  Cell { char: chars[0].char, marks, is_highlighted: chars[0].is_highlighted }
}

// Finds what each column holds by widening the frame one column at a time, which is slow.
fn measure_rows(frame: tui.Frame) -> List<List<Cell>> {
  var rows = List.filled(frame.rows, List<Cell>()), earlier = chars_before(frame, 0)
  for column in 0..frame.columns {
    later = chars_before(frame, column + 1)
    for at, edit cells in rows {
      // Half of a wide character was a blank, which the whole of it now replaces.
      is_wide = column > 0
        and later[at][earlier[at].size - 1].char != earlier[at][earlier[at].size - 1].char
      cell = cell_of(later[at][earlier[at].size - Int(is_wide)..])
      if is_wide { cells[column - 1] = Cell { ..cell, is_left_half: true } }
      cells.push(cell)
    }

    earlier = later
  }

  for edit cells in rows {
    cells.truncate((cells.find_last_where(cell => cell != Cell {}) else -1) + 1)
  }

  rows
}

// This is for a run in which no characters are joined.
fn cells_of(run: tui.Run) -> List<Cell> {
  var cells = List<Cell>()
  for grapheme in unicode.graphemes(run.text) {
    char = grapheme.char_list()[0]
    for remaining in reverse 0..tui.display_width(grapheme) {
      cells.push(Cell { char, is_left_half: remaining > 0, is_highlighted: run.style.reverse })
    }
  }

  cells
}

// A frame only gives out its text. Where characters join, that doesn't say if they share a cell.
fn has_joined_chars(text: Str) -> Bool {
  not text.is_ascii() and unicode.graphemes(text).any(grapheme => {
    grapheme.char_count() > 1
      or (tui.display_width(grapheme) == 0 and not is_formatting(grapheme.char_list()[0]))
  })
}

pub fn rows_of(frame: tui.Frame) -> List<List<Cell>> {
  texts = frame.runs()
  if texts.any(runs => runs.any(run => has_joined_chars(run.text))) {
    measure_rows(frame)
  } else {
    texts.map(runs => runs.flat_map(run => cells_of(run)))
  }
}

// Returns the cells that a program would fill with the text, or none if they don't fit in a row.
// Only a pane can say, as `Frame.put` joins characters differently. Controls aren't obeyed.
pub fn columns_of(text: Str, row_size: tui.Dimension) -> List<Cell>? {
  var pane = tui.Pane.new(min(2 * text.char_count() + 1, row_size), 1, 0)
  for char in text.chars {
    _ = pane.push("{if unicode.category(char) is :control { '\u{fffd}' } else { char }}")
  }

  if pane.lines_scrolled > 0 { return none }
  frame = pane.frame(0)
  rows = rows_of(frame)

  // The cursor is just past the text, unless that fills the row, when one more character wraps.
  (column, _) = frame.cursor else panic("the cursor is shown")
  _ = pane.push(" ")
  List.filled_by(column + pane.lines_scrolled, at => cell_in(rows[0], at))
}
