import extra/tui
import ./helpers { Marks, Word, drawn, spelling }
import ./measuring

fn mark(row: LandmarkRow, column: u16, text: Str) -> Landmark {
  Landmark { row, column, text: measuring.columns_of(text, 40) else panic("it fits") }
}

test "a landmark has to be exactly in its place" {
  shown = drawn("\n  MAIN MENU")
  expect mark(:fixed(1), 2, "MAIN MENU").is_on(shown)
  expect mark(:fixed(1), 7, "MENU  ").is_on(shown)
  expect not mark(:fixed(0), 2, "MAIN MENU").is_on(shown)
  expect not mark(:fixed(1), 1, "MAIN MENU").is_on(shown)
  expect not mark(:fixed(1), 2, "MAIN MENUS").is_on(shown)
  expect not mark(:fixed(99), 2, "MAIN").is_on(shown)
}

test "what was overwritten or cleared is no landmark" {
  expect not mark(:fixed(0), 0, "MAIN").is_on(drawn(each("MAIN\rP", "MAIN\u{1b}[2J")))
}

test "a landmark may be on the cursor's row, or on any" {
  shown = drawn("Speed: 5\nHeat: ")
  expect mark(:cursor, 0, "Heat:").is_on(shown)
  expect not mark(:cursor, 0, "Speed:").is_on(shown)
  expect mark(:any, 0, "Speed:").is_on(shown)
  expect not mark(:any, 1, "Speed:").is_on(shown)
  expect mark(:cursor, 0, "Heat:").is_on(drawn("Heat: \u{1b}[?25l"))
}

// Ways to move the cursor, or the text under it.
table Move | output: Str {
  down     | "\n"
  up       | "\u{1b}M"
  home     | "\u{1b}[H"
  corner   | "\u{1b}[9;99H"
  fill_row | "\u{1b}[99Gb"
  letter   | "a"
  save     | "\u{1b}7"
  restore  | "\u{1b}8"
  region   | "\u{1b}[2;4r"
  origin   | "\u{1b}[?6h"
  insert   | "\u{1b}[L"
  switch   | "\u{1b}[?1049h"
  back     | "\u{1b}[?1049l"
}

type Moves = List<Move> where it.size <= 6

test "hiding the cursor changes no landmark, wherever it is and wherever the output stops" (
  moves: Moves,
) {
  output =
    concat(["a\nb\nc\nd\u{1b}[2H", moves.map(move => move.output).join(""), "\u{1b}]0;\u{7}温"])
  var visible = tui.Pane.new(8, 5, 0), hidden = tui.Pane.new(8, 5, 0)
  _ = hidden.push("\u{1b}[?25l")
  for byte in output.replace("\n", "\r\n") {
    _ = (visible.push([byte]), hidden.push([byte]))
    (expected, found) = (Grid.of(visible), Grid.of(hidden))
    for text in ["a", "b", "c", "d"] {
      for landmark in [mark(:cursor, 0, text), mark(:fixed(1), 0, text), mark(:any, 0, text)] {
        expect landmark.is_on(found) == landmark.is_on(expected)
      }
    }
  }
}

test "half of a character doesn't take a hidden cursor to the next row" {
  var pane = tui.Pane.new(4, 2, 0)
  _ = pane.push(concat(["\u{1b}[?25lOven", "温".bytes[..each(1, 2)]]))
  expect mark(:cursor, 0, "Oven").is_on(Grid.of(pane))
}

test "a highlighted landmark needs reverse video" {
  chosen = Landmark { ..mark(:any, 0, "Service"), is_highlighted: true }
  expect chosen.is_on(drawn("Oven\n\u{1b}[7mService"))
  expect not chosen.is_on(drawn("\u{1b}[7mOven\u{1b}[m\nService"))
}

test "wide characters, accents and line drawing keep the columns right" {
  expect mark(:fixed(0), 5, "OK")
    .is_on(drawn(each("温度 OK", "e\u{301}tat OK", "\u{1b}(0lqqk\u{1b}(B OK")))
  expect mark(:fixed(0), 0, "温度").is_on(drawn("温度"))
}

test "a landmark matches only where each character has the same marks, in the same order" (
  word: Word,
  marks: Marks,
) {
  landmark = mark(:fixed(0), 1, spelling(word))
  expect landmark.is_on(drawn("[{spelling(word)}]"))
  for at, letter in word {
    for other in [marks, letter.marks + marks, letter.marks.reversed(), []] {
      changed =
        spelling(word[..at]) + letter.base.written + other.map(each => each.written).join("")
      shown = drawn("[{changed}{spelling(word[at + 1..])}]")
      expect landmark.is_on(shown) == (other == letter.marks)
    }
  }
}

test "é as one character isn't e with a mark" {
  expect not mark(:fixed(0), 0, "é").is_on(drawn("e\u{301}"))
  expect not mark(:fixed(0), 0, "e\u{301}").is_on(drawn("é"))
}

test "a zero-width space is no mark, and hides none" {
  other_row = each("", "\nข้าว")
  expect mark(:fixed(0), 0, each("ab", "a\u{200b}b")).is_on(drawn("a\u{200b}b\u{200b}{other_row}"))
  expect not mark(:fixed(0), 0, "a").is_on(drawn("a\u{200b}\u{301}{other_row}"))
}
