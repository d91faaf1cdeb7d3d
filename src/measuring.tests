import ./cursors { Position }
import ./helpers { drawn }
import ./pictures

// Text that's wide, has no width, joins its neighbor or changes the style.
table Piece | output: Str {
  letter    | "a"
  space     | " "
  wide      | "温"
  accent    | "\u{301}"
  joiner    | "\u{200d}"
  emoji     | "👩"
  heart     | "❤"
  as_emoji  | "\u{fe0f}"
  flag_half | "🇩"
  prefix    | "\u{600}"
  jamo      | "\u{1100}"
  vowel     | "\u{1161}"
  reverse   | "\u{1b}[7m"
  plain     | "\u{1b}[m"
  back      | "\u{8}"
  skip      | "\u{1b}[C"
}

type Pieces = List<Piece> where it.size <= 8

// If these slipped, a landmark would be missed, or a value read from the wrong cells.
test "what's drawn at a column is found there, whatever is to its left" (pieces: Pieces) {
  shown = drawn("{pieces.map(piece => piece.output).join("")}\u{1b}[m\u{1b}[1;21H180")
  expect shown.chars(0, 19, 5) == " 180 ".char_list()
  expect shown.cursor == :visible(Position { row: 0, column: 23 })
}

test "cells stay apart even if their characters would join" {
  shown = drawn("👩❤\u{8}\u{200d}\u{1b}[1;9H\u{1b}[7m温\u{1b}[m 180")
  expect pictures.of(shown) == ["👩👩\u{200d}❤     温温 180"]
  expect shown.cell(0, 8).is_highlighted and not shown.cell(0, 10).is_highlighted
}

test "a text has a cell for each of its columns, if it fits in the row" {
  text = each("abc", "a  ", "a温", "ข้าว", "कमी", "⚠\u{fe0f} ", "a\r\u{1b}")
  expect columns_of(text, each(3, 4, 80))?.size == 3
  expect columns_of(text, 2) is none
}
