// Input fields. A value is read from the screen, and isn't worked out from the keys, so it doesn't
// matter how it was edited. The rules for editing see to it that the screen shows all of it.
import ./cursors { Position }
import ./grid { Grid }
import ./keys { Key }
import ./numbers { Range }
import ./refusals { Refusal }

pub type Width = u16 where it >= 1

// Where a field or its default is. One on the cursor's row is nowhere while the cursor is hidden.
pub type Row = fixed(u16) | cursor

pub spec fn Row.is_at(self, shown: Grid, row: Int) -> Bool {
  match self {
    :fixed(fixed) => row == fixed
    :cursor => shown.cursor is :visible(cursor) and row == cursor.row
  }
}

pub fn Row.number(self, shown: Grid) -> u16? {
  match self {
    :fixed(row) => row
    :cursor => if shown.cursor is :visible(cursor) { cursor.row } else { none }
  }
}

// What a station may put in a field.
pub type Limit = locked | free | within(Range)

// The cells where the program shows the value that a bare Enter keeps.
pub data Default { row: Row, column: u16, width: Width }

pub data Field {
  name: Text,
  row: Row,
  column: u16,
  width: Width,
  overtypes: Bool = false,       // Typing replaces a character, and pushes none along.
  is_whole_line: Bool = false,   // The program doesn't stop reading a line at a space.
  is_zero_padded: Bool = false,  // The program reads 0200 as 200, and not as octal.
  default: Default? = none,
  limit: Limit = :locked,
}

// The spec functions say what the rules mean, for the claims here and in judge.stet. They call none
// of the code, so that a slip in it can't change them too.

pub spec fn Field.is_entered(self, shown: Grid) -> Bool {
  shown.cursor is :visible(cursor)
    and @row.is_at(shown, cursor.row)
    and @column <= cursor.column <= @column + @width
}

spec fn Field.box(self, shown: Grid, row: Int) -> [Char] {
  range_list(0, @width).map(offset => shown.drawn_at(row, @column + offset).char)
}

// Whether the number goes on outside the box.
spec fn Field.spills(self, shown: Grid, row: Int) -> Bool {
  before = shown.drawn_at(row, @column - 1).char
  after = shown.drawn_at(row, @column + @width).char
  '0' <= before <= '9' or before == '-' or '0' <= after <= '9' or after == '.'
}

spec fn spaced(cells: [Char]) -> [u8] {
  cells.flat_map(char => if char == '_' { " ".bytes } else { "{char}".bytes })
}

spec fn Field.takes_value(self, range: Range, value: [u8]) -> Bool {
  range.holds(value) and (@is_zero_padded or not numbers.is_zero_led(value))
}

spec fn Field.shows_within(self, shown: Grid, row: Int, range: Range) -> Bool {
  not @spills(shown, row) and @takes_value(range, spaced(@box(shown, row)).trim())
}

// Whether the field has no range, or shows a number that's in it.
pub spec fn Field.is_in_range(self, shown: Grid) -> Bool {
  :within(range) = @limit else return true
  match @row {
    :fixed(row) => @shows_within(shown, row, range)
    :cursor => shown.cursor is :visible(cursor) and @shows_within(shown, cursor.row, range)
  }
}

// Whether nothing is typed in this field, which has the cursor.
pub spec fn Field.is_blank(self, shown: Grid) -> Bool {
  shown.cursor is :visible(cursor)
    and not @spills(shown, cursor.row)
    and spaced(@box(shown, cursor.row)).trim().size == 0
}

spec fn Field.shows_something(self, shown: Grid, row: Int) -> Bool {
  any char in @box(shown, row) { char is not ' ' | '_' }
}

// The default's cells as a field with the same limit, if they hold anything but padding.
pub spec fn Field.offered(self, shown: Grid) -> Field? {
  cells = @default else return none
  moved = Field { ..self, row: cells.row, column: cells.column, width: cells.width }
  has_value = match cells.row {
    :fixed(row) => moved.shows_something(shown, row)
    :cursor => shown.cursor is :visible(cursor) and moved.shows_something(shown, cursor.row)
  }

  if has_value { moved } else { none }
}

// Whether a line may be this field's value.
pub spec fn Field.takes_line(self, line: Str) -> Bool {
  if line.chars.remaining().has(' ') and not @is_whole_line { return false }
  match @limit {
    :locked => false
    :free => line.char_count() <= @width
    :within(range) => line.char_count() <= @width and @takes_value(range, line)
  }
}

// Whether a character may be typed at this offset in a field that has a range.
spec fn Field.takes_char(
  self,
  shown: Grid,
  row: Int,
  offset: Int,
  char: Char,
  range: Range,
) -> Bool {
  cells = @box(shown, row)
  if not 0 <= offset < cells.size or char is not '0'..='9' | '.' | '-' { return false }
  if not @overtypes and cells[cells.size - 1] is not ' ' | '_' { return false }
  typed = if @overtypes {
    cells.with_item_at(offset, char)
  } else {
    cells[..offset] + [char] + cells[offset..cells.size - 1]
  }

  is_filled =
    offset == cells.size - 1 or (not @overtypes and typed[cells.size - 1] is not ' ' | '_')
  not is_filled or (not @spills(shown, row) and @takes_value(range, spaced(typed).trim()))
}

// Whether an editing key may go to this field, which has the cursor.
pub spec fn Field.takes_edit(self, shown: Grid, key: Key) -> Bool {
  :within(range) = @limit else return @limit is :free
  :visible(cursor) = shown.cursor else return false
  offset = cursor.column - @column
  match key.key {
    :char(char) if key.mods is :plain => @takes_char(shown, cursor.row, offset, char, range)
    :left | :backspace => offset > 0 or @is_in_range(shown)
    :right => offset < @width - 1 or @is_in_range(shown)
    else => true
  }
}

// Programs fill the unused part of a field with these.
pub fn is_padding(char: Char) -> Bool { char is ' ' | '_' }

fn without_padding(chars: [Char]) -> Text {
  claim result.bytes == spaced(chars).trim()

  var text = ""
  for at, char in chars {
    invariant text.bytes == spaced(chars[..at])

    text.push_char(if is_padding(char) { ' ' } else { char })
  }

  text.trim()
}

// The cursor is still in a field when it's just past the last cell, where filling it leaves it.
pub fn Field.has_cursor(self, shown: Grid) -> Bool {
  claim result == @is_entered(shown)

  shown.cursor is :visible(cursor)
    and @row.number(shown) == cursor.row
    and 0 <= Int(cursor.column) - @column <= @width
}

// Returns what the field shows, or none if it can't be found or its number runs out of its box.
pub fn Field.value(self, shown: Grid) -> Text? {
  row = try @row.number(shown)
  before = shown.cell(row, Int(@column) - 1).char
  after = shown.cell(row, Int(@column) + @width).char
  if before is '0'..='9' | '-' or after is '0'..='9' | '.' { return none }
  without_padding(shown.chars(row, @column, @width))
}

pub fn Field.value_refusal(self, range: Range, value: Str) -> Refusal? {
  claim (result is none) == @takes_value(range, value)

  number = numbers.parse(value) else return :bad_value(@name, value, :not_a_number)
  if numbers.has_leading_zero(value) and not @is_zero_padded {
    return :bad_value(@name, value, :leading_zero)
  }

  if range.low <= number <= range.high {
    none
  } else {
    :bad_value(@name, value, :out_of_range(range))
  }
}

// Returns why what the field shows mustn't be submitted.
pub fn Field.submit_refusal(self, shown: Grid) -> Refusal? {
  claim (result is none) == @is_in_range(shown)

  :within(range) = @limit else return none
  value = @value(shown) else return :unreadable(@name)
  @value_refusal(range, value)
}

// Returns the field as it would be in its default's cells, or none if nothing is offered there.
pub fn Field.offer(self, shown: Grid) -> Field? {
  claim result == @offered(shown)

  cells = try @default
  row = try cells.row.number(shown)
  if shown.chars(row, cells.column, cells.width).all(char => is_padding(char)) { return none }
  Field { ..self, row: cells.row, column: cells.column, width: cells.width }
}

fn Field.typing_refusal(self, shown: Grid, cursor: Position, char: Char, range: Range) -> Refusal? {
  require shown.cursor == :visible(cursor) and @has_cursor(shown)
  claim (result is none) == @takes_char(shown, cursor.row, cursor.column - @column, char, range)

  cells = shown.chars(cursor.row, @column, @width)
  offset = Int(cursor.column) - @column
  last = cells.size - 1
  if not numbers.is_number_char(char) { return :bad_value(@name, "{char}", :not_a_number) }

  // No digit may go, or be pushed, beyond the box, where the program has it and the screen doesn't.
  if offset > last or not (@overtypes or is_padding(cells[last])) { return :full(@name) }

  // Some programs submit a field as soon as it fills up.
  fills = offset == last or (not @overtypes and not is_padding(cells[last - 1]))
  if not fills { return none }
  if @value(shown) is none { return :unreadable(@name) }
  @value_refusal(range, without_padding(cells[..offset] + [char] + cells[offset..last]))
}

// Returns why a whole line mustn't be given as this field's value.
pub fn Field.line_refusal(self, line: Str) -> Refusal? {
  claim (result is none) == @takes_line(line)

  if @limit is :locked { return :locked(@name) }
  if line.char_list().has(' ') and not @is_whole_line { return :has_space(@name) }
  if line.char_count() > @width { return :full(@name) }
  if @limit is :within(range) { @value_refusal(range, line) } else { none }
}

// Returns why an editing key mustn't go to this field.
pub fn Field.edit_refusal(self, shown: Grid, key: Key) -> Refusal? {
  require @has_cursor(shown)
  claim (result is none) == @takes_edit(shown, key)
  claim if @limit is :locked { result is not none }

  range = match @limit {
    :locked => return :locked(@name)
    :free => return none
    :within(range) => range
  }

  :visible(cursor) = shown.cursor else panic("the field has the cursor")
  if keys.char_of(key) is some(char) { return @typing_refusal(shown, cursor, char, range) }

  // Stepping over an edge takes some programs to the next field, which submits this one.
  offset = Int(cursor.column) - @column
  may_leave =
    (offset == 0 and key.key is :left | :backspace) or (offset >= @width - 1 and key.key is :right)
  if may_leave and @submit_refusal(shown) is not none { :at_edge(@name) } else { none }
}
