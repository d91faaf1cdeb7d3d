// Reads a rules file, whose format README.md gives. Anything doubtful is a mistake, since a line
// that was skipped or misread could leave a station with more than it should have.
import shlex
import ./fields { Default, Field, Limit, Row, Width }
import ./keys { Key }
import ./landmarks { Landmark, LandmarkRow }
import ./measuring
import ./numbers { Number, Range }
import ./stations { Lead, Region, Rules, Screen, Station }

const max_dimension = 0xffff  // A terminal's size has 16 bits.
const too_wide = "that runs off the right of the screen"

pub data Mistake { line_number: Int, message: Text }

// A Mistake that hasn't been given its line yet.
data Problem { message: Text }

fn problem(message: Str) -> Problem { Problem { message } }

// Reads a row, a column or a size, all of which the file counts from 1.
fn count(word: Str, what: Str, most: Int) -> Width {
  if word.parse_digits(10) is some(n) and 1 <= n <= most { return Width(n) }
  fail problem("the {what} has to be from 1 to {most}")
}

fn number(word: Str) -> Number {
  numbers.parse(word) else fail problem("{word} isn't a number")
}

fn duration(word: Str) -> Duration {
  if word.strip_suffix("ms")?.parse_digits(10) is some(ms) { return Duration.from_ms(ms) }
  fail problem("expected a time in milliseconds, such as 100ms")
}

fn row_in(rules: Rules, word: Str) -> Row {
  if word == "cursor" { :cursor } else { :fixed(count(word, "row", rules.rows) - 1) }
}

fn landmark_row_in(rules: Rules, word: Str) -> LandmarkRow {
  if word == "any" { return :any }
  match row_in(rules, word) {
    :fixed(row) => :fixed(row)
    :cursor => :cursor
  }
}

// Reads the column at which something of this width starts.
fn column_in(rules: Rules, word: Str, width: Int) -> u16 {
  column = count(word, "column", rules.columns) - 1
  if column + width > rules.columns { fail problem(too_wide) }
  column
}

// Reads the words at the end of a line, which may come in any order.
fn flags_in(words: [Text], known: [Str]) -> Set<Text> {
  var flags = Set<Text>()
  for word in words {
    if not known.has(word) {
      fail problem("only `{known.join("`, `")}` can come at the end of this line")
    }

    if flags.has(word) { fail problem("`{word}` is already on this line") }
    flags.add(word)
  }

  flags
}

// Reads what follows `leads`. The screens may be described later, so they aren't looked up yet.
fn lead_in(screen: Screen, words: [Text]) -> Lead {
  to = words.find_where(word => word == "to") else fail problem("expected `leads KEYS to SCREENS`")
  lead = Lead { keys: keys_in(words[..to]), screens: Set.of(words[to + 1..]).keys() }
  if lead.keys.is_empty() { fail problem("expected a key before `to`") }
  if lead.screens.is_empty() { fail problem("expected a screen after `to`") }
  if lead.screens.has(screen.name) { fail problem("{screen.name} can't lead to itself") }
  for at, key in lead.keys {
    if lead.keys[..at].has(key) or screen.leads.any(earlier => earlier.keys.has(key)) {
      fail problem("{keys.name_of(key)} already has `leads` on this screen")
    }
  }

  lead
}

fn add_description(edit screen: Screen, rules: Rules, words: [Text]) {
  match words {
    ["landmark", row, column, text, ..] => {
      cells = measuring.columns_of(text, rules.columns) else fail problem(too_wide)
      if cells.all(cell => "{cell.char}".is_blank()) { fail problem("a landmark can't be blank") }
      screen.landmarks.push(Landmark {
        row: landmark_row_in(rules, row),
        column: column_in(rules, column, cells.size),
        text: cells,
        is_highlighted: flags_in(words[4..], ["highlighted"]).has("highlighted"),
      })
    }
    ["field", name, row, column, size, ..] => {
      if screen.fields.any(field => field.name == name) {
        fail problem("{name} is already a field")
      }

      width = count(size, "width", rules.columns)
      flags = flags_in(words[5..], ["overtype", "whole-line", "zero-padded"])
      screen.fields.push(Field {
        name,
        row: row_in(rules, row),
        column: column_in(rules, column, width),
        width,
        overtypes: flags.has("overtype"),
        is_whole_line: flags.has("whole-line"),
        is_zero_padded: flags.has("zero-padded"),
      })
    }
    ["default", name, row, column, size] => {
      edit field = screen.fields.first_where(each => each.name == name)
        else fail problem("this screen has no field {name} yet")
      if field.default is not none { fail problem("{name} already has a default") }
      width = count(size, "width", rules.columns)
      field.default = Default {
        row: row_in(rules, row),
        column: column_in(rules, column, width),
        width,
      }
    }
    ["one-key"] => screen.is_one_key = true
    ["leads", ..] => screen.leads.push(lead_in(screen, words[1..]))
    else => fail problem(
      "expected `landmark ROW COLUMN TEXT`, `field NAME ROW COLUMN WIDTH`, "
        + "`default FIELD ROW COLUMN WIDTH`, `leads KEYS to SCREENS` or `one-key`"
    )
  }
}

fn keys_in(words: [Text]) -> List<Key> {
  words.flat_map(word => keys.named(word) else fail problem("{word} isn't a key"))
}

// Editing keys skip the range check, so the ones that usually submit can't be among them.
fn edit_keys_in(words: [Text]) -> List<Key> {
  listed = keys_in(words)
  for key in listed {
    can_edit = (key.mods is :plain
        and key.key is :char(_) | :backspace | :delete | :left | :right | :home | :end)
      or (key.mods is :ctrl and key.key is :char('a' | 'e' | 'k' | 'u' | 'w'))
    if not can_edit { fail problem("{keys.name_of(key)} can't be an editing key") }
  }

  listed
}

fn unlisted_keys_in(screen: Screen, words: [Text]) -> List<Key> {
  listed = keys_in(words)
  for key in listed {
    if screen.move_keys.has(key) or screen.submit_keys.has(key) or screen.cancel_keys.has(key) {
      fail problem("{keys.name_of(key)} is already listed for this screen")
    }
  }

  listed
}

fn set_limit(edit screen: Screen, rules: Rules, name: Str, limit: Limit) {
  edit field = screen.fields.first_where(each => each.name == name)
    else fail problem("this screen has no field {name}")
  if field.limit is not :locked { fail problem("{name} already has a limit") }

  // Only the column after a field shows that the cursor, or a digit, has gone past its end.
  if limit is :within(_) and Int(field.column) + field.width == rules.columns {
    fail problem("{name} needs a column after it to have a range, so narrow it or widen `size`")
  }

  field.limit = limit
}

fn add_permission(edit screen: Screen, rules: Rules, words: [Text]) {
  match words {
    ["allow", _, ..] => screen.submit_keys += unlisted_keys_in(screen, words[1..])
    ["move", _, ..] => screen.move_keys += unlisted_keys_in(screen, words[1..])
    ["cancel", _, ..] => screen.cancel_keys += unlisted_keys_in(screen, words[1..])
    ["edit", _, ..] => screen.edit_keys += edit_keys_in(words[1..])
    ["range", name, low, high] => {
      range = Range { low: number(low), high: number(high) }
      if range.low > range.high { fail problem("{low} is above {high}") }
      set_limit(edit screen, rules, name, :within(range))
    }
    ["free", name] => set_limit(edit screen, rules, name, :free)
    ["hide", "all"] => screen.is_covered = true
    ["hide", row, column, size] => {
      width = count(size, "width", rules.columns)
      screen.hidden.push(Region {
        row: count(row, "row", rules.rows) - 1,
        column: column_in(rules, column, width),
        width,
      })
    }
    else => fail problem(
      "expected `allow|move|cancel|edit KEYS`, `range FIELD LOW HIGH`, "
        + "`free FIELD`, `hide ROW COLUMN WIDTH` or `hide all`"
    )
  }
}

// The screens are described first, and each station starts with its own copy of all of them.
type Reader {
  rules: Rules = Rules {},
  screens: List<Screen> = [],
  stations: List<Station> = [],
  opened: List<Size> = [],  // The screens that the last station has named with `on`, in order.
  destinations: List<(Int, Text)> = [],  // Each screen that `leads` names, after its line's number.
}

fn Reader.add_setting(edit self, words: [Text]) {
  match words {
    ["size", columns, rows] => {
      @rules.columns = count(columns, "width", max_dimension)
      @rules.rows = count(rows, "height", max_dimension)
    }
    ["quiet", time] => @rules.pacing.quiet = duration(time)
    ["pace", time] => @rules.pacing.pace = duration(time)
    ["patience", time] => @rules.pacing.patience = duration(time)
    ["give-up", time] => @rules.pacing.give_up = duration(time)
    ["timing-only"] => @rules.pacing.is_by_timing = true
    else => fail problem("expected a setting or `screen NAME`")
  }
}

// A description with no landmark would match everything, and no screen would be unknown.
fn Reader.end_description(self) {
  if @screens.last() is some(screen) and screen.landmarks.is_empty() {
    fail problem("the screen before this, {screen.name}, has no landmark")
  }
}

fn Reader.add_line(edit self, line_number: Int, words: [Text]) {
  match words {
    [] => {}
    ["screen", name] => {
      @end_description()
      if not @stations.is_empty() { fail problem("screens have to come before stations") }
      if @screens.any(screen => screen.name == name) { fail problem("{name} is already a screen") }
      @screens.push(Screen { name, landmarks: [] })
    }
    ["station", name] => {
      @end_description()
      if @stations.any(each => each.name == name) { fail problem("{name} is already a station") }

      @stations.push(Station { name, screens: @screens })
      @opened.clear()
    }
    ["on", name] => {
      edit station = @stations.last() else fail problem("expected `station NAME` first")
      index = @screens.find_where(screen => screen.name == name)
        else fail problem("there's no screen {name}")
      if @opened.has(index) { fail problem("this station already has {name}") }
      @opened.push(index)
      station.screens[index].is_granted = true
      station.screens[index].is_covered = false
    }
    else => {
      if edit @stations.last() is some(station) {
        index = @opened.last() else fail problem("expected `on SCREEN`")
        add_permission(edit station.screens[index], @rules, words)
      } else if edit @screens.last() is some(screen) {
        add_description(edit screen, @rules, words)
        if words[0] == "leads" and screen.leads.last() is some(lead) {
          for name in lead.screens { @destinations.push((line_number, name)) }
        }
      } else {
        @add_setting(words)
      }
    }
  }
}

pub fn parse(text: Str) -> Rules {
  var reader = Reader {}
  lines = text.lines()
  for index, line in lines {
    line_number = index + 1
    words = shlex.split(line, skip_comments: true)
      else fail Mistake { line_number, message: "a quote is left open" }
    reader.add_line(line_number, words) catch e { fail Mistake { line_number, message: e.message } }
  }

  for (line_number, name) in reader.destinations {
    if not reader.screens.any(screen => screen.name == name) {
      fail Mistake { line_number, message: "there's no screen {name}" }
    }
  }

  if reader.stations.is_empty() {
    fail Mistake { line_number: max(lines.size, 1), message: "there's no station" }
  }

  Rules { ..reader.rules, stations: reader.stations }
}
