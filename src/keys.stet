// Keys, and their names in the rules and the report.
import extra/tui

pub type Key = tui.Keystroke

pub const enter = tui.Keystroke { key: :enter }
pub const escape = tui.Keystroke { key: :escape }
pub const backspace = tui.Keystroke { key: :backspace }

pub fn of_char(char: Char) -> Key { tui.Keystroke { key: :char(char) } }

// Returns the character that the key types, if it types one.
pub fn char_of(key: Key) -> Char? {
  if key.mods is :plain and key.key is :char(char) { char } else { none }
}

// Old terminals send Ctrl-H for Backspace. Enter arrives as Ctrl-J from some scanners, and when
// it's typed while the session is still starting.
pub fn canonical(key: Key) -> Key {
  match (key.mods, key.key) {
    (:ctrl, :char('h')) => backspace
    (:ctrl, :char('j' | 'm')) => enter
    else => key
  }
}

// Returns the keys that a word stands for: one, as in "f5", or a span, as in "0-9".
pub fn named(word: Str) -> List<Key>? {
  if word.bytes is [first, '-', last] and first < last {
    return List.filled_by(last - first + 1, offset => of_char(Char(u8(first + offset))))
  }

  [canonical(try tui.Keystroke.read(word))]
}

pub fn name_of(key: Key) -> Text {
  if char_of(key) is some(char) and char != ' ' { "{char}" } else { key.text() }
}

expect named("a-c") == [of_char('a'), of_char('b'), of_char('c')]
expect named("-") == [of_char('-')]
expect named("ctrl+h") == [backspace]
expect named(each("ctrl+j", "ctrl+m")) == [enter]
expect named(each("9-0", "entre", "")) is none
expect name_of(of_char('Q')) == "Q"
