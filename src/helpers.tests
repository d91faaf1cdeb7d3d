import extra/tui
import ./grid { Grid }
import ./keys { Key }
import ./rules_file
import ./stations { Station }
import ./steps { Step }

// Returns what a terminal shows after this output, with the cursor where the output left it.
pub fn drawn(output: Str) -> Grid {
  var pane = tui.Pane.new(40, 8, 0)
  _ = pane.push(output.replace("\n", "\r\n").bytes)
  Grid.of(pane)
}

pub fn keys_named(names: Str) -> List<Key> {
  names.words().list().flat_map(name => keys.named(name) else panic("not a key"))
}

pub fn key(name: Str) -> Key { keys_named(name)[0] }

pub fn press(name: Str) -> Step { :key(key(name)) }

// Returns the first station in a rules file.
pub fn station_in(rules: Str) -> Station { rules_file.parse(rules).stations[0] }

// Two prompts that offer a value, as in "Heat [180]: ". `heat_default` is the fourth line.
pub fn offering_rules(heat_default: Str = "default heat cursor 7 3") -> Text {
  """
    screen Heat
      landmark cursor 1 Heat
      field heat cursor 13 6
      {heat_default}
    screen Speed
      landmark cursor 1 Speed
      field speed cursor 14 6
      default speed cursor 8 3
    station s
      on Speed
        edit 0-9 . backspace
        allow enter
        range speed 1 4
      on Heat
        edit 0-9 . backspace
        allow enter
        range heat 150 220
    """
}

// A menu and a form, whose keys say where they lead. `described` goes after Menu's description, and
// `allowed` after what the station may do there.
pub fn leading_rules(described: Str = "", allowed: Str = "") -> Text {
  """
    screen Status
      landmark 1 1 Status
    screen Oven
      landmark 1 1 Oven
      field heat 2 1 5
      leads 1 enter to Menu
    screen Error
      landmark 1 1 Error
    screen Menu
      landmark 1 1 Menu
      leads 2 to Status
      leads 1 to Oven Error
      {described}
    station s
      on Status
        allow b
      on Error
        allow b
      on Oven
        edit 0-9 backspace
        allow enter
        range heat 150 220
      on Menu
        allow 1 2
        {allowed}
    """
}

// Characters and what may be added to them. Some marks take a column, and some widen a character.
pub table Base | written: Str {
  latin        | "e"
  composed     | "é"
  thai         | "ข"
  hindi        | "क"
  wide         | "温"
  sign         | "⚠"
  emoji        | "👩"
  flag_half    | "🇩"
  jamo         | "\u{1100}"
}

pub table Mark | written: Str {
  acute        | "\u{301}"
  low_tone     | "\u{e48}"
  falling_tone | "\u{e49}"
  thai_am      | "\u{e33}"
  hindi_i      | "\u{93f}"
  virama       | "\u{94d}"
  circle       | "\u{20dd}"
  as_emoji     | "\u{fe0f}"
  joiner       | "\u{200d}"
  skin_tone    | "\u{1f3fd}"
  jamo_vowel   | "\u{1161}"
}

pub type Marks = List<Mark> where it.size <= 2
pub data Letter { base: Base, marks: Marks }
pub type Word = List<Letter> where 1 <= it.size <= 3

pub fn spelling(word: [Letter]) -> Text {
  word.map(letter => letter.base.written + letter.marks.map(mark => mark.written).join("")).join("")
}
