import ./helpers { drawn, key, keys_named, offering_rules }
import ./pacing { Pacing }
import ./grid

const screens = """
  size 40 8  # a comment
  screen "Oven form"
    landmark 1 3 OVEN
    landmark any 1 Save highlighted
    field heat 2 7 4
    field note cursor 7 9 overtype
  screen Service
    landmark cursor 1 Service
  """

fn mistake_in(text: Str) -> Text {
  _ = parse(text) catch e { return "{e.line_number}: {e.message}" }
  "no mistake"
}

test "each station gets every description, and only its own permissions" {
  rules = parse(
    screens + """

      station baker
        on "Oven form"
          edit 0-2 backspace
          allow enter "#"
          move tab
          cancel esc
          range heat -1.5 220
          free note
          hide 3 2 10
      station visitor
      """
  )

  expect rules.columns == 40 and rules.rows == 8
  [baker, visitor] = rules.stations else panic("there are two stations")
  expect baker.screens[0] == Screen {
    name: "Oven form",
    landmarks: [
      Landmark {
        row: :fixed(0),
        column: 2,
        text: "OVEN".char_list().map(char => grid.Cell { char }),
      },
      Landmark {
        row: :any,
        column: 0,
        text: "Save".char_list().map(char => grid.Cell { char }),
        is_highlighted: true,
      },
    ],
    fields: [
      Field {
        name: "heat",
        row: :fixed(1),
        column: 6,
        width: 4,
        limit: :within(Range { low: -1.5, high: 220 }),
      },
      Field { name: "note", row: :cursor, column: 6, width: 9, overtypes: true, limit: :free },
    ],
    edit_keys: keys_named("0 1 2 backspace"),
    move_keys: [key("tab")],
    submit_keys: keys_named("enter #"),
    cancel_keys: [key("esc")],
    is_granted: true,
    is_covered: false,
    hidden: [Region { row: 2, column: 1, width: 10 }],
  }

  expect baker.screens[1].submit_keys.is_empty()
  expect visitor.screens.map(screen => screen.name) == ["Oven form", "Service"]
  expect visitor.screens[0].submit_keys.is_empty()
  expect visitor.screens[0].fields.all(field => field.limit is :locked)
}

test "a field's words may come in any order, but only once" {
  words = List.filled_by(each(0..4), _ => each("overtype", "whole-line", "zero-padded"))
  text = "screen A\nlandmark 1 1 A\nfield f 2 1 4 {words.join(" ")}\nstation s"
  if words.any(word => words.count(other => other == word) > 1) {
    expect mistake_in(text).ends_with("is already on this line")
    return
  }

  field = parse(text).stations[0].screens[0].fields[0]
  expect field.overtypes == words.has("overtype")
  expect field.is_whole_line == words.has("whole-line")
  expect field.is_zero_padded == words.has("zero-padded")
}

test "the ends of a range may have leading zeros" {
  rules = parse("{screens}\nstation s\non 'Oven form'\nrange heat -01 0220")
  expect rules.stations[0].screens[0].fields[0].limit == :within(Range { low: -1, high: 220 })
}

test "the pacing can be set" {
  expect parse("quiet 5ms\npace 250ms\npatience 3000ms\ntiming-only\nstation s").pacing
    == Pacing { quiet: 5ms, pace: 250ms, patience: 3s, is_by_timing: true }
  expect mistake_in("pace 5") == "1: expected a time in milliseconds, such as 100ms"
  expect parse("station s").pacing.give_up == 10s
  expect parse("give-up 2000ms\nstation s").pacing == Pacing { give_up: 2s }
  expect mistake_in("give-up 5") == "1: expected a time in milliseconds, such as 100ms"
}

test "mistakes in a description" {
  expect mistake_in("") == "1: there's no station"
  expect mistake_in("size 0 24") == "1: the width has to be from 1 to 65535"
  expect mistake_in("screen \"A") == "1: a quote is left open"
  expect mistake_in("screen A\nstation s") == "2: the screen before this, A, has no landmark"
  expect mistake_in("screen A\nlandmark 25 1 x") == "2: the row has to be from 1 to 24"
  expect mistake_in("screen A\nlandmark 1 80 xy") == "2: that runs off the right of the screen"
  expect mistake_in("screen A\nlandmark 1 1 ' '") == "2: a landmark can't be blank"
  expect mistake_in("screen A\nlandmark 1 1 \u{301}") == "2: a landmark can't be blank"
  expect mistake_in("screen A\nlandmark 1 1 MAIN MENU")
    == "2: only `highlighted` can come at the end of this line"
  expect mistake_in("screen A\nfield f 1 1 4 padded")
    == "2: only `overtype`, `whole-line`, `zero-padded` can come at the end of this line"
  expect mistake_in("{screens}\nscreen Service") == "9: Service is already a screen"
  expect mistake_in("{screens}\nstation s\nscreen B") == "10: screens have to come before stations"
}

fn menu_with(line: Str) -> Text {
  """
    screen Oven
      landmark 1 1 Oven
    screen Menu
      landmark 1 1 Menu
      leads 2 to Status
      {line}
    screen Status
      landmark 1 1 Status
      leads 2 to Menu
    screen to
      landmark 1 1 To
    station s
    """
}

test "`leads` may name earlier and later screens, and allows nothing" {
  menu = parse(menu_with("leads 0-1 enter to Oven to Status Oven")).stations[0].screens[1]
  expect menu == Screen {
    name: "Menu",
    landmarks: menu.landmarks,
    leads: [
      Lead { keys: [key("2")], screens: ["Status"] },
      Lead { keys: keys_named("0 1 enter"), screens: ["Oven", "to", "Status"] },
    ],
  }
}

test "mistakes in `leads`" {
  (line, message) = each(
    ("leads 3 to Nowhere", "there's no screen Nowhere"),
    ("leads 3 to Oven Nowhere", "there's no screen Nowhere"),
    ("leads 3 to Menu", "Menu can't lead to itself"),
    ("leads 3 to Oven Menu", "Menu can't lead to itself"),
    ("leads 3 to", "expected a screen after `to`"),
    ("leads to Status", "expected a key before `to`"),
    ("leads 3 Status", "expected `leads KEYS to SCREENS`"),
    ("leads", "expected `leads KEYS to SCREENS`"),
    ("leads entre to Oven", "entre isn't a key"),
    ("leads 2 to Oven", "2 already has `leads` on this screen"),
    ("leads 0-9 to Oven", "2 already has `leads` on this screen"),
    ("leads enter ctrl+j to Oven", "enter already has `leads` on this screen"),
  )

  expect mistake_in(menu_with(line)) == "6: {message}"
}

test "`default` gives a field the cells where its value is offered" {
  (line, expected) = each<(Str, Default?)>(
    ("default heat cursor 7 3", Default { row: :cursor, column: 6, width: 3 }),
    ("default heat 24 78 3", Default { row: :fixed(23), column: 77, width: 3 }),
    ("", none),
  )

  expect parse(offering_rules(line)).stations[0].screens[0].fields[0].default == expected
}

test "no description that's accepted matches an empty screen" (text: Text) {
  landmark = shlex.quote(each("", " ", "\u{301}", " \u{fe0f}") + text)
  rules = parse("screen A\nlandmark 1 1 {landmark}\nstation s") catch _ { return }
  expect rules.stations[0].matching(drawn("")).is_empty()
}

test "mistakes in a station" {
  oven = "{screens}\nstation s\non 'Oven form'"
  expect mistake_in("{oven}\non Oven") == "11: there's no screen Oven"
  expect mistake_in("{oven}\non 'Oven form'") == "11: this station already has Oven form"
  expect mistake_in("{oven}\nallow entre") == "11: entre isn't a key"
  expect mistake_in("{oven}\nedit enter") == "11: enter can't be an editing key"
  expect mistake_in("{oven}\nallow 1\ncancel 0-9") == "12: 1 is already listed for this screen"
  expect mistake_in("{oven}\nrange heat 9 1") == "11: 9 is above 1"
  expect mistake_in("{oven}\nrange heat 1 1e3") == "11: 1e3 isn't a number"
  expect mistake_in("{oven}\nrange hot 1 9") == "11: this screen has no field hot"
  expect mistake_in("{oven}\nrange heat 1 9\nfree heat") == "12: heat already has a limit"
  expect mistake_in("{oven}\nstation t\nallow 1") == "12: expected `on SCREEN`"
  expect mistake_in("{oven}\nstation s") == "11: s is already a station"
}

test "only a field without a range may reach the last column" {
  form = "screen A\nlandmark 1 1 A\nfield heat 1 78 3\nstation s\non A"
  expect mistake_in("{form}\nfree heat") == "no mistake"
  expect mistake_in("size 81 24\n{form}\nrange heat 1 9") == "no mistake"
  expect mistake_in("{form}\nrange heat 1 9")
    == "6: heat needs a column after it to have a range, so narrow it or widen `size`"
}

test "a damaged file is read or refused, without a panic" (position: u16, inserted: Text) {
  var text = "{screens}\nstation s\non 'Oven form'\nrange heat 1 9\nallow a-z"
  text.insert(Int(position) % text.size, inserted)
  _ = mistake_in(text)
}
