import ./helpers { drawn, keys_named, offering_rules, press, station_in }
import ./landmarks { Landmark }
import ./measuring
import ./numbers { Range }

fn titled(title: Str, allowed: Str) -> Screen {
  text = measuring.columns_of(title, 40) else panic("it fits")
  landmark = Landmark { row: :any, column: 0, text }
  Screen { name: title, landmarks: [landmark], submit_keys: keys_named(allowed) }
}

fn station_with(screens: [Screen]) -> Station { Station { name: "oven", screens: copy screens } }

test "only the screen's own keys pass" {
  station = station_with([titled("Menu", "1 2"), titled("Status", "3")])
  expect refusal(station, drawn("Menu"), press(each("1", "2"))) is none
  expect refusal(station, drawn("Menu"), press(each("3", "ctrl+c", "alt+1")))
    == :not_allowed("Menu")
}

test "nothing passes on an unknown screen" {
  station = station_with([titled("Menu", "1")])
  expect refusal(station, drawn(each("", "Service")), press("1")) == :unknown_screen
}

test "a screen that matches two descriptions gets only the keys that both allow" {
  var screens = [titled("Menu", "1 2"), titled("Alarm", "2 3")]
  if each(false, true) { screens.reverse() }
  station = station_with(screens)
  shown = drawn("Menu\nAlarm")
  expect refusal(station, shown, press("1")) == :not_allowed("Alarm")
  expect refusal(station, shown, press("2")) is none
  expect refusal(station, shown, press("3")) == :not_allowed("Menu")
}

const heat_range = Range { low: 150, high: 220 }
const speed_range = Range { low: 1, high: 9 }

fn oven(heat: Range = heat_range) -> Screen {
  Screen {
    ..titled("Oven", "enter 0-9"),
    fields: [
      Field { name: "heat", row: :fixed(1), column: 0, width: 5, limit: :within(heat) },
      Field { name: "speed", row: :fixed(2), column: 0, width: 5, limit: :within(speed_range) },
    ],
    edit_keys: keys_named("0-8 backspace"),
    move_keys: keys_named("tab"),
    cancel_keys: keys_named("esc"),
  }
}

test "a key that submits needs every field in range" {
  station = station_with([oven()])
  expect refusal(station, drawn("Oven\n180\n5"), press("enter")) is none
  expect refusal(station, drawn("Oven\n999\n5"), press("enter"))
    == :bad_value("heat", "999", :out_of_range(heat_range))
  expect refusal(station, drawn("Oven\n180\n10"), press("enter"))
    == :bad_value("speed", "10", :out_of_range(speed_range))
}

test "a key that moves needs only the field that it leaves, if that's known" {
  station = station_with([oven()])
  expect refusal(station, drawn("Oven\n999\n5"), press("tab")) is none
  expect refusal(station, drawn("Oven\n180\n10"), press("tab"))
    is some(:bad_value(_, _, :out_of_range(_)))
  expect refusal(station, drawn(each("Oven\n999\n5\n", "Oven\n999\n5\u{1b}[?25l")), press("tab"))
    == :bad_value("heat", "999", :out_of_range(heat_range))
}

test "a bad value can be edited or canceled" {
  shown = drawn("Oven\n999\n10")
  expect refusal(station_with([oven()]), shown, press(each("backspace", "1", "esc"))) is none
}

test "editing keys only work in a field, and nothing else types digits there" {
  station = station_with([oven()])
  expect refusal(station, drawn("Oven\n180\n5\n"), press("backspace")) == :not_allowed("Oven")
  expect refusal(station, drawn("Oven\n180\n5"), press("9")) == :not_allowed("Oven")
  expect refusal(station, drawn("Oven\n180\n5\u{1b}[?25l"), press("1")) == :not_allowed("Oven")
}

test "a value has to be in the range of every description that matches" {
  gentle = Range { low: 100, high: 160 }
  station = station_with([oven(), oven(gentle)])
  expect refusal(station, drawn("Oven\n155\n5"), press("enter")) is none
  expect refusal(station, drawn(each("Oven\n120\n5", "Oven\n180\n5")), press("enter"))
    is some(:bad_value(_, _, :out_of_range(_)))
}

const prompts = """
  screen Menu
    landmark cursor 1 Choice:
  screen Heat
    landmark cursor 1 Heat:
    field heat cursor 7 4
  screen Name
    landmark cursor 1 Name:
    field name cursor 7 4
  station oven
    on Menu
      allow 1 2 enter
    on Heat
      edit 0-9
      allow enter
      cancel q
      range heat 150 220
    on Name
      edit a-z
      allow enter
      free name
  """

fn answer(prompt: Str, line: Str) -> Refusal? {
  refusal(station_in(prompts), drawn(prompt), :line(line, :enter))
}

test "outside a field, a line is one allowed key" {
  expect answer("Choice: ", each("", "1", "2")) is none
  expect answer("Choice: ", "3") == :not_allowed("Menu")
  expect answer("Choice: ", "12") == :several_keys("Menu")
}

test "in a field, the line is the value, whatever the screen shows" {
  expect answer("Heat: 999\u{1b}[3D", each("150", "220", "q")) is none
  expect answer("Heat: 180\u{1b}[3D", "1") == :bad_value("heat", "1", :out_of_range(heat_range))
  expect answer("Heat: 180\u{1b}[3D", "") == :bad_value("heat", "", :not_a_number)
  expect answer("Heat: ", "q9") == :bad_value("heat", "q9", :not_a_number)
  expect answer("Heat: ", "00180") == :full("heat")
}

test "a free field takes any line of its editing keys" {
  expect answer("Name: ", "ann") is none
  expect answer("Name: ", "a;b") == :not_allowed("Name")
}

test "a line can only hold a space if every description's field is read whole" {
  spaced = prompts.replace("edit ", "edit space ")
  by_words = station_in(spaced)
  by_lines = station_in(spaced.replace("cursor 7 4", "cursor 7 4 whole-line"))
  both = station_with(by_lines.screens + by_words.screens)
  line = each("a b", " a", "a ", " ")
  expect refusal(by_words, drawn("Name: "), :line(line, :enter)) == :has_space("name")
  expect refusal(by_words, drawn("Heat: "), :line(line, :enter)) == :has_space("heat")
  expect refusal(both, drawn("Name: "), :line(line, :enter)) == :has_space("name")
  expect refusal(by_lines, drawn("Name: "), :line(line, :enter)) is none
  expect refusal(by_lines, drawn("Heat: "), :line(line, :enter))
    == :bad_value("heat", line, :not_a_number)
  expect refusal(by_words, drawn("Name: "), press("space")) is none
}

// The cursor is in the second of two fields, on a form that's read by lines.
fn answer_on_form(enter_rule: Str, heat: Str, line: Str) -> Refusal? {
  form = """
    screen Form
      landmark 1 1 Form
      field heat 2 1 5
      field speed 3 1 5
    station oven
      on Form
        edit 0-9
        {enter_rule} enter
        cancel q
        range heat 150 220
        range speed 1 9
    """
  refusal(station_in(form), drawn("Form\n{heat}\n"), :line(line, :enter))
}

test "a line that may submit a form needs the other fields in range too" {
  enter_rule = each("allow", "cancel")
  expect answer_on_form(enter_rule, "180", "5") is none
  expect answer_on_form(enter_rule, "999", "5")
    == :bad_value("heat", "999", :out_of_range(heat_range))
  expect answer_on_form(enter_rule, "", "5") == :bad_value("heat", "", :not_a_number)
  expect answer_on_form(enter_rule, "999", "q") is none
}

test "a line whose Enter only moves needs just its own value in range" {
  expect answer_on_form("move", "999", "5") is none
  expect answer_on_form("move", "180", "10")
    == :bad_value("speed", "10", :out_of_range(speed_range))
}

test "an empty line whose Enter cancels passes whatever the form holds" {
  expect answer_on_form("cancel", "999", "") is none
}

fn offered(output: Str, step: Step, rules: Str = offering_rules()) -> Text? {
  refusal(station_in(rules), drawn(output), step).map(found => found.explanation())
}

const needs_number = "heat needs a number, not \"\""

// Enter alone, as an empty line and as a single key.
fn bare_enter() -> Step { each(Step.line("", :enter), press("enter")) }

test "Enter alone keeps the value that's offered, however it's padded" {
  output = each("Heat [150]: ", "\nHeat [220]: ", "Speed [2.5]: ", "Speed [  3]: ", "Speed [3__]: ")
  expect offered(output, bare_enter()) is none
}

test "Enter alone keeps no value if nothing is offered, or the field has no default" {
  step = bare_enter()
  expect offered(each("Heat [   ]: ", "Heat [___]: ", "Heat 9_ _9: "), step) == needs_number
  expect offered("Heat [180]: ", step, offering_rules("")) == needs_number
}

test "a typed line is judged by itself, whatever is offered" {
  output = each("Heat [180]: ", "Heat [999]: ")
  expect offered(output, :line("200", :enter)) is none
  expect offered(output, :line("300", :enter)) == "heat 300 is outside 150 to 220"
  expect offered(output, :line(" ", :enter)) == "heat can't hold a space"
  expect offered(output, :line("_", :enter)) == "heat needs a number, not \"_\""
}

test "an offered value that's out of range isn't kept" {
  (output, reason) = each(
    ("Heat [149]: ", "heat 149 is outside 150 to 220"),
    ("Heat [221]: ", "heat 221 is outside 150 to 220"),
    ("Heat [off]: ", "heat needs a number, not \"off\""),
    ("Heat [1800] ", "heat can't be read whole"),
    ("Heat -180]: ", "heat can't be read whole"),
    ("Speed [003]: ", "speed 003 has a leading zero"),
  )

  step = bare_enter()
  expect offered(output, step) == reason
  expect offered("Speed [003]: ", step, offering_rules().replace("14 6", "14 6 zero-padded"))
    is none
}

test "a field without a range keeps anything, even if it can't be edited" {
  locked = offering_rules().replace("range heat 150 220", "")
  output = each("Heat [180]: ", "Heat [off]: ", "Heat [1800] ")
  expect offered(output, bare_enter(), each(locked, "{locked}\nfree heat")) is none
  expect offered(output, :line("200", :enter), locked) == "heat can't be changed at this station"
  expect offered("Heat [   ]: ", :line("", :enter), locked)
    == "heat can't be changed at this station"
}

test "keeping a value needs Enter to be listed" {
  rules = offering_rules().replace("allow enter", "")
  expect offered("Heat [180]: ", bare_enter(), rules) == "not allowed on Heat"
}

test "every description that matches has to let the value be kept" {
  (other, reason) = each<(Str, Str?)>(
    (offering_rules(), none),
    (offering_rules(""), needs_number),
    (offering_rules().replace("150 220", "100 160"), "heat 180 is outside 100 to 160"),
  )

  var screens = station_in(offering_rules()).screens + station_in(other).screens
  if each(false, true) { screens.reverse() }
  found = refusal(station_with(screens), drawn("Heat [180]: "), bare_enter())
  expect found.map(reported => reported.explanation()) == reason
}

test "only the field that has the cursor is kept, and the form's others have to be in range" {
  (enter_rule, heat, reason) = each<(Str, Str, Str?)>(
    ("allow", "200", none),
    ("allow", "999", "heat 999 is outside 150 to 220"),
    ("allow", "", needs_number),
    ("move", "", none),
  )

  form = """
    screen Form
      landmark 1 1 Form
      field heat 2 1 5
      default heat 1 6 3
      field speed 3 1 2
      default speed 1 10 3
    station oven
      on Form
        {enter_rule} enter
        range heat 150 220
        range speed 1 4
    """
  expect offered("Form 180 2.5\n{heat}\n", bare_enter(), form) == reason
}

test "Enter as a key only keeps a value while the field is blank, and has the cursor" {
  (output, reason) = each<(Str, Str?)>(
    ("Heat [180]: ______\u{1b}[6D", none),
    ("Heat [999]: 200", none),
    ("Heat [180]: 2", "heat 2 is outside 150 to 220"),
    ("Heat [180]: 300\u{1b}[3D", "heat 300 is outside 150 to 220"),
    ("Heat [180]:       9\u{1b}[7D", "heat can't be read whole"),
    ("Heat [180]:", needs_number),
  )

  rules = offering_rules().replace("allow enter", each("allow enter", "move enter"))
  expect offered(output, press("enter"), rules) == reason
}

test "no other key may leave a blank field" {
  rules = "{offering_rules()}\n{each("allow", "move")} tab f5"
  expect offered("Heat [180]: ", press(each("tab", "f5")), rules) == needs_number
  expect offered("Heat [180]: ", press("backspace"), rules) == "the cursor is at the edge of heat"
}

test "no field has a hidden cursor, even at a prompt that's recognized by the cursor's row" {
  station = station_in(offering_rules())
  shown = drawn("\u{1b}[?25lHeat [180]: {each("", "180")}")
  expect refusal(station, shown, each(press("1"), press("backspace"), :line("1", :enter)))
    == :not_allowed("Heat")
  expect refusal(station, shown, each(press("enter"), :line("", :enter))) == :unreadable("heat")
  expect refusal(station, shown, :line("180", :enter)) == :several_keys("Heat")
}
