import ./helpers { drawn, key, keys_named, leading_rules, offering_rules, press, station_in }

const rules = """
  screen Menu
    landmark 1 1 Menu
  screen Heat
    landmark 1 1 Heat
    field heat 1 7 4
  station oven
    on Menu
      allow 1 O [ esc
    on Heat
      edit 0-9 . - backspace delete left right home end
      allow enter O
      cancel esc
      range heat 150 220
  """

fn gate_with(names: Str) -> Gate {
  var gate = Gate.new()
  for each in keys_named(names) { gate.press(each, Clock.monotonic()) }
  gate
}

fn released(name: Str) -> Outcome { :release(press(name)) }

fn Gate.at(edit self, output: Str, mode: InputMode = :keys) -> Outcome {
  @advance(station_in(rules), Prompt { shown: drawn(output), mode }, Clock.monotonic())
}

fn refused(typed: Str, refusal: Refusal) -> Outcome { :refuse(Refused { typed, refusal }) }

test "keys come out in order, and each is judged at its own screen" {
  var gate = gate_with("1 5 5")
  expect gate.at("Menu") == released("1")
  expect gate.at("Heat: ") == released("5")
  expect gate.at("Menu") == refused("5", :not_allowed("Menu"))
  expect gate.at("Menu") == :nothing
}

test "a refusal drops what follows it, until the typing has paused" {
  var gate = gate_with("3 1")
  expect gate.at("Menu") == refused("3", :not_allowed("Menu"))
  later = Clock.monotonic() + 400ms
  gate.press(key("1"), later)
  expect gate.at("Menu") == :nothing
  expect gate.dropping_until() == later + 500ms
  expect gate.end_dropping() == Refused { typed: "2 more keys", refusal: :typed_ahead }
  gate.press(key("1"), later + 500ms)
  expect gate.at("Menu") == released("1")
}

test "keys typed at an unknown screen aren't kept for the next" {
  var gate = gate_with("1 1")
  expect gate.at("Alarm") == refused("1", :unknown_screen)
  expect gate.at("Menu") == :nothing
}

test "input that isn't a key is refused" {
  var gate = Gate.new()
  gate.press(none, Clock.monotonic())
  expect gate.at("Menu") == refused("unknown input", :not_a_key)
}

test "a Backspace too many is skipped, and typing goes on" {
  var gate = gate_with("backspace 1")
  expect gate.at("Heat: ") == :nothing
  expect gate.at("Heat: ") == released("1")
}

test "a Backspace that another description forbids is refused, whichever comes first" {
  var station = station_in(rules)
  station.screens[0].landmarks = station.screens[1].landmarks
  if each(false, true) { station.screens.reverse() }
  var gate = gate_with("backspace")
  expect gate.advance(station, Prompt { shown: drawn("Heat: "), mode: :keys }, Clock.monotonic())
    == refused("backspace", :not_allowed("Menu"))
}

test "a function key can't be spelled out after Esc" {
  name = each("O", "[")
  var gate = gate_with("esc {name}")
  expect gate.at("Menu") == released("esc")
  expect gate.at("Menu") == refused(name, :after_escape)

  gate = gate_with("esc {name}")
  expect gate.at("Heat: ") == released("esc")
  expect gate.at("Menu") == released(name)
}

test "a line is edited here, and sent whole" {
  var gate = gate_with("9 backspace 1 8 0 enter")
  for _ in 0..5 { expect gate.at("Heat: ", :lines) == :nothing }
  expect gate.echo() == "180"
  expect gate.at("Heat: ", :lines) == :release(:line("180", :enter))
  expect gate.echo() == ""
}

test "a line doesn't outlive its screen" {
  var gate = gate_with("1 enter")
  expect gate.at("Heat: ", :lines) == :nothing
  outcome = if each(true, false) { gate.at("Menu", :lines) } else { gate.at("Heat: ", :keys) }
  expect outcome == refused("the line \"1\"", :screen_changed)
  expect gate.echo() == "" and not gate.has_keys()
}

test "a line can't have other keys in it, or begin on an unknown screen" {
  var gate = gate_with("left")
  expect gate.at("Heat: ", :lines) == refused("left", :needs_line)
  gate = gate_with("1")
  expect gate.at("Alarm", :lines) == refused("1", :unknown_screen)
}

test "a line is refused if the terminal would act on one of its characters" {
  prompt = Prompt { shown: drawn("Heat: "), mode: :lines, reserved: ['.'] }
  var gate = gate_with("1 8 0 enter 1 8 0 . 5 enter")
  outcomes = List.filled_by(10, _ => gate.advance(station_in(rules), prompt, Clock.monotonic()))
  expect outcomes.filter(outcome => outcome is not :nothing)
    == [:release(:line("180", :enter)), refused("the line \"180.5\"", :reserved_character)]
}

test "a character goes without its Enter if any description is one-key, and none has a field there" {
  station = station_in("""
    screen Menu
      landmark 1 1 Menu
    screen Short
      landmark any 1 Short
      one-key
    screen Count
      landmark cursor 1 Count:
      field count cursor 8 2
    station oven
      on Menu
        allow 1 enter
      on Short
        allow 1 enter
      on Count
        edit 0-9
        allow enter
        free count
    """)
  (output, names, expected) = each<(Str, Str, Outcome)>(
    ("Short", "1 enter", :release(:line("1", :bare))),
    ("Menu\nShort", "1 enter", :release(:line("1", :bare))),
    ("Short", "enter", :release(:line("", :enter))),
    ("Menu", "1 enter", :release(:line("1", :enter))),
    ("Short\nCount: ", "1 enter", :release(:line("1", :enter))),
    ("Short", "2 enter", refused("the line \"2\"", :not_allowed("Short"))),
    ("Short", "1 1 enter", refused("the line \"11\"", :several_keys("Short"))),
  )

  var gate = gate_with(names), outcome = Outcome.nothing
  prompt = Prompt { shown: drawn(output), mode: :lines }
  while gate.has_keys() { outcome = gate.advance(station, prompt, Clock.monotonic()) }
  expect outcome == expected
}

test "a hidden line is neither shown nor recorded" {
  var gate = gate_with("x enter")
  expect gate.at("Heat: ", :hidden_lines) == :nothing
  expect gate.echo() == ""
  expect gate.at("Heat: ", :hidden_lines)
    == refused("a hidden line", :bad_value("heat", "***", :not_a_number))
}

test "a hidden line with a leading zero isn't recorded" {
  var gate = gate_with("0 2 0 0 enter")
  for _ in 0..4 { expect gate.at("Heat: ", :hidden_lines) == :nothing }
  expect gate.at("Heat: ", :hidden_lines)
    == refused("a hidden line", :bad_value("heat", "***", :leading_zero))
}

// Advances the gate as far as it will go at one prompt, which is no further than a step or a
// refusal.
fn Gate.drain_at(edit self, station: Station, prompt: Prompt) -> Outcome {
  for _ in 0..=@queue.size {
    outcome = @advance(station, prompt, Clock.monotonic())
    if outcome is not :nothing { return outcome }
  }

  :nothing
}

test "typing is held, unjudged and unechoed, until the screen that a key leads to has come" {
  station = station_in(leading_rules())
  var gate = gate_with("2 b 1")
  expect gate.drain_at(station, Prompt { shown: drawn("Menu"), mode: :keys }) == released("2")
  for output in ["Menu wait", "Please wait", "Error", "Menu"] {
    prompt = Prompt { shown: drawn(output), mode: each(InputMode.keys, :lines) }
    expect gate.drain_at(station, prompt) == :nothing and gate.echo() == ""
  }

  status = Prompt { shown: drawn("Status"), mode: :keys, is_final: each(false, true) }
  expect gate.drain_at(station, status) == released("b")
  expect gate.drain_at(station, status) == refused("1", :not_allowed("Status"))
}

test "giving up names the key or the line as any refusal does, and drops what was held" {
  station = station_in(leading_rules(each("", "one-key"), "allow enter"))
  (mode, names, typed) = each<(InputMode, Str, Str)>(
    (:keys, "1", "1"),
    (:lines, "1 enter", "the line \"1\""),
    (:hidden_lines, "1 enter", "a hidden line"),
  )

  (held, count) = each<(Str, Str?)>(("", none), ("b", "1 more key"), ("b enter", "2 more keys"))
  var gate = gate_with("{names} {held}")
  expect gate.drain_at(station, Prompt { shown: drawn("Menu"), mode }) is :release(_)
  output = each("Menu", "Status", "Alarm")
  last = Prompt { shown: drawn(output), mode: each(InputMode.all), is_final: true }
  expect gate.drain_at(station, last) == refused("typing after {typed}", :expected("Oven or Error"))
  expect gate.drain_at(station, Prompt { shown: drawn("Error"), mode: :keys }) == :nothing
  expect gate.end_dropping().map(dropped => dropped.typed) == count
}

test "a line that's rubbed out keeps the offered value, and none of it is sent" {
  var gate = gate_with(each("enter", "1 9 backspace backspace enter"))
  prompt = Prompt { shown: drawn("Heat [180]: "), mode: each(InputMode.lines, :hidden_lines) }
  expect gate.drain_at(station_in(offering_rules()), prompt) == :release(:line("", :enter))
}

// The ways in which a careless program's field may behave.
data Habits {
  hides_overflow: Bool,
  submits_when_full: Bool,
  submits_at_edges: Bool,
  overtypes: Bool,
}

type Editor {
  habits: Habits,
  is_declared: Bool = true,  // If it overtypes, the rules say so.
  is_zero_padded: Bool = false,
  column: Int = 7,
  text: Text = "180",
  at: Int = 3,
  submitted: List<Text> = [],
}

fn Editor.output(self) -> Text {
  visible = if @habits.hides_overflow { @text.first_bytes(4) } else { @text[..] }
  offset = if @habits.hides_overflow { min(@at, 4) } else { @at }
  "Heat:\u{1b}[1;{@column}H{visible}\u{1b}[1;{@column + offset}H"
}

// Returns none if the rules can't have the field where this program has it.
fn Editor.station(self) -> Station? {
  flag = if @habits.overtypes and @is_declared { "overtype" } else { "" }
  padding = if @is_zero_padded { "zero-padded" } else { "" }
  text =
    "size 40 8\n" + rules.replace("field heat 1 7 4", "field heat 1 {@column} 4 {padding} {flag}")
  station_in(text) catch _ { return none }
}

fn Editor.receive(edit self, pressed: Key) {
  match pressed.key {
    :char(char) => {
      rest = if @habits.overtypes { min(@at + 1, @text.size) } else { @at }
      @text = "{@text[..@at]}{char}{@text[rest..]}"
      @at += 1
      if @habits.submits_when_full and @at == 4 { @submitted.push(@text) }
    }
    :left | :backspace if @at == 0 => if @habits.submits_at_edges { @submitted.push(@text) }
    :right if @at >= 3 and @habits.submits_at_edges => @submitted.push(@text)
    :backspace => {
      @text = "{@text[..@at - 1]}{@text[@at..]}"
      @at -= 1
    }
    :delete => @text = "{@text[..@at]}{@text[min(@at + 1, @text.size)..]}"
    :left => @at -= 1
    :right => @at = min(@at + 1, @text.size)
    :home => @at = 0
    :end => @at = @text.size
    else => @submitted.push(@text)
  }
}

table Press | label: Str {
  zero      | "0"
  one       | "1"
  two       | "2"
  nine      | "9"
  point     | "."
  minus     | "-"
  space     | "space"
  backspace | "backspace"
  delete    | "delete"
  left      | "left"
  right     | "right"
  home      | "home"
  end       | "end"
  enter     | "enter"
  tab       | "tab"
}

fn looks_octal(value: Str) -> Bool { value.trim_prefix("-").bytes is ['0', '0'..='9', ..] }

fn submitted_by(take editor: Editor, presses: [Key]) -> List<Text> {
  station = editor.station() else return []
  var gate = Gate.new()
  for pressed in presses {
    gate.press(pressed, Clock.monotonic())
    prompt = Prompt { shown: drawn(editor.output()), mode: :keys }
    if gate.advance(station, prompt, Clock.monotonic()) is :release(:key(sent)) {
      editor.receive(sent)
    }

    _ = gate.end_dropping()
  }

  editor.submitted
}

test "however a field is edited, and wherever it is, the program only gets values in range" (
  habits: Habits,
  presses: List<Press>,
) {
  set_time_limit(120s)
  text = each("180", "0180")
  editor = Editor {
    habits,
    is_declared: each(false, true),
    is_zero_padded: each(false, true),
    column: each(7, 36, 37),
    text,
    at: text.size,
  }

  // Trying Enter after every key finds each state in which a bad value would get through.
  typed = presses.flat_map(press => keys_named("{press.label} enter"))
  for value in submitted_by(editor, typed) {
    expect value.to_float() is some(n) and 150 <= n <= 220
    expect editor.is_zero_padded or not looks_octal(value)
  }
}

test "a value in range gets through, whatever the program's habits" (habits: Habits) {
  typed =
    keys_named("backspace backspace backspace backspace 9 9 enter backspace backspace 2 2 0 enter")
  editor = Editor { habits, is_declared: each(false, true), column: each(7, 36) }
  expect submitted_by(editor, typed) == ["220"]
}

test "a digit too many isn't submitted from a field at the right edge of the screen" {
  habits = Habits {
    hides_overflow: false,
    submits_when_full: false,
    submits_at_edges: false,
    overtypes: true,
  }

  editor = Editor { habits, column: 37 }
  expect not submitted_by(editor, keys_named("home 0 2 0 0 9 enter")).has("02009")
}
