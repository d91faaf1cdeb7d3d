// These tests run the real main on a simulated machine.
import server/scenarios { CommandResult, run_command, write_file }
import ./helpers { leading_rules, offering_rules }
import ./numbers { Number }

const demo_rules: [u8] = embed "../demo/line.rules"

fn with_tool(scene: fn()) {
  scenarios.run(main, autostart: false, files: [("rules", demo_rules)], scene)
}

fn failure(message: Str) -> CommandResult {
  CommandResult { exit_code: 2, stderr: "operator-screens: {message}\n" }
}

test "check lists the stations, or says what's wrong" with scenarios {
  with_tool(() => {
    expect run_command("check rules")
      == CommandResult { stdout: "The rules are valid. Stations: baking, packing\n" }
    write_file("bad", "\nscreen A\n  landmark 99 1 x\n")
    expect run_command("check bad") == failure("bad:3: the row has to be from 1 to 24")
    expect run_command("check x") == failure("\"x\": no such file or folder")
  })
}

test "check warns once of each key that leads only to screens its station lacks" with scenarios {
  (packing, dead_ends) = each<(Str, List<Str>)>(
    ("on Menu\nallow 1 2\non Error\nallow b", ["2 on Menu"]),
    ("on Menu\nallow 1 2 2 3", ["1 on Menu", "2 on Menu"]),
    ("on Menu\nmove 1\ncancel 2", ["1 on Menu", "2 on Menu"]),
    ("on Oven\nedit 0-9\nallow enter", ["enter on Oven"]),
    ("on Menu\nallow 2\non Status\nhide all", []),
    ("", []),
  )

  warnings = dead_ends.map(dead_end => {
    "warning: packing: {dead_end} leads only to screens that this station doesn't have\n"
  })

  with_tool(() => {
    write_file("leading", "{leading_rules()}\nstation packing\n{packing}")
    expect run_command("check leading") == CommandResult {
      stdout: "The rules are valid. Stations: s, packing\n",
      stderr: warnings.join(""),
    }
  })
}

fn narrow_rules(range: Str) -> Text {
  """
    screen Oven
      landmark 1 1 Oven
      field note 2 1 3
      field heat 3 1 3
    station packing
      on Oven
        range heat 1 9
    station baking
      on Oven
        free note
        range heat {range}
    """
}

test "check warns of a range that's too wide for its field, but run doesn't" with scenarios {
  with_tool(() => {
    for (low, high, is_too_wide) in [
      ("1000", "2000", true),
      ("-200", "-100", true),
      ("0.01", "0.09", true),
      ("150", "2000", false),
      ("-200", "-99", false),
      ("0.01", "0.1", false),
    ] {
      warning =
        "warning: baking: heat on Oven is 3 wide, too narrow for any number from {low} to {high}\n"
      write_file("narrow", narrow_rules("{low} {high}"))
      expect run_command("check narrow") == CommandResult {
        stdout: "The rules are valid. Stations: packing, baking\n",
        stderr: if is_too_wide { warning } else { "" },
      }

      expect run_command("run --rules narrow --station baking --log log line")
        == failure("input and output have to be a terminal")
    }
  })
}

// Tries every text of up to `room` more characters.
fn numbers_typed(start: Str, room: Int) -> List<Number> {
  var found = List<Number>()
  if numbers.parse(start) is some(number) { found.push(number) }
  if room > 0 {
    for char in "0123456789.-".chars { found += numbers_typed("{start}{char}", room - 1) }
  }

  found
}

const typed_in_width: List<List<Number>> = List.filled_by(5, width => numbers_typed("", width))

// An end of a range, near a power of ten, where numbers change their length.
data End { is_negative: Bool, power: Power, steps: Steps, step_power: Power }
type Power = Int where 3 <= it <= 10
type Steps = Int where -9 <= it <= 9

fn End.number(self, more_steps: Int) -> Number {
  units = Int(10).pow(@power) + (@steps + more_steps) * Int(10).pow(@step_power)
  Number.units(if @is_negative { -units } else { units })
}

test "check warns exactly when nothing that fits in the field is in its range" (
  end: End,
  span: Steps,
) with scenarios {
  (low, high) = (min(end.number(0), end.number(span)), max(end.number(0), end.number(span)))
  rules = narrow_rules("{low} {high}")
  with_tool(
    () => for width in 1..=4 {
      write_file("narrow", rules.replace("heat 3 1 3", "heat 3 1 {width}"))
      result = run_command("check narrow")
      can_be_typed = typed_in_width[width].any(number => low <= number <= high)
      expect result.exit_code == 0 and result.stderr.is_empty() == can_be_typed
    }
  )
}

test "check accepts `default`, and gives the line of a mistake in one" with scenarios {
  usage = "expected `landmark ROW COLUMN TEXT`, `field NAME ROW COLUMN WIDTH`, "
    + "`default FIELD ROW COLUMN WIDTH`, `leads KEYS to SCREENS` or `one-key`"
  valid = "default heat cursor 7 3"
  mistakes: List<(Text, Text)> = [
    (offering_rules("default speed cursor 7 3"), "4: this screen has no field speed yet"),
    (offering_rules("default heat cursor 79 3"), "4: that runs off the right of the screen"),
    (offering_rules("default heat 25 7 3"), "4: the row has to be from 1 to 24"),
    (offering_rules("default heat any 7 3"), "4: the row has to be from 1 to 24"),
    (offering_rules("default heat cursor 7 0"), "4: the width has to be from 1 to 80"),
    (offering_rules("default heat cursor 7"), "4: {usage}"),
    (offering_rules("{valid} overtype"), "4: {usage}"),
    (offering_rules("{valid}\n{valid}"), "5: heat already has a default"),
    (
      offering_rules("").replace("field heat", "{valid}\nfield heat"),
      "3: this screen has no field heat yet",
    ),
  ]

  with_tool(() => {
    write_file("offering", offering_rules())
    expect run_command("check offering")
      == CommandResult { stdout: "The rules are valid. Stations: s\n" }
    for (rules, message) in mistakes {
      write_file("bad", rules)
      expect run_command("check bad") == failure("bad:{message}")
    }
  })
}

const log = """
  \{"at":"2027-01-06T08:00:00Z","station":"packing","screens":[],"typed":"y","reason":"unknown","picture":["","ALARM: door open"]}
  \{"at":"2027-01-07T09:30:00Z","station":"baking","screens":["Oven","Hot"],"typed":"enter","reason":"too hot"}
  \{"at":"2027-01-07T09:00:00Z","station":"baking","screens":["Oven","Hot"],"typed":"f9","reason":"no"}

  """

test "the report lists refusals in order, counts them and shows unknown screens" with scenarios {
  with_tool(() => {
    write_file("log", log)
    expected = """
      When                 Station  Screen      Typed  Why it was refused
      2027-01-06 08:00:00  packing  unknown 1   y      unknown
      2027-01-07 09:00:00  baking   Oven + Hot  f9     no
      2027-01-07 09:30:00  baking   Oven + Hot  enter  too hot

      Refusals  Station  Screen
             2  baking   Oven + Hot
             1  packing  unknown 1

      Unknown screen 1:
          ....+....1....+.
        1
        2 ALARM: door open

      """
    expect run_command("report log") == CommandResult { stdout: expected }
  })
}

test "the report can be narrowed to a station or a day" with scenarios {
  with_tool(() => {
    write_file("log", log)
    shown = run_command("report log {each("--station baking", "--since 2027-01-07")}").stdout
    expect shown.count("Oven + Hot") == 3 and not shown.contains("packing")
    expect run_command("report log --since 2027-01-08").stdout == "Nothing was refused.\n"
  })
}

test "the report's times are local, and so is the midnight at which --since begins" with scenarios {
  with_tool(() => {
    write_file(
      "log",
      """
        \{"at":"2027-01-06T14:59:59Z","station":"s","screens":["Menu"],"typed":"7","reason":"no"}
        \{"at":"2027-01-06T15:00:00Z","station":"s","screens":["Menu"],"typed":"8","reason":"no"}
        \{"at":"2027-01-06T15:00:00Z","station":"t","screens":["Menu"],"typed":"9","reason":"no"}

        """,
    )
    expected = """
      When                 Station  Screen  Typed  Why it was refused
      2027-01-07 00:00:00  s        Menu    8      no

      Refusals  Station  Screen
             1  s        Menu

      """
    expect run_command("TZ=JST-9 report log --since 2027-01-07 --station s")
      == CommandResult { stdout: expected }
  })
}

test "a damaged line is reported, along with the rest" with scenarios {
  with_tool(() => {
    write_file("log", "\{\"at\n{log}")
    result = run_command("report log")
    expect result.exit_code == 1 and result.stdout.contains("too hot")
    expect result.stderr == "operator-screens: log:1: this line is damaged\n"
  })
}

test "run says why it can't start" with scenarios {
  with_tool(() => {
    expect run_command("run --rules rules --station mixing --log log line")
      == failure("the rules have no station mixing")
    expect run_command("run --rules rules --station baking --log log line")
      == failure("input and output have to be a terminal")
  })
}
