// These tests run whole sessions, against a simulated program and in simulated time.
import exec { FakeExec, Scripts }
import sim
import sockets { FakeSignals }
import system { FakeDisk, FakeStdin, FakeStdout }
import unix { FakeTerminal }
import ./activity { Activity }
import ./helpers { leading_rules, offering_rules }
import ./inspect { Inspect }
import ./machine { FakeInspect, FakePty, Pty, PtyStreams, modes_without, set_activity }
import ./rules_file

with Exec, Scripts = FakeExec.new(), Pty = FakePty {}, Net = PtyStreams {}
with Inspect = FakeInspect {}, Fs, Disk, FileInfo, FileControl = FakeDisk.new()
with Stdin = FakeStdin.new([]), Stdout, Console = FakeStdout.new()
with Terminal = FakeTerminal.new(), Signals = FakeSignals.new()

const menu_rules = """
  size 12 2
  screen Menu
    landmark 1 1 Menu
  screen Status
    landmark 1 1 Status
  station test
    on Menu
      allow 1 2 x
    on Status
      allow b
  """

// Runs a session for as long as `scene` does.
fn with_session(rules_text: Str, scene: concurrent fn()) {
  rules = rules_file.parse(rules_text)
  Stdin.stays_open = true
  Terminal.columns = 60
  Terminal.rows = 3
  var session = Session.new(rules.stations[0], machine.start(rules), Journal.open("log"))
  _ = terminal.full_screen(10s, screen => {
    _ = tasks.race(() => session.run(screen, :plain), scene)
  })

  _ = session.finish()
}

fn draw(screen: Str) { Pty.put(:output, "\u{1b}[2J\u{1b}[H{screen}") }

fn pause(time: Duration) { _ = tasks.sleep(time) }

fn log_entries() -> List<Entry> { journal.load("log", _ => true).entries }

fn logged() -> List<Text> { log_entries().map(entry => entry.typed) }

// Plays a program with a menu, and saves each key that it reads with the screen that was up.
fn play_menu(reader: Activity, stall: Duration) {
  var screen = "Menu"
  draw(screen)
  set_activity(reader)
  while tasks.sleep(10ms) is :woke {
    for byte in Pty.drain(:input) {
      Fs.files.get_or_insert("received", []).extend("{screen} {Char(byte)}\n")
      set_activity(:busy)
      Pty.put(:output, ".")  // This looks like an answer, but the old screen is still up.
      pause(stall)
      screen = match (screen[..], byte) {
        ("Menu", '1') => "Status"
        ("Menu", '2') => "Alarm"
        ("Status", 'b') => "Menu"
        else => screen
      }

      draw(screen)
      set_activity(reader)
    }
  }
}

fn received() -> List<Text> {
  (Fs.files.get("received") else []).utf8_lossy().lines().map(line => copy line)
}

table Press | label: Str {
  status    | "1"
  alarm     | "2"
  nothing   | "x"
  back      | "b"
}

type Burst = List<Press> where it.size <= 5
type Bursts = List<Burst> where it.size <= 3

test "a burst gets as far as its first refused key, and the rest is logged" (
  bursts: Bursts,
  is_listening: Bool,
  is_slow: Bool,
) {
  set_time_limit(120s)
  var screen = "Menu", expected = List<Text>(), refused = List<Text>()
  for burst in bursts {
    for at, press in burst {
      is_allowed =
        (screen == "Menu" and press is not :back) or (screen == "Status" and press is :back)
      if not is_allowed {
        refused.push(press.label)
        if at + 1 < burst.size {
          refused.push((burst.size - at - 1).with_noun("more key", "more keys"))
        }

        break
      }

      expected.push("{screen} {press.label}")
      screen = match press {
        :status => "Status"
        :alarm => "Alarm"
        else => "Menu"
      }
    }
  }

  with_session(menu_rules, () => {
    _ = tasks.race(
      () => play_menu(
        if is_listening { :listening } else { :waiting },
        if is_slow { 300ms } else { 0s },
      ),
      () => for burst in bursts {
        Stdin.after(0s, burst.map(press => press.label).join(""))
        pause(500ms * burst.size + 1s)
      },
    )
  })

  expect received() == expected
  expect logged() == refused
}

test "keys are dropped for as long as the typing goes on, even while the log is stuck" {
  is_stuck = each(false, true)
  for tenths in 0..15 {
    Stdin.after(100ms * tenths + 100ms, if tenths == 0 { "9" } else { "x" })
  }

  Stdin.after(3s, "1")
  with_session(menu_rules, () => {
    _lock = if is_stuck { some(io.open_appender("log")) } else { none }
    _ = tasks.race(() => play_menu(:waiting, 0s), () => pause(4s))
  })

  expect received() == ["Menu 1"]
  expect logged() == ["9", "14 more keys"]
}

test "keys that are being dropped when the session ends are logged" {
  Stdin.after(100ms, "9xx")
  with_session(menu_rules, () => {
    _ = tasks.race(() => play_menu(:waiting, 0s), () => pause(400ms))
    expect logged() == ["9"] and Stdout.out.count(byte => byte == 7) == 1  // It beeps once.
  })

  expect logged() == ["9", "2 more keys"]
}

test "a key isn't judged at a menu that has been erased selectively" {
  (first, second) = each(("[?2J", ""), ("[?", "2J"), ("[H\u{1b}[?K", ""), ("[H\u{1b}[?J", ""))
  Stdin.after(100ms, "21")
  with_session(menu_rules, () => {
    draw("Menu")
    pause(200ms)
    expect Pty.drain(:input) == "2".bytes
    set_activity(:busy)
    Pty.put(:output, "\u{1b}{first}")
    pause(200ms)
    Pty.put(:output, "{second}\u{1b}[2HPurge oven?")
    set_activity(:waiting)
    pause(1s)
    expect Pty.size(:input) == 0
  })

  expect log_entries().map(entry => "{entry.typed}: {entry.reason}")
    == ["1: the screen isn't recognized"]
}

fn with_leading_session(settings: Str, scene: concurrent fn()) {
  sim.set_max_delay(0ms)  // Only the sleeps are counted.
  with_session("size 12 2\n{settings}\n{leading_rules()}", () => {
    set_activity(:listening)
    draw("Menu")
    pause(2s)
    scene()
  })
}

// Types a burst, and returns what the program can read 50 ms later. The fake only gives it to a
// read that has yet to begin, so it's typed a tick from now.
fn read_after_typing(burst: Str) -> Text {
  Stdin.after(longest_tick, burst)
  pause(longest_tick + 50ms)
  read_input()
}

fn read_input() -> Text { Pty.drain(:input).utf8_lossy() }

fn logged_in_full() -> List<Text> {
  log_entries().map(entry => "{entry.screens.join(" + ")}: {entry.typed}: {entry.reason}")
}

test "typing waits for a slow screen that its key leads to, and is judged there" {
  with_leading_session(each("", "timing-only"), () => {
    expect read_after_typing("21") == "2"
    draw(each("Menu wait", "Please wait", "Error"))
    pause(3s)
    draw("Status")
    pause(200ms)
    expect read_input() == ""
  })

  expect logged_in_full() == ["Status: 1: not allowed on Status"]
}

test "after half a second, the bar says which screens are waited for, whatever is showing" {
  with_leading_session("", () => {
    expect read_after_typing("1") == "1"
    draw(each("Menu wait", "Please wait"))
    set_activity(each(Activity.listening, :busy))
    pause(400ms)
    expect operators_terminal()[2].trim() == "s: Menu"
    pause(200ms)
    expect operators_terminal()[2].trim() == "s: waiting for Oven or Error"
    draw("Error")
    set_activity(:listening)
    pause(200ms)
    expect operators_terminal()[2].trim() == "s: Error"
  })
}

test "a wait is given up after `give-up`, even with nothing held, and typing then goes on" {
  (burst, count) = each<(Str, List<Text>)>(("1", []), ("122", ["2 more keys"]))
  with_leading_session("give-up 2000ms", () => {
    expect read_after_typing(burst) == "1"
    pause(1800ms)
    expect logged().is_empty() and not Stdout.out.has(7)
    pause(400ms)
    expect logged_in_full() == ["Menu: typing after 1: expected Oven or Error"]
    expect Stdout.out.count(byte => byte == 7) == 1
    pause(1s)
    expect read_after_typing("2") == "2"
  })

  expect logged()[1..] == count
}

test "a wait is given up at once if the program can only be waiting for a key" {
  (output, screen) = each(("Status", "Status"), ("Menu", "Menu"), ("Alarm", ""))
  with_leading_session("", () => {
    expect read_after_typing("1b") == "1"
    draw(output)
    set_activity(:waiting)
    pause(100ms)
    expect logged() == ["typing after 1"]
    draw("Error")
    pause(2s)
    expect read_input() == ""
  })

  expect logged_in_full() == [
    "{screen}: typing after 1: expected Oven or Error",
    "{screen}: 1 more key: typed on after a refusal",
  ]
}

test "a busy program is waited for beyond `give-up`" {
  with_leading_session("give-up 2000ms", () => {
    expect read_after_typing("1b") == "1"
    set_activity(:busy)
    pause(3s)
    draw("Error")
    set_activity(each(Activity.waiting, :listening))
    pause(200ms)
    expect read_input() == "b"
  })

  expect logged().is_empty()
}

test "a wait ends with nothing held, so a later change of screen isn't refused" {
  with_leading_session("give-up 2000ms", () => {
    expect read_after_typing("2") == "2"
    draw("Status")
    pause(300ms)
    draw("Menu")
    pause(3s)
  })

  expect logged().is_empty()
}

test "`quiet` and `pace` have to pass before a wait ends" {
  (setting, early) = each(("quiet 700ms", 600ms), ("pace 700ms", 550ms))
  with_leading_session(setting, () => {
    expect read_after_typing("2b") == "2"
    draw("Status")
    pause(early)
    expect read_input() == ""
    pause(300ms)
    expect read_input() == "b"
  })
}

test "`patience` is skipped once a named screen has come, but only until the next step" {
  with_leading_session("", () => {
    Exec.terminal = modes_without([:icanon])  // The terminal echoes, so no output is an answer.
    expect read_after_typing("2") == "2"
    draw("Status")
    pause(300ms)
    expect read_after_typing("bb") == "b"
    draw("Status")
    pause(1300ms)
    expect read_input() == ""
    pause(400ms)
    expect read_input() == "b"
  })
}

test "`patience` doesn't put off giving up, but holds back what's typed afterwards" {
  with_leading_session("give-up 300ms\npatience 3000ms", () => {
    expect read_after_typing("1") == "1"
    pause(1s)
    expect logged() == ["typing after 1"]
    expect read_after_typing("2") == ""
    pause(2100ms)
    expect read_input() == "2"
  })
}

test "lines that say where they lead are each read at their own prompt, without `patience`" {
  sim.set_max_delay(0ms)
  rules = """
    size 20 2
    screen Heat
      landmark cursor 1 Heat:
      field heat cursor 7 6
      leads enter to Speed
    screen Speed
      landmark cursor 1 Speed:
      field speed cursor 8 6
      leads enter to Heat
    station test
      on Heat
        edit 0-9
        allow enter
        range heat 150 220
      on Speed
        edit 0-9
        allow enter
        range speed 1 4
    """
  with_session(rules, () => {
    Exec.terminal = modes_without([])
    set_activity(:listening)
    Pty.put(:output, "Heat: ")
    pause(2s)
    Stdin.after(0s, "180\r2\r190\r3\r200\r4\r")
    for at, line in ["180", "2", "190", "3", "200", "4"] {
      pause(200ms)
      expect read_input() == "{line}\n"
      Pty.put(:output, "{line}\r\n")
      pause(200ms)
      expect read_input() == ""
      Pty.put(:output, if at % 2 == 0 { "Speed: " } else { "Heat: " })
    }
  })

  expect logged().is_empty()
}

// The station has either a covered screen or a hidden part, so that each is tried by itself.
fn hiding_rules(is_covered: Bool = true) -> Text {
  """
    size 12 2
    screen Menu
      landmark 1 1 Menu
    screen Oven
      landmark 1 1 Oven
      field heat 1 6 4
    screen Service
      landmark 2 1 Service
    station test
      on Menu
        allow 1
      on Oven
        edit 0-9
        allow enter
        free heat
      {if is_covered { "" } else { "hide 2 9 4\non Service" }}
    """
}

fn operators_terminal() -> List<Text> {
  var pane = tui.Pane.new(60, 3, 0)
  _ = pane.push(Stdout.out)
  pane.frame(0).text().lines().map(line => copy line)
}

// Returns the program's part of it, which is above the bar.
fn seen() -> Text { operators_terminal()[..2].join("\n").trim() }

type Gap = Int where 0 <= it <= 450

// Draws and erases a screen in pieces. Its secret is a §, which nothing else draws. At `stall`,
// a key is refused, and the session waits a second for the log.
fn shows_secret(
  lead_ms: Gap,
  gap_ms: Gap,
  is_listening: Bool,
  is_covered: Bool,
  has_clock: Bool,
  stall: Duration? = none,
) -> Bool {
  (place, landmark) = if is_covered { ("\u{1b}[2H", "Service") } else { ("\u{1b}[H", "Oven") }
  pieces: List<(Text, Int)> = [
    ("\u{1b}[HMenu", 700),
    ("\u{1b}[1;6Hwait", lead_ms),
    ("\u{1b}[2;9H§", gap_ms),
    ("{place}{landmark}", 700),
    ("{place}       ", gap_ms),
    ("\u{1b}[2J\u{1b}[HMenu\u{1b}[2;9Hdone", if stall is none { 1200 } else { 2700 }),
  ]

  if stall is some(time) { Stdin.after(time, "x") }
  with_session(hiding_rules(is_covered), () => {
    _lock = io.open_appender("log")
    set_activity(if is_listening { :listening } else { :busy })
    _ = tasks.race(
      () => for (output, ms) in pieces {
        Pty.put(:output, output)
        pause(1ms * ms)
      },
      () => for tick in 0..100 {
        if has_clock { Pty.put(:output, "\u{1b}[1;12H{tick % 10}") }
        pause(70ms)
      },
    )

    expect seen().starts_with("Menu") and seen().ends_with("done")
  })

  Stdout.out.contains("§")
}

test "nothing hidden is seen of a screen that's drawn or erased within half a second" (
  lead_ms: Gap,
  gap_ms: Gap,
  is_listening: Bool,
  is_covered: Bool,
  has_clock: Bool,
) {
  set_time_limit(120s)
  expect not shows_secret(lead_ms, gap_ms, is_listening, is_covered, has_clock)
}

test "nor of one that takes nearly that long" {
  set_time_limit(120s)
  expect not shows_secret(
    each(0, 450),
    450,
    each(false, true),
    each(false, true),
    each(false, true),
  )
}

test "nor if the session is held up at any point" {
  set_time_limit(120s)
  stall = 700ms + 100ms * each(0..18)
  expect not shows_secret(100, each(200, 450), true, each(false, true), each(false, true), stall)
}

test "a screen isn't taken to be finished because the session was too busy to read the rest" {
  with_session(hiding_rules(), () => {
    _lock = io.open_appender("log")
    set_activity(:listening)
    draw("Menu\u{1b}[2;9H§")
    Stdin.after(150ms, "9")
    pause(300ms)
    Pty.put(:output, "\u{1b}[m".repeat(2000) + "\u{1b}[2HService")
    pause(3s)
  })

  expect not Stdout.out.contains("§")
}

// An alarm overwrites the landmarks, and leaves the rest. `under_alarm` is what's then to be seen.
table Page | output: Str          | visible: Str       | under_alarm: Str {
  menu     | "Menu\u{1b}[2;9Hok"  | "Menu\n        ok" | "ALARM\n        ok"
  oven     | "Oven\u{1b}[2;8H=§"  | "Oven\n       ="   | "ALARM\n       ="
  service  | "\u{1b}[2HService §" | "Service is"       | "Service is"
}

const alarm = "\u{1b}[HALARM\u{1b}[2H       "

table Stay | time: Duration {
  instant  | 10ms
  short    | 300ms
  long     | 1300ms
}

data Visit { page: Page, stay: Stay, alarm_stay: Stay? }
type Visits = List<Visit> where it.size <= 3

test "an unknown screen hides just what the last recognized one did" (
  visits: Visits,
  activity: Activity,
  has_clock: Bool,
) {
  set_time_limit(120s)
  with_session(hiding_rules() + "hide 2 9 4", () => {
    set_activity(activity)
    _ = tasks.race(
      () => for at, visit in visits {
        draw(visit.page.output)
        pause(visit.stay.time)
        if visit.stay is :long { expect seen() == visit.page.visible }
        stay = visit.alarm_stay else continue
        Pty.put(:output, alarm)
        pause(stay.time)

        // A page that's read along with its alarm needn't end the hiding of the one before it.
        if stay is :long and (at == 0 or visit.stay is not :instant) {
          expect seen() == visit.page.under_alarm
        }
      },
      () => while tasks.sleep(70ms) is :woke {
        if has_clock { Pty.put(:output, "\u{1b}[m") }
      },
    )
  })

  expect not Stdout.out.contains("§")
}

test "a message that overwrites two descriptions in turn shows what neither hid" {
  rules = hiding_rules(is_covered: false)
  with_session(rules, () => {
    set_activity(each(Activity.busy, :listening))
    draw("Oven\u{1b}[2HService=§")
    pause(each(100ms, 1s))
    Pty.put(:output, "\u{1b}[HALARM")
    pause(each(10ms, 400ms))
    Pty.put(:output, alarm)
    pause(2s)
    expect seen() == Page.oven.under_alarm
  })

  expect not Stdout.out.contains("§")
}

test "a description that goes by the cursor's row hides its part, even if the cursor is hidden" {
  rules = "size 12 2\nscreen Oven\nlandmark cursor 1 Oven\nstation test\non Oven\nhide 1 6 1"
  (output, expected) = each(("Oven §", "Oven"), ("Oven §\rHalt", "Halt"))
  with_session(rules, () => {
    set_activity(each(Activity.all))
    draw(each("", "\u{1b}[?25l") + output)
    pause(1s)
    expect seen() == expected
  })

  expect not Stdout.out.contains("§")
}

test "a change of marks is held back like any other, as it may belong to a covered screen" {
  with_session(hiding_rules(), () => {
    set_activity(:listening)
    draw("Menu ขาว")
    pause(1s)
    draw("Menu ข้าว")
    pause(300ms)
    Pty.put(:output, "\u{1b}[2HService")
    pause(1s)
  })

  expect Stdout.out.contains("ขาว") and not Stdout.out.contains("\u{e49}")
}

test "a finished screen is shown at once, and so is any if the station has nothing hidden" {
  (rules, activity) =
    each((hiding_rules(), Activity.waiting), (copy menu_rules, Activity.listening))

  with_session(rules, () => {
    set_activity(activity)
    draw("Menu")
    pause(150ms)
    expect seen() == "Menu"
  })
}

test "only the echo of an editing key is shown at once while the program may still be drawing" {
  (typed, delay, answer, expected) = each(
    ("7", 200ms, "7", "Oven 7"),
    ("7", 200ms, "7   §", "Oven"),
    ("7", 700ms, "§", "Oven"),
    ("\r", 200ms, "§", "Oven"),
  )

  with_session(hiding_rules(), () => {
    set_activity(:listening)
    draw("Oven ")
    pause(2s)
    Stdin.after(0s, typed)
    pause(delay)
    expect Pty.drain(:input) == typed.bytes
    Pty.put(:output, answer)
    pause(150ms)
    expect seen() == expected
  })
}

test "a refusal doesn't tell the operator the value of a hidden field, but the log has it" {
  (held, fault) = each(("999", "is outside 150 to 220"), ("0200", "has a leading zero"))
  (hiding, value) = each(
    ("all", "***"),
    ("1 6 1", "***"),
    ("1 9 3", "***"),
    ("1 1 5", held),
    ("1 10 3", held),
    ("2 6 4", held),
  )

  rules = """
    size 12 2
    screen Oven
      landmark 1 1 Oven
      field heat 1 6 4
    station test
      on Oven
        allow enter
        range heat 150 220
        hide {hiding}
    """
  Stdin.after(200ms, "\r")
  with_session(rules, () => {
    draw("Oven {held}")
    pause(1s)
    expect operators_terminal()[2].trim() == "Refused enter: heat {value} {fault}"
  })

  expect log_entries().map(entry => entry.reason) == ["heat {held} {fault}"]
}

test "nor does it tell an offered value that's hidden, though it does one that was typed" {
  (hiding, typed, value) = each(
    ("all", "", "***"),
    ("1 7 1", "", "***"),
    ("1 9 2", "", "***"),
    ("1 1 6", "", "300"),
    ("1 10 9", "", "300"),
    ("2 7 3", "", "300"),
    ("1 7 3", "300", "300"),
  )

  is_by_lines = each(false, true)
  with_session("size 20 2\n{offering_rules()}\nhide {hiding}", () => {
    if is_by_lines { Exec.terminal = modes_without([]) }
    draw("Heat [300]: {if is_by_lines { "" } else { typed }}")
    Stdin.after(200ms, "{if is_by_lines { typed } else { "" }}\r")
    pause(1s)
    expect operators_terminal()[2].contains(": heat {value} is outside 150 to 220")
  })

  expect log_entries().map(entry => entry.reason) == ["heat 300 is outside 150 to 220"]
}

test "a bell rings at once on any screen, unless its byte ends a title or another string" {
  set_time_limit(120s)
  (before, rings) = each(
    ("", true),
    ("]", true),
    ("\u{1b}", true),
    ("\u{1b}[1", true),
    ("\u{1b}[?2", true),
    ("\u{1b}[P", true),
    ("\u{1b}]0;Line 4\u{7}", true),
    ("\u{1b}]0;Line 4\u{1b}\\", true),
    ("\u{1b}]0;Line 4\u{18}", true),
    ("\u{1b}]0;Line 4", false),
    ("\u{1b}]2;Ü\n[?", false),
    ("\u{1b}Pq", false),
    ("\u{1b}X", false),
    ("\u{1b}^", false),
    ("\u{1b}_", false),
  )

  screen = each("Menu", "\u{1b}[2HService", "Alarm")
  with_session(hiding_rules(), () => {
    set_activity(each(Activity.all))
    draw(screen + before)
    pause(100ms)
    Pty.put(:output, "\u{7}")
    pause(200ms)
    expect Stdout.out.count(byte => byte == 7) == Int(rings)
  })

  expect logged().is_empty()
}
