// What's hidden from a station stays so while screens are drawn, erased and overwritten.
import exec { FakeExec, Scripts }
import io
import sockets { FakeSignals }
import system { FakeDisk, FakeStdin, FakeStdout }
import tasks
import unix { FakeTerminal }
import ../activity { Activity }
import ../inspect { Inspect }
import ../machine { FakeInspect, FakePty, Pty, PtyStreams, set_activity }
import ./harness { bells_rung, draw, hiding_rules, menu_rules, pause, seen, with_session }

with Exec, Scripts = FakeExec.new(), Pty = FakePty {}, Net = PtyStreams {}
with Inspect = FakeInspect {}, Fs, Disk, FileInfo, FileControl = FakeDisk.new()
with Stdin = FakeStdin.new([]), Stdout, Console = FakeStdout.new()
with Terminal = FakeTerminal.new(), Signals = FakeSignals.new()

type Gap = Int where 0 <= it <= 450

// The beep comes as the stall ends. Half a second's output is then skipped, and the next sample is
// shown half a second late.
fn outlast_stall() {
  while bells_rung() == 0 and tasks.sleep(10ms) is :woke {}
  pause(1100ms)
}

// Draws and erases a screen in pieces. Its secret is a §, which nothing else draws. At `stall`,
// a key is refused, and the session waits a second for the log.
fn shows_secret(
  lead_ms: Gap,
  gap_ms: Gap,
  is_listening: Bool,
  is_covered: Bool,
  has_clock: Bool,
  stall: Duration? = none,
) -> Bool {
  (place, landmark) = if is_covered { ("\u{1b}[2H", "Service") } else { ("\u{1b}[H", "Oven") }
  pieces: List<(Text, Int)> = [
    ("\u{1b}[HMenu", 700),
    ("\u{1b}[1;6Hwait", lead_ms),
    ("\u{1b}[2;9H§", gap_ms),
    ("{place}{landmark}", 700),
    ("{place}       ", gap_ms),
    ("\u{1b}[2J\u{1b}[HMenu\u{1b}[2;9Hdone", if stall is none { 1200 } else { 2700 }),
  ]

  if stall is some(time) { Stdin.after(time, "x") }
  with_session(hiding_rules(is_covered), () => {
    _lock = io.open_appender("log")
    set_activity(if is_listening { :listening } else { :busy })
    _ = tasks.race(
      () => tasks.all(
        () => for (output, ms) in pieces {
          Pty.put(:output, output)
          pause(1ms * ms)
        },
        () => if stall is not none { outlast_stall() },
      ),
      () => for tick in 0..100 {
        if has_clock { Pty.put(:output, "\u{1b}[1;12H{tick % 10}") }
        pause(70ms)
      },
    )

    expect seen().starts_with("Menu") and seen().ends_with("done")
  })

  Stdout.out.contains("§")
}

// An alarm overwrites the landmarks, and leaves the rest. `under_alarm` is what's then to be seen.
table Page | output: Str          | visible: Str       | under_alarm: Str {
  menu     | "Menu\u{1b}[2;9Hok"  | "Menu\n        ok" | "ALARM\n        ok"
  oven     | "Oven\u{1b}[2;8H=§"  | "Oven\n       ="   | "ALARM\n       ="
  service  | "\u{1b}[2HService §" | "Service is"       | "Service is"
}

const alarm = "\u{1b}[HALARM\u{1b}[2H       "

table Stay | time: Duration {
  instant  | 10ms
  short    | 300ms
  long     | 1300ms
}

data Visit { page: Page, stay: Stay, alarm_stay: Stay? }
type Visits = List<Visit> where it.size <= 3

test "nothing hidden is seen of a screen that's drawn or erased within half a second" (
  lead_ms: Gap,
  gap_ms: Gap,
  is_listening: Bool,
  is_covered: Bool,
  has_clock: Bool,
) {
  set_time_limit(120s)
  expect not shows_secret(lead_ms, gap_ms, is_listening, is_covered, has_clock)
}

test "nothing hidden is seen of a screen that takes nearly half a second to draw or erase" {
  set_time_limit(120s)
  expect not shows_secret(
    each(0, 450),
    450,
    each(false, true),
    each(false, true),
    each(false, true),
  )
}

test "nothing hidden is seen if the session is held up at any point of the drawing" {
  set_time_limit(120s)
  stall = 700ms + 100ms * each(0..18)
  expect not shows_secret(100, each(200, 450), true, each(false, true), each(false, true), stall)
}

test "a screen isn't taken to be finished because the session was too busy to read the rest" {
  with_session(hiding_rules(), () => {
    _lock = io.open_appender("log")
    set_activity(:listening)
    draw("Menu\u{1b}[2;9H§")
    Stdin.after(150ms, "9")
    pause(300ms)
    Pty.put(:output, "\u{1b}[m".repeat(2000) + "\u{1b}[2HService")
    pause(3s)
  })

  expect not Stdout.out.contains("§")
}

test "an unknown screen hides just what the last recognized one did" (
  visits: Visits,
  activity: Activity,
  has_clock: Bool,
) {
  set_time_limit(120s)
  with_session(hiding_rules() + "hide 2 9 4", () => {
    set_activity(activity)
    _ = tasks.race(
      () => for at, visit in visits {
        draw(visit.page.output)
        pause(visit.stay.time)
        if visit.stay is :long { expect seen() == visit.page.visible }
        stay = visit.alarm_stay else continue
        Pty.put(:output, alarm)
        pause(stay.time)

        // A page that's read along with its alarm needn't end the hiding of the one before it.
        if stay is :long and (at == 0 or visit.stay is not :instant) {
          expect seen() == visit.page.under_alarm
        }
      },
      () => while tasks.sleep(70ms) is :woke {
        if has_clock { Pty.put(:output, "\u{1b}[m") }
      },
    )
  })

  expect not Stdout.out.contains("§")
}

test "a message that overwrites two descriptions in turn shows what neither hid" {
  rules = hiding_rules(is_covered: false)
  with_session(rules, () => {
    set_activity(each(Activity.busy, :listening))
    draw("Oven\u{1b}[2HService=§")
    pause(each(100ms, 1s))
    Pty.put(:output, "\u{1b}[HALARM")
    pause(each(10ms, 400ms))
    Pty.put(:output, alarm)
    pause(2s)
    expect seen() == Page.oven.under_alarm
  })

  expect not Stdout.out.contains("§")
}

test "a description that goes by the cursor's row hides its part, even if the cursor is hidden" {
  rules = "size 12 2\nscreen Oven\nlandmark cursor 1 Oven\nstation test\non Oven\nhide 1 6 1"
  (output, expected) = each(("Oven §", "Oven"), ("Oven §\rHalt", "Halt"))
  with_session(rules, () => {
    set_activity(each(Activity.all))
    draw(each("", "\u{1b}[?25l") + output)
    pause(1s)
    expect seen() == expected
  })

  expect not Stdout.out.contains("§")
}

test "a change of marks is held back like any other, as it may belong to a covered screen" {
  with_session(hiding_rules(), () => {
    set_activity(:listening)
    draw("Menu ขาว")
    pause(1s)
    draw("Menu ข้าว")
    pause(300ms)
    Pty.put(:output, "\u{1b}[2HService")
    pause(1s)
  })

  expect Stdout.out.contains("ขาว") and not Stdout.out.contains("\u{e49}")
}

test "a finished screen is shown at once, and so is any if the station has nothing hidden" {
  (rules, activity) =
    each((hiding_rules(), Activity.waiting), (copy menu_rules, Activity.listening))

  with_session(rules, () => {
    set_activity(activity)
    draw("Menu")
    pause(150ms)
    expect seen() == "Menu"
  })
}

test "only the echo of an editing key is shown at once while the program may still be drawing" {
  (typed, delay, answer, expected) = each(
    ("7", 200ms, "7", "Oven 7"),
    ("7", 200ms, "7   §", "Oven"),
    ("7", 700ms, "§", "Oven"),
    ("\r", 200ms, "§", "Oven"),
  )

  with_session(hiding_rules(), () => {
    set_activity(:listening)
    draw("Oven ")
    pause(2s)
    Stdin.after(0s, typed)
    pause(delay)
    expect Pty.drain(:input) == typed.bytes
    Pty.put(:output, answer)
    pause(150ms)
    expect seen() == expected
  })
}
