// Keys that are typed ahead are each judged at their own screen, or dropped after a refusal.
import exec { FakeExec, Scripts }
import io
import sockets { FakeSignals }
import system { FakeDisk, FakeStdin, FakeStdout }
import tasks
import unix { FakeTerminal }
import ../activity { Activity }
import ../inspect { Inspect }
import ../machine { FakeInspect, FakePty, Pty, PtyStreams, set_activity }
import ./harness { bells_rung, draw, log_entries, logged, menu_rules, pause, with_session }

with Exec, Scripts = FakeExec.new(), Pty = FakePty {}, Net = PtyStreams {}
with Inspect = FakeInspect {}, Fs, Disk, FileInfo, FileControl = FakeDisk.new()
with Stdin = FakeStdin.new([]), Stdout, Console = FakeStdout.new()
with Terminal = FakeTerminal.new(), Signals = FakeSignals.new()

// Plays a program with a menu, and saves each key that it reads with the screen that was up.
fn play_menu(reader: Activity, stall: Duration) {
  var screen = "Menu"
  draw(screen)
  set_activity(reader)
  while tasks.sleep(10ms) is :woke {
    for byte in Pty.drain(:input) {
      Fs.files.get_or_insert("received", []).extend("{screen} {Char(byte)}\n")
      set_activity(:busy)
      Pty.put(:output, ".")  // This looks like an answer, but the old screen is still up.
      pause(stall)
      screen = match (screen[..], byte) {
        ("Menu", '1') => "Status"
        ("Menu", '2') => "Alarm"
        ("Status", 'b') => "Menu"
        else => screen
      }

      draw(screen)
      set_activity(reader)
    }
  }
}

fn received() -> List<Text> {
  (Fs.files.get("received") else []).utf8_lossy().lines().map(line => copy line)
}

table Press | label: Str {
  status    | "1"
  alarm     | "2"
  nothing   | "x"
  back      | "b"
}

type Burst = List<Press> where it.size <= 5
type Bursts = List<Burst> where it.size <= 3

test "a burst gets as far as its first refused key, and the rest is logged" (
  bursts: Bursts,
  is_listening: Bool,
  is_slow: Bool,
) {
  set_time_limit(120s)
  var screen = "Menu", expected = List<Text>(), refused = List<Text>()
  for burst in bursts {
    for at, press in burst {
      is_allowed =
        (screen == "Menu" and press is not :back) or (screen == "Status" and press is :back)
      if not is_allowed {
        refused.push(press.label)
        if at + 1 < burst.size {
          refused.push((burst.size - at - 1).with_noun("more key", "more keys"))
        }

        break
      }

      expected.push("{screen} {press.label}")
      screen = match press {
        :status => "Status"
        :alarm => "Alarm"
        else => "Menu"
      }
    }
  }

  with_session(menu_rules, () => {
    _ = tasks.race(
      () => play_menu(
        if is_listening { :listening } else { :waiting },
        if is_slow { 300ms } else { 0s },
      ),
      () => for burst in bursts {
        Stdin.after(0s, burst.map(press => press.label).join(""))
        pause(500ms * burst.size + 1s)
      },
    )
  })

  expect received() == expected
  expect logged() == refused
}

test "keys are dropped for as long as the typing goes on, even while the log is stuck" {
  is_stuck = each(false, true)
  for tenths in 0..15 {
    Stdin.after(100ms * tenths + 100ms, if tenths == 0 { "9" } else { "x" })
  }

  Stdin.after(3s, "1")
  with_session(menu_rules, () => {
    _lock = if is_stuck { some(io.open_appender("log")) } else { none }
    _ = tasks.race(() => play_menu(:waiting, 0s), () => pause(4s))
  })

  expect received() == ["Menu 1"]
  expect logged() == ["9", "14 more keys"]
}

test "keys that are being dropped when the session ends are logged" {
  Stdin.after(100ms, "9xx")
  with_session(menu_rules, () => {
    _ = tasks.race(() => play_menu(:waiting, 0s), () => pause(400ms))
    expect logged() == ["9"] and bells_rung() == 1  // It beeps once.
  })

  expect logged() == ["9", "2 more keys"]
}

test "a key isn't judged at a menu that has been erased selectively" {
  (first, second) = each(("[?2J", ""), ("[?", "2J"), ("[H\u{1b}[?K", ""), ("[H\u{1b}[?J", ""))
  Stdin.after(100ms, "21")
  with_session(menu_rules, () => {
    draw("Menu")
    pause(200ms)
    expect Pty.drain(:input) == "2".bytes
    set_activity(:busy)
    Pty.put(:output, "\u{1b}{first}")
    pause(200ms)
    Pty.put(:output, "{second}\u{1b}[2HPurge oven?")
    set_activity(:waiting)
    pause(1s)
    expect Pty.size(:input) == 0
  })

  expect log_entries().map(entry => "{entry.typed}: {entry.reason}")
    == ["1: the screen isn't recognized"]
}
