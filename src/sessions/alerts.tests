// What the bar tells the operator about a refusal.
import exec { FakeExec, Scripts }
import sim
import sockets { FakeSignals }
import system { FakeDisk, FakeStdin, FakeStdout }
import unix { FakeTerminal }
import ../helpers { offering_rules }
import ../inspect { Inspect }
import ../machine { FakeInspect, FakePty, Pty, PtyStreams, modes_without }
import ./harness { bar, draw, log_entries, pause, read_after_typing, with_session }

with Exec, Scripts = FakeExec.new(), Pty = FakePty {}, Net = PtyStreams {}
with Inspect = FakeInspect {}, Fs, Disk, FileInfo, FileControl = FakeDisk.new()
with Stdin = FakeStdin.new([]), Stdout, Console = FakeStdout.new()
with Terminal = FakeTerminal.new(), Signals = FakeSignals.new()

test "a refusal stays in the bar for four seconds, or until a key passes" {
  sim.set_max_delay(0ms)  // Only the sleeps are counted.
  with_session("size 12 2\nscreen Menu\nlandmark 1 1 Menu\nstation s\non Menu\nallow 1", () => {
    draw("Menu")
    expect read_after_typing("9") == ""
    pause(3s)
    expect bar() == "Refused 9: not allowed on Menu"
    pause(2s)
    expect bar() == "s: Menu"
    expect read_after_typing("9") == ""
    pause(1s)
    expect bar() == "Refused 9: not allowed on Menu"
    expect read_after_typing("1") == "1"
    expect bar() == "s: Menu"
  })
}

test "a refusal doesn't tell the operator the value of a hidden field, but the log has it" {
  (held, fault) = each(("999", "is outside 150 to 220"), ("0200", "has a leading zero"))
  (hiding, value) = each(
    ("all", "***"),
    ("1 6 1", "***"),
    ("1 9 3", "***"),
    ("1 1 5", held),
    ("1 10 3", held),
    ("2 6 4", held),
  )

  rules = """
    size 12 2
    screen Oven
      landmark 1 1 Oven
      field heat 1 6 4
    station test
      on Oven
        allow enter
        range heat 150 220
        hide {hiding}
    """
  Stdin.after(200ms, "\r")
  with_session(rules, () => {
    draw("Oven {held}")
    pause(1s)
    expect bar() == "Refused enter: heat {value} {fault}"
  })

  expect log_entries().map(entry => entry.reason) == ["heat {held} {fault}"]
}

test "a refusal doesn't tell an offered value that's hidden, though it does one that was typed" {
  (hiding, typed, value) = each(
    ("all", "", "***"),
    ("1 7 1", "", "***"),
    ("1 9 2", "", "***"),
    ("1 1 6", "", "300"),
    ("1 10 9", "", "300"),
    ("2 7 3", "", "300"),
    ("1 7 3", "300", "300"),
  )

  is_by_lines = each(false, true)
  with_session("size 20 2\n{offering_rules()}\nhide {hiding}", () => {
    if is_by_lines { Exec.terminal = modes_without([]) }
    draw("Heat [300]: {if is_by_lines { "" } else { typed }}")
    Stdin.after(200ms, "{if is_by_lines { typed } else { "" }}\r")
    pause(1s)
    expect bar().contains(": heat {value} is outside 150 to 220")
  })

  expect log_entries().map(entry => entry.reason) == ["heat 300 is outside 150 to 220"]
}
