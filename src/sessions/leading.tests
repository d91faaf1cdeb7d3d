// After a key with `leads`, typing waits for the screen that it names.
import exec { FakeExec, Scripts }
import sim
import sockets { FakeSignals }
import system { FakeDisk, FakeStdin, FakeStdout }
import unix { FakeTerminal }
import ../activity { Activity }
import ../helpers { leading_rules }
import ../inspect { Inspect }
import ../machine { FakeInspect, FakePty, Pty, PtyStreams, modes_without, set_activity }
import ./harness {
  bar, bells_rung, draw, logged, logged_in_full, pause, read_after_typing, read_input, with_session,
}

with Exec, Scripts = FakeExec.new(), Pty = FakePty {}, Net = PtyStreams {}
with Inspect = FakeInspect {}, Fs, Disk, FileInfo, FileControl = FakeDisk.new()
with Stdin = FakeStdin.new([]), Stdout, Console = FakeStdout.new()
with Terminal = FakeTerminal.new(), Signals = FakeSignals.new()

fn with_leading_session(settings: Str, scene: concurrent fn()) {
  sim.set_max_delay(0ms)  // Only the sleeps are counted.
  with_session("size 12 2\n{settings}\n{leading_rules()}", () => {
    set_activity(:listening)
    draw("Menu")
    pause(2s)
    scene()
  })
}

test "typing waits for a slow screen that its key leads to, and is judged there" {
  with_leading_session(each("", "timing-only"), () => {
    expect read_after_typing("21") == "2"
    draw(each("Menu wait", "Please wait", "Error"))
    pause(3s)
    draw("Status")
    pause(200ms)
    expect read_input() == ""
  })

  expect logged_in_full() == ["Status: 1: not allowed on Status"]
}

test "after half a second, the bar says which screens are waited for, whatever is showing" {
  with_leading_session("", () => {
    expect read_after_typing("1") == "1"
    draw(each("Menu wait", "Please wait"))
    set_activity(each(Activity.listening, :busy))
    pause(400ms)
    expect bar() == "s: Menu"
    pause(200ms)
    expect bar() == "s: waiting for Oven or Error"
    draw("Error")
    set_activity(:listening)
    pause(200ms)
    expect bar() == "s: Error"
  })
}

test "a wait is given up after `give-up`, even with nothing held, and typing then goes on" {
  (burst, count) = each<(Str, List<Text>)>(("1", []), ("122", ["2 more keys"]))
  with_leading_session("give-up 2000ms", () => {
    expect read_after_typing(burst) == "1"
    pause(1800ms)
    expect logged().is_empty() and bells_rung() == 0
    pause(400ms)
    expect logged_in_full() == ["Menu: typing after 1: expected Oven or Error"]
    expect bells_rung() == 1
    pause(1s)
    expect read_after_typing("2") == "2"
  })

  expect logged()[1..] == count
}

test "a wait is given up at once if the program can only be waiting for a key" {
  (output, screen) = each(("Status", "Status"), ("Menu", "Menu"), ("Alarm", ""))
  with_leading_session("", () => {
    expect read_after_typing("1b") == "1"
    draw(output)
    set_activity(:waiting)
    pause(100ms)
    expect logged() == ["typing after 1"]
    draw("Error")
    pause(2s)
    expect read_input() == ""
  })

  expect logged_in_full() == [
    "{screen}: typing after 1: expected Oven or Error",
    "{screen}: 1 more key: typed on after a refusal",
  ]
}

test "a busy program is waited for beyond `give-up`" {
  with_leading_session("give-up 2000ms", () => {
    expect read_after_typing("1b") == "1"
    set_activity(:busy)
    pause(3s)
    draw("Error")
    set_activity(each(Activity.waiting, :listening))
    pause(200ms)
    expect read_input() == "b"
  })

  expect logged().is_empty()
}

test "a wait ends with nothing held, so a later change of screen isn't refused" {
  with_leading_session("give-up 2000ms", () => {
    expect read_after_typing("2") == "2"
    draw("Status")
    pause(300ms)
    draw("Menu")
    pause(3s)
  })

  expect logged().is_empty()
}

test "`quiet` and `pace` have to pass before a wait ends" {
  (setting, early) = each(("quiet 700ms", 600ms), ("pace 700ms", 550ms))
  with_leading_session(setting, () => {
    expect read_after_typing("2b") == "2"
    draw("Status")
    pause(early)
    expect read_input() == ""
    pause(300ms)
    expect read_input() == "b"
  })
}

test "`patience` is skipped once a named screen has come, but only until the next step" {
  with_leading_session("", () => {
    Exec.terminal = modes_without([:icanon])  // The terminal echoes, so no output is an answer.
    expect read_after_typing("2") == "2"
    draw("Status")
    pause(300ms)
    expect read_after_typing("bb") == "b"
    draw("Status")
    pause(1300ms)
    expect read_input() == ""
    pause(400ms)
    expect read_input() == "b"
  })
}

test "`patience` doesn't put off giving up, but holds back what's typed afterwards" {
  with_leading_session("give-up 300ms\npatience 3000ms", () => {
    expect read_after_typing("1") == "1"
    pause(1s)
    expect logged() == ["typing after 1"]
    expect read_after_typing("2") == ""
    pause(2100ms)
    expect read_input() == "2"
  })
}

test "lines that say where they lead are each read at their own prompt, without `patience`" {
  sim.set_max_delay(0ms)
  rules = """
    size 20 2
    screen Heat
      landmark cursor 1 Heat:
      field heat cursor 7 6
      leads enter to Speed
    screen Speed
      landmark cursor 1 Speed:
      field speed cursor 8 6
      leads enter to Heat
    station test
      on Heat
        edit 0-9
        allow enter
        range heat 150 220
      on Speed
        edit 0-9
        allow enter
        range speed 1 4
    """
  with_session(rules, () => {
    Exec.terminal = modes_without([])
    set_activity(:listening)
    Pty.put(:output, "Heat: ")
    pause(2s)
    Stdin.after(0s, "180\r2\r190\r3\r200\r4\r")
    for at, line in ["180", "2", "190", "3", "200", "4"] {
      pause(200ms)
      expect read_input() == "{line}\n"
      Pty.put(:output, "{line}\r\n")
      pause(200ms)
      expect read_input() == ""
      Pty.put(:output, if at % 2 == 0 { "Speed: " } else { "Heat: " })
    }
  })

  expect logged().is_empty()
}
