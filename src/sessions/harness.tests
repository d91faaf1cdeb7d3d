// Runs whole sessions for the tests in this folder, against a simulated program and in simulated
// time.
import exec { FakeExec, Scripts }
import sockets { FakeSignals }
import system { FakeDisk, FakeStdin, FakeStdout }
import tasks
import terminal
import unix { FakeTerminal }
import extra/tui
import ../inspect { Inspect }
import ../journal { Entry, Journal }
import ../machine { FakeInspect, FakePty, Pty, PtyStreams }
import ../rules_file
import ../session { Session, longest_tick }

with Exec, Scripts = FakeExec.new(), Pty = FakePty {}, Net = PtyStreams {}
with Inspect = FakeInspect {}, Fs, Disk, FileInfo, FileControl = FakeDisk.new()
with Stdin = FakeStdin.new([]), Stdout, Console = FakeStdout.new()
with Terminal = FakeTerminal.new(), Signals = FakeSignals.new()

pub const menu_rules = """
  size 12 2
  screen Menu
    landmark 1 1 Menu
  screen Status
    landmark 1 1 Status
  station test
    on Menu
      allow 1 2 x
    on Status
      allow b
  """

// The station has either a covered screen or a hidden part, so that each is tried by itself.
pub fn hiding_rules(is_covered: Bool = true) -> Text {
  """
    size 12 2
    screen Menu
      landmark 1 1 Menu
    screen Oven
      landmark 1 1 Oven
      field heat 1 6 4
    screen Service
      landmark 2 1 Service
    station test
      on Menu
        allow 1
      on Oven
        edit 0-9
        allow enter
        free heat
      {if is_covered { "" } else { "hide 2 9 4\non Service" }}
    """
}

// Runs a session for as long as `scene` does.
pub fn with_session(rules_text: Str, scene: concurrent fn()) {
  rules = rules_file.parse(rules_text)
  Stdin.stays_open = true
  Terminal.columns = 60
  Terminal.rows = 3
  var running = Session.new(rules.stations[0], machine.start(rules), Journal.open("log"))
  _ = terminal.full_screen(10s, screen => {
    _ = tasks.race(() => running.run(screen, :plain), scene)
  })

  _ = running.finish()
}

pub fn draw(screen: Str) { Pty.put(:output, "\u{1b}[2J\u{1b}[H{screen}") }

pub fn pause(time: Duration) { _ = tasks.sleep(time) }

pub fn log_entries() -> List<Entry> { journal.load("log", _ => true).entries }

pub fn logged() -> List<Text> { log_entries().map(entry => entry.typed) }

pub fn logged_in_full() -> List<Text> {
  log_entries().map(entry => "{entry.screens.join(" + ")}: {entry.typed}: {entry.reason}")
}

pub fn read_input() -> Text { Pty.drain(:input).utf8_lossy() }

// Types a burst, and returns what the program can read 50 ms later. The fake only gives it to a
// read that has yet to begin, so it's typed a tick from now.
pub fn read_after_typing(burst: Str) -> Text {
  Stdin.after(longest_tick, burst)
  pause(longest_tick + 50ms)
  read_input()
}

fn operators_terminal() -> List<Text> {
  var pane = tui.Pane.new(60, 3, 0)
  _ = pane.push(Stdout.out)
  pane.frame(0).text().lines().map(line => copy line)
}

// Returns the program's part of it, which is above the bar.
pub fn seen() -> Text { operators_terminal()[..2].join("\n").trim() }

pub fn bar() -> Text { operators_terminal()[2].trim() }

pub fn bells_rung() -> Int { Stdout.out.count(byte => byte == 7) }
