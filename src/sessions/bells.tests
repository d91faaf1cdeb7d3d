// The program's bell reaches the operator.
import exec { FakeExec, Scripts }
import sockets { FakeSignals }
import system { FakeDisk, FakeStdin, FakeStdout }
import unix { FakeTerminal }
import ../activity { Activity }
import ../inspect { Inspect }
import ../machine { FakeInspect, FakePty, Pty, PtyStreams, set_activity }
import ./harness { bells_rung, draw, hiding_rules, logged, pause, with_session }

with Exec, Scripts = FakeExec.new(), Pty = FakePty {}, Net = PtyStreams {}
with Inspect = FakeInspect {}, Fs, Disk, FileInfo, FileControl = FakeDisk.new()
with Stdin = FakeStdin.new([]), Stdout, Console = FakeStdout.new()
with Terminal = FakeTerminal.new(), Signals = FakeSignals.new()

test "a bell rings at once on any screen, unless its byte ends a title or another string" {
  set_time_limit(120s)
  (before, rings) = each(
    ("", true),
    ("]", true),
    ("\u{1b}", true),
    ("\u{1b}[1", true),
    ("\u{1b}[?2", true),
    ("\u{1b}[P", true),
    ("\u{1b}]0;Line 4\u{7}", true),
    ("\u{1b}]0;Line 4\u{1b}\\", true),
    ("\u{1b}]0;Line 4\u{18}", true),
    ("\u{1b}]0;Line 4", false),
    ("\u{1b}]2;Ü\n[?", false),
    ("\u{1b}Pq", false),
    ("\u{1b}X", false),
    ("\u{1b}^", false),
    ("\u{1b}_", false),
  )

  screen = each("Menu", "\u{1b}[2HService", "Alarm")
  with_session(hiding_rules(), () => {
    set_activity(each(Activity.all))
    draw(screen + before)
    pause(100ms)
    Pty.put(:output, "\u{7}")
    pause(200ms)
    expect bells_rung() == Int(rings)
  })

  expect logged().is_empty()
}
