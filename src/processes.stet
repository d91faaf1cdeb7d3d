// Starts the line program's processes on a pseudo-terminal, and hangs up on them.
import exec
import net
import sockets
import system
import tasks
import unix { ProcessControl }
import ./activity { Process }
import ./stations { Rules }

pub const chunk_bytes = 64 << 10  // the most output to read at a time
const hangup_grace = 2s

pub data CannotRun { reason: Text }

// The program's own side of the terminal is kept open, to see whether it has read its input.
pub data Inside { process: Process, input: net.Conn }

pub type Processes {
  child: exec.Child,
  pub readonly master: net.ConnId,
  pub readonly inside: Inside?,  // This is none if the program ended as soon as it began.
}

fn open_inside(child: exec.Child) -> Inside? {
  process = try (activity.process(Exec.pid(child)) catch e { fail CannotRun { reason: "{e}" } })
  if process.terminal == 0 { return none }
  minor = (process.terminal & 0xff) | ((process.terminal >> 12) & 0xfff00)
  name = system.any_setting("{minor}")  // The kernel chose it, so it's no outsider's data.
  match Exec.open_stream("/dev/pts/{name}", :reads) {
    :ok(input) => Inside { process, input }
    :failed(cause) => fail CannotRun { reason: "its terminal can't be opened: {cause}" }
  }
}

pub fn Processes.start(command: Command, rules: Rules) -> Processes {
  options = exec.Start {
    input: :terminal,
    output: :terminal,
    error: :terminal,
    rows: rules.rows,
    columns: rules.columns,
    settings: [
      exec.EnvVar { name: "TERM", value: "xterm" },
      exec.unset("LINES"),
      exec.unset("COLUMNS"),
    ],
    parent_death_signal: :hup,
  }

  // This keeps all of the program below this process, where activity.stet looks for it.
  if Exec.adopt_orphans() is :failed(cause) {
    fail CannotRun { reason: "its processes can't be followed: {cause}" }
  }

  child = match exec.start(command, options) {
    :started(started) => started
    :not_runnable => fail CannotRun { reason: "it isn't a program" }
    :failed(cause) => fail CannotRun { reason: "{cause}" }
  }

  master = Exec.stream(child, :input) else panic("its input is a terminal")
  inside = open_inside(child)
  Processes { child, master, inside }
}

// An adopted process keeps its ID after it has ended, until this is called.
pub fn reap_orphans() {
  while Exec.reap() is :exited(_, _) | :killed(_, _) {}
}

// Whether the first process has ended. Any that it started may still be there.
pub fn Processes.has_ended(self) -> Bool { Exec.has_ended(@child) }

// Keeps the terminal from filling up for this long. The output isn't drawn, which would slow the
// program down.
fn Processes.discard_output(self, time: Duration) {
  var output = List<u8>()
  _ = tasks.within(time, () => {
    while not tasks.is_canceled() and Net.read(@master, edit output, chunk_bytes) is :ok(_) {
      output.clear()
    }

    _ = tasks.sleep(time)  // The terminal may have gone.
  })
}

// A script ends at once, so this also waits for whatever it was running.
fn Processes.ends_within(self, time: Duration) -> Bool {
  deadline = Clock.monotonic() + time
  while not @has_ended() or (@inside is some(inside) and activity.remains(inside.process)) {
    if Clock.monotonic() >= deadline or tasks.is_canceled() { return false }
    @discard_output(50ms)
  }

  true
}

// Returns the process group that's reading the terminal, if job control has made that another one.
fn Processes.foreground_job(self) -> Int? {
  :ok(group) = Exec.foreground(@master) else return none
  if group > 1 and group != Exec.pid(@child) { group } else { none }
}

// The terminal has to stay open until its reader is dead, since that might take the end of its
// input as the end of a half-typed value.
fn Processes.hang_up(self) -> exec.StopResult {
  job = @foreground_job()
  _ = Exec.signal(@child, :hup, group: true)
  if job is some(group) { _ = ProcessControl.signal_group(group, :hup) }
  if not @ends_within(hangup_grace) and job is some(group) {
    _ = ProcessControl.signal_group(group, :kill)
  }

  exec.stop(@child, :kill, 0s)
}

// Hangs up on the program if it's still running, and returns its exit code as a shell gives it.
pub fn Processes.stop(self) -> u8 {
  // A signal that ended this process would close the terminal too soon.
  match sockets.ignore_signals([:term, :int, :hup, :quit], () => @hang_up()) {
    :exited(code) => u8(code)
    :killed(signal) => u8(128 + signal)
    :gone | :timed_out => 1
  }
}
