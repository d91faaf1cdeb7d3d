// The line program, running on a pseudo-terminal.
import exec
import net
import sockets
import system
import tasks
import unix { ProcessControl }
import extra/tui
import ./activity { Activity, Process }
import ./escapes { Filter }
import ./grid { Change, Grid, InputMode, Prompt }
import ./judge { Step }
import ./keys
import ./pacing { Elapsed, Pacing }
import ./stations { Rules }
import ./terminal_modes

const chunk_bytes = 64 << 10
const max_last_bytes = 1 << 20  // This is more than a terminal holds, but a child may write on.
const hangup_grace = 2s
const ctrl_h = 0x08
const delete = 0x7f

pub data CannotRun { reason: Text }

// The program's own side of the terminal is kept open, to see whether it has read its input.
type Inside { process: Process, input: net.Conn }

pub type Program {
  child: exec.Child,
  master: net.ConnId,
  inside: Inside?,  // This is none if the program ended as soon as it began.
  pub readonly pacing: Pacing,
  pub readonly pane: tui.Pane,
  pub readonly last_change: Change,
  filter: Filter = Filter.new(),
  unsent: List<u8> = [],
  pub readonly last_output: MonotonicTime,
  pub readonly last_step: MonotonicTime,
  is_answered: Bool = false,
  needs_patience: Bool = false,  // No output counts as an answer to the last step.
}

fn open_inside(child: exec.Child) -> Inside? {
  process = try (activity.process(Exec.pid(child)) catch e { fail CannotRun { reason: "{e}" } })
  if process.terminal == 0 { return none }
  minor = (process.terminal & 0xff) | ((process.terminal >> 12) & 0xfff00)
  name = system.any_setting("{minor}")  // The kernel chose it, so it's no outsider's data.
  match Exec.open_stream("/dev/pts/{name}", :reads) {
    :ok(input) => Inside { process, input }
    :failed(cause) => fail CannotRun { reason: "its terminal can't be opened: {cause}" }
  }
}

pub fn Program.start(command: Command, rules: Rules) -> Program {
  options = exec.Start {
    input: :terminal,
    output: :terminal,
    error: :terminal,
    rows: rules.rows,
    columns: rules.columns,
    settings: [
      exec.EnvVar { name: "TERM", value: "xterm" },
      exec.unset("LINES"),
      exec.unset("COLUMNS"),
    ],
    parent_death_signal: :hup,
  }

  // This keeps all of the program below this process, where activity.stet looks for it.
  if Exec.adopt_orphans() is :failed(cause) {
    fail CannotRun { reason: "its processes can't be followed: {cause}" }
  }

  child = match exec.start(command, options) {
    :started(started) => started
    :not_runnable => fail CannotRun { reason: "it isn't a program" }
    :failed(cause) => fail CannotRun { reason: "{cause}" }
  }

  master = Exec.stream(child, :input) else panic("its input is a terminal")
  inside = open_inside(child)
  pane = tui.Pane.new(rules.columns, rules.rows, 0)
  now = Clock.monotonic()
  Program {
    child,
    master,
    inside,
    pacing: rules.pacing,
    pane,
    last_change: Change { before: pane },
    last_output: now,
    last_step: now,
  }
}

// This never waits, or a program that asks questions and reads no replies could stall both sides.
fn Program.write(edit self, bytes: [u8]) {
  // The terminal gets these bytes once and in order, behind any that it had no room for before.
  claim Net.write_some.calls.size == if old @unsent.size + bytes.size == 0 { 0 } else { 1 }
  claim before Net.write_some(to, offered) { to == old @master and offered == old @unsent + bytes }
  claim if last Net.write_some returned :sent(count) {
    @unsent == (old @unsent + bytes)[count..]
  } else {
    @unsent == old @unsent + bytes
  }

  @unsent.extend(bytes)
  if not @unsent.is_empty() and Net.write_some(@master, @unsent) is :sent(count) {
    @unsent.remove_range(0, count)
  }
}

fn Program.absorb(edit self, output: [u8]) {
  // Only the terminal's answers to the program's own questions go back to it.
  claim before Program.write(_, bytes) {
    last tui.Pane.push returned replies and bytes == replies.bytes
  }

  claim if output.size > 0 { last Clock.monotonic returned now and @last_output == now }
  claim @needs_patience == old @needs_patience and @last_step == old @last_step

  if output.is_empty() { return }
  @last_output = Clock.monotonic()
  @is_answered = true
  @last_change = Change { before: @pane, output: @filter.push(output) }
  replies = @pane.push(@last_change.output)
  @write(replies)
}

// Returns false if the wait ended without any.
pub fn Program.wait_for_output(edit self) -> Bool {
  var output = List<u8>()
  _ = Net.read(@master, edit output, chunk_bytes)
  @absorb(output)
  not output.is_empty()
}

pub fn Program.take_bell(edit self) -> Bool { @filter.take_bell() }

pub fn Program.has_unread_output(self) -> Bool { Net.peek(@master) is :has_input }

// `is_ready` means that a step sent now will be read at this prompt, and `is_settled` that the
// program can't draw any more until then.
pub data Look { prompt: Prompt, is_ready: Bool, is_settled: Bool }

// Whether the last look found that the program can do nothing until it gets one more step.
spec fn was_seen_waiting() -> Bool {
  last activity.observe returned :waiting
    and last Exec.modes returned :ok(modes)
    and (modes.has(:icanon) or modes.character(:min) == 1)
}

// Returns the screen, unless the program is still working on it.
pub fn Program.look(edit self, skips_patience: Bool = false) -> Look? {
  claim before Program.write(_, bytes) { bytes.size == 0 }
  claim identical(self, Program { ..old self, unsent: @unsent })

  // First its input is seen to be empty, then it's seen to be asking for more, and then its output
  // is seen to be empty.
  claim before activity.observe(_) {
    last Net.peek(peeked) returned :quiet and old @inside is some(inside) and peeked == inside.input
  }

  claim if result is not none {
    @unsent.size == 0
      and @inside is some(inside)
      and Net.peek(inside.input) returned :quiet
      and (@pacing.is_by_timing or activity.observe(inside.process) returned :waiting | :listening)
      and after activity.observe(_) returned _ { Net.peek(@master) returned :quiet }
      and last Net.peek(@master) returned :quiet
  }

  claim if result is some(look) {
    look.prompt.shown == Grid.of(@pane)
      and last Exec.modes(@master) returned :ok(modes)
      and look.prompt.mode == terminal_modes.mode_of(modes)
      and look.prompt.reserved == terminal_modes.reserved_bytes(modes)
  }

  claim if result is some(look) and look.is_settled { was_seen_waiting() }

  // A program that might be in the middle of something is given the times in the rules.
  claim if result is some(look) and look.is_ready and not was_seen_waiting() {
    last Clock.monotonic returned now
      and now - @last_output >= @pacing.quiet
      and now - @last_step >= @pacing.pace
      and (skips_patience
        or now - @last_step >= @pacing.patience
        or (@is_answered and not @needs_patience))
  }

  // Another screen is expected until the program can only wait for a key, or `give-up` has passed.
  claim if result is some(look) {
    last Clock.monotonic returned now
      and look.prompt.is_final == (was_seen_waiting() or now - @last_step >= @pacing.give_up)
  }

  @write([])
  inside = try @inside
  shown = Grid.of(@pane)

  // The order matters. The program has taken all its input, then it's seen to be asleep and asking
  // for more, and then there's no output left that `shown` lacks. Each peek also makes the kernel
  // finish delivering whatever is on its way through the terminal.
  if not @unsent.is_empty() or Net.peek(inside.input) is not :quiet { return none }
  observed = if @pacing.is_by_timing { none } else { activity.observe(inside.process) }
  :ok(modes) = Exec.modes(@master) else return none
  if Net.peek(@master) is not :quiet { return none }
  found = observed.map(each => terminal_modes.allow_for_modes(each, modes)) else :listening

  // The kernel's echo is no answer, and it may have been turned on just as the step was sent.
  is_answered = skips_patience or (@is_answered and not modes.has(:echo) and not @needs_patience)
  now = Clock.monotonic()
  elapsed = Elapsed { since_output: now - @last_output, since_step: now - @last_step, is_answered }
  if not @pacing.is_drawn(found, elapsed) { return none }
  is_final = @pacing.is_final(found, elapsed)
  Look {
    prompt: Prompt {
      shown,
      mode: terminal_modes.mode_of(modes),
      reserved: terminal_modes.reserved_bytes(modes),
      is_final,
    },
    is_ready: @pacing.is_ready(found, elapsed),
    is_settled: found is :waiting,
  }
}

pub fn Program.send(edit self, step: Step) {
  claim Program.write.calls.size == 1
  claim before Program.write(_, bytes) {
    match step {
      :key(key) if key.key is :backspace and key.mods is :plain => {
        is_erase =
          last Exec.modes(old @master) returned :ok(modes) and modes.character(:erase) == 0x08
        bytes == [if is_erase or old @filter.wants_ctrl_h { 0x08 } else { 0x7f }]
      }
      :key(key) => bytes == (old @pane).encode_event(:key(key.key, key.mods), 0, 0)
      :line(line) => bytes == line.bytes + ['\n']
      :bare_line(line) => if last terminal_modes.ensure_eof(old @master) returned some(eof) {
        bytes == line.bytes + [eof]
      } else {
        bytes.size == 0
      }
    }
  }

  // The next look's pacing goes by these.
  claim last Clock.monotonic returned now and @last_step == now and not @is_answered

  // Output can only shorten the wait after a key, other than Esc, that's known not to be echoed.
  claim (not @needs_patience)
    == (step is :key(key)
      and not (key.key is :escape and key.mods is :plain)
      and last Exec.modes(old @master) returned :ok(modes)
      and not modes.has(:echo))
  claim before Program.write(_, _) { Exec.modes called }

  found = Exec.modes(@master)
  wants_ctrl_h = @filter.wants_ctrl_h or (found is :ok(modes) and modes.character(:erase) == ctrl_h)

  // After Esc, a program waits a while for the rest of a sequence, whatever it draws meanwhile.
  may_echo = not (found is :ok(modes) and not modes.has(:echo))
  @needs_patience = may_echo or step is not :key(_) or step == :key(keys.escape)
  @write(match step {
    :key(key) if key == keys.backspace => [if wants_ctrl_h { ctrl_h } else { delete }]
    :key(key) => @pane.encode_event(:key(key.key, key.mods), 0, 0)
    :line(line) => concat([line, "\n"])
    // After some text, that character hands it over, and is neither read nor an end of file.
    :bare_line(line) => if terminal_modes.ensure_eof(@master) is some(eof) {
      concat([line, [eof]])
    } else {
      []
    }
  })

  @last_step = Clock.monotonic()
  @is_answered = false
}

// An adopted process keeps its ID after it has ended, until this is called.
pub fn reap_orphans() {
  while Exec.reap() is :exited(_, _) | :killed(_, _) {}
}

pub fn Program.has_ended(self) -> Bool { Exec.has_ended(@child) }

// Keeps the terminal from filling up for this long. The output isn't drawn, which would slow the
// program down.
fn Program.discard_output(self, time: Duration) {
  var output = List<u8>()
  _ = tasks.within(time, () => {
    while not tasks.is_canceled() and Net.read(@master, edit output, chunk_bytes) is :ok(_) {
      output.clear()
    }

    _ = tasks.sleep(time)  // The terminal may have gone.
  })
}

// A script ends at once, so this also waits for whatever it was running.
fn Program.ends_within(self, time: Duration) -> Bool {
  deadline = Clock.monotonic() + time
  while not @has_ended() or (@inside is some(inside) and activity.remains(inside.process)) {
    if Clock.monotonic() >= deadline or tasks.is_canceled() { return false }
    @discard_output(50ms)
  }

  true
}

// Returns the process group that's reading the terminal, if job control has made that another one.
fn Program.foreground_job(self) -> Int? {
  :ok(group) = Exec.foreground(@master) else return none
  if group > 1 and group != Exec.pid(@child) { group } else { none }
}

// The terminal has to stay open until its reader is dead, since that might take the end of its
// input as the end of a half-typed value.
fn Program.hang_up(self) -> exec.StopResult {
  job = @foreground_job()
  _ = Exec.signal(@child, :hup, group: true)
  if job is some(group) { _ = ProcessControl.signal_group(group, :hup) }
  if not @ends_within(hangup_grace) and job is some(group) {
    _ = ProcessControl.signal_group(group, :kill)
  }

  exec.stop(@child, :kill, 0s)
}

// Hangs up on the program if it's still running, and returns its exit code as a shell gives it.
pub fn Program.finish(edit self) -> u8 {
  var last_words = List<u8>()

  // A read gives only a part of what's left, and a part of a screen may lack the landmarks that
  // hide it.
  while last_words.size < max_last_bytes {
    if not (Net.read_some(@master, edit last_words, chunk_bytes) is :ok(count) and count > 0) {
      break
    }
  }

  @absorb(last_words)

  // A signal that ended this process would close the terminal too soon.
  match sockets.ignore_signals([:term, :int, :hup, :quit], () => @hang_up()) {
    :exited(code) => u8(code)
    :killed(signal) => u8(128 + signal)
    :gone | :timed_out => 1
  }
}
