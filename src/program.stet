// The line program's terminal: what the program has drawn on it, and the steps that it's sent.
part readiness

import exec
import extra/tui
import ./activity
import ./changes { Change }
import ./encoding
import ./escapes { Filter }
import ./grid { Grid }
import ./keys
import ./pacing { Elapsed, Pacing }
import ./processes { Processes, chunk_bytes }
import ./prompts { Prompt }
import ./stations { Rules }
import ./steps { Step }
import ./terminal_modes { allow_for_modes, ensure_eof, mode_of, reserved_bytes }

const max_last_bytes = 1 << 20  // This is more than a terminal holds, but a child may write on.

// Whether the program has drawn something in response to the last step, which ends `patience`.
type Answer =
  | awaited
  | drawn
  | untellable  // No output would show that it's done with that step.

pub type Program {
  processes: Processes,
  pub readonly pacing: Pacing,
  pub readonly pane: tui.Pane,
  pub readonly last_change: Change,
  filter: Filter = Filter.new(),
  unsent: List<u8> = [],
  pub readonly last_output: MonotonicTime,
  pub readonly last_step: MonotonicTime,
  answer: Answer = :awaited,
}

pub fn Program.start(command: Command, rules: Rules) -> Program {
  started = Processes.start(command, rules)
  pane = tui.Pane.new(rules.columns, rules.rows, 0)
  now = Clock.monotonic()
  Program {
    processes: started,
    pacing: rules.pacing,
    pane,
    last_change: Change { before: pane },
    last_output: now,
    last_step: now,
  }
}

// This never waits, or a program that asks questions and reads no replies could stall both sides.
fn Program.write(edit self, bytes: [u8]) {
  // The terminal gets these bytes once and in order, behind any that it had no room for before.
  claim Net.write_some.calls.size == if old @unsent.size + bytes.size == 0 { 0 } else { 1 }
  claim before Net.write_some(to, offered) {
    to == old @processes.master and offered == old @unsent + bytes
  }

  claim if last Net.write_some returned :sent(count) {
    @unsent == (old @unsent + bytes)[count..]
  } else {
    @unsent == old @unsent + bytes
  }

  @unsent.extend(bytes)
  if not @unsent.is_empty() and Net.write_some(@processes.master, @unsent) is :sent(count) {
    @unsent.remove_range(0, count)
  }
}

fn Program.absorb(edit self, output: [u8]) {
  // Only the terminal's answers to the program's own questions go back to it.
  claim before Program.write(_, bytes) {
    last tui.Pane.push returned replies and bytes == replies.bytes
  }

  claim if output.size > 0 { last Clock.monotonic returned now and @last_output == now }
  claim (@answer is :untellable) == (old @answer is :untellable) and @last_step == old @last_step

  if output.is_empty() { return }
  @last_output = Clock.monotonic()
  if @answer is :awaited { @answer = :drawn }
  @last_change = Change { before: @pane, output: @filter.push(output) }
  replies = @pane.push(@last_change.output)
  @write(replies)
}

// Returns false if the wait ended without any.
pub fn Program.wait_for_output(edit self) -> Bool {
  var output = List<u8>()
  _ = Net.read(@processes.master, edit output, chunk_bytes)
  @absorb(output)
  not output.is_empty()
}

pub fn Program.take_bell(edit self) -> Bool { @filter.take_bell() }

pub fn Program.has_unread_output(self) -> Bool { Net.peek(@processes.master) is :has_input }

// The terminal's echo of a key or a line would look like an answer. And after Esc, a program waits
// a while for the rest of a sequence, whatever it draws meanwhile.
fn can_be_answered(step: Step, modes: exec.TerminalModes?) -> Bool {
  step is :key(key) and key != keys.escape and modes is some(known) and not known.has(:echo)
}

fn Program.wants_ctrl_h(self, modes: exec.TerminalModes?) -> Bool {
  @filter.wants_ctrl_h or (modes is some(known) and known.character(:erase) == encoding.ctrl_h)
}

pub fn Program.send(edit self, step: Step) {
  claim Program.write.calls.size == 1
  claim before Program.write(_, bytes) {
    match step {
      :key(key) if key.key is :backspace and key.mods is :plain => {
        is_erase = last Exec.modes(old @processes.master) returned :ok(modes)
          and modes.character(:erase) == 0x08
        bytes == [if is_erase or old @filter.wants_ctrl_h { 0x08 } else { 0x7f }]
      }
      :key(key) => bytes == (old @pane).encode_event(:key(key.key, key.mods), 0, 0)
      :line(line, :enter) => bytes == line.bytes + ['\n']
      :line(line, :bare) => if last ensure_eof(old @processes.master) returned some(eof) {
        bytes == line.bytes + [eof]
      } else {
        bytes.size == 0
      }
    }
  }

  // The next look's pacing goes by these.
  claim last Clock.monotonic returned now and @last_step == now and @answer is not :drawn

  // Output can only shorten the wait after a key, other than Esc, that's known not to be echoed.
  claim (@answer is :awaited)
    == (step is :key(key)
      and not (key.key is :escape and key.mods is :plain)
      and last Exec.modes(old @processes.master) returned :ok(modes)
      and not modes.has(:echo))
  claim before Program.write(_, _) { Exec.modes called }

  modes = if Exec.modes(@processes.master) is :ok(found) { some(found) } else { none }
  @write(match step {
    :key(key) => encoding.key_bytes(key, @pane, @wants_ctrl_h(modes))
    :line(line, ending) => encoding.line_bytes(line, ending, @processes.master)
  })

  @last_step = Clock.monotonic()
  @answer = if can_be_answered(step, modes) { :awaited } else { :untellable }
}

pub fn Program.has_ended(self) -> Bool { @processes.has_ended() }

// Draws the last of the program's output, stops it, and returns its exit code.
pub fn Program.finish(edit self) -> u8 {
  var last_words = List<u8>()

  // A read gives only a part of what's left, and a part of a screen may lack the landmarks that
  // hide it.
  while last_words.size < max_last_bytes {
    if not (Net.read_some(@processes.master, edit last_words, chunk_bytes) is :ok(count)
        and count > 0) {
      break
    }
  }

  @absorb(last_words)
  @processes.stop()
}
