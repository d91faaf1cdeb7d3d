import exec { FakeExec, Scripts }
import sim
import sockets { FakeSignals }
import system { FakeDisk }
import tasks
import ./helpers { keys_named, press }
import ./inspect { Inspect }
import ./keyboard { Keyboard }
import ./machine { FakeInspect, FakePty, Pty, PtyStreams, modes_without, set_activity }
import ./pictures

with Exec, Scripts = FakeExec.new(), Pty = FakePty {}, Net = PtyStreams {}
with Inspect = FakeInspect {}, Fs, Disk, FileInfo, FileControl = FakeDisk.new()
with Signals = FakeSignals.new()

fn Program.is_ready(edit self) -> Bool { @look() is some(look) and look.is_ready }

test "a program that hasn't read its last key isn't ready" {
  var program = machine.start()
  expect program.is_ready()
  program.send(press("1"))
  _ = tasks.sleep(1m)
  expect program.look() is none
  _ = Pty.drain(:input)
  expect program.is_ready()
}

test "a program isn't ready until all its output has been drawn" {
  var program = machine.start()
  Pty.put(:output, "Status")
  expect program.look() is none
  expect program.wait_for_output()
  expect program.look().map(look => pictures.of(look.prompt.shown)) == ["Status"]
    and program.is_ready()
}

test "a busy program isn't ready, unless the rules go by timing" {
  is_by_timing = each(false, true)
  var program = machine.start(Rules { pacing: Pacing { is_by_timing } })
  set_activity(:busy)
  _ = tasks.sleep(1m)
  expect program.is_ready() == is_by_timing
}

// Sends a key, which the program reads and answers, and returns how long it then takes to be ready.
fn Program.time_to_be_ready(edit self, name: Str, answer: Str) -> Duration? {
  sim.set_max_delay(0ms)  // Only the sleeps are counted.
  @send(press(name))
  @time_after_answer(answer)
}

fn Program.time_after_answer(edit self, answer: Str) -> Duration? {
  _ = Pty.drain(:input)
  if not answer.is_empty() {
    Pty.put(:output, answer)
    _ = @wait_for_output()
  }

  for tenths in 0..30 {
    if @is_ready() { return 100ms * tenths }
    _ = tasks.sleep(100ms)
  }

  none
}

test "a read that may time out is paced, and one that gathers keys gets none" {
  (least_bytes, tenths, expected) = each<(u8, u8, Duration?)>(
    (1, 0, 0s),
    (1, 4, 0s),
    (0, 0, 1500ms),
    (0, 4, 1500ms),
    (2, 4, 1500ms),
    (2, 0, none),
  )

  var program = machine.start()
  Exec.terminal = modes_without([:icanon, :echo], least_bytes, tenths)
  expect program.time_to_be_ready("1", "") == expected

  // A program that reads lines isn't affected.
  Exec.terminal = modes_without([], least_bytes, tenths)
  expect program.time_to_be_ready("1", "") == 0s
}

test "an answer shortens the wait, unless it may be an echo or follows Esc" {
  var program = machine.start()
  set_activity(:listening)
  expect program.time_to_be_ready("1", "Status") == 100ms
  expect program.time_to_be_ready("1", "") == 1500ms
  expect program.time_to_be_ready("esc", "12:00") == 1500ms
  Exec.terminal = modes_without([:icanon])
  expect program.time_to_be_ready("1", "1") == 1500ms
}

test "the echo of a line isn't an answer, even once the program has turned echo off" {
  sim.set_max_delay(0ms)
  var program = machine.start()
  set_activity(:listening)
  Exec.terminal = modes_without([])
  program.send(:line("1", :enter))
  Exec.terminal = modes_without([:icanon, :echo])
  expect program.time_after_answer("1\r\n") == 1500ms
}

// Returns the bytes that the program gets for a step, after it has set its terminal up so.
fn bytes_for(step: Step, setup: Str = "") -> List<u8> {
  var program = machine.start()
  program.absorb(setup)
  program.send(step)
  Pty.drain(:input)
}

test "keys are sent as an xterm sends them, and a line with one line feed" {
  expect bytes_for(press("left")) == "\u{1b}[D".bytes
  expect bytes_for(press("left"), "\u{1b}[?1h") == "\u{1b}OD".bytes
  expect bytes_for(press("enter")) == "\r".bytes
  expect bytes_for(:line("180", :enter)) == "180\n".bytes
}

test "the bytes that are sent for a key read back as that key, and no other" {
  setup = each("", "\u{1b}[?1h\u{1b}=")
  names =
    "!-~ space é 温 enter esc tab shift+tab backspace delete insert home end left right up down "
      + "pageup pagedown ctrl+left shift+up ctrl+a ctrl+c ctrl+u ctrl+z f1 f2 f3 f4 f5 f10 f12 shift+f5"
  for each_key in keys_named(names) {
    var keyboard = Keyboard.new()
    now = Clock.monotonic()
    at_once = keyboard.decode(bytes_for(:key(each_key), setup), now)
    expect at_once + keyboard.decode([], now + 1s) == [each_key]
  }
}

test "what the terminal has no room for is sent later, and no step comes before it" {
  var program = machine.start()
  Net.write_some.answer_next(:sent(1))
  Net.write_some.answer_next(:sent(0))
  program.send(:line("180", :enter))
  expect program.look() is none and Pty.size(:input) == 0
  expect program.look() is none and Pty.drain(:input) == "80\n".bytes
  expect program.is_ready()
}

// Parts of sequences, and bytes that interrupt one.
table Piece | output: Str {
  escape    | "\u{1b}"
  control   | "\u{1b}["
  private   | "\u{1b}[?"
  title     | "\u{1b}]"
  device    | "\u{1b}P"
  bracket   | "["
  question  | "?"
  zero      | "0"
  one       | "1"
  two       | "2"
  separator | ";"
  space     | " "
  no_cursor | "25l"
  reverse   | "7m"
  bell      | "\u{7}"
  back      | "\u{8}"
  cancel    | "\u{18}"
  delete    | "\u{7f}"
  accented  | "é"
}

type Pieces = List<Piece> where it.size <= 6
type ReadSize = Int where 1 <= it <= 20

fn output_of(pieces: [Piece]) -> Text { pieces.map(piece => piece.output).join("") }

const filled = "aaaaa\r\nbbbbb\r\nccccc\u{1b}[2;3H"

fn expect_drawn_as(output: Str, plain: Str, read_size: ReadSize) {
  var program = machine.start(Rules { columns: 12, rows: 3 }), pane = tui.Pane.new(12, 3, 0)
  for chunk in "{filled}{output}end".bytes.chunks(read_size) { program.absorb(chunk) }
  _ = pane.push("{filled}{plain}end")
  expect Grid.of(program.pane) == Grid.of(pane)
}

test "a selective erase does what the plain one does, whatever it follows and however it's split" (
  before: Pieces,
  read_size: ReadSize,
) {
  start = output_of(before) + each("\u{1b}[", "\u{1b}\u{8}[\u{7f}")
  rest = each("", "0", "1", "2", "3", "02", ";2", "2;1", "2:1", "1\n", "2 ") + each("J", "K")
  expect_drawn_as("{start}?{rest}", "{start}{rest}", read_size)
}

test "a selective erase does so at any length" {
  rest = "0".repeat(each(0..200)) + each("2J", "0".repeat(5000) + "2J")
  expect_drawn_as("\u{1b}[?{rest}", "\u{1b}[{rest}", 20)
}

test "output without a selective erase is drawn as it came" (pieces: Pieces, read_size: ReadSize) {
  output = output_of(pieces) + each("", "x[?2J", "\u{18}2J", "é2J", "\u{1b}([?2J", "\u{1b}[2?J")
  expect_drawn_as(output, output, read_size)
}

// Output that asks for Ctrl-H as Backspace or takes that back, as in an xterm, or only seems to.
table Request     | output: Str              | asks: Bool? {
  set             | "\u{1b}[?67h"            | true
  set_among       | "\u{1b}[?1;067;25h"      | true
  set_interrupted | "\u{1b}[?6\r\u{7f}7h"    | true
  set_after_title | "\u{1b}]0;a\u{1b}[?;67h" | true
  reset           | "\u{1b}[?67l"            | false
  reset_among     | "\u{1b}[?67;1l"          | false
  full_reset      | "\u{1b}c"                | false
  soft_reset      | "\u{1b}[!p"              | none
  set_others      | "\u{1b}[?6;7;167;670h"   | none
  reset_others    | "\u{1b}[?25l"            | none
  not_private     | "\u{1b}[67h"             | none
  question        | "\u{1b}[?67$p"           | none
  other_command   | "\u{1b}[?67;1 h"         | none
  canceled        | "\u{1b}[?67\u{18}h"      | none
  restarted       | "\u{1b}[?67\u{1b}[l"     | none
  text            | "[?67hc"                 | none
  character_set   | "\u{1b}(c"               | none
  title           | "\u{1b}]0;[?67h\u{7}"    | none
}

type Requests = List<Request> where it.size <= 6

test "Backspace is Ctrl-H just while the program has said so, and no other key changes" (
  requests: Requests,
  read_size: ReadSize,
) {
  var program = machine.start(), has_asked = false
  for request in requests {
    for chunk in request.output.bytes.chunks(read_size) { program.absorb(chunk) }
    _ = Pty.drain(:input)  // This has the reply to a question.
    has_asked = request.asks else has_asked
    for erase in "\u{8}\u{7f}#\u{0}".bytes {
      var modes = modes_without([:icanon, :echo])
      modes.set_character(:erase, erase)
      Exec.terminal = modes
      for name in ["backspace", "h", "delete"] { program.send(press(name)) }
      expected = if has_asked or erase == 0x08 { "\u{8}" } else { "\u{7f}" }
      expect Pty.drain(:input) == "{expected}h\u{1b}[3~".bytes
    }
  }
}

// After a pause, the program fills its terminal several times over, perhaps with questions.
data Outburst { pause_ms: u8, fills: Fills, has_questions: Bool }
type Fills = Int where 0 <= it <= 20
type Outbursts = List<Outburst> where it.size <= 4

// Like a real write, this waits for room. Once it's killed, it returns whether it had finished.
fn print_after_hangup(outbursts: [Outburst]) -> Bool {
  while not Exec.signals.has(:hup) { _ = tasks.sleep(1ms) }
  for outburst in outbursts {
    _ = tasks.sleep(1ms * outburst.pause_ms)
    for _ in 0..outburst.fills {
      Pty.put(:output, (if outburst.has_questions { "\u{1b}[6n" } else { "ab\r\n" }).repeat(1024))
      while Pty.size(:output) > 0 {
        if tasks.sleep(1ms) is not :woke { return false }
      }
    }
  }

  _ = tasks.sleep(1h)
  true
}

test "after SIGHUP, a program can print for two seconds, is sent nothing, and is then killed" (
  outbursts: Outbursts,
) {
  sim.set_max_delay(0ms)
  var program = machine.start()
  started = Clock.monotonic()
  (_, has_printed) = tasks.race(() => program.finish(), () => print_after_hangup(outbursts))
  expect has_printed
  expect Pty.size(:input) == 0
  expect 2s <= Clock.monotonic() - started <= 2100ms
  expect Exec.signals.first() == :hup and Exec.signals.last() == :kill
}
