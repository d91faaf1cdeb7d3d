// A kernel, and a line program under it, for tests that say what the program does and when.
import exec { FakeExec, Script, Scripts, TerminalModes }
import net
import system { FakeDisk }
import tasks
import ./activity { Activity }
import ./inspect { Inspect }
import ./program { Program }
import ./stations { Rules }

const pid = 10
pub const terminal = 0x8803  // /dev/pts/3
const max_read_bytes = 4096  // A real terminal gives no more at a time.

// System calls, as /proc shows them.
pub const reading = "0 0x0 0x0 0x1 0x0 0x0 0x0 0x0 0x0"          // read
const listening = "232 0x6 0x0 0x0 0x0 0x0 0x0 0x0 0x0"          // epoll_wait
pub const sleeping = "230 0x0 0x0 0x0 0x0 0x0 0x0 0x0 0x0"       // clock_nanosleep
pub const reaping = "61 0xffffffff 0x0 0x0 0x0 0x0 0x0 0x0 0x0"  // wait4

pub data FakeInspect {}

pub FakeInspect is Inspect {
  fn memory(self, _thread: Int, _address: u64, _size: u32) -> List<u8>? { none }

  fn device(self, _thread: Int, _descriptor: Int) -> Int? { terminal }
}

// The two queues of the program's terminal: what it has been sent, and what it has drawn.
pub type Side = input | output

pub port Pty {
  put(side: Side, bytes: [u8])
  drain(side: Side) -> List<u8>
  size(side: Side) -> Int
}

pub shared type FakePty { pub queues: [List<u8>; 2] = [[], []] }

pub FakePty is Pty {
  fn put(edit self, side: Side, bytes: [u8]) { @queues[Int(side)].extend(bytes) }

  fn drain(edit self, side: Side) -> List<u8> { replace(edit @queues[Int(side)], []) }

  fn size(self, side: Side) -> Int { @queues[Int(side)].size }
}

pub data PtyStreams {}

pub PtyStreams is Net {
  forward listen, listen_as, accept, connect, connect_public, write, write_pieces, write_counted
  forward wait_for_any, wait_for_close, bytes_written, unacked_bytes, peer_key, cancel_on_close
  forward shutdown, cancel_holder, close, reset_on_close, is_open, keep_open, attach_to_task

  fn peek(self, c: net.Conn) -> Net.peek {
    is_master = Exec.stream.calls[0].result == some(c.id())
    if Pty.size(if is_master { :output } else { :input }) == 0 { :quiet } else { :has_input }
  }

  fn write_some(self, _c: net.Conn, bytes: [u8]) -> Net.write_some {
    Pty.put(:input, bytes)
    :sent(bytes.size)
  }

  fn read_some(self, _c: net.Conn, edit into: List<u8>, _max_bytes: Int) -> Net.read_some {
    var output = Pty.drain(:output)
    Pty.put(:output, output.split_off(min(output.size, max_read_bytes)))
    into.extend(output)
    :ok(output.size)
  }

  fn read(self, c: net.Conn, edit into: List<u8>, max_bytes: Int) -> Net.read {
    while Pty.size(:output) == 0 {
      if tasks.sleep(1ms) is not :woke { return :canceled }
    }

    if @read_some(c, edit into, max_bytes) is :ok(count) { :ok(count) } else { :closed }
  }
}

with Exec, Scripts = FakeExec.new(), Fs, Disk, FileInfo, FileControl = FakeDisk.new()

pub fn modes_without(
  flags: [exec.TerminalFlag],
  least_bytes: u8 = 1,
  tenths: u8 = 0,
) -> TerminalModes {
  var modes = TerminalModes {}
  modes.set(flags, false)
  modes.set_character(:min, least_bytes)
  modes.set_character(:time, tenths)
  modes
}

// Puts a thread and its process in /proc. `caught` is the set of signals that it handles.
pub fn add_thread(
  process: Int,
  id: Int,
  call: Str,
  state: Str = "S",
  session: Int = pid,
  switches: Int = 1,
  caught: Str = "0000000000000000",
) {
  status =
    "State:\t{state} (x)\nFDSize:\t64\nSigCgt:\t{caught}\nvoluntary_ctxt_switches:\t{switches}\n"
  Fs.files["/proc/{process}/stat"] =
    copy "{process} (a) b) {state} 1 {process} {session} {terminal} 0".bytes
  Fs.files["/proc/{process}/task/{id}/status"] = copy status.bytes
  Fs.files["/proc/{id}/syscall"] = copy call.bytes
}

// Has the kernel report the program's one thread as asleep in a system call.
pub fn set_activity(activity: Activity) {
  add_thread(pid, pid, match activity {
    :waiting => reading
    :listening => listening
    :busy => sleeping
  })
}

// Starts a program that reads single keys, and is waiting for one.
pub fn start(rules: Rules = Rules {}) -> Program {
  Exec.register("line", Script { steps: [:sleep(24h)], ignores_signals: true })
  Exec.streams = ["/dev/pts/3"]
  Exec.terminal = modes_without([:icanon, :echo])
  Exec.pid.answer_next(pid)
  Fs.files["/proc/{pid}/fdinfo/6"] = copy "tfd: 0 events: 19 data: 0\n".bytes
  set_activity(:waiting)
  Program.start(exec.any_program("line"), rules)
}
