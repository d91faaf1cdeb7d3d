// Works out what a sleeping thread is waiting for, from the system call that it's in.
import codec
import io
import ./inspect { Inspect }

pub type Sleep =
  | only_terminal      // Nothing but input will end the call.
  | terminal_and_more  // A timer or another descriptor may end it too.
  | child              // It's waiting for another process to end.
  | other              // It isn't waiting for input, or that can't be seen.

// `descriptor_slots` is the size of its table of descriptors, and the alarm is SIGALRM.
pub data Thread { id: Int, descriptor_slots: u32, catches_alarm: Bool }

type Call = read | poll | ppoll | select | epoll | wait | restart | other

// These are the numbers of x86-64.
table call_of(number: Int) -> Call {
  0 or 19           => :read
  7                 => :poll
  271               => :ppoll
  23 or 270         => :select
  232 or 281 or 441 => :epoll
  61 or 247         => :wait
  219               => :restart
  else              => :other
}

const dev_tty = 0x500  // /dev/tty, which is another name for the session's terminal
const readable = 0x41  // POLLIN and POLLRDNORM, which epoll shares
const pollfd_size = 8

// The descriptors that a call is watching, for input and for anything else.
data Watch { inputs: List<Int> = [], others: List<Int> = [], has_timeout: Bool = false }

fn Watch.add(edit self, descriptor: Int, events: u32) {
  if (events & readable) != 0 { @inputs.push(descriptor) } else { @others.push(descriptor) }
}

fn polled(thread: Thread, address: u64, count: u32, has_timeout: Bool) -> Watch? {
  size = try u32.of(Int(count) * pollfd_size)
  entries = try Inspect.memory(thread.id, address, size)
  var watch = Watch { has_timeout }
  for entry in entries.chunks(pollfd_size) {
    descriptor = i32.wrap(try entry.le32(0))
    if descriptor >= 0 { watch.add(descriptor, try entry.le16(4)) }
  }

  watch
}

fn members(thread: Thread, address: u64, count: u32) -> List<Int>? {
  var found = List<Int>()
  if address == 0 { return found }
  bits = try Inspect.memory(thread.id, address, count.ceil_div(8))
  for descriptor in 0..Int(count) {
    if ((bits[descriptor / 8] >> (descriptor % 8)) & 1) == 1 { found.push(descriptor) }
  }

  found
}

fn selected(thread: Thread, arguments: [u64]) -> Watch? {
  // Like the kernel, this ignores a count that goes beyond the table, as the sets may be smaller.
  count = min(u32.wrap(arguments[0]), thread.descriptor_slots)
  inputs = try members(thread, arguments[1], count)
  outputs = try members(thread, arguments[2], count)
  exceptions = try members(thread, arguments[3], count)
  Watch { inputs, others: outputs + exceptions, has_timeout: arguments[4] != 0 }
}

// An event loop may have timers of its own, so this always counts as having a timeout.
fn registered(thread: Thread, descriptor: u32) -> Watch? {
  var watch = Watch { has_timeout: true }
  for line in io.read_text("/proc/{thread.id}/fdinfo/{descriptor}").lines() {
    if line.words().list() is ["tfd:", target, "events:", events, ..] {
      watch.add(try target.to_int(), try u32.of(try events.parse_digits(16)))
    }
  }

  watch
}

fn parse_register(word: Str) -> u64? {
  bytes = try codec.from_hex(word.trim_prefix("0x").pad_start(16, '0'))
  bytes.be64(0)
}

// Reads the number and the arguments. A thread that's running, or isn't in a call, has none.
fn current_call(thread: Thread) -> (Call, List<u64>)? {
  words = io.read_text("/proc/{thread.id}/syscall").words().list()
  if words.size < 7 { return none }
  var arguments = List<u64>()
  for word in words[1..7] { arguments.push(try parse_register(word)) }
  (call_of(try words[0].to_int()), arguments)
}

fn watch_of(thread: Thread, call: Call, arguments: [u64]) -> Watch? {
  match call {
    :read => Watch { inputs: [Int(u32.wrap(arguments[0]))] }
    :poll => polled(thread, arguments[0], u32.wrap(arguments[1]), i32.wrap(arguments[2]) >= 0)
    :ppoll => polled(thread, arguments[0], u32.wrap(arguments[1]), arguments[2] != 0)
    :select => selected(thread, arguments)
    :epoll => registered(thread, u32.wrap(arguments[0]))
    // After the thread has been stopped and continued, a poll goes on under this number.
    :restart if io.read_text("/proc/{thread.id}/wchan").contains("poll") =>
      watch_of(thread, :poll, arguments)
    :restart | :wait | :other => none
  }
}

// `terminal` is the device number of the thread's controlling terminal.
pub fn sleep_of(thread: Thread, terminal: Int) -> Sleep {
  // A process of another user's, such as su, doesn't show its calls.
  found = current_call(thread) catch io.Error { reason: :denied, .. } { none }
  (call, arguments) = found else return :other
  if call is :wait { return :child }
  watch = watch_of(thread, call, arguments) else return :other
  if not watch.inputs.any(each => is_terminal(thread, each, terminal)) { return :other }
  is_all_terminal = (watch.inputs + watch.others).all(each => is_terminal(thread, each, terminal))
  may_end_otherwise = not is_all_terminal or watch.has_timeout or may_have_timer(thread)
  if may_end_otherwise { :terminal_and_more } else { :only_terminal }
}

// A timer's signal can end any call. The kernel doesn't show whether an alarm is set, so a handler
// for it counts as one. Most kernels do list POSIX timers.
fn may_have_timer(thread: Thread) -> Bool {
  if thread.catches_alarm { return true }
  timers = io.read_text("/proc/{thread.id}/timers") catch io.Error { reason: :missing, .. } { "" }
  not timers.is_empty()
}

fn is_terminal(thread: Thread, descriptor: Int, terminal: Int) -> Bool {
  Inspect.device(thread.id, descriptor) is some(device)
    and (device == terminal or device == dev_tty)
}
