import system { FakeDisk }

const terminal = 0x8803

// Descriptor 0 is the terminal, 3 is a socket, 4 is /dev/tty and 5 is a serial port.
shared type FakeInspect { bytes: List<u8> = [] }

FakeInspect is Inspect {
  fn memory(self, _thread: Int, address: u64, size: u32) -> List<u8>? {
    if address == 0x1000 and size <= @bytes.size { copy @bytes[..size] } else { none }
  }

  fn device(self, _thread: Int, descriptor: Int) -> Int? {
    match descriptor {
      0 => terminal
      4 => 0x500
      5 => 0x440
      else => none
    }
  }
}

with Inspect = FakeInspect {}, Fs, Disk, FileInfo, FileControl = FakeDisk.new()

fn waiting_in(call: Str, memory: [u8] = []) -> Sleep {
  Fs.files["/proc/7/syscall"] = copy "{call} 0x0 0x0 0x0 0x0 0x0 0x0\n".bytes
  Inspect.bytes = copy memory
  sleep_of(Thread { id: 7, descriptor_slots: 64, catches_alarm: false }, terminal)
}

fn pollfd(descriptor: u8, events: u8) -> List<u8> { [descriptor, 0, 0, 0, events, 0, 0, 0] }

test "a read counts only if it's of the terminal" {
  expect waiting_in(each("0 0x0", "0 0x4", "19 0x0")) == :only_terminal
  expect waiting_in(each("0 0x3", "0 0x5", "1 0x0")) == :other
}

test "a POSIX timer may end a read" {
  Fs.files["/proc/7/timers"] = []
  expect waiting_in("0 0x0") == :only_terminal
  Fs.files["/proc/7/timers"] = copy "ID: 0\nsignal: 34/0000000000000000\n".bytes
  expect waiting_in("0 0x0") == :terminal_and_more
}

test "a sleep, a running thread and a wait for a child aren't waits for input" {
  expect waiting_in(each("230 0x0", "running", "-1")) == :other
  expect waiting_in("61 0xffffffffffffffff") == :child
}

test "a poll is judged by its descriptors and its timeout" {
  expect waiting_in(each("7 0x1000 0x1 0xffffffff", "271 0x1000 0x1 0x0"), pollfd(0, 1))
    == :only_terminal
  expect waiting_in(each("7 0x1000 0x1 0x64", "271 0x1000 0x1 0x2000"), pollfd(0, 1))
    == :terminal_and_more
  expect waiting_in("7 0x1000 0x2 0xffffffff", pollfd(3, 1) + pollfd(0, 1)) == :terminal_and_more
  expect waiting_in("7 0x1000 0x1 0xffffffff", each(pollfd(3, 1), pollfd(0, 4), [])) == :other
}

test "a select is judged by its descriptors and its timeout" {
  expect waiting_in("23 0x1 0x1000", [1]) == :only_terminal
  expect waiting_in("23 0x100000 0x1000", [1, 0, 0, 0, 0, 0, 0, 0]) == :only_terminal
  expect waiting_in("270 0x1 0x1000 0x0 0x0 0x2000", [1]) == :terminal_and_more
  expect waiting_in("23 0x4 0x1000", [9]) == :terminal_and_more
  expect waiting_in("23 0x4 0x1000", [8]) == :other
  expect waiting_in(each("23 0x1 0x0 0x1000", "23 0x0 0x0 0x0 0x0 0x2000"), [1]) == :other
}

test "an epoll is judged by what's registered with it" {
  socket = "pos:\t0\ntfd:        3 events:       19 data: 3\n"
  Fs.files["/proc/7/fdinfo/6"] = copy socket.bytes
  expect waiting_in("232 0x6") == :other
  Fs.files["/proc/7/fdinfo/6"] = copy "{socket}tfd:        0 events:       19 data: 0\n".bytes
  expect waiting_in("232 0x6") == :terminal_and_more
}

test "a restarted call counts only if it's a poll" {
  Fs.files["/proc/7/wchan"] = copy "do_sys_poll".bytes
  expect waiting_in("219 0x1000 0x1 0xffffffff", pollfd(0, 1)) == :only_terminal
  Fs.files["/proc/7/wchan"] = copy "hrtimer_nanosleep".bytes
  expect waiting_in("219 0x1000 0x1 0xffffffff", pollfd(0, 1)) == :other
}
