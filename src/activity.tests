import system { FakeDisk }
import ./inspect { Inspect }
import ./machine { FakeInspect, add_thread, reading, reaping, sleeping }

const program = Process { session: 10, terminal: machine.terminal }

with Inspect = FakeInspect {}, Fs, Disk, FileInfo, FileControl = FakeDisk.new()

test "a lone reader is waiting, even under a shell and beside other sessions" {
  add_thread(10, 10, reaping)
  add_thread(11, 11, reading)
  add_thread(12, 12, "", state: "Z")
  add_thread(20, 20, "running", state: "R", session: 20)
  expect process(11) == program
  expect observe(program) == :waiting
}

test "a program with no reader is busy, whoever else is reading" {
  add_thread(10, 10, each(sleeping, reaping))
  add_thread(20, 20, reading, session: 20)
  expect observe(program) == :busy
}

test "a reader isn't enough while another thread runs, is stopped or waits for a disk" {
  add_thread(10, 10, reading)
  add_thread(each(10, 11), 11, sleeping, state: each("R", "T", "D"))
  expect observe(program) == :busy
}

test "a reader beside another sleeping thread is only listening" {
  add_thread(10, 10, reading)
  add_thread(10, 11, each(sleeping, reading))
  expect observe(program) == :listening
}

test "a reader that catches SIGALRM is only listening, whatever else it catches" {
  add_thread(10, 10, reading, caught: each("0000000000002000", "ffffffffffffffff"))
  expect observe(program) == :listening
  add_thread(10, 10, reading, caught: "ffffffffffffdfff")
  expect observe(program) == :waiting
}

test "a program that can't be examined is busy" {
  add_thread(10, 10, reading)
  _ = Fs.files.swap_remove("/proc/10/syscall")
  expect observe(program) == :busy
}

// Something happens in the program while its threads' calls are being read.
type Meanwhile = wakes | sleeps_again | starts_a_thread | forks

Meanwhile is Inspect {
  forward memory

  fn device(self, thread: Int, descriptor: Int) -> Int? {
    match self {
      :wakes => add_thread(10, 10, reading, state: "R")
      :sleeps_again => add_thread(10, 10, reading, switches: 2)
      :starts_a_thread => add_thread(10, 11, sleeping)
      :forks => add_thread(11, 11, sleeping)
    }

    Inspect.device(thread, descriptor)
  }
}

test "a program that stirs while it's being examined is busy" {
  add_thread(10, 10, reading)
  expect observe(program) == :waiting
  with Inspect = each(Meanwhile.all) { expect observe(program) == :busy }
}

// Has the kernel list the children of a thread.
fn set_children(pid: Str, thread: Int, children: [Int]) {
  listed = children.map(child => "{child} ").join("")
  Fs.files["/proc/{pid}/task/{thread}/children"] = copy listed.bytes
}

// Process 10 reads the terminal, and each of these has the next ID. It's the child of a thread of
// an earlier one, or else an orphan.
data Relative { parent: u8?, is_from_thread: Bool, has_left_session: Bool, is_running: Bool }
type Relatives = List<Relative> where it.size <= 4

fn add_family(relatives: [Relative]) {
  var children = Map<Int, List<Int>>(), adopted: List<Int> = [10]
  for at, relative in relatives {
    if relative.parent is some(parent) {
      thread = 10 + Int(parent) % (at + 1) + if relative.is_from_thread { 100 } else { 0 }
      children.get_or_insert(thread, []).push(11 + at)
    } else {
      adopted.push(11 + at)
    }
  }

  set_children("self", 2, adopted)
  for pid in 10..=10 + relatives.size {
    relative = relatives.get(pid - 11)
    state = if relative?.is_running == true { "R" } else { "S" }
    session = if relative?.has_left_session == true { pid } else { 10 }
    for thread in [pid, pid + 100] {
      add_thread(pid, thread, if thread == 10 { reading } else { sleeping }, state, session)
      set_children("{pid}", thread, children.get(thread) else [])
    }
  }
}

// How many files have been read so far, and how many names listed.
fn effort() -> Int {
  Fs.read.calls.size + Disk.open.calls.size + Fs.list.calls.sum(call => {
    if call.result is :ok(names) { names.size } else { 0 }
  })
}

test "all of a program's processes count, and no other on the machine adds any work" (
  relatives: Relatives,
  strangers: u8,
) {
  add_family(relatives)
  is_busy = relatives.any(relative => relative.is_running and not relative.has_left_session)
  expected: Activity = if is_busy { :busy } else { :listening }
  expect observe(program) == expected
  alone = effort()
  for id in 1000..1000 + Int(strangers) { add_thread(id, id, sleeping, session: id) }
  expect observe(program) == expected
  expect effort() == 2 * alone
}

test "a child is found even if its parent's children can't be listed" {
  add_family([
    Relative { parent: 0, is_from_thread: false, has_left_session: false, is_running: true },
  ])
  _ = Fs.files.swap_remove("/proc/10/task/10/children")
  expect observe(program) == :busy
}

// A new child forks and exits after this process's children have been read, but before its own are.
type ForksAndExits {}

ForksAndExits is Inspect {
  forward memory

  fn device(self, thread: Int, descriptor: Int) -> Int? {
    set_children("10", 10, [11])
    add_thread(11, 11, "", state: "Z")
    set_children("11", 11, [])
    add_thread(12, 12, "running", state: "R")
    Inspect.device(thread, descriptor)
  }
}

test "a program is busy if a new child may have left an orphan that no list has shown" {
  add_family([])
  with Inspect = ForksAndExits {} { expect observe(program) == :busy }
}

test "a program remains though its script ends between the reading of two lists" {
  add_family([
    Relative { parent: none, is_from_thread: false, has_left_session: false, is_running: false },
  ])
  for thread in [10, 110] { add_thread(10, thread, "", state: "Z") }
  Fs.read.answer_next(:ok(copy "10 ".bytes))  // The orphan hasn't been adopted yet.
  expect remains(program)
  for thread in [11, 111] { add_thread(11, thread, "", state: "Z") }
  expect not remains(program)
}
