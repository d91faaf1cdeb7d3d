// Asks the kernel whether the program, which is every process in its session, is waiting for input.
import codec
import io
import ./sleeps { Thread, Sleep }

pub type Activity =
  | busy       // It isn't asking for input, so a key would go to some later screen.
  | listening  // It would take a key, but it may also be in the middle of something.
  | waiting    // It can do nothing more until it gets a key.

pub data Process { session: Int, terminal: Int }

// Reads a /proc/PID/stat. The program's name comes first, and may hold any bytes.
fn parse_stat(stat: [u8]) -> Process? {
  (_, after_name) = stat.cut_last(')')
  [_, _, _, session, terminal, ..] = (try after_name).words().list() else return none
  Process { session: try session.to_int(), terminal: try terminal.to_int() }
}

// Returns none if the process has gone, or is another user's and hidden.
pub fn process(id: Int) -> Process? {
  parse_stat(io.read("/proc/{id}/stat") catch io.Error { reason: :missing | :denied, .. } {
    return none
  })
}

// `switches` grows each time that the thread goes to sleep.
data Status { thread: Thread, state: u8, switches: Int }

const alarm_bit = 1 << 13  // SIGALRM, in a set of signals

fn parse_status(id: Int, status: [u8]) -> Status? {
  var state: u8? = none, slots: u32? = none, switches: Int? = none, caught: u64? = none
  for line in status.split('\n') {
    match line.words().list() {
      ["State:", letter, ..] => state = letter.first()
      ["FDSize:", size] => slots = u32.of(try size.to_int())
      ["SigCgt:", signals] => caught = codec.from_hex(signals)?.be64(0)
      ["voluntary_ctxt_switches:", count] => switches = count.to_int()
      else => {}
    }
  }

  Status {
    thread: Thread {
      id,
      descriptor_slots: try slots,
      catches_alarm: ((try caught) & alarm_bit) != 0,
    },
    state: try state,
    switches: try switches,
  }
}

fn ids_in(folder: Path) -> List<Int> { io.list_names(folder).filter_map(name => name.to_int()) }

fn children_of(folder: Path) -> List<Int> {
  ids_in("{folder}/task").flat_map(thread => {
    io.read("{folder}/task/{thread}/children").words().filter_map(word => word.to_int())
  })
}

// Lists the processes below this one. It adopts orphans, so those include all of the program.
fn descendants() -> List<Int> {
  var found = children_of("/proc/self"), visited = 0
  while visited < found.size {
    found += children_of("/proc/{found[visited]}")
    visited += 1
  }

  found
}

// Returns none if the kernel doesn't list children, or a process has just ended or is hidden.
fn family() -> List<Int>? {
  descendants() catch _ { return none }
}

// Lists the session's live threads, or returns none if one of them isn't asleep.
fn sleepers(session: Int) -> List<Status>? {
  // Searching the whole machine is a last resort, as a thread that polls may never sleep that long.
  members = (family() else ids_in("/proc")).filter(id => process(id)?.session == session)
  var found = List<Status>()
  for member in members {
    for id in ids_in("/proc/{member}/task") {
      status = try parse_status(id, io.read("/proc/{member}/task/{id}/status"))
      match status.state {
        'S' => found.push(status)
        'Z' | 'X' => {}
        else => return none
      }
    }
  }

  found
}

fn activity_of(all: [Sleep]) -> Activity {
  claim (result is :busy) == all.all(sleep => sleep is :child | :other)
  claim (result is :waiting)
    == (all.count_of(:only_terminal) == 1
      and not all.has(:terminal_and_more)
      and not all.has(:other))

  if all.all(sleep => sleep is :child | :other) { return :busy }
  is_alone = all.all(sleep => sleep is :only_terminal | :child)
    and all.count(sleep => sleep is :only_terminal) == 1
  if is_alone { :waiting } else { :listening }
}

fn survey(program: Process) -> Activity {
  // The same threads were found asleep before and after their calls were read.
  claim if succeeds and result is not :busy {
    sleepers.calls.size == 2
      and last sleepers(program.session) returned some(latest)
      and (every sleepers(_) returned listed { listed == latest })
      and after sleeps.sleep_of(_, _) returned _ { sleepers called }
  }

  // The answer comes from the calls of all those threads.
  claim if succeeds and result is not :busy { last activity_of returned found and found == result }
  claim before activity_of(all) {
    last sleepers returned some(listed) and all.size == listed.size and every at in 0..all.size {
      any sleeps.sleep_of(thread, terminal) returned sleep {
        thread == listed[at].thread and terminal == program.terminal and sleep == all[at]
      }
    }
  }

  relatives = family()
  before = sleepers(program.session) else return :busy
  found = activity_of(before.map(status => sleeps.sleep_of(status.thread, program.terminal)))

  // The files are read one by one, so they only describe a single moment if no thread has woken or
  // started in the meantime.
  if found is :busy or sleepers(program.session) != before { return :busy }

  // A new process that forked and exited just as it was listed has left an orphan unexamined.
  if family() == relatives { found } else { :busy }
}

// A file in /proc fails in several ways as its thread ends. None of them shows that the program is
// waiting, so each one holds the keys until the next look.
pub fn observe(program: Process) -> Activity {
  claim result is :busy or survey(program) returned result

  survey(program) catch _ { :busy }
}

// Whether any of the program may still be there.
pub fn remains(program: Process) -> Bool {
  relatives = family()
  listed = sleepers(program.session) catch _ { return true }

  // An orphan that was being adopted just then may have been in neither parent's list.
  not (listed is some(threads) and threads.is_empty() and family() == relatives)
}
