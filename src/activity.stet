// Asks the kernel whether the program, which is every process in its session, is waiting for input.
//
// /proc is read one file at a time while the program may run, which leaves two races.
// - A thread may wake or start between two reads. `has_stirred` catches that.
// - A process may end between the reading of its parent's children and of its own. Its children
//   are then in neither list, since they've just been adopted. `may_have_missed_one` catches that.
import codec
import io
import ./sleeps { Thread, Sleep }

pub type Activity =
  | busy       // It isn't asking for input, so a key would go to some later screen.
  | listening  // It would take a key, but it may also be in the middle of something.
  | waiting    // It can do nothing more until it gets a key.

pub data Process { session: Int, terminal: Int }

// Reads a /proc/PID/stat. The program's name comes first, and may hold any bytes.
fn parse_stat(stat: [u8]) -> Process? {
  (_, after_name) = stat.cut_last(')')
  [_, _, _, session, terminal, ..] = (try after_name).words().list() else return none
  Process { session: try session.to_int(), terminal: try terminal.to_int() }
}

// Returns none if the process has gone, or is another user's and hidden.
pub fn process(id: Int) -> Process? {
  parse_stat(io.read("/proc/{id}/stat") catch io.Error { reason: :missing | :denied, .. } {
    return none
  })
}

// `switches` grows each time that the thread goes to sleep.
data Status { thread: Thread, state: u8, switches: Int }

const alarm_bit = 1 << 13  // SIGALRM, in a set of signals

fn parse_status(id: Int, status: [u8]) -> Status? {
  var state: u8? = none, slots: u32? = none, switches: Int? = none, caught: u64? = none
  for line in status.split('\n') {
    match line.words().list() {
      ["State:", letter, ..] => state = letter.first()
      ["FDSize:", size] => slots = u32.of(try size.to_int())
      ["SigCgt:", signals] => caught = codec.from_hex(signals)?.be64(0)
      ["voluntary_ctxt_switches:", count] => switches = count.to_int()
      else => {}
    }
  }

  Status {
    thread: Thread {
      id,
      descriptor_slots: try slots,
      catches_alarm: ((try caught) & alarm_bit) != 0,
    },
    state: try state,
    switches: try switches,
  }
}

fn ids_in(folder: Path) -> List<Int> { io.list_names(folder).filter_map(name => name.to_int()) }

fn children_of(folder: Path) -> List<Int>? {
  ids_in("{folder}/task").flat_map(thread => {
    io.read("{folder}/task/{thread}/children").words().filter_map(word => word.to_int())
  }) catch _ {
    return none
  }
}

// Lists the processes below this one. It adopts orphans, so those include all of the program.
// Returns none if the kernel doesn't list children, or a process has just ended or is hidden.
fn list_family() -> List<Int>? {
  var found = try children_of("/proc/self"), visited = 0
  while visited < found.size {
    found += try children_of("/proc/{found[visited]}")
    visited += 1
  }

  found
}

// An orphan that was missed, or the end of its parent, shows in a later list. So this has to come
// after everything else that's read of the family.
fn may_have_missed_one(family: List<Int>?) -> Bool { list_family() != family }

// Lists the session's live threads, or returns none if one of them isn't asleep.
fn sleepers(session: Int, family: List<Int>?) -> List<Status>? {
  // Searching the whole machine is a last resort, as a thread that polls may never sleep that long.
  members = (family else ids_in("/proc")).filter(id => process(id)?.session == session)
  var found = List<Status>()
  for member in members {
    for id in ids_in("/proc/{member}/task") {
      status = try parse_status(id, io.read("/proc/{member}/task/{id}/status"))
      match status.state {
        'S' => found.push(status)
        'Z' | 'X' => {}
        else => return none
      }
    }
  }

  found
}

fn activity_of(all: [Sleep]) -> Activity {
  claim (result is :busy) == all.all(sleep => sleep is :child | :other)
  claim (result is :waiting)
    == (all.count_of(:only_terminal) == 1
      and not all.has(:terminal_and_more)
      and not all.has(:other))

  if all.all(sleep => sleep is :child | :other) { return :busy }
  is_alone = all.all(sleep => sleep is :only_terminal | :child)
    and all.count(sleep => sleep is :only_terminal) == 1
  if is_alone { :waiting } else { :listening }
}

// Whether the threads are no longer in just those sleeps. The family is listed afresh, to take in
// any new process.
fn has_stirred(session: Int, asleep: List<Status>) -> Bool {
  sleepers(session, list_family()) != asleep
}

fn survey(program: Process) -> Activity {
  // The same threads were found asleep before and after their calls were read.
  claim if succeeds and result is not :busy {
    sleepers.calls.size == 2
      and last sleepers(program.session, _) returned some(latest)
      and (every sleepers(_, _) returned listed { listed == latest })
      and after sleeps.sleep_of(_, _) returned _ { sleepers called }
  }

  // The answer comes from the calls of all those threads.
  claim if succeeds and result is not :busy { last activity_of returned found and found == result }
  claim before activity_of(all) {
    last sleepers returned some(listed) and all.size == listed.size and every at in 0..all.size {
      any sleeps.sleep_of(thread, terminal) returned sleep {
        thread == listed[at].thread and terminal == program.terminal and sleep == all[at]
      }
    }
  }

  family = list_family()
  asleep = sleepers(program.session, family) else return :busy
  found = activity_of(asleep.map(status => sleeps.sleep_of(status.thread, program.terminal)))
  if found is :busy or has_stirred(program.session, asleep) { return :busy }
  if may_have_missed_one(family) { :busy } else { found }
}

// A file in /proc fails in several ways as its thread ends. None of them shows that the program is
// waiting, so each one holds the keys until the next look.
pub fn observe(program: Process) -> Activity {
  claim result is :busy or survey(program) returned result

  survey(program) catch _ { :busy }
}

// Whether any of the program may still be there.
pub fn remains(program: Process) -> Bool {
  family = list_family()
  listed = sleepers(program.session, family) catch _ { return true }
  asleep = listed else return true
  not asleep.is_empty() or may_have_missed_one(family)
}
