import sim
import system { FakeDisk }
import tasks

with Fs, Disk, FileInfo, FileControl = FakeDisk.new()

fn entry(station: Str, typed: Str) -> Entry {
  Entry { at: Moment.epoch(), station, screens: ["Menu"], typed, reason: "no" }
}

fn logged() -> List<Text> { load("log", _ => true).entries.map(each => each.typed) }

test "any entry reads back" (typed: Text, picture: List<Text>) {
  saved = Entry { ..entry("oven", typed), picture }
  var journal = Journal.open("log")
  journal.add(saved)
  journal.save()
  expect load("log", _ => true) == Contents { entries: [saved] }
}

test "entries that couldn't be saved are saved later, in order" {
  var journal = Journal.open("log")
  journal.add(entry("oven", "1"))
  stuck = io.open_appender("log")
  expect journal.save() fails io.Error { reason: :busy, .. }
  journal.add(entry("oven", "2"))
  _ = take stuck
  journal.save()
  journal.save()
  expect logged() == ["1", "2"]
}

test "stations that share a log lose nothing" {
  _ = tasks.map(["a", "b", "c"], station => {
    var journal = Journal.open("log")
    for n in 1..=2 {
      journal.add(entry(station, "{station}{n}"))
      journal.save()
      _ = tasks.yield_now()
    }
  })

  expect logged().sorted() == ["a1", "a2", "b1", "b2", "c1", "c2"]
}

test "half a line doesn't spoil the next entry" {
  io.save("log", `{"at":"19`)
  var journal = Journal.open("log")
  journal.add(entry("oven", "1"))
  journal.save()
  expect load("log", _ => true) == Contents { entries: [entry("oven", "1")], damaged_lines: [1] }
}

fn add_three(edit journal: Journal) {
  for typed in ["1", "2", "3"] {
    journal.add(entry("oven", typed))
    journal.save() catch _ {}
  }
}

// Returns what's in the file or still unsaved.
fn kept_after_power_cut(journal: Journal) -> Set<Text> {
  Disk.restart(Sim.below(9))
  unsaved = journal.unsaved.lines().map(line => json.decode<Entry>(line).typed)
  saved = logged() catch io.Error { reason: :missing, .. } { [] }  // It was never written to.
  Set.of(saved + unsaved)
}

test "whatever the disk does, each entry is in the file or still unsaved" {
  var journal = Journal.open("log")
  simulate(() => add_three(edit journal))
  expect kept_after_power_cut(journal) == Set.of(["1", "2", "3"])
}

test "entries that are saved after a write that couldn't be undone survive a power cut" {
  var journal = Journal.open("log")
  faults = "error(Disk.sync_yielding, 1, failed(other)), "
    + "error(Disk.truncate_and_reopen, 1, failed(other)), cache_dropped(lost_bytes, 2)"
  simulate(replay: faults, () => add_three(edit journal))
  expect kept_after_power_cut(journal) == Set.of(["1", "2", "3"])
}
