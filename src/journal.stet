// The log of refusals: a file with a line of JSON for each, which several stations may share.
import io
import json { Json }

// `screens` has the descriptions that matched. If none did, `picture` has the screen's rows.
pub data Entry {
  at: Moment,
  station: Text,
  screens: List<Text>,
  typed: Text,
  reason: Text,
  picture: List<Text> = [],
}

pub Entry is Json { is_saved = true }

// Another station holds the lock only while it writes. If that's stuck, this one mustn't be too.
const lock_wait = 1s

// A failed write that couldn't be undone may take this much of what follows it, in a power cut.
const bytes_at_risk = 4096

// A disk that fails doesn't stop the station. Its entries wait in `unsaved` for the next try.
pub type Journal { path: Path, pub readonly unsaved: Text = "", is_end_at_risk: Bool = false }

// Fails unless the file can be added to.
pub fn Journal.open(path: Path) -> Journal {
  _ = io.open_appender(path, wait: 10 * lock_wait)
  Journal { path }
}

pub fn Journal.add(edit self, entry: Entry) {
  claim @unsaved.bytes == (old @unsaved).bytes + json.encode(entry).bytes + ['\n']

  @unsaved += json.encode(entry)
  @unsaved.push('\n')
}

pub fn Journal.save(edit self) {
  // An entry is only forgotten once it's in the file.
  claim if fails { @unsaved == old @unsaved }
  claim if succeeds { @unsaved.is_empty() }
  claim if succeeds and not (old @unsaved).is_empty() {
    any io.append_lines(lines: written) returned _ { written == (old @unsaved).bytes }
  }

  if @unsaved.is_empty() { return }
  if @is_end_at_risk {
    io.append_lines(@path, " ".repeat(bytes_at_risk) + "\n", wait: lock_wait)
    @is_end_at_risk = false
  }

  io.append_lines(@path, @unsaved, wait: lock_wait) catch e {
    @is_end_at_risk = e.reason is not :busy | :missing | :denied | :is_folder
    fail e
  }

  @unsaved.clear()
}

// A power cut can leave half a line, so `damaged_lines` has the numbers of those that can't be
// read.
pub data Contents { entries: List<Entry> = [], damaged_lines: List<Int> = [] }

pub fn load(path: Path, is_wanted: fn(Entry) -> Bool) -> Contents {
  var contents = Contents {}, line_number = 0
  io.reader(path).each_line(line => {
    line_number += 1
    if line.trim().is_empty() { return }
    entry = json.decode<Entry>(line) catch _ { return contents.damaged_lines.push(line_number) }
    if is_wanted(entry) { contents.entries.push(entry) }
  })

  contents
}
