// Turns the bytes from the operator's terminal into keys. No byte is passed on as it came, so the
// program can't take one for something other than the key that was judged.
import extra/tui
import ./keys { Key }

const max_sequence_bytes = 64

// `deadline` is when to stop waiting for the rest of a sequence, and take an Esc as Esc.
pub type Keyboard {
  parser: tui.InputParser = tui.InputParser.new(max_sequence_bytes),
  pub readonly deadline: MonotonicTime? = none,
}

pub fn Keyboard.new() -> Keyboard { Keyboard {} }

// Takes what has arrived, if anything. The result has a none for each input that isn't a key.
pub fn Keyboard.decode(edit self, bytes: [u8], now: MonotonicTime) -> List<Key?> {
  if bytes.is_empty() {
    if not (@deadline is some(deadline) and deadline <= now) { return [] }
    @parser.flush()
  } else {
    @parser.push(bytes)
  }

  var found = List<Key?>()
  while @parser.next_without_alt() is some(event) {
    found.push(tui.Keystroke.from_event(event).map(key => keys.canonical(key)))
  }

  // The terminal isn't asked to mark pastes, so this mark may never end, and would swallow every
  // key.
  if @parser.bytes_to_end_paste() is not none {
    @parser = tui.InputParser.new(max_sequence_bytes)
    found.push(none)
  }

  @deadline = @parser.next_timeout().map(timeout => now + timeout)
  found
}
