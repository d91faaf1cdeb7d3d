// Reads the program's output on its way to the pane, which ignores the bell, the selective erases,
// ESC[?J and ESC[?K, and ESC[?67h, which asks for Ctrl-H as Backspace. It has to agree with the
// pane on where each sequence begins and ends.

const bell = 0x07
const escape = 0x1b
const cancel = 0x18
const substitute = 0x1a
const delete = 0x7f

const ctrl_h_mode = 67
const max_held_bytes = 1024  // The pane ignores any sequence that's nearly this long.

type State =
  | text
  | after_escape
  | after_bracket
  | private  // This is a sequence that begins with ESC[?.
  | string   // This is a window's title, or other text for the terminal itself.

fn State.after(self, byte: u8) -> State {
  if byte == escape { return :after_escape }
  if byte == cancel or byte == substitute or (byte == bell and self is :string) { return :text }
  if byte < ' ' or byte == delete { return self }  // These act in the middle of a sequence.
  match (self, byte) {
    (:after_escape, '[') => :after_bracket
    (:after_bracket, '?') | (:private, ' '..='?') => :private
    (:after_escape, ']' | 'P' | 'X' | '^' | '_') | (:string, _) => :string
    else => :text
  }
}

// Whether what's held of a sequence, such as ?1;67, is a list of modes that has this one.
fn names_mode(held: [u8], mode: Int) -> Bool {
  held.size < max_held_bytes
    and held[1..].all(byte => byte is '0'..='9' | ';')
    and held[1..].split(';').any(number => number.parse_digits(10) == mode)
}

// A private sequence is held from its ? on, since only its last byte says whether it's an erase.
pub type Filter {
  state: State = :text,
  held: List<u8> = [],
  has_bell: Bool = false,
  pub readonly wants_ctrl_h: Bool = false,
}

pub fn Filter.new() -> Filter { Filter {} }

// Returns what the pane should get for this output, which may be split anywhere.
pub fn Filter.push(edit self, output: [u8]) -> List<u8> {
  var passed = List<u8>()
  for byte in output {
    if byte == bell and @state is not :string { @has_bell = true }
    if byte == 'c' and @state is :after_escape { @wants_ctrl_h = false }  // This is a full reset.
    @state = @state.after(byte)
    if @state is :private and ' ' <= byte <= '?' {
      if @held.size < max_held_bytes { @held.push(byte) }
      continue
    }

    if @state is not :private and not @held.is_empty() {
      if byte is 'h' | 'l' and names_mode(@held, ctrl_h_mode) { @wants_ctrl_h = byte == 'h' }
      passed.extend(if byte is 'J' | 'K' { @held[1..] } else { @held[..] })
      @held.clear()
    }

    passed.push(byte)
  }

  passed
}

// Returns whether the output has had a bell since the last call.
pub fn Filter.take_bell(edit self) -> Bool { replace(edit @has_bell, false) }
