// What the modes of the program's terminal, as stty sets them, mean for the way that it reads.
import exec { TerminalModes }
import net
import ./activity { Activity }
import ./prompts { InputMode }

pub fn mode_of(modes: TerminalModes) -> InputMode {
  claim (result is :keys) == not modes.has(:icanon)
  claim if result is :lines { modes.has(:echo) }

  if not modes.has(:icanon) { :keys } else if modes.has(:echo) { :lines } else { :hidden_lines }
}

// Any byte can be made to end or edit a line. Without its top bit, a part of Ê is a line feed.
pub fn reserved_bytes(modes: TerminalModes) -> List<u8> {
  special = exec.ControlCharacter.all
    .filter(which => which is not :min | :time)
    .map(which => modes.character(which))
  if modes.has(:istrip) { special + List.filled_by(128, low => u8(128 + low)) } else { special }
}

// The kernel shows the same sleeping read whatever the modes are, but they decide what ends it.
pub fn allow_for_modes(found: Activity, modes: TerminalModes) -> Activity {
  least_bytes = modes.character(:min)
  if found is :busy or modes.has(:icanon) or least_bytes == 1 { return found }

  // A read may give up after a time. If it can only wait for more keys, they'd arrive together.
  if least_bytes == 0 or modes.character(:time) > 0 { :listening } else { :busy }
}

// Whether the byte would work as the end-of-file character. 0 turns that off, and any other meaning
// that a byte has may come first.
fn can_be_eof(byte: u8, modes: TerminalModes) -> Bool {
  byte is not 0 | '\n' | '\r' | 128..=255
    and exec.ControlCharacter.all.all(
      which => which is :eof | :min | :time or modes.character(which) != byte
    )
}

// Returns the terminal's end-of-file character, after giving it one if it has none that works. That
// can stay, as the operator can't send it. The result is none if the terminal has gone.
pub fn ensure_eof(master: net.ConnId) -> u8? {
  :ok(found) = Exec.modes(master) else return none
  if can_be_eof(found.character(:eof), found) { return found.character(:eof) }
  controls = List.filled_by(32, code => u8(code))
  spare = controls.first_where(byte => can_be_eof(byte, found))
    else panic("there are more control bytes than uses")
  var modes = copy found
  modes.set_character(:eof, spare)
  if Exec.set_modes(master, modes) is :done { spare } else { none }
}
