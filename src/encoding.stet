// The bytes that the program reads for a step.
import net
import extra/tui
import ./keys { Key }
import ./steps { Ending }
import ./terminal_modes

pub const ctrl_h = 0x08
const delete = 0x7f

// The pane knows which of an xterm's ways of sending keys the program has chosen.
pub fn key_bytes(key: Key, pane: tui.Pane, wants_ctrl_h: Bool) -> List<u8> {
  if key == keys.backspace {
    return [if wants_ctrl_h { ctrl_h } else { delete }]
  }

  pane.encode_event(:key(key.key, key.mods), 0, 0)
}

pub fn line_bytes(line: Str, ending: Ending, master: net.ConnId) -> List<u8> {
  match ending {
    :enter => concat([line, "\n"])
    // After some text, the end-of-file character only hands it over, and isn't read.
    :bare => if terminal_modes.ensure_eof(master) is some(eof) { concat([line, [eof]]) } else { [] }
  }
}
