// What's known of the program at the moment when it asks for input.
import ./grid { Grid }

// How the program is reading. In the two line modes, it gets nothing until Enter.
pub type InputMode = keys | lines | hidden_lines

// The screen at which the program is waiting for input. `reserved` has the bytes that its terminal
// wouldn't pass on as part of a line. `is_final` means that the last step is no longer expected to
// bring another screen.
pub data Prompt { shown: Grid, mode: InputMode, reserved: List<u8> = [], is_final: Bool = false }
