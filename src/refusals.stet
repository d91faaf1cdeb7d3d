// The reasons to keep typing from the program, in words for the operator and the supervisor.
import ./numbers { Range }

pub type Fault = not_a_number | out_of_range(Range) | leading_zero

pub type Refusal =
  | unknown_screen
  | not_allowed(screen: Text)
  | locked(field: Text)
  | bad_value(field: Text, value: Text, fault: Fault)  // No other reason may quote a value.
  | offered(reason: Refusal)  // The reason is about the value in a field's `default` cells.
  | has_space(field: Text)
  | unreadable(field: Text)
  | full(field: Text)
  | at_edge(field: Text)
  | not_a_key
  | after_escape
  | typed_ahead
  | needs_line
  | several_keys(screen: Text)
  | screen_changed
  | reserved_character
  | expected(screens: Text)

pub fn Refusal.explanation(self) -> Text {
  match self {
    :unknown_screen => "the screen isn't recognized"
    :not_allowed(screen) => "not allowed on {screen}"
    :locked(field) => "{field} can't be changed at this station"
    :bad_value(field, value, fault) => match fault {
      :not_a_number => "{field} needs a number, not \"{value}\""
      :out_of_range(range) => {
        "{field} {value} is outside {numbers.format(range.low)} to {numbers.format(range.high)}"
      }
      :leading_zero => "{field} {value} has a leading zero"
    }
    :offered(reason) => reason.explanation()
    :has_space(field) => "{field} can't hold a space"
    :unreadable(field) => "{field} can't be read whole"
    :full(field) => "{field} is full"
    :at_edge(field) => "the cursor is at the edge of {field}"
    :not_a_key => "the terminal sent something that isn't a key"
    :after_escape => "together with Esc it would spell another key"
    :typed_ahead => "typed on after a refusal"
    :needs_line => "this prompt takes only characters, Backspace and Enter"
    :several_keys(screen) => "{screen} takes one key before Enter"
    :screen_changed => "the screen changed before Enter"
    :reserved_character => "the program's terminal would split or change it"
    :expected(screens) => "expected {screens}"
  }
}

// For a value that the operator mayn't see, or a line that was typed unseen and may be a password.
pub fn Refusal.without_value(self) -> Refusal {
  match self {
    :bad_value(field, _, fault) => :bad_value(field, "***", fault)
    :offered(reason) => :offered(reason.without_value())
    else => self
  }
}
