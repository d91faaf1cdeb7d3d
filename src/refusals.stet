// The reasons to keep typing from the program, in words for the operator and the supervisor.

pub type Refusal = unknown_screen | not_allowed(screen: Text)

pub fn Refusal.explanation(self) -> Text {
  match self {
    :unknown_screen => "the screen isn't recognized"
    :not_allowed(screen) => "not allowed on {screen}"
  }
}
