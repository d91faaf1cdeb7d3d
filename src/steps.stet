// What's sent to the program in one go.
import ./keys { Key }

// A bare line is sent without an Enter after it, to a program that reads just one character.
pub type Ending = enter | bare

pub type Step = key(Key) | line(text: Text, ending: Ending)
