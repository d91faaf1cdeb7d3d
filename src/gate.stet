// Holds the operator's typing, and lets it out one step at a time.
import ./grid { InputMode, Prompt }
import ./judge { Step }
import ./keys { Key }
import ./refusals { Refusal }
import ./stations { Station }

// Keys that follow a refused one were meant for the screen that it would have led to. So they're
// dropped, until the operator has stopped typing for this long.
pub const typing_pause = 500ms

// `typed` says what was refused, in words.
pub data Refused { typed: Text, refusal: Refusal }

pub type Outcome = release(Step) | refuse(Refused) | nothing

type Dropping { count: Size, until: MonotonicTime }

// A line is put together here and sent whole. In the kernel's line editor, it could outlive its
// screen, or differ from its echo.
type Line { text: Text, screens: List<Text>, mode: InputMode }

fn Line.description(self) -> Text {
  if @mode is :hidden_lines { "a hidden line" } else { "the line \"{@text}\"" }
}

pub type Gate {
  waiting: Deque<Key?> = Deque(),  // A none stands for input that isn't a key.
  line: Line? = none,
  dropping: Dropping? = none,
  escaped_on: List<Text>? = none,  // The screens that got the last key, if that was Esc.
}

pub fn Gate.new() -> Gate { Gate {} }

pub fn Gate.has_keys(self) -> Bool { not @waiting.is_empty() }

// Returns the unfinished line, for the operator to see.
pub fn Gate.echo(self) -> Str {
  if @line is some(line) and line.mode is :lines { line.text } else { "" }
}

// Returns when `end_dropping` is next due, or none if keys aren't being dropped.
pub fn Gate.dropping_until(self) -> MonotonicTime? { @dropping?.until }

pub fn Gate.press(edit self, key: Key?, now: MonotonicTime) {
  claim if old @dropping is not none {
    @waiting.size == old @waiting.size and @dropping is not none
  }

  if edit @dropping is some(dropping) {
    dropping.count += 1
    dropping.until = now + typing_pause
  } else {
    @waiting.push_back(key)
  }
}

// Takes keys again, and returns a record of any that were dropped.
pub fn Gate.end_dropping(edit self) -> Refused? {
  dropping = try @dropping.take()
  if dropping.count == 0 { return none }
  Refused { typed: dropping.count.with_noun("more key", "more keys"), refusal: :typed_ahead }
}

fn Gate.refuse(edit self, typed: Str, refusal: Refusal, now: MonotonicTime) -> Outcome {
  @dropping = Dropping { count: @waiting.size, until: now + typing_pause }
  @waiting.clear()
  @line = none
  :refuse(Refused { typed, refusal })
}

// A program that's still holding an Esc would read Esc, O, P as F1.
fn Gate.would_extend_escape(self, key: Key, screens: [Text]) -> Bool {
  keys.char_of(key) is some('[' | 'O') and @escaped_on is some(earlier) and earlier == screens
}

fn Gate.offer_key(
  edit self,
  station: Station,
  prompt: Prompt,
  key: Key,
  now: MonotonicTime,
) -> Outcome {
  screens = station.screen_names(prompt.shown)
  match judge.refusal(station, prompt.shown, :key(key)) {
    // A Backspace too many changes nothing, so it's no reason to stop the operator.
    some(:at_edge(_)) => :nothing
    some(refusal) => @refuse(keys.name_of(key), refusal, now)
    none if @would_extend_escape(key, screens) => @refuse(keys.name_of(key), :after_escape, now)
    none => {
      @escaped_on = if key == keys.escape { screens } else { none }
      :release(:key(key))
    }
  }
}

fn Gate.add_to_line(
  edit self,
  station: Station,
  prompt: Prompt,
  key: Key,
  now: MonotonicTime,
) -> Outcome {
  screens = station.screen_names(prompt.shown)
  var line = @line.take() else Line { text: "", screens, mode: prompt.mode }
  if key == keys.enter {
    step = Step.line(line.text)
    refusal = judge.refusal(station, prompt.shown, step) else return :release(step)
    return @refuse(
      line.description(),
      if line.mode is :hidden_lines { refusal.without_value() } else { refusal },
      now,
    )
  }

  typed = if line.mode is :hidden_lines { line.description() } else { keys.name_of(key) }
  if line.screens.is_empty() { return @refuse(typed, :unknown_screen, now) }
  if key == keys.backspace {
    _ = line.text.pop()
  } else {
    line.text.push_char(keys.char_of(key) else return @refuse(typed, :needs_line, now))
  }

  if not line.text.is_empty() { @line = line }
  :nothing
}

// Decides on the oldest key. `prompt` has to be the one at which the program is now waiting.
pub fn Gate.advance(edit self, station: Station, prompt: Prompt, now: MonotonicTime) -> Outcome {
  claim if result is :release(step) { judge.refusal(station, prompt.shown, step) is none }
  claim if result is :release(step) { (step is :key(_)) == (prompt.mode is :keys) }
  claim if result is :refuse(_) {
    @waiting.size == 0 and @line is none and @dropping is not none
  }

  if @line is some(line)
      and (line.mode != prompt.mode or line.screens != station.screen_names(prompt.shown)) {
    return @refuse(line.description(), :screen_changed, now)
  }

  input = @waiting.pop_front() else return :nothing
  key = input else return @refuse("unknown input", :not_a_key, now)
  match prompt.mode {
    :keys => @offer_key(station, prompt, key, now)
    :lines | :hidden_lines => @add_to_line(station, prompt, key, now)
  }
}
