// Holds the operator's typing, and lets it out one step at a time.
import ./grid { Grid }
import ./judge
import ./keys { Key }
import ./refusals { Refusal }
import ./stations { Station }

// Keys that follow a refused one were meant for the screen that it would have led to. So they're
// dropped, until the operator has stopped typing for this long.
pub const typing_pause = 500ms

// `typed` says what was refused, in words.
pub data Refused { typed: Text, refusal: Refusal }

pub type Outcome = release(Key) | refuse(Refused) | nothing

type Dropping { count: Size, until: MonotonicTime }

pub type Gate {
  waiting: Deque<Key?> = Deque(),  // A none stands for input that isn't a key.
  dropping: Dropping? = none,
  escaped_on: List<Text>? = none,  // The screens that got the last key, if that was Esc.
}

pub fn Gate.new() -> Gate { Gate {} }

pub fn Gate.has_keys(self) -> Bool { not @waiting.is_empty() }

// Returns when `end_dropping` is next due, or none if keys aren't being dropped.
pub fn Gate.dropping_until(self) -> MonotonicTime? { @dropping?.until }

pub fn Gate.press(edit self, key: Key?, now: MonotonicTime) {
  claim if old @dropping is not none {
    @waiting.size == old @waiting.size and @dropping is not none
  }

  if edit @dropping is some(dropping) {
    dropping.count += 1
    dropping.until = now + typing_pause
  } else {
    @waiting.push_back(key)
  }
}

// Takes keys again, and returns a record of any that were dropped.
pub fn Gate.end_dropping(edit self) -> Refused? {
  dropping = try @dropping.take()
  if dropping.count == 0 { return none }
  Refused { typed: dropping.count.with_noun("more key", "more keys"), refusal: :typed_ahead }
}

fn Gate.refuse(edit self, typed: Str, refusal: Refusal, now: MonotonicTime) -> Outcome {
  @dropping = Dropping { count: @waiting.size, until: now + typing_pause }
  @waiting.clear()
  :refuse(Refused { typed, refusal })
}

// A program that's still holding an Esc would read Esc, O, P as F1.
fn Gate.would_extend_escape(self, key: Key, screens: [Text]) -> Bool {
  keys.char_of(key) is some('[' | 'O') and @escaped_on is some(earlier) and earlier == screens
}

// Decides on the oldest key. `shown` has to be the screen at which the program is now waiting.
pub fn Gate.advance(edit self, station: Station, shown: Grid, now: MonotonicTime) -> Outcome {
  claim if result is :release(key) { judge.refusal(station, shown, key) is none }
  claim if result is :refuse(_) { @waiting.size == 0 and @dropping is not none }

  input = @waiting.pop_front() else return :nothing
  key = input else return @refuse("unknown input", :not_a_key, now)
  screens = station.screen_names(shown)
  match judge.refusal(station, shown, key) {
    // A Backspace too many changes nothing, so it's no reason to stop the operator.
    some(:at_edge(_)) => :nothing
    some(refusal) => @refuse(keys.name_of(key), refusal, now)
    none if @would_extend_escape(key, screens) => @refuse(keys.name_of(key), :after_escape, now)
    none => {
      @escaped_on = if key == keys.escape { screens } else { none }
      :release(key)
    }
  }
}
