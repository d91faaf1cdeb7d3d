// Holds the operator's typing, and lets it out one step at a time.
import ./judge
import ./keys { Key }
import ./leads
import ./policy
import ./prompts { InputMode, Prompt }
import ./refusals { Refusal }
import ./stations { Station }
import ./steps { Step }

// Keys that follow a refused one were meant for the screen that it would have led to. So they're
// dropped, until the operator has stopped typing for this long.
pub const typing_pause = 500ms

// `typed` says what was refused, in words.
pub data Refused { typed: Text, refusal: Refusal }

pub type Outcome = release(Step) | refuse(Refused) | nothing

type Dropping { count: Size, until: MonotonicTime }

// A line is put together here and sent whole. In the kernel's line editor, it could outlive its
// screen, or differ from its echo.
type Line { text: Text, screens: List<Text>, mode: InputMode }

fn describe_line(text: Str, mode: InputMode) -> Text {
  if mode is :hidden_lines { "a hidden line" } else { "the line \"{text}\"" }
}

fn Line.description(self) -> Text { describe_line(@text, @mode) }

spec fn arrives_whole(line: Str, prompt: Prompt) -> Bool {
  every byte in line.bytes { not prompt.reserved.has(byte) }
}

fn Line.refusal(self, station: Station, prompt: Prompt) -> Refusal? {
  if @text.bytes.any(byte => prompt.reserved.has(byte)) { return :reserved_character }
  judge.refusal(station, prompt.shown, :line(@text, :enter))
}

// A step that has `leads`, and the prompt that got it.
type Sent { step: Step, prompt: Prompt }
  claim (@step is :key(_)) == (@prompt.mode is :keys)

fn Sent.description(self) -> Text {
  match @step {
    :key(key) => keys.name_of(key)
    :line(text, _) => describe_line(text, @prompt.mode)
  }
}

// While a wait is pending, typing is held for the screen that the last step leads to. Once that
// has come, the wait counts as ended until the next step.
type Wait = idle | pending(Sent) | ended

pub type Gate {
  queue: Deque<Key?> = Deque(),  // A none stands for input that isn't a key.
  line: Line? = none,
  dropping: Dropping? = none,
  escaped_on: List<Text>? = none,  // The screens that got the last key, if that was Esc.
  wait: Wait = :idle,
}
  // While keys are being dropped, there's nothing left that could be sent.
  claim if @dropping is not none { @queue.size == 0 and @line is none }

  // During a wait, typing is neither dropped nor put into a line, where it would be echoed.
  claim if @wait is :pending(_) { @dropping is none and @line is none }
  claim if @line is some(line) { line.mode is not :keys }

spec fn Gate.queued(self) -> [Key?] { range_list(0, @queue.size).map(at => @queue[at]) }

spec fn Gate.line_so_far(self) -> [u8] {
  if @line is some(line) { line.text.bytes } else { [] }
}

pub fn Gate.new() -> Gate { Gate {} }

pub fn Gate.has_keys(self) -> Bool { not @queue.is_empty() }

pub fn Gate.awaits_screen(self) -> Bool { @wait is :pending(_) }

// Returns the screens that typing is being held for, in words.
pub fn Gate.awaited(self, station: Station) -> Text? {
  :pending(sent) = @wait else return none
  leads.expected(station, sent.prompt.shown, sent.step)
}

// Whether the screen says when the program is done with the last step, so that `patience` needn't.
pub fn Gate.goes_by_screen(self) -> Bool { @wait is not :idle }

// Returns the unfinished line, for the operator to see.
pub fn Gate.echo(self) -> Str {
  claim if @line is some(line) and line.mode is :hidden_lines { result.size == 0 }

  if @line is some(line) and line.mode is :lines { line.text } else { "" }
}

// Returns when `end_dropping` is next due, or none if keys aren't being dropped.
pub fn Gate.dropping_until(self) -> MonotonicTime? { @dropping?.until }

pub fn Gate.press(edit self, key: Key?, now: MonotonicTime) {
  claim @wait == old @wait
  claim if old @dropping is some(earlier) {
    @dropping is some(dropping)
      and dropping.count == earlier.count + 1
      and dropping.until == now + 500ms
  } else {
    @dropping is none and @queued() == (old self).queued() + [key]
  }

  if edit @dropping is some(dropping) {
    dropping.count += 1
    dropping.until = now + typing_pause
  } else {
    @queue.push_back(key)
  }
}

// Time in which nobody was reading the keyboard is no sign that the typing has stopped.
pub fn Gate.discount(edit self, time: Duration) {
  claim @dropping?.count == old @dropping?.count and @queued() == (old self).queued()
  claim @wait == old @wait

  if edit @dropping is some(dropping) { dropping.until += time }
}

// Takes keys again, and returns a record of any that were dropped.
pub fn Gate.end_dropping(edit self) -> Refused? {
  claim @dropping is none and @queued() == (old self).queued() and @wait == old @wait
  claim (result is not none) == (old @dropping is some(dropping) and dropping.count > 0)
  claim if result is some(dropped) and old @dropping is some(dropping) {
    dropped.typed == dropping.count.with_noun("more key", "more keys")
  }

  dropping = try @dropping.take()
  if dropping.count == 0 { return none }
  Refused { typed: dropping.count.with_noun("more key", "more keys"), refusal: :typed_ahead }
}

fn Gate.refuse(edit self, typed: Str, refusal: Refusal, now: MonotonicTime) -> Outcome {
  proved require @wait is not :pending(_)

  @dropping = Dropping { count: @queue.size, until: now + typing_pause }
  @queue.clear()
  @line = none
  :refuse(Refused { typed, refusal })
}

// A program that's still holding an Esc would read Esc, O, P as F1.
fn Gate.would_extend_escape(self, key: Key, screens: [Text]) -> Bool {
  keys.char_of(key) is some('[' | 'O') and @escaped_on is some(earlier) and earlier == screens
}

fn Gate.offer_key(
  edit self,
  station: Station,
  prompt: Prompt,
  key: Key,
  now: MonotonicTime,
) -> Outcome {
  proved require @wait is not :pending(_)

  screens = station.screen_names(prompt.shown)
  match judge.refusal(station, prompt.shown, :key(key)) {
    // A Backspace too many changes nothing, so it's no reason to stop the operator.
    some(:at_edge(_)) => :nothing
    some(refusal) => @refuse(keys.name_of(key), refusal, now)
    none if @would_extend_escape(key, screens) => @refuse(keys.name_of(key), :after_escape, now)
    none => {
      @escaped_on = if key == keys.escape { screens } else { none }
      :release(:key(key))
    }
  }
}

fn Gate.add_to_line(
  edit self,
  station: Station,
  prompt: Prompt,
  key: Key,
  now: MonotonicTime,
) -> Outcome {
  proved require @dropping is none and @wait is not :pending(_) and prompt.mode is not :keys

  screens = station.screen_names(prompt.shown)
  var line = @line.take() else Line { text: "", screens, mode: prompt.mode }
  if key == keys.enter {
    refusal = line.refusal(station, prompt)
      else return :release(judge.step_of_line(station, prompt.shown, line.text))
    return @refuse(
      line.description(),
      if line.mode is :hidden_lines { refusal.without_value() } else { refusal },
      now,
    )
  }

  typed = if line.mode is :hidden_lines { line.description() } else { keys.name_of(key) }
  if line.screens.is_empty() { return @refuse(typed, :unknown_screen, now) }
  if key == keys.backspace {
    _ = line.text.pop()
  } else {
    line.text.push_char(keys.char_of(key) else return @refuse(typed, :needs_line, now))
  }

  if not line.text.is_empty() { @line = line }
  :nothing
}

// Ends the wait if its screen has come, or gives it up if that's no longer expected.
fn Gate.review_wait(
  edit self,
  station: Station,
  prompt: Prompt,
  sent: Sent,
  now: MonotonicTime,
) -> Outcome {
  if leads.have_arrived(station, sent.prompt.shown, sent.step, prompt.shown) {
    @wait = :ended
    return :nothing
  }

  if not prompt.is_final { return :nothing }
  @wait = :idle
  screens = leads.expected(station, sent.prompt.shown, sent.step)
  @refuse("typing after {sent.description()}", :expected(screens), now)
}

// Decides on the oldest key, or during a wait, on that. `prompt` has to be the one at which the
// program is now waiting.
pub fn Gate.advance(edit self, station: Station, prompt: Prompt, now: MonotonicTime) -> Outcome {
  claim if result is :release(step) { policy.permits(station, prompt.shown, step) }
  claim if result is :release(step) { (step is :key(_)) == (prompt.mode is :keys) }
  claim if result is :release(:line(line, _)) { arrives_whole(line, prompt) }

  // No Enter is left over for a screen that hasn't judged it.
  claim if result is :release(:line(line, :enter))
      and policy.reads_one_character(station, prompt.shown) {
    line.size == 0
  }

  // Any other line keeps its Enter.
  claim if result is :release(:line(line, :bare)) {
    policy.reads_one_character(station, prompt.shown) and line.chars.remaining().size == 1
  }

  // What's released is what was typed, in order.
  claim if result is :release(step) {
    old @queue.size > 0 and match step {
      :key(key) => old @queue[0] == key
      :line(line, _) => old @queue[0] == keys.enter and line.bytes == (old self).line_so_far()
    }
  }

  spec was_held = old @wait is :pending(_)
  claim if result is not :refuse(_) and old @queue.size > 0 {
    @queued() == if was_held { (old self).queued() } else { (old self).queued()[1..] }
  }

  // A step starts a wait exactly if it has `leads`, and nothing else starts one.
  claim if result is :release(step) {
    if policy.starts_wait(station, prompt.shown, step) {
      @wait is :pending(sent) and sent.step == step and sent.prompt == prompt
    } else {
      @wait is :idle
    }
  } else {
    was_held or @wait == old @wait
  }

  // It lasts until its screen has come, or else it's given up, which is a refusal.
  claim if old @wait is :pending(sent) {
    if policy.ends_wait(station, sent.prompt.shown, sent.step, prompt.shown) {
      result is :nothing and @wait is :ended
    } else if prompt.is_final {
      result is :refuse(refused) and refused.refusal is :expected(_) and @wait is :idle
    } else {
      result is :nothing and @wait == old @wait
    }
  }

  // A refusal drops the keys behind it, and counts them.
  claim if result is :refuse(refused) {
    behind = old @queue.size - if was_held or refused.refusal is :screen_changed { 0 } else { 1 }
    @dropping is some(dropping) and dropping.count == behind and dropping.until == now + 500ms
  }

  // An allowed key gets through, and any other is refused, unless it's skipped at a field's edge.
  claim if not was_held and prompt.mode is :keys and old @line is none and old @queue.size > 0 {
    if old @queue[0] is some(key) and policy.permits(station, prompt.shown, :key(key)) {
      result is :release(_) or (old @escaped_on is not none and key.key is :char('[' | 'O'))
    } else {
      result is :refuse(_)
        or (old @queue[0] is some(key) and policy.may_skip(station, prompt.shown, key))
    }
  }

  // A finished line is sent if it's allowed, would arrive whole and its screen is still up. It's
  // otherwise refused.
  claim if prompt.mode is not :keys and old @queue.size > 0 and old @queue[0] == keys.enter {
    was_held or result is not :nothing
  }

  claim if old @line is some(line) and result is :refuse(refused) and prompt.mode is not :keys {
    refused.refusal is :screen_changed
      or old @queue[0] != keys.enter
      or not policy.permits(station, prompt.shown, :line(line.text, :enter))
      or not arrives_whole(line.text, prompt)
  }

  // A line that's typed unseen stays so, even if it's refused.
  claim if @line is some(line) { line.mode == prompt.mode }
  claim if old @wait is :pending(sent) and sent.prompt.mode is :hidden_lines {
    if result is :refuse(refused) { refused.typed == "typing after a hidden line" }
  }

  claim if not was_held
      and result is :refuse(refused)
      and (old @line?.mode else prompt.mode) is :hidden_lines {
    (refused.typed == "a hidden line" or refused.typed == "unknown input")
      and if refused.refusal is :bad_value(_, value, _) { value == "***" }
  }

  if @wait is :pending(sent) { return @review_wait(station, prompt, sent, now) }
  if @line is some(line)
      and (line.mode != prompt.mode or line.screens != station.screen_names(prompt.shown)) {
    return @refuse(line.description(), :screen_changed, now)
  }

  input = @queue.pop_front() else return :nothing
  key = input else return @refuse("unknown input", :not_a_key, now)
  outcome = match prompt.mode {
    :keys => @offer_key(station, prompt, key, now)
    :lines | :hidden_lines => @add_to_line(station, prompt, key, now)
  }

  if outcome is :release(step) {
    has_leads = not leads.applying(station, prompt.shown, step).is_empty()
    @wait = if has_leads { :pending(Sent { step, prompt }) } else { :idle }
  }

  outcome
}
