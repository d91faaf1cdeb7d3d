// One station's session: the loop between the operator's terminal and the program's.
import colors
import io
import tasks
import terminal
import extra/tui
import ./curtain { Curtain }
import ./display { Bar }
import ./gate { Gate, Outcome, Refused }
import ./grid { Grid }
import ./journal { Entry, Journal }
import ./keyboard { Keyboard }
import ./pictures
import ./policy
import ./processes
import ./program { Look, Program }
import ./stations { Station }

const shortest_tick = 1ms
pub const longest_tick = 100ms
const max_lateness = 50ms  // A round that overruns by more than this was held up.
const alert_time = 4s
const save_retry_time = 5s
const status_delay = 500ms
const unknown_status = "input is paused, as this screen isn't recognized"

type Alert { text: Text, until: MonotonicTime }

pub type Session {
  station: Station,
  program: Program,
  pub readonly journal: Journal,
  keyboard: Keyboard = Keyboard.new(),
  gate: Gate = Gate.new(),
  pub readonly curtain: Curtain,
  status: Text = "starting",
  alert: Alert? = none,
  should_beep: Bool = false,
  last_refusal: Entry? = none,
  next_look: MonotonicTime?,         // none while the program is ready and the gate is idle
  next_save: MonotonicTime? = none,  // none unless a save has failed
}

pub fn Session.new(take station: Station, take program: Program, take journal: Journal) -> Session {
  curtain = Curtain.new(program.pane)
  Session { station, program, journal, curtain, next_look: Clock.monotonic() }
}

// Looks at the program, and if it's ready, judges one step and sends it. Nothing comes between the
// look and the send that could wait, so the screen has had no time to change.
fn take_step(edit program: Program, edit gate: Gate, station: Station) -> (Look, Outcome)? {
  claim Program.send.calls.size <= 1 and Gate.advance.calls.size <= 1
  claim before Program.send(_, step) {
    last Gate.advance returned :release(released) and step == released
  }

  claim before Gate.advance(_, _, prompt, _) {
    last Program.look returned some(look) and prompt == look.prompt
  }

  claim after Gate.advance(_, _, _, _) returned :release(_) { Program.send called }
  claim before Program.send(_, step) {
    last Program.look returned some(look)
      and look.is_ready
      and policy.permits(station, look.prompt.shown, step)
  }

  // Nothing is sent during a wait, and only a wait lets the program off `patience`.
  claim if (old gate).awaits_screen() { Program.send never called }
  claim before Program.look(_, skips_patience) { skips_patience == (old gate).goes_by_screen() }

  look = try program.look(skips_patience: gate.goes_by_screen())
  if not look.is_ready { return (look, :nothing) }
  outcome = gate.advance(station, look.prompt, Clock.monotonic())
  if outcome is :release(step) { program.send(step) }
  (look, outcome)
}

// Whether the log has been given an entry that says what this station refused, and why.
spec fn is_logged(station: Station, refused: Refused) -> Bool {
  any Journal.add(_, entry) returned _ {
    entry.station == station.name
      and entry.typed == refused.typed
      and entry.reason == refused.refusal.explanation()
  }
}

fn Session.save_journal(edit self) {
  @next_save = none
  @journal.save() catch _ { @next_save = Clock.monotonic() + save_retry_time }
}

fn Session.record(edit self, refused: Refused, shown: Grid) {
  screens = @station.screen_names(shown)
  reason = refused.refusal.explanation()
  picture = if screens.is_empty() { pictures.of(shown) } else { [] }
  entry = Entry {
    at: Clock.now(),
    station: @station.name,
    screens,
    typed: refused.typed,
    reason,
    picture,
  }

  @journal.add(entry)
  @last_refusal = entry
  is_hidden = display.quotes_hidden_field(refused.refusal, @station.matching(shown), shown)
  told = if is_hidden { refused.refusal.without_value().explanation() } else { reason }
  @alert = Alert { text: "Refused {refused.typed}: {told}", until: Clock.monotonic() + alert_time }
  @should_beep = true
}

// The dropped keys are listed under the screen of the refusal that they followed.
fn Session.end_dropping(edit self) {
  dropped = @gate.end_dropping() else return
  cause = @last_refusal.take() else panic("keys are only dropped after a refusal")
  reason = dropped.refusal.explanation()
  @journal.add(Entry {
    ..cause,
    at: Clock.now(),
    station: @station.name,
    typed: dropped.typed,
    reason,
  })
}

fn Session.update_picture(edit self, look: Look, outcome: Outcome, now: MonotonicTime) {
  match outcome {
    :release(:key(key)) => @curtain.note_key(@station, look.prompt.shown, key, now)
    :release(:line(_, _)) => {}  // It stays on show until the program has taken it.
    :refuse(_) | :nothing => if look.is_settled {
      @curtain.show_finished(@station, @program.pane, @gate.echo())
    } else {
      @curtain.show_if_harmless(@station, @program.pane, @gate.echo(), now)
    }
  }
}

// The longer the program has been silent, the less often it's looked at.
fn Session.look_again_later(edit self, now: MonotonicTime) {
  silence = now - max(@program.last_output, @program.last_step)
  @next_look = now + min(max(silence / 4, shortest_tick), longest_tick)
}

fn Session.step(edit self) {
  found = take_step(edit @program, edit @gate, @station)
  now = Clock.monotonic()
  @look_again_later(now)
  (look, outcome) = found else {
    // Under a cover, only the bar can tell the operator that there may be an alarm.
    if now - @program.last_step > status_delay {
      is_covered = @curtain.covers_unknown_screen(@station)
      @status = if is_covered { unknown_status } else { "waiting for the program" }
    }

    return
  }

  match outcome {
    :release(_) => @alert = none
    :refuse(refused) => @record(refused, look.prompt.shown)
    :nothing => {}
  }

  @update_picture(look, outcome, now)
  if look.is_ready and outcome is not :release(_) and not @gate.awaits_screen() {
    @next_look = if @gate.has_keys() { now } else { none }
  }

  screens = @station.screen_names(look.prompt.shown)
  if screens.is_empty() and @gate.awaits_screen() { return }  // It may just be on the way there.
  @status = if screens.is_empty() { unknown_status } else { screens.join(" + ") }
}

fn Session.handle(edit self, typed: [u8], has_output: Bool) {
  // Each refusal is logged, and so is each count of the keys that were dropped after one.
  claim after Gate.advance(_, _, _, _) returned :refuse(refused) {
    is_logged(old @station, refused)
  }

  claim after Gate.end_dropping(_) returned some(dropped) { is_logged(old @station, dropped) }

  // It's written at once, unless an earlier write failed. The operator's terminal can't hold it up.
  claim never uses Stdout
  claim if old @next_save is none {
    after Journal.add(_, _) returned _ { Journal.save called }
  }

  claim @journal.unsaved.is_empty() or @next_save is not none

  now = Clock.monotonic()
  if has_output {
    @curtain.note_output(@station, @program.pane, @program.last_change, now)
    is_urgent = @gate.has_keys() or @gate.awaits_screen()
    @next_look = now + if is_urgent { shortest_tick } else { @program.pacing.quiet }
  }

  for key in @keyboard.decode(typed, now) {
    @gate.press(key, now)
    @next_look = now
  }

  if is_due(@gate.dropping_until(), now) { @end_dropping() }
  if is_due(@alert?.until, now) { @alert = none }
  if is_due(@next_look, now) { @step() }
  @curtain.show_overdue(@station, @program.pane, @gate.echo(), now)
  if @next_save is none or is_due(@next_save, now) { @save_journal() }
}

fn is_due(time: MonotonicTime?, now: MonotonicTime) -> Bool { time is some(due) and due <= now }

fn Session.time_to_wait(self) -> Duration {
  now = Clock.monotonic()
  var wait = longest_tick
  for time in [@next_look, @keyboard.deadline, @gate.dropping_until(), @curtain.due()] {
    if time is some(due) { wait = min(wait, due - now) }
  }

  wait
}

fn Session.bar(self) -> Bar {
  warning = if @next_save is none { "" } else { "[the log can't be written] " }
  is_late = Clock.monotonic() - @program.last_step >= status_delay
  status = if is_late and @gate.awaited(@station) is some(screens) {
    "waiting for {screens}"
  } else {
    @status
  }

  Bar {
    status: "{warning}{@station.name}: {status}",
    alert: @alert.map(alert => "{warning}{alert.text}"),
  }
}

fn Session.relay(edit self, screen: terminal.Screen, palette: colors.ColorSupport) {
  var output = tui.Display.new(tui.Modes { paste: false, palette })
  var last_listened = Clock.monotonic()
  while not tasks.is_canceled() and not @program.has_ended() {
    processes.reap_orphans()
    var drawing = output.draw(display.with_bar(@curtain.picture, @bar(), screen.size()))
    if @program.take_bell() { @should_beep = true }
    if replace(edit @should_beep, false) { drawing.add("\u{7}") }
    io.write_stdout(drawing) catch _ { return }

    @gate.discount(Clock.monotonic() - last_listened)
    wait = @time_to_wait()
    (has_output, input, is_resized, _) = tasks.race(
      () => @program.wait_for_output(),
      () => Stdin.read(64 << 10),
      () => screen.wait_for_resize(),
      () => tasks.sleep(wait),
    )

    now = Clock.monotonic()
    was_held_up = now - last_listened > max(wait, 0s) + max_lateness
    if was_held_up and (has_output or @program.has_unread_output()) { @curtain.note_gap(now) }
    last_listened = now
    if is_resized { output.invalidate() }
    match input {
      :ok(typed) => @handle(typed, has_output)
      :timed_out | :canceled => @handle([], has_output)
      :closed | :failed(_) | :malformed => return
    }
  }
}

fn Session.flush_log(edit self) {
  claim Gate.end_dropping called and Journal.save called
  claim after Gate.end_dropping(_) returned some(dropped) { is_logged(old @station, dropped) }
  claim after Journal.add(_, _) returned _ { Journal.save called }

  @end_dropping()
  @save_journal()
}

// Runs until the program ends, the operator's terminal goes away or the task is canceled.
pub fn Session.run(edit self, screen: terminal.Screen, palette: colors.ColorSupport) {
  // However it ends, the log doesn't wait for the terminal to be restored, which may never happen.
  claim Gate.end_dropping called and Journal.save called

  @relay(screen, palette)
  as_cleanup(() => @flush_log())
}

// Stops the program if need be, makes a last try to save the log, and returns the program's exit
// code.
pub fn Session.finish(edit self) -> u8 {
  claim Session.flush_log called

  @flush_log()
  exit_code = @program.finish()
  @curtain.note_output(@station, @program.pane, @program.last_change, Clock.monotonic())
  @curtain.show_finished(@station, @program.pane, @gate.echo())
  exit_code
}

// Returns whether the program rang its bell too late for `run` to pass it on.
pub fn Session.take_last_bell(edit self) -> Bool { @program.take_bell() }
