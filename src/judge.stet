// Decides whether a key or a line may go to the screen that's waiting for it.
import ./fields { Field }
import ./grid { Grid }
import ./keys { Key }
import ./numbers
import ./policy
import ./refusals { Refusal }
import ./stations { Screen, Station }
import ./steps { Step }

type Role = edits | moves | submits | cancels

// Unless it's an editing key, such a key would change a value without the checks on editing.
fn changes_a_number(key: Key) -> Bool {
  keys.char_of(key) is some(char) and (numbers.is_number_char(char) or fields.is_padding(char))
}

// Returns what a key does on this screen, or none if the station isn't allowed it.
fn role_of(screen: Screen, key: Key, is_in_field: Bool) -> Role? {
  if is_in_field {
    if screen.edit_keys.has(key) { return :edits }
    if changes_a_number(key) { return none }
  }

  if screen.submit_keys.has(key) { return :submits }
  if screen.move_keys.has(key) { return :moves }
  if screen.cancel_keys.has(key) { :cancels } else { none }
}

// Keeping a value submits it, so it has to be in range like any other.
fn keeping_refusal(offer: Field, shown: Grid) -> Refusal? {
  :offered(try offer.submit_refusal(shown))
}

fn leaving_refusal(field: Field, shown: Grid, key: Key) -> Refusal? {
  claim (result is none) == policy.may_leave(field, shown, key)
  claim result is not some(:screen_changed | :at_edge(_))

  if key == keys.enter
      and field.has_cursor(shown)
      and field.offer(shown) is some(offer)
      and field.value(shown) is some("") {
    return keeping_refusal(offer, shown)
  }

  field.submit_refusal(shown)
}

fn field_refusal(field: Field, shown: Grid, key: Key, role: Role, is_in_field: Bool) -> Refusal? {
  claim result is not some(:screen_changed)
  claim if result is some(:at_edge(_)) { policy.moves_sideways(key) }

  match role {
    :edits => if field.has_cursor(shown) { field.edit_refusal(shown, key) } else { none }
    // With the cursor hidden or parked elsewhere, any field may be the one that's being left.
    :moves => if field.has_cursor(shown) or not is_in_field {
      leaving_refusal(field, shown, key)
    } else {
      none
    }
    :submits => leaving_refusal(field, shown, key)
    :cancels => none
  }
}

fn key_refusal(screen: Screen, shown: Grid, key: Key) -> Refusal? {
  claim (result is none) == policy.allows_key(screen, shown, key)
  claim result is not some(:screen_changed)
  claim if result is some(:at_edge(_)) {
    policy.moves_sideways(key) and policy.is_edit(screen, shown, key)
  }

  // With the cursor hidden, there's no telling which field a digit would go to.
  if shown.cursor is :hidden(_) and not screen.fields.is_empty() and changes_a_number(key) {
    return :not_allowed(screen.name)
  }

  is_in_field = screen.has_cursor_in_field(shown)
  role = role_of(screen, key, is_in_field) else return :not_allowed(screen.name)
  for field in screen.fields {
    if field_refusal(field, shown, key, role, is_in_field) is some(found) { return found }
  }

  none
}

// Returns the one key that a line amounts to, if it's as short as that.
fn only_key(line: Str) -> Key? {
  match line.char_list() {
    [] => keys.enter
    [char] => keys.of_char(char)
    else => none
  }
}

// Returns the key that a step counts as on this screen, or none if it only edits a field.
pub fn command_of(screen: Screen, shown: Grid, step: Step) -> Key? {
  claim result == policy.counted_key(screen, shown, step)

  is_in_field = screen.has_cursor_in_field(shown)
  match step {
    :key(key) => if role_of(screen, key, is_in_field) is some(:edits) { none } else { key }
    :line(line, _) => {
      key = only_key(line) else return keys.enter
      if not is_in_field or role_of(screen, key, true) is some(:cancels) { key } else { keys.enter }
    }
  }
}

fn answer_refusal(field: Field, shown: Grid, line: Str) -> Refusal? {
  claim if field.is_entered(shown) { (result is none) == policy.may_answer(field, shown, line) }
  claim result is not some(:screen_changed | :at_edge(_))

  if line.is_empty() and field.offer(shown) is some(offer) { return keeping_refusal(offer, shown) }
  field.line_refusal(line)
}

fn line_refusal(screen: Screen, shown: Grid, line: Str) -> Refusal? {
  claim (result is none) == policy.allows_line(screen, shown, line)
  claim result is not some(:screen_changed | :at_edge(_))

  enter_role = role_of(screen, keys.enter, false) else return :not_allowed(screen.name)
  if not screen.has_cursor_in_field(shown) {
    // A program may read a line by characters, and give the second one to its next screen.
    key = only_key(line) else return :several_keys(screen.name)
    return key_refusal(screen, shown, key)
  }

  if only_key(line) is some(key) and role_of(screen, key, true) is some(:cancels) { return none }
  for field in screen.fields {
    if field.has_cursor(shown) and answer_refusal(field, shown, line) is some(found) {
      return found
    }
  }

  prove every field in screen.fields {
    not field.is_entered(shown) or policy.may_answer(field, shown, line)
  }

  // The Enter after a value may submit the whole form, unless it's known just to leave the field.
  if enter_role is not :moves {
    for field in screen.fields {
      if not field.has_cursor(shown) and field.submit_refusal(shown) is some(found) { return found }
    }
  }

  is_listed = line.char_list().all(char => screen.edit_keys.has(keys.of_char(char)))
  if is_listed { none } else { :not_allowed(screen.name) }
}

fn screen_refusal(screen: Screen, shown: Grid, step: Step) -> Refusal? {
  match step {
    :key(key) => key_refusal(screen, shown, key)
    :line(line, _) => line_refusal(screen, shown, line)
  }
}

// Returns why the step mustn't be sent, or none if it may be.
pub fn refusal(station: Station, shown: Grid, step: Step) -> Refusal? {
  claim (result is none) == policy.permits(station, shown, step)

  // The gate treats two reasons apart. This one is its own, for a refusal that takes no key.
  claim result is not some(:screen_changed)

  // For this one it skips the key, and logs nothing.
  claim if result is some(:at_edge(_)) {
    step is :key(key) and policy.may_skip(station, shown, key)
  }

  if not station.screens.any(screen => screen.matches(shown)) { return :unknown_screen }

  // A key at a field's edge is only skipped, so any other reason comes first.
  var at_edge: Refusal? = none
  for at, screen in station.screens {
    invariant (at_edge is none) == every done in station.screens[..at] {
      not done.describes(shown) or policy.allows(done, shown, step)
    }

    invariant if step is :key(key) {
      every done in station.screens[..at] {
        not done.describes(shown)
          or policy.allows_key(done, shown, key)
          or policy.is_edit(done, shown, key)
      }
    }

    if screen.matches(shown) and screen_refusal(screen, shown, step) is some(found) {
      if found is not :at_edge(_) { return found }
      at_edge = found
    }
  }

  at_edge
}

// Returns the step that gives this line to the screen, and nothing to the one after it.
pub fn step_of_line(station: Station, shown: Grid, line: Str) -> Step {
  claim result is :line(sent, _) and sent == line
  claim (result is :line(_, :bare))
    == (line.size > 0 and policy.reads_one_character(station, shown))
  claim if result is :line(_, :bare) and policy.permits(station, shown, result) {
    line.chars.remaining().size == 1
  }

  is_one_key = station.screens.any(screen => screen.is_one_key and screen.matches(shown))
  is_in_field =
    station.screens.any(screen => screen.matches(shown) and screen.has_cursor_in_field(shown))

  if is_one_key and not is_in_field and not line.is_empty() {
    :line(line, :bare)
  } else {
    :line(line, :enter)
  }
}
