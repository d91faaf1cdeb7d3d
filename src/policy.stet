// What may be sent to the program, as README.md and NOTES.md give it. judge.stet is proved to
// follow this. Nothing here calls the code that it checks, so keep the two apart, however alike
// they look.
import ./fields { Field }
import ./grid { Grid }
import ./keys { Key }
import ./numbers
import ./stations { Lead, Screen, Station }
import ./steps { Ending, Step }

spec fn plain(char: Char) -> Key { Key { key: :char(char), mods: :plain } }

spec fn enter() -> Key { Key { key: :enter, mods: :plain } }

spec fn is_numeric(key: Key) -> Bool {
  key.mods is :plain and key.key is :char('0'..='9' | '.' | '-' | ' ' | '_')
}

spec fn is_in_field(screen: Screen, shown: Grid) -> Bool {
  any field in screen.fields { field.is_entered(shown) }
}

// Whether `allow`, `move` or `cancel` lists the key.
spec fn is_command(screen: Screen, key: Key) -> Bool {
  screen.submit_keys.has(key) or screen.move_keys.has(key) or screen.cancel_keys.has(key)
}

pub spec fn is_edit(screen: Screen, shown: Grid, key: Key) -> Bool {
  is_in_field(screen, shown) and screen.edit_keys.has(key)
}

// What Enter alone would keep in this field, if the step is that and something is offered.
spec fn kept(field: Field, shown: Grid, step: Step) -> Field? {
  is_enter_alone = match step {
    :key(key) => key == enter() and field.is_blank(shown)
    :line(line, _) => line.size == 0
  }

  if is_enter_alone and field.is_entered(shown) { field.offered(shown) } else { none }
}

// Whether the value that this key would submit is in range. That's the offered one, if it's kept.
pub spec fn may_leave(field: Field, shown: Grid, key: Key) -> Bool {
  (kept(field, shown, :key(key)) else field).is_in_range(shown)
}

pub spec fn may_answer(field: Field, shown: Grid, line: Str) -> Bool {
  if kept(field, shown, :line(line, :enter)) is some(offer) {
    offer.is_in_range(shown)
  } else {
    field.takes_line(line)
  }
}

pub spec fn allows_key(screen: Screen, shown: Grid, key: Key) -> Bool {
  in_field = is_in_field(screen, shown)
  if is_edit(screen, shown, key) {
    every field in screen.fields { not field.is_entered(shown) or field.takes_edit(shown, key) }
  } else if is_numeric(key)
      and (in_field or (shown.cursor is :hidden(_) and screen.fields.size > 0)) {
    false
  } else if screen.submit_keys.has(key) or (screen.move_keys.has(key) and not in_field) {
    every field in screen.fields { may_leave(field, shown, key) }
  } else if screen.move_keys.has(key) {
    every field in screen.fields { not field.is_entered(shown) or may_leave(field, shown, key) }
  } else {
    screen.cancel_keys.has(key)
  }
}

// An empty line is just Enter.
spec fn key_of_line(line: Str) -> Key? {
  chars = line.chars.remaining()
  if chars.size == 0 { enter() } else if chars.size == 1 { plain(chars[0]) } else { none }
}

spec fn only_cancels(screen: Screen, key: Key) -> Bool {
  screen.cancel_keys.has(key)
    and not is_numeric(key)
    and not (screen.edit_keys.has(key) or screen.move_keys.has(key) or screen.submit_keys.has(key))
}

pub spec fn allows_line(screen: Screen, shown: Grid, line: Str) -> Bool {
  if not is_command(screen, enter()) { return false }
  if not is_in_field(screen, shown) {
    return key_of_line(line) is some(key) and allows_key(screen, shown, key)
  }

  if key_of_line(line) is some(key) and only_cancels(screen, key) { return true }
  only_moves = screen.move_keys.has(enter()) and not screen.submit_keys.has(enter())
  (every char in line.chars.remaining() { screen.edit_keys.has(plain(char)) })
    and every field in screen.fields {
      if field.is_entered(shown) {
        may_answer(field, shown, line)
      } else {
        only_moves or field.is_in_range(shown)
      }
    }
}

pub spec fn allows(screen: Screen, shown: Grid, step: Step) -> Bool {
  match step {
    :key(key) => allows_key(screen, shown, key)
    :line(line, _) => allows_line(screen, shown, line)
  }
}

// A step passes exactly when the screen is known, and every description that matches allows it.
pub spec fn permits(station: Station, shown: Grid, step: Step) -> Bool {
  (any screen in station.screens { screen.describes(shown) }) and every screen in station.screens {
    not screen.describes(shown) or allows(screen, shown, step)
  }
}

pub spec fn moves_sideways(key: Key) -> Bool { key.key is :left | :right | :backspace }

// A key may only go unsent and unlogged if it's a step within a field, for each description that
// objects to it.
pub spec fn may_skip(station: Station, shown: Grid, key: Key) -> Bool {
  moves_sideways(key)
    and (any screen in station.screens { screen.describes(shown) })
    and every screen in station.screens {
      not screen.describes(shown) or allows_key(screen, shown, key) or is_edit(screen, shown, key)
    }
}

// Whether the program will read one character here, and leave any more for its next screen.
pub spec fn reads_one_character(station: Station, shown: Grid) -> Bool {
  (any screen in station.screens { screen.describes(shown) and screen.is_one_key })
    and every screen in station.screens {
      not screen.describes(shown) or not is_in_field(screen, shown)
    }
}

// The key that a step counts as for this description's `leads`. One that edits a field has none.
pub spec fn counted_key(screen: Screen, shown: Grid, step: Step) -> Key? {
  match step {
    :key(key) => if is_edit(screen, shown, key) { none } else { key }
    :line(line, _) => if key_of_line(line) is some(key)
        and (not is_in_field(screen, shown) or only_cancels(screen, key)) {
      key
    } else {
      enter()
    }
  }
}

pub spec fn applies(screen: Screen, lead: Lead, shown: Grid, step: Step) -> Bool {
  screen.describes(shown) and counted_key(screen, shown, step) is some(key) and lead.keys.has(key)
}

pub spec fn starts_wait(station: Station, shown: Grid, step: Step) -> Bool {
  any screen in station.screens {
    any lead in screen.leads { applies(screen, lead, shown, step) }
  }
}

spec fn is_met(station: Station, lead: Lead, shown: Grid) -> Bool {
  any screen in station.screens { lead.screens.has(screen.name) and screen.describes(shown) }
}

// Whether the screen `after` ends the wait for a step that was sent to `before`.
pub spec fn ends_wait(station: Station, before: Grid, step: Step, after: Grid) -> Bool {
  (any screen in station.screens { screen.describes(before) != screen.describes(after) })
    and every screen in station.screens {
      every lead in screen.leads {
        not applies(screen, lead, before, step) or is_met(station, lead, after)
      }
    }
}

// The rest says what must never happen, whatever the rules above come to say.

spec fn lists(screen: Screen, key: Key) -> Bool {
  screen.edit_keys.has(key) or is_command(screen, key)
}

pub proof fn nothing_reaches_an_unknown_screen(station: Station, shown: Grid, step: Step) {
  require every screen in station.screens { not screen.describes(shown) }
  claim not permits(station, shown, step)
}

pub proof fn no_unlisted_key_passes(station: Station, shown: Grid, step: Step, screen: Screen) {
  require permits(station, shown, step), station.screens.has(screen), screen.describes(shown)
  claim if step is :key(key) { lists(screen, key) }
  claim if step is :line(line, _) {
    lists(screen, enter()) and every char in line.chars.remaining() { lists(screen, plain(char)) }
  }

  // The program could give a second character to its next screen.
  claim if step is :line(line, _) and not is_in_field(screen, shown) {
    line.chars.remaining().size <= 1
  }
}

// Whether the key may submit the field, going only by what the rules say that it doesn't do.
spec fn may_submit(screen: Screen, shown: Grid, key: Key, field: Field) -> Bool {
  in_field = is_in_field(screen, shown)
  not (screen.edit_keys.has(key) and in_field)
    and not screen.cancel_keys.has(key)
    and not (screen.move_keys.has(key) and in_field and not field.is_entered(shown))
}

// Whether the field has the cursor, and its default's cells show a value that the field could hold.
spec fn offers_in_range(field: Field, shown: Grid) -> Bool {
  field.is_entered(shown)
    and field.default is some(cells)
    and Field { ..field, row: cells.row, column: cells.column, width: cells.width }.is_in_range(
      shown
    )
}

pub proof fn no_bad_value_is_submitted(
  station: Station,
  shown: Grid,
  step: Step,
  screen: Screen,
  field: Field,
) {
  require permits(station, shown, step), station.screens.has(screen), screen.describes(shown)
  require screen.fields.has(field)
  claim if step is :key(key) and may_submit(screen, shown, key, field) {
    field.is_in_range(shown)
      or (key == enter() and field.is_blank(shown) and offers_in_range(field, shown))
  }

  // A line is the value of the field that has the cursor, and its Enter may submit the others.
  claim if step is :line(line, _)
      and not (key_of_line(line) is some(key) and screen.cancel_keys.has(key)) {
    if field.is_entered(shown) {
      field.limit is :free
        or (line.size == 0 and offers_in_range(field, shown))
        or (field.limit is :within(range)
          and range.holds(line)
          and (field.is_zero_padded or not numbers.is_zero_led(line)))
    } else {
      field.is_in_range(shown) or (is_in_field(screen, shown) and screen.move_keys.has(enter()))
    }
  }
}

// A field that the station can't edit gets no line but an empty one, which keeps what's offered.
pub proof fn no_locked_value_is_changed(
  station: Station,
  shown: Grid,
  line: Str,
  ending: Ending,
  screen: Screen,
  field: Field,
) {
  require permits(station, shown, :line(line, ending))
  require station.screens.has(screen), screen.describes(shown)
  require screen.fields.has(field), field.is_entered(shown), field.limit is :locked
  claim (key_of_line(line) is some(key) and screen.cancel_keys.has(key))
    or (line.size == 0 and field.offered(shown) is not none)
}

// A field is judged by what's typed in it, unless Enter alone is keeping what its `default` offers.
pub proof fn a_default_only_affects_enter(field: Field, shown: Grid, key: Key, line: Str) {
  claim if field.default is none or not field.is_entered(shown) or key != enter() {
    may_leave(field, shown, key) == field.is_in_range(shown)
  }

  claim if field.default is none or line.size > 0 {
    may_answer(field, shown, line) == field.takes_line(line)
  }
}

// A program that reads words would give whatever follows a space to its next prompt.
pub proof fn no_line_answers_two_prompts(
  station: Station,
  shown: Grid,
  step: Step,
  screen: Screen,
  field: Field,
) {
  require permits(station, shown, step), station.screens.has(screen), screen.describes(shown)
  require screen.fields.has(field), field.is_entered(shown), not field.is_whole_line
  claim if step is :line(line, _) { not line.chars.remaining().has(' ') }
}

// Held keys mustn't be let out at the screen that's about to go, or at one that nobody described.
pub proof fn no_wait_ends_early(station: Station, before: Grid, step: Step, after: Grid) {
  require starts_wait(station, before, step), ends_wait(station, before, step, after)
  claim before != after
  claim any screen in station.screens { screen.describes(after) }
}
