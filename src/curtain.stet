// Decides when the program's output may be shown. A half-drawn screen may lack the landmarks that
// would hide it, and a half-erased one may have lost them. So until the program is known to have
// finished, its output is shown late, and is hidden by every description that matched around then.
// An unknown screen is hidden as the last recognized one was.
import extra/tui { Frame }
import ./changes { Change }
import ./display
import ./grid { Grid }
import ./keys { Key }
import ./measuring
import ./stations { Region, Screen, Station }

// The longest that a screen may take to draw, and still be hidden throughout.
pub const drawing_time = 500ms

const sample_interval = 100ms

type Sample { frame: Frame, at: MonotonicTime }

// The fields that the last key went to, whose echo is expected until then.
type Editing { boxes: List<Region>, until: MonotonicTime }

pub type Curtain {
  pub readonly picture: Frame,  // what the operator sees
  held: Deque<Sample> = Deque(),
  last_output: MonotonicTime? = none,  // none while `picture` has a finished screen
  matching: List<Text> = [],           // the descriptions that match now
  last_recognized: List<Text> = [],    // those that count as matching while none does
  last_matched: Map<Text, MonotonicTime> = Map(),
  editing: Editing? = none,
  last_gap: MonotonicTime? = none,  // when output last piled up unread
}

pub fn Curtain.new(pane: tui.Pane) -> Curtain {
  Curtain { picture: Frame.new((pane.columns, pane.rows)) }
}

fn Curtain.in_force(self) -> [Text] {
  if @matching.is_empty() { @last_recognized } else { @matching }
}

fn Curtain.matched_around(self, name: Str, at: MonotonicTime) -> Bool {
  @last_matched.get(name) is some(matched) and at - matched < drawing_time
}

fn Curtain.note_matching(edit self, names: [Text], now: MonotonicTime) {
  for name in @in_force() + names { @last_matched[name] = now }
  if names.any(name => not @matching.has(name)) {
    @last_recognized = copy names
  } else if not names.is_empty() {
    // A message that's still being drawn may overwrite one description's landmark before another's.
    @last_recognized = @last_recognized.filter(name => @matched_around(name, now))
  }

  @matching = copy names
}

// A screen may be drawn and have its landmark overwritten within one read. Such a glimpse only adds
// to what's hidden, since a half-drawn screen can match by chance.
fn Curtain.note_glimpses(edit self, station: Station, change: Change) {
  others = station.screens.filter(screen => {
    screen.has_secrets()
      and not @last_recognized.has(screen.name)
      and change.may_show(
        screen.landmarks.flat_map(landmark => landmark.text.map(cell => cell.char))
      )
  })

  if others.is_empty() { return }
  change.each_stage(
    shown => for screen in others {
      if screen.matches(shown) { @last_recognized.push_unique(screen.name) }
    }
  )
}

// This has to be called each time that the pane changes.
pub fn Curtain.note_output(
  edit self,
  station: Station,
  pane: tui.Pane,
  change: Change,
  now: MonotonicTime,
) {
  names = station.screen_names(Grid.of(pane))
  if names.is_empty() { @note_glimpses(station, change) }
  @note_matching(names, now)
  @last_output = now
  if @last_gap is some(gap) and now - gap < drawing_time { return }
  if not (@held.last() is some(sample) and now - sample.at < sample_interval) {
    @held.push_back(Sample { frame: pane.frame(0), at: now })
  }
}

// Takes note that output has piled up unread. Landmarks may have come and gone in it, so nothing
// from just before or after is shown, unless it turns out to be a finished screen.
pub fn Curtain.note_gap(edit self, now: MonotonicTime) {
  @held.clear()
  @last_output = now
  @last_gap = now
}

// Takes note of a key that's been sent to the screen `shown`.
pub fn Curtain.note_key(edit self, station: Station, shown: Grid, key: Key, now: MonotonicTime) {
  @editing = none
  :visible(cursor) = shown.cursor else return
  screens = station.matching(shown)
  if not screens.all(screen => screen.edit_keys.has(key)) { return }
  boxes = screens
    .flat_map(screen => screen.fields.filter(field => field.has_cursor(shown)))
    .map(field => Region { row: cursor.row, column: field.column, width: field.width })
  @editing = Editing { boxes, until: now + drawing_time }
}

// Returns the descriptions that may belong to what the program had drawn at that time.
fn Curtain.screens_around(self, station: Station, at: MonotonicTime) -> List<Screen> {
  station.screens.filter(screen => @matched_around(screen.name, at))
}

pub fn Curtain.covers_unknown_screen(self, station: Station) -> Bool {
  @matching.is_empty()
    and station.screens.any(screen => screen.is_covered and @last_recognized.has(screen.name))
}

// Shows a screen that the program has finished drawing.
pub fn Curtain.show_finished(edit self, station: Station, pane: tui.Pane, echo: Str) {
  @last_recognized = copy @in_force()
  screens = station.screens.filter(screen => @last_recognized.has(screen.name))
  @picture = display.picture(pane.frame(0), screens, echo)
  @held.clear()
  @last_matched.clear()
  @last_output = none
}

// Whether every character is already on show, apart from those in the field that's being edited.
fn Curtain.adds_nothing(self, picture: Frame, now: MonotonicTime) -> Bool {
  before = measuring.rows_of(@picture)
  after = measuring.rows_of(picture)
  every row in 0..picture.rows {
    every column in 0..picture.columns {
      grid.cell_in(after[row], column).reads_as(grid.cell_in(before[row], column))
        or (@editing is some(editing)
          and now < editing.until
          and editing.boxes.any(box => box.has(row, column)))
    }
  }
}

// Shows a screen that only seems to be finished, if that can't give anything away.
pub fn Curtain.show_if_harmless(
  edit self,
  station: Station,
  pane: tui.Pane,
  echo: Str,
  now: MonotonicTime,
) {
  drawn_at = @last_output else return @show_finished(station, pane, echo)
  screens = @screens_around(station, drawn_at)
  picture = display.picture(pane.frame(0), screens, echo)
  has_secrets = station.screens.any(screen => screen.has_secrets())
  if not has_secrets or screens.any(screen => screen.is_covered) or @adds_nothing(picture, now) {
    @picture = picture
    @held.clear()
  }
}

// Returns when `show_overdue` will next have something to show.
pub fn Curtain.due(self) -> MonotonicTime? {
  (try (@held.first()?.at else @last_output)) + drawing_time
}

// Shows what has been held for long enough that its landmarks would have come.
pub fn Curtain.show_overdue(
  edit self,
  station: Station,
  pane: tui.Pane,
  echo: Str,
  now: MonotonicTime,
) {
  drawn_at = @last_output else return
  if now - drawn_at >= drawing_time { return @show_finished(station, pane, echo) }
  while @held.first() is some(sample) and now - sample.at >= drawing_time {
    @picture = display.picture(sample.frame, @screens_around(station, sample.at), echo)
    @held.pop_front()
  }
}
