// What the operator sees: the program's screen, less what's hidden from the station, and a bar.
import extra/tui { Frame, Style }
import ./grid { Grid }
import ./refusals { Refusal }
import ./stations { Screen }

// Returns the program's screen less what these descriptions hide, with `echo` as the line being
// typed.
pub fn picture(drawn: Frame, screens: [Screen], echo: Str) -> Frame {
  if screens.first_where(screen => screen.is_covered) is some(covered) {
    var cover = Frame.new((drawn.columns, drawn.rows))
    cover.put(2, 1, "{covered.name} isn't available at this station.", Style {})
    return cover
  }

  var frame = copy drawn
  if frame.cursor is some((column, row)) {
    frame.put(column, row, echo, Style {})
    frame.cursor = (min(column + tui.display_width(echo), frame.columns - 1), row)
  }

  for region in screens.flat_map(screen => screen.hidden) {
    frame.put(region.column, region.row, " ".repeat(region.width), Style {})
  }

  frame
}

// Whether the refusal quotes a field that these descriptions keep from the operator's sight.
pub fn quotes_hidden_field(refusal: Refusal, screens: [Screen], shown: Grid) -> Bool {
  var reason = refusal, quotable = screens.flat_map(screen => screen.fields)
  if refusal is :offered(inner) {
    reason = inner
    quotable = quotable.filter_map(field => field.offer(shown))
  }

  :bad_value(name, _, _) = reason else return false
  regions = screens.flat_map(screen => screen.hidden)
  screens.any(screen => screen.is_covered) or quotable.any(field => {
    field.name == name and regions.any(region => {
      field.row.number(shown) == region.row
        and region.column < Int(field.column) + field.width
        and field.column < Int(region.column) + region.width
    })
  })
}

// `alert` is shown briefly, and `status` the rest of the time.
pub data Bar { status: Text, alert: Text? }

// The bar is the terminal's last row. If the program needs that row, only an alert may borrow it.
pub fn with_bar(shown: Frame, bar: Bar, size: (Int, Int)) -> Frame {
  var frame = Frame.new(size)
  frame.put_frame(0, 0, shown)
  frame.cursor = shown.cursor
  if bar.alert is not none or frame.rows > shown.rows {
    style = Style { reverse: true, bold: bar.alert is not none }
    frame.put(0, frame.rows - 1, " {bar.alert else bar.status}".pad_end(frame.columns), style)
  }

  frame
}
