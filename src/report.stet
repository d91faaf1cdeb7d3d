// The supervisor's report of what was refused, and why.
import unicode
import zone { Zone }
import extra/tui
import ./journal { Entry }
import ./pictures

// Numbers each different unknown screen from 1, in the order that they were met.
fn number_pictures(entries: [Entry]) -> Map<List<Text>, Int> {
  var numbers = Map<List<Text>, Int>()
  for entry in entries {
    if entry.screens.is_empty() and not numbers.has(entry.picture) {
      numbers[entry.picture] = numbers.size + 1
    }
  }

  numbers
}

// The rulers give the rows and columns for a new description.
fn with_rulers(picture: [Text]) -> Text {
  rows = picture.map(row => pictures.as_drawn(row))
  width = rows.map(row => tui.display_width(row)).max() else return "    (blank)\n"
  var text = "    "
  for column in 1..=width {
    text.add(
      if column % 10 == 0 { "{column / 10 % 10}" } else if column % 5 == 0 { "+" } else { "." }
    )
  }

  for index, row in rows { text.add("\n{"{index + 1}".pad_start(3)} {row}".trim_end()) }

  text + "\n"
}

pub fn render(entries: [Entry], local: Zone) -> Text {
  if entries.is_empty() { return "Nothing was refused.\n" }
  pictures = number_pictures(entries)
  var rows: List<List<Text>> = [["When", "Station", "Screen", "Typed", "Why it was refused"]]
  var totals = Map<(Text, Text), Int>()
  for entry in entries.sorted_by(entry => entry.at) {
    screen = if entry.screens.is_empty() {
      "unknown {pictures[entry.picture]}"
    } else {
      entry.screens.join(" + ")
    }

    when = local.format("%Y-%m-%d %H:%M:%S", entry.at)
    rows.push([when, entry.station, screen, entry.typed, entry.reason])
    totals.increment((entry.station, screen))
  }

  var summary: List<List<Text>> = [["Refusals", "Station", "Screen"]]
  for total in totals.entry_list().sorted_by(total => -total.value) {
    summary.push(["{total.value}", total.key.0, total.key.1])
  }

  var text = "{unicode.format_table(rows, [])}\n{unicode.format_table(summary, [:right])}"
  for picture, number in pictures {
    text.add("\nUnknown screen {number}:\n{with_rulers(picture)}")
  }

  text
}
