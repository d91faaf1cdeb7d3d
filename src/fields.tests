import ./helpers { drawn, key }

const range = Range { low: 150, high: 220 }

const heat = Field {
  name: "heat",
  row: :fixed(0),
  column: 2,
  width: 4,
  is_zero_padded: true,
  limit: :within(range),
}

// Draws the field's line, with the cursor where the | is.
fn form(line: Str) -> Grid {
  (before, after) = line.cut('|')
  drawn("{before}\u{1b}7{after else ""}\u{1b}8")
}

test "both ends of the range may be submitted, however they're padded" {
  expect heat.submit_refusal(form(each("T[150 ]", "T[220_]", "T[ 180]", "T[0180]"))) is none
}

test "a value that's out of range or isn't a number can't be submitted" {
  expect heat.submit_refusal(form("T[149 ]")) == :bad_value("heat", "149", :out_of_range(range))
  expect heat.submit_refusal(form("T[221 ]")) == :bad_value("heat", "221", :out_of_range(range))
  expect heat.submit_refusal(form("T[-180]")) == :bad_value("heat", "-180", :out_of_range(range))
  expect heat.submit_refusal(form("T[____]")) == :bad_value("heat", "", :not_a_number)
  expect heat.submit_refusal(form("T[18_0]")) == :bad_value("heat", "18 0", :not_a_number)
}

test "a number that runs out of its box isn't judged by the part that's inside" {
  shown = form(each("T[01800", "T[0220.5", "T90180]", "T-180 ]"))
  expect heat.submit_refusal(shown) == :unreadable("heat")
}

test "a value may be out of range while it's being typed" {
  expect heat.edit_refusal(form(each("T[|", "T[9|", "T[99|", "T[|99")), key("9")) is none
  expect heat.edit_refusal(form("T[999|"), key(each("backspace", "left", "home"))) is none
  expect heat.edit_refusal(form("T[9|"), key("e")) == :bad_value("heat", "e", :not_a_number)
}

test "the key that fills a field has to leave it in range" {
  expect heat.edit_refusal(form("T[180|"), key("0"))
    == :bad_value("heat", "1800", :out_of_range(range))
  expect heat.edit_refusal(form("T[|180"), key("9"))
    == :bad_value("heat", "9180", :out_of_range(range))
  expect heat.edit_refusal(form("T[018|"), key("0")) is none
}

test "a field that can't be read can't be filled" {
  shown = form(each("T9018|", "T-018|", "T[018| .5"))
  expect heat.edit_refusal(shown, key("0")) == :unreadable("heat")
}

test "no digit can be pushed out of sight" {
  expect heat.edit_refusal(form(each("T[0180|", "T[|0180", "T[  |15")), key("1")) == :full("heat")
}

test "a field that overtypes can be changed while it's full" {
  padded = Field { ..heat, overtypes: true }
  expect padded.edit_refusal(form("T[0|180"), key("9")) is none
  expect padded.edit_refusal(form("T[098|0"), key("5"))
    == :bad_value("heat", "0985", :out_of_range(range))
  expect padded.edit_refusal(form("T[0180|"), key("5")) == :full("heat")
}

test "the cursor can only step over an edge if the value is in range" {
  expect heat.edit_refusal(form("T[|999"), key(each("left", "backspace"))) == :at_edge("heat")
  expect heat.edit_refusal(form("T[999|"), key("right")) == :at_edge("heat")
  expect heat.edit_refusal(form("T[|180"), key("left")) is none
}

test "a locked field can't be edited, and a free one takes anything" {
  expect Field { ..heat, limit: :locked }.edit_refusal(form("T[1|"), key("1")) == :locked("heat")
  expect Field { ..heat, limit: :free }.edit_refusal(form("T[1|"), key("x")) is none
}

test "a leading zero is out of range, unless the field is padded with zeros" {
  plain = Field { ..heat, is_zero_padded: false }
  expect plain.submit_refusal(form("T[0200]")) == :bad_value("heat", "0200", :leading_zero)
  expect plain.edit_refusal(form("T[020|"), key("0")) == :bad_value("heat", "0200", :leading_zero)
  expect plain.edit_refusal(form("T[|0200"), key("left")) == :at_edge("heat")
  expect Field { ..heat, overtypes: true }.submit_refusal(form("T[0200]")) is none
  expect Field { ..plain, limit: :free }.line_refusal("007") is none

  small = Field { ..plain, limit: :within(Range { low: -1, high: 1 }) }
  expect small.line_refusal(each("0", "0.5", "-0.5", "0.05")) is none
  value = each("00", "-01", "00.5")
  expect small.line_refusal(value) == :bad_value("heat", value, :leading_zero)
}

// Reads the whole part as C's strtol does when it's left to choose the base.
fn read_by_prefix(value: Str) -> u64? {
  (whole, _) = value.trim_prefix("-").cut('.')
  u64(try whole.parse_digits(if whole.starts_with("0") { 8 } else { 10 }))
}

test "whatever passes means the same to a program that reads octal" {
  wide = Field { ..heat, is_zero_padded: false, limit: :within(Range { low: -999, high: 9999 }) }
  start = List.filled_by(3, _ => each("0", "1", "9", "-", ".")).join("")
  last = each("0", "9")
  value = start + last
  passes = wide.line_refusal(value) is none
    or wide.submit_refusal(form("T[{value}]")) is none
    or wide.edit_refusal(form("T[{start}|"), key(last)) is none
  if passes {
    expect read_by_prefix(value) == value.trim_prefix("-").cut('.').0.to_u64()
  }
}
