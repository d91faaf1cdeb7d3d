// Field values. They're exact decimals, so nothing is rounded into a range.

pub type Number = Decimal(6)

// Both ends are in the range.
pub data Range { low: Number, high: Number }

pub fn is_number_char(char: Char) -> Bool { char is '0'..='9' | '.' | '-' }

spec fn is_numeral(text: [u8]) -> Bool {
  text.size > 0 and every byte in text { '0' <= byte <= '9' }
}

// The exact value, in millionths, of digits with an optional minus and up to six places.
spec fn millionths(text: [u8]) -> Int? {
  is_negative = text.size > 0 and text[0] == '-'
  (whole, after_point) = (if is_negative { text[1..] } else { text }).cut('.')
  if not is_numeral(whole) { return none }
  var magnitude = value_of_digits(whole, 10) * 1_000_000
  if after_point is some(fraction) {
    if not is_numeral(fraction) or any at in 6..fraction.size { fraction[at] != '0' } {
      return none
    }

    count = min(fraction.size, 6)
    magnitude += value_of_digits(fraction[..count], 10) * pow10(6 - count)
  }

  if is_negative { -magnitude } else { magnitude }
}

pub spec fn Range.holds(self, text: [u8]) -> Bool {
  millionths(text) is some(exact) and @low.units <= exact <= @high.units
}

// Whether a number's whole part has two or more digits, and begins with 0.
pub spec fn is_zero_led(text: [u8]) -> Bool {
  start = if text.size > 0 and text[0] == '-' { 1 } else { 0 }
  text.size >= start + 2 and text[start] == '0' and '0' <= text[start + 1] <= '9'
}

pub fn has_leading_zero(text: Str) -> Bool {
  claim result == is_zero_led(text)

  text.trim_prefix("-").bytes is ['0', '0'..='9', ..]
}

// Reads only plain spellings such as 12 and -0.5, since programs disagree about 1e2, 1,5 and .5.
pub fn parse(text: Str) -> Number? {
  claim if result is some(number) { millionths(text) == number.units }
  claim if millionths(text) is some(exact) and Int.min_value() <= exact <= Int.max_value() {
    result is not none
  }

  (whole, after_point) = text.trim_prefix("-").bytes.cut('.')
  var magnitude = i128(try whole.parse_digits(10)) * 1_000_000
  if after_point is some(fraction) {
    count = min(fraction.size, Number.places)
    if fraction[count..].any(digit => digit != '0') { return none }
    magnitude += i128(try fraction[..count].parse_digits(10)) * Int(10).pow(Number.places - count)
  }

  Number.units(try Int.of(if text.starts_with("-") { -magnitude } else { magnitude }))
}

pub fn format(number: Number) -> Text { number.text().without_trailing_zeros() }

// Whether some number in the range can be written in this many characters. Of those with so many
// places, the nearest to 0 is the shortest.
pub fn Range.fits_in(self, width: Int) -> Bool {
  nearest = Number.units(0).clamp(@low, @high)
  any places in 0..=Number.places {
    nearest.round(places, :up) is some(number)
      and @low <= number <= @high
      and format(number).size <= width
  }
}

expect Range { low: -5, high: 5 }.fits_in(1)

test "the longest numbers fit in just their own width" {
  (units, width) = each((Int.min_value(), 21), (Int.max_value(), 20))
  range = Range { low: Number.units(units), high: Number.units(units) }
  expect range.fits_in(width) and not range.fits_in(width - 1)
}

expect parse("-0.5") == -0.5
expect parse(each("0150", "150.0", "150.00000000")) == 150

expect parse(each("", "-", "--1", "1-", "+1", "1e2", "1,5", ".5", "5.", "1.2.3", "1 5", "٣"))
  is none

expect parse(each("220.0000001", "18446744073709551816")) is none
expect format(220) == "220"

test "a number reads back as itself" (number: Number) { expect parse(format(number)) == number }
