// Field values. They're exact decimals, so nothing is rounded into a range.

pub type Number = Decimal(6)

// Both ends are in the range.
pub data Range { low: Number, high: Number }

pub fn is_number_char(char: Char) -> Bool { char is '0'..='9' | '.' | '-' }

fn is_digits(text: Str) -> Bool {
  not text.is_empty() and text.bytes.all(byte => byte.is_digit())
}

// Reads only plain spellings such as 12 and -0.5, since programs disagree about 1e2, 1,5 and .5.
pub fn parse(text: Str) -> Number? {
  (whole, fraction) = text.trim_prefix("-").cut('.')
  if not is_digits(whole) or (fraction is some(digits) and not is_digits(digits)) { return none }
  Number.read(text)
}

pub fn format(number: Number) -> Text { number.text().without_trailing_zeros() }

expect parse("-0.5") == -0.5
expect parse("0150") == 150

expect parse(each("", "-", "--1", "1-", "+1", "1e2", "1,5", ".5", "5.", "1.2.3", "1 5", "٣"))
  is none

expect parse(each("220.0000001", "18446744073709551816")) is none
expect format(220) == "220"

test "a number reads back as itself" (number: Number) { expect parse(format(number)) == number }
