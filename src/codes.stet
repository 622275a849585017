// The shapes of codes made of letters and digits, such as BA249, B12 and 14C.
import ./spoken

// A code's letters, digits and letters, any of which may be empty.
pub data Parts { prefix: Str, digits: Str, suffix: Str }

pub fn parts(text: Str) -> Parts? {
  if not is_code(text) { return none }
  start = try text.bytes.find_where(byte => byte.is_digit())
  end = try text.bytes.find_last_where(byte => byte.is_digit()) + 1
  digits = text[start..end]
  if not spoken.is_digits(digits) { return none }
  Parts { prefix: text[..start], digits, suffix: text[end..] }
}

pub fn is_code(text: Str) -> Bool { text.bytes.all(byte => byte.is_letter() or byte.is_digit()) }

// Only 0 to 9 count, since no other digit can be put into words.
pub fn has_ascii_digit(text: Str) -> Bool { text.bytes.any(byte => byte.is_digit()) }

// A number with more letters after it than a flight number has, such as 1st or 20kg.
pub fn is_joined_amount(text: Str) -> Bool {
  parts(text) is some(code) and code.prefix.is_empty() and code.suffix.size > 1
}

// Says a number with a letter on either side, such as B12 or 14C.
pub fn gate_or_seat(key: Str) -> Text? {
  code = try parts(key)
  if code.prefix.size > 1 or code.digits.size > 3 or code.suffix.size > 1 { return none }
  Text("{code.prefix} {try spoken.number(code.digits)} {code.suffix}".trim())
}
