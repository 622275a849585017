// Finds the flight numbers among tokens, such as KL12, KL 12, K L 12 and B.A. 249.
import unicode
import ./codes
import ./spoken
import ./times
import ./tokens { Token }

// `number_at` counts the tokens before the one that has the number, which `is_joined` if that token
// has a letter of the airline too. In a range, `number` stops at the end of the first part.
pub data SpacedAirline { letters: Text, number: Text, number_at: Size, is_joined: Bool }

const max_letters = 3

// Returns the two or three single letters that these tokens begin with, if a number follows them.
pub fn spaced(all: [Token]) -> SpacedAirline? {
  var letters = ""
  for at, token in all.first_items(max_letters + 1) {
    key = tokens.key_of(token.first_part())
    (prefix, number) = split_at_digit(key)
    if not prefix.is_empty() { letters.add(try single_letters(prefix)) }

    if not number.is_empty() {
      if not (2 <= letters.size <= max_letters) { return none }
      return SpacedAirline { letters, number, number_at: at, is_joined: not prefix.is_empty() }
    }

    if token.range is not none or not token.runs_on() { return none }
  }

  none
}

// The same, but only if the last letter touches the number.
pub fn joined(all: [Token]) -> SpacedAirline? {
  airline = try spaced(all)
  if airline.is_joined { airline } else { none }
}

// Returns whether `spaced` would find an airline, if it weren't for any comma or semicolon.
pub fn may_be_spaced(all: [Token]) -> Bool {
  spaced(all.first_items(max_letters + 1).map(token => Token { ..token, gap: "" })) is not none
}

// If these tokens begin with a code such as K L12, makes one token of it, as if it were typed KL12.
pub fn closed_up(all: [Token]) -> List<Token> {
  airline = joined(all) else return all
  last = all[airline.number_at]
  text = airline.letters + split_at_digit(last.key()).1
  [Token { ..last, text, start: all[0].start, range: none }] + all[airline.number_at + 1..]
}

fn split_at_digit(key: Str) -> (Str, Str) {
  unicode.split_prefix_where(key, char => not char.is_digit())
}

fn single_letters(dotted: Str) -> Text? {
  parts = dotted.trim_suffix(".").split('.').list()
  if parts.all(part => part.size == 1 and part[0].is_letter()) { parts.join("") } else { none }
}

// If these tokens begin with a flight number such as K L 12, returns how many of them it takes.
pub fn spaced_flight_size(all: [Token]) -> Size? {
  airline = try spaced_airline(all)
  rest = all[airline.number_at..]
  is_other = rest[0].range is not none
    or times.said_before_am_or_pm(rest) is not none
    or times.is_length_of_time(rest[0], rest.get(1))
  if is_other { none } else { airline.number_at + 1 }
}

// The number has to have a shape that would do if the letters weren't spaced.
pub fn spaced_airline(all: [Token]) -> SpacedAirline? {
  airline = try spaced(all)
  fits = if airline.is_joined {
    codes.is_code(airline.number)
  } else {
    is_flight_digits(airline.number)
  }

  if fits { airline } else { none }
}

// The part of a flight number that follows the airline, such as 2490 or 12A.
pub fn is_flight_digits(text: Str) -> Bool {
  codes.parts(text) is some(code) and code.prefix.is_empty() and has_flight_digits(code)
}

fn has_flight_digits(code: codes.Parts) -> Bool { code.digits.size <= 4 and code.suffix.size <= 1 }

// Where a flight is expected, any code with a digit is its number, unless it's an amount.
pub fn is_flight_code(text: Str, key: Str, is_flight: Bool) -> Bool {
  is_joined_flight(text)
    or (is_flight
      and codes.is_code(key)
      and codes.has_ascii_digit(key)
      and not codes.is_joined_amount(key))
}

// A flight number with no space in it, such as BA2490 or EZY12.
fn is_joined_flight(text: Str) -> Bool {
  code = codes.parts(text) else return false
  2 <= code.prefix.size <= 3 and is_capitals(code.prefix) and has_flight_digits(code)
}

// These aren't taken for airline codes without a reason, as in "ROWS 5 TO 10".
const short_words = "am an as at be by do go if in is it no of on or pm so to up us we"

// Returns whether a token that comes before a number is an airline's code. More is allowed where a
// flight is expected, such as U2, EZY and a lower-case ba.
pub fn is_airline(text: Str, is_flight: Bool) -> Bool {
  is_ordinary_word = short_words.words().has(text.lower_ascii())
  if is_capitals(text) {
    if is_flight { 2 <= text.size <= 3 } else { text.size == 2 and not is_ordinary_word }
  } else {
    is_flight
      and text.size == 2
      and codes.is_code(text)
      and not spoken.is_digits(text)
      and not is_ordinary_word
  }
}

fn is_capitals(text: Str) -> Bool { text.bytes.all(byte => byte is 'A'..='Z') }

// The B of "flight #B. A. 249" touches a symbol, so it's no initial.
pub fn is_airline_after_hash(all: [Token], at: Size) -> Bool {
  at >= 2
    and all[at - 1].text == "#"
    and all[at - 2].key() is "flight" | "flights" | "flt"
    and may_be_spaced(all[at..])
}
