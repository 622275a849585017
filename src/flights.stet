// Finds the flight numbers among tokens, such as KL12, KL 12, K L 12 and B.A. 249. More counts as
// one where it's expected, as after "flight".
import unicode
import ./codes
import ./spoken
import ./times
import ./tokens { Token }

pub type Expected =
  | nothing
  | one   // as after "flight"
  | list  // as after "flights"

// Returns what a word leads a reader to expect, wherever it is.
fn led_by(key: Str) -> Expected? {
  match key {
    "flight" | "flt" => :one
    "flights" => :list
    else => none
  }
}

// If a token leads up to a flight number, or from one to the next, returns what's then expected.
pub fn expected_after(token: Token, key: Str, before: Expected) -> Expected? {
  if led_by(key) is some(expected) { return expected }
  if before is :nothing { return none }

  // Without their dots, NR and NOS are airlines.
  has_dot = token.gap.starts_with(".")
  match key {
    "number" | "#" => before
    "nr" if has_dot => before
    "numbers" => :list
    "nos" if has_dot => :list
    "and" | "or" if before is :list => before
    else => none
  }
}

// If these tokens begin with a flight number, returns how many of them it takes. `key` is the first
// one's.
pub fn token_count(all: [Token], key: Str, is_expected: Bool) -> Size? {
  if is_expected
      and spaced_flight(all) is some(flight)
      and not is_other_number(all[flight.number_at..]) {
    return flight.number_at + 1
  }

  // What follows an airline may look like another, as the 4A of "KL 4A 12" does.
  var number_at: Size = 0
  while starts_with_airline(all[number_at..], is_expected or number_at > 0) { number_at += 1 }

  is_found = number_at > 0
    or (is_flight_code(all[0].text, key, is_expected)
      and not times.is_length_of_time(all[0], all.get(1)))
  if is_found { number_at + 1 } else { none }
}

// Returns whether these tokens begin with an airline in one piece and its number, as in KL 12.
fn starts_with_airline(all: [Token], is_expected: Bool) -> Bool {
  [airline, digits, ..] = all else return false
  is_airline(airline.text, is_expected)
    and airline.runs_on()
    and is_flight_digits(digits.key())
    and not is_other_number(all[1..])
}

// Returns whether these tokens begin with a range, a time or a length of time, none of which is a
// flight's number even after an airline.
fn is_other_number(all: [Token]) -> Bool {
  all[0].range is not none
    or times.said_before_am_or_pm(all) is not none
    or times.is_length_of_time(all[0], all.get(1))
}

// Returns whether these tokens begin like KL12 or KL 12, even as part of a range.
pub fn starts_unspaced(all: [Token], is_expected: Bool) -> Bool {
  text = all[0].first_part()
  is_flight_code(text, tokens.key_of(text), is_expected)
    or (is_airline(text, is_expected)
      and all[0].runs_on()
      and all.get(1) is some(digits)
      and is_flight_digits(digits.first_part()))
}

// The part of a flight number that follows the airline, such as 2490 or 12A.
fn is_flight_digits(text: Str) -> Bool {
  codes.parts(text) is some(code) and code.prefix.is_empty() and has_flight_digits(code)
}

fn has_flight_digits(code: codes.Parts) -> Bool { code.digits.size <= 4 and code.suffix.size <= 1 }

// Where a flight is expected, any code with a digit is its number, unless it's an amount.
fn is_flight_code(text: Str, key: Str, is_expected: Bool) -> Bool {
  is_joined_flight(text)
    or (is_expected
      and codes.is_code(key)
      and codes.has_ascii_digit(key)
      and not codes.is_joined_amount(key))
}

// A flight number with no space in it, such as BA2490 or EZY12.
fn is_joined_flight(text: Str) -> Bool {
  code = codes.parts(text) else return false
  2 <= code.prefix.size <= 3 and is_capitals(code.prefix) and has_flight_digits(code)
}

// These aren't taken for airline codes without a reason, as in "ROWS 5 TO 10".
const short_words = "am an as at be by do go if in is it no of on or pm so to up us we"

// Returns whether a token that comes before a number is an airline's code. More is allowed where a
// flight is expected, such as U2, EZY and a lower-case ba.
fn is_airline(text: Str, is_expected: Bool) -> Bool {
  if is_expected and is_capitals(text) { return 2 <= text.size <= 3 }

  text.size == 2
    and (is_capitals(text) or (is_expected and codes.is_code(text) and not spoken.is_digits(text)))
    and not short_words.words().has(text.lower_ascii())
}

fn is_capitals(text: Str) -> Bool { text.bytes.all(byte => byte is 'A'..='Z') }

// An airline that's typed a letter at a time, as in K L 12, B.A. 249 and K L12. `number_at` counts
// the tokens before the one that has the number, which `is_joined` if that token has a letter of
// the airline too. In a range, `number` stops at the end of the first part.
pub data SpacedAirline { letters: Text, number: Text, number_at: Size, is_joined: Bool }

const max_letters = 3

// Returns the two or three single letters that these tokens begin with, if a number follows them,
// whatever punctuation is between.
fn letters_before_number(all: [Token]) -> SpacedAirline? {
  var letters = ""
  for at, token in all.first_items(max_letters + 1) {
    key = tokens.key_of(token.first_part())
    (prefix, number) = split_at_digit(key)
    if not prefix.is_empty() { letters.add(try single_letters(prefix)) }

    if not number.is_empty() {
      if not (2 <= letters.size <= max_letters) { return none }
      return SpacedAirline { letters, number, number_at: at, is_joined: not prefix.is_empty() }
    }

    if token.range is not none { return none }
  }

  none
}

// The same, but only if no comma, semicolon or sentence end parts them.
fn spaced(all: [Token]) -> SpacedAirline? {
  airline = try letters_before_number(all)
  if all[..airline.number_at].all(token => token.runs_on()) { airline } else { none }
}

// Returns a spaced airline whose number would do if the letters weren't spaced.
pub fn spaced_flight(all: [Token]) -> SpacedAirline? {
  airline = try spaced(all)
  fits = if airline.is_joined {
    codes.is_code(airline.number)
  } else {
    is_flight_digits(airline.number)
  }

  if fits { airline } else { none }
}

// Returns a spaced airline whose last letter touches the number.
pub fn joined(all: [Token]) -> SpacedAirline? {
  airline = try spaced(all)
  if airline.is_joined { airline } else { none }
}

// If these tokens begin with a code such as K L12, makes one token of it, as if it were typed KL12.
pub fn closed_up(all: [Token]) -> List<Token> {
  airline = joined(all) else return all
  last = all[airline.number_at]
  text = airline.letters + split_at_digit(last.key()).1
  [Token { ..last, text, start: all[0].start, range: none }] + all[airline.number_at + 1..]
}

// Returns whether a token is like the B of "flight #B. A. 249", which touches a symbol and so is no
// initial. A comma makes no difference here, or an ending would be played between the K and the L
// of "flight #K. L., 15 minutes".
pub fn is_airline_after_hash(all: [Token], at: Size) -> Bool {
  at >= 2
    and all[at - 1].text == "#"
    and led_by(all[at - 2].key()) is not none
    and letters_before_number(all[at..]) is not none
}

fn split_at_digit(key: Str) -> (Str, Str) {
  unicode.split_prefix_where(key, char => not char.is_digit())
}

fn single_letters(dotted: Str) -> Text? {
  parts = dotted.trim_suffix(".").split('.').list()
  if parts.all(part => part.size == 1 and part[0].is_letter()) { parts.join("") } else { none }
}
