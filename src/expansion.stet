// Expands typed text into the words that are spoken. Announcements and clips both go through it, so
// a clip of "gate 12" matches a typed "Gate twelve".
import ./airlines
import ./numero { is_no }
import ./ranges
import ./sentences
import ./spoken { is_digits }
import ./times
import ./tokens { Token }

// `start` and `end` are the byte offsets of the token that the word came from. `has_pause` says
// that punctuation was typed after the word, or that it's a range. The words of "10-20 AM403" need
// that pause, or they'd be read back as the range 10-20am.
pub data Word { text: Text, ends_sentence: Bool, has_pause: Bool, start: Size, end: Size }

// What the tokens so far have led a reader to expect.
type Context =
  | ordinary
  | flight   // a flight number, as after "flight"
  | flights  // a list of them, as after "flights"
  | am_or_pm

fn Context.after_flight(self) -> Context {
  if self is :flights { :flights } else { :ordinary }
}

// These aren't taken for airline codes without a reason, as in "ROWS 5 TO 10".
const short_words = "am an as at be by do go if in is it no of on or pm so to up us we"

// The end of the text always ends a sentence. A token that no rule fits, such as 25:61, is kept as
// one word, so that it's reported as missing instead of being guessed at.
pub fn expand(text: Str) -> List<Word> {
  claim if result.last() is some(last) { last.ends_sentence }

  var all = sentences.split(text), words = List<Word>(), context = Context.ordinary
  var at: Size = 0, spaced_flight_end = 0
  while at < all.size {
    invariant if at >= all.size and words.last() is some(last) { last.ends_sentence }

    if is_denial(all, at) { context = :ordinary }

    // Single letters are only an airline where a flight number is expected.
    is_flight = context is :flight | :flights
    if is_flight {
      if ranges.of_flights(text, all[at..]) is some((range, size)) {
        at += size - 1
        all[at] = range
      } else if spaced_flight_size(all[at..]) is some(size) {
        spaced_flight_end = at + size
      }
    }

    token = all[at]
    is_number = means_number(all, at, is_flight)
    next = if token.ends_sentence and not is_number { none } else { all.get(at + 1) }
    (said, context_after) = if is_number {
      ("number", context)
    } else if at < spaced_flight_end {
      ends_flight = at + 1 == spaced_flight_end
      (
        spoken.spelled_without_dots(token.key()),
        if ends_flight { context.after_flight() } else { context },
      )
    } else {
      read(all[at..], context)
    }

    context = if next is none { :ordinary } else { context_after }

    parts = said.split(' ').list()
    for place, part in parts {
      is_last = place == parts.size - 1
      words.push(Word {
        text: part,
        ends_sentence: is_last and next is none,
        has_pause: is_last and (token.has_pause() or token.range is not none),
        start: token.start,
        end: token.end,
      })
    }

    at += 1
  }

  words
}

// If these tokens begin with a flight number such as K L 12, returns how many of them it takes.
fn spaced_flight_size(all: [Token]) -> Size? {
  airline = try spaced_airline(all)
  rest = all[airline.number_at..]
  is_other = rest[0].range is not none
    or times.said_before_am_or_pm(rest) is not none
    or times.is_length_of_time(rest[0], rest.get(1))
  if is_other { none } else { airline.number_at + 1 }
}

// The number has to have a shape that would do if the letters weren't spaced.
fn spaced_airline(all: [Token]) -> airlines.SpacedAirline? {
  airline = try airlines.spaced(all)
  fits = if airline.is_joined { is_code(airline.number) } else { is_flight_digits(airline.number) }
  if fits { airline } else { none }
}

// A "no" that begins a clause, as in "on this flight, no 15 kg bags", is no part of a flight
// number, unless it carries on a list such as "flights No 10, No 20".
fn is_denial(all: [Token], at: Size) -> Bool {
  if not is_no(all[at]) or all[at].gap.starts_with(".") { return false }

  previous = all.get(at - 1) else return false
  is_in_list = has_digit(previous.text) and has_recent_no(all[..at])
  previous.has_pause() and not is_in_list
}

// Looks back three tokens, not counting single letters, which may be an airline's.
fn has_recent_no(before: [Token]) -> Bool {
  var counted = 0
  for token in reverse before {
    if is_no(token) { return true }
    if not tokens.is_one_letter(token.text) { counted += 1 }
    if counted == 3 { break }
  }

  false
}

// Returns whether a token is a "no" that stands for "number". If so, its dot ends no sentence,
// whatever `sentences.split` made of it without knowing what a code is.
fn means_number(all: [Token], at: Size, is_flight: Bool) -> Bool {
  if not is_no(all[at]) { return false }

  next = all.get(at + 1) else return false
  gap = all[at].gap
  is_dotted = gap.starts_with(".")
  is_expected = is_dotted or (is_flight and not is_joined_amount(next.text))
  if not all[at].ends_sentence and is_expected and has_digit(next.key()) { return true }

  if tokens.has_stop(gap.trim_prefix(".")) { return false }

  if is_flight and spaced_airline(all[at + 1..]) is not none { return true }

  previous = if at > 0 and not all[at - 1].ends_sentence { all[at - 1].key() } else { "" }
  if not is_dotted and not (is_flight and previous is "flight" | "flights") { return false }

  starts_code(next, all.get(at + 2), is_flight) or numero.is_before_letter(all, at)
}

// Returns whether a flight number, a gate or a seat begins at this token, even as part of a range.
fn starts_code(token: Token, next: Token?, is_flight: Bool) -> Bool {
  text = token.first_part()
  key = tokens.key_of(text)
  is_flight_code(text, key, is_flight)
    or gate_or_seat(key) is not none
    or (is_airline(text, is_flight)
      and token.runs_on()
      and next is some(digits)
      and is_flight_digits(digits.first_part()))
}

// Returns how the first token is said, and the context for the next one in its sentence.
fn read(all: [Token], context: Context) -> (Text, Context) {
  token = all[0]
  next = all.get(1)
  if token.range is some(range) { return (range.spelling, :ordinary) }

  key = if token.text == "&" { "and" } else { token.key() }
  is_flight = context is :flight | :flights

  if key is "flight" | "flt" { return (key, :flight) }
  if key == "flights" { return (key, :flights) }

  // Without their dots, NR and NOS are airlines.
  written = if token.gap.starts_with(".") { "{key}." } else { key }
  if is_flight and (key is "number" | "#" or written == "nr.") { return (key, context) }
  if is_flight and (key == "numbers" or written == "nos.") { return (key, :flights) }
  if context is :flights and key is "and" | "or" { return (key, context) }

  if context is :am_or_pm { return (spoken.spelled_without_dots(key), :ordinary) }
  if times.said_before_am_or_pm(all) is some(time) { return (time, :am_or_pm) }
  if times.said_whole(key) is some(time) {
    return (if token.runs_on() { times.without_repeat(time, next) } else { time }, :ordinary)
  }

  if token.runs_on()
      and next is some(digits)
      and is_flight_digits(digits.key())
      and is_airline(token.text, is_flight)
      and times.said_before_am_or_pm(all[1..]) is none
      and not times.is_length_of_time(digits, all.get(2)) {
    return (spoken.spelled(key), if is_flight { context } else { :flight })
  }

  if is_flight_code(token.text, key, is_flight) and not times.is_length_of_time(token, next) {
    return (spoken.spelled(key), context.after_flight())
  }

  if tokens.is_dotted_letters(key) { return (spoken.spelled_without_dots(key), :ordinary) }
  (spoken.number(key) else gate_or_seat(key) else key, :ordinary)
}

// A number with more letters after it than a flight number has, such as 1st or 20kg.
fn is_joined_amount(text: Str) -> Bool {
  code_parts(text) is some(code) and code.prefix.is_empty() and code.suffix.size > 1
}

fn has_digit(text: Str) -> Bool { text.bytes.any(byte => byte.is_digit()) }

fn is_code(text: Str) -> Bool { text.bytes.all(byte => byte.is_letter() or byte.is_digit()) }

fn is_capitals(text: Str) -> Bool { text.bytes.all(byte => byte is 'A'..='Z') }

// A code's letters, digits and letters, any of which may be empty.
data CodeParts { prefix: Str, digits: Str, suffix: Str }

fn code_parts(text: Str) -> CodeParts? {
  if not is_code(text) { return none }
  start = try text.bytes.find_where(byte => byte.is_digit())
  end = try text.bytes.find_last_where(byte => byte.is_digit()) + 1
  digits = text[start..end]
  if not is_digits(digits) { return none }
  CodeParts { prefix: text[..start], digits, suffix: text[end..] }
}

// The part of a flight number that follows the airline, such as 2490 or 12A.
fn is_flight_digits(text: Str) -> Bool {
  code_parts(text) is some(code) and code.prefix.is_empty() and has_flight_digits(code)
}

fn has_flight_digits(code: CodeParts) -> Bool { code.digits.size <= 4 and code.suffix.size <= 1 }

// Where a flight is expected, any code with a digit is its number, unless it's an amount.
fn is_flight_code(text: Str, key: Str, is_flight: Bool) -> Bool {
  is_joined_flight(text)
    or (is_flight and is_code(key) and has_digit(key) and not is_joined_amount(key))
}

// A flight number with no space in it, such as BA2490 or EZY12.
fn is_joined_flight(text: Str) -> Bool {
  code = code_parts(text) else return false
  2 <= code.prefix.size <= 3 and is_capitals(code.prefix) and has_flight_digits(code)
}

// Returns whether a token that comes before a number is an airline's code. More is allowed where a
// flight is expected, such as U2, EZY and a lower-case ba.
fn is_airline(text: Str, is_flight: Bool) -> Bool {
  is_ordinary_word = short_words.words().has(text.lower_ascii())
  if is_capitals(text) {
    if is_flight { 2 <= text.size <= 3 } else { text.size == 2 and not is_ordinary_word }
  } else {
    is_flight and text.size == 2 and is_code(text) and not is_digits(text) and not is_ordinary_word
  }
}

// Says a number with a letter on either side, such as B12 or 14C.
fn gate_or_seat(key: Str) -> Text? {
  code = try code_parts(key)
  if code.prefix.size > 1 or code.digits.size > 3 or code.suffix.size > 1 { return none }
  Text("{code.prefix} {try spoken.number(code.digits)} {code.suffix}".trim())
}
