// Expands typed text into the words that are spoken. Announcements and clips both go through it, so
// a clip of "gate 12" matches a typed "Gate twelve".
import ./codes
import ./flights
import ./numero
import ./ranges
import ./sentences
import ./spoken
import ./times
import ./tokens { Token }

// `start` and `end` are the byte offsets of the token that the word came from. `has_pause` says
// that punctuation was typed after the word, or that it's a range. The words of "10-20 AM403" need
// that pause, or they'd be read back as the range 10-20am.
pub data Word { text: Text, ends_sentence: Bool, has_pause: Bool, start: Size, end: Size }

// What the tokens so far have led a reader to expect.
type Context =
  | ordinary
  | flight   // a flight number, as after "flight"
  | flights  // a list of them, as after "flights"
  | am_or_pm

fn Context.after_flight(self) -> Context {
  if self is :flights { :flights } else { :ordinary }
}

// The end of the text always ends a sentence. A token that no rule fits, such as 25:61, is kept as
// one word, so that it's reported as missing instead of being guessed at.
pub fn expand(text: Str) -> List<Word> {
  claim if result.last() is some(last) { last.ends_sentence }

  var all = sentences.split(text), words = List<Word>(), context = Context.ordinary
  var at: Size = 0, spaced_flight_end = 0
  while at < all.size {
    invariant if at >= all.size and words.last() is some(last) { last.ends_sentence }

    if numero.is_denial(all, at) { context = :ordinary }

    // Single letters are only an airline where a flight number is expected.
    is_flight = context is :flight | :flights
    if is_flight {
      if ranges.of_flights(text, all[at..]) is some((range, size)) {
        at += size - 1
        all[at] = range
      } else if flights.spaced_flight_size(all[at..]) is some(size) {
        spaced_flight_end = at + size
      }
    }

    token = all[at]
    is_number = numero.means_number(all, at, is_flight)
    next = if token.ends_sentence and not is_number { none } else { all.get(at + 1) }
    (said, context_after) = if is_number {
      ("number", context)
    } else if at < spaced_flight_end {
      ends_flight = at + 1 == spaced_flight_end
      (
        spoken.spelled_without_dots(token.key()),
        if ends_flight { context.after_flight() } else { context },
      )
    } else {
      read(all[at..], context)
    }

    context = if next is none { :ordinary } else { context_after }

    parts = said.split(' ').list()
    for place, part in parts {
      is_last = place == parts.size - 1
      words.push(Word {
        text: part,
        ends_sentence: is_last and next is none,
        has_pause: is_last and (token.has_pause() or token.range is not none),
        start: token.start,
        end: token.end,
      })
    }

    at += 1
  }

  words
}

// Returns how the first token is said, and the context for the next one in its sentence.
fn read(all: [Token], context: Context) -> (Text, Context) {
  token = all[0]
  next = all.get(1)
  if token.range is some(range) { return (range.spelling, :ordinary) }

  key = if token.text == "&" { "and" } else { token.key() }
  is_flight = context is :flight | :flights

  if key is "flight" | "flt" { return (key, :flight) }
  if key == "flights" { return (key, :flights) }

  // Without their dots, NR and NOS are airlines.
  written = if token.gap.starts_with(".") { "{key}." } else { key }
  if is_flight and (key is "number" | "#" or written == "nr.") { return (key, context) }
  if is_flight and (key == "numbers" or written == "nos.") { return (key, :flights) }
  if context is :flights and key is "and" | "or" { return (key, context) }

  if context is :am_or_pm { return (spoken.spelled_without_dots(key), :ordinary) }
  if times.said_before_am_or_pm(all) is some(time) { return (time, :am_or_pm) }
  if times.said_whole(key) is some(time) {
    return (if token.runs_on() { times.without_repeat(time, next) } else { time }, :ordinary)
  }

  if token.runs_on()
      and next is some(digits)
      and flights.is_flight_digits(digits.key())
      and flights.is_airline(token.text, is_flight)
      and times.said_before_am_or_pm(all[1..]) is none
      and not times.is_length_of_time(digits, all.get(2)) {
    return (spoken.spelled(key), if is_flight { context } else { :flight })
  }

  if flights.is_flight_code(token.text, key, is_flight)
      and not times.is_length_of_time(token, next) {
    return (spoken.spelled(key), context.after_flight())
  }

  if tokens.is_dotted_letters(key) { return (spoken.spelled_without_dots(key), :ordinary) }
  (spoken.number(key) else codes.gate_or_seat(key) else key, :ordinary)
}
