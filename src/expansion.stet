// Expands typed text into the words that are spoken. Announcements and clips both go through it, so
// a clip of "gate 12" matches a typed "Gate twelve".
import ./codes
import ./flights { Expected }
import ./numero
import ./ranges
import ./sentences
import ./spoken
import ./times
import ./tokens { Token }

// `start` and `end` are the byte offsets of the token that the word came from. `has_pause` says
// that punctuation was typed after the word, or that it's a range. The words of "10-20 AM403" need
// that pause, or they'd be read back as the range 10-20am.
pub data Word { text: Text, ends_sentence: Bool, has_pause: Bool, start: Size, end: Size }

// What the tokens so far have led a reader to expect. `tokens_to_spell` counts those that are left
// of a flight number, or the am or pm of a time.
data Context { flights: Expected = :nothing, tokens_to_spell: Size = 0 }

// How the next tokens are said, and the context after them if their sentence goes on. Only a range
// of flights takes more than one token.
data Reading {
  said: Text,
  context: Context = Context {},
  token_count: Size = 1,
  is_range: Bool = false,
  is_numero: Bool = false,
}

// The end of the text always ends a sentence. A token that no rule fits, such as 25:61, is kept as
// one word, so that it's reported as missing instead of being guessed at.
pub fn expand(text: Str) -> List<Word> {
  claim if result.last() is some(last) { last.ends_sentence }

  all = sentences.split(text)
  var words = List<Word>(), context = Context {}, at: Size = 0, range_end: Size = 0
  while at < all.size {
    invariant if at >= all.size and words.last() is some(last) { last.ends_sentence }

    if numero.is_denial(all[range_end..], at - range_end) { context = Context {} }

    reading = read(all[range_end..], at - range_end, context)
    (first, last) = (all[at], all[at + reading.token_count - 1])
    at += reading.token_count

    // A range is one word, so no rule may look back at the tokens that it was made of.
    if reading.is_range { range_end = at }

    ends_sentence = at == all.size or (last.ends_sentence and not reading.is_numero)
    context = if ends_sentence { Context {} } else { reading.context }

    parts = reading.said.split(' ').list()
    for place, part in parts {
      is_last = place == parts.size - 1
      words.push(Word {
        text: part,
        ends_sentence: is_last and ends_sentence,
        has_pause: is_last and (reading.is_range or last.has_pause()),
        start: first.start,
        end: last.end,
      })
    }
  }

  words
}

// Reads from the token at `at`, by the first rule that fits.
fn read(all: [Token], at: Size, context: Context) -> Reading {
  (token, rest) = (all[at], all[at..])
  is_flight = context.flights is not :nothing
  if is_flight and ranges.of_flights(rest) is some((range, token_count)) {
    return Reading { said: range.spelling, token_count, is_range: true }
  }

  if token.range is some(range) { return Reading { said: range.spelling, is_range: true } }
  if numero.means_number(all, at, is_flight) {
    return Reading { said: "number", context, is_numero: true }
  }

  key = if token.text == "&" { "and" } else { token.key() }
  if context.tokens_to_spell > 0 { return spell(key, context.tokens_to_spell, context.flights) }
  if flights.expected_after(token, key, context.flights) is some(expected) {
    return Reading { said: key, context: Context { flights: expected } }
  }

  if times.said_before_am_or_pm(rest) is some(said) {
    return Reading { said, context: Context { tokens_to_spell: 1 } }
  }

  if times.said_whole(key) is some(time) {
    return Reading { said: times.without_repeat(time, token, rest.get(1)) }
  }

  if flights.token_count(rest, key, is_flight) is some(count) {
    return spell(key, count, if is_flight { context.flights } else { :one })
  }

  if tokens.is_dotted_letters(key) { return Reading { said: spoken.spelled_without_dots(key) } }
  Reading { said: spoken.number(key) else codes.gate_or_seat(key) else key }
}

// Spells the first of `count` tokens, and leaves the others to the context. After the last, another
// flight is only expected in a list.
fn spell(key: Str, count: Size, expected: Expected) -> Reading {
  after: Expected = if count == 1 and expected is :one { :nothing } else { expected }
  Reading {
    said: spoken.spelled_without_dots(key),
    context: Context { flights: after, tokens_to_spell: count - 1 },
  }
}
