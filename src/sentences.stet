// Finds where the sentences of a typed text end.
import unicode
import ./airlines
import ./numero
import ./ranges
import ./spoken
import ./times
import ./tokens { Token, is_one_letter }

// Returns the text's tokens, each with whether it ends a sentence. A range is one token.
pub fn split(text: Str) -> List<Token> { tokens.ignoring_unseen(text, seen => split_seen(seen)) }

fn split_seen(text: Str) -> List<Token> {
  var all = tokens.find(text)

  // Whether a dot ends a sentence can depend on a later token's gap.
  for at in 0..all.size {
    all[at].ends_sentence =
      tokens.has_stop(all[at].gap) and not is_abbreviation(all, at) and not is_initial(all, at)
  }

  if tokens.has_dash(text) { all = ranges.join(text, all) }

  var parted = List<Token>()
  for token in take all {
    if numero.split_off(token) is some((no, code)) {
      parted.append([no, code])
    } else {
      parted.push(token)
    }
  }

  // The F of "No.F" has only now become a word.
  for at in 0..parted.size {
    if is_initial(parted, at) { parted[at].ends_sentence = false }
  }

  parted
}

// Returns whether the gap after a token has only the dot of an abbreviation. A doubtful dot counts
// as one, since a false sentence end could put an ending clip in the middle of a sentence.
fn is_abbreviation(all: [Token], at: Size) -> Bool {
  if not all[at].has_single_dot() { return false }
  if never_closes_sentence(all, at) { return true }

  next = all.get(at + 1) else return false
  key = all[at].key()
  if all[at].gap.first_bytes(2) is ".," | ".;" { return true }
  if times.ends_with_dotted_am_or_pm(key) {
    return has_article(all, at) or not starts_sentence(all[at + 1..])
  }

  // This is the dot of "2p. m.", unless it could be that of "seat 2A. M. Lee". Either way,
  // `ranges.join` may yet find that it's inside a range.
  if times.are_spaced_am_or_pm(all[at], next) and times.ends_with_digit(key[..key.size - 1]) {
    return key.has(':') or not starts_name_or_gate(all[at + 1..])
  }

  if may_close_sentence(key) { return not starts_sentence(all[at + 1..]) }
  (key == "no" and next.text[0].is_digit()) or is_airline_after_hash(all, at)
}

// The B of "flight #B. A. 249" touches a symbol, so it's no initial.
fn is_airline_after_hash(all: [Token], at: Size) -> Bool {
  at >= 2
    and all[at - 1].text == "#"
    and all[at - 2].key() is "flight" | "flights" | "flt"
    and airlines.may_be_spaced(all[at..])
}

// The letters of "No.K.L." haven't been split from their "No." yet.
fn never_closes_sentence(all: [Token], at: Size) -> Bool {
  key = all[at].key()
  if times.ends_with_dotted_am_or_pm(key) { return not ends_time(all, at) }

  is_title(key)
    or key is "approx" | "flt" | "ft" | "mt" | "nos" | "nr" | "vs"
    or tokens.is_dotted_letters(key.trim_prefix("no."))
}

// Returns whether a phrase ends with an abbreviation whose dot ends no sentence, wherever the
// phrase is put. That leaves out a "p.m." by itself, which may be put after a number.
pub fn ends_with_abbreviation(phrase: Str) -> Bool {
  all = split(phrase)
  last = all.last() else return false
  last.has_single_dot()
    and never_closes_sentence(all, all.size - 1)
    and not (all.size == 1 and times.is_am_or_pm(last.key()))
}

fn is_title(key: Str) -> Bool {
  key is "mr" | "mrs" | "ms" | "mx" | "dr" | "prof" | "st" | "capt" | "sgt" | "lt" | "rev"
}

// The dot of these abbreviations can serve as a full stop too.
fn may_close_sentence(key: Str) -> Bool {
  key is "etc" | "jr" | "sr" | "intl" | "min" | "mins" | "hr" | "hrs"
}

// Returns whether the a.m or p.m that a token ends with is a time's, as in "2 p.m" and "2p.m", and
// not someone's initials.
fn ends_time(all: [Token], am_or_pm: Size) -> Bool {
  key = all[am_or_pm].key()
  if not times.is_am_or_pm(key) { return is_number_or_time(key[..key.size - "a.m".size]) }
  all.get(am_or_pm - 1) is some(before) and before.runs_on() and is_number_or_time(before.key())
}

// "No.5" hasn't been split yet when this is asked.
fn is_number_or_time(key: Str) -> Bool {
  number = key.trim_prefix("no.")
  if number.chars.any(char => unicode.is_letter(char)) {
    spoken.is_number_word(number) or number is "o'clock" | "noon" | "midday" | "midnight"
  } else {
    number.chars.any(char => unicode.is_digit(char))
  }
}

// A time such as "the 10 a.m." goes on to say what it's the time of.
fn has_article(all: [Token], am_or_pm: Size) -> Bool {
  time_start = if times.is_am_or_pm(all[am_or_pm].key()) { am_or_pm - 1 } else { am_or_pm }
  all.get(time_start - 1)?.key() is some("the" | "a" | "an" | "your" | "our")
}

const weekdays = "monday tuesday wednesday thursday friday saturday sunday"

// Returns whether these tokens begin with a capital that only a new sentence would explain, unlike
// in GMT, Monday, "London time" or a text that's all in capitals.
fn starts_sentence(all: [Token]) -> Bool {
  first = all[0].text
  starts_with_capital(first)
    and (is_one_letter(first) or first.chars.any(char => unicode.is_lower(char)))
    and not weekdays.words().has(all[0].key())
    and all.get(1)?.key() != "time"
}

// Returns whether the letter that these tokens begin with is like that of "M. Lee" or "M 12".
fn starts_name_or_gate(all: [Token]) -> Bool {
  [letter, next, ..] = all else return false
  is_gate = spoken.is_digits(next.text) and not letter.gap.starts_with(".")
  starts_with_capital(letter.text) and (starts_with_capital(next.text) or is_gate)
}

fn starts_with_capital(text: Str) -> Bool {
  text.chars.first() is some(char) and unicode.is_upper(char)
}

// A letter that's a word by itself and has a single dot is an initial, unless it's a place's, as in
// "gate B. Thank you". That goes for the last token too, so that "John F." can be completed.
fn is_initial(all: [Token], at: Size) -> Bool {
  if not all[at].has_single_dot() { return false }

  (letter, _) = unicode.split_suffix_where(all[at].text, char => tokens.is_accent(char))
  is_one_letter(letter)
    and not (at > 0 and ranges.are_touching(all[at - 1], all[at]))
    and not follows_place(all, at)
}

// Only spaces may come between the place and the letter, or also a word for "number". This mustn't
// depend on the dot of an earlier initial, since a name is read the same without it.
fn follows_place(all: [Token], letter_at: Size) -> Bool {
  at = Size.of(letter_at - 1) else return false
  if is_place(all[at]) { return not is_introduced_name(all, at) }

  is_number = if numero.is_before_letter(all, at) {
    is_spaces(all[at].gap.trim_prefix("."))
  } else {
    all[at].key() == "number" and is_spaces(all[at].gap)
  }

  is_number and at > 0 and is_place(all[at - 1])
}

const places = "gate seat row zone group terminal pier concourse hall"

// Returns whether a token is one of `places` or its plural, with only spaces after it.
fn is_place(token: Token) -> Bool {
  is_spaces(token.gap) and places.words().has(token.key().trim_suffix("s"))
}

fn is_spaces(text: Str) -> Bool { unicode.trim(text).is_empty() }

// Returns whether a token is a name straight after a title or "passenger", as in "Mr Hall J. Lee".
fn is_introduced_name(all: [Token], at: Size) -> Bool {
  before = all.get(at - 1) else return false
  starts_with_capital(all[at].text) and before.runs_on() and introduces_name(before)
}

fn introduces_name(token: Token) -> Bool {
  key = token.key()
  is_title(key) or key is "miss" | "passenger" | "passengers"
}
