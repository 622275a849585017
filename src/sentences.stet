// Finds where the sentences of a typed text end. A dot's fate is settled in this order:
//
// 1. `ends_sentence` judges each stop between the tokens, as they were typed.
// 2. `ranges.join` makes one token of each range. A stop beside its dash becomes part of it.
// 3. `part_numeros` cuts "No.5" in two, and has `ends_sentence` judge the dot that was inside it.
// 4. `spare_new_initials` looks for letters that only steps 2 and 3 have made into initials.
// 5. Later, `expansion.expand` drops the end after a "No." that it reads as "number". That depends
//    on whether a flight number is expected, which isn't known here.
import unicode
import ./flights
import ./initials
import ./numero
import ./ranges
import ./spoken
import ./times
import ./tokens { Token, starts_with_capital }

// Returns the text's tokens, each with whether it ends a sentence. A range is one token.
pub fn split(text: Str) -> List<Token> {
  tokens.ignoring_unseen(text, seen => {
    var all = tokens.find(seen)
    for at in 0..all.size { all[at].ends_sentence = ends_sentence(all, at) }

    if tokens.has_dash(seen) { all = ranges.join(seen, all) }
    all = part_numeros(all)
    spare_new_initials(edit all)
    all
  })
}

// Judges the gap after a token, by the first rule that applies. Only the tokens before it have been
// judged. A doubtful dot ends no sentence, since a false end could put an ending clip in the middle
// of one.
fn ends_sentence(all: [Token], at: Size) -> Bool {
  token = all[at]
  if not tokens.has_stop(token.gap) { return false }

  // An end inside the time of "9A. M - 11" would hide the range, whose dash would then be lost.
  is_inside_time = times.is_between_letters(all, at)
  if is_inside_time and ranges.leads_to_side(all[at + 1], all[at + 2..]) { return false }

  if not token.has_single_dot() { return true }
  if initials.is_initial(all, at) or is_abbreviation(all, at) { return false }

  // The other dots go by what follows them.
  (key, rest) = (token.key(), all[at + 1..])
  if rest.is_empty() { return true }
  if token.gap.first_bytes(2) is ".," | ".;" { return false }

  // "2p. m." is a time, but "seat 2A. M. Lee" is a seat and then a name.
  if is_inside_time { return not key.has(':') and starts_name_or_gate(rest) }
  if times.ends_with_dotted_am_or_pm(key) {
    return not has_article(all, at) and starts_sentence(rest)
  }

  if may_close_sentence(key) { return starts_sentence(rest) }
  if key == "no" { return not rest[0].text[0].is_digit() }
  not flights.is_airline_after_hash(all, at)
}

// This comes after ranges are joined, so that "No.5 - No.9" keeps its dash.
fn part_numeros(take all: List<Token>) -> List<Token> {
  var parted = List<Token>()
  for token in take all {
    if numero.split_off(token) is some((no, code)) {
      parted.append([no, code])
      no_at = parted.size - 2
      parted[no_at].ends_sentence = ends_sentence(parted, no_at)
    } else {
      parted.push(token)
    }
  }

  parted
}

// The F of "No.F." has only now become a word, and that of "1 - 5/gate F." has lost its place to a
// range. Step 1 has to look for initials too, since the M of "2 - 3 p. m." is no token by now.
fn spare_new_initials(edit all: [Token]) {
  for at in 0..all.size {
    if all[at].ends_sentence and initials.is_initial(all, at) { all[at].ends_sentence = false }
  }
}

// Returns whether a token is an abbreviation whose dot ends no sentence, whatever follows it. That
// includes A.M. and P.M. as initials, but not as a time's.
fn is_abbreviation(all: [Token], at: Size) -> Bool {
  key = all[at].key()
  if initials.is_title(key) or key is "approx" | "flt" | "ft" | "mt" | "nos" | "nr" | "vs" {
    return true
  }

  if times.ends_with_dotted_am_or_pm(key) { return not times.follows_hour(all, at) }
  tokens.is_dotted_letters(numero.without_sign(key))
}

// Returns whether a phrase ends with an abbreviation whose dot ends no sentence, wherever the
// phrase is put. That leaves out a "p.m." by itself, which may be put after a number.
pub fn ends_with_abbreviation(phrase: Str) -> Bool {
  all = split(phrase)
  last = all.last() else return false
  last.has_single_dot()
    and is_abbreviation(all, all.size - 1)
    and not (all.size == 1 and times.is_am_or_pm(last.key()))
}

// The dot of these abbreviations can serve as a full stop too.
fn may_close_sentence(key: Str) -> Bool {
  key is "etc" | "jr" | "sr" | "intl" | "min" | "mins" | "hr" | "hrs"
}

// A time such as "the 10 a.m." goes on to say what it's the time of.
fn has_article(all: [Token], am_or_pm: Size) -> Bool {
  time_start = if times.is_am_or_pm(all[am_or_pm].key()) { am_or_pm - 1 } else { am_or_pm }
  all.get(time_start - 1)?.key() is some("the" | "a" | "an" | "your" | "our")
}

const weekdays = "monday tuesday wednesday thursday friday saturday sunday"

// Returns whether these tokens begin with a capital that only a new sentence would explain, unlike
// in GMT, Monday, "London time" or a text that's all in capitals.
fn starts_sentence(all: [Token]) -> Bool {
  first = all[0].text
  starts_with_capital(first)
    and (tokens.is_one_letter(first) or first.chars.any(char => unicode.is_lower(char)))
    and not weekdays.words().has(all[0].key())
    and all.get(1)?.key() != "time"
}

// Returns whether the letter that these tokens begin with is like that of "M. Lee" or "M 12".
fn starts_name_or_gate(all: [Token]) -> Bool {
  [letter, next, ..] = all else return false
  is_gate = spoken.is_digits(next.text) and not letter.gap.starts_with(".")
  starts_with_capital(letter.text) and (starts_with_capital(next.text) or is_gate)
}
