// Decides when a "No." is the numero sign, which stands for "number".
import unicode
import ./codes
import ./flights
import ./ranges { Range }
import ./tokens { Token }

fn is_no(token: Token) -> Bool { token.text.equals_no_case_ascii("no") }

// Returns a key such as no.5 or no.k.l without its "no.", for a rule that's asked before
// `split_off` has parted them.
pub fn without_sign(key: Str) -> Str { key.trim_prefix("no.") }

// Splits a token such as No.5 or No.BA as a space after its dot would.
pub fn split_off(token: Token) -> (Token, Token)? {
  size = "no.".size
  if not token.text.first_bytes(size).equals_no_case_ascii("no.") { return none }

  // What follows has to begin like a code or an airline. That's judged by the key, since the key is
  // what's listed to be recorded, and has to read back the same way.
  key = token.key()
  (first, _) = unicode.split_prefix_where(key[size..], char => char is 'a'..='z' | '0'..='9')
  is_code = codes.has_ascii_digit(first) or 1 <= first.size <= 3
  if not is_code or key[size..].starts_with("no.") { return none }

  range = token.range.map(whole => Range {
    spelling: whole.spelling[size..],
    parts: [Text(whole.parts[0][size..])] + whole.parts[1..],
  })

  code = Token { ..token, text: token.text[size..], start: token.start + size, range }
  no = Token { text: token.text[..size - 1], start: token.start, end: code.start - 1, gap: "." }
  (no, code)
}

// Returns whether a token is the "No." of "gate No. B", which stands for "number". A letter alone
// is only a gate or a seat where one is expected, unlike in "No. A bus is coming".
pub fn is_before_letter(all: [Token], at: Size) -> Bool {
  previous = all.get(at - 1) else return false
  next = all.get(at + 1) else return false
  is_no(all[at])
    and all[at].has_single_dot()
    and not previous.ends_sentence
    and previous.key() is "gate" | "gates" | "seat" | "seats"
    and tokens.is_one_letter(next.text)
}

// Returns whether a token is a "no" that stands for "number". If so, its dot ends no sentence,
// whatever `sentences.split` made of it without knowing whether a flight number is expected.
pub fn means_number(all: [Token], at: Size, is_flight: Bool) -> Bool {
  if not is_no(all[at]) { return false }

  next = all.get(at + 1) else return false
  gap = all[at].gap
  is_dotted = gap.starts_with(".")
  is_expected = is_dotted or (is_flight and not codes.is_joined_amount(next.text))
  if not all[at].ends_sentence and is_expected and codes.has_ascii_digit(next.key()) { return true }

  if tokens.has_stop(gap.trim_prefix(".")) { return false }

  if is_flight and flights.spaced_flight(all[at + 1..]) is not none { return true }

  previous = if at > 0 and not all[at - 1].ends_sentence { all[at - 1].key() } else { "" }
  if not is_dotted and not (is_flight and previous is "flight" | "flights") { return false }

  flights.starts_unspaced(all[at + 1..], is_flight)
    or codes.gate_or_seat(tokens.key_of(next.first_part())) is not none
    or is_before_letter(all, at)
}

// A "no" that begins a clause, as in "on this flight, no 15 kg bags", is no part of a flight
// number, unless it carries on a list such as "flights No 10, No 20".
pub fn is_denial(all: [Token], at: Size) -> Bool {
  if not is_no(all[at]) or all[at].gap.starts_with(".") { return false }

  previous = all.get(at - 1) else return false
  is_in_list = codes.has_ascii_digit(previous.text) and has_recent_no(all[..at])
  previous.has_pause() and not is_in_list
}

// Looks back three tokens, not counting single letters, which may be an airline's.
fn has_recent_no(before: [Token]) -> Bool {
  var counted = 0
  for token in reverse before {
    if is_no(token) { return true }
    if not tokens.is_one_letter(token.text) { counted += 1 }
    if counted == 3 { break }
  }

  false
}
