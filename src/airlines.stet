// Finds an airline that's typed a letter at a time, as in K L 12, B.A. 249 and K L12. Only
// `expansion` knows whether a flight number is expected there.
import unicode
import ./tokens { Token }

// `number_at` counts the tokens before the one that has the number, which `is_joined` if that token
// has a letter of the airline too. In a range, `number` stops at the end of the first part.
pub data SpacedAirline { letters: Text, number: Text, number_at: Size, is_joined: Bool }

const max_letters = 3

// Returns the two or three single letters that these tokens begin with, if a number follows them.
pub fn spaced(all: [Token]) -> SpacedAirline? {
  var letters = ""
  for at, token in all.first_items(max_letters + 1) {
    key = tokens.key_of(token.first_part())
    (prefix, number) = split_at_digit(key)
    if not prefix.is_empty() { letters.add(try single_letters(prefix)) }

    if not number.is_empty() {
      if not (2 <= letters.size <= max_letters) { return none }
      return SpacedAirline { letters, number, number_at: at, is_joined: not prefix.is_empty() }
    }

    if token.range is not none or not token.runs_on() { return none }
  }

  none
}

// The same, but only if the last letter touches the number.
pub fn joined(all: [Token]) -> SpacedAirline? {
  airline = try spaced(all)
  if airline.is_joined { airline } else { none }
}

// Returns whether `spaced` would find an airline, if it weren't for any comma or semicolon.
pub fn may_be_spaced(all: [Token]) -> Bool {
  spaced(all.first_items(max_letters + 1).map(token => Token { ..token, gap: "" })) is not none
}

// If these tokens begin with a code such as K L12, makes one token of it, as if it were typed KL12.
pub fn closed_up(all: [Token]) -> List<Token> {
  airline = joined(all) else return all
  last = all[airline.number_at]
  text = airline.letters + split_at_digit(last.key()).1
  [Token { ..last, text, start: all[0].start, range: none }] + all[airline.number_at + 1..]
}

fn split_at_digit(key: Str) -> (Str, Str) {
  unicode.split_prefix_where(key, char => not char.is_digit())
}

fn single_letters(dotted: Str) -> Text? {
  parts = dotted.trim_suffix(".").split('.').list()
  if parts.all(part => part.size == 1 and part[0].is_letter()) { parts.join("") } else { none }
}
