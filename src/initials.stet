// Tells the initial of a name, as in "John F. Kennedy", from the letter of a place.
import unicode
import ./numero
import ./ranges
import ./tokens { Token }

// A letter that's a word by itself and has a single dot is an initial, unless it's a place's, as in
// "gate B. Thank you". That goes for the last token too, so that "John F." can be completed.
pub fn is_initial(all: [Token], at: Size) -> Bool {
  if not all[at].has_single_dot() { return false }

  (letter, _) = unicode.split_suffix_where(all[at].text, char => tokens.is_accent(char))
  tokens.is_one_letter(letter)
    and not (at > 0 and ranges.are_touching(all[at - 1], all[at]))
    and not follows_place(all, at)
}

// Only spaces may come between the place and the letter, or also a word for "number". This mustn't
// depend on the dot of an earlier initial, since a name is read the same without it.
fn follows_place(all: [Token], letter_at: Size) -> Bool {
  at = Size.of(letter_at - 1) else return false
  if is_place(all[at]) { return not is_introduced_name(all, at) }

  is_number = if numero.is_before_letter(all, at) {
    is_spaces(all[at].gap.trim_prefix("."))
  } else {
    all[at].key() == "number" and is_spaces(all[at].gap)
  }

  is_number and at > 0 and is_place(all[at - 1])
}

const places = "gate seat row zone group terminal pier concourse hall"

// Returns whether a token is one of `places` or its plural, with only spaces after it.
fn is_place(token: Token) -> Bool {
  is_spaces(token.gap) and places.words().has(token.key().trim_suffix("s"))
}

fn is_spaces(text: Str) -> Bool { unicode.trim(text).is_empty() }

// Returns whether a token is a name straight after a title or "passenger", as in "Mr Hall J. Lee".
fn is_introduced_name(all: [Token], at: Size) -> Bool {
  before = all.get(at - 1) else return false
  tokens.starts_with_capital(all[at].text) and before.runs_on() and introduces_name(before)
}

fn introduces_name(token: Token) -> Bool {
  key = token.key()
  is_title(key) or key is "miss" | "passenger" | "passengers"
}

pub fn is_title(key: Str) -> Bool {
  key is "mr" | "mrs" | "ms" | "mx" | "dr" | "prof" | "st" | "capt" | "sgt" | "lt" | "rev"
}
