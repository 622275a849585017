// Keeps a range such as 10 - 15 together. Its dash may mean "to" or only a pause, so it can neither
// be dropped nor be said by anything but a clip of the same range.
import unicode
import ./airlines
import ./tokens { Token, is_dash }

// `spelling` is the same for any dash and any spaces around it. `parts` has the tokens that were
// joined, as they were typed.
pub data Range { spelling: Text, parts: List<Text> }

// Makes one token of words that each have a digit, and have dashes between them.
pub fn join(text: Str, all: [Token]) -> List<Token> {
  words = typed_words(all)
  var joined = List<Token>(), start = 0
  for end in 1..=words.size {
    if end < words.size and are_linked(words[end - 1], words[end]) { continue }

    if end - start == 1 {
      joined.extend(words[start])
    } else {
      joined.push(range_token(text, words[start..end]))
    }

    start = end
  }

  joined
}

// Where a flight number is expected, K L12 - K L15 is a range just as KL12 - KL15 is. Returns the
// range that these tokens begin with, if `join` left it in pieces, and how many of them it takes.
pub fn of_flights(text: Str, all: [Token]) -> (Token, Size)? {
  var sides = List<List<Token>>(), size: Size = 0
  while size < all.size {
    (side, taken) = flight_side(all[size..])
    if sides.last() is some(left) and not are_linked(left, side) { break }

    sides.push(side)
    size += taken
  }

  is_range = sides.size > 1 or all[1..size].any(token => token.range is not none)
  if is_range { (range_token(text, sides.map(side => side[..])), size) } else { none }
}

// Returns the first word, with any airline closed up, and how many of these tokens it takes.
fn flight_side(all: [Token]) -> (List<Token>, Size) {
  (first, taken) = airlines.closed_up(all) else (all[0], 1)
  var end = taken
  while end < all.size and are_one_word(all[end - 1], all[end]) { end += 1 }
  ([first] + all[taken..end], end)
}

// Groups the tokens that a reader takes for one word, as in 5%, 12/03 and 2 pm.
fn typed_words(all: [Token]) -> List<[Token]> {
  var words = List<[Token]>(), start = 0
  for end in 1..=all.size {
    if end < all.size and are_one_word(all[end - 1], all[end]) { continue }

    words.push(all[start..end])
    start = end
  }

  words
}

pub fn are_one_word(left: Token, right: Token) -> Bool {
  if left.end == right.start {
    return left.text != "&" and right.text != "&" and not starts_with_dash(right.text)
  }

  left.text.bytes[left.text.size - 1].is_digit()
    and left.runs_on()
    and tokens.is_am_or_pm(right.key())
}

// In "10 -15", the dash was taken for the sign of the second token.
fn are_linked(left: [Token], right: [Token]) -> Bool {
  gap = left[left.size - 1].gap
  (tokens.has_dash(gap) or starts_with_dash(right[0].text)) and has_digit(left) and has_digit(right)
}

fn has_digit(word: [Token]) -> Bool {
  word.any(token => token.text.chars.any(char => unicode.is_digit(char)))
}

fn starts_with_dash(text: Str) -> Bool { text.chars.first() is some(char) and is_dash(char) }

// The spelling is listed to be recorded, so it has to read back as the same range.
fn range_token(text: Str, sides: [[Token]]) -> Token {
  var spelling = "", parts = List<Text>(), last = sides[0][0]
  for at, side in sides {
    if at > 0 { spelling.add(link(last, side[0])) }

    for token in side {
      (_, unsigned) = unicode.split_prefix_where(token.text, char => at > 0 and is_dash(char))
      spelling.add(unsigned)
      parts.push(unsigned)
      last = token
    }
  }

  spelling = tokens.key_of(spelling).replace("a.m", "am").replace("p.m", "pm")
  start = sides[0][0].start
  Token { ..last, text: text[start..last.end], start, range: Range { spelling, parts } }
}

// Spells what's between two sides. A stop and a minus sign stay, so that a clip of 5-10 says
// neither "5. - 10" nor "5 - -10". Dashes that touch, as in 5--10, are one dash. A comma stays if
// it keeps an am or a pm from joining the number before it.
fn link(left: Token, right: Token) -> Text {
  gap = left.gap
  is_dotted_time = left.key().ends_with("a.m") or left.key().ends_with("p.m")
  has_stop = tokens.has_stop(if is_dotted_time { gap.trim_prefix(".") } else { gap })
  (before_last_dashes, _) = unicode.split_suffix_where(gap, char => is_dash(char))
  has_sign = starts_with_dash(right.text) and tokens.has_dash(before_last_dashes)
  has_comma = not left.runs_on() and tokens.is_am_or_pm(right.key())
  mark = if has_stop { "." } else if has_comma { "," } else { "" }
  "{mark}-{if has_sign { "−" } else { "" }}"
}
