// Keeps a range such as 10 - 15 together. Its dash may mean "to" or only a pause, so it can neither
// be dropped nor be said by anything but a clip of the same range.
import unicode
import ./flights
import ./times
import ./tokens { Token, is_dash }

// `spelling` is the same for any dash and any spaces around it. `parts` has the tokens that were
// joined, as they were typed.
pub data Range { spelling: Text, parts: List<Text> }

// Makes one token of words that each have a digit, and have dashes between them.
pub fn join(text: Str, all: [Token]) -> List<Token> {
  words = typed_words(all)
  var joined = List<Token>(), start = 0
  for end in 1..=words.size {
    if end < words.size and are_linked(words[end - 1], words[end]) { continue }

    if end - start == 1 {
      joined.extend(words[start])
    } else {
      joined.push(range_token(text, words[start..end]))
    }

    start = end
  }

  joined
}

// Where a flight number is expected, K L12 - K L15 is a range just as KL12 - KL15 is. Returns the
// range that these tokens begin with, if `join` left it in pieces, and how many of them it takes.
pub fn of_flights(all: [Token]) -> (Range, Size)? {
  var sides = List<[Token]>(), size: Size = 0
  while size < all.size {
    side = flight_side(all[size..])
    if sides.last() is some(left) and not are_linked(left, side) { break }

    sides.push(side)
    size += side.size
  }

  if sides.size == 1 and all[1..size].all(token => token.range is none) { return none }

  closed_up = sides.map(side => flights.closed_up(side))
  (range_of(closed_up.map(side => side[..])), size)
}

// Returns the first word, counting a code such as K L12 as one.
fn flight_side(all: [Token]) -> [Token] {
  through_word_at(all, flights.joined(all)?.number_at else 0)
}

// Returns the tokens up to the one at `at`, and those after it that touch.
fn through_word_at(all: [Token], at: Size) -> [Token] {
  var end = at + 1
  while end < all.size and are_touching(all[end - 1], all[end]) { end += 1 }
  all[..end]
}

// Groups the tokens that a reader takes for one word, as in 5%, 12/03, 2 pm and 2 p m.
fn typed_words(all: [Token]) -> List<[Token]> {
  var words = List<[Token]>(), start = 0, time_end = 0
  for end in 1..=all.size {
    if times.spaced(all[end - 1..]) is some(time) { time_end = end - 1 + time.token_count }
    if end < time_end or (end < all.size and are_touching(all[end - 1], all[end])) { continue }

    words.push(all[start..end])
    start = end
  }

  words
}

pub fn are_touching(left: Token, right: Token) -> Bool {
  left.end == right.start
    and left.text != "&"
    and right.text != "&"
    and not starts_with_dash(right.text)
}

fn are_linked(left: [Token], right: [Token]) -> Bool {
  has_dash_between(left[left.size - 1], right[0]) and has_any_digit(left) and has_any_digit(right)
}

// Returns whether a dash and another side of a range follow the last token of a side.
pub fn leads_to_side(last: Token, rest: [Token]) -> Bool {
  not rest.is_empty()
    and has_dash_between(last, rest[0])
    and has_any_digit(through_word_at(rest, 0))
}

// In "10 -15", the dash was taken for the sign of the second token.
fn has_dash_between(left: Token, right: Token) -> Bool {
  tokens.has_dash(left.gap) or starts_with_dash(right.text)
}

// A digit of any script counts, since a dash mustn't be lost even where a number can't be said.
fn has_any_digit(word: [Token]) -> Bool {
  word.any(token => token.text.chars.any(char => unicode.is_digit(char)))
}

fn starts_with_dash(text: Str) -> Bool { text.chars.first() is some(char) and is_dash(char) }

fn range_token(text: Str, sides: [[Token]]) -> Token {
  last_side = sides[sides.size - 1]
  (start, last) = (sides[0][0].start, last_side[last_side.size - 1])
  Token { ..last, text: text[start..last.end], start, range: range_of(sides) }
}

// The spelling is listed to be recorded, so it has to read back as the same range.
fn range_of(sides: [[Token]]) -> Range {
  var spelling = "", parts = List<Text>()
  for at, side in sides {
    if at > 0 { spelling.add(link(sides[at - 1], side[0])) }

    for token in side {
      part = token.range?.spelling else token.text
      (_, unsigned) = unicode.split_prefix_where(part, char => at > 0 and is_dash(char))
      spelling.add(unsigned)
      parts.push(unsigned)
    }
  }

  spelling = tokens.key_of(spelling).replace("a.m", "am").replace("p.m", "pm")
  Range { spelling, parts }
}

// Spells what's between two sides. A stop and a minus sign stay, so that a clip of 5-10 says
// neither "5. - 10" nor "5 - -10". Dashes that touch, as in 5--10, are one dash. A comma stays if
// it keeps an am or a pm from joining the number before it.
fn link(left_side: [Token], right: Token) -> Text {
  left = left_side[left_side.size - 1]
  gap = left.gap
  has_stop = tokens.has_stop(if may_have_dot(left_side) { gap.trim_prefix(".") } else { gap })
  (before_last_dashes, _) = unicode.split_suffix_where(gap, char => is_dash(char))
  has_sign = starts_with_dash(right.text) and tokens.has_dash(before_last_dashes)
  has_comma = not left.runs_on() and times.is_am_or_pm(right.key())
  mark = if has_stop { "." } else if has_comma { "," } else { "" }
  "{mark}-{if has_sign { "−" } else { "" }}"
}

// Returns whether a side ends with an am or a pm whose letters are dotted or spaced.
fn may_have_dot(side: [Token]) -> Bool {
  times.ends_with_dotted_am_or_pm(side.last_items(2).map(token => token.key()).join("."))
}
