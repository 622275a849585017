// Finds the times among tokens, such as 14:35, 2:30pm and 2 p. m., and says them.
import unicode
import ./spoken
import ./tokens { Token }

pub fn ends_with_dotted_am_or_pm(key: Str) -> Bool { key.ends_with("a.m") or key.ends_with("p.m") }

pub fn is_am_or_pm(key: Str) -> Bool { key is "am" | "pm" | "a.m" | "p.m" }

// `size` counts the tokens of the number and its am or pm. It `is_doubtful` if the dot between the
// letters looks like a full stop, as in "seat 2A. M 12" and "2 a . m".
pub data Timed { number: Str, size: Size, is_doubtful: Bool }

// Returns the number that these tokens begin with, if it has an am or a pm that ends in a later
// token, as in "2 pm", "2 p. m" and "2p m".
pub fn before_am_or_pm(all: [Token]) -> Timed? {
  [first, second, ..] = all else return none
  is_joined = are_spaced_am_or_pm(first, second)
  number = first.text[..first.text.size - if is_joined { 1 } else { 0 }]
  if not ends_with_digit(number) { return none }
  if is_joined {
    return Timed { number, size: 2, is_doubtful: first.ends_sentence }
  }

  if not first.runs_on() { return none }
  if is_am_or_pm(second.key()) { return Timed { number, size: 2, is_doubtful: false } }

  is_spaced = second.text.size == 1 and are_spaced_am_or_pm(second, try all.get(2))
  if is_spaced { Timed { number, size: 3, is_doubtful: second.ends_sentence } } else { none }
}

// Only the last letter of `first` counts. Spaces and one dot may come between the letters.
pub fn are_spaced_am_or_pm(first: Token, second: Token) -> Bool {
  second.text is "m" | "M"
    and first.text[first.text.size - 1].lower_ascii() is 'a' | 'p'
    and unicode.trim(first.gap) is "" | "."
}

pub fn ends_with_digit(text: Str) -> Bool { text.bytes.last() is some(byte) and byte.is_digit() }

// Says the first token of a time such as 2:30 pm, 2:30 p m or 2:30p m.
pub fn said_before_am_or_pm(all: [Token]) -> Text? {
  time = try before_am_or_pm(all)
  if time.is_doubtful { return none }

  letter = all[0].text[time.number.size..].lower_ascii()
  Text("{try spoken.twelve_hour_time(time.number)} {letter}".trim())
}

// Says a time that's all in one token, such as 14:35 or 2:30pm.
pub fn said_whole(key: Str) -> Text? {
  suffix_start = key.bytes.find_where(byte => byte is 'a' | 'p') else return spoken.time(key)
  suffix = key[suffix_start..]
  if not is_am_or_pm(suffix) { return none }
  "{try spoken.twelve_hour_time(key[..suffix_start])} {spoken.spelled_without_dots(suffix)}"
}

// Leaves a time's last word to the next token if that says it, as in "9:00 o'clock".
pub fn without_repeat(time: Str, next: Token?) -> Text {
  match next?.key() else "" {
    "o'clock" => time.trim_suffix(" o'clock")
    "midnight" if time == "midnight" => "twelve"
    else => time
  }
}

// Returns whether a token is the number in a phrase such as "15 minutes".
pub fn is_length_of_time(token: Token, next: Token?) -> Bool {
  spoken.is_digits(token.text)
    and token.runs_on()
    and next is some(unit)
    and unit.key().trim_suffix("s") is "minute" | "min" | "hour" | "hr"
}
