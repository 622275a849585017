// Finds the times among tokens, such as 14:35, 2:30pm and 2 p. m., and says them.
import unicode
import ./numero
import ./spoken
import ./tokens { Token }

pub fn ends_with_dotted_am_or_pm(key: Str) -> Bool { key.ends_with("a.m") or key.ends_with("p.m") }

pub fn is_am_or_pm(key: Str) -> Bool { key is "am" | "pm" | "a.m" | "p.m" }

// A time whose am or pm ends in a later token than its number, as in "2 pm", "2 p. m" and "2p m".
pub data SpacedTime { number: Str, token_count: Size }

// Returns the time that these tokens begin with. No sentence ends inside one.
pub fn spaced(all: [Token]) -> SpacedTime? {
  [first, second, ..] = all else return none
  has_letter = are_spaced_am_or_pm(first, second)
  number = first.text[..first.text.size - if has_letter { 1 } else { 0 }]
  if not ends_with_digit(number) or not first.runs_on() { return none }
  if has_letter or is_am_or_pm(second.key()) { return SpacedTime { number, token_count: 2 } }

  is_spaced =
    second.text.size == 1 and second.runs_on() and are_spaced_am_or_pm(second, try all.get(2))
  if is_spaced { SpacedTime { number, token_count: 3 } } else { none }
}

// Returns whether the gap after a token is between what could be a time's letters, as in "2p. m"
// and "2 p . m".
pub fn is_between_letters(all: [Token], at: Size) -> Bool {
  next = all.get(at + 1) else return false
  if not are_spaced_am_or_pm(all[at], next) { return false }

  number = all[at].text[..all[at].text.size - 1]
  if not number.is_empty() { return ends_with_digit(number) }
  all.get(at - 1) is some(before) and before.runs_on() and ends_with_digit(before.text)
}

// Only the last letter of `first` counts. Spaces and one dot may come between the letters.
fn are_spaced_am_or_pm(first: Token, second: Token) -> Bool {
  second.text is "m" | "M"
    and first.text[first.text.size - 1].lower_ascii() is 'a' | 'p'
    and unicode.trim(first.gap) is "" | "."
}

fn ends_with_digit(text: Str) -> Bool { text.bytes.last() is some(byte) and byte.is_digit() }

// Returns whether the a.m or p.m that a token ends with is a time's, as in "two p.m" and "2p.m",
// and not someone's initials.
pub fn follows_hour(all: [Token], am_or_pm: Size) -> Bool {
  key = all[am_or_pm].key()
  if not is_am_or_pm(key) { return is_number_or_time(key[..key.size - "a.m".size]) }
  all.get(am_or_pm - 1) is some(before) and before.runs_on() and is_number_or_time(before.key())
}

fn is_number_or_time(key: Str) -> Bool {
  number = numero.without_sign(key)
  if number.chars.any(char => unicode.is_letter(char)) {
    spoken.is_number_word(number) or number is "o'clock" | "noon" | "midday" | "midnight"
  } else {
    number.chars.any(char => unicode.is_digit(char))
  }
}

// Says the first token of a time such as 2:30 pm, 2:30 p m or 2:30p m.
pub fn said_before_am_or_pm(all: [Token]) -> Text? {
  time = try spaced(all)
  letter = all[0].text[time.number.size..].lower_ascii()
  Text("{try spoken.twelve_hour_time(time.number)} {letter}".trim())
}

// Says a time that's all in one token, such as 14:35 or 2:30pm.
pub fn said_whole(key: Str) -> Text? {
  suffix_start = key.bytes.find_where(byte => byte is 'a' | 'p') else return spoken.time(key)
  suffix = key[suffix_start..]
  if not is_am_or_pm(suffix) { return none }
  "{try spoken.twelve_hour_time(key[..suffix_start])} {spoken.spelled_without_dots(suffix)}"
}

// Leaves a time's last word to the next token if that says it, as in "9:00 o'clock".
pub fn without_repeat(time: Str, token: Token, next: Token?) -> Text {
  if not token.runs_on() { return time }

  match next?.key() else "" {
    "o'clock" => time.trim_suffix(" o'clock")
    "midnight" if time == "midnight" => "twelve"
    else => time
  }
}

// Returns whether a token is the number in a phrase such as "15 minutes".
pub fn is_length_of_time(token: Token, next: Token?) -> Bool {
  spoken.is_digits(token.text)
    and token.runs_on()
    and next is some(unit)
    and unit.key().trim_suffix("s") is "minute" | "min" | "hour" | "hr"
}
