// How numbers, codes and times are said. Each answer is lower-case words with a space between them.

const below_twenty: List<Text> = [
  "zero", "one", "two", "three", "four", "five", "six", "seven", "eight", "nine", "ten", "eleven",
  "twelve", "thirteen", "fourteen", "fifteen", "sixteen", "seventeen", "eighteen", "nineteen",
]

const tens: List<Text> = [
  "twenty", "thirty", "forty", "fifty", "sixty", "seventy", "eighty", "ninety",
]

type Cardinal = Int where 0 <= it <= 999_999

fn cardinal(n: Cardinal) -> Text {
  if n < 20 { return below_twenty[n] }

  (head, rest) = if n < 100 {
    (tens[n / 10 - 2], n % 10)
  } else if n < 1000 {
    ("{below_twenty[n / 100]} hundred", n % 100)
  } else {
    ("{cardinal(n / 1000)} thousand", n % 1000)
  }

  if rest == 0 { head } else { "{head} {cardinal(rest)}" }
}

pub fn is_number_word(word: Str) -> Bool {
  below_twenty.has(word) or tens.has(word) or word is "hundred" | "thousand" | "million"
}

pub fn is_digits(text: [u8]) -> Bool { not text.is_empty() and text.all(byte => byte.is_digit()) }

// Says a code a character at a time, as in "b a one two".
pub fn spelled(code: Str) -> Text {
  code.chars
    .map(char => if char.to_digit(10) is some(digit) { below_twenty[digit] } else { "{char}" })
    .join(" ")
}

pub fn spelled_without_dots(code: Str) -> Text { spelled(code.replace(".", "")) }

// Says a whole number, such as 45 or 1,200. Digits that begin with a zero, or make a million or
// more, are a reference or a phone number, and are spelled.
pub fn number(text: Str) -> Text? {
  if text.cut(',') is (thousands, some(rest)) {
    if thousands.starts_with("0") or thousands.is_empty() or rest.size != 3 { return none }
    return cardinal(try Cardinal.of(try (thousands + rest).parse_digits(10)))
  }

  if not is_digits(text) { return none }
  if not text.starts_with("0")
      and text.parse_digits(10) is some(n)
      and Cardinal.of(n) is some(small) {
    return cardinal(small)
  }

  spelled(text)
}

// Says a time on the 24-hour clock, such as 9:05 or 14:35.
pub fn time(text: Str) -> Text? {
  (hour, minute) = try hour_and_minute(text)
  if hour > 23 { return none }

  match (hour, minute) {
    (0, 0) => "midnight"
    (1..=12, 0) => "{cardinal(hour)} o'clock"
    (_, 0) => "{cardinal(hour)} hundred"
    else => past_the_hour(hour, minute)
  }
}

// Says the part of a time that comes before am or pm, such as 2 or 2:30.
pub fn twelve_hour_time(text: Str) -> Text? {
  (hour, minute) = try hour_and_minute(if text.has(':') { text } else { "{text}:00" })
  if not (1 <= hour <= 12) { return none }
  if minute == 0 { cardinal(hour) } else { past_the_hour(hour, minute) }
}

fn hour_and_minute(text: Str) -> (Cardinal, Cardinal)? {
  (hours, some(minutes)) = text.cut(':') else return none
  if hours.size > 2 or minutes.size != 2 { return none }

  hour = try Cardinal.of(try hours.parse_digits(10))
  minute = try Cardinal.of(try minutes.parse_digits(10))
  if minute < 60 { (hour, minute) } else { none }
}

fn past_the_hour(hour: Cardinal, minute: Cardinal) -> Text {
  "{cardinal(hour)} {if minute < 10 { "oh " } else { "" }}{cardinal(minute)}"
}
