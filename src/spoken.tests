test "whole numbers are said as amounts" {
  expect number("0") == "zero" and number("13") == "thirteen" and number("40") == "forty"
  expect number("105") == "one hundred five"
  expect number("1,200") == "one thousand two hundred"
  expect number("999999") == "nine hundred ninety nine thousand nine hundred ninety nine"
}

test "references are spelled" {
  expect number("007") == "zero zero seven"
  expect number("1000000") == "one zero zero zero zero zero zero"
  expect number("9".repeat(30)) == "nine ".repeat(30).trim()
  expect spelled("ba20") == "b a two zero"
}

test "a sign, a point, a letter or a misplaced comma makes no whole number" {
  expect number(each("", "-5", "3.5", "1,20", ",200", "0,200", "1234,567", "1,200,000", "5a"))
    is none
}

test "times on the 24-hour clock are said, and impossible ones aren't" {
  expect time("14:35") == "fourteen thirty five"
  expect time("09:05") == "nine oh five" and time("9:10") == "nine ten"
  expect time("9:00") == "nine o'clock" and time("12:00") == "twelve o'clock"
  expect time("13:00") == "thirteen hundred"
  expect time("00:00") == "midnight" and time("0:30") == "zero thirty"
  expect time(each("24:00", "12:60", "1:5", "001:00", ":30", "9:00:00", "14")) is none
}

test "times on the 12-hour clock are said, and impossible ones aren't" {
  expect twelve_hour_time("2") == "two" and twelve_hour_time("2:00") == "two"
  expect twelve_hour_time("12:05") == "twelve oh five"
  expect twelve_hour_time(each("0", "13", "14:30", "")) is none
}

const listeners_words = "zero one two three four five six seven eight nine ten eleven twelve "
  + "thirteen fourteen fifteen sixteen seventeen eighteen nineteen twenty thirty forty fifty sixty "
  + "seventy eighty ninety"

// Returns the number that a listener would write down.
fn heard(words: Str) -> Int {
  var thousands = 0, rest = 0
  for word in words.words() {
    match word {
      "thousand" => (thousands, rest) = (rest, 0)
      "hundred" => rest *= 100
      else => {
        place = listeners_words.words().list().find(word) else panic("{word} isn't a number")
        rest += if place <= 20 { place } else { (place - 18) * 10 }
      }
    }
  }

  thousands * 1000 + rest
}

test "a listener hears the number that was typed" (large: Cardinal) {
  expect heard(number("{large}") else "") == large
}

test "a listener hears each small number as it was typed" {
  for n in 1..=1100 { expect heard(number("{n}") else "") == n }
}

test "no two times of day sound alike" {
  var said = Set<Text>()
  for minute in 0..24 * 60 {
    expect said.add(time("{minute / 60}:{(minute % 60).zero_pad(2)}") else panic("that's a time"))
  }
}
