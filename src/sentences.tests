import ./planning { plan }
import ./samples { sample_library_with_number }

// Returns the tokens, with a bar after each one that ends a sentence.
fn marked(text: Str) -> Text {
  split(text).map(token => if token.ends_sentence { "{token.text}|" } else { token.text }).join(" ")
}

test "punctuation that isn't spoken is left out" {
  expect marked("") == "" and marked(" ... ") == ""
  expect marked(`Sir, "check-in" (hall 2) – is open`) == "Sir check in hall 2 is open"
  expect marked("gate\n5\u{a0}now") == "gate 5 now"
}

test "marks that change a meaning are kept" {
  expect marked("don’t 14:35 1,200 3.5 10-20 -5") == "don’t 14:35 1,200 3.5 10-20 -5"
  expect marked("$5 & 10%") == "$ 5 & 10 %"
  expect marked("gates 1, 2") == "gates 1 2"
}

test "a sentence ends at a full stop, an exclamation mark or a question mark" {
  expect marked("Go to gate B. Thanks! ready? yes") == "Go to gate B| Thanks| ready| yes"
  expect marked(`Say "stop". Go .`) == "Say stop| Go|"
  expect marked("Wait; go: now,\nplease") == "Wait go now please"
}

test "an abbreviation doesn't end a sentence" {
  expect marked("Mr. J. K. Lee, to St. Louis") == "Mr J K Lee to St Louis"
  expect marked("flight no. 5 to U.S. Customs") == "flight no 5 to U.S Customs"
  expect marked("at 5 p.m. today") == "at 5 p.m today"
  expect marked("at 5 p.m. Thank you") == "at 5 p.m| Thank you"
  expect marked("at 5 p.m.; BA12 at 6") == "at 5 p.m BA12 at 6"
  expect marked("liquids etc., and No. Go") == "liquids etc and No| Go"
}

test "no ending is played at the dot of an abbreviation" {
  endings = "the.wav,1,no,the\nm-end.wav,1,yes,m\nb-end.wav,1,yes,b\netc-end.wav,1,yes,etc\n"
    + "etc.wav,1,no,etc\npassenger.wav,1,no,passenger\n"
  text = each(
    "The 10 a.m. London flight is now boarding.",
    "THE 2 P.M. FLIGHT IS NOW BOARDING.",
    "Passenger Paris B. London, please proceed to gate 5.",
    "Paris, London etc. will depart at 10.",
  )
  some(:ready(ready)) =
    plan(sample_library_with_number(endings), text).outcome else panic("it can be said")
  expect ready.playlist.filter(entry => entry.ends_sentence).map(entry => entry.file)
    == [ready.playlist[ready.playlist.size - 1].file]
}

test "an initial doesn't end a sentence, even straight after the dot of a \"No.\"" {
  expect marked("John F. Kennedy to gates A and B. Go") == "John F Kennedy to gates A and B Go"
  expect marked("No.F. Kennedy") == "No| F Kennedy"
}

test "a letter is an initial if it's one either as typed or once the tokens are regrouped" {
  expect marked("No.row F. Go") == "No| row F Go"
  expect marked("No.Mr Hall J. Lee") == "No| Mr Hall J Lee"
  expect marked("1 - 5/gate F. Go") == "1 - 5/gate F Go"
}
