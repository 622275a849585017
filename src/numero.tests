import ./samples { Capital, FlightDigits, PlaceDigits, Separator }
import ./summaries { played, said, verdict }

// Where "No." is "number"

test "\"No.\" before a flight number is \"number\"" {
  text = "Flight {each("No. BA123", "No. BA 123", "No BA 123")} is now boarding."
  expect verdict(text) == "8 clips, 4432 ms"
  expect played(text) == "flight number b a one two three is-now-boarding-end"
}

test "\"No.\" before a gate is \"number\"" {
  text = "Please proceed to gate No. B12."
  expect verdict(text) == "4 clips, 3102 ms"
  expect played(text) == "please-proceed-to-gate number b twelve-end"
}

test "\"No.\" is \"number\" with no space after its dot" {
  expect played("Please proceed to gate No.5") == "please-proceed-to-gate number five-end"
  expect played("Flight No.BA123 is now boarding.")
    == "flight number b a one two three is-now-boarding-end"
}

fn expect_number(before: Str, no: Str, code: Str) {
  after = each("", " is open.", ". Thank you", " - 7")
  expect said("{before} {no} {code}{after}") == said("{before} number {code}{after}")
  if no.ends_with(".") {
    expect said("{before} {no}{code}{after}") == said("{before} number {code}{after}")
  }
}

test "\"No.\" before any flight number is the same as \"number\"" (
  letters: [Capital; 3],
  separator: Separator,
  digits: FlightDigits,
) {
  (first, second, third) = (Char(letters[0]), Char(letters[1]), Char(letters[2]))
  rest = "{separator.typed}{digits}{each("", "A")}"
  if each(true, false) {
    airline = each("{first}{second}", "{first}{second}{third}", "{first}2", "ba")
    expect_number(each("Flight", "flights"), each("No.", "no", "NO"), airline + rest)
  } else {
    code = each("{first}{second}{digits}", "{first}{second}{third}{digits}", "KL{rest}")
    expect_number(each("", "Service", "Go."), "No.", code)
  }
}

test "\"No.\" before any gate or seat is the same as \"number\"" (
  letter: Capital,
  separator: Separator,
  digits: PlaceDigits,
) {
  name = each("{Char(letter)}", "{Char(letter).lower_ascii()}")
  if each(true, false) {
    code = each("{name}{separator.typed}{digits}", "{digits}{separator.typed}{name}", name)
    expect_number(each("Gate", "gates", "seat", "seats"), each("No.", "no."), code)
  } else {
    expect_number(each("", "Go to"), "No.", each("{name}{digits}", "{digits}{name}"))
  }
}

test "a range keeps its dash when each side has a \"No.\"" {
  expect said("gates No.5 - No.9") == "gates number 5-no.9."
}

test "a \"no\" after a comma is \"number\" if the flight before it had one too" {
  expect said("Flights No 10, No BA20, No. BA 30, No 40 and No 50")
    == said("Flights number 10, number BA20, number BA 30, number 40 and number 50")
}

// Where it isn't

test "\"No.\" before an ordinary word is a sentence of its own" {
  expect verdict("No. Please proceed to gate 5.") == "record no."
}

test "a \"no\" that leads up to no flight, gate or seat stays \"no\"" {
  expect said("No. A 5 minute walk") == "no. a five minute walk."
  expect said("Your gate? No. I think not") == "your gate. no. i think not."
  expect said("No. AT 10") == "no. at ten."
  expect said("No. OK. 10") == "no. ok. ten."
  expect said("No. Gate12") == "no. gate12."
  expect said("Flight No. Go") == "flight no. go."
  expect said("Flight No{each("!", "?", "...")} BA12") == "flight no. b a one two."
  expect said("Flight. No BA 12") == "flight. no b a one two."
  expect said("flights 1 and no BA 12") == "flights one and no b a one two."
  expect said("gate no B12") == "gate no b twelve."
  expect said("no.reply") == "no.reply."
}

test "a \"no\" that begins a clause after a flight isn't \"number\"" {
  expect said("On this flight, no 15 kg bags") == "on this flight no fifteen kg bags."
  expect said("On flights 10 and 20, no 3 pin plugs")
    == "on flights one zero and two zero no three pin plugs."
}

test "a \"no\" with no dot is heard after any punctuation, and so is whatever follows it" (
  digits: FlightDigits,
) {
  lead = each("On this flight", "On flights 10 and BA20", "Flight number", "Gate", "Sorry")
  mark = each(", ", "; ", ": ", " (", " - ", ", \"")
  rest = "{each("no", "No", "NO")} {each("", "B", "BA", "BA ")}{digits} bags"
  expect said("{lead}{mark}{rest}") == "{said(lead).trim_suffix(".")} {said(rest)}"
}

test "a word inside a range of flights doesn't change how a later \"No.\" is read" {
  expect said("flight K L12 - K L15/gate No. B") == "flight kl12-kl15/gate no. b."
}
