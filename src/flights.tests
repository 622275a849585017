import ./library { Library }
import ./summaries { played, said, verdict, verdict_from }

// What's a flight number

test "flight numbers are spelled" {
  expect said(each("BA2490", "BA 2490")) == "b a two four nine zero."
  expect said("flight {each("BA12", "ba12", "BA 12", "ba 12", "BA-12")}") == "flight b a one two."
  expect said("flight U2 831A") == "flight u two eight three one a."
  expect said("Flight {each("number", "no.", "No")} 40") == "flight number four zero."
  expect said("flights 10, AS 20 & 30 to gate 40")
    == "flights one zero a s two zero and three zero to gate forty."
}

test "flight numbers after \"flight numbers\" or \"#\" are spelled" {
  expect said("flight numbers 123 and 456") == "flight numbers one two three and four five six."
  expect said("flight #123") == "flight # one two three."
}

test "numbers near a flight aren't mistaken for one" {
  expect said("flight 12, 30 minutes late") == "flight one two thirty minutes late."
  expect said("this flight. 30 seats") == "this flight. thirty seats."
  expect said("the flight at 10") == "the flight at ten."
  expect said("ROWS 10 TO 20") == "rows ten to twenty."
  expect said("flight 10:30") == "flight ten thirty."
}

test "a delay or an ordinal near a flight isn't mistaken for a flight number" {
  expect said("this flight, 15 minutes late") == "this flight fifteen minutes late."
  expect said("FLIGHT IS 15 MINUTES LATE") == "flight is fifteen minutes late."
  expect said("flights 10 and 20, 15 minutes late")
    == "flights one zero and two zero fifteen minutes late."
  expect said("from Washington DC 15 minutes late") == "from washington dc fifteen minutes late."
  expect said("on this flight, 1st class") == "on this flight 1st class."
  expect said("on this flight no 2nd bag") == "on this flight no 2nd bag."
}

test "no flight number or time runs across a comma" {
  expect said("from Washington DC, 15 minutes late") == "from washington dc fifteen minutes late."
  expect said("flight 4A; 15 minutes late") == "flight four a fifteen minutes late."
  expect said(each("flights BA 12, AM 403", "flights BA-12, AM-403"))
    == "flights b a one two a m four zero three."
  expect said("gate 9, am I right") == "gate nine am i right."
  expect said("No. OK, 10") == "no. ok ten."
}

test "a number that could be an airline is one after KL, but not after K L" {
  expect said("flight KL 4A 12") == "flight k l four a one two."
  expect said("flight K L 4A 12") == "flight k l four a twelve."
}

test "a short code after \"flight\" is spelled even if it's no flight, but not after a slash" {
  (text, phrase) = each(
    ("this flight, a B737", "this flight a b seven three seven."),
    ("FLIGHT HAS 15 SEATS", "flight h a s one five seats."),
    ("flight 123/456", "flight one two three / four hundred fifty six."),
  )
  expect verdict_from(Library.new(), text) == "record {phrase}"
}

// Airlines that are typed a letter at a time

test "an airline's letters may have spaces or dots between them" {
  spaced = "{each("Flight K L 12", "flight k l 12", "Flight K L12")} is now boarding."
  expect played(spaced) == "flight k l one two is-now-boarding-end"
  expect verdict(spaced) == "6 clips, 3382 ms"

  dotted = "Flight {each("B.A.", "B. A.")} 249 is now boarding."
  expect played(dotted) == "flight b a two four nine is-now-boarding-end"
  expect verdict(dotted) == "7 clips, 3932 ms"
}

test "an airline's letters may be spaced in a list of flights, and after \"No.\"" {
  (list, row) = ("Flights K L 12 and B A 249.", "flights.wav,650,no,flights")
  expect played(list, row) == "flights k l one two and b a two four nine-end"
  expect verdict(list, row) == "11 clips, 4782 ms"
  expect played("Flight No. K L M 12.") == "flight number k l m one two-end"
  expect verdict("Flight No. K L M 12.") == "7 clips, 3070 ms"
}

test "spaced letters are no airline after a gate, across a comma or before a delay" {
  expect played("Gate A B 12.") == "gate a b twelve-end"
  expect played("Flight K L, 12.") == "flight k l twelve-end"
  expect played("Flight K L 15 minutes.") == "flight k l fifteen minutes-end"
}

test "a spaced airline leaves a range as it would be without the spaces" {
  expect said("flights K L 12 - K L15") == "flights k l 12-kl15."
  expect said("flights K L12-15 - K L20/21") == "flights kl12-15-kl20/21."
  expect said("flights K L 12 - K L 15") == said("flights KL 12 - KL 15")
  expect said("flight M/10-20 U2") == "flight m/10-20 u two."
  expect said("gates A B12 - A B14") == "gates a b twelve a b fourteen."
}

test "no sentence ends inside an airline after \"#\", even if a comma parts it from a number" {
  expect said("flight #K. L., 15 minutes") == "flight # k l fifteen minutes."
}

test "a dotted airline that touches the \"#\" of \"flight number #\" is cut by a sentence end" {
  expect verdict_from(Library.new(), "flight number #K. L. 12")
    == "record flight number # k. | l twelve."
  expect verdict_from(Library.new(), "flight number K. L. 12")
    == "record flight number k l one two."
}
