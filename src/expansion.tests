import ./samples { Capital, FlightDigits, Separator }
import ./summaries { said }

test "the end of the text ends a sentence" {
  expect said("") == ""
  expect said("Final call. Gate 21") == "final call. gate twenty one."
}

test "flight numbers are spelled" {
  expect said(each("BA2490", "BA 2490")) == "b a two four nine zero."
  expect said("flight {each("BA12", "ba12", "BA 12", "ba 12", "BA-12")}") == "flight b a one two."
  expect said("flight U2 831A") == "flight u two eight three one a."
  expect said("Flight {each("number", "no.", "No")} 40") == "flight number four zero."
  expect said("flights 10, AS 20 & 30 to gate 40")
    == "flights one zero a s two zero and three zero to gate forty."
}

test "flight numbers after \"flight numbers\" or \"#\" are spelled" {
  expect said("flight numbers 123 and 456") == "flight numbers one two three and four five six."
  expect said("flight #123") == "flight # one two three."
}

test "a spaced airline leaves a range as it would be without the spaces" {
  expect said("flights K L 12 - K L15") == "flights k l 12-kl15."
  expect said("flights K L12-15 - K L20/21") == "flights kl12-15-kl20/21."
  expect said("flights K L 12 - K L 15") == said("flights KL 12 - KL 15")
  expect said("flight M/10-20 U2") == "flight m/10-20 u two."
  expect said("gates A B12 - A B14") == "gates a b twelve a b fourteen."
}

test "no sentence ends inside an airline after \"#\", even if a comma parts it from a number" {
  expect said("flight #K. L., 15 minutes") == "flight # k l fifteen minutes."
}

test "numbers near a flight aren't mistaken for one" {
  expect said("flight 12, 30 minutes late") == "flight one two thirty minutes late."
  expect said("this flight. 30 seats") == "this flight. thirty seats."
  expect said("the flight at 10") == "the flight at ten."
  expect said("ROWS 10 TO 20") == "rows ten to twenty."
  expect said("flight 10:30") == "flight ten thirty."
}

test "a delay or an ordinal near a flight isn't mistaken for a flight number" {
  expect said("this flight, 15 minutes late") == "this flight fifteen minutes late."
  expect said("FLIGHT IS 15 MINUTES LATE") == "flight is fifteen minutes late."
  expect said("flights 10 and 20, 15 minutes late")
    == "flights one zero and two zero fifteen minutes late."
  expect said("from Washington DC 15 minutes late") == "from washington dc fifteen minutes late."
  expect said("on this flight, 1st class") == "on this flight 1st class."
  expect said("on this flight no 2nd bag") == "on this flight no 2nd bag."
}

test "no flight number or time runs across a comma" {
  expect said("from Washington DC, 15 minutes late") == "from washington dc fifteen minutes late."
  expect said("flight 4A; 15 minutes late") == "flight four a fifteen minutes late."
  expect said(each("flights BA 12, AM 403", "flights BA-12, AM-403"))
    == "flights b a one two a m four zero three."
  expect said("gate 9, am I right") == "gate nine am i right."
  expect said("No. OK, 10") == "no. ok ten."
}

test "a time is said on the clock that it was typed in, and the word \"am\" is none" {
  expect said("at 14:05, now") == "at fourteen oh five now."
  expect said("{each("2:30pm", "2:30 PM", "2:30 p.m.", "2:30p.m.")} today")
    == "two thirty p m today."
  expect said(each("9am", "9:00 am", "9 A.M.")) == "nine a m."
  expect said("I am at gate 9. Am I?") == "i am at gate nine. am i."
}

test "a spaced pm's last dot is an initial's, even in a range" {
  expect said("2 p. m. Thank you") == "two p m thank you."
  expect said("2 - 3 p. m. Thank you") == "2-3pm thank you."
  expect said("2 - 3 p. m{each("..", "!")} Thank you") == "2-3pm. thank you."
}

test "letters with more than spaces between them are no am or pm" {
  expect said("2:00 p{each(", ", "-", " (")}m") == "two o'clock p m."
  expect said("rows 1 - 5 A-M") == "rows 1-5 a m."
  expect said("flight 12A. M. Jansen") == "flight one two a. m jansen."
  expect said("seats 12A - 14A. M. Jansen") == "seats 12a-14a. m jansen."
}

test "a dot inside am or pm ends no sentence if a range's dash follows" {
  expect said("Seat 0A. M-0") == "seat 0am-0."
  expect said("2A. M - B/3") == "2am-b/3."
  expect said("9 a .m. - 11 a.m.") == "9am-11am."
}

test "a dot between A and M ends a sentence if no range follows, as any other stop does" {
  expect said("Seat 2A. M - B 3") == "seat two a. m b three."
  expect said("2:00 a . m -") == "two o'clock a. m."
  expect said("Seat 2A{each("..", ". .", "!", ".)")} M - 3") == "seat two a. m three."
}

test "gates and seats are said as amounts, and dotted letters are spelled" {
  expect said("gate B12, seat 14C, gate no. 7")
    == "gate b twelve seat fourteen c gate number seven."
  expect said("U.S. Customs & no 5 year olds") == "u s customs and no five year olds."
}

type PlaceDigits = Int where 0 <= it <= 999

fn expect_number(before: Str, no: Str, code: Str) {
  after = each("", " is open.", ". Thank you", " - 7")
  expect said("{before} {no} {code}{after}") == said("{before} number {code}{after}")
  if no.ends_with(".") {
    expect said("{before} {no}{code}{after}") == said("{before} number {code}{after}")
  }
}

test "\"No.\" before any flight number is the same as \"number\"" (
  letters: [Capital; 3],
  separator: Separator,
  digits: FlightDigits,
) {
  (first, second, third) = (Char(letters[0]), Char(letters[1]), Char(letters[2]))
  rest = "{separator.typed}{digits}{each("", "A")}"
  if each(true, false) {
    airline = each("{first}{second}", "{first}{second}{third}", "{first}2", "ba")
    expect_number(each("Flight", "flights"), each("No.", "no", "NO"), airline + rest)
  } else {
    code = each("{first}{second}{digits}", "{first}{second}{third}{digits}", "KL{rest}")
    expect_number(each("", "Service", "Go."), "No.", code)
  }
}

test "\"No.\" before any gate or seat is the same as \"number\"" (
  letter: Capital,
  separator: Separator,
  digits: PlaceDigits,
) {
  name = each("{Char(letter)}", "{Char(letter).lower_ascii()}")
  if each(true, false) {
    code = each("{name}{separator.typed}{digits}", "{digits}{separator.typed}{name}", name)
    expect_number(each("Gate", "gates", "seat", "seats"), each("No.", "no."), code)
  } else {
    expect_number(each("", "Go to"), "No.", each("{name}{digits}", "{digits}{name}"))
  }
}

test "a range keeps its dash when each side has a \"No.\"" {
  expect said("gates No.5 - No.9") == "gates number 5-no.9."
}

test "a \"no\" that leads up to no flight, gate or seat stays \"no\"" {
  expect said("No. A 5 minute walk") == "no. a five minute walk."
  expect said("Your gate? No. I think not") == "your gate. no. i think not."
  expect said("No. AT 10") == "no. at ten."
  expect said("No. OK. 10") == "no. ok. ten."
  expect said("No. Gate12") == "no. gate12."
  expect said("Flight No. Go") == "flight no. go."
  expect said("Flight No{each("!", "?", "...")} BA12") == "flight no. b a one two."
  expect said("Flight. No BA 12") == "flight. no b a one two."
  expect said("flights 1 and no BA 12") == "flights one and no b a one two."
  expect said("gate no B12") == "gate no b twelve."
  expect said("no.reply") == "no.reply."
}

test "a \"no\" that begins a clause after a flight isn't \"number\"" {
  expect said("On this flight, no 15 kg bags") == "on this flight no fifteen kg bags."
  expect said("On flights 10 and 20, no 3 pin plugs")
    == "on flights one zero and two zero no three pin plugs."
}

test "a \"no\" after a comma is \"number\" if the flight before it had one too" {
  expect said("Flights No 10, No BA20, No. BA 30, No 40 and No 50")
    == said("Flights number 10, number BA20, number BA 30, number 40 and number 50")
}

test "a \"no\" with no dot is heard after any punctuation, and so is whatever follows it" (
  digits: FlightDigits,
) {
  lead = each("On this flight", "On flights 10 and BA20", "Flight number", "Gate", "Sorry")
  mark = each(", ", "; ", ": ", " (", " - ", ", \"")
  rest = "{each("no", "No", "NO")} {each("", "B", "BA", "BA ")}{digits} bags"
  expect said("{lead}{mark}{rest}") == "{said(lead).trim_suffix(".")} {said(rest)}"
}

test "what no rule fits is kept as it was typed" {
  typed = each("25:61", "14.35", "10-20", "-5", "14th", "13pm", "gate12", "%", "1,20")
  expect said(typed) == "{typed}."
}

test "a decimal is one word in one sentence, with or without a digit before its point" (
  whole: PlaceDigits?,
  fraction: PlaceDigits,
) {
  decimal = "{if whole is some(digits) { "{digits}" } else { "" }}.{fraction}"
  before = each("", "by ", "flight ", "gate 5, ", "by (", "$", "Go. ", "by\n")
  expect said("{before}{decimal} hours") == said("{before}some hours").replace("some", decimal)
}

test "the last dot of several is no decimal point" {
  expect said("Wait...5 minutes") == "wait. five minutes."
}

test "a range keeps what would change its meaning" {
  expect said("2 - 3 p.m. today") == "2-3pm today."
  expect said("2 p.m. - 3 p.m. Go") == "2pm-3pm. go."
  expect said("rows 1 - 5&10 - 15") == "rows 1-5 and 10-15."
  expect said("gate 5. - 10 more") == "gate 5.-10 more."
  expect said("-10 - -5") == "-10-−5."
  expect said("rows 1 - 5. Am I?") == "rows 1-5. am i."
}

// A doubtful text, and what README.md says to type instead, each with how it's said.
const doubtful: List<(Text, Text)> = [
  ("Go to F. Thank you", "go to f thank you."),
  ("Go to F.. Thank you", "go to f. thank you."),
  ("Passenger Terminal F. Thank you", "passenger terminal f thank you."),
  ("Passenger Terminal F.. Thank you", "passenger terminal f. thank you."),
  ("Ann Hall J. Lee", "ann hall j. lee."),
  ("Ann Hall J Lee", "ann hall j lee."),
  ("gate 5 A.M. Jansen", "gate five a m. jansen."),
  ("gate 5, A.M. Jansen", "gate five a m jansen."),
  ("2 p.m. Eastern", "two p m. eastern."),
  ("2 pm Eastern", "two p m eastern."),
  ("10 a.m. New York time", "ten a m. new york time."),
  ("10 am New York time", "ten a m new york time."),
  ("2 P.M. THANK YOU", "two p m thank you."),
  ("2 PM. THANK YOU", "two p m. thank you."),
  ("2 p. m. Thank you", "two p m thank you."),
  ("2 pm. Thank you", "two p m. thank you."),
  ("2P. M. London time", "two p. m london time."),
  ("2 PM London time", "two p m london time."),
  ("2P. M, 15 minutes", "two p. m fifteen minutes."),
  ("2 PM, 15 minutes", "two p m fifteen minutes."),
  ("Seat 2A. M - 3", "seat 2am-3."),
  ("Seat 2A. Gate M - 3", "seat two a. gate m three."),
  ("wait... for us", "wait. for us."),
  ("wait, for us", "wait for us."),
  ("flight no 15 kg bags", "flight number one five kg bags."),
  ("flight, no 15 kg bags", "flight no fifteen kg bags."),
  ("this flight, 15 seats", "this flight one five seats."),
  ("this flight, fifteen seats", "this flight fifteen seats."),
  ("flight 123 and 456", "flight one two three and four hundred fifty six."),
  ("flights 123 and 456", "flights one two three and four five six."),
  ("EZY 456", "ezy four hundred fifty six."),
  ("EZY456", "e z y four five six."),
  ("K L 12", "k l twelve."),
  ("flight K L 12", "flight k l one two."),
  ("flights 12 A M X 403", "flights twelve a m x four hundred three."),
  ("flights 12, A M X 403", "flights one two a m x four zero three."),
  ("gates 101,102", "gates one hundred one thousand one hundred two."),
  ("gates 101, 102", "gates one hundred one one hundred two."),
  ("gate 20, 5 minutes", "gate twenty five minutes."),
  ("gate 20 in 5 minutes", "gate twenty in five minutes."),
  ("delayed by 1:00", "delayed by one o'clock."),
  ("delayed by 1 hour", "delayed by one hour."),
  ("at 930", "at nine hundred thirty."),
  ("at 9:30", "at nine thirty."),
  ("flight number is 249", "flight number is two hundred forty nine."),
  ("flight number is 2 4 9", "flight number is two four nine."),
  ("the US", "the us."),
  ("the U S", "the u s."),
]

test "what can be misread is read as README.md says, and its advice works" {
  for (typed, heard) in doubtful { expect said(typed) == heard }
}

test "Turkish capitals and a million with commas are read as NOTES.md says" {
  expect said("İZMİR") != said("İzmir")
  expect said("1,000,000") == "1,000,000."
}

test "words know where they were typed" {
  expect expand("Zürich, B2").map(word => (word.start, word.end)) == [(0, 7), (9, 11), (9, 11)]
}

test "every token is spoken, in order" (text: Text) {
  words = expand(text)
  var starts = words.map(word => word.start)
  starts.dedup()
  expect starts == sentences.split(text).map(token => token.start)
  expect words.all(word => not word.text.is_empty())
}

test "a number that could be an airline is one after KL, but not after K L" {
  expect said("flight KL 4A 12") == "flight k l four a one two."
  expect said("flight K L 4A 12") == "flight k l four a twelve."
}

test "a word inside a range of flights doesn't change how a later \"No.\" is read" {
  expect said("flight K L12 - K L15/gate No. B") == "flight kl12-kl15/gate no. b."
}
