import ./summaries { said }

test "the end of the text ends a sentence" {
  expect said("") == ""
  expect said("Final call. Gate 21") == "final call. gate twenty one."
}

test "gates and seats are said as amounts, and dotted letters are spelled" {
  expect said("gate B12, seat 14C, gate no. 7")
    == "gate b twelve seat fourteen c gate number seven."
  expect said("U.S. Customs & no 5 year olds") == "u s customs and no five year olds."
}

test "what no rule fits is kept as it was typed" {
  typed = each("25:61", "14.35", "10-20", "-5", "14th", "13pm", "gate12", "%", "1,20")
  expect said(typed) == "{typed}."
}

// A doubtful text, and what README.md says to type instead, each with how it's said.
const doubtful: List<(Text, Text)> = [
  ("Go to F. Thank you", "go to f thank you."),
  ("Go to F.. Thank you", "go to f. thank you."),
  ("gates A and B. Thank you", "gates a and b thank you."),
  ("gates A and B.. Thank you", "gates a and b. thank you."),
  ("Passenger Terminal F. Thank you", "passenger terminal f thank you."),
  ("Passenger Terminal F.. Thank you", "passenger terminal f. thank you."),
  ("Ann Hall J. Lee", "ann hall j. lee."),
  ("Ann Hall J Lee", "ann hall j lee."),
  ("gate 5 A.M. Jansen", "gate five a m. jansen."),
  ("gate 5, A.M. Jansen", "gate five a m jansen."),
  ("2 p.m. Eastern", "two p m. eastern."),
  ("2 pm Eastern", "two p m eastern."),
  ("10 a.m. New York time", "ten a m. new york time."),
  ("10 am New York time", "ten a m new york time."),
  ("2 P.M. THANK YOU", "two p m thank you."),
  ("2 PM. THANK YOU", "two p m. thank you."),
  ("2 p. m. Thank you", "two p m thank you."),
  ("2 pm. Thank you", "two p m. thank you."),
  ("2P. M. London time", "two p. m london time."),
  ("2 PM London time", "two p m london time."),
  ("2P. M, 15 minutes", "two p. m fifteen minutes."),
  ("2 PM, 15 minutes", "two p m fifteen minutes."),
  ("wait... for us", "wait. for us."),
  ("wait, for us", "wait for us."),
  ("10 - 15", "10-15."),
  ("10 to 15", "ten to fifteen."),
  ("B10-B12", "b10-b12."),
  ("B10 to B12", "b ten to b twelve."),
  ("2 pm - 3 p m", "2pm-3pm."),
  ("2 pm to 3 pm", "two p m to three p m."),
  ("Seat 2A. M - 3", "seat 2am-3."),
  ("Seat 2A. Gate M - 3", "seat two a. gate m three."),
  ("ten - fifteen", "ten fifteen."),
  ("ten to fifteen", "ten to fifteen."),
  ("B 10 - B 12", "b ten b twelve."),
  ("B 10 to B 12", "b ten to b twelve."),
  ("nine a.m. - 11 a.m.", "nine a m eleven a m."),
  ("9 o'clock a.m. - 11 a.m.", "nine o'clock a m eleven a m."),
  ("9 a.m. to 11 a.m.", "nine a m to eleven a m."),
  ("flight no 15 kg bags", "flight number one five kg bags."),
  ("flight, no 15 kg bags", "flight no fifteen kg bags."),
  ("this flight, 15 seats", "this flight one five seats."),
  ("this flight, fifteen seats", "this flight fifteen seats."),
  ("flight 123 and 456", "flight one two three and four hundred fifty six."),
  ("flights 123 and 456", "flights one two three and four five six."),
  ("EZY 456", "ezy four hundred fifty six."),
  ("EZY456", "e z y four five six."),
  ("K L 12", "k l twelve."),
  ("flight K L 12", "flight k l one two."),
  ("flight number #K. L. 12", "flight number # k. l twelve."),
  ("flight number K. L. 12", "flight number k l one two."),
  ("flights 12 A M X 403", "flights twelve a m x four hundred three."),
  ("flights 12, A M X 403", "flights one two a m x four zero three."),
  ("gates 101,102", "gates one hundred one thousand one hundred two."),
  ("gates 101, 102", "gates one hundred one one hundred two."),
  ("gate 20, 5 minutes", "gate twenty five minutes."),
  ("gate 20 in 5 minutes", "gate twenty in five minutes."),
  ("delayed by 1:00", "delayed by one o'clock."),
  ("delayed by 1 hour", "delayed by one hour."),
  ("at 930", "at nine hundred thirty."),
  ("at 9:30", "at nine thirty."),
  ("flight number is 249", "flight number is two hundred forty nine."),
  ("flight number is 2 4 9", "flight number is two four nine."),
  ("the US", "the us."),
  ("the U S", "the u s."),
]

test "what can be misread is read as README.md says, and its advice works" {
  for (typed, heard) in doubtful { expect said(typed) == heard }
}

test "Turkish capitals and a million with commas are read as NOTES.md says" {
  expect said("İZMİR") != said("İzmir")
  expect said("1,000,000") == "1,000,000."
}

test "words know where they were typed" {
  expect expand("Zürich, B2").map(word => (word.start, word.end)) == [(0, 7), (9, 11), (9, 11)]
}

test "every token is spoken, in order" (text: Text) {
  words = expand(text)
  var starts = words.map(word => word.start)
  starts.dedup()
  expect starts == sentences.split(text).map(token => token.start)
  expect words.all(word => not word.text.is_empty())
}
