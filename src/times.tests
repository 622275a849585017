import ./summaries { played, said, verdict }

// How a time is said

test "a time is said on the clock that it was typed in, and the word \"am\" is none" {
  expect said("at 14:05, now") == "at fourteen oh five now."
  expect said("{each("2:30pm", "2:30 PM", "2:30 p.m.", "2:30p.m.")} today")
    == "two thirty p m today."
  expect said(each("9am", "9:00 am", "9 A.M.")) == "nine a m."
  expect said("I am at gate 9. Am I?") == "i am at gate nine. am i."
}

test "\"o'clock\" is played once" { expect played("at 9:00 o'clock") == "at nine o-clock-end" }

test "\"o'clock\" isn't played before a spaced pm" {
  text = "Flight KL12 will depart at 2:00 P M."
  expect played(text) == "flight k l one two will-depart-at two p m"
  expect verdict(text) == "9 clips, 4254 ms"
}

// An am or a pm whose letters are spaced

test "a spaced pm's last dot is an initial's, even in a range" {
  expect said("2 p. m. Thank you") == "two p m thank you."
  expect said("2 - 3 p. m. Thank you") == "2-3pm thank you."
  expect said("2 - 3 p. m{each("..", "!")} Thank you") == "2-3pm. thank you."
}

test "letters with more than spaces between them are no am or pm" {
  expect said("2:00 p{each(", ", "-", " (")}m") == "two o'clock p m."
  expect said("rows 1 - 5 A-M") == "rows 1-5 a m."
  expect said("flight 12A. M. Jansen") == "flight one two a. m jansen."
  expect said("seats 12A - 14A. M. Jansen") == "seats 12a-14a. m jansen."
}

test "a dot inside am or pm ends no sentence if a range's dash follows" {
  expect said("Seat 0A. M-0") == "seat 0am-0."
  expect said("2A. M - B/3") == "2am-b/3."
  expect said("9 a .m. - 11 a.m.") == "9am-11am."
}

test "a dot between A and M ends a sentence if no range follows, as any other stop does" {
  expect said("Seat 2A. M - B 3") == "seat two a. m b three."
  expect said("2:00 a . m -") == "two o'clock a. m."
  expect said("Seat 2A{each("..", ". .", "!", ".)")} M - 3") == "seat two a. m three."
}

const seat_rows =
  "p-end.wav,450,yes,P\na-end.wav,450,yes,A\nseat.wav,500,no,seat\n" + "lee.wav,500,no,Lee\n"

test "a seat and a gate that look like a range of times are held back" {
  expect verdict(each("Seat 2A. M - 3.", "Seat 2A. M. - 3."), seat_rows) == "record 2am-3."
}

test "a seat such as 2A ends its sentence before a name or a gate that makes no range" {
  (text, rest, total) = each(
    ("Seat 2A. M. Lee.", "m lee", "5 clips, 2202 ms"),
    ("Seat 2A. M 12.", "m twelve-end", "5 clips, 2450 ms"),
    ("Seat 2A. Gate M - 3.", "gate m three-end", "6 clips, 2884 ms"),
  )
  expect played(text, seat_rows) == "seat two a-end {rest}"
  expect verdict(text, seat_rows) == total
}

test "no ending is played inside \"2P. M.\" before a number" {
  text = "Flight KL12 will depart at 2P. M.{each(",", "")} 15 minutes."
  expect played(text, seat_rows) == "flight k l one two will-depart-at two p m fifteen minutes-end"
  expect verdict(text, seat_rows) == "11 clips, 5726 ms"
}
