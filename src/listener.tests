// Draws whole announcements, and compares their expansion with what a listener would expect. The
// expected words follow README.md and NOTES.md, and share no code with the program.
import ./expansion
import ./samples { Capital, FlightDigits, Separator, one_of }
import ./summaries { said }

data Part { typed: Text, heard: Text }

fn plain(text: Str) -> Part { Part { typed: text, heard: text.lower_ascii() } }

fn Part.then(self, gap: Str, next: Part) -> Part {
  Part { typed: "{@typed}{gap}{next.typed}", heard: "{@heard} {next.heard}" }
}

const small_names = "zero one two three four five six seven eight nine ten eleven twelve thirteen "
  + "fourteen fifteen sixteen seventeen eighteen nineteen"

const tens_names = "zero ten twenty thirty forty fifty sixty seventy eighty ninety"

fn name_in(names: Str, place: Int) -> Text { names.words().list()[place] }

fn in_words(n: Int) -> Text {
  var words = List<Text>()
  if n >= 100 { words.push("{name_in(small_names, n / 100)} hundred") }
  if n % 100 >= 20 { words.push(name_in(tens_names, n % 100 / 10)) }

  last = if n % 100 < 20 { n % 100 } else { n % 10 }
  if last > 0 or n == 0 { words.push(name_in(small_names, last)) }
  words.join(" ")
}

fn by_character(code: Str) -> Text {
  code.lower_ascii().bytes
    .map(byte => if byte.is_digit() { name_in(small_names, byte - '0') } else { "{Char(byte)}" })
    .join(" ")
}

fn letter(capital: Capital?) -> Text {
  if capital is some(byte) { "{Char(byte)}" } else { "" }
}

// AM is a real airline, and has a case of its own so that it's often drawn.
type Airline =
  | letters(Capital, Capital, Capital?)
  | am
  | letter_and_digit(Capital)
  | digit_and_letter(Capital)
  | unnamed

data Flight { airline: Airline, separator: Separator, digits: FlightDigits, suffix: Capital? }

fn Airline.code(self) -> Text {
  match self {
    :letters(first, second, third) => letter(first) + letter(second) + letter(third)
    :am => "AM"
    :letter_and_digit(first) => "{letter(first)}2"
    :digit_and_letter(second) => "4{letter(second)}"
    :unnamed => ""
  }
}

fn Flight.written(self, airline: Str, gap: Str) -> Part {
  number = "{@digits}{letter(@suffix)}"
  Part { typed: "{airline}{gap}{number}", heard: by_character(airline + number) }
}

// A flight number that follows "flight" or "flights".
fn Flight.introduced(self) -> Part {
  airline = @airline.code()
  if airline is "" | "NO" | "OR" | "AND" { return @written(airline, "") }

  is_range = @separator is :hyphen and @airline is :letter_and_digit(_) | :digit_and_letter(_)
  @written(airline, if is_range { " " } else { @separator.typed })
}

// One that has to be known by its shape, so it's joined unless its airline can't be a word.
fn Flight.alone(self) -> Part {
  if @separator is :joined and @airline is :letters(_, _, _) | :am {
    return @written(@airline.code(), "")
  }

  @written("KL", @separator.typed)
}

type Hour = Int where 0 <= it <= 23
type Minute = Int where 0 <= it <= 59

fn past_the_hour(hour: Int, minute: Minute) -> Text {
  if minute < 10 {
    "{in_words(hour)} oh {in_words(minute)}"
  } else {
    "{in_words(hour)} {in_words(minute)}"
  }
}

fn clock_time(hour: Hour, minute: Minute, is_padded: Bool) -> Part {
  heard = if minute > 0 {
    past_the_hour(hour, minute)
  } else if hour == 0 {
    "midnight"
  } else {
    "{in_words(hour)} {if hour <= 12 { "o'clock" } else { "hundred" }}"
  }

  Part { typed: "{hour.zero_pad(if is_padded { 2 } else { 1 })}:{minute.zero_pad(2)}", heard }
}

table Meridiem      | am: Str | pm: Str {
  joined            | "am"    | "pm"
  spaced            | " am"   | " pm"
  capitals          | " AM"   | " PM"
  dotted            | " a.m." | " p.m."
  joined_and_dotted | "a.m."  | "p.m."
}

fn twelve_hour_time(hour: Hour, minute: Minute?, style: Meridiem) -> Part {
  on_dial = (hour + 11) % 12 + 1
  typed = if minute is some(past) { "{on_dial}:{past.zero_pad(2)}" } else { "{on_dial}" }
  heard = if minute is some(past) and past > 0 {
    past_the_hour(on_dial, past)
  } else {
    in_words(on_dial)
  }

  half = if hour < 12 {
    Part { typed: style.am, heard: "a m" }
  } else {
    Part { typed: style.pm, heard: "p m" }
  }

  Part { typed, heard }.then("", half)
}

type Count = Int where 0 <= it <= 999

fn number(n: Count) -> Part { Part { typed: "{n}", heard: in_words(n) } }

type Subject =
  | flight(Flight)
  | flight_number(Flight)
  | flights(Flight, Flight, Flight)
  | code(Flight)
  | clock(Hour, Minute, is_padded: Bool)
  | twelve_hour(Hour, Minute?, Meridiem)
  | gate(Count)
  | lettered_gate(Capital, Separator, Count)
  | seat(Count, Capital)
  | delay(Count)
  | city

// Returns the word that may lead up to a subject, and the subject itself.
fn Subject.phrase(self) -> (Str, Part) {
  match self {
    :flight(flight) => ("For", plain("flight").then(" ", flight.introduced()))
    :flight_number(flight) => ("On", plain("flight number").then(" ", flight.introduced()))
    :flights(first, second, third) => (
      "For",
      plain("flights")
        .then(" ", first.introduced())
        .then(", ", second.introduced())
        .then(" ", plain("and"))
        .then(" ", third.introduced()),
    )
    :code(flight) => ("On", flight.alone())
    :clock(hour, minute, is_padded) => ("At", clock_time(hour, minute, is_padded))
    :twelve_hour(hour, minute, style) => ("At", twelve_hour_time(hour, minute, style))
    :gate(n) => ("Gate", number(n))
    :lettered_gate(pier, separator, n) =>
      ("Gate", plain(letter(pier)).then(separator.typed, number(n)))
    :seat(row, place) => ("Seat", number(row).then("", plain(letter(place))))
    :delay(n) => ("About", number(n).then(" ", plain("minutes late")))
    :city => ("From", plain("Washington DC"))
  }
}

table Pause   | typed: Str | heard: Str {
  nothing     | " "        | " "
  comma       | ", "       | " "
  semicolon   | "; "       | " "
  stop        | ". "       | ". "
  exclamation | "! "       | ". "
}

data Clause { has_lead: Bool, subject: Subject, pause: Pause }
type Clauses = List<Clause> where 1 <= it.size <= 8

// "Seat 2A. M-3" is taken for a range of times. Returns the words of such a seat, and the range.
fn false_range(before: Clause, clause: Clause) -> (Text, Text)? {
  :seat(row, place) = before.subject else return none
  :lettered_gate('M', :hyphen, n) = clause.subject else return none
  if place is not 'A' | 'P' or before.pause is not :stop or clause.has_lead { return none }
  (before.subject.phrase().1.heard, "{row}{letter(place).lower_ascii()}m-{n}")
}

fn announcement(clauses: Clauses, is_shouted: Bool = false) -> Part {
  var typed = "", heard = "", needs_lead = false
  for at, clause in clauses {
    (lead, subject) = clause.subject.phrase()
    var part = if clause.has_lead or needs_lead { plain(lead).then(" ", subject) } else { subject }
    is_first = heard.is_empty() or heard.ends_with(". ")
    typed.add(
      if is_first { part.typed } else { part.typed.replace("{lead} ", "{lead.lower_ascii()} ") }
    )

    if clauses.get(at - 1) is some(before) and false_range(before, clause) is some((seat, range)) {
      heard = Text(heard.trim_suffix("{seat}. "))
      part.heard = range
    }

    // The dot of p.m. serves as the full stop.
    shares_dot = clause.pause is :stop and typed.ends_with(".")
    typed.add(if shares_dot { " " } else { clause.pause.typed })
    heard.add(part.heard + if shares_dot and is_shouted { " " } else { clause.pause.heard })

    // Without a word here, no reader could tell where this subject or sentence had ended.
    is_open_list = clause.subject is :flights(_, _, _) and clause.pause is :comma | :semicolon
    needs_lead = clause.pause is :nothing or shares_dot or is_open_list
  }

  if is_shouted { typed = typed.upper_ascii() }
  Part { typed, heard: "{heard.trim().trim_suffix(".")}." }
}

// Whole announcements

test "flight numbers, times and gates in whole sentences are said as a listener expects" (
  clauses: Clauses,
) {
  Part { typed, heard } = announcement(clauses)
  expect (typed, said(typed)) == (typed, heard)
}

test "a seat and then a gate are said as such, unless they look like a range of times" {
  seat = Subject.seat(2, each('A', 'P', 'B'))
  gate = Subject.lettered_gate(each('M', 'N'), each(Separator.all), 3)
  Part { typed, heard } = announcement([
    Clause { has_lead: true, subject: seat, pause: each(Pause.all) },
    Clause { has_lead: each(true, false), subject: gate, pause: :stop },
  ])
  expect (typed, said(typed)) == (typed, heard)
}

test "every gate number is said as a listener expects" {
  for n in 0..1000 {
    expect said("Gate {n} or B{n} now") == "gate {in_words(n)} or b {in_words(n)} now."
  }
}

test "capitals change nothing, except that a.m. and p.m. can't be seen to end a sentence" (
  clauses: Clauses,
) {
  Part { typed, heard } = announcement(clauses, is_shouted: true)
  expect (typed, said(typed)) == (typed, heard)
}

test "characters that aren't seen change no word, wherever they are" (
  clauses: Clauses,
  places: List<u16>,
) {
  Part { typed, heard } = announcement(clauses)
  unseen = each("\u{200b}", "\u{ad}", "\u{200e}\u{2060}", "\u{feff}")
  var pasted = ""
  for at, byte in typed.bytes {
    if places.any(place => place % typed.size == at) { pasted.add(unseen) }
    pasted.push_char(Char(byte))
  }

  expect (pasted, said(pasted)) == (pasted, heard)

  // Each word is still found where it was typed, from its first character to its last.
  expect expansion.expand(pasted).map(word => pasted[word.start..word.end].replace(unseen, ""))
    == expansion.expand(typed).map(word => Text(typed[word.start..word.end]))
}

// Times

test "every time of day is said as a listener expects, on either clock" {
  hour = each(0..24)
  for minute in 0..60 {
    for time in [
      clock_time(hour, minute, true),
      twelve_hour_time(hour, minute, Meridiem.all[minute % 5]),
    ] {
      expect said("BA12 at {time.typed}, gate 5") == "b a one two at {time.heard} gate five."
    }
  }
}

test "a time sounds the same however the letters of its am or pm are spaced" (
  hour: Hour,
  minute: Minute?,
) {
  time = twelve_hour_time(hour, minute, each(:joined, :spaced))
  spaced = time.typed.trim_suffix("m") + each(" m", ". m.", "\u{a0} m.", ".\nm")
  lead = each("at", "flight", "flights 1 and", "flight K L", "Washington DC")
  typed = "{lead} {each(spaced, spaced.upper_ascii())} today"
  expect (typed, said(typed)) == (typed, "{said(lead).trim_suffix(".")} {time.heard} today.")
}

test "a time whose M has its own dot sounds like any other, whatever number follows it" (
  hour: Hour,
  minute: Minute?,
  n: Count,
) {
  time = twelve_hour_time(hour, minute, each(:joined, :spaced))
  start = time.typed.trim_suffix("m")
  dotted = "{each(start, start.upper_ascii())}{each(". ", ".\u{a0}\n")}{each("m", "M")}."
  (pause, stop) = each((" ", ""), (", ", ""), ("; ", ""), (" (", ""), (". ", "."), ("! ", "."))
  for next in [number(n), clock_time(n % 24, n % 60, false), number(n).then("", plain("C"))] {
    typed = "at {dotted}{pause}{next.typed}"
    expect (typed, said(typed)) == (typed, "at {time.heard}{stop} {next.heard}.")
  }
}

test "no time of day repeats the word that's typed after it" {
  time = clock_time(each(0..24), each(0, 30), each(true, false))
  word = each("o'clock", "O’Clock", "midnight", "noon", "hours")
  key = word.lower_ascii().replace("’", "'")
  expected = if not time.heard.ends_with(key) {
    "{time.heard} {key}"
  } else if key == "midnight" {
    "twelve midnight"
  } else {
    time.heard
  }

  expect said("at {time.typed} {word} today") == "at {expected} today."
  expect said("at {time.typed}. {word}") == "at {time.heard}. {key}."
}

test "the word before a time isn't taken for an airline" {
  expect said("THE FLIGHT AT 2 PM") == "the flight at two p m."
  expect said("FLIGHTS 10 AND 20 AT 2 PM") == "flights one zero and two zero at two p m."
  expect said("FLIGHT BA 2. AM I LATE") == "flight b a two. am i late."
}

// Flight numbers

test "every flight number is spelled, however it's introduced" (first: Flight, second: Flight) {
  part = if each(true, false) {
    lead = each(
      plain("flight number"),
      plain("flight #"),
      Part { typed: "Flight No.", heard: "flight number" },
      Part { typed: "Flight Nr.", heard: "flight nr" },
      Part { typed: "Flt.", heard: "flt" },
    )

    lead.then(" ", first.introduced())
  } else {
    lead = each(
      plain("flights"),
      plain("flight numbers"),
      plain("Flights numbers"),
      plain("flights #"),
      Part { typed: "Flight Nos.", heard: "flight nos" },
    )

    lead
      .then(each(" ", ": "), first.introduced())
      .then(" ", plain(each("and", "or")))
      .then(" ", second.introduced())
  }

  expect (part.typed, said(part.typed)) == (part.typed, "{part.heard}.")
}

// What's typed after one of an airline's letters.
table Spacing | typed: Str {
  space       | " "
  dot         | "."
  both        | ". "
  no_break    | "\u{a0} "
}

type SpacedLetters = List<(Capital, Spacing)> where 2 <= it.size <= 3

data SpacedFlight {
  letters: SpacedLetters,
  is_joined: Bool,
  digits: FlightDigits,
  suffix: Capital?,
}

fn spaced_airline(letters: SpacedLetters) -> Part {
  Part {
    typed: letters.map(((capital, spacing)) => letter(capital) + spacing.typed).join(""),
    heard: by_character(letters.map(((capital, _)) => letter(capital)).join("")),
  }
}

fn SpacedFlight.written(self) -> Part {
  (airline, number) = (spaced_airline(@letters), "{@digits}{letter(@suffix)}")
  typed = if @is_joined {
    airline.typed.replace("\u{a0}", "").trim().trim_suffix(".")
  } else {
    airline.typed
  }

  Part { ..airline, typed }.then("", Part { typed: number, heard: by_character(number) })
}

fn expect_heard(part: Part) {
  for typed in [part.typed, part.typed.lower_ascii()] {
    expect (typed, said(typed)) == (typed, "{part.heard}.")
  }
}

test "a flight number is spelled, however its airline's letters are spaced" (flight: SpacedFlight) {
  (typed, heard) = each(
    ("Flight ", "flight"),
    ("flight number ", "flight number"),
    ("flight # ", "flight #"),
    ("flight #", "flight #"),
    ("Flight No. ", "flight number"),
    ("Flight No.", "flight number"),
    ("Flight No ", "flight number"),
    ("Flight Nr. ", "flight nr"),
    ("Flt. ", "flt"),
  )

  expect_heard(Part { typed, heard }.then("", flight.written()).then(", ", number(40)))
}

type SpacedFlights = List<SpacedFlight> where 2 <= it.size <= 4

test "each flight of a list is spelled, however its airline's letters are spaced" (
  flights: SpacedFlights,
) {
  (no, has_and) = (each("", "No ", "No. "), each(true, false))
  var list = plain("Flights")
  for at, flight in flights {
    if at > 0 {
      list = if has_and {
        list.then(" ", plain("and"))
      } else {
        Part { ..list, typed: "{list.typed}," }
      }
    }

    Part { typed, heard } = flight.written()
    list = list.then(" {no}", Part {
      typed,
      heard: if no.is_empty() { heard } else { "number {heard}" },
    })
  }

  expect_heard(list)
}

test "a range of flights keeps its dash, however their airlines' letters are spaced" (
  flights: SpacedFlights,
) {
  range = flights
    .map(flight => SpacedFlight { ..flight, is_joined: true }.written().typed)
    .join(each("-", " - ", " – "))
  closed_up = range.replace(" ", "").replace(".", "")
  lead = each("Flight", "Flights", "Flight No.", "Flights 10 and")
  heard = said("{lead} {range} today").replace(".", "")
  expect (range, heard) == (range, said("{lead} {closed_up} today").replace(".", ""))
  expect heard.count("-") == flights.size - 1
}

test "spaced letters change no number but a flight's" (letters: SpacedLetters, n: Count) {
  (lead, gap, rest) = each(
    ("door", " ", number(n)),
    ("flight to", " ", number(n)),
    ("flight X Y", " ", number(n)),
    ("flight", each(", ", "; "), number(n)),
    ("flight", " ", number(n).then(" ", plain("minutes"))),
    ("flight", " ", clock_time(n % 24, n % 60, false)),
    ("flight", " ", twelve_hour_time(n % 24, none, each(Meridiem.all))),
  )

  airline = spaced_airline(letters)
  expect_heard(
    plain(lead).then(" ", Part { ..airline, typed: airline.typed.trim() }).then(gap, rest)
  )
}

// Each of these leads a reader to expect a flight number, if a number comes next.
fn flight_lead(flight: Flight) -> Part {
  each(
    plain("this flight"),
    plain("in").then("-", plain("flight")),
    plain("FLIGHT IS"),
    plain("FLIGHTS ARE"),
    plain("Washington DC"),
    plain("flights").then(" ", flight.introduced()),
    plain("flights").then(" ", flight.introduced()).then(" ", plain("and")),
  )
}

test "a length of time is said as an amount, whatever comes before it" (flight: Flight, n: Count) {
  unit = plain(each("minutes", "MINUTE", "mins", "hours", "hr"))
  Part { typed, heard } = flight_lead(flight).then(each(" ", ", ", " ("), number(n).then(" ", unit))
  expect (typed, said(typed)) == (typed, "{heard}.")
}

test "a number with a word joined to it is never spelled, even after a flight" (
  flight: Flight,
  n: Count,
) {
  amount = plain("{n}{each("st", "TH", "min", "kg")}")
  Part { typed, heard } = flight_lead(flight).then(each(" ", ", ", " ("), amount)
  expect (typed, said(typed)) == (typed, "{heard}.")
}

// Abbreviations

// Phrases that have a dot in them, and can be anywhere in a sentence.
type Dotted =
  | described(Hour, Minute?, is_joined: Bool)
  | placed(Hour, Minute?, is_joined: Bool)
  | name(Capital, Capital)
  | shortened

fn dotted_time(hour: Hour, minute: Minute?, is_joined: Bool) -> Text {
  twelve_hour_time(hour, minute, if is_joined { :joined_and_dotted } else { :dotted }).typed
}

fn Dotted.typed(self, pick: u8) -> Text {
  match self {
    :described(hour, minute, is_joined) => {
      article = one_of(["the", "The", "your", "our", "a"], pick)
      flight = one_of(["London flight", "Air France flight", "BA249", "service"], pick)
      "{article} {dotted_time(hour, minute, is_joined)} {flight}"
    }
    :placed(hour, minute, is_joined) => "at {dotted_time(hour, minute, is_joined)} "
      + one_of(["Monday", "Sunday", "GMT", "London time", "(Eastern Time)", "today"], pick)
    :name(first, second) => one_of(
      [
        "passenger John {letter(first)}. Lee",
        "Mrs. Ann {letter(first)}. {letter(second)}. Lee",
        "passengers {letter(first)}. Lee and {letter(second)}. Roy",
        "Capt. {letter(first)}. Lee, {letter(second)}. Roy & {letter(first)}. Kay",
      ],
      pick,
    )
    :shortened => one_of(
      [
        "approx. 15 mins. later",
        "Ft. Lauderdale Intl. airport",
        "Mt. Cook",
        "Sgt. Lee Jr. too",
        "gels etc. too",
        "Flt. BA12",
      ],
      pick,
    )
  }
}

type DottedSentence = List<(Dotted, u8)> where 1 <= it.size <= 3

test "a sentence is heard as one, whatever abbreviations it has" (phrases: DottedSentence) {
  sentence = phrases.map(((phrase, pick)) => phrase.typed(pick)).join(each(" ", ", ", " and "))
  typed = "{sentence}. Thank you."
  text = each(typed, typed.upper_ascii())
  heard = said(text)
  expect (text, heard.count(".")) == (text, 2) and heard.ends_with(". thank you.")
}

test "a sentence that ends with a time, a place's letter or \"etc.\" still ends" {
  first = each(
    "We board at 2 p.m.",
    "The gate shuts at 2:30p.m.",
    "No gels etc.",
    "Passenger J. Lee to gate B.",
    "Passengers, gate B.",
    "Passengers to A or B..",
    "Mr. Lee, Terminal B.",
    "Ask Mr. Lee. Gate B.",
  )
  expect said("{first} {each("Thank you", "A bus is here")}").starts_with(said(first))
}
