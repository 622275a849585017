// Ranges of every kind, taken from the typed text to the plan.
import ./expansion
import ./library { Clip, Library }
import ./planning
import ./samples { one_of }
import ./summaries { played, said, verdict, verdict_from }

// Examples

test "a range is held back until it's recorded, however its dash is typed" {
  range = each("10 - 15", "10-15", "10- 15", "10 -15", "10 – 15")
  text = "Flight BA249 is delayed by {range} minutes."
  expect verdict(text) == "record 10-15"
  expect verdict(text, "range.wav,900,no,10-15") == "9 clips, 5382 ms"
}

test "a range of gates is held back until it's recorded" {
  text = "Please proceed to gate {each("B10-B12", "B10 - B12")}."
  expect verdict(text) == "record b10-b12."
  expect verdict(text, "range.wav,900,yes,b10-b12") == "2 clips, 2436 ms"
}

test "a range of times is held back until it's recorded" {
  (range, words) =
    each(("2pm-3pm", "2pm-3pm"), ("2 pm - 3 pm", "2pm-3pm"), ("14:05 - 14:30", "14:05-14:30"))
  text = "Flight BA249 will depart at {range}."
  expect verdict(text) == "record {words}."
  expect verdict(text, "range.wav,900,yes,{words}") == "8 clips, 4634 ms"
}

test "a range of times is held back if its pm is spaced" {
  expect verdict("Flight KL12 will depart at 2 p. m. - 3 p. m.") == "record 2pm-3pm."
  expect verdict("Flight KL12 is delayed until 2 p m - 3 pm.") == "record 2pm-3pm."
}

test "a range of times is held back if dotted capitals touch its hour" {
  range = each("9A. M. - 11 AM.", "9a. M. – 11 A. M.", "9A. M-11 am.")
  expect verdict("Flight KL12 will depart at {range}") == "record 9am-11am."
  expect verdict("At 1 - 2P. M. - 3 PM.") == "record 1-2pm-3pm."

  (text, row) = ("Flight KL12 will depart at 2P. M. - 3 P. M.", "range.wav,900,yes,2pm-3pm")
  expect played(text, row) == "flight k l one two will-depart-at range"
  expect verdict(text, row) == "7 clips, 4084 ms"
}

test "a range keeps what would change its meaning" {
  expect said("2 - 3 p.m. today") == "2-3pm today."
  expect said("2 p.m. - 3 p.m. Go") == "2pm-3pm. go."
  expect said("rows 1 - 5&10 - 15") == "rows 1-5 and 10-15."
  expect said("gate 5. - 10 more") == "gate 5.-10 more."
  expect said("-10 - -5") == "-10-−5."
  expect said("rows 1 - 5. Am I?") == "rows 1-5. am i."
}

test "a range with \"to\" can be said, and other dashes aren't spoken" {
  expect verdict("Flight BA249 is delayed by 10 to 15 minutes.") == "11 clips, 5958 ms"
  expect verdict("Please proceed to gate 5 - thank you.") == "3 clips, 2950 ms"
  expect played("gate B 10 - B 12") == "gate b ten b twelve-end"
  expect verdict("Flight BA-249 is now boarding.") == "7 clips, 3932 ms"
}

test "an a.m. that doesn't follow a digit makes no range, so its dash is silent" {
  expect verdict_from(Library.new(), "9 o'clock a.m. - 11 a.m.")
    == "record nine o'clock a m eleven a m."
  expect verdict_from(Library.new(), "9 a.m. to 11 a.m.") == "record nine a m to eleven a m."
}

// Drawn ranges

// What a side of a range may be, and how it's listed to be recorded.
table Side     | typed: Str   | listed: Str {
  number       | "10"         | "10"
  thousands    | "1,200"      | "1,200"
  ordinal      | "14th"       | "14th"
  gate         | "B12"        | "b12"
  seat         | "14C"        | "14c"
  flight       | "BA249"      | "ba249"
  clock        | "14:05"      | "14:05"
  joined_pm    | "2pm"        | "2pm"
  spaced_pm    | "2 PM"       | "2pm"
  dotted_am    | "9:30 a.m."  | "9:30am"
  split_pm     | "2 p m"      | "2pm"
  split_dotted | "9:30 A. M." | "9:30am"
  half_joined  | "2P M"       | "2pm"
  half_dotted  | "9a. m."     | "9am"
  decimal_pm   | "2.30 pm"    | "2.30pm"
  percent      | "5%"         | "5%"
  price        | "$5"         | "$5"
  degrees      | "20°C"       | "20°c"
  date         | "12/03"      | "12/03"
  other_script | "１０"       | "１０"
}

table Dash | typed: Str {
  hyphen   | "-"
  double   | "--"
  en       | "–"
  em       | "—"
  figure   | "‒"
}

table Space | typed: Str {
  nothing   | ""
  one       | " "
  several   | "  "
  no_break  | "\u{a0}"
  new_line  | "\n"
}

data Link { before: Space, dash: Dash, after: Space, side: Side }
type Links = List<Link> where 1 <= it.size <= 3

fn is_ready(library: Library, text: Str) -> Bool {
  planning.plan(library, text).outcome is some(:ready(_))
}

fn record(edit library: Library, phrase: Str) {
  library.add(Clip.of("clip.wav", 1, phrase, false) else panic("no words"))
}

test "a range is one word, which only a clip of that range can say" (first: Side, links: Links) {
  var typed = Text(first.typed), listed = Text(first.listed), library = Library.new()
  record(edit library, first.typed)
  for link in links {
    typed.add("{link.before.typed}{link.dash.typed}{link.after.typed}{link.side.typed}")
    listed.add("-{link.side.listed}")
    record(edit library, link.side.typed)
  }

  lead = each("gate", "flight", "at")
  text = "{lead} {typed} today"
  record(edit library, lead)
  record(edit library, "today")
  expect not is_ready(library, text)

  words = expansion.expand(text)
  expect words.map(word => word.text) == [lead, listed, "today"]
  expect text[words[1].start..words[1].end] == typed.trim_suffix(".")

  record(edit library, listed)
  expect is_ready(library, text)
}

// What's typed after a letter of am or pm.
data LetterGap { before_dot: Space?, last: Space }

fn LetterGap.typed(self) -> Text {
  (if @before_dot is some(space) { "{space.typed}." } else { "" }) + @last.typed
}

data Time {
  has_minutes: Bool,
  is_pm: Bool,
  capitals: [Bool; 2],
  before: Space,
  between: LetterGap,
  after: LetterGap,
}

fn Time.number(self) -> Str {
  if @has_minutes { "11:30" } else { "9" }
}

fn Time.typed(self) -> Text {
  first = in_case(if @is_pm { "p" } else { "a" }, @capitals[0]) + @between.typed()
  "{@number()}{@before.typed}{first}{in_case("m", @capitals[1])}{@after.typed()}"
}

fn in_case(letter: Str, is_capital: Bool) -> Text {
  if is_capital { letter.upper_ascii() } else { letter }
}

// A range keeps a stop, which is any dot after the M that isn't its own, as in "pm." and "p m .".
fn Time.listed(self) -> Text {
  has_stop =
    @after.before_dot is some(space) and (space is not :nothing or @between.typed().is_empty())
  "{@number()}{if @is_pm { "pm" } else { "am" }}{if has_stop { "." } else { "" }}"
}

type TimesAndDashes = List<(Time, Dash, Space)> where 1 <= it.size <= 3

test "a dash after a time is kept, however its letters are spaced, dotted or capitalized" (
  times: TimesAndDashes,
) {
  var typed = "", listed = ""
  for (time, dash, space) in times {
    typed.add("{time.typed()}{dash.typed}{space.typed}")
    listed.add("{time.listed()}-")
  }

  lead = each("at", "seat", "flight")
  for last in Side.all {
    text = "{lead} {typed}{last.typed}"
    expect (text, said(text)) == (text, "{lead} {listed}{last.listed}.")
  }
}

const punctuation: List<Text> = ["", " ", ",", ".", "!", "…", "(", ")", "\"", "-", "–", " - "]
type Marks = List<u8> where it.size <= 3

fn marks(picks: Marks) -> Text { picks.map(pick => one_of(punctuation, pick)).join("") }

test "whatever is typed around a dash between numbers, it's kept, and can be recorded" (
  left: Side,
  before: Marks,
  dash: Dash,
  after: Marks,
  right: Side,
) {
  words = expansion.expand("{left.typed}{marks(before)}{dash.typed}{marks(after)}{right.typed}")
  expect words.size == 1
  word = words[0].text
  expect word.starts_with(left.listed) and word.has('-') and word.ends_with(right.listed)
  expect expansion.expand(word).map(again => again.text) == [word]
}

test "a dash with no digit on one side is no more than a space" (side: Side, dash: Dash) {
  other = each("gate", "B", "ten", "&")
  (left, right) = each((side.typed, other), (other, side.typed))
  expect said("{left} {dash.typed} {right}") == said("{left} {right}")
}
