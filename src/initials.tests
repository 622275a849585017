// Letters with a dot after them, taken from the typed text to the plan.
import unicode
import ./expansion
import ./library { Library }
import ./samples { Capital, kennedy_library, library_of, one_of, with_stop }
import ./summaries { asked_for, clips_heard, outcome_of, played, said, verdict, verdict_from }

// Examples

fn kennedy_verdict(text: Str, added_rows: Str = "") -> Text {
  verdict_from(kennedy_library(added_rows), text)
}

test "no ending is played at the dot of an initial, or asked for there" {
  expect kennedy_verdict("Flight BA249 to John F. Kennedy is now boarding.") == "record f"
  expect kennedy_verdict("Would J. R. Smith please proceed to gate 5.") == "record would j r smith"
}

test "a clip of a name says it, whether the clip or the text has the dot" {
  listed = each("John F Kennedy", "John F. Kennedy")
  name = each("John F. Kennedy", "John F Kennedy", "john f. kennedy")
  text = "Flight BA249 to {name} is now boarding."
  expect kennedy_verdict(each(text, text.upper_ascii()), "jfk.wav,1100,no,{listed}")
    == "9 clips, 5408 ms"
}

test "the letter of a gate or a terminal ends its sentence" {
  expect kennedy_verdict("Please proceed to gate F. Thank you.") == "3 clips, 2908 ms"
  expect kennedy_verdict("Please proceed to gate 14F. Thank you.") == "4 clips, 3632 ms"
  expect kennedy_verdict("Please proceed to Terminal F. Thank you.") == "record terminal"
  expect kennedy_verdict("Please proceed to gate {each("No.", "number")} F. Thank you.")
    == "record number"
}

test "a letter after no place needs two dots, \"!\" or the text's end to end a sentence" {
  expect kennedy_verdict("Please proceed to F.") == "2 clips, 1696 ms"
  expect kennedy_verdict("Please proceed to F{each("..", "!")} Thank you.") == "3 clips, 2618 ms"
  expect kennedy_verdict("Please proceed to F. Thank you.") == "record f"
  expect kennedy_verdict("Please proceed to gate, F. Kennedy.") == "record f"
}

// Drawn names

type Letter = ascii(Capital) | accented | with_separate_accent | cyrillic

fn Letter.typed(self) -> Text {
  match self {
    :ascii(byte) => "{Char(byte)}"
    :accented => "É"
    :with_separate_accent => "E\u{301}"
    :cyrillic => "Ж"
  }
}

fn in_each_case(text: Str) -> Text { each(Text(text), unicode.lower(text), unicode.upper(text)) }

// An initial can follow any of these.
const leads: List<Text> = [
  "",
  "Would ",
  "Flight BA249 to John ",
  "Mr. ",
  "passenger ",
  "Lee and ",
  "Lee&",
  "Jean-",
  "Lee, ",
  "(",
  "for \"",
  "Thank you. ",
  "flight ",
  "at 2 pm ",
  "gate 5 ",
  "gate B ",
  "gate, ",
  "gate: ",
  "gate - ",
  "gate (",
  "To the gate. ",
  "Southgate ",
  "number ",
  "gate, number ",
  "gate number, ",
  "gate no ",
  "gate, No. ",
  "gate No., ",
  "terminal No. ",
  "No. ",
]

const spaces: List<Text> = [" ", "  ", "\u{a0}", "\n", "\u{200b} ", "-", ") "]

const surnames: List<Text> = [
  "Kennedy", "de Gaulle", "O'Hare", "Hall", "on flight 249", "Thank you",
]

type Initials = List<(Letter, u8)> where 1 <= it.size <= 3
data Mention { lead: u8, initials: Initials, surname: u8 }

fn Mention.typed(self, dot: Str) -> Text {
  initials = @initials.map(((letter, space)) => letter.typed() + dot + one_of(spaces, space))
  one_of(leads, @lead) + initials.join("") + one_of(surnames, @surname)
}

test "no ending is played at an initial or asked for there, wherever the name is" (
  mention: Mention,
) {
  text = in_each_case(mention.typed("."))
  words = expansion.expand(text)
  end = words.size - expansion.expand(one_of(surnames, mention.surname)).size
  start = end - mention.initials.size

  // With each word recorded both ways, an ending is played wherever it may be.
  both_ways = library_of(words.flat_map(word => [word.text, "{word.text}."]))
  played = clips_heard(outcome_of(both_ways, text))
  expect (text, played[start..end].filter(clip => clip.ends_with("."))) == (text, [])

  // With each recorded only as an ending, the initials have to be asked for, and not as endings.
  asked = asked_for(outcome_of(library_of(words.map(word => "{word.text}.")), text))
  expect not asked.is_empty() and asked.all(phrase => not phrase.ends_with("."))

  // With nothing recorded, the whole name is in one phrase.
  phrases = asked_for(outcome_of(Library.new(), text))
  expect phrases[phrases.size - 1].ends_with("{words[start..].map(word => word.text).join(" ")}.")
}

test "a name is planned the same without its dots, and recording what's asked for is enough" (
  mention: Mention,
  picks: List<(u8, Bool)>,
) {
  (dotted, plain) = (mention.typed("."), mention.typed(""))
  words = expansion.expand(plain)
  recorded = picks.map(((at, is_ending)) => with_stop(words[at % words.size].text, is_ending))
  with_dots = outcome_of(library_of(recorded), dotted)
  without = outcome_of(library_of(recorded), plain)
  expect (dotted, clips_heard(without)) == (dotted, clips_heard(with_dots))
  expect (dotted, asked_for(without)) == (dotted, asked_for(with_dots))
  expect outcome_of(library_of(recorded + asked_for(with_dots)), dotted) is :ready(_)
}

test "one clip says a name, with or without the dots in either" (mention: Mention) {
  (listed, text) = (mention.typed(each(".", "")), mention.typed(each(".", "")))
  clips = clips_heard(outcome_of(library_of([listed]), text))
  expect (listed, text, clips.size) == (listed, text, 1)
}

// Letters that end a sentence

// Returns whether "Thank you" would begin a new sentence after this text.
fn is_closed(text: Str) -> Bool {
  words = expansion.expand(in_each_case("{text} Thank you"))
  words[words.size - 3].ends_sentence
}

test "anything but a single dot ends a sentence after a letter, as does the end of the text" (
  lead: u8,
  letter: Letter,
) {
  text = one_of(leads, lead) + letter.typed()
  expect is_closed(text + each("..", "...", ". .", "!", "?", ".!", "…", ").", " ."))
  expect expansion.expand(text + each(".", ". ", ".)")).last()?.ends_sentence == true
}

const listed_places = "Gate Seat Row Zone Group Terminal Pier Concourse Hall"

test "one dot ends a sentence after the letter of a place" (letter: Letter) {
  place = each(listed_places.words().list()) + each("", "s")
  text = "Go to {place}{each(" ", " \u{a0}\n", " number ")}{letter.typed()}."
  expect is_closed(text)
}

test "one dot ends a sentence after a gate's or a seat's letter, unless a comma follows" (
  letter: Capital,
) {
  lead = each("gate ", "gate No. ", "Gates No.", "seat No.  ", "seats No. ")
  expect is_closed("{lead}{Char(letter)}.") and not is_closed("{lead}{Char(letter)}.,")
}

test "one dot ends a sentence after a place's letter, whatever name comes before it" (
  mention: Mention,
) {
  name = mention.typed(each(".", "")).trim_suffix(each("", one_of(surnames, mention.surname)))
  expect (name, is_closed("{name} Gate F.")) == (name, true)
}

test "one dot ends a sentence after a letter that's only part of a word" {
  expect is_closed(each("seat 14F.", "It's John's.", "It's 20°C.", "gates A/B."))
}

test "a place that's a name after a title or \"passenger\" can have an initial" {
  name = each("Mr. Hall J. Lee", "Passenger Hall J. Lee")
  expect expansion.expand(name).count(word => word.ends_sentence) == 1
}

// Initials that include A.M. or P.M.

const jansen_rows = "passenger.wav,600,no,Passenger\nj.wav,318,no,J\njansen.wav,600,no,Jansen\n"
  + "m-end.wav,450,yes,M\n"

test "no ending is played after initials that include A.M. or P.M." {
  (initials, letters, total) = each(
    ("J.A.M.", "j a m", "7 clips, 4322 ms"),
    ("J.P.M.", "j p m", "7 clips, 4322 ms"),
    ("A.M.", "a m", "6 clips, 4004 ms"),
    ("P.M.", "p m", "6 clips, 4004 ms"),
  )
  text = "Passenger {initials} Jansen, please proceed to gate 5."
  expect played(text, jansen_rows) == "passenger {letters} jansen please-proceed-to-gate five-end"
  expect verdict(text, jansen_rows) == total
}

test "no ending is played after the initials A.M. if a number and a comma come first" {
  expect played("At gate 5, A.M. Jansen.", jansen_rows) == "at gate five a m jansen"
  expect verdict("At gate 5, A.M. Jansen.", jansen_rows) == "6 clips, 2596 ms"
}

test "the p.m. of a time can end a sentence" {
  text = "Flight KL12 will depart at {each("2 p.m.", "2p.m.", "two p.m.")} Thank you."
  expect played(text, jansen_rows).ends_with("two p m-end thank-you-end")
  expect verdict(text, jansen_rows) == "10 clips, 5308 ms"
}

// With so few letters, A.M. and P.M. often come up.
type Clocklike = a | p | m | j
type Joined = List<Clocklike> where 2 <= it.size <= 4

test "initials with no spaces sound as they do with spaces for their dots, unless they're a time's" (
  letters: Joined,
  surname: u8,
) {
  initials = letters.map(letter => "{letter.name.upper_ascii()}.").join("")
  (lead, name) = (leads[each(0..leads.size)], one_of(surnames, surname))
  if lead == "gate 5 " and initials is "A.M." | "P.M." { return }

  text = "{lead}{initials} {name}"
  spaced = said(initials.replace(".", " ") + name)
  expect (text, said(text).last_bytes(spaced.size)) == (text, spaced)
}

const numbers: List<Text> = [
  "5", "45", "1,200", "2:30", "2.30", "１０", "2 - 3", "2 -3", "gate No.5", "two", "Twelve",
  "two oh five", "ten-thirty", "nine hundred", "9 o'clock", "nine O’Clock", "noon", "midnight",
]

test "a.m. or p.m. can end a sentence just when it's alone and straight after a number or a time" {
  (number, letters) = (numbers[each(0..numbers.size)], each("a.m.", "P.M."))
  (text, is_time) = each(
    ("{number} {letters}", true),
    ("{number} ({letters}", true),
    ("{number}{each(",", ";", ".", "!")} {letters}", false),
    ("{number} {each("J.", "J ", "and ", "B12 ", "14C ")}{letters}", false),
  )
  expect (text, said("{text} Jansen").ends_with("m. jansen.")) == (text, is_time)
}
