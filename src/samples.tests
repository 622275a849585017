// Libraries and announcements for the other tests.
import ./blanks { Values }
import ./library { Clip, Library }

// The tests write a full stop after an ending, and after a word that ends a sentence.
pub fn with_stop(words: Str, is_ending: Bool) -> Text {
  if is_ending { "{words}." } else { words }
}

// A phrase that ends in a full stop is recorded as an ending. The clips are 0.wav, 1.wav and so on,
// and last 100 ms, 200 ms and so on.
pub fn library_of(phrases: [Text]) -> Library {
  var made = Library.new()
  for at, phrase in phrases {
    made.add(
      Clip.of("{at}.wav", u32(100 * (at + 1)), phrase, phrase.ends_with(".")) else panic("no words")
    )
  }

  made
}

const sample_clips: [u8] = embed "../examples/clips.csv"

// The clips of examples/clips.csv, and these rows after them.
pub fn sample_library(rows: Str = "") -> Library {
  text = sample_clips.utf8() else panic("the sample is UTF-8")
  library.from_csv(text + rows)
}

// The sample library, with a clip for "number", which it lacks, and these rows after it.
pub fn sample_library_with_number(rows: Str = "") -> Library {
  sample_library("number.wav,500,no,number\n{rows}")
}

// The sample library, with "John", "Kennedy", an "F" that's an ending, and these rows.
pub fn kennedy_library(rows: Str = "") -> Library {
  sample_library("john.wav,400,no,John\nkennedy.wav,600,no,Kennedy\nf-end.wav,450,yes,F\n{rows}")
}

// Chooses by a drawn number.
pub fn one_of(choices: [Text], pick: u8) -> Text { choices[pick % choices.size] }

pub type Capital = u8 where 'A' <= it <= 'Z'
pub type FlightDigits = Int where 0 <= it <= 9999
pub type PlaceDigits = Int where 0 <= it <= 999

// What's typed between the letters and the digits of a code.
pub table Separator | typed: Str {
  joined            | ""
  space             | " "
  hyphen            | "-"
}

// There are few words, so that generated clips often overlap.
pub type SampleWord = go | to | gate
pub data Said { word: SampleWord, ends_sentence: Bool }
pub type SamplePhrase = List<Said> where 1 <= it.size <= 3
pub type SampleClips = List<SamplePhrase> where it.size <= 10

pub fn typed(phrase: [Said]) -> Text {
  phrase.map(said => with_stop(said.word.name, said.ends_sentence)).join(" ")
}

pub const boarding = `Flight {flight} to {city} is now boarding at gate {gate}.`

pub fn values_of(pairs: [(Str, Str)]) -> Values {
  var values = Values.new()
  for (name, value) in pairs { values.set(name, value) }
  values
}

// The parts of an announcement with blanks. No two of them make a new blank by touching.
pub table Part | typed: Str | blank: Size? {
  first        | `{a}`      | 0
  first_again  | `{A}`      | 0
  second       | `{row_2}`  | 1
  space        | " "        | none
  stop         | ". "       | none
  dash         | "-"        | none
  gate         | "gate "    | none
  flight       | "Flight "  | none
  letter       | " B"       | none
  digit        | "5"        | none
  accented     | "Zürich"   | none
  open         | `{`        | none
  close        | `}`        | none
}

pub type Template = List<Part> where it.size <= 10

pub table SampleValue | entered: Str | kept: Str? {
  unset               | ""           | none
  wordless            | " - "        | none
  digit               | " 7 "        | "7"
  flight              | "BA249"      | "BA249"
  unrecorded          | "Oslo"       | "Oslo"
  half_recorded       | "5 Tromsø"   | "5 Tromsø"
  sentence            | "gate 5."    | "gate 5."
  braces              | `{a}`        | `{a}`
}

// The values of {a} and {row_2}.
pub type SampleValues = [SampleValue; 2]

pub fn values_from(sample: SampleValues) -> Values {
  values_of([("a", sample[0].entered), ("row_2", sample[1].entered)])
}

pub fn template_text(template: Template) -> Text { template.map(part => part.typed).join("") }

// What someone who had no blanks would type for this part.
pub fn Part.by_hand(self, values: SampleValues) -> Text {
  blank = @blank else return @typed
  values[blank].kept else @typed
}

pub fn typed_out(template: Template, values: SampleValues) -> Text {
  template.map(part => part.by_hand(values)).join("")
}

// Words that are read differently beside each other, and what may be typed between them.
pub const awkward_words: List<Text> = [
  "flight",
  "flights",
  "no",
  "No.",
  "and",
  "&",
  "BA",
  "ba",
  "AT",
  "U2",
  "ba12",
  "BA12",
  "B12",
  "12",
  "1234a",
  "14:35",
  "25:61",
  "2",
  "pm",
  "p.m.",
  "13pm",
  "Mr.",
  "J.",
  "U.S.",
  "-5",
  "10-20",
  ".",
  "é",
  "-",
  "–",
  "%",
  "2pm-3pm",
  "gate",
  "B",
  "am",
  "2nd",
  "3.5",
  "#",
  "=\u{338}",
  "\u{345}",
  "Flt.",
  "Nr.",
  "Nos.",
  "p m",
  "2p",
  "M",
  "M5",
  "P.M.S",
  "AM403",
  "K L",
  "K L12",
]

pub const awkward_marks: List<Text> = [
  " ", ", ", "; ", ": ", " (", ") ", " - ", ". ", "/", "", "'", ".",
]
