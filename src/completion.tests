import ./expansion
import ./planning
import ./samples { Said, SampleClips, library_of, one_of, typed, values_of, with_stop }
import ./summaries { written_out }

const phrases: List<Text> = [
  "Please proceed to gate",
  "please proceed to",
  "Paris",
  "gate 12",
  "gate",
  "Gate",
  "gate.",
  "Stop. Go back",
]

// Returns the text that each offer would leave. A bar stands for the cursor.
fn completed(text: Str, recorded: [Text] = phrases, values: [(Str, Str)] = []) -> List<Text> {
  (before, some(after)) = text.cut('|') else panic("there's no cursor")
  clips = library_of(recorded).clips
  Phrasebook.new(clips).offers(before, after).map(offer => {
    inserted = insertion(clips[offer.clip], before, offer.start, after, values_of(values))
      else return "refused"
    before[..offer.start] + inserted + after
  })
}

test "longer matches come first, and each phrase is offered once" {
  expect completed("Please p|")
    == ["Please proceed to ", "Please proceed to gate ", "Please Paris "]
  expect completed("to g|") == ["to gate ", "to gate. ", "to gate 12 "]
}

test "a number is completed as it's typed" { expect completed("GATE 1|") == ["Gate 12 "] }

test "a word that's been typed as far as a mark inside it is completed" {
  expect completed("nine o{each("'", "’")}|", ["o'clock", "gate"]) == ["nine o'clock "]
  expect completed("at 14:|", ["14:05"]) == ["at 14:05 "]
  expect completed("at 2 p.|", ["2 p.m"]) == ["at 2 p.m "]
  expect completed("1,|", ["1,200", "1, 2"]) == ["1,200 ", "1, 2 "]
}

test "a range is completed at any point, however its dash is typed" {
  range = each("10-15", "B10-B12", "2 pm - 3 pm")
  expect completed("rows {range[..each(0..=range.size)]}|", ["rows {range}"]) == ["rows {range} "]
  expect completed("{each("10 - 1", "10 -1", "10–1")}|", ["10-15", "12"]) == ["10-15 "]
}

test "a range is offered once, and beside a list of the same numbers" {
  expect completed("gates|", ["gates 1-2", "gates 1, 2", "gates 1 – 2"])
    == ["gates 1, 2 ", "gates 1-2 "]
}

test "a finished phrase leads on to longer ones, or else to any" {
  expect completed("please proceed to |") == ["Please proceed to gate "]
  expect completed("Paris |").size == 7 and completed("|").size == 7
  expect completed("Paris.|", ["gate"]) == ["Paris. gate "]
}

test "a phrase is only offered if its sentence ends match what's typed" {
  expect completed("stop. go|") == ["Stop. Go back "]
  expect completed("stop go|").is_empty() and completed("please. pr|").is_empty()
}

test "a name is completed at any point, with or without the dots of its initials" {
  (listed, name) = (each("J. R. Smith", "J R Smith"), each("J. R. Smith", "J R Smith"))
  expect completed("Would {name[..each(1..name.size)]}|", [listed]) == ["Would {listed} "]
}

test "a phrase in which a letter ends a sentence is completed at any point" {
  phrase = each("gate F. Go", "gate No. F. Go", "plan B.. Go")
  expect completed("{phrase[..each(1..phrase.size)]}|", [phrase]) == ["{phrase} "]
}

test "nothing is offered for an unknown word, or inside one" {
  expect completed("Rome|").is_empty() and completed("Pa|ris").is_empty()
}

test "the text after the cursor is kept apart, and no full stop is doubled" {
  expect completed("g|. Paris", ["gate."]) == ["gate. Paris"]
  expect completed("g| Paris", ["gate."]) == ["gate. Paris"]
  expect completed("to |Paris", ["gate"]) == ["to gate Paris"]
}

test "an accepted offer leaves a text that ends with a clip's words" (
  clips: SampleClips,
  said: List<Said>,
  partial: u8,
) {
  recorded = clips.map(clip => typed(clip))
  for text in completed("{typed(said)} {"gate"[..partial % 5]}|", recorded) {
    expect recorded.any(phrase => text.ends_with("{phrase} "))
  }
}

test "a phrase is kept apart from a closing apostrophe" {
  expect completed("passengers'|", ["gate"]) == ["passengers' gate "]
  expect completed("say '|'", ["gate"]) == ["say 'gate'"]
}

test "a phrase is refused where its clip couldn't say it" {
  (text, phrase) = each(
    ("This flight, |", "10 seats left"),  // would be "one zero seats left"
    ("Flight BA 1|", "12"),
    ("rows 10 - |", "15"),
    ("at -|", "5"),
    ("at 1|:30", "12"),
    ("g|, please", "gate."),  // a dot before a comma ends no sentence
    ("at | thank you", "2 p.m."),
    ("to | Thank you", "F."),  // would be an initial
  )
  expect completed(text, [phrase]) == ["refused"]
}

test "a delay is accepted after a flight" {
  expect completed("This flight, |", ["10 minutes late"]) == ["This flight, 10 minutes late "]
}

// Many of these would be read differently beside some of the fragments below.
table Recording | written: Str | spoken: Str {
  word          | "gate"       | "gate"
  two_sentences | "Stop. Go"   | "stop. go"
  flight        | "flight"     | "flight"
  number        | "12"         | "twelve"
  delay         | "10 minutes" | "ten minutes"
  gate          | "gate B12"   | "gate b twelve"
  flight_number | "BA12"       | "b a one two"
  airline       | "BA"         | "ba"
  clock         | "14:05"      | "fourteen oh five"
  dotted_time   | "2 p.m"      | "two p m"
  am            | "am I"       | "am i"
  no            | "No"         | "no"
  title         | "Main St"    | "main st"
  range         | "10 - 15"    | "10-15"
  quoted        | "\"Zürich\"" | "zürich"
}

const fragments: List<Text> = [
  " ", ". ", ", ", " - ", ".", ":", "-", "'", "(", "go ", "Go", "flight ", "flights ", "No. ",
  "BA ", "2 ", "30", "pm", "Mr",
]

type Fragments = List<u8> where it.size <= 3

fn joined(picks: Fragments) -> Text { picks.map(pick => one_of(fragments, pick)).join("") }

// Returns whether `text` is heard as this recording, when it's between `before` and `after`.
fn is_heard(recording: Recording, is_ending: Bool, before: Str, text: Str, after: Str) -> Bool {
  landed = expansion.expand(before + text + after)
    .filter(word => before.size < word.end and word.start < before.size + text.size)
  heard = written_out(landed)
  heard == "{recording.spoken}." or (heard == recording.spoken and not is_ending)
}

fn recorded_clips(is_ending: Bool) -> List<Clip> {
  library_of(Recording.all.map(recording => with_stop(recording.written, is_ending))).clips
}

test "an accepted phrase can be said where it lands, and a refused one couldn't be typed there" (
  lead: Fragments,
  begun: Recording,
  begun_size: u8,
  trail: Fragments,
  is_ending: Bool,
) {
  clips = recorded_clips(is_ending)
  before = joined(lead) + begun.written.first_bytes(each(0, begun_size % 10))
  after = joined(trail)
  for offer in Phrasebook.new(clips).offers(before, after) {
    (recording, kept) = (Recording.all[offer.clip], before[..offer.start])
    match insertion(clips[offer.clip], before, offer.start, after, Values.new()) {
      some(text) => expect is_heard(recording, is_ending, kept, text, after)
      none => {
        needs_stop = is_ending and not after.trim_start().starts_with(".")
        expect not is_heard(
          recording,
          is_ending,
          kept,
          with_stop(recording.written, needs_stop),
          after,
        )
      }
    }
  }
}

test "after ordinary words, any phrase can be completed at any point, and the result is ready" (
  said: List<Said>,
  recording: Recording,
  begun_size: u8,
  is_ending: Bool,
) {
  phrase = with_stop(recording.written, is_ending)
  begun = recording.written.first_bytes(begun_size % (recording.written.trim_suffix("\"").size))
  texts = completed("{typed(said)} to {begun}|", [phrase])
  expect texts.size == 1
  expect planning.plan(library_of([phrase, "go", "to", "gate"]), texts[0]).outcome
      is some(:ready(ready))
    and ready.playlist.last()?.file == "0.wav"
}

// Returns the text once an ordinary clip of this phrase has been accepted.
fn accepted(before: Str, phrase: Str, after: Str = "") -> Text {
  clip = Clip.of("clip.wav", 1, phrase, false) else panic("no words")
  before + (insertion(clip, before, before.size, after, Values.new()) else return "refused") + after
}

// NOTES.md says that no sentence ends at the dot of any of these.
const abbreviations =
  "Mr Mrs Ms Mx Dr Prof St Capt Sgt Lt Rev approx Flt Ft Mt Nos Nr vs " + "U.S B.A J.A.M A.M"

test "after an abbreviation is accepted, the text is as if it had been typed as it's listed" {
  word = each(abbreviations.words().list())
  phrase = "Flight {each(Text(word), word.lower_ascii(), word.upper_ascii())}."
  before = each("", "Go to gate 5. ")
  expect accepted(before, phrase + each("", "\u{a0}")) == "{before}{phrase} "
  expect accepted(before, phrase, "Lee") == "{before}{phrase} Lee"
  expect accepted(before, phrase, ". Lee") == "{before}{phrase} Lee"
}

test "closing stops are left off an ordinary phrase, apart from an abbreviation's dot" {
  (words, stop) = each(
    (each("Flight No", "gate", "etc", "Jr", "John F", "gate F", "2 p.m", "two p.m", "p.m"), "."),
    (each("Main St", "U.S"), each("..", "!", " .")),
  )
  expect accepted("", words + stop) == "{words} "
}

test "an ending has one dot, even after an abbreviation" {
  expect completed("Main|", ["Main St."]) == ["Main St. "]
}

test "an abbreviation leads on to longer phrases" {
  word = each(abbreviations.words().list())
  expect completed("to {word}. |", ["to {word}. Lee", "gate"]) == ["to {word}. Lee "]
}

test "a phrase is judged by the filled text" {
  expect completed(`{what} 1|`, ["12"], [("what", "flight")]) == ["refused"]
  expect completed(`{what} 1|`, ["12"], [("what", each("gate", ""))]) == [`{what} 12 `]
  expect completed(`1| - {row2}`, ["12"], [("row2", "15")]) == ["refused"]
  expect completed(`1| - {row2}`, ["12"], [("row2", each("thanks", ""))]) == [`12 - {row2}`]
}

test "nothing is offered inside a blank, straight after one, or in a word that runs into one" {
  expect completed(each(`{|gate}`, `{ga|}`, `{a_|}`, `{a_ga|}`, `{gate}|`, `ga|{a}`)).is_empty()
}

test "a phrase never begins in a blank or before one" {
  (recorded, values) = (["London Heathrow", `to {city} Heathrow`], [("city", "London")])
  expect completed(`to {city} H|`, recorded.map(phrase => Text(phrase)), values).is_empty()
  expect completed(`to {city} |`, ["London Heathrow"], values) == [`to {city} London Heathrow `]
  expect completed("\{city}\u{301}g|", ["\u{301}gate"]).is_empty()
}

test "a phrase is kept apart from a blank that follows it" {
  expect completed(`to |{a}`, ["gate"], [("a", each("", "5"))]) == [`to gate {a}`]
}

test "a clip's braces are no blank, so it's refused where they'd be one" {
  expect completed("g|", [`gate {a}`], [("a", each("", "5"))]) == ["refused"]
}
