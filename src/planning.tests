import ./blanks { Values }
import ./samples {
  Said, SampleClips, SamplePhrase, SampleValues, Template, awkward_marks, awkward_words, library_of,
  one_of, sample_library_with_number, template_text, typed, typed_out, values_from, values_of,
  with_stop,
}
import ./summaries { filled_verdict }
import ./tokens

// What's exported

fn exported(text: Str, phrases: [Text]) -> Text {
  json.encode(plan(library_of(phrases), text).outcome else panic("there are words"))
}

test "a playlist has its clips in order, and their total length" {
  expect exported("Gate 5, gate 5", ["gate", "five", "gate 5."])
    == `{"status":"ready","announcement":"Gate 5, gate 5","duration_ms":600,"playlist":[`
      + `{"file":"0.wav","length_ms":100,"ends_sentence":false,"words":["gate"]},`
      + `{"file":"1.wav","length_ms":200,"ends_sentence":false,"words":["five"]},`
      + `{"file":"2.wav","length_ms":300,"ends_sentence":true,"words":["gate","five"]}]}`
}

test "missing phrases stop at clips and sentence ends, and are listed once" {
  expect exported("New York to Rio. New York to 9", ["to"])
    == `{"status":"needs_recording","announcement":"New York to Rio. New York to 9","missing":[`
      + `{"words":"new york","ends_sentence":false},`
      + `{"words":"rio","ends_sentence":true},`
      + `{"words":"nine","ends_sentence":true}]}`
}

test "an announcement with no words has no outcome" {
  expect plan(library_of(["go"]), each("", " ... ")).outcome is none
}

data Row { length_ms: Milliseconds, is_ending: Bool, phrase: SamplePhrase }
type Rows = List<Row> where 1 <= it.size <= 8

// The column says whether it's an ending, whatever its punctuation.
fn Row.as_heard(self) -> Text { with_stop(typed(@phrase).trim_suffix("."), @is_ending) }

test "playing the files that the JSON names says the announcement, in the time given" (rows: Rows) {
  var csv = "file,length_ms,ends_sentence,words\n"
  for at, row in rows {
    csv.add("{at},{row.length_ms},{if row.is_ending { "yes" } else { "no" }},{typed(row.phrase)}\n")
  }

  text = rows.reversed().map(row => row.as_heard()).join(" ")
  outcome = plan(library.from_csv(csv), text).outcome else panic("there are words")
  :ready(ready) = json.decode<Outcome>(outcome.to_json()) else panic("every word was recorded")

  var rest = "{text.trim_suffix(".")}.", duration_ms = 0
  for entry in ready.playlist {
    row = rows[entry.file.to_int() else panic("a file is named for its row")]
    expect rest.starts_with(row.as_heard())
    rest = Text(rest.trim_prefix(row.as_heard()).trim_prefix(".").trim())
    duration_ms += row.length_ms
  }

  expect rest.is_empty() and ready.duration_ms == duration_ms and ready.playlist.size <= rows.size
}

// Recording the missing phrases is enough

// Records what the plan asks for, and expects that to be enough.
fn expect_recordable(take library: Library, text: Str) {
  :needs_recording(shortfall) = plan(library, text).outcome else return
  expect not shortfall.missing.is_empty()
  for phrase in shortfall.missing {
    library.add(Clip.of("new.wav", 1, phrase.words, phrase.ends_sentence) else panic("no words"))
  }

  expect plan(library, text).outcome is :ready(_)
}

test "recording the missing phrases is enough" (clips: SampleClips, said: List<Said>) {
  expect_recordable(library_of(clips.map(clip => typed(clip))), typed(said))
}

test "recording the missing phrases is enough for any text" (text: Text) {
  expect_recordable(Library.new(), text)
}

test "recording is enough for a phrase that would read differently without its punctuation" {
  expect_recordable(
    Library.new(),
    each(
      "Rows 10-20, am I right?",
      "Ready\u{37e}",
      "3.5 -, pm/2pm",
      "no.U2p.m. - U2",
      "no.no.5",
      "U2 - U2 P.M.S",
      "flight U2 - 2pm-3pm - K L12",
    ),
  )
}

test "recording is enough for codes, times and abbreviations in any order" (picks: List<u8>) {
  text = picks.map(pick => one_of(awkward_words, pick)).join(" ")
  expect_recordable(library_of(each([], ["flight", "two", "a"])), text)
}

test "recording is enough whatever is typed between codes, times and abbreviations" (
  picks: List<(u8, u8)>,
) {
  text =
    picks.map(((word, mark)) => one_of(awkward_words, word) + one_of(awkward_marks, mark)).join("")
  expect_recordable(library_of(each([], ["flight", "two", "a"])), text)
}

test "recording is enough for every two awkward words, with any mark between them" {
  (lead, mark) = (each("", "flight, "), awkward_marks[each(0..awkward_marks.size)])
  for first in awkward_words {
    for second in awkward_words {
      expect_recordable(Library.new(), "{lead}{first}{mark}{second}")
    }
  }
}

test "words that end a sentence and then begin one are listed once, and that's enough" (
  picks: List<(u8, u8)>,
) {
  part =
    picks.map(((word, mark)) => one_of(awkward_words, word) + one_of(awkward_marks, mark)).join("")
  (library, text) = (library_of(["go"]), "{part}! Go {part} go")
  expect_recordable(library, text)

  :needs_recording(shortfall) = plan(library, text).outcome else return
  spoken = shortfall.missing.map(phrase => expansion.expand(phrase.words).map(word => word.text))
  expect Set.of(spoken).size == spoken.size
}

test "recording is enough for every character that's listed with another spelling" {
  for code in 0..0x20000 {
    char = Char.of(u32(code)) else continue
    if tokens.key_of("{char}") != "{char}" { expect_recordable(Library.new(), "{char}") }
  }
}

// Blanks

test "one value fills every blank of that name" {
  text = `Gate {gate}. Please proceed to gate {GATE}.`
  expect filled_verdict(text) == "fill gate"
  expect filled_verdict(text, [("gate", " 7 ")]) == "4 clips, 3408 ms"
}

test "a value is read together with the words around it" {
  expect filled_verdict(`Please proceed to {place}.`, [("place", "gate 5")]) == "2 clips, 2168 ms"
  expect filled_verdict(`Rows {first} - {last}.`, [("first", "10"), ("last", "15")])
    == "record 10-15."
}

test "braces that are no blank have to be recorded, even in a value" {
  values = [("place", `{gate}`), ("gate", each("", "5"))]
  expect filled_verdict(`Please proceed to gate {5}.`, values) == `record { | }.`
  expect filled_verdict(`Please proceed to {place}.`, values) == `record { | }.`
}

test "with an empty blank, only the filled text and the empty blanks are exported" {
  filled = blanks.fill(`{Who} to {city}, gate {gate}, {who}`, values_of([("city", "Oslo")]))
  expect json.encode(
    plan_filled(sample_library_with_number(), filled).outcome else panic("there are words")
  )
    == `{"status":"needs_values","announcement":"{Who} to Oslo, gate {gate}, {who}",`
      + `"blanks":["who","gate"]}`
}

// Returns the clips of a text whose blanks are all empty, and its missing words in angle brackets.
fn divided(text: Str) -> Text {
  library = sample_library_with_number(`braces.wav,1,no,{gate}` + "\nline.wav,1,no,_\n")
  planned = plan_filled(library, blanks.fill(text, Values.new()))
  planned.pieces
    .map(piece => match piece.clip {
      some(at) => Text(library.clips[at].file.trim_suffix(".wav"))
      none => "<{planned.words[piece.start].text}>"
    })
    .join(" ")
}

test "an empty blank is one missing word, and the rest is divided as usual" {
  expect divided(`{Gate}`) == `<{gate}>`
  expect divided(`Please proceed to gate {g}. Thank you`)
    == `please-proceed-to-gate <{g}> thank-you-end`
  expect divided(`Oslo 5 {a}. 5. {a}{b}`) == `<oslo> five <{a}> five-end <{a}> <{b}>`
  expect divided(`B{gate} 10 - {row2}-15`) == `b <{gate}> ten <{row2}> fifteen`
}

test "a text is never ready with an empty blank, and is otherwise as if its values were typed" (
  template: Template,
  values: SampleValues,
) {
  library = sample_library_with_number()
  outcome = plan_filled(library, blanks.fill(template_text(template), values_from(values))).outcome
  by_hand = typed_out(template, values)
  if template.any(part => part.blank is some(blank) and values[blank].kept is none) {
    expect outcome is some(:needs_values(unfilled)) and unfilled.announcement == by_hand
  } else {
    expect outcome == plan(library, by_hand).outcome
  }
}
