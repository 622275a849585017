import ./samples { Said, SampleClips, library_of, typed }

fn exported(text: Str, phrases: [Text]) -> Text {
  json.encode(plan(library_of(phrases), text).outcome else panic("there are words"))
}

test "a playlist has its clips in order, and their total length" {
  expect exported("Gate 5, gate 5", ["gate", "five", "gate 5."])
    == `{"status":"ready","announcement":"Gate 5, gate 5","duration_ms":600,"playlist":[`
      + `{"file":"0.wav","length_ms":100,"ends_sentence":false,"words":["gate"]},`
      + `{"file":"1.wav","length_ms":200,"ends_sentence":false,"words":["five"]},`
      + `{"file":"2.wav","length_ms":300,"ends_sentence":true,"words":["gate","five"]}]}`
}

test "missing phrases stop at clips and sentence ends, and are listed once" {
  expect exported("New York to Rio. New York to 9", ["to"])
    == `{"status":"needs_recording","announcement":"New York to Rio. New York to 9","missing":[`
      + `{"words":"new york","ends_sentence":false},`
      + `{"words":"rio","ends_sentence":true},`
      + `{"words":"nine","ends_sentence":true}]}`
}

test "an announcement with no words has no outcome" {
  expect plan(library_of(["go"]), each("", " ... ")).outcome is none
}

// Records what the plan asks for, and expects that to be enough.
fn expect_recordable(take library: Library, text: Str) {
  :needs_recording(shortfall) = plan(library, text).outcome else return
  expect not shortfall.missing.is_empty()
  for phrase in shortfall.missing {
    library.add(Clip.of("new.wav", 1, phrase.words, phrase.ends_sentence) else panic("no words"))
  }

  expect plan(library, text).outcome is :ready(_)
}

test "recording the missing phrases is enough" (clips: SampleClips, said: List<Said>) {
  expect_recordable(library_of(clips.map(clip => typed(clip))), typed(said))
}

test "that holds for any text" (text: Text) { expect_recordable(Library.new(), text) }

const awkward: List<Text> = [
  "flight", "flights", "no", "No.", "and", "&", "BA", "ba", "AT", "U2", "ba12", "BA12", "B12", "12",
  "1234a", "14:35", "25:61", "2", "pm", "p.m.", "13pm", "Mr.", "J.", "U.S.", "-5", "10-20", ".",
  "é",
]

test "and for codes, times and abbreviations in any order" (picks: List<u8>) {
  text = picks.map(pick => awkward[pick % awkward.size]).join(" ")
  expect_recordable(library_of(each([], ["flight", "two", "a"])), text)
}
