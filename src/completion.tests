import ./samples { Said, SampleClips, library_of, typed }

const phrases: List<Text> = [
  "Please proceed to gate",
  "please proceed to",
  "Paris",
  "gate 12",
  "gate",
  "Gate",
  "gate.",
  "Stop. Go back",
]

// Returns the text that each offer would leave. A bar stands for the cursor.
fn completed(text: Str, recorded: [Text] = phrases) -> List<Text> {
  (before, some(after)) = text.cut('|') else panic("there's no cursor")
  clips = library_of(recorded).clips
  Phrasebook.new(clips).offers(before, after).map(offer => {
    before[..offer.start] + insertion(clips[offer.clip], before, offer.start, after) + after
  })
}

test "longer matches come first, and each phrase is offered once" {
  expect completed("Please p|")
    == ["Please proceed to ", "Please proceed to gate ", "Please Paris "]
  expect completed("to g|") == ["to gate ", "to gate. ", "to gate 12 "]
}

test "a number is completed as it's typed" { expect completed("GATE 1|") == ["Gate 12 "] }

test "a range is completed at any point, however its dash is typed" {
  range = each("10-15", "B10-B12", "2 pm - 3 pm")
  expect completed("rows {range[..each(0..=range.size)]}|", ["rows {range}"]) == ["rows {range} "]
  expect completed("{each("10 - 1", "10 -1", "10–1")}|", ["10-15", "12"]) == ["10-15 "]
}

test "a range is offered once, and beside a list of the same numbers" {
  expect completed("gates|", ["gates 1-2", "gates 1, 2", "gates 1 – 2"])
    == ["gates 1, 2 ", "gates 1-2 "]
}

test "a finished phrase leads on to longer ones, or else to any" {
  expect completed("please proceed to |") == ["Please proceed to gate "]
  expect completed("Paris |").size == 7 and completed("|").size == 7
  expect completed("Paris.|", ["gate"]) == ["Paris. gate "]
}

test "sentence ends have to match" {
  expect completed("stop. go|") == ["Stop. Go back "]
  expect completed("stop go|").is_empty() and completed("please. pr|").is_empty()
}

test "nothing is offered for an unknown word, or inside one" {
  expect completed("Rome|").is_empty() and completed("Pa|ris").is_empty()
}

test "the text after the cursor is kept apart, and no full stop is doubled" {
  expect completed("g|. Paris", ["gate."]) == ["gate. Paris"]
  expect completed("g| Paris", ["gate."]) == ["gate. Paris"]
  expect completed("to |Paris", ["gate"]) == ["to gate Paris"]
}

test "an accepted offer leaves a text that ends with a clip's words" (
  clips: SampleClips,
  said: List<Said>,
  partial: u8,
) {
  recorded = clips.map(clip => typed(clip))
  for text in completed("{typed(said)} {"gate"[..partial % 5]}|", recorded) {
    expect recorded.any(phrase => text.ends_with("{phrase} "))
  }
}
