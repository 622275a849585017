// Sums up spoken words and outcomes as text, for the other tests to compare.
import ./blanks
import ./expansion { Word }
import ./gaps { MissingPhrase }
import ./library { Library }
import ./planning { Outcome }
import ./samples { sample_library_with_number, values_of, with_stop }

// Joins the words, with a full stop after each one that ends a sentence.
pub fn written_out(words: [Word]) -> Text {
  // Otherwise two lists of words could look alike.
  expect words.all(word => not word.text.has(' ') and not word.text.ends_with("."))

  words.map(word => with_stop(word.text, word.ends_sentence)).join(" ")
}

pub fn said(text: Str) -> Text { written_out(expansion.expand(text)) }

pub fn phrase_lines(missing: [MissingPhrase]) -> List<Text> {
  missing.map(phrase => with_stop(phrase.words, phrase.ends_sentence))
}

// Returns the phrases to record, if any are asked for.
pub fn asked_for(outcome: Outcome?) -> List<Text> {
  if outcome is some(:needs_recording(shortfall)) { phrase_lines(shortfall.missing) } else { [] }
}

// Returns the words of each clip that's played, if it's ready.
pub fn clips_heard(outcome: Outcome?) -> List<Text> {
  some(:ready(ready)) = outcome else return []
  ready.playlist.map(entry => with_stop(entry.words.join(" "), entry.ends_sentence))
}

// Returns a playlist's size and duration, or else the phrases to record or the blanks to fill.
pub fn verdict_on(outcome: Outcome?) -> Text {
  match outcome else return "nothing" {
    :ready(ready) => "{ready.playlist.size} clips, {ready.duration_ms} ms"
    :needs_recording(shortfall) => "record {phrase_lines(shortfall.missing).join(" | ")}"
    :needs_values(unfilled) => "fill {unfilled.blanks.join(", ")}"
  }
}

pub fn outcome_of(library: Library, text: Str, values: [(Str, Str)] = []) -> Outcome {
  planning.plan_filled(library, blanks.fill(text, values_of(values))).outcome
    else panic("there are words")
}

pub fn verdict_from(library: Library, text: Str, values: [(Str, Str)] = []) -> Text {
  verdict_on(outcome_of(library, text, values))
}

// The verdict from the sample library, with "number" and these rows.
pub fn verdict(text: Str, added_rows: Str = "") -> Text {
  verdict_from(sample_library_with_number(added_rows), text)
}

// The files that are played from that library, without their ".wav".
pub fn played(text: Str, added_rows: Str = "") -> Text {
  :ready(ready) = outcome_of(sample_library_with_number(added_rows), text) else return "not ready"
  ready.playlist.map(entry => entry.file.trim_suffix(".wav")).join(" ")
}

// The verdict from that library, with these values in the blanks.
pub fn filled_verdict(text: Str, values: [(Str, Str)] = []) -> Text {
  verdict_from(sample_library_with_number(), text, values)
}
