import ./samples { Said, SampleClips, library_of, typed }
import ./summaries { phrase_lines }

// Returns the phrases to record. An ending has a full stop.
fn to_record(text: Str, recorded: [Text]) -> List<Text> {
  (made, words) = (library_of(recorded), expansion.expand(text))
  phrase_lines(missing_phrases(made, words, find(made.clips, words, division.divide(made, words))))
}

test "the words beside a gap aren't asked for" {
  expect to_record("Go to gate 21 now", ["go to gate", "twenty", "now"]) == ["one"]
  expect to_record("Rome. Rome to Rome. Rome", ["to"]) == ["rome"]
}

test "the same words are listed once, even if they're written with different commas" {
  expect to_record("Rows 10-20, am I? Rows, 10-20, am, I.", []) == ["rows 10-20, am i."]
}

test "an ending that's also missing in the middle of a sentence is listed as an ordinary phrase" {
  expect to_record("Oslo. Rome to Oslo to Bergen. Oslo", ["to"]) == ["oslo", "rome", "bergen."]
}

test "a repeated ending stays one if other clips would say its words mid-sentence" {
  expect to_record("Oslo Torp. Oslo Torp to Oslo to Torp to", ["to"])
    == ["oslo torp.", "oslo", "torp"]
  expect to_record("Torp. Torp to Rome. Rome", ["Torp to", "to Rome."]) == ["torp.", "rome."]
}

test "a phrase only has commas if it needs them" {
  expect to_record("Sir, rows 10-20, now", []) == ["sir rows 10-20 now."]
  expect to_record("Rows 10-20, am I, sir", ["sir"]) == ["rows 10-20, am i"]
  expect to_record("Rows 10-20 AM4", []) == ["rows 10-20, a m four."]
}

type Announcement = List<Said> where it.size > 0

test "the phrases are what's left when the clips are struck out, once each and in order" (
  clips: SampleClips,
  said: Announcement,
) {
  recorded = clips.map(clip => typed(clip))
  struck = division.divide(library_of(recorded), expansion.expand(typed(said)))
    .map(piece => if piece.clip is none { typed(said[piece.start..piece.end]) } else { "|" })
    .join(" ")

  var left = List<Text>()
  for part in "{struck}.".replace(".", ".|").split('|') {
    if part.trim() is not "" | "." { left.push(part.trim()) }
  }

  var firsts = List<Text>(), ordinary = List<Text>()
  for phrase in left {
    words = Text(phrase.trim_suffix("."))
    if not firsts.has(words) and not firsts.has("{words}.") { firsts.push(phrase) }
    ordinary.push_unique(if left.has(words) { words } else { phrase })
  }

  can_say_once_recorded = to_record(typed(said), recorded + firsts).is_empty()
  expect to_record(typed(said), recorded) == if can_say_once_recorded { firsts } else { ordinary }
}

test "nobody is asked to record what wasn't typed, or what a clip could say" (
  clips: SampleClips,
  said: Announcement,
) {
  recorded = clips.map(clip => typed(clip))
  for phrase in to_record(typed(said), recorded) {
    expect " {typed(said).trim_suffix(".")}. ".contains(" {phrase} ")
    for clip in recorded {
      expect not " {phrase} ".contains(" {clip} ") and not " {phrase}".ends_with(" {clip}.")
    }
  }
}
