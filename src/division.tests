import ./samples { Said, SampleClips, SamplePhrase, library_of, typed }

// Returns each clip's text in brackets, with a full stop if it's an ending, and each missing word.
fn divided(text: Str, phrases: [Text]) -> Text {
  words = expansion.expand(text)
  divide(library_of(phrases), words)
    .map(piece => if piece.clip is some(at) { "[{phrases[at]}]" } else { words[piece.start].text })
    .join(" ")
}

test "the fewest clips are used, even where the longest clip would mislead" {
  expect divided("a b c d e", ["a b c", "d", "e", "a", "b c d e"]) == "[a] [b c d e]"
  expect divided("a b c", ["a b", "a", "b c"]) == "[a] [b c]"
}

test "saying every word comes before saving clips" {
  expect divided("a b c d", ["a b c", "a", "b", "c d"]) == "[a] [b] [c d]"
}

test "words that have no clip are missing" {
  expect divided("Go to gate 21", ["go to", "twenty"]) == "[go to] gate [twenty] one"
  expect divided("go", []) == "go" and divided("", ["go"]) == ""
}

test "an ending is only used at the end of a sentence" {
  expect divided("gate five now. gate five", ["gate five.", "now"])
    == "gate five [now] [gate five.]"
}

test "an ending is preferred at the end, unless it takes more clips" {
  expect divided("five five", ["five", "five."]) == "[five] [five.]"
  expect divided("gate five", ["gate", "five.", "gate five"]) == "[gate five]"
}

test "a clip only runs across a sentence end that it has itself" {
  expect divided("stop. go", ["stop go", "stop", "go"]) == "[stop] [go]"
  expect divided("stop. go", ["stop. go", "stop", "go"]) == "[stop. go]"
  expect divided("stop go", ["stop. go"]) == "stop go"
}

// Tries every way to say the rest of an announcement, comparing plain text. Returns the least
// (missing words, clips).
fn least_by_search(rest: [Said], clips: [SamplePhrase]) -> (Int, Int) {
  if rest.is_empty() { return (0, 0) }

  (missing, used) = least_by_search(rest[1..], clips)
  var least = (missing + 1, used)
  for size in 1..=min(3, rest.size) {
    wanted = typed(rest[..size])
    if clips.any(clip => wanted == typed(clip) or wanted == "{typed(clip)}.") {
      (missing_after, used_after) = least_by_search(rest[size..], clips)
      if (missing_after, used_after + 1) < least { least = (missing_after, used_after + 1) }
    }
  }

  least
}

type ShortAnnouncement = List<Said> where 1 <= it.size <= 8

test "no search finds a better division" (clips: SampleClips, said: ShortAnnouncement) {
  var closed: List<Said> = said
  closed[closed.size - 1].ends_sentence = true
  pieces = divide(library_of(clips.map(clip => typed(clip))), expansion.expand(typed(said)))
  missing = pieces.count(piece => piece.clip is none)
  expect (missing, pieces.size - missing) == least_by_search(closed, clips)
}

// Every division of the words, as (missing words, clips, sentences closed by an ordinary clip).
fn all_costs(rest: [Said], phrases: [Text]) -> List<(Int, Int, Int)> {
  if rest.is_empty() { return [(0, 0, 0)] }

  var costs =
    all_costs(rest[1..], phrases).map(((missing, used, flat)) => (missing + 1, used, flat))
  for size in 1..=min(3, rest.size) {
    for (stop, is_flat) in [("", 0), (".", 1)] {
      if not phrases.any(phrase => phrase + stop == typed(rest[..size])) { continue }
      costs += all_costs(rest[size..], phrases)
        .map(((missing, used, flat)) => (missing, used + 1, flat + is_flat))
    }
  }

  Set.of(costs).keys()
}

test "a tie goes to the most endings, and then to the earlier of two like clips" (
  clips: SampleClips,
  said: ShortAnnouncement,
) {
  var closed: List<Said> = said
  closed[closed.size - 1].ends_sentence = true
  phrases = clips.map(clip => typed(clip))
  pieces = divide(library_of(phrases + phrases), expansion.expand(typed(said)))

  var missing = 0, flat = 0
  for piece in pieces {
    if piece.clip is some(at) {
      expect at < phrases.size and phrases.find(phrases[at]) == at
      if closed[piece.end - 1].ends_sentence and not phrases[at].ends_with(".") { flat += 1 }
    } else {
      missing += 1
    }
  }

  expect all_costs(closed, phrases).min() == (missing, pieces.size - missing, flat)
}
