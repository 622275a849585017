// Divides an announcement's words among the clips.
import ./expansion { Word }
import ./library { Clip, Library }

// The words from `start` up to `end` are said by the clip at this position in the library. A piece
// with no clip is one missing word.
pub data Piece { start: Size, end: Size, clip: Size? }

// The clip has exactly the words that begin at `start`. Sentences end at the same places inside it,
// and if it was recorded as an ending, a sentence ends where it does.
pub spec fn can_say(clip: Clip, words: [Word], start: Int) -> Bool {
  size = clip.words.size
  0 <= start
    and start + size <= words.size
    and (every i in 0..size { clip.words[i].text == words[start + i].text })
    and (every i in 0..size - 1 {
      clip.words[i].ends_sentence == words[start + i].ends_sentence
    })
    and (not clip.words[size - 1].ends_sentence or words[start + size - 1].ends_sentence)
}

pub spec fn is_piece(clips: [Clip], words: [Word], start: Int, end: Int, clip: Size?) -> Bool {
  0 <= start < end <= words.size and match clip {
    some(at) =>
      at < clips.size and end == start + clips[at].words.size and can_say(clips[at], words, start)
    none => end == start + 1
  }
}

// The pieces cover the words from `start` up to `end`, in order, with no gap or overlap.
pub spec fn covers(clips: [Clip], words: [Word], pieces: [Piece], start: Int, end: Int) -> Bool {
  (every piece in pieces { is_piece(clips, words, piece.start, piece.end, piece.clip) })
    and (every i in 1..pieces.size { pieces[i - 1].end == pieces[i].start })
    and if pieces.size == 0 {
      start == end
    } else {
      pieces[0].start == start and pieces[pieces.size - 1].end == end
    }
}

pub spec fn is_division(clips: [Clip], words: [Word], pieces: [Piece]) -> Bool {
  covers(clips, words, pieces, 0, words.size)
}

pub spec fn missing_count(pieces: [Piece]) -> Int { pieces.count(piece => piece.clip is none) }

pub spec fn clip_count(pieces: [Piece]) -> Int { pieces.count(piece => piece.clip is not none) }

// The counts are in order of importance. `flat_endings` is the sentences that are closed by a clip
// that wasn't recorded as an ending.
data Cost { missing_words: Int = 0, clips: Int = 0, flat_endings: Int = 0 }

fn Cost.is_below(self, other: Cost) -> Bool {
  if @missing_words != other.missing_words { return @missing_words < other.missing_words }
  if @clips != other.clips { return @clips < other.clips }
  @flat_endings < other.flat_endings
}

// The best way to say all the words from some position on: its first piece, and its whole cost.
data Choice { end: Size, clip: Size?, cost: Cost }

// Returns the division that misses the fewest words, and of those, one that has the fewest clips.
// Taking the longest clip each time wouldn't do, since it can strand the words that follow.
pub fn divide(library: Library, words: [Word]) -> List<Piece> {
  claim is_division(library.clips, words, result)
  claim every other: List<Piece> {
    if is_division(library.clips, words, other) {
      missing_count(result) < missing_count(other)
        or (missing_count(result) == missing_count(other)
          and clip_count(result) <= clip_count(other))
    }
  }

  choices = best_choices(library, words)
  prove every other: List<Piece> {
    if is_division(library.clips, words, other) {
      is_at_most(choices[0].cost, missing_count(other), clip_count(other))
    }
  } by {
    nothing_is_cheaper(library.clips, words, choices, other, 0)
  }

  var pieces = List<Piece>(), at: Size = 0
  while at < words.size {
    invariant at <= words.size and covers(library.clips, words, pieces, 0, at)
    invariant missing_count(pieces) + choices[at].cost.missing_words
      == choices[0].cost.missing_words
    invariant clip_count(pieces) + choices[at].cost.clips == choices[0].cost.clips

    choice = choices[at]
    pieces.push(Piece { start: at, end: choice.end, clip: choice.clip })
    at = choice.end
  }

  pieces
}

// Returns a choice for each word, and an empty one for the end of the announcement.
fn best_choices(library: Library, words: [Word]) -> List<Choice> {
  claim are_best_from(library.clips, words, result, 0)

  var choices = List.filled(words.size + 1, Choice { end: words.size, clip: none, cost: Cost {} })
  for at in reverse 0..words.size {
    invariant are_best_from(library.clips, words, choices, at)

    choices[at] = best_choice(library, words, choices, at)
  }

  choices
}

// Needs the choices after `at`. In a tie, the clip that's earlier in the library wins.
fn best_choice(library: Library, words: [Word], choices: [Choice], at: Size) -> Choice {
  require at < words.size and choices.size == words.size + 1
  claim is_best(library.clips, words, choices, at, result)

  after_gap = choices[at + 1].cost
  gap_cost = Cost { ..after_gap, missing_words: after_gap.missing_words + 1 }
  var best = Choice { end: at + 1, clip: none, cost: gap_cost }
  candidates = library.starting_with(words[at].text)
  for tried, index in candidates {
    invariant every other in candidates[..tried] {
      beats(library.clips[other], words, choices, at, best)
    }

    clip = library.clips[index]
    if not fits(clip, words, at) { continue }

    end = at + clip.words.size
    rest = choices[end].cost
    is_flat = words[end - 1].ends_sentence and not clip.is_ending()
    flat_endings = rest.flat_endings + if is_flat { 1 } else { 0 }
    cost = Cost { ..rest, clips: rest.clips + 1, flat_endings }
    if cost.is_below(best.cost) { best = Choice { end, clip: index, cost } }
  }

  best
}

pub fn fits(clip: Clip, words: [Word], at: Size) -> Bool {
  claim result == can_say(clip, words, at)

  if clip.words.size > words.size - at { return false }

  for place, recorded in clip.words {
    typed = words[at + place]
    if recorded.text != typed.text { return false }

    // The two must agree on where sentences end, except that any clip may close one.
    may_close = place == clip.words.size - 1 and typed.ends_sentence
    if recorded.ends_sentence != typed.ends_sentence and not may_close { return false }
  }

  true
}

// The rest is the proof that `divide` can't be bettered.

spec fn is_at_most(cost: Cost, missing_words: Int, clips: Int) -> Bool {
  cost.missing_words < missing_words
    or (cost.missing_words == missing_words and cost.clips <= clips)
}

// The choice is a real piece, and costs that piece more than the choice that follows it.
spec fn is_priced(
  clips: [Clip],
  words: [Word],
  choices: [Choice],
  at: Int,
  choice: Choice,
) -> Bool {
  if not is_piece(clips, words, at, choice.end, choice.clip) or choice.end >= choices.size {
    return false
  }

  rest = choices[choice.end].cost
  choice.cost.missing_words == rest.missing_words + (if choice.clip is none { 1 } else { 0 })
    and choice.cost.clips == rest.clips + (if choice.clip is none { 0 } else { 1 })
}

// Starting with this clip wouldn't cost less than the choice does.
spec fn beats(clip: Clip, words: [Word], choices: [Choice], at: Int, choice: Choice) -> Bool {
  if not can_say(clip, words, at) or at + clip.words.size >= choices.size { return true }

  rest = choices[at + clip.words.size].cost
  is_at_most(choice.cost, rest.missing_words, rest.clips + 1)
}

spec fn is_best(clips: [Clip], words: [Word], choices: [Choice], at: Int, choice: Choice) -> Bool {
  is_priced(clips, words, choices, at, choice)
    and is_at_most(choice.cost, choices[at + 1].cost.missing_words + 1, choices[at + 1].cost.clips)
    and every clip in clips { beats(clip, words, choices, at, choice) }
}

spec fn are_best_from(clips: [Clip], words: [Word], choices: [Choice], start: Int) -> Bool {
  choices.size == words.size + 1
    and 0 <= start
    and choices[words.size].cost.missing_words == 0
    and choices[words.size].cost.clips == 0
    and every at in start..words.size { is_best(clips, words, choices, at, choices[at]) }
}

// By induction on the pieces: each choice is no worse than the first piece and the best of the
// rest.
proof fn nothing_is_cheaper(
  clips: [Clip],
  words: [Word],
  choices: [Choice],
  pieces: [Piece],
  start: Int,
) {
  require are_best_from(clips, words, choices, 0)
  require 0 <= start <= words.size and covers(clips, words, pieces, start, words.size)
  claim is_at_most(choices[start].cost, missing_count(pieces), clip_count(pieces))

  if pieces.size > 0 {
    nothing_is_cheaper(clips, words, choices, pieces[1..], pieces[0].end)
  }
}
