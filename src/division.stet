// Divides an announcement's words among the clips.
import ./expansion { Word }
import ./library { Clip, Library }

// The words from `start` up to `end` are said by the clip at this position in the library. A piece
// with no clip is one missing word.
pub data Piece { start: Size, end: Size, clip: Size? }

// The counts are in order of importance. `flat_endings` is the sentences that are closed by a clip
// that wasn't recorded as an ending.
data Cost { missing_words: Int = 0, clips: Int = 0, flat_endings: Int = 0 }

fn Cost.is_below(self, other: Cost) -> Bool {
  if @missing_words != other.missing_words { return @missing_words < other.missing_words }
  if @clips != other.clips { return @clips < other.clips }
  @flat_endings < other.flat_endings
}

// The best way to say all the words from some position on: its first piece, and its whole cost.
data Choice { end: Size, clip: Size?, cost: Cost }

// Returns the division that misses the fewest words, and of those, one that has the fewest clips.
// Taking the longest clip each time wouldn't do, since it can strand the words that follow.
pub fn divide(library: Library, words: [Word]) -> List<Piece> {
  choices = best_choices(library, words)
  var pieces = List<Piece>(), at: Size = 0
  while at < words.size {
    choice = choices[at]
    pieces.push(Piece { start: at, end: choice.end, clip: choice.clip })
    at = choice.end
  }

  pieces
}

// Returns a choice for each word, and an empty one for the end of the announcement.
fn best_choices(library: Library, words: [Word]) -> List<Choice> {
  var choices = List.filled(words.size + 1, Choice { end: words.size, clip: none, cost: Cost {} })
  for at in reverse 0..words.size { choices[at] = best_choice(library, words, choices, at) }
  choices
}

// Needs the choices after `at`. In a tie, the clip that's earlier in the library wins.
fn best_choice(library: Library, words: [Word], choices: [Choice], at: Size) -> Choice {
  after_gap = choices[at + 1].cost
  gap_cost = Cost { ..after_gap, missing_words: after_gap.missing_words + 1 }
  var best = Choice { end: at + 1, clip: none, cost: gap_cost }
  for index in library.starting_with(words[at].text) {
    clip = library.clips[index]
    if not fits(clip, words, at) { continue }

    end = at + clip.words.size
    rest = choices[end].cost
    is_flat = words[end - 1].ends_sentence and not clip.is_ending()
    flat_endings = rest.flat_endings + if is_flat { 1 } else { 0 }
    cost = Cost { ..rest, clips: rest.clips + 1, flat_endings }
    if cost.is_below(best.cost) { best = Choice { end, clip: index, cost } }
  }

  best
}

fn fits(clip: Clip, words: [Word], at: Size) -> Bool {
  if clip.words.size > words.size - at { return false }

  for place, recorded in clip.words {
    typed = words[at + place]
    if recorded.text != typed.text { return false }

    // The two must agree on where sentences end, except that any clip may close one.
    may_close = place == clip.words.size - 1 and typed.ends_sentence
    if recorded.ends_sentence != typed.ends_sentence and not may_close { return false }
  }

  true
}
