// Turns the gaps in a division into phrases to record. A gap is a run of missing words that ends at
// a clip or at the end of a sentence.
import ./division { Piece, is_division }
import ./expansion { Word }
import ./library { Clip, Library }

pub data MissingPhrase { words: Text, ends_sentence: Bool }

// Gaps are compared by `spoken`, since the same words may be written with different commas.
pub data Gap { spoken: List<Text>, phrase: MissingPhrase }

// This piece and the one before it are both missing, and no sentence ends between them.
spec fn widens_gap(words: [Word], pieces: [Piece], at: Int) -> Bool {
  0 < at < pieces.size
    and pieces[at - 1].clip is none
    and pieces[at].clip is none
    and words.get(pieces[at - 1].start) is some(before)
    and not before.ends_sentence
}

// The pieces from `start` up to `end` are the whole of one gap.
spec fn is_gap(words: [Word], pieces: [Piece], start: Int, end: Int) -> Bool {
  0 <= start < end <= pieces.size
    and pieces[start].clip is none
    and (every at in start + 1..end { widens_gap(words, pieces, at) })
    and not widens_gap(words, pieces, start)
    and not widens_gap(words, pieces, end)
}

// The text is these words and no others, with either no commas or one for each pause between them.
spec fn is_text_of(text: Str, words: [Word]) -> Bool {
  text == words.map(word => word.text).join(" ")
    or (words.last() is some(last)
      and text == words[..words.size - 1].map(word => with_pause(word)).join("") + last.text)
}

spec fn with_pause(word: Word) -> Text {
  word.text + if word.has_pause { ", " } else { " " }
}

// The gap has the words of these pieces and no others, and is an ending if they end a sentence.
spec fn is_gap_of(gap: Gap, words: [Word], first: Piece, last: Piece) -> Bool {
  first.start < last.end <= words.size
    and gap.spoken == words[first.start..last.end].map(word => word.text)
    and is_text_of(gap.phrase.words, words[first.start..last.end])
    and gap.phrase.ends_sentence == words[last.end - 1].ends_sentence
}

pub spec fn lists_only_gaps(found: [Gap], words: [Word], pieces: [Piece]) -> Bool {
  every gap in found {
    any start in 0..pieces.size {
      any end in start + 1..=pieces.size {
        is_gap(words, pieces, start, end) and is_gap_of(gap, words, pieces[start], pieces[end - 1])
      }
    }
  }
}

pub spec fn lists_every_gap(found: [Gap], words: [Word], pieces: [Piece]) -> Bool {
  lists_gaps_before(found, words, pieces, pieces.size)
}

spec fn lists_gaps_before(found: [Gap], words: [Word], pieces: [Piece], limit: Int) -> Bool {
  every start in 0..limit {
    every end in start + 1..=limit {
      if is_gap(words, pieces, start, end) {
        any gap in found { is_gap_of(gap, words, pieces[start], pieces[end - 1]) }
      }
    }
  }
}

// Returns every gap, in order.
pub fn find(_clips: [Clip], words: [Word], pieces: [Piece]) -> List<Gap> {
  proved require is_division(_clips, words, pieces)
  proved require words.last() is some(last) and last.ends_sentence
  claim lists_only_gaps(result, words, pieces) and lists_every_gap(result, words, pieces)
  claim if result.is_empty() { pieces.all(piece => piece.clip is not none) }

  var found = List<Gap>(), run = List<Word>()
  for at, piece in pieces {
    // `run` has the words so far of the gap that this piece widens, if it widens one.
    invariant run.size <= at and not widens_gap(words, pieces, at - run.size)
    invariant every inner in at - run.size + 1..=at { widens_gap(words, pieces, inner) }
    invariant if run.size > 0 {
      (start, end) = (pieces[at - run.size].start, pieces[at].start)
      start <= end and run == words[start..end]
    }

    invariant lists_only_gaps(found, words, pieces)
    invariant lists_gaps_before(found, words, pieces, at)
    invariant if found.is_empty() and run.is_empty() {
      pieces[..at].all(done => done.clip is not none)
    }

    if piece.clip is not none { continue }

    word = words[piece.start]
    run.push(word)
    if word.ends_sentence or pieces.get(at + 1)?.clip is not none {
      phrase = MissingPhrase { words: written(run), ends_sentence: word.ends_sentence }
      found.push(Gap { spoken: run.map(missing => missing.text), phrase })
      run.clear()
    }
  }

  found
}

// The gaps whose words no earlier gap has, in order.
spec fn without_repeats(found: [Gap]) -> [Gap] {
  last = found.last() else return []
  earlier = found[..found.size - 1]
  without_repeats(earlier) + if earlier.any(gap => gap.spoken == last.spoken) { [] } else { [last] }
}

// Lists the same words only once, as they first come. But recording the list has to be enough, and
// an ending can't be played in the middle of a sentence. So unless other clips would say its words
// there, it's asked for as an ordinary clip.
pub fn missing_phrases(library: Library, words: [Word], found: [Gap]) -> List<MissingPhrase> {
  spec kept = without_repeats(found)
  claim result.map(phrase => phrase.words) == kept.map(gap => gap.phrase.words)
  claim if can_say_once_recorded(library, words, first_of_each(found).map(gap => gap.phrase)) {
    result == kept.map(gap => gap.phrase)
  } else {
    every at, first in kept {
      result[at].ends_sentence
        == every gap in found { gap.spoken != first.spoken or gap.phrase.ends_sentence }
    }
  }

  firsts = first_of_each(found)
  mid_sentence = Set.of(found.filter(gap => not gap.phrase.ends_sentence).map(gap => gap.spoken))
  as_first_found = firsts.map(gap => gap.phrase)

  // Here a phrase is only an ending if all its repeats end sentences too.
  fit_for_repeats = firsts.map(gap => MissingPhrase {
    ..gap.phrase,
    ends_sentence: not mid_sentence.has(gap.spoken),
  })

  if as_first_found == fit_for_repeats or can_say_once_recorded(library, words, as_first_found) {
    as_first_found
  } else {
    fit_for_repeats
  }
}

// Returns whether the words could be said once these phrases were recorded.
fn can_say_once_recorded(library: Library, words: [Word], phrases: [MissingPhrase]) -> Bool {
  // The library may be large, so only the clips that fit somewhere are copied.
  var usable = Set<Size>(), recorded = Library.new()
  for at, word in words {
    for index in library.starting_with(word.text) {
      clip = library.clips[index]
      if division.fits(clip, words, at) and usable.add(index) { recorded.add(clip) }
    }
  }

  for phrase in phrases {
    recorded.add(Clip.of("", 1, phrase.words, phrase.ends_sentence) else panic("a gap has words"))
  }

  division.divide(recorded, words).all(piece => piece.clip is not none)
}

fn first_of_each(found: [Gap]) -> List<Gap> {
  claim result == without_repeats(found)

  // Nobody pays for the same words twice, and no words are forgotten.
  claim every at, gap in result {
    every earlier in result[..at] { earlier.spoken != gap.spoken }
  }

  claim every gap in found { result.any(first => first.spoken == gap.spoken) }

  var firsts = List<Gap>(), seen = Set<List<Text>>()
  for at, gap in found {
    invariant firsts == without_repeats(found[..at])
    invariant every spoken: List<Text> {
      seen.has(spoken) == found[..at].any(done => done.spoken == spoken)
    }

    if seen.add(gap.spoken) { firsts.push(gap) }
  }

  firsts
}

// A clip of the phrase is expanded in its turn, and has to give the same words. So the pauses are
// kept where that depends on them, as in "10-20, am i", which would otherwise be the range 10-20am.
fn written(run: [Word]) -> Text {
  require run.size > 0
  claim is_text_of(result, run)

  texts = run.map(word => word.text)
  plain = texts.join(" ")
  if expansion.expand(plain).map(word => word.text) == texts { return plain }

  run[..run.size - 1].map(word => word.text + if word.has_pause { ", " } else { " " }).join("")
    + run[run.size - 1].text
}
