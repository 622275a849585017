// Turns the gaps in a division into phrases to record. A gap is a run of missing words that ends at
// a clip or at the end of a sentence.
import ./division { Piece, is_division }
import ./expansion { Word }
import ./library { Clip }

pub data MissingPhrase { words: Text, ends_sentence: Bool }

// This piece and the one before it are both missing, and no sentence ends between them.
spec fn widens_gap(words: [Word], pieces: [Piece], at: Int) -> Bool {
  0 < at < pieces.size
    and pieces[at - 1].clip is none
    and pieces[at].clip is none
    and words.get(pieces[at - 1].start) is some(before)
    and not before.ends_sentence
}

// The pieces from `start` up to `end` are the whole of one gap.
spec fn is_gap(words: [Word], pieces: [Piece], start: Int, end: Int) -> Bool {
  0 <= start < end <= pieces.size
    and pieces[start].clip is none
    and (every at in start + 1..end { widens_gap(words, pieces, at) })
    and not widens_gap(words, pieces, start)
    and not widens_gap(words, pieces, end)
}

// The text is these words and no others, with either no commas or one for each pause between them.
spec fn is_text_of(text: Str, words: [Word]) -> Bool {
  text == words.map(word => word.text).join(" ")
    or (words.last() is some(last)
      and text == words[..words.size - 1].map(word => with_pause(word)).join("") + last.text)
}

spec fn with_pause(word: Word) -> Text {
  word.text + if word.has_pause { ", " } else { " " }
}

// The phrase has the words of these pieces and no others, and is an ending if they end a sentence.
spec fn is_phrase_for(phrase: MissingPhrase, words: [Word], first: Piece, last: Piece) -> Bool {
  first.start < last.end <= words.size
    and is_text_of(phrase.words, words[first.start..last.end])
    and phrase.ends_sentence == words[last.end - 1].ends_sentence
}

pub spec fn lists_only_gaps(phrases: [MissingPhrase], words: [Word], pieces: [Piece]) -> Bool {
  every phrase in phrases {
    any start in 0..pieces.size {
      any end in start + 1..=pieces.size {
        is_gap(words, pieces, start, end)
          and is_phrase_for(phrase, words, pieces[start], pieces[end - 1])
      }
    }
  }
}

pub spec fn lists_every_gap(phrases: [MissingPhrase], words: [Word], pieces: [Piece]) -> Bool {
  lists_gaps_before(phrases, words, pieces, pieces.size)
}

spec fn lists_gaps_before(
  phrases: [MissingPhrase],
  words: [Word],
  pieces: [Piece],
  limit: Int,
) -> Bool {
  every start in 0..limit {
    every end in start + 1..=limit {
      if is_gap(words, pieces, start, end) {
        any phrase in phrases { is_phrase_for(phrase, words, pieces[start], pieces[end - 1]) }
      }
    }
  }
}

// Returns a phrase for each gap, in order. One that comes up again is only listed once.
pub fn missing_phrases(_clips: [Clip], words: [Word], pieces: [Piece]) -> List<MissingPhrase> {
  proved require is_division(_clips, words, pieces)
  proved require words.last() is some(last) and last.ends_sentence
  claim lists_only_gaps(result, words, pieces) and lists_every_gap(result, words, pieces)
  claim if result.is_empty() { pieces.all(piece => piece.clip is not none) }

  var phrases = Set<MissingPhrase>(), run = List<Word>()
  for at, piece in pieces {
    // `run` has the words so far of the gap that this piece widens, if it widens one.
    invariant run.size <= at and not widens_gap(words, pieces, at - run.size)
    invariant every inner in at - run.size + 1..=at { widens_gap(words, pieces, inner) }
    invariant if run.size > 0 {
      (start, end) = (pieces[at - run.size].start, pieces[at].start)
      start <= end and run == words[start..end]
    }

    invariant lists_only_gaps(phrases.keys(), words, pieces)
    invariant lists_gaps_before(phrases.keys(), words, pieces, at)
    invariant if phrases.is_empty() and run.is_empty() {
      pieces[..at].all(done => done.clip is not none)
    }

    if piece.clip is not none { continue }

    word = words[piece.start]
    run.push(word)
    if word.ends_sentence or pieces.get(at + 1)?.clip is not none {
      phrases.add(MissingPhrase { words: written(run), ends_sentence: word.ends_sentence })
      run.clear()
    }
  }

  phrases.keys()
}

// A clip of the phrase is expanded in its turn, and has to give the same words. So the pauses are
// kept where that depends on them, as in "10-20, am i", which would otherwise be the range 10-20am.
fn written(run: [Word]) -> Text {
  require run.size > 0
  claim is_text_of(result, run)

  texts = run.map(word => word.text)
  plain = texts.join(" ")
  if expansion.expand(plain).map(word => word.text) == texts { return plain }

  run[..run.size - 1].map(word => word.text + if word.has_pause { ", " } else { " " }).join("")
    + run[run.size - 1].text
}
