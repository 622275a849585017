// Works out what an announcement comes to: a playlist, the phrases that have to be recorded, or the
// blanks that have to be filled.
import json { Json }
import ./blanks { Filled, Values }
import ./division { Piece, is_division, missing_count }
import ./expansion { Word }
import ./gaps { MissingPhrase, lists_every_gap, lists_only_gaps }
import ./library { Clip, Library, Milliseconds }

pub data Entry { file: Text, length_ms: Milliseconds, ends_sentence: Bool, words: List<Text> }
pub data Playlist { announcement: Text, duration_ms: Int, playlist: List<Entry> }

pub data Shortfall { announcement: Text, missing: List<MissingPhrase> }
pub data Unfilled { announcement: Text, blanks: List<Text> }

// This is what's exported. Only a ready one has a playlist, so a part can't be played by mistake.
pub type Outcome = ready(Playlist) | needs_recording(Shortfall) | needs_values(Unfilled)

pub Outcome is Json { tag = :member("status") }

pub fn Outcome.to_json(self) -> Text { "{json.pretty(json.encode(self))}\n" }

// There's no outcome if there are no words.
pub type Plan {
  pub readonly words: List<Word>,
  pub readonly pieces: List<Piece>,
  pub readonly outcome: Outcome?,
}
  claim every piece in @pieces { piece.clip is not none or piece.end == piece.start + 1 }

spec fn is_entry_for(entry: Entry, clip: Clip) -> Bool {
  entry.file == clip.file
    and entry.length_ms == clip.length_ms
    and entry.ends_sentence == clip.words[clip.words.size - 1].ends_sentence
    and entry.words == clip.words.map(word => word.text)
}

// Every word that a listener hears, in order.
pub spec fn heard(playlist: [Entry]) -> [Text] { playlist.flat_map(entry => entry.words) }

// The playlist is made of the library's clips, and says exactly these words.
pub spec fn says(playlist: [Entry], clips: [Clip], words: [Word]) -> Bool {
  heard(playlist) == words.map(word => word.text) and every entry in playlist {
    any clip in clips { is_entry_for(entry, clip) }
  }
}

// Whenever an ending has been played, the last word that was heard ended a sentence.
pub spec fn has_endings_in_place(playlist: [Entry], words: [Word]) -> Bool {
  every at, entry in playlist {
    if entry.ends_sentence {
      count = heard(playlist[..at + 1]).size
      0 < count <= words.size and words[count - 1].ends_sentence
    }
  }
}

// Each entry is the clip of the piece at the same position.
spec fn plays(playlist: [Entry], clips: [Clip], pieces: [Piece]) -> Bool {
  playlist.size == pieces.size and every at, piece in pieces {
    piece.clip is some(clip) and clip < clips.size and is_entry_for(playlist[at], clips[clip])
  }
}

// While this clip is played from the word at `start`, a listener hears a sentence end wherever one
// was typed, and nowhere else. Its last word is left to `has_endings_in_place`.
spec fn stops_as_typed(clip: Clip, words: [Word], start: Int) -> Bool {
  every place in 0..clip.words.size - 1 {
    words.get(start + place) is some(typed)
      and typed.ends_sentence == clip.words[place].ends_sentence
  }
}

// No clip breaks a sentence in two, or runs two sentences together.
spec fn has_stops_in_place(playlist: [Entry], clips: [Clip], words: [Word]) -> Bool {
  every at, entry in playlist {
    any clip in clips {
      is_entry_for(entry, clip) and stops_as_typed(clip, words, heard(playlist[..at]).size)
    }
  }
}

// While a blank is empty, the rest is only divided to be shown. Nothing is asked to be recorded,
// since a value may change how the words around it are read.
pub fn plan_filled(library: Library, filled: Filled) -> Plan {
  claim is_division(library.clips, result.words, result.pieces)
  claim if filled.slots.any(slot => slot.is_empty) {
    result.outcome is some(:needs_values(unfilled))
      and unfilled.announcement == filled.text
      and every name: Text {
        unfilled.blanks.has(name)
          == filled.slots.any(slot => slot.is_empty and slot.blank.name == name)
      }
  } else {
    result == plan(library, filled.text)
  }

  empty = filled.empty_names()
  if empty.is_empty() { return plan(library, filled.text) }

  words = filled.words()
  unfilled = Unfilled { announcement: filled.text, blanks: empty }
  Plan { words, pieces: division.divide(library, words), outcome: :needs_values(unfilled) }
}

pub proof fn an_empty_blank_needs_values(library: Library, text: Str, values: Values) {
  claim if blanks.fill(text, values) returns filled {
    if plan_filled(library, filled) returns planned {
      (planned.outcome is some(:needs_values(_)))
        == blanks.find(text).any(blank => values.get(blank.name) is none)
    }
  }
}

// Only its claim is used. `retyped` is the filled text, typed afresh with any other values.
pub fn filling_is_like_typing(library: Library, text: Str, values: Values, others: Values) -> Bool {
  claim result

  filled = blanks.fill(text, values)
  retyped = blanks.fill(filled.text, others)
  filled.slots.any(slot => slot.is_empty)
    or not retyped.slots.is_empty()
    or plan_filled(library, filled).outcome == plan_filled(library, retyped).outcome
}

// Plans a text as it stands, without looking for blanks in it.
pub fn plan(library: Library, text: Str) -> Plan {
  claim result.words == expansion.expand(text)
  claim is_division(library.clips, result.words, result.pieces)
  claim (result.outcome is none) == result.words.is_empty()
  claim if result.outcome is some(:ready(ready)) {
    ready.announcement == text
      and says(ready.playlist, library.clips, result.words)
      and plays(ready.playlist, library.clips, result.pieces)
      and has_endings_in_place(ready.playlist, result.words)
      and has_stops_in_place(ready.playlist, library.clips, result.words)
      and ready.duration_ms == ready.playlist.sum(entry => Int(entry.length_ms))
  }

  claim if result.outcome is some(:needs_recording(shortfall)) {
    found = gaps.find(library.clips, result.words, result.pieces)
    shortfall.announcement == text
      and not shortfall.missing.is_empty()
      and lists_only_gaps(found, result.words, result.pieces)
      and lists_every_gap(found, result.words, result.pieces)
      and shortfall.missing == gaps.missing_phrases(library, result.words, found)
  }

  // No more words are called missing than have to be.
  claim every other: List<Piece> {
    if is_division(library.clips, result.words, other) {
      missing_count(result.pieces) <= missing_count(other)
    }
  }

  // If there's any way to say it all, it's ready, and takes no more clips than that way does.
  claim every other: List<Piece> {
    if other.size > 0
        and is_division(library.clips, result.words, other)
        and missing_count(other) == 0 {
      result.outcome is some(:ready(ready)) and ready.playlist.size <= other.size
    }
  }

  words = expansion.expand(text)
  pieces = division.divide(library, words)
  outcome: Outcome? = if words.is_empty() {
    none
  } else if pieces.all(piece => piece.clip is not none) {
    playlist = entries(library.clips, words, pieces)
    duration_ms = playlist.sum(entry => Int(entry.length_ms))
    :ready(Playlist { announcement: text, duration_ms, playlist })
  } else {
    missing = gaps.missing_phrases(library, words, gaps.find(library.clips, words, pieces))
    :needs_recording(Shortfall { announcement: text, missing })
  }

  Plan { words, pieces, outcome }
}

fn entries(clips: [Clip], _words: [Word], pieces: [Piece]) -> List<Entry> {
  proved require is_division(clips, _words, pieces)
  claim plays(result, clips, pieces) and has_stops_in_place(result, clips, _words)
  claim says(result, clips, _words) and has_endings_in_place(result, _words)

  var playlist = List<Entry>()
  for at, piece in pieces {
    invariant says(playlist, clips, _words[..if at == 0 { 0 } else { pieces[at - 1].end }])
    invariant has_endings_in_place(playlist, _words)

    playlist.push(entry_for(clips[piece.clip else panic("no word is missing")]))
  }

  playlist
}

fn entry_for(clip: Clip) -> Entry {
  claim is_entry_for(result, clip)

  words = clip.words.map(word => word.text)
  Entry { file: clip.file, length_ms: clip.length_ms, ends_sentence: clip.is_ending(), words }
}
