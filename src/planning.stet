// Works out what an announcement comes to: a playlist, or the phrases that have to be recorded.
import json { Json }
import ./division { Piece, can_say, clip_count, is_division, missing_count }
import ./expansion { Word }
import ./library { Clip, Library, Milliseconds }

pub data Entry { file: Text, length_ms: Milliseconds, ends_sentence: Bool, words: List<Text> }
pub data Playlist { announcement: Text, duration_ms: Int, playlist: List<Entry> }

pub data MissingPhrase { words: Text, ends_sentence: Bool }
pub data Shortfall { announcement: Text, missing: List<MissingPhrase> }

// This is what's exported. A shortfall has no playlist, so a part can't be played by mistake.
pub type Outcome = ready(Playlist) | needs_recording(Shortfall)

pub Outcome is Json { tag = :member("status") }

pub fn Outcome.to_json(self) -> Text { "{json.pretty(json.encode(self))}\n" }

// There's no outcome if there are no words.
pub data Plan { words: List<Word>, pieces: List<Piece>, outcome: Outcome? }

pub fn plan(library: Library, text: Str) -> Plan {
  words = expansion.expand(text)
  pieces = division.divide(library, words)
  outcome: Outcome? = if words.is_empty() {
    none
  } else if pieces.all(piece => piece.clip is not none) {
    playlist = entries(library.clips, pieces)
    duration_ms = playlist.sum(entry => Int(entry.length_ms))
    :ready(Playlist { announcement: text, duration_ms, playlist })
  } else {
    :needs_recording(Shortfall { announcement: text, missing: missing_phrases(words, pieces) })
  }

  Plan { words, pieces, outcome }
}

fn entries(clips: [Clip], pieces: [Piece]) -> List<Entry> {
  pieces.map(piece => entry_for(clips[piece.clip else panic("no word is missing")]))
}

fn entry_for(clip: Clip) -> Entry {
  words = clip.words.map(word => word.text)
  Entry { file: clip.file, length_ms: clip.length_ms, ends_sentence: clip.is_ending(), words }
}

// Missing words that follow each other in a sentence make one phrase, which is listed once.
fn missing_phrases(words: [Word], pieces: [Piece]) -> List<MissingPhrase> {
  var phrases = Set<MissingPhrase>(), run = List<Text>()
  for at, piece in pieces {
    if piece.clip is not none { continue }

    word = words[piece.start]
    run.push(word.text)
    if word.ends_sentence or pieces.get(at + 1)?.clip is not none {
      phrases.add(MissingPhrase { words: run.join(" "), ends_sentence: word.ends_sentence })
      run.clear()
    }
  }

  phrases.keys()
}
