// Libraries and announcements for the other tests.
import ./library { Clip, Library }

// A phrase that ends in a full stop is recorded as an ending. The clips are 0.wav, 1.wav and so on,
// and last 100 ms, 200 ms and so on.
pub fn library_of(phrases: [Text]) -> Library {
  var made = Library.new()
  for at, phrase in phrases {
    made.add(
      Clip.of("{at}.wav", u32(100 * (at + 1)), phrase, phrase.ends_with(".")) else panic("no words")
    )
  }

  made
}

const example_clips: [u8] = embed "../examples/clips.csv"

fn example_with(rows: Str) -> Library {
  text = example_clips.utf8() else panic("the example is UTF-8")
  library.from_csv(text + rows)
}

// The example library, with a clip for "number" and these rows after it.
pub fn example_library(rows: Str = "") -> Library {
  example_with("number.wav,500,no,number\n{rows}")
}

// The example library, with "John", "Kennedy", an "F" that's an ending, and these rows.
pub fn kennedy_library(rows: Str = "") -> Library {
  example_with("john.wav,400,no,John\nkennedy.wav,600,no,Kennedy\nf-end.wav,450,yes,F\n{rows}")
}

// There are few words, so that generated clips often overlap.
pub type SampleWord = go | to | gate
pub data Said { word: SampleWord, ends_sentence: Bool }
pub type SamplePhrase = List<Said> where 1 <= it.size <= 3
pub type SampleClips = List<SamplePhrase> where it.size <= 10

pub fn typed(phrase: [Said]) -> Text {
  phrase.map(said => "{said.word.name}{if said.ends_sentence { "." } else { "" }}").join(" ")
}
