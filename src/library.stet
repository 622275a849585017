// The recorded clips, and the CSV file that lists them.
import csv
import unicode
import ./expansion { Word }
import ./sentences
import ./tokens

pub type Milliseconds = u32 where it > 0

// `text` is the phrase as the library writes it, less any closing stops, and `words` is how it's
// spoken. `keeps_dot` says that it closed with the dot of an abbreviation such as "Nos.".
pub data Clip {
  file: Text,
  length_ms: Milliseconds,
  text: Text,
  keeps_dot: Bool,
  words: List<Word>,
} where words.size > 0

// Returns whether the clip was recorded as a sentence ending.
pub fn Clip.is_ending(self) -> Bool { @words[@words.size - 1].ends_sentence }

// Returns none if the phrase has no words. `is_ending` counts, and a closing full stop doesn't.
pub fn Clip.of(file: Str, length_ms: Milliseconds, phrase: Str, is_ending: Bool) -> Clip? {
  claim (result is none) == expansion.expand(phrase).is_empty()
  claim if result is some(clip) {
    clip.file == file
      and clip.length_ms == length_ms
      and clip.words[clip.words.size - 1].ends_sentence == is_ending
      and clip.words.map(word => word.text) == expansion.expand(phrase).map(word => word.text)
      and clip.words[..clip.words.size - 1].is_prefix_of(expansion.expand(phrase))
  }

  var words = expansion.expand(phrase)
  if words.is_empty() { return none }

  words[words.size - 1].ends_sentence = is_ending
  (text, stops) =
    unicode.split_suffix_where(phrase, char => char.is_space() or tokens.is_stop(char))
  keeps_dot = stops.starts_with(".") and sentences.ends_with_abbreviation(phrase)
  Clip { file, length_ms, text, keeps_dot, words }
}

// `by_first_word` has positions in `clips`, in rising order.
pub type Library {
  pub readonly clips: List<Clip> = [],
  pub readonly by_first_word: Map<Text, List<Size>> = Map(),
}
  // The index only names clips that exist, and leaves none out.
  claim every _, found in @by_first_word {
    every at in found { at < @clips.size }
  }
  claim every at, clip in @clips {
    @by_first_word.get(clip.words[0].text) is some(found) and found.has(at)
  }

pub fn Library.new() -> Library { Library {} }

pub fn Library.add(edit self, take clip: Clip) {
  claim @clips == old @clips + [old clip]

  @by_first_word.get_or_insert(clip.words[0].text, []).push(@clips.size)
  @clips.push(clip)
}

// Returns the positions of the clips that begin with this word.
pub fn Library.starting_with(self, word: Str) -> [Size] {
  if @by_first_word.get(word) is some(found) { found } else { [] }
}

pub table Problem | message: LogLine {
  missing_column  | "the columns must include file, length_ms, ends_sentence and words"
  no_file         | "the clip has no file name"
  repeated_file   | "an earlier clip has the same file name"
  bad_length      | "length_ms must be a whole number from 1 to 4294967295"
  bad_ending      | "ends_sentence must be yes or no"
  no_words        | "the clip has no words"
}

pub data BadLine { line: Size, problem: Problem }

BadLine is Shown {
  fn text(self) -> LogLine { "line {@line}: {@problem.message}" }
}

const columns: List<Text> = ["file", "length_ms", "ends_sentence", "words"]

// Reads a whole library, or fails at the first bad row. Other columns are ignored.
pub fn from_csv(text: Str) -> Library {
  // A playlist names its clips by their files.
  claim if succeeds {
    every at, clip in result.clips {
      every earlier in result.clips[..at] { earlier.file != clip.file }
    }
  }

  var reader = csv.named_reader(text, ','), library = Library.new(), files = Set<Text>()
  reader.rename_columns(name => name.trim().lower_ascii())
  if not columns.all(name => reader.names.has(name)) {
    fail BadLine { line: 1, problem: :missing_column }
  }

  while reader.next() {
    invariant every added in library.clips { files.has(added.file) }

    clip = read_clip(reader) catch problem { fail BadLine { line: reader.line, problem } }

    // One recording can't say two things, so one of the rows would be wrong.
    if not files.add(clip.file) { fail BadLine { line: reader.line, problem: :repeated_file } }
    library.add(clip)
  }

  library
}

fn read_clip(reader: csv.Reader) -> Clip {
  file = cell(reader, "file")
  if file.is_empty() { fail Problem.no_file }

  length = cell(reader, "length_ms").parse_digits(10) else fail Problem.bad_length
  length_ms = Milliseconds.of(length) else fail Problem.bad_length
  is_ending = match cell(reader, "ends_sentence").lower_ascii() {
    "yes" => true
    "no" => false
    else => fail Problem.bad_ending
  }

  Clip.of(file, length_ms, cell(reader, "words"), is_ending) else fail Problem.no_words
}

fn cell(reader: csv.Reader, column: Str) -> Text {
  (reader.get(column) else panic("the header was checked for this column")).trim()
}
