import ./planning { plan }
import ./samples { library_of }
import ./summaries { verdict_from }

const header = "file,length_ms,ends_sentence,words\n"

test "a clip's words are expanded, and the column says whether it's an ending" {
  library = from_csv(header + "a.wav, 900 ,no,Gate 12.\nb.wav,1200,YES,\"gate closed, sorry\"\n")
  [gate, closed] = library.clips else panic("there are two clips")
  expect gate.file == "a.wav" and gate.length_ms == 900 and gate.text == "Gate 12"
  expect gate.words.map(word => word.text) == ["gate", "twelve"]
  expect not gate.is_ending() and closed.is_ending()
  expect library.starting_with("gate") == [0, 1] and library.starting_with("twelve").is_empty()
}

test "a clip is expanded alone, so it has to be listed as it's said" {
  (text, as_typed, as_said) = each(
    ("BA 2", "BA", "B A"),
    ("2 pm", "pm", "p m"),
    ("Flight No. 2", "Flight No.", "Flight number"),
  )
  expect plan(library_of([as_typed.trim_suffix("."), "two"]), text).outcome
    is some(:needs_recording(_))
  expect verdict_from(library_of([as_said, "two"]), text) == "2 clips, 300 ms"
}

test "a spreadsheet's file is read, whatever the order of its columns" {
  library =
    from_csv("\u{feff}Words,voice, File,ends_sentence,length_ms\r\nhi,Ann,a.wav,no,5\r\n\r\n")
  expect library.clips.map(clip => (clip.file, clip.text)) == [("a.wav", "hi")]
}

test "a library may have no clips yet" { expect from_csv(header).clips.is_empty() }

fn problem_in(row: Str) -> Problem? {
  _ = from_csv("{header}a.wav,1,no,one\n{row}\n") catch BadLine(bad) {
    expect bad.line == 3
    return bad.problem
  }

  none
}

test "a bad row is refused, with its line" {
  expect problem_in("b.wav,4294967295,no,two") is none
  expect problem_in(" ,1,no,two") == :no_file
  expect problem_in("a.wav,1,no,two") == :repeated_file
  expect problem_in("b.wav,{each("0", "-1", "1.5", "", "4294967296")},no,two") == :bad_length
  expect problem_in("b.wav,1,maybe,two") == :bad_ending
  expect problem_in("b.wav,1,no,...") == :no_words
}

test "a file that isn't a list of clips is refused" {
  expect from_csv(each("", "file,words\n")) fails BadLine { line: 1, problem: :missing_column }
  expect from_csv(header + "a.wav,1,no,sorry, closed\n") fails csv.ParseError { line: 2, .. }
}
