// The saved announcements, and the CSV file that lists them.
import csv
import io
import unicode

// Both are exactly as they were typed.
pub data Announcement { name: Text, text: Text }

pub table Problem | message: LogLine {
  not_utf8        | "the text isn't UTF-8"
  missing_column  | "the columns must include name and text"
  no_name         | "the announcement has no name"
  repeated_name   | "an earlier announcement has the same name"
}

pub data BadLine { line: Size, problem: Problem }

BadLine is Shown {
  fn text(self) -> LogLine { "line {@line}: {@problem.message}" }
}

// `row_numbers` has each announcement's row in `text`, by the key of its name.
data Sheet {
  text: Text,
  columns: List<Text>,
  announcements: List<Announcement> = [],
  row_numbers: Map<Text, Size> = Map(),
}

// Reads a whole file, or fails at the first bad row. One with nothing in it is given its header.
fn parse(contents: [u8]) -> Sheet {
  text = contents.utf8() else {
    at = contents.split('\n').list().find_where(line => line.utf8() is none)
      else panic("a line isn't UTF-8")
    fail BadLine { line: at + 1, problem: :not_utf8 }
  }

  var reader = csv.named_reader(text, ',')
  if reader.names.is_empty() {
    return Sheet { text: "name,text\n", columns: ["name", "text"] }
  }

  reader.rename_columns(name => name.trim().lower_ascii())
  (some(name_at), some(text_at)) = (reader.names.find("name"), reader.names.find("text"))
    else fail BadLine { line: 1, problem: :missing_column }

  var sheet = Sheet { text, columns: reader.names }
  while reader.next() {
    name = reader.row[name_at]
    key = unicode.name_key(name)
    if key.is_empty() { fail BadLine { line: reader.line, problem: :no_name } }
    if sheet.row_numbers.has(key) { fail BadLine { line: reader.line, problem: :repeated_name } }

    sheet.row_numbers[key] = reader.row_number
    sheet.announcements.push(Announcement { name, text: reader.row[text_at] })
  }

  sheet
}

// The list is empty if the file doesn't exist yet.
pub fn load(path: Path) -> List<Announcement> {
  contents = io.read(path) catch io.Error { reason: :missing, .. } { [] }
  parse(contents).announcements
}

// Returns the announcements whose names contain this, ignoring case.
pub fn matching(all: [Announcement], typed: Str) -> List<Announcement> {
  wanted = folded(typed)
  all.filter(each => folded(each.name).contains(wanted))
}

fn folded(text: Str) -> Text { unicode.nfc(unicode.fold_full(text)) }
