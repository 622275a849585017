// The saved announcements, and the CSV file that lists them.
import csv
import io
import unicode

// Both are exactly as they were typed.
pub data Announcement { name: Text, text: Text }

pub table Problem | message: LogLine {
  not_utf8        | "the text isn't UTF-8"
  missing_column  | "the columns must include name and text"
  no_name         | "the announcement has no name"
  repeated_name   | "an earlier announcement has the same name"
}

pub data BadLine { line: Size, problem: Problem }

BadLine is Shown {
  fn text(self) -> LogLine { "line {@line}: {@problem.message}" }
}

// `row_numbers` has each announcement's row in `text`. `by_key` has its position, by its name's
// key.
data Sheet {
  text: Text,
  columns: List<Text>,
  announcements: List<Announcement> = [],
  row_numbers: List<Size> = [],
  by_key: Map<Text, Size> = Map(),
}

// Reads a whole file, or fails at the first bad row. One with nothing in it is given its header.
fn parse(contents: [u8]) -> Sheet {
  text = contents.utf8() else {
    at = contents.split('\n').list().find_where(line => line.utf8() is none)
      else panic("a line isn't UTF-8")
    fail BadLine { line: at + 1, problem: :not_utf8 }
  }

  var reader = csv.named_reader(text, ',')
  if reader.names.is_empty() {
    return Sheet { text: "name,text\n", columns: ["name", "text"] }
  }

  reader.rename_columns(name => name.trim().lower_ascii())
  (some(name_at), some(text_at)) = (reader.names.find("name"), reader.names.find("text"))
    else fail BadLine { line: 1, problem: :missing_column }

  var sheet = Sheet { text, columns: reader.names }
  while reader.next() {
    name = reader.row[name_at]
    key = unicode.name_key(name)
    if key.is_empty() { fail BadLine { line: reader.line, problem: :no_name } }
    if sheet.by_key.has(key) { fail BadLine { line: reader.line, problem: :repeated_name } }

    sheet.by_key[key] = sheet.announcements.size
    sheet.row_numbers.push(reader.row_number)
    sheet.announcements.push(Announcement { name, text: reader.row[text_at] })
  }

  sheet
}

// The list is empty if the file doesn't exist yet.
pub fn load(path: Path) -> List<Announcement> {
  contents = io.read(path) catch io.Error { reason: :missing, .. } { [] }
  parse(contents).announcements
}

pub table Refusal | message: LogLine {
  empty_name      | "Type a name first."
  empty_text      | "There's nothing to save."
  name_in_use     | "That name is in use. Enter again replaces it."
  garbled         | "Saving failed: the file wouldn't read back the same."
}

// How long to wait while another copy of the program saves. The screen is frozen meanwhile.
const time_for_turn = 2s

// Saves to the file as it is now, and returns all that it then has.
pub fn save(path: Path, added: Announcement, may_replace: Bool) -> List<Announcement> {
  claim before io.update(updated) { identical(updated, path) }
  claim never uses files except [io.update]

  var all = List<Announcement>(), rewrite: Rewrite? = none
  io.update(path, wait: time_for_turn, contents => {
    before = contents else []
    sheet = parse(before).with_row(added, may_replace)
    (all, rewrite) = (sheet.announcements, Rewrite { before, after: sheet.text })
    copy sheet.text.bytes
  }) catch io.Error(e) {
    if rewrite is some(begun) { undo(path, begun) }
    fail e
  }

  all
}

data Rewrite { before: List<u8>, after: Text }
data NothingToUndo {}

// A write can fail at its last sync, when the new file is already in place.
fn undo(path: Path, rewrite: Rewrite) {
  io.update(path, wait: time_for_turn, contents => {
    if contents != rewrite.after.bytes { fail NothingToUndo {} }
    copy rewrite.before
  }) catch _ {}  // The caller reports the failure that came first.
}

// Replaces the row of the same name, or else adds one at the end. The rest keeps its bytes.
fn Sheet.with_row(self, added: Announcement, may_replace: Bool) -> Sheet {
  key = unicode.name_key(added.name)
  if key.is_empty() { fail Refusal.empty_name }
  if unicode.trim(added.text).is_empty() { fail Refusal.empty_text }

  var expected = copy @announcements, changes = List<csv.Change>()
  if @by_key.get(key) is some(at) {
    if not may_replace { fail Refusal.name_in_use }

    expected[at] = added
    for column, heading in @columns {
      if added.cell(heading) is some(cell) { changes.push(:set(@row_numbers[at], column, cell)) }
    }
  } else {
    expected.push(added)
    changes.push(:append(@columns.map(heading => added.cell(heading) else "")))
  }

  changed = parse(csv.with_changes(@text, csv.Writer.for_programs(',', line_ending: :lf), changes))
  if changed.announcements != expected { fail Refusal.garbled }
  changed
}

fn Announcement.cell(self, heading: Str) -> Text? {
  match heading {
    "name" => @name
    "text" => @text
    else => none
  }
}

// Returns the announcements whose names contain this, ignoring case.
pub fn matching(all: [Announcement], typed: Str) -> List<Announcement> {
  wanted = folded(typed)
  all.filter(each => folded(each.name).contains(wanted))
}

fn folded(text: Str) -> Text { unicode.nfc(unicode.fold_full(text)) }
