import system { FakeDisk, FakeLog }
import tasks
import ./samples { one_of }

with Fs, Disk, FileInfo, FileControl = FakeDisk.new(), Log = FakeLog.new()

fn rows_of(text: Str) -> List<(Text, Text)> {
  parse(text).announcements.map(each => (each.name, each.text))
}

test "rows are read in order, exactly as they're written" {
  expect rows_of("name,text\n B ,\" a, \"\"b\"\"\nc \"\n\nA,\n")
    == [(" B ", " a, \"b\"\nc "), ("A", "")]
}

test "a spreadsheet's file can be read, whatever other columns it has" {
  expect rows_of("\u{feff}Text,note, NAME\r\nThank you.,x,Thanks") == [("Thanks", "Thank you.")]
}

test "a file with no rows is an empty list" {
  expect rows_of(each("", "\n", "\u{feff}", "name,text")).is_empty()
}

fn complaint(contents: [u8]) -> Text {
  _ = parse(contents) catch e { return "{e}" }
  "none"
}

test "a bad row, an empty name or a repeated one is reported with its line" {
  row = each("Thanks", "a,b,c", "a,\"b", "a,b\"c", ",b", " \u{a0},b", " ZU\u{308}RICH ,b")
  expect complaint("name,text\nZürich,\"two\nlines\"\n{row}\n").contains("line 4")
}

test "a missing column, or text that isn't UTF-8, is reported with its line" {
  expect complaint("name,words\n") == "line 1: the columns must include name and text"
  expect complaint(concat(["name,text\nZ", [u8(0xfc)], "rich,a\n"]))
    == "line 2: the text isn't UTF-8"
}

test "a search finds any part of a name, in any case, and its spaces count" {
  all = parse("name,text\nFinal call,a\nZürich,call\nCaller,a\n").announcements
  (typed, found) = each(
    ("", "Final call, Zürich, Caller"),
    ("CALL", "Final call, Caller"),
    (" c", "Final call"),
    ("U\u{308}R", "Zürich"),
    ("x", ""),
  )
  expect matching(all, typed).map(each => each.name).join(", ") == found
}

test "saving keeps the other rows and columns byte for byte" {
  run_as_written()
  Fs.files["s.csv"] =
    copy "\u{feff}Text,note,name\r\n\"a\nb\",x,\"A\"\r\n\r\nold,y,B\r\nc,z,C".bytes
  _ = save("s.csv", Announcement { name: "b", text: "new, text" }, true)
  _ = save("s.csv", Announcement { name: "D", text: "=d" }, false)
  expect io.read_text("s.csv")
    == "\u{feff}Text,note,name\r\n\"a\nb\",x,\"A\"\r\n\r\n\"new, text\",y,b\r\nc,z,C\r\n=d,,D"
}

// Names with the same `identity` are one name.
table SampleName | typed: Str    | identity: Int {
  plain          | "Delay"       | 0
  spaced         | " DELAY "     | 0
  quoted         | "a,\"b\"\r\n" | 1
  heading        | "name"        | 2
}

const awkward: List<Text> = [",", "\"", "\n", "\r", " ", "\t", "=", "\u{feff}", `{gate}`, "é"]

data Step { name: SampleName, before: List<u8>, middle: Text, after: List<u8>, may_replace: Bool }
type Steps = List<Step> where it.size <= 8

fn awkward_text(picks: [u8]) -> Text { picks.map(pick => one_of(awkward, pick)).join("") }

test "after any saves, the file reads back as a plain list would" (steps: Steps) {
  run_as_written()
  var model = List<(Int, Announcement)>()
  for step in steps {
    text = "{awkward_text(step.before)}x{step.middle}{awkward_text(step.after)}"
    row = (step.name.identity, Announcement { name: step.name.typed, text })
    found = model.find_where(((identity, _)) => identity == row.0)
    if found is not none and not step.may_replace {
      expect save("s.csv", row.1, false) fails Refusal.name_in_use
    } else {
      if found is some(at) { model[at] = row } else { model.push(row) }
      expect save("s.csv", row.1, step.may_replace) == model.map(each => each.1)
    }

    expect load("s.csv") == model.map(each => each.1)
  }
}

test "several desks can save at once, and only one of them gets a name" {
  names: List<Text> = ["A", "B", "a"]
  simulate(only: [], () => {
    results = tasks.map(names, name => {
      _ = save("s.csv", Announcement { name, text: "x" }, false) catch :name_in_use { return false }
      true
    })

    expect results[1] and results[0] != results[2]
  })

  expect load("s.csv").map(each => each.name.lower_ascii()).sorted() == ["a", "b"]
}

test "a power cut during a save leaves the old list or the new one" {
  run_as_written()
  (first, second) = (Announcement { name: "A", text: "a" }, Announcement { name: "B", text: "b" })
  _ = save("s.csv", first, false)
  Disk.power_loss_after = each(0..12)
  is_saved = (save("s.csv", second, false).size == 2) catch _ { false }
  Disk.restart(each(0..10))
  expect load("s.csv") == [first, second] or (not is_saved and load("s.csv") == [first])
}

test "whichever step of a save fails, the save either works or changes nothing" {
  run_as_written()
  (first, second) = (Announcement { name: "A", text: "a" }, Announcement { name: "B", text: "b" })
  _ = save("s.csv", first, false)
  Fs.failing_changes = [each(0..12)]
  all = save("s.csv", second, false) catch _ { [first] }
  expect load("s.csv") == all
}
