fn rows_of(text: Str) -> List<(Text, Text)> {
  parse(text).announcements.map(each => (each.name, each.text))
}

test "rows are read in order, exactly as they're written" {
  expect rows_of("name,text\n B ,\" a, \"\"b\"\"\nc \"\n\nA,\n")
    == [(" B ", " a, \"b\"\nc "), ("A", "")]
}

test "a spreadsheet's file can be read, whatever other columns it has" {
  expect rows_of("\u{feff}Text,note, NAME\r\nThank you.,x,Thanks") == [("Thanks", "Thank you.")]
}

test "a file with no rows is an empty list" {
  expect rows_of(each("", "\n", "\u{feff}", "name,text")).is_empty()
}

fn complaint(contents: [u8]) -> Text {
  _ = parse(contents) catch e { return "{e}" }
  "none"
}

test "a bad row, an empty name or a repeated one is reported with its line" {
  row = each("Thanks", "a,b,c", "a,\"b", "a,b\"c", ",b", " \u{a0},b", " ZU\u{308}RICH ,b")
  expect complaint("name,text\nZürich,\"two\nlines\"\n{row}\n").contains("line 4")
}

test "so is a missing column, or text that isn't UTF-8" {
  expect complaint("name,words\n") == "line 1: the columns must include name and text"
  expect complaint(concat(["name,text\nZ", [u8(0xfc)], "rich,a\n"]))
    == "line 2: the text isn't UTF-8"
}

test "a search finds any part of a name, in any case, and its spaces count" {
  all = parse("name,text\nFinal call,a\nZürich,call\nCaller,a\n").announcements
  (typed, found) = each(
    ("", "Final call, Zürich, Caller"),
    ("CALL", "Final call, Caller"),
    (" c", "Final call"),
    ("U\u{308}R", "Zürich"),
    ("x", ""),
  )
  expect matching(all, typed).map(each => each.name).join(", ") == found
}
