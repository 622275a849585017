// These tests run the real main on a fake terminal. Time is simulated, so waiting takes no time.
import json
import sockets { FakeSignals }
import system { FakeDisk, FakeEnv, FakeLog, FakeStdin, FakeStdout }
import unix { FakeTerminal }
import extra/tui
import ./gaps { MissingPhrase }
import ./samples { boarding, one_of, sample_library, with_stop }
import ./screens {
  clear_line, down, empty_key, escape, export_key, interrupt_key, left, open_key, quit_key,
  save_key, underlined, undo, up, values_key,
}
import ./summaries { phrase_lines, verdict_on }

const clips_csv = "file,length_ms,ends_sentence,words\ng.wav,400,no,gate\n5.wav,650,yes,five\n"

fn disk_with_clips() -> FakeDisk {
  var disk = FakeDisk.new()
  disk.files["clips.csv"] = copy clips_csv.bytes
  disk
}

with Env = FakeEnv { vars: Map(), arguments: ["clips.csv", "out.json"] },
  Fs, Disk, FileInfo, FileControl = disk_with_clips(),
  Log = FakeLog.new(),
  Signals = FakeSignals.new(),
  Stdin = FakeStdin { input: [], stays_open: true },
  Stdout, Console = FakeStdout.new(),
  Terminal = FakeTerminal.new()

const saved_csv: [u8] = embed "../examples/saved.csv"

// Types each group of keys a second after the one before it, and expects a clean exit.
fn run_typing(groups: [Str]) {
  run_as_written()
  for at, keys in groups { Stdin.after(1s * (at + 1), keys) }
  expect main() == 0
}

fn exported() -> planning.Outcome? { json.decode<planning.Outcome>(try Fs.files.get("out.json")) }

// The program with the sample library on an 80 by 24 screen, which a test can look at between keys.
type Desk { app: App, session: ui.Session }

fn Desk.new(text: Str = "", added_rows: Str = "") -> Desk {
  run_as_written()
  Desk { app: App.new(sample_library(added_rows), text), session: ui.Session.new((80, 24)) }
}

// Starts the program with `--saved saved.csv`.
fn Desk.with_saved() -> Desk {
  var desk = Desk.new()
  desk.app.saved = Frozen.of(saved.load("saved.csv"))
  desk
}

fn sample_desk() -> Desk {
  Fs.files["saved.csv"] = copy saved_csv
  Desk.with_saved()
}

// Returns the screen after these keys.
fn Desk.screen(edit self, keys: Str = "") -> tui.Frame {
  @session.send_keys(keys)
  file: Path? = if @app.saved is none { none } else { "saved.csv" }
  @session.render((edit provider) => with ui.View = edit provider {
    show(edit @app, "out.json", file)
  })
}

fn Desk.press(edit self, keys: Str) { _ = @screen(keys) }

fn Desk.shows(edit self, text: Str) -> Bool { @screen().text().contains(text) }

// Presses these keys and then Ctrl-S, and sums up the file.
fn Desk.export_after(edit self, keys: Str) -> Text {
  @press(keys + export_key)
  verdict_on(exported())
}

// Returns the rows of the open dialog, without its lines, its hints or its spacing.
fn Desk.dialog_rows(edit self, keys: Str = "") -> List<Text> {
  @screen(keys).text().lines().filter_map(line => {
    cells = line.char_list()
    if cells.get(8) != '│' { return none }

    row = cells[9..71].filter(char => char is not '─' | '┃' | '│').map(char => "{char}").join("")
    if row.is_blank() or row.contains("escape") or row.contains("Type part") { return none }
    row.words().list().join(" ")
  })
}

// Opens the saved announcements, reads them and closes them again.
fn Desk.listed(edit self) -> List<Text> {
  rows = @dialog_rows(open_key)
  @press(escape)
  rows
}

// Returns the lines of the "To record" panel, which is the last one on its rows.
fn panel_lines(screen: tui.Frame) -> List<Text> {
  (_, some(below)) = screen.text().cut_text("To record") else return []
  below.lines().filter_map(line => {
    cell = try (try line.strip_suffix("│")).split_text("│").last()
    if cell.is_blank() { none } else { Text(cell.trim()) }
  })
}

// Exports, and returns the panel's lines, expecting the count and the file to agree with them.
fn Desk.to_record(edit self) -> List<Text> {
  screen = @screen(export_key)
  some(:needs_recording(shortfall)) = exported() else panic("words are missing")
  listed = panel_lines(screen)
  expect listed == phrase_lines(shortfall.missing)
  expect screen.text().contains("Not ready: {listed.size.with_noun("phrase", "phrases")} to record")
  listed
}

// Starting

test "the program says so if there's no terminal" {
  Terminal.attached = false
  expect main() == 1 and Log.lines.any(line => line.contains("can't use the terminal"))
}

test "a bad library is reported with its line" {
  run_as_written()
  Fs.files["clips.csv"].extend("x.wav,long,no,hello\n")
  expect main() == 1 and Log.lines.any(line => line.contains("line 4: length_ms must be"))
}

test "a library that isn't there is reported" {
  run_as_written()
  _ = Fs.files.swap_remove("clips.csv")
  expect main() == 1 and Log.lines.any(line => line.contains("no such file"))
}

test "the list of clips is never the output" {
  run_as_written()
  Env.arguments = ["clips.csv", "./clips.csv"]
  expect main() == 2 and Fs.files["clips.csv"] == clips_csv
}

test "a repeated name in the saved file stops the program from starting" {
  run_as_written()
  Fs.files["saved.csv"] = concat([saved_csv, " BOARDING ,Thank you.\n"])
  Env.arguments.append(["--saved", "saved.csv"])
  before = copy Fs.files
  expect main() == 1 and Fs.files == before
  expect Log.lines.any(line => line.contains("saved announcements: line 6: an earlier"))
}

test "the saved file is never the list of clips, or the output, even one that doesn't exist yet" {
  run_as_written()
  if each(false, true) { Fs.files["out.json"] = copy saved_csv }
  Env.arguments.append([
    "--saved",
    each("clips.csv", "./clips.csv", "out.json", "../here/out.json"),
  ])
  before = copy Fs.files
  expect main() == 2 and Fs.files == before
  expect Log.lines.any(line => line.contains("--saved is the"))
}

test "the saved file is never the output through a link" {
  run_as_written()
  if each(false, true) {
    file_details.make_symlink("out.json", "saved.csv")
  } else {
    file_details.make_symlink("saved.csv", "out.json")
  }

  Env.arguments.append(["--saved", "saved.csv"])
  expect main() == 2 and Log.lines.any(line => line.contains("--saved is the output"))
}

test "the keys for values and saved announcements are shown" {
  var desk = Desk.new(each("", "g", boarding))
  expect desk.shows("ctrl+{each("g", "x", "o", "n")}")
}

// Quitting

test "Ctrl-Q quits, and the terminal is put back" {
  // If the key were lost, the program would rightly keep running.
  run_as_written()
  Stdin.after(1s, "Gate 5")
  Stdin.after(2s, export_key + quit_key)
  expect main() == 0 and Terminal.mode is :normal
  expect Stdout.out.contains("Ready: 2 clips")
}

test "Ctrl-C exits with 130" {
  run_as_written()
  Stdin.after(1s, interrupt_key)
  expect main() == 130
}

test "the terminal is put back after SIGTERM" {
  run_as_written()  // If the signal were lost, the program would rightly keep running.
  Signals.after(1s, :term)
  _ = main()
  expect Terminal.mode is :normal and Signals.exit_signal == :term
}

test "Ctrl-Q warns unless the text was exported as it's now filled" {
  var desk = Desk.new(`{gate}`)
  desk.press("{values_key}5\r{export_key}{values_key}0\r{quit_key}")
  expect desk.shows("again quits anyway") and not desk.session.has_quit()

  desk.press("{values_key}0\r{quit_key}")
  expect not desk.session.has_quit()

  desk.press(each("{values_key}{clear_line}5\r", "{clear_line}5") + quit_key)
  expect desk.session.has_quit()
}

test "Ctrl-C quits from an open dialog, and writes nothing" {
  run_as_written()
  Env.arguments.append(["--saved", "saved.csv"])
  Stdin.after(1s, `Gate {gate}` + each(values_key, open_key, save_key))
  Stdin.after(2s, export_key + quit_key + quit_key)
  Stdin.after(3s, interrupt_key)
  expect main() == 130 and Fs.files.keys() == ["clips.csv"]
}

// Exporting

test "Ctrl-S exports a playlist" {
  Env.arguments.append(["--text", "Gate"])
  run_typing([" 5", export_key, quit_key])
  expect exported() is some(:ready(ready)) and ready.duration_ms == 1050
  expect Stdout.out.contains("Exported the playlist.")
}

test "the first announcement of README.md goes as it says" {
  var desk = Desk.new()
  expect desk.export_after("Please proceed to gate 5.") == "2 clips, 2168 ms"
  expect desk.shows("Ready: 2 clips, 2.2 s") and desk.shows("Exported the playlist.")

  desk.press("{clear_line}Please proceed to gate 60.")
  expect desk.to_record() == ["sixty."] and underlined(desk.screen()) == ["60"]
}

test "Enter adds nothing to the announcement, not even a space" {
  var desk = Desk.new()
  expect desk.export_after("Gate 1\r2") == "2 clips, 1240 ms"
  expect exported() is some(:ready(ready))
    and ready.announcement == "Gate 12"
    and ready.playlist.map(entry => entry.file) == ["gate.wav", "twelve-end.wav"]
}

test "a missing word replaces an earlier playlist, even if it's typed just before Ctrl-S" {
  run_typing(["Gate 5", export_key, "0{export_key}", quit_key])
  expect exported() is some(:needs_recording(shortfall))
    and shortfall.missing == [MissingPhrase { words: "fifty", ends_sentence: true }]
}

test "an empty blank replaces an earlier playlist" {
  run_typing(["Gate 5", export_key, ` {Who}` + export_key, quit_key])
  expect exported() is some(:needs_values(unfilled))
    and unfilled == planning.Unfilled { announcement: `Gate 5 {Who}`, blanks: ["who"] }
}

test "an empty announcement isn't exported" {
  run_typing([export_key, quit_key])
  expect exported() is none and Stdout.out.contains("nothing to export")
}

test "Ctrl-S with no words leaves the earlier playlist in the file" {
  var desk = Desk.new()
  expect desk.export_after("Gate 5") == "2 clips, 1124 ms"

  before = copy Fs.files
  desk.press(clear_line + export_key)
  expect desk.shows("There's nothing to export.") and Fs.files == before
}

test "a failed export is shown, and the announcement still counts as unexported" {
  Fs.free_bytes = 0
  run_typing(["Gate 5", export_key, quit_key, quit_key])
  expect exported() is none
  expect Stdout.out.contains("Not exported: ") and Stdout.out.contains("again quits anyway")
}

test "the screen says what was exported, and that the values were emptied" {
  var desk = Desk.new()
  expect desk.export_after(`Gate {gate}`) == "fill gate"
  expect desk.shows("Exported the blanks that need values.")

  desk.press("{values_key}60\r")
  expect desk.to_record() == ["sixty."] and desk.shows("Exported the phrases to record.")

  desk.press(empty_key)
  expect desk.shows("Emptied all the values.") and desk.shows("Not ready: needs values for gate")
}

// The values

test "Ctrl-G asks for each blank once" {
  var desk = Desk.new()
  expect desk.export_after(`Gate {gate}. Please proceed to gate {GATE}.`) == "fill gate"
  expect desk.export_after("{values_key} 7 \r") == "4 clips, 3408 ms"
}

test "Ctrl-G says so if there are no blanks" {
  var desk = Desk.new(`gate {5}`)
  desk.press(values_key)
  expect desk.shows("has no blanks") and desk.app.dialog is none
}

test "Tab, Up and Down move among the values, and Enter keeps them all" {
  var desk = Desk.new(boarding)
  keys = each(
    "BA249\tParis\t5",
    "{down}{down}5{up}Paris{up}BA249",
    "BA2\tPa\t5\t49\tris",
    "\x1b[Z5\x1b[Z\x1b[200~Paris\r\n\x1b[201~\x1b[Z249\x1b[HBA",
  )
  expect desk.export_after("{values_key}{keys}\r") == "10 clips, 5814 ms"
  expect desk.app.editor.text() == boarding
}

test "Esc drops all the changes to the values" {
  var desk = Desk.new(boarding)
  desk.press("{values_key}BA249\tParis\t5\r")
  expect desk.export_after("{values_key}1\t{clear_line}{empty_key}{escape}") == "10 clips, 5814 ms"
}

test "a long list of values scrolls" {
  var desk = Desk.new(List.filled_by(40, at => "\{n{at}}").join(" "))
  expect desk.screen("{values_key}{"1\t".repeat(39)}Paris").text().contains("Paris")
  expect desk.export_after("\r") == "40 clips, {39 * 434 + 550} ms"
}

test "undo leaves the values alone, and Ctrl-X empties even those of another text" {
  var desk = Desk.new(`{gate}`)
  expect desk.export_after("x{values_key}5\r{undo}") == "1 clips, 632 ms"
  expect desk.export_after("{clear_line}{empty_key}{undo}") == "fill gate"
}

// Opening a saved announcement

fn desk_after_boarding() -> Desk {
  var desk = sample_desk()
  expect desk.listed() == [
    "Boarding needs values",
    "Final call needs values",
    "Delay needs values",
    "Baggage ready, 3.3 s",
  ]
  expect desk.dialog_rows("{open_key}\r") == ["flight", "city", "gate"]
  expect desk.export_after("BA249\tParis\t5\r") == "10 clips, 5814 ms"
  desk
}

test "opening a saved announcement asks for its values" {
  _ = desk_after_boarding()
  expect exported() is some(:ready(ready))
    and ready.announcement == "Flight BA249 to Paris is now boarding at gate 5."
}

test "the next announcement has the same values, and opening it can be undone" {
  var desk = desk_after_boarding()
  expect desk.listed()[1..3] == ["Final call ready, 6.7 s", "Delay needs values"]
  expect desk.export_after("{open_key}CALL\r") == "9 clips, 6738 ms"

  expect desk.dialog_rows(values_key) == ["flight BA249", "gate 5"]
  desk.press("\t\x7fB12\r{quit_key}")
  expect desk.shows("again quits anyway")
  expect desk.export_after("") == "10 clips, 7172 ms"

  expect desk.export_after("{values_key}\t{clear_line}7{escape}") == "10 clips, 7172 ms"
  expect desk.export_after(undo) == "11 clips, 6248 ms" and desk.app.editor.text() == boarding
}

test "a value may need recording, or be emptied" {
  var desk = desk_after_boarding()
  desk.press("{values_key}\t{clear_line}Oslo\r{export_key}")
  expect desk.listed()[0] == "Boarding needs recording"
  expect exported() is some(:needs_recording(shortfall))
    and shortfall.missing == [MissingPhrase { words: "oslo", ends_sentence: false }]

  desk.press("{values_key}\t{clear_line} - \r{export_key}")
  expected = `{"status": "needs_values", `
    + `"announcement": "Flight BA249 to {city} is now boarding at gate 5.", "blanks": ["city"]}`
  expect Fs.files["out.json"] == "{json.pretty(expected)}\n"
  expect desk.export_after(empty_key) == "fill flight, city, gate"
}

test "opening a saved announcement is a step of its own to undo, between what's typed" {
  var desk = sample_desk()
  desk.press("go{open_key}bag\rx{undo}")
  expect desk.app.editor.text().ends_with("removed.")
  desk.press(undo)
  expect desk.app.editor.text() == "go"
}

test "a saved row with a name and no text is listed as having no words" {
  Fs.files["saved.csv"] = copy "name,text\nDraft,\n".bytes
  var desk = Desk.with_saved()
  expect desk.listed() == ["Draft has no words"]
}

test "a long saved list scrolls, and typing selects the first name that's left" {
  Fs.files["saved.csv"] = concat(["name,text\n", List.filled_by(50, at => "n{at},{at}\n").join("")])
  var desk = Desk.with_saved()
  expect desk.dialog_rows("{open_key}{down.repeat(41)}{up}").has("n40 ready, 0.6 s")
  desk.press("\r")
  expect desk.app.editor.text() == "40"
  desk.press("{open_key}{down}{down}N3\r")
  expect desk.app.editor.text() == "3"
}

test "Enter does nothing in the saved list if no name is listed" {
  var desk = if each(false, true) { sample_desk() } else { Desk.with_saved() }
  desk.press("go{open_key}zz\r")
  expect desk.app.dialog is some(:picker(_)) and desk.app.editor.text() == "go"
}

test "a row that was added outside is only listed after the next save" {
  var desk = sample_desk()
  Fs.files["saved.csv"].extend("Thanks,Thank you.\n")
  expect desk.listed()[3..] == ["Baggage ready, 3.3 s"]

  desk.press("Gate 5{save_key}Five\r")
  expect desk.listed()[3..] == ["Baggage ready, 3.3 s", "Thanks ready, 0.9 s", "Five ready, 1.1 s"]
}

// Saving

test "what's saved comes back after a restart, with its blanks and not their values" {
  canceled = `Ladies and gentlemen, flight "{flight}" has been canceled.`
  has_file = each(true, false)
  var desk = if has_file { sample_desk() } else { Desk.with_saved() }
  desk.press("{canceled}{values_key}BA249\r{save_key}Canceled\r")
  expect desk.shows("Saved the announcement.")

  desk = Desk.with_saved()
  expect desk.listed()[if has_file { 4 } else { 0 }..] == ["Canceled needs values"]
  expect desk.export_after("{open_key}canc\rKL12\r") == "7 clips, 4918 ms"
  expect desk.app.editor.text() == canceled
}

const new_delay = `Flight {flight} is delayed by {wait} minutes.`

test "a name in use warns, and is then replaced in place, keeping a row that was added outside" {
  var desk = sample_desk()
  Fs.files["saved.csv"].extend("Thanks,Thank you.\n")
  before = io.read_text("saved.csv")
  desk.press("{new_delay}{save_key}delay\r")
  expect desk.shows("That name is in use") and Fs.files["saved.csv"] == before

  desk.press("\r")
  expect Fs.files["saved.csv"]
    == before.replace(`Delay,Flight {flight} is delayed until {time}.`, "delay,{new_delay}")
  expect desk.listed().map(row => Text(row.cut(' ').0))
    == ["Boarding", "Final", "delay", "Baggage", "Thanks"]
}

test "a name's warning goes by the file as it is now, and covers only that name" {
  var desk = sample_desk()
  Fs.files["saved.csv"].extend("Thanks,Thank you.\n")
  before = copy Fs.files
  earlier = each("", "Delay\r{clear_line}", "thanks\r{escape}{save_key}")
  desk.press("gate{save_key}{earlier}thanks\r")
  expect desk.shows("That name is in use") and Fs.files == before
}

test "a save that can't read or write the file says so, and changes nothing" {
  var desk = sample_desk()
  match each(0..3) {
    0 => Fs.files["saved.csv"].extend("Thanks\n")
    1 => Fs.denied = ["saved.csv"]
    else => Fs.free_bytes = 0
  }

  (files, listed) = (copy Fs.files, copy desk.app.saved)
  desk.press("{new_delay}{save_key}{each("delay", "New")}\r\r")
  expect desk.shows("Saving failed: ") and Fs.files == files and desk.app.saved == listed
}

test "an empty name or an empty text isn't saved, and Esc cancels a save" {
  var desk = sample_desk()
  (keys, shown) = each(
    ("gate{save_key}{each("", " ")}\r\r", "Type a name first."),
    ("{each("", " ")}{save_key}Delay\r\r", "There's nothing to save."),
    ("gate{save_key}New{escape}\r", "ctrl+n"),
  )
  desk.press(keys)
  expect desk.shows(shown) and Fs.files["saved.csv"] == saved_csv
}

test "a refused save isn't shown beside the notice of an earlier one" {
  var desk = sample_desk()
  desk.press("gate{save_key}New\r{save_key}\r")
  expect desk.shows("Type a name first.") and not desk.shows("Saved the")
}

// Any dialog

test "without --saved, Ctrl-O and Ctrl-N only say that it's needed" {
  var desk = Desk.new("gate\n5")
  desk.press(each(open_key, save_key))
  expect desk.shows("needs --saved") and desk.app.dialog is none
  expect desk.app.editor.text() == "gate\n5" and Fs.files.keys() == ["clips.csv"]
}

test "an open dialog ignores Ctrl-S and Ctrl-Q" {
  var desk = Desk.with_saved()
  before = desk.screen(`Gate {gate}` + each(values_key, open_key, save_key)).text()
  expect desk.app.dialog is not none
  for key in [export_key, quit_key, quit_key] { expect desk.screen(key).text() == before }

  expect not desk.session.has_quit() and Fs.files.keys() == ["clips.csv"]
}

const any_keys: List<Text> = [
  values_key,
  empty_key,
  open_key,
  save_key,
  undo,
  escape,
  up,
  down,
  clear_line,
  "\r",
  "5\r",
  "\t",
  "a",
  "-",
  `{a}`,
  "\x7f",
  left,
  "\x1b[6~",
]

test "with any keys, at any size, the plan is up to date and no saved name is lost" (
  picks: List<u8>,
  columns: u8,
  rows: u8,
) {
  var desk = sample_desk()
  desk.session.resize((columns % 90, rows % 30))
  for pick in picks.first_items(40) {
    desk.press(one_of(any_keys, pick))
    filled = blanks.fill(desk.app.editor.text(), desk.app.values.value)
    expect desk.app.plan.value == planning.plan_filled(desk.app.library.value, filled)
  }

  on_disk = saved.load("saved.csv")
  expect desk.app.saved?.value == on_disk
  expect on_disk[..4].map(each => each.name) == ["Boarding", "Final call", "Delay", "Baggage"]
}

// The phrases to record

fn final_call(flight: Str, city: Str, gate: Str) -> Text {
  "Passengers on flight {flight} to {city}, please proceed to gate {gate}. "
    + "This is the final call for {city}."
}

test "a city that's named twice is listed once, and shown as missing in both places" {
  text = final_call("BA249", "Oslo", "5")
  var desk = Desk.new(text)
  expect desk.to_record() == ["oslo"] and desk.shows("Not ready: 1 phrase to record")
  expected = `{"status": "needs_recording", "announcement": "`
    + text
    + `", "missing": [{"words": "oslo", "ends_sentence": false}]}`
  expect Fs.files["out.json"] == "{json.pretty(expected)}\n"
  expect underlined(desk.screen()) == ["Oslo", "Oslo"]
  expect desk.screen().text().count("missing oslo") == 2
}

test "a city that fills a blank twice is listed once, and underlined in both places" {
  var typed = Desk.new(final_call("BA249", "Oslo", "5"))
  typed.press(export_key)
  by_hand = Fs.files.swap_remove("out.json")

  var desk = Desk.new(final_call(`{flight}`, `{city}`, `{gate}`))
  desk.press("{values_key}BA249\tOslo\t5\r")
  expect desk.to_record() == ["oslo"] and by_hand == Fs.files["out.json"]
  expect underlined(desk.screen()) == [`{city}`, `{city}`]
  expect desk.export_after("{values_key}\t{clear_line}Paris\r") == "13 clips, 9088 ms"
}

fn to_record(text: Str) -> List<Text> {
  var desk = Desk.new(text)
  desk.session.resize((80, 50))
  desk.to_record()
}

test "the first of the same missing words is listed, however they're typed" {
  expect to_record(
    "Flight KL12 from Oslo to Bergen is now boarding. This is the final call for OSLO. "
      + "Flight KL14 from Dublin to Bergen."
  ) == ["oslo", "bergen", "dublin"]
  expect to_record("Rows 60 to 70. Please proceed to gate sixty.") == ["sixty", "seventy."]
  expect to_record("Flight KL12 to Oslo. Flight KL14 to Oslo.") == ["oslo."]
}

test "a phrase that's only part of another is still listed to be recorded" {
  expect to_record(
    "Passengers on flight KL12 to Oslo Torp, please proceed to gate 5. "
      + "This is the final call for Oslo."
  ) == ["oslo torp", "oslo."]
}

test "an ending isn't asked for if it would leave the same words unsaid later" {
  expect to_record("This is the final call for Oslo. Flight KL12 to Oslo is now boarding.")
    == ["oslo"]
}

test "the mouse wheel scrolls the phrases to record" {
  var desk = Desk.new("Oslo. Bergen. Dublin. Madrid.")
  expect not desk.shows("madrid.")
  desk.press("\x1b[<65;60;20M")
  expect desk.shows("madrid.")
}

table Unrecorded | typed: Str  | spoken: Str {
  city           | "Oslo"      | "oslo"
  capitals       | "OSLO"      | "oslo"
  airport        | "Oslo Torp" | "oslo torp"
  digits         | "60"        | "sixty"
  spelled        | "sixty"     | "sixty"
}

type Mentions = List<(Unrecorded, Bool)> where 1 <= it.size <= 6

test "the panel, the count and the export agree, and have each phrase once" (mentions: Mentions) {
  text = mentions.map(((phrase, is_last)) => with_stop("to {phrase.typed}", is_last)).join(" ")
  var expected = List<Text>()
  for (phrase, _) in mentions { expected.push_unique(Text(phrase.spoken)) }

  expect to_record(text).map(line => Text(line.trim_suffix("."))) == expected
}

// Completion

test "an airline that's completed a letter at a time is followed by a flight number" {
  var desk = Desk.new()
  expect desk.export_after("Flight K\tL\t12 is now boarding.") == "6 clips, 3382 ms"
}

test "a \"Nos.\" or a \"Nr.\" that's completed is followed by a flight number" {
  rows = "nos.wav,900,no,Flights Nos.\nnr.wav,900,no,Flight Nr.\n"
    + "are-now-boarding.wav,900,yes,are now boarding\n"
  (keys, text, first_file, total) = each(
    (
      "Flights N\t10 and 20 are now boarding.",
      "Flights Nos. 10 and 20 are now boarding.",
      "nos.wav",
      "7 clips, 4086 ms",
    ),
    (
      "Flight N\t249 is now boarding.",
      "Flight Nr. 249 is now boarding.",
      "nr.wav",
      "5 clips, 3588 ms",
    ),
  )

  var desk = Desk.new("", rows)
  expect desk.export_after(keys) == total and desk.app.editor.text() == text
  expect exported() is some(:ready(ready)) and ready.playlist[0].file == first_file
}
