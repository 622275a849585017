// A Session runs the view with no terminal.
import ./library { Library }
import ./samples {
  SampleValue, SampleValues, Template, boarding, kennedy_library, library_of, one_of,
  sample_library_with_number, template_text, typed_out, values_from, values_of, with_stop,
}
import ./screens { down, editor_pieces, escape, left, quit_key, underlined, undo, up }

const phrases: List<Text> = ["Go to", "Go to gate", "gate", "twenty", "five.", "Thank you."]

// The view on a screen of its own, with no files, which a test can look at between keys.
type Preview { app: App, session: ui.Session }

fn Preview.new(
  take library: Library,
  text: Str = "",
  columns: Size = 80,
  rows: Size = 24,
) -> Preview {
  Preview { app: App.new(library, text), session: ui.Session.new((columns, rows)) }
}

// Returns the screen after these keys.
fn Preview.screen(edit self, keys: Str = "") -> tui.Frame {
  @session.send_keys(keys)
  @session.render((edit provider) => with ui.View = edit provider { show(edit @app) })
}

// Types these keys into an empty editor that has `phrases`.
fn preview_after(keys: Str) -> Preview {
  var preview = Preview.new(library_of(phrases))
  _ = preview.screen(keys)
  preview
}

fn screen_after(keys: Str) -> tui.Frame {
  var preview = Preview.new(library_of(phrases))
  preview.screen(keys)
}

// Editing

test "what's typed is shown, and can be corrected" {
  expect screen_after("Gate 13{left}\x7f2").text().contains("Gate 23")
}

test "Up moves through a text that wraps" {
  expect screen_after("{"gate ".repeat(15)}five{escape}{up}s").text().contains("│ gates gate ")
}

test "Page Up scrolls the playlist, even while phrases are on offer" {
  long = "Thank you. {"gate ".repeat(18)}"
  expect not screen_after(long).text().contains("0.6 s thank you.")
  expect screen_after("{long}\x1b[5~").text().contains("0.6 s thank you.")
}

fn quits_after(keys: Str) -> Bool { preview_after(keys).session.has_quit() }

test "Ctrl-Q asks before it drops an announcement, and again if that's been edited since" {
  expect quits_after(quit_key) and quits_after("go{quit_key}{quit_key}")
  expect not quits_after("go{quit_key}") and not quits_after("go{quit_key} to{quit_key}")
}

const any_keys: List<Text> = [
  "g",
  "go t",
  " ",
  ".",
  "5",
  "é",
  "\u{301}",
  "界",
  "\t",
  "\r",
  "\x7f",
  "\x01",
  "\x0b",
  "\x17",
  up,
  down,
  left,
  escape,
  undo,
  "\x1b[5~",
  "\x1b[200~gate\r\n25\x07\x1b[201~",
]

test "the screen keeps up with any keys, at any size" (picks: List<u8>, columns: u8, rows: u8) {
  var preview = Preview.new(library_of(phrases), "", columns % 90, rows % 30)
  for pick in picks.first_items(40) {
    _ = preview.screen(one_of(any_keys, pick))
    expect preview.app.plan.value
      == planning.plan(preview.app.library.value, preview.app.editor.text())
    expect preview.app.offers.all(offer => offer.start <= preview.app.editor.before_cursor.size)
  }
}

// Underlining

test "an announcement that can be said shows its clips and its duration" {
  screen = screen_after("Go to gate 25")
  expect underlined(screen).is_empty()
  expect screen.text().contains("0.2 s go to gate") and screen.text().contains("0.5 s five.")
  expect screen.text().contains("Ready: 3 clips, 1.1 s")
}

test "what can't be said is underlined, and listed to be recorded" {
  screen = screen_after("Zürich gate 21. Thank you")
  expect underlined(screen) == ["Zürich", "21"]
  expect screen.text().contains("│ one.")
    and screen.text().contains("Not ready: 2 phrases to record")
}

test "a range is underlined whole" {
  range = each("20 - 25", "20-25", "20- 25", "20 -25", "20 – 25", "B10 - B12", "2 pm - 3 pm")
  expect underlined(screen_after("Go to gate {range}. Thank you")) == [range]
}

test "an ending is underlined once its sentence goes on" {
  expect underlined(screen_after("gate 5 gate")) == ["5"]
  expect underlined(screen_after("gate 5 gate{left.repeat(5)}.")).is_empty()
}

test "an initial that was only recorded as an ending is underlined" {
  var preview = Preview.new(kennedy_library(), "Flight BA249 to John F. Kennedy is now boarding.")
  screen = preview.screen()
  expect underlined(screen) == ["F"]
  expect screen.text().contains("Not ready: 1 phrase to record")
}

// These share words, so that a clip often begins or ends inside a token.
table SampleToken | typed: Str      | spoken: Str {
  word            | "Gate"          | "gate"
  one             | "1"             | "one"
  twenty_one      | "21"            | "twenty one"
  gate            | "B21"           | "b twenty one"
  flight          | "BB1"           | "b b one"
  clock           | "1:20"          | "one twenty"
  range           | "1 – 21"        | "1-21"
  accented        | "Zu\u{308}rich" | "zürich"
  wide            | "東京"          | "東京"
  symbol          | "%"             | "%"
}

table Punctuation | typed: Str {
  space           | " "
  comma           | ", "
  stop            | ". "
  quotes          | "” “"
  new_line        | "\n"
}

type SampleText = List<(SampleToken, Punctuation)> where 1 <= it.size <= 12

// A clip of up to three of the announcement's own words.
data Excerpt { start: u8, size: u8, is_ending: Bool }
type Excerpts = List<Excerpt> where it.size <= 16

fn excerpt_phrase(excerpt: Excerpt, words: [Str]) -> Text {
  chosen = words[excerpt.start % words.size..].first_items(1 + excerpt.size % 3)
  with_stop(chosen.join(" "), excerpt.is_ending)
}

// Returns the characters other than spaces, each with whether it's underlined.
fn marks(text: Str, underline: Bool) -> List<(Char, Bool)> {
  text.chars.filter(char => not char.is_space() and char != '│').map(char => (char, underline))
}

fn marks_on(screen: tui.Frame) -> List<(Char, Bool)> {
  editor_pieces(screen).flat_map(((text, is_underlined)) => marks(text, is_underlined))
}

test "a token is underlined exactly when a word of it is missing" (
  sample: SampleText,
  excerpts: Excerpts,
) {
  words = sample.flat_map(((token, _)) => token.spoken.words().list())
  text = sample.map(((token, punctuation)) => token.typed + punctuation.typed).join("")
  recorded = excerpts.map(excerpt => excerpt_phrase(excerpt, words))

  // On the narrow screen the text wraps, and with many rows only its end is in view.
  columns = each(140, 16)
  var preview = Preview.new(library_of(recorded), text, columns, rows: 12)
  missing = preview.app.plan.pieces.filter(piece => piece.clip is none).map(piece => piece.start)

  // This counts each token's words, so as not to rely on the offsets that the view uses.
  var expected = List<(Char, Bool)>(), start = 0
  for (token, punctuation) in sample {
    end = start + token.spoken.words().count()
    expected += marks(token.typed, missing.any(at => start <= at < end))
      + marks(punctuation.typed, false)
    start = end
  }

  shown = marks_on(preview.screen())
  is_all_in_view = columns == 140 and text.count("\n") < editor_rows
  expect not shown.is_empty()
  expect shown == expected.last_items(if is_all_in_view { expected.size } else { shown.size })
}

type ShortLine = List<Char> where it.size <= 4

test "whatever holds an announcement back, something is underlined" (chars: ShortLine) {
  line = chars.map(char => "{char}").join("")
  text = each("gate {line}", "{line} gate", "\u{d7b0}{line} gate")
  var preview = Preview.new(library_of(phrases), text, rows: 12)
  is_ready = preview.app.plan.outcome is some(:ready(_))
  expect underlined(preview.screen()).is_empty() == is_ready
}

test "a stray accent or a character that isn't seen leaves something underlined" {
  stray = each(
    " \u{301}",
    "!\u{fe0f}",
    "\x07",
    " \u{600}x",
    "\u{1f3fd}",
    " \u{d7b0}",
    " \u{2028}\u{d7b0}",
    "\n\u{200b}\u{d7b0}",
  )
  var preview = Preview.new(library_of(phrases), "gate{stray} gate", rows: 12)
  expect not underlined(preview.screen()).is_empty()
}

test "a stray accent at the very start leaves something underlined" {
  var preview = Preview.new(library_of(phrases), "\u{301} gate", rows: 12)
  expect not underlined(preview.screen()).is_empty()
}

test "the underline is in its place at the end of a long text" {
  expect underlined(screen_after("\x1b[200~{"gate ".repeat(4000)}21 gate\x1b[201~")) == ["21"]
}

// Completion

fn text_after(keys: Str) -> Text { preview_after(keys).app.editor.text() }

test "Tab accepts the selected phrase, which can be undone" {
  expect ui.highlighted_text(screen_after("go t{down}")).trim() == "Go to gate"
  expect text_after("go t{down}\ttw\tf\t") == "Go to gate twenty five. "
  expect text_after("go t\t{undo}") == "go t"
}

test "Tab says so if the phrase couldn't be said there, and another can be chosen" {
  var preview = Preview.new(library_of(["12", "one"]), "flight ")
  expect preview.screen("\t").text().contains("That recording doesn't fit here.")
  expect preview.app.editor.text() == "flight "

  expect not preview.screen("{down}\t").text().contains("doesn't fit")
  expect preview.app.editor.text() == "flight one "
}

test "Esc and moving the cursor close the phrases, and Tab brings them back" {
  expect text_after("th{escape}\t") == "th" and text_after("th{escape}\t\t") == "Thank you. "
  expect text_after("gate th{left}\t\t") == "gate th"
}

// Blanks

fn filled_screen(text: Str, values: [(Str, Str)], keys: Str = "") -> tui.Frame {
  var preview = Preview.new(sample_library_with_number(), text)
  preview.app.set_values(values_of(values))
  preview.screen(keys)
}

test "the editor keeps showing the blanks, and the screen shows their values" {
  screen = filled_screen(boarding, [("flight", "BA249"), ("city", "Paris"), ("gate", "5")])
  expect screen.text().contains(boarding) and underlined(screen).is_empty()
  expect screen.text().contains("flight: BA249   city: Paris   gate: 5")
  expect screen.text().contains("Ready: 10 clips, 5.8 s")
}

test "empty blanks are underlined and named, and nothing is listed to be recorded" {
  screen = filled_screen(boarding + " Oslo", [("city", "Paris")])
  expect underlined(screen) == [`{flight}`, `{gate}`, "Oslo"]
  expect screen.text().contains("Not ready: needs values for flight, gate")
  expect not screen.text().contains("record")
}

test "a filled blank is underlined whole if a word that it's part of is missing" {
  expect underlined(filled_screen(boarding, [("flight", "BA249"), ("city", "Oslo"), ("gate", "5")]))
    == [`{city}`]
  expect underlined(filled_screen(`to {a} at`, [("a", "Paris, Oslo and London")])) == [`{a}`]
  expect underlined(filled_screen(`gate C{a} B{a}`, [("a", "5")])) == [`C{a}`]
  expect underlined(filled_screen(`Rows {a} - {b}.`, [("a", "10"), ("b", "15")])) == [`{a} - {b}`]
}

fn or_digit(value: SampleValue) -> SampleValue {
  if value.kept is none { :digit } else { value }
}

test "whatever the values, the underlines are where typing them would put them" (
  template: Template,
  values: SampleValues,
) {
  filled_values = [or_digit(values[0]), or_digit(values[1])]
  var preview = Preview.new(sample_library_with_number(), template_text(template), 140, 12)
  preview.app.set_values(values_from(filled_values))
  by_hand = planning.plan(preview.app.library.value, typed_out(template, filled_values))
  missing =
    by_hand.pieces.filter(piece => piece.clip is none).map(piece => by_hand.words[piece.start])

  // A blank is marked as a whole, and the rest a character at a time.
  var expected = List<(Char, Bool)>(), offset = 0
  for part in template {
    spans = if part.blank is none {
      part.typed.chars.map(char => ("{char}", Int(char.utf8_size())))
    } else {
      [(Text(part.typed), part.by_hand(filled_values).size)]
    }

    for (shown, size) in spans {
      expected += marks(
        shown,
        missing.any(word => word.start < offset + size and offset < word.end),
      )
      offset += size
    }
  }

  expect marks_on(preview.screen()) == expected
}

test "however many blanks are empty, a notice and the keys can be seen" {
  text = List.filled_by(100, at => "\{blank_{at}}").join(" ")
  screen = filled_screen(text, [], quit_key).text()
  expect screen.contains("Not exported. Ctrl-Q again quits anyway.") and screen.contains(" quit")
}

test "wherever Tab is pressed, it leaves the blanks as they are" (
  template: Template,
  values: SampleValues,
  steps_back: u8,
  choice: u8,
) {
  text = template_text(template)
  recorded: List<Text> = [
    "a gate",
    "A",
    "row",
    "2",
    "50",
    "gate 5.",
    `{ a`,
    `} gate`,
    `gate { a } B`,
  ]
  var preview = Preview.new(library_of(recorded), text)
  preview.app.set_values(values_from(values))
  _ = preview.screen("{left.repeat(steps_back % (text.size + 1))}{escape}\t")
  if not preview.app.offers.is_empty() {
    preview.app.selected_offer = choice % preview.app.offers.size
  }

  preview.app.complete()
  expect preview.app.filled.slots.map(slot => slot.blank.name)
    == template.filter_map(part => part.blank.map(at => Text(["a", "row_2"][at])))
}
