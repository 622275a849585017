// What the screen shows, and what each key does.
import unicode
import extra/term_ui as ui
import extra/tui { Style, StyledRange }
import ./app { App, Notice }
import ./dialogs
import ./division { Piece }
import ./planning { Outcome, Plan, Shortfall }

const editor_rows = 5
const max_blank_rows = 3  // for the values, and for the names in the status
const missing_style = Style { color: :red, underline: true }
pub const muted = Style { dim: true }

// This runs again after every key, so it changes the state only inside a handler.
pub fn show(edit app: App) {
  ui.panel("Announcement", padding: (1, 0), () => {
    ui.with_size(height: :fixed(editor_rows), (columns, _) => editor(edit app, columns))
  })

  if not app.filled.slots.is_empty() { values_panel(app) }

  ui.row(() => {
    playlist_panel(app)
    ui.column(width: :weighted(2), () => {
      phrases_panel(edit app)
      if app.plan.outcome is some(:needs_recording(shortfall)) { missing_panel(shortfall) }
    })
  })

  status_line(app)
  if ui.is_pressed(:tab, help: "complete") { app.complete() }
  if not app.offers.is_empty() and ui.is_pressed(:escape, help: "close phrases") {
    app.close_offers()
  }

  if ui.is_pressed(:char('g'), mods: :ctrl, help: "values") { app.open_values() }
  if ui.is_pressed(:char('x'), mods: :ctrl, help: "empty") { app.empty_values() }
  if ui.is_pressed(:char('o'), mods: :ctrl, help: "open saved") { app.open_saved() }
  if ui.is_pressed(:char('n'), mods: :ctrl, help: "save as") { app.ask_for_name() }
  if ui.is_pressed(:char('q'), mods: :ctrl, help: "quit") and app.request_quit() { ui.quit() }
  ui.key_help()
  dialogs.show(edit app)
}

fn editor(edit app: App, columns: Size) {
  ui.intercept_keys(event => {
    if app.dialog is not none { return false }

    match event {
      // While phrases are on offer, these are left for their list.
      :key(:up | :down, :plain) if not app.offers.is_empty() => return false
      :key(:char('n'), :ctrl) => return false  // The editor would take it for Down.
      :key(:up, :plain) => app.move_by_row(false, columns)
      :key(:down, :plain) => app.move_by_row(true, columns)
      else => return app.handle_event(event)
    }

    true
  })

  ui.canvas((edit frame) => {
    text = app.editor.text()
    styles = highlights(app.plan.value).map(range => {
      (start, end) = app.filled.typed_range(range.start, range.end)
      made_visible(text, StyledRange { ..range, start, end })
    })

    (rows, cursor) = app.editor.visible_rows(frame.columns, frame.rows, styles)
    for row, runs in rows { frame.put_row(0, row, runs) }
    if app.dialog is none { frame.cursor = cursor }
  })
}

// Clips take turns at two colors, to show where the text is divided.
fn piece_style(place: Size, piece: Piece) -> Style {
  if piece.clip is none { return missing_style }
  Style { color: if place % 2 == 0 { :green } else { :cyan } }
}

// Where ranges overlap, the editor draws the last.
spec fn is_underlined(ranges: [StyledRange], offset: Int) -> Bool {
  ranges.find_last_where(range => range.start <= offset < range.end) is some(last)
    and ranges[last].style.underline
}

// The byte at this offset belongs to a token that has a missing word.
spec fn is_unsaid(plan: Plan, offset: Int) -> Bool {
  any piece in plan.pieces {
    piece.clip is none
      and plan.words.get(piece.start) is some(word)
      and word.start <= offset < word.end
  }
}

// Missing words come last, so that a token such as B12 is underlined if any part of it is missing.
// The ranges are in the filled text.
fn highlights(plan: Plan) -> List<StyledRange> {
  claim every offset: Size { is_underlined(result, offset) == is_unsaid(plan, offset) }

  var said = List<StyledRange>(), missing = List<StyledRange>()
  for place, piece in plan.pieces {
    invariant every range in said { not range.style.underline }
    invariant every range in missing {
      range.style.underline and every offset in range.start..range.end { is_unsaid(plan, offset) }
    }

    invariant every done in plan.pieces[..place] {
      if done.clip is none and plan.words.get(done.start) is some(word) {
        any range in missing { range.start == word.start and range.end == word.end }
      }
    }

    (start, end) = (plan.words[piece.start].start, plan.words[piece.end - 1].end)
    range = StyledRange { start, end, style: piece_style(place, piece) }
    if piece.clip is none { missing.push(range) } else { said.push(range) }
  }

  said + missing
}

// A cell has the style of its first byte. So if a token begins inside a cell, as an accent on a
// space does, or takes up none at all, its underline has to start earlier to be seen. If nothing
// is drawn before it, the underline has to end later instead.
fn made_visible(text: Str, range: StyledRange) -> StyledRange {
  if not range.style.underline { return range }

  var start = unicode.grapheme_start(text, range.start), end = range.end
  while start > 0 and not is_visible(text[start..end]) {
    (start, end) = (unicode.grapheme_start(text, start - 1), start)
  }

  if is_visible(text[start..end]) { return StyledRange { ..range, start } }

  (blank, rest) = unicode.split_prefix_where(text, char => not is_visible("{char}"))
  StyledRange {
    ..range,
    start,
    end: max(range.end, blank.size + (rest.chars.first()?.utf8_size() else 0)),
  }
}

// A space doesn't count, since it isn't drawn at the end of a row.
fn is_visible(text: Str) -> Bool {
  tui.display_width(text) > 0 and not unicode.trim(text).is_empty()
}

fn values_panel(app: App) {
  ui.panel("Values", height: :at_most(max_blank_rows + 2), padding: (1, 0), () => {
    shown = app.filled.names().map(name => "{name}: {app.values.get(name) else "(empty)"}")
    ui.text(shown.join("   "))
  })
}

fn playlist_panel(app: App) {
  ui.panel("Playlist", width: :weighted(3), padding: (1, 0), () => {
    ui.scroll_list(
      "playlist",
      app.plan.pieces.size,
      follows_end: true,
      takes_focus: false,
      place => { piece_row(app, place) },
    )
  })
}

fn piece_row(app: App, place: Size) {
  piece = app.plan.pieces[place]
  ui.row(gap: 1, () => {
    if piece.clip is some(at) {
      clip = app.library.clips[at]
      words = clip.words.map(word => sentence_text(word.text, word.ends_sentence)).join(" ")
      ui.label(seconds(clip.length_ms), style: muted, align: :right, width: :fixed(7))
      ui.text(words, style: piece_style(place, piece), width: :fill)
      ui.label(clip.file, style: muted, align: :right, width: :percent(30))
    } else {
      ui.label("missing", style: Style { color: :red }, width: :fixed(7))
      ui.text(app.plan.words[piece.start].text, style: missing_style, width: :fill)
    }
  })
}

fn phrases_panel(edit app: App) {
  ui.panel("Phrases", height: :weighted(2), padding: (1, 0), () => {
    if app.offers.is_empty() { return ui.text("Tab looks for phrases.", style: muted) }

    app.selected_offer = ui.list(
      "phrases",
      app.offers.size,
      app.selected_offer,
      takes_focus: false,
      at => {
        clip = app.library.clips[app.offers[at].clip]
        ui.text(sentence_text(clip.text, clip.is_ending()))
      },
    )
  })
}

fn missing_panel(shortfall: Shortfall) {
  ui.panel("To record", padding: (1, 0), () => {
    ui.scroll_list("missing", shortfall.missing.size, takes_focus: false, at => {
      phrase = shortfall.missing[at]
      ui.text(sentence_text(phrase.words, phrase.ends_sentence), style: Style { color: :red })
    })
  })
}

fn status_line(app: App) {
  style = Style { color: outcome_color(app.plan.outcome), bold: true }

  // The names of the empty blanks may leave no room for a notice beside them.
  if app.plan.outcome is some(:needs_values(_)) {
    ui.column(height: :at_most(max_blank_rows), () => ui.text(summary(app.plan.value), style))
    return notice_line(app)
  }

  ui.row(gap: 2, () => {
    ui.label(summary(app.plan.value), style, width: :fit)
    notice_line(app)
  })
}

pub fn outcome_color(outcome: Outcome?) -> tui.Color {
  match outcome {
    none => :usual
    some(:ready(_)) => :green
    some(:needs_recording(_) | :needs_values(_)) => :red
  }
}

fn notice_line(app: App) {
  notice = app.notice else return
  ui.text(notice_text(notice, app.plan.outcome), style: Style { color: :yellow }, width: :fill)
}

fn summary(plan: Plan) -> Text {
  outcome = plan.outcome else return "Type an announcement."
  match outcome {
    :ready(ready) =>
      "Ready: {ready.playlist.size.with_noun("clip", "clips")}, {seconds(ready.duration_ms)}"
    :needs_recording(shortfall) =>
      "Not ready: {shortfall.missing.size.with_noun("phrase", "phrases")} to record"
    :needs_values(unfilled) => "Not ready: needs values for {unfilled.blanks.join(", ")}"
  }
}

fn notice_text(notice: Notice, outcome: Outcome?) -> Text {
  match notice {
    :exported if outcome is some(:ready(_)) => "Exported the playlist."
    :exported if outcome is some(:needs_values(_)) => "Exported the blanks that need values."
    :exported => "Exported the phrases to record."
    :nothing_to_export => "There's nothing to export."
    :export_failed(reason) => "Not exported: {reason}"
    :quit_unexported => "Not exported. Ctrl-Q again quits anyway."
    :phrase_refused => "That recording doesn't fit here."
    :no_blanks => "This announcement has no blanks."
    :values_emptied => "Emptied all the values."
    :needs_saved_file => "That needs --saved FILE at the start."
    :saved => "Saved the announcement."
  }
}

fn sentence_text(text: Str, ends_sentence: Bool) -> Text {
  if ends_sentence { "{text}." } else { text }
}

// Rounds to a tenth of a second. The export has the exact length.
pub fn seconds(ms: Int) -> Text {
  tenths = (ms + 50) / 100
  "{tenths / 10}.{tenths % 10} s"
}
