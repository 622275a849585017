// The boxes that open over the editor, and their keys.
import extra/term_ui as ui
import extra/tui { Style }
import ./app { App, Form, Naming, Picker }
import ./blanks
import ./planning { Outcome }
import ./saved
import ./view

const max_list_rows = 10

type Answer = accepted | canceled

pub fn show(edit app: App) {
  // The dialog is taken out, and put back unless it closes.
  match app.dialog.take() else return {
    :values(form) => values_dialog(edit app, form)
    :picker(picker) => picker_dialog(edit app, picker)
    :name(naming) => name_dialog(edit app, naming)
  }
}

// `content` returns true at Enter. The keys are spelled out, as `ui.key_help` leaves out an
// input's.
fn box(title: Str, keys: Str, content: fn() -> Bool) -> Answer? {
  var answer: Answer? = none
  ui.dialog(title, title, width: :fixed(64), () => {
    if content() { answer = :accepted }
    if ui.is_pressed(:escape) { answer = :canceled }
    ui.separator()
    ui.text(keys, style: view.muted)
  })

  answer
}

fn values_dialog(edit app: App, take form: Form) {
  keys = "tab next  enter keep changes  escape drop them"
  match box("Fill in the blanks", keys, () => value_fields(edit form)) {
    some(:accepted) => app.keep_values(form)
    some(:canceled) => {}
    none => app.dialog = :values(form)
  }
}

fn value_fields(edit form: Form) -> Bool {
  var is_entered = false
  (count, selected) = (form.fields.size, form.selected)
  height: ui.Length = :fixed(min(count, max_list_rows))
  form.selected = ui.list("fields", count, selected, takes_focus: false, height: height, at => {
    edit field = form.fields[at]
    ui.row(gap: 1, () => {
      ui.label(field.name, width: :percent(35))
      if at == selected {
        is_entered = ui.text_input("value", edit field.value)
      } else {
        ui.label(field.value, width: :fill)
      }
    })
  })

  if ui.is_pressed(:tab) { form.selected = (selected + 1) % count }
  if ui.is_pressed(:tab, mods: :shift) { form.selected = (selected + count - 1) % count }
  is_entered
}

fn picker_dialog(edit app: App, take picker: Picker) {
  keys = "up/down select  enter open  escape close"
  match box("Saved announcements", keys, () => saved_list(app, edit picker)) {
    some(:accepted) if picker.matches.get(picker.selected) is some(chosen) => app.load(chosen.text)
    some(:canceled) => {}
    else => app.dialog = :picker(picker)
  }
}

fn saved_list(app: App, edit picker: Picker) -> Bool {
  all = app.saved else panic("the list only opens with --saved")
  is_entered = ui.text_input("query", edit picker.query, placeholder: "Type part of a name")
  if ui.has_changed("narrowed", picker.query) {
    (picker.matches, picker.selected) = (Frozen.of(saved.matching(all.value, picker.query)), 0)
  }

  ui.separator()
  ui.column(height: :fixed(all.size.clamp(1, max_list_rows)), () => {
    if picker.matches.is_empty() {
      return ui.text(
        if all.is_empty() { "Nothing has been saved yet." } else { "No name matches." }
      )
    }

    picker.selected = ui.list(
      "saved",
      picker.matches.size,
      picker.selected,
      takes_focus: false,
      at => saved_row(app, edit picker, at),
    )
  })

  is_entered
}

// A row is only planned when it first comes into view.
fn saved_row(app: App, edit picker: Picker, at: Size) {
  announcement = picker.matches[at]
  plan = picker.plans.get_or_insert_by(announcement.name, () => {
    filled = blanks.fill(announcement.text, app.values.value)
    Frozen.of(planning.plan_filled(app.library.value, filled))
  })

  style = Style { color: view.outcome_color(plan.outcome) }
  ui.row(gap: 1, () => {
    ui.label(announcement.name, width: :fill)
    ui.label(readiness(plan.outcome), style, width: :fit)
  })
}

fn readiness(outcome: Outcome?) -> Text {
  match outcome else return "has no words" {
    :ready(ready) => "ready, {view.seconds(ready.duration_ms)}"
    :needs_recording(_) => "needs recording"
    :needs_values(_) => "needs values"
  }
}

// Enter is handled in main.stet, which has the file.
fn name_dialog(edit app: App, take naming: Naming) {
  answer = box("Save as", "enter save  escape cancel", () => {
    is_entered = ui.text_input("name", edit naming.name, placeholder: "Type a name")
    if ui.has_changed("renamed", naming.name) { naming = Naming { name: naming.name } }
    if naming.message is some(message) { ui.text(message, style: Style { color: :yellow }) }
    is_entered
  })

  if answer is not some(:canceled) { app.dialog = :name(naming) }
}
