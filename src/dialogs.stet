// The boxes that open over the editor, and their keys.
import extra/term_ui as ui
import extra/tui { Style }
import ./app { App, Form }

const max_field_rows = 8

type Answer = accepted | canceled

pub fn show(edit app: App) {
  edit dialog = app.dialog else return
  answer = match edit dialog {
    :values(form) => box(
      "Fill in the blanks",
      "tab next  enter keep changes  escape drop them",
      () => value_fields(edit form),
    )
  }

  match answer else return {
    :accepted => app.keep_values()
    :canceled => app.dialog = none
  }
}

// `content` returns true at Enter. The keys are spelled out, as `ui.key_help` leaves out an
// input's.
fn box(title: Str, keys: Str, content: fn() -> Bool) -> Answer? {
  var answer: Answer? = none
  ui.dialog(title, title, width: :fixed(64), () => {
    if content() { answer = :accepted }
    if ui.is_pressed(:escape) { answer = :canceled }
    ui.separator()
    ui.text(keys, style: Style { dim: true })
  })

  answer
}

fn value_fields(edit form: Form) -> Bool {
  var is_entered = false
  (count, selected) = (form.fields.size, form.selected)
  height: ui.Length = :fixed(min(count, max_field_rows))
  form.selected = ui.list("fields", count, selected, takes_focus: false, height: height, at => {
    edit field = form.fields[at]
    ui.row(gap: 1, () => {
      ui.label(field.name, width: :percent(35))
      if at == selected {
        is_entered = ui.text_input("value", edit field.value)
      } else {
        ui.label(field.value, width: :fill)
      }
    })
  })

  if ui.is_pressed(:tab) { form.selected = (selected + 1) % count }
  if ui.is_pressed(:tab, mods: :shift) { form.selected = (selected + count - 1) % count }
  is_entered
}
