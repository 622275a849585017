// What the screen shows, and what each key does.
import extra/term_ui as ui
import extra/tui
import ./app { App }

const editor_rows = 5

// This runs again after every key, so it changes the state only inside a handler.
pub fn show(edit app: App) {
  ui.panel("Announcement", padding: (1, 0), () => {
    ui.with_size(height: :fixed(editor_rows), (columns, _) => editor(edit app, columns))
  })

  ui.spacer()
  if ui.is_pressed(:char('q'), mods: :ctrl, help: "quit") { ui.quit() }
  ui.key_help()
}

fn editor(edit app: App, columns: Size) {
  ui.intercept_keys(event => {
    match event {
      :key(:up, :plain) => app.move_by_row(false, columns)
      :key(:down, :plain) => app.move_by_row(true, columns)
      else => return app.handle_event(event)
    }

    true
  })

  ui.canvas((edit frame) => {
    (rows, cursor) = app.editor.visible_rows(frame.columns, frame.rows)
    for row, runs in rows { frame.put_row(0, row, runs) }
    frame.cursor = cursor
  })
}
