// The editor's state, and what the user can do to it. This module knows nothing about the screen.
import extra/tui { Editor, Event }

pub type App { pub readonly editor: Editor }

pub fn App.new(text: Str) -> App { App { editor: Editor.with_text(text, []) } }

// Applies a key or a paste to the text. Returns false if it isn't one that edits or moves.
pub fn App.handle_event(edit self, event: Event) -> Bool { @editor.handle_event(event) }

// Moves the cursor up or down a row of the text, as it's wrapped at this width.
pub fn App.move_by_row(edit self, is_down: Bool, columns: Size) {
  _ = @editor.move_by_row(is_down, columns)
}
