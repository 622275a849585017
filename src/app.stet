// The editor's state, and what the user can do to it. This module knows nothing about the screen.
import extra/tui { Editor, Event }
import ./library { Library }
import ./planning { Plan }

// A message that stays until the text changes.
pub type Notice = exported | nothing_to_export | export_failed(Text) | quit_unexported

// The state is copied at every key, so the parts that may be large are shared.
pub type App {
  pub readonly library: Frozen<Library>,
  pub readonly editor: Editor,
  pub readonly plan: Frozen<Plan>,
  pub notice: Notice? = none,
  exported_text: Text? = none,
}

pub fn App.new(take library: Library, text: Str) -> App {
  plan = Frozen.of(planning.plan(library, text))
  App { library: Frozen.of(library), editor: Editor.with_text(text, []), plan }
}

// Applies a key or a paste to the text. Returns false if it isn't one that edits or moves.
pub fn App.handle_event(edit self, event: Event) -> Bool {
  before = @editor.text()
  is_handled = @editor.handle_event(event)
  if @editor.text() != before { @text_changed() }

  is_handled
}

fn App.text_changed(edit self) {
  @plan = Frozen.of(planning.plan(@library.value, @editor.text()))
  @notice = none
}

// Moves the cursor up or down a row of the text, as it's wrapped at this width.
pub fn App.move_by_row(edit self, is_down: Bool, columns: Size) {
  _ = @editor.move_by_row(is_down, columns)
}

pub fn App.mark_exported(edit self) {
  @exported_text = @editor.text()
  @notice = :exported
}

// Returns whether to quit now. If an announcement would be lost, the first request only warns.
pub fn App.request_quit(edit self) -> Bool {
  is_safe = @plan.outcome is none or @exported_text == @editor.text()
  if is_safe or @notice is some(:quit_unexported) { return true }

  @notice = :quit_unexported
  false
}
