// The editor's state, and what the user can do to it. This module knows nothing about the screen.
import extra/tui { Editor, Event }
import ./blanks { Filled, Values }
import ./completion { Offer, Phrasebook }
import ./library { Library }
import ./planning { Plan }
import ./saved { Announcement }

// A message that stays until the text or a value changes.
pub type Notice =
  | exported
  | nothing_to_export
  | export_failed(Text)
  | quit_unexported
  | phrase_refused
  | no_blanks
  | values_emptied
  | needs_saved_file
  | saved

// The values as they're being edited.
pub data Form { fields: List<Field>, selected: Size = 0 }
pub data Field { name: Text, value: Text }

// `matches` has the saved announcements whose names contain `query`. `plans` has those that have
// been shown, by name. They stay right, since no value can change while the list is open.
pub data Picker {
  query: Text = "",
  matches: Frozen<List<Announcement>>,
  selected: Size = 0,
  plans: Map<Text, Frozen<Plan>> = Map(),
}

// `message` is the answer to the last Enter, and lasts until the name changes.
pub data Naming { name: Text = "", message: Text? = none, may_replace: Bool = false }

// While one is open, it has all the keys.
pub type Dialog = values(Form) | picker(Picker) | name(Naming)

// The state is copied at every key, so the parts that may be large are shared.
pub type App {
  pub readonly library: Frozen<Library>,
  phrasebook: Frozen<Phrasebook>,
  pub readonly editor: Editor,
  pub readonly values: Frozen<Values>,
  pub readonly filled: Frozen<Filled>,
  pub readonly plan: Frozen<Plan>,
  // for the cursor as it is now
  pub readonly offers: Frozen<List<Offer>> = Frozen.of(List<Offer>()),
  pub selected_offer: Size = 0,
  pub saved: Frozen<List<Announcement>>? = none,  // none without --saved
  pub notice: Notice? = none,
  pub dialog: Dialog? = none,
  exported_text: Text? = none,  // as it was filled
}
  // What's underlined and listed is never out of date.
  claim @filled.value == blanks.fill(@editor.text(), @values.value)
  claim @plan.value == planning.plan_filled(@library.value, @filled.value)

pub fn App.new(take library: Library, text: Str) -> App {
  phrasebook = Frozen.of(Phrasebook.new(library.clips))
  values = Frozen.of(Values.new())
  (filled, plan) = fill_and_plan(library, text, values.value)
  var app = App {
    library: Frozen.of(library),
    phrasebook,
    editor: Editor.with_text(text, []),
    values,
    filled,
    plan,
  }

  app.find_offers()
  app
}

fn fill_and_plan(library: Library, text: Str, values: Values) -> (Frozen<Filled>, Frozen<Plan>) {
  filled = blanks.fill(text, values)
  plan = planning.plan_filled(library, filled)
  (Frozen.of(filled), Frozen.of(plan))
}

// Every change to the text or the values is made here, so that `filled` and `plan` follow it. The
// caller can't make it first, since the type's claims have to hold whenever a method is called.
// Returns whether there was anything to follow.
fn App.update(edit self, change: fn(edit Editor), take new_values: Values? = none) -> Bool {
  text = @editor.text()
  change(edit @editor)
  if @editor.text() == text and new_values is none { return false }

  if take new_values is some(values) { @values = Frozen.of(values) }
  (@filled, @plan) = fill_and_plan(@library.value, @editor.text(), @values.value)
  true
}

// Applies a key or a paste to the text. Returns false if it isn't one that edits or moves.
pub fn App.handle_event(edit self, event: Event) -> Bool {
  cursor = @editor.before_cursor.size
  var is_handled = false
  if @update((edit editor) => { is_handled = editor.handle_event(event) }) {
    @text_changed()
  } else if @editor.before_cursor.size != cursor {
    @close_offers()
  }

  is_handled
}

fn App.text_changed(edit self) {
  @notice = none
  @find_offers()
}

// Moves the cursor up or down a row of the text, as it's wrapped at this width.
pub fn App.move_by_row(edit self, is_down: Bool, columns: Size) {
  if @editor.move_by_row(is_down, columns) { @close_offers() }
}

fn App.find_offers(edit self) {
  @offers = Frozen.of(@phrasebook.offers(@editor.before_cursor, @editor.after_cursor))
  @selected_offer = 0
}

pub fn App.close_offers(edit self) {
  @offers = Frozen.of(List<Offer>())
  @selected_offer = 0
}

// Accepts the selected offer as one step to undo, or looks for offers if none is showing.
pub fn App.complete(edit self) {
  offer = @offers.get(@selected_offer) else return @find_offers()
  clip = @library.clips[offer.clip]
  (before, after) = (@editor.before_cursor, @editor.after_cursor)
  text = completion.insertion(clip, before, offer.start, after, @values.value) else {
    @notice = :phrase_refused
    return
  }

  _ = @update((edit editor) => {
    editor.end_undo_step()
    _ = editor.replace(offer.start, editor.before_cursor.size, text)
    editor.end_undo_step()
  })

  @text_changed()
}

// Replaces the values of every announcement.
pub fn App.set_values(edit self, take values: Values) {
  _ = @update((edit _) => {}, new_values: values)
  @notice = none
}

pub fn App.empty_values(edit self) {
  @set_values(Values.new())
  @notice = :values_emptied
}

pub fn App.open_values(edit self) {
  fields = @filled.names().map(name => Field { name, value: @values.get(name) else "" })
  if fields.is_empty() { @notice = :no_blanks } else { @dialog = :values(Form { fields }) }
}

pub fn App.keep_values(edit self, form: Form) {
  var values = @values.value
  for field in form.fields { values.set(field.name, field.value) }
  @set_values(values)
}

pub fn App.open_saved(edit self) {
  match @saved {
    some(all) => @dialog = :picker(Picker { matches: all })
    none => @notice = :needs_saved_file
  }
}

// Replaces the text as one step to undo, and asks for the values if any is empty.
pub fn App.load(edit self, text: Str) {
  _ = @update((edit editor) => editor.set_text(text, ""))
  @text_changed()
  if @plan.outcome is some(:needs_values(_)) { @open_values() }
}

pub fn App.ask_for_name(edit self) {
  match @saved {
    some(_) => (@dialog, @notice) = (:name(Naming {}), none)
    none => @notice = :needs_saved_file
  }
}

pub fn App.mark_saved(edit self, take all: List<Announcement>) {
  (@saved, @dialog, @notice) = (Frozen.of(all), none, :saved)
}

pub fn App.mark_exported(edit self) {
  @exported_text = @filled.text
  @notice = :exported
}

// Returns whether to quit now. If an announcement would be lost, the first request only warns.
pub fn App.request_quit(edit self) -> Bool {
  is_safe = @plan.outcome is none or @exported_text == @filled.text
  if is_safe or @notice is some(:quit_unexported) { return true }

  @notice = :quit_unexported
  false
}
