// The keys that the tests press, and what they read back from the screen.
import extra/tui

pub const export_key = "\x13"
pub const quit_key = "\x11"
pub const values_key = "\x07"
pub const open_key = "\x0f"
pub const save_key = "\x0e"
pub const empty_key = "\x18"
pub const interrupt_key = "\x03"
pub const clear_line = "\x15"
pub const undo = "\x1f"
pub const escape = "\x1b[27u"
pub const up = "\x1b[A"
pub const down = "\x1b[B"
pub const left = "\x1b[D"

// Returns the text in the editor's five rows, in pieces, each with whether it's underlined.
pub fn editor_pieces(frame: tui.Frame) -> List<(Text, Bool)> {
  frame.runs()[1..=5].flat_map(row => row.map(run => (run.text, run.style.underline)))
}

// Returns the pieces of the announcement that are underlined.
pub fn underlined(frame: tui.Frame) -> List<Text> {
  editor_pieces(frame).filter(((_, is_underlined)) => is_underlined).map(((text, _)) => text)
}
