// A Session runs the view with no terminal.

const up = "\x1b[A"
const left = "\x1b[D"

fn render(edit session: ui.Session, edit app: App) -> tui.Frame {
  session.render((edit provider) => with ui.View = edit provider { show(edit app) })
}

// Returns the screen after these keys are typed.
fn screen_after(keys: Str) -> tui.Frame {
  var app = App.new(""), session = ui.Session.new((80, 24))
  session.send_keys(keys)
  render(edit session, edit app)
}

test "what's typed is shown, and can be corrected" {
  expect screen_after("Gate 13{left}\x7f2").text().contains("Gate 23")
}

test "Up moves through a text that wraps" {
  expect screen_after("{"gate ".repeat(15)}five{up}s").text().contains("│ gates gate ")
}
