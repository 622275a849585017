// announce CLIPS OUT [--saved FILE]
//
// Edits an airport announcement on the terminal, and exports it to OUT.
import cli
import file_details
import io
import screen_io { ScreenIo }
import terminal
import extra/term_ui as ui
import ./app { App, Naming }
import ./blanks { Values }
import ./library { Library }
import ./planning
import ./saved { Announcement, Refusal }
import ./view

// Edits an announcement that's to be spoken from recorded clips.
data Options {
  clips: cli.File,   // a CSV file with the columns file, length_ms, ends_sentence and words
  out: cli.File,     // where Ctrl-S exports the playlist or the missing phrases, as JSON
  text: Text = "",   // start with this announcement
  saved: cli.File?,  // a CSV file of saved announcements, with the columns name and text
}

Options is cli.Cli {
  clips as "CLIPS", out as "OUT", text as "-t --text TEXT", saved as "--saved FILE"
}

// How long the program has to finish after a signal such as SIGTERM.
const time_to_stop = 5s

// Nothing is written except by `export` and `saved.save`.
claim never uses files except [
  io.read,
  io.read_text,
  io.is_same_file,
  io.is_within,
  file_details.resolve_link,
  export,
  saved.save,
]

// Returns false if there are no words. It plans afresh, so what's exported never depends on the
// screen being up to date. Every outcome goes to one file, so that it replaces an older playlist.
fn export(out: Path, clips: Library, text: Str, values: Values) -> Bool {
  claim before io.save(path, bytes) {
    identical(path, out)
      and planning.plan_filled(clips, blanks.fill(text, values)).outcome is some(outcome)
      and bytes == outcome.to_json().bytes
  }

  claim if succeeds {
    result == (planning.plan_filled(clips, blanks.fill(text, values)).outcome is not none)
  }

  claim if succeeds and result { io.save returned _ }
  claim never uses files except [io.save]

  outcome = planning.plan_filled(clips, blanks.fill(text, values)).outcome else return false
  io.save(out, outcome.to_json())
  true
}

fn export_on_request(edit app: App, out: Path) {
  if not ui.is_pressed(:char('s'), mods: :ctrl, help: "export") { return }

  is_exported = export(out, app.library.value, app.editor.text(), app.values.value) catch e {
    app.notice = :export_failed("{e}")
    return
  }

  if is_exported { app.mark_exported() } else { app.notice = :nothing_to_export }
}

fn save_on_request(edit app: App, file: Path) {
  ui.intercept_keys(event => {
    if event is not :key(:enter, :plain) { return false }

    some(:name(naming)) = app.dialog else return false
    save(edit app, file, naming)
    true
  })
}

// If nothing is saved, the dialog stays open and says why.
fn save(edit app: App, file: Path, naming: Naming) {
  added = Announcement { name: naming.name, text: app.editor.text() }
  all = saved.save(file, added, naming.may_replace) catch e {
    (message, may_replace) = match e {
      Refusal(refusal) => ("{refusal.message}", refusal is :name_in_use)
      else => ("Saving failed: {e}", false)
    }

    app.dialog = :name(Naming { name: naming.name, message, may_replace })
    return
  }

  app.mark_saved(all)
}

fn show(edit app: App, out: Path, saved_file: Path?) {
  export_on_request(edit app, out)
  if saved_file is some(file) { save_on_request(edit app, file) }
  view.show(edit app)
}

// Takes over the terminal, runs the view until it ends, and then puts the terminal back.
fn run_on_screen(edit app: App, out: Path, saved_file: Path?) -> ui.Ending {
  (ending, received) = terminal.full_screen(time_to_stop, screen => with ScreenIo = screen.io() {
    ui.run(edit app, (edit draft, edit provider) => with ui.View = edit provider {
      show(edit draft, out, saved_file)
    })
  })

  // If a signal stopped the program, it exits by that signal once main has returned.
  if received is some(signal) { Signals.exit_with_signal(signal) }
  ending
}

// Returns whether writing to either path would change the same file, even one that doesn't exist
// yet. Both come whole from the command line, so their links can be trusted.
fn is_same_target(first: Path, second: Path) -> Bool {
  if io.is_same_file(first, second) { return true }

  (one, other) = (file_details.resolve_link(first), file_details.resolve_link(second))
  io.is_within(one, other) and io.is_within(other, one)
}

// Returns a complaint if the saved announcements are in one of the program's other files.
fn clash(file: Path, options: Options) -> LogLine? {
  if io.is_same_file(file, options.clips.path()) { return "--saved is the list of clips" }
  if is_same_target(file, options.out.path()) { return "--saved is the output, OUT" }
  none
}

fn main() -> u8 {
  options = cli.read<Options>("announce") catch e { return cli.report(e) }
  clips = library.from_csv(io.read_text(options.clips.path())) catch e {
    return io.report(1, "announce: can't read the clips: {e}")
  }

  is_overwriting = io.is_same_file(options.clips.path(), options.out.path()) catch e {
    return io.report(1, "announce: can't export to {e}")
  }

  if is_overwriting {
    return cli.report(cli.invalid("announce", "OUT is the list of clips"))
  }

  var app = App.new(clips, options.text)
  if options.saved is some(file) {
    {
      if clash(file.path(), options) is some(complaint) {
        return cli.report(cli.invalid("announce", complaint))
      }

      app.saved = Frozen.of(saved.load(file.path()))
    } catch e {
      return io.report(1, "announce: can't read the saved announcements: {e}")
    }
  }

  ending = run_on_screen(edit app, options.out.path(), options.saved?.path()) catch e {
    return io.report(1, "announce: can't use the terminal: {e}")
  }

  match ending {
    :quit => 0
    :interrupted => 130  // as a shell reports Ctrl-C
  }
}
