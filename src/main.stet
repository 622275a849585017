// announce CLIPS
//
// Edits an airport announcement on the terminal.
import cli
import io
import screen_io { ScreenIo }
import terminal
import extra/term_ui as ui
import ./app { App }
import ./library
import ./view

// Edits an announcement that's to be spoken from recorded clips.
data Options {
  clips: cli.File,  // a CSV file with the columns file, length_ms, ends_sentence and words
  text: Text = "",  // start with this announcement
}

Options is cli.Cli { clips as "CLIPS", text as "-t --text TEXT" }

// How long the program has to finish after a signal such as SIGTERM.
const time_to_stop = 5s

// Takes over the terminal, runs the view until it ends, and then puts the terminal back.
fn run_on_screen(edit app: App) -> ui.Ending {
  (ending, received) = terminal.full_screen(time_to_stop, screen => with ScreenIo = screen.io() {
    ui.run(edit app, (edit draft, edit provider) => with ui.View = edit provider {
      view.show(edit draft)
    })
  })

  // If a signal stopped the program, it exits by that signal once main has returned.
  if received is some(signal) { Signals.exit_with_signal(signal) }
  ending
}

fn main() -> u8 {
  options = cli.read<Options>("announce") catch e { return cli.report(e) }
  clips = library.from_csv(io.read_text(options.clips.path())) catch e {
    return io.report(1, "announce: can't read the clips: {e}")
  }

  var app = App.new(clips, options.text)
  ending = run_on_screen(edit app) catch e {
    return io.report(1, "announce: can't use the terminal: {e}")
  }

  match ending {
    :quit => 0
    :interrupted => 130  // as a shell reports Ctrl-C
  }
}
