// These tests run the real main on a fake terminal. Time is simulated, so waiting takes no time.
import json
import sockets { FakeSignals }
import system { FakeDisk, FakeEnv, FakeLog, FakeStdin, FakeStdout }
import unix { FakeTerminal }
import ./gaps { MissingPhrase }

const export_key = "\x13"
const quit_key = "\x11"
const clips_csv = "file,length_ms,ends_sentence,words\ng.wav,400,no,gate\n5.wav,650,yes,five\n"

fn disk_with_clips() -> FakeDisk {
  var disk = FakeDisk.new()
  disk.files["clips.csv"] = copy clips_csv.bytes
  disk
}

with Env = FakeEnv { vars: Map(), arguments: ["clips.csv", "out.json"] },
  Fs, Disk, FileInfo, FileControl = disk_with_clips(),
  Log = FakeLog.new(),
  Signals = FakeSignals.new(),
  Stdin = FakeStdin { input: [], stays_open: true },
  Stdout, Console = FakeStdout.new(),
  Terminal = FakeTerminal.new()

test "Ctrl-Q quits, and the terminal is put back" {
  // If the key were lost, the program would rightly keep running.
  run_as_written()
  Stdin.after(1s, "Gate 5")
  Stdin.after(2s, export_key + quit_key)
  expect main() == 0 and Terminal.mode is :normal
  expect Stdout.out.contains("Ready: 2 clips")
}

test "Ctrl-C isn't a success" {
  run_as_written()
  Stdin.after(1s, "\x03")
  expect main() == 130
}

test "the terminal is put back after SIGTERM" {
  run_as_written()  // If the signal were lost, the program would rightly keep running.
  Signals.after(1s, :term)
  _ = main()
  expect Terminal.mode is :normal and Signals.exit_signal == :term
}

test "it says so if there's no terminal" {
  Terminal.attached = false
  expect main() == 1 and Log.lines.any(line => line.contains("can't use the terminal"))
}

test "a bad library is reported with its line" {
  run_as_written()
  Fs.files["clips.csv"].extend("x.wav,long,no,hello\n")
  expect main() == 1 and Log.lines.any(line => line.contains("line 4: length_ms must be"))
}

test "so is a library that isn't there" {
  run_as_written()
  _ = Fs.files.swap_remove("clips.csv")
  expect main() == 1 and Log.lines.any(line => line.contains("no such file"))
}

// Types each group of keys a second after the one before it, and expects a clean exit.
fn run_typing(groups: [Str]) {
  run_as_written()
  for at, keys in groups { Stdin.after(1s * (at + 1), keys) }
  expect main() == 0
}

fn exported() -> planning.Outcome? { json.decode<planning.Outcome>(try Fs.files.get("out.json")) }

test "Ctrl-S exports a playlist" {
  Env.arguments.append(["--text", "Gate"])
  run_typing([" 5", export_key, quit_key])
  expect exported() is some(:ready(ready)) and ready.duration_ms == 1050
  expect Stdout.out.contains("Exported the playlist.")
}

test "a missing word replaces an earlier playlist, even if it's typed just before Ctrl-S" {
  run_typing(["Gate 5", export_key, "0{export_key}", quit_key])
  expect exported() is some(:needs_recording(shortfall))
    and shortfall.missing == [MissingPhrase { words: "fifty", ends_sentence: true }]
}

test "an empty announcement isn't exported" {
  run_typing([export_key, quit_key])
  expect exported() is none and Stdout.out.contains("nothing to export")
}

test "a failed export is shown, and the announcement still counts as unexported" {
  Fs.free_bytes = 0
  run_typing(["Gate 5", export_key, quit_key, quit_key])
  expect exported() is none
  expect Stdout.out.contains("Not exported: ") and Stdout.out.contains("again quits anyway")
}

test "the list of clips is never the output" {
  run_as_written()
  Env.arguments = ["clips.csv", "./clips.csv"]
  expect main() == 2 and Fs.files["clips.csv"] == clips_csv
}

test "an empty blank replaces an earlier playlist" {
  run_typing(["Gate 5", export_key, ` {Who}` + export_key, quit_key])
  expect exported() is some(:needs_values(unfilled))
    and unfilled == planning.Unfilled { announcement: `Gate 5 {Who}`, blanks: ["who"] }
}
