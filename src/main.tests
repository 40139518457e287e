// These tests run the real main on a fake terminal. Time is simulated, so waiting takes no time.
import sockets { FakeSignals }
import system { FakeDisk, FakeEnv, FakeLog, FakeStdin, FakeStdout }
import unix { FakeTerminal }
import extra/tui
import ./samples { line, part_on }

with Env = FakeEnv { vars: Map(), arguments: ["part.json"] },
  Fs, Disk, FileInfo, FileControl = FakeDisk.new(),
  Log = FakeLog.new(),
  Signals = FakeSignals.new(),
  Stdin = FakeStdin { input: [], stays_open: true },
  Stdout, Console = FakeStdout.new(),
  Terminal = FakeTerminal.new()

// Plays the program's output on a terminal emulator, to see whether it ever showed this text.
fn was_shown(text: Str) -> Bool {
  var screen = tui.Pane.new(80, 24, 0)
  for piece in Stdout.out.split(0x1b) {
    _ = screen.push(concat(["\x1b", piece]))
    if screen.frame(0).text().contains(text) { return true }
  }

  false
}

test "q quits, and the terminal is put back" {
  // If the q were lost, the program would rightly keep running.
  run_as_written()
  Stdin.after(2s, "q")
  expect main() == 0 and Terminal.mode is :normal
  expect was_shown("0 lines")
}

test "Ctrl-C isn't a success" {
  run_as_written()
  Stdin.after(1s, "\x03")
  expect main() == 130
}

test "the terminal is put back after SIGTERM" {
  run_as_written()  // If the signal were lost, the program would rightly keep running.
  Signals.after(1s, :term)
  _ = main()
  expect Terminal.mode is :normal and Signals.exit_signal == :term
}

test "it says so if there's no terminal" {
  Terminal.attached = false
  expect main() == 1 and Log.lines.any(logged => logged.contains("can't use the terminal"))
}

test "--sheet prints the saved positions, with no terminal" {
  run_as_written()
  part = part_on([line(); 2], [1, 3])
  Fs.files["part.json"] = part_file.encode(part).into_bytes()
  Env.arguments = ["part.json", "--sheet"]
  Terminal.attached = false
  expect main() == 0 and Stdout.out == sheet.text(part) and Log.lines.is_empty()
}

test "--sheet needs a file that exists" {
  Env.arguments = ["part.json", "--sheet"]
  expect main() == 1 and Log.lines.any(logged => logged.contains("no such file"))
}

test "a file that isn't a part is left alone" {
  run_as_written()
  Fs.files["part.json"] = copy "shopping list".bytes
  expect main() == 1 and Fs.files["part.json"] == "shopping list"
  expect Log.lines.any(logged => logged.contains("isn't a part"))
}
