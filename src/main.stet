// pasteup FILE [--sheet]
//
// Arranges the lines of a player's part on pages, and keeps the part in FILE.
import cli
import io
import screen_io { ScreenIo }
import system
import terminal
import extra/term_ui as ui
import ./app { App }
import ./part { Part }
import ./part_file { Decoded, KnownContents }
import ./sheet
import ./view

// Arranges lines of music on pages, so that each page turn falls in a rest. FILE is created if it's
// missing.
data Options {
  file: cli.File,
  sheet: Bool,  // print where each strip goes, and exit
}

Options is cli.Cli { file as "FILE" }

// How long the program has to finish after a signal such as SIGTERM.
const time_to_stop = 5s

type Failure { message: LogLine }

fn load(path: Path, edit known: KnownContents) -> Decoded? {
  part_file.load(path, edit known) catch e {
    message: LogLine = match e {
      io.Error(problem) => "can't read the part: {problem}"
      part_file.Invalid(invalid) => "that file isn't a part: {system.unquoted_line(invalid.reason)}"
    }

    fail Failure { message }
  }
}

fn print_sheet(path: Path) {
  var known = KnownContents.new()
  loaded = load(path, edit known) else fail Failure { message: "{io.error(path, :missing)}" }
  if loaded.is_rearranged {
    Log.line("pasteup: the file's positions were missing or didn't fit, so these are new")
  }

  io.write_stdout(sheet.text(loaded.part)) catch e {
    fail Failure { message: "output was lost: {e}" }
  }
}

// Takes over the terminal, runs the view until it ends, and then puts the terminal back.
fn edit_part(path: Path) -> ui.Ending {
  var known = KnownContents.new()
  loaded = load(path, edit known) else Decoded { part: Part.new() }
  var app = App.new(loaded.part)
  (ending, received) = terminal.full_screen(time_to_stop, screen => with ScreenIo = screen.io() {
    ui.run(edit app, (edit draft, edit provider) => with ui.View = edit provider {
      view.show(edit draft)
    })
  }) catch e {
    fail Failure { message: "can't use the terminal: {e}" }
  }

  // If a signal stopped the program, it exits by that signal once main has returned.
  if received is some(signal) { Signals.exit_with_signal(signal) }
  ending
}

fn run(options: Options) -> u8 {
  if options.sheet {
    print_sheet(options.file.path())
    return 0
  }

  match edit_part(options.file.path()) {
    :quit => 0
    :interrupted => 130  // as a shell reports Ctrl-C
  }
}

fn main() -> u8 {
  options = cli.read<Options>("pasteup") catch e { return cli.report(e) }
  run(options) catch failure { io.report(1, "pasteup: {failure.message}") }
}
