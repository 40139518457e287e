// pasteup FILE [--sheet]
//
// Arranges the lines of a player's part on pages, and keeps the part in FILE.
import cli
import io
import screen_io { ScreenIo }
import sockets
import system
import terminal
import extra/term_ui as ui
import ./alt_keys
import ./app { App }
import ./disk { File }
import ./part { Part }
import ./part_file { Decoded }
import ./session { Session }
import ./sheet
import ./view

// Arranges lines of music on pages, so that each page turn falls in a rest. FILE is created if it's
// missing.
data Options {
  file: cli.File,
  sheet: Bool,  // print where each strip goes, and exit
}

Options is cli.Cli { file as "FILE" }

// A file is only written by the save that looks for somebody else's changes, or under a new name.
claim never uses files except [files.read, File.save, File.save_copy]

// How long the program has to finish after a signal such as SIGTERM. A search that's under way has
// to end before the last save can begin.
const time_to_stop = 30s

// How soon a change is saved, and how often a save that failed is tried again.
const save_interval = 250ms

const restacked_notice =
  "Strips restacked: positions were missing or weren't where stacking puts them."

type Failure { message: LogLine }

fn load(edit file: File) -> Decoded? {
  file.load() catch e {
    message: LogLine = match e {
      io.Error(problem) => "can't read the part: {problem}"
      part_file.Invalid(invalid) => "that file isn't a part: {system.unquoted_line(invalid.reason)}"
    }

    fail Failure { message }
  }
}

fn print_sheet(path: Path) {
  claim never uses files except [files.read]

  var file = File.new(path)
  loaded = load(edit file) else fail Failure { message: "{io.error(path, :missing)}" }
  if loaded.is_restacked {
    Log.line("pasteup: {system.unquoted_line(restacked_notice)}")
  }

  io.write_stdout(sheet.text(loaded.part)) catch e {
    fail Failure { message: "output was lost: {e}" }
  }
}

// Takes over the terminal, runs the view until it ends, and then puts the terminal back.
fn run_on_screen(edit session: Session, is_restacked: Bool) -> ui.Ending {
  options = ui.Options { uses_mouse: false }
  (ending, received) = terminal.full_screen(
    time_to_stop,
    screen => with ScreenIo = screen.io(), ScreenIo = alt_keys.Filter {} {
      // Restacked strips are only to be saved once there's a screen to say so.
      if is_restacked {
        session.app.tell(restacked_notice)
        session.app.set_saving(:pending)
      }

      ui.run(edit session, options, (edit draft, edit provider) => with ui.View = edit provider {
        view.show(edit draft.app)
        if draft.app.is_unsaved() and ui.every("save", save_interval) { draft.save() }
      })
    },
  ) catch e {
    fail Failure { message: "can't use the terminal: {e}" }
  }

  // If a signal stopped the program, it exits by that signal once main has returned.
  if received is some(signal) { Signals.exit_with_signal(signal) }
  ending
}

// Ends the session. If the file didn't get the part, this prints it, and fails.
fn finish(edit session: Session) {
  claim before Console.print(_) { Session.end returned _ }

  // The files come first, since the terminal may have gone, and a second Ctrl-C mustn't cut them
  // short.
  outcome = sockets.ignore_signals([:int, :term, :hup, :quit], () => session.end())
  problem: LogLine = match outcome {
    :safe => return
    :copied(reason, beside) => "{system.unquoted_line(reason)}. A copy is in {beside}"
    :not_copied(reason, e) =>
      "{system.unquoted_line(reason)}. A copy couldn't be written either: {e}"
  }

  Console.print(part_file.encode(session.app.part()).trim_end())
  fail Failure { message: "can't save the part, so it's printed above: {problem}" }
}

fn edit_part(path: Path) -> ui.Ending {
  var file = File.new(path)
  loaded = load(edit file) else Decoded { part: Part.new() }
  var session = Session { app: App.new(loaded.part), file }

  // The editor's work is kept however the session ends.
  ending = run_on_screen(edit session, loaded.is_restacked) catch failure {
    finish(edit session)
    fail failure
  }

  finish(edit session)
  ending
}

fn run(options: Options) -> u8 {
  if options.sheet {
    print_sheet(options.file.path())
    return 0
  }

  match edit_part(options.file.path()) {
    :quit => 0
    :interrupted => 130  // as a shell reports Ctrl-C
  }
}

fn main() -> u8 {
  options = cli.read<Options>("pasteup") catch e { return cli.report(e) }
  run(options) catch failure { io.report(1, "pasteup: {failure.message}") }
}
