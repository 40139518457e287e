// pasteup FILE [--sheet]
//
// Arranges the lines of a player's part on pages, and keeps the part in FILE.
import cli
import io
import screen_io { ScreenIo }
import sockets
import system
import terminal
import extra/term_ui as ui
import ./alt_escape
import ./app { App }
import ./disk { File }
import ./part { Part }
import ./part_file { Decoded }
import ./sheet
import ./view

// Arranges lines of music on pages, so that each page turn falls in a rest. FILE is created if it's
// missing.
data Options {
  file: cli.File,
  sheet: Bool,  // print where each strip goes, and exit
}

Options is cli.Cli { file as "FILE" }

// A file is only written by the save that looks for somebody else's changes, or under a new name.
claim never uses files except [files.read, File.save, File.save_copy]

// How long the program has to finish after a signal such as SIGTERM. A search that's under way has
// to end before the last save can begin.
const time_to_stop = 30s

// How soon a change is saved, and how often a save that failed is tried again.
const save_interval = 250ms

const restacked_notice =
  "Strips restacked: positions were missing or weren't where stacking puts them."

type Failure { message: LogLine }

fn load(edit file: File) -> Decoded? {
  file.load() catch e {
    message: LogLine = match e {
      io.Error(problem) => "can't read the part: {problem}"
      part_file.Invalid(invalid) => "that file isn't a part: {system.unquoted_line(invalid.reason)}"
    }

    fail Failure { message }
  }
}

fn print_sheet(path: Path) {
  claim never uses files except [files.read]

  var file = File.new(path)
  loaded = load(edit file) else fail Failure { message: "{io.error(path, :missing)}" }
  if loaded.is_restacked {
    Log.line("pasteup: {system.unquoted_line(restacked_notice)}")
  }

  io.write_stdout(sheet.text(loaded.part)) catch e {
    fail Failure { message: "output was lost: {e}" }
  }
}

type State { app: App, file: File, has_opened_screen: Bool = false, has_saved: Bool = false }

fn open(path: Path) -> State {
  var file = File.new(path)
  loaded = load(edit file) else Decoded { part: Part.new() }
  var app = App.new(loaded.part)
  if loaded.is_restacked {
    app.tell(restacked_notice)
    app.set_saving(:pending)
  }

  State { app, file }
}

fn save(edit state: State) {
  // What's saved is the editor's part, and it only counts as saved if that worked.
  claim before File.save(_, saved) { saved == old state.app.part() }
  claim if state.app.saving is :saved { File.save returned _ and state.has_saved }

  state.file.save(state.app.part()) catch e {
    reason = if e.reason is :changed { "something else has changed the file" } else { "{e}" }
    state.app.set_saving(:failed(reason))
    return
  }

  state.app.set_saving(:saved)
  state.has_saved = true
}

// Takes over the terminal, runs the view until it ends, and then puts the terminal back.
fn run_on_screen(edit state: State) -> ui.Ending {
  options = ui.Options { uses_mouse: false }
  (ending, received) = terminal.full_screen(
    time_to_stop,
    screen => with ScreenIo = screen.io(), ScreenIo = alt_escape.Filter {} {
      state.has_opened_screen = true
      ui.run(edit state, options, (edit draft, edit provider) => with ui.View = edit provider {
        view.show(edit draft.app)
        if draft.app.saving is not :saved and ui.every("save", save_interval) { save(edit draft) }
      })
    },
  ) catch e {
    fail Failure { message: "can't use the terminal: {e}" }
  }

  // If a signal stopped the program, it exits by that signal once main has returned.
  if received is some(signal) { Signals.exit_with_signal(signal) }
  ending
}

// Saves the part in its file, or else beside it. Returns what to tell the editor if the file didn't
// get it.
fn save_or_copy(edit state: State) -> LogLine? {
  claim (result is none) == (state.app.saving is :saved)
  claim state.app.saving is :saved or File.save_copy called
  claim before File.save_copy(_, copied) { copied == old state.app.part() }

  // An earlier save isn't trusted, since something else may have changed the file after it.
  claim if old state.has_saved and result is none {
    File.holds returned true or File.save returned _
  }

  claim before File.holds(_, held) { held == old state.app.part() }

  is_lost = state.has_saved and not state.file.holds(state.app.part())
  if is_lost or state.app.saving is not :saved { save(edit state) }
  :failed(reason) = state.app.saving else return none
  why = system.unquoted_line(reason)
  beside = state.file.save_copy(state.app.part()) catch e {
    return "{why}. A copy couldn't be written either: {e}"
  }

  "{why}. A copy is in {beside}"
}

// The files come first, since the terminal may have gone, and a second Ctrl-C mustn't cut them
// short.
fn save_or_print(edit state: State) {
  claim before Console.print(_) { save_or_copy returned _ }

  problem =
    sockets.ignore_signals([:int, :term, :hup, :quit], () => save_or_copy(edit state)) else return
  Console.print(part_file.encode(state.app.part()).trim_end())
  fail Failure { message: "can't save the part, so it's printed above: {problem}" }
}

// The editor's work is kept however the session ends. A run with no screen has none, and couldn't
// say that it had restacked the strips.
fn edit_part(path: Path) -> ui.Ending {
  var state = open(path)
  ending = run_on_screen(edit state) catch failure {
    if state.has_opened_screen { save_or_print(edit state) }
    fail failure
  }

  save_or_print(edit state)
  ending
}

fn run(options: Options) -> u8 {
  if options.sheet {
    print_sheet(options.file.path())
    return 0
  }

  match edit_part(options.file.path()) {
    :quit => 0
    :interrupted => 130  // as a shell reports Ctrl-C
  }
}

fn main() -> u8 {
  options = cli.read<Options>("pasteup") catch e { return cli.report(e) }
  run(options) catch failure { io.report(1, "pasteup: {failure.message}") }
}
