// These tests run the real main on a fake terminal. Time is simulated, so waiting takes no time.
import json
import sockets { FakeSignals }
import system { FakeDisk, FakeEnv, FakeLog, FakeStdin, FakeStdout }
import tasks
import unix { FakeTerminal }
import extra/tui
import ./book { Pace, Paper }
import ./movement { Movement }
import ./moves
import ./music { Repeat }
import ./samples {
  line, on_small_paper, page_list, part_like, rest_before_turn, rests_around_line_2,
  second_page_repeated, three_lines_on_a4, two_movements,
}

with Env = FakeEnv { vars: Map(), arguments: ["part.json"] },
  Fs, Disk, FileInfo, FileControl = FakeDisk.new(),
  Log = FakeLog.new(),
  Signals = FakeSignals.new(),
  Stdin = FakeStdin { input: [], stays_open: true },
  Stdout, Console = FakeStdout.new(),
  Terminal = FakeTerminal.new()

const down = "\x1b[B"
const right = "\x1b[C"

// No key or signal is lost after this, since the program would then rightly keep running.
fn start_with_text(text: Str) {
  run_as_written()
  Fs.files["part.json"] = copy text.bytes
}

fn start_with(part: Part) { start_with_text(part_file.encode(part)) }

fn start_with_one_line() { start_with(on_small_paper([line()], [1])) }

// Opens the file as the next session would.
fn saved_part() -> Part {
  var file = File.new("part.json")
  load(edit file)?.part else panic("the file exists")
}

fn saved_pages(name: Str = "part.json") -> Text { page_list(part_file.decode(Fs.files[name]).part) }

// Plays the program's output on a terminal emulator, to see whether it ever showed this text.
fn was_shown(text: Str) -> Bool {
  var screen = tui.Pane.new(80, 24, 0)
  for piece in Stdout.out.split(0x1b) {
    _ = screen.push(concat(["\x1b", piece]))
    if screen.frame(0).text().contains(text) { return true }
  }

  false
}

// Returns the text and styles that are on the screen, and where the cursor is.
fn screen_now() -> (List<List<tui.Run>>, (Int, Int)?) {
  var screen = tui.Pane.new(80, 24, 0)
  _ = screen.push(Stdout.out)
  frame = screen.frame(0)
  (frame.runs(), frame.cursor)
}

fn overwrite() { io.save("part.json", "theirs") }

// Starting and stopping.

test "q quits, and the terminal is put back" {
  // If the q were lost, the program would rightly keep running.
  run_as_written()
  Stdin.after(2s, "q")
  expect main() == 0 and Terminal.mode is :normal
  expect was_shown("0 lines")
}

test "Ctrl-C isn't a success" {
  run_as_written()
  Stdin.after(1s, "\x03")
  expect main() == 130
}

test "the terminal is put back after SIGTERM" {
  run_as_written()  // If the signal were lost, the program would rightly keep running.
  Signals.after(1s, :term)
  _ = main()
  expect Terminal.mode is :normal and Signals.exit_signal == :term
}

test "it says so if there's no terminal" {
  Terminal.attached = false
  expect main() == 1 and Log.lines.any(logged => logged.contains("can't use the terminal"))
}

// The sheet.

test "--sheet prints the saved positions, with no terminal" {
  part = on_small_paper([line(); 2], [1, 3])
  start_with(part)
  Env.arguments = ["part.json", "--sheet"]
  Terminal.attached = false
  expect main() == 0 and Stdout.out == sheet.text(part) and Log.lines.is_empty()
}

test "--sheet says that it has restacked the strips, and leaves the file as it was" {
  printed = `{"height": 20, "measures": 4, "tempo": 60}`
  strips = [1, 1, 2].map(page => `{"line": ` + printed + `, "page": ` + "{page}" + "}")
  by_hand = `{"strips": [` + strips.join(", ") + "]}"
  start_with_text(by_hand)
  Env.arguments = ["part.json", "--sheet"]
  expect main() == 0 and Stdout.out == sheet.text(three_lines_on_a4())
  expect three_lines_on_a4().positions.map(position => position.top) == [15, 43, 15]
  expect Log.lines.size == 1 and Log.lines[0].contains("Strips restacked")
  expect Fs.files["part.json"] == by_hand and Fs.changes_tried == 0
}

test "--sheet needs a file that exists" {
  Env.arguments = ["part.json", "--sheet"]
  expect main() == 1 and Log.lines.any(logged => logged.contains("no such file"))
}

// Files that are refused.

test "a file that isn't a part is left alone" {
  start_with_text("shopping list")
  expect main() == 1 and Fs.files["part.json"] == "shopping list"
  expect Log.lines.any(logged => logged.contains("isn't a part"))
}

test "a file whose repeat leaves its movement is left alone" {
  text = part_file.encode(two_movements())
    .replace(`"movement": 2`, `"movement": 1`)
    .replace(`"from": 8`, `"from": 9`)
  start_with_text(text)
  expect main() == 1 and Fs.files["part.json"] == text
  expect Log.lines.any(logged => logged.contains("measure 9, which is outside movement 1"))
}

test "a misspelled field is named, with its strip, and the file is left alone" {
  text = part_file.encode(rest_before_turn()).replace("closing_rest", "closing_rests")
  start_with_text(text)
  expect main() == 1 and Fs.files["part.json"] == text
  expect Log.lines == [
    `pasteup: that file isn't a part: strip 1 (strips[0].line) has an unknown field, "closing_rests"`,
  ]
}

// Each object in a file, by a field that comes just after the place to put another, and by its
// name.
const objects = [
  (`"paper"`, "it"),
  (`"margin"`, "paper"),
  (`"turn"`, "pace"),
  (`"from"`, "repeat 1 (repeats[0])"),
  (`"top": 43`, "strip 2 (strips[1])"),
  (`"closing_rest": 4`, "strip 2 (strips[1].line)"),
]

// Returns the message for a file that has this field in one of its objects.
fn refusal_of(name: Str, next_field: Str) -> Text {
  text =
    part_file.encode(rest_before_turn()).replace(next_field, "{json.quote(name)}: 1, {next_field}")
  start_with_text(text)
  expect main() == 1 and Fs.files["part.json"] == text and Log.lines.size == 1
  Log.lines[0]
}

test "an unknown field is named wherever it is, even if its name looks like a place" {
  (next_field, place) = each(objects)
  name = each("title", "Tempo", "a b", "größe", "*", "", "strips[7].line", "paper.x", "foldout")
  expect refusal_of(name, next_field)
    .ends_with(`: ` + place + ` has an unknown field, "` + name + `"`)
}

test "a field that belongs somewhere else is named too" {
  expect refusal_of("tempo", `"top": 43`)
    .ends_with(`strip 2 (strips[1]) has an unknown field, "tempo"`)
}

test "no field's name can put a control character in the message" (drawn: Text) {
  (next_field, place) = each(objects)
  message = refusal_of("x{drawn}\x1b[2J\n\x7f\u{9b}\u{202e}", next_field)
  expect message.contains(place + ` has an unknown field, "x`)
  expect not message.char_list().any(shown => shown.is_unsafe_to_print())
}

// Strips that are restacked as the file opens.

test "positions that are missing from the file are added" {
  start_with_text(`{"strips": [{"line": {"height": 9, "measures": 4, "tempo": 90}}]}`)
  Stdin.after(1s, "q")
  expect main() == 0 and was_shown("positions were missing")
  expect not part_file.decode(Fs.files["part.json"]).is_restacked
}

test "a top that fits but isn't stacked is moved, and isn't said not to fit" {
  part = on_small_paper([line()], [1]).with_setup(Paper {}, Pace {})
  start_with_text(part_file.encode(part).replace(`"top": 15`, `"top": 60`))
  Stdin.after(1s, "q")
  expect main() == 0 and Fs.files["part.json"] == part_file.encode(part)
  expect was_shown("positions were missing or weren't where stacking puts them.")
  expect was_shown("at 15 mm") and not was_shown("fit")
}

test "tops that are set by hand stay in the file until a screen can say that they're restacked" {
  stacked = part_file.encode(three_lines_on_a4().without_line(2))
  by_hand = stacked.replace(`"top": 15`, `"top": 60`).replace(`"top": 43`, `"top": 150`)
  start_with_text(by_hand)
  if each(true, false) { Terminal.has_piped_output = true } else { Terminal.attached = false }
  expect main() == 1 and Log.lines.any(logged => logged.contains("can't use the terminal"))
  expect Fs.files.keys() == ["part.json"] and Fs.files["part.json"] == by_hand

  (Terminal.has_piped_output, Terminal.attached) = (false, true)
  Stdin.after(1s, "q")
  expect main() == 0 and was_shown("Strips restacked") and Fs.files["part.json"] == stacked
}

type NoScreen = no_terminal | piped_output | mode_refused

test "a run that can't open the screen writes nothing, whatever is in the file" {
  run_as_written()
  stacked = part_file.encode(three_lines_on_a4())
  contents = each<Text?>(
    none,
    stacked,
    stacked.replace(`"top": 43`, `"top": 150`),
    stacked.replace(`"top": 43`, `"top": null`),
    stacked.replace(`"side": "left"`, `"side": "right"`),
    stacked.replace(`"height": 20`, `"height": 200`),
  )
  if contents is some(text) { Fs.files["part.json"] = copy text.bytes }
  match each(NoScreen.all) {
    :no_terminal => Terminal.attached = false
    :piped_output => Terminal.has_piped_output = true
    :mode_refused => Terminal.set_input_mode.answer_next(:failed(:denied))
  }

  before = copy Fs.files
  expect main() == 1 and Fs.files == before and Fs.changes_tried == 0
  expect Log.lines.size == 1 and Log.lines[0].contains("can't use the terminal")
}

// Saving while the screen is open.

test "a change is saved while the program is still running" {
  start_with_one_line()
  Stdin.after(1s, right)
  Stdin.after(5s, "q")
  (code, pages) = tasks.all(main, () => {
    _ = tasks.sleep(2s)
    saved_pages()
  })

  expect code == 0 and pages == "2"
}

test "a movement that's marked is there when the part is opened again" {
  start_with(second_page_repeated())
  Stdin.after(1s, "jjmTrès lent\rq")
  expect main() == 0 and saved_part() == two_movements()
}

test "a cut is there when the part is opened again" {
  start_with(rests_around_line_2())
  Stdin.after(1s, "jx\rq")
  expect main() == 0 and saved_part() == rests_around_line_2().with_line_cut(1, 2)
}

test "a proposal is saved if it's accepted, and not if it's only looked at" {
  start_with(part_like("......"))
  (keys, pages) = each(("\rq", "2 2 2 3 3 3"), ("\x03", "1 2 2 2 3 3"))
  Stdin.after(1s, "j" + right + "p")
  Stdin.after(3s, keys)
  _ = main()
  expect saved_pages() == pages
}

test "a save that failed is tried again, with no key being pressed" {
  start_with_one_line()
  Fs.free_bytes = 0
  Stdin.after(1s, right)
  Stdin.after(9s, "q")
  (code, pages) = tasks.all(main, () => {
    _ = tasks.sleep(2s)
    Fs.free_bytes = 1_000_000
    _ = tasks.sleep(1s)
    saved_pages()
  })

  expect code == 0 and pages == "2" and was_shown("Not saved")
}

test "a notice covers a failed save until the next key" {
  start_with(three_lines_on_a4())
  Stdin.after(2s, "d")
  Stdin.after(4s, down)
  Stdin.after(5s, "q")
  _ = tasks.all(main, () => {
    _ = tasks.sleep(1s)
    overwrite()
    _ = tasks.sleep(2s)
    expect was_shown("Line 1 is deleted. Press u to bring it back.") and not was_shown("Not saved")
  })

  expect was_shown("Not saved: something else has changed the file")
}

// Keeping the work when a session ends.

test "a new part that's left empty gets no file" {
  run_as_written()
  Stdin.after(2s, "r")
  Stdin.after(4s, "i")
  Stdin.after(5s, "\x1b")
  Stdin.after(6s, "q")
  (code, _) = tasks.all(main, () => {
    _ = tasks.sleep(1s)
    before = screen_now()
    _ = tasks.sleep(2s)
    expect screen_now() == before
  })

  expect code == 0 and was_shown("New line 1") and Fs.files.is_empty()
}

test "the last change is saved at a quit or Ctrl-C, even if it's an undo" {
  start_with_one_line()
  Stdin.after(1s, right + right)
  Stdin.after(2s, "u" + each("q", "\x03"))
  _ = main()
  expect saved_pages() == "2"
}

test "the last change is saved after a hangup" {
  start_with_one_line()
  Stdin.after(1s, right)
  Signals.after(1010ms, :hup)
  _ = main()
  expect saved_pages() == "2"
}

test "the last change is saved if the keyboard goes away" {
  start_with_one_line()
  Stdin.after(1s, right)
  Stdin.stays_open = false
  expect main() == 130 and saved_pages() == "2"
}

test "a part that can't be saved says so, and is printed at the end" {
  start_with_one_line()
  Fs.free_bytes = 0
  Stdin.after(1s, right)
  Stdin.after(2s, "q")
  expect main() == 1 and was_shown("Not saved") and saved_pages() == "1"
  expect Stdout.out.ends_with(part_file.encode(on_small_paper([line()], [2])))
}

test "the message says so if the copy can't be written either" {
  start_with_one_line()
  Fs.free_bytes = 0
  Stdin.after(1s, right + "q")
  expect main() == 1 and Fs.files.keys() == ["part.json"]
  expect Log.lines.any(logged => logged.contains("A copy couldn't be written either"))
}

test "a file that something else changes meanwhile is kept, and the editor's part is printed" {
  start_with_one_line()

  // Even putting back what this session had loaded counts as a change.
  theirs = each(part_file.encode(on_small_paper([line()], [1])), "shopping list", "")
  Stdin.after(1s, right)
  Stdin.after(3s, right)
  Stdin.after(9s, "q")
  (code, _) = tasks.all(main, () => {
    _ = tasks.sleep(2s)
    io.save("part.json", theirs)
  })

  expect code == 1 and Fs.files["part.json"] == theirs
  expect was_shown("Not saved: something else has changed the file")
  expect Stdout.out.ends_with(part_file.encode(on_small_paper([line()], [3])))
}

type Interference = before_slide | after_save

// Slides line 2 to page 2 at 2 s. Another program acts a second before that, or a second after.
fn slide_with(interference: Interference, other_program: fn() fails io.Error) -> u8 {
  start_with(three_lines_on_a4())
  Stdin.after(2s, down + right)
  (delay, pages) = match interference {
    :before_slide => (1s, "1 1 2")
    :after_save => (3s, "1 2 2")
  }

  (code, _) = tasks.all(main, () => {
    _ = tasks.sleep(delay)
    expect saved_pages() == pages
    other_program()
  })

  code
}

test "a part that's unsaved when the terminal is closed is kept beside its file" {
  Signals.after(4s, :hup)
  _ = slide_with(:before_slide, overwrite)
  expect was_shown("Not saved") and Fs.files["part.json"] == "theirs"
  expect Fs.files.has("part.json.unsaved") and saved_pages("part.json.unsaved") == "1 2 2"
  expect Signals.exit_signal == :hup
}

test "an earlier copy is left alone, and the message names the new one" {
  Fs.files["part.json.unsaved"] = copy "earlier".bytes
  Stdin.after(4s, "q")
  expect slide_with(:before_slide, overwrite) == 1 and was_shown("Not saved")
  expect Fs.files["part.json"] == "theirs" and Fs.files["part.json.unsaved"] == "earlier"
  expect Log.lines.any(logged => logged.contains("part.json.unsaved-2"))
  expect saved_pages("part.json.unsaved-2") == "1 2 2"
}

test "a part whose file is overwritten after its last save is kept beside it" {
  if each(true, false) { Stdin.after(4s, "q") } else { Signals.after(4s, :term) }
  expect slide_with(:after_save, overwrite) == 1
  expect Fs.files["part.json"] == "theirs" and saved_pages("part.json.unsaved") == "1 2 2"
  expect Log.lines.any(logged => logged.contains("part.json.unsaved"))
}

test "a file that's deleted after its last save is written again" {
  Stdin.after(4s, "q")
  expect slide_with(:after_save, () => io.remove("part.json")) == 0
  expect Fs.files.keys() == ["part.json"] and saved_pages() == "1 2 2"
}

test "a file that's only been reformatted after its last save counts as overwritten" {
  slid = moves.apply(three_lines_on_a4(), :slide_forward, 1)
  on_one_line = json.parse(part_file.encode(slid)).json()
  Stdin.after(4s, "q")
  expect slide_with(:after_save, () => io.save("part.json", on_one_line)) == 1
  expect Fs.files["part.json"] == on_one_line and saved_pages("part.json.unsaved") == "1 2 2"
}

type WayOut = key(Text) | signal(unix.SignalKind) | no_keyboard
type Trouble = nothing | changed | deleted | replaced_by_folder

fn make_trouble(trouble: Trouble) {
  match trouble {
    :nothing => {}
    :changed => overwrite()
    :deleted => io.remove("part.json")
    :replaced_by_folder => {
      io.remove("part.json")
      io.make_folders("part.json")
    }
  }
}

const ways_out: List<WayOut> = [
  :key("q"),
  :key("\x03"),
  :signal(:hup),
  :signal(:term),
  :signal(:int),
  :signal(:quit),
  :no_keyboard,
]

// A key or a signal comes at 4 s, and the keyboard goes after its last key.
fn end_session(way_out: WayOut) {
  match way_out {
    :key(key) => Stdin.after(4s, key)
    :signal(signal) => Signals.after(4s, signal)
    :no_keyboard => Stdin.stays_open = false
  }
}

test "however a session ends, its work is in one file, and no other is touched" {
  start_with_one_line()
  names = ["part.json.unsaved", "part.json.unsaved-2", "part.json.unsaved-3"]
  for name in names[..2] {
    if each(false, true) { Fs.files[name] = copy "theirs".bytes }
  }

  // The last change may come too late for any save but the one at the end.
  Stdin.after(each(2s, 3990ms), right)
  end_session(each(ways_out))

  trouble = each(Trouble.all)
  (_, before) = tasks.all(main, () => {
    _ = tasks.sleep(1s)
    make_trouble(trouble)
    copy Fs.files
  })

  free = names.first_where(name => not before.has(name)) else panic("the last name is free")
  var expected = before
  expected[if trouble is :nothing | :deleted { "part.json" } else { free }] =
    part_file.encode(on_small_paper([line()], [2])).into_bytes()
  expect Fs.files == expected
}

type Work = only_looked | restacked | slid | slid_and_undid

test "whatever follows its last save, a session's work is kept, and nothing else is written" {
  (work, trouble, way_out) = (each(Work.all), each(Trouble.all), each(ways_out))
  start_with(three_lines_on_a4())
  match work {
    :only_looked => Stdin.after(1s, "jue\r")
    :restacked => Fs.files["part.json"] =
      part_file.encode(three_lines_on_a4()).replace(`"top": 43`, `"top": 150`).into_bytes()
    :slid => Stdin.after(1s, "j" + right)
    :slid_and_undid => Stdin.after(1s, "j" + right + "u")
  }

  Stdin.after(3500ms, "k")
  end_session(way_out)
  (code, (before, changes)) = tasks.all(main, () => {
    _ = tasks.sleep(3s)
    make_trouble(trouble)
    (copy Fs.files, Fs.changes_tried)
  })

  has_work_to_keep = work is not :only_looked and trouble is not :nothing
  needs_copy = has_work_to_keep and trouble is not :deleted
  expect Log.lines.any(logged => logged.contains("part.json.unsaved")) == needs_copy
  if way_out == :key("q") {
    expect code == if needs_copy { 1 } else { 0 }
  }

  if not has_work_to_keep {
    expect Fs.files == before and Fs.changes_tried == changes
    return
  }

  seen = if work is :slid {
    moves.apply(three_lines_on_a4(), :slide_forward, 1)
  } else {
    three_lines_on_a4()
  }

  var expected = before
  expected[if needs_copy { "part.json.unsaved" } else { "part.json" }] =
    part_file.encode(seen).into_bytes()
  expect Fs.files == expected
}

// Esc and Alt, which a terminal sends alike.

test "Alt-Backspace leaves a form open, with what was typed" {
  start_with(three_lines_on_a4())
  Stdin.after(1s, "mAllegro\x1b\x7fAndante")
  Stdin.after(2s, "\r\x03")
  _ = main()
  expect saved_part() == three_lines_on_a4().with_movement(Movement { title: "AllegroAndante" })
}

test "Esc alone cancels a form, and a key that comes later is a command" {
  start_with(three_lines_on_a4())
  Stdin.after(1s, "m\x1b")
  Stdin.after(2s, "dq")
  expect main() == 0 and saved_part() == three_lines_on_a4().without_line(0)
}

test "a key that comes just after Esc does nothing, unless it's a second Esc" {
  (key, is_canceled) = each(("d", false), (down, false), ("\x1b", true))
  start_with(three_lines_on_a4())
  Stdin.after(1s, "mVif\x1b")
  Stdin.after(1020ms, key)
  Stdin.after(2s, "\r\x03")
  _ = main()
  expect saved_part().movements[0].title == if is_canceled { "" } else { "Vif" }
}

// The keys that lead to each thing that can be on the screen. A form's cursor is left between two
// words, where an input's own Alt keys would move it or delete.
const places: List<Text> = ["", "h", "?", "p", "r"]
  + ["a", "i", "e", "x", "m", "s", "ra", "re"].map(opening => opening + "1 2 3\x02\x02")

// Alt is sent as an Esc before any other key, or as a number in a longer key's sequence.
const alt_sequences: List<Text> = List.filled_by(128, byte => "\x1b{Char(u8(byte))}")
  + ["é", "\x1b[B", "\x1b[C", "\x1bOC", "\x1b[3~", "\x1b[Z"].map(key => "\x1b" + key)
  + ["1;3B", "1;3C", "1;4D", "1;7D", "3;3~", "6;3~"].map(rest => "\x1b[" + rest)

test "no Alt key does anything, wherever it's pressed" {
  part = three_lines_on_a4([Repeat { from: 4, to: 1 }, Repeat { from: 12, to: 5 }])
  start_with(part)
  Stdin.after(1s, each(places))
  for index, key in alt_sequences + ["\x03"] { Stdin.after(3s + 2s * index, key) }
  _ = tasks.all(main, () => {
    _ = tasks.sleep(2s)
    before = screen_now()
    for key in alt_sequences {
      _ = tasks.sleep(2s)
      expect (key, screen_now()) == (key, before)
    }
  })

  expect Fs.files["part.json"] == part_file.encode(part)
}
