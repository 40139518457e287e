// Types keys at the view and reads the screen back, for the tests in this folder. A Session runs
// the view with no terminal.
import extra/term_ui as ui
import extra/tui
import ../app { App }
import ../music { Repeat }
import ../samples { line, on_small_paper, page_list }
import ../view

pub const up = "\x1b[A"
pub const down = "\x1b[B"
pub const right = "\x1b[C"
pub const left = "\x1b[D"
pub const escape = "\x1b"
pub const page_up = "\x1b[5~"
pub const page_down = "\x1b[6~"
pub const home = "\x1b[H"
pub const end = "\x1b[F"

pub const every_key = [
  up,
  down,
  left,
  right,
  page_up,
  page_down,
  end,
  escape,
  "\r",
  "\t",
  "\x7f",
  "n",
  "b",
  "B",
  "f",
  "p",
  "a",
  "i",
  "e",
  "d",
  "r",
  "s",
  "u",
  "U",
  "?",
  "1",
  "9",
  "m",
  "M",
  "x",
]

// The first turn has time, and the second doesn't. Neither does the repeat.
pub fn sample() -> App {
  lines = [line(), line(30, 0, 4), line(), line(30, 0, 1), line(30, 4), line(30, 0, 1), line()]
  App.new(on_small_paper(lines, [1, 1, 2, 2, 3, 3, 4]).with_repeats([Repeat { from: 16, to: 1 }]))
}

pub fn frame_of(edit session: ui.Session, edit app: App) -> tui.Frame {
  session.render((edit provider) => with ui.View = edit provider { view.show(edit app) })
}

pub fn render(edit session: ui.Session, edit app: App) -> Text {
  frame_of(edit session, edit app).text()
}

// Types each group of keys, and returns the text on the screen.
pub fn press(edit app: App, groups: [Str]) -> Text {
  var session = ui.Session.new((80, 24))
  for keys in groups {
    session.send_keys(keys)
    _ = render(edit session, edit app)
  }

  render(edit session, edit app)
}

pub fn screen_after(groups: [Str]) -> Text {
  var app = sample()
  press(edit app, groups)
}

pub fn app_after(groups: [Str]) -> App {
  var app = sample()
  _ = press(edit app, groups)
  app
}

pub fn pages_after(groups: [Str]) -> Text { page_list(app_after(groups).part()) }

// Returns the title of the page that the selected strip is drawn on, and the strip's last word.
pub fn selected_strip(screen: Str) -> (Text, Text) {
  row = screen.lines().first_where(text => text.contains("▸")) else panic("a strip is selected")
  (before, some(after)) = row.cut_text("▸") else panic("the row has the mark")

  // Each page has a border on either side.
  heading = screen.lines()[1].split_text("╭ ").list()[before.count("│") / 2 + 1]
  (heading.cut_text(" ─").0, after.cut_text("│").0.words().last() else "")
}
