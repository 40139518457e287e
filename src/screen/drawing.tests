// What the pages, the strips and the list of turns show.
import extra/term_ui as ui
import extra/tui
import ../app { App }
import ../moves { Move }
import ../music { Line }
import ../review { Review }
import ../samples { line, moved_about, on_small_paper, part_like, three_lines_on_a4 }
import ../wording
import ./driver {
  down, end, frame_of, home, left, page_down, pages_after, press, render, right, sample,
  screen_after, selected_strip, up,
}

test "the screen shows facing pages, and the seconds at every turn" {
  screen = screen_after([down, down])
  for text in [
    "Page 2",
    "Page 3",
    "◀ turn in 4.0 s ✓",
    "turn out ▶ 1.0 s ✗",
    "2 of 3 turns too tight",
  ] {
    expect screen.contains(text)
  }

  for text in ["✓ 1→2    4.0/3.0", "✗ 2→1    1.0/4.0 m.16→1", "✗ 3→4    1.0/3.0"] {
    expect screen.contains(text)
  }

  expect screen.contains("Line 3: m.9-12 · 30 mm at 10 mm")
}

test "after any moves, the screen shows each line's position and every turn's seconds" (
  steps: List<(Move, u8)>,
) {
  part = moved_about(steps)
  review = Review.new(part)
  var app = App.new(part)
  for index, position in part.positions {
    app.select(index)
    screen = press(edit app, [])
    expect screen.contains("{part.lines[index].height} mm at {position.top} mm")

    title = if position.page.is_foldout { "Foldout" } else { "Page {position.page.number}" }
    seconds = if review.timing_after(index) is some(timing) { "{timing.available}s" } else { "end" }
    expect selected_strip(screen) == (title, seconds)

    for turn in review.turns {
      (available, needed) = (turn.timing.available, turn.timing.needed)
      mark = if available < needed { "✗" } else { "✓" }
      expect screen.contains(
        "{mark} {wording.turn_pages(part, turn).pad_end(6)} {available}/{needed}"
      )
    }
  }
}

// Returns the color of the first piece of text on the screen that has this in it.
fn color_of(text: Str, selected: Size) -> tui.Color? {
  var app = sample(), session = ui.Session.new((80, 24))
  app.select(selected)
  frame = frame_of(edit session, edit app)
  for row in frame.runs() {
    if row.first_where(run => run.text.contains(text)) is some(run) { return run.style.color }
  }

  none
}

test "a turn is green if it has time and red if it hasn't, but a short break with no turn isn't" {
  expect color_of(each("4.0/3.0", "4.0s"), 0) == some(:green)
  expect color_of(each("1.0/3.0", "1.0s"), 2) == some(:red)
  expect color_of("0.0s", 0) == tui.Style {}.color
}

test "a silent strip at the top of a spread only offers what the turn in has left" {
  one_bar_rest = Line { ..line(opening_rest: 4), measures: 1 }
  var app = App.new(on_small_paper([line(), one_bar_rest, line()], [1, 2, 3]))
  expect selected_strip(press(edit app, [down])) == ("Page 2", "1.0s")
  expect press(edit app, [down, right, up]).contains("turn out ▶ 1.0 s ✗")
}

test "blank pages and foldouts are drawn" {
  expect screen_after([page_down, "b"]).contains("(blank)")
  expect pages_after([page_down, "bB"]) == pages_after([])
  expect pages_after([page_down, "f", end, left]) == "1 1 2 2 3 3 3+"
  expect screen_after([page_down, "f", end, left]).contains("Foldout")
}

test "the turn out of a spread is the one after its foldout" {
  expect screen_after([page_down, "f", end, up, right]).contains("turn out ▶ 1.0 s ✗")
}

test "a long list of turns follows the selection" {
  var app = App.new(part_like(".".repeat(180)))
  screen = press(edit app, [end])
  expect screen.contains("has/needs +14")
    and screen.contains("59→60")
    and not screen.contains(" 1→2")
}

test "the selected strip is in view on a page that has more strips than rows" {
  var app = App.new(on_small_paper([line(1); 17], [1; 17]))
  var session = ui.Session.new((80, 12))
  session.send_keys(end)
  screen = render(edit session, edit app)
  expect screen.contains("▸17 ") and not screen.contains(" 1 ━")
}

test "a page says how much room it has left, and shows its strips' measures if it's wide" {
  (columns, has_measures) = each((120, true), (80, false))
  var app = App.new(three_lines_on_a4()), session = ui.Session.new((columns, 24))
  session.send_keys(end + home)
  screen = render(edit session, edit app)
  expect app.selected == 0 and screen.contains("219 mm free")

  strips = screen.lines().filter(row => row.contains("━"))
  expect strips.size == 2
  expect strips[0].contains("m.1-4") == has_measures and strips[1].contains("m.5-8") == has_measures
}

test "a screen of any size can be drawn" (columns: u8, rows: u8, selected: u8) {
  var app = sample(), session = ui.Session.new((Int(columns), Int(rows)))
  app.select(selected)
  session.send_keys(each("", "f", "?", "e", "r", "p", "m", "mI\r", "x"))
  _ = render(edit session, edit app)
}
