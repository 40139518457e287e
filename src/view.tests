import ./moves { Move }
import ./music { Line, Repeat }
import ./samples { line, moved_about, on_small_paper, part_like }
import ./screen/driver {
  app_after, down, end, escape, every_key, frame_of, left, page_down, page_up, pages_after, press,
  render, right, sample, screen_after, selected_strip, up,
}

test "the screen shows facing pages, and the seconds at every turn" {
  screen = screen_after([down, down])
  for text in [
    "Page 2",
    "Page 3",
    "◀ turn in 4.0 s ✓",
    "turn out ▶ 1.0 s ✗",
    "2 of 3 turns too tight",
  ] {
    expect screen.contains(text)
  }

  for text in ["✓ 1→2    4.0/3.0", "✗ 2→1    1.0/4.0 m.16→1", "✗ 3→4    1.0/3.0"] {
    expect screen.contains(text)
  }

  expect screen.contains("Line 3: m.9-12 · 30 mm at 10 mm")
}

// Returns the color of the first piece of text on the screen that has this in it.
fn color_of(text: Str, selected: Size) -> tui.Color? {
  var app = sample(), session = ui.Session.new((80, 24))
  app.select(selected)
  frame = frame_of(edit session, edit app)
  for row in frame.runs() {
    if row.first_where(run => run.text.contains(text)) is some(run) { return run.style.color }
  }

  none
}

test "a turn is green if it has time and red if it hasn't, but a short break with no turn isn't" {
  expect color_of(each("4.0/3.0", "4.0s"), 0) == some(:green)
  expect color_of(each("1.0/3.0", "1.0s"), 2) == some(:red)
  expect color_of("0.0s", 0) == Style {}.color
}

test "a silent strip at the top of a spread only offers what the turn in has left" {
  one_bar_rest = Line { ..line(opening_rest: 4), measures: 1 }
  var app = App.new(on_small_paper([line(), one_bar_rest, line()], [1, 2, 3]))
  expect selected_strip(press(edit app, [down])) == ("Page 2", "1.0s")
  expect press(edit app, [down, right, up]).contains("turn out ▶ 1.0 s ✗")
}

test "the turn out of a spread is the one after its foldout" {
  expect screen_after([page_down, "f", end, up, right]).contains("turn out ▶ 1.0 s ✗")
}

test "the selection moves by lines, pages and tight turns, and stops at the ends" {
  expect app_after([up]).selected == 0 and app_after([end, down]).selected == 6
  expect app_after([page_down, page_down]).selected == 4
  expect app_after([end, page_up]).selected == 4
  expect app_after(["n"]).selected == 3 and app_after(["nn"]).selected == 5
  expect app_after(["nnn"]).selected == 3
}

test "a long list of turns follows the selection" {
  var app = App.new(part_like(".".repeat(180)))
  screen = press(edit app, [end])
  expect screen.contains("has/needs +14")
    and screen.contains("59→60")
    and not screen.contains(" 1→2")
}

test "the selected strip is in view on a page that has more strips than rows" {
  var app = App.new(on_small_paper([line(1); 17], [1; 17]))
  var session = ui.Session.new((80, 12))
  session.send_keys(end)
  screen = render(edit session, edit app)
  expect screen.contains("▸17 ") and not screen.contains(" 1 ━")
}

test "sliding a strip moves the turn, and the selection follows it" {
  expect pages_after([down, right]) == "1 2 2 2 3 3 4"
  expect screen_after([down, right]).contains("◀ turn in 0.0 s ✗")
  expect pages_after([end, left]) == "1 1 2 2 3 3 3"
}

test "blank pages and foldouts are drawn" {
  expect screen_after([page_down, "b"]).contains("(blank)")
  expect pages_after([page_down, "bB"]) == pages_after([])
  expect pages_after([page_down, "f", end, left]) == "1 1 2 2 3 3 3+"
  expect screen_after([page_down, "f", end, left]).contains("Foldout")
}

test "a move that's refused says why, until the next key" {
  expect screen_after([left]).contains("There's no page before page 1.")
  expect not screen_after([left, down]).contains("There's no page")
}

test "undo and redo bring back the part and the selection" {
  expect pages_after([right, right, "uu"]) == pages_after([])
  expect pages_after([right, right, "uuU"]) == pages_after([right])
  expect pages_after([right, right, "uuUUu"]) == pages_after([right])
  expect app_after([down, right, end, "u"]).selected == 1
  expect screen_after([right, "u", "b", "U"]).contains("nothing to redo")
}

test "the help takes the keys until it's closed" {
  expect screen_after(["?"]).contains("add or remove a foldout")
  expect pages_after(["?", right]) == pages_after([])
  expect pages_after(["?", escape, right]) == pages_after([right])
}

test "a part is typed in line by line, each like the one before" {
  var app = App.new(Part.new())
  expect press(edit app, ["edbfnumMx", right]).contains("Press a to add the first.")
  _ = press(edit app, ["a25\t6\t3\t90\t\t1m+1\r", "a", down, "5\r"])
  first = Line { height: 25, measures: 6, beats_per_measure: 3, tempo: 90, closing_rest: 4 }
  expect app.part().lines == [first, Line { ..first, measures: 5, closing_rest: 0 }]
  expect app.selected == 1
}

test "a line can be inserted, edited and deleted" {
  expect app_after(["i20\r"]).part().lines[..2] == [line(20), line()]
  expect app_after([down, "e\t\t\t\t2\r"]).part().lines[1] == line(30, 2, 4)
  expect app_after([end, "d"]).part().lines == sample().part().lines[..6]
  expect app_after([end, "du"]).part() == sample().part()
}

test "a mistake keeps the form open, and Esc drops it" {
  expect screen_after(["e0\r"]).contains("Height has to be a whole number from 1 to 2000.")
  expect screen_after(["e101\r"]).contains("Line 1 would be too tall for the page.")
  expect app_after(["e101\r", "\x7f\r"]).part().lines[0] == line(10)
  expect app_after(["e20", escape]).part() == sample().part()
}

test "the setup changes the paper and the time that turns need" {
  expect screen_after(["s\t\t\t1\t0.5\r"]).contains("Every turn has time")
  expect pages_after(["s60\r"]) == "1 2 3 4 5 6 7"
  expect screen_after(["s20\r"]).contains("The margins leave no room")
}

test "h, j, k and l work as the arrows do, wherever there's no form" (choices: List<u8>) {
  pairs = choices.first_items(12)
    .map(choice => [("h", left), ("j", down), ("k", up), ("l", right)][Int(choice) % 4])
  part = part_like("..R.......R.").with_repeats([8, 7, 6].map(from => Repeat { from, to: 5 }))
  var by_letters = App.new(part), by_arrows = App.new(part)
  opening = each("", "?", "p", "r")
  expect press(edit by_letters, [opening] + pairs.map(pair => pair.0))
    == press(edit by_arrows, [opening] + pairs.map(pair => pair.1))
  expect by_letters.part() == by_arrows.part()
  if by_arrows.mode is :repeats(row) { expect by_letters.mode is :repeats(same) and same == row }
}

test "whatever is typed, undo leads back to the start" (choices: List<u8>) {
  var app = sample()
  keys = choices.first_items(60).map(choice => every_key[Int(choice) % every_key.size])
  _ = press(edit app, keys)
  _ = press(edit app, [escape, escape, "u".repeat(keys.size)])
  expect app.part() == sample().part()
}

test "no key but Enter or Esc leaves a form, and nor does a paste" (choices: List<u8>) {
  typing = every_key.filter(key => key != "\r" and key != escape)
    + ["q", "\x04", "\x1bd", "\x1b\r", "\x1b[200~d\rd\x1b\x1b[201~"]
  var app = sample()
  keys = choices.first_items(20).map(choice => typing[Int(choice) % typing.size])
  _ = press(edit app, [each("a", "i", "e", "x", "m", "s", "ra", "re")] + keys)
  expect app.mode is :form(_) and app.selected == 0 and app.saving is :nothing_to_save
}

test "after any moves, the screen shows each line's position and every turn's seconds" (
  steps: List<(Move, u8)>,
) {
  part = moved_about(steps)
  review = Review.new(part)
  var app = App.new(part)
  for index, position in part.positions {
    app.select(index)
    screen = press(edit app, [])
    expect screen.contains("{part.lines[index].height} mm at {position.top} mm")

    title = if position.page.is_foldout { "Foldout" } else { "Page {position.page.number}" }
    seconds = if review.timing_after(index) is some(timing) { "{timing.available}s" } else { "end" }
    expect selected_strip(screen) == (title, seconds)

    for turn in review.turns {
      (available, needed) = (turn.timing.available, turn.timing.needed)
      mark = if available < needed { "✗" } else { "✓" }
      expect screen.contains(
        "{mark} {wording.turn_pages(part, turn).pad_end(6)} {available}/{needed}"
      )
    }
  }
}

test "a form that's submitted as it was opened changes nothing" {
  part = moved_about([])
  var app = App.new(part)
  app.select(each(0..5))
  _ = press(edit app, [each("e", "s", "re", "r" + down + "e"), "\r"])
  expect app.mode is not :form(_) and app.part() == part and app.saving is :nothing_to_save
}

test "a screen of any size can be drawn" (columns: u8, rows: u8, selected: u8) {
  var app = sample(), session = ui.Session.new((Int(columns), Int(rows)))
  app.select(selected)
  session.send_keys(each("", "f", "?", "e", "r", "p", "m", "mI\r", "x"))
  _ = render(edit session, edit app)
}
