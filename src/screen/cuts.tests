// Cutting a line in two with x.
import ../app { App }
import ../movement { Movement }
import ../music { Line, Repeat, Rest }
import ../part { Part }
import ../review { Review }
import ../samples {
  line, on_a4, on_small_paper, page_list, repeat_names, rests_around_line_2, three_lines_on_a4,
}
import ../sheet
import ../wording
import ./driver { escape, press, right, screen_after, selected_strip }

fn measure_list(part: Part) -> Text {
  List.filled_by(part.lines.size, index => wording.measures(part, index)).join(" ")
}

// Opens the form for a cut, and returns the measure that it shows.
fn offered_measure(edit app: App) -> Text {
  (_, some(after)) = press(edit app, ["x"]).cut_text("After measure") else panic("the form is open")
  after.words().first() else panic("it offers a measure")
}

test "x cuts a line at its middle, and leaves the turn and the repeat as they were" {
  var app = App.new(rests_around_line_2())
  turns = ["✗ 1→2    2.0/3.0", "✗ 2→1    1.0/4.0 m.12→5"]
  uncut = press(edit app, ["j"])
  expect turns.all(turn => uncut.contains(turn)) and offered_measure(edit app) == "6"

  screen = press(edit app, ["\r"])
  expect measure_list(app.part()) == "1-4 5-6 7-8 9-12" and page_list(app.part()) == "1 1 1 2"
  expect app.part().positions.map(position => position.top) == [15, 43, 71, 15]
  expect turns.all(turn => screen.contains(turn)) and app.notices.is_empty()
  expect screen.contains("Line 3: m.7-8 · 20 mm at 71 mm · 4 beats at 60 · rests 0 and 2 beats")
  expect press(edit app, ["k"])
    .contains("Line 2: m.5-6 · 20 mm at 43 mm · 4 beats at 60 · rests 1 and 0 beats")
}

test "one u undoes a cut, and U brings it back" {
  var app = App.new(rests_around_line_2())
  _ = press(edit app, ["jx\ru"])
  expect app.part() == rests_around_line_2() and app.selected == 1
  _ = press(edit app, ["U"])
  expect app.part() == rests_around_line_2().with_line_cut(1, 2) and app.selected == 2
}

test "an odd measure goes to the second half" {
  (measures, offered) = each((2, "1"), (3, "1"), (5, "2"))
  var app = App.new(on_small_paper([Line { ..line(), measures }], [1]))
  expect offered_measure(edit app) == offered
}

test "a cut counts as its movement does, and its first half begins that movement" {
  vif = Movement { first_line: 1, title: "Vif", first_measure: 0, pause: 10 }
  last = Movement { first_line: 2, pause: 10 }
  part = on_a4([line(20); 3], [1; 3], [Repeat { from: 8, to: 5 }])
    .with_repeat(Repeat { from: 12, to: 9 })
  var app = App.new(part.with_movement(vif).with_movement(last))
  app.select(1)
  expect offered_measure(edit app) == "1"

  _ = press(edit app, ["\r"])
  expect measure_list(app.part()) == "1-4 0-1 2-3 1-4" and app.notices.is_empty()
  expect app.part().movements == [Movement {}, vif, Movement { ..last, first_line: 3 }]
  expect repeat_names(app.part()) == ["2:3→0", "3:4→1"]
  for index, seconds in ["10.0s", "0.0s", "10.0s"] {
    app.select(index)
    expect selected_strip(press(edit app, [])) == ("Page 1", seconds)
  }
}

test "the rests that are typed at a cut give time to a turn that's slid there" {
  var app = App.new(rests_around_line_2())
  _ = press(edit app, ["jx7\t3\t0.5\r"])
  expect app.part().lines[1..3]
    == [Line { ..line(20, 1, 3), measures: 3 }, Line { ..line(20, 0.5, 2), measures: 1 }]
  expect selected_strip(press(edit app, ["k"])) == ("Page 1", "3.5s")
  expect press(edit app, ["j", right]).contains("✓ 1→2    3.5/3.0")
  expect page_list(app.part()) == "1 1 2 2"
}

test "all of a cut's side is the whole of that half" {
  var app = App.new(rests_around_line_2())
  _ = press(edit app, ["jx5\tall\tall\r"])
  expect app.part().lines[1..3]
    == [Line { ..line(20, 1, 4), measures: 1 }, Line { ..line(20, 12, 2), measures: 3 }]
}

test "a cut through a long rest, with its rests left alone, costs the turns no time" {
  (opening, closing) = each((13, 1), (1, 13), (16, 0), (0, 16), (16, 16), (6, 10))
  lines = [line(), line(30, Rest(opening), Rest(closing)), line()]
  part = on_a4(lines, [1, 2, 4], [Repeat { from: 12, to: 5 }])
  var app = App.new(part)
  _ = press(edit app, ["jx{each(5, 6, 7)}\r"])
  expect app.part().lines.size == 4
  expect app.shown().turns.map(turn => turn.timing)
    == Review.new(part).turns.map(turn => turn.timing)
}

// Cuts line 2 after measure 6, and slides its second half on, in a part that goes back from m.7.
fn turn_at_cut(rest_before: Rest?, rest_after_cut: Str) -> App {
  var app = App.new(three_lines_on_a4([Repeat { from: 7, to: 1, rest_before }]))
  _ = press(edit app, ["jx6\t\t{rest_after_cut}\r", right])
  app
}

test "a turn at a cut comes off a repeat's typed rest, on the screen and on the sheet" {
  (typed, on_screen, on_sheet) = each(
    (Rest(4), "✗ 2→1    1.0/4.0", "1.0    4.0  too tight"),
    (Rest(7), "✓ 2→1    4.0/4.0", "4.0    4.0"),
    (Rest(6.99), "✗ 2→1    3.9/4.0", "3.9    4.0  too tight"),
    (Rest(2), "✗ 2→1    0.0/4.0", "0.0    4.0  too tight"),
  )
  var app = turn_at_cut(typed, "4")
  screen = press(edit app, [])
  expect screen.contains("✓ 1→2    4.0/3.0") and screen.contains(on_screen)
  expect sheet.text(app.part()).ends_with("\n2→1   m.7→1       {on_sheet}\n")
}

test "a turn in a rest that no line lists doesn't come off a typed one" {
  var app = turn_at_cut(4, "auto")
  screen = press(edit app, [])
  expect screen.contains("✗ 1→2    0.0/3.0") and screen.contains("✓ 2→1    4.0/4.0")
}

test "a proposal can turn at a cut" {
  var app = App.new(on_a4([line(100); 4], [1, 1, 2, 2]))
  expect press(edit app, ["x2\t1m\r"]).contains("✗ 1→2    0.0/3.0")
  expect page_list(app.part()) == "1 1 2 2 3" and app.shown().turns.size == 1

  expect press(edit app, ["p"]).contains("✓ 1→2    4.0/3.0")
  expect page_list(app.shown().part) == "1 2 2 3 3" and app.shown().turns.size == 1
  expect app.shown().part.book.spreads_with_foldout.is_empty()
}

test "a cut that's refused says why, and changes nothing" {
  no_measure = "from 5 to 7. Each half needs at least one measure."
  (answers, message) = each(
    ("4", no_measure),
    ("8", no_measure),
    ("6\t9", "first half, which is 8 beats long and already rests for 1."),
    ("7\t\t3", "second half, which is 4 beats long and already rests for 2."),
    ("6\tsoon", "Rest before has to be like 1.5 (beats)"),
  )
  var app = App.new(rests_around_line_2())
  _ = press(edit app, ["jx", answers, "\r"])
  expect app.mode is :form(form) and form.problem.contains(message)
  expect app.part() == rests_around_line_2()
    and app.saving is :nothing_to_save
    and app.selected == 1
}

test "Esc drops a cut" {
  var app = App.new(rests_around_line_2())
  _ = press(edit app, ["jx7\t1", escape])
  expect app.mode is :arranging
    and app.part() == rests_around_line_2()
    and app.saving is :nothing_to_save
}

test "a line of one measure can't be cut" {
  var app = App.new(on_small_paper([Line { ..line(), measures: 1 }], [1]))
  expect press(edit app, ["x"]).contains("Line 1 has only one measure, so it can't be cut.")
  expect app.mode is :arranging and app.saving is :nothing_to_save
}

test "x does nothing in a part with no lines" {
  var app = App.new(Part.new())
  _ = press(edit app, ["x"])
  expect app.mode is :arranging and app.part() == Part.new() and app.saving is :nothing_to_save
}

test "the help lists the key for a cut, and still fits the screen" {
  screen = screen_after(["?"])
  expect screen.contains("x          cut this line in two at a barline")
  expect screen.contains("select a line") and screen.contains("close")
}
