// Marking and joining movements, how they're shown, and what a change to a line does to them.
import ../app { App }
import ../movement { Movement }
import ../music { Line, Repeat }
import ../part { Part }
import ../part_file
import ../samples {
  line, on_a4, page_list, repeat_names, second_page_repeated, three_lines_on_a4, two_movements,
}
import ./driver { end, escape, press, right, screen_after, selected_strip }

test "m begins a movement, and M or undo takes it away" {
  var app = App.new(second_page_repeated())
  expect press(edit app, ["jjmTrès lent\r"]).contains("Every turn has time")
  expect app.part() == two_movements() and app.saving is :pending
  expect selected_strip(press(edit app, ["k"])) == ("Page 1", "10.0s")
  _ = press(edit app, ["j", each("M", "u")])
  expect app.part() == second_page_repeated()
}

test "m edits the movement that begins at the line, and line 1's has no pause" {
  var app = App.new(two_movements(2.9, 9))
  _ = press(edit app, ["m\r", "jjm\r"])
  expect app.mode is :arranging and app.saving is :nothing_to_save
  _ = press(edit app, ["m\t0\t0\r"])
  expect app.part() == two_movements(0, 0)
  expect not press(edit app, ["kkm"]).contains("Pause")
  _ = press(edit app, [escape, "mVif\t9999\r"])
  expect app.part().movements[0] == Movement { title: "Vif", first_measure: 9999 }
}

test "a title has up to 40 characters of any size, and a space clears it" {
  typed = each(" ", "è".repeat(40), "e\u{300}".repeat(40), "楽".repeat(40))
  var app = App.new(two_movements())
  _ = press(edit app, ["jjm", typed, "\r"])
  expect app.part().movements[1].title == typed.trim()
}

test "only plain spaces are dropped around a title, and a pickup is timed as a whole measure" {
  var app = App.new(on_a4([line(20); 2], [1, 2]))
  screen = press(edit app, ["jm\u{a0}Vif \t0\t0\r", "e\t\t\t\t1m\r"])
  expect part_file.decode(part_file.encode(app.part())).part.movements[1].title == "\u{a0}Vif"
  expect screen.contains("Line 2: m.0-3 ") and screen.contains("✓ 1→2    4.0/3.0")
}

test "a mark or a join that's refused says why, and changes nothing" {
  (keys, message) = each(
    ("jjjm\r", "the repeat 2:8→1."),
    ("M", "Line 1 always begins movement 1"),
    ("jM", "Line 2 doesn't begin a movement."),
    ("jjm12345678901234567890123456789012345678901\r", "Title has to be up to 40 characters"),
    ("jjm\t10000\r", "First measure has to be a whole number from 0 to 9999."),
    ("jjm\t\t600.1\r", "Pause has to be from 0 to 600 seconds, in tenths."),
    ("jjm\t\t1.25\r", "Pause has to be"),
    ("jjm\t\t-1\r", "Pause has to be"),
  )
  var app = App.new(two_movements())
  expect press(edit app, [keys]).contains(message) and app.part() == two_movements()
}

test "a strip that begins a movement is marked, and the selected line's movement is named" {
  var app = App.new(two_movements())
  first = press(edit app, [])
  expect first.contains("▸1§━") and first.contains(" 2 ━") and first.contains("\nMovement 1\n")

  last = press(edit app, [end])
  expect last.contains(" 3§━") and last.contains("▸4 ━")
  expect last.contains("\nMovement 2: Très lent · 10.0 s pause before\nLine 4: m.5-8 ")
}

test "the widest title hides neither the mark nor the measures, even beside a foldout" {
  var app = App.new(two_movements())
  screen = press(edit app, ["jjfm", "楽".repeat(40), "\t9999\t600\r"])
  expect screen.contains("▸3§") and screen.contains("Movement 2: 楽")
  expect screen.contains("Line 3: m.9999-10002 ")
}

test "a part's only movement is marked just if it has a title" {
  var app = App.new(second_page_repeated())
  untitled = press(edit app, ["m\t0\r"])
  expect not untitled.contains("§") and not untitled.contains("Movement")

  titled = press(edit app, ["mVif\r"])
  expect titled.contains("▸1§") and titled.contains("\nMovement 1: Vif\n")
}

test "the help lists both keys for movements" {
  expect screen_after(["?"])
    .contains("m M        begin or edit a movement here, or join it to the one before")
}

test "each movement counts from its first measure, for its lines and its repeats" {
  (first, third, fourth, repeat) = each(
    (1, "1-4", "5-8", "2:8 back to 2:1"),
    (0, "0-3", "4-7", "2:7 back to 2:0"),
    (9, "9-12", "13-16", "2:16 back to 2:9"),
  )
  var app = App.new(two_movements(first_measure: first))
  expect press(edit app, ["j"]).contains("Line 2: m.5-8 ")
  expect press(edit app, ["j"]).contains("Line 3: m.{third} ")
  expect press(edit app, ["j"]).contains("Line 4: m.{fourth} ")
  expect press(edit app, ["r"]).contains(repeat)
}

test "the list of turns names a repeat's movement" {
  var app = App.new(two_movements())
  expect press(edit app, [end, right, right]).contains("✗ 4→2    0.0/4.0 2:8→1")
}

fn repeats_after(keys: Str) -> List<Text> {
  var app = App.new(two_movements(first_measure: 0))
  _ = press(edit app, [keys])
  repeat_names(app.part())
}

test "a repeat's form starts at the selected line's movement or its own, and takes another" {
  expect repeats_after("jra\r") == ["1:8→1", "2:7→0"]
  expect repeats_after("jjra\r") == ["2:3→0", "2:7→0"]
  expect repeats_after("ra5\t0\t\t\t2\r") == ["2:5→0", "2:7→0"]
  expect repeats_after("re6\r") == ["2:6→0"]
  expect repeats_after("re\t2\t\t\t1\r") == ["1:7→2"]
}

test "a repeat's form refuses a measure or a movement that isn't there" {
  (answers, message) = each(
    ("9\t1", "From has to be a whole number from 1 to 8."),
    ("16\t8\t\t\t2", "To has to be a whole number from 9 to 16."),
    ("\t\t\t\t3", "Movement has to be a whole number from 1 to 2."),
    ("9\t10\t\t\t2", "Measure 10 already follows measure 9."),
  )
  var app = App.new(two_movements(first_measure: 9))
  expect press(edit app, ["ra", answers, "\r"]).contains(message) and app.saving is :nothing_to_save
}

test "changing a line leaves another movement's repeat on its strips, with no notice" {
  var app = App.new(two_movements())
  screen = press(edit app, [each("i\r", "d", "ja\r", "e\t5\r")])
  part = app.part()
  expect not screen.contains("Check") and part != two_movements()
  expect repeat_names(part) == ["2:8→1"] and part.movements[1].first_line == part.lines.size - 2
  expect music.line_of(part.lines, part.repeats[0].from) == part.lines.size - 1
  expect music.line_of(part.lines, part.repeats[0].to) == part.lines.size - 2
}

test "i on a movement's first line makes a new first line, and says to check its repeat" {
  var app = App.new(two_movements())
  expect press(edit app, ["jji\r"]).contains("Check the repeat 2:8→1,")
  expect app.part().movements == two_movements().movements and app.part().lines.size == 5
}

test "that line goes on the page before if there's room, and undo and redo give no notice" {
  marked = Movement { first_line: 2, pause: 10 }
  part = three_lines_on_a4([Repeat { from: 12, to: 9 }]).with_movement(marked)
  var app = App.new(part)
  refused = press(edit app, [end, "d"])
  expect refused.contains("A repeat needs measure 4, which is outside movement 2.")
  expect refused.contains("✓ 1→2    10.0/3.0") and app.part() == part

  inserted = press(edit app, ["i\r"])
  expect page_list(app.part()) == "1 1 1 2" and app.part().positions[2].top == 71
  expect app.part().movements == [Movement {}, marked]
  expect inserted.contains("✗ 1→2    0.0/3.0") and inserted.contains("Check the repeat 2:4→1,")
  for key in ["u", "U"] {
    _ = press(edit app, [key])
    expect app.notices.is_empty() and (app.part() == part) == (key == "u")
  }
}

test "a change that would leave a repeat past its movement's end is refused" {
  part = two_movements().with_repeat(Repeat { from: 8, to: 1 })
  var app = App.new(part)
  (keys, number) = each(("jjjd", 2), ("jje\t3\r", 2), ("d", 1), ("e\t3\r", 1))
  expect press(edit app, [keys]).contains("needs measure 8, which is outside movement {number}.")
  expect app.part() == part
}

test "so is one that would carry a whole repeat into the next movement" {
  part = two_movements().with_repeats([Repeat { from: 8, to: 5 }])
  var app = App.new(part)
  expect press(edit app, ["jd"]).contains("outside movement 1") and app.part() == part
}

test "the next line takes over from a deleted first line, and a movement goes with its last" {
  var app = App.new(two_movements().without_repeat(0))
  _ = press(edit app, ["jjd"])
  expect app.part().movements == two_movements().movements and app.part().lines.size == 3
  _ = press(edit app, ["d"])
  expect app.part().movements == [Movement {}]
}

test "a movement that becomes the first loses its pause, and an empty part has no title" {
  var app = App.new(two_movements(first_measure: 0))
  _ = press(edit app, ["dd"])
  expect app.part().movements == [Movement { title: "Très lent", first_measure: 0 }]
  expect repeat_names(app.part()) == ["m.7→0"]
  _ = press(edit app, ["rd", escape, "dd"])
  expect app.part() == Part.new()
}
