// The list of repeats, its highlight and its form, and the notice that a repeat may have moved.
import extra/term_ui as ui
import ../app { App }
import ../music { Line, Repeat, Rest }
import ../part { Part }
import ../samples {
  drawn_repeats, line, on_a4, on_small_paper, repeat_into_rest, rest_before_turn, three_lines_on_a4,
  turn_and_back,
}
import ./driver {
  app_after, down, end, escape, frame_of, press, render, sample, screen_after, selected_strip, up,
}

test "the list of repeats says which cross a turn" {
  screen = screen_after(["ra24\t9\r"])
  expect screen.contains("m.16 back to m.1        ✗ 1.0 s to turn 2→1")
  expect screen.contains("m.24 back to m.9        no turn")
}

test "both lists give a repeat the rest that it lands on" {
  var app = App.new(repeat_into_rest())
  screen = press(edit app, [])
  expect screen.contains("✓ 2→1    5.4/4.0 m.12→4") and screen.contains("1 of 2 turns too tight")
  expect press(edit app, ["r"]).contains("m.12 back to m.4        ✓ 5.4 s to turn 2→1")
}

test "both lists give a repeat only what a turn leaves of their rest" {
  var app = App.new(turn_and_back())
  screen = press(edit app, [])
  expect screen.contains("✓ 1→2    4.0/3.0") and screen.contains("✗ 2→1    1.0/4.0 m.5→1")
  expect screen.contains("1 of 2 turns too tight") and selected_strip(screen) == ("Page 1", "4.0s")
  expect press(edit app, ["r"]).contains("m.5 back to m.1         ✗ 1.0 s to turn 2→1")
}

test "a repeat can be given its rests, or deleted" {
  expect screen_after(["re\t\t1m\t0.5\r"]).contains("✓ 4.5 s to turn 2→1")
  expect screen_after(["re\t\t1m\r", "e\t\tauto\r"]).contains("✗ 1.0 s to turn 2→1")
  expect screen_after(["rdde"]).contains("There are none yet.")
  expect app_after(["rd", "a8\r"]).part().repeats == [Repeat { from: 8, to: 1 }]
  expect app_after(["rd", escape, "u"]).part() == sample().part()
}

test "a measure of rest at a sign is in the meter of that sign's line" {
  var app = App.new(on_small_paper([Line { ..line(), beats_per_measure: 3 }, line()], [1, 2]))
  _ = press(edit app, ["ra7\t2\t1m\t1m\r"])
  expect app.part().repeats == [Repeat { from: 7, to: 2, rest_before: 4, rest_after: 3 }]
}

test "it's the selected repeat that's edited or deleted" {
  first = Repeat { from: 16, to: 1 }
  expect app_after(["ra24\t9\r", down, "d"]).part().repeats == [first]
  expect app_after(["ra24\t9\r", down, "e20\r"]).part().repeats
    == [first, Repeat { from: 20, to: 9 }]
}

test "d deletes the repeat that was just added or edited" {
  var app = App.new(rest_before_turn())
  _ = press(edit app, ["r", "a16\t13\r", each("", "e4\t1\r"), "d"])
  expect app.part().repeats == [Repeat { from: 12, to: 5 }]
}

test "d deletes the repeat that j and k went to, even after a form is canceled" {
  (first, second) = (Repeat { from: 4, to: 1 }, Repeat { from: 12, to: 5 })
  (keys, kept) = each(("j", first), (down + "a" + escape, first), (down + "k", second))
  var app = App.new(three_lines_on_a4([first, second]))
  _ = press(edit app, ["r", keys, "d"])
  expect app.part().repeats == [kept]
}

// Keys for the list of repeats, and how far each moves the highlight. A form moves it nowhere,
// whether it's canceled at once, after some typing or after a mistake.
const list_steps: List<(Text, Int)> = [(up, -1), (down, 1), ("k", -1), ("j", 1), (end, 99)]
  + ["a", "e", "ajk" + down, "a99\r", "e99\r"].map(keys => (keys + escape, 0))

test "d deletes the highlighted repeat, which is the one that the keys led to" (
  count: u8,
  choices: List<u8>,
) {
  // Eleven repeats don't all fit in the list.
  repeats = List.filled_by(Int(count) % 11 + 1, at => Repeat { from: at + 2, to: 1 })
  var app = App.new(three_lines_on_a4(repeats)), session = ui.Session.new((80, 24)), expected = 0
  session.send_keys("r")
  for choice in choices.first_items(20) {
    (keys, step) = list_steps[Int(choice) % list_steps.size]
    expected = (expected + step).clamp(0, repeats.size - 1)
    session.send_keys(keys)
    frame = frame_of(edit session, edit app)
    expect ui.highlighted_text(frame).contains("m.{repeats[expected].from} back")
  }

  session.send_keys("d")
  _ = render(edit session, edit app)
  expect app.part().repeats == repeats.filter(repeat => repeat != repeats[expected])
}

type Choice = Int where 0 <= it <= 2

// There are so few choices that repeats often have the same signs, or are the same altogether.
data RepeatSketch { from: Choice, to: Choice, rest: Choice }

fn sketched_repeat(sketch: RepeatSketch) -> Repeat {
  Repeat { from: 8 + sketch.from, to: 1 + sketch.to, rest_before: Rest(sketch.rest) }
}

test "the highlight is on the repeat that was entered, wherever it goes in the list" (
  listed: [RepeatSketch; 4],
  typed: RepeatSketch,
) {
  // A file that's written by hand can have its repeats in any order.
  var app = App.new(on_a4(rest_before_turn().lines, [1, 1, 2, 2], listed.map(sketched_repeat)))
  entered = sketched_repeat(typed)
  answers = "{entered.from}\t{entered.to}\t{typed.rest}\r"
  _ = press(edit app, ["r", down.repeat(each(0..4)), each("a", "e") + answers])
  expect app.mode is :repeats and app.part().repeats[app.highlighted] == entered
}

test "a change that puts a repeat on other music says to check it" {
  var app = App.new(rest_before_turn())
  expect press(edit app, [each("i\r", "d", "e\t5\r")]).contains("Check the repeat m.12→5,")
  expect app.part().repeats == [Repeat { from: 12, to: 5 }]
}

test "a change that leaves both signs where they were says nothing" {
  var app = App.new(rest_before_turn())
  screen = press(edit app, [each("jja\r", "jjje\t5\r", "jje\t5\r", "e\t\t\t90\r")])
  expect not screen.contains("Check") and app.part() != rest_before_turn()
}

test "the notice counts the other repeats, and doesn't hide that a line was deleted" {
  repeats = [(2, 1), (6, 1), (7, 2), (12, 5)].map(((from, to)) => Repeat { from, to })
  var app = App.new(rest_before_turn().with_repeats(repeats))
  screen = press(edit app, ["jd"])
  expect screen.contains("Check the repeat m.6→1 and 2 others, which may now fall on other music.")
  expect screen.contains("Line 2 is deleted. Press u to bring it back.")
}

type FewMeasures = Int where 1 <= it <= 3
type LineChange = add(FewMeasures) | insert(FewMeasures) | resize(FewMeasures) | delete

// Returns the strip that each sign is on, which is known by its height, and its measure there.
fn printed_at(part: Part, repeat: Repeat) -> List<(Int, Int)> {
  measures = part.lines.flat_map(
    printed => List.filled_by(printed.measures, at => (Int(printed.height), Int(at)))
  )
  [measures[repeat.from - 1], measures[repeat.to - 1]]
}

test "a notice names a repeat just when a sign is no longer where it was printed" (
  sizes: [FewMeasures; 5],
  signs: [(u8, u8); 3],
  change: LineChange,
) {
  lines = List.filled_by(sizes.size, at => Line { ..line(at + 1), measures: sizes[at] })
  part = on_small_paper(lines, [1, 1, 2, 3, 4]).with_repeats(drawn_repeats(lines, signs))
  var app = App.new(part)
  app.select(each(0..5))
  keys = match change {
    :add(measures) => "a9\t{measures}\r"
    :insert(measures) => "i9\t{measures}\r"
    :resize(measures) => "e\t{measures}\r"
    :delete => "d"
  }

  screen = press(edit app, [keys])
  moved = part.repeats.filter(repeat => printed_at(app.part(), repeat) != printed_at(part, repeat))
  expect screen.contains("Check") == not moved.is_empty()
  if moved.first() is some(first) {
    others = ["", " and 1 other", " and 2 others"][moved.size - 1]
    expect screen.contains("Check the repeat m.{first.from}→{first.to}{others},")
  }
}

test "a repeat can't be left pointing past the end" {
  expect screen_after(["ra29\r"]).contains("From has to be a whole number from 1 to 28.")
  expect screen_after(["ra28\r", escape, "d"]).contains("A repeat needs measure 28")
}
