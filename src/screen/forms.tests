// The forms for a line and for the setup, and what every form does.
import ../app { App }
import ../music { Line }
import ../part { Part }
import ../samples { line, moved_about }
import ./driver {
  app_after, down, end, escape, every_key, pages_after, press, right, sample, screen_after,
}

test "a part is typed in line by line, each like the one before" {
  var app = App.new(Part.new())
  expect press(edit app, ["edbfnumMx", right]).contains("Press a to add the first.")
  _ = press(edit app, ["a25\t6\t3\t90\t\t1m+1\r", "a", down, "5\r"])
  first = Line { height: 25, measures: 6, beats_per_measure: 3, tempo: 90, closing_rest: 4 }
  expect app.part().lines == [first, Line { ..first, measures: 5, closing_rest: 0 }]
  expect app.selected == 1
}

test "a part with no lines has no list of repeats, and its first line starts out as a usual one" {
  var app = App.new(Part.new())
  before = press(edit app, [])
  expect press(edit app, ["r"]) == before

  form = press(edit app, ["i"]).words().list().join(" ")
  for text in ["New line 1", "Height 20 ", "Measures 4 ", "Beats 4 ", "Tempo 120 "] {
    expect form.contains(text)
  }
}

test "a line can be inserted, edited and deleted" {
  expect app_after(["i20\r"]).part().lines[..2] == [line(20), line()]
  expect app_after([down, "e\t\t\t\t2\r"]).part().lines[1] == line(30, 2, 4)
  expect app_after([end, "d"]).part().lines == sample().part().lines[..6]
  expect app_after([end, "du"]).part() == sample().part()
}

test "the setup changes the paper and the time that turns need" {
  expect screen_after(["s\t\t\t1\t0.5\r"]).contains("Every turn has time")
  expect pages_after(["s60\r"]) == "1 2 3 4 5 6 7"
  expect screen_after(["s20\r"]).contains("The margins leave no room")
}

test "a mistake keeps the form open, and Esc drops it" {
  expect screen_after(["e0\r"]).contains("Height has to be a whole number from 1 to 2000.")
  expect screen_after(["e101\r"]).contains("Line 1 would be too tall for the page.")
  expect app_after(["e101\r", "\x7f\r"]).part().lines[0] == line(10)
  expect app_after(["e20", escape]).part() == sample().part()
}

test "a form that's submitted as it was opened changes nothing" {
  part = moved_about([])
  var app = App.new(part)
  app.select(each(0..5))
  _ = press(edit app, [each("e", "s", "re", "r" + down + "e"), "\r"])
  expect app.mode is not :form(_) and app.part() == part and app.saving is :nothing_to_save
}

test "no key but Enter or Esc leaves a form, and nor does a paste" (choices: List<u8>) {
  typing = every_key.filter(key => key != "\r" and key != escape)
    + ["q", "\x04", "\x1bd", "\x1b\r", "\x1b[200~d\rd\x1b\x1b[201~"]
  var app = sample()
  keys = choices.first_items(20).map(choice => typing[Int(choice) % typing.size])
  _ = press(edit app, [each("a", "i", "e", "x", "m", "s", "ra", "re")] + keys)
  expect app.mode is :form(_) and app.selected == 0 and app.saving is :nothing_to_save
}
