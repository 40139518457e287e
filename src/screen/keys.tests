// The keys that select, move strips, undo and open the help.
import ../app { App }
import ../music { Repeat }
import ../samples { part_like }
import ./driver {
  app_after, down, end, escape, every_key, left, page_down, page_up, pages_after, press, right,
  sample, screen_after, up,
}

test "the selection moves by lines, pages and tight turns, and stops at the ends" {
  expect app_after([up]).selected == 0 and app_after([end, down]).selected == 6
  expect app_after([page_down, page_down]).selected == 4
  expect app_after([end, page_up]).selected == 4
  expect app_after(["n"]).selected == 3 and app_after(["nn"]).selected == 5
  expect app_after(["nnn"]).selected == 3
}

test "sliding a strip moves the turn, and the selection follows it" {
  expect pages_after([down, right]) == "1 2 2 2 3 3 4"
  expect screen_after([down, right]).contains("◀ turn in 0.0 s ✗")
  expect pages_after([end, left]) == "1 1 2 2 3 3 3"
}

test "a move that's refused says why, until the next key" {
  expect screen_after([left]).contains("There's no page before page 1.")
  expect not screen_after([left, down]).contains("There's no page")
}

test "undo and redo bring back the part and the selection" {
  expect pages_after([right, right, "uu"]) == pages_after([])
  expect pages_after([right, right, "uuU"]) == pages_after([right])
  expect pages_after([right, right, "uuUUu"]) == pages_after([right])
  expect app_after([down, right, end, "u"]).selected == 1
  expect screen_after([right, "u", "b", "U"]).contains("nothing to redo")
}

test "whatever is typed, undo leads back to the start" (choices: List<u8>) {
  var app = sample()
  keys = choices.first_items(60).map(choice => every_key[Int(choice) % every_key.size])
  _ = press(edit app, keys)
  _ = press(edit app, [escape, escape, "u".repeat(keys.size)])
  expect app.part() == sample().part()
}

test "the help takes the keys until it's closed" {
  expect screen_after(["?"]).contains("add or remove a foldout")
  expect pages_after(["?", right]) == pages_after([])
  expect pages_after(["?", escape, right]) == pages_after([right])
}

test "h, j, k and l work as the arrows do, wherever there's no form" (choices: List<u8>) {
  pairs = choices.first_items(12)
    .map(choice => [("h", left), ("j", down), ("k", up), ("l", right)][Int(choice) % 4])
  part = part_like("..R.......R.").with_repeats([8, 7, 6].map(from => Repeat { from, to: 5 }))
  var by_letters = App.new(part), by_arrows = App.new(part)
  opening = each("", "?", "p", "r")
  expect press(edit by_letters, [opening] + pairs.map(pair => pair.0))
    == press(edit by_arrows, [opening] + pairs.map(pair => pair.1))
  expect by_letters.part() == by_arrows.part()
  expect (by_letters.mode is :repeats) == (by_arrows.mode is :repeats)
  expect by_letters.highlighted == by_arrows.highlighted
}
