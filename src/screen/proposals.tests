// Looking through proposals, and accepting one.
import ../app { App }
import ../samples { part_like }
import ./driver { down, escape, every_key, press, right, up }

test "a proposal is shown on the pages, and changes nothing until it's accepted" {
  part = part_like("..R.......R.")
  var app = App.new(part)
  screen = press(edit app, ["p", down, down, right])
  expect screen.contains("As it is       2 tight turns (6.0 s short), 3 spreads")
  expect screen.contains("Better breaks  1 tight turn (3.0 s short), 3 spreads")
  expect screen.contains("▸ Foldouts       0 tight turns, 3 spreads, 1 foldout")
  expect screen.contains("Every turn has time") and screen.contains("╭ Foldout")
  expect press(edit app, [escape]).contains("2 of 2 turns too tight") and app.part() == part

  expect press(edit app, ["p", down, "\r"]).contains("Every turn has time")
  expect press(edit app, ["p"]).contains("No other breaks")
  _ = press(edit app, ["u"])
  expect app.part() == part
}

fn turns_and_details(screen: Str) -> List<Text> {
  screen.lines()
    .flat_map(row => row.split_text("│").list())
    .filter(cell => cell.contains("/3.0") or cell.contains(" mm at "))
    .map(cell => "{cell}")
}

test "a proposal looks the same before and after it's accepted" {
  var app = App.new(part_like("..R.......R."))
  app.select(each(0..12))
  preview = press(edit app, ["p", each(up, down)])
  accepted = press(edit app, ["\r"])

  // The list of proposals makes the pages shorter, so this compares what doesn't move with them.
  expect turns_and_details(preview) == turns_and_details(accepted)
  expect turns_and_details(preview).size == app.shown().turns.size + 1
}

test "while a proposal is shown, only Enter changes the part, and to the one that's shown" (
  choices: List<u8>,
) {
  part = part_like("..R.......R.")
  var app = App.new(part)
  keys = choices.first_items(20).map(choice => every_key[Int(choice) % every_key.size])
  _ = press(edit app, ["p"] + keys.filter(key => key != "\r" and key != escape))
  expect app.mode is :proposals(_, _) and app.part() == part and app.saving is :nothing_to_save

  shown = copy app.shown().part
  _ = press(edit app, ["\r"])
  expect app.part() == shown and shown != part and app.saving is :pending
}
