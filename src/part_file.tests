import ./moves { Move }
import ./samples { line, on_small_paper, page_list, repeat_names, two_movements }

test "a part reads back the same" (steps: List<(Move, u8)>, pace: Pace) {
  var part = on_small_paper([line(), line(60, 0.25, 3), line(), line(100)], [1; 4])
    .with_repeats([Repeat { from: 8, to: 1, rest_before: 0 }, Repeat { from: 2, to: 16 }])
  part = part.with_setup(part.book.paper, pace)
  for (move, choice) in steps {
    part = moves.apply(part, move, Int(choice) % 4) catch _ { continue }
  }

  expect decode(encode(part)) == Decoded { part }
}

test "the file has each strip's page, side and top" {
  strip = json.parse(encode(on_small_paper([line(); 2], [2, 2]))).at("strips").item(1).json()
  expect strip.ends_with(`"page":2,"side":"left","top":45}`)
}

const bare_line = `{"line": {"height": 200, "measures": 4, "tempo": 90}}`

test "lines that have no positions yet fill the pages in order" {
  decoded = decode(`{"strips": [` + bare_line + "," + bare_line + "]}")
  expect page_list(decoded.part) == "1 2" and decoded.is_restacked
}

test "a file is refused if it can't be a part, or a save would drop some of it" {
  text = each(
    "",
    `{"strips": [], "composer": "Bach"}`,
    `{"foldouts": [2]}`,
    `{"repeats": [{"from": 4, "to": 1}]}`,
    `{"paper": {"height": 100}, "strips": [` + bare_line + "]}",
    `{"strips": [` + bare_line.replace("90", "0") + "]}",
  )
  expect decode(text) fails Invalid { .. }
}

test "movements read back the same" (first: FirstMeasure, second: FirstMeasure, pause: Pause) {
  part =
    two_movements(pause, second).with_movement(Movement { title: ` "I" `, first_measure: first })
  expect decode(encode(part)) == Decoded { part }
}

// Returns a file of four lines, with these items in its two lists.
fn by_hand(movements: Str, repeats: Str = "") -> Text {
  strips = [bare_line; 4].join(",")
  `{"movements": [` + movements + `], "repeats": [` + repeats + `], "strips": [` + strips + "]}"
}

const two_marks = `{"first_line": 1}, {"first_line": 3, "first_measure": 0}`

test "a file gives a repeat the numbers of its movement, and may leave the defaults out" {
  part =
    decode(by_hand(two_marks, `{"from": 8, "to": 1}, {"movement": 2, "from": 7, "to": 0}`)).part
  expect part.movements == [Movement {}, Movement { first_line: 2, first_measure: 0, pause: 10 }]
  expect part.repeats == [Repeat { from: 8, to: 1 }, Repeat { from: 16, to: 9 }]
}

test "an older file has one untitled movement that counts from 1" {
  part = decode(`{"repeats": [{"from": 4, "to": 1}], "strips": [` + bare_line + "]}").part
  expect part.movements == [Movement {}] and repeat_names(part) == ["m.4→1"]
}

fn reason_for(text: Str) -> Text {
  _ = decode(text) catch invalid { return invalid.reason }
  panic("it's refused")
}

test "a file's repeat has to stay in its movement" {
  (repeat, reason) = each(
    (`{"movement": 1, "from": 9, "to": 1}`, "measure 9, which is outside movement 1."),
    (`{"from": 12, "to": 9}`, "measure 12, which is outside movement 1."),
    (`{"from": 4, "to": 0}`, "measure 0, which is outside movement 1."),
    (`{"movement": 2, "from": 1, "to": 8}`, "measure 8, which is outside movement 2."),
    (`{"from": -1, "to": 1}`, "measure -1, which is outside movement 1."),
    (
      `{"movement": 2, "from": 9223372036854775807, "to": 1}`,
      "measure 9223372036854775807, which is outside movement 2.",
    ),
    (`{"movement": 3, "from": 4, "to": 1}`, "movement 3, which is past the end."),
  )
  expect reason_for(by_hand(two_marks, repeat)) == "A repeat needs {reason}"
}

test "a file's movements have to follow the rules for marking them" {
  (movements, reason) = each(
    (`{"first_line": 2}`, "Movement 1 has to begin at line 1"),
    (`{"first_line": 1, "pause": 0}`, "Movement 1 can't have a pause"),
    (`{"first_line": 1}, {"first_line": 1}`, "Movement 2 has to begin"),
    (`{"first_line": 1}, {"first_line": 5}`, "Movement 2 has to begin"),
    (`{"first_line": 1}, {"first_line": 3}, {"first_line": 2}`, "Movement 3 has to begin"),
    (`{"first_line": 1}, {"first_line": 2, "pause": 600.1}`, "movements[1].pause"),
    (`{"first_line": 1}, {"first_line": 2, "pause": 1.25}`, "movements[1].pause"),
    (`{"first_line": 1, "first_measure": 10000}`, "movements[0].first_measure"),
    (`{"first_line": 1, "title": "a\u001b[2J"}`, "no control characters"),
    (`{"first_line": 1, "title": "12345678901234567890123456789012345678901"}`, "up to 40"),
    (`{"first_line": 1, "name": "I"}`, `movement 1 (movements[0]) has an unknown field, "name"`),
  )
  expect reason_for(by_hand(movements)).contains(reason)
}
