import ./samples { line }

fn typed(text: Str) -> Field { Field { label: "It", hint: "", current: "7", typed: text } }

test "an empty field keeps its current value" {
  expect typed(each("", "  ")).whole_number(1, 9) == 7
  expect typed(" 9 ").whole_number(1, 9) == 9
}

test "a number that's out of range says what's expected" {
  expect typed(each("0", "10", "2.5", "x", "99999999999999999999"))
    .whole_number(1, 9) fails Mistake { message: "It has to be a whole number from 1 to 9." }
}

test "a rest is in beats or measures" {
  waltz = Line { ..line(), beats_per_measure: 3 }
  expect typed("1.25").rest(waltz) == 1.25 and typed("all").rest(waltz) == 12
  expect typed("2m").rest(waltz) == 6
  expect typed(each("2m+0.5", "2m 0.5", "2 m + 0.5")).rest(waltz) == 6.5
}

test "anything else isn't a rest" {
  text = each("-1", "m", "2m+", "2m-1", "-2m", "1.5m", "0.125", "4294967295m", "2mm")
  expect typed(text).rest(line()) fails Mistake { .. }
}

test "a rest reads back as it's written" (rest: Rest, any_line: Line) {
  expect typed(rest_text(rest, any_line)).rest(any_line) == rest
}

test "a turn takes some time" {
  expect typed("2.5").turn_time() == 2.5
  expect typed(each("0", "601", "2.55", "soon")).turn_time() fails Mistake { .. }
}

test "a title has no control characters" {
  control = each("\t", "\n", "\x1b", "\x7f", "\u{9b}", "\u{202e}")
  expect typed("a{control}b").title() fails Mistake { .. }
}
