import ./samples { line }

test "measures are numbered through the lines" {
  lines = [line(), Line { ..line(), measures: 1 }, line()]
  expect measure_numbers(lines, 0) == (1, 4)
  expect measure_numbers(lines, 1) == (5, 5)
  expect measure_numbers(lines, 2) == (6, 9)
}

test "rests can't overlap or be longer than their line" {
  expect line(opening_rest: 7.5, closing_rest: 8.5).has_room_for_rests()
  expect not line(opening_rest: 8, closing_rest: 8.5).has_room_for_rests()
  expect not line(opening_rest: 17).has_room_for_rests()
  expect not line(opening_rest: 16, closing_rest: 17).has_room_for_rests()
}

test "a line is silent if its rests fill it" {
  silent = each(line(opening_rest: 16), line(closing_rest: 16), line(30, 16, 16), line(30, 6, 10))
  expect silent.has_room_for_rests() and silent.is_silent()
  expect not line(opening_rest: 6, closing_rest: 9.75).is_silent()
}

test "a measure is found on its line" {
  lines = [line(), Line { ..line(), measures: 1 }, line()]
  expect line_of(lines, 4) == 0 and line_of(lines, 5) == 1 and line_of(lines, 6) == 2
}
