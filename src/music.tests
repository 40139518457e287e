import ./samples { line }

test "measures are numbered through the lines" {
  lines = [line(), Line { ..line(), measures: 1 }, line()]
  expect measure_numbers(lines, 0) == (1, 4)
  expect measure_numbers(lines, 1) == (5, 5)
  expect measure_numbers(lines, 2) == (6, 9)
}

test "rests can't overlap or be longer than their line" {
  expect line(opening_rest: 7.5, closing_rest: 8.5).has_room_for_rests()
  expect not line(opening_rest: 8, closing_rest: 8.5).has_room_for_rests()
  expect not line(opening_rest: 17).has_room_for_rests()
  expect not line(opening_rest: 16, closing_rest: 17).has_room_for_rests()
}

test "a line is silent if its rests fill it" {
  silent = each(line(opening_rest: 16), line(closing_rest: 16), line(30, 16, 16), line(30, 6, 10))
  expect silent.has_room_for_rests() and silent.is_silent()
  expect not line(opening_rest: 6, closing_rest: 9.75).is_silent()
}

test "a line's halves are like it, with its rests at the two ends" {
  whole = Line { height: 25, measures: 5, beats_per_measure: 3, tempo: 90 }
  (first, second) = Line { ..whole, opening_rest: 1, closing_rest: 2.5 }.halves(2)
  expect first == Line { ..whole, measures: 2, opening_rest: 1 }
  expect second == Line { ..whole, measures: 3, closing_rest: 2.5 }
}

fn rests_of_halves(opening_rest: Rest, closing_rest: Rest) -> List<(Rest, Rest)> {
  (first, second) = line(30, opening_rest, closing_rest).halves(2)
  [(first.opening_rest, first.closing_rest), (second.opening_rest, second.closing_rest)]
}

test "a rest that's longer than its half goes on in the other" {
  expect rests_of_halves(8, 1) == [(8, 0), (0, 1)]
  expect rests_of_halves(10.5, 1) == [(8, 0), (2.5, 1)]
  expect rests_of_halves(1, 10.5) == [(1, 2.5), (0, 8)]
}

test "a silent line has silent halves, however its rests are listed" {
  silent = each(line(30, 16, 0), line(30, 3, 16), line(30, 16, 16), line(30, 6, 10))
  (first, second) = silent.halves(each(1, 2, 3))
  expect [first, second].all(half => half.has_room_for_rests() and half.is_silent())
}

test "a measure is found on its line" {
  lines = [line(), Line { ..line(), measures: 1 }, line()]
  expect line_of(lines, 4) == 0 and line_of(lines, 5) == 1 and line_of(lines, 6) == 2
}
