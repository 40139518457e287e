import ./moves
import ./music { Line }
import ./samples { line, part_on }

fn timings(part: Part) -> List<Timing> { find(part).map(turn => turn.timing) }

test "only leaving a right page is a turn" {
  expect find(part_on([line(); 6], [1, 1, 2, 3, 4, 5])).map(turn => turn.to_line) == [2, 4]
}

test "a blank first page isn't turned during the music, and a foldout isn't turned at all" {
  part = part_on([line(); 3], [2, 3, 4])
  expect find(part).size == 1
  expect find(moves.apply(moves.apply(part, :toggle_foldout, 0), :slide_back, 2)).is_empty()
}

test "a turn past a blank right page is still a turn" {
  expect timings(part_on([line(), line(30, 5)], [2, 4])) == [Timing { available: 5, needed: 3 }]
}

test "a rest of just the time that's needed is enough" {
  expect not timings(part_on([line(30, 0, 1), line(30, 2)], [1, 2]))[0].is_tight()
  expect timings(part_on([line(30, 0, 1), line(30, 1.99)], [1, 2]))
    == [Timing { available: 2.9, needed: 3 }]
}

test "thirds of a second add up" {
  lines = [Line { ..line(closing_rest: 1), tempo: 90 }, Line { ..line(30, 3.5), tempo: 90 }]
  expect timings(part_on(lines, [1, 2]))[0].available == 3
}

test "a blank spread takes two turns" {
  expect timings(part_on([line(), line(30, 5)], [1, 4])) == [Timing { available: 5, needed: 6 }]
}

test "two turns in one rest don't both get all of it" {
  one_bar_rest = Line { ..line(opening_rest: 4), measures: 1 }
  part = part_on([line(), one_bar_rest, line(closing_rest: 4), line()], [1, 2, 4, 6])
  expect timings(part).map(timing => timing.available) == [4, 1, 4]
}
