import ./moves
import ./music { Line }
import ./samples { line, part_on }

fn timings(part: Part) -> List<Timing> { find(part).map(turn => turn.timing) }

test "only leaving a right page is a turn" {
  expect find(part_on([line(); 6], [1, 1, 2, 3, 4, 5])).map(turn => turn.to_line) == [2, 4]
}

test "a blank first page isn't turned during the music, and a foldout isn't turned at all" {
  part = part_on([line(); 3], [2, 3, 4])
  expect find(part).size == 1
  expect find(moves.apply(moves.apply(part, :toggle_foldout, 0), :slide_back, 2)).is_empty()
}

test "a turn past a blank right page is still a turn" {
  expect timings(part_on([line(), line(30, 5)], [2, 4])) == [Timing { available: 5, needed: 3 }]
}

test "a rest of just the time that's needed is enough" {
  expect not timings(part_on([line(30, 0, 1), line(30, 2)], [1, 2]))[0].is_tight()
  expect timings(part_on([line(30, 0, 1), line(30, 1.99)], [1, 2]))
    == [Timing { available: 2.9, needed: 3 }]
}

test "thirds of a second add up" {
  lines = [Line { ..line(closing_rest: 1), tempo: 90 }, Line { ..line(30, 3.5), tempo: 90 }]
  expect timings(part_on(lines, [1, 2]))[0].available == 3
}

test "a blank spread takes two turns" {
  expect timings(part_on([line(), line(30, 5)], [1, 4])) == [Timing { available: 5, needed: 6 }]
}

test "two turns in one rest don't both get all of it" {
  one_bar_rest = Line { ..line(opening_rest: 4), measures: 1 }
  part = part_on([line(), one_bar_rest, line(closing_rest: 4), line()], [1, 2, 4, 6])
  expect timings(part).map(timing => timing.available) == [4, 1, 4]
}

// Lines 2 and 3 face each other, and measures 5 to 12 are on them.
fn repeat_turns(repeat: Repeat) -> List<Turn> {
  lines = [line(30, 1), line(30, 2), line(30, 0, 0.5), line(30, 0, 2)]
  find(part_on(lines, [1, 2, 3, 4]).with_repeats([repeat])).filter(turn => turn.repeat is not none)
}

test "a repeat to the facing page costs nothing" {
  expect repeat_turns(Repeat { from: 12, to: 5 }).is_empty()
}

test "a repeat back across a turn needs a rest" {
  timing = Timing { available: 1.5, needed: 4 }
  expect repeat_turns(Repeat { from: 12, to: 1 })
    == [Turn { from_line: 2, to_line: 0, repeat: 0, timing }]
  expect not repeat_turns(Repeat { from: 16, to: 5 })[0].timing.is_tight()
}

test "so does a skip forward to a coda" {
  expect repeat_turns(Repeat { from: 6, to: 13 })[0].timing.is_tight()
}

test "the editor can give the rests at signs in the middle of lines" {
  expect repeat_turns(Repeat { from: 14, to: 7 })[0].timing.available == 0
  given = Repeat { from: 14, to: 7, rest_before: 3, rest_after: 1.5 }
  expect repeat_turns(given)[0].timing.available == 4.5
}
