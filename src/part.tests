import ./samples {
  line, on_small_paper, page_list, repeat_names, second_page_repeated, small_paper, two_movements,
}

test "a new line joins the page before it, and pushes on what no longer fits" {
  var part = on_small_paper([line(); 4], [1, 1, 1, 3])
  part = part.with_line_inserted(1, line(20), joined: 0)
  expect page_list(part) == "1 1 1 2 3"
  part = part.with_line_inserted(5, line(), joined: 0)
  expect page_list(part) == "1 1 1 2 3 3"
}

test "a new first line leaves a blank first page blank" {
  var part = on_small_paper([line()], [2])
  part = part.with_line_inserted(0, line(), joined: 0)
  expect page_list(part) == "2 2"
}

test "removing a line closes the gap, and keeps the breaks" {
  var part = on_small_paper([line(); 4], [1, 1, 1, 2])
  part = part.without_line(0)
  expect page_list(part) == "1 1 2"
  expect part.positions.map(position => position.top) == [10, 45, 10]
}

test "taller lines and shorter paper push strips on" {
  var part = on_small_paper([line(); 3], [1, 1, 1])
  part = part.with_line_replaced(0, line(31))
  expect page_list(part) == "1 1 2"
  part = part.with_setup(Paper { ..small_paper, height: 60 }, Pace {})
  expect page_list(part) == "1 2 3"
}

test "a line that doesn't fit its page or its rests is refused" {
  part = on_small_paper([line(); 2], [1, 2])
  expect part.with_line_replaced(1, line(101)) fails Refusal.too_tall(1)
  expect part.with_line_inserted(2, line(30, 9, 9), joined: 0) fails Refusal.rests_too_long(2)
  expect part.with_setup(Paper { ..small_paper, margin: 70 }, Pace {}) fails Refusal.too_tall(0)
}

test "a cut's halves stay on the line's page, and push on what no longer fits" {
  part = on_small_paper([line(); 5], [1, 1, 1, 3, 4])
  expect page_list(part.with_line_cut(each(0, 2), 2)) == "1 1 1 2 3 4"
  expect page_list(part.with_line_cut(3, 2)) == "1 1 1 3 3 4"
  expect page_list(part.with_line_cut(4, 2)) == "1 1 1 3 4 4"
}

test "a cut that would spill past the last page is refused" {
  expect on_small_paper([line(100)], [9999]).with_line_cut(0, 2) fails Refusal.too_many_pages
}

test "both halves are in the line's movement, and no measure or sign is renumbered" {
  (index, first_line) = each((0, 3), (1, 3), (2, 2), (3, 2))
  part = two_movements(first_measure: 0)
  cut = part.with_line_cut(index, each(1, 2, 3))
  expect cut.movements == [part.movements[0], Movement { ..part.movements[1], first_line }]
  expect cut.spans == part.spans and cut.repeats == part.repeats
}

test "a rest that's given for a cut takes the place of what ran over it" {
  part = on_small_paper([line(30, 10, 1)], [1])
  expect part.with_line_cut(0, 2).lines[1].opening_rest == 2
  expect part.with_line_cut(0, 2, rest_after: 1).lines[1].opening_rest == 1
  expect part.with_line_cut(0, 2, rest_before: 3).lines
    == [Line { ..line(30, 8, 3), measures: 2 }, Line { ..line(30, 2, 1), measures: 2 }]
}

test "a rest that's given for a cut has to fit beside its half's other rest" {
  part = on_small_paper([line(30, 1, 2)], [1])
  expect part.with_line_cut(0, 2, 7, 6).lines.all(half => half.is_silent())
  expect part.with_line_cut(0, 2, rest_before: 7.01) fails Refusal.overfills_first_half(_)
  expect part.with_line_cut(0, 2, rest_after: 6.01) fails Refusal.overfills_second_half(_)
}

test "a blank page has no lines on it" {
  part = on_small_paper([line(); 3], [1, 1, 3])
  expect part.lines_on(first_page) == (0, 2)
  expect part.lines_on(Page { number: 2 }) == (2, 2)
  expect part.lines_on(Page { number: 3 }) == (2, 3)
}

test "a repeat has to go somewhere in the part" {
  part = on_small_paper([line(); 2], [1, 1])
  expect part.with_repeats([Repeat { from: 9, to: 1 }]) fails Refusal.no_such_measure(9)
  expect part.with_repeats([Repeat { from: 4, to: 5 }]) fails Refusal.repeat_goes_nowhere(4)
  expect part.with_repeats([Repeat { from: 8, to: 1 }])
    .without_line(0) fails Refusal.no_such_measure(8)
}

test "repeats are kept in order, and adding one twice lists it once" {
  (early, late) = (Repeat { from: 4, to: 1 }, Repeat { from: 8, to: 5 })
  part = on_small_paper([line(); 2], [1, 2]).with_repeat(late).with_repeat(early).with_repeat(late)
  expect part.repeats == [early, late]
  expect part.without_repeat(0).repeats == [late]
}

test "a mark renumbers a repeat, and leaves it on the same music" {
  expect repeat_names(second_page_repeated()) == ["m.16→9"]
  expect repeat_names(two_movements()) == ["2:8→1"]
  expect repeat_names(two_movements(first_measure: 0)) == ["2:7→0"]
  expect repeat_names(two_movements(first_measure: 9)) == ["2:16→9"]
  expect repeat_names(second_page_repeated().with_movement(Movement { first_measure: 0 }))
    == ["m.15→8"]
  expect two_movements().repeats == second_page_repeated().repeats
}

test "a mark between a repeat's signs is refused, whichever way it jumps" {
  fourth = Movement { first_line: 3 }
  expect second_page_repeated().with_movement(fourth) fails Refusal.separates_signs("m.16→9")
  expect two_movements().with_movement(fourth) fails Refusal.separates_signs("2:8→1")

  skipping = second_page_repeated().with_repeats([Repeat { from: 12, to: 14 }])
  expect skipping.with_movement(fourth) fails Refusal.separates_signs("m.12→14")
}

test "a repeat can't leave its movement, and a refusal counts as the movement does" {
  part = two_movements(first_measure: 0)
  expect part.with_repeat(Repeat { from: 9, to: 1 }) fails Refusal.not_in_movement(0, 9)
  expect part.with_repeat(Repeat { from: 9, to: 17 }) fails Refusal.not_in_movement(1, 8)
  expect part.with_repeat(Repeat { from: 9, to: 10 }) fails Refusal.repeat_goes_nowhere(0)
}

test "only a later movement's first line can be joined" {
  expect two_movements(first_measure: 0).joined_at(2) == second_page_repeated()
  expect two_movements().joined_at(each(0, 1, 3)) fails Refusal.nothing_to_join(_)
}
