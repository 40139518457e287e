import ./samples { line, page_list, part_on, small_paper }

test "a new line joins the page before it, and pushes on what no longer fits" {
  var part = part_on([line(); 4], [1, 1, 1, 3])
  part = part.with_line_inserted(1, line(20))
  expect page_list(part) == "1 1 1 2 3"
  part = part.with_line_inserted(5, line())
  expect page_list(part) == "1 1 1 2 3 3"
}

test "a new first line leaves a blank first page blank" {
  var part = part_on([line()], [2])
  part = part.with_line_inserted(0, line())
  expect page_list(part) == "2 2"
}

test "removing a line closes the gap, and keeps the breaks" {
  var part = part_on([line(); 4], [1, 1, 1, 2])
  part = part.without_line(0)
  expect page_list(part) == "1 1 2"
  expect part.positions.map(position => position.top) == [10, 45, 10]
}

test "taller lines and shorter paper push strips on" {
  var part = part_on([line(); 3], [1, 1, 1])
  part = part.with_line_replaced(0, line(31))
  expect page_list(part) == "1 1 2"
  part = part.with_setup(Paper { ..small_paper, height: 60 }, Pace {})
  expect page_list(part) == "1 2 3"
}

test "a line that doesn't fit its page or its rests is refused" {
  part = part_on([line(); 2], [1, 2])
  expect part.with_line_replaced(1, line(101)) fails Refusal.too_tall(1)
  expect part.with_line_inserted(2, line(30, 9, 9)) fails Refusal.rests_too_long(2)
  expect part.with_setup(Paper { ..small_paper, margin: 70 }, Pace {}) fails Refusal.too_tall(0)
}

test "a blank page has no lines on it" {
  part = part_on([line(); 3], [1, 1, 3])
  expect part.lines_on(first_page) == (0, 2)
  expect part.lines_on(Page { number: 2 }) == (2, 2)
  expect part.lines_on(Page { number: 3 }) == (2, 3)
}

test "a repeat has to go somewhere in the part" {
  part = part_on([line(); 2], [1, 1])
  expect part.with_repeats([Repeat { from: 9, to: 1 }]) fails Refusal.no_such_measure(9)
  expect part.with_repeats([Repeat { from: 4, to: 5 }]) fails Refusal.repeat_goes_nowhere(4)
  expect part.with_repeats([Repeat { from: 8, to: 1 }])
    .without_line(0) fails Refusal.no_such_measure(8)
}

test "repeats are kept in order, and adding one twice lists it once" {
  (early, late) = (Repeat { from: 4, to: 1 }, Repeat { from: 8, to: 5 })
  part = part_on([line(); 2], [1, 2]).with_repeat(late).with_repeat(early).with_repeat(late)
  expect part.repeats == [early, late]
  expect part.without_repeat(0).repeats == [late]
}
