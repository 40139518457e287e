import ./samples { line }

const second: Micros = 1_000_000

test "a rest at a line break is the closing rest and the next opening rest" {
  timeline = Timeline.new([line(closing_rest: 1.5), line(opening_rest: 2), line()])
  expect timeline.rest_at_line(1) == 3_500_000
  expect timeline.rest_at_line(2) == 0
}

test "each side of a break is timed at its own tempo" {
  fast = Line { ..line(closing_rest: 4), tempo: 240 }
  slow = Line { ..line(opening_rest: 1), tempo: 30 }
  expect Timeline.new([fast, slow]).rest_at_line(1) == 3 * second
}

test "a rest runs on through silent lines" {
  timeline = Timeline.new([line(30, 5, 1), line(30, 16, 16), line(30, 0, 16), line(30, 2, 5)])
  expect timeline.rest_at_line(each(1, 2, 3)) == 35 * second
}

test "a rest stops at the ends of the part" {
  expect Timeline.new([line(30, 16), line()]).rest_at_line(1) == 16 * second
  expect Timeline.new([line(), line(30, 16)]).rest_at_line(1) == 16 * second
}
