import ./samples { line }

fn Timeline.seconds_at_repeat(self, index: Size) -> (Seconds, Seconds) {
  (before, after) = @rests_at_repeat(index)
  (@metronome.seconds(before.time), @metronome.seconds(after.time))
}

test "a rest at a line break is the closing rest and the next opening rest" {
  timeline = Timeline.new([line(closing_rest: 1.5), line(opening_rest: 2), line()])
  expect timeline.rest_at_line(1) == 3.5
  expect timeline.rest_at_line(2) == 0
}

test "each side of a break is timed at its own tempo" {
  fast = Line { ..line(closing_rest: 4), tempo: 240 }
  slow = Line { ..line(opening_rest: 1), tempo: 30 }
  expect Timeline.new([fast, slow]).rest_at_line(1) == 3
}

test "a rest runs on through silent lines" {
  timeline = Timeline.new([line(30, 5, 1), line(30, 16, 16), line(30, 0, 16), line(30, 2, 5)])
  expect timeline.rest_at_line(each(1, 2, 3)) == 35
}

test "a rest stops at the ends of the part" {
  expect Timeline.new([line(30, 16), line()]).rest_at_line(1) == 16
  expect Timeline.new([line(), line(30, 16)]).rest_at_line(1) == 16
}

test "a repeat has the rests at its two signs" {
  lines = [line(30, 2), line(30, 0, 1), line(30, 10, 5)]
  timeline = Timeline.new(lines, [Repeat { from: 8, to: 1 }, Repeat { from: 11, to: 10 }])
  expect timeline.seconds_at_repeat(0) == (1, 2)
  expect timeline.seconds_at_repeat(1) == (1, 6)
}

test "a sign among the notes of a line has no rest" {
  timeline = Timeline.new([line(30, 4, 4), line(30, 4, 4)], [Repeat { from: 6, to: 3 }])
  expect timeline.seconds_at_repeat(0) == (0, 0)
}

test "a rest isn't counted past a sign, since the player may not read on there" {
  lines = [line(closing_rest: 8), line(opening_rest: 8), line()]
  expect Timeline.new(lines, [Repeat { from: 5, to: 1 }]).rest_at_line(1) == 12
  expect Timeline.new(lines, [Repeat { from: 12, to: 4 }]).rest_at_line(1) == 12
}

test "a sign right at a break doesn't shorten the rest there" {
  repeats = [Repeat { from: 4, to: 1 }, Repeat { from: 8, to: 5 }]
  expect Timeline.new([line(30, 0, 8), line(30, 8)], repeats).rest_at_line(1) == 16
}
