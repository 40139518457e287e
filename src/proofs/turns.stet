// Why the leaves in a repeat's rest can be told from the pages at its ends.
part of turns

proof fn leaves_within_lines(part: Part, first: Int, last: Int, low: Int, high: Int, line: Int) {
  require first <= last + 1 and 0 <= line < part.lines.size
  require counting.is_line_before(part.lines, low, first)
  require counting.is_line_before(part.lines, high, last + 1)

  claim leaves_within(part, first, last, line)
    == part.positions[min(high, line)].page.number / 2
      - part.positions[min(low, line)].page.number / 2

  if line > 0 { leaves_within_lines(part, first, last, low, high, line - 1) }
}

spec fn is_on_line(part: Part, measure: Int, line: Int) -> Bool {
  0 <= line < part.lines.size
    and counting.measures_before(part.lines, line)
      < measure
      <= counting.measures_before(part.lines, line + 1)
}

proof fn jump_has_lines_of(part: Part, repeat: Repeat, jump: Jump) {
  spec departure = counting.after_measures(part.lines, repeat.from)
  spec landing = counting.after_measures(part.lines, repeat.to - 1)
  spec start = counting.rest_start(part.lines, part.repeats, departure)
  spec end = counting.rest_end(part.lines, part.repeats, landing)

  require is_on_line(part, repeat.from, jump.from_line)
    and is_on_line(part, repeat.to, jump.to_line)
  require counting.is_line_before(part.lines, jump.first_line, start)
  require counting.is_line_before(part.lines, jump.last_line, end + 1)

  claim has_lines_of(part, repeat, jump)

  counting.finds_line(part.lines, repeat.from, jump.from_line)
  counting.finds_line(part.lines, repeat.to, jump.to_line)
  counting.measure_within_line(part.lines, repeat.from, jump.from_line)
  counting.measure_within_line(part.lines, repeat.to, jump.to_line)
  last = part.lines.size - 1
  leaves_within_lines(part, start, departure - 1, jump.first_line, jump.from_line, last)
  leaves_within_lines(part, landing + 1, end, jump.to_line, jump.last_line, last)
}
