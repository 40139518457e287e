// Why the leaves in a repeat's rest can be told from the pages at its ends.
part of turns

proof fn leaves_within_lines(part: Part, first: Int, last: Int, low: Int, high: Int, line: Int) {
  require first <= last + 1 and 0 <= line < part.lines.size
  require counting.is_line_before(part.lines, low, first)
  require counting.is_line_before(part.lines, high, last + 1)

  claim leaves_within(part, first, last, line)
    == part.positions[min(high, line)].page.number / 2
      - part.positions[min(low, line)].page.number / 2

  if line > 0 { leaves_within_lines(part, first, last, low, high, line - 1) }
}
