// Facts about counting that the proofs of the timing code use.
part of counting

pub proof fn line_starts_in_order(lines: [Line], earlier: Int, later: Int) {
  require 0 <= earlier < later <= lines.size

  claim line_start(lines, earlier) + steps_in(lines[earlier]) <= line_start(lines, later)
}

pub proof fn time_starts_at_zero(lines: [Line], rate: Int) {
  claim ticks_until(lines, rate, 0) == 0
}

proof fn time_stops_at_end(lines: [Line], rate: Int, a: Int, b: Int) {
  require min(a, b) >= line_start(lines, lines.size)

  claim ticks_until(lines, rate, a) == ticks_until(lines, rate, b)

  if lines.size > 0 { time_stops_at_end(lines[..lines.size - 1], rate, a, b) }
}

pub proof fn time_within_line(lines: [Line], rate: Int, index: Int, steps: Int) {
  require 0 <= index < lines.size and 0 <= steps <= steps_in(lines[index])

  claim ticks_until(lines, rate, line_start(lines, index) + steps)
    == ticks_until(lines, rate, line_start(lines, index)) + ticks_on(lines[index], rate, steps)

  start = line_start(lines, index)
  earlier = lines[..lines.size - 1]
  prove line_start(earlier, index) == start
  if index == earlier.size {
    time_stops_at_end(earlier, rate, start, start + steps)
  } else {
    time_within_line(earlier, rate, index, steps)
    line_starts_in_order(lines, index, earlier.size)
  }
}
