// Facts about counting that the proofs of the timing code use.
part of counting

pub proof fn line_starts_in_order(lines: [Line], earlier: Int, later: Int) {
  require 0 <= earlier < later <= lines.size

  claim line_start(lines, earlier) + steps_in(lines[earlier]) <= line_start(lines, later)
}

pub proof fn time_starts_at_zero(lines: [Line], rate: Int) {
  claim ticks_until(lines, rate, 0) == 0
}

proof fn time_stops_at_end(lines: [Line], rate: Int, a: Int, b: Int) {
  require min(a, b) >= line_start(lines, lines.size)

  claim ticks_until(lines, rate, a) == ticks_until(lines, rate, b)

  if lines.size > 0 { time_stops_at_end(lines[..lines.size - 1], rate, a, b) }
}

pub proof fn time_within_line(lines: [Line], rate: Int, index: Int, steps: Int) {
  require 0 <= index < lines.size and 0 <= steps <= steps_in(lines[index])

  claim ticks_until(lines, rate, line_start(lines, index) + steps)
    == ticks_until(lines, rate, line_start(lines, index)) + ticks_on(lines[index], rate, steps)

  start = line_start(lines, index)
  earlier = lines[..lines.size - 1]
  prove line_start(earlier, index) == start
  if index == earlier.size {
    time_stops_at_end(earlier, rate, start, start + steps)
  } else {
    time_within_line(earlier, rate, index, steps)
    line_starts_in_order(lines, index, earlier.size)
  }
}

proof fn last_bar_line(lines: [Line], count: Int) {
  require count >= measures_before(lines, lines.size)

  claim after_measures(lines, count) == line_start(lines, lines.size)

  if lines.size > 0 { last_bar_line(lines[..lines.size - 1], count) }
}

pub proof fn bar_line_within_line(lines: [Line], index: Int, measures: Int) {
  require 0 <= index < lines.size and 0 <= measures <= lines[index].measures

  claim after_measures(lines, measures_before(lines, index) + measures)
    == line_start(lines, index) + 100 * measures * lines[index].beats_per_measure

  earlier = lines[..lines.size - 1]
  prove line_start(earlier, index) == line_start(lines, index)
  prove measures_before(earlier, index) == measures_before(lines, index)
  if index == earlier.size {
    last_bar_line(earlier, measures_before(lines, index) + measures)
  } else {
    bar_line_within_line(earlier, index, measures)
    prove measures_before(lines, index) + measures <= measures_before(lines, earlier.size)
  }
}

pub proof fn counts_back_to(lines: [Line], repeats: [Repeat], place: Int, start: Int) {
  require 0 <= start <= place
  require every step in start..place { not is_played(lines, step) }
  require every inner in start + 1..place { not is_landing(lines, repeats, inner) }
  require start == 0
    or is_played(lines, start - 1)
    or (start < place and is_landing(lines, repeats, start))

  claim rest_start(lines, repeats, place) == start

  if start < place and not is_landing(lines, repeats, place - 1) {
    counts_back_to(lines, repeats, place - 1, start)
  }
}

pub proof fn counts_on_to(lines: [Line], repeats: [Repeat], place: Int, end: Int) {
  require place <= end <= line_start(lines, lines.size)
  require every step in place..end { not is_played(lines, step) }
  require every inner in place + 1..end { not is_departure(lines, repeats, inner) }
  require end == line_start(lines, lines.size)
    or is_played(lines, end)
    or (place < end and is_departure(lines, repeats, end))

  claim rest_end(lines, repeats, place) == end
  decreases end - place

  if place < end and not is_departure(lines, repeats, place + 1) {
    counts_on_to(lines, repeats, place + 1, end)
  }
}
