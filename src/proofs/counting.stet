// Facts about counting that the proofs of the timing code use.
part of counting

pub proof fn line_starts_in_order(lines: [Line], earlier: Int, later: Int) {
  require 0 <= earlier < later <= lines.size

  claim line_start(lines, earlier) + steps_in(lines[earlier]) <= line_start(lines, later)
}

proof fn played_within_line(lines: [Line], index: Int, step: Int) {
  require 0 <= index < lines.size

  spec line = lines[index]
  spec passed = step - line_start(lines, index)
  claim if 0 <= passed < steps_in(line) {
    is_played(lines, step)
      == (line.opening_rest.units <= passed < steps_in(line) - line.closing_rest.units)
  }
}

pub proof fn time_starts_at_zero(lines: [Line], rate: Int) {
  claim ticks_until(lines, rate, 0) == 0
}

proof fn time_stops_at_end(lines: [Line], rate: Int, a: Int, b: Int) {
  require min(a, b) >= line_start(lines, lines.size)

  claim ticks_until(lines, rate, a) == ticks_until(lines, rate, b)

  if lines.size > 0 { time_stops_at_end(lines[..lines.size - 1], rate, a, b) }
}

pub proof fn time_within_line(lines: [Line], rate: Int, index: Int, steps: Int) {
  require 0 <= index < lines.size and 0 <= steps <= steps_in(lines[index])

  claim ticks_until(lines, rate, line_start(lines, index) + steps)
    == ticks_until(lines, rate, line_start(lines, index)) + ticks_on(lines[index], rate, steps)

  start = line_start(lines, index)
  earlier = lines[..lines.size - 1]
  if index == earlier.size {
    time_stops_at_end(earlier, rate, start, start + steps)
  } else {
    time_within_line(earlier, rate, index, steps)
    line_starts_in_order(lines, index, earlier.size)
  }
}

proof fn last_bar_line(lines: [Line], count: Int) {
  require count >= measures_before(lines, lines.size)

  claim after_measures(lines, count) == line_start(lines, lines.size)

  if lines.size > 0 { last_bar_line(lines[..lines.size - 1], count) }
}

pub proof fn bar_line_within_line(lines: [Line], index: Int, measures: Int) {
  require 0 <= index < lines.size and 0 <= measures <= lines[index].measures

  claim after_measures(lines, measures_before(lines, index) + measures)
    == line_start(lines, index) + 100 * measures * lines[index].beats_per_measure

  earlier = lines[..lines.size - 1]
  if index == earlier.size {
    last_bar_line(earlier, measures_before(lines, index) + measures)
  } else {
    bar_line_within_line(earlier, index, measures)
  }
}

pub proof fn counts_back_to(lines: [Line], repeats: [Repeat], place: Int, start: Int) {
  require 0 <= start <= place
  require every step in start..place { not is_played(lines, step) }
  require every inner in start + 1..place { not is_landing(lines, repeats, inner) }
  require start == 0
    or is_played(lines, start - 1)
    or (start < place and is_landing(lines, repeats, start))

  claim rest_start(lines, repeats, place) == start

  if start < place and not is_landing(lines, repeats, place - 1) {
    counts_back_to(lines, repeats, place - 1, start)
  }
}

pub proof fn counts_on_to(lines: [Line], repeats: [Repeat], place: Int, end: Int) {
  require place <= end <= line_start(lines, lines.size)
  require every step in place..end { not is_played(lines, step) }
  require every inner in place + 1..end { not is_departure(lines, repeats, inner) }
  require end == line_start(lines, lines.size)
    or is_played(lines, end)
    or (place < end and is_departure(lines, repeats, end))

  claim rest_end(lines, repeats, place) == end
  decreases end - place

  if place < end and not is_departure(lines, repeats, place + 1) {
    counts_on_to(lines, repeats, place + 1, end)
  }
}

pub proof fn finds_line(lines: [Line], measure: Int, index: Int) {
  require 0 <= index < lines.size
  require measures_before(lines, index) < measure <= measures_before(lines, index + 1)

  claim line_with(lines, measure) == index

  earlier = lines[..lines.size - 1]
  if index < earlier.size { finds_line(earlier, measure, index) }
}

pub proof fn measure_within_line(lines: [Line], measure: Int, index: Int) {
  require 0 <= index < lines.size
  require measures_before(lines, index) < measure <= measures_before(lines, index + 1)

  claim is_line_before(lines, index, after_measures(lines, measure))
  claim is_line_before(lines, index, after_measures(lines, measure - 1) + 1)

  passed = measure - measures_before(lines, index)
  bar_line_within_line(lines, index, passed)
  bar_line_within_line(lines, index, passed - 1)
  prove every i in 0..index { line_start(lines, i) < line_start(lines, index) }
}

proof fn product_is_exact(lines: [Line]) {
  claim is_exact_rate(lines, product_of_tempos(lines))

  if lines.last() is some(last) {
    earlier = lines[..lines.size - 1]
    product_is_exact(earlier)
  }
}

proof fn steps_scale(line: Line, a: Int, b: Int, steps: Int) {
  require a % line.tempo == 0 and b % line.tempo == 0

  claim ticks_on(line, a, steps) * b == ticks_on(line, b, steps) * a
}

proof fn time_scales(lines: [Line], a: Int, b: Int, place: Int) {
  require is_exact_rate(lines, a) and is_exact_rate(lines, b)

  claim ticks_until(lines, a, place) * b == ticks_until(lines, b, place) * a

  if lines.last() is some(last) { time_scales(lines[..lines.size - 1], a, b, place) }
}

proof fn equal_fractions_round_alike(x: Int, a: Int, y: Int, b: Int, whole: Int) {
  require a > 0 and b > 0 and x * b == y * a
  require whole * a <= x < (whole + 1) * a

  claim y.floor_div(b) == whole

  prove whole * a * b <= x * b < (whole + 1) * a * b
}

pub proof fn break_at_any_rate(lines: [Line], repeats: [Repeat], rate: Int, index: Int) {
  require is_exact_rate(lines, rate)

  claim tenths_at_break(lines, repeats, index)
    == ticks_at_break(lines, repeats, rate, index).floor_div(rate)

  product = product_of_tempos(lines)
  product_is_exact(lines)

  // The times of both ends of the rest scale with the rate, and so its length does.
  time_scales(lines, rate, product, rest_start(lines, repeats, line_start(lines, index)))
  time_scales(lines, rate, product, rest_end(lines, repeats, line_start(lines, index)))
  ticks = ticks_at_break(lines, repeats, rate, index)
  equal_fractions_round_alike(
    ticks,
    rate,
    ticks_at_break(lines, repeats, product, index),
    product,
    ticks.floor_div(rate),
  )
}

pub proof fn repeat_at_any_rate(lines: [Line], repeats: [Repeat], rate: Int, repeat: Repeat) {
  require is_exact_rate(lines, rate) and lines.size > 0

  claim tenths_at_repeat(lines, repeats, repeat)
    == ticks_at_repeat(lines, repeats, rate, repeat).floor_div(rate)

  product = product_of_tempos(lines)
  product_is_exact(lines)
  departure = after_measures(lines, repeat.from)
  landing = after_measures(lines, repeat.to - 1)
  time_scales(lines, rate, product, rest_start(lines, repeats, departure))
  time_scales(lines, rate, product, departure)
  time_scales(lines, rate, product, landing)
  time_scales(lines, rate, product, rest_end(lines, repeats, landing))
  if repeat.rest_before is some(typed) {
    steps_scale(lines[line_with(lines, repeat.from)], rate, product, typed.units)
  }

  if repeat.rest_after is some(typed) {
    steps_scale(lines[line_with(lines, repeat.to)], rate, product, typed.units)
  }

  ticks = ticks_at_repeat(lines, repeats, rate, repeat)
  equal_fractions_round_alike(
    ticks,
    rate,
    ticks_at_repeat(lines, repeats, product, repeat),
    product,
    ticks.floor_div(rate),
  )
}
