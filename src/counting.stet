// The music as a player would count it, in steps of a hundredth of a beat. Only claims use this.
// It reads nothing but the numbers that the editor listed, and shares no function with the code
// that it judges, so that one slip can't change both.
//
// A place is a number of steps from the start of the part, and step n lies between places n and
// n + 1.
part proofs/counting

import ./movement { Movement }
import ./music { Line, Repeat }

pub spec fn steps_in(line: Line) -> Int {
  claim result > 0

  100 * line.measures * line.beats_per_measure
}

pub spec fn has_notes(line: Line) -> Bool {
  line.opening_rest.units + line.closing_rest.units < steps_in(line)
}

// The place where this line starts, or where the part ends if there's no such line.
pub spec fn line_start(lines: [Line], index: Int) -> Int {
  lines[..index.clamp(0, lines.size)].sum(line => steps_in(line))
}

pub spec fn measures_before(lines: [Line], index: Int) -> Int {
  lines[..index.clamp(0, lines.size)].sum(line => line.measures)
}

// The index of the line that a measure is printed on.
pub spec fn line_with(lines: [Line], measure: Int) -> Int {
  claim 0 <= result < max(lines.size, 1)

  if lines.is_empty() { return 0 }
  if measure > measures_before(lines, lines.size - 1) { return lines.size - 1 }
  line_with(lines[..lines.size - 1], measure)
}

// The place after this many measures. Each line adds those of them that it has.
pub spec fn after_measures(lines: [Line], count: Int) -> Int {
  claim 0 <= result <= line_start(lines, lines.size)

  last = lines.last() else return 0
  measures = (count - measures_before(lines, lines.size - 1)).clamp(0, last.measures)
  after_measures(lines[..lines.size - 1], count) + 100 * measures * last.beats_per_measure
}

// This is the last line that starts before a place, or else it's the first line.
pub spec fn is_line_before(lines: [Line], index: Int, place: Int) -> Bool {
  0 <= index < lines.size
    and every i in 1..lines.size { (line_start(lines, i) < place) == (i <= index) }
}

// A repeat leaves from the end of a measure, and lands on the start of one.
pub spec fn is_departure(lines: [Line], repeats: [Repeat], place: Int) -> Bool {
  any repeat in repeats { place == after_measures(lines, repeat.from) }
}

pub spec fn is_landing(lines: [Line], repeats: [Repeat], place: Int) -> Bool {
  any repeat in repeats { place == after_measures(lines, repeat.to - 1) }
}

// This step is between a line's opening rest and its closing rest.
pub spec fn is_played(lines: [Line], step: Int) -> Bool {
  any i, line in lines {
    line.opening_rest.units
      <= step - line_start(lines, i)
      < steps_in(line) - line.closing_rest.units
  }
}

// Counts back from a place, as far as a note, a landing or the start of the part.
pub spec fn rest_start(lines: [Line], repeats: [Repeat], place: Int) -> Int {
  claim min(place, 0) <= result <= place
  claim every step in result..place { not is_played(lines, step) }
  claim every inner in result + 1..place { not is_landing(lines, repeats, inner) }
  claim result <= 0
    or is_played(lines, result - 1)
    or (result < place and is_landing(lines, repeats, result))

  if place <= 0 or is_played(lines, place - 1) { return place }
  if is_landing(lines, repeats, place - 1) { return place - 1 }
  rest_start(lines, repeats, place - 1)
}

// Counts on from a place, as far as a note, a repeat sign or the end of the part.
pub spec fn rest_end(lines: [Line], repeats: [Repeat], place: Int) -> Int {
  claim place <= result <= max(place, line_start(lines, lines.size))
  claim every step in place..result { not is_played(lines, step) }
  claim every inner in place + 1..result { not is_departure(lines, repeats, inner) }
  claim result >= line_start(lines, lines.size)
    or is_played(lines, result)
    or (place < result and is_departure(lines, repeats, result))
  decreases max(line_start(lines, lines.size) - place, 0)

  if place >= line_start(lines, lines.size) or is_played(lines, place) { return place }
  if is_departure(lines, repeats, place + 1) { return place + 1 }
  rest_end(lines, repeats, place + 1)
}

// Time is counted in ticks, `rate` of them to a tenth of a second. A step lasts 6 / tempo tenths,
// which is a whole number of ticks if the tempo divides the rate.
pub spec fn is_exact_rate(lines: [Line], rate: Int) -> Bool {
  rate > 0 and every line in lines { rate % line.tempo == 0 }
}

// How long some steps last at this line's tempo.
pub spec fn ticks_on(line: Line, rate: Int, steps: Int) -> Int { steps * 6 * (rate / line.tempo) }

// The time from the start of the part to a place. Each line adds the steps that it has before
// there.
pub spec fn ticks_until(lines: [Line], rate: Int, place: Int) -> Int {
  last = lines.last() else return 0
  steps = (place - line_start(lines, lines.size - 1)).clamp(0, steps_in(last))
  ticks_until(lines[..lines.size - 1], rate, place) + ticks_on(last, rate, steps)
}

pub spec fn ticks_before(lines: [Line], repeats: [Repeat], rate: Int, place: Int) -> Int {
  ticks_until(lines, rate, place) - ticks_until(lines, rate, rest_start(lines, repeats, place))
}

pub spec fn ticks_after(lines: [Line], repeats: [Repeat], rate: Int, place: Int) -> Int {
  ticks_until(lines, rate, rest_end(lines, repeats, place)) - ticks_until(lines, rate, place)
}

pub spec fn ticks_at_break(lines: [Line], repeats: [Repeat], rate: Int, index: Int) -> Int {
  place = line_start(lines, index)
  ticks_before(lines, repeats, rate, place) + ticks_after(lines, repeats, rate, place)
}

// A rest that's typed into a repeat goes at the tempo of its sign's line.
spec fn ticks_typed(lines: [Line], rate: Int, measure: Int, steps: Int) -> Int {
  if lines.is_empty() { 0 } else { ticks_on(lines[line_with(lines, measure)], rate, steps) }
}

pub spec fn ticks_at_repeat(lines: [Line], repeats: [Repeat], rate: Int, repeat: Repeat) -> Int {
  before = match repeat.rest_before {
    some(typed) => ticks_typed(lines, rate, repeat.from, typed.units)
    none => ticks_before(lines, repeats, rate, after_measures(lines, repeat.from))
  }

  after = match repeat.rest_after {
    some(typed) => ticks_typed(lines, rate, repeat.to, typed.units)
    none => ticks_after(lines, repeats, rate, after_measures(lines, repeat.to - 1))
  }

  before + after
}

// The plainest exact rate. Any other gives the same seconds.
spec fn product_of_tempos(lines: [Line]) -> Int {
  claim result > 0

  last = lines.last() else return 1
  product_of_tempos(lines[..lines.size - 1]) * last.tempo
}

// The written rest around the start of a line, in tenths of a second, rounded down.
pub spec fn tenths_at_break(lines: [Line], repeats: [Repeat], index: Int) -> Int {
  opaque

  rate = product_of_tempos(lines)
  ticks_at_break(lines, repeats, rate, index).floor_div(rate)
}

// The same, for the rest before a repeat is taken and after it lands.
pub spec fn tenths_at_repeat(lines: [Line], repeats: [Repeat], repeat: Repeat) -> Int {
  opaque

  rate = product_of_tempos(lines)
  ticks_at_repeat(lines, repeats, rate, repeat).floor_div(rate)
}

// A player who turns at `place` is sure of the pause at `pause_place`. A landing there comes after
// the pause, and a repeat's sign there comes before it.
pub spec fn has_pause(lines: [Line], repeats: [Repeat], place: Int, pause_place: Int) -> Bool {
  rest_start(lines, repeats, place) <= pause_place <= rest_end(lines, repeats, place)
    and not (pause_place < place and is_landing(lines, repeats, pause_place))
    and not (pause_place > place and is_departure(lines, repeats, pause_place))
}

// The pauses in the rest around the start of a line, in tenths of a second.
pub spec fn pauses_at_break(
  lines: [Line],
  repeats: [Repeat],
  movements: [Movement],
  index: Int,
) -> Int {
  movements.sum(marked => {
    is_had =
      has_pause(lines, repeats, line_start(lines, index), line_start(lines, marked.first_line))
    if is_had { marked.pause.units } else { 0 }
  })
}

// The rest of this file checks the counting itself, against what a player would expect of it.

pub proof fn tempo_is_beats_in_a_minute(line: Line, rate: Int) {
  require is_exact_rate([line], rate)

  claim ticks_on(line, rate, 100 * line.tempo) == 600 * rate
}

// Only a repeat's sign can cost a turn any of the rests that are listed on either side of it.
pub proof fn listed_rests_are_counted(lines: [Line], repeats: [Repeat], index: Int) {
  require 1 <= index < lines.size

  spec place = line_start(lines, index)
  spec start = rest_start(lines, repeats, place)
  spec end = rest_end(lines, repeats, place)
  claim place - start >= min(lines[index - 1].closing_rest.units, steps_in(lines[index - 1]))
    or (start < place and is_landing(lines, repeats, start))
  claim end - place >= min(lines[index].opening_rest.units, steps_in(lines[index]))
    or (place < end and is_departure(lines, repeats, end))

  played_within_line(lines, index - 1, start - 1)
}

// A player who plays right up to a break, and right from it, has no time there.
pub proof fn no_time_between_notes(lines: [Line], repeats: [Repeat], index: Int) {
  require 1 <= index < lines.size
  require has_notes(lines[index - 1]) and lines[index - 1].closing_rest == 0
  require has_notes(lines[index]) and lines[index].opening_rest == 0

  claim tenths_at_break(lines, repeats, index) == 0

  place = line_start(lines, index)
  played_within_line(lines, index - 1, place - 1)
}

// A turn always has the pause at its own break. It has another only if the player can't miss it:
// between the two there's no note, no way in after the pause, and no way out before it.
pub proof fn pauses_are_certain(lines: [Line], repeats: [Repeat], place: Int, pause_place: Int) {
  claim has_pause(lines, repeats, place, place)
  claim if has_pause(lines, repeats, place, pause_place) {
    every step in pause_place..place {
      not is_played(lines, step) and not is_landing(lines, repeats, step)
    }
      and every step in place..pause_place {
        not is_played(lines, step) and not is_departure(lines, repeats, step + 1)
      }
  }
}
