// The music as a player would count it, in steps of a hundredth of a beat. Only claims use this.
// It reads nothing but the numbers that the editor listed, and shares no function with the code
// that it judges, so that one slip can't change both.
//
// A place is a number of steps from the start of the part, and step n lies between places n and
// n + 1.
part proofs/counting

import ./music { Line, Repeat }

pub spec fn steps_in(line: Line) -> Int {
  claim result > 0

  100 * line.measures * line.beats_per_measure
}

pub spec fn has_notes(line: Line) -> Bool {
  line.opening_rest.units + line.closing_rest.units < steps_in(line)
}

// The place where this line starts, or where the part ends if there's no such line.
pub spec fn line_start(lines: [Line], index: Int) -> Int {
  lines[..index.clamp(0, lines.size)].sum(line => steps_in(line))
}

pub spec fn measures_before(lines: [Line], index: Int) -> Int {
  lines[..index.clamp(0, lines.size)].sum(line => line.measures)
}

// The place after this many measures. Each line adds those of them that it has.
pub spec fn after_measures(lines: [Line], count: Int) -> Int {
  claim 0 <= result <= line_start(lines, lines.size)

  last = lines.last() else return 0
  measures = (count - measures_before(lines, lines.size - 1)).clamp(0, last.measures)
  after_measures(lines[..lines.size - 1], count) + 100 * measures * last.beats_per_measure
}

// A repeat leaves from the end of a measure, and lands on the start of one.
pub spec fn is_departure(lines: [Line], repeats: [Repeat], place: Int) -> Bool {
  any repeat in repeats { place == after_measures(lines, repeat.from) }
}

pub spec fn is_landing(lines: [Line], repeats: [Repeat], place: Int) -> Bool {
  any repeat in repeats { place == after_measures(lines, repeat.to - 1) }
}

// This step is between a line's opening rest and its closing rest.
pub spec fn is_played(lines: [Line], step: Int) -> Bool {
  any i, line in lines {
    line.opening_rest.units
      <= step - line_start(lines, i)
      < steps_in(line) - line.closing_rest.units
  }
}

// Counts back from a place, as far as a note, a landing or the start of the part.
pub spec fn rest_start(lines: [Line], repeats: [Repeat], place: Int) -> Int {
  claim min(place, 0) <= result <= place
  claim every step in result..place { not is_played(lines, step) }

  if place <= 0 or is_played(lines, place - 1) { return place }
  if is_landing(lines, repeats, place - 1) { return place - 1 }
  rest_start(lines, repeats, place - 1)
}

// Counts on from a place, as far as a note, a repeat sign or the end of the part.
pub spec fn rest_end(lines: [Line], repeats: [Repeat], place: Int) -> Int {
  claim place <= result <= max(place, line_start(lines, lines.size))
  claim every step in place..result { not is_played(lines, step) }
  decreases max(line_start(lines, lines.size) - place, 0)

  if place >= line_start(lines, lines.size) or is_played(lines, place) { return place }
  if is_departure(lines, repeats, place + 1) { return place + 1 }
  rest_end(lines, repeats, place + 1)
}

// Time is counted in ticks, `rate` of them to a tenth of a second. A step lasts 6 / tempo tenths,
// which is a whole number of ticks if the tempo divides the rate.
pub spec fn is_exact_rate(lines: [Line], rate: Int) -> Bool {
  rate > 0 and every line in lines { rate % line.tempo == 0 }
}

// How long some steps last at this line's tempo.
pub spec fn ticks_on(line: Line, rate: Int, steps: Int) -> Int { steps * 6 * (rate / line.tempo) }

// The time from the start of the part to a place. Each line adds the steps that it has before
// there.
pub spec fn ticks_until(lines: [Line], rate: Int, place: Int) -> Int {
  last = lines.last() else return 0
  steps = (place - line_start(lines, lines.size - 1)).clamp(0, steps_in(last))
  ticks_until(lines[..lines.size - 1], rate, place) + ticks_on(last, rate, steps)
}
