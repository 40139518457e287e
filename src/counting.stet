// The music as a player would count it, in steps of a hundredth of a beat. Only claims use this.
// It reads nothing but the numbers that the editor listed, and shares no function with the code
// that it judges, so that one slip can't change both.
//
// A place is a number of steps from the start of the part, and step n lies between places n and
// n + 1.
part proofs/counting

import ./music { Line }

pub spec fn steps_in(line: Line) -> Int {
  claim result > 0

  100 * line.measures * line.beats_per_measure
}

// The place where this line starts, or where the part ends if there's no such line.
pub spec fn line_start(lines: [Line], index: Int) -> Int {
  lines[..index.clamp(0, lines.size)].sum(line => steps_in(line))
}

// Time is counted in ticks, `rate` of them to a tenth of a second. A step lasts 6 / tempo tenths,
// which is a whole number of ticks if the tempo divides the rate.
pub spec fn is_exact_rate(lines: [Line], rate: Int) -> Bool {
  rate > 0 and every line in lines { rate % line.tempo == 0 }
}

// How long some steps last at this line's tempo.
pub spec fn ticks_on(line: Line, rate: Int, steps: Int) -> Int { steps * 6 * (rate / line.tempo) }

// The time from the start of the part to a place. Each line adds the steps that it has before
// there.
pub spec fn ticks_until(lines: [Line], rate: Int, place: Int) -> Int {
  last = lines.last() else return 0
  steps = (place - line_start(lines, lines.size - 1)).clamp(0, steps_in(last))
  ticks_until(lines[..lines.size - 1], rate, place) + ticks_on(last, rate, steps)
}
