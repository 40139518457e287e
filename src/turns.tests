import ./moves
import ./book { PageNumber }
import ./movement { Movement, Pause }
import ./music { Line, Rest, Tempo }
import ./review { Review }
import ./samples {
  drawn_repeats, line, on_a4, on_small_paper, repeat_into_rest, rest_before_turn,
  second_page_repeated, turn_and_back, two_movements,
}
import ./sheet
import ./wording

fn timings(part: Part) -> List<Timing> { find(part).map(turn => turn.timing) }

test "only leaving a right page is a turn" {
  expect find(on_small_paper([line(); 6], [1, 1, 2, 3, 4, 5])).map(turn => turn.to_line) == [2, 4]
}

test "a blank first page isn't turned during the music, and a foldout isn't turned at all" {
  part = on_small_paper([line(); 3], [2, 3, 4])
  expect find(part).size == 1
  expect find(moves.apply(moves.apply(part, :toggle_foldout, 0), :slide_back, 2)).is_empty()
}

test "a turn past a blank right page is still a turn" {
  expect timings(on_small_paper([line(), line(30, 5)], [2, 4]))
    == [Timing { available: 5, needed: 3 }]
}

test "a rest of just the time that's needed is enough" {
  expect not timings(on_small_paper([line(30, 0, 1), line(30, 2)], [1, 2]))[0].is_tight()
  expect timings(on_small_paper([line(30, 0, 1), line(30, 1.99)], [1, 2]))
    == [Timing { available: 2.9, needed: 3 }]
}

test "thirds of a second add up" {
  lines = [Line { ..line(closing_rest: 1), tempo: 90 }, Line { ..line(30, 3.5), tempo: 90 }]
  expect timings(on_small_paper(lines, [1, 2]))[0].available == 3
}

test "a rest that's a hair short of the time that's needed isn't enough" {
  // These six beats last 2.9998 seconds.
  lines = [Line { ..line(closing_rest: 1), tempo: 107 }, Line { ..line(30, 5), tempo: 123 }]
  expect timings(on_small_paper(lines, [1, 2])) == [Timing { available: 2.9, needed: 3 }]
}

test "a rest loses nothing, however many lines it runs through" {
  silent = Line { ..line(opening_rest: 16), tempo: 132 }
  lines = [line()] + List.filled(2200, silent)
  expect timings(on_small_paper(lines, [1] + List.filled(2200, PageNumber(2))))[0].available
    == 16_000
}

test "a blank spread takes two turns" {
  expect timings(on_small_paper([line(), line(30, 5)], [1, 4]))
    == [Timing { available: 5, needed: 6 }]
}

test "two turns in one rest don't both get all of it" {
  one_bar_rest = Line { ..line(opening_rest: 4), measures: 1 }
  part = on_small_paper([line(), one_bar_rest, line(closing_rest: 4), line()], [1, 2, 4, 6])
  expect timings(part).map(timing => timing.available) == [4, 1, 4]
}

test "two turns share a rest, even if a repeat lands between them" {
  part = on_small_paper([line(), line(opening_rest: 16), line()], [1, 2, 4])
    .with_repeat(Repeat { from: 12, to: 8 })
  expect timings(part).map(timing => timing.available) == [16, 1, 1]
}

// Lines 2 and 3 face each other, and measures 5 to 12 are on them.
fn repeat_turns(repeat: Repeat) -> List<Turn> {
  lines = [line(30, 1), line(30, 2), line(30, 0, 0.5), line(30, 0, 2)]
  find(on_small_paper(lines, [1, 2, 3, 4]).with_repeats([repeat]))
    .filter(turn => turn.repeat is not none)
}

test "a repeat to the facing page costs nothing" {
  expect repeat_turns(Repeat { from: 12, to: 5 }).is_empty()
}

test "a repeat back across a turn needs a rest" {
  timing = Timing { available: 1.5, needed: 4 }
  expect repeat_turns(Repeat { from: 12, to: 1 })
    == [Turn { from_line: 2, to_line: 0, repeat: 0, timing }]
  expect not repeat_turns(Repeat { from: 16, to: 5 })[0].timing.is_tight()
}

test "so does a skip forward to a coda" {
  expect repeat_turns(Repeat { from: 6, to: 13 })[0].timing.is_tight()
}

test "the editor can give the rests at signs in the middle of lines" {
  expect repeat_turns(Repeat { from: 14, to: 7 })[0].timing.available == 0
  given = Repeat { from: 14, to: 7, rest_before: 3, rest_after: 1.5 }
  expect repeat_turns(given)[0].timing.available == 4.5
}

test "a repeat that lands on a line's closing rest has all of it" {
  part = repeat_into_rest()
  expect timings(part) == [Timing { available: 0, needed: 3 }, Timing { available: 5.4, needed: 4 }]
  expect wording.verdict(find(part)) == "1 of 2 turns too tight"
}

fn repeat_seconds_at(tempo: Tempo) -> Seconds { timings(repeat_into_rest(tempo))[1].available }

test repeat_seconds_at {
  84  => 8.5
  92  => 7.8
  104 => 6.9
  116 => 6.2
  120 => 6
  126 => 5.7
}

test "a repeat that lands on a note has no rest, however short the note is" {
  part = repeat_into_rest()
  late_rest = part.with_line_replaced(0, Line { ..part.lines[0], closing_rest: 3.99 })
  early_landing = part.with_repeats([Repeat { from: 12, to: 3 }])
  timing = timings(each(late_rest, early_landing))[1]
  expect timing.available == 0 and timing.is_tight()
}

// Returns the seconds at each turn, in the order that they're listed.
fn seconds(part: Part) -> List<Seconds> { timings(part).map(timing => timing.available) }

test "a repeat has what a turn before its sign leaves of their rest" {
  expect timings(turn_and_back())
    == [Timing { available: 4, needed: 3 }, Timing { available: 1, needed: 4 }]
  expect wording.verdict(find(turn_and_back())) == "1 of 2 turns too tight"
  expect seconds(turn_and_back(closing_rest: 3)) == [7, 4]
  expect wording.verdict(find(turn_and_back(closing_rest: 3))) == "Every turn has time"
  expect timings(turn_and_back(closing_rest: 2.99))[1] == Timing { available: 3.9, needed: 4 }
}

test "a repeat has what a turn after its landing leaves of their rest" {
  found = find(repeat_into_rest(height: 260, numbers: [1, 2, 3]))
  expect found.map(turn => (turn.to_line, turn.timing.available)) == [(1, 5.4), (0, 2.4)]
  expect wording.verdict(found) == "1 of 2 turns too tight"
}

test "a repeat has no less than nothing" { expect seconds(turn_and_back(page: 4)) == [4, 0] }

test "the same turns come off a rest that's typed" {
  expect seconds(turn_and_back(rest_before: 4)) == [4, 1]
  expect seconds(rest_before_turn(Repeat { from: 16, to: 8, rest_after: 4 })) == [4, 1]
  expect seconds(rest_before_turn(Repeat { from: 16, to: 8, rest_after: 7 })) == [4, 4]
  expect seconds(rest_before_turn(Repeat { from: 8, to: 13, rest_before: 4 })) == [4, 4]
}

test "two repeats in one rest are each timed as if the other weren't taken" {
  lines = [line(20, 0, 4), line(20, 0, 4), line(20), line(20)]
  part = on_a4(lines, [2, 2, 4, 4], [Repeat { from: 12, to: 4 }, Repeat { from: 4, to: 13 }])
  expect seconds(part) == [4, 4, 4] and sheet.text(part).contains("Every turn has time.")
}

test "a repeat takes its leaves together, and a typed rest may outlast the music" {
  part = on_a4([line(20); 2], [1, 21], [Repeat { from: 8, to: 1, rest_before: 40 }])
  expect timings(part) == [Timing { available: 0, needed: 30 }, Timing { available: 40, needed: 4 }]
}

test "a turn at the far end of a repeat's rest counts, and one at its sign or landing doesn't" {
  expect seconds(rest_before_turn(Repeat { from: 16, to: 8 })) == [4, 1]
  expect find(rest_before_turn(Repeat { from: 8, to: 1 })).map(turn => turn.repeat) == [none]
  expect seconds(rest_before_turn(Repeat { from: 8, to: 13 })) == [4, 4]
  expect seconds(turn_and_back().with_repeats([Repeat { from: 2, to: 5 }])) == [4, 4]
}

test "a repeat of nothing but rest is charged for its turns on each side" {
  part = on_small_paper([line(30, 16), line(30, 16), line()], [1, 2, 4])
    .with_repeat(Repeat { from: 8, to: 1 })

  // Both sides have 32 seconds and the turn 1→2, and the second ends at the turn 2→4.
  expect find(part).first_where(turn => turn.repeat is not none)?.timing.available
    == Seconds(64 - 3 * 3)
}

test "a skip that lands on a line's closing rest has the silent line after it too" {
  waltz = Line { height: 20, measures: 4, beats_per_measure: 3, tempo: 208 }
  lines = [waltz, Line { ..waltz, closing_rest: 3 }, Line { ..waltz, opening_rest: 12 }, waltz]
  skip = timings(on_small_paper(lines, [1, 2, 2, 2]).with_repeats([Repeat { from: 2, to: 8 }]))[0]
  expect skip.available == 4.3 and not skip.is_tight()
}

test "a turn between two movements has the closing rest, the pause and the opening rest" {
  expect seconds(second_page_repeated()) == [0] and seconds(two_movements(pause: 0)) == [0]
  expect timings(two_movements()) == [Timing { available: 10, needed: 3 }]
  expect timings(two_movements(pause: 2.9)) == [Timing { available: 2.9, needed: 3 }]

  rested = two_movements(pause: 1.5)
    .with_line_replaced(1, line(20, 0, 1))
    .with_line_replaced(2, line(20, 0.5))
  expect timings(rested) == [Timing { available: 3, needed: 3 }]

  far = on_small_paper([line(); 4], [1, 1, 4, 4])
    .with_movement(Movement { first_line: 2, pause: 10 })
  expect timings(far) == [Timing { available: 10, needed: 6 }]
}

// Line 2 is 4 seconds of rest, with a turn on either side.
fn around_silent_line(marked: Movement) -> Part {
  on_small_paper([line(), Line { ..line(30, 16), tempo: 240 }, line()], [1, 2, 4])
    .with_movement(marked)
}

test "a later turn shares a pause, unless a repeat lands after the pause" {
  part = around_silent_line(Movement { first_line: 1, pause: 2 })
  expect seconds(part) == [6, 3]
  expect seconds(part.with_repeat(Repeat { from: 12, to: 5 })) == [6, 1, 1]
}

test "an earlier turn shares a pause, unless a repeat leaves before the pause" {
  part = around_silent_line(Movement { first_line: 2, pause: 2 })
  expect seconds(part) == [6, 3]
  expect seconds(part.with_repeat(Repeat { from: 8, to: 1 })) == [4, 1, 3]
}

test "a repeat at a movement's end has none of the pause" {
  part = on_small_paper([line(); 3], [1, 2, 2])
    .with_movement(Movement { first_line: 2, pause: 10 })
    .with_repeat(Repeat { from: 8, to: 1 })
  expect timings(part)[1] == Timing { available: 0, needed: 4 }
  expect Review.new(part).timing_after(1)?.available == Seconds(10)
}

test "a skip's rest runs on into the next movement, without the pause" {
  part = on_small_paper([line(), line(30, 0, 4), line(30, 2)], [1, 2, 4])
    .with_repeat(Repeat { from: 2, to: 8 })
  expect seconds(part) == [3, 0, 6]
  expect seconds(part.with_movement(Movement { first_line: 2, pause: 10 })) == [3, 0, 16]
}

// The rest of this file compares the times with counting each hundredth of a beat.

type Few = Int where 0 <= it <= 3

// A rest of whole beats often ends on a bar line, and one that's off by a hundredth just misses it.
data RestSketch { beats: u8, off: Few }

// A round tempo makes rests that last a whole number of tenths.
type Speed = round(Few) | exactly(Tempo)

data Sketch {
  measures: Few,
  speed: Speed,
  opening: RestSketch,
  closing: RestSketch,
  starts_spread: Bool,
}

type Sketches = List<Sketch> where 1 <= it.size <= 8

// A hundredth of a beat.
data Step { tempo: Tempo, is_rest: Bool }

// Each measure has two beats.
const steps_per_measure = 200

fn sketched_rest(sketch: RestSketch, room: Rest) -> Rest {
  beats = Int(sketch.beats) % (room.units / 100 + 1)
  Rest.units((100 * beats + [0, 0, -1, 1][sketch.off]).clamp(0, room.units))
}

fn sketched_line(sketch: Sketch) -> Line {
  length = Rest(2 * (sketch.measures + 1))
  opening_rest = sketched_rest(sketch.opening, length)
  Line {
    height: 5,
    measures: sketch.measures + 1,
    beats_per_measure: 2,
    tempo: match sketch.speed {
      :round(choice) => [40, 60, 120, 200][choice]
      :exactly(tempo) => tempo
    },
    opening_rest,
    closing_rest: sketched_rest(sketch.closing, length - opening_rest),
  }
}

fn steps_of(printed: Line) -> List<Step> {
  count = steps_per_measure * printed.measures
  List.filled_by(count, at => Step {
    tempo: printed.tempo,
    is_rest: at < printed.opening_rest.units or count - at <= printed.closing_rest.units,
  })
}

// A step lasts 6 / tempo tenths of a second. These are added as fractions, and then rounded down.
fn seconds_of(steps_at_tempo: Map<Tempo, Int>) -> Seconds {
  var numerator = i128(0), denominator = i128(1)
  for tempo, count in steps_at_tempo {
    numerator = numerator * tempo + 6 * count * denominator
    denominator *= tempo
  }

  Seconds.units(Int(numerator / denominator))
}

// `turning` is the time that's needed for the line breaks that the player comes to in the rest.
data Counted { rest: Seconds, turning: Seconds }

fn Counted.left(self) -> Seconds { max(@rest - @turning, 0) }

// Returns the time that's needed at each place where a player who is reading on has to turn.
fn turning_times(part: Part) -> Map<Int, Seconds> {
  var times = Map<Int, Seconds>(), place = 0
  for index in 1..part.lines.size {
    place += steps_per_measure * part.lines[index - 1].measures
    times[place] = part.book.pace.turn * (part.spread_of(index) - part.spread_of(index - 1))
  }

  times
}

// Counts the rest of a player who leaves off after one number of measures, and goes on after
// another. A rest that's typed for a side takes the place of its steps, but not of its turns.
fn counted_rest(
  steps: [Step],
  part: Part,
  from: Int,
  to: Int,
  typed_before: Rest? = none,
  typed_after: Rest? = none,
) -> Counted {
  times = turning_times(part)
  var steps_at_tempo = Map<Tempo, Int>(), turning = Seconds(0)
  for at in reverse 0..steps_per_measure * from {
    if not steps[at].is_rest { break }
    if typed_before is none { steps_at_tempo.increment(steps[at].tempo) }
    if times.get(at) is some(needed) { turning += needed }
    if part.repeats.any(repeat => steps_per_measure * (repeat.to - 1) == at) { break }
  }

  for at in steps_per_measure * to..steps.size {
    if not steps[at].is_rest { break }
    if typed_after is none { steps_at_tempo.increment(steps[at].tempo) }
    if times.get(at + 1) is some(needed) { turning += needed }
    if part.repeats.any(repeat => steps_per_measure * repeat.from == at + 1) { break }
  }

  if typed_before is some(rest) {
    steps_at_tempo.get_or_insert(steps[steps_per_measure * from - 1].tempo, 0) += rest.units
  }

  if typed_after is some(rest) {
    steps_at_tempo.get_or_insert(steps[steps_per_measure * to].tempo, 0) += rest.units
  }

  Counted { rest: seconds_of(steps_at_tempo), turning }
}

test "each turn has the rest that a player would count" (
  sketches: Sketches,
  signs: List<(u8, u8)>,
) {
  lines = sketches.map(sketched_line)
  numbers = List.filled_by(
    lines.size,
    at => PageNumber(1 + 2 * sketches[..at + 1].count(sketch => sketch.starts_spread)),
  )
  part = on_small_paper(lines, numbers).with_repeats(drawn_repeats(lines, signs.first_items(3)))

  steps = lines.flat_map(printed => steps_of(printed))
  found = find(part)
  for turn in found {
    if turn.repeat is some(index) {
      repeat = part.repeats[index]
      counted = counted_rest(steps, part, repeat.from, repeat.to - 1)
      expect turn.timing.is_tight() or counted.turning + turn.timing.needed <= counted.rest
      expect turn.timing.available == counted.left()
      continue
    }

    sharing = found.count(earlier => {
      earlier.repeat is none
        and earlier.to_line < turn.to_line
        and lines[earlier.to_line..turn.to_line]
          .flat_map(printed => steps_of(printed))
          .all(step => step.is_rest)
    })

    passed = music.measure_count(lines[..turn.to_line])
    rest = counted_rest(steps, part, passed, passed).rest
    expect turn.timing.available == max(rest - Seconds(3 * sharing), 0)
  }
}

// Adds up the pauses that a player meets in the rest on either side of a place, and at that place.
fn counted_pauses(steps: [Step], part: Part, place: Int) -> Seconds {
  pauses = Map.of(
    part.movements,
    marked => (
      steps_per_measure * music.measure_count(part.lines[..marked.first_line]),
      Seconds(marked.pause),
    ),
  )
  var total = pauses.get(place) else 0
  for at in reverse 0..place {
    if not steps[at].is_rest { break }
    if part.repeats.any(repeat => steps_per_measure * (repeat.to - 1) == at) { break }
    total += pauses.get(at) else 0
  }

  for at in place..steps.size {
    if not steps[at].is_rest { break }
    if part.repeats.any(repeat => steps_per_measure * repeat.from == at + 1) { break }
    total += pauses.get(at + 1) else 0
  }

  total
}

test "marks give each turn the pauses that a player would count, and give repeats nothing" (
  sketches: [(Sketch, Bool, Pause?); 5],
  signs: [(u8, u8); 8],
) {
  // Half of the lines are silent, so that rests often hold several pauses.
  lines = sketches.map(((sketch, is_silent, _)) => {
    printed = sketched_line(sketch)
    if is_silent { Line { ..printed, opening_rest: printed.length() } } else { printed }
  })

  unmarked = on_small_paper(lines, [1, 2, 4, 6, 8])
  var part = copy unmarked
  for first_line in 1..lines.size {
    part = part.with_movement(Movement { first_line, pause: sketches[first_line].2 else continue })
  }

  for repeat in drawn_repeats(lines, signs) {
    part = part.with_repeat(repeat) catch _ { continue }
  }

  expect find(part).filter(turn => turn.repeat is not none)
    == find(unmarked.with_repeats(part.repeats)).filter(turn => turn.repeat is not none)

  steps = lines.flat_map(printed => steps_of(printed))
  var spent = Seconds(0)
  for turn in find(part).filter(found => found.repeat is none) {
    if steps_of(lines[turn.from_line]).any(step => not step.is_rest) { spent = 0 }
    passed = music.measure_count(lines[..turn.to_line])
    rest = counted_rest(steps, part, passed, passed).rest
    paused = counted_pauses(steps, part, steps_per_measure * passed)
    expect turn.timing.available == max(rest + paused - spent, 0)
    spent += 3
  }
}

// The sketched lines share a spread, between two lines that are played from end to end.
test "a sign has the rest that a player would count, at whichever bar line it stands" (
  sketches: Sketches,
) {
  played = Line { ..line(), beats_per_measure: 2 }
  lines = [played] + sketches.map(sketched_line) + [played]
  part = on_small_paper(lines, [1] + List.filled(sketches.size, PageNumber(2)) + [4])
  steps = lines.flat_map(printed => steps_of(printed))
  last = music.measure_count(lines)
  for measure in 5..=last - 4 {
    for repeat in [
      Repeat { from: last, to: measure },
      Repeat { from: 1, to: measure },
      Repeat { from: measure, to: 1 },
      Repeat { from: measure, to: last },
    ] {
      signed = part.with_repeats([repeat])
      turn = find(signed).first_where(found => found.repeat is not none)
      expect turn?.timing.available
        == counted_rest(steps, signed, repeat.from, repeat.to - 1).left()
    }
  }
}

// Every line has a spread of its own, so there's a turn in any rest that reaches a break.
test "a typed rest has time for the turns that a player would meet, wherever its signs stand" (
  sketches: [Sketch; 3],
  typed: (u8, u8),
) {
  lines = sketches.map(sketched_line)
  steps = lines.flat_map(printed => steps_of(printed))
  (before, after) = (some(Rest.units(10 * Int(typed.0))), some(Rest.units(10 * Int(typed.1))))
  (rest_before, rest_after) = each<(Rest?, Rest?)>((before, none), (none, after), (before, after))
  last = music.measure_count(lines)
  for from in 1..=last {
    for to in 1..=last {
      if music.line_of(lines, from) == music.line_of(lines, to) or to == from + 1 { continue }

      part =
        on_small_paper(lines, [1, 2, 6]).with_repeat(Repeat { from, to, rest_before, rest_after })
      turn = find(part).first_where(found => found.repeat is not none) else panic("it has a turn")
      counted = counted_rest(steps, part, from, to - 1, rest_before, rest_after)
      expect turn.timing.is_tight() or counted.turning + turn.timing.needed <= counted.rest
      expect turn.timing.available == counted.left()
    }
  }
}

// Drawn tempos seldom put a rest at the very edge of a tenth, so this does that for each of them.
test "at every tempo, a repeat has time just when its rests last long enough" {
  for tempo in 1..=music.max_tempo {
    played = Line { ..line(), measures: 20, tempo }
    enough = Rest.units((4 * 100 * tempo).ceil_div(60))
    for (rest, is_tight) in [(enough, false), (enough - 0.01, true)] {
      // The rest is listed or typed before the jump, or else it's listed after the landing.
      before = on_small_paper([played, Line { ..played, closing_rest: rest }], [1, 2])
      after = on_small_paper([Line { ..played, opening_rest: rest }, played], [1, 2])
      for part in [
        before.with_repeats([Repeat { from: 40, to: 1 }]),
        before.with_repeats([Repeat { from: 21, to: 1, rest_before: rest }]),
        after.with_repeats([Repeat { from: 40, to: 1 }]),
      ] {
        expect timings(part)[1].is_tight() == is_tight
      }
    }
  }
}
