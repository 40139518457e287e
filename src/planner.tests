import ./movement { Movement, Pause }
import ./music { Repeat, Rest }
import ./samples { drawn_repeats, on_small_paper, page_list, part_like, small_paper }

test "breaks move to the rests, and facing pages share their lines evenly" {
  expect page_list(plan(part_like("..R...R...."), :breaks)) == "1 1 2 2 3 3 4 4 4 5 5"
}

test "a blank first page puts a short piece on one spread" {
  expect page_list(plan(part_like("......"), :blank_pages)) == "2 2 2 3 3 3"
}

test "a blank right page brings a turn forward" {
  expect page_list(plan(part_like("...R.....R..R....."), :blank_pages))
    == "1 1 1 2 2 2 3 3 3 4 4 4 6 6 6 7 7 7"
}

test "a foldout carries the player on to the next rest" {
  expect page_list(plan(part_like("...R.......R."), :foldouts)) == "1 1 1 2 2 2 3 3 3 3+ 3+ 4 4"
}

test "a repeat with no rest is kept within one spread" {
  part = part_like("RRRRRRRRRRRR").with_repeats([Repeat { from: 47, to: 27 }])
  expect page_list(plan(part, :breaks)) == "1 1 2 2 3 3 4 4 4 5 5 5"
}

test "a part with no lines has nothing to plan" {
  expect plan(Part.new(), each(Remedy.all)) == Part.new()
}

// The rest of this file compares the search with trying every arrangement.

type Few = Int where 0 <= it <= 3
data Sketch { height: Few, opening: Few, closing: Few }
type Sketches = List<Sketch> where 1 <= it.size <= 7

// Each line is one measure of four seconds, so that silent lines and shared rests are common.
fn sketched(sketches: [Sketch], signs: [(u8, u8)]) -> Part {
  lines = sketches.map(sketch => Line {
    height: [30, 45, 60, 100][sketch.height],
    measures: 1,
    tempo: 60,
    opening_rest: match sketch.opening {
      0 => 0
      1 => 1
      2 => 2
      else => 4
    },
    closing_rest: match sketch.closing {
      0 | 1 => 0
      2 => 1
      else => 2
    },
  })

  with_signs(lines, signs.first_items(3))
}

fn with_signs(lines: [Line], signs: [(u8, u8)]) -> Part {
  on_small_paper(lines, lines.map(_ => 1)).with_repeats(drawn_repeats(lines, signs))
}

// Returns the part with a turn before each line whose bit is set, or none if that can't be printed.
// Bit 0 leaves page 1 blank.
fn with_turns(part: Part, bits: Int) -> Part? {
  var spread = 0, wanted = List<Page>(), book = Book { paper: small_paper }
  for index in 0..part.lines.size {
    if ((bits >> index) & 1) == 1 { spread += 1 }
    wanted.push(Page { number: PageNumber(max(2 * spread, 1)) })
  }

  book.spreads_with_foldout = List.filled_by(spread + 1, index => index)
  spilled = part.moved_to(book, wanted)
  if spilled.pages().map(page => page.spread()) != wanted.map(page => page.spread()) { return none }
  book.spreads_with_foldout.retain(folded => {
    spilled.pages().any(page => page.is_foldout and page.spread() == folded)
  })

  part.moved_to(book, spilled.pages())
}

fn expect_cheapest_plans(part: Part) {
  var costs = List<Cost>()
  for bits in 0..1 << part.lines.size {
    if with_turns(part, bits) is some(arranged) { costs.push(cost.of_part(arranged)) }
  }

  unfolded = costs.filter(found => found.foldouts == 0)
  expect cost.of_part(plan(part, :foldouts)) == costs.min()
  expect cost.of_part(plan(part, :blank_pages)) == unfolded.min()
  expect cost.of_part(plan(part, :breaks)) == unfolded.filter(found => found.blank_pages == 0).min()
}

test "no arrangement costs less than the plan" (sketches: Sketches, signs: List<(u8, u8)>) {
  expect_cheapest_plans(sketched(sketches, signs))
}

// Each line has two measures of three seconds, and most rests reach the bar line between them.
fn with_long_rests(sketches: [Sketch], signs: [(u8, u8)]) -> Part {
  lines = sketches.map(sketch => Line {
    height: [30, 45, 60, 100][sketch.height],
    measures: 2,
    beats_per_measure: 3,
    tempo: 60,
    opening_rest: Rest([0, 3, 3, 6][sketch.opening]),
    closing_rest: Rest([0, 1, 3, 3][sketch.closing]),
  })

  with_signs(lines, signs)
}

test "nor does one where turns fall in the rests of repeats" (
  sketches: Sketches,
  signs: [(u8, u8); 4],
) {
  expect_cheapest_plans(with_long_rests(sketches, signs))
}

test "nor does one where those rests are typed" (
  sketches: Sketches,
  signs: [(u8, u8); 4],
  typed: [(Few?, Few?); 4],
) {
  part = with_long_rests(sketches, signs)
  expect_cheapest_plans(part.with_repeats(List.filled_by(part.repeats.size, at => Repeat {
    ..part.repeats[at],
    rest_before: typed[at].0.map(measures => Rest(3 * measures)),
    rest_after: typed[at].1.map(measures => Rest(3 * measures)),
  })))
}

test "nor does one where turns share pauses" (
  sketches: Sketches,
  signs: List<(u8, u8)>,
  pauses: [Few?; 7],
) {
  var part = sketched(sketches, signs)
  for first_line in 1..part.lines.size {
    pause = Pause(pauses[first_line] else continue)
    part = part.with_movement(Movement { first_line, pause }) catch _ { continue }
  }

  expect_cheapest_plans(part)
}
