// Music for the tests of every module.
import ./book { Book, Page, PageNumber, Paper }
import ./movement { FirstMeasure, Movement, Pause }
import ./moves { Move }
import ./music { Height, Line, Repeat, Rest, Tempo }
import ./numbering { NumberedLines }
import ./part { Part }
import ./wording

// Four measures of four beats, and each beat lasts a second.
pub fn line(height: Height = 30, opening_rest: Rest = 0, closing_rest: Rest = 0) -> Line {
  Line { height, measures: 4, tempo: 60, opening_rest, closing_rest }
}

// Three lines of 30 mm fill a page exactly.
pub const small_paper = Paper { height: 120, margin: 10, gap: 5 }

fn pasted(paper: Paper, lines: [Line], numbers: [PageNumber], repeats: [Repeat]) -> Part {
  pages = numbers.map(number => Page { number })
  Part.arranged(Book { paper }, NumberedLines.new(lines, [Movement {}]), copy repeats, pages)
}

// Puts each line on the page with its number.
pub fn on_small_paper(lines: [Line], numbers: [PageNumber]) -> Part {
  pasted(small_paper, lines, numbers, [])
}

// The same, on the paper that a new part has. The repeats stay in the order that they're given.
pub fn on_a4(lines: [Line], numbers: [PageNumber], repeats: [Repeat] = []) -> Part {
  pasted(Paper {}, lines, numbers, repeats)
}

// Returns each line's page, as in "1 1 2 3 3+", where 3+ is page 3's foldout.
pub fn page_list(part: Part) -> Text {
  part.pages().map(page => wording.short_name(page)).join(" ")
}

// Fills small paper with three lines to a page. Each line that's marked R opens with a long rest.
pub fn part_like(pattern: Str) -> Part {
  lines = pattern.char_list().map(mark => line(opening_rest: if mark == 'R' { 8 } else { 0 }))
  on_small_paper(lines, lines.map(_ => 1))
}

// Line 2 opens with 4 seconds of rest, in which the player turns to it and then goes back.
pub fn turn_and_back(
  closing_rest: Rest = 0,
  rest_before: Rest? = none,
  page: PageNumber = 2,
) -> Part {
  lines = [line(20, 0, closing_rest), line(20, 4)]
  on_a4(lines, [1, page], [Repeat { from: 5, to: 1, rest_before }])
}

// Two lines are on each of two pages, and the first page closes with 4 seconds of rest.
pub fn rest_before_turn(repeat: Repeat = Repeat { from: 12, to: 5 }) -> Part {
  on_a4([line(20), line(20, 0, 4), line(20), line(20)], [1, 1, 2, 2], [repeat])
}

// A repeat from the end of line 3 lands on 12 beats of rest, which begin with line 1's last
// measure.
pub fn repeat_into_rest(
  tempo: Tempo = 132,
  height: Height = 20,
  numbers: [PageNumber] = [1, 1, 2],
) -> Part {
  played = Line { height, measures: 4, tempo }
  lines = [Line { ..played, closing_rest: 4 }, Line { ..played, opening_rest: 8 }, played]
  on_a4(lines, numbers, [Repeat { from: 12, to: 4 }])
}

// Two lines are on each of two pages, and the second page is repeated.
pub fn second_page_repeated() -> Part {
  on_a4([line(20); 4], [1, 1, 2, 2], [Repeat { from: 16, to: 9 }])
}

// The same, with a movement that begins on the second page.
pub fn two_movements(pause: Pause = 10, first_measure: FirstMeasure = 1) -> Part {
  second_page_repeated()
    .with_movement(Movement { first_line: 2, title: "Très lent", first_measure, pause })
}

// Line 2 has a rest at each end, and a repeat goes back to it from page 2.
pub fn rests_around_line_2() -> Part {
  on_a4([line(20), line(20, 1, 2), line(20)], [1, 1, 2], [Repeat { from: 12, to: 5 }])
}

// Two lines are on page 1 and one is on page 2, with no rests.
pub fn three_lines_on_a4(repeats: [Repeat] = []) -> Part {
  on_a4([line(20); 3], [1, 1, 2], repeats)
}

// Makes a repeat within these lines from each pair of drawn bytes, unless it would go nowhere.
pub fn drawn_repeats(lines: [Line], signs: [(u8, u8)]) -> List<Repeat> {
  total = music.measure_count(lines)
  signs
    .map(((from, to)) => Repeat { from: Int(from) % total + 1, to: Int(to) % total + 1 })
    .filter(repeat => repeat.to != repeat.from + 1)
}

pub fn repeat_names(part: Part) -> List<Text> {
  part.repeats.map(repeat => numbering.repeat_name(part.spans, repeat))
}

// Makes these moves in a part whose lines all differ, so that a number from the wrong one shows.
pub fn moved_about(steps: [(Move, u8)]) -> Part {
  lines = [line(30, 1, 2), line(60, 0.25, 3), line(25, 16), line(100, 5, 0.5), line(20, 1.5, 7)]
  var part = on_small_paper(lines, [1; 5])
    .with_repeats([Repeat { from: 20, to: 1 }, Repeat { from: 2, to: 13, rest_before: 1.25 }])
  for (move, choice) in steps.first_items(12) {
    part = moves.apply(part, move, Int(choice) % lines.size) catch _ { continue }
  }

  part
}
