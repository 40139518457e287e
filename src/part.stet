// A player's part: the music, the book, and where each strip is pasted. Each change returns a new
// part, or fails with a Refusal.
part specs/part, proofs/part

import ./book { Book, Pace, Page, Paper, first_page }
import ./counting
import ./layout { Position, is_as_wanted, is_laid_out, is_stacked }
import ./movement { Movement }
import ./music { Line, MeasureCount, Repeat, Rest }
import ./numbering { NumberedLines, Span }
import ./refusal { Refusal }

pub type Part {
  pub readonly book: Book,
  pub readonly lines: List<Line>,
  pub readonly movements: List<Movement>,
  // The measures of each movement.
  pub readonly spans: List<Span>,
  pub readonly repeats: List<Repeat>,
  pub readonly positions: List<Position>,
}
  // Every line appears once, in order, within the margins and clear of the others.
  claim is_laid_out(@book, @lines, @positions)
  claim is_stacked(@book.paper, @lines, @positions)
  claim music.is_playable(@lines, @repeats)
  claim movement.divide(@movements, @lines.size)
  claim numbering.are_spans_of(@lines, @movements, @spans)
  // A repeat never leaves its movement.
  claim are_within_movements(@lines, @movements, @repeats)
  claim every spread in @book.spreads_with_foldout { reaches(@positions, spread) }

pub fn Part.new() -> Part {
  movements: List<Movement> = [Movement {}]
  spans = numbering.spans_of([], movements)
  Part { book: Book {}, lines: [], movements, spans, repeats: [], positions: [] }
}

fn check_music(numbered: NumberedLines, repeats: [Repeat]) {
  claim succeeds
    == (music.is_playable(numbered.lines, repeats)
      and are_within_movements(numbered.lines, numbered.movements, repeats))

  if numbered.lines.find_where(line => not line.has_room_for_rests()) is some(index) {
    fail Refusal.rests_too_long(index)
  }

  for repeat in repeats { check_repeat(numbered, repeat) }
}

fn check_repeat(numbered: NumberedLines, repeat: Repeat) {
  claim succeeds
    == (max(repeat.from, repeat.to) <= numbered.lines.sum(line => line.measures)
      and repeat.to != repeat.from + 1
      and every marked in numbered.movements {
        not separates(numbered.lines, marked.first_line, repeat)
      })

  spans = numbered.spans
  index = numbering.movement_with(spans, min(repeat.from, repeat.to))
  (span, furthest) = (spans[index], max(repeat.from, repeat.to))
  if furthest > span.last {
    fail refusal.past_the_end(spans.size, index, span.number_of(furthest))
  }

  if repeat.to == repeat.from + 1 {
    fail Refusal.repeat_goes_nowhere(span.number_of(repeat.from))
  }
}

// Puts each line on the page that's wanted for it, or else on the first one after that will do.
pub fn Part.arranged(
  take book: Book,
  take numbered: NumberedLines,
  take repeats: List<Repeat>,
  wanted: [Page],
) -> Part {
  require wanted.size == numbered.lines.size

  claim if succeeds {
    result.lines == old numbered.lines and result.repeats == old repeats
  }

  claim if succeeds { result.movements == old numbered.movements }
  claim if succeeds {
    result.book.paper == old book.paper and result.book.pace == old book.pace
  }

  claim every fit: List<Position> {
    if music.is_playable(old numbered.lines, old repeats)
        and are_within_movements(old numbered.lines, old numbered.movements, old repeats)
        and is_as_wanted(old book, old numbered.lines, wanted, fit) {
      succeeds and result.positions == fit
    }
  }

  claim if succeeds {
    every spread: Int {
      result.book.spreads_with_foldout.has(spread)
        == ((old book).spreads_with_foldout.has(spread) and reaches(result.positions, spread))
    }
  }

  check_music(numbered, repeats)
  (lines, movements, spans) = numbered.into_lists()
  positions = layout.settle(book, lines, wanted) catch misfit {
    match misfit {
      :too_tall(index) => fail Refusal.too_tall(index)
      :too_many_pages => fail Refusal.too_many_pages
    }
  }

  // A foldout goes when the part no longer reaches its spread.
  book.spreads_with_foldout.retain(spread => {
    positions.last() is some(last) and spread <= last.page.spread()
  })

  Part { book, lines, movements, spans, repeats, positions }
}

// Returns the page of each line.
pub fn Part.pages(self) -> List<Page> { @positions.map(position => position.page) }

pub fn Part.spread_of(self, line: Size) -> Int {
  require line < @positions.size

  @positions[line].page.spread()
}

// Returns the index of the movement that a line is in.
pub fn Part.movement_of(self, line: Size) -> Size {
  claim result < @movements.size
  claim every i, marked in @movements { (marked.first_line <= line) == (i <= result) }

  @movements[1..].partition_point(marked => marked.first_line <= line)
}

// Returns the index of the movement that begins at this line, if one does.
pub fn Part.movement_at(self, line: Size) -> Size? {
  index = @movement_of(line)
  if @movements[index].first_line == line { index } else { none }
}

// Returns the index of the first line on this page and of the first line after it. They're equal
// if the page is blank.
pub fn Part.lines_on(self, page: Page) -> (Size, Size) {
  (
    @positions.partition_point(position => position.page.rank() < page.rank()),
    @positions.partition_point(position => position.page.rank() <= page.rank()),
  )
}

pub fn Part.is_blank(self, page: Page) -> Bool {
  (first, end) = @lines_on(page)
  first == end
}

// Returns every page up to the last line's, including the blank ones.
pub fn Part.pages_in_use(self) -> List<Page> {
  last = @positions.last() else return []
  var pages: List<Page> = [first_page]
  while pages.last() is some(page) and page.rank() < last.page.rank() {
    pages.push(@book.page_after(page) else panic("the last line's page is after it"))
  }

  pages
}

// Takes lines that differ from the part's by one line, in the movement at the index `changed`.
fn Part.with_lines(self, take lines: List<Line>, wanted: [Page], changed: Size) -> Part {
  proved require @differs_only_in(changed, lines)

  claim if succeeds {
    result.lines == old lines and result.keeps_movements_of(self, changed)
  }

  last = @spans[changed].last
  added = music.measure_count(lines) - music.measure_count(@lines)
  for repeat in @repeats {
    furthest = max(repeat.from, repeat.to)
    if last + added < furthest <= last {
      fail refusal.past_the_end(@spans.size, changed, @spans[changed].number_of(furthest))
    }
  }

  repeats = @repeats.map(repeat => if repeat.from > last { repeat.shifted(added) } else { repeat })
  movements = movement.resized(@movements, changed, @lines.size, lines.size)
  after = Part.arranged(@book, NumberedLines.new(lines, movements), repeats, wanted)
  proof movements_are_kept(self, after, changed)
  after
}

// The new line joins the movement at the index `joined`, which has to reach that place. It goes on
// the page of the line before it, if there's room.
pub fn Part.with_line_inserted(self, index: Size, line: Line, joined: Size) -> Part {
  require joined < @movements.size
  require @movements[joined].first_line <= index <= movement.end_of(@movements, joined, @lines.size)

  claim if succeeds { result.lines == @lines[..index] + [line] + @lines[index..] }
  claim if succeeds { result.keeps_movements_of(self, joined) }

  var lines = copy @lines, wanted = @pages()
  lines.insert(index, line)
  wanted.insert(index, if index == 0 { wanted.first() else first_page } else { wanted[index - 1] })
  @with_lines(lines, wanted, joined)
}

pub fn Part.with_line_replaced(self, index: Size, line: Line) -> Part {
  require index < @lines.size

  claim if succeeds {
    result.lines == @lines[..index] + [line] + @lines[index + 1..]
  }

  claim if succeeds { result.keeps_movements_of(self, @movement_of(index)) }

  var lines = copy @lines
  lines[index] = line
  @with_lines(lines, @pages(), @movement_of(index))
}

pub fn Part.without_line(self, index: Size) -> Part {
  require index < @lines.size

  claim if succeeds { result.lines == @lines[..index] + @lines[index + 1..] }
  claim if succeeds { result.keeps_movements_of(self, @movement_of(index)) }

  var lines = copy @lines, wanted = @pages()
  lines.remove(index)
  wanted.remove(index)
  @with_lines(lines, wanted, @movement_of(index))
}

// Cuts the line at this index in two, after this many of its measures. A rest that's given for a
// side of the cut takes the place of any that the line has there.
pub fn Part.with_line_cut(
  self,
  index: Size,
  measures: MeasureCount,
  rest_before: Rest? = none,
  rest_after: Rest? = none,
) -> Part {
  require index < @lines.size and measures < @lines[index].measures

  claim if succeeds {
    result.is_cut_from(self, index) and result.lines[index].measures == measures
  }

  // No barline, and so no sign, comes any earlier or later in the music.
  claim if succeeds {
    every count: Int {
      counting.after_measures(result.lines, count) == counting.after_measures(@lines, count)
    }
  } by {
    cut_keeps_barline(@lines, result.lines, index, count)
  }

  // The halves have the rests that are given. If none is, no rest is lost and none is made up.
  claim if succeeds {
    (first, second) = (result.lines[index], result.lines[index + 1])
    (rest_before is none or rest_before == first.closing_rest)
      and (rest_after is none or rest_after == second.opening_rest)
      and if rest_before is none and rest_after is none { @lines[index].sounds_like(first, second) }
  }

  // The line's own rests stay at its ends, as far as the halves reach.
  claim if succeeds {
    (whole, first, second) = (@lines[index], result.lines[index], result.lines[index + 1])
    first.opening_rest.units == min(whole.opening_rest.units, counting.steps_in(first))
      and second.closing_rest.units == min(whole.closing_rest.units, counting.steps_in(second))
  }

  var (first, second) = @lines[index].halves(measures)
  if rest_before is some(rest) { first.closing_rest = rest }
  if rest_after is some(rest) { second.opening_rest = rest }
  if not first.has_room_for_rests() { fail Refusal.overfills_first_half(first) }
  if not second.has_room_for_rests() { fail Refusal.overfills_second_half(second) }

  lines = @lines[..index] + [first, second] + @lines[index + 1..]
  movements = movement.resized(@movements, @movement_of(index), @lines.size, lines.size)
  var wanted = @pages()
  wanted.insert(index + 1, wanted[index])
  after = Part.arranged(@book, NumberedLines.new(lines, movements), @repeats, wanted)
  proof cut_keeps_spans(self, after, index)
  after
}

pub fn Part.with_repeats(self, take repeats: List<Repeat>) -> Part {
  claim if succeeds {
    result.lines == @lines and is_permutation(result.repeats, old repeats)
  }

  claim if succeeds {
    result.positions == @positions and result.movements == @movements
  }

  repeats.sort_by(repeat => (repeat.from, repeat.to))
  Part.arranged(@book, NumberedLines.new(@lines, @movements), repeats, @pages())
}

pub fn Part.with_repeat(self, repeat: Repeat) -> Part {
  claim if succeeds { result.lines == @lines and result.movements == @movements }
  claim if succeeds {
    is_permutation(
      result.repeats,
      if @repeats.has(repeat) { @repeats } else { @repeats + [repeat] },
    )
  }

  var repeats = copy @repeats
  repeats.push_unique(repeat)
  @with_repeats(repeats)
}

pub fn Part.without_repeat(self, index: Size) -> Part {
  require index < @repeats.size

  claim if succeeds { result.lines == @lines and result.movements == @movements }
  claim if succeeds { is_permutation(result.repeats, @repeats.without(index)) }

  @with_repeats(@repeats[..index] + @repeats[index + 1..])
}

// Begins a movement at its first line, in place of any that begins there.
pub fn Part.with_movement(self, marked: Movement) -> Part {
  require marked.first_line < @lines.size

  claim if succeeds { result.is_pasted_like(self) }
  claim if succeeds {
    every other: Movement {
      result.movements.has(other)
        == (other == marked or (@movements.has(other) and other.first_line != marked.first_line))
    }
  }

  passed = music.measure_count(@lines[..marked.first_line])
  for repeat in @repeats {
    if min(repeat.from, repeat.to) <= passed < max(repeat.from, repeat.to) {
      fail Refusal.separates_signs(numbering.repeat_name(@spans, repeat))
    }
  }

  var movements = copy @movements
  match @movement_at(marked.first_line) {
    some(index) => movements[index] = marked
    none => movements.insert(@movement_of(marked.first_line) + 1, marked)
  }

  Part.arranged(@book, NumberedLines.new(@lines, movements), @repeats, @pages())
}

// Joins the movement that begins at this line to the one before it.
pub fn Part.joined_at(self, line: Size) -> Part {
  claim if succeeds { result.is_pasted_like(self) }
  claim if succeeds {
    any i in 1..@movements.size {
      @movements[i].first_line == line and result.movements == @movements.without(i)
    }
  }

  index = @movement_at(line) else fail Refusal.nothing_to_join(line)
  if index == 0 { fail Refusal.nothing_to_join(line) }
  movements = @movements[..index] + @movements[index + 1..]
  Part.arranged(@book, NumberedLines.new(@lines, movements), @repeats, @pages())
}

pub fn Part.with_setup(self, paper: Paper, pace: Pace) -> Part {
  claim if succeeds { result.has_music_of(self) }

  @moved_to(Book { ..@book, paper, pace }, @pages())
}

// Returns the same music on other pages.
pub fn Part.moved_to(self, book: Book, wanted: [Page]) -> Part {
  require wanted.size == @lines.size

  claim if succeeds { result.has_music_of(self) }

  Part.arranged(book, NumberedLines.new(@lines, @movements), @repeats, wanted)
}
