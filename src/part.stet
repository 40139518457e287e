// A player's part: the music, the book, and where each strip is pasted. Each change returns a new
// part, or fails with a Refusal. The changes to the music are in changes/.
part changes/lines, changes/cuts, changes/repeats, changes/movements, specs/part, proofs/part

import ./book { Book, Pace, Page, Paper, first_page }
import ./counting
import ./layout { Position, is_as_wanted, is_laid_out, is_stacked }
import ./movement { Movement }
import ./music { Line, MeasureCount, Repeat, Rest }
import ./numbering { NumberedLines, Span }
import ./refusal { Refusal }

pub type Part {
  pub readonly book: Book,
  pub readonly lines: List<Line>,
  pub readonly movements: List<Movement>,
  // The measures of each movement.
  pub readonly spans: List<Span>,
  pub readonly repeats: List<Repeat>,
  pub readonly positions: List<Position>,
}
  // Every line appears once, in order, within the margins and clear of the others.
  claim is_laid_out(@book, @lines, @positions)
  claim is_stacked(@book.paper, @lines, @positions)
  claim music.is_playable(@lines, @repeats)
  claim movement.divide(@movements, @lines.size)
  claim numbering.are_spans_of(@lines, @movements, @spans)
  // A repeat never leaves its movement.
  claim are_within_movements(@lines, @movements, @repeats)
  claim every spread in @book.spreads_with_foldout { reaches(@positions, spread) }

pub fn Part.new() -> Part {
  movements: List<Movement> = [Movement {}]
  spans = numbering.spans_of([], movements)
  Part { book: Book {}, lines: [], movements, spans, repeats: [], positions: [] }
}

fn check_music(numbered: NumberedLines, repeats: [Repeat]) {
  claim succeeds
    == (music.is_playable(numbered.lines, repeats)
      and are_within_movements(numbered.lines, numbered.movements, repeats))

  if numbered.lines.find_where(line => not line.has_room_for_rests()) is some(index) {
    fail Refusal.rests_too_long(index)
  }

  for repeat in repeats { check_repeat(numbered, repeat) }
}

fn check_repeat(numbered: NumberedLines, repeat: Repeat) {
  claim succeeds
    == (max(repeat.from, repeat.to) <= numbered.lines.sum(line => line.measures)
      and repeat.to != repeat.from + 1
      and every marked in numbered.movements {
        not separates(numbered.lines, marked.first_line, repeat)
      })

  spans = numbered.spans
  index = numbering.movement_with(spans, min(repeat.from, repeat.to))
  (span, furthest) = (spans[index], max(repeat.from, repeat.to))
  if furthest > span.last {
    fail refusal.past_the_end(spans.size, index, span.number_of(furthest))
  }

  if repeat.to == repeat.from + 1 {
    fail Refusal.repeat_goes_nowhere(span.number_of(repeat.from))
  }
}

// Puts each line on the page that's wanted for it, or else on the first one after that will do.
pub fn Part.arranged(
  take book: Book,
  take numbered: NumberedLines,
  take repeats: List<Repeat>,
  wanted: [Page],
) -> Part {
  require wanted.size == numbered.lines.size

  claim if succeeds {
    result.lines == old numbered.lines and result.repeats == old repeats
  }

  claim if succeeds { result.movements == old numbered.movements }
  claim if succeeds {
    result.book.paper == old book.paper and result.book.pace == old book.pace
  }

  claim every fit: List<Position> {
    if music.is_playable(old numbered.lines, old repeats)
        and are_within_movements(old numbered.lines, old numbered.movements, old repeats)
        and is_as_wanted(old book, old numbered.lines, wanted, fit) {
      succeeds and result.positions == fit
    }
  }

  claim if succeeds {
    every spread: Int {
      result.book.spreads_with_foldout.has(spread)
        == ((old book).spreads_with_foldout.has(spread) and reaches(result.positions, spread))
    }
  }

  check_music(numbered, repeats)
  (lines, movements, spans) = numbered.into_lists()
  positions = layout.settle(book, lines, wanted) catch misfit {
    match misfit {
      :too_tall(index) => fail Refusal.too_tall(index)
      :too_many_pages => fail Refusal.too_many_pages
    }
  }

  // A foldout goes when the part no longer reaches its spread.
  book.spreads_with_foldout.retain(spread => {
    positions.last() is some(last) and spread <= last.page.spread()
  })

  Part { book, lines, movements, spans, repeats, positions }
}

// Returns the page of each line.
pub fn Part.pages(self) -> List<Page> { @positions.map(position => position.page) }

pub fn Part.spread_of(self, line: Size) -> Int {
  require line < @positions.size

  @positions[line].page.spread()
}

// Returns the index of the movement that a line is in.
pub fn Part.movement_of(self, line: Size) -> Size {
  claim result < @movements.size
  claim every i, marked in @movements { (marked.first_line <= line) == (i <= result) }

  @movements[1..].partition_point(marked => marked.first_line <= line)
}

// Returns the index of the movement that begins at this line, if one does.
pub fn Part.movement_at(self, line: Size) -> Size? {
  index = @movement_of(line)
  if @movements[index].first_line == line { index } else { none }
}

// Returns the index of the first line on this page and of the first line after it. They're equal
// if the page is blank.
pub fn Part.lines_on(self, page: Page) -> (Size, Size) {
  (
    @positions.partition_point(position => position.page.rank() < page.rank()),
    @positions.partition_point(position => position.page.rank() <= page.rank()),
  )
}

pub fn Part.is_blank(self, page: Page) -> Bool {
  (first, end) = @lines_on(page)
  first == end
}

// Returns every page up to the last line's, including the blank ones.
pub fn Part.pages_in_use(self) -> List<Page> {
  last = @positions.last() else return []
  var pages: List<Page> = [first_page]
  while pages.last() is some(page) and page.rank() < last.page.rank() {
    pages.push(@book.page_after(page) else panic("the last line's page is after it"))
  }

  pages
}

pub fn Part.with_setup(self, paper: Paper, pace: Pace) -> Part {
  claim if succeeds { result.has_music_of(self) }

  @moved_to(Book { ..@book, paper, pace }, @pages())
}

// Returns the same music on other pages.
pub fn Part.moved_to(self, book: Book, wanted: [Page]) -> Part {
  require wanted.size == @lines.size

  claim if succeeds { result.has_music_of(self) }

  Part.arranged(book, NumberedLines.new(@lines, @movements), @repeats, wanted)
}
