// Puts strips on pages. Every change to a part ends here, so this is where they're made to fit.
import ./book { Book, Page, Paper, first_page }
import ./music { Line }

// `top` is in millimeters from the top edge of the page.
pub data Position { page: Page, top: Int }

pub type Misfit = too_tall(index: Size) | too_many_pages

// A strip is between the margins of a page that the book has.
pub spec fn is_on_paper(book: Book, line: Line, position: Position) -> Bool {
  book.has_page(position.page)
    and position.top >= book.paper.margin
    and position.top + line.height <= book.paper.height - book.paper.margin
}

// `next` is read after the strip at `position`: it's on a later page, or clear below it.
pub spec fn is_after(paper: Paper, line: Line, position: Position, next: Position) -> Bool {
  next.page.rank() > position.page.rank()
    or (next.page == position.page and next.top >= position.top + line.height + paper.gap)
}

// Each line has one position, on the paper and after all the lines before it.
pub spec fn is_laid_out(book: Book, lines: [Line], positions: [Position]) -> Bool {
  positions.size == lines.size
    and every i in 0..lines.size { is_on_paper(book, lines[i], positions[i]) }
    and every i in 0..lines.size {
      every j in 0..i { is_after(book.paper, lines[j], positions[j], positions[i]) }
    }
}

// The first strip on a page is at the top margin, and each other is a gap below the one before.
pub spec fn is_stacked(paper: Paper, lines: [Line], positions: [Position]) -> Bool {
  positions.size <= lines.size and every i, position in positions {
    position.top
      == if i > 0 and position.page == positions[i - 1].page {
        positions[i - 1].top + lines[i - 1].height + paper.gap
      } else {
        paper.margin
      }
  }
}

// These positions put each line on the page that's wanted for it.
pub spec fn is_as_wanted(book: Book, lines: [Line], wanted: [Page], positions: [Position]) -> Bool {
  is_laid_out(book, lines, positions)
    and is_stacked(book.paper, lines, positions)
    and wanted.size == lines.size
    and every i in 0..lines.size { positions[i].page == wanted[i] }
}

// Stacks each line on the page that's wanted for it. If that page is full, or an earlier line has
// gone past it, the line moves on to the first page that will do.
pub fn settle(book: Book, lines: [Line], wanted: [Page]) -> List<Position> {
  require wanted.size == lines.size

  claim if succeeds {
    is_laid_out(book, lines, result) and is_stacked(book.paper, lines, result)
  }

  // If the lines fit where they're wanted, then that's where they go.
  claim every fit: List<Position> {
    if is_as_wanted(book, lines, wanted, fit) { succeeds and result == fit }
  }

  paper = book.paper
  var positions = List<Position>(), free = Position { page: first_page, top: paper.margin }
  for index, line in lines {
    // `free` is where the next strip could go, which is after all those placed so far.
    invariant every j in 0..index { is_after(paper, lines[j], positions[j], free) }
    invariant if index == 0 {
      free.page == first_page and free.top == paper.margin
    } else {
      free.page == positions[index - 1].page
        and free.top == positions[index - 1].top + lines[index - 1].height + paper.gap
    }

    invariant every fit: List<Position> {
      if is_as_wanted(book, lines, wanted, fit) { positions == fit[..index] }
    }

    if line.height > paper.room() { fail Misfit.too_tall(index) }
    if wanted[index].rank() > free.page.rank() {
      free = Position { page: wanted[index], top: paper.margin }
    }

    if not book.has_page(free.page) or free.top + line.height > paper.height - paper.margin {
      page = book.page_after(free.page) else fail Misfit.too_many_pages
      free = Position { page, top: paper.margin }
    }

    positions.push(free)
    free.top += line.height + paper.gap
  }

  positions
}
