// The ways to move strips by hand. Each starts from one line, and none changes the music.
import ./book { Book, Page }
import ./part { Part }
import ./refusal { Refusal }

pub type Move = slide_forward | slide_back | insert_blank | remove_blank | toggle_foldout

// What can be in a move's way. Like any change, a move can also fail with a Refusal.
pub type Obstacle = no_page_before | no_room_on(Page) | no_blank_page

pub fn Obstacle.message(self) -> Text {
  match self {
    :no_page_before => "There's no page before page 1."
    :no_room_on(page) => "There's no room on {page.name()}."
    :no_blank_page => "There's no blank page just before this one."
  }
}

pub fn apply(part: Part, move: Move, index: Size) -> Part {
  require index < part.lines.size

  claim if succeeds { result.has_music_of(part) }

  match move {
    :slide_forward => slide_forward(part, index)
    :slide_back => slide_back(part, index)
    :insert_blank => insert_blank(part, part.positions[index].page)
    :remove_blank => remove_blank(part, part.positions[index].page)
    :toggle_foldout => toggle_foldout(part, part.spread_of(index))
  }
}

// Moves a line to the next page, and with it those below it.
fn slide_forward(part: Part, index: Size) -> Part {
  var wanted = part.pages()
  wanted[index] = part.book.page_after(wanted[index]) else fail Refusal.too_many_pages
  part.moved_to(part.book, wanted)
}

// Moves a line to the page before, and with it those above it.
fn slide_back(part: Part, index: Size) -> Part {
  page = part.positions[index].page
  target = part.book.page_before(page) else fail Obstacle.no_page_before
  (first, _) = part.lines_on(page)
  var wanted = part.pages()
  for moving in first..=index { wanted[moving] = target }

  moved = part.moved_to(part.book, wanted)
  if moved.positions[index].page != target { fail Obstacle.no_room_on(target) }
  moved
}

// Leaves this page blank, by moving it and every later page on by one.
fn insert_blank(part: Part, page: Page) -> Part {
  (first, _) = part.lines_on(page)
  var wanted = part.pages()
  for edit later in wanted[first..] {
    later = part.book.page_after(later) else fail Refusal.too_many_pages
  }

  part.moved_to(part.book, wanted)
}

// Closes up the blank page that's just before this one.
fn remove_blank(part: Part, page: Page) -> Part {
  before = part.book.page_before(page) else fail Obstacle.no_blank_page
  if not part.is_blank(before) { fail Obstacle.no_blank_page }

  (first, _) = part.lines_on(page)
  var wanted = part.pages()
  for edit later in wanted[first..] {
    later = part.book.page_before(later) else panic("the blank page is before it")
  }

  part.moved_to(part.book, wanted)
}

// A new foldout is empty. The strips on one that's removed go on to the next page.
fn toggle_foldout(part: Part, spread: Int) -> Part {
  var book = copy part.book
  if book.spreads_with_foldout.has(spread) {
    book.spreads_with_foldout.retain(other => other != spread)
  } else {
    book.spreads_with_foldout.push(spread)
    book.spreads_with_foldout.sort()
  }

  part.moved_to(book, part.pages())
}
