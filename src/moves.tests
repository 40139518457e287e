import ./book { PageNumber, max_page_number }
import ./samples { line, on_small_paper, page_list }

// Starts with a 30 mm line on each of these pages, and makes each move from the line at its index.
fn after(numbers: [PageNumber], steps: [(Move, Size)]) -> Text {
  var part = on_small_paper(numbers.map(_ => line()), numbers)
  for (move, index) in steps { part = apply(part, move, index) }
  page_list(part)
}

test "sliding forward takes the lines below along, and pushes on what no longer fits" {
  expect after([1, 1, 1, 2], [(:slide_forward, 1)]) == "1 2 2 2"
  expect after([1, 1, 1, 2, 2, 4], [(:slide_forward, 1)]) == "1 2 2 2 3 4"
  expect after([max_page_number], [(:slide_forward, 0)]) fails Refusal.too_many_pages
}

test "sliding back takes the lines above along, if they all fit" {
  expect after([1, 2, 2, 2], [(:slide_back, 2)]) == "1 1 1 2"
  expect after([1, 2, 2, 2], [(:slide_back, 3)]) fails Obstacle.no_room_on(Page {
    number: 1,
    is_foldout: false,
  })

  expect after([1], [(:slide_back, 0)]) fails Obstacle.no_page_before
}

test "a blank page moves every later page on, and can be closed up again" {
  expect after([1, 2, 2, 3], [(:insert_blank, 2)]) == "1 3 3 4"
  expect after([1, 3, 3, 4], [(:remove_blank, 2)]) == "1 2 2 3"
  expect after([1, 2], [(:remove_blank, each(0, 1))]) fails Obstacle.no_blank_page
}

test "a foldout starts empty, and takes strips from either side" {
  expect after([2, 3, 3, 4], [(:toggle_foldout, 0)]) == "2 3 3 4"
  expect after([2, 3, 3, 4], [(:toggle_foldout, 0), (:slide_forward, 2)]) == "2 3 3+ 4"
  expect after([2, 3, 4, 5], [(:toggle_foldout, 0), (:remove_blank, 2)]) == "2 3 3+ 4"
}

test "removing a foldout keeps its strips" {
  expect after([3, 4, 4], [(:toggle_foldout, 0), (:slide_back, 1), (:toggle_foldout, 1)]) == "3 4 4"
}

test "a foldout goes when the part no longer reaches it" {
  folded = apply(on_small_paper([line(); 2], [1, 2]), :toggle_foldout, 1)
  expect folded.book.spreads_with_foldout == [1]
  expect apply(folded, :slide_back, 1).book.spreads_with_foldout.is_empty()
}

test "after any moves, a slide takes its line exactly one page" (steps: List<(Move, u8)>) {
  var part = on_small_paper([line(), line(60), line(), line(100), line(), line()], [1; 6])
  for (move, choice) in steps {
    index = Int(choice) % 6
    moved = apply(part, move, index) catch _ { continue }
    (was, now) = (part.positions[index].page, moved.positions[index].page)
    if move is :slide_forward | :insert_blank { expect part.book.page_after(was) == now }
    if move is :slide_back | :remove_blank { expect part.book.page_before(was) == now }
    part = moved
  }
}
