import ./movement { Movement }
import ./moves { Move }
import ./music { Repeat }
import ./samples {
  line, moved_about, on_small_paper, repeat_into_rest, second_page_repeated, turn_and_back,
  two_movements,
}

test "the sheet lists every strip, blank page and turn" {
  lines = [line(), line(45, 0, 3.5), line(), line(), line()]
  part = on_small_paper(lines, [1, 1, 3, 4, 4]).with_repeats([Repeat { from: 12, to: 1 }])
  folded = moves.apply(moves.apply(part, :toggle_foldout, 2), :slide_back, 3)
  expect text(folded) == """
    Pages are 120 mm high. Tops are in mm from the top edge.

    Page  Side     Line  Measures  Top  Height
    1     right       1  1-4        10      30
    1     right       2  5-8        45      45
    2     left           blank
    3     right       3  9-12       10      30
    3+    foldout     4  13-16      10      30
    4     left        5  17-20      10      30
    5     right          blank

    2 of 3 turns too tight.

    Turn  Repeat  Seconds  Needs
    1→3               3.5    3.0
    3→1   m.12→1      0.0    4.0  too tight
    3+→4              0.0    3.0  too tight

    """
}

test "each movement has a heading before its first strip, and its own numbers" {
  part = moves.apply(moves.apply(two_movements(), :insert_blank, 2), :slide_forward, 3)
  expect text(part) == """
    Pages are 297 mm high. Tops are in mm from the top edge.

    Page  Side   Line  Measures  Top  Height

    Movement 1
    1     right     1  1-4        15      20
    1     right     2  5-8        43      20
    2     left         blank

    Movement 2: Très lent
    3     right     3  1-4        15      20
    4     left      4  5-8        15      20
    5     right        blank

    2 of 3 turns too tight.

    Turn  Repeat  Seconds  Needs
    1→3              10.0    3.0
    3→4               0.0    3.0  too tight
    4→3   2:8→1       0.0    4.0  too tight

    """
}

test "a part's only movement has a heading just if it has a title, which is printed whole" {
  pickup = text(second_page_repeated().with_movement(Movement { first_measure: 0 }))
  expect pickup.contains(" 0-3 ") and not pickup.contains("Movement")

  title = "楽".repeat(40)
  expect text(second_page_repeated().with_movement(Movement { title }))
    .contains("\nMovement 1: {title}\n1 ")
}

test "a part on one spread has no turns to list" {
  expect text(on_small_paper([line(); 2], [2, 3])).ends_with("\nNo page turns.\n")
}

test "the sheet gives a repeat the rest that it lands on" {
  expect text(repeat_into_rest()).ends_with("\n2→1   m.12→4      5.4    4.0\n")
}

test "the sheet gives a repeat only what a turn leaves of their rest" {
  expect text(turn_and_back()).ends_with("\n2→1   m.5→1       1.0    4.0  too tight\n")
}

test "after any moves, the sheet has each line once, in order, at its position" (
  steps: List<(Move, u8)>,
) {
  part = moved_about(steps)
  rows = strip_table(part)
    .lines()[1..]
    .filter(row => not row.ends_with("blank"))
    .map(row => row.words().list().join(" "))
  expect rows.size == part.lines.size
  for index, position in part.positions {
    number = position.page.number
    side = if position.page.is_foldout { "+ foldout" } else { [" left", " right"][number % 2] }
    measures = "{4 * index + 1}-{4 * index + 4}"
    expect rows[index]
      == "{number}{side} {index + 1} {measures} {position.top} {part.lines[index].height}"
  }
}
