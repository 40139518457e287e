// The sheet that's followed at the paste-up table: where each strip goes, page by page.
import unicode
import ./book { Page }
import ./part { Part }
import ./turns { Turn }
import ./wording

pub fn text(part: Part) -> Text {
  paper = part.book.paper
  found = turns.find(part)
  var sheet = "Pages are {paper.height} mm high. Tops are in mm from the top edge.\n\n"
  sheet.add(strip_table(part))
  sheet.add("\n{wording.verdict(found)}.\n")
  if not found.is_empty() { sheet.add("\n{turn_table(part, found)}") }
  sheet
}

fn strip_table(part: Part) -> Text {
  var rows: List<List<Text>> = [["Page", "Side", "Line", "Measures", "Top", "Height"]]
  var headings_by_row = Map<Int, Text>()
  for page in pages_to_print(part) {
    place: List<Text> = [wording.short_name(page), page.side().name]
    (first, end) = part.lines_on(page)
    if first == end { rows.push(place + ["", "blank"]) }
    for line in first..end {
      if wording.heading_at(part, line) is some(heading) { headings_by_row[rows.size] = heading }
      top = part.positions[line].top
      rows.push(
        place + ["{line + 1}", wording.measures(part, line), "{top}", "{part.lines[line].height}"]
      )
    }
  }

  // Headings go in afterward, so that a long title doesn't widen a column.
  aligned = unicode.format_table(rows, [:left, :left, :right, :left, :right, :right])
  var headed = ""
  for index, row in aligned.lines() {
    if headings_by_row.get(index) is some(heading) { headed.add("\n{heading}\n") }
    headed.add("{row}\n")
  }

  headed
}

// The last spread is printed whole, so that an empty foldout there isn't a surprise.
fn pages_to_print(part: Part) -> List<Page> {
  last = part.positions.last() else return []
  part.pages_in_use()
    + part.book.spread_of(last.page).filter(page => page.rank() > last.page.rank())
}

fn turn_table(part: Part, found: [Turn]) -> Text {
  var rows: List<List<Text>> = [["Turn", "Repeat", "Seconds", "Needs"]]
  for turn in found {
    var row: List<Text> = [
      wording.turn_pages(part, turn),
      wording.turn_repeat(part, turn),
      "{turn.timing.available}",
      "{turn.timing.needed}",
    ]
    if turn.timing.is_tight() { row.push("too tight") }
    rows.push(row)
  }

  unicode.format_table(rows, [:left, :left, :right, :right])
}
