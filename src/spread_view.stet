// Draws the pages that are in view together, with their strips.
import extra/term_ui as ui
import extra/tui { Frame, Style }
import ./book { Page }
import ./music { Beats, Line }
import ./review { Review }
import ./turns { Timing }
import ./wording

const faint = Style { dim: true }

pub fn timing_style(timing: Timing) -> Style {
  if timing.is_tight() { Style { color: :red, bold: true } } else { Style { color: :green } }
}

// The mark tells a tight turn from a safe one where there's no color.
pub fn timing_mark(timing: Timing) -> Str {
  if timing.is_tight() { "✗" } else { "✓" }
}

// Shows the spread that the selected line is on.
pub fn show(review: Review, selected: Size) {
  page = review.part.positions[selected].page
  pages = review.part.book.spread_of(page)
  ui.column(width: :fill, height: :fill, () => {
    ui.row(height: :fill, () => {
      if page.spread() == 0 {
        ui.column(width: :fill, () => {})
      }

      for shown in pages {
        title = if shown.is_foldout { "Foldout" } else { "Page {shown.number}" }
        ui.panel(title, width: :fill, height: :fill, () => {
          ui.canvas((edit frame) => draw_page(edit frame, review, shown, selected))
        })
      }
    })

    ui.row(() => {
      turn_label(review, "◀ turn in", review.part.lines_on(pages[0]).0)
      ui.spacer()
      turn_label(review, "turn out ▶", review.part.lines_on(pages[pages.size - 1]).1)
    })
  })
}

fn turn_label(review: Review, title: Str, line: Size) {
  turn = review.turn_onto(line) else return ui.label("")
  timing = turn.timing
  ui.label(" {title} {timing.available} s {timing_mark(timing)} ", style: timing_style(timing))
}

fn draw_page(edit frame: Frame, review: Review, page: Page, selected: Size) {
  part = review.part
  (first, end) = part.lines_on(page)
  if first == end {
    return frame.put((frame.columns - 7) / 2, frame.rows / 2, "(blank)", faint)
  }

  // The last row says how much room is left.
  paper = part.book.paper
  rows = max(frame.rows - 1, 1)
  free = paper.height - paper.margin - part.positions[end - 1].top - part.lines[end - 1].height
  var footer = "{free} mm free"

  // If there are more strips than rows, those nearest the selection are shown.
  count = min(end - first, rows)
  start = (selected - count / 2).clamp(first, end - count)
  if count < end - first { footer.add(", {end - first - count} not shown") }
  frame.put(1, rows, footer, faint)

  // Strips are placed to scale, as far as that leaves a row for each.
  var row = -1
  for line in start..start + count {
    to_scale = (part.positions[line].top - paper.margin) * rows / paper.room()
    row = min(max(to_scale, row + 1), rows - (start + count - line))
    draw_strip(edit frame, row, review, line, line == selected)
  }
}

// A strip has its line's number, a § if it begins a movement, its measures if the page is wide, its
// staff, and the seconds that a turn after it would have.
fn draw_strip(edit frame: Frame, row: Int, review: Review, line: Size, is_selected: Bool) {
  part = review.part
  number = "{line + 1}".pad_start("{part.lines.size}".size)
  mark = if wording.heading_at(part, line) is none { " " } else { "§" }
  var heading = "{if is_selected { "▸" } else { " " }}{number}{mark}"
  if frame.columns >= 34 { heading.add("m.{wording.measures(part, line)} ".pad_end(10)) }

  timing = review.timing_after(line)
  seconds = (if timing is some(after) { " {after.available}s" } else { " end" }).pad_start(6)
  width = max(frame.columns - heading.char_count() - seconds.size, 0)
  frame.put(0, row, heading + staff(part.lines[line], width), Style { reverse: is_selected })

  // A break that's short of time only matters once there's a turn on it.
  is_harmless = timing is none
    or (timing is some(after) and after.is_tight() and review.turn_onto(line + 1) is none)
  style = if timing is some(after) and not is_harmless { timing_style(after) } else { faint }
  frame.put(frame.columns - seconds.size, row, seconds, style)
}

// Draws rests as dots and notes as a thick line. Even a short rest gets a dot.
fn staff(line: Line, width: Size) -> Text {
  if line.is_silent() { return "·".repeat(width) }
  if width < 3 { return "━".repeat(width) }

  opening = min(cells_for(line.opening_rest, line, width), width - 2)
  closing = min(cells_for(line.closing_rest, line, width), width - 1 - opening)
  "·".repeat(opening) + "━".repeat(width - opening - closing) + "·".repeat(closing)
}

fn cells_for(rest: Beats, line: Line, width: Size) -> Int {
  (rest.units * width).ceil_div(line.length().units)
}
