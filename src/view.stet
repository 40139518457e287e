// What the screen shows. keys.stet says what each key does.
import extra/term_ui as ui
import extra/tui { Frame, Style }
import ./app { App }
import ./cost { Cost }
import ./dialogs
import ./keys
import ./part { Part }
import ./review { Review }
import ./spread_view { timing_mark, timing_style }
import ./wording

const key_reminders = [
  "↑↓ select  ←→ slide  b/B blank page  f foldout  n next tight turn  p propose",
  "a add  e edit  d delete  m movement  r repeats  s setup  u undo  ? help  q quit",
]

pub fn show(edit app: App) {
  keys.intercept(edit app)
  header(app.shown())
  if app.part().lines.is_empty() {
    ui.panel(
      "",
      height: :fill,
      () => ui.text("This part has no lines yet. Press a to add the first."),
    )
  } else {
    ui.with_size((columns, _) => ui.row(height: :fill, () => {
      spread_view.show(app.shown(), app.selected)
      ui.panel("Turns", width: :fixed(if columns < 110 { 28 } else { 38 }), height: :fill, () => {
        ui.canvas((edit frame) => draw_turns(edit frame, app.shown(), app.selected))
      })
    }))

    if movement_details(app.shown().part, app.selected) is some(details) { ui.label(details) }
    ui.label(line_details(app.shown().part, app.selected))
  }

  status(app)
  match app.mode {
    :arranging => {
      reminders()
      keys.arrange(edit app)
    }
    :help => dialogs.help(edit app)
    :form(_) => dialogs.form(edit app)
    :proposals(_, _) => {
      proposal_list(app)
      keys.choose_proposal(edit app)
    }
    :repeats => dialogs.repeats(edit app)
  }
}

fn status(app: App) {
  for notice in app.notices {
    ui.label(notice, style: Style { color: :yellow, bold: true })
  }

  if not app.notices.is_empty() { return }

  problem = if app.saving is :failed(reason) { "Not saved: {reason}" } else { "" }
  ui.label(problem, style: Style { color: :red, bold: true })
}

fn reminders() {
  for reminder in key_reminders { ui.label(reminder, style: Style { dim: true }) }
}

// The pages above show the chosen proposal, and nothing changes until it's accepted.
fn proposal_list(app: App) {
  if app.mode is :proposals(offered, chosen) {
    ui.label("  {"As it is".pad_end(15)}{cost_summary(cost.of_part(app.part()))}", style: Style {
      dim: true,
    })

    for index, proposal in offered {
      mark = if index == chosen { "▸" } else { " " }
      ui.label(
        "{mark} {proposal.remedy.title.pad_end(15)}{cost_summary(proposal.cost)}",
        style: Style { reverse: index == chosen },
      )
    }
  }

  ui.label("↑↓ choose  ←→ look through its pages  Enter accept  Esc cancel", style: Style {
    dim: true,
  })
}

fn cost_summary(total: Cost) -> Text {
  var parts: List<Text> = [total.tight_turns.with_noun("tight turn", "tight turns")]
  if total.tight_turns > 0 { parts[0].add(" ({total.missing} s short)") }
  parts.push((total.leaves + 1).with_noun("spread", "spreads"))
  if total.blank_pages > 0 { parts.push("{total.blank_pages} blank") }
  if total.foldouts > 0 { parts.push(total.foldouts.with_noun("foldout", "foldouts")) }
  parts.join(", ")
}

fn header(review: Review) {
  part = review.part
  pages = part.positions.last()?.page.number else 0
  is_tight = review.turns.any(turn => turn.timing.is_tight())
  ui.row(gap: 2, () => {
    ui.label("Page Turn Paste-Up", style: Style { bold: true })
    ui.label("{part.lines.size.with_noun("line", "lines")} on {pages.with_noun("page", "pages")}")
    ui.spacer()
    ui.label(wording.verdict(review.turns), style: Style {
      color: if is_tight { :red } else { :green },
      bold: true,
    })
  })
}

// Lists the turns, with those that leave the selected line's spread underlined. A long list follows
// the selection, and its heading counts the turns that are out of view.
fn draw_turns(edit frame: Frame, review: Review, selected: Size) {
  part = review.part
  count = min(review.turns.size, max(frame.rows - 1, 0))
  nearest = review.turns.partition_point(turn => turn.from_line < selected)
  start = (nearest - count / 2).clamp(0, review.turns.size - count)
  more = if count < review.turns.size { " +{review.turns.size - count}" } else { "" }
  frame.put(0, 0, "  pages  has/needs{more}", Style { dim: true })
  for row, turn in review.turns[start..start + count] {
    timing = turn.timing
    is_here = part.spread_of(turn.from_line) == part.spread_of(selected)
    pages = wording.turn_pages(part, turn).pad_end(6)
    text = "{timing_mark(timing)} {pages} {timing.available}/{timing.needed} {wording.turn_repeat(part, turn)}"
    frame.put(0, row + 1, tui.truncate(text.trim_end(), frame.columns), Style {
      ..timing_style(timing),
      underline: is_here,
    })
  }
}

fn movement_details(part: Part, line: Size) -> Text? {
  index = part.movement_of(line)
  heading = try wording.heading(part, index)
  if index == 0 { heading } else { "{heading} · {part.movements[index].pause} s pause before" }
}

fn line_details(part: Part, index: Size) -> Text {
  line = part.lines[index]
  opening = line.opening_rest.text().without_trailing_zeros()
  closing = line.closing_rest.text().without_trailing_zeros()
  [
    "Line {index + 1}: m.{wording.measures(part, index)}",
    "{line.height} mm at {part.positions[index].top} mm",
    "{line.beats_per_measure} beats at {line.tempo}",
    "rests {opening} and {closing} beats",
  ].join(" · ")
}
