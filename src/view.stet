// What the screen shows, and what each key does.
import extra/term_ui as ui
import extra/tui { Frame, Style }
import ./app { App }
import ./cost { Cost }
import ./dialogs
import ./part { Part }
import ./review { Review }
import ./spread_view { timing_mark, timing_style }
import ./wording

const key_reminders = [
  "↑↓ select  ←→ slide  b/B blank page  f foldout  n next tight turn  p propose",
  "a add  e edit  d delete  m movement  r repeats  s setup  u undo  ? help  q quit",
]

pub fn show(edit app: App) {
  // Alt with a key does nothing, even in an input, which has Alt keys of its own.
  ui.intercept_keys(event => event is :key(_, mods) and mods.has_alt)

  // A notice lasts until the next key, which is then handled as usual.
  ui.intercept_keys(_ => {
    app.notices.clear()
    false
  })

  header(app.shown())
  if app.part().lines.is_empty() {
    ui.panel(
      "",
      height: :fill,
      () => ui.text("This part has no lines yet. Press a to add the first."),
    )
  } else {
    ui.with_size((columns, _) => ui.row(height: :fill, () => {
      spread_view.show(app.shown(), app.selected)
      ui.panel("Turns", width: :fixed(if columns < 110 { 28 } else { 38 }), height: :fill, () => {
        ui.canvas((edit frame) => draw_turns(edit frame, app.shown(), app.selected))
      })
    }))

    if movement_details(app.shown().part, app.selected) is some(details) { ui.label(details) }
    ui.label(line_details(app.shown().part, app.selected))
  }

  status(app)
  match app.mode {
    :arranging => arrange(edit app)
    :help => dialogs.help(edit app)
    :form(_) => dialogs.form(edit app)
    :proposals(_, _) => choose_proposal(edit app)
    :repeats => dialogs.repeats(edit app)
  }
}

fn status(app: App) {
  for notice in app.notices {
    ui.label(notice, style: Style { color: :yellow, bold: true })
  }

  if not app.notices.is_empty() { return }

  problem = if app.saving is :failed(reason) { "Not saved: {reason}" } else { "" }
  ui.label(problem, style: Style { color: :red, bold: true })
}

fn arrange(edit app: App) {
  for reminder in key_reminders { ui.label(reminder, style: Style { dim: true }) }
  selection_keys(edit app)
  editing_keys(edit app)
  if ui.is_pressed(:right) or ui.is_pressed(:char('l')) { app.move_selected(:slide_forward) }
  if ui.is_pressed(:left) or ui.is_pressed(:char('h')) { app.move_selected(:slide_back) }
  if ui.is_pressed(:char('b')) { app.move_selected(:insert_blank) }
  if ui.is_pressed(:char('B')) { app.move_selected(:remove_blank) }
  if ui.is_pressed(:char('f')) { app.move_selected(:toggle_foldout) }
  if ui.is_pressed(:char('p')) { app.propose() }
  if ui.is_pressed(:char('u')) { app.undo() }
  if ui.is_pressed(:char('U')) { app.redo() }
  if ui.is_pressed(:char('?')) { app.open_help() }
  if ui.is_pressed(:char('q')) { ui.quit() }
}

// The pages above show the chosen proposal, and nothing changes until it's accepted.
fn choose_proposal(edit app: App) {
  if app.mode is :proposals(offered, chosen) {
    ui.label("  {"As it is".pad_end(15)}{cost_summary(cost.of_part(app.part()))}", style: Style {
      dim: true,
    })

    for index, proposal in offered {
      mark = if index == chosen { "▸" } else { " " }
      ui.label(
        "{mark} {proposal.remedy.title.pad_end(15)}{cost_summary(proposal.cost)}",
        style: Style { reverse: index == chosen },
      )
    }
  }

  ui.label("↑↓ choose  ←→ look through its pages  Enter accept  Esc cancel", style: Style {
    dim: true,
  })

  if ui.is_pressed(:up) or ui.is_pressed(:char('k')) { app.step_proposal(-1) }
  if ui.is_pressed(:down) or ui.is_pressed(:char('j')) { app.step_proposal(1) }
  if ui.is_pressed(:left) or ui.is_pressed(:char('h')) { app.select_previous_page() }
  if ui.is_pressed(:right) or ui.is_pressed(:char('l')) { app.select_next_page() }
  if ui.is_pressed(:enter) { app.accept_proposal() }
  if ui.is_pressed(:escape) { app.return_to_pages() }
}

fn cost_summary(total: Cost) -> Text {
  var parts: List<Text> = [total.tight_turns.with_noun("tight turn", "tight turns")]
  if total.tight_turns > 0 { parts[0].add(" ({total.missing} s short)") }
  parts.push((total.leaves + 1).with_noun("spread", "spreads"))
  if total.blank_pages > 0 { parts.push("{total.blank_pages} blank") }
  if total.foldouts > 0 { parts.push(total.foldouts.with_noun("foldout", "foldouts")) }
  parts.join(", ")
}

fn header(review: Review) {
  part = review.part
  pages = part.positions.last()?.page.number else 0
  is_tight = review.turns.any(turn => turn.timing.is_tight())
  ui.row(gap: 2, () => {
    ui.label("Page Turn Paste-Up", style: Style { bold: true })
    ui.label("{part.lines.size.with_noun("line", "lines")} on {pages.with_noun("page", "pages")}")
    ui.spacer()
    ui.label(wording.verdict(review.turns), style: Style {
      color: if is_tight { :red } else { :green },
      bold: true,
    })
  })
}

// Lists the turns, with those that leave the selected line's spread underlined. A long list follows
// the selection, and its heading counts the turns that are out of view.
fn draw_turns(edit frame: Frame, review: Review, selected: Size) {
  part = review.part
  count = min(review.turns.size, max(frame.rows - 1, 0))
  nearest = review.turns.partition_point(turn => turn.from_line < selected)
  start = (nearest - count / 2).clamp(0, review.turns.size - count)
  more = if count < review.turns.size { " +{review.turns.size - count}" } else { "" }
  frame.put(0, 0, "  pages  has/needs{more}", Style { dim: true })
  for row, turn in review.turns[start..start + count] {
    timing = turn.timing
    is_here = part.spread_of(turn.from_line) == part.spread_of(selected)
    pages = wording.turn_pages(part, turn).pad_end(6)
    text = "{timing_mark(timing)} {pages} {timing.available}/{timing.needed} {wording.turn_repeat(part, turn)}"
    frame.put(0, row + 1, tui.truncate(text.trim_end(), frame.columns), Style {
      ..timing_style(timing),
      underline: is_here,
    })
  }
}

fn movement_details(part: Part, line: Size) -> Text? {
  index = part.movement_of(line)
  heading = try wording.heading(part, index)
  if index == 0 { heading } else { "{heading} · {part.movements[index].pause} s pause before" }
}

fn line_details(part: Part, index: Size) -> Text {
  line = part.lines[index]
  opening = line.opening_rest.text().without_trailing_zeros()
  closing = line.closing_rest.text().without_trailing_zeros()
  [
    "Line {index + 1}: m.{wording.measures(part, index)}",
    "{line.height} mm at {part.positions[index].top} mm",
    "{line.beats_per_measure} beats at {line.tempo}",
    "rests {opening} and {closing} beats",
  ].join(" · ")
}

fn selection_keys(edit app: App) {
  if ui.is_pressed(:up) or ui.is_pressed(:char('k')) { app.select(app.selected - 1) }
  if ui.is_pressed(:down) or ui.is_pressed(:char('j')) { app.select(app.selected + 1) }
  if ui.is_pressed(:page_up) { app.select_previous_page() }
  if ui.is_pressed(:page_down) { app.select_next_page() }
  if ui.is_pressed(:home) { app.select(0) }
  if ui.is_pressed(:end) { app.select(app.part().lines.size) }
  if ui.is_pressed(:char('n')) { app.select_next_tight_turn() }
}

fn editing_keys(edit app: App) {
  if ui.is_pressed(:char('a')) { app.open_form(:line_after) }
  if ui.is_pressed(:char('i')) { app.open_form(:line_before) }
  if ui.is_pressed(:char('e')) { app.open_form(:line) }
  if ui.is_pressed(:char('d')) { app.remove_selected() }
  if ui.is_pressed(:char('x')) { app.open_form(:cut) }
  if ui.is_pressed(:char('m')) { app.open_form(:movement) }
  if ui.is_pressed(:char('M')) { app.join_selected() }
  if ui.is_pressed(:char('r')) { app.open_repeats() }
  if ui.is_pressed(:char('s')) { app.open_form(:setup) }
}
