// The boxes that open over the pages, each with its own keys.
import extra/term_ui as ui
import extra/tui { Style }
import ./app { App }
import ./keys
import ./numbering
import ./review { Review }
import ./spread_view { timing_mark, timing_style }
import ./wording

const key_guide = [
  ("↑ ↓", "select a line"),
  ("PgUp PgDn", "select by pages, or go to either end with Home and End"),
  ("n", "go to the next turn that's too tight"),
  ("→", "slide the line, and those below it, to the next page"),
  ("←", "slide the line, and those above it, to the page before"),
  ("b B", "insert or remove a blank page before this page"),
  ("f", "add or remove a foldout on this spread"),
  ("p", "propose better breaks, blank pages or foldouts"),
  ("a i", "add a line after this one, or insert one before it"),
  ("e d", "edit or delete this line"),
  ("x", "cut this line in two at a barline"),
  ("m M", "begin or edit a movement here, or join it to the one before"),
  ("r", "list repeats, and skips to a second ending or a coda"),
  ("s", "set up the paper, and the time that a turn takes"),
  ("u U", "undo or redo"),
  ("q", "quit, with every change already saved"),
]

pub fn help(edit app: App) {
  ui.dialog("help", "Help", width: :fixed(74), () => {
    for (names, action) in key_guide { ui.label(names.pad_end(11) + action) }
    ui.label("")
    ui.text(
      "A strip shows notes as ━ and rests as ·, and then the seconds that a turn after it would have. Green is enough. § begins a movement."
    )
    if ui.is_pressed(:escape, help: "close")
        or ui.is_pressed(:char('?'))
        or ui.is_pressed(:char('q')) {
      app.return_to_pages()
    }

    ui.key_help()
  })
}

pub fn form(edit app: App) {
  var is_submitted = false, is_canceled = false
  app.edit_form((edit open) => {
    ui.dialog("form", open.title, width: :fixed(62), () => {
      for edit field in open.fields {
        ui.row(gap: 1, () => {
          ui.label(field.label, style: Style { bold: ui.has_focus(field.label) }, width: :fixed(14))
          if ui.text_input(
            field.label,
            edit field.typed,
            placeholder: field.current,
            width: :fixed(field.columns),
          ) {
            is_submitted = true
          }

          ui.label(field.hint, style: Style { dim: true })
        })
      }

      ui.label("")
      if not open.problem.is_empty() { ui.text(open.problem, style: Style { color: :red }) }
      ui.label("Type over a value  Tab next  Enter done  Esc cancel", style: Style { dim: true })
      is_canceled = ui.is_pressed(:escape)
    })
  })

  if is_submitted { app.submit_form() }
  if is_canceled { app.cancel_form() }
}

pub fn repeats(edit app: App) {
  ui.dialog("repeats", "Repeats", width: :fixed(62), () => {
    count = app.part().repeats.size
    if count == 0 { ui.label("There are none yet.") }
    selected = ui.list("repeats", count, app.highlighted, height: :fixed(min(count, 10)), index => {
      repeat_row(app.shown(), index)
    })

    app.highlight(selected)
    if keys.is_toward(:up) { app.highlight(selected - 1) }
    if keys.is_toward(:down) { app.highlight(selected + 1) }
    if ui.is_pressed(:char('a'), help: "add") { app.open_form(:new_repeat) }

    // With no repeats, these two aren't listed in the help either.
    if count > 0 and ui.is_pressed(:char('e'), help: "edit") { app.open_form(:repeat) }
    if count > 0 and ui.is_pressed(:char('d'), help: "delete") { app.remove_highlighted() }
    if ui.is_pressed(:escape, help: "close") { app.return_to_pages() }
    ui.label("")
    ui.key_help()
  })
}

fn repeat_row(review: Review, index: Size) {
  repeat = review.part.repeats[index]
  from = numbering.measure_name(review.part.spans, repeat.from)
  to = numbering.measure_name(review.part.spans, repeat.to)
  route = "{from} {if repeat.to <= repeat.from { "back" } else { "on" }} to {to} ".pad_end(24)
  turn =
    review.turns.first_where(found => found.repeat == index) else return ui.label("{route}no turn")
  timing = turn.timing
  pages = wording.turn_pages(review.part, turn)
  ui.label(
    "{route}{timing_mark(timing)} {timing.available} s to turn {pages}",
    style: timing_style(timing),
  )
}
