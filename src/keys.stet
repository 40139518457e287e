// What each key does. A dialog's own keys are in dialogs.stet, since they only work inside it.
import extra/term_ui as ui
import extra/tui { Key }
import ./alt_keys
import ./app { App }

pub table Direction | arrow: Key | letter: Char {
  left              | :left      | 'h'
  down              | :down      | 'j'
  up                | :up        | 'k'
  right             | :right     | 'l'
}

// Returns true when this direction's arrow or its letter is pressed.
pub fn is_toward(direction: Direction) -> Bool {
  ui.is_pressed(direction.arrow) or is_typed(direction.letter)
}

fn is_typed(letter: Char) -> Bool { ui.is_pressed(:char(letter)) }

// Sees every key first, whatever is on the screen.
pub fn intercept(edit app: App) {
  alt_keys.ignore()

  // A notice lasts until the next key, which is then handled as usual.
  ui.intercept_keys(_ => {
    app.notices.clear()
    false
  })
}

pub fn arrange(edit app: App) {
  if is_toward(:up) { app.select(app.selected - 1) }
  if is_toward(:down) { app.select(app.selected + 1) }
  if ui.is_pressed(:page_up) { app.select_previous_page() }
  if ui.is_pressed(:page_down) { app.select_next_page() }
  if ui.is_pressed(:home) { app.select(0) }
  if ui.is_pressed(:end) { app.select(app.part().lines.size) }
  if is_typed('n') { app.select_next_tight_turn() }

  if is_toward(:right) { app.move_selected(:slide_forward) }
  if is_toward(:left) { app.move_selected(:slide_back) }
  if is_typed('b') { app.move_selected(:insert_blank) }
  if is_typed('B') { app.move_selected(:remove_blank) }
  if is_typed('f') { app.move_selected(:toggle_foldout) }
  if is_typed('p') { app.propose() }

  if is_typed('a') { app.open_form(:line_after) }
  if is_typed('i') { app.open_form(:line_before) }
  if is_typed('e') { app.open_form(:line) }
  if is_typed('d') { app.remove_selected() }
  if is_typed('x') { app.open_form(:cut) }
  if is_typed('m') { app.open_form(:movement) }
  if is_typed('M') { app.join_selected() }
  if is_typed('r') { app.open_repeats() }
  if is_typed('s') { app.open_form(:setup) }

  if is_typed('u') { app.undo() }
  if is_typed('U') { app.redo() }
  if is_typed('?') { app.open_help() }
  if is_typed('q') { ui.quit() }
}

pub fn choose_proposal(edit app: App) {
  if is_toward(:up) { app.step_proposal(-1) }
  if is_toward(:down) { app.step_proposal(1) }
  if is_toward(:left) { app.select_previous_page() }
  if is_toward(:right) { app.select_next_page() }
  if ui.is_pressed(:enter) { app.accept_proposal() }
  if ui.is_pressed(:escape) { app.return_to_pages() }
}
