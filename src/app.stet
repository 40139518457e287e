// The state of the interface, and what the editor can do to it. It knows nothing about the screen.
import ./part { Part }
import ./review { Review }

pub type App {
  review: Frozen<Review>,
  // The index of a line, or 0 if there are none.
  pub readonly selected: Size = 0,
}
  claim @selected == 0 or @selected < @review.part.lines.size

pub fn App.new(take part: Part) -> App { App { review: Frozen.of(Review.new(part)) } }

pub fn App.shown(self) -> read Review { @review.value }

pub fn App.part(self) -> read Part { @review.part }

// Stops at the first line or the last.
pub fn App.select(edit self, line: Int) { @selected = max(min(line, @part().lines.size - 1), 0) }

pub fn App.select_next_page(edit self) {
  position = @part().positions.get(@selected) else return
  @select(@part().lines_on(position.page).1)
}

pub fn App.select_previous_page(edit self) {
  position = @part().positions.get(@selected - 1) else return
  @select(@part().lines_on(position.page).0)
}

// Goes to the line that the next tight turn leaves from, and starts again after the last.
pub fn App.select_next_tight_turn(edit self) {
  lines = @review.turns.filter(turn => turn.timing.is_tight()).map(turn => turn.from_line)
  @select(lines.first_where(line => line > @selected) else lines.first() else return)
}
