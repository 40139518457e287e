// The state of the interface, and what the editor can do to it. It knows nothing about the screen.
// An action that needs a line does nothing in a part that has none, so callers needn't check.
import ./forms { Form, Subject }
import ./moves { Move, Obstacle }
import ./music
import ./numbering
import ./part { Part }
import ./proposals { Proposal }
import ./refusal { Refusal }
import ./review { Review }
import ./turns { tight_count }

// The part as it was before a change, or after one that has been undone.
type Version { review: Frozen<Review>, selected: Size }

pub type Mode = arranging | help | form(Form) | repeats | proposals(List<Proposal>, chosen: Size)

// The forms that the editor can ask for. Most are about the selected line.
pub table FormKind | needs_line: Bool {
  line_after       | false
  line_before      | false
  line             | true
  cut              | true
  movement         | true
  new_repeat       | true
  repeat           | true
  setup            | false
}

// Whether the editor's work is safe. This alone decides what session.stet writes.
pub type Saving =
  | nothing_to_save  // the part has been neither changed nor restacked
  | pending
  | failed(reason: Text)
  | saved  // the last save worked, though the file may have changed since

pub type App {
  pub readonly saving: Saving = :nothing_to_save,
  pub readonly mode: Mode = :arranging,
  review: Frozen<Review>,
  // The index of a line, or 0 if there are none.
  pub readonly selected: Size = 0,
  // The index of a repeat in their list, which stays as it is while a repeat's form is open.
  pub readonly highlighted: Size = 0,
  // What the editor should know about the last key, such as why it was refused.
  pub notices: List<Text> = [],
  past: List<Version> = [],
  undone: List<Version> = [],
}
  claim @selected == 0 or @selected < @review.part.lines.size
  // A part that has changed, or was waiting to be saved, is never taken to be saved.
  claim every method except [set_saving] {
    @saving is :pending | :failed(_)
      or (@saving == old @saving and @review.part == old @review.part)
  }

pub fn App.new(take part: Part) -> App { App { review: Frozen.of(Review.new(part)) } }

// The part that's on the screen, which is a proposal while the editor is looking at one.
pub fn App.shown(self) -> read Review {
  if @mode is :proposals(offered, chosen) { offered[chosen].review.value } else { @review.value }
}

pub fn App.part(self) -> read Part { @review.part }

// Nothing differs but the open dialog and the notices.
spec fn App.has_work_of(self, other: App) -> Bool {
  identical(@review, other.review)
    and @selected == other.selected
    and @highlighted == other.highlighted
    and @saving == other.saving
    and identical(@past, other.past)
    and identical(@undone, other.undone)
}

// Stops at the first line or the last.
pub fn App.select(edit self, line: Int) { @selected = max(min(line, @part().lines.size - 1), 0) }

pub fn App.select_next_page(edit self) {
  position = @shown().part.positions.get(@selected) else return
  @select(@shown().part.lines_on(position.page).1)
}

pub fn App.select_previous_page(edit self) {
  position = @shown().part.positions.get(@selected - 1) else return
  @select(@shown().part.lines_on(position.page).0)
}

// Goes to the line that the next tight turn leaves from, and starts again after the last.
pub fn App.select_next_tight_turn(edit self) {
  lines = @shown().turns.filter(turn => turn.timing.is_tight()).map(turn => turn.from_line)
  @select(lines.first_where(line => line > @selected) else lines.first() else return)
}

// Every change to the part goes through here, so that it can be undone.
pub fn App.change(edit self, take part: Part, selected: Int) {
  claim @part() == old part
  claim @part() == old @part() or (@past.last() is some(last) and last.review.part == old @part())

  if part == @part() { return }
  @past.push(@version())
  @undone.clear()
  @restore(Version { review: Frozen.of(Review.new(part)), selected: max(selected, 0) })
}

pub fn App.undo(edit self) {
  version = @past.pop() else return @tell("There's nothing to undo.")
  @undone.push(@version())
  @restore(version)
}

pub fn App.redo(edit self) {
  version = @undone.pop() else return @tell("There's nothing to redo.")
  @past.push(@version())
  @restore(version)
}

fn App.version(self) -> Version { Version { review: @review, selected: @selected } }

fn App.restore(edit self, version: Version) {
  @selected = 0
  @review = version.review
  @select(version.selected)
  if not @is_unsaved() { @saving = :pending }
}

pub fn App.is_unsaved(self) -> Bool { @saving is :pending | :failed(_) }

pub fn App.set_saving(edit self, take saving: Saving) { @saving = saving }

pub fn App.tell(edit self, notice: Str) { @notices.push(notice) }

pub fn App.move_selected(edit self, move: Move) {
  if @part().lines.is_empty() { return }
  moved = moves.apply(@part(), move, @selected) catch e {
    return @tell(match e {
      Obstacle(obstacle) => obstacle.message()
      Refusal(refusal) => refusal.message()
    })
  }

  @change(moved, @selected)
}

pub fn App.remove_selected(edit self) {
  if @part().lines.is_empty() { return }
  line = @selected
  shorter = @part().without_line(line) catch refusal { return @tell(refusal.message()) }
  @tell("Line {line + 1} is deleted. Press u to bring it back.")
  @change_line(shorter, line)
}

pub fn App.join_selected(edit self) {
  if @part().lines.is_empty() { return }
  joined = @part().joined_at(@selected) catch refusal { return @tell(refusal.message()) }
  @change(joined, @selected)
}

// Takes a part in which the line at this index has been added, edited or deleted, in the selected
// line's movement.
fn App.change_line(edit self, take part: Part, index: Size) {
  changed = @part().movement_of(@selected)
  repeats =
    @part().repeats.filter(repeat => numbering.movement_with(@part().spans, repeat.from) == changed)
  displaced = music.displaced(repeats, @part().lines, part.lines, index)
  if displaced.first() is some(first) {
    var names = numbering.repeat_name(@part().spans, first)
    if displaced.size > 1 {
      names.add(" and {(displaced.size - 1).with_noun("other", "others")}")
    }

    @tell("Check the repeat {names}, which may now fall on other music.")
  }

  @change(part, index)
}

pub fn App.open_help(edit self) { @mode = :help }

pub fn App.open_repeats(edit self) {
  if @part().lines.is_empty() { return }
  (@mode, @highlighted) = (:repeats, 0)
}

// Leaves the help, the list of repeats or the proposals.
pub fn App.return_to_pages(edit self) { @mode = :arranging }

pub fn App.open_form(edit self, kind: FormKind) {
  claim @has_work_of(old self)

  part = @part()
  if kind.needs_line and part.lines.is_empty() { return }
  if kind is :cut and part.lines[@selected].measures == 1 {
    return @tell("Line {@selected + 1} has only one measure, so it can't be cut.")
  }

  @mode = :form(match kind {
    :line_after => forms.new_line(part, min(@selected + 1, part.lines.size), @selected)
    :line_before => forms.new_line(part, @selected, @selected)
    :line => forms.line(part, @selected)
    :cut => forms.cut(part, @selected)
    :movement => forms.movement_at(part, @selected)
    :new_repeat => forms.new_repeat(part, @selected)
    :repeat => forms.repeat(part, @highlighted)
    :setup => forms.setup(part)
  })
}

// Lends the form that's open, if one is, for its inputs to type into.
pub fn App.edit_form(edit self, editor: fn(edit Form)) {
  if edit @mode is :form(open) { editor(edit open) }
}

// A form with a mistake stays open, and says what's wrong.
pub fn App.submit_form(edit self) {
  claim if @mode is :form(_) { @has_work_of(old self) }

  :form(form) = @mode else return
  @apply(form) catch mistake {
    if edit @mode is :form(open) { open.problem = mistake.message }
  }
}

fn App.apply(edit self, form: Form) {
  applied = form.applied_to(@part())
  match form.subject {
    :new_line(index, _) | :line(index) => @change_line(applied.part, index)
    :cut(index) => @change(applied.part, index + 1)
    :new_repeat | :repeat(_) | :movement(_) | :setup => @change(applied.part, @selected)
  }

  if applied.repeat_index is some(index) { @highlighted = index }
  @mode = mode_behind(form.subject)
}

pub fn App.cancel_form(edit self) {
  claim @has_work_of(old self)

  if @mode is :form(form) { @mode = mode_behind(form.subject) }
}

// Returns what a form goes back to when it closes.
fn mode_behind(subject: Subject) -> Mode {
  match subject {
    :new_repeat | :repeat(_) => :repeats
    :new_line(_, _) | :line(_) | :cut(_) | :movement(_) | :setup => :arranging
  }
}

// Stops at the first repeat or the last.
pub fn App.highlight(edit self, index: Int) {
  @highlighted = max(min(index, @part().repeats.size - 1), 0)
}

pub fn App.remove_highlighted(edit self) {
  fewer = @part().without_repeat(@highlighted) catch refusal { return @tell(refusal.message()) }
  @change(fewer, @selected)
}

pub fn App.propose(edit self) {
  claim @part() == old @part()
  claim if old @mode is :arranging and @mode is :proposals(shown, _) {
    every proposal in shown {
      proposal.review.part.has_music_of(@part())
        and tight_count(proposal.review.turns) <= tight_count(@review.turns)
    }
  }

  offered = proposals.propose(@part())
  if offered.is_empty() {
    return @tell("No other breaks, blank pages or foldouts would do better.")
  }

  @mode = :proposals(offered, 0)
}

// Looks at a later or an earlier proposal, if there is one.
pub fn App.step_proposal(edit self, step: Int) {
  if edit @mode is :proposals(offered, chosen) and 0 <= chosen + step < offered.size {
    chosen += step
  }
}

pub fn App.accept_proposal(edit self) {
  claim @part() == old @shown().part and @shown().part == @part()

  accepted = copy @shown().part
  @mode = :arranging
  @change(accepted, @selected)
}
