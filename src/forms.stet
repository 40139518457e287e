// The questions that the editor answers to describe a line, a cut, a movement, a repeat or the
// paper.
import ./book { Pace, Paper }
import ./field { Field, Mistake, rest_text }
import ./movement { Movement }
import ./music { Line, Measure, Repeat, Rest }
import ./numbering { Span }
import ./part { Part }
import ./refusal { Refusal }

pub type Subject =
  | new_line(index: Size, joined: Size)
  | line(index: Size)
  | cut(index: Size)
  | movement(first_line: Size)
  | new_repeat
  | repeat(index: Size)
  | setup

pub data Form { subject: Subject, title: Text, fields: List<Field>, problem: Text = "" }

const usual_line = Line { height: 20, measures: 4, tempo: 120 }

// A new line starts out like the one before it, but with no rests. It joins the movement of the
// selected line.
pub fn new_line(part: Part, index: Size, selected: Size) -> Form {
  model = part.lines.get(index - 1) else part.lines.first() else usual_line
  fields = line_fields(Line { ..model, opening_rest: 0, closing_rest: 0 })
  Form {
    subject: :new_line(index, part.movement_of(selected)),
    title: "New line {index + 1}",
    fields,
  }
}

pub fn line(part: Part, index: Size) -> Form {
  require index < part.lines.size

  Form { subject: :line(index), title: "Line {index + 1}", fields: line_fields(part.lines[index]) }
}

const rest_hint = "beats, or 2m+1, or all"

fn line_fields(described: Line) -> List<Field> {
  [
    Field { label: "Height", hint: "mm", current: "{described.height}" },
    Field { label: "Measures", hint: "", current: "{described.measures}" },
    Field { label: "Beats", hint: "in a measure", current: "{described.beats_per_measure}" },
    Field { label: "Tempo", hint: "beats a minute", current: "{described.tempo}" },
    Field {
      label: "Opening rest",
      hint: rest_hint,
      current: rest_text(described.opening_rest, described),
    },
    Field {
      label: "Closing rest",
      hint: rest_hint,
      current: rest_text(described.closing_rest, described),
    },
  ]
}

fn read_line(fields: [Field]) -> Line {
  [height, measures, beats, tempo, opening, closing] = fields else panic("it's a line's form")
  unrested = Line {
    height: height.whole_number(1, music.max_height),
    measures: measures.whole_number(1, music.max_measures),
    beats_per_measure: beats.whole_number(1, music.max_beats_per_measure),
    tempo: tempo.whole_number(1, music.max_tempo),
  }

  Line { ..unrested, opening_rest: opening.rest(unrested), closing_rest: closing.rest(unrested) }
}

// The answer that takes the rest at a cut or a sign from its line's opening and closing rests.
const as_listed = "auto"

fn read_rest_unless_listed(field: Field, on_line: Line) -> Rest? {
  if field.answer() == as_listed { none } else { field.rest(on_line) }
}

// Returns the number that a line's first measure has in its movement.
fn first_number_on(part: Part, index: Size) -> Int {
  (first, _) = music.measure_numbers(part.lines, index)
  part.spans[part.movement_of(index)].number_of(first)
}

// A cut starts out at the middle of the line, with an odd measure going to the second half.
pub fn cut(part: Part, index: Size) -> Form {
  require index < part.lines.size and part.lines[index].measures > 1

  middle = first_number_on(part, index) + part.lines[index].measures / 2 - 1
  fields: List<Field> = [
    Field { label: "After measure", hint: "the first half's last", current: "{middle}" },
    Field { label: "Rest before", hint: rest_hint, current: as_listed },
    Field { label: "Rest after", hint: rest_hint, current: as_listed },
  ]

  Form { subject: :cut(index), title: "Cut line {index + 1}", fields }
}

fn with_cut(part: Part, index: Size, fields: [Field]) -> Part {
  [last_measure, before, after] = fields else panic("it's a cut's form")
  (whole, first_number) = (part.lines[index], first_number_on(part, index))
  number = last_measure.whole_number(first_number, first_number + whole.measures - 2) catch wrong {
    fail Mistake { message: "{wrong.message} Each half needs at least one measure." }
  }

  measures = number - first_number + 1
  (first, second) = whole.halves(measures)
  part.with_line_cut(
    index,
    measures,
    read_rest_unless_listed(before, first),
    read_rest_unless_listed(after, second),
  )
}

// Asks about the movement that begins at this line, or about a new one. Movement 1 has no pause.
pub fn movement_at(part: Part, first_line: Size) -> Form {
  (title, described) = match part.movement_at(first_line) {
    some(index) => ("Movement {index + 1}", part.movements[index])
    none =>
      ("New movement {part.movement_of(first_line) + 2}", Movement { pause: movement.usual_pause })
  }

  var fields: List<Field> = [
    Field { label: "Title", hint: "Space for none", current: described.title, columns: 26 },
    Field { label: "First measure", hint: "0 for a pickup", current: "{described.first_measure}" },
  ]

  if first_line > 0 {
    fields.push(Field {
      label: "Pause",
      hint: "seconds, or 0 for attacca",
      current: "{described.pause}",
    })
  }

  Form { subject: :movement(first_line), title, fields }
}

fn read_movement(first_line: Size, fields: [Field]) -> Movement {
  [title, first_measure, ..] = fields else panic("it's a movement's form")
  Movement {
    first_line,
    title: title.title(),
    first_measure: first_measure.whole_number(0, movement.max_first_measure),
    pause: if fields is [_, _, pause] { pause.pause() } else { 0 },
  }
}

// A new repeat starts out going from the end of this line to the top of its movement.
pub fn new_repeat(part: Part, line_index: Size) -> Form {
  (_, last) = music.measure_numbers(part.lines, line_index)
  top = part.spans[part.movement_of(line_index)].first
  Form {
    subject: :new_repeat,
    title: "New repeat",
    fields: repeat_fields(part, Repeat { from: last, to: top }),
  }
}

pub fn repeat(part: Part, index: Size) -> Form {
  require index < part.repeats.size

  Form {
    subject: :repeat(index),
    title: "Repeat",
    fields: repeat_fields(part, part.repeats[index]),
  }
}

fn repeat_fields(part: Part, described: Repeat) -> List<Field> {
  index = numbering.movement_with(part.spans, described.from)
  span = part.spans[index]
  (from, to) = (span.number_of(described.from), span.number_of(described.to))
  [
    Field { label: "From", hint: "the end of this measure", current: "{from}" },
    Field { label: "To", hint: "the start of this measure", current: "{to}" },
    sign_rest_field("Rest before", described.rest_before),
    sign_rest_field("Rest after", described.rest_after),
    Field { label: "Movement", hint: "that both signs are in", current: "{index + 1}" },
  ]
}

fn sign_rest_field(label: Str, rest: Rest?) -> Field {
  current = if rest is some(beats) { beats.text().without_trailing_zeros() } else { as_listed }
  Field { label, hint: "beats, or {as_listed} to use the line's", current }
}

fn read_repeat(part: Part, fields: [Field]) -> Repeat {
  [from_field, to_field, before, after, movement_field] = fields else panic("it's a repeat's form")
  span = part.spans[movement_field.whole_number(1, part.spans.size) - 1]
  (from, to) = (read_measure(from_field, span), read_measure(to_field, span))
  Repeat {
    from,
    to,
    rest_before: read_rest_unless_listed(before, part.lines[music.line_of(part.lines, from)]),
    rest_after: read_rest_unless_listed(after, part.lines[music.line_of(part.lines, to)]),
  }
}

fn with_repeat(part: Part, fields: [Field]) -> Applied {
  entered = read_repeat(part, fields)
  changed = part.with_repeat(entered)
  index = changed.repeats.find(entered) else panic("it's just been added")
  Applied { part: changed, repeat_index: index }
}

fn read_measure(field: Field, span: Span) -> Measure {
  span.measure_numbered(field.whole_number(span.first_number, span.number_of(span.last)))
}

pub fn setup(part: Part) -> Form {
  (paper, pace) = (part.book.paper, part.book.pace)
  fields: List<Field> = [
    Field { label: "Page height", hint: "mm", current: "{paper.height}" },
    Field { label: "Margin", hint: "mm, at the top and bottom", current: "{paper.margin}" },
    Field { label: "Gap", hint: "mm between strips", current: "{paper.gap}" },
    Field { label: "Turn time", hint: "seconds to turn on", current: "{pace.turn}" },
    Field { label: "Repeat time", hint: "seconds to turn for a repeat", current: "{pace.repeat}" },
  ]

  Form { subject: :setup, title: "Paper and turning time", fields }
}

fn with_setup(part: Part, fields: [Field]) -> Part {
  [height, margin, gap, turn, repeat] = fields else panic("it's the setup's form")
  paper = Paper {
    height: height.whole_number(1, music.max_height),
    margin: margin.whole_number(0, music.max_height),
    gap: gap.whole_number(0, music.max_height),
  }

  if paper.room() < 1 {
    fail Mistake { message: "The margins leave no room on the page." }
  }

  part.with_setup(paper, Pace { turn: turn.turn_time(), repeat: repeat.turn_time() })
}

// A part with a form's answers in it. A repeat's form also says where its repeat is in the list,
// which is sorted.
pub data Applied { part: Part, repeat_index: Size? = none }

// Fails with a Mistake if the answers can't be read, or the part refuses them.
pub fn Form.applied_to(self, part: Part) -> Applied {
  // A form changes only the music that it asks about.
  claim if succeeds {
    changed = result.part
    match @subject {
      :new_line(_, joined) => changed.keeps_movements_of(part, joined)
      :line(index) => changed.keeps_movements_of(part, part.movement_of(index))
      :cut(index) => changed.is_cut_from(part, index)
      :new_repeat | :repeat(_) =>
        changed.lines == part.lines and changed.movements == part.movements
      :movement(_) => changed.is_pasted_like(part)
      :setup => changed.has_music_of(part)
    }
  }

  changed = match @subject {
    :new_line(index, joined) => part.with_line_inserted(index, read_line(@fields), joined)
    :line(index) => part.with_line_replaced(index, read_line(@fields))
    :cut(index) => with_cut(part, index, @fields)
    :movement(first_line) => part.with_movement(read_movement(first_line, @fields))
    :new_repeat => return with_repeat(part, @fields)
    :repeat(index) => return with_repeat(part.without_repeat(index), @fields)
    :setup => with_setup(part, @fields)
  } catch Refusal(refusal) {
    fail Mistake { message: refusal.message() }
  }

  Applied { part: changed }
}
