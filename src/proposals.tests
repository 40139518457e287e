import ./movement { Movement }
import ./music { Repeat, Rest }
import ./samples { line, on_a4, page_list, part_like, repeat_into_rest }

fn remedies(pattern: Str) -> List<Remedy> {
  propose(part_like(pattern)).map(proposal => proposal.remedy)
}

test "a dearer remedy is only proposed if it does more" {
  expect remedies("..R...R....") == [:breaks]
  expect remedies("......") == [:blank_pages]
  expect remedies("...R.......R.") == [:foldouts]
  expect remedies("..R.......R.") == [:breaks, :foldouts]
}

test "nothing is proposed for a part that can't be bettered" {
  expect remedies(each("", "...", "...R..")).is_empty()
}

test "no foldout is proposed for a repeat that lands on enough rest for it and the turn" {
  expect propose(repeat_into_rest(tempo: 100, height: 260, numbers: [1, 2, 3])).is_empty()
}

test "a proposal mends a repeat that a turn leaves too little, even if its rest is typed" {
  lines = [line(100, 0, 3), line(100), line(100, 4)]
  part =
    on_a4(lines, [1, 1, 2], [Repeat { from: 9, to: 5, rest_before: each(none, some(Rest(4))) }])
  expect turns.find(part).map(turn => turn.timing.available) == [4, 1]

  [proposal] = propose(part) else panic("there's one proposal")
  expect page_list(proposal.review.part) == "1 2 2" and proposal.cost.foldouts == 0
  expect proposal.review.turns.map(turn => turn.timing.available) == [3]
}

test "a proposal turns in a pause, and leaves the movements as they were" {
  marked = Movement { first_line: 1, pause: 10 }
  part = on_a4([line(100); 5], [1, 1, 2, 2, 3]).with_movement(marked)
  expect turns.find(part).map(turn => turn.timing.available) == [0]

  [proposal] = propose(part) else panic("there's one proposal")
  expect page_list(proposal.review.part) == "1 2 2 3 3" and proposal.cost == Cost { leaves: 1 }
  expect proposal.review.turns.map(turn => turn.timing.available) == [10]
  expect proposal.review.part.movements == [Movement {}, marked]
}

test "a proposal never has more tight turns, and the last leaves nothing to propose" (
  rests: List<Bool>,
) {
  part = part_like(rests.first_items(40).map(has_rest => if has_rest { "R" } else { "." }).join(""))
  tight = Review.new(part).turns.count(turn => turn.timing.is_tight())
  proposals = propose(part)
  for proposal in proposals {
    expect proposal.review.turns.count(turn => turn.timing.is_tight()) <= tight
  }

  if proposals.last() is some(best) { expect propose(best.review.part).is_empty() }
}
