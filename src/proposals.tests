import ./samples { part_like, repeat_into_rest }

fn remedies(pattern: Str) -> List<Remedy> {
  propose(part_like(pattern)).map(proposal => proposal.remedy)
}

test "a dearer remedy is only proposed if it does more" {
  expect remedies("..R...R....") == [:breaks]
  expect remedies("......") == [:blank_pages]
  expect remedies("...R.......R.") == [:foldouts]
  expect remedies("..R.......R.") == [:breaks, :foldouts]
}

test "nothing is proposed for a part that can't be bettered" {
  expect remedies(each("", "...", "...R..")).is_empty()
}

test "no foldout is proposed for a repeat that lands on enough rest" {
  expect propose(repeat_into_rest(height: 260, numbers: [1, 2, 3])).is_empty()
}

test "a proposal never has more tight turns, and the last leaves nothing to propose" (
  rests: List<Bool>,
) {
  part = part_like(rests.first_items(40).map(has_rest => if has_rest { "R" } else { "." }).join(""))
  tight = Review.new(part).turns.count(turn => turn.timing.is_tight())
  proposals = propose(part)
  for proposal in proposals {
    expect proposal.review.turns.count(turn => turn.timing.is_tight()) <= tight
  }

  if proposals.last() is some(best) { expect propose(best.review.part).is_empty() }
}
