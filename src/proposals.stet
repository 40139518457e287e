// Chooses which of the planner's arrangements are worth showing to the editor.
import ./cost { Cost }
import ./part { Part }
import ./planner { Remedy }
import ./review { Review }
import ./turns { tight_count }

pub data Proposal { remedy: Remedy, review: Frozen<Review>, cost: Cost }

// Tries each remedy, from the cheapest to print. Its plan is measured as any part would be, and is
// only proposed if it beats both the part and the proposals before it.
pub fn propose(part: Part) -> List<Proposal> {
  claim every proposal in result { proposal.review.part.has_music_of(part) }

  // No proposal has more tight turns than the part, and each says how many it has.
  claim every proposal in result {
    tight_count(proposal.review.turns) <= tight_count(turns.find(part))
      and proposal.cost.tight_turns == tight_count(proposal.review.turns)
  }

  var proposals = List<Proposal>(), to_beat = cost.of_part(part)
  for remedy in Remedy.all {
    planned = planner.plan(part, remedy) catch refusal {
      if refusal is :too_many_pages { continue }
      panic("the part's own lines fit its paper")
    }

    planned_cost = cost.of_part(planned)
    if planned_cost < to_beat {
      proposals.push(Proposal {
        remedy,
        review: Frozen.of(Review.new(planned)),
        cost: planned_cost,
      })

      to_beat = planned_cost
    }
  }

  proposals
}
