// Settles which of some equally important fields gets room that each could use: the next line goes
// to the field that it leaves shorter, or else to the earlier one.

part proofs/ties

import ../rules/asking { asks_for }
import ../rules/refusals { tallest_first_line }
import ../textcards { Card, max_length }
import ./aligning { Demands }
import ./budgeting { Budget, Request, changes_only }
import ./ordering { is_in }

// The most that some fields ask for, up to a ceiling.
data Batch { ceiling: Int, requests: List<Request> }

// Has the effect of granting each height that the fields ask for, the lowest first, if it fits. A
// field with a hit can ask for far more heights than it has items, so they aren't listed. All those
// up to a ceiling are granted at once, and the ceiling is lowered for as long as they don't all
// fit.
pub fn grow_evenly(demands: Demands, tier: [Size], allows_optional: Bool, edit budget: Budget) {
  proved require demands.are_sound() and budget.suits(demands.cards)
  proved require every index in tier { index < budget.heights.size }
  claim budget.is_growth_of(old budget, demands.cards, allows_optional)
  claim changes_only(tier, budget.heights, old budget.heights)

  unlimited = tier.map(index => Request { index, height: Int.max_value() })
  var batches: List<Batch> = [Batch { ceiling: max_length, requests: unlimited }]

  // Every height up to this one has been granted or refused.
  var decided = 0
  var found_nothing = false
  while not batches.is_empty() {
    decreases (max_length - decided, batches.last()?.ceiling else 0)
    invariant budget.is_growth_of(old budget, demands.cards, allows_optional)
    invariant 0 <= decided <= max_length and are_nested(batches, decided)
    invariant every batch in batches { batch.is_from(tier, demands.cards, allows_optional) }

    var batch = batches.remove(batches.size - 1)
    batch.trim(demands, allows_optional, budget)
    highest = batch.requests.max_by(request => request.height)?.height else 0
    if highest > decided + 1 and not batch.fits(budget) {
      // If the lower half was empty, the fields probably tie for one height, and this settles it.
      ceiling = if found_nothing { highest - 1 } else { (decided + highest) / 2 }
      found_nothing = false
      lower = Batch { ceiling, requests: batch.requests }
      batches.push(batch)
      batches.push(lower)
    } else {
      for request in batch.requests { budget.grow_if_it_fits(request) }

      decided = batch.ceiling
      found_nothing = batch.requests.is_empty()
    }
  }
}

fn Batch.fits(self, budget: Budget) -> Bool {
  proved require budget.left >= 0 and every request in @requests {
    request.index < budget.heights.size and 0 <= budget.heights[request.index] < request.height
  }

  var rest = budget.left
  for request in @requests {
    rest -= request.height - budget.heights[request.index]
    if rest < 0 { return false }
  }

  true
}

// Lowers each request to what its field would use of the room that it could still get, and drops
// those that are met.
fn Batch.trim(edit self, demands: Demands, allows_optional: Bool, budget: Budget) {
  proved require demands.are_sound() and budget.suits(demands.cards)
  proved require every request in @requests {
    request.index < budget.heights.size and is_real(request, demands.cards, allows_optional)
  }

  claim @ceiling == old @ceiling and every request in @requests {
    is_real(request, demands.cards, allows_optional)
      and request.index < budget.heights.size
      and budget.heights[request.index] < request.height <= @ceiling
      and any earlier in old @requests { earlier.index == request.index }
  }

  for edit request in @requests {
    room = @ceiling.clamp(budget.heights[request.index], budget.reach(request.index))
    if request.height > room {
      request.height = demands.height_used(request.index, room, allows_optional)
    }
  }

  @requests.retain(request => request.height > budget.heights[request.index])
}
