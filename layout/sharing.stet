// Shares a height among fields. It asks how much of some room each would use, and knows nothing
// about text.

import ../rules { stacked_height }
import ../textcards { max_length }
import ./aligning { Demands }

// A height for each field, and the lowest priority that may have optional lines.
pub data Shares { heights: List<Int>, cutoff: Int }

// Asks that the field at `index` grow to `height`.
data Request { index: Size, height: Int }

// The most that some fields ask for, up to a ceiling.
data Batch { ceiling: Int, requests: List<Request> }

// Returns the height of every field's first line, with the gaps between them.
pub fn least_height(first_lines: [Int], gap: Int) -> Int {
  claim result == stacked_height(first_lines, gap)

  gap_count = max(first_lines.count(height => height > 0) - 1, 0)
  first_lines.sum() + gap_count * gap
}

// `spare` is the room that's left once each field has its first line.
pub fn share(demands: Demands, take first_lines: List<Int>, spare: Int) -> Shares {
  var heights = first_lines, left = spare
  ranks = demands.priorities()
  var order = List<Size>.filled_by(ranks.size, index => index)

  // `~` reverses the order as `-` would, but can't overflow.
  order.sort_by(index => ~ranks[index])
  tiers = order.chunks_by(index => ranks[index])
  for tier in tiers { grant(demands, tier, false, edit heights, edit left) }
  for tier in tiers {
    grant(demands, tier, true, edit heights, edit left)
    if tier.any(index => demands.is_below_minimum(index, heights[index])) {
      return Shares { heights, cutoff: ranks[tier[0]] }
    }
  }

  Shares { heights, cutoff: Int.min_value() }
}

// Gives some equally important fields all that they can use of what's left.
fn grant(
  demands: Demands,
  tier: [Size],
  allows_optional: Bool,
  edit heights: [Int],
  edit left: Int,
) {
  if tier.size > 1 {
    grow_evenly(demands, tier, allows_optional, edit heights, edit left)
  }

  for index in tier {
    height = demands.height_used(index, heights[index] + left, allows_optional)
    grow_if_it_fits(Request { index, height }, edit heights, edit left)
  }
}

// Has the effect of granting each height that the fields ask for, the lowest first, if it fits. A
// field with a hit can ask for far more heights than it has items, so they aren't listed. All those
// up to a ceiling are granted at once, and the ceiling is lowered for as long as they don't all
// fit.
fn grow_evenly(
  demands: Demands,
  tier: [Size],
  allows_optional: Bool,
  edit heights: [Int],
  edit left: Int,
) {
  unlimited = tier.map(index => Request { index, height: Int.max_value() })
  var batches: List<Batch> = [Batch { ceiling: max_length, requests: unlimited }]

  // Every height up to this one has been granted or refused.
  var decided = 0
  while edit batches.last() is some(batch) {
    batch.trim(demands, allows_optional, heights, left)
    var highest = 0, extra = 0
    for request in batch.requests {
      highest = max(highest, request.height)
      if extra <= left { extra += request.height - heights[request.index] }
    }

    if extra > left and highest > decided + 1 {
      lower = Batch { ceiling: (decided + highest) / 2, requests: batch.requests }
      batches.push(lower)
    } else {
      for request in batch.requests { grow_if_it_fits(request, edit heights, edit left) }
      decided = batch.ceiling
      _ = batches.pop()
    }
  }
}

// Lowers each request to what its field would use of the room that it could still get, and drops
// those that are met.
fn Batch.trim(edit self, demands: Demands, allows_optional: Bool, heights: [Int], left: Int) {
  for edit request in @requests {
    room = @ceiling.clamp(heights[request.index], heights[request.index] + left)
    if request.height > room {
      request.height = demands.height_used(request.index, room, allows_optional)
    }
  }

  @requests.retain(request => request.height > heights[request.index])
}

fn grow_if_it_fits(request: Request, edit heights: [Int], edit left: Int) {
  extra = request.height - heights[request.index]
  if 0 < extra <= left {
    heights[request.index] = request.height
    left -= extra
  }
}
