// Shows that granting requests in order gives the room to those with the best right to it.

part of sharing

// Each request is met, or wouldn't fit even if less important fields were still as they started.
spec fn are_met_or_outranked(
  requests: [Request],
  ranks: [Int],
  start: [Int],
  heights: [Int],
  total: Int,
) -> Bool {
  opaque

  every request in requests {
    request.index < heights.size
      and not (heights[request.index]
        < request.height
        <= total - kept_from(request.index, ranks, start, heights, ranks.size))
  }
}

proof fn one_more_is_decided(
  requests: [Request],
  at: Int,
  ranks: [Int],
  start: [Int],
  before: [Int],
  heights: [Int],
  total: Int,
) {
  require 0 <= at < requests.size and requests[at].index < ranks.size
  require start.size == ranks.size and heights.size == ranks.size and are_at_most(before, heights)
  require are_met_or_outranked(requests[..at], ranks, start, before, total)
  require every index, rank in ranks {
    if rank < ranks[requests[at].index] { heights[index] == start[index] }
  }

  require not (0 < requests[at].height - heights[requests[at].index] <= total - heights.sum())
  claim are_met_or_outranked(requests[..at + 1], ranks, start, heights, total)
}

// `middle` is the heights after the required round, and before the optional one.
proof fn rounds_follow_priorities(
  demands: [Demand],
  required: [Request],
  optional: [Request],
  middle: [Int],
  heights: [Int],
  total: Int,
  cutoff: Int,
) {
  require middle.size == demands.size and are_at_most(middle, heights)
  require is_cutoff(cutoff, demands, heights)
  require every index, demand in demands {
    (middle[index] == 0 or demand.required.has(middle[index])) and every height: Int {
      (if demand.required.has(height) { asks(required, index, height) })
        and (if demand.priority >= cutoff and demand.optional.has(height) {
          asks(optional, index, height)
        })
    }
  }

  require are_met_or_outranked(
    required,
    ranks_of(demands),
    demands.map(demand => demand.least),
    middle,
    total,
  )
  require are_met_or_outranked(optional, ranks_of(demands), middle, heights, total)
  claim follow_priorities(demands, heights, total)

  ranks = ranks_of(demands)
  firsts = demands.map(demand => demand.least)
  bases = required_parts(demands, heights)
  prove every index in 0..ranks.size {
    kept_from(index, ranks, firsts, middle, ranks.size)
        <= kept_from(index, ranks, firsts, bases, ranks.size)
      and kept_from(index, ranks, middle, heights, ranks.size)
        <= kept_from(index, ranks, bases, heights, ranks.size)
  }
}
