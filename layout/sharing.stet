// Shares a height among fields. It knows the heights that each can use, and nothing about text.

part proofs/sharing

import ../rules { stacked_height }
import ../rules/priorities { are_at_most, kept_from }

pub data Demand {
  priority: Int,
  // The height of the first line, which is always granted.
  least: Int = 0,
  // The height at which the field has its minimum number of lines.
  minimum: Int = 0,
  // The heights at which the field shows more, without and with optional lines, in any order.
  required: List<Int> = [],
  optional: List<Int> = [],
}

// Adds the demand of the same field on another card of the row.
pub fn Demand.include(edit self, other: Demand) {
  @least = max(@least, other.least)
  @minimum = max(@minimum, other.minimum)
  @required.extend(other.required)
  @optional.extend(other.optional)
}

// Asks that the demand at `index` grow to `height`.
data Request { index: Size, priority: Int, height: Int }

// Returns the height of every demand's first line, with the gaps between them.
pub fn least_height(demands: [Demand], gap: Int) -> Int {
  claim result == stacked_height(demands.map(demand => demand.least), gap)

  gap_count = max(demands.count(demand => demand.least > 0) - 1, 0)
  demands.sum(demand => demand.least) + gap_count * gap
}

// Returns a height for each demand. `spare` is the room that's left once each has its least.
pub fn share(demands: [Demand], spare: Int) -> List<Int> {
  proved require spare >= 0
    and every demand in demands { demand.is_consistent() and demand.lists_its_needs() }
  claim grew_from(result, demands.map(demand => demand.least))
  claim result.sum() <= demands.map(demand => demand.least).sum() + spare
  claim every lowest: Int {
    if is_cutoff(lowest, demands, result) {
      are_settled(
        demands,
        result,
        demands.map(demand => demand.least).sum() + spare - result.sum(),
        lowest,
      )
    }
  }

  claim follow_priorities(demands, result, demands.map(demand => demand.least).sum() + spare)

  var heights = demands.map(demand => demand.least), left = spare
  spec total = heights.sum() + left
  var required = List<Request>()
  for index, demand in demands {
    invariant every at: Int {
      every height: Int {
        asks(required, at, height) == (0 <= at < index and demands[at].required.has(height))
      }
    }

    required.append(demand.required.map(height => Request {
      index,
      priority: demand.priority,
      height,
    }))
  }

  spec first_round = required
  grant(required, edit heights, edit left, proof_only(ranks_of(demands)))
  spec middle = heights

  var optional = List<Request>()
  cutoff = optional_cutoff(demands, heights)
  for index, demand in demands {
    invariant every at: Int {
      every height: Int {
        asks(optional, at, height)
          == (0 <= at < index
            and demands[at].priority >= cutoff
            and demands[at].optional.has(height))
      }
    }

    if demand.priority < cutoff { continue }
    optional.append(demand.optional.map(height => Request {
      index,
      priority: demand.priority,
      height,
    }))
  }

  spec second_round = optional
  grant(optional, edit heights, edit left, proof_only(ranks_of(demands)))

  // A minimum that didn't fit before the optional lines were granted doesn't fit after.
  prove is_cutoff(cutoff, demands, heights)
  prove are_settled(demands, heights, left, cutoff)
  proof rounds_follow_priorities(demands, first_round, second_round, middle, heights, total, cutoff)
  heights
}

// Returns the lowest priority that may have optional lines, which is that of the most important
// field that's below its minimum.
pub fn optional_cutoff(demands: [Demand], heights: [Int]) -> Int {
  require heights.size == demands.size
  claim is_cutoff(result, demands, heights)
  claim every index, demand in demands {
    if demand.priority > result { heights[index] >= demand.minimum }
  }

  var cutoff = Int.min_value()
  for index, demand in demands {
    if heights[index] < demand.minimum { cutoff = max(cutoff, demand.priority) }
  }

  cutoff
}

// Grants every request that fits, the most important first. Among equals the lowest height goes
// first, so they grow evenly. `ranks` is each demand's priority.
fn grant(
  take requests: List<Request>,
  edit heights: [Int],
  edit left: Int,
  ranks: ProofOnly<List<Int>>,
) {
  proved require left >= 0 and every request in requests { request.suits(heights) }
  proved require ranks.size == heights.size
    and every request in requests { request.priority == ranks[request.index] }
  claim grew_from(heights, old heights)
  claim every index, height in heights { height + left <= (old heights)[index] + old left }
  claim every index, height in heights {
    height == (old heights)[index] or asks(old requests, index, height)
  }

  claim every request in old requests { not (0 < request.height - heights[request.index] <= left) }
  claim left >= 0 and heights.sum() + left == (old heights).sum() + old left
  claim are_met_or_outranked(old requests, ranks, old heights, heights, heights.sum() + left)

  spec total = heights.sum() + left

  // `~` reverses the order as `-` would, but can't overflow.
  requests.sort_by(request => (~request.priority, request.height))
  for at, request in requests {
    // Room only moves from what's left to a field, which is why the card never overflows.
    invariant left >= 0 and heights.sum() + left == (old heights).sum() + old left

    // The most that a field could reach never rises, so a request that didn't fit never will.
    invariant every index, height in heights { height + left <= (old heights)[index] + old left }
    invariant every index, height in heights {
      height == (old heights)[index] or asks(requests, index, height)
    }

    invariant every done in requests[..at] { not (0 < done.height - heights[done.index] <= left) }
    invariant are_met_or_outranked(requests[..at], ranks, old heights, heights, total)

    // A field hasn't grown before every more important one has had its turn.
    invariant every index, height in heights {
      height == (old heights)[index] or (at > 0 and ranks[index] >= requests[at - 1].priority)
    }

    spec before = heights
    extra = request.height - heights[request.index]
    if 0 < extra <= left {
      heights[request.index] = request.height
      left -= extra
    }

    proof one_more_is_decided(requests, at, ranks, old heights, before, heights, total)
  }
}

// A field with no first line asks for nothing, so growing never adds a gap.
pub spec fn Demand.is_consistent(self) -> Bool {
  @least >= 0
    and @required.all(height => height == 0 or (height > 0 and @least > 0))
    and @optional.all(height => height == 0 or (height > 0 and @least > 0))
}

pub spec fn Demand.lists_its_needs(self) -> Bool {
  (@least == 0 or @required.has(@least)) and (@minimum == 0 or @required.has(@minimum))
}

// `cutoff` is the priority of the most important demand that's below its minimum, if there is one.
pub spec fn is_cutoff(cutoff: Int, demands: [Demand], heights: [Int]) -> Bool {
  heights.size == demands.size
    and (every index, demand in demands {
      if heights[index] < demand.minimum { demand.priority <= cutoff }
    })
    and (cutoff == Int.min_value() or any index, demand in demands {
      heights[index] < demand.minimum and demand.priority == cutoff
    })
}

// Each demand has a height that it asked for, and `left` is too little to give it another.
pub spec fn are_settled(demands: [Demand], heights: [Int], left: Int, cutoff: Int) -> Bool {
  heights.size == demands.size and every index, demand in demands {
    (heights[index] == demand.least or demand.may_have(heights[index], demand.priority >= cutoff))
      and every height: Int {
        if demand.may_have(height, demand.priority >= cutoff) {
          not (0 < height - heights[index] <= left)
        }
      }
  }
}

// A height that a demand didn't get wouldn't fit in `total`, even with all that it outranks. A
// required height outranks every optional line, and the required lines of a less important demand
// after its first. An optional one outranks only the optional lines of a less important demand.
pub spec fn follow_priorities(demands: [Demand], heights: [Int], total: Int) -> Bool {
  opaque

  ranks = ranks_of(demands)
  firsts = demands.map(demand => demand.least)
  bases = required_parts(demands, heights)
  heights.size == demands.size and every index, demand in demands {
    every height: Int {
      (if demand.required.has(height) {
        not (heights[index] < height <= total - kept_from(index, ranks, firsts, bases, ranks.size))
      })
        and every cutoff: Int {
          if is_cutoff(cutoff, demands, heights)
              and demand.priority >= cutoff
              and demand.optional.has(height) {
            not (heights[index]
              < height
              <= total - kept_from(index, ranks, bases, heights, ranks.size))
          }
        }
    }
  }
}

pub spec fn ranks_of(demands: [Demand]) -> [Int] { demands.map(demand => demand.priority) }

// How much of each height is taken up by required lines.
pub spec fn required_parts(demands: [Demand], heights: [Int]) -> [Int] {
  range_list(0, min(demands.size, heights.size))
    .map(index => greatest_within(demands[index].required, heights[index]))
}

// The greatest of the heights that are at most `limit`, or 0 if there are none.
spec fn greatest_within(heights: [Int], limit: Int) -> Int {
  claim result == 0 or (result <= limit and heights.has(result))
  claim result >= 0 and every height in heights {
    if height <= limit { height <= result }
  }

  last = heights.last() else return 0
  max(greatest_within(heights[..heights.size - 1], limit), if last <= limit { last } else { 0 })
}

pub spec fn Demand.may_have(self, height: Int, allows_optional: Bool) -> Bool {
  @required.has(height) or (allows_optional and @optional.has(height))
}

spec fn asks(requests: [Request], index: Int, height: Int) -> Bool {
  any request in requests { request.index == index and request.height == height }
}

spec fn Request.suits(self, heights: [Int]) -> Bool {
  @index < heights.size and @height >= 0 and (heights[@index] > 0 or heights[@index] == @height)
}

spec fn grew_from(heights: [Int], before: [Int]) -> Bool {
  heights.size == before.size
    and heights.count(height => height > 0) == before.count(height => height > 0)
    and every index, height in heights { height >= before[index] }
}
