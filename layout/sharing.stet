// Shares a height among fields. It knows the heights that each can use, and nothing about text.

import ../rules { stacked_height }

pub data Demand {
  priority: Int,
  // The height of the first line, which is always granted.
  least: Int = 0,
  // The height at which the field has its minimum number of lines.
  minimum: Int = 0,
  // The heights at which the field shows more, without and with optional lines, in any order.
  required: List<Int> = [],
  optional: List<Int> = [],
}

// Adds the demand of the same field on another card of the row.
pub fn Demand.include(edit self, other: Demand) {
  @least = max(@least, other.least)
  @minimum = max(@minimum, other.minimum)
  @required.extend(other.required)
  @optional.extend(other.optional)
}

// Asks that the demand at `index` grow to `height`.
data Request { index: Size, priority: Int, height: Int }

// Returns the height of every demand's first line, with the gaps between them.
pub fn least_height(demands: [Demand], gap: Int) -> Int {
  claim result == stacked_height(demands.map(demand => demand.least), gap)

  gap_count = max(demands.count(demand => demand.least > 0) - 1, 0)
  demands.sum(demand => demand.least) + gap_count * gap
}

// Returns a height for each demand. `spare` is the room that's left once each has its least.
pub fn share(demands: [Demand], spare: Int) -> List<Int> {
  proved require spare >= 0
    and every demand in demands { demand.is_consistent() and demand.lists_its_needs() }
  claim grew_from(result, demands.map(demand => demand.least))
  claim result.sum() <= demands.map(demand => demand.least).sum() + spare
  claim every lowest: Int {
    if is_cutoff(lowest, demands, result) {
      are_settled(
        demands,
        result,
        demands.map(demand => demand.least).sum() + spare - result.sum(),
        lowest,
      )
    }
  }

  var heights = demands.map(demand => demand.least), left = spare
  var required = List<Request>()
  for index, demand in demands {
    invariant every at: Int {
      every height: Int {
        asks(required, at, height) == (0 <= at < index and demands[at].required.has(height))
      }
    }

    required.append(demand.required.map(height => Request {
      index,
      priority: demand.priority,
      height,
    }))
  }

  grant(required, edit heights, edit left)

  var optional = List<Request>()
  cutoff = optional_cutoff(demands, heights)
  for index, demand in demands {
    invariant every at: Int {
      every height: Int {
        asks(optional, at, height)
          == (0 <= at < index
            and demands[at].priority >= cutoff
            and demands[at].optional.has(height))
      }
    }

    if demand.priority < cutoff { continue }
    optional.append(demand.optional.map(height => Request {
      index,
      priority: demand.priority,
      height,
    }))
  }

  grant(optional, edit heights, edit left)

  // A minimum that didn't fit before the optional lines were granted doesn't fit after.
  prove is_cutoff(cutoff, demands, heights)
  prove are_settled(demands, heights, left, cutoff)
  heights
}

// Returns the lowest priority that may have optional lines, which is that of the most important
// field that's below its minimum.
pub fn optional_cutoff(demands: [Demand], heights: [Int]) -> Int {
  require heights.size == demands.size
  claim is_cutoff(result, demands, heights)
  claim every index, demand in demands {
    if demand.priority > result { heights[index] >= demand.minimum }
  }

  var cutoff = Int.min_value()
  for index, demand in demands {
    if heights[index] < demand.minimum { cutoff = max(cutoff, demand.priority) }
  }

  cutoff
}

// Grants every request that fits, the most important first. Among equals the lowest height goes
// first, so they grow evenly.
fn grant(take requests: List<Request>, edit heights: [Int], edit left: Int) {
  proved require left >= 0 and every request in requests { request.suits(heights) }
  claim grew_from(heights, old heights)
  claim every index, height in heights { height + left <= (old heights)[index] + old left }
  claim every index, height in heights {
    height == (old heights)[index] or asks(old requests, index, height)
  }

  claim every request in old requests { not (0 < request.height - heights[request.index] <= left) }
  claim left >= 0 and heights.sum() + left == (old heights).sum() + old left

  // `~` reverses the order as `-` would, but can't overflow.
  requests.sort_by(request => (~request.priority, request.height))
  for at, request in requests {
    // Room only moves from what's left to a field, which is why the card never overflows.
    invariant left >= 0 and heights.sum() + left == (old heights).sum() + old left

    // The most that a field could reach never rises, so a request that didn't fit never will.
    invariant every index, height in heights { height + left <= (old heights)[index] + old left }
    invariant every index, height in heights {
      height == (old heights)[index] or asks(requests, index, height)
    }

    invariant every done in requests[..at] { not (0 < done.height - heights[done.index] <= left) }

    extra = request.height - heights[request.index]
    if 0 < extra <= left {
      heights[request.index] = request.height
      left -= extra
    }
  }
}

// A field with no first line asks for nothing, so growing never adds a gap.
pub spec fn Demand.is_consistent(self) -> Bool {
  @least >= 0
    and @required.all(height => height == 0 or (height > 0 and @least > 0))
    and @optional.all(height => height == 0 or (height > 0 and @least > 0))
}

pub spec fn Demand.lists_its_needs(self) -> Bool {
  (@least == 0 or @required.has(@least)) and (@minimum == 0 or @required.has(@minimum))
}

// `cutoff` is the priority of the most important demand that's below its minimum, if there is one.
pub spec fn is_cutoff(cutoff: Int, demands: [Demand], heights: [Int]) -> Bool {
  heights.size == demands.size
    and (every index, demand in demands {
      if heights[index] < demand.minimum { demand.priority <= cutoff }
    })
    and (cutoff == Int.min_value() or any index, demand in demands {
      heights[index] < demand.minimum and demand.priority == cutoff
    })
}

// Each demand has a height that it asked for, and `left` is too little to give it another.
pub spec fn are_settled(demands: [Demand], heights: [Int], left: Int, cutoff: Int) -> Bool {
  heights.size == demands.size and every index, demand in demands {
    (heights[index] == demand.least or demand.may_have(heights[index], demand.priority >= cutoff))
      and every height: Int {
        if demand.may_have(height, demand.priority >= cutoff) {
          not (0 < height - heights[index] <= left)
        }
      }
  }
}

pub spec fn Demand.may_have(self, height: Int, allows_optional: Bool) -> Bool {
  @required.has(height) or (allows_optional and @optional.has(height))
}

spec fn asks(requests: [Request], index: Int, height: Int) -> Bool {
  any request in requests { request.index == index and request.height == height }
}

spec fn Request.suits(self, heights: [Int]) -> Bool {
  @index < heights.size and @height >= 0 and (heights[@index] > 0 or heights[@index] == @height)
}

spec fn grew_from(heights: [Int], before: [Int]) -> Bool {
  heights.size == before.size
    and heights.count(height => height > 0) == before.count(height => height > 0)
    and every index, height in heights { height >= before[index] }
}
