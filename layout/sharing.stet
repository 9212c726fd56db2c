// Shares a height among fields. It asks how much of some room each would use, and knows nothing
// about text.

part proofs/sharing

import ../rules/asking { asks_for, has_nothing_to_win, is_below_minimum_in_row, is_sated }
import ../rules/priorities {
  all_is_kept, can_give_up, taller_fields_keep_more, are_at_most, firsts_of, is_own, is_won,
  kept_from, most_to_win, priorities_of, room_for_optional, room_for_required,
}
import ../rules/refusals { tallest_first_line }
import ../textcards { Card, max_length }
import ./aligning { Demands }
import ./ordering { Order, is_in }

// A height for each field, and the lowest priority that may have optional lines.
pub data Shares { heights: List<Int>, cutoff: Int }

// The lowest priority that had its turn, and whether a field that had one has room that it doesn't
// use.
data Round { cutoff: Int, leaves_room_unused: Bool }

// Asks that the field at `index` grow to `height`.
data Request { index: Size, height: Int }

// The most that some fields ask for, up to a ceiling.
data Batch { ceiling: Int, requests: List<Request> }

// `spare` is the room that's left once each field has its first line.
//
// A round of required lines and a round of optional ones are usually enough. But a field may win
// room for a tall item, and then find a better excerpt that's shorter. Others may have a better
// right to that room than to what they were given, so the required round starts again, and this
// time each field gives up such room as soon as it has won it.
pub fn share(demands: Demands, take first_lines: List<Int>, spare: Int) -> Shares {
  proved require demands.are_sound() and first_lines == firsts_of(demands.cards)
  proved require can_grow(first_lines, spare, demands.cards)
  claim grew_from(result.heights, old first_lines) and result.are_asked_for(demands.cards)
  claim result.heights.sum() <= (old first_lines).sum() + spare
  claim result.are_settled(demands.cards, (old first_lines).sum() + spare)
  claim result.follow_priorities(demands.cards, (old first_lines).sum() + spare)

  order = Order(demands.priorities())

  // The fields that are `done` have won their room, and given up what they don't use.
  // The others have only their first lines.
  var held = first_lines, left = spare, done = 0, should_try = true
  spec cards = demands.cards
  spec total = held.sum() + left
  spec top = order.lowest_done(0)
  proof nobody_has_won(order, cards, total)
  loop {
    decreases order.size() - done
    invariant order.starts_tier(done) and (should_try or done < order.size())
    invariant can_grow(held, left, cards)
      and held.sum() + left == total
      and grew_from(held, firsts_of(cards))
    invariant have_won(order.lowest_done(done), held, cards, total)
    invariant are_let_through(order.lowest_done(done), held, cards)
    invariant should_try or have_minimums(order.lowest_done(done), held, cards)

    spec lowest = order.lowest_done(done)
    proof ordering.order_splits(order, 0)
    proof ordering.order_splits(order, done)
    if should_try {
      var heights = held, rest = left
      _ = grant_in_order(demands, order, done, false, edit heights, edit rest)
      spec middle = heights
      round = grant_in_order(demands, order, 0, true, edit heights, edit rest)
      shares = Shares { heights, cutoff: round.cutoff }
      if not round.leaves_room_unused {
        proof rounds_follow_priorities(lowest, top, held, middle, shares, cards, total)
        return shares
      }

      proof unused_room_has_leave(lowest, top, held, middle, shares, cards, total)
      spec before = held
      keep_minimums(demands, order.indexes[..done], shares.heights, edit held, edit left)
      proof minimums_are_owned(lowest, before, held, cards, total)
    }

    prove done < order.size()
      and have_won(lowest, held, cards, total)
      and have_minimums(lowest, held, cards)
    tier = order.next_tier(done)
    spec waiting = held
    win_and_give_up(demands, tier, edit held, edit left)
    spec priority = order.next_priority(done)
    done += tier.size
    spec next = order.lowest_done(done)
    proof one_more_has_won(lowest, priority, next, waiting, held, cards, total)

    // While a field is below its minimum, those after it may not use optional lines to save room.
    should_try = done == order.size() or any_is_below_minimum(demands, tier, held)
  }
}

fn any_is_below_minimum(demands: Demands, tier: [Size], heights: [Int]) -> Bool {
  proved require demands.are_sound() and can_grow(heights, 0, demands.cards)
  proved require every index in tier { index < heights.size }
  claim result == any index in tier {
    is_below_minimum_in_row(heights[index], demands.cards, index)
  }

  tier.any(index => demands.is_below_minimum_in_row(index, heights[index]))
}

// Gives the fields from `first` in the order all that they can use. Optional lines stop at the
// first priority where a field is left below its minimum.
fn grant_in_order(
  demands: Demands,
  order: Order,
  first: Int,
  allows_optional: Bool,
  edit heights: [Int],
  edit left: Int,
) -> Round {
  spec priorities = order.priorities
  proved require demands.are_sound() and can_grow(heights, left, demands.cards)
  proved require priorities.size == heights.size
  proved require order.starts_tier(first) and (first == 0 or not allows_optional)
  claim is_growth(heights, left, old heights, old left, demands.cards, allows_optional)
  claim had_turns(
    result.cutoff,
    order.lowest_done(first),
    priorities,
    old heights,
    heights,
    heights.sum() + left,
    demands.cards,
    allows_optional,
  )
  claim if allows_optional {
    is_cutoff(result.cutoff, priorities, heights, demands.cards)
      and result.leaves_room_unused == has_unused(result.cutoff, priorities, heights, demands.cards)
  } else {
    result.cutoff == Int.min_value()
  }

  spec total = heights.sum() + left
  var done = first, leaves_room_unused = false
  while done < order.size() {
    decreases order.size() - done
    invariant if allows_optional {
      leaves_room_unused == has_unused(order.lowest_done(done), priorities, heights, demands.cards)
    }

    invariant is_growth(heights, left, old heights, old left, demands.cards, allows_optional)

    // No field that has had its turn could use more, even with all that less important ones gain.
    invariant had_turns(
      order.lowest_done(done),
      order.lowest_done(first),
      priorities,
      old heights,
      heights,
      total,
      demands.cards,
      allows_optional,
    )
    invariant every index, priority in priorities {
      if allows_optional and priority >= order.lowest_done(done) {
        not is_below_minimum_in_row(heights[index], demands.cards, index)
      }
    }

    tier_priority = order.next_priority(done)
    tier = order.next_tier(done)
    end = done + tier.size
    spec before = heights
    if grant(demands, tier, allows_optional, edit heights, edit left) { leaves_room_unused = true }
    proof one_more_had_turn(
      order.lowest_done(done),
      tier_priority,
      order.lowest_done(end),
      order.lowest_done(first),
      priorities,
      old heights,
      before,
      heights,
      total,
      demands.cards,
      allows_optional,
    )
    if allows_optional and any_is_below_minimum(demands, tier, heights) {
      return Round { cutoff: tier_priority, leaves_room_unused }
    }

    done = end
  }

  Round { cutoff: Int.min_value(), leaves_room_unused }
}

// Gives some equally important fields all that they can use of what's left. `grow_evenly` settles
// their ties, and the loop after it is what the claims rest on. Returns whether any of them has
// more than it would use.
fn grant(
  demands: Demands,
  tier: [Size],
  allows_optional: Bool,
  edit heights: [Int],
  edit left: Int,
) -> Bool {
  proved require demands.are_sound() and can_grow(heights, left, demands.cards)
  proved require every index in tier { index < heights.size }
  claim is_growth(heights, left, old heights, old left, demands.cards, allows_optional)
  claim changes_only(tier, heights, old heights)
  claim every index in tier {
    is_sated(heights[index], heights[index] + left, demands.cards, index, allows_optional)
  }

  claim result == any index in tier {
    not asks_for(heights[index], demands.cards, index, allows_optional)
  }

  if tier.size > 1 {
    grow_evenly(demands, tier, allows_optional, edit heights, edit left)
  }

  var leaves_room_unused = false
  for index in tier {
    invariant is_growth(heights, left, old heights, old left, demands.cards, allows_optional)

    height = demands.height_used(index, heights[index] + left, allows_optional)
    if height < heights[index] { leaves_room_unused = true }
    grow_if_it_fits(Request { index, height }, edit heights, edit left)
  }

  leaves_room_unused
}

// Gives some equally important fields the room for their required lines, and takes back what they
// wouldn't use with optional ones. Each in turn may then win more of that, and keeps what it uses.
fn win_and_give_up(demands: Demands, tier: [Size], edit heights: [Int], edit left: Int) {
  proved require demands.are_sound() and can_grow(heights, left, demands.cards)
  proved require every index in tier {
    index < heights.size and heights[index] == tallest_first_line(demands.cards, index)
  }

  claim is_growth(heights, left, old heights, old left, demands.cards, true)
  claim changes_only(tier, heights, old heights)
  claim are_won(tier, heights, old left, demands.cards)
  claim every index in tier {
    asks_for(heights[index], demands.cards, index, true)
      and has_nothing_to_win(heights[index], heights[index] + left, demands.cards, index, true)
  }

  spec cards = demands.cards
  _ = grant(demands, tier, false, edit heights, edit left)
  prove every index in tier { asks_for(heights[index], cards, index, false) } by {
    asking.first_line_is_asked_for(cards, index, false)
  }

  for at, index in tier {
    invariant left >= 0 and heights.sum() + left == (old heights).sum() + old left
    invariant grew_from(heights, old heights) and changes_only(tier, heights, old heights)
    invariant are_won(tier, heights, old left, cards)
    invariant every done in tier[..at] { asks_for(heights[done], cards, done, true) }

    proof none_outgrows_all(heights, old heights)
    used = demands.height_used(index, heights[index], true)
    prove is_won(used, tallest_first_line(cards, index) + old left, cards, index)
    left += heights[index] - used
    heights[index] = used
  }

  for at, index in tier {
    invariant is_growth(heights, left, old heights, old left, cards, true)
    invariant every member in tier { asks_for(heights[member], cards, member, true) }
    invariant every done in tier[..at] {
      has_nothing_to_win(heights[done], heights[done] + left, cards, done, true)
    }

    won = demands.height_used(index, heights[index] + left, false)
    if won <= heights[index] { continue }
    height = demands.height_used(index, won, true)
    prove is_won(height, tallest_first_line(cards, index) + old left, cards, index)
    grow_if_it_fits(Request { index, height }, edit heights, edit left)
  }
}

// Some of these fields may have needed optional lines to get past their minimums, as they did in
// `enough`. They keep just those lines, since without them no less important field could give up
// room.
fn keep_minimums(
  demands: Demands,
  indexes: [Size],
  enough: [Int],
  edit heights: [Int],
  edit left: Int,
) {
  proved require demands.are_sound() and can_grow(heights, left, demands.cards)
  proved require grew_from(enough, heights) and enough.sum() <= heights.sum() + left
  proved require every index in indexes {
    index < heights.size and not is_below_minimum_in_row(enough[index], demands.cards, index)
  }

  claim is_growth(heights, left, old heights, old left, demands.cards, true)
  claim changes_only(indexes, heights, old heights)
    and reach_minimums(heights, old heights, demands.cards)
  claim every index in indexes {
    not is_below_minimum_in_row(heights[index], demands.cards, index)
  }

  for at, index in indexes {
    invariant is_growth(heights, left, old heights, old left, demands.cards, true)
      and grew_from(enough, heights)
    invariant changes_only(indexes, heights, old heights)
      and reach_minimums(heights, old heights, demands.cards)
    invariant every done in indexes[..at] {
      not is_below_minimum_in_row(heights[done], demands.cards, done)
    }

    if not demands.is_below_minimum_in_row(index, heights[index]) { continue }
    proof none_outgrows_all(enough, heights)
    height = least_with_minimum(demands, index, heights[index], enough[index])
    proof asking.minimum_is_asked_for(height, demands.cards, index)
    grow_if_it_fits(Request { index, height }, edit heights, edit left)
  }
}

// Returns the height at which a field gets past its minimum, by halving the distance between two.
fn least_with_minimum(demands: Demands, index: Size, too_low: Int, enough: Int) -> Int {
  proved require demands.are_sound() and index < demands.cards[0].fields.size
  proved require 0 <= tallest_first_line(demands.cards, index) <= too_low <= enough <= max_length
  proved require is_below_minimum_in_row(too_low, demands.cards, index)
    and not is_below_minimum_in_row(enough, demands.cards, index)
  claim too_low < result <= enough
  claim is_below_minimum_in_row(result - 1, demands.cards, index)
    and not is_below_minimum_in_row(result, demands.cards, index)

  var low = too_low, high = enough
  while high - low > 1 {
    invariant too_low <= low < high <= enough

    middle = (low + high) / 2
    if demands.is_below_minimum_in_row(index, middle) { low = middle } else { high = middle }
  }

  high
}

// Has the effect of granting each height that the fields ask for, the lowest first, if it fits. A
// field with a hit can ask for far more heights than it has items, so they aren't listed. All those
// up to a ceiling are granted at once, and the ceiling is lowered for as long as they don't all
// fit.
fn grow_evenly(
  demands: Demands,
  tier: [Size],
  allows_optional: Bool,
  edit heights: [Int],
  edit left: Int,
) {
  proved require demands.are_sound() and can_grow(heights, left, demands.cards)
  proved require every index in tier { index < heights.size }
  claim is_growth(heights, left, old heights, old left, demands.cards, allows_optional)
  claim changes_only(tier, heights, old heights)

  unlimited = tier.map(index => Request { index, height: Int.max_value() })
  var batches: List<Batch> = [Batch { ceiling: max_length, requests: unlimited }]

  // Every height up to this one has been granted or refused.
  var decided = 0
  var found_nothing = false
  while not batches.is_empty() {
    decreases (max_length - decided, batches.last()?.ceiling else 0)
    invariant is_growth(heights, left, old heights, old left, demands.cards, allows_optional)
    invariant 0 <= decided <= max_length and are_nested(batches, decided)
    invariant every batch in batches { batch.is_from(tier, demands.cards, allows_optional) }

    var batch = batches.remove(batches.size - 1)
    batch.trim(demands, allows_optional, heights, left)
    highest = batch.requests.max_by(request => request.height)?.height else 0
    if highest > decided + 1 and not batch.fits(heights, left) {
      // If the lower half was empty, the fields probably tie for one height, and this settles it.
      ceiling = if found_nothing { highest - 1 } else { (decided + highest) / 2 }
      found_nothing = false
      lower = Batch { ceiling, requests: batch.requests }
      batches.push(batch)
      batches.push(lower)
    } else {
      for request in batch.requests {
        invariant is_growth(heights, left, old heights, old left, demands.cards, allows_optional)

        grow_if_it_fits(request, edit heights, edit left)
      }

      decided = batch.ceiling
      found_nothing = batch.requests.is_empty()
    }
  }
}

fn Batch.fits(self, heights: [Int], left: Int) -> Bool {
  proved require left >= 0 and every request in @requests {
    request.index < heights.size and 0 <= heights[request.index] < request.height
  }

  var rest = left
  for request in @requests {
    rest -= request.height - heights[request.index]
    if rest < 0 { return false }
  }

  true
}

// Lowers each request to what its field would use of the room that it could still get, and drops
// those that are met.
fn Batch.trim(edit self, demands: Demands, allows_optional: Bool, heights: [Int], left: Int) {
  proved require demands.are_sound() and can_grow(heights, left, demands.cards)
  proved require every request in @requests {
    request.index < heights.size and request.is_real(demands.cards, allows_optional)
  }

  claim @ceiling == old @ceiling and every request in @requests {
    request.is_real(demands.cards, allows_optional)
      and request.index < heights.size
      and heights[request.index] < request.height <= @ceiling
      and any earlier in old @requests { earlier.index == request.index }
  }

  for edit request in @requests {
    room = @ceiling.clamp(heights[request.index], heights[request.index] + left)
    if request.height > room {
      request.height = demands.height_used(request.index, room, allows_optional)
    }
  }

  @requests.retain(request => request.height > heights[request.index])
}

fn grow_if_it_fits(request: Request, edit heights: [Int], edit left: Int) {
  proved require request.index < heights.size
    and request.height >= 0
    and heights[request.index] >= 0

  extra = request.height - heights[request.index]
  if 0 < extra <= left {
    heights[request.index] = request.height
    left -= extra
  }
}

// Each field has a height that it asked for, and the cutoff is where it should be.
pub spec fn Shares.are_asked_for(self, cards: [Card]) -> Bool {
  priorities = priorities_of(cards)
  is_cutoff(@cutoff, priorities, @heights, cards) and every index, height in @heights {
    asks_for(height, cards, index, priorities[index] >= @cutoff)
  }
}

// What's left of `total` is too little to give any field another height that it asks for.
pub spec fn Shares.are_settled(self, cards: [Card], total: Int) -> Bool {
  priorities = priorities_of(cards)
  left = total - @heights.sum()
  left >= 0 and @heights.size == priorities.size and every index, height in @heights {
    is_sated(height, height + left, cards, index, priorities[index] >= @cutoff)
  }
}

pub spec fn Shares.follow_priorities(self, cards: [Card], total: Int) -> Bool {
  any owned: List<Int> { @follow_priorities_with(owned, cards, total) }
}

// A height that a field didn't get wouldn't fit in `total`, even with all that it outranks.
pub spec fn Shares.follow_priorities_with(self, owned: [Int], cards: [Card], total: Int) -> Bool {
  opaque

  priorities = priorities_of(cards)
  @heights.size == priorities.size
    and are_at_most(owned, @heights)
    and every index, height in @heights {
      for_optional = room_for_optional(index, owned, @heights, cards, total)
      allows_optional = priorities[index] >= @cutoff
      is_own(index, owned, cards, total)
        and has_nothing_to_win(
          height,
          room_for_required(index, owned, cards, total),
          cards,
          index,
          allows_optional,
        )
        and height <= for_optional
        and is_sated(height, for_optional, cards, index, allows_optional)
    }
}

// `cutoff` is the priority of the most important field that's below its minimum, if there is one.
spec fn is_cutoff(cutoff: Int, priorities: [Int], heights: [Int], cards: [Card]) -> Bool {
  heights.size == priorities.size
    and (every index, height in heights {
      if priorities[index] > cutoff { not is_below_minimum_in_row(height, cards, index) }
    })
    and (cutoff == Int.min_value() or any index, height in heights {
      priorities[index] == cutoff and is_below_minimum_in_row(height, cards, index)
    })
}

// Each field has its first line, and no card is too short for it to take all that's left.
spec fn can_grow(heights: [Int], left: Int, cards: [Card]) -> Bool {
  left >= 0 and heights.size == priorities_of(cards).size and every index, height in heights {
    0 <= tallest_first_line(cards, index) <= height <= max_length - left
  }
}

spec fn grew_from(heights: [Int], before: [Int]) -> Bool {
  heights.size == before.size
    and heights.count(height => height > 0) == before.count(height => height > 0)
    and every index, height in heights { height >= before[index] }
}
