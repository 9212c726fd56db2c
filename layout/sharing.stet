// Shares a height among fields. It asks how much of some room each would use, and knows nothing
// about text.

part proofs/sharing

import ../rules/asking { asks_for, has_nothing_to_win, is_below_minimum_in_row, is_sated }
import ../rules/priorities {
  all_is_kept, can_give_up, taller_fields_keep_more, are_at_most, firsts_of, is_own, is_won,
  kept_from, most_to_win, priorities_of, room_for_optional, room_for_required,
}
import ../rules/refusals { tallest_first_line }
import ../textcards { Card, max_length }
import ./aligning { Demands }
import ./budgeting { Budget, Request, can_grow, changes_only, grew_from }
import ./ordering { Order, is_in }
import ./ties

// A height for each field, and the lowest priority that may have optional lines.
pub data Shares { heights: List<Int>, cutoff: Int }

// What steps 2 and 3 came to. The shares are final unless they leave a field with unused room.
pub data Outcome { shares: Shares, leaves_room_unused: Bool }

// `spare` is the room that's left once each field has its first line.
//
// A round of required lines and a round of optional ones are usually enough. But a field may win
// room for a tall item, and then find a better excerpt that's shorter. Others may have a better
// right to that room than to what they were given, so the required round starts again, and this
// time each field gives up such room as soon as it has won it.
pub fn share(demands: Demands, take first_lines: List<Int>, spare: Int) -> Shares {
  proved require demands.are_sound() and first_lines == firsts_of(demands.cards)
  proved require can_grow(first_lines, spare, demands.cards)
  claim grew_from(result.heights, old first_lines) and result.are_asked_for(demands.cards)
  claim result.heights.sum() <= (old first_lines).sum() + spare
  claim result.are_settled(demands.cards, (old first_lines).sum() + spare)
  claim result.follow_priorities(demands.cards, (old first_lines).sum() + spare)

  order = Order(demands.priorities())

  // The fields that are `done` have won their room, and given up what they don't use.
  // The others have only their first lines.
  var kept = Budget { heights: first_lines, left: spare }, done = 0, should_try = true
  spec cards = demands.cards
  spec total = kept.total()
  proof nobody_has_won(order, cards, total)
  loop {
    decreases order.size() - done
    invariant order.starts_tier(done) and (should_try or done < order.size())
    invariant kept.suits(cards)
      and kept.total() == total
      and grew_from(kept.heights, firsts_of(cards))
    invariant have_won(order.lowest_done(done), kept.heights, cards, total)
    invariant are_let_through(order.lowest_done(done), kept.heights, cards)
    invariant should_try or have_minimums(order.lowest_done(done), kept.heights, cards)

    spec lowest = order.lowest_done(done)
    proof ordering.order_splits(order, 0)
    proof ordering.order_splits(order, done)
    if should_try {
      outcome = hand_out(demands, order, done, kept)
      if not outcome.leaves_room_unused { return outcome.shares }
      spec before = kept.heights
      keep_minimums(demands, order.indexes[..done], outcome.shares.heights, edit kept)
      proof minimums_are_owned(lowest, before, kept.heights, cards, total)
    }

    prove done < order.size()
      and have_won(lowest, kept.heights, cards, total)
      and have_minimums(lowest, kept.heights, cards)
    tier = order.next_tier(done)
    spec waiting = kept.heights
    win_and_give_up(demands, tier, edit kept)
    spec priority = order.next_priority(done)
    done += tier.size
    spec next = order.lowest_done(done)
    proof one_more_has_won(lowest, priority, next, waiting, kept.heights, cards, total)

    // While a field is below its minimum, those after it may not use optional lines to save room.
    should_try = done == order.size() or any_is_below_minimum(demands, tier, kept.heights)
  }
}

// Runs steps 2 and 3 from `kept`. The first `winners` fields in the order already have the room for
// their required lines, and the others have only their first lines.
pub fn hand_out(demands: Demands, order: Order, winners: Int, kept: Budget) -> Outcome {
  spec cards = demands.cards
  spec lowest = order.lowest_done(winners)
  proved require demands.are_sound() and can_start_from(kept, order, winners, cards)
  claim grew_from(result.shares.heights, kept.heights)
    and result.shares.heights.sum() <= kept.total()
  claim if result.leaves_room_unused {
    one_can_give_up(lowest, cards) and have_minimums(lowest, result.shares.heights, cards)
  } else {
    result.shares.are_final(cards, kept.total())
  }

  var budget = kept
  grant_required_lines(demands, order, winners, edit budget)
  spec middle = budget
  outcome = grant_optional_lines(demands, order, budget)
  proof {
    ordering.order_splits(order, 0)
    if outcome.leaves_room_unused {
      unused_room_has_leave(lowest, order.lowest_done(0), kept, middle, outcome, cards)
    } else {
      rounds_follow_priorities(lowest, order.lowest_done(0), kept, middle, outcome, cards)
    }
  }

  outcome
}

// Step 2: fields grow to their minimums, the most important first.
fn grant_required_lines(demands: Demands, order: Order, winners: Int, edit budget: Budget) {
  spec cards = demands.cards
  spec top = order.lowest_done(winners)
  proved require demands.are_sound() and budget.suits(cards)
  proved require order.priorities.size == budget.heights.size and order.starts_tier(winners)
  claim budget.is_growth_of(old budget, cards, false)
  claim had_turns(Int.min_value(), top, order.priorities, old budget, budget.heights, cards, false)

  var done = winners
  while done < order.size() {
    decreases order.size() - done
    invariant budget.is_growth_of(old budget, cards, false)
    invariant had_turns(
      order.lowest_done(done),
      top,
      order.priorities,
      old budget,
      budget.heights,
      cards,
      false,
    )

    tier = order.next_tier(done)
    spec before = budget.heights
    grant_required(demands, tier, edit budget)
    proof one_more_had_turn(order, done, tier.size, top, old budget, before, budget, cards, false)
    done += tier.size
  }
}

// Step 3: the rest goes to optional lines, the most important first, until a field is left below
// its minimum.
fn grant_optional_lines(demands: Demands, order: Order, take budget: Budget) -> Outcome {
  spec cards = demands.cards
  spec priorities = order.priorities
  spec top = order.lowest_done(0)
  proved require demands.are_sound()
    and budget.suits(cards)
    and priorities.size == budget.heights.size
  claim result.is_optional_round_of(old budget, top, priorities, cards)

  var done = 0, leaves_room_unused = false
  while done < order.size() {
    spec lowest = order.lowest_done(done)

    decreases order.size() - done
    invariant budget.is_growth_of(old budget, cards, true)
    invariant had_turns(lowest, top, priorities, old budget, budget.heights, cards, true)
    invariant leaves_room_unused == has_unused(lowest, priorities, budget.heights, cards)
    invariant every index, priority in priorities {
      if priority >= lowest {
        not is_below_minimum_in_row(budget.heights[index], cards, index)
      }
    }

    tier = order.next_tier(done)
    spec before = budget.heights
    if grant_optional(demands, tier, edit budget) { leaves_room_unused = true }
    proof one_more_had_turn(order, done, tier.size, top, old budget, before, budget, cards, true)
    if any_is_below_minimum(demands, tier, budget.heights) {
      shares = Shares { heights: budget.heights, cutoff: order.next_priority(done) }
      return Outcome { shares, leaves_room_unused }
    }

    done += tier.size
  }

  Outcome {
    shares: Shares { heights: budget.heights, cutoff: Int.min_value() },
    leaves_room_unused,
  }
}

// Gives a tier all that its required lines can use. `grow_evenly` settles any ties, and the loop
// after it is what the claims rest on.
pub fn grant_required(demands: Demands, tier: [Size], edit budget: Budget) {
  proved require demands.are_sound() and budget.suits(demands.cards)
  proved require every index in tier { index < budget.heights.size }
  claim sates_tier(tier, budget, old budget, demands.cards, false)

  if tier.size > 1 { ties.grow_evenly(demands, tier, false, edit budget) }
  for index in tier {
    invariant budget.is_growth_of(old budget, demands.cards, false)

    height = demands.height_used(index, budget.reach(index), false)
    budget.grow_if_it_fits(Request { index, height })
  }
}

// The same for optional lines, which unlike required ones can make a field shorter. Returns whether
// one has more room than it would use, since asking afterward would search its excerpts again.
fn grant_optional(demands: Demands, tier: [Size], edit budget: Budget) -> Bool {
  proved require demands.are_sound() and budget.suits(demands.cards)
  proved require every index in tier { index < budget.heights.size }
  claim sates_tier(tier, budget, old budget, demands.cards, true)
  claim result == any index in tier {
    not asks_for(budget.heights[index], demands.cards, index, true)
  }

  if tier.size > 1 { ties.grow_evenly(demands, tier, true, edit budget) }
  var leaves_room_unused = false
  for index in tier {
    invariant budget.is_growth_of(old budget, demands.cards, true)

    height = demands.height_used(index, budget.reach(index), true)
    if height < budget.heights[index] { leaves_room_unused = true }
    budget.grow_if_it_fits(Request { index, height })
  }

  leaves_room_unused
}

fn any_is_below_minimum(demands: Demands, tier: [Size], heights: [Int]) -> Bool {
  proved require demands.are_sound() and can_grow(heights, 0, demands.cards)
  proved require every index in tier { index < heights.size }
  claim result == any index in tier {
    is_below_minimum_in_row(heights[index], demands.cards, index)
  }

  tier.any(index => demands.is_below_minimum_in_row(index, heights[index]))
}

// Gives some equally important fields the room for their required lines, and takes back what they
// wouldn't use with optional ones. Each in turn may then win more of that, and keeps what it uses.
fn win_and_give_up(demands: Demands, tier: [Size], edit budget: Budget) {
  proved require demands.are_sound() and budget.suits(demands.cards)
  proved require every index in tier {
    index < budget.heights.size
      and budget.heights[index] == tallest_first_line(demands.cards, index)
  }

  claim budget.is_growth_of(old budget, demands.cards, true)
  claim changes_only(tier, budget.heights, old budget.heights)
  claim are_won(tier, budget.heights, old budget.left, demands.cards)
  claim every index in tier {
    asks_for(budget.heights[index], demands.cards, index, true)
      and has_nothing_to_win(
        budget.heights[index],
        budget.heights[index] + budget.left,
        demands.cards,
        index,
        true,
      )
  }

  spec cards = demands.cards
  grant_required(demands, tier, edit budget)
  prove every index in tier { asks_for(budget.heights[index], cards, index, false) } by {
    asking.first_line_is_asked_for(cards, index, false)
  }

  for at, index in tier {
    invariant budget.left >= 0 and budget.total() == (old budget).total()
    invariant grew_from(budget.heights, old budget.heights)
      and changes_only(tier, budget.heights, old budget.heights)
    invariant are_won(tier, budget.heights, old budget.left, cards)
    invariant every done in tier[..at] { asks_for(budget.heights[done], cards, done, true) }

    proof none_outgrows_all(budget.heights, old budget.heights)
    used = demands.height_used(index, budget.heights[index], true)
    prove is_won(used, tallest_first_line(cards, index) + old budget.left, cards, index)
    budget.left += budget.heights[index] - used
    budget.heights[index] = used
  }

  for at, index in tier {
    invariant budget.is_growth_of(old budget, cards, true)
    invariant every member in tier { asks_for(budget.heights[member], cards, member, true) }
    invariant every done in tier[..at] {
      has_nothing_to_win(
        budget.heights[done],
        budget.heights[done] + budget.left,
        cards,
        done,
        true,
      )
    }

    won = demands.height_used(index, budget.reach(index), false)
    if won <= budget.heights[index] { continue }
    height = demands.height_used(index, won, true)
    prove is_won(height, tallest_first_line(cards, index) + old budget.left, cards, index)
    budget.grow_if_it_fits(Request { index, height })
  }
}

// Some of these fields may have needed optional lines to get past their minimums, as they did in
// `enough`. They keep just those lines, since without them no less important field could give up
// room.
fn keep_minimums(demands: Demands, indexes: [Size], enough: [Int], edit budget: Budget) {
  proved require demands.are_sound() and budget.suits(demands.cards)
  proved require grew_from(enough, budget.heights) and enough.sum() <= budget.total()
  proved require every index in indexes {
    index < budget.heights.size and not is_below_minimum_in_row(enough[index], demands.cards, index)
  }

  claim budget.is_growth_of(old budget, demands.cards, true)
  claim changes_only(indexes, budget.heights, old budget.heights)
    and reach_minimums(budget.heights, old budget.heights, demands.cards)
  claim every index in indexes {
    not is_below_minimum_in_row(budget.heights[index], demands.cards, index)
  }

  for at, index in indexes {
    invariant budget.is_growth_of(old budget, demands.cards, true)
      and grew_from(enough, budget.heights)
    invariant changes_only(indexes, budget.heights, old budget.heights)
      and reach_minimums(budget.heights, old budget.heights, demands.cards)
    invariant every done in indexes[..at] {
      not is_below_minimum_in_row(budget.heights[done], demands.cards, done)
    }

    if not demands.is_below_minimum_in_row(index, budget.heights[index]) { continue }
    proof none_outgrows_all(enough, budget.heights)
    height = least_with_minimum(demands, index, budget.heights[index], enough[index])
    proof asking.minimum_is_asked_for(height, demands.cards, index)
    budget.grow_if_it_fits(Request { index, height })
  }
}

// Returns the height at which a field gets past its minimum, by halving the distance between two.
fn least_with_minimum(demands: Demands, index: Size, too_low: Int, enough: Int) -> Int {
  proved require demands.are_sound() and index < demands.cards[0].fields.size
  proved require 0 <= tallest_first_line(demands.cards, index) <= too_low <= enough <= max_length
  proved require is_below_minimum_in_row(too_low, demands.cards, index)
    and not is_below_minimum_in_row(enough, demands.cards, index)
  claim too_low < result <= enough
  claim is_below_minimum_in_row(result - 1, demands.cards, index)
    and not is_below_minimum_in_row(result, demands.cards, index)

  var low = too_low, high = enough
  while high - low > 1 {
    invariant too_low <= low < high <= enough

    middle = (low + high) / 2
    if demands.is_below_minimum_in_row(index, middle) { low = middle } else { high = middle }
  }

  high
}
