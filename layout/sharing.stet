// Shares a height among fields, by the steps in README.md's "How lines are handed out". It asks how
// much of some room each would use, and knows nothing about text.

part proofs/sharing

import ../rules/asking { asks_for, has_nothing_to_win, is_below_minimum_in_row, is_sated }
import ../rules/priorities {
  all_is_kept, are_at_most, can_give_up, firsts_of, is_own, kept_from, priorities_of,
  room_for_optional, room_for_required, taller_fields_keep_more,
}
import ../rules/refusals { tallest_first_line }
import ../textcards { Card, max_length }
import ./aligning { Demands }
import ./budgeting { Budget, Request, can_grow, changes_only, grew_from }
import ./giving_up
import ./ordering { Order, is_in }
import ./ties

pub data Shares {
  // Each field's room.
  heights: List<Int>,
  // The priority of the most important field that's below its minimum, which holds back those that
  // are less important. It's none if every field has its minimum.
  cutoff: Int?,
}

pub fn Shares.allows_optional(self, priority: Int) -> Bool {
  if @cutoff is some(cutoff) { priority >= cutoff } else { true }
}

// What steps 2 and 3 came to. The shares are final unless they leave a field with unused room.
pub data Outcome { shares: Shares, leaves_room_unused: Bool }

// Step 1 is done: each field has its first line, and `spare` is the room that's left.
pub fn share(demands: Demands, take first_lines: List<Int>, spare: Int) -> Shares {
  spec total = (old first_lines).sum() + spare
  proved require demands.are_sound() and first_lines == firsts_of(demands.cards)
  proved require can_grow(first_lines, spare, demands.cards)
  claim grew_from(result.heights, old first_lines) and result.heights.sum() <= total
  claim result.are_final(demands.cards, total)

  order = Order(demands.priorities())
  budget = Budget { heights: first_lines, left: spare }
  proof nobody_has_won(order, demands.cards, total)
  outcome = hand_out(demands, order, 0, budget)
  if outcome.leaves_room_unused {
    giving_up.share_again(demands, order, budget)
  } else {
    outcome.shares
  }
}

// Runs steps 2 and 3 from `kept`. The first `winners` fields in the order already have the room for
// their required lines, and the others have only their first lines.
pub fn hand_out(demands: Demands, order: Order, winners: Int, kept: Budget) -> Outcome {
  spec cards = demands.cards
  spec lowest = order.lowest_done(winners)
  proved require demands.are_sound() and can_start_from(kept, order, winners, cards)
  claim grew_from(result.shares.heights, kept.heights)
    and result.shares.heights.sum() <= kept.total()
  claim if result.leaves_room_unused {
    one_can_give_up(lowest, cards) and have_minimums(lowest, result.shares.heights, cards)
  } else {
    result.shares.are_final(cards, kept.total())
  }

  var budget = kept
  grant_required_lines(demands, order, winners, edit budget)
  spec middle = budget
  outcome = grant_optional_lines(demands, order, budget)
  proof {
    ordering.order_splits(order, 0)
    if outcome.leaves_room_unused {
      unused_room_has_leave(lowest, order.lowest_done(0), kept, middle, outcome, cards)
    } else {
      rounds_follow_priorities(lowest, order.lowest_done(0), kept, middle, outcome, cards)
    }
  }

  outcome
}

// Step 2: fields grow to their minimums, the most important first.
fn grant_required_lines(demands: Demands, order: Order, winners: Int, edit budget: Budget) {
  spec cards = demands.cards
  spec top = order.lowest_done(winners)
  proved require demands.are_sound() and budget.suits(cards)
  proved require order.priorities.size == budget.heights.size and order.starts_tier(winners)
  claim budget.is_growth_of(old budget, cards, false)
  claim had_turns(Int.min_value(), top, order.priorities, old budget, budget.heights, cards, false)

  var done = winners
  while done < order.size() {
    decreases order.size() - done

    tier = order.next_tier(done)
    spec before = budget.heights
    grant_required(demands, tier, edit budget)
    proof one_more_had_turn(order, done, tier.size, top, old budget, before, budget, cards, false)
    done += tier.size
  }
}

// Step 3: the rest goes to optional lines, the most important first, until a field is left below
// its minimum.
fn grant_optional_lines(demands: Demands, order: Order, take budget: Budget) -> Outcome {
  spec cards = demands.cards
  spec priorities = order.priorities
  spec top = order.lowest_done(0)
  proved require demands.are_sound()
    and budget.suits(cards)
    and priorities.size == budget.heights.size
  claim result.is_optional_round_of(old budget, top, priorities, cards)

  var done = 0, leaves_room_unused = false
  while done < order.size() {
    spec lowest = order.lowest_done(done)

    decreases order.size() - done
    invariant budget.is_growth_of(old budget, cards, true)
    invariant had_turns(lowest, top, priorities, old budget, budget.heights, cards, true)
    invariant leaves_room_unused == has_unused(lowest, priorities, budget.heights, cards)
    invariant every index, priority in priorities {
      if priority >= lowest {
        not is_below_minimum_in_row(budget.heights[index], cards, index)
      }
    }

    tier = order.next_tier(done)
    spec before = budget.heights
    if grant_optional(demands, tier, edit budget) { leaves_room_unused = true }
    proof one_more_had_turn(order, done, tier.size, top, old budget, before, budget, cards, true)
    if any_is_below_minimum(demands, tier, budget.heights) {
      shares = Shares { heights: budget.heights, cutoff: order.next_priority(done) }
      return Outcome { shares, leaves_room_unused }
    }

    done += tier.size
  }

  Outcome { shares: Shares { heights: budget.heights, cutoff: none }, leaves_room_unused }
}

// Gives a tier all that its required lines can use. `grow_evenly` settles any ties, and the loop
// after it is what the claims rest on.
pub fn grant_required(demands: Demands, tier: [Size], edit budget: Budget) {
  proved require demands.are_sound() and budget.suits(demands.cards)
  proved require every index in tier { index < budget.heights.size }
  claim sates_tier(tier, budget, old budget, demands.cards, false)

  if tier.size > 1 { ties.grow_evenly(demands, tier, false, edit budget) }
  for index in tier {
    invariant budget.is_growth_of(old budget, demands.cards, false)

    height = demands.height_used(index, budget.reach(index), false)
    budget.grow_if_it_fits(Request { index, height })
  }
}

// The same for optional lines, which unlike required ones can make a field shorter. Returns whether
// one has more room than it would use, since asking afterward would search its excerpts again.
fn grant_optional(demands: Demands, tier: [Size], edit budget: Budget) -> Bool {
  proved require demands.are_sound() and budget.suits(demands.cards)
  proved require every index in tier { index < budget.heights.size }
  claim sates_tier(tier, budget, old budget, demands.cards, true)
  claim result == any index in tier {
    not asks_for(budget.heights[index], demands.cards, index, true)
  }

  if tier.size > 1 { ties.grow_evenly(demands, tier, true, edit budget) }
  var leaves_room_unused = false
  for index in tier {
    invariant budget.is_growth_of(old budget, demands.cards, true)

    height = demands.height_used(index, budget.reach(index), true)
    if height < budget.heights[index] { leaves_room_unused = true }
    budget.grow_if_it_fits(Request { index, height })
  }

  leaves_room_unused
}

pub fn any_is_below_minimum(demands: Demands, tier: [Size], heights: [Int]) -> Bool {
  proved require demands.are_sound() and can_grow(heights, 0, demands.cards)
  proved require every index in tier { index < heights.size }
  claim result == any index in tier {
    is_below_minimum_in_row(heights[index], demands.cards, index)
  }

  tier.any(index => demands.is_below_minimum_in_row(index, heights[index]))
}
