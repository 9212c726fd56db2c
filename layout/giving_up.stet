// Shares the height again, when a field has won room for a tall item and then found a better
// excerpt that's shorter. Others may have a better right to that room than to what they were given,
// so this time each field gives it up as soon as it has won it. See "Giving up room" in README.md.

part proofs/giving_up

import ../rules/asking { asks_for, has_nothing_to_win, is_below_minimum_in_row }
import ../rules/priorities {
  all_is_kept, are_at_most, firsts_of, is_own, is_won, most_to_win, priorities_of,
  room_for_required,
}
import ../rules/refusals { tallest_first_line }
import ../textcards { Card, max_length }
import ./aligning { Demands }
import ./budgeting { Budget, Request, changes_only, grew_from }
import ./ordering { Order }
import ./sharing {
  Shares, are_let_through, can_start_from, have_minimums, have_won, one_can_give_up,
}

// `kept` starts with each field's first line, and gains the room that each keeps for good.
pub fn share_again(demands: Demands, order: Order, take kept: Budget) -> Shares {
  spec cards = demands.cards
  spec total = (old kept).total()
  proved require demands.are_sound() and can_go_on_from(kept, order, 0, cards)
  claim grew_from(result.heights, old kept.heights) and result.heights.sum() <= total
  claim result.are_final(cards, total)

  var winners = 0
  loop {
    decreases order.size() - winners
    invariant can_go_on_from(kept, order, winners, cards)
    invariant kept.total() == total and grew_from(kept.heights, old kept.heights)

    winners = win_in_turn(demands, order, winners, edit kept)
    outcome = sharing.hand_out(demands, order, winners, kept)
    if not outcome.leaves_room_unused { return outcome.shares }

    // Optional lines took the last winners past their minimums, so the next fields may give up
    // room.
    proof ordering.order_splits(order, winners)
    spec before = kept.heights
    keep_minimums(demands, order.indexes[..winners], outcome.shares.heights, edit kept)
    proof minimums_are_owned(order.lowest_done(winners), before, kept.heights, cards, total)
  }
}

// Each tier after the first `winners` fields wins its room and gives up what it doesn't use. That
// stops at a field that's below its minimum, since those after it may not use optional lines to
// save room. Returns how many fields have now won theirs.
fn win_in_turn(demands: Demands, order: Order, winners: Int, edit kept: Budget) -> Int {
  spec cards = demands.cards
  spec total = (old kept).total()
  proved require demands.are_sound() and can_go_on_from(kept, order, winners, cards)
  claim result > winners and can_start_from(kept, order, result, cards)
  claim kept.total() == total and grew_from(kept.heights, old kept.heights)

  var done = winners
  loop {
    decreases order.size() - done
    invariant done >= winners and can_go_on_from(kept, order, done, cards)
    invariant kept.total() == total and grew_from(kept.heights, old kept.heights)

    tier = order.next_tier(done)
    spec before = kept.heights
    win_and_give_up(demands, tier, edit kept)
    proof one_more_has_won(order, done, tier.size, before, kept.heights, cards, total)
    done += tier.size
    if done == order.size() or sharing.any_is_below_minimum(demands, tier, kept.heights) {
      return done
    }
  }
}

// Gives some equally important fields the room for their required lines, and takes back what they
// wouldn't use with optional ones. Each in turn may then win more of that, and keeps what it uses.
fn win_and_give_up(demands: Demands, tier: [Size], edit budget: Budget) {
  proved require demands.are_sound() and budget.suits(demands.cards)
  proved require every index in tier {
    index < budget.heights.size
      and budget.heights[index] == tallest_first_line(demands.cards, index)
  }

  claim budget.is_growth_of(old budget, demands.cards, true)
  claim changes_only(tier, budget.heights, old budget.heights)
  claim are_won(tier, budget.heights, old budget.left, demands.cards)
  claim every index in tier {
    asks_for(budget.heights[index], demands.cards, index, true)
      and has_nothing_to_win(
        budget.heights[index],
        budget.heights[index] + budget.left,
        demands.cards,
        index,
        true,
      )
  }

  spec cards = demands.cards
  sharing.grant_required(demands, tier, edit budget)
  prove every index in tier { asks_for(budget.heights[index], cards, index, false) } by {
    asking.first_line_is_asked_for(cards, index, false)
  }

  for at, index in tier {
    invariant budget.left >= 0 and budget.total() == (old budget).total()
    invariant grew_from(budget.heights, old budget.heights)
      and changes_only(tier, budget.heights, old budget.heights)
    invariant are_won(tier, budget.heights, old budget.left, cards)
    invariant every done in tier[..at] { asks_for(budget.heights[done], cards, done, true) }

    proof none_outgrows_all(budget.heights, old budget.heights)
    used = demands.height_used(index, budget.heights[index], true)
    prove is_won(used, tallest_first_line(cards, index) + old budget.left, cards, index)
    budget.left += budget.heights[index] - used
    budget.heights[index] = used
  }

  for index in tier {
    invariant budget.is_growth_of(old budget, cards, true)

    won = demands.height_used(index, budget.reach(index), false)
    if won <= budget.heights[index] { continue }
    height = demands.height_used(index, won, true)
    prove is_won(height, tallest_first_line(cards, index) + old budget.left, cards, index)
    budget.grow_if_it_fits(Request { index, height })
  }
}

// Some of these fields may have needed optional lines to get past their minimums, as they did in
// `enough`. They keep just those lines, since without them no less important field could give up
// room. Rule 7 of NOTES.md allows that.
fn keep_minimums(demands: Demands, indexes: [Size], enough: [Int], edit budget: Budget) {
  proved require demands.are_sound() and budget.suits(demands.cards)
  proved require grew_from(enough, budget.heights) and enough.sum() <= budget.total()
  proved require every index in indexes {
    index < budget.heights.size and not is_below_minimum_in_row(enough[index], demands.cards, index)
  }

  claim budget.is_growth_of(old budget, demands.cards, true)
  claim changes_only(indexes, budget.heights, old budget.heights)
    and reach_minimums(budget.heights, old budget.heights, demands.cards)
  claim every index in indexes {
    not is_below_minimum_in_row(budget.heights[index], demands.cards, index)
  }

  for at, index in indexes {
    invariant budget.is_growth_of(old budget, demands.cards, true)
      and grew_from(enough, budget.heights)
    invariant changes_only(indexes, budget.heights, old budget.heights)
      and reach_minimums(budget.heights, old budget.heights, demands.cards)
    invariant every done in indexes[..at] {
      not is_below_minimum_in_row(budget.heights[done], demands.cards, done)
    }

    if not demands.is_below_minimum_in_row(index, budget.heights[index]) { continue }
    proof none_outgrows_all(enough, budget.heights)
    height = least_with_minimum(demands, index, budget.heights[index], enough[index])
    proof asking.minimum_is_asked_for(height, demands.cards, index)
    budget.grow_if_it_fits(Request { index, height })
  }
}

// Returns the height at which a field gets past its minimum, by halving the distance between two.
fn least_with_minimum(demands: Demands, index: Size, too_low: Int, enough: Int) -> Int {
  proved require demands.are_sound() and index < demands.cards[0].fields.size
  proved require 0 <= tallest_first_line(demands.cards, index) <= too_low <= enough <= max_length
  proved require is_below_minimum_in_row(too_low, demands.cards, index)
    and not is_below_minimum_in_row(enough, demands.cards, index)
  claim too_low < result <= enough
  claim is_below_minimum_in_row(result - 1, demands.cards, index)
    and not is_below_minimum_in_row(result, demands.cards, index)

  var low = too_low, high = enough
  while high - low > 1 {
    invariant too_low <= low < high <= enough

    middle = (low + high) / 2
    if demands.is_below_minimum_in_row(index, middle) { low = middle } else { high = middle }
  }

  high
}
