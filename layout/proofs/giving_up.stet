// Shows that a field keeps only room that is its own, however often the lines are handed out.

part of giving_up

// Another tier is waiting, and no field before it is below its minimum.
spec fn can_go_on_from(kept: Budget, order: Order, winners: Int, cards: [Card]) -> Bool {
  can_start_from(kept, order, winners, cards)
    and winners < order.size()
    and have_minimums(order.lowest_done(winners), kept.heights, cards)
}

// Each field of the tier could have won its height when `left` was left.
spec fn are_won(tier: [Size], heights: [Int], left: Int, cards: [Card]) -> Bool {
  every index in tier {
    index < heights.size
      and is_won(heights[index], tallest_first_line(cards, index) + left, cards, index)
  }
}

// A field has changed only if it was below its minimum, and then by just enough.
spec fn reach_minimums(heights: [Int], before: [Int], cards: [Card]) -> Bool {
  heights.size == before.size and every index, height in heights {
    height == before[index]
      or (is_below_minimum_in_row(before[index], cards, index)
        and is_below_minimum_in_row(height - 1, cards, index)
        and not is_below_minimum_in_row(height, cards, index))
  }
}

proof fn none_outgrows_all(heights: [Int], before: [Int]) {
  require are_at_most(before, heights)
  claim every index, height in heights { height - before[index] <= heights.sum() - before.sum() }
}

// When others grow, a field has no more room to ask for. And what it won stays its own, unless a
// more important field has grown.
proof fn win_stays(index: Int, before: [Int], after: [Int], cards: [Card], total: Int) {
  require before.size == priorities_of(cards).size
    and are_at_most(before, after)
    and 0 <= index < before.size
  require every other, priority in priorities_of(cards) {
    if priority > priorities_of(cards)[index] { after[other] == before[other] }
  }

  claim room_for_required(index, after, cards, total)
    <= room_for_required(index, before, cards, total)
  claim most_to_win(index, after, cards, total) == most_to_win(index, before, cards, total)
  claim if after[index] == before[index] and is_own(index, before, cards, total) {
    is_own(index, after, cards, total)
  }
}

proof fn one_more_has_won(
  order: Order,
  done: Int,
  tier_size: Int,
  before: [Int],
  kept: [Int],
  cards: [Card],
  total: Int,
) {
  spec previous = order.lowest_done(done)
  spec tier_priority = previous - 1
  spec lowest = order.lowest_done(done + tier_size)

  require have_won(previous, before, cards, total)
    and have_minimums(previous, before, cards)
    and are_at_most(before, kept)
  require every index, priority in priorities_of(cards) {
    (priority >= lowest) == (priority >= tier_priority)
      and if priority == tier_priority {
        asks_for(kept[index], cards, index, true)
          and is_won(
            kept[index],
            tallest_first_line(cards, index) + total - before.sum(),
            cards,
            index,
          )
          and has_nothing_to_win(kept[index], kept[index] + total - kept.sum(), cards, index, true)
      } else {
        kept[index] == before[index]
      }
  }

  claim have_won(lowest, kept, cards, total) and are_let_through(lowest, kept, cards)

  priorities = priorities_of(cards)
  prove every index, height in kept {
    if priorities[index] >= tier_priority {
      is_own(index, kept, cards, total)
        and has_nothing_to_win(
          height,
          room_for_required(index, kept, cards, total),
          cards,
          index,
          true,
        )
    }
  } by {
    win_stays(index, before, kept, cards, total)
    if priorities[index] == tier_priority {
      all_is_kept(index, tier_priority, priorities, firsts_of(cards), kept, priorities.size)
      all_is_kept(index, tier_priority + 1, priorities, firsts_of(cards), before, priorities.size)
    }
  }
}

proof fn minimums_are_owned(lowest: Int, before: [Int], kept: [Int], cards: [Card], total: Int) {
  require have_won(lowest, before, cards, total) and are_let_through(lowest, before, cards)
  require are_at_most(before, kept)
    and reach_minimums(kept, before, cards)
    and one_can_give_up(lowest, cards)
  require every index, priority in priorities_of(cards) {
    kept[index] == before[index]
      or (priority >= lowest and asks_for(kept[index], cards, index, true))
  }

  claim have_won(lowest, kept, cards, total)

  prove every index, height in kept {
    if priorities_of(cards)[index] >= lowest {
      is_own(index, kept, cards, total)
        and has_nothing_to_win(
          height,
          room_for_required(index, kept, cards, total),
          cards,
          index,
          true,
        )
    }
  } by {
    win_stays(index, before, kept, cards, total)
  }
}
