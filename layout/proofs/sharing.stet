// Shows that granting room in order gives it to those with the best right to it.

part of sharing

// No field whose priority is in lowest..top could use more, even if less important ones were
// still as they started. The others are as they started.
spec fn had_turns(
  lowest: Int,
  top: Int,
  priorities: [Int],
  initial: [Int],
  heights: [Int],
  total: Int,
  cards: [Card],
  allows_optional: Bool,
) -> Bool {
  opaque

  initial.size == priorities.size
    and heights.size == priorities.size
    and every index, height in heights {
      if lowest <= priorities[index] < top {
        is_sated(
          height,
          total
            - kept_from(index, priorities[index], priorities, initial, heights, priorities.size),
          cards,
          index,
          allows_optional,
        )
      } else {
        height == initial[index]
      }
    }
}

// A field whose priority is at least `lowest` wouldn't use all of its height.
spec fn has_unused(lowest: Int, priorities: [Int], heights: [Int], cards: [Card]) -> Bool {
  heights.size == priorities.size and any index, priority in priorities {
    priority >= lowest and not asks_for(heights[index], cards, index, true)
  }
}

// Each field whose priority is at least `lowest` holds what it uses of all that it could win. The
// others have their first lines.
spec fn have_won(lowest: Int, held: [Int], cards: [Card], total: Int) -> Bool {
  opaque

  priorities = priorities_of(cards)
  held.size == priorities.size and every index, height in held {
    if priorities[index] >= lowest {
      asks_for(height, cards, index, true)
        and is_own(index, held, cards, total)
        and has_nothing_to_win(
          height,
          room_for_required(index, held, cards, total),
          cards,
          index,
          true,
        )
    } else {
      height == tallest_first_line(cards, index)
    }
  }
}

// Each field of the tier could have won its height when `left` was left.
spec fn are_won(tier: [Size], heights: [Int], left: Int, cards: [Card]) -> Bool {
  every index in tier {
    index < heights.size
      and is_won(heights[index], tallest_first_line(cards, index) + left, cards, index)
  }
}

spec fn have_minimums(lowest: Int, heights: [Int], cards: [Card]) -> Bool {
  priorities = priorities_of(cards)
  heights.size == priorities.size and every index, priority in priorities {
    if priority >= lowest { not is_below_minimum_in_row(heights[index], cards, index) }
  }
}

// No field whose priority is at least `lowest` is held back by a more important one.
spec fn are_let_through(lowest: Int, heights: [Int], cards: [Card]) -> Bool {
  every priority in priorities_of(cards) {
    if priority >= lowest { have_minimums(priority + 1, heights, cards) }
  }
}

// A field has changed only if it was below its minimum, and then by just enough.
spec fn reach_minimums(heights: [Int], before: [Int], cards: [Card]) -> Bool {
  heights.size == before.size and every index, height in heights {
    height == before[index]
      or (is_below_minimum_in_row(before[index], cards, index)
        and is_below_minimum_in_row(height - 1, cards, index)
        and not is_below_minimum_in_row(height, cards, index))
  }
}

// `middle` is `held` after a required round for the fields below `lowest`, and `shares` is that
// after an optional round for them all.
spec fn are_rounds_from(
  lowest: Int,
  top: Int,
  held: [Int],
  middle: [Int],
  shares: Shares,
  cards: [Card],
  total: Int,
) -> Bool {
  priorities = priorities_of(cards)
  cards.size > 0
    and (every card in cards { card.fields.size == priorities.size })
    and (every priority in priorities { Int.min_value() <= priority < top })
    and are_at_most(firsts_of(cards), held)
    and are_at_most(held, middle)
    and are_at_most(middle, shares.heights)
    and shares.heights.sum() <= total
    and (every index, height in middle {
      0 <= held[index]
        and shares.heights[index] <= max_length
        and (height == held[index] or asks_for(height, cards, index, false))
        and (shares.heights[index] == height or asks_for(shares.heights[index], cards, index, true))
    })
    and have_won(lowest, held, cards, total)
    and had_turns(Int.min_value(), lowest, priorities, held, middle, total, cards, false)
    and had_turns(shares.cutoff, top, priorities, middle, shares.heights, total, cards, true)
    and is_cutoff(shares.cutoff, priorities, shares.heights, cards)
}

// A field below `lowest` has optional lines that can save room.
spec fn one_can_give_up(lowest: Int, cards: [Card]) -> Bool {
  any index, priority in priorities_of(cards) { priority < lowest and can_give_up(cards, index) }
}

proof fn none_outgrows_all(heights: [Int], before: [Int]) {
  require are_at_most(before, heights)
  claim every index, height in heights { height - before[index] <= heights.sum() - before.sum() }
}

proof fn one_more_had_turn(
  previous: Int,
  tier_priority: Int,
  lowest: Int,
  top: Int,
  priorities: [Int],
  initial: [Int],
  before: [Int],
  heights: [Int],
  total: Int,
  cards: [Card],
  allows_optional: Bool,
) {
  require tier_priority < top
    and had_turns(previous, top, priorities, initial, before, total, cards, allows_optional)
  require heights.size == priorities.size
    and are_at_most(before, heights)
    and every index, priority in priorities {
      (priority >= lowest) == (priority >= tier_priority)
        and (priority >= previous) == (priority > tier_priority)
        and if priority == tier_priority {
          is_sated(
            heights[index],
            heights[index] + total - heights.sum(),
            cards,
            index,
            allows_optional,
          )
        } else {
          heights[index] == before[index]
        }
    }

  claim had_turns(tier_priority, top, priorities, initial, heights, total, cards, allows_optional)
  claim had_turns(lowest, top, priorities, initial, heights, total, cards, allows_optional)

  prove every index, height in heights {
    if tier_priority <= priorities[index] < top {
      is_sated(
        height,
        total - kept_from(index, priorities[index], priorities, initial, heights, priorities.size),
        cards,
        index,
        allows_optional,
      )
    }
  } by {
    if priorities[index] == tier_priority {
      all_is_kept(index, tier_priority, priorities, initial, heights, priorities.size)
    }
  }
}

proof fn nobody_has_won(order: Order, cards: [Card], total: Int) {
  require order.priorities == priorities_of(cards)
  claim have_won(order.lowest_done(0), firsts_of(cards), cards, total)
}

// When others grow, a field has no more room to ask for. And what it won stays its own, unless a
// more important field has grown.
proof fn win_stays(index: Int, before: [Int], after: [Int], cards: [Card], total: Int) {
  require before.size == priorities_of(cards).size
    and are_at_most(before, after)
    and 0 <= index < before.size
  require every other, priority in priorities_of(cards) {
    if priority > priorities_of(cards)[index] { after[other] == before[other] }
  }

  claim room_for_required(index, after, cards, total)
    <= room_for_required(index, before, cards, total)
  claim most_to_win(index, after, cards, total) == most_to_win(index, before, cards, total)
  claim if after[index] == before[index] and is_own(index, before, cards, total) {
    is_own(index, after, cards, total)
  }
}

proof fn one_more_has_won(
  previous: Int,
  tier_priority: Int,
  lowest: Int,
  before: [Int],
  held: [Int],
  cards: [Card],
  total: Int,
) {
  require have_won(previous, before, cards, total)
    and have_minimums(previous, before, cards)
    and are_at_most(before, held)
  require every index, priority in priorities_of(cards) {
    (priority >= lowest) == (priority >= tier_priority)
      and (priority >= previous) == (priority > tier_priority)
      and if priority == tier_priority {
        asks_for(held[index], cards, index, true)
          and is_won(
            held[index],
            tallest_first_line(cards, index) + total - before.sum(),
            cards,
            index,
          )
          and has_nothing_to_win(held[index], held[index] + total - held.sum(), cards, index, true)
      } else {
        held[index] == before[index]
      }
  }

  claim have_won(lowest, held, cards, total) and are_let_through(lowest, held, cards)

  priorities = priorities_of(cards)
  prove every index, height in held {
    if priorities[index] >= tier_priority {
      is_own(index, held, cards, total)
        and has_nothing_to_win(
          height,
          room_for_required(index, held, cards, total),
          cards,
          index,
          true,
        )
    }
  } by {
    win_stays(index, before, held, cards, total)
    if priorities[index] == tier_priority {
      all_is_kept(index, tier_priority, priorities, firsts_of(cards), held, priorities.size)
      all_is_kept(index, tier_priority + 1, priorities, firsts_of(cards), before, priorities.size)
    }
  }
}

proof fn minimums_are_owned(lowest: Int, before: [Int], held: [Int], cards: [Card], total: Int) {
  require have_won(lowest, before, cards, total) and are_let_through(lowest, before, cards)
  require are_at_most(before, held)
    and reach_minimums(held, before, cards)
    and one_can_give_up(lowest, cards)
  require every index, priority in priorities_of(cards) {
    held[index] == before[index]
      or (priority >= lowest and asks_for(held[index], cards, index, true))
  }

  claim have_won(lowest, held, cards, total)

  prove every index, height in held {
    if priorities_of(cards)[index] >= lowest {
      is_own(index, held, cards, total)
        and has_nothing_to_win(
          height,
          room_for_required(index, held, cards, total),
          cards,
          index,
          true,
        )
    }
  } by {
    win_stays(index, before, held, cards, total)
  }
}

// The fields that have won use all that they hold, so it's a less important one that doesn't. It
// had its turn, so none of them is below its minimum.
proof fn unused_room_has_leave(
  lowest: Int,
  top: Int,
  held: [Int],
  middle: [Int],
  shares: Shares,
  cards: [Card],
  total: Int,
) {
  require are_rounds_from(lowest, top, held, middle, shares, cards, total)
  require has_unused(shares.cutoff, priorities_of(cards), shares.heights, cards)
  claim one_can_give_up(lowest, cards) and have_minimums(lowest, shares.heights, cards)

  prove every index, priority in priorities_of(cards) {
    if not asks_for(shares.heights[index], cards, index, true) {
      priority < lowest and can_give_up(cards, index)
    }
  } by {
    asking.first_line_is_asked_for(cards, index, true)
  }
}

// A field that has given up room is never held back afterward.
proof fn winners_had_turns(
  lowest: Int,
  top: Int,
  held: [Int],
  middle: [Int],
  shares: Shares,
  cards: [Card],
  total: Int,
) {
  require are_rounds_from(lowest, top, held, middle, shares, cards, total)
    and are_let_through(lowest, held, cards)
  claim every priority in priorities_of(cards) {
    if priority >= lowest { priority >= shares.cutoff }
  }

  priorities = priorities_of(cards)
  prove every index, priority in priorities {
    if priority >= lowest and is_below_minimum_in_row(shares.heights[index], cards, index) {
      is_below_minimum_in_row(held[index], cards, index)
    }
  } by {
    taller_fields_keep_more(
      index,
      priority,
      priorities,
      firsts_of(cards),
      held,
      shares.heights,
      shares.heights,
      priorities.size,
    )
    all_is_kept(index, priority, priorities, shares.heights, shares.heights, priorities.size)
    asking.minimum_stays(held[index], shares.heights[index], cards, index)
  }
}

// After the required round, each field has a right to its height, and could win no more.
proof fn middle_is_owned(
  index: Int,
  lowest: Int,
  held: [Int],
  middle: [Int],
  cards: [Card],
  total: Int,
) {
  require cards.size > 0 and every card in cards { card.fields.size == held.size }
  require 0 <= index < held.size
    and are_at_most(held, middle)
    and have_won(lowest, held, cards, total)
  require every priority in priorities_of(cards) { priority >= Int.min_value() }
  require had_turns(
    Int.min_value(),
    lowest,
    priorities_of(cards),
    held,
    middle,
    total,
    cards,
    false,
  )
  require middle[index] == held[index] or asks_for(middle[index], cards, index, false)
  claim is_own(index, middle, cards, total)
  claim if priorities_of(cards)[index] >= lowest {
    has_nothing_to_win(
      middle[index],
      room_for_required(index, middle, cards, total),
      cards,
      index,
      true,
    )
  } else {
    asks_for(middle[index], cards, index, false)
      and is_sated(
        middle[index],
        room_for_required(index, middle, cards, total),
        cards,
        index,
        false,
      )
  }

  priorities = priorities_of(cards)
  if priorities[index] < lowest {
    asking.first_line_is_asked_for(cards, index, false)
    taller_fields_keep_more(
      index,
      priorities[index],
      priorities,
      held,
      middle,
      firsts_of(cards),
      middle,
      priorities.size,
    )
  }
}

proof fn rounds_follow_priorities(
  lowest: Int,
  top: Int,
  held: [Int],
  middle: List<Int>,
  shares: Shares,
  cards: [Card],
  total: Int,
) {
  require are_rounds_from(lowest, top, held, middle, shares, cards, total)
    and are_let_through(lowest, held, cards)
  require not has_unused(shares.cutoff, priorities_of(cards), shares.heights, cards)
  claim shares.are_asked_for(cards)
  claim shares.are_settled(cards, total)
  claim shares.follow_priorities(cards, total)

  heights = shares.heights
  priorities = priorities_of(cards)
  winners_had_turns(lowest, top, held, middle, shares, cards, total)
  prove every index, height in heights {
    for_optional = room_for_optional(index, middle, heights, cards, total)
    allows_optional = priorities[index] >= shares.cutoff
    is_own(index, middle, cards, total)
      and asks_for(height, cards, index, allows_optional)
      and has_nothing_to_win(
        height,
        room_for_required(index, middle, cards, total),
        cards,
        index,
        allows_optional,
      )
      and height + total - heights.sum() <= for_optional
      and is_sated(height, for_optional, cards, index, allows_optional)
  } by {
    priority = priorities[index]
    middle_is_owned(index, lowest, held, middle, cards, total)
    all_is_kept(index, priority, priorities, heights, heights, priorities.size)
  }
}
