// Shows that granting room in order gives it to those with the best right to it.

part of sharing

// All that sharing promises of its answer.
pub spec fn Shares.are_final(self, cards: [Card], total: Int) -> Bool {
  @are_asked_for(cards) and @are_settled(cards, total) and @follow_priorities(cards, total)
}

// The lowest priority that may have optional lines.
pub spec fn Shares.lowest_allowed(self) -> Int { @cutoff else Int.min_value() }

// Each field has a height that it asked for, and the cutoff is where it should be.
pub spec fn Shares.are_asked_for(self, cards: [Card]) -> Bool {
  priorities = priorities_of(cards)
  @has_right_cutoff(priorities, cards) and every index, height in @heights {
    asks_for(height, cards, index, priorities[index] >= @lowest_allowed())
  }
}

// What's left of `total` is too little to give any field another height that it asks for.
pub spec fn Shares.are_settled(self, cards: [Card], total: Int) -> Bool {
  priorities = priorities_of(cards)
  left = total - @heights.sum()
  left >= 0 and @heights.size == priorities.size and every index, height in @heights {
    is_sated(height, height + left, cards, index, priorities[index] >= @lowest_allowed())
  }
}

pub spec fn Shares.follow_priorities(self, cards: [Card], total: Int) -> Bool {
  any owned: List<Int> { @follow_priorities_with(owned, cards, total) }
}

// A height that a field didn't get wouldn't fit in `total`, even with all that it outranks.
pub spec fn Shares.follow_priorities_with(self, owned: [Int], cards: [Card], total: Int) -> Bool {
  opaque

  priorities = priorities_of(cards)
  @heights.size == priorities.size
    and are_at_most(owned, @heights)
    and every index, height in @heights {
      for_optional = room_for_optional(index, owned, @heights, cards, total)
      allows_optional = priorities[index] >= @lowest_allowed()
      is_own(index, owned, cards, total)
        and has_nothing_to_win(
          height,
          room_for_required(index, owned, cards, total),
          cards,
          index,
          allows_optional,
        )
        and height <= for_optional
        and is_sated(height, for_optional, cards, index, allows_optional)
    }
}

// The cutoff is the priority of the most important field that's below its minimum, if there is one.
spec fn Shares.has_right_cutoff(self, priorities: [Int], cards: [Card]) -> Bool {
  @heights.size == priorities.size
    and (every index, height in @heights {
      if priorities[index] > @lowest_allowed() or @cutoff is none {
        not is_below_minimum_in_row(height, cards, index)
      }
    })
    and if @cutoff is some(cutoff) {
      any index, height in @heights {
        priorities[index] == cutoff and is_below_minimum_in_row(height, cards, index)
      }
    }
}

// The first `winners` fields in the order hold what they've won, and none of them is held back.
pub spec fn can_start_from(kept: Budget, order: Order, winners: Int, cards: [Card]) -> Bool {
  order.priorities == priorities_of(cards)
    and order.starts_tier(winners)
    and kept.suits(cards)
    and have_won(order.lowest_done(winners), kept.heights, cards, kept.total())
    and are_let_through(order.lowest_done(winners), kept.heights, cards)
}

// Only the tier has grown, and none of it has any use for what's left.
spec fn sates_tier(
  tier: [Size],
  budget: Budget,
  before: Budget,
  cards: [Card],
  allows_optional: Bool,
) -> Bool {
  budget.is_growth_of(before, cards, allows_optional)
    and changes_only(tier, budget.heights, before.heights)
    and every index, height in budget.heights {
      if is_in(tier, index) {
        is_sated(height, height + budget.left, cards, index, allows_optional)
      }
    }
}

// Fields have grown from `initial` by optional lines, in turn, down to the cutoff.
spec fn Outcome.is_optional_round_of(
  self,
  initial: Budget,
  top: Int,
  priorities: [Int],
  cards: [Card],
) -> Bool {
  heights = @shares.heights
  grew_from(heights, initial.heights)
    and heights.sum() <= initial.total()
    and (every index, height in heights {
      height <= max_length
        and (height == initial.heights[index] or asks_for(height, cards, index, true))
    })
    and had_turns(@shares.lowest_allowed(), top, priorities, initial, heights, cards, true)
    and @shares.has_right_cutoff(priorities, cards)
    and @leaves_room_unused == has_unused(@shares.lowest_allowed(), priorities, heights, cards)
}

// No field whose priority is in lowest..top could use more, even if less important ones were still
// as in `initial`. The others are as in `initial`.
spec fn had_turns(
  lowest: Int,
  top: Int,
  priorities: [Int],
  initial: Budget,
  heights: [Int],
  cards: [Card],
  allows_optional: Bool,
) -> Bool {
  opaque

  initial.heights.size == priorities.size
    and heights.size == priorities.size
    and every index, height in heights {
      kept =
        kept_from(index, priorities[index], priorities, initial.heights, heights, priorities.size)
      if lowest <= priorities[index] < top {
        is_sated(height, initial.total() - kept, cards, index, allows_optional)
      } else {
        height == initial.heights[index]
      }
    }
}

// A field whose priority is at least `lowest` wouldn't use all of its height.
spec fn has_unused(lowest: Int, priorities: [Int], heights: [Int], cards: [Card]) -> Bool {
  heights.size == priorities.size and any index, priority in priorities {
    priority >= lowest and not asks_for(heights[index], cards, index, true)
  }
}

// Each field whose priority is at least `lowest` holds what it uses of all that it could win. The
// others have their first lines.
pub spec fn have_won(lowest: Int, kept: [Int], cards: [Card], total: Int) -> Bool {
  opaque

  priorities = priorities_of(cards)
  kept.size == priorities.size and every index, height in kept {
    if priorities[index] >= lowest {
      asks_for(height, cards, index, true)
        and is_own(index, kept, cards, total)
        and has_nothing_to_win(
          height,
          room_for_required(index, kept, cards, total),
          cards,
          index,
          true,
        )
    } else {
      height == tallest_first_line(cards, index)
    }
  }
}

pub spec fn have_minimums(lowest: Int, heights: [Int], cards: [Card]) -> Bool {
  priorities = priorities_of(cards)
  heights.size == priorities.size and every index, priority in priorities {
    if priority >= lowest { not is_below_minimum_in_row(heights[index], cards, index) }
  }
}

// No field whose priority is at least `lowest` is held back by a more important one.
pub spec fn are_let_through(lowest: Int, heights: [Int], cards: [Card]) -> Bool {
  every priority in priorities_of(cards) {
    if priority >= lowest { have_minimums(priority + 1, heights, cards) }
  }
}

// `middle` is `kept` after a required round for the fields below `lowest`, and `outcome` is that
// after an optional round for them all.
spec fn are_rounds_from(
  lowest: Int,
  top: Int,
  kept: Budget,
  middle: Budget,
  outcome: Outcome,
  cards: [Card],
) -> Bool {
  priorities = priorities_of(cards)
  cards.size > 0
    and (every card in cards { card.fields.size == priorities.size })
    and (every priority in priorities { Int.min_value() <= priority < top })
    and kept.suits(cards)
    and have_won(lowest, kept.heights, cards, kept.total())
    and middle.is_growth_of(kept, cards, false)
    and had_turns(Int.min_value(), lowest, priorities, kept, middle.heights, cards, false)
    and outcome.is_optional_round_of(middle, top, priorities, cards)
}

// A field below `lowest` has optional lines that can save room.
pub spec fn one_can_give_up(lowest: Int, cards: [Card]) -> Bool {
  any index, priority in priorities_of(cards) { priority < lowest and can_give_up(cards, index) }
}

proof fn one_more_had_turn(
  order: Order,
  done: Int,
  tier_size: Int,
  top: Int,
  initial: Budget,
  before: [Int],
  budget: Budget,
  cards: [Card],
  allows_optional: Bool,
) {
  spec priorities = order.priorities
  spec heights = budget.heights
  spec previous = order.lowest_done(done)
  spec tier_priority = previous - 1
  spec lowest = order.lowest_done(done + tier_size)

  require tier_priority < top and budget.total() == initial.total()
  require had_turns(previous, top, priorities, initial, before, cards, allows_optional)
  require heights.size == priorities.size and are_at_most(before, heights)
  require every index, priority in priorities {
    (priority >= lowest) == (priority >= tier_priority)
      and if priority == tier_priority {
        is_sated(heights[index], heights[index] + budget.left, cards, index, allows_optional)
      } else {
        heights[index] == before[index]
      }
  }

  claim had_turns(tier_priority, top, priorities, initial, heights, cards, allows_optional)
  claim had_turns(lowest, top, priorities, initial, heights, cards, allows_optional)

  prove every index, height in heights {
    kept =
      kept_from(index, priorities[index], priorities, initial.heights, heights, priorities.size)
    if tier_priority <= priorities[index] < top {
      is_sated(height, initial.total() - kept, cards, index, allows_optional)
    }
  } by {
    if priorities[index] == tier_priority {
      all_is_kept(index, tier_priority, priorities, initial.heights, heights, priorities.size)
    }
  }
}

proof fn nobody_has_won(order: Order, cards: [Card], total: Int) {
  require order.priorities == priorities_of(cards)
  claim have_won(order.lowest_done(0), firsts_of(cards), cards, total)
}

// The fields that have won use all that they hold, so it's a less important one that doesn't. It
// had its turn, so none of them is below its minimum.
proof fn unused_room_has_leave(
  lowest: Int,
  top: Int,
  kept: Budget,
  middle: Budget,
  outcome: Outcome,
  cards: [Card],
) {
  require are_rounds_from(lowest, top, kept, middle, outcome, cards) and outcome.leaves_room_unused
  claim one_can_give_up(lowest, cards) and have_minimums(lowest, outcome.shares.heights, cards)

  prove every index, priority in priorities_of(cards) {
    if not asks_for(outcome.shares.heights[index], cards, index, true) {
      priority < lowest and can_give_up(cards, index)
    }
  } by {
    asking.first_line_is_asked_for(cards, index, true)
  }
}

// A field that has given up room is never held back afterward.
proof fn winners_had_turns(
  lowest: Int,
  top: Int,
  kept: Budget,
  middle: Budget,
  outcome: Outcome,
  cards: [Card],
) {
  require are_rounds_from(lowest, top, kept, middle, outcome, cards)
    and are_let_through(lowest, kept.heights, cards)
  claim every priority in priorities_of(cards) {
    if priority >= lowest { priority >= outcome.shares.lowest_allowed() }
  }

  priorities = priorities_of(cards)
  heights = outcome.shares.heights
  prove every index, priority in priorities {
    if priority >= lowest and is_below_minimum_in_row(heights[index], cards, index) {
      is_below_minimum_in_row(kept.heights[index], cards, index)
    }
  } by {
    taller_fields_keep_more(
      index,
      priority,
      priorities,
      firsts_of(cards),
      kept.heights,
      heights,
      heights,
      priorities.size,
    )
    all_is_kept(index, priority, priorities, heights, heights, priorities.size)
    asking.minimum_stays(kept.heights[index], heights[index], cards, index)
  }
}

// After the required round, each field has a right to its height, and could win no more.
proof fn middle_is_owned(index: Int, lowest: Int, kept: Budget, middle: [Int], cards: [Card]) {
  spec priorities = priorities_of(cards)
  spec room = room_for_required(index, middle, cards, kept.total())

  require cards.size > 0 and every card in cards { card.fields.size == middle.size }
  require 0 <= index < middle.size and are_at_most(kept.heights, middle)
  require have_won(lowest, kept.heights, cards, kept.total())
  require every priority in priorities { priority >= Int.min_value() }
  require had_turns(Int.min_value(), lowest, priorities, kept, middle, cards, false)
  require middle[index] == kept.heights[index] or asks_for(middle[index], cards, index, false)

  claim is_own(index, middle, cards, kept.total())
  claim if priorities[index] >= lowest {
    has_nothing_to_win(middle[index], room, cards, index, true)
  } else {
    asks_for(middle[index], cards, index, false)
      and is_sated(middle[index], room, cards, index, false)
  }

  if priorities[index] < lowest {
    asking.first_line_is_asked_for(cards, index, false)
    taller_fields_keep_more(
      index,
      priorities[index],
      priorities,
      kept.heights,
      middle,
      firsts_of(cards),
      middle,
      priorities.size,
    )
  }
}

proof fn rounds_follow_priorities(
  lowest: Int,
  top: Int,
  kept: Budget,
  middle: Budget,
  outcome: Outcome,
  cards: [Card],
) {
  spec shares = outcome.shares
  spec total = kept.total()

  require are_rounds_from(lowest, top, kept, middle, outcome, cards)
    and are_let_through(lowest, kept.heights, cards)
  require not outcome.leaves_room_unused

  claim shares.are_asked_for(cards)
  claim shares.are_settled(cards, total)
  claim shares.follow_priorities(cards, total)

  heights = shares.heights
  priorities = priorities_of(cards)
  winners_had_turns(lowest, top, kept, middle, outcome, cards)
  prove every index, height in heights {
    for_required = room_for_required(index, middle.heights, cards, total)
    for_optional = room_for_optional(index, middle.heights, heights, cards, total)
    allows_optional = priorities[index] >= shares.lowest_allowed()
    is_own(index, middle.heights, cards, total)
      and asks_for(height, cards, index, allows_optional)
      and has_nothing_to_win(height, for_required, cards, index, allows_optional)
      and height + total - heights.sum() <= for_optional
      and is_sated(height, for_optional, cards, index, allows_optional)
  } by {
    middle_is_owned(index, lowest, kept, middle.heights, cards)
    all_is_kept(index, priorities[index], priorities, heights, heights, priorities.size)
  }
}
