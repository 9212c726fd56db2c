// Shows that granting room in order gives it to those with the best right to it.

part of sharing

// Room has only moved from what's left to fields that asked for it, which is why the card never
// overflows. The most that a field could reach never rises, so a height that didn't fit never will.
spec fn is_growth(
  heights: [Int],
  left: Int,
  before: [Int],
  left_before: Int,
  cards: [Card],
  allows_optional: Bool,
) -> Bool {
  left >= 0
    and heights.sum() + left == before.sum() + left_before
    and grew_from(heights, before)
    and every index, height in heights {
      height + left <= before[index] + left_before
        and (height == before[index] or asks_for(height, cards, index, allows_optional))
    }
}

spec fn changes_only(tier: [Size], heights: [Int], before: [Int]) -> Bool {
  heights.size == before.size
    and every index, height in heights { height == before[index] or is_in(tier, index) }
}

spec fn is_in(indexes: [Size], index: Int) -> Bool {
  any member in indexes { member == index }
}

spec fn is_order(order: [Size], ranks: [Int]) -> Bool {
  (every index in order { index < ranks.size })
    and (every index in 0..ranks.size { is_in(order, index) })
    and every later in 0..order.size {
      every earlier in 0..later { ranks[order[earlier]] >= ranks[order[later]] }
    }
}

// A field comes before `start` in the order exactly if its priority is at least this.
spec fn lowest_done(order: [Size], ranks: [Int], start: Int) -> Int {
  if order.get(start) is some(index) and ranks.get(index) is some(next) {
    next + 1
  } else {
    Int.min_value()
  }
}

// No field whose priority is at least `lowest` could use more, even if less important ones were
// still as they started. The others are as they started.
spec fn had_turns(
  lowest: Int,
  ranks: [Int],
  start: [Int],
  heights: [Int],
  total: Int,
  cards: [Card],
  allows_optional: Bool,
) -> Bool {
  opaque

  start.size == ranks.size and heights.size == ranks.size and every index, height in heights {
    if ranks[index] >= lowest {
      is_sated(
        height,
        total - kept_from(index, ranks, start, heights, ranks.size),
        cards,
        index,
        allows_optional,
      )
    } else {
      height == start[index]
    }
  }
}

// The ceilings get lower, and are all above `decided`.
spec fn are_nested(batches: [Batch], decided: Int) -> Bool {
  every at, batch in batches {
    decided < batch.ceiling <= max_length
      and every outer in 0..at { batch.ceiling < batches[outer].ceiling }
  }
}

spec fn Batch.is_from(self, tier: [Size], cards: [Card], allows_optional: Bool) -> Bool {
  every request in @requests {
    is_in(tier, request.index) and request.is_real(cards, allows_optional)
  }
}

// The field asks for this height, if it's one that could be granted.
spec fn Request.is_real(self, cards: [Card], allows_optional: Bool) -> Bool {
  @height == 0 or @height > max_length or can_grow_to(@height, cards, @index, allows_optional)
}

proof fn tier_is_whole(order: [Size], ranks: [Int], start: Int, end: Int) {
  require is_order(order, ranks) and 0 <= start < order.size and 0 <= end <= order.size
  require every rank in ranks { rank >= Int.min_value() }
  require start == 0 or ranks[order[start - 1]] > ranks[order[start]]
  require every at, index in order { (at < end) == (ranks[index] >= ranks[order[start]]) }
  claim start < end and every index, rank in ranks {
    is_in(order[start..end], index) == (rank == ranks[order[start]])
      and (rank >= lowest_done(order, ranks, end)) == (rank >= ranks[order[start]])
  }
}

proof fn one_more_had_turn(
  priority: Int,
  lowest: Int,
  ranks: [Int],
  start: [Int],
  before: [Int],
  heights: [Int],
  total: Int,
  cards: [Card],
  allows_optional: Bool,
) {
  require had_turns(priority + 1, ranks, start, before, total, cards, allows_optional)
  require heights.size == ranks.size
    and are_at_most(before, heights)
    and every index, rank in ranks {
      (rank >= lowest) == (rank >= priority)
        and if rank == priority {
          is_sated(
            heights[index],
            heights[index] + total - heights.sum(),
            cards,
            index,
            allows_optional,
          )
        } else {
          heights[index] == before[index]
        }
    }

  claim had_turns(priority, ranks, start, heights, total, cards, allows_optional)
  claim had_turns(lowest, ranks, start, heights, total, cards, allows_optional)

  prove every index, height in heights {
    if ranks[index] >= priority {
      is_sated(
        height,
        total - kept_from(index, ranks, start, heights, ranks.size),
        cards,
        index,
        allows_optional,
      )
    }
  } by {
    if ranks[index] == priority {
      priorities.all_is_kept(index, ranks, start, heights, ranks.size)
    }
  }
}

// `middle` is the heights after the required round, and before the optional one.
proof fn rounds_follow_priorities(cards: [Card], middle: [Int], shares: Shares, total: Int) {
  require cards.size > 0 and every card in cards { card.fields.size == middle.size }
  require are_at_most(firsts_of(cards), middle)
    and are_at_most(middle, shares.heights)
    and shares.heights.sum() <= total
  require every index, height in middle {
    (height == first_line_height(cards, index) or asks_for(height, cards, index, false))
      and (shares.heights[index] == height or asks_for(shares.heights[index], cards, index, true))
  }

  require had_turns(Int.min_value(), ranks_of(cards), firsts_of(cards), middle, total, cards, false)
  require had_turns(shares.cutoff, ranks_of(cards), middle, shares.heights, total, cards, true)
  require is_cutoff(shares.cutoff, ranks_of(cards), shares.heights, cards)
  claim shares.are_asked_for(cards)
  claim shares.are_settled(cards, total)
  claim shares.follow_priorities(cards, total)

  heights = shares.heights
  count = heights.size
  ranks = ranks_of(cards)
  firsts = firsts_of(cards)
  bases = required_parts(heights, cards)
  prove every index, height in middle {
    height >= 0 and asks_for(height, cards, index, false) and asks_for(height, cards, index, true)
  } by {
    aligning.first_line_is_asked_for(cards, index)
  }

  prove are_at_most(middle, bases) and are_at_most(bases, heights)
  prove every index in 0..count {
    kept_from(index, ranks, firsts, middle, count)
        <= kept_from(index, ranks, firsts, bases, count)
        <= kept_from(index, ranks, bases, heights, count)
      and kept_from(index, ranks, middle, heights, count)
        <= kept_from(index, ranks, bases, heights, count)
        <= heights.sum() - heights[index]
  } by {
    priorities.taller_fields_keep_more(index, ranks, firsts, middle, firsts, bases, count)
    priorities.taller_fields_keep_more(index, ranks, middle, heights, bases, heights, count)
    priorities.all_is_kept(index, ranks, heights, heights, count)
  }
}
