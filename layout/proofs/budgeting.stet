// The terms in which each step of sharing says what it did to a budget.

part of budgeting

pub spec fn Budget.total(self) -> Int { @heights.sum() + @left }

// Each field has its first line, and no card is too short for it to take all that's left.
pub spec fn can_grow(heights: [Int], left: Int, cards: [Card]) -> Bool {
  left >= 0 and heights.size == priorities_of(cards).size and every index, height in heights {
    0 <= tallest_first_line(cards, index) <= height <= max_length - left
  }
}

pub spec fn Budget.suits(self, cards: [Card]) -> Bool { can_grow(@heights, @left, cards) }

// Room has only moved from what's left to fields that asked for it, which is why the card never
// overflows. The most that a field could reach never rises, so a height that didn't fit never will.
pub spec fn Budget.is_growth_of(
  self,
  before: Budget,
  cards: [Card],
  allows_optional: Bool,
) -> Bool {
  @left >= 0
    and @total() == before.total()
    and grew_from(@heights, before.heights)
    and every index, height in @heights {
      height + @left <= before.heights[index] + before.left
        and (height == before.heights[index] or asks_for(height, cards, index, allows_optional))
    }
}

pub spec fn grew_from(heights: [Int], before: [Int]) -> Bool {
  heights.size == before.size
    and heights.count(height => height > 0) == before.count(height => height > 0)
    and every index, height in heights { height >= before[index] }
}

pub spec fn changes_only(tier: [Size], heights: [Int], before: [Int]) -> Bool {
  heights.size == before.size
    and every index, height in heights { height == before[index] or is_in(tier, index) }
}
