// The terms in which the search shows that it ends, and only grants heights that were asked for.

part of ties

// The ceilings get lower, and are all above `decided`.
spec fn are_nested(batches: [Batch], decided: Int) -> Bool {
  every at, batch in batches {
    decided < batch.ceiling <= max_length
      and every outer in 0..at { batch.ceiling < batches[outer].ceiling }
  }
}

spec fn Batch.is_from(self, tier: [Size], cards: [Card], allows_optional: Bool) -> Bool {
  every request in @requests {
    is_in(tier, request.index) and is_real(request, cards, allows_optional)
  }
}

// The field asks for this height, if it's one that could be granted.
spec fn is_real(request: Request, cards: [Card], allows_optional: Bool) -> Bool {
  request.height == 0
    or request.height > max_length
    or can_grow_to(request.height, cards, request.index, allows_optional)
}

// A field with no first line asks for nothing, so growing never adds a gap.
spec fn can_grow_to(height: Int, cards: [Card], index: Int, allows_optional: Bool) -> Bool {
  tallest_first_line(cards, index) > 0 and asks_for(height, cards, index, allows_optional)
}
