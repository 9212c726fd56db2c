// Which heights a field asks for, on all the cards of a row together. Only claims use these.

part proofs/asking

import ../rules { frame_of }
import ../shapes { Fit, Frame }
import ../textcards { Card, Field }
import ./excerpts { best_is_unique, is_best, is_unbeaten }
import ./refusals { tallest_first_line }

// The field wouldn't pass on any of this height.
pub spec fn uses_all_of(height: Int, field: Field, frame: Frame, allows_optional: Bool) -> Bool {
  opaque

  every fit: Fit {
    if is_best(fit, field, frame, height, allows_optional) { fit.height == height }
  }
}

// On one of the cards, the field at `index` would use all of this height.
pub spec fn asks_for(height: Int, cards: [Card], index: Int, allows_optional: Bool) -> Bool {
  opaque

  any card in cards {
    card.fields.get(index) is some(field)
      and uses_all_of(height, field, frame_of(card), allows_optional)
  }
}

// The field at `index` has no use for more than `height` of `room`.
pub spec fn is_sated(
  height: Int,
  room: Int,
  cards: [Card],
  index: Int,
  allows_optional: Bool,
) -> Bool {
  every more in height + 1..=room { not asks_for(more, cards, index, allows_optional) }
}

// The best excerpt that this height holds is below the minimum, even if it may have optional lines.
pub spec fn is_below_minimum_at(height: Int, field: Field, frame: Frame) -> Bool {
  opaque

  any fit: Fit {
    is_best(fit, field, frame, height, true) and rules.is_below_minimum(fit, field, frame)
  }
}

// On one of the cards, the field at `index` is below its minimum at this height.
pub spec fn is_below_minimum_in_row(height: Int, cards: [Card], index: Int) -> Bool {
  opaque

  any card in cards {
    card.fields.get(index) is some(field) and is_below_minimum_at(height, field, frame_of(card))
  }
}
