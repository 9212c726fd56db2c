// That no room is wasted, which is rule 5 of NOTES.md. Only claims use these.

import ../rules { fit_of, frame_of, meets_minimums_above, stacked_height }
import ../textcards { Card, Field, FieldLayout }
import ./excerpts { is_best, needs_last_line }

// No field could do better, even if it were given all the room that no field of the row uses.
pub spec fn is_used(row: [List<FieldLayout>], cards: [Card]) -> Bool {
  opaque

  row.size == cards.size and every at, card in cards {
    row[at].size == card.fields.size and every index, field in card.fields {
      makes_most_of(
        within_reach(row, card, index),
        may_have_optional(field.priority, row, cards),
        row[at][index],
        field,
        card,
      )
    }
  }
}

// The field's room and the card's spare room, which is all that no field or gap takes.
pub spec fn within_reach(row: [List<FieldLayout>], card: Card, index: Int) -> Int {
  tallest(row, index) + card.height - used_height(row, card.fields.size, card.gap)
}

// The field shows the best excerpt that all of `room` could hold.
pub spec fn makes_most_of(
  room: Int,
  allows_optional: Bool,
  layout: FieldLayout,
  field: Field,
  card: Card,
) -> Bool {
  opaque

  is_best(fit_of(layout), field, frame_of(card), room, allows_optional)
}

pub spec fn may_have_optional(priority: Int, row: [List<FieldLayout>], cards: [Card]) -> Bool {
  row.size == cards.size
    and every at, card in cards { meets_minimums_above(priority, row[at], card) }
}

pub spec fn pads_no_field(layouts: [FieldLayout], card: Card) -> Bool {
  layouts.size == card.fields.size and every index, layout in layouts {
    needs_last_line(fit_of(layout), card.fields[index], frame_of(card))
  }
}

// Each field starts one gap below the tallest of those before it. An empty one gets no gap. But a
// pinned one has the spare room above it too, so that its tallest ends at the bottom edge.
pub spec fn lies_where_asked(row: [List<FieldLayout>], cards: [Card]) -> Bool {
  opaque

  row.size == cards.size and every at, card in cards {
    every index, layout in row[at] {
      is_pinned = card.pins_last_field and index == card.fields.size - 1
      stacked = used_height(row, index + 1, card.gap)
      stacked <= card.height
        and layout.top + tallest(row, index) == (if is_pinned { card.height } else { stacked })
    }
  }
}

// The height of the row's first `count` fields, with their gaps.
pub spec fn used_height(row: [List<FieldLayout>], count: Int, gap: Int) -> Int {
  stacked_height(range_list(0, count).map(index => tallest(row, index)), gap)
}

// The field's greatest height on any card.
pub spec fn tallest(row: [List<FieldLayout>], index: Int) -> Int {
  claim result >= 0 and every layouts in row {
    if 0 <= index < layouts.size { layouts[index].height <= result }
  }

  claim result == 0 or any layouts in row {
    0 <= index < layouts.size and layouts[index].height == result
  }

  last = row.last() else return 0
  max(tallest(row[..row.size - 1], index), last.get(index)?.height else 0)
}
