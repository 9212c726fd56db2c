// The rules of NOTES.md, in terms of what a caller passes in and gets back. Only claims use them.

import ./textcards { Card, Field, FieldLayout }

pub spec fn has_ellipsis_exactly_if_cut(layout: FieldLayout) -> Bool {
  layout.pieces.any(piece => piece.kind is :ellipsis) == (layout.hidden.start < layout.hidden.end)
}

// The two ranges split the content between them, and the items drawn are those shown, in order.
pub spec fn accounts_for_content(layout: FieldLayout, field: Field) -> Bool {
  layout.shown.start == 0
    and layout.shown.end == layout.hidden.start
    and layout.hidden.start <= layout.hidden.end
    and layout.hidden.end == field.items.size
    and layout.shown.end <= layout.pieces.size
    and every index, piece in layout.pieces {
      if piece.kind is :item(number) {
        number == index and index < layout.shown.end
      } else {
        index >= layout.shown.end
      }
    }
}

pub spec fn keeps_content(layouts: [FieldLayout], card: Card) -> Bool {
  layouts.size == card.fields.size and every index, layout in layouts {
    has_ellipsis_exactly_if_cut(layout) and accounts_for_content(layout, card.fields[index])
  }
}

// A field isn't below its minimum if more lines would be of no use to it, because all of it is
// shown or its next item is wider than the card.
pub spec fn is_below_minimum(field: Field, width: Int, line_count: Int, shown: Int) -> Bool {
  line_count < field.min_lines and field.items.get(shown) is some(next) and next.width <= width
}

// No field of the card that's more important than `priority` is below its minimum.
pub spec fn meets_minimums_above(priority: Int, layouts: [FieldLayout], card: Card) -> Bool {
  layouts.size == card.fields.size and every index, field in card.fields {
    if field.priority > priority {
      not is_below_minimum(field, card.width, layouts[index].line_count, layouts[index].shown.end)
    }
  }
}

// No field of `card` has an optional line while a more important one of `rival` is below its
// minimum. The two may be the same card.
pub spec fn defers_to(
  layouts: [FieldLayout],
  card: Card,
  rival_layouts: [FieldLayout],
  rival: Card,
) -> Bool {
  layouts.size == card.fields.size and every index, field in card.fields {
    if layouts[index].line_count > field.min_lines {
      meets_minimums_above(field.priority, rival_layouts, rival)
    }
  }
}
