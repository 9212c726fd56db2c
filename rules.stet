// The rules of NOTES.md, in terms of what a caller passes in and gets back. Only claims use them.

import ./textcards { Card, Field, FieldLayout }

pub spec fn has_ellipsis_exactly_if_cut(layout: FieldLayout) -> Bool {
  layout.pieces.any(piece => piece.kind is :ellipsis) == (layout.hidden.start < layout.hidden.end)
}

// The two ranges split the content between them, and the items drawn are those shown, in order.
pub spec fn accounts_for_content(layout: FieldLayout, field: Field) -> Bool {
  layout.shown.start == 0
    and layout.shown.end == layout.hidden.start
    and layout.hidden.start <= layout.hidden.end
    and layout.hidden.end == field.items.size
    and layout.shown.end <= layout.pieces.size
    and every index, piece in layout.pieces {
      if piece.kind is :item(number) {
        number == index and index < layout.shown.end
      } else {
        index >= layout.shown.end
      }
    }
}

pub spec fn keeps_content(layouts: [FieldLayout], card: Card) -> Bool {
  layouts.size == card.fields.size and every index, layout in layouts {
    has_ellipsis_exactly_if_cut(layout) and accounts_for_content(layout, card.fields[index])
  }
}
