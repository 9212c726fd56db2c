// The rules of NOTES.md, in terms of what a caller passes in and gets back. Only claims use them.
// This file has rules 1 to 4 and 6, and rules/ has the rest of what textcards.stet claims. To know
// what's promised, you needn't read anything in layout/ or in a folder called proofs.

import ./rules/excerpts { is_allowed, is_better, is_excerpt }
import ./shapes { Fit, Frame }
import ./textcards { Card, Field, FieldLayout, Item, Piece }

// An ellipsis comes before the items exactly if some are hidden before them, and the same after.
pub spec fn has_ellipsis_exactly_if_cut(layout: FieldLayout) -> Bool {
  opaque

  is_cut_before = layout.hidden_before.start < layout.hidden_before.end
  is_cut_after = layout.hidden.start < layout.hidden.end
  after_items = (if is_cut_before { 1 } else { 0 }) + layout.shown.end - layout.shown.start
  layout.pieces.size >= after_items + (if is_cut_after { 1 } else { 0 })
    and every index, piece in layout.pieces {
      (piece.kind is :ellipsis)
        == ((is_cut_before and index == 0) or (is_cut_after and index == after_items))
    }
}

// The three ranges split the content between them, and the items drawn are those shown, in order.
pub spec fn accounts_for_content(layout: FieldLayout, field: Field) -> Bool {
  opaque

  shown = layout.shown
  lead = leading_count(shown.start)
  layout.hidden_before.start == 0
    and layout.hidden_before.end == shown.start
    and shown.start <= shown.end
    and shown.end == layout.hidden.start
    and layout.hidden.start <= layout.hidden.end
    and layout.hidden.end == field.items.size
    and lead + shown.end - shown.start <= layout.pieces.size
    and every index, piece in layout.pieces {
      due = shown.start + index - lead
      is_item = shown.start <= due < shown.end
      if piece.kind is :item(number) { is_item and number == due } else { not is_item }
    }
}

// How many pieces come before the items, in an excerpt that starts at `start`.
pub spec fn leading_count(start: Int) -> Int {
  if start > 0 { 1 } else { 0 }
}

pub spec fn keeps_content(layouts: [FieldLayout], card: Card) -> Bool {
  layouts.size == card.fields.size and every index, layout in layouts {
    has_ellipsis_exactly_if_cut(layout) and accounts_for_content(layout, card.fields[index])
  }
}

pub spec fn frame_of(card: Card) -> Frame { Frame { width: card.width, height: card.height } }

pub spec fn fit_of(layout: FieldLayout) -> Fit {
  Fit {
    start: layout.shown.start,
    end: layout.shown.end,
    line_count: layout.line_count,
    height: layout.height,
  }
}

pub spec fn is_too_large(item: Item, frame: Frame) -> Bool {
  item.width > frame.width or (item.height is some(height) and height > frame.height)
}

// The field has fewer lines than its minimum, and either is cut there or could show a better
// excerpt within that minimum, however tall.
pub spec fn is_below_minimum(fit: Fit, field: Field, frame: Frame) -> Bool {
  opaque

  if is_cut_below_minimum(field, frame, fit.line_count, fit.end) { return true }
  fit.line_count < field.min_lines and field.hit is not none and any other: Fit {
    is_excerpt(other, field, frame)
      and is_allowed(other, field, Int.max_value(), false)
      and is_better(other, fit, field)
  }
}

// The usual way to be below a minimum: the field has fewer lines than that, and could go on. It
// couldn't if its last item is shown, or its next is wider or taller than the card.
pub spec fn is_cut_below_minimum(field: Field, frame: Frame, line_count: Int, end: Int) -> Bool {
  line_count < field.min_lines
    and field.items.get(end) is some(next)
    and not is_too_large(next, frame)
}

// No field of the card that's more important than `priority` is below its minimum.
pub spec fn meets_minimums_above(priority: Int, layouts: [FieldLayout], card: Card) -> Bool {
  layouts.size == card.fields.size and every index, field in card.fields {
    if field.priority > priority {
      not is_below_minimum(fit_of(layouts[index]), field, frame_of(card))
    }
  }
}

// No field of `card` has an optional line while a more important one of `rival` is below its
// minimum. The two may be the same card.
pub spec fn defers_to(
  layouts: [FieldLayout],
  card: Card,
  rival_layouts: [FieldLayout],
  rival: Card,
) -> Bool {
  layouts.size == card.fields.size and every index, field in card.fields {
    if layouts[index].line_count > field.min_lines {
      meets_minimums_above(field.priority, rival_layouts, rival)
    }
  }
}

pub spec fn lies_within(piece: Piece, width: Int, top: Int, bottom: Int) -> Bool {
  0 <= piece.x
    and piece.x + piece.width <= width
    and top <= piece.y
    and piece.y + piece.height <= bottom
}

// Each piece is wholly to the right of, or wholly below, every piece before it.
pub spec fn are_apart(pieces: [Piece]) -> Bool {
  every index, later in pieces {
    every earlier in 0..index { ends_before(pieces[earlier], later.x, later.y) }
  }
}

pub spec fn ends_before(piece: Piece, x: Int, y: Int) -> Bool {
  piece.x + piece.width <= x or piece.y + piece.height <= y
}

pub spec fn holds_its_pieces(layout: FieldLayout, width: Int) -> Bool {
  are_apart(layout.pieces) and every piece in layout.pieces {
    lies_within(piece, width, layout.top, layout.top + layout.height)
  }
}

// Each piece is inside its field, and each field is inside the card and below those before it.
pub spec fn fits_without_overlap(layouts: [FieldLayout], card: Card) -> Bool {
  every index, layout in layouts {
    holds_its_pieces(layout, card.width)
      and 0 <= layout.top
      and layout.top + layout.height <= card.height
      and every earlier in 0..index { layouts[earlier].top + layouts[earlier].height <= layout.top }
  }
}

pub spec fn are_aligned(a: [FieldLayout], b: [FieldLayout]) -> Bool {
  a.size == b.size and every index, layout in a { layout.top == b[index].top }
}

pub spec fn has_content(field: Field) -> Bool {
  field.items.size > 0 or (field.link is some(link) and link.visibility is :always)
}

// The total of the heights, with a gap between those that aren't 0.
pub spec fn stacked_height(heights: [Int], gap: Int) -> Int {
  heights.sum() + max(heights.count(height => height > 0) - 1, 0) * gap
}
