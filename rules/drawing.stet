// Ties every number in a field's layout to the caller's measurements, so that the rules about those
// numbers hold on the screen too. Only claims use these.

import ../layout/wrapping { Frame }
import ../rules { frame_of }
import ../textcards { Card, Field, FieldLayout, Piece }
import ./typesetting {
  can_end, height_of, line_start, line_top, run_height, run_width, width_with_ending,
}

pub spec fn draws_card(layouts: [FieldLayout], card: Card) -> Bool {
  layouts.size == card.fields.size
    and every index, layout in layouts { draws_field(layout, card.fields[index], frame_of(card)) }
}

pub spec fn draws_field(layout: FieldLayout, field: Field, frame: Frame) -> Bool {
  opaque

  shown = layout.shown.end
  can_end(field, frame, layout.line_count, shown)
    and layout.height == height_of(field, frame, layout.line_count, shown)
    and fill_lines(layout.pieces, layout.line_count)
    and have_ending(layout.pieces, field, shown)
    and every piece in layout.pieces {
      has_given_size(piece, field)
        and is_in_place(piece, field, frame, layout.top, layout.line_count, shown)
    }
}

// The pieces go through the lines in order, and leave none of them blank.
pub spec fn fill_lines(pieces: [Piece], line_count: Int) -> Bool {
  last = pieces.last() else return line_count == 0
  pieces[0].line == 0
    and last.line == line_count - 1
    and every index in 1..pieces.size { 0 <= pieces[index].line - pieces[index - 1].line <= 1 }
}

// After the shown items come one ellipsis if it's due, one link if it's due, and nothing else.
pub spec fn have_ending(pieces: [Piece], field: Field, shown: Size) -> Bool {
  is_cut = shown < field.items.size
  has_link = field.link is some(link) and (is_cut or link.visibility is :always)
  pieces.size == shown + (if is_cut { 1 } else { 0 }) + (if has_link { 1 } else { 0 })
    and (if is_cut { pieces[shown].kind is :ellipsis })
    and (if has_link { pieces[pieces.size - 1].kind is :link })
}

pub spec fn has_given_size(piece: Piece, field: Field) -> Bool {
  match piece.kind {
    :item(index) => field.items.get(index) is some(item)
      and piece.width == item.width
      and piece.height == (item.height else field.line_height)
    :ellipsis => piece.width == field.ellipsis_width and piece.height == field.line_height
    :link =>
      field.link is some(link) and piece.width == link.width and piece.height == field.line_height
  }
}

// The piece is where it belongs, in a field that starts at `top` and shows `shown` items on
// `line_count` lines.
pub spec fn is_in_place(
  piece: Piece,
  field: Field,
  frame: Frame,
  top: Int,
  line_count: Int,
  shown: Int,
) -> Bool {
  start = line_start(field, frame, piece.line)
  y = top + line_top(field, frame, piece.line)
  if piece.line == line_count - 1 { return is_on_line(piece, field, start, shown, y) }
  piece.line < line_count
    and piece.kind is :item(_)
    and is_on_line(piece, field, start, line_start(field, frame, piece.line + 1), y)
}

// The piece is spaced and centered on a line at `top` that holds the items in start..end.
pub spec fn is_on_line(piece: Piece, field: Field, start: Int, end: Int, top: Int) -> Bool {
  right = piece.x + piece.width
  piece.y == top + (run_height(field, start, end) - piece.height) / 2 and match piece.kind {
    :item(index) => start <= index < end and right == run_width(field.items, start, index + 1)
    :ellipsis => piece.x == run_width(field.items, start, end)
    :link => right == width_with_ending(field, start, end)
  }
}
