// Ties every number in a field's layout to the caller's measurements, so that the rules about those
// numbers hold on the screen too. Only claims use these.

import ../rules { fit_of, frame_of, leading_count }
import ../shapes { Fit, Frame }
import ../textcards { Card, Field, FieldLayout, Piece }
import ./typesetting {
  can_end, height_of, indent_of, line_start, line_top, run_height, run_width, width_with_ending,
}

pub spec fn draws_card(layouts: [FieldLayout], card: Card) -> Bool {
  layouts.size == card.fields.size
    and every index, layout in layouts { draws_field(layout, card.fields[index], frame_of(card)) }
}

pub spec fn draws_field(layout: FieldLayout, field: Field, frame: Frame) -> Bool {
  opaque

  fit = fit_of(layout)
  can_end(field, frame, fit.start, fit.line_count, fit.end)
    and layout.height == height_of(field, frame, fit.start, fit.line_count, fit.end)
    and fill_lines(layout.pieces, layout.line_count)
    and have_ending(layout.pieces, field, fit)
    and every index, piece in layout.pieces {
      has_given_size(piece, field) and is_in_place(piece, index, field, frame, layout.top, fit)
    }
}

// The pieces go through the lines in order, and leave none of them blank.
pub spec fn fill_lines(pieces: [Piece], line_count: Int) -> Bool {
  last = pieces.last() else return line_count == 0
  pieces[0].line == 0
    and last.line == line_count - 1
    and every index in 1..pieces.size { 0 <= pieces[index].line - pieces[index - 1].line <= 1 }
}

// After the shown items come one ellipsis if it's due, one link if it's due, and nothing else.
pub spec fn have_ending(pieces: [Piece], field: Field, fit: Fit) -> Bool {
  is_cut = fit.end < field.items.size
  has_link = field.link is some(link) and (fit.start > 0 or is_cut or link.visibility is :always)
  after_items = leading_count(fit.start) + fit.end - fit.start
  after_items >= 0
    and pieces.size == after_items + (if is_cut { 1 } else { 0 }) + (if has_link { 1 } else { 0 })
    and (if is_cut { pieces[after_items].kind is :ellipsis })
    and (if has_link { pieces[pieces.size - 1].kind is :link })
}

pub spec fn has_given_size(piece: Piece, field: Field) -> Bool {
  match piece.kind {
    :item(index) => field.items.get(index) is some(item)
      and piece.width == item.width
      and piece.height == (item.height else field.line_height)
    :ellipsis => piece.width == field.ellipsis_width and piece.height == field.line_height
    :link =>
      field.link is some(link) and piece.width == link.width and piece.height == field.line_height
  }
}

// The piece at `index` is spaced and centered on its line, in a field that starts at `top`.
pub spec fn is_in_place(
  piece: Piece,
  index: Int,
  field: Field,
  frame: Frame,
  top: Int,
  fit: Fit,
) -> Bool {
  opaque

  is_last = piece.line == fit.line_count - 1
  from = line_start(field, frame, fit.start, piece.line)
  to = if is_last { fit.end } else { line_start(field, frame, fit.start, piece.line + 1) }
  y = top + line_top(field, frame, fit.start, piece.line)
  left = piece.x - indent_of(field, fit.start, piece.line)
  right = left + piece.width
  piece.line < fit.line_count
    and piece.y == y + (run_height(field, from, to) - piece.height) / 2
    and match piece.kind {
      :item(number) => from <= number < to and right == run_width(field.items, from, number + 1)
      :ellipsis if index < leading_count(fit.start) => piece.line == 0 and piece.x == 0
      :ellipsis => is_last and left == run_width(field.items, from, to)
      :link => is_last and right == width_with_ending(field, fit.start, from, to)
    }
}
