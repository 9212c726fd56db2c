// Turns the heights and fits that were chosen into positions.

part proofs/placing

import ../rules
import ../rules/drawing
import ../rules/excerpts
import ../rules/typesetting { line_start, line_top, lines_advance, run_width }
import ../shapes { Fit, Frame }
import ../textcards { Card, Field, FieldLayout, ItemRange, Length, Piece, PieceKind, max_length }
import ./endings
import ./wrapping { Line }

// Returns the total of the heights, with `gap` between those that aren't 0.
pub fn total_height(heights: [Int], gap: Int) -> Int {
  claim result == rules.stacked_height(heights, gap)

  gap_count = max(heights.count(height => height > 0) - 1, 0)
  heights.sum() + gap_count * gap
}

// Returns where each field of the card starts, given its room. They're stacked from the top, with a
// gap between those that aren't empty, except that a pinned last field ends at the bottom edge.
pub fn tops(heights: [Int], card: Card) -> List<Int> {
  proved require every height in heights { height >= 0 }
  proved require rules.stacked_height(heights, card.gap) <= card.height
  claim are_stacked(result, heights, card.height)
  claim every index, top in result { is_where_asked(top, index, heights, card) }

  var starts = List<Int>(), bottom = 0
  for index, height in heights {
    invariant bottom == rules.stacked_height(heights[..index], card.gap)
    invariant are_stacked(
      starts,
      heights[..index],
      if index == heights.size { card.height } else { bottom },
    )
    invariant every done, top in starts { is_where_asked(top, done, heights, card) }

    prove rules.stacked_height(heights[..index + 1], card.gap)
      <= rules.stacked_height(heights, card.gap)
    stacked = if bottom > 0 and height > 0 { bottom + card.gap } else { bottom }
    is_pinned = card.pins_last_field and index == heights.size - 1
    starts.push(if is_pinned { card.height - height } else { stacked })
    bottom = stacked + height
  }

  starts
}

// Positions what `fit` shows of a field that starts at `top`.
pub fn place(field: Field, frame: Frame, fit: Fit, top: Int) -> FieldLayout {
  proved require excerpts.is_excerpt(fit, field, frame)
    and excerpts.needs_last_line(fit, field, frame)
  proved require field.ellipsis_width <= frame.width and 0 <= top and top + fit.height <= max_length
  claim rules.has_ellipsis_exactly_if_cut(result)
  claim rules.accounts_for_content(result, field)
  claim rules.fit_of(result) == fit and result.top == top
  claim rules.holds_its_pieces(result, frame.width)
  claim drawing.draws_field(result, field, frame)

  var pieces = List<Piece>()
  if fit.line_count > 0 {
    pieces.reserve(fit.end - fit.start + 3)  // There may also be two ellipses and a link.
    last_number = fit.line_count - 1
    var next = Line.empty(fit.start, top, field.line_height)
    for number in 0..last_number {
      invariant next == Line.empty(next.start, next.top, field.line_height)
      invariant next.start == line_start(field, frame, fit.start, number)
      invariant next.top == top + line_top(field, frame, fit.start, number)
      invariant lead_up_to(pieces, fit.start, next, number)
      invariant drawing.fill_lines(pieces, number) and are_drawn(pieces, field, frame, top, fit)
      invariant every piece in pieces { rules.lies_within(piece, frame.width, top, next.top) }
      invariant if number > 0 {
        typesetting.indent_of(field, fit.start, number - 1)
            + run_width(field.items, line_start(field, frame, fit.start, number - 1), next.start)
          <= frame.width
      }

      proof lines_advance(field, frame, fit.start, number + 1, last_number)
      proof excerpts.no_line_is_blank(fit, field, frame, number)
      line = wrapping.filled(next, field, frame, wrapping.indent(field, fit.start, number))
      spec before = pieces
      place_line(edit pieces, field, fit.start, line, number)
      proof one_more_is_drawn(pieces, before, field, frame, top, fit, line, number)
      next = Line.empty(line.end, line.bottom(), field.line_height)
    }

    last = next.cut_at(fit.end, field)
    spec above = pieces
    place_line(edit pieces, field, fit.start, last, last_number)
    proof one_more_is_drawn(pieces, above, field, frame, top, fit, last, last_number)
    spec items = pieces
    place_ending(edit pieces, field, fit.start, last, last_number)
    proof one_more_is_drawn(pieces, items, field, frame, top, fit, last, last_number)
  }

  FieldLayout {
    top,
    height: fit.height,
    line_count: fit.line_count,
    pieces,
    hidden_before: ItemRange { start: 0, end: fit.start },
    shown: ItemRange { start: fit.start, end: fit.end },
    hidden: ItemRange { start: fit.end, end: field.items.size },
  }
}

// Places any leading ellipsis and then the line's items, in an excerpt that starts at `start`.
fn place_line(edit pieces: List<Piece>, field: Field, start: Size, line: Line, number: Size) {
  proved require is_on_a_card(line) and line.is_measured(field)
  proved require lead_up_to(pieces, start, line, number)
  claim are_items(pieces, start, line.end)
  claim adds_to_line(pieces, old pieces, line, wrapping.indent(field, start, number) + line.width)
  claim draws_on_line(pieces, old pieces, field, start, line, number)
  claim if drawing.fill_lines(old pieces, number) {
    drawing.fill_lines(pieces, if pieces.size == old pieces.size { number } else { number + 1 })
  }

  if start > 0 and number == 0 {
    pieces.push(centered(:ellipsis, line, number, 0, field.ellipsis_width, field.line_height))
  }

  var x: Int = wrapping.indent(field, start, number)
  for index in line.start..line.end {
    invariant are_items(pieces, start, index) and rules.are_apart(pieces)
    invariant every piece in pieces { rules.ends_before(piece, x, line.top) }
    invariant x
      == wrapping.indent(field, start, number)
        + run_width(field.items, line.start, index)
        + (if index == line.start { 0 } else { field.items[index - 1].space_after })

    proof typesetting.runs_widen(field.items, line.start, index + 1, line.end)
    proof typesetting.runs_grow_taller(field, line.start, index + 1, line.end)
    item = field.items[index]
    pieces.push(
      centered(:item(index), line, number, x, item.width, item.height else field.line_height)
    )
    x += item.width + item.space_after
  }
}

fn place_ending(edit pieces: List<Piece>, field: Field, start: Size, line: Line, number: Size) {
  proved require is_on_a_card(line)

  indent = wrapping.indent(field, start, number)
  if line.end < field.items.size {
    x = indent + line.width
    pieces.push(centered(:ellipsis, line, number, x, field.ellipsis_width, field.line_height))
  }

  if endings.link_after(field, start, line.end) is some(link) {
    x = indent + endings.width_as_last(field, start, line) - link.width
    pieces.push(centered(:link, line, number, x, link.width, field.line_height))
  }
}

fn centered(
  kind: PieceKind,
  line: Line,
  number: Size,
  x: Int,
  width: Length,
  height: Length,
) -> Piece {
  proved require is_on_a_card(line)

  Piece { kind, line: number, x, y: line.top + (line.height - height) / 2, width, height }
}
