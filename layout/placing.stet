// Turns the heights and fits that were chosen into positions.

import ../rules
import ../rules/drawing
import ../rules/typesetting { can_end, height_of, indent_of, line_start, line_top }
import ../textcards { Field, FieldLayout, ItemRange, Length, Piece, PieceKind, max_length }
import ./fitting { Fit }
import ./wrapping { Frame, Line }

// Stacks the heights, with `gap` between those that aren't 0, and returns where each starts.
pub fn tops(heights: [Int], gap: Length) -> List<Int> {
  proved require every height in heights { height >= 0 }
  proved require rules.stacked_height(heights, gap) <= max_length
  claim are_stacked(result, heights, rules.stacked_height(heights, gap))
  claim every index, start in result {
    start + heights[index] == rules.stacked_height(heights[..index + 1], gap)
  }

  var starts = List<Int>(), bottom = 0
  for index, height in heights {
    invariant bottom == rules.stacked_height(heights[..index], gap)
    invariant are_stacked(starts, heights[..index], bottom)
    invariant every done, start in starts {
      start + heights[done] == rules.stacked_height(heights[..done + 1], gap)
    }

    prove rules.stacked_height(heights[..index + 1], gap) <= rules.stacked_height(heights, gap)
    top = if bottom > 0 and height > 0 { bottom + gap } else { bottom }
    starts.push(top)
    bottom = top + height
  }

  starts
}

// Positions what `fit` shows of a field that starts at `top`.
pub fn place(field: Field, frame: Frame, fit: Fit, top: Int) -> FieldLayout {
  proved require can_draw(fit, field, frame, top)
  claim rules.has_ellipsis_exactly_if_cut(result)
  claim rules.accounts_for_content(result, field)
  claim fitting.fit_of(result) == fit and result.top == top
  claim rules.holds_its_pieces(result, frame.width)
  claim drawing.draws_field(result, field, frame)

  var pieces = List<Piece>()
  if fit.line_count > 0 {
    pieces.reserve(fit.end - fit.start + 3)  // There may also be two ellipses and a link.
    last_number = fit.line_count - 1
    var next = Line.empty(fit.start, top, field.line_height)
    for number in 0..last_number {
      line = wrapping.filled(next, field, frame, wrapping.indent(field, fit.start, number))
      place_line(edit pieces, field, fit.start, line, number)
      next = Line.empty(line.end, line.bottom(), field.line_height)
    }

    last = next.cut_at(fit.end, field)
    place_line(edit pieces, field, fit.start, last, last_number)
    place_ending(edit pieces, field, fit.start, last, last_number)
  }

  FieldLayout {
    top,
    height: fit.height,
    line_count: fit.line_count,
    pieces,
    hidden_before: ItemRange { start: 0, end: fit.start },
    shown: ItemRange { start: fit.start, end: fit.end },
    hidden: ItemRange { start: fit.end, end: field.items.size },
  }
}

// Places any leading ellipsis and then the line's items, in an excerpt that starts at `first`.
fn place_line(edit pieces: List<Piece>, field: Field, first: Size, line: Line, number: Size) {
  proved require is_on_a_card(line)

  if first > 0 and number == 0 {
    pieces.push(centered(:ellipsis, line, number, 0, field.ellipsis_width, field.line_height))
  }

  var x: Int = wrapping.indent(field, first, number)
  for index in line.start..line.end {
    item = field.items[index]
    pieces.push(
      centered(:item(index), line, number, x, item.width, item.height else field.line_height)
    )
    x += item.width + item.space_after
  }
}

fn place_ending(edit pieces: List<Piece>, field: Field, first: Size, line: Line, number: Size) {
  proved require is_on_a_card(line)

  indent = wrapping.indent(field, first, number)
  if line.end < field.items.size {
    x = indent + line.width
    pieces.push(centered(:ellipsis, line, number, x, field.ellipsis_width, field.line_height))
  }

  if fitting.link_after(field, first, line.end) is some(link) {
    x = indent + fitting.width_as_last(field, first, line) - link.width
    pieces.push(centered(:link, line, number, x, link.width, field.line_height))
  }
}

fn centered(
  kind: PieceKind,
  line: Line,
  number: Size,
  x: Int,
  width: Length,
  height: Length,
) -> Piece {
  proved require is_on_a_card(line)

  Piece { kind, line: number, x, y: line.top + (line.height - height) / 2, width, height }
}

// Positions on such a line can't overflow.
spec fn is_on_a_card(line: Line) -> Bool {
  0 <= line.top <= max_length and 0 <= line.width <= max_length
}

spec fn can_draw(fit: Fit, field: Field, frame: Frame, top: Int) -> Bool {
  can_end(field, frame, fit.start, fit.line_count, fit.end)
    and fit.height == height_of(field, frame, fit.start, fit.line_count, fit.end)
    and fitting.least_width(field) <= frame.width
    and 0 <= top <= max_length - fit.height
}

// The bands that these tops and heights describe are in order, apart, and within 0..=bottom.
pub spec fn are_stacked(starts: [Int], heights: [Int], bottom: Int) -> Bool {
  starts.size == heights.size and every index, top in starts {
    0 <= top
      and top + heights[index] <= bottom
      and every earlier in 0..index { starts[earlier] + heights[earlier] <= top }
  }
}
