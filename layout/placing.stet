// Turns the heights and fits that were chosen into positions.

import ../rules
import ../rules/drawing
import ../rules/typesetting
import ../textcards { Field, FieldLayout, ItemRange, Length, Piece, PieceKind, max_length }
import ./fitting { Fit, Options }
import ./wrapping { Frame, Line }

// Stacks the heights, with `gap` between those that aren't 0, and returns where each starts.
pub fn tops(heights: [Int], gap: Length) -> List<Int> {
  proved require every height in heights { height >= 0 }
  proved require rules.stacked_height(heights, gap) <= max_length
  claim are_stacked(result, heights, rules.stacked_height(heights, gap))
  claim every index, start in result {
    start + heights[index] == rules.stacked_height(heights[..index + 1], gap)
  }

  var starts = List<Int>(), bottom = 0
  for index, height in heights {
    invariant bottom == rules.stacked_height(heights[..index], gap)
    invariant are_stacked(starts, heights[..index], bottom)
    invariant every done, start in starts {
      start + heights[done] == rules.stacked_height(heights[..done + 1], gap)
    }

    prove rules.stacked_height(heights[..index + 1], gap) <= rules.stacked_height(heights, gap)
    top = if bottom > 0 and height > 0 { bottom + gap } else { bottom }
    starts.push(top)
    bottom = top + height
  }

  starts
}

// Positions what `fit` shows of a field that starts at `top`.
pub fn place(field: Field, options: Options, fit: Fit, top: Int) -> FieldLayout {
  proved require options.are_for(field)
    and fitting.ends_in(fit, options.lines, field, options.frame)
  proved require 0 <= top and top + fit.height <= max_length
  claim rules.has_ellipsis_exactly_if_cut(result)
  claim rules.accounts_for_content(result, field)
  claim result.line_count == fit.line_count and result.shown.end == fit.shown
  claim result.top == top and result.height == fit.height
  claim rules.holds_its_pieces(result, options.frame.width)
  claim drawing.draws_field(result, field, options.frame)

  lines = options.lines
  var pieces = List<Piece>()
  if fit.line_count > 0 {
    last_number = fit.line_count - 1
    for number, line in lines[..last_number] {
      invariant drawing.fill_lines(pieces, number)
        and are_drawn(pieces, field, options.frame, top, fit)
      invariant every piece in pieces {
        rules.lies_within(piece, options.frame.width, top, top + lines[number].top)
      }

      place_items(edit pieces, field, line.moved_down(top), number)
    }

    last = lines[last_number].cut_at(fit.shown, field).moved_down(top)
    place_items(edit pieces, field, last, last_number)
    place_ending(edit pieces, field, last, last_number)
  }

  FieldLayout {
    top,
    height: fit.height,
    line_count: fit.line_count,
    pieces,
    shown: ItemRange { start: 0, end: fit.shown },
    hidden: ItemRange { start: fit.shown, end: field.items.size },
  }
}

fn place_items(edit pieces: List<Piece>, field: Field, line: Line, number: Size) {
  proved require are_first_items(pieces, line.start) and line.is_measured(field)
  proved require is_on_a_card(line)
  proved require rules.are_apart(pieces)
    and every piece in pieces { piece.y + piece.height <= line.top }
  claim are_first_items(pieces, line.end) and adds_to_line(pieces, old pieces, line, line.width)
  claim draws_on_line(pieces, old pieces, field, line, number)
  claim if drawing.fill_lines(old pieces, number) {
    drawing.fill_lines(pieces, if line.is_empty() { number } else { number + 1 })
  }

  var x = 0
  for index in line.start..line.end {
    invariant every piece in pieces { rules.ends_before(piece, x, line.top) }
    invariant x
      == typesetting.run_width(field.items, line.start, index)
        + (if index == line.start { 0 } else { field.items[index - 1].space_after })

    item = field.items[index]
    pieces.push(
      centered(:item(index), line, number, x, item.width, item.height else field.line_height)
    )
    x += item.width + item.space_after
  }
}

fn place_ending(edit pieces: List<Piece>, field: Field, line: Line, number: Size) {
  proved require is_on_a_card(line)

  if line.end < field.items.size {
    pieces.push(
      centered(:ellipsis, line, number, line.width, field.ellipsis_width, field.line_height)
    )
  }

  if fitting.link_after(field, line.end) is some(link) {
    x = fitting.width_as_last(field, line) - link.width
    pieces.push(centered(:link, line, number, x, link.width, field.line_height))
  }
}

fn centered(
  kind: PieceKind,
  line: Line,
  number: Size,
  x: Int,
  width: Length,
  height: Length,
) -> Piece {
  proved require is_on_a_card(line)

  Piece { kind, line: number, x, y: line.top + (line.height - height) / 2, width, height }
}

// Positions on such a line can't overflow.
spec fn is_on_a_card(line: Line) -> Bool {
  0 <= line.top <= max_length and 0 <= line.width <= max_length
}

spec fn are_first_items(pieces: [Piece], count: Int) -> Bool {
  pieces.size == count
    and every index, piece in pieces { piece.kind is :item(number) and number == index }
}

// `pieces` is `before`, and then pieces on `line` that overlap nothing.
spec fn adds_to_line(pieces: [Piece], before: [Piece], line: Line, width: Int) -> Bool {
  rules.are_apart(pieces) and every index, piece in pieces {
    if index < before.size {
      piece == before[index]
    } else {
      rules.lies_within(piece, width, line.top, line.top + line.height)
    }
  }
}

// `pieces` is `before`, and then pieces that have their sizes and places on the line with `number`.
spec fn draws_on_line(
  pieces: [Piece],
  before: [Piece],
  field: Field,
  line: Line,
  number: Int,
) -> Bool {
  pieces.size >= before.size and every index, piece in pieces {
    if index < before.size {
      piece == before[index]
    } else {
      piece.line == number
        and drawing.has_given_size(piece, field)
        and drawing.is_on_line(piece, field, line.start, line.end, line.top)
    }
  }
}

spec fn are_drawn(pieces: [Piece], field: Field, frame: Frame, top: Int, fit: Fit) -> Bool {
  every piece in pieces {
    drawing.has_given_size(piece, field)
      and drawing.is_in_place(piece, field, frame, top, fit.line_count, fit.shown)
  }
}

// The bands that these tops and heights describe are in order, apart, and within 0..=bottom.
pub spec fn are_stacked(starts: [Int], heights: [Int], bottom: Int) -> Bool {
  starts.size == heights.size and every index, top in starts {
    0 <= top
      and top + heights[index] <= bottom
      and every earlier in 0..index { starts[earlier] + heights[earlier] <= top }
  }
}
