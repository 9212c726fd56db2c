// Shows that each piece is drawn where the rules say, one line at a time.

part of placing

// Positions on such a line can't overflow.
spec fn is_on_a_card(line: Line) -> Bool {
  0 <= line.top <= max_length and 0 <= line.width <= max_length
}

// The pieces are any leading ellipsis, and then the items in start..end.
spec fn are_items(pieces: [Piece], start: Int, end: Int) -> Bool {
  lead = rules.leading_count(start)
  start <= end and pieces.size == lead + end - start and every index, piece in pieces {
    if index < lead {
      piece.kind is :ellipsis
    } else {
      piece.kind is :item(number) and number == start + index - lead
    }
  }
}

// The pieces are all that comes before the line with `number`.
spec fn lead_up_to(pieces: [Piece], start: Int, line: Line, number: Int) -> Bool {
  (if number == 0 {
    pieces.size == 0 and line.start == start
  } else {
    are_items(pieces, start, line.start)
  })
    and rules.are_apart(pieces)
    and every piece in pieces { piece.y + piece.height <= line.top }
}

// `pieces` is `before`, and then pieces on `line` that overlap nothing.
spec fn adds_to_line(pieces: [Piece], before: [Piece], line: Line, width: Int) -> Bool {
  rules.are_apart(pieces) and every index, piece in pieces {
    if index < before.size {
      piece == before[index]
    } else {
      rules.lies_within(piece, width, line.top, line.top + line.height)
    }
  }
}

// `pieces` is `before`, and then pieces that have their sizes and places on the line with `number`.
spec fn draws_on_line(
  pieces: [Piece],
  before: [Piece],
  field: Field,
  start: Int,
  line: Line,
  number: Int,
) -> Bool {
  pieces.size >= before.size and every index, piece in pieces {
    left = piece.x - typesetting.indent_of(field, start, number)
    if index < before.size {
      piece == before[index]
    } else {
      piece.line == number
        and drawing.has_given_size(piece, field)
        and piece.y == line.top + (line.height - piece.height) / 2
        and match piece.kind {
          :item(at) => line.start <= at < line.end
            and left + piece.width == run_width(field.items, line.start, at + 1)
          :ellipsis if index < rules.leading_count(start) => number == 0 and piece.x == 0
          :ellipsis => left == line.width
          :link =>
            left + piece.width == typesetting.width_with_ending(field, start, line.start, line.end)
        }
    }
  }
}

spec fn are_drawn(pieces: [Piece], field: Field, frame: Frame, top: Int, fit: Fit) -> Bool {
  every index, piece in pieces {
    drawing.has_given_size(piece, field)
      and drawing.is_in_place(piece, index, field, frame, top, fit)
  }
}

// The bands that these tops and heights describe are in order, apart, and within 0..=bottom.
pub spec fn are_stacked(starts: [Int], heights: [Int], bottom: Int) -> Bool {
  starts.size == heights.size and every index, top in starts {
    0 <= top
      and top + heights[index] <= bottom
      and every earlier in 0..index { starts[earlier] + heights[earlier] <= top }
  }
}

// The field at `index` ends where the fields up to it would, or at the bottom edge if it's pinned.
pub spec fn is_where_asked(top: Int, index: Int, heights: [Int], card: Card) -> Bool {
  height = heights.get(index) else return false
  is_pinned = card.pins_last_field and index == heights.size - 1
  stacked = rules.stacked_height(heights[..index + 1], card.gap)
  stacked <= card.height and top + height == (if is_pinned { card.height } else { stacked })
}

proof fn one_more_is_drawn(
  pieces: [Piece],
  before: [Piece],
  field: Field,
  frame: Frame,
  top: Int,
  fit: Fit,
  line: Line,
  number: Int,
) {
  require are_drawn(before, field, frame, top, fit)
    and draws_on_line(pieces, before, field, fit.start, line, number)
  require line.is_measured(field) and line.start == line_start(field, frame, fit.start, number)
  require line.top == top + line_top(field, frame, fit.start, number) and number < fit.line_count
  require if number == fit.line_count - 1 {
    line.end == fit.end
  } else {
    line.end == line_start(field, frame, fit.start, number + 1)
      and are_items(pieces, fit.start, line.end)
  }

  claim are_drawn(pieces, field, frame, top, fit)
}
