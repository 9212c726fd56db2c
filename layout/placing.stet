// Turns the heights and fits that were chosen into positions.

import ../rules
import ../textcards { Field, FieldLayout, ItemRange, Length, Piece, PieceKind }
import ./fitting { Fit }
import ./wrapping { Line }

// Stacks the heights, with `gap` between those that aren't 0, and returns where each starts.
pub fn tops(heights: [Int], gap: Length) -> List<Int> {
  var starts = List<Int>(), bottom = 0
  for height in heights {
    top = if bottom > 0 and height > 0 { bottom + gap } else { bottom }
    starts.push(top)
    bottom = top + height
  }

  starts
}

// Positions what `fit` shows of a field that starts at `top`.
pub fn place(field: Field, lines: [Line], fit: Fit, top: Int) -> FieldLayout {
  proved require wrapping.is_wrapping(lines, field) and fitting.ends_in(fit, lines, field)
  claim rules.has_ellipsis_exactly_if_cut(result)
  claim rules.accounts_for_content(result, field)
  claim result.line_count == fit.line_count and result.shown.end == fit.shown

  var pieces = List<Piece>()
  if fit.line_count > 0 {
    last_number = fit.line_count - 1
    for number, line in lines[..last_number] {
      invariant are_first_items(pieces, lines[number].start)

      place_items(edit pieces, field, line.moved_down(top), number)
    }

    last = lines[last_number].cut_at(fit.shown, field).moved_down(top)
    place_items(edit pieces, field, last, last_number)
    place_ending(edit pieces, field, last, last_number)
  }

  FieldLayout {
    top,
    height: fit.height,
    line_count: fit.line_count,
    pieces,
    shown: ItemRange { start: 0, end: fit.shown },
    hidden: ItemRange { start: fit.shown, end: field.items.size },
  }
}

fn place_items(edit pieces: List<Piece>, field: Field, line: Line, number: Size) {
  proved require are_first_items(pieces, line.start) and line.start <= line.end
  claim are_first_items(pieces, line.end)

  var x = 0
  for index in line.start..line.end {
    invariant are_first_items(pieces, index)

    item = field.items[index]
    pieces.push(
      centered(:item(index), line, number, x, item.width, item.height else field.line_height)
    )
    x += item.width + item.space_after
  }
}

fn place_ending(edit pieces: List<Piece>, field: Field, line: Line, number: Size) {
  if line.end < field.items.size {
    pieces.push(
      centered(:ellipsis, line, number, line.width, field.ellipsis_width, field.line_height)
    )
  }

  if fitting.link_after(field, line.end) is some(link) {
    x = fitting.width_as_last(field, line) - link.width
    pieces.push(centered(:link, line, number, x, link.width, field.line_height))
  }
}

fn centered(
  kind: PieceKind,
  line: Line,
  number: Size,
  x: Int,
  width: Length,
  height: Length,
) -> Piece {
  Piece { kind, line: number, x, y: line.top + (line.height - height) / 2, width, height }
}

spec fn are_first_items(pieces: [Piece], count: Int) -> Bool {
  pieces.size == count
    and every index, piece in pieces { piece.kind is :item(number) and number == index }
}
