// Turns the heights and fits that were chosen into positions.

import ../textcards { Field, FieldLayout, ItemRange, Length, Piece, PieceKind }
import ./fitting { Fit }
import ./wrapping { Line }

// Stacks the heights, with `gap` between those that aren't 0, and returns where each starts.
pub fn tops(heights: [Int], gap: Length) -> List<Int> {
  var starts = List<Int>(), bottom = 0
  for height in heights {
    top = if bottom > 0 and height > 0 { bottom + gap } else { bottom }
    starts.push(top)
    bottom = top + height
  }

  starts
}

// Positions what `fit` shows of a field that starts at `top`.
pub fn place(field: Field, lines: [Line], fit: Fit, top: Int) -> FieldLayout {
  var pieces = List<Piece>()
  for number, whole in lines[..fit.line_count] {
    is_last = number == fit.line_count - 1
    var line = if is_last { whole.cut_at(fit.shown, field) } else { whole }
    line.top += top
    place_items(edit pieces, field, line, number)
    if is_last { place_ending(edit pieces, field, line, number) }
  }

  FieldLayout {
    top,
    height: fit.height,
    line_count: fit.line_count,
    pieces,
    shown: ItemRange { start: 0, end: fit.shown },
    hidden: ItemRange { start: fit.shown, end: field.items.size },
  }
}

fn place_items(edit pieces: List<Piece>, field: Field, line: Line, number: Size) {
  var x = 0
  for index in line.start..line.end {
    item = field.items[index]
    pieces.push(
      centered(:item(index), line, number, x, item.width, item.height else field.line_height)
    )
    x += item.width + item.space_after
  }
}

fn place_ending(edit pieces: List<Piece>, field: Field, line: Line, number: Size) {
  if line.end < field.items.size {
    pieces.push(
      centered(:ellipsis, line, number, line.width, field.ellipsis_width, field.line_height)
    )
  }

  if fitting.link_after(field, line.end) is some(link) {
    x = fitting.width_as_last(field, line) - link.width
    pieces.push(centered(:link, line, number, x, link.width, field.line_height))
  }
}

fn centered(
  kind: PieceKind,
  line: Line,
  number: Size,
  x: Int,
  width: Length,
  height: Length,
) -> Piece {
  Piece { kind, line: number, x, y: line.top + (line.height - height) / 2, width, height }
}
