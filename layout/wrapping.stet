// Breaks a field's items into lines, however many of them the card has room for.

part proofs/wrapping

import ../rules { is_cut_below_minimum, is_too_large }
import ../rules/typesetting { line_end, line_start, line_top, run_height, run_width }
import ../shapes { Frame }
import ../textcards { Field, Item, Length, max_length }

pub fn can_hold(frame: Frame, item: Item) -> Bool {
  item.width <= frame.width and (item.height else 0) <= frame.height
}

// Holds the items in start..end. `top` is measured from the top of the field.
pub data Line { start: Size, end: Size, top: Int, width: Int, height: Length }

pub fn Line.empty(start: Size, top: Int, line_height: Length) -> Line {
  Line { start, end: start, top, width: 0, height: line_height }
}

pub fn Line.is_empty(self) -> Bool { @start == @end }

pub fn Line.bottom(self) -> Int { @top + @height }

// Returns the line with the next item added, however wide that makes it.
pub fn Line.extended(self, items: [Item]) -> Line {
  proved require @start <= @end < items.size and @width <= max_length

  item = items[@end]
  space = if @is_empty() { 0 } else { items[@end - 1].space_after }
  Line {
    ..self,
    end: @end + 1,
    width: @width + space + item.width,
    height: max(@height, item.height else @height),
  }
}

// Returns the line without the items from `end` on, which may make it less tall.
pub fn Line.cut_at(self, end: Size, field: Field) -> Line {
  require @start <= end <= field.items.size
  proved require run_width(field.items, @start, end) <= max_length
  claim result.start == @start and result.end == end and result.top == @top
  claim result.is_measured(field)

  var part = Line.empty(@start, @top, field.line_height)
  while part.end < end { part = part.extended(field.items) }

  part
}

// Fills each line before it starts the next, and stops at the first item that's larger than
// `frame`. If `max_lines` allows, an empty line comes last, so that an ellipsis or a link can have
// it.
pub fn wrap(field: Field, frame: Frame) -> List<Line> {
  claim is_wrapping(result, field, frame)
  claim reaches_minimum(result, field, frame)
  claim are_typeset(result, field, frame) and hold_all_they_can(result, field, frame)

  var lines = List<Line>(), next = Line.empty(0, 0, field.line_height)
  loop {
    decreases field.items.size - next.start
    invariant every line in lines { line.end <= next.start }
    invariant are_typeset(lines, field, frame) and lines.size != field.max_lines
    invariant every line in lines { line.start < line.end }
    invariant if lines.is_empty() {
      next.start == 0 and next.top == 0
    } else {
      is_wrapping(lines, field, frame) and next.follows(lines[lines.size - 1])
    }

    line = filled(next, field, frame, 0)
    lines.push(line)
    if line.is_empty() or lines.size == field.max_lines { return lines }
    next = Line.empty(line.end, line.bottom(), field.line_height)
  }
}

// Returns the room that the leading ellipsis takes on a line, in an excerpt that starts at `start`.
pub fn indent(field: Field, start: Size, line_number: Int) -> Length {
  if start > 0 and line_number == 0 { field.ellipsis_width } else { 0 }
}

// Returns the line with all the items that it can take, leaving `reserved` of its width free.
pub fn filled(empty: Line, field: Field, frame: Frame, reserved: Length) -> Line {
  proved require empty.is_empty() and empty.is_measured(field) and reserved <= frame.width
  claim result.start == empty.start and result.top == empty.top
  claim result.end == line_end(field, frame, reserved, empty.start, empty.start)
  claim result.is_measured(field) and reserved + result.width <= frame.width
  claim every index in result.start..result.end { not is_too_large(field.items[index], frame) }
  claim if reserved == 0 and result.is_empty() and field.items.get(result.end) is some(next) {
    is_too_large(next, frame)
  }

  var line = empty
  while line.end < field.items.size {
    invariant line.start == empty.start and line.is_measured(field)
    invariant line.is_empty() or not field.items[line.end - 1].ends_line

    longer = line.extended(field.items)
    if reserved + longer.width > frame.width or not can_hold(frame, field.items[line.end]) { break }
    line = longer
    if field.items[line.end - 1].ends_line { break }
  }

  line
}
