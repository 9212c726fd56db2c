// Where a field's lines break and how large they are, from the caller's measurements alone. Only
// claims use these, so that a slip in the code can't change them too. An excerpt shows the
// items in start..end. Any other run of items, such as a line, is from..to.

part proofs/typesetting

import ../rules { has_content, is_too_large }
import ../shapes { Frame }
import ../textcards { Field, Item }

// The width of the items in from..to, with the spaces between them.
pub spec fn run_width(items: [Item], from: Int, to: Int) -> Int {
  claim result >= 0

  if not (0 <= from < to <= items.size) { return 0 }
  space = if to - 1 == from { 0 } else { items[to - 2].space_after }
  run_width(items, from, to - 1) + space + items[to - 1].width
}

// The height of a line that holds the items in from..to.
pub spec fn run_height(field: Field, from: Int, to: Int) -> Int {
  claim result >= field.line_height

  if not (0 <= from < to <= field.items.size) { return field.line_height }
  max(run_height(field, from, to - 1), field.items[to - 1].height else 0)
}

// The room that a leading ellipsis takes on the line with this number, counting from 0.
pub spec fn indent_of(field: Field, start: Int, number: Int) -> Int {
  if start > 0 and number == 0 { field.ellipsis_width } else { 0 }
}

// A line that holds the items in from..to can take the next one too, and keep `reserved` free.
spec fn takes_next(field: Field, frame: Frame, reserved: Int, from: Int, to: Int) -> Bool {
  0 <= from <= to < field.items.size
    and (to == from or not field.items[to - 1].ends_line)
    and not is_too_large(field.items[to], frame)
    and reserved + run_width(field.items, from, to + 1) <= frame.width
}

// Where a line that holds the items in from..to ends, once it has taken all that it can.
pub spec fn line_end(field: Field, frame: Frame, reserved: Int, from: Int, to: Int) -> Int {
  decreases field.items.size - to
  claim to <= result <= max(to, field.items.size)

  if not takes_next(field, frame, reserved, from, to) { return to }
  line_end(field, frame, reserved, from, to + 1)
}

// The first item of the line with this number.
pub spec fn line_start(field: Field, frame: Frame, start: Int, number: Int) -> Int {
  claim start <= result <= max(start, field.items.size)

  if number <= 0 { return start }
  previous = line_start(field, frame, start, number - 1)
  line_end(field, frame, indent_of(field, start, number - 1), previous, previous)
}

// The distance from the top of the field to the line with this number.
pub spec fn line_top(field: Field, frame: Frame, start: Int, number: Int) -> Int {
  claim result >= 0

  if number <= 0 { return 0 }
  previous = line_start(field, frame, start, number - 1)
  line_top(field, frame, start, number - 1)
    + run_height(field, previous, line_start(field, frame, start, number))
}

// The width of a last line that holds the items in from..end, apart from any leading ellipsis.
pub spec fn width_with_ending(field: Field, start: Int, from: Int, end: Int) -> Int {
  is_cut = end < field.items.size
  text = run_width(field.items, from, end) + (if is_cut { field.ellipsis_width } else { 0 })
  if field.link is some(link) and (start > 0 or is_cut or link.visibility is :always) {
    text + (if is_cut or from < end { link.space_before } else { 0 }) + link.width
  } else {
    text
  }
}

// The field may have this many lines, and the last can stop before the item at `end`, with room for
// its ellipsis and link.
pub spec fn can_end(field: Field, frame: Frame, start: Int, line_count: Int, end: Int) -> Bool {
  if not has_content(field) { return line_count == 0 and end == 0 }
  from = line_start(field, frame, start, line_count - 1)
  indent = indent_of(field, start, line_count - 1)
  1 <= line_count <= (field.max_lines else line_count)
    and from <= end <= line_start(field, frame, start, line_count)
    and indent + width_with_ending(field, start, from, end) <= frame.width
}

// The height of the field if it ends there.
pub spec fn height_of(field: Field, frame: Frame, start: Int, line_count: Int, end: Int) -> Int {
  if line_count <= 0 { return 0 }
  line_top(field, frame, start, line_count - 1)
    + run_height(field, line_start(field, frame, start, line_count - 1), end)
}
