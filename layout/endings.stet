// Measures a field's ending, which is its trailing ellipsis and its link, and the line that it
// needs to show even that.

import ../textcards { Field, Length, Link, max_length }
import ./wrapping { Line }

// Returns the height of the field's first line, which is always granted.
pub fn first_line_height(field: Field) -> Length {
  if field.items.is_empty() and link_after(field, 0, 0) is none { 0 } else { field.line_height }
}

// Returns the width of a line that holds only the field's ellipsis and link.
pub fn least_width(field: Field) -> Int {
  link = field.link else return field.ellipsis_width
  field.ellipsis_width + link.space_before + link.width
}

// Returns the link that follows the items in start..end.
pub fn link_after(field: Field, start: Size, end: Size) -> Link? {
  link = try field.link
  if link.visibility == :always or start > 0 or end < field.items.size { link } else { none }
}

// Returns the width of `line` if an excerpt that starts at `start` ends with it, including any
// trailing ellipsis and link.
pub fn width_as_last(field: Field, start: Size, line: Line) -> Int {
  proved require line.width <= max_length

  is_cut = line.end < field.items.size
  width = if is_cut { line.width + field.ellipsis_width } else { line.width }
  link = link_after(field, start, line.end) else return width
  space = if line.is_empty() and not is_cut { 0 } else { link.space_before }
  width + space + link.width
}
