// Where a field's lines break and how large they are, from the caller's measurements alone. Only
// claims use these, so that a slip in the code can't change them too.

import ../layout/wrapping { Frame }
import ../rules { has_content, is_too_large }
import ../textcards { Field, Item }

// The width of the items in start..end, with the spaces between them.
pub spec fn run_width(items: [Item], start: Int, end: Int) -> Int {
  claim result >= 0

  if not (0 <= start < end <= items.size) { return 0 }
  space = if end - 1 == start { 0 } else { items[end - 2].space_after }
  run_width(items, start, end - 1) + space + items[end - 1].width
}

// The height of a line that holds the items in start..end.
pub spec fn run_height(field: Field, start: Int, end: Int) -> Int {
  claim result >= field.line_height

  if not (0 <= start < end <= field.items.size) { return field.line_height }
  max(run_height(field, start, end - 1), field.items[end - 1].height else 0)
}

// A line that holds the items in start..end can take the next one too.
spec fn takes_next(field: Field, frame: Frame, start: Int, end: Int) -> Bool {
  0 <= start <= end < field.items.size
    and (end == start or not field.items[end - 1].ends_line)
    and not is_too_large(field.items[end], frame)
    and run_width(field.items, start, end + 1) <= frame.width
}

// Where a line that holds the items in start..end ends, once it has taken all that it can.
pub spec fn line_end(field: Field, frame: Frame, start: Int, end: Int) -> Int {
  decreases field.items.size - end

  if takes_next(field, frame, start, end) { line_end(field, frame, start, end + 1) } else { end }
}

// The first item of the line with this number, counting from 0.
pub spec fn line_start(field: Field, frame: Frame, number: Int) -> Int {
  if number <= 0 { return 0 }
  previous = line_start(field, frame, number - 1)
  line_end(field, frame, previous, previous)
}

// The distance from the top of the field to the line with this number.
pub spec fn line_top(field: Field, frame: Frame, number: Int) -> Int {
  if number <= 0 { return 0 }
  line_top(field, frame, number - 1)
    + run_height(field, line_start(field, frame, number - 1), line_start(field, frame, number))
}

// The width of a last line that holds the items in start..end.
pub spec fn width_with_ending(field: Field, start: Int, end: Int) -> Int {
  is_cut = end < field.items.size
  text = run_width(field.items, start, end) + (if is_cut { field.ellipsis_width } else { 0 })
  if field.link is some(link) and (is_cut or link.visibility is :always) {
    text + (if is_cut or start < end { link.space_before } else { 0 }) + link.width
  } else {
    text
  }
}

// The field may have this many lines, and the last can stop after `shown` items with room for its
// ellipsis and link.
pub spec fn can_end(field: Field, frame: Frame, line_count: Int, shown: Int) -> Bool {
  if not has_content(field) { return line_count == 0 and shown == 0 }
  start = line_start(field, frame, line_count - 1)
  1 <= line_count <= (field.max_lines else line_count)
    and start <= shown <= line_start(field, frame, line_count)
    and width_with_ending(field, start, shown) <= frame.width
}

// The height of the field if it ends there.
pub spec fn height_of(field: Field, frame: Frame, line_count: Int, shown: Int) -> Int {
  if line_count <= 0 { return 0 }
  line_top(field, frame, line_count - 1)
    + run_height(field, line_start(field, frame, line_count - 1), shown)
}

pub proof fn nothing_follows_empty_line(field: Field, frame: Frame, empty: Int, later: Int) {
  require 0 <= empty <= later
    and line_start(field, frame, empty + 1) == line_start(field, frame, empty)
  claim line_start(field, frame, later) == line_start(field, frame, empty)

  if later > empty { nothing_follows_empty_line(field, frame, empty, later - 1) }
}

pub proof fn runs_widen(items: [Item], start: Int, earlier: Int, later: Int) {
  require 0 <= earlier <= later <= items.size
  claim run_width(items, start, earlier) <= run_width(items, start, later)

  if later > earlier { runs_widen(items, start, earlier, later - 1) }
}

pub proof fn runs_grow_taller(field: Field, start: Int, earlier: Int, later: Int) {
  require 0 <= earlier <= later <= field.items.size
  claim run_height(field, start, earlier) <= run_height(field, start, later)

  if later > earlier { runs_grow_taller(field, start, earlier, later - 1) }
}
