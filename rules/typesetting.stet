// Where a field's lines break and how large they are, from the caller's measurements alone. Only
// claims use these, so that a slip in the code can't change them too. `first` is the first
// item that the field shows.

import ../layout/wrapping { Frame }
import ../rules { has_content, is_too_large }
import ../textcards { Field, Item }

// The width of the items in start..end, with the spaces between them.
pub spec fn run_width(items: [Item], start: Int, end: Int) -> Int {
  claim result >= 0

  if not (0 <= start < end <= items.size) { return 0 }
  space = if end - 1 == start { 0 } else { items[end - 2].space_after }
  run_width(items, start, end - 1) + space + items[end - 1].width
}

// The height of a line that holds the items in start..end.
pub spec fn run_height(field: Field, start: Int, end: Int) -> Int {
  claim result >= field.line_height

  if not (0 <= start < end <= field.items.size) { return field.line_height }
  max(run_height(field, start, end - 1), field.items[end - 1].height else 0)
}

// The room that a leading ellipsis takes on the line with this number, counting from 0.
pub spec fn indent_of(field: Field, first: Int, number: Int) -> Int {
  if first > 0 and number == 0 { field.ellipsis_width } else { 0 }
}

// A line that holds the items in start..end can take the next one too, and keep `reserved` free.
spec fn takes_next(field: Field, frame: Frame, reserved: Int, start: Int, end: Int) -> Bool {
  0 <= start <= end < field.items.size
    and (end == start or not field.items[end - 1].ends_line)
    and not is_too_large(field.items[end], frame)
    and reserved + run_width(field.items, start, end + 1) <= frame.width
}

// Where a line that holds the items in start..end ends, once it has taken all that it can.
pub spec fn line_end(field: Field, frame: Frame, reserved: Int, start: Int, end: Int) -> Int {
  decreases field.items.size - end
  claim end <= result <= max(end, field.items.size)

  if not takes_next(field, frame, reserved, start, end) { return end }
  line_end(field, frame, reserved, start, end + 1)
}

// The items in start..end can share a line, and keep `reserved` free.
pub spec fn share_line(field: Field, frame: Frame, reserved: Int, start: Int, end: Int) -> Bool {
  0 <= start <= end <= field.items.size
    and reserved + run_width(field.items, start, end) <= frame.width
    and run_height(field, start, end) <= frame.height
    and every index in start..end - 1 { not field.items[index].ends_line }
}

// The first item of the line with this number.
pub spec fn line_start(field: Field, frame: Frame, first: Int, number: Int) -> Int {
  claim first <= result <= max(first, field.items.size)

  if number <= 0 { return first }
  previous = line_start(field, frame, first, number - 1)
  line_end(field, frame, indent_of(field, first, number - 1), previous, previous)
}

// The distance from the top of the field to the line with this number.
pub spec fn line_top(field: Field, frame: Frame, first: Int, number: Int) -> Int {
  claim result >= 0

  if number <= 0 { return 0 }
  previous = line_start(field, frame, first, number - 1)
  line_top(field, frame, first, number - 1)
    + run_height(field, previous, line_start(field, frame, first, number))
}

// The width of a last line that holds the items in start..end, apart from any leading ellipsis.
pub spec fn width_with_ending(field: Field, first: Int, start: Int, end: Int) -> Int {
  is_cut = end < field.items.size
  text = run_width(field.items, start, end) + (if is_cut { field.ellipsis_width } else { 0 })
  if field.link is some(link) and (first > 0 or is_cut or link.visibility is :always) {
    text + (if is_cut or start < end { link.space_before } else { 0 }) + link.width
  } else {
    text
  }
}

// The field may have this many lines, and the last can stop before the item at `end`, with room for
// its ellipsis and link.
pub spec fn can_end(field: Field, frame: Frame, first: Int, line_count: Int, end: Int) -> Bool {
  if not has_content(field) { return line_count == 0 and end == 0 }
  start = line_start(field, frame, first, line_count - 1)
  indent = indent_of(field, first, line_count - 1)
  1 <= line_count <= (field.max_lines else line_count)
    and start <= end <= line_start(field, frame, first, line_count)
    and indent + width_with_ending(field, first, start, end) <= frame.width
}

// The height of the field if it ends there.
pub spec fn height_of(field: Field, frame: Frame, first: Int, line_count: Int, end: Int) -> Int {
  if line_count <= 0 { return 0 }
  line_top(field, frame, first, line_count - 1)
    + run_height(field, line_start(field, frame, first, line_count - 1), end)
}

pub proof fn nothing_follows_empty_line(
  field: Field,
  frame: Frame,
  first: Int,
  empty: Int,
  later: Int,
) {
  require 0 <= empty <= later and indent_of(field, first, empty) == 0
  require line_start(field, frame, first, empty + 1) == line_start(field, frame, first, empty)
  claim line_start(field, frame, first, later) == line_start(field, frame, first, empty)

  if later > empty {
    nothing_follows_empty_line(field, frame, first, empty, later - 1)
  }
}

pub proof fn runs_widen(items: [Item], start: Int, earlier: Int, later: Int) {
  require 0 <= earlier <= later <= items.size
  claim run_width(items, start, earlier) <= run_width(items, start, later)

  if later > earlier { runs_widen(items, start, earlier, later - 1) }
}

pub proof fn runs_grow_taller(field: Field, start: Int, earlier: Int, later: Int) {
  require 0 <= earlier <= later <= field.items.size
  claim run_height(field, start, earlier) <= run_height(field, start, later)

  if later > earlier { runs_grow_taller(field, start, earlier, later - 1) }
}

pub proof fn runs_add_up(field: Field, start: Int, middle: Int, end: Int) {
  require 0 <= start < middle < end <= field.items.size
  claim run_width(field.items, start, end)
    == run_width(field.items, start, middle)
      + field.items[middle - 1].space_after
      + run_width(field.items, middle, end)
  claim run_height(field, start, end)
    == max(run_height(field, start, middle), run_height(field, middle, end))

  if end > middle + 1 { runs_add_up(field, start, middle, end - 1) }
}

pub proof fn lines_take_all_they_can(
  field: Field,
  frame: Frame,
  reserved: Int,
  start: Int,
  end: Int,
) {
  require 0 <= reserved <= frame.width and field.line_height <= frame.height
  require 0 <= start <= end <= field.items.size
  claim if share_line(field, frame, reserved, start, end) {
    line_end(field, frame, reserved, start, start) == line_end(field, frame, reserved, start, end)
  } else {
    line_end(field, frame, reserved, start, start) < end
  }

  if end > start {
    lines_take_all_they_can(field, frame, reserved, start, end - 1)
  }
}

pub proof fn lines_advance(field: Field, frame: Frame, first: Int, earlier: Int, later: Int) {
  require 0 <= earlier <= later
  claim line_start(field, frame, first, earlier) <= line_start(field, frame, first, later)
  claim line_top(field, frame, first, earlier) <= line_top(field, frame, first, later)

  if later > earlier { lines_advance(field, frame, first, earlier, later - 1) }
}
