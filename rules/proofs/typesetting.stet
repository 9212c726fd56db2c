// Shows how runs of items and lines grow and add up.

part of typesetting

// The items in from..to can share a line, and keep `reserved` free.
pub spec fn share_line(field: Field, frame: Frame, reserved: Int, from: Int, to: Int) -> Bool {
  0 <= from <= to <= field.items.size
    and reserved + run_width(field.items, from, to) <= frame.width
    and run_height(field, from, to) <= frame.height
    and every index in from..to - 1 { not field.items[index].ends_line }
}

pub proof fn nothing_follows_empty_line(
  field: Field,
  frame: Frame,
  start: Int,
  empty: Int,
  later: Int,
) {
  require 0 <= empty <= later and indent_of(field, start, empty) == 0
  require line_start(field, frame, start, empty + 1) == line_start(field, frame, start, empty)
  claim line_start(field, frame, start, later) == line_start(field, frame, start, empty)

  if later > empty {
    nothing_follows_empty_line(field, frame, start, empty, later - 1)
  }
}

pub proof fn runs_widen(items: [Item], from: Int, earlier: Int, later: Int) {
  require 0 <= earlier <= later <= items.size
  claim run_width(items, from, earlier) <= run_width(items, from, later)

  if later > earlier { runs_widen(items, from, earlier, later - 1) }
}

pub proof fn runs_grow_taller(field: Field, from: Int, earlier: Int, later: Int) {
  require 0 <= earlier <= later <= field.items.size
  claim run_height(field, from, earlier) <= run_height(field, from, later)

  if later > earlier { runs_grow_taller(field, from, earlier, later - 1) }
}

pub proof fn runs_add_up(field: Field, from: Int, middle: Int, to: Int) {
  require 0 <= from < middle < to <= field.items.size
  claim run_width(field.items, from, to)
    == run_width(field.items, from, middle)
      + field.items[middle - 1].space_after
      + run_width(field.items, middle, to)
  claim run_height(field, from, to)
    == max(run_height(field, from, middle), run_height(field, middle, to))

  if to > middle + 1 { runs_add_up(field, from, middle, to - 1) }
}

pub proof fn lines_take_all_they_can(
  field: Field,
  frame: Frame,
  reserved: Int,
  from: Int,
  to: Int,
) {
  require 0 <= reserved <= frame.width and field.line_height <= frame.height
  require 0 <= from <= to <= field.items.size
  claim if share_line(field, frame, reserved, from, to) {
    line_end(field, frame, reserved, from, from) == line_end(field, frame, reserved, from, to)
  } else {
    line_end(field, frame, reserved, from, from) < to
  }

  if to > from {
    lines_take_all_they_can(field, frame, reserved, from, to - 1)
  }
}

pub proof fn lines_advance(field: Field, frame: Frame, start: Int, earlier: Int, later: Int) {
  require 0 <= earlier <= later
  claim line_start(field, frame, start, earlier) <= line_start(field, frame, start, later)
  claim line_top(field, frame, start, earlier) <= line_top(field, frame, start, later)

  if later > earlier { lines_advance(field, frame, start, earlier, later - 1) }
}
