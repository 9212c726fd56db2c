// Shows that only one excerpt is the best, and that it has no blank line.

part of excerpts

// Of two excerpts with one start, the one that ends further on is no shorter.
pub proof fn later_ending_is_no_shorter(a: Fit, b: Fit, field: Field, frame: Frame) {
  require is_excerpt(a, field, frame) and is_excerpt(b, field, frame) and a.start == b.start
  require a.line_count < b.line_count
  claim a.end <= b.end and a.height <= b.height
  claim if a.end == b.end { can_end(field, frame, b.start, b.line_count - 1, b.end) }

  from = line_start(field, frame, a.start, a.line_count - 1)
  typesetting.runs_grow_taller(field, from, a.end, line_start(field, frame, a.start, a.line_count))
  if a.line_count < b.line_count - 1 {
    lines_advance(field, frame, a.start, a.line_count, b.line_count - 2)
  }
}

// The best excerpt in some room is the only best one in any less room that holds it.
pub proof fn best_is_unique(
  a: Fit,
  b: Fit,
  field: Field,
  frame: Frame,
  less: Int,
  more: Int,
  allows_optional: Bool,
) {
  require is_best(a, field, frame, less, allows_optional)
    and is_best(b, field, frame, more, allows_optional)
  require b.height <= less <= more
  claim a == b

  if a.line_count < b.line_count { later_ending_is_no_shorter(a, b, field, frame) }
  if b.line_count < a.line_count { later_ending_is_no_shorter(b, a, field, frame) }
}

// If a line above the last were blank, the last wouldn't be needed.
pub proof fn no_line_is_blank(fit: Fit, field: Field, frame: Frame, number: Int) {
  require is_excerpt(fit, field, frame) and needs_last_line(fit, field, frame)
  require 0 <= number < fit.line_count - 1
  claim (number == 0 and fit.start > 0)
    or line_start(field, frame, fit.start, number) < line_start(field, frame, fit.start, number + 1)

  if (number > 0 or fit.start == 0)
      and line_start(field, frame, fit.start, number)
        == line_start(field, frame, fit.start, number + 1) {
    nothing_follows_empty_line(field, frame, fit.start, number, fit.line_count - 2)
  }
}

pub proof fn only_one_is_best(fit: Fit, field: Field, frame: Frame, room: Int) {
  require is_best(fit, field, frame, room, true)
  claim every other: Fit {
    if is_best(other, field, frame, room, true) { other == fit }
  } by {
    best_is_unique(other, fit, field, frame, room, room, true)
  }
}
