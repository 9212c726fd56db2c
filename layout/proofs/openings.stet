// Shows that `fits_of` misses no way for a field to end, so the best fit is the best of them all.

part of openings

pub spec fn Openings.are_for(self, field: Field, frame: Frame) -> Bool {
  opaque

  are_in_order(@fits)
    and are_complete(@fits, field, frame)
    and approach_minimum(@fits, field, frame)
    and are_unpadded(@fits, field, frame)
    and are_all_blank_or_none(@fits)
    and starts_with_one_line(@fits, field)
    and last_has_minimum(@fits, field, frame)
    and every fit in @fits { is_opening(fit, field, frame) }
}

spec fn is_opening(fit: Fit, field: Field, frame: Frame) -> Bool {
  fit.start == 0 and is_excerpt(fit, field, frame)
}

// The fit stops somewhere on its last line, and leaves room there for its ending.
spec fn ends_in(fit: Fit, lines: [Line], field: Field, frame: Frame) -> Bool {
  if not has_content(field) {
    return fit.line_count == 0 and fit.end == 0 and fit.height == 0
  }

  line = lines.get(fit.line_count - 1) else return false
  fit.start == 0
    and line.start <= fit.end <= line.end
    and has_more(field, line.start)
    and fit.height == line.top + run_height(field, line.start, fit.end)
    and width_with_ending(field, 0, line.start, fit.end) <= frame.width
}

// A line that starts at this item wouldn't be blank.
spec fn has_more(field: Field, from: Int) -> Bool {
  from < field.items.size or (field.link is some(link) and link.visibility is :always)
}

spec fn are_in_order(fits: [Fit]) -> Bool {
  every later in 0..fits.size {
    every earlier in 0..later { is_within(fits[earlier], fits[later]) }
  }
}

// No fit skips past the minimum, and only the last can have it with fewer lines.
spec fn approach_minimum(fits: [Fit], field: Field, frame: Frame) -> Bool {
  every index, fit in fits {
    if fit.line_count > field.min_lines {
      index > 0 and fits[index - 1].line_count >= field.min_lines
    } else if fit.line_count < field.min_lines and index < fits.size - 1 {
      is_cut_below_minimum(field, frame, fit.line_count, fit.end)
    } else {
      true
    }
  }
}

// Wherever the field could end, one of the fits is as good.
spec fn are_complete(fits: [Fit], field: Field, frame: Frame) -> Bool {
  opaque

  last = fits.last() else return false
  every line_count: Int {
    every end: Int {
      if can_end(field, frame, 0, line_count, end) {
        have_match(
          fits,
          field.min_lines,
          line_count,
          end,
          height_of(field, frame, 0, line_count, end),
        ) or is_as_good(last, line_count, end, height_of(field, frame, 0, line_count, end))
      }
    }
  }
}

// A fit is as good as this ending, and as near to the field's minimum.
spec fn have_match(fits: [Fit], min_lines: Int, line_count: Int, end: Int, height: Int) -> Bool {
  opaque

  any fit in fits {
    is_as_good(fit, line_count, end, height) and fit.line_count >= min(line_count, min_lines)
  }
}

spec fn is_as_good(fit: Fit, line_count: Int, end: Int, height: Int) -> Bool {
  fit.line_count <= line_count and fit.end >= end and fit.height <= height
}

spec fn are_unpadded(fits: [Fit], field: Field, frame: Frame) -> Bool {
  opaque

  every fit in fits { needs_last_line(fit, field, frame) }
}

spec fn are_all_blank_or_none(fits: [Fit]) -> Bool {
  fits.all(fit => fit.height == 0) or fits.all(fit => fit.height > 0)
}

spec fn starts_with_one_line(fits: [Fit], field: Field) -> Bool {
  fits.size > 0 and fits[0].height == first_line_height(field)
}

spec fn has_lines(fits: [Fit], count: Int) -> Bool {
  fits.last() is some(last) and last.line_count >= count
}

spec fn last_has_minimum(fits: [Fit], field: Field, frame: Frame) -> Bool {
  fits.last() is some(last) and not is_cut_below_minimum(field, frame, last.line_count, last.end)
}

// What holds of the fits found so far, if the next to try would stop before `next` on the
// line with this number.
spec fn are_listed_before(fits: [Fit], field: Field, frame: Frame, number: Int, next: Int) -> Bool {
  are_in_order(fits)
    and approach_minimum(fits, field, frame)
    and are_complete_before(fits, field, frame, number, next)
    and (if number == 0 and next == 0 { fits.size == 0 } else { starts_with_one_line(fits, field) })
    and (if number > 0 { has_lines(fits, min(number, field.min_lines)) })
    and every fit in fits {
      fit.end <= next
        and if fit.line_count <= number {
          fit.height <= line_top(field, frame, 0, number)
        } else {
          fit.line_count == number + 1
            and fit.height <= height_of(field, frame, 0, number + 1, next)
        }
    }
}

spec fn are_complete_before(
  fits: [Fit],
  field: Field,
  frame: Frame,
  number: Int,
  next: Int,
) -> Bool {
  every line_count: Int {
    every end: Int {
      if can_end(field, frame, 0, line_count, end)
          and (line_count <= number or (line_count == number + 1 and end < next)) {
        have_match(
          fits,
          field.min_lines,
          line_count,
          end,
          height_of(field, frame, 0, line_count, end),
        )
      }
    }
  }
}

proof fn one_more_is_matched(
  fits: [Fit],
  before: [Fit],
  field: Field,
  frame: Frame,
  number: Int,
  next: Int,
) {
  require are_complete_before(before, field, frame, number, next)
  require every fit in before {
    have_match(fits, field.min_lines, fit.line_count, fit.end, fit.height)
  }

  require have_match(
    fits,
    field.min_lines,
    number + 1,
    next,
    height_of(field, frame, 0, number + 1, next),
  )
  claim are_complete_before(fits, field, frame, number, next + 1)
}

// The only fit that's new is `fit`, and it has an optional line only if that shows more.
spec fn adds_if_useful(fits: [Fit], before: [Fit], fit: Fit, min_lines: Int) -> Bool {
  opaque

  every kept in fits {
    before.has(kept)
      or (kept == fit
        and if before.last() is some(previous) {
          fit.end != previous.end or fit.line_count <= min_lines
        })
  }
}

// If a fit could do with one line fewer, the fit before it shows as much.
proof fn padding_is_left_out(
  fits: [Fit],
  before: [Fit],
  fit: Fit,
  lines: [Line],
  field: Field,
  frame: Frame,
) {
  require has_content(field) and fit.start == 0 and fit.line_count >= 1
  require wrapping.is_wrapping(lines, field, frame)
  require wrapping.hold_all_they_can(lines, field, frame)
  require are_listed_before(before, field, frame, fit.line_count - 1, fit.end)
  require every earlier in before { earlier.end < lines[lines.size - 1].end }
  require are_unpadded(before, field, frame) and adds_if_useful(fits, before, fit, field.min_lines)
  claim are_unpadded(fits, field, frame)

  prove if can_end(field, frame, 0, fit.line_count - 1, fit.end) {
    before.last() is some(previous) and previous.end == fit.end
  }
}

// Once a fit shows all that the lines hold, any later ending is only taller.
proof fn later_endings_add_nothing(
  fits: [Fit],
  lines: [Line],
  field: Field,
  frame: Frame,
  number: Int,
) {
  require 0 <= number < lines.size and has_content(field)
  require wrapping.are_typeset(lines, field, frame)
    and wrapping.hold_all_they_can(lines, field, frame)
  require every line in lines { line.end <= lines[number].end }
  require are_complete_before(fits, field, frame, number, lines[number].end + 1)
  require fits.last() is some(last)
    and is_as_good(last, number + 1, lines[number].end, line_top(field, frame, 0, number + 1))
  claim are_complete(fits, field, frame)

  prove every line_count: Int {
    if number + 1 < line_count <= (field.max_lines else line_count) {
      line_start(field, frame, 0, line_count) <= lines[number].end
        and line_top(field, frame, 0, line_count - 1) >= line_top(field, frame, 0, number + 1)
    }
  } by {
    if line_count > lines.size {
      typesetting.nothing_follows_empty_line(field, frame, 0, lines.size - 1, line_count)
    }
  }
}

// The last fit that's within some limits is the best of all that start at the first item.
proof fn last_within_is_best(fits: [Fit], count: Int, field: Field, frame: Frame, limits: Limits) {
  require are_in_order(fits)
    and are_complete(fits, field, frame)
    and last_has_minimum(fits, field, frame)
  require 0 < count <= fits.size and is_opening(fits[count - 1], field, frame)
  require every index, fit in fits {
    (index < count) == (fit.height <= limits.height and fit.line_count <= limits.line_count)
  }

  claim is_best_from(0, 1, fits[count - 1], field, frame, limits)
}
