// Lists the ways in which a field can end, each with room on its last line for the ellipsis and the
// link that it would need, and chooses the excerpt that it shows in a given room.

part proofs/fitting

import ../rules { has_content, is_cut_below_minimum }
import ../rules/excerpts { is_best, is_excerpt, needs_last_line }
import ../rules/typesetting {
  can_end, height_of, line_start, line_top, run_height, width_with_ending,
}
import ../shapes { Fit, Frame }
import ../textcards { Field, Length, Link, max_length }
import ./comparing { Limits, is_within }
import ./excerpting { Finder }
import ./wrapping { Line }

// The ways to show a field from its first item, shortest first, and a finder for any others.
pub type Options { pub readonly frame: Frame, fits: List<Fit>, finder: Box<Finder>? }

pub fn Options.new(field: Field, frame: Frame) -> Options {
  require least_width(field) <= frame.width and first_line_height(field) <= frame.height
  claim result.are_for(field) and result.frame == frame

  Options {
    frame,
    fits: fits_of(field, wrapping.wrap(field, frame), frame),
    finder: if field.hit is none { none } else { Box.of(Finder(field, frame)) },
  }
}

// Returns the best excerpt that's no taller than `room`.
pub fn Options.best_fit(self, field: Field, room: Int, allows_optional: Bool) -> Fit {
  proved require @are_for(field) and room >= first_line_height(field)
  claim is_best(result, field, @frame, room, allows_optional)

  line_count = if allows_optional { field.max_lines else Int.max_value() } else { field.min_lines }
  count = @fits.partition_point(fit => fit.height <= room and fit.line_count <= line_count)
  opening = @fits[count - 1]
  proof last_within_is_best(@fits, count, field, @frame, Limits { line_count, height: room })
  if field.hit is some(hit) and @finder is some(finder) {
    finder.best_fit(opening, field, hit, Limits { line_count, height: room })
  } else {
    opening
  }
}

pub fn Options.is_below_minimum(self, field: Field, fit: Fit) -> Bool {
  proved require @are_for(field)
  claim result == rules.is_below_minimum(fit, field, @frame)

  if fit.line_count >= field.min_lines { return false }
  if comparing.is_cut_below_minimum(fit, field, @frame) { return true }
  hit = field.hit else return false
  comparing.is_better(@best_fit(field, Int.max_value(), false), fit, hit)
}

// Returns the height of the field's first line, which is always granted.
pub fn first_line_height(field: Field) -> Length {
  if field.items.is_empty() and link_after(field, 0, 0) is none { 0 } else { field.line_height }
}

// Returns the width of a line that holds only the field's ellipsis and link.
pub fn least_width(field: Field) -> Int {
  link = field.link else return field.ellipsis_width
  field.ellipsis_width + link.space_before + link.width
}

// Returns the link that follows the items in start..end.
pub fn link_after(field: Field, start: Size, end: Size) -> Link? {
  link = try field.link
  if link.visibility == :always or start > 0 or end < field.items.size { link } else { none }
}

// Returns the width of `line` if an excerpt that starts at `start` ends with it, including any
// trailing ellipsis and link.
pub fn width_as_last(field: Field, start: Size, line: Line) -> Int {
  proved require line.width <= max_length

  is_cut = line.end < field.items.size
  width = if is_cut { line.width + field.ellipsis_width } else { line.width }
  link = link_after(field, start, line.end) else return width
  space = if line.is_empty() and not is_cut { 0 } else { link.space_before }
  width + space + link.width
}

// Returns the field's fits, shortest first. The first is never more than one line height tall, so
// that a tall item is hidden, and doesn't cost the whole card its layout.
fn fits_of(field: Field, lines: [Line], frame: Frame) -> List<Fit> {
  proved require wrapping.is_wrapping(lines, field, frame)
  proved require wrapping.reaches_minimum(lines, field, frame) and least_width(field) <= frame.width
  proved require wrapping.are_typeset(lines, field, frame)
  proved require wrapping.hold_all_they_can(lines, field, frame)
  claim are_complete(result, field, frame) and approach_minimum(result, field, frame)
  claim are_in_order(result) and last_has_minimum(result, field, frame)
  claim are_all_blank_or_none(result) and starts_with_one_line(result, field)
  claim every fit in result { is_opening(fit, field, frame) }
  claim are_unpadded(result, field, frame)

  if first_line_height(field) == 0 { return [Fit { line_count: 0, end: 0, height: 0 }] }

  reachable = lines[lines.size - 1].end
  var fits = List<Fit>()
  for index, line in lines {
    invariant are_listed_before(fits, field, frame, index, line_start(field, frame, 0, index))
    invariant every fit in fits { ends_in(fit, lines, field, frame) and fit.end < reachable }
    invariant are_unpadded(fits, field, frame)
    invariant if index > 0 {
      has_more(field, lines[index - 1].end) and not lines[index - 1].is_empty()
    }

    // Every part of the line is tried, since the whole field may fit where less of it wouldn't fit
    // with an ellipsis.
    var part = Line.empty(line.start, line.top, field.line_height)
    loop {
      decreases line.end - part.end
      invariant part.start == line.start and line.start <= part.end <= line.end
      invariant part.top == line.top and part.is_measured(field)
      invariant are_listed_before(fits, field, frame, index, part.end)
      invariant every fit in fits { ends_in(fit, lines, field, frame) and fit.end < reachable }
      invariant are_unpadded(fits, field, frame)
      invariant if part.is_empty() {
        part.width == 0
      } else {
        has_lines(fits, min(index + 1, field.min_lines)) and line.start != reachable
      }

      proof typesetting.runs_widen(field.items, line.start, part.end, line.end)
      if width_as_last(field, 0, part) <= frame.width {
        fit = Fit { line_count: index + 1, end: part.end, height: part.bottom() }
        prove ends_in(fit, lines, field, frame)
        spec before = fits
        keep_if_useful(edit fits, fit, field.min_lines)
        proof padding_is_left_out(fits, before, fit, lines, field, frame)
        proof one_more_is_matched(fits, before, field, frame, index, part.end)
        if fit.end == reachable {
          proof later_endings_add_nothing(fits, lines, field, frame, index)
          return fits
        }
      }

      if part.end == line.end { break }
      part = part.extended(field.items)
    }
  }

  fits
}

fn keep_if_useful(edit fits: List<Fit>, fit: Fit, min_lines: Int) {
  proved require if fits.last() is some(previous) {
    is_within(previous, fit)
      and previous.line_count >= min(fit.line_count - 1, min_lines)
      and (previous.height < fit.height or previous.line_count == fit.line_count)
  }

  claim have_match(fits, min_lines, fit.line_count, fit.end, fit.height)
  claim every earlier in old fits {
    have_match(fits, min_lines, earlier.line_count, earlier.end, earlier.height)
  }

  claim adds_if_useful(fits, old fits, fit, min_lines)

  if fits.last() is some(previous) {
    // An optional line that would hold only the ellipsis is better given to another field.
    if fit.end == previous.end and fit.line_count > min_lines { return }
    if fit.height == previous.height { _ = fits.pop() }
  }

  fits.push(fit)
}

pub spec fn Options.are_for(self, field: Field) -> Bool {
  opaque

  least_width(field) <= @frame.width
    and are_in_order(@fits)
    and are_complete(@fits, field, @frame)
    and approach_minimum(@fits, field, @frame)
    and are_unpadded(@fits, field, @frame)
    and are_all_blank_or_none(@fits)
    and starts_with_one_line(@fits, field)
    and last_has_minimum(@fits, field, @frame)
    and (if field.hit is not none { @finder is some(finder) and finder.is_for(field, @frame) })
    and every fit in @fits { is_opening(fit, field, @frame) }
}

spec fn is_opening(fit: Fit, field: Field, frame: Frame) -> Bool {
  fit.start == 0 and is_excerpt(fit, field, frame)
}

// The fit stops somewhere on its last line, and leaves room there for its ending.
spec fn ends_in(fit: Fit, lines: [Line], field: Field, frame: Frame) -> Bool {
  if not has_content(field) {
    return fit.line_count == 0 and fit.end == 0 and fit.height == 0
  }

  line = lines.get(fit.line_count - 1) else return false
  fit.start == 0
    and line.start <= fit.end <= line.end
    and has_more(field, line.start)
    and fit.height == line.top + run_height(field, line.start, fit.end)
    and width_with_ending(field, 0, line.start, fit.end) <= frame.width
}

// A line that starts at this item wouldn't be blank.
spec fn has_more(field: Field, from: Int) -> Bool {
  from < field.items.size or (field.link is some(link) and link.visibility is :always)
}

spec fn are_in_order(fits: [Fit]) -> Bool {
  every later in 0..fits.size {
    every earlier in 0..later { is_within(fits[earlier], fits[later]) }
  }
}

// No fit skips past the minimum, and only the last can have it with fewer lines.
spec fn approach_minimum(fits: [Fit], field: Field, frame: Frame) -> Bool {
  every index, fit in fits {
    if fit.line_count > field.min_lines {
      index > 0 and fits[index - 1].line_count >= field.min_lines
    } else if fit.line_count < field.min_lines and index < fits.size - 1 {
      is_cut_below_minimum(field, frame, fit.line_count, fit.end)
    } else {
      true
    }
  }
}

// Wherever the field could end, one of the fits is as good.
spec fn are_complete(fits: [Fit], field: Field, frame: Frame) -> Bool {
  opaque

  last = fits.last() else return false
  every line_count: Int {
    every end: Int {
      if can_end(field, frame, 0, line_count, end) {
        have_match(
          fits,
          field.min_lines,
          line_count,
          end,
          height_of(field, frame, 0, line_count, end),
        ) or is_as_good(last, line_count, end, height_of(field, frame, 0, line_count, end))
      }
    }
  }
}

// A fit is as good as this ending, and as near to the field's minimum.
spec fn have_match(fits: [Fit], min_lines: Int, line_count: Int, end: Int, height: Int) -> Bool {
  opaque

  any fit in fits {
    is_as_good(fit, line_count, end, height) and fit.line_count >= min(line_count, min_lines)
  }
}

spec fn is_as_good(fit: Fit, line_count: Int, end: Int, height: Int) -> Bool {
  fit.line_count <= line_count and fit.end >= end and fit.height <= height
}

spec fn are_unpadded(fits: [Fit], field: Field, frame: Frame) -> Bool {
  opaque

  every fit in fits { needs_last_line(fit, field, frame) }
}

spec fn are_all_blank_or_none(fits: [Fit]) -> Bool {
  fits.all(fit => fit.height == 0) or fits.all(fit => fit.height > 0)
}

spec fn starts_with_one_line(fits: [Fit], field: Field) -> Bool {
  fits.size > 0 and fits[0].height == first_line_height(field)
}

spec fn has_lines(fits: [Fit], count: Int) -> Bool {
  fits.last() is some(last) and last.line_count >= count
}

spec fn last_has_minimum(fits: [Fit], field: Field, frame: Frame) -> Bool {
  fits.last() is some(last) and not is_cut_below_minimum(field, frame, last.line_count, last.end)
}
