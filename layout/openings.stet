// Lists a field's openings, which are its excerpts that start at its first item. Each has room on
// its last line for the ellipsis and the link that it would need.

part proofs/openings

import ../rules { has_content, is_cut_below_minimum }
import ../rules/excerpts { is_excerpt, needs_last_line }
import ../rules/typesetting {
  can_end, height_of, line_start, line_top, run_height, width_with_ending,
}
import ../shapes { Fit, Frame }
import ../textcards { Field, Link }
import ./comparing { Limits, is_best_from, is_within }
import ./endings { first_line_height, least_width, width_as_last }
import ./wrapping { Line }

// A field's openings, shortest first.
pub type Openings { fits: List<Fit> }

pub fn Openings.new(field: Field, frame: Frame) -> Openings {
  proved require least_width(field) <= frame.width
  claim result.are_for(field, frame)

  Openings { fits: fits_of(field, wrapping.wrap(field, frame), frame) }
}

// Returns the best opening that's within the limits, which is the last.
pub fn Openings.best_fit(self, field: Field, frame: Frame, limits: Limits) -> Fit {
  proved require @are_for(field, frame)
  proved require limits.height >= first_line_height(field) and limits.line_count >= 1
  claim result.start == 0 and needs_last_line(result, field, frame)
  claim is_best_from(0, 1, result, field, frame, limits)

  count = @fits.partition_point(
    fit => fit.height <= limits.height and fit.line_count <= limits.line_count
  )
  proof last_within_is_best(@fits, count, field, frame, limits)
  @fits[count - 1]
}

// Returns the field's fits, shortest first. The first is never more than one line height tall, so
// that a tall item is hidden, and doesn't cost the whole card its layout.
fn fits_of(field: Field, lines: [Line], frame: Frame) -> List<Fit> {
  proved require wrapping.is_wrapping(lines, field, frame)
  proved require wrapping.reaches_minimum(lines, field, frame) and least_width(field) <= frame.width
  proved require wrapping.are_typeset(lines, field, frame)
  proved require wrapping.hold_all_they_can(lines, field, frame)
  claim are_complete(result, field, frame) and approach_minimum(result, field, frame)
  claim are_in_order(result) and last_has_minimum(result, field, frame)
  claim are_all_blank_or_none(result) and starts_with_one_line(result, field)
  claim every fit in result { is_opening(fit, field, frame) }
  claim are_unpadded(result, field, frame)

  if first_line_height(field) == 0 { return [Fit { line_count: 0, end: 0, height: 0 }] }

  reachable = lines[lines.size - 1].end
  var fits = List<Fit>()
  for index, line in lines {
    invariant are_listed_before(fits, field, frame, index, line_start(field, frame, 0, index))
    invariant every fit in fits { ends_in(fit, lines, field, frame) and fit.end < reachable }
    invariant are_unpadded(fits, field, frame)
    invariant if index > 0 {
      has_more(field, lines[index - 1].end) and not lines[index - 1].is_empty()
    }

    // Every part of the line is tried, since the whole field may fit where less of it wouldn't fit
    // with an ellipsis.
    var part = Line.empty(line.start, line.top, field.line_height)
    loop {
      decreases line.end - part.end
      invariant part.start == line.start and line.start <= part.end <= line.end
      invariant part.top == line.top and part.is_measured(field)
      invariant are_listed_before(fits, field, frame, index, part.end)
      invariant every fit in fits { ends_in(fit, lines, field, frame) and fit.end < reachable }
      invariant are_unpadded(fits, field, frame)
      invariant if part.is_empty() {
        part.width == 0
      } else {
        has_lines(fits, min(index + 1, field.min_lines)) and line.start != reachable
      }

      proof typesetting.runs_widen(field.items, line.start, part.end, line.end)
      if width_as_last(field, 0, part) <= frame.width {
        fit = Fit { line_count: index + 1, end: part.end, height: part.bottom() }
        prove ends_in(fit, lines, field, frame)
        spec before = fits
        keep_if_useful(edit fits, fit, field.min_lines)
        proof padding_is_left_out(fits, before, fit, lines, field, frame)
        proof one_more_is_matched(fits, before, field, frame, index, part.end)
        if fit.end == reachable {
          proof later_endings_add_nothing(fits, lines, field, frame, index)
          return fits
        }
      }

      if part.end == line.end { break }
      part = part.extended(field.items)
    }
  }

  fits
}

fn keep_if_useful(edit fits: List<Fit>, fit: Fit, min_lines: Int) {
  proved require if fits.last() is some(previous) {
    is_within(previous, fit)
      and previous.line_count >= min(fit.line_count - 1, min_lines)
      and (previous.height < fit.height or previous.line_count == fit.line_count)
  }

  claim have_match(fits, min_lines, fit.line_count, fit.end, fit.height)
  claim every earlier in old fits {
    have_match(fits, min_lines, earlier.line_count, earlier.end, earlier.height)
  }

  claim adds_if_useful(fits, old fits, fit, min_lines)

  if fits.last() is some(previous) {
    // An optional line that would hold only the ellipsis is better given to another field.
    if fit.end == previous.end and fit.line_count > min_lines { return }
    if fit.height == previous.height { _ = fits.pop() }
  }

  fits.push(fit)
}
