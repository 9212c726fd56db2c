// Lists the ways in which a field can end, each with room on its last line for the ellipsis and the
// link that it would need.

import ../textcards { Field, Length, Link }
import ./wrapping { Line }

// One way to show a field: its first `shown` items, on its first `line_count` lines.
pub data Fit { line_count: Size, shown: Size, height: Int }

// Returns the link that follows the field's first `shown` items.
pub fn link_after(field: Field, shown: Size) -> Link? {
  link = try field.link
  if link.visibility == :always or shown < field.items.size { link } else { none }
}

// Returns the width of `line` if the field ends with it, including any ellipsis and link.
pub fn width_as_last(field: Field, line: Line) -> Int {
  is_cut = line.end < field.items.size
  width = if is_cut { line.width + field.ellipsis_width } else { line.width }
  link = link_after(field, line.end) else return width
  space = if line.is_empty() and not is_cut { 0 } else { link.space_before }
  width + space + link.width
}

// Returns the field's fits, shortest first. The first is never more than one line height tall, so
// that a tall item is hidden, and doesn't cost the whole card its layout.
pub fn fits_of(field: Field, lines: [Line], width: Length) -> List<Fit> {
  if field.items.is_empty() and link_after(field, 0) is none {
    return [Fit { line_count: 0, shown: 0, height: 0 }]
  }

  reachable = lines[lines.size - 1].end
  var fits = List<Fit>()
  for index, line in lines {
    // Every part of the line is tried, since the whole field may fit where less of it wouldn't fit
    // with an ellipsis.
    var part = Line.empty(line.start, line.top, field.line_height)
    loop {
      if width_as_last(field, part) <= width {
        fit = Fit { line_count: index + 1, shown: part.end, height: part.bottom() }
        keep_if_useful(edit fits, fit, field.min_lines)
        if fit.shown == reachable { return fits }
      }

      if part.end == line.end { break }
      part = part.extended(field.items)
    }
  }

  fits
}

fn keep_if_useful(edit fits: List<Fit>, fit: Fit, min_lines: Int) {
  if fits.last() is some(previous) {
    // An optional line that would hold only the ellipsis is better given to another field.
    if fit.shown == previous.shown and fit.line_count > min_lines { return }
    if fit.height == previous.height { _ = fits.pop() }
  }

  fits.push(fit)
}
