// The terms of wrapping's claims.

part of wrapping

pub spec fn Line.is_measured(self, field: Field) -> Bool {
  @start <= @end <= field.items.size
    and @width == run_width(field.items, @start, @end)
    and @height == run_height(field, @start, @end)
}

spec fn Line.follows(self, previous: Line) -> Bool {
  @start == previous.end and @top == previous.top + previous.height
}

// The lines hold the field's first items, in order and with none left out, and each fits `frame`.
pub spec fn is_wrapping(lines: [Line], field: Field, frame: Frame) -> Bool {
  lines.size > 0
    and lines[0].start == 0
    and lines[0].top == 0
    and (every line in lines {
      line.is_measured(field) and line.width <= frame.width and line.top >= 0
    })
    and every index in 1..lines.size { lines[index].follows(lines[index - 1]) }
}

// The lines break where they should, there aren't too many, and only the last can be empty.
pub spec fn are_typeset(lines: [Line], field: Field, frame: Frame) -> Bool {
  lines.size <= (field.max_lines else lines.size) and every number, line in lines {
    line.start == line_start(field, frame, 0, number)
      and line.end == line_start(field, frame, 0, number + 1)
      and line.top == line_top(field, frame, 0, number)
      and (line.start < line.end or number == lines.size - 1)
  }
}

// Wrapping went on as long as it could, and took no item that's too large.
pub spec fn hold_all_they_can(lines: [Line], field: Field, frame: Frame) -> Bool {
  last = lines.last() else return false
  (last.start == last.end or (field.max_lines is some(most) and lines.size == most))
    and every index, item in field.items {
      if index < last.end { not is_too_large(item, frame) }
    }
}

// Wrapping didn't stop while the field was still below its minimum.
pub spec fn reaches_minimum(lines: [Line], field: Field, frame: Frame) -> Bool {
  last = lines.last() else return false
  (last.start == last.end or lines.size >= field.min_lines) and every index, line in lines {
    line.end <= last.end
      and if line.end == last.end { not is_cut_below_minimum(field, frame, index + 1, line.end) }
  }
}
