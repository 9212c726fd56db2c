// Shows that leaping over blocks of lines ends up where taking them one at a time would.

part of excerpting

pub spec fn Finder.is_for(self, field: Field, frame: Frame) -> Bool {
  @frame == frame
    and field.line_height <= frame.height
    and endings.least_width(field) <= frame.width
    and @runs.are_for(field)
    and are_tables(@lines, @blocks, field, frame)
}

// Where `count` lines end, if the first has no ellipsis and starts at `from`.
spec fn end_after(field: Field, frame: Frame, from: Int, count: Int) -> Int {
  if count <= 0 { return from }
  previous = end_after(field, frame, from, count - 1)
  line_end(field, frame, 0, previous, previous)
}

spec fn height_after(field: Field, frame: Frame, from: Int, count: Int) -> Int {
  if count <= 0 { return 0 }
  previous = end_after(field, frame, from, count - 1)
  height_after(field, frame, from, count - 1)
    + run_height(field, previous, end_after(field, frame, from, count))
}

spec fn Block.starts_at(self, from: Int, field: Field, frame: Frame) -> Bool {
  from <= @end <= field.items.size
    and @line_count > 0
    and @height > 0
    and @end == end_after(field, frame, from, @line_count)
    and @height == height_after(field, frame, from, @line_count)
    and (if line_end(field, frame, 0, from, from) == from {
      @end == from
    } else {
      @line_count <= @end - from
    })
}

spec fn are_tables(lines: [Line], blocks: [Block], field: Field, frame: Frame) -> Bool {
  opaque

  lines.size == field.items.size + 1
    and blocks.size == lines.size
    and (every start, line in lines {
      line.start == start
        and line.end == line_end(field, frame, 0, start, start)
        and line.is_measured(field)
    })
    and every start, block in blocks { block.starts_at(start, field, frame) }
}

// The block is the first lines of an excerpt that starts at `start`, and another fits below it.
spec fn Block.leaves_a_line(self, start: Int, field: Field, frame: Frame, limits: Limits) -> Bool {
  @end == line_start(field, frame, start, @line_count)
    and @height == line_top(field, frame, start, @line_count)
    and @line_count <= @end
    and @line_count < limits.line_count
    and @height + field.line_height <= limits.height
}

// Either two more lines wouldn't fit, or the next has no items.
spec fn Block.is_longest(self, start: Int, field: Field, frame: Frame, limits: Limits) -> Bool {
  @line_count + 1 >= limits.line_count
    or line_top(field, frame, start, @line_count + 1) + field.line_height > limits.height
    or (@line_count > 0 and line_start(field, frame, start, @line_count + 1) == @end)
}

// `fit` shows nothing past what the line with `number` could end with, if that had to fit `rest`.
spec fn ends_by(fit: Fit, number: Int, field: Field, frame: Frame, rest: Frame) -> Bool {
  from = line_start(field, frame, fit.start, number)
  if fit.line_count <= number { return fit.end <= from }
  if fit.line_count > number + 1 {
    return number > 0
      and fit.end == from
      and not rules.is_cut_below_minimum(field, frame, number + 1, from)
  }

  indent = typesetting.indent_of(field, fit.start, number)
  reserved = indent + endings.least_width(field)
  fit.end <= line_end(field, rest, indent, from, from)
    and if fit.end < field.items.size {
      reserved <= frame.width and fit.end <= line_end(field, rest, reserved, from, from)
    } else {
      indent + typesetting.width_with_ending(field, fit.start, from, fit.end) <= frame.width
    }
}

// `fit` shows what `padded` does in no more room, and is as near to the field's minimum as matters.
spec fn can_replace(fit: Fit, padded: Fit, field: Field, frame: Frame) -> Bool {
  is_excerpt(fit, field, frame)
    and fit.start == padded.start
    and fit.end == padded.end
    and is_within(fit, padded)
    and (fit == padded or not rules.is_cut_below_minimum(field, frame, fit.line_count, fit.end))
}

proof fn blocks_add_up(field: Field, frame: Frame, from: Int, upper: Int, lower: Int) {
  require upper >= 0 and lower >= 0
  claim end_after(field, frame, from, upper + lower)
      == end_after(field, frame, end_after(field, frame, from, upper), lower)
    and height_after(field, frame, from, upper + lower)
      == height_after(field, frame, from, upper)
        + height_after(field, frame, end_after(field, frame, from, upper), lower)

  if lower > 0 { blocks_add_up(field, frame, from, upper, lower - 1) }
}

proof fn block_continues(field: Field, frame: Frame, start: Int, number: Int, count: Int) {
  require number > 0 and count >= 0
  claim line_start(field, frame, start, number + count)
      == end_after(field, frame, line_start(field, frame, start, number), count)
    and line_top(field, frame, start, number + count)
      == line_top(field, frame, start, number)
        + height_after(field, frame, line_start(field, frame, start, number), count)

  if count > 0 { block_continues(field, frame, start, number, count - 1) }
}

proof fn last_line_is_bounded(
  fit: Fit,
  above: Block,
  field: Field,
  frame: Frame,
  rest: Frame,
  limits: Limits,
) {
  require limits.allow(fit, field, frame) and 0 < fit.start < field.items.size
  require above.leaves_a_line(fit.start, field, frame, limits)
    and above.is_longest(fit.start, field, frame, limits)
  require rest.width == frame.width
    and rest.height == min(frame.height, limits.height - above.height)
  require field.line_height <= frame.height
  claim ends_by(fit, above.line_count, field, frame, rest)

  number = above.line_count
  if fit.line_count <= number {
    typesetting.lines_advance(field, frame, fit.start, fit.line_count, number)
  } else if fit.line_count > number + 1 {
    typesetting.lines_advance(field, frame, fit.start, number + 1, fit.line_count - 1)
    typesetting.nothing_follows_empty_line(field, frame, fit.start, number, fit.line_count)
  } else {
    indent = typesetting.indent_of(field, fit.start, number)
    typesetting.lines_take_all_they_can(field, frame, indent, above.end, fit.end)
    typesetting.lines_take_all_they_can(field, rest, indent, above.end, fit.end)
    if fit.end < field.items.size {
      typesetting.lines_take_all_they_can(
        field,
        rest,
        indent + endings.least_width(field),
        above.end,
        fit.end,
      )
    }
  }
}

proof fn line_above_is_excerpt(fit: Fit, field: Field, frame: Frame) {
  require is_excerpt(fit, field, frame) and fit.line_count > 1
  claim if can_end(field, frame, fit.start, fit.line_count - 1, fit.end) {
    any other: Fit {
      is_excerpt(other, field, frame)
        and other.start == fit.start
        and other.end == fit.end
        and other.line_count == fit.line_count - 1
        and other.height <= fit.height
    }
  }

  if can_end(field, frame, fit.start, fit.line_count - 1, fit.end) {
    height = height_of(field, frame, fit.start, fit.line_count - 1, fit.end)
    prove is_excerpt(Fit { ..fit, line_count: fit.line_count - 1, height }, field, frame)
  }
}
