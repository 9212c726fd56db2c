// Breaks a field's items into lines, as if the card's height had no limit.

import ../rules { is_below_minimum }
import ../textcards { Field, Item, Length }

// Holds the items in start..end. `top` is measured from the top of the field.
pub data Line { start: Size, end: Size, top: Int, width: Int, height: Length }

pub fn Line.empty(start: Size, top: Int, line_height: Length) -> Line {
  Line { start, end: start, top, width: 0, height: line_height }
}

pub fn Line.is_empty(self) -> Bool { @start == @end }

pub fn Line.bottom(self) -> Int { @top + @height }

pub fn Line.moved_down(self, distance: Int) -> Line { Line { ..self, top: @top + distance } }

// Returns the line with the next item added, however wide that makes it.
pub fn Line.extended(self, items: [Item]) -> Line {
  item = items[@end]
  space = if @is_empty() { 0 } else { items[@end - 1].space_after }
  Line {
    ..self,
    end: @end + 1,
    width: @width + space + item.width,
    height: max(@height, item.height else @height),
  }
}

// Returns the line without the items from `end` on, which may make it less tall.
pub fn Line.cut_at(self, end: Size, field: Field) -> Line {
  require @start <= end
  claim result.start == @start and result.end == end and result.top == @top

  var part = Line.empty(@start, @top, field.line_height)
  while part.end < end { part = part.extended(field.items) }
  part
}

// Fills each line before it starts the next, and stops at the first item that's wider than `width`.
// If `max_lines` allows, an empty line comes last, so that an ellipsis or a link can have it.
pub fn wrap(field: Field, width: Length) -> List<Line> {
  claim is_wrapping(result, field)
  claim reaches_minimum(result, field, width)

  var lines = List<Line>(), next = Line.empty(0, 0, field.line_height)
  loop {
    invariant next.is_empty() and next.width == 0 and next.end <= field.items.size
    invariant every line in lines { line.end <= next.start }
    invariant if lines.is_empty() {
      next.start == 0
    } else {
      is_wrapping(lines, field) and next.start == lines[lines.size - 1].end
    }

    line = filled(next, field.items, width)
    lines.push(line)
    if line.is_empty() or lines.size == field.max_lines { return lines }
    next = Line.empty(line.end, line.bottom(), field.line_height)
  }
}

fn filled(empty: Line, items: [Item], width: Length) -> Line {
  proved require empty.is_empty() and empty.width == 0 and empty.end <= items.size
  claim result.start == empty.start and result.start <= result.end <= items.size
  claim if result.is_empty() and items.get(result.end) is some(next) { next.width > width }

  var line = empty
  while line.end < items.size {
    longer = line.extended(items)
    if longer.width > width { break }
    line = longer
    if items[line.end - 1].ends_line { break }
  }

  line
}

// The lines hold the field's first items, in order and with none left out.
pub spec fn is_wrapping(lines: [Line], field: Field) -> Bool {
  lines.size > 0
    and lines[0].start == 0
    and (every line in lines { line.start <= line.end <= field.items.size })
    and every index in 1..lines.size { lines[index].start == lines[index - 1].end }
}

// Wrapping didn't stop while the field was still below its minimum.
pub spec fn reaches_minimum(lines: [Line], field: Field, width: Int) -> Bool {
  last = lines.last() else return false
  (last.start == last.end or lines.size >= field.min_lines) and every index, line in lines {
    line.end <= last.end
      and if line.end == last.end { not is_below_minimum(field, width, index + 1, line.end) }
  }
}
