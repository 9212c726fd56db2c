// Fills a line from any item in logarithmic time, however many items the line holds. Finding an
// excerpt tries every start, so taking them one at a time would be quadratic on a wide card.

import ../textcards { Field, Item, Length }
import ./wrapping { Frame, Line }

// For each item, a run of items that starts there and fits on a line. Where the two runs after an
// item are equally long, its own run takes in both. So their lengths are 1, 3, 7, 15 and so on, and
// a few of them add up to any distance.
pub type Runs { runs: List<Line> }

pub fn Runs.new(field: Field, frame: Frame) -> Runs {
  items = field.items
  var runs = List.filled_by(items.size, at => Line.empty(at, 0, field.line_height).extended(items))
  for at in reverse 0..items.size {
    near = runs.get(at + 1) else continue
    far = runs.get(near.end) else continue
    if near.end - near.start != far.end - far.start { continue }
    half = joined(runs[at], near, items, frame, 0) else continue
    runs[at] = joined(half, far, items, frame, 0) else continue
  }

  Runs { runs }
}

// Returns what `wrapping.filled` would for a line that starts at `start`.
pub fn Runs.filled(self, start: Size, field: Field, frame: Frame, reserved: Length) -> Line {
  items = field.items
  var line = Line.empty(start, 0, field.line_height)
  while line.end < items.size {
    single = Line.empty(line.end, 0, field.line_height).extended(items)
    line = joined(line, @runs[line.end], items, frame, reserved)
      else joined(line, single, items, frame, reserved)
      else break
  }

  line
}

// Returns the line with the run that follows it added, if it can take it.
inline fn joined(line: Line, run: Line, items: [Item], frame: Frame, reserved: Length) -> Line? {
  if not line.is_empty() and items[line.end - 1].ends_line { return none }
  space = if line.is_empty() { 0 } else { items[line.end - 1].space_after }
  width = line.width + space + run.width
  if reserved + width > frame.width or run.height > frame.height { return none }
  Line { ..line, end: run.end, width, height: max(line.height, run.height) }
}
