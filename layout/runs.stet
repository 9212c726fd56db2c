// Fills a line from any item in logarithmic time, however many items the line holds. Finding an
// excerpt tries every start, so taking them one at a time would be quadratic on a wide card.

part proofs/runs

import ../rules/typesetting { line_end, lines_take_all_they_can, share_line }
import ../shapes { Frame }
import ../textcards { Field, Length, max_length }
import ./wrapping { Line }

// For each item, a run of items that starts there and fits on a line. Where the two runs after an
// item are equally long, its own run takes in both. So their lengths are 1, 3, 7, 15 and so on, and
// a few of them add up to any distance.
pub type Runs { runs: List<Line> }

pub fn Runs.new(field: Field, frame: Frame) -> Runs {
  claim result.are_for(field)

  items = field.items
  var runs = List.filled_by(items.size, at => Line.empty(at, 0, field.line_height).extended(items))
  for at in reverse 0..items.size {
    invariant runs.size == items.size and every start, run in runs {
      run.start == start and start < run.end and is_run(run, field)
    }

    invariant every start in 0..at { runs[start].end == start + 1 }

    near = runs.get(at + 1) else continue
    far = runs.get(near.end) else continue
    if near.end - near.start != far.end - far.start { continue }
    half = joined(runs[at], near, field, frame, 0) else continue
    runs[at] = joined(half, far, field, frame, 0) else continue
  }

  Runs { runs }
}

// Returns what `wrapping.filled` would for a line that starts at `start`.
pub fn Runs.filled(self, start: Size, field: Field, frame: Frame, reserved: Length) -> Line {
  proved require @are_for(field) and start <= field.items.size
  proved require reserved <= frame.width and field.line_height <= frame.height
  claim result.start == start and result.end == line_end(field, frame, reserved, start, start)
  claim result.is_measured(field) and share_line(field, frame, reserved, start, result.end)

  items = field.items
  var line = Line.empty(start, 0, field.line_height)
  while line.end < items.size {
    decreases items.size - line.end

    single = Line.empty(line.end, 0, field.line_height).extended(items)
    line = joined(line, @runs[line.end], field, frame, reserved)
      else joined(line, single, field, frame, reserved)
      else break
  }

  proof lines_take_all_they_can(field, frame, reserved, start, line.end)
  line
}

// Returns the line with the run that follows it added, if it can take it.
inline fn joined(line: Line, run: Line, field: Field, frame: Frame, reserved: Length) -> Line? {
  proved require is_run(line, field)
    and is_run(run, field)
    and line.end == run.start
    and run.start < run.end
  claim (result is not none) == share_line(field, frame, reserved, line.start, run.end)
  claim if result is some(whole) {
    whole.start == line.start and whole.end == run.end and is_run(whole, field)
  }

  items = field.items
  if not line.is_empty() {
    proof typesetting.runs_add_up(field, line.start, line.end, run.end)
  }

  if not line.is_empty() and items[line.end - 1].ends_line { return none }
  space = if line.is_empty() { 0 } else { items[line.end - 1].space_after }
  width = line.width + space + run.width
  height = max(line.height, run.height)
  if reserved + width > frame.width or height > frame.height { return none }
  Line { ..line, end: run.end, width, height }
}
