// Finds the best excerpt of a field that has a hit, among those that start after its first item.
// Every start is tried, since an earlier one can be shorter, by putting two tall items on one line.

import ../textcards { Field, ItemRange }
import ./fitting { Fit }
import ./runs { Runs }
import ./wrapping { Frame, Line }

// The most that an excerpt may take.
pub data Limits { line_count: Int, height: Int }

// Some whole lines, the last of which stops before the item at `end`.
data Block { end: Size, line_count: Size, height: Int }

// For each item, the line that would start with it, and a block of lines that would. The blocks
// grow as the runs of `Runs` do, so a few of them add up to any number of lines.
pub type Finder { frame: Frame, runs: Runs, lines: List<Line>, blocks: List<Block> }

pub fn Finder.new(field: Field, frame: Frame) -> Finder {
  runs = Runs(field, frame)
  lines = List.filled_by(field.items.size + 1, start => runs.filled(start, field, frame, 0))
  Finder { frame, runs, blocks: blocks_of(lines), lines }
}

fn blocks_of(lines: [Line]) -> List<Block> {
  var blocks = lines.map(line => Block.of_line(line))
  for at, line in reverse lines {
    near = blocks[line.end]
    far = blocks[near.end]
    if line.is_empty() or lines[near.end].is_empty() or near.line_count != far.line_count {
      continue
    }

    height = near.height.checked_add(far.height)?.checked_add(line.height) else continue
    blocks[at] = Block { end: far.end, line_count: 1 + near.line_count + far.line_count, height }
  }

  blocks
}

fn Block.of_line(line: Line) -> Block {
  Block { end: line.end, line_count: 1, height: line.height }
}

// Returns the best excerpt, given the best of those that start at the first item.
pub fn Finder.best_fit(self, opening: Fit, field: Field, hit: ItemRange, limits: Limits) -> Fit {
  var best = opening
  for start in 1..hit.start + 1 {
    if best.end >= hit.end { break }
    fit = @furthest(start, field, limits) else continue
    if fit.is_better_than(best, hit) { best = fit }
  }

  if best.start == 0 { best } else { @unpadded(best, field) }
}

// Gives up any lines that neither show more nor bring the field nearer to its minimum.
fn Finder.unpadded(self, padded: Fit, field: Field) -> Fit {
  var fit = padded
  while fit.line_count > 1 {
    limits = Limits { line_count: fit.line_count - 1, height: fit.height }
    shorter = @furthest(fit.start, field, limits) else break
    if shorter.end < fit.end or shorter.stops_short(field, @frame) { break }
    fit = shorter
  }

  fit
}

// Returns the excerpt from `start` that ends latest, or none if its ellipses and link don't fit.
fn Finder.furthest(self, start: Size, field: Field, limits: Limits) -> Fit? {
  above = @lines_above_last(start, field, limits)
  frame = Frame { ..@frame, height: min(@frame.height, limits.height - above.height) }
  indent = wrapping.indent(field, start, above.line_count)

  // The rest of the field may fit where less of it wouldn't fit with an ellipsis.
  var last = @runs.filled(above.end, field, frame, indent)
  if indent + fitting.width_as_last(field, start, last) > frame.width {
    reserved = indent + fitting.least_width(field)
    if reserved > frame.width { return none }
    last = @runs.filled(above.end, field, frame, reserved)
  }

  Fit { start, end: last.end, line_count: above.line_count + 1, height: above.height + last.height }
}

// Returns as many whole lines from `start` as leave room for one more.
fn Finder.lines_above_last(self, start: Size, field: Field, limits: Limits) -> Block {
  nothing = Block { end: start, line_count: 0, height: 0 }
  room = Limits { line_count: limits.line_count - 1, height: limits.height - field.line_height }
  first_line = @runs.filled(start, field, @frame, field.ellipsis_width)
  var above = nothing.joined(Block.of_line(first_line), room) else return nothing
  while not @lines[above.end].is_empty() {
    above = above.joined(@blocks[above.end], room)
      else above.joined(Block.of_line(@lines[above.end]), room)
      else break
  }

  above
}

// Returns the block with the one that follows it added, if that keeps within `limits`.
fn Block.joined(self, next: Block, limits: Limits) -> Block? {
  line_count = @line_count + next.line_count
  if line_count > limits.line_count or next.height > limits.height - @height { return none }
  Block { end: next.end, line_count, height: @height + next.height }
}
