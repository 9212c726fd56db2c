// Finds the best excerpt of a field that has a hit, among those that start after its first item.
// Every start is tried, since an earlier one can be shorter, by putting two tall items on one line.

part proofs/excerpting

import ../rules
import ../rules/excerpts { is_excerpt, later_ending_is_no_shorter, needs_last_line }
import ../rules/typesetting { can_end, height_of, line_end, line_start, line_top, run_height }
import ../shapes { Fit, Frame }
import ../textcards { Field, ItemRange }
import ./comparing { Limits, is_best_from, is_within }
import ./endings
import ./runs { Runs }
import ./wrapping { Line }

// Some whole lines, the last of which stops before the item at `end`.
data Block { end: Size, line_count: Size, height: Int }

// For each item, the line that would start with it, and a block of lines that would. The blocks
// grow as the runs of `Runs` do, so a few of them add up to any number of lines.
pub type Finder { frame: Frame, runs: Runs, lines: List<Line>, blocks: List<Block> }

pub fn Finder.new(field: Field, frame: Frame) -> Finder {
  proved require field.line_height <= frame.height and endings.least_width(field) <= frame.width
  claim result.is_for(field, frame)

  runs = Runs(field, frame)
  lines = List.filled_by(field.items.size + 1, start => runs.filled(start, field, frame, 0))
  var blocks = lines.map(line => Block.of_line(line))
  for at, line in reverse lines {
    invariant blocks.size == lines.size
      and every start, block in blocks { block.starts_at(start, field, frame) }

    near = blocks[line.end]
    far = blocks[near.end]
    if line.is_empty() or lines[near.end].is_empty() or near.line_count != far.line_count {
      continue
    }

    height = near.height.checked_add(far.height)?.checked_add(line.height) else continue
    proof blocks_add_up(field, frame, line.end, near.line_count, far.line_count)
    proof blocks_add_up(field, frame, at, 1, near.line_count + far.line_count)
    blocks[at] = Block { end: far.end, line_count: 1 + near.line_count + far.line_count, height }
  }

  Finder { frame, runs, lines, blocks }
}

fn Block.of_line(line: Line) -> Block {
  Block { end: line.end, line_count: 1, height: line.height }
}

// Returns the best excerpt, given the best of those that start at the first item.
pub fn Finder.best_fit(self, opening: Fit, field: Field, hit: ItemRange, limits: Limits) -> Fit {
  proved require @is_for(field, @frame) and field.hit == hit and limits.suit(field)
  proved require opening.start == 0 and needs_last_line(opening, field, @frame)
  proved require is_best_from(0, 1, opening, field, @frame, limits)
  claim is_best_from(0, hit.start + 1, result, field, @frame, limits)
  claim needs_last_line(result, field, @frame)

  var best = opening
  for start in 1..hit.start + 1 {
    invariant best.start < start and (best.start > 0 or best == opening)
    invariant is_best_from(0, start, best, field, @frame, limits)

    if best.end >= hit.end { break }
    fit = @furthest(start, field, limits) else continue
    if comparing.is_better(fit, best, hit) { best = fit }
  }

  if best.start == 0 { best } else { @unpadded(best, field) }
}

// Gives up any lines that neither show more nor bring the field nearer to its minimum.
fn Finder.unpadded(self, padded: Fit, field: Field) -> Fit {
  proved require @is_for(field, @frame) and is_excerpt(padded, field, @frame) and padded.start > 0
  claim can_replace(result, padded, field, @frame) and needs_last_line(result, field, @frame)

  var fit = padded
  while fit.line_count > 1 {
    decreases fit.line_count

    // Only the line count and the height ever change.
    invariant can_replace(fit, padded, field, @frame)

    proof line_above_is_excerpt(fit, field, @frame)
    limits = Limits { line_count: fit.line_count - 1, height: fit.height }
    shorter = @furthest(fit.start, field, limits) else break
    proof later_ending_is_no_shorter(shorter, fit, field, @frame)
    if shorter.end < fit.end or comparing.is_cut_below_minimum(shorter, field, @frame) { break }
    fit = shorter
  }

  fit
}

// Returns the excerpt from `start` that ends latest, or none if its ellipses and link don't fit.
fn Finder.furthest(self, start: Size, field: Field, limits: Limits) -> Fit? {
  proved require @is_for(field, @frame) and limits.suit(field)
  proved require 0 < start <= (field.hit?.start else 0)
  claim if result is some(fit) {
    fit.start == start and is_best_from(start, start + 1, fit, field, @frame, limits)
  } else {
    every other: Fit {
      not (other.start == start and limits.allow(other, field, @frame))
    }
  }

  above = @lines_above_last(start, field, limits)
  frame = Frame { ..@frame, height: min(@frame.height, limits.height - above.height) }
  indent = wrapping.indent(field, start, above.line_count)

  // The rest of the field may fit where less of it wouldn't fit with an ellipsis.
  var last = @runs.filled(above.end, field, frame, indent)
  prove every other: Fit {
    if other.start == start and limits.allow(other, field, @frame) {
      ends_by(other, above.line_count, field, @frame, frame)
    }
  } by {
    last_line_is_bounded(other, above, field, @frame, frame, limits)
  }

  if indent + endings.width_as_last(field, start, last) > frame.width {
    reserved = indent + endings.least_width(field)
    if reserved > frame.width { return none }
    last = @runs.filled(above.end, field, frame, reserved)
  }

  proof typesetting.lines_take_all_they_can(field, @frame, indent, above.end, last.end)
  Fit { start, end: last.end, line_count: above.line_count + 1, height: above.height + last.height }
}

// Returns as many whole lines from `start` as leave room for one more.
fn Finder.lines_above_last(self, start: Size, field: Field, limits: Limits) -> Block {
  proved require @is_for(field, @frame) and limits.suit(field) and 0 < start < field.items.size
  claim result.leaves_a_line(start, field, @frame, limits)
    and result.is_longest(start, field, @frame, limits)

  nothing = Block { end: start, line_count: 0, height: 0 }
  room = Limits { line_count: limits.line_count - 1, height: limits.height - field.line_height }
  first_line = @runs.filled(start, field, @frame, field.ellipsis_width)
  var above = nothing.joined(Block.of_line(first_line), room) else return nothing
  while not @lines[above.end].is_empty() {
    decreases field.items.size - above.end
    invariant above.line_count > 0 and above.leaves_a_line(start, field, @frame, limits)

    proof block_continues(field, @frame, start, above.line_count, @blocks[above.end].line_count)
    above = above.joined(@blocks[above.end], room)
      else above.joined(Block.of_line(@lines[above.end]), room)
      else break
  }

  above
}

// Returns the block with the one that follows it added, if that keeps within `limits`.
fn Block.joined(self, next: Block, limits: Limits) -> Block? {
  line_count = @line_count + next.line_count
  if line_count > limits.line_count or next.height > limits.height - @height { return none }
  Block { end: next.end, line_count, height: @height + next.height }
}
