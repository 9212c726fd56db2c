// Compares an excerpt with another, and with what its field may and must have.

part proofs/comparing

import ../rules/excerpts { improves_on, is_excerpt }
import ../shapes { Fit, Frame }
import ../textcards { Field, ItemRange }
import ./wrapping

// The most that an excerpt may take.
pub data Limits { line_count: Int, height: Int }

// `a` shows more of the hit, or else starts earlier, or else ends later.
pub fn is_better(a: Fit, b: Fit, hit: ItemRange) -> Bool {
  (count_within(a, hit), -a.start, a.end) > (count_within(b, hit), -b.start, b.end)
}

fn count_within(fit: Fit, range: ItemRange) -> Int {
  max(min(fit.end, range.end) - max(fit.start, range.start), 0)
}

// The field has fewer lines than its minimum, and a next item that the card could hold.
pub fn is_cut_below_minimum(fit: Fit, field: Field, frame: Frame) -> Bool {
  fit.line_count < field.min_lines
    and field.items.get(fit.end) is some(next)
    and wrapping.can_hold(frame, next)
}
