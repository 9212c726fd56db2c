// Which of a field's excerpts it should show. Only claims use these.

part proofs/excerpts

import ../rules { is_cut_below_minimum }
import ../shapes { Fit, Frame }
import ../textcards { Field }
import ./typesetting { can_end, height_of, line_start, lines_advance, nothing_follows_empty_line }

// The field can be set this way, given the height.
pub spec fn is_excerpt(fit: Fit, field: Field, frame: Frame) -> Bool {
  opaque

  fit.start <= (field.hit?.start else 0)
    and can_end(field, frame, fit.start, fit.line_count, fit.end)
    and fit.height == height_of(field, frame, fit.start, fit.line_count, fit.end)
}

// `a` shows more of the hit, or else starts earlier, or else ends later.
pub spec fn is_better(a: Fit, b: Fit, field: Field) -> Bool {
  if hit_count(a, field) != hit_count(b, field) { return hit_count(a, field) > hit_count(b, field) }
  a.start < b.start or (a.start == b.start and a.end > b.end)
}

spec fn hit_count(fit: Fit, field: Field) -> Int {
  hit = field.hit else return 0
  max(min(fit.end, hit.end) - max(fit.start, hit.start), 0)
}

// `a` is better, or shows the same and comes nearer to a minimum that `b` is cut below.
pub spec fn improves_on(a: Fit, b: Fit, field: Field, frame: Frame) -> Bool {
  if a.start != b.start or a.end != b.end { return is_better(a, b, field) }
  a.line_count > b.line_count and is_cut_below_minimum(field, frame, b.line_count, b.end)
}

pub spec fn is_allowed(fit: Fit, field: Field, room: Int, allows_optional: Bool) -> Bool {
  fit.height <= room and (fit.line_count <= field.min_lines or allows_optional)
}

// No excerpt that's allowed improves on `fit`.
pub spec fn is_unbeaten(
  fit: Fit,
  field: Field,
  frame: Frame,
  room: Int,
  allows_optional: Bool,
) -> Bool {
  opaque

  every other: Fit {
    if is_excerpt(other, field, frame) and is_allowed(other, field, room, allows_optional) {
      not improves_on(other, fit, field, frame)
    }
  }
}

// With one line fewer, the field would either show less or be cut below its minimum.
pub spec fn needs_last_line(fit: Fit, field: Field, frame: Frame) -> Bool {
  opaque

  not can_end(field, frame, fit.start, fit.line_count - 1, fit.end)
    or is_cut_below_minimum(field, frame, fit.line_count - 1, fit.end)
}

pub spec fn is_best(
  fit: Fit,
  field: Field,
  frame: Frame,
  room: Int,
  allows_optional: Bool,
) -> Bool {
  opaque

  is_excerpt(fit, field, frame)
    and is_allowed(fit, field, room, allows_optional)
    and needs_last_line(fit, field, frame)
    and is_unbeaten(fit, field, frame, room, allows_optional)
}
