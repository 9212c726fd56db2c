// Which of a field's excerpts it should show. Only claims use these.

import ../layout/fitting { Fit }
import ../layout/wrapping { Frame }
import ../rules { frame_of, stops_short }
import ../textcards { Card, Field }
import ./typesetting { can_end, height_of }

// The field can be set this way, given the height.
pub spec fn is_excerpt(fit: Fit, field: Field, frame: Frame) -> Bool {
  opaque

  fit.start == 0
    and can_end(field, frame, fit.start, fit.line_count, fit.end)
    and fit.height == height_of(field, frame, fit.start, fit.line_count, fit.end)
}

pub spec fn is_better(a: Fit, b: Fit, _field: Field) -> Bool {
  a.start < b.start or (a.start == b.start and a.end > b.end)
}

// `a` is better, or shows the same and comes nearer to a minimum that `b` stops short of.
pub spec fn improves_on(a: Fit, b: Fit, field: Field, frame: Frame) -> Bool {
  if a.start != b.start or a.end != b.end { return is_better(a, b, field) }
  a.line_count > b.line_count and stops_short(field, frame, b.line_count, b.end)
}

pub spec fn is_allowed(fit: Fit, field: Field, room: Int, allows_optional: Bool) -> Bool {
  fit.height <= room and (fit.line_count <= field.min_lines or allows_optional)
}

// No excerpt that's allowed improves on `fit`.
pub spec fn is_unbeaten(
  fit: Fit,
  field: Field,
  frame: Frame,
  room: Int,
  allows_optional: Bool,
) -> Bool {
  opaque

  every other: Fit {
    if is_excerpt(other, field, frame) and is_allowed(other, field, room, allows_optional) {
      not improves_on(other, fit, field, frame)
    }
  }
}

// With one line fewer, the field would either show less or stop short of its minimum.
pub spec fn needs_last_line(fit: Fit, field: Field, frame: Frame) -> Bool {
  opaque

  not can_end(field, frame, fit.start, fit.line_count - 1, fit.end)
    or stops_short(field, frame, fit.line_count - 1, fit.end)
}

pub spec fn is_best(
  fit: Fit,
  field: Field,
  frame: Frame,
  room: Int,
  allows_optional: Bool,
) -> Bool {
  opaque

  is_excerpt(fit, field, frame)
    and is_allowed(fit, field, room, allows_optional)
    and needs_last_line(fit, field, frame)
    and is_unbeaten(fit, field, frame, room, allows_optional)
}

// The field wouldn't pass on any of this height.
pub spec fn uses_all_of(height: Int, field: Field, frame: Frame, allows_optional: Bool) -> Bool {
  opaque

  every fit: Fit {
    if is_best(fit, field, frame, height, allows_optional) { fit.height == height }
  }
}

// On one of the cards, the field at `index` would use all of this height.
pub spec fn asks_for(height: Int, cards: [Card], index: Int, allows_optional: Bool) -> Bool {
  opaque

  any card in cards {
    card.fields.get(index) is some(field)
      and (uses_all_of(height, field, frame_of(card), false)
        or (allows_optional and uses_all_of(height, field, frame_of(card), true)))
  }
}
