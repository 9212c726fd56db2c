// Which of a field's excerpts it should show. Only claims use these.

import ../rules { frame_of, is_cut_below_minimum }
import ../shapes { Fit, Frame }
import ../textcards { Card, Field }
import ./typesetting { can_end, height_of, line_start, lines_advance, nothing_follows_empty_line }

// The field can be set this way, given the height.
pub spec fn is_excerpt(fit: Fit, field: Field, frame: Frame) -> Bool {
  opaque

  fit.start <= (field.hit?.start else 0)
    and can_end(field, frame, fit.start, fit.line_count, fit.end)
    and fit.height == height_of(field, frame, fit.start, fit.line_count, fit.end)
}

// `a` shows more of the hit, or else starts earlier, or else ends later.
pub spec fn is_better(a: Fit, b: Fit, field: Field) -> Bool {
  if hit_count(a, field) != hit_count(b, field) { return hit_count(a, field) > hit_count(b, field) }
  a.start < b.start or (a.start == b.start and a.end > b.end)
}

spec fn hit_count(fit: Fit, field: Field) -> Int {
  hit = field.hit else return 0
  max(min(fit.end, hit.end) - max(fit.start, hit.start), 0)
}

// `a` is better, or shows the same and comes nearer to a minimum that `b` is cut below.
pub spec fn improves_on(a: Fit, b: Fit, field: Field, frame: Frame) -> Bool {
  if a.start != b.start or a.end != b.end { return is_better(a, b, field) }
  a.line_count > b.line_count and is_cut_below_minimum(field, frame, b.line_count, b.end)
}

pub spec fn is_allowed(fit: Fit, field: Field, room: Int, allows_optional: Bool) -> Bool {
  fit.height <= room and (fit.line_count <= field.min_lines or allows_optional)
}

// No excerpt that's allowed improves on `fit`.
pub spec fn is_unbeaten(
  fit: Fit,
  field: Field,
  frame: Frame,
  room: Int,
  allows_optional: Bool,
) -> Bool {
  opaque

  every other: Fit {
    if is_excerpt(other, field, frame) and is_allowed(other, field, room, allows_optional) {
      not improves_on(other, fit, field, frame)
    }
  }
}

// With one line fewer, the field would either show less or be cut below its minimum.
pub spec fn needs_last_line(fit: Fit, field: Field, frame: Frame) -> Bool {
  opaque

  not can_end(field, frame, fit.start, fit.line_count - 1, fit.end)
    or is_cut_below_minimum(field, frame, fit.line_count - 1, fit.end)
}

pub spec fn is_best(
  fit: Fit,
  field: Field,
  frame: Frame,
  room: Int,
  allows_optional: Bool,
) -> Bool {
  opaque

  is_excerpt(fit, field, frame)
    and is_allowed(fit, field, room, allows_optional)
    and needs_last_line(fit, field, frame)
    and is_unbeaten(fit, field, frame, room, allows_optional)
}

// The field wouldn't pass on any of this height.
pub spec fn uses_all_of(height: Int, field: Field, frame: Frame, allows_optional: Bool) -> Bool {
  opaque

  every fit: Fit {
    if is_best(fit, field, frame, height, allows_optional) { fit.height == height }
  }
}

// On one of the cards, the field at `index` would use all of this height.
pub spec fn asks_for(height: Int, cards: [Card], index: Int, allows_optional: Bool) -> Bool {
  opaque

  any card in cards {
    card.fields.get(index) is some(field)
      and uses_all_of(height, field, frame_of(card), allows_optional)
  }
}

// The field at `index` has no use for more than `height` of `room`.
pub spec fn is_sated(
  height: Int,
  room: Int,
  cards: [Card],
  index: Int,
  allows_optional: Bool,
) -> Bool {
  every more in height + 1..=room { not asks_for(more, cards, index, allows_optional) }
}

// The field at `index` would show no better for any height that its required lines could win, up to
// `room`.
pub spec fn has_nothing_to_win(
  height: Int,
  room: Int,
  cards: [Card],
  index: Int,
  allows_optional: Bool,
) -> Bool {
  every won in height + 1..=room {
    if asks_for(won, cards, index, false) { is_sated(height, won, cards, index, allows_optional) }
  }
}

// On one of the cards, the field at `index` is below its minimum at this height.
pub spec fn is_below_minimum_in_row(height: Int, cards: [Card], index: Int) -> Bool {
  opaque

  any card in cards {
    card.fields.get(index) is some(field) and is_below_minimum_at(height, field, frame_of(card))
  }
}

// The best excerpt that this height holds is below the minimum, even if it may have optional lines.
pub spec fn is_below_minimum_at(height: Int, field: Field, frame: Frame) -> Bool {
  opaque

  any fit: Fit {
    is_best(fit, field, frame, height, true) and rules.is_below_minimum(fit, field, frame)
  }
}

// Of two excerpts with one start, the one that ends further on is no shorter.
pub proof fn later_ending_is_no_shorter(a: Fit, b: Fit, field: Field, frame: Frame) {
  require is_excerpt(a, field, frame) and is_excerpt(b, field, frame) and a.start == b.start
  require a.line_count < b.line_count
  claim a.end <= b.end and a.height <= b.height
  claim if a.end == b.end { can_end(field, frame, b.start, b.line_count - 1, b.end) }

  from = line_start(field, frame, a.start, a.line_count - 1)
  typesetting.runs_grow_taller(field, from, a.end, line_start(field, frame, a.start, a.line_count))
  if a.line_count < b.line_count - 1 {
    lines_advance(field, frame, a.start, a.line_count, b.line_count - 2)
  }
}

// The best excerpt in some room is the only best one in any less room that holds it.
pub proof fn best_is_unique(
  a: Fit,
  b: Fit,
  field: Field,
  frame: Frame,
  less: Int,
  more: Int,
  allows_optional: Bool,
) {
  require is_best(a, field, frame, less, allows_optional)
    and is_best(b, field, frame, more, allows_optional)
  require b.height <= less <= more
  claim a == b

  if a.line_count < b.line_count { later_ending_is_no_shorter(a, b, field, frame) }
  if b.line_count < a.line_count { later_ending_is_no_shorter(b, a, field, frame) }
}

pub proof fn best_uses_all_it_can(
  fit: Fit,
  field: Field,
  frame: Frame,
  room: Int,
  allows_optional: Bool,
) {
  require is_best(fit, field, frame, room, allows_optional)
  claim fit.height <= room and uses_all_of(fit.height, field, frame, allows_optional)
  claim every height in fit.height + 1..=room {
    not uses_all_of(height, field, frame, allows_optional)
  }

  prove every other: Fit {
    if is_best(other, field, frame, fit.height, allows_optional) { other == fit }
  } by {
    best_is_unique(other, fit, field, frame, fit.height, room, allows_optional)
  }
}

// If a line above the last were blank, the last wouldn't be needed.
pub proof fn no_line_is_blank(fit: Fit, field: Field, frame: Frame, number: Int) {
  require is_excerpt(fit, field, frame) and needs_last_line(fit, field, frame)
  require 0 <= number < fit.line_count - 1
  claim (number == 0 and fit.start > 0)
    or line_start(field, frame, fit.start, number) < line_start(field, frame, fit.start, number + 1)

  if (number > 0 or fit.start == 0)
      and line_start(field, frame, fit.start, number)
        == line_start(field, frame, fit.start, number + 1) {
    nothing_follows_empty_line(field, frame, fit.start, number, fit.line_count - 2)
  }
}

pub proof fn only_one_is_best(fit: Fit, field: Field, frame: Frame, room: Int) {
  require is_best(fit, field, frame, room, true)
  claim every other: Fit {
    if is_best(other, field, frame, room, true) { other == fit }
  } by {
    best_is_unique(other, fit, field, frame, room, room, true)
  }
}

// Room that a field has no use for wouldn't change what it shows.
pub proof fn best_stays_best(
  fit: Fit,
  field: Field,
  frame: Frame,
  less: Int,
  more: Int,
  allows_optional: Bool,
) {
  require is_best(fit, field, frame, less, allows_optional) and less <= more
  require every height in less + 1..=more { not uses_all_of(height, field, frame, allows_optional) }
  claim is_best(fit, field, frame, more, allows_optional)
  decreases more - less

  if more > less {
    best_stays_best(fit, field, frame, less, more - 1, allows_optional)
  }
}

// Room that a field could win with its required lines is no help, if it would show the same in it.
pub proof fn best_beats_required(
  fit: Fit,
  field: Field,
  frame: Frame,
  share: Int,
  room: Int,
  allows_optional: Bool,
) {
  require is_best(fit, field, frame, share, allows_optional)
  require every won in share + 1..=room {
    if uses_all_of(won, field, frame, false) {
      every height in share + 1..=won { not uses_all_of(height, field, frame, allows_optional) }
    }
  }

  claim is_unbeaten(fit, field, frame, room, false)
  decreases room - share

  if room > share {
    best_beats_required(fit, field, frame, share, room - 1, allows_optional)
    if uses_all_of(room, field, frame, false) {
      best_stays_best(fit, field, frame, share, room, allows_optional)
    }
  }
}
