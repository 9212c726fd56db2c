// Shows how the heights that a field asks for bear on what it shows.

part of asking

// The field at `index` would show no better for any height that its required lines could win, up to
// `room`.
pub spec fn has_nothing_to_win(
  height: Int,
  room: Int,
  cards: [Card],
  index: Int,
  allows_optional: Bool,
) -> Bool {
  every won in height + 1..=room {
    if asks_for(won, cards, index, false) { is_sated(height, won, cards, index, allows_optional) }
  }
}

pub proof fn best_uses_all_it_can(
  fit: Fit,
  field: Field,
  frame: Frame,
  room: Int,
  allows_optional: Bool,
) {
  require is_best(fit, field, frame, room, allows_optional)
  claim fit.height <= room and uses_all_of(fit.height, field, frame, allows_optional)
  claim every height in fit.height + 1..=room {
    not uses_all_of(height, field, frame, allows_optional)
  }

  prove every other: Fit {
    if is_best(other, field, frame, fit.height, allows_optional) { other == fit }
  } by {
    best_is_unique(other, fit, field, frame, fit.height, room, allows_optional)
  }
}

// Room that a field has no use for wouldn't change what it shows.
pub proof fn best_stays_best(
  fit: Fit,
  field: Field,
  frame: Frame,
  less: Int,
  more: Int,
  allows_optional: Bool,
) {
  require is_best(fit, field, frame, less, allows_optional) and less <= more
  require every height in less + 1..=more { not uses_all_of(height, field, frame, allows_optional) }
  claim is_best(fit, field, frame, more, allows_optional)
  decreases more - less

  if more > less {
    best_stays_best(fit, field, frame, less, more - 1, allows_optional)
  }
}

// Room that a field could win with its required lines is no help, if it would show the same in it.
pub proof fn best_beats_required(
  fit: Fit,
  field: Field,
  frame: Frame,
  share: Int,
  room: Int,
  allows_optional: Bool,
) {
  require is_best(fit, field, frame, share, allows_optional)
  require every won in share + 1..=room {
    if uses_all_of(won, field, frame, false) {
      every height in share + 1..=won { not uses_all_of(height, field, frame, allows_optional) }
    }
  }

  claim is_unbeaten(fit, field, frame, room, false)
  decreases room - share

  if room > share {
    best_beats_required(fit, field, frame, share, room - 1, allows_optional)
    if uses_all_of(room, field, frame, false) {
      best_stays_best(fit, field, frame, share, room, allows_optional)
    }
  }
}

pub proof fn best_decides_minimum(fit: Fit, field: Field, frame: Frame, height: Int) {
  require is_best(fit, field, frame, height, true)
  claim is_below_minimum_at(height, field, frame) == rules.is_below_minimum(fit, field, frame)

  excerpts.only_one_is_best(fit, field, frame, height)
}

// No excerpt is shorter than its first line.
pub proof fn first_line_is_asked_for(cards: [Card], index: Int, allows_optional: Bool) {
  require cards.size > 0 and every card in cards { 0 <= index < card.fields.size }
  claim asks_for(tallest_first_line(cards, index), cards, index, allows_optional)
}

// A field that's below its minimum has no optional lines, so it takes them to change that.
pub proof fn minimum_stays(less: Int, more: Int, cards: [Card], index: Int) {
  require less <= more and has_nothing_to_win(less, more, cards, index, true)
  claim if is_below_minimum_in_row(more, cards, index) {
    is_below_minimum_in_row(less, cards, index)
  }

  prove every card in cards {
    every fit: Fit {
      if card.fields.get(index) is some(field)
          and is_best(fit, field, frame_of(card), more, true)
          and rules.is_below_minimum(fit, field, frame_of(card)) {
        is_best(fit, field, frame_of(card), less, true)
      }
    }
  } by {
    field = card.fields[index]
    best_uses_all_it_can(fit, field, frame_of(card), more, true)
    prove asks_for(fit.height, cards, index, false) and asks_for(fit.height, cards, index, true)
  }
}

// A field only gets past its minimum at a height that it asks for.
pub proof fn minimum_is_asked_for(height: Int, cards: [Card], index: Int) {
  require is_below_minimum_in_row(height - 1, cards, index)
    and not is_below_minimum_in_row(height, cards, index)
  claim asks_for(height, cards, index, true)
}
