// Joins up what each stage of `lay_out_row` claims. If a row's shares were settled and each field
// shows its best, the row wastes no room, follows its priorities and keeps its hits in view.

import ../layout/aligning { can_align, has_room, shows_the_best }
import ../layout/placing
import ../layout/sharing { Shares }
import ../rules { fit_of, frame_of }
import ../rules/asking { asks_for, has_nothing_to_win, is_below_minimum_at, is_sated, uses_all_of }
import ../rules/excerpts { is_best }
import ../rules/hits
import ../rules/priorities { room_for_optional, room_for_required }
import ../rules/spare_room
import ../shapes { Fit }
import ../textcards { Card, FieldLayout }

// What each stage of `lay_out_row` says of its result.
pub spec fn is_made_from(row: [List<FieldLayout>], cards: [Card], shares: Shares) -> Bool {
  first = cards.first() else return false
  row.size == cards.size and shares.are_asked_for(cards) and every at, card in cards {
    can_align(card, first) and shows_the_best(row[at], card, shares)
  }
}

// A share is a height that some card asked for, so that card fills it.
proof fn shares_are_filled(row: [List<FieldLayout>], cards: [Card], shares: Shares) {
  require is_made_from(row, cards, shares)
  claim every index, height in shares.heights { spare_room.tallest(row, index) == height } by {
    allows_optional = cards[0].fields[index].priority >= shares.lowest_allowed()
    prove every at, layouts in row {
      index < layouts.size
        and layouts[index].height <= height
        and if uses_all_of(height, cards[at].fields[index], frame_of(cards[at]), allows_optional) {
          layouts[index].height == height
        }
    } by {
      asking.best_uses_all_it_can(
        fit_of(layouts[index]),
        cards[at].fields[index],
        frame_of(cards[at]),
        height,
        allows_optional,
      )
    }

    prove asks_for(height, cards, index, allows_optional)
  }
}

// Sharing holds a field back exactly if the caller can see a more important one that's below its
// minimum.
proof fn cutoff_has_cause(row: [List<FieldLayout>], cards: [Card], shares: Shares, priority: Int) {
  require is_made_from(row, cards, shares) and priority >= Int.min_value()
  claim spare_room.may_have_optional(priority, row, cards) == (priority >= shares.lowest_allowed())

  prove every at, card in cards {
    every index, field in card.fields {
      if field.priority >= shares.lowest_allowed() {
        is_below_minimum_at(shares.heights[index], field, frame_of(card))
          == rules.is_below_minimum(fit_of(row[at][index]), field, frame_of(card))
      }
    }
  } by {
    asking.best_decides_minimum(
      fit_of(row[at][index]),
      field,
      frame_of(card),
      shares.heights[index],
    )
  }
}

pub proof fn pads_no_field(row: [List<FieldLayout>], cards: [Card], shares: Shares) {
  require is_made_from(row, cards, shares)
  claim every at, card in cards { spare_room.pads_no_field(row[at], card) }
}

pub proof fn defers_to_minimums(row: [List<FieldLayout>], cards: [Card], shares: Shares) {
  require is_made_from(row, cards, shares)
  claim every at, card in cards {
    every other, rival in cards { rules.defers_to(row[at], card, row[other], rival) }
  }
}

// If `room` holds no more that a field asks for, it wouldn't help that field on any card.
proof fn sated_field_makes_most_of(
  row: [List<FieldLayout>],
  cards: [Card],
  shares: Shares,
  at: Int,
  index: Int,
  room: Int,
) {
  require is_made_from(row, cards, shares)
    and 0 <= at < cards.size
    and 0 <= index < shares.heights.size
  require shares.heights[index] <= room
  require is_sated(
    shares.heights[index],
    room,
    cards,
    index,
    cards[0].fields[index].priority >= shares.lowest_allowed(),
  )
  claim spare_room.makes_most_of(
    room,
    spare_room.may_have_optional(cards[at].fields[index].priority, row, cards),
    row[at][index],
    cards[at].fields[index],
    cards[at],
  )

  field = cards[at].fields[index]
  share = shares.heights[index]
  allows_optional = field.priority >= shares.lowest_allowed()
  cutoff_has_cause(row, cards, shares, field.priority)
  asking.best_stays_best(
    fit_of(row[at][index]),
    field,
    frame_of(cards[at]),
    share,
    room,
    allows_optional,
  )
}

proof fn nothing_to_win_is_unbeaten(
  fit: Fit,
  share: Int,
  room: Int,
  cards: [Card],
  at: Int,
  index: Int,
  allows_optional: Bool,
) {
  require 0 <= at < cards.size and 0 <= index < cards[at].fields.size
  require is_best(fit, cards[at].fields[index], frame_of(cards[at]), share, allows_optional)
  require has_nothing_to_win(share, room, cards, index, allows_optional)
  claim excerpts.is_unbeaten(fit, cards[at].fields[index], frame_of(cards[at]), room, false)

  asking.best_beats_required(
    fit,
    cards[at].fields[index],
    frame_of(cards[at]),
    share,
    room,
    allows_optional,
  )
}

pub proof fn keeps_hits_in_view(row: [List<FieldLayout>], cards: [Card]) {
  require spare_room.is_used(row, cards) and every card in cards { has_room(card) }
  claim hits.are_in_view(row, cards)

  prove every at, card in cards {
    every index, field in card.fields {
      hits.is_in_view(
        fit_of(row[at][index]),
        field,
        frame_of(card),
        spare_room.within_reach(row, card, index),
        spare_room.may_have_optional(field.priority, row, cards),
      )
    }
  } by {
    hits.best_is_in_view(
      fit_of(row[at][index]),
      field,
      frame_of(card),
      spare_room.within_reach(row, card, index),
      spare_room.may_have_optional(field.priority, row, cards),
    )
  }
}

pub proof fn wastes_no_room(row: [List<FieldLayout>], cards: [Card], shares: Shares, total: Int) {
  require is_made_from(row, cards, shares) and shares.are_settled(cards, total)
  require total
    == shares.heights.sum() + cards[0].height - rules.stacked_height(shares.heights, cards[0].gap)
  require every layouts in row {
    layouts.size == shares.heights.size and every index, layout in layouts {
      placing.is_where_asked(layout.top, index, shares.heights, cards[0])
    }
  }

  claim spare_room.is_used(row, cards) and spare_room.lies_where_asked(row, cards)

  heights = shares.heights
  left = total - heights.sum()
  shares_are_filled(row, cards, shares)

  prove every at, card in cards {
    every index, field in card.fields {
      spare_room.makes_most_of(
        heights[index] + left,
        spare_room.may_have_optional(field.priority, row, cards),
        row[at][index],
        field,
        card,
      )
    }
  } by {
    sated_field_makes_most_of(row, cards, shares, at, index, heights[index] + left)
  }
}

pub proof fn follows_priorities(
  row: [List<FieldLayout>],
  cards: [Card],
  shares: Shares,
  total: Int,
) {
  require is_made_from(row, cards, shares) and shares.follow_priorities(cards, total)
  require total
    == shares.heights.sum() + cards[0].height - rules.stacked_height(shares.heights, cards[0].gap)
  claim priorities.are_followed(row, cards)

  prove every owned: List<Int> {
    if shares.follow_priorities_with(owned, cards, total) {
      priorities.are_followed_with(owned, row, cards)
    }
  } by {
    follows_priorities_with(owned, row, cards, shares, total)
  }
}

proof fn follows_priorities_with(
  owned: [Int],
  row: [List<FieldLayout>],
  cards: [Card],
  shares: Shares,
  total: Int,
) {
  require is_made_from(row, cards, shares) and shares.follow_priorities_with(owned, cards, total)
  require total
    == shares.heights.sum() + cards[0].height - rules.stacked_height(shares.heights, cards[0].gap)
  claim priorities.are_followed_with(owned, row, cards)

  heights = shares.heights
  shares_are_filled(row, cards, shares)
  prove every at, card in cards {
    every index, field in card.fields {
      excerpts.is_unbeaten(
        fit_of(row[at][index]),
        field,
        frame_of(card),
        room_for_required(index, owned, cards, total),
        false,
      )
    }
  } by {
    room = room_for_required(index, owned, cards, total)
    allows_optional = field.priority >= shares.lowest_allowed()
    nothing_to_win_is_unbeaten(
      fit_of(row[at][index]),
      heights[index],
      room,
      cards,
      at,
      index,
      allows_optional,
    )
  }

  prove every at, card in cards {
    every index, field in card.fields {
      spare_room.makes_most_of(
        room_for_optional(index, owned, heights, cards, total),
        spare_room.may_have_optional(field.priority, row, cards),
        row[at][index],
        field,
        card,
      )
    }
  } by {
    room = room_for_optional(index, owned, heights, cards, total)
    sated_field_makes_most_of(row, cards, shares, at, index, room)
  }
}
