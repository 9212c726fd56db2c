// When a row is refused, and what the refusal says. Only claims use these.

import ../rules { has_content, stacked_height }
import ../textcards { Card, Field, LayoutError }

pub spec fn is_acceptable(cards: [Card]) -> Bool {
  every card in cards {
    suits_row(card, cards[0]) and needed_height(cards) <= card.height
  }
}

// The error names the first card and field that are at fault, and the exact size that's needed.
pub spec fn explains(error: LayoutError, cards: [Card]) -> Bool {
  match error {
    :mismatched(e) => is_first_unsuited(e.card, cards) and not matches(cards[e.card], cards[0])
    :too_narrow(e) => is_first_unsuited(e.card, cards)
      and matches(cards[e.card], cards[0])
      and is_first_too_wide(e.field, cards[e.card])
      and e.needed_width == needed_width(cards[e.card].fields[e.field])
    :too_short(e) => e.needed_height == needed_height(cards)
      and every card in cards { suits_row(card, cards[0]) and card.height < e.needed_height }
  }
}

spec fn is_first_unsuited(at: Int, cards: [Card]) -> Bool {
  0 <= at < cards.size
    and not suits_row(cards[at], cards[0])
    and every earlier in 0..at { suits_row(cards[earlier], cards[0]) }
}

spec fn is_first_too_wide(index: Int, card: Card) -> Bool {
  0 <= index < card.fields.size
    and needed_width(card.fields[index]) > card.width
    and every earlier in 0..index { needed_width(card.fields[earlier]) <= card.width }
}

pub spec fn suits_row(card: Card, first: Card) -> Bool {
  matches(card, first) and every field in card.fields { needed_width(field) <= card.width }
}

spec fn matches(card: Card, first: Card) -> Bool {
  card.height == first.height
    and card.gap == first.gap
    and card.pins_last_field == first.pins_last_field
    and card.fields.size == first.fields.size
    and every index, field in card.fields { field.priority == first.fields[index].priority }
}

pub spec fn needed_width(field: Field) -> Int {
  field.ellipsis_width + (if field.link is some(link) { link.space_before + link.width } else { 0 })
}

// The height of one line of each field that has content on any card, with the gaps between them.
pub spec fn needed_height(cards: [Card]) -> Int {
  first = cards.first() else return 0
  stacked_height(
    range_list(0, first.fields.size).map(index => tallest_first_line(cards, index)),
    first.gap,
  )
}

// The field's greatest line height among the cards where it has content, or 0 if there are none.
pub spec fn tallest_first_line(cards: [Card], index: Int) -> Int {
  claim every card in cards {
    if card.fields.get(index) is some(field) and has_content(field) { result >= field.line_height }
  }

  claim result == 0 or any card in cards {
    card.fields.get(index) is some(field) and has_content(field) and result == field.line_height
  }

  last = cards.last() else return 0
  others = tallest_first_line(cards[..cards.size - 1], index)
  if last.fields.get(index) is some(field) and has_content(field) {
    max(others, field.line_height)
  } else {
    others
  }
}
