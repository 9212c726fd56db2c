// Draws cards whose sizes are small and close together, so that most of them cut something, and
// exact fits and ties are common.
import random { Rng }
import ../textcards { Card, Field, Item, ItemRange, Length, Link }

// Returns up to `most_cards` cards that can be aligned. The row may be too short or too narrow.
pub fn random_row(edit rng: Rng, most_cards: Int) -> List<Card> {
  height = rng.below(36)
  gap = rng.below(3)
  pins_last_field = rng.below(2) == 0
  priorities = List.filled_by(rng.below(5), _ => rng.below(3) - 1)
  List.filled_by(1 + rng.below(most_cards), _ => {
    fields = priorities.map(priority => random_field(edit rng, priority))
    Card { width: 6 + rng.below(10), height, gap, fields, pins_last_field }
  })
}

// Returns the row with a hit in most of its fields.
pub fn with_hits(edit rng: Rng, take cards: List<Card>) -> List<Card> {
  for edit card in cards {
    for edit field in card.fields {
      if field.items.is_empty() or rng.below(4) == 0 { continue }
      start = rng.below(field.items.size)
      longest = if rng.below(2) == 0 { 1 } else { field.items.size - start }
      field.hit = ItemRange { start, end: start + 1 + rng.below(longest) }
    }
  }

  cards
}

// Returns a crowded row with hits, short lines and many tall items, so that a field's better
// excerpt is often a shorter one.
pub fn picture_row(edit rng: Rng) -> List<Card> {
  priorities = List.filled_by(1 + rng.below(5), _ => rng.below(4))
  height = priorities.size + rng.below(4 * priorities.size + 4)
  cards = List.filled_by(1 + rng.below(4) / 3, _ => {
    Card {
      width: 10,
      height,
      fields: priorities.map(priority => picture_field(edit rng, priority)),
    }
  })

  var row = with_hits(edit rng, cards)
  for edit field in row[0].fields {
    if rng.below(8) == 0 { field = needing_optional_lines(field.priority, height) }
  }

  row
}

// On a card that's 10 wide, this field shows its hit on one line or on three, but never on the two
// of its minimum. Fields that are drawn at random are seldom like that.
fn needing_optional_lines(priority: Int, card_height: Length) -> Field {
  wide = Item { width: 10 }
  items: List<Item> = [wide, wide, Item { width: 2 }, Item { width: 2, height: card_height }]
  hit = ItemRange { start: 2, end: 3 }
  Field { items, line_height: 1, ellipsis_width: 1, priority, min_lines: 2, hit }
}

fn picture_field(edit rng: Rng, priority: Int) -> Field {
  items = List.filled_by(4 + rng.below(5), _ => Item {
    width: 2 + rng.below(9),
    height: if rng.below(3) == 0 { 3 + rng.below(5) } else { none },
  })

  line_height = 1 + rng.below(6) / 5
  Field { ..random_field(edit rng, priority), items, line_height }
}

fn random_field(edit rng: Rng, priority: Int) -> Field {
  min_lines = 1 + rng.below(3)
  link = Link {
    width: rng.below(5),
    space_before: rng.below(2),
    visibility: if rng.below(2) == 0 { :always } else { :when_cut },
  }

  Field {
    items: List.filled_by(rng.below(14), _ => random_item(edit rng)),
    line_height: 1 + rng.below(4),
    ellipsis_width: rng.below(3),
    link: if rng.below(2) == 0 { link } else { none },
    priority,
    min_lines,
    max_lines: if rng.below(4) == 0 { min_lines + rng.below(3) } else { none },
  }
}

fn random_item(edit rng: Rng) -> Item {
  Item {
    width: if rng.below(12) == 0 { rng.below(18) } else { rng.below(7) },
    space_after: rng.below(3),
    height: if rng.below(8) == 0 { rng.below(12) } else { none },
    ends_line: rng.below(12) == 0,
  }
}
