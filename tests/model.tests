// Compares a row's layout with a model that hands out room one step at a time. The rules alone
// wouldn't notice if spare room went to the wrong field.
import random
import ../textcards { Card }
import ./plain
import ./random_cards { random_row }

test "room is handed out as the model does" (seed: u64) {
  var rng = random.new(seed)
  for _ in 0..40 {
    cards = random_row(edit rng, 3)
    row = textcards.lay_out_row(cards) catch _ { continue }  // rules.tests covers refusals.
    shares = model_shares(cards)
    for at, card in cards {
      for index, layout in row[at] {
        expect Ending {
          shown: layout.shown.end,
          line_count: layout.line_count,
          height: layout.height,
        } == best_ending(card, index, shares[index], may_have_optional(cards, shares, index))
      }
    }
  }
}

data Ending { shown: Int, line_count: Int, height: Int }
data Offer { index: Size, is_optional: Bool, priority: Int, height: Int }

// Returns the height that each field gets, on all the cards alike.
fn model_shares(cards: [Card]) -> List<Int> {
  indexes = List.filled_by(cards[0].fields.size, index => index)
  var shares = indexes.map(index => plain.first_line_height(cards, index))
  loop {
    offers = indexes.filter_map(index => {
      offer(cards, shares, index, false) else offer(cards, shares, index, true)
    })

    best = offers.min_by(one => (one.is_optional, -one.priority, one.height)) else return shares
    shares[best.index] = best.height
  }
}

// Returns the next height at which a field would change on any card, if there's room for it.
fn offer(cards: [Card], shares: [Int], index: Size, is_optional: Bool) -> Offer? {
  if is_optional and not may_have_optional(cards, shares, index) { return none }
  spare = cards[0].height - plain.stacked(shares, cards[0].gap)
  now = cards.map(card => best_ending(card, index, shares[index], is_optional))
  for height in shares[index] + 1..=shares[index] + spare {
    if cards.map(card => best_ending(card, index, height, is_optional)) != now {
      return Offer { index, is_optional, priority: cards[0].fields[index].priority, height }
    }
  }

  none
}

fn may_have_optional(cards: [Card], shares: [Int], index: Size) -> Bool {
  for card in cards {
    for other, rival in card.fields {
      if rival.priority <= card.fields[index].priority { continue }
      ending = best_ending(card, other, shares[other], false)
      if plain.lacks_lines(card, other, ending.line_count, ending.shown) { return false }
    }
  }

  true
}

fn best_ending(card: Card, index: Size, room: Int, allows_optional: Bool) -> Ending {
  field = card.fields[index]
  allowed = if allows_optional { field.max_lines else Int.max_value() } else { field.min_lines }
  shown = plain.most_shown(field, card, allowed, room) else panic("an ellipsis fits on one line")
  var heights = plain.line_heights(field, shown, card) else panic("the field can end there")

  // A field reaches its minimum by moving its ellipsis down to the line where the next item
  // belongs.
  if plain.lacks_lines(card, index, heights.size, shown)
      and plain.line_count_through(field, shown, card) > heights.size
      and heights.sum() + field.line_height <= room {
    heights.push(field.line_height)
  }

  Ending { shown, line_count: heights.size, height: heights.sum() }
}
