// Compares a row's layout with a model that hands out room one step at a time. The rules alone
// wouldn't notice if spare room went to the wrong field.
import random
import ../textcards { Card }
import ./plain { Ways }
import ./random_cards { random_row, with_hits }

test "room is handed out as the model does" (seed: u64) {
  var rng = random.new(seed)
  for _ in 0..40 { compare(random_row(edit rng, 3)) }
}

test "with hits, room is handed out and excerpts are chosen as the model does" (seed: u64) {
  var rng = random.new(seed)
  for _ in 0..40 { compare(with_hits(edit rng, random_row(edit rng, 3))) }
}

fn compare(cards: [Card]) {
  row = textcards.lay_out_row(cards) catch _ { return }  // rules.tests covers refusals.
  ways = cards.map(card => plain.ways_of(card))
  shares = model_shares(cards, ways)
  for at, layouts in row {
    for index, layout in layouts {
      expect plain.excerpt_of(layout)
        == ways[at][index].choice(shares[index], may_have_optional(ways, shares, index))
    }
  }
}

data Offer { index: Size, is_optional: Bool, priority: Int, height: Int }

// Returns the height that each field gets, on all the cards alike.
fn model_shares(cards: [Card], ways: [List<Ways>]) -> List<Int> {
  indexes = List.filled_by(cards[0].fields.size, index => index)
  var shares = indexes.map(index => plain.first_line_height(cards, index))
  loop {
    spare = cards[0].height - plain.stacked(shares, cards[0].gap)
    offers = indexes.filter_map(index => {
      offer(ways, shares, spare, index, false) else offer(ways, shares, spare, index, true)
    })

    best = offers.min_by(one => (one.is_optional, -one.priority, one.height)) else return shares
    shares[best.index] = best.height
  }
}

// Returns the next height at which a field would change on any card, if there's room for it.
fn offer(ways: [List<Ways>], shares: [Int], spare: Int, index: Size, is_optional: Bool) -> Offer? {
  if is_optional and not may_have_optional(ways, shares, index) { return none }
  now = ways.map(card => card[index].choice(shares[index], is_optional))
  for height in shares[index] + 1..=shares[index] + spare {
    if ways.map(card => card[index].choice(height, is_optional)) != now {
      return Offer { index, is_optional, priority: ways[0][index].field.priority, height }
    }
  }

  none
}

fn may_have_optional(ways: [List<Ways>], shares: [Int], index: Size) -> Bool {
  for card in ways {
    for other, rival in card {
      if rival.field.priority <= card[index].field.priority { continue }

      // If the rival is held back itself, then whatever holds it back holds this field back too.
      if rival.lacks_lines(rival.choice(shares[other], true)) { return false }
    }
  }

  true
}
