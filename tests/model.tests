// Compares a row's layout with a model that hands out room one step at a time. The rules alone
// wouldn't notice if spare room went to the wrong field.
import random
import ../textcards { Card }
import ./plain { Ways }
import ./random_cards { picture_row, random_row, with_hits }

test "room is handed out as the model does" (seed: u64) {
  var rng = random.new(seed)
  for _ in 0..40 { compare(random_row(edit rng, 3)) }
}

test "with hits, room is handed out and excerpts are chosen as the model does" (seed: u64) {
  var rng = random.new(seed)
  for _ in 0..40 { compare(with_hits(edit rng, random_row(edit rng, 3))) }
}

test "with pictures, room is given up and passed on as the model does" (seed: u64) {
  var rng = random.new(seed)
  for _ in 0..40 { compare(picture_row(edit rng)) }
}

fn compare(cards: [Card]) {
  row = textcards.lay_out_row(cards) catch _ { return }  // rules.tests covers refusals.
  ways = cards.map(card => plain.ways_of(card))
  shares = model_shares(cards, ways)
  for at, layouts in row {
    for index, layout in layouts {
      expect plain.excerpt_of(layout)
        == ways[at][index].choice(shares[index], may_have_optional(ways, shares, index))
    }
  }
}

// Returns the height that each field gets, on all the cards alike.
fn model_shares(cards: [Card], ways: [List<Ways>]) -> List<Int> {
  indexes = List.filled_by(cards[0].fields.size, index => Size(index))
  var held = indexes.map(index => plain.tallest_first_line(cards, index)), waiting = copy indexes
  loop {
    shares = grown(ways, grown(ways, held, waiting, false), indexes, true)
    is_all_used = indexes.all(index => {
      used(ways, index, shares[index], may_have_optional(ways, shares, index)) == shares[index]
    })

    if is_all_used { return shares }

    // Room is given up only by leave of the more important fields, so they keep their minimums.
    for index in indexes.filter(index => not waiting.has(index)) {
      while is_below_minimum_in_row(ways, held, index) { held[index] += 1 }
    }

    while not waiting.is_empty() and may_have_optional(ways, held, most_important(ways, waiting)) {
      priority = priority_of(ways, most_important(ways, waiting))
      tier = waiting.filter(index => priority_of(ways, index) == priority)
      waiting.retain(index => not tier.has(index))
      held = after_giving_up(ways, grown(ways, held, tier, false), tier)
    }
  }
}

// Equally important fields give up what they don't use, and it's offered to them in order.
fn after_giving_up(ways: [List<Ways>], take shares: List<Int>, tier: [Size]) -> List<Int> {
  for index in tier { shares[index] = used(ways, index, shares[index], true) }
  for index in tier {
    won = grown(ways, shares, [index], false)[index]
    shares[index] = used(ways, index, won, true)
  }

  shares
}

data Offer { index: Size, height: Int }

// Hands out one kind of line to some of the fields, a step at a time, for as long as any fits.
fn grown(
  ways: [List<Ways>],
  take shares: List<Int>,
  indexes: [Size],
  is_optional: Bool,
) -> List<Int> {
  card = ways[0].first()?.card else return shares
  loop {
    spare = card.height - plain.stacked(shares, card.gap)
    offers = indexes.filter_map(index => offer(ways, shares, spare, index, is_optional))
    best = offers.min_by(one => (-priority_of(ways, one.index), one.height)) else return shares
    shares[best.index] = best.height
  }
}

// Returns the next height at which a field would change on any card, if there's room for it.
fn offer(ways: [List<Ways>], shares: [Int], spare: Int, index: Size, is_optional: Bool) -> Offer? {
  if is_optional and not may_have_optional(ways, shares, index) { return none }
  now = ways.map(card => card[index].choice(shares[index], is_optional))
  for height in shares[index] + 1..=shares[index] + spare {
    if ways.map(card => card[index].choice(height, is_optional)) != now {
      return Offer { index, height }
    }
  }

  none
}

fn used(ways: [List<Ways>], index: Size, room: Int, allows_optional: Bool) -> Int {
  heights = ways.map(card => card[index].choice(room, allows_optional).height)
  heights.max() else panic("the row has a card")
}

fn priority_of(ways: [List<Ways>], index: Size) -> Int { ways[0][index].field.priority }

fn most_important(ways: [List<Ways>], indexes: [Size]) -> Size {
  indexes.max_by(index => priority_of(ways, index)) else panic("there's a field")
}

fn is_below_minimum_in_row(ways: [List<Ways>], shares: [Int], index: Size) -> Bool {
  ways.any(card => card[index].is_below_minimum(card[index].choice(shares[index], true)))
}

// If a rival is held back itself, then whatever holds it back holds this field back too.
fn may_have_optional(ways: [List<Ways>], shares: [Int], index: Size) -> Bool {
  for rival in 0..shares.size {
    if priority_of(ways, rival) > priority_of(ways, index)
        and is_below_minimum_in_row(ways, shares, rival) {
      return false
    }
  }

  true
}
