// Compares a single card's layout with a model that hands out one line at a time. The rules alone
// wouldn't notice if spare room went to the wrong field.
import random
import ../textcards { Card, Field }
import ./plain
import ./random_cards { random_row }

test "lines are handed out as the model does" (seed: u64) {
  var rng = random.new(seed)
  for _ in 0..40 {
    // The model's lines are all one height. rules.tests covers tall items, and refusals.
    var card = copy random_row(edit rng, 1)[0]
    for edit field in card.fields {
      for edit item in field.items { item.height = none }
    }

    layouts = textcards.lay_out(card) catch _ { continue }
    counts = model_line_counts(card)
    for index, layout in layouts {
      expect layout.line_count == counts[index]
      expect layout.shown.end == shown_on(card, index, counts[index])
    }
  }
}

data Offer { index: Size, count: Int, is_optional: Bool, priority: Int, height: Int }

fn model_line_counts(card: Card) -> List<Int> {
  var counts = card.fields.map(field => if plain.has_content(field) { 1 } else { 0 })
  loop {
    offers =
      List.filled_by(counts.size, index => index).filter_map(index => offer(card, counts, index))
    best = offers.min_by(one => (one.is_optional, -one.priority, one.height)) else return counts
    counts[best.index] = best.count
  }
}

// Returns the next line count that a field could have, if the card and the rules allow it.
fn offer(card: Card, counts: [Int], index: Size) -> Offer? {
  field = card.fields[index]
  is_optional = not lacks_lines(card, counts, index)
  var count = counts[index] + 1
  if is_optional {
    for other, rival in card.fields {
      if rival.priority > field.priority and lacks_lines(card, counts, other) { return none }
    }

    while shown_on(card, index, count) == shown_on(card, index, counts[index]) {
      if count > field.items.size { return none }
      count += 1
    }
  }

  needed = used_height(card, counts) + (count - counts[index]) * field.line_height
  if needed > card.height or count > (field.max_lines else count) { return none }
  Offer { index, count, is_optional, priority: field.priority, height: count * field.line_height }
}

fn lacks_lines(card: Card, counts: [Int], index: Size) -> Bool {
  plain.lacks_lines(card, index, counts[index], shown_on(card, index, counts[index]))
}

fn shown_on(card: Card, index: Size, count: Int) -> Int {
  plain.most_shown(card.fields[index], card.width, count, Int.max_value())
    else panic("an ellipsis fits on one line")
}

fn used_height(card: Card, counts: [Int]) -> Int {
  var height = -card.gap
  for index, count in counts {
    if count > 0 { height += card.gap + count * card.fields[index].line_height }
  }

  height
}
