// Treats the same field on each card of a row as one, so that they all get the same share.

import ../rules
import ../rules/drawing
import ../rules/excerpts
import ../rules/refusals { first_line_height }
import ../rules/spare_room
import ../textcards { Card, Field, FieldLayout }
import ./fitting { Options }
import ./placing
import ./wrapping { Frame }

pub fn can_align(a: Card, b: Card) -> Bool {
  a.height == b.height
    and a.gap == b.gap
    and a.fields.size == b.fields.size
    and every index, field in a.fields { field.priority == b.fields[index].priority }
}

// Returns the height of each field's first line, which is always granted.
pub fn first_lines(cards: [Card]) -> List<Int> {
  claim result.size == cards[0].fields.size
  claim every index, height in result { height == first_line_height(cards, index) }

  var heights = List.filled(cards[0].fields.size, 0)
  for card in cards {
    for index, field in card.fields {
      heights[index] = max(heights[index], fitting.least_height(field))
    }
  }

  heights
}

// Says what each field can use, on all the cards together.
pub type Demands { pub readonly cards: [Card], options: List<List<Options>> }

pub fn Demands.new(cards: [Card]) -> Demands {
  Demands { cards, options: cards.map(card => options_of(card)) }
}

fn options_of(card: Card) -> List<Options> {
  proved require every field in card.fields { fitting.least_width(field) <= card.width }
  claim are_for(result, card)

  frame = Frame { width: card.width, height: card.height }
  card.fields.map(field => Options(field, frame))
}

pub fn Demands.priorities(self) -> List<Int> { @cards[0].fields.map(field => field.priority) }

// Returns how much of `room` the field at `index` would use.
pub fn Demands.height_used(self, index: Size, room: Int, allows_optional: Bool) -> Int {
  var height = 0
  for at, card in @cards {
    fit = @options[at][index].choose(card.fields[index], room, allows_optional)
    height = max(height, fit.height)
    if height == room { break }
  }

  height
}

// Returns whether `height` leaves the field below its minimum on any card, even if it may have
// optional lines.
pub fn Demands.is_below_minimum(self, index: Size, height: Int) -> Bool {
  for at, card in @cards {
    field = card.fields[index]
    options = @options[at][index]
    if options.is_below_minimum(field, options.choose(field, height, true)) { return true }
  }

  false
}

// Shows the best of each field that its share of the height allows, on the card at `at`. A field
// has optional lines only if its priority is at least `cutoff`.
pub fn Demands.place_card(
  self,
  at: Size,
  tops: [Int],
  heights: [Int],
  cutoff: Int,
) -> List<FieldLayout> {
  card = @cards[at]
  List.filled_by(card.fields.size, index => {
    field = card.fields[index]
    options = @options[at][index]
    fit = options.choose(field, heights[index], field.priority >= cutoff)
    placing.place(field, options.frame, fit, tops[index])
  })
}

spec fn are_for(options: [Options], card: Card) -> Bool {
  options.size == card.fields.size and every index, field in card.fields {
    options[index].are_for(field) and options[index].frame == rules.frame_of(card)
  }
}
