// Treats the same field on each card of a row as one, so that they all get the same share.

part proofs/aligning

import ../rules { fit_of, frame_of }
import ../rules/asking {
  asks_for, is_below_minimum_at, is_below_minimum_in_row, is_sated, uses_all_of,
}
import ../rules/drawing
import ../rules/excerpts { is_best }
import ../rules/refusals { tallest_first_line }
import ../shapes { Frame }
import ../textcards { Card, Field, FieldLayout, max_length }
import ./choosing { Options }
import ./endings
import ./placing
import ./sharing { Shares }

pub fn can_align(a: Card, b: Card) -> Bool {
  a.height == b.height
    and a.gap == b.gap
    and a.pins_last_field == b.pins_last_field
    and a.fields.size == b.fields.size
    and every index, field in a.fields { field.priority == b.fields[index].priority }
}

// Returns the height of each field's first line, which is always granted.
pub fn first_lines(cards: [Card]) -> List<Int> {
  proved require cards.size > 0 and every card in cards { card.fields.size == cards[0].fields.size }
  claim result.size == cards[0].fields.size
  claim every index, height in result { height == tallest_first_line(cards, index) }

  var heights = List.filled(cards[0].fields.size, 0)
  for at, card in cards {
    invariant every index, height in heights { height == tallest_first_line(cards[..at], index) }

    for index, field in card.fields {
      heights[index] = max(heights[index], endings.first_line_height(field))
    }
  }

  heights
}

// Says what each field can use, on all the cards together.
pub type Demands { pub readonly cards: [Card], options: List<List<Options>> }

pub fn Demands.new(cards: [Card]) -> Demands {
  proved require cards.size > 0 and every card in cards { suits(card, cards[0]) }
  claim result.are_sound() and identical(result.cards, cards)

  Demands { cards, options: cards.map(card => options_of(card)) }
}

fn options_of(card: Card) -> List<Options> {
  proved require has_room(card)
  claim are_for(result, card)

  frame = Frame { width: card.width, height: card.height }
  card.fields.map(field => Options(field, frame))
}

pub fn Demands.priorities(self) -> List<Int> { @cards[0].fields.map(field => field.priority) }

// Returns how much of `room` the field at `index` would use.
pub fn Demands.height_used(self, index: Size, room: Int, allows_optional: Bool) -> Int {
  proved require @are_sound()
    and index < @cards[0].fields.size
    and room >= tallest_first_line(@cards, index)
  claim tallest_first_line(@cards, index) <= result <= room
  claim asks_for(result, @cards, index, allows_optional)
  claim result == 0 or tallest_first_line(@cards, index) > 0
  claim is_sated(result, room, @cards, index, allows_optional)

  proof asking.first_line_is_asked_for(@cards, index, allows_optional)
  var height = 0
  for at, card in @cards {
    invariant every done in 0..at {
      every more in height + 1..=room {
        not uses_all_of(more, @cards[done].fields[index], frame_of(@cards[done]), allows_optional)
      }
    }

    fit = @options[at][index].best_fit(card.fields[index], room, allows_optional)
    proof asking.best_uses_all_it_can(
      fit,
      card.fields[index],
      frame_of(card),
      room,
      allows_optional,
    )
    height = max(height, fit.height)
    if height == room { break }
  }

  height
}

// Returns whether `height` leaves the field below its minimum on any card, even if it may have
// optional lines.
pub fn Demands.is_below_minimum_in_row(self, index: Size, height: Int) -> Bool {
  proved require @are_sound()
    and index < @cards[0].fields.size
    and height >= tallest_first_line(@cards, index)
  claim result == is_below_minimum_in_row(height, @cards, index)

  for at, card in @cards {
    invariant every done in 0..at {
      not is_below_minimum_at(height, @cards[done].fields[index], frame_of(@cards[done]))
    }

    field = card.fields[index]
    if field.min_lines == 1 { continue }  // Its first line is always granted.
    options = @options[at][index]
    fit = options.best_fit(field, height, true)
    proof asking.best_decides_minimum(fit, field, options.frame, height)
    if options.is_below_minimum(field, fit) { return true }
  }

  false
}

// Shows the best of each field that its share allows, on the card at `at`.
pub fn Demands.place_card(self, at: Size, tops: [Int], shares: Shares) -> List<FieldLayout> {
  proved require @are_sound() and at < @cards.size and shares.heights.size == @cards[at].fields.size
  proved require every index, height in shares.heights {
    height >= tallest_first_line(@cards, index)
  }

  proved require placing.are_stacked(tops, shares.heights, @cards[at].height)
  claim is_sound(result, @cards[at], tops)
  claim shows_the_best(result, @cards[at], shares)

  card = @cards[at]
  List.filled_by(card.fields.size, index => {
    field = card.fields[index]
    allows_optional = shares.allows_optional(field.priority)
    place_field(field, @options[at][index], tops[index], shares.heights[index], allows_optional)
  })
}

fn place_field(
  field: Field,
  options: Options,
  top: Int,
  share: Int,
  allows_optional: Bool,
) -> FieldLayout {
  proved require options.are_for(field) and share >= endings.first_line_height(field)
  proved require 0 <= top and top + share <= max_length
  claim is_best(fit_of(result), field, options.frame, share, allows_optional)
  claim result.top == top and result.height <= share
  claim rules.has_ellipsis_exactly_if_cut(result) and rules.accounts_for_content(result, field)
  claim rules.holds_its_pieces(result, options.frame.width)
  claim drawing.draws_field(result, field, options.frame)

  fit = options.best_fit(field, share, allows_optional)
  placing.place(field, options.frame, fit, top)
}
