// Shares a card's height among several wrapping text fields. A field that's cut ends with an
// ellipsis, and leaves room for its link. One with a search hit starts late enough to show it.

pub module

import ./layout/aligning
import ./layout/endings
import ./layout/placing
import ./layout/sharing
import ./layout/wrapping
import ./proofs/whole_row
import ./rules
import ./rules/drawing
import ./rules/hits
import ./rules/priorities
import ./rules/refusals
import ./rules/spare_room

internal const max_length = 0xffff_ffff

// A distance in a unit of the caller's choice, such as a terminal cell or 1/64 of a pixel. Whole
// numbers make "it fits" exact, and 32 bits leave room to add them up.
pub type Length = Int where 0 <= it <= max_length
pub type LineHeight = Length where it >= 1

// There's no count of 0, since a field with no line would have nowhere to show its ellipsis.
pub type LineCount = Int where it >= 1

// A measured word, or an inline item such as a badge. It's shown whole or not at all.
pub data Item {
  width: Length,
  // The space between this item and the next, if they share a line.
  space_after: Length = 0,
  // None means the field's line height. A taller item makes its line taller.
  height: Length? = none,
  // Whether the next item has to start a new line.
  ends_line: Bool = false,
}

// "More" is only wanted when either end is hidden, but "View details" always is.
pub type LinkVisibility = when_cut | always

// Comes last in its field, after any ellipsis. It's as tall as the field's line height.
pub data Link {
  width: Length,
  // Left out if the link starts a line.
  space_before: Length = 0,
  visibility: LinkVisibility = :when_cut,
}

// A block of wrapping text, such as a title or a summary.
pub data Field {
  items: List<Item>,
  line_height: LineHeight,
  // The same at both ends.
  ellipsis_width: Length,
  link: Link? = none,
  // A higher number is more important.
  priority: Int = 0,
  // Any further line is optional. A field that needs fewer lines isn't padded.
  min_lines: LineCount = 1,
  max_lines: LineCount? = none,
  // The items to keep in view, such as a search's match and any words that you want after it.
  hit: ItemRange? = none,
}
  where min_lines <= (max_lines else min_lines)
    and (if hit is some(range) { range.start < range.end <= items.size } else { true })

// The room inside a card's padding, and its fields from top to bottom.
pub data Card {
  width: Length,
  height: Length,
  // The space between fields. An empty field gets none.
  gap: Length = 0,
  fields: List<Field>,
  // Whether the last field goes to the bottom edge, with the unused room above it. In a row it
  // still starts at the same height on every card, so only the tallest reaches the edge.
  pins_last_field: Bool = false,
}

// An item's number is its index in its field's `items`.
pub type PieceKind = item(Size) | ellipsis | link

// Something to draw. `x` and `y` give its top left corner, measured from the card's.
pub data Piece { kind: PieceKind, line: Size, x: Int, y: Int, width: Length, height: Length }

// The items from `start` up to, but not including, `end`.
pub data ItemRange { start: Size, end: Size }

pub fn ItemRange.is_empty(self) -> Bool { @start >= @end }

pub data FieldLayout {
  top: Int,
  height: Int,
  line_count: Size,
  // In reading order: any leading ellipsis, the shown items, any trailing ellipsis, and any link.
  pieces: List<Piece>,
  hidden_before: ItemRange,
  shown: ItemRange,
  // The items after those that are shown.
  hidden: ItemRange,
}

// A field's ellipsis and link don't fit on a line together. This is refused even if the text is
// short, or the design would work until the first long text arrived.
pub data TooNarrow { card: Size, field: Size, needed_width: Int }

// The card can't give a line to each field that has content, so one would vanish with no ellipsis.
pub data TooShort { needed_height: Int }

// A card differs from the first in its row in height, gap, pinning, number of fields or priorities.
pub data Mismatched { card: Size }

pub type LayoutError = too_narrow(TooNarrow) | too_short(TooShort) | mismatched(Mismatched)

LayoutError is Shown {
  fn text(self) -> LogLine {
    match self {
      :too_narrow(e) =>
        "card {e.card} needs a width of {e.needed_width} for field {e.field}'s ellipsis and link"
      :too_short(e) => "a height of {e.needed_height} is needed for one line of each field"
      :mismatched(e) =>
        "card {e.card} differs from card 0 in height, gap, pinning, field count or priorities"
    }
  }
}

// Returns a layout for each of the card's fields, in the same order.
export fn lay_out(card: Card) -> List<FieldLayout> fails LayoutError {
  claim terminates
  claim never panics except [wrapping.Line.bottom, placing.total_height, prelude.Slice.sum]
  claim succeeds == refusals.is_acceptable([card])
  claim if fails error { refusals.explains(error, [card]) }
  claim if succeeds { rules.keeps_content(result, card) }
  claim if succeeds { rules.defers_to(result, card, result, card) }
  claim if succeeds { rules.fits_without_overlap(result, card) }
  claim if succeeds { drawing.draws_card(result, card) }
  claim if succeeds { spare_room.pads_no_field(result, card) }
  claim if succeeds { priorities.are_followed([result], [card]) }
  claim if succeeds { hits.are_in_view([result], [card]) }
  claim if succeeds {
    spare_room.is_used([result], [card]) and spare_room.lies_where_asked([result], [card])
  }

  claim if succeeds and card.pins_last_field and result.last() is some(last) {
    last.top + last.height == card.height
  }

  var row = lay_out_row([card])
  row.remove(0)
}

// Lays out cards that stand side by side, so that each field starts at the same height on all of
// them. Each card's positions are measured from its own corner.
export fn lay_out_row(cards: [Card]) -> List<List<FieldLayout>> fails LayoutError {
  claim terminates

  // These only add up heights, which takes over a billion lines or fields to overflow.
  claim never panics except [wrapping.Line.bottom, placing.total_height, prelude.Slice.sum]

  claim succeeds == refusals.is_acceptable(cards)
  claim if fails error { refusals.explains(error, cards) }
  claim if succeeds { result.size == cards.size }
  claim if succeeds {
    every at, card in cards { rules.keeps_content(result[at], card) }
  }

  claim if succeeds {
    every at, card in cards {
      every other, rival in cards { rules.defers_to(result[at], card, result[other], rival) }
    }
  }

  claim if succeeds {
    every at, card in cards { rules.fits_without_overlap(result[at], card) }
  }

  claim if succeeds {
    every at, card in cards { drawing.draws_card(result[at], card) }
  }

  claim if succeeds {
    every at, card in cards { spare_room.pads_no_field(result[at], card) }
  }

  claim if succeeds {
    every layouts in result { rules.are_aligned(layouts, result[0]) }
  }

  claim if succeeds {
    spare_room.is_used(result, cards) and spare_room.lies_where_asked(result, cards)
  }

  claim if succeeds { priorities.are_followed(result, cards) }
  claim if succeeds { hits.are_in_view(result, cards) }

  first = cards.first() else return []
  check_row(cards)

  // Each field with content gets one line, and then they share the rest.
  first_lines = aligning.first_lines(cards)
  needed_height = placing.total_height(first_lines, first.gap)
  prove every height in first_lines { 0 <= height <= needed_height }
  if needed_height > first.height { fail :too_short(TooShort { needed_height }) }

  demands = aligning.Demands(cards)
  spec total = first_lines.sum() + first.height - needed_height
  shares = sharing.share(demands, first_lines, first.height - needed_height)
  tops = placing.tops(shares.heights, first)
  row = List.filled_by(cards.size, at => demands.place_card(at, tops, shares))
  proof whole_row.pads_no_field(row, cards, shares)
  proof whole_row.defers_to_minimums(row, cards, shares)
  proof whole_row.wastes_no_room(row, cards, shares, total)
  proof whole_row.keeps_hits_in_view(row, cards)
  proof whole_row.follows_priorities(row, cards, shares, total)
  row
}

fn check_row(cards: [Card]) fails LayoutError {
  claim succeeds == every card in cards { refusals.suits_row(card, cards[0]) }
  claim if fails error { refusals.explains(error, cards) }

  for at, card in cards {
    invariant every done in 0..at { refusals.suits_row(cards[done], cards[0]) }

    if not aligning.can_align(card, cards[0]) { fail :mismatched(Mismatched { card: at }) }
    for index, field in card.fields {
      needed_width = endings.least_width(field)
      if needed_width > card.width {
        fail :too_narrow(TooNarrow { card: at, field: index, needed_width })
      }
    }
  }
}
