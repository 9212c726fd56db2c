// The terms of aligning's claims.

part of aligning

spec fn are_for(options: [Options], card: Card) -> Bool {
  options.size == card.fields.size and every index, field in card.fields {
    options[index].are_for(field) and options[index].frame == rules.frame_of(card)
  }
}

pub spec fn has_room(card: Card) -> Bool {
  every field in card.fields {
    endings.least_width(field) <= card.width and endings.first_line_height(field) <= card.height
  }
}

spec fn suits(card: Card, first: Card) -> Bool {
  card.fields.size == first.fields.size and has_room(card)
}

pub spec fn Demands.are_sound(self) -> Bool {
  @cards.size > 0
    and @options.size == @cards.size
    and every at, card in @cards { suits(card, @cards[0]) and are_for(@options[at], card) }
}

// Any two cards that are sound for the same tops are aligned.
pub spec fn is_sound(layouts: [FieldLayout], card: Card, tops: [Int]) -> Bool {
  rules.keeps_content(layouts, card)
    and rules.fits_without_overlap(layouts, card)
    and drawing.draws_card(layouts, card)
    and tops.size == layouts.size
    and every index, layout in layouts { layout.top == tops[index] }
}

pub spec fn shows_the_best(layouts: [FieldLayout], card: Card, shares: Shares) -> Bool {
  layouts.size == card.fields.size
    and shares.heights.size == layouts.size
    and every index, field in card.fields {
      allows_optional = field.priority >= shares.lowest_allowed()
      is_best(fit_of(layouts[index]), field, frame_of(card), shares.heights[index], allows_optional)
    }
}
