// Treats the same field on each card of a row as one, so that they all get the same share.

part proofs/aligning

import ../rules
import ../rules/drawing
import ../rules/priorities { are_at_most, kept_from }
import ../rules/refusals { first_line_height }
import ../rules/spare_room
import ../textcards { Card, Field, FieldLayout }
import ./fitting { Options }
import ./placing
import ./sharing { Demand }
import ./wrapping { Frame }

pub fn can_align(a: Card, b: Card) -> Bool {
  a.height == b.height
    and a.gap == b.gap
    and a.fields.size == b.fields.size
    and every index, field in a.fields { field.priority == b.fields[index].priority }
}

pub fn options_of(card: Card) -> List<Options> {
  proved require every field in card.fields { fitting.least_width(field) <= card.width }
  claim are_for(result, card)

  frame = Frame { width: card.width, height: card.height }
  card.fields.map(field => Options(field, frame))
}

// Returns what each field asks for, on all the cards together.
pub fn demands_of(cards: [Card], options: [List<Options>]) -> List<Demand> {
  proved require options.size == cards.size and cards.size > 0
  proved require every at, card in cards {
    are_for(options[at], card) and can_align(card, cards[0])
  }

  claim every at, card in cards { cover(result, options[at], card) }
  claim every demand in result { demand.is_consistent() and demand.lists_its_needs() }
  claim every index, demand in result { demand.least == first_line_height(cards, index) }
  claim gather(result, cards, options, cards.size)

  var demands = cards[0].fields.map(field => Demand { priority: field.priority })
  for at, card in cards {
    invariant gather(demands, cards, options, at)

    include_card(edit demands, card, options[at])
  }

  demands
}

fn include_card(edit demands: [Demand], card: Card, options: [Options]) {
  proved require are_for(options, card) and have_priorities(demands, card)
  proved require every demand in demands { demand.is_consistent() and demand.lists_its_needs() }
  claim every demand in demands { demand.is_consistent() and demand.lists_its_needs() }
  claim cover(demands, options, card)
  claim every index, demand in demands { demand.minimum >= (old demands)[index].minimum }
  claim every index, demand in demands {
    demand.least == max((old demands)[index].least, fitting.least_height(card.fields[index]))
  }

  claim every index, demand in demands {
    is_joined(demand, (old demands)[index], options[index], card.fields[index])
  }

  for index, field in card.fields { demands[index].include(options[index].demand(field)) }
}

// Shows as much of each field as its share of the height allows.
pub fn place_card(
  card: Card,
  options: [Options],
  tops: [Int],
  heights: [Int],
  cutoff: Int,
) -> List<FieldLayout> {
  proved require are_for(options, card) and heights.size == options.size
  proved require every index, field in card.fields {
    if field.priority > cutoff { options[index].reach_minimum_in(heights[index], field) }
  }

  proved require every index, field in card.fields { heights[index] >= fitting.least_height(field) }
  proved require placing.are_stacked(tops, heights, card.height)
  claim is_sound(result, card, tops, cutoff)
  claim has_best_fits(result, card, options, heights, cutoff)

  List.filled_by(card.fields.size, index => {
    field = card.fields[index]
    fit = options[index].best_fit(field, heights[index], cutoff)
    placing.place(field, options[index].frame, fit, tops[index])
  })
}

spec fn are_for(options: [Options], card: Card) -> Bool {
  options.size == card.fields.size and every index, field in card.fields {
    options[index].are_for(field) and options[index].frame == rules.frame_of(card)
  }
}

spec fn have_priorities(demands: [Demand], card: Card) -> Bool {
  demands.size == card.fields.size
    and every index, field in card.fields { demands[index].priority == field.priority }
}

// Each demand's minimum is enough for that field of this card.
spec fn cover(demands: [Demand], options: [Options], card: Card) -> Bool {
  have_priorities(demands, card)
    and options.size == demands.size
    and every index, field in card.fields {
      options[index].reach_minimum_in(demands[index].minimum, field)
    }
}

// Any two cards that are sound for the same tops and cutoff are aligned, and defer to each other.
pub spec fn is_sound(layouts: [FieldLayout], card: Card, tops: [Int], cutoff: Int) -> Bool {
  rules.keeps_content(layouts, card)
    and rules.fits_without_overlap(layouts, card)
    and drawing.draws_card(layouts, card)
    and tops.size == layouts.size
    and (every index, layout in layouts { layout.top == tops[index] })
    and rules.meets_minimums_above(cutoff, layouts, card)
    and every index, field in card.fields {
      if layouts[index].line_count > field.min_lines { field.priority >= cutoff }
    }
}

// The demands ask for what the first `count` cards offer, and nothing else.
pub spec fn gather(demands: [Demand], cards: [Card], options: [List<Options>], count: Int) -> Bool {
  count <= cards.size
    and options.size == cards.size
    and (every at, card in cards {
      card.fields.size == demands.size and options[at].size == demands.size
    })
    and every index, demand in demands {
      (demand.minimum == 0 or any at in 0..count {
        not options[at][index].reach_minimum_in(demand.minimum - 1, cards[at].fields[index])
      })
        and every height: Int {
          every allows_optional: Bool {
            demand.may_have(height, allows_optional) == any at in 0..count {
              options[at][index].offer(height, cards[at].fields[index], allows_optional)
            }
          }
        }
    }
}

// `demand` asks for what `before` did, and for what `options` offer.
spec fn is_joined(demand: Demand, before: Demand, options: Options, field: Field) -> Bool {
  (demand.minimum == before.minimum or not options.reach_minimum_in(demand.minimum - 1, field))
    and every height: Int {
      every allows_optional: Bool {
        demand.may_have(height, allows_optional)
          == (before.may_have(height, allows_optional)
            or options.offer(height, field, allows_optional))
      }
    }
}

pub spec fn has_best_fits(
  layouts: [FieldLayout],
  card: Card,
  options: [Options],
  heights: [Int],
  cutoff: Int,
) -> Bool {
  layouts.size == card.fields.size
    and options.size == layouts.size
    and heights.size == layouts.size
    and every index, field in card.fields {
      options[index].have_as_best(fitting.fit_of(layouts[index]), field, heights[index], cutoff)
    }
}
