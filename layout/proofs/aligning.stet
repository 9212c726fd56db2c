// Shows that a row wastes no room and follows its priorities, if its demands were settled and each
// field took its best fit.

part of aligning

pub proof fn wastes_no_room(
  row: [List<FieldLayout>],
  cards: [Card],
  options: [List<Options>],
  demands: [Demand],
  heights: [Int],
  cutoff: Int,
) {
  require is_made_from(row, cards, options, demands, heights, cutoff)
  claim spare_room.is_used(row, cards) and spare_room.is_at_bottom(row, cards)
  claim every at, card in cards { spare_room.pads_no_field(row[at], card) }

  prove every index, height in heights { spare_room.tallest(row, index) == height } by {
    share_is_filled(row, cards, options, demands, heights, cutoff, index)
  }

  // Sharing held back no field that the rules allow to have optional lines.
  prove every priority: Int {
    if spare_room.may_have_optional(priority, row, cards) { priority >= cutoff }
  } by {
    cutoff_has_cause(row, cards, options, demands, heights, cutoff, priority)
  }

  left = cards[0].height - rules.stacked_height(heights, cards[0].gap)
  prove every at, card in cards {
    every index, field in card.fields {
      spare_room.makes_most_of(
        heights[index] + left,
        spare_room.may_have_optional(field.priority, row, cards),
        row[at][index],
        field,
        card,
      )
    }
  } by {
    settled_field_makes_most_of(
      row,
      cards,
      options,
      demands,
      heights,
      cutoff,
      at,
      index,
      heights[index] + left,
      spare_room.may_have_optional(field.priority, row, cards),
    )
  }
}

// Sharing judged by each demand's required part. The rules judge by the required lines that a
// caller sees, which are at least as tall, so they offer a field no more room than sharing did.
pub proof fn follows_priorities(
  row: [List<FieldLayout>],
  cards: [Card],
  options: [List<Options>],
  demands: [Demand],
  heights: [Int],
  cutoff: Int,
  total: Int,
) {
  require is_made_from(row, cards, options, demands, heights, cutoff)
  require every index, demand in demands {
    demand.least == first_line_height(cards, index) and demand.least <= heights[index]
  }

  require total == heights.sum() + cards[0].height - rules.stacked_height(heights, cards[0].gap)
  require sharing.follow_priorities(demands, heights, total)
  claim priorities.are_followed(row, cards)

  count = demands.size
  ranks = sharing.ranks_of(demands)
  firsts = demands.map(demand => demand.least)
  parts = sharing.required_parts(demands, heights)
  bases = range_list(0, count).map(index => priorities.required_height(row, cards, index))
  prove every index, height in heights { spare_room.tallest(row, index) == height } by {
    share_is_filled(row, cards, options, demands, heights, cutoff, index)
  }

  prove every index in 0..count { parts[index] <= bases[index] } by {
    required_part_is_filled(row, cards, options, demands, heights, cutoff, index)
  }

  prove every priority: Int {
    if spare_room.may_have_optional(priority, row, cards) { priority >= cutoff }
  } by {
    cutoff_has_cause(row, cards, options, demands, heights, cutoff, priority)
  }

  prove range_list(0, count).map(index => spare_room.tallest(row, index)) == heights
  prove range_list(0, count).map(index => first_line_height(cards, index)) == firsts
  prove cards[0].fields.map(field => field.priority) == ranks
  prove are_at_most(firsts, bases) and are_at_most(parts, bases) and are_at_most(parts, heights)
  prove every at, card in cards {
    every index, field in card.fields {
      spare_room.makes_most_of(
        total - kept_from(index, ranks, firsts, bases, count),
        false,
        row[at][index],
        field,
        card,
      )
    }
  } by {
    priorities.taller_fields_keep_more(index, ranks, firsts, parts, firsts, bases, count)
    settled_field_makes_most_of(
      row,
      cards,
      options,
      demands,
      heights,
      cutoff,
      at,
      index,
      total - kept_from(index, ranks, firsts, bases, count),
      false,
    )
  }

  prove every at, card in cards {
    every index, field in card.fields {
      spare_room.makes_most_of(
        total - kept_from(index, ranks, bases, heights, count),
        spare_room.may_have_optional(field.priority, row, cards),
        row[at][index],
        field,
        card,
      )
    }
  } by {
    priorities.taller_fields_keep_more(index, ranks, firsts, parts, bases, heights, count)
    priorities.taller_fields_keep_more(index, ranks, parts, heights, bases, heights, count)
    settled_field_makes_most_of(
      row,
      cards,
      options,
      demands,
      heights,
      cutoff,
      at,
      index,
      total - kept_from(index, ranks, bases, heights, count),
      spare_room.may_have_optional(field.priority, row, cards),
    )
  }
}

// Some card asked for the required part of a share, so that card's required lines fill it.
proof fn required_part_is_filled(
  row: [List<FieldLayout>],
  cards: [Card],
  options: [List<Options>],
  demands: [Demand],
  heights: [Int],
  cutoff: Int,
  index: Int,
) {
  require is_made_from(row, cards, options, demands, heights, cutoff) and 0 <= index < heights.size
  claim sharing.required_parts(demands, heights)[index]
    <= priorities.required_height(row, cards, index)

  height = sharing.required_parts(demands, heights)[index]
  prove height == 0 or (height <= heights[index] and demands[index].may_have(height, false))
  prove every at, card in cards {
    if height <= heights[index] and options[at][index].offer(height, card.fields[index], false) {
      height <= priorities.height_to_minimum(row[at], card, index)
    }
  } by {
    fitting.required_fit_ends_above_optional(options[at][index], card.fields[index], height)
  }
}

// If `room` wouldn't meet another of a field's requests, it wouldn't help that field on any card.
proof fn settled_field_makes_most_of(
  row: [List<FieldLayout>],
  cards: [Card],
  options: [List<Options>],
  demands: [Demand],
  heights: [Int],
  cutoff: Int,
  at: Int,
  index: Int,
  room: Int,
  allows_optional: Bool,
) {
  require is_made_from(row, cards, options, demands, heights, cutoff)
  require 0 <= at < cards.size and 0 <= index < heights.size
  require if allows_optional { demands[index].priority >= cutoff }
  require every height: Int {
    if demands[index].may_have(height, allows_optional) { not (heights[index] < height <= room) }
  }

  claim spare_room.makes_most_of(
    room,
    allows_optional,
    row[at][index],
    cards[at].fields[index],
    cards[at],
  )

  fitting.best_fit_makes_most_of(
    options[at][index],
    row[at][index],
    cards[at].fields[index],
    cards[at],
    heights[index],
    room,
    cutoff,
    allows_optional,
  )
}

// A share is a height that some card asked for, so that card fills it.
proof fn share_is_filled(
  row: [List<FieldLayout>],
  cards: [Card],
  options: [List<Options>],
  demands: [Demand],
  heights: [Int],
  cutoff: Int,
  index: Int,
) {
  require is_made_from(row, cards, options, demands, heights, cutoff) and 0 <= index < heights.size
  claim spare_room.tallest(row, index) == heights[index]

  prove every layouts in row {
    index < layouts.size and layouts[index].height <= heights[index]
  }

  prove every at, card in cards {
    if options[at][index].offer(
      heights[index],
      card.fields[index],
      demands[index].priority >= cutoff,
    ) {
      row[at][index].height == heights[index]
    }
  }
}

// A field is only held back if the caller can see a more important one that's below its minimum.
proof fn cutoff_has_cause(
  row: [List<FieldLayout>],
  cards: [Card],
  options: [List<Options>],
  demands: [Demand],
  heights: [Int],
  cutoff: Int,
  priority: Int,
) {
  require is_made_from(row, cards, options, demands, heights, cutoff)
  require priority >= Int.min_value() and spare_room.may_have_optional(priority, row, cards)
  claim priority >= cutoff
}

// What each stage of `lay_out_row` says of its result.
pub spec fn is_made_from(
  row: [List<FieldLayout>],
  cards: [Card],
  options: [List<Options>],
  demands: [Demand],
  heights: [Int],
  cutoff: Int,
) -> Bool {
  first = cards.first() else return false
  row.size == cards.size
    and Int.min_value() <= cutoff <= Int.max_value()
    and (every height in heights { 0 <= height <= first.height })
    and gather(demands, cards, options, cards.size)
    and sharing.is_cutoff(cutoff, demands, heights)
    and sharing.are_settled(
      demands,
      heights,
      first.height - rules.stacked_height(heights, first.gap),
      cutoff,
    )
    and (every demand in demands { demand.lists_its_needs() })
    and every at, card in cards {
      card.height == first.height
        and card.gap == first.gap
        and are_for(options[at], card)
        and have_priorities(demands, card)
        and has_best_fits(row[at], card, options[at], heights, cutoff)
        and every index, layout in row[at] {
          layout.top + heights[index] == rules.stacked_height(heights[..index + 1], first.gap)
        }
    }
}
