// That room goes to the field with the best right to it. Only claims use these.

import ../layout/fitting { fit_of }
import ../rules { frame_of }
import ../textcards { Card, FieldLayout }
import ./excerpts { asks_for, is_unbeaten }
import ./refusals { first_line_height }
import ./spare_room { makes_most_of, may_have_optional, tallest, used_height }

// No field could do better, even with the spare room and all the room that it outranks.
pub spec fn are_followed(row: [List<FieldLayout>], cards: [Card]) -> Bool {
  opaque

  first = cards.first() else return true
  count = first.fields.size
  ranks = first.fields.map(field => field.priority)
  firsts = range_list(0, count).map(index => first_line_height(cards, index))
  bases = range_list(0, count).map(index => required_part(tallest(row, index), cards, index))
  shares = range_list(0, count).map(index => tallest(row, index))
  total = shares.sum() + first.height - used_height(row, count, first.gap)
  row.size == cards.size and every at, card in cards {
    row[at].size == card.fields.size and every index, field in card.fields {
      // Its required lines outrank every optional line, and all but the first line of a less
      // important field.
      for_required = total - kept_from(index, ranks, firsts, bases, count)

      // Its optional lines outrank only those of a less important field.
      for_optional = total - kept_from(index, ranks, bases, shares, count)
      allows_optional = may_have_optional(field.priority, row, cards)
      is_unbeaten(fit_of(row[at][index]), field, frame_of(card), for_required, false)
        and makes_most_of(for_optional, allows_optional, row[at][index], field, card)
    }
  }
}

// How much of `share` the field would use, on any card, if it had no optional lines.
pub spec fn required_part(share: Int, cards: [Card], index: Int) -> Int {
  claim result <= share
  claim every height in 0..=share {
    if asks_for(height, cards, index, false) { height <= result }
  }

  if share <= 0 or asks_for(share, cards, index, false) { return share }
  required_part(share - 1, cards, index)
}

// The total height that the first `count` fields may keep from the one at `index`. A less important
// field keeps its height in `lesser`, and any other keeps its height in `others`.
pub spec fn kept_from(index: Int, ranks: [Int], lesser: [Int], others: [Int], count: Int) -> Int {
  if lesser.size != ranks.size or others.size != ranks.size { return 0 }
  if not (0 <= index < ranks.size and 0 < count <= ranks.size) { return 0 }
  last = count - 1
  height = if ranks[last] < ranks[index] { lesser[last] } else { others[last] }
  kept_from(index, ranks, lesser, others, last) + (if last == index { 0 } else { height })
}

pub spec fn are_at_most(smaller: [Int], larger: [Int]) -> Bool {
  smaller.size == larger.size and every index, height in smaller { height <= larger[index] }
}

pub proof fn taller_fields_keep_more(
  index: Int,
  ranks: [Int],
  lesser: [Int],
  others: [Int],
  taller_lesser: [Int],
  taller_others: [Int],
  count: Int,
) {
  require are_at_most(lesser, taller_lesser) and are_at_most(others, taller_others)
  claim kept_from(index, ranks, lesser, others, count)
    <= kept_from(index, ranks, taller_lesser, taller_others, count)

  if count > 0 {
    taller_fields_keep_more(index, ranks, lesser, others, taller_lesser, taller_others, count - 1)
  }
}

// If every less important field keeps all that it has, so do all the fields.
pub proof fn all_is_kept(index: Int, ranks: [Int], lesser: [Int], others: [Int], count: Int) {
  require lesser.size == ranks.size and others.size == ranks.size
  require 0 <= index < ranks.size and 0 <= count <= ranks.size
  require every other, rank in ranks {
    if rank < ranks[index] { lesser[other] == others[other] }
  }

  claim kept_from(index, ranks, lesser, others, count)
    == others[..count].sum() - (if index < count { others[index] } else { 0 })

  if count > 0 { all_is_kept(index, ranks, lesser, others, count - 1) }
}
