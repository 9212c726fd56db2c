// That room goes to the field with the best right to it, which is rule 7 of NOTES.md. Only claims
// use these.

part proofs/priorities

import ../rules { fit_of, frame_of }
import ../textcards { Card, FieldLayout }
import ./asking { asks_for, is_below_minimum_in_row, is_sated }
import ./excerpts { is_unbeaten }
import ./refusals { tallest_first_line }
import ./spare_room { makes_most_of, may_have_optional, tallest, used_height }

// No field could do better, even with the spare room and all the room that it outranks. A layout
// doesn't say how much of each field's room is its own, so there has to be some account that's
// fair.
pub spec fn are_followed(row: [List<FieldLayout>], cards: [Card]) -> Bool {
  opaque

  cards.is_empty() or any owned: List<Int> { are_followed_with(owned, row, cards) }
}

pub spec fn are_followed_with(owned: [Int], row: [List<FieldLayout>], cards: [Card]) -> Bool {
  opaque

  first = cards.first() else return true
  count = first.fields.size
  shares = range_list(0, count).map(index => tallest(row, index))
  total = shares.sum() + first.height - used_height(row, count, first.gap)
  row.size == cards.size and are_at_most(owned, shares) and every at, card in cards {
    row[at].size == card.fields.size and every index, field in card.fields {
      for_required = room_for_required(index, owned, cards, total)
      for_optional = room_for_optional(index, owned, shares, cards, total)
      allows_optional = may_have_optional(field.priority, row, cards)
      is_own(index, owned, cards, total)
        and is_unbeaten(fit_of(row[at][index]), field, frame_of(card), for_required, false)
        and makes_most_of(for_optional, allows_optional, row[at][index], field, card)
    }
  }
}

// Required lines outrank all room that isn't a field's own, and all but the first line of a less
// important field.
pub spec fn room_for_required(index: Int, owned: [Int], cards: [Card], total: Int) -> Int {
  priorities = priorities_of(cards)
  priority = priorities.get(index) else return 0
  total - kept_from(index, priority, priorities, firsts_of(cards), owned, priorities.size)
}

// Optional lines outrank only the room that isn't a less important field's own.
pub spec fn room_for_optional(
  index: Int,
  owned: [Int],
  shares: [Int],
  cards: [Card],
  total: Int,
) -> Int {
  priorities = priorities_of(cards)
  priority = priorities.get(index) else return 0
  total - kept_from(index, priority, priorities, owned, shares, priorities.size)
}

// The most that a field could win for its required lines, if it won every tie.
pub spec fn most_to_win(index: Int, owned: [Int], cards: [Card], total: Int) -> Int {
  priorities = priorities_of(cards)
  priority = priorities.get(index) else return 0
  total - kept_from(index, priority + 1, priorities, firsts_of(cards), owned, priorities.size)
}

// The field at `index` has a right to its height in `owned`, whatever lines it spends that on.
pub spec fn is_own(index: Int, owned: [Int], cards: [Card], total: Int) -> Bool {
  opaque

  height = owned.get(index) else return false
  is_won(height, most_to_win(index, owned, cards, total), cards, index)
    or lets_others_give_up(height, cards, index)
}

// The field's required lines would fill this height, or else a greater one, of at most `limit`,
// that it spends on an excerpt that's no taller than this.
pub spec fn is_won(height: Int, limit: Int, cards: [Card], index: Int) -> Bool {
  opaque

  asks_for(height, cards, index, false) or any won in height + 1..=limit {
    asks_for(won, cards, index, false) and is_sated(height, won, cards, index, true)
  }
}

// With any less, the field would be below its minimum, and would hold back a less important one
// whose optional lines can save room. This is the second kind of own room in rule 7.
pub spec fn lets_others_give_up(height: Int, cards: [Card], index: Int) -> Bool {
  opaque

  priorities = priorities_of(cards)
  own_priority = priorities.get(index) else return false
  is_below_minimum_in_row(height - 1, cards, index)
    and not is_below_minimum_in_row(height, cards, index)
    and any other, priority in priorities { priority < own_priority and can_give_up(cards, other) }
}

// The field's required lines would fill some height that its best excerpt wouldn't.
pub spec fn can_give_up(cards: [Card], index: Int) -> Bool {
  any height: Int {
    asks_for(height, cards, index, false) and not asks_for(height, cards, index, true)
  }
}

pub spec fn priorities_of(cards: [Card]) -> [Int] {
  first = cards.first() else return []
  first.fields.map(field => field.priority)
}

pub spec fn firsts_of(cards: [Card]) -> [Int] {
  range_list(0, priorities_of(cards).size).map(index => tallest_first_line(cards, index))
}

// The total height that the first `count` fields may keep from the one at `index`. A field whose
// priority is below `lowest` keeps its height in `lesser`, and any other keeps its height in
// `others`.
pub spec fn kept_from(
  index: Int,
  lowest: Int,
  priorities: [Int],
  lesser: [Int],
  others: [Int],
  count: Int,
) -> Int {
  if lesser.size != priorities.size or others.size != priorities.size { return 0 }
  if not (0 <= index < priorities.size and 0 < count <= priorities.size) { return 0 }
  last = count - 1
  height = if priorities[last] < lowest { lesser[last] } else { others[last] }
  kept_from(index, lowest, priorities, lesser, others, last)
    + (if last == index { 0 } else { height })
}

pub spec fn are_at_most(smaller: [Int], larger: [Int]) -> Bool {
  smaller.size == larger.size and every index, height in smaller { height <= larger[index] }
}
