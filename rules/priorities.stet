// That room goes to the field with the best right to it. Only claims use these.

// The total height that the first `count` fields may keep from the one at `index`. A less important
// field keeps its height in `lesser`, and any other keeps its height in `others`.
pub spec fn kept_from(index: Int, ranks: [Int], lesser: [Int], others: [Int], count: Int) -> Int {
  if lesser.size != ranks.size or others.size != ranks.size { return 0 }
  if not (0 <= index < ranks.size and 0 < count <= ranks.size) { return 0 }
  last = count - 1
  height = if ranks[last] < ranks[index] { lesser[last] } else { others[last] }
  kept_from(index, ranks, lesser, others, last) + (if last == index { 0 } else { height })
}

pub spec fn are_at_most(smaller: [Int], larger: [Int]) -> Bool {
  smaller.size == larger.size and every index, height in smaller { height <= larger[index] }
}

pub proof fn taller_fields_keep_more(
  index: Int,
  ranks: [Int],
  lesser: [Int],
  others: [Int],
  taller_lesser: [Int],
  taller_others: [Int],
  count: Int,
) {
  require are_at_most(lesser, taller_lesser) and are_at_most(others, taller_others)
  claim kept_from(index, ranks, lesser, others, count)
    <= kept_from(index, ranks, taller_lesser, taller_others, count)

  if count > 0 {
    taller_fields_keep_more(index, ranks, lesser, others, taller_lesser, taller_others, count - 1)
  }
}

// If the less important fields have nothing to give up, every other field keeps all that it has.
pub proof fn all_is_kept(index: Int, ranks: [Int], lesser: [Int], others: [Int], count: Int) {
  require 0 <= index < ranks.size and 0 <= count <= ranks.size
  require lesser.size == ranks.size and others.size == ranks.size
  require every at, rank in ranks {
    if rank < ranks[index] { lesser[at] == others[at] }
  }

  claim kept_from(index, ranks, lesser, others, count)
    == others[..count].sum() - (if index < count { others[index] } else { 0 })

  if count > 0 { all_is_kept(index, ranks, lesser, others, count - 1) }
}
