// Shows how much the other fields keep from one.

part of priorities

pub proof fn taller_fields_keep_more(
  index: Int,
  lowest: Int,
  priorities: [Int],
  lesser: [Int],
  others: [Int],
  taller_lesser: [Int],
  taller_others: [Int],
  count: Int,
) {
  require lesser.size == priorities.size and taller_lesser.size == priorities.size
  require others.size == priorities.size and taller_others.size == priorities.size
  require every other, priority in priorities {
    if priority < lowest {
      lesser[other] <= taller_lesser[other]
    } else {
      others[other] <= taller_others[other]
    }
  }

  claim kept_from(index, lowest, priorities, lesser, others, count)
    <= kept_from(index, lowest, priorities, taller_lesser, taller_others, count)

  if count > 0 {
    taller_fields_keep_more(
      index,
      lowest,
      priorities,
      lesser,
      others,
      taller_lesser,
      taller_others,
      count - 1,
    )
  }
}

// If every less important field keeps all that it has, so do all the fields.
pub proof fn all_is_kept(
  index: Int,
  lowest: Int,
  priorities: [Int],
  lesser: [Int],
  others: [Int],
  count: Int,
) {
  require lesser.size == priorities.size and others.size == priorities.size
  require 0 <= index < priorities.size and 0 <= count <= priorities.size
  require every other, priority in priorities {
    if priority < lowest { lesser[other] == others[other] }
  }

  claim kept_from(index, lowest, priorities, lesser, others, count)
    == others[..count].sum() - (if index < count { others[index] } else { 0 })

  if count > 0 {
    all_is_kept(index, lowest, priorities, lesser, others, count - 1)
  }
}
