// Puts fields in the order in which they take their turns. Those that are equally important are a
// tier, and take theirs together. A place in the order is given by how many fields are `done`.

part proofs/ordering

// `indexes` has the most important field first, and equal ones in the card's order.
pub type Order { pub readonly priorities: List<Int>, pub readonly indexes: List<Size> }
  claim is_order(@indexes, @priorities)

pub fn Order.new(take priorities: List<Int>) -> Order {
  claim result.priorities == old priorities

  // `~` reverses the order as `-` would, but can't overflow.
  var keyed = List.filled_by(priorities.size, index => (~priorities[index], Size(index)))
  keyed.sort_by(pair => pair.0)
  Order { priorities, indexes: keyed.map(pair => pair.1) }
}

pub fn Order.size(self) -> Size { @indexes.size }

pub fn Order.next_priority(self, done: Int) -> Int {
  proved require 0 <= done < @size()

  @priorities[@indexes[done]]
}

pub fn Order.next_tier(self, done: Int) -> [Size] {
  proved require @starts_tier(done) and done < @size()
  claim result.size > 0 and @starts_tier(done + result.size)
  claim every index in result { index < @priorities.size }
  claim every index, priority in @priorities {
    is_in(result, index) == (priority == @next_priority(done))
      and (priority >= @lowest_done(done)) == (priority > @next_priority(done))
      and (priority >= @lowest_done(done + result.size)) == (priority >= @next_priority(done))
  }

  tier_priority = @next_priority(done)
  end = @indexes.partition_point(index => @priorities[index] >= tier_priority)
  proof tier_is_whole(self, done, end)
  @indexes[done..end]
}
