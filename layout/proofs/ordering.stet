// Shows that the fields that are done are exactly those above some priority.

part of ordering

pub spec fn is_in(indexes: [Size], index: Int) -> Bool {
  any member in indexes { member == index }
}

spec fn is_order(indexes: [Size], priorities: [Int]) -> Bool {
  (every index in indexes { index < priorities.size })
    and (every index in 0..priorities.size { is_in(indexes, index) })
    and every later in 0..indexes.size {
      every earlier in 0..later { priorities[indexes[earlier]] >= priorities[indexes[later]] }
    }
}

// No tier is only partly done.
pub spec fn Order.starts_tier(self, done: Int) -> Bool {
  0 <= done <= @indexes.size
    and (done == 0 or done == @indexes.size or @lowest_done(done - 1) > @lowest_done(done))
}

// A field is done exactly if its priority is at least this.
pub spec fn Order.lowest_done(self, done: Int) -> Int {
  if @indexes.get(done) is some(index) and @priorities.get(index) is some(next) {
    next + 1
  } else {
    Int.min_value()
  }
}

pub proof fn order_splits(order: Order, done: Int) {
  require order.starts_tier(done)
  claim every index, priority in order.priorities {
    is_in(order.indexes[..done], index) == (priority >= order.lowest_done(done))
  }
}

proof fn tier_is_whole(order: Order, done: Int, end: Int) {
  spec indexes = order.indexes
  spec priorities = order.priorities

  require 0 <= done < indexes.size and 0 <= end <= indexes.size
  require done == 0 or priorities[indexes[done - 1]] > priorities[indexes[done]]
  require every at, index in indexes {
    (at < end) == (priorities[index] >= priorities[indexes[done]])
  }

  claim done < end and every index, priority in priorities {
    is_in(indexes[done..end], index) == (priority == priorities[indexes[done]])
      and (priority >= order.lowest_done(end)) == (priority >= priorities[indexes[done]])
  }
}
