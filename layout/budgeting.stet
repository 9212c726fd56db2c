// Keeps account of who has how much of a card's height.

part proofs/budgeting

import ../rules/asking { asks_for }
import ../rules/priorities { priorities_of }
import ../rules/refusals { tallest_first_line }
import ../textcards { Card, max_length }
import ./ordering { is_in }

// Each field's room so far, and what's left to hand out.
pub data Budget { heights: List<Int>, left: Int }

// Asks that the field at `index` grow to `height`.
pub data Request { index: Size, height: Int }

// Returns the room that the field would have if it took all that's left.
pub fn Budget.reach(self, index: Size) -> Int {
  proved require index < @heights.size and 0 <= @left and @heights[index] <= max_length - @left

  @heights[index] + @left
}

pub fn Budget.grow_if_it_fits(edit self, request: Request) {
  proved require request.index < @heights.size
    and request.height >= 0
    and @heights[request.index] >= 0

  extra = request.height - @heights[request.index]
  if 0 < extra <= @left {
    @heights[request.index] = request.height
    @left -= extra
  }
}
