// A field that could fill `count` lines of one height.
fn lines(priority: Int, min_lines: Size, count: Size, height: Int = 10) -> Demand {
  heights = List.filled_by(count, index => (index + 1) * height)
  Demand {
    priority,
    least: height,
    minimum: min_lines * height,
    required: heights[..min_lines],
    optional: heights[min_lines..],
  }
}

test "minimums are met in order of priority, wherever a field is on the card" {
  expect share([lines(1, 3, 9), lines(2, 3, 9)], 30) == [20, 30]
}

test "every minimum comes before even the most important field's optional lines" {
  expect share([lines(2, 1, 9), lines(1, 3, 9)], 30) == [20, 30]
}

test "room that one field can't use goes to the next" {
  expect share([lines(3, 1, 2), lines(2, 1, 3), lines(1, 1, 9)], 50) == [20, 30, 30]
  expect share([lines(2, 1, 9, height: 25), lines(1, 1, 9)], 45) == [50, 30]
}

test "a field below its minimum blocks less important optional lines, but not required ones" {
  expect share([lines(2, 2, 9, height: 50), lines(1, 2, 9)], 40) == [50, 20]
}

test "a field below its minimum doesn't block one that's at least as important" {
  expect share([lines(1, 2, 9, height: 50), lines(each(1, 2), 1, 9)], 40) == [50, 50]
}

test "equally important fields grow evenly, and the earlier wins a tie" {
  expect share([lines(0, 1, 9), lines(0, 1, 9)], 50) == [40, 30]
}

test "any Int is a priority" {
  expect share([lines(Int.min_value(), 1, 9), lines(Int.max_value(), 1, 3)], 30) == [20, 30]
}
