import ../tests/samples { text }
import ../textcards { Card, Field, Length }

// A field that could fill `count` lines of one height.
fn lines(priority: Int, min_lines: Size, count: Size, height: Int = 10) -> Field {
  Field { ..text(List.filled(count, Length(8))), line_height: height, priority, min_lines }
}

fn heights_of(take fields: List<Field>, spare: Int) -> List<Int> {
  cards = [Card { width: 10, height: 1000, fields }]
  share(Demands(cards), aligning.first_lines(cards), spare).heights
}

test "minimums are met in order of priority, wherever a field is on the card" {
  expect heights_of([lines(1, 3, 9), lines(2, 3, 9)], 30) == [20, 30]
}

test "every minimum comes before even the most important field's optional lines" {
  expect heights_of([lines(2, 1, 9), lines(1, 3, 9)], 30) == [20, 30]
}

test "room that one field can't use goes to the next" {
  expect heights_of([lines(3, 1, 2), lines(2, 1, 3), lines(1, 1, 9)], 50) == [20, 30, 30]
  expect heights_of([lines(2, 1, 9, height: 25), lines(1, 1, 9)], 45) == [50, 30]
}

test "a field below its minimum blocks less important optional lines, but not required ones" {
  expect heights_of([lines(2, 2, 9, height: 50), lines(1, 2, 9)], 40) == [50, 20]
}

test "a field below its minimum doesn't block one that's at least as important" {
  expect heights_of([lines(1, 2, 9, height: 50), lines(each(1, 2), 1, 9)], 40) == [50, 50]
}

test "equally important fields grow evenly, and the earlier wins a tie" {
  expect heights_of([lines(0, 1, 9), lines(0, 1, 9)], 50) == [40, 30]
}

test "an equally important field goes on growing once another's next line doesn't fit" {
  expect heights_of([lines(0, 1, 9, height: 40), lines(0, 1, 20)], 90) == [40, 100]
}

test "any Int is a priority" {
  expect heights_of([lines(Int.min_value(), 1, 9), lines(Int.max_value(), 1, 3)], 30) == [20, 30]
}
