import ../tests/samples { card, lines }
import ../textcards { Field }

fn shares_of(take fields: List<Field>, spare: Int) -> Shares {
  cards = [card(1000, fields)]
  share(Demands(cards), aligning.first_lines(cards), spare)
}

fn heights_of(take fields: List<Field>, spare: Int) -> List<Int> {
  shares_of(fields, spare).heights
}

test "minimums are met in order of priority, wherever a field is on the card" {
  expect heights_of([lines(9, 1, min_lines: 3), lines(9, 2, min_lines: 3)], 30) == [20, 30]
}

test "every minimum comes before even the most important field's optional lines" {
  expect heights_of([lines(9, 2), lines(9, 1, min_lines: 3)], 30) == [20, 30]
}

test "room that one field can't use goes to the next" {
  expect heights_of([lines(2, 3), lines(3, 2), lines(9, 1)], 50) == [20, 30, 30]
  expect heights_of([lines(9, 2, height: 25), lines(9, 1)], 45) == [50, 30]
}

test "a field below its minimum blocks less important optional lines, but not required ones" {
  expect heights_of([lines(9, 2, min_lines: 2, height: 50), lines(9, 1, min_lines: 2)], 40)
    == [50, 20]
}

test "a field below its minimum doesn't block one that's at least as important" {
  expect heights_of([lines(9, 1, min_lines: 2, height: 50), lines(9, each(1, 2))], 40) == [50, 50]
}

test "equally important fields grow evenly, and the earlier wins a tie" {
  expect heights_of([lines(9, 0), lines(9, 0)], 50) == [40, 30]
}

test "an equally important field goes on growing once another's next line doesn't fit" {
  expect heights_of([lines(9, 0, height: 40), lines(20, 0)], 90) == [40, 100]
}

test "there's a cutoff only while a field is below its minimum" {
  priority = each(Int.min_value(), 2)
  (spare, cutoff) = each((9, some(priority)), (10, none))
  expect shares_of([lines(9, priority, min_lines: 2)], spare).cutoff == cutoff
}

test "any Int is a priority" {
  expect heights_of([lines(9, Int.min_value()), lines(3, Int.max_value())], 30) == [20, 30]
}
