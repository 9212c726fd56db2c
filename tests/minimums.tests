// Examples of when a field has its minimum, and of whom it holds back until it does.
import ../textcards { Field, lay_out, lay_out_row }
import ./samples { card, corners, line_counts, lines, text }
import ./worded { card_of, numbers, passage, readings, shown }

test "a short title's unused minimum goes to the summary" {
  layouts = lay_out(card(60, [lines(1, 3, min_lines: 3), lines(9, 2), lines(9, 1, min_lines: 2)]))
  expect line_counts(layouts) == [1, 3, 2]
}

test "room that a neighbor opens up gives no optional line while a title is below its minimum" {
  title = Field { ..lines(2, 9, min_lines: 2), line_height: 50 }
  tall = Field { ..lines(1), line_height: 30 }
  row = lay_out_row([card(90, [title, tall]), card(90, [lines(1, 9), lines(5)])])
  expect row.map(line_counts) == [[1, 1], [1, 1]]
}

test "a field that's cut at a tall item is below its minimum, unless the card could never hold it" {
  (height, expected) = each((40, [1, 1]), (41, [1, 3]), (50, [1, 3]))
  var title = Field { ..text([2, 2]), priority: 9, min_lines: 2 }
  title.items[1].height = height
  expect line_counts(lay_out(card(40, [title, lines(5)]))) == expected
}

test "a tall item on a required line comes before a less important field's minimum" {
  var title = Field { ..text([2, 2]), priority: 9 }
  title.items[1].height = 30
  layouts = lay_out(card(40, [title, lines(5, min_lines: 3)]))
  expect layouts.map(layout => layout.height) == [30, 10]
}

test "an item that's taller than the card costs the row's summaries no lines" {
  title = Field { ..text([2, 2]), line_height: 60, priority: 9, min_lines: 2 }
  summary = Field { ..lines(20, 1, min_lines: 2), line_height: 20 }
  var with_poster = title
  with_poster.items[1].height = 400
  row = lay_out_row([card(300, [with_poster, summary]), card(300, [title, summary])])
  expect row.map(line_counts) == [[1, 12], [1, 12]]
  expect corners(row[0][0]) == [(:item(0), 0, 0), (:ellipsis, 2, 0)]
}

test "an ellipsis alone counts toward a minimum" {
  expect shown(5, [passage("PICTURE tent", priority: 1), passage(numbers)])
    == [(0, 1, "…"), (1, 4, "one two three / four five six / seven eight nine / ten")]
}

test "a better excerpt within the minimum holds others back, even if it's out of reach" {
  var first = passage(numbers, "ten", priority: 1, min_lines: 2)
  first.field.items[7].height = 4
  expect readings(4, [first, passage(numbers)]) == ["…nine ten", "one two three…"]

  // No excerpt can hold an item that's taller than the card.
  expect readings(3, [first, passage(numbers)]) == ["…nine ten", "one two three / four five six…"]
}

test "a field gives up its minimum for a tall hit, and then holds others back" {
  var first = passage(numbers, "eight", priority: 1, min_lines: 2, line_height: 2)
  first.field.items[7].height = 5
  expect readings(5, [first, passage(numbers)])
    == ["one two three / four five six…", "one two three…"]
  expect readings(7, [first, passage(numbers)]) == ["…seven eight…", "one two three…"]
}

test "a field that gets past its minimum only by optional lines holds nobody back" {
  var first = passage(numbers, "eight", priority: 1, min_lines: 2, max_lines: 3)

  // No excerpt with the hit has two lines, since "seven" can't share one with an ellipsis.
  first.field.items[6].width = 16
  first.field.items[8].height = 5
  expect lay_out(card_of(5, [first, passage(numbers)])).map(layout => layout.height) == [3, 2]
}
