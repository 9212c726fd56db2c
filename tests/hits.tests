// Examples of fields with hits, read back as text. A slash marks a new line.
import sim
import tasks
import ../textcards { Card, Field, ItemRange, Length, lay_out, lay_out_row }
import ./worded { field_of, more, numbers, reading, with_hit }

fn card(height: Length, take fields: List<Field>) -> Card { Card { width: 16, height, fields } }

fn readings(height: Length, take fields: List<Field>) -> List<Text> {
  lay_out(card(height, fields)).map(reading)
}

test "an excerpt comes with its positions and its three ranges" {
  layout = lay_out(card(1, [with_hit(7, 8)]))[0]
  expect layout.pieces.map(piece => piece.x) == [0, 1, 7, 12]
  expect layout.hidden_before == ItemRange { start: 0, end: 6 }
  expect layout.shown == ItemRange { start: 6, end: 8 }
  expect layout.hidden == ItemRange { start: 8, end: 10 }
}

test "a field starts as early as it can and still show its hit" {
  expect readings(1, [with_hit(7, 8)]) == ["…seven eight…"]
  expect readings(2, [with_hit(7, 8)]) == ["…three four five / six seven eight…"]
  expect readings(3, [with_hit(7, 8)]) == ["one two three / four five six / seven eight…"]
  expect readings(4, [with_hit(7, 8)]) == ["one two three / four five six / seven eight nine / ten"]
}

test "a More link is due when only the start is hidden" {
  layout = lay_out(card(1, [Field { ..with_hit(9, 10), link: more }]))[0]
  expect reading(layout) == "…nine ten More"
  expect layout.pieces[3].x == 10 and layout.hidden.is_empty()
}

test "as much of a long hit is shown as fits" {
  field = Field { ..with_hit(4, 8), link: more }
  expect readings(1, [field]) == ["…five six… More"]
  expect readings(2, [field]) == ["…five six seven / eight nine… More"]
  expect readings(1, [with_hit(0, 10)]) == ["one two three…"]
}

test "a field starts at its first item if none of its hit can be shown" {
  (width, expected) = each((12, "…seven… More"), (11, "one… More"), (6, "… More"))
  fields = [Field { ..with_hit(6, 7), link: more }]
  expect reading(lay_out(Card { width, height: 1, fields })[0]) == expected
}

test "an excerpt may start after an item that's too wide, and then has its minimum" {
  var first = Field { ..with_hit(4, 5), priority: 1, min_lines: 4 }
  first.items[1].width = 20
  layouts = lay_out(card(5, [first, field_of(numbers)]))
  expect layouts.map(reading)
    == ["…three four five / six seven eight / nine ten", "one two three / four five six…"]
  expect layouts[1].top == 3
}

test "an item in the hit that's larger than the card isn't jumped over" {
  var field = with_hit(6, 10)
  field.items[7].height = 2
  expect readings(1, [field]) == ["…five six seven…"]
}

test "a field asks for the room that a tall hit needs" {
  var first = Field { ..with_hit(7, 8), priority: 1, max_lines: 1 }
  first.items[7].height = 2
  fields = [first, field_of(numbers)]
  expect readings(3, fields) == ["…seven eight…", "one two three…"]
  expect lay_out(card(3, fields)).map(layout => (layout.top, layout.height)) == [(0, 2), (2, 1)]
  expect readings(2, fields) == ["one two three…", "one two three…"]
  expect lay_out(card(2, fields)).map(layout => (layout.top, layout.height)) == [(0, 1), (1, 1)]
}

test "a field passes on the room of a tall item that its excerpt leaves out" {
  var first = Field { ..with_hit(7, 8), priority: 1, max_lines: 1 }
  first.items[0].height = 2
  expect readings(3, [first, field_of(numbers)])
    == ["…seven eight…", "one two three / four five six…"]
}

test "a hit makes no field more important" {
  expect readings(3, [field_of(numbers), with_hit(4, 10)])
    == ["one two three / four five six…", "…five six seven…"]
}

test "optional lines may leave a field as tall as it was, or make it shorter" {
  height = each(2, 3)
  var field = Field { ..with_hit(3, 5), max_lines: 2 }
  field.items[5].height = height
  expect readings(height, [field]) == ["one two three / four five…"]
}

test "a better excerpt within the minimum holds others back, even if it's out of reach" {
  var first = Field { ..with_hit(9, 10), priority: 1, min_lines: 2 }
  first.items[7].height = 4
  expect readings(4, [first, field_of(numbers)]) == ["…nine ten", "one two three…"]

  // No excerpt can hold an item that's taller than the card.
  expect readings(3, [first, field_of(numbers)]) == ["…nine ten", "one two three / four five six…"]
}

test "a field gives up its minimum for a tall hit, and then holds others back" {
  var first = Field { ..with_hit(7, 8), line_height: 2, priority: 1, min_lines: 2 }
  first.items[7].height = 5
  expect readings(5, [first, field_of(numbers)])
    == ["one two three / four five six…", "one two three…"]
  expect readings(7, [first, field_of(numbers)]) == ["…seven eight…", "one two three…"]
}

test "a field that gets past its minimum only by optional lines holds nobody back" {
  var first = Field { ..with_hit(7, 8), priority: 1, min_lines: 2, max_lines: 3 }

  // No excerpt with the hit has two lines, since "seven" can't share one with an ellipsis.
  first.items[6].width = 16
  first.items[8].height = 5
  expect lay_out(card(5, [first, field_of(numbers)])).map(layout => layout.height) == [3, 2]
}

test "the cards of a row may have different hits" {
  title = Field { ..with_hit(8, 9), priority: 1, min_lines: 2 }
  short_title = Field { ..field_of(["tent"]), priority: 1, min_lines: 2 }
  row = lay_out_row([card(3, [title, field_of(["sale"])]), card(3, [short_title, with_hit(5, 6)])])
  expect reading(row[0][0]) == "…five six seven / eight nine ten"
  expect reading(row[1][1]) == "…four five six…"
  expect row.map(layouts => layouts[1].top) == [2, 2]
}

test "a hit that's empty or outside the items is bad input" {
  (start, end) = each((3, 3), (5, 4), (9, 11))
  sim.allow_panics(1)
  expect tasks.isolated(() => with_hit(start, end)) fails
}
