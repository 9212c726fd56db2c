// Examples of which excerpt a field with a hit shows.
import sim
import tasks
import ../textcards { Card, Field, ItemRange, lay_out, lay_out_row }
import ./samples { corners }
import ./worded { always_more, card_of, more, numbers, passage, readings, shown }

test "an excerpt comes with its positions and its three ranges" {
  layout = lay_out(card_of(1, [passage(numbers, "eight")]))[0]
  expect layout.pieces.map(piece => piece.x) == [0, 1, 7, 12]
  expect layout.hidden_before == ItemRange { start: 0, end: 6 }
  expect layout.shown == ItemRange { start: 6, end: 8 }
  expect layout.hidden == ItemRange { start: 8, end: 10 }
}

test "a field starts as early as it can and still show its hit" {
  text = passage(numbers, "eight")
  expect readings(1, [text]) == ["…seven eight…"]
  expect readings(2, [text]) == ["…three four five / six seven eight…"]
  expect readings(3, [text]) == ["one two three / four five six / seven eight…"]
  expect readings(4, [text]) == ["one two three / four five six / seven eight nine / ten"]
}

test "an item that ends its line does so in an excerpt, but doesn't push the ellipsis down" {
  var text = passage(numbers, "eight")
  for index in [5, 7] { text.field.items[index].ends_line = true }
  expect readings(1, [text]) == ["…seven eight…"]
  expect readings(2, [text]) == ["…four five six / seven eight…"]
}

test "the leading ellipsis has a line to itself if the hit can't share one" {
  text = passage("see our internationalization characterization guide", "characterization guide")
  layout = lay_out(card_of(3, [text]))[0]
  expect text.reading(layout) == "… / characterization / guide"
  expect layout.hidden_before == ItemRange { start: 0, end: 3 } and layout.hidden.is_empty()
}

test "a link that's always shown follows an excerpt, or the whole text" {
  text = passage(numbers, "eight", link: always_more)
  expect readings(1, [text]) == ["…eight… More"]
  expect corners(lay_out(card_of(1, [text]))[0]).last() == (:link, 8, 0)
  expect readings(4, [text]) == ["one two three / four five six / seven eight nine / ten More"]
}

test "a More link is due when only the start is hidden" {
  text = passage(numbers, "ten", link: more)
  layout = lay_out(card_of(1, [text]))[0]
  expect text.reading(layout) == "…nine ten More"
  expect layout.pieces[3].x == 10 and layout.hidden.is_empty()
}

test "as much of a long hit is shown as fits" {
  text = passage(numbers, "five six seven eight", link: more)
  expect readings(1, [text]) == ["…five six… More"]
  expect readings(2, [text]) == ["…five six seven / eight nine… More"]
  expect readings(1, [passage(numbers, numbers)]) == ["one two three…"]
}

test "a field starts at its first item if none of its hit can be shown" {
  (width, expected) = each((12, "…seven… More"), (11, "one… More"), (6, "… More"))
  text = passage(numbers, "seven", link: more)
  expect text.reading(lay_out(Card { ..card_of(1, [text]), width })[0]) == expected
}

test "an excerpt may start after an item that's too wide, and then has its minimum" {
  var first = passage(numbers, "five", priority: 1, min_lines: 4)
  first.field.items[1].width = 20
  expect shown(5, [first, passage(numbers)]) == [
    (0, 3, "…three four five / six seven eight / nine ten"),
    (3, 2, "one two three / four five six…"),
  ]
}

test "an item in the hit that's larger than the card isn't jumped over" {
  var text = passage(numbers, "seven eight nine ten")
  text.field.items[7].height = 2
  expect readings(1, [text]) == ["…five six seven…"]
}

test "an excerpt doesn't start after its hit's first item, even one that's too large" {
  guide = passage("our internationalization guide is here", "internationalization guide")
  expect shown(100, [guide]) == [(0, 1, "our…")]
}

test "a field asks for the room that a tall hit needs" {
  var first = passage(numbers, "eight", priority: 1, max_lines: 1)
  first.field.items[7].height = 2
  expect shown(3, [first, passage(numbers)]) == [(0, 2, "…seven eight…"), (2, 1, "one two three…")]
  expect shown(2, [first, passage(numbers)]) == [(0, 1, "one two three…"), (1, 1, "one two three…")]
}

test "a field passes on the room of a tall item that its excerpt leaves out" {
  var first = passage(numbers, "eight", priority: 1, max_lines: 1)
  first.field.items[0].height = 2
  expect readings(3, [first, passage(numbers)])
    == ["…seven eight…", "one two three / four five six…"]
}

test "a hit makes no field more important" {
  expect readings(3, [passage(numbers), passage(numbers, "five six seven eight nine ten")])
    == ["one two three / four five six…", "…five six seven…"]
}

test "the cards of a row may have different hits" {
  title = passage(numbers, "nine", priority: 1, min_lines: 2)
  short_title = passage("tent", priority: 1, min_lines: 2)
  details = passage(numbers, "six")
  row = lay_out_row([card_of(3, [title, passage("sale")]), card_of(3, [short_title, details])])
  expect title.reading(row[0][0]) == "…five six seven / eight nine ten"
  expect details.reading(row[1][1]) == "…four five six…"
  expect row.map(layouts => layouts[1].top) == [2, 2]
}

test "a hit that's cut on a narrow card is shown with the whole text on a wide one" {
  first = passage(numbers, "eight", priority: 1, max_lines: 2)
  narrow = card_of(4, [first, passage(numbers)])
  row = lay_out_row([narrow, Card { ..narrow, width: 50 }])
  expect row[0].map(layout => first.reading(layout))
    == ["…three four five / six seven eight…", "one two three / four five six…"]
  expect row[1].map(layout => first.reading(layout)) == [numbers, numbers]
  expect row.map(layouts => layouts[1].top) == [2, 2]
}

test "a hit that's empty or outside the items is bad input" {
  (start, end) = each((3, 3), (5, 4), (9, 11))
  field = passage(numbers).field
  sim.allow_panics(1)
  expect tasks.isolated(() => Field { ..field, hit: ItemRange { start, end } }) fails
}
