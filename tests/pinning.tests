// Examples of cards whose last field is pinned to the bottom.
import ../textcards { Card, Length, Mismatched, TooShort, lay_out, lay_out_row }
import ./samples { corners, tops }
import ./worded { Passage, always_more, card_of, more, numbers, passage }

const title = passage("tent", priority: 2)
const summary = passage(numbers)
const price = passage("$610", priority: 1)
const sale = passage("sale")
const empty = passage("")

fn pinned(height: Length, passages: [Passage]) -> Card {
  Card { ..card_of(height, passages), gap: 1, pins_last_field: true }
}

fn unpinned(card: Card) -> Card { Card { ..card, pins_last_field: false } }

test "a pinned field ends at the bottom edge, and the others stay where they are" {
  card = pinned(10, [title, summary, price])
  layouts = lay_out(card)
  expect tops(layouts) == [0, 2, 9] and layouts[1].line_count == 4
  expect corners(layouts[2]) == [(:item(0), 0, 9)]
  expect tops(lay_out(unpinned(card))) == [0, 2, 7]
}

test "pinning changes nothing on a full card" {
  card = pinned(6, [title, summary, price])
  layouts = lay_out(card)
  expect summary.reading(layouts[1]) == "one two three / four five six…" and layouts[2].top == 5
  expect layouts == lay_out(unpinned(card))
}

test "room that's too little for another line lies above the pinned field" {
  card = pinned(7, [title, passage(numbers, line_height: 2), price])
  layouts = lay_out(card)
  expect summary.reading(layouts[1]) == "one two three…" and tops(layouts) == [0, 2, 6]
  expect tops(lay_out(unpinned(card))) == [0, 2, 5]
}

test "a pinned field moves with its ellipses and link" {
  last = passage(numbers, "eight", max_lines: 2, link: more)
  layout = lay_out(pinned(8, [title, last]))[1]
  expect last.reading(layout) == "…five six seven / eight nine… More"
  expect layout.top == 6 and layout.pieces.map(piece => piece.y) == [6, 6, 6, 6, 7, 7, 7, 7]
  expect corners(layout).last() == (:link, 12, 7)
}

test "a card's only field goes to the bottom, with the whole of its tall line" {
  var only = passage("$610 sale")
  only.field.items[1].height = 3
  layout = lay_out(pinned(6, [only]))[0]
  expect layout.top == 3 and layout.height == 3
  expect corners(layout) == [(:item(0), 0, 4), (:item(1), 5, 3)]
}

test "the only field with content goes to the bottom, and leaves the empty ones at the top" {
  expect tops(lay_out(pinned(6, [empty, empty, price]))) == [0, 0, 5]
}

test "an empty last field is at the bottom edge, and no other is pinned in its place" {
  layouts = lay_out(pinned(6, [title, sale, empty]))
  expect tops(layouts) == [0, 2, 6]
  expect layouts[2].height == 0 and layouts[2].pieces.is_empty()
}

test "a last field with only a link has content if the link is always shown" {
  first = passage("tent", priority: 1)
  linked = lay_out(pinned(6, [first, passage("", link: always_more)]))[1]
  expect linked.height == 1 and corners(linked) == [(:link, 0, 5)]

  blank = lay_out(pinned(6, [first, passage("", link: more)]))[1]
  expect blank.top == 6 and blank.line_count == 0 and blank.pieces.is_empty()
}

expect lay_out(pinned(6, [])) == []

test "each card of a row has its last field pinned" {
  row = lay_out_row([pinned(10, [title, summary, price]), pinned(10, [title, sale, price])])
  expect row.map(tops) == [[0, 2, 9], [0, 2, 9]]
  for layouts in row { expect corners(layouts[2]) == [(:item(0), 0, 9)] }
}

// Rule 6 of NOTES.md holds for pinned fields too.
test "in a row, a shorter or empty pinned field starts level with the tallest" {
  cards = [pinned(10, [title, sale]), pinned(10, [title, summary]), pinned(10, [title, empty])]
  expect lay_out_row(cards).map(layouts => (layouts[1].top, layouts[1].height))
    == [(6, 1), (6, 4), (6, 0)]
}

test "prices of different heights start level in a pinned row" {
  prices = [passage("$12"), passage("$610 with free delivery")]
  row = lay_out_row(prices.map(one => Card { ..card_of(10, [one]), pins_last_field: true }))
  expect row.map(layouts => layouts[0].top) == [8, 8]
}

test "a last field that's empty on every card of a row is at the bottom edge" {
  row = lay_out_row([pinned(6, [title, empty]), pinned(6, [title, empty])])
  expect row.map(tops) == [[0, 6], [0, 6]]
}

test "a row is refused unless its cards all make the same choice" {
  card = each(pinned(10, [title, price]), pinned(10, []))
  expect lay_out_row([card, unpinned(card)]) fails :mismatched(Mismatched { card: 1 })
  expect lay_out_row([unpinned(card), card]) fails :mismatched(Mismatched { card: 1 })
}

test "a pinned card needs the same height as any other" {
  expect lay_out(pinned(2, [title, price])) fails :too_short(TooShort { needed_height: 3 })
  expect tops(lay_out(pinned(3, [title, price]))) == [0, 2]
}
