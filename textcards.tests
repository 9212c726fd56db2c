import ./tests/samples { card, corners, line_counts, lines, text, tops }
import ./tests/worded { card_of, more, passage }

test "a field that fits has no ellipsis, and no More link" {
  layout = lay_out(card(20, [Field { ..text([4, 5, 3]), link: Link { width: 4 } }]))[0]
  expect corners(layout) == [(:item(0), 0, 0), (:item(1), 5, 0), (:item(2), 0, 10)]
  expect layout.shown == ItemRange { start: 0, end: 3 } and layout.hidden.is_empty()
}

test "a cut field's last line is refitted around its ellipsis and link" {
  field = Field { ..text([9, 2, 2, 2, 9]), link: Link { width: 4, space_before: 1 } }
  layout = lay_out(card(29, [field]))[0]
  expect corners(layout)
    == [(:item(0), 0, 0), (:item(1), 0, 10), (:ellipsis, 2, 10), (:link, 4, 10)]
  expect layout.shown == ItemRange { start: 0, end: 2 }
  expect layout.hidden == ItemRange { start: 2, end: 5 }
}

test "a link that starts a line has no space before it" {
  link = Link { width: 4, space_before: 1, visibility: :always }
  layout = lay_out(card(20, [Field { ..text([9]), link }]))[0]
  expect corners(layout) == [(:item(0), 0, 0), (:link, 0, 10)]
}

test "every field has a line for its ellipsis before any has a second" {
  layouts = lay_out(card(30, [lines(5, 9, min_lines: 3), lines(5)]))
  expect line_counts(layouts) == [2, 1]
  expect corners(layouts[1]) == [(:item(0), 0, 20), (:ellipsis, 8, 20)]
}

test "an empty field takes neither a line nor a gap" {
  layouts = lay_out(Card { ..card(23, [lines(0), lines(1), lines(0), lines(1), lines(0)]), gap: 3 })
  expect layouts.map(layout => (layout.top, layout.height))
    == [(0, 0), (0, 10), (10, 0), (13, 10), (23, 0)]
  expect lay_out(card(0, [])) == []
}

test "pieces are centered on a tall item's line, which shrinks if that item is cut" {
  var field = text([2, 2])
  field.items[1].height = 16
  expect corners(lay_out(card(16, [field]))[0]) == [(:item(0), 0, 3), (:item(1), 3, 0)]
  expect corners(lay_out(card(15, [field]))[0]) == [(:item(0), 0, 0), (:ellipsis, 2, 0)]
}

test "a short item is centered on its line, rounding toward the top" {
  var line = passage("new icon tent", line_height: 4)
  line.field.items[1].height = 1
  expect corners(lay_out(card_of(4, [line]))[0])
    == [(:item(0), 0, 0), (:item(1), 4, 1), (:item(2), 9, 0)]
}

test "a card with no room for a line of each field is refused" {
  expect lay_out(Card { ..card(22, [lines(1), lines(4)]), gap: 3 }) fails :too_short(TooShort {
    needed_height: 23,
  })
}

test "a card with no room for an ellipsis and link is refused" {
  field = Field { ..text([1]), link: Link { width: 9, space_before: 1 } }
  expect lay_out(card(99, [lines(1), field])) fails :too_narrow(TooNarrow {
    card: 0,
    field: 1,
    needed_width: 11,
  })
}

test "the largest lengths don't overflow" {
  most: Length = 0xffff_ffff
  item = Item { width: most, space_after: most, height: most }
  field = Field {
    items: [item, item, item],
    line_height: most,
    ellipsis_width: most,
    min_lines: Int.max_value(),
  }

  layout = lay_out(Card { width: most, height: most, gap: most, fields: [field] })[0]
  expect corners(layout) == [(:ellipsis, 0, 0)]
}

test "in a row, each field starts below the tallest of the fields before it" {
  row = lay_out_row([card(60, [lines(1, 2), lines(9, 1)]), card(60, [lines(3, 2), lines(2, 1)])])
  expect row.map(line_counts) == [[1, 3], [3, 2]]
  expect row.map(tops) == [[0, 30], [0, 30]]
}

test "a field that's empty on one card keeps its place, unless it's empty on all" {
  row = lay_out_row([
    Card { ..card(23, [lines(0), lines(0), lines(1)]), gap: 3 },
    Card { ..card(23, [lines(1), lines(0), lines(1)]), gap: 3 },
  ])

  expect row.map(line_counts) == [[0, 0, 1], [1, 0, 1]]
  expect row.map(tops) == [[0, 10, 13], [0, 10, 13]]
}

test "one card's huge item doesn't hold its neighbor back" {
  var huge = lines(3)
  huge.items[0].height = 500
  row = lay_out_row([card(30, [huge]), card(30, [lines(3)])])
  expect corners(row[0][0]) == [(:ellipsis, 0, 0)] and row[1][0].hidden.is_empty()
}

test "cards in a row may differ in width" {
  narrow = card(50, [lines(2), lines(1)])
  row = lay_out_row([narrow, Card { ..narrow, width: 17 }])
  expect row.map(line_counts) == [[2, 1], [1, 1]] and tops(row[1]) == [0, 20]
}

test "cards that can't be aligned are refused" {
  first = card(50, [lines(1)])
  other =
    each(card(51, [lines(1)]), Card { ..first, gap: 1 }, card(50, []), card(50, [lines(1, 7)]))
  expect lay_out_row([first, first, other]) fails :mismatched(Mismatched { card: 2 })
}

test "a row's refusal names the first card that's too narrow, and its field" {
  linked = Field { ..text([1]), link: Link { width: 8, space_before: 1 } }
  wide = card(99, [lines(1), linked, linked])
  narrow = Card { ..wide, width: 9 }
  expect lay_out_row([wide, wide, narrow, narrow]) fails :too_narrow(TooNarrow {
    card: 2,
    field: 1,
    needed_width: 10,
  })
}

test "a card that's both mismatched and too narrow is refused for the mismatch" {
  first = card(50, [lines(1)])
  expect lay_out_row([first, Card { ..first, width: 0, gap: 1 }]) fails :mismatched(Mismatched {
    card: 1,
  })
}

test "a row's first faulty card is refused for its width before any height is judged" {
  narrow = Card { ..card_of(0, [passage("tent", link: more)]), width: 5 }
  expect lay_out_row([narrow, card_of(1, [passage("tent")])]) fails :too_narrow(TooNarrow {
    card: 0,
    field: 0,
    needed_width: 6,
  })

  expect lay_out_row([card_of(0, [passage("tent")]), narrow]) fails :too_narrow(TooNarrow {
    card: 1,
    field: 0,
    needed_width: 6,
  })
}

test "a row needs the tallest first line of each field, which is more than any one card needs" {
  large = Field { ..lines(1), line_height: 25 }
  cards = [
    Card { ..card(38, [large, lines(1)]), gap: 3 },
    Card { ..card(38, [lines(1), large]), gap: 3 },
  ]
  for one in cards { expect lay_out(one) succeeds }
  expect lay_out_row(cards) fails :too_short(TooShort { needed_height: 53 })
}

test "each refusal's message says what to change" {
  narrow = LayoutError.too_narrow(TooNarrow { card: 2, field: 1, needed_width: 10 })
  short = LayoutError.too_short(TooShort { needed_height: 53 })
  mismatched = LayoutError.mismatched(Mismatched { card: 3 })
  expect "{narrow}" == "card 2 needs a width of 10 for field 1's ellipsis and link"
  expect "{short}" == "a height of 53 is needed for one line of each field"
  expect "{mismatched}"
    == "card 3 differs from card 0 in height, gap, pinning, field count or priorities"
}

expect lay_out_row([]) == []

test "a line ends before an item that's larger than the card, so the link can go below it" {
  var field = Field { ..text([4, 3]), link: Link { width: 4 } }
  field.items.push(each(Item { width: 11 }, Item { width: 1, height: 21 }))
  expect corners(lay_out(card(20, [field]))[0])
    == [(:item(0), 0, 0), (:item(1), 5, 0), (:ellipsis, 0, 10), (:link, 1, 10)]
}
