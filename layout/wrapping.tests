import ../tests/samples { text, words }

const small_card = Frame { width: 10, height: 100 }

fn spans(items: [Item], width: Length) -> List<(Int, Int)> {
  wrap(Field { ..text([]), items }, Frame { ..small_card, width })
    .map(line => (Int(line.start), Int(line.end)))
}

test "a line may be exactly full, and the space after it takes no room" {
  expect spans(words([4, 5, 3]), 10) == [(0, 2), (2, 3), (3, 3)]
  expect spans(words([4, 5, 3]), 9) == [(0, 1), (1, 3), (3, 3)]
}

test "with no items there's only the empty line" { expect spans([], 10) == [(0, 0)] }

test "wrapping stops at an item that's too wide for any line" {
  expect spans(words([4, 11, 3]), 10) == [(0, 1), (1, 1)]
  expect spans(words([11, 3]), 10) == [(0, 0)]
}

test "wrapping stops at an item that's taller than the card" {
  expect spans([Item { width: 2 }, Item { width: 2, height: 100 }], 10) == [(0, 2), (2, 2)]
  expect spans([Item { width: 2 }, Item { width: 2, height: 101 }], 10) == [(0, 1), (1, 1)]
}

test "an item can end its line early" {
  items = [Item { width: 2, ends_line: true }, Item { width: 2, ends_line: true }]
  expect spans(items, 10) == [(0, 1), (1, 2), (2, 2)]
}

test "a tall item makes only its own line taller, and a short one changes nothing" {
  items = [Item { width: 6, height: 3 }, Item { width: 6, height: 25 }, Item { width: 6 }]
  expect wrap(Field { ..text([]), items }, small_card).map(line => line.bottom())
    == [10, 35, 45, 55]
}

test "wrapping stops at the field's maximum" {
  expect wrap(Field { ..text([9, 9, 9]), max_lines: 2 }, small_card).map(line => Int(line.end))
    == [1, 2]
}
