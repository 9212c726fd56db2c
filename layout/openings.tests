import ../tests/samples { text }
import ../textcards { Link }

// Returns the line count, shown items and height of each fit, on a card that's 10 wide.
fn fits(field: Field) -> List<(Int, Int, Int)> {
  frame = Frame { width: 10, height: 100 }
  lines = wrapping.wrap(field, frame)
  fits_of(field, lines, frame).map(fit => (Int(fit.line_count), Int(fit.end), fit.height))
}

test "a full line gives up its last word for the ellipsis" {
  expect fits(text([4, 5, 3])) == [(1, 1, 10), (2, 3, 20)]
  expect fits(text([4, 4, 3])) == [(1, 2, 10), (2, 3, 20)]
}

test "a field that's shown whole needs no room for an ellipsis or a More link" {
  expect fits(Field { ..text([4, 5]), link: Link { width: 4 } }) == [(1, 2, 10)]
}

test "a cut line leaves room for the link and its space" {
  field = Field { ..text([2, 2, 2, 9]), link: Link { width: 4, space_before: 1 } }
  expect fits(field) == [(1, 1, 10), (2, 4, 20)]
}

test "a link that's always shown cuts the text, or else takes a line of its own" {
  link = Link { width: 4, space_before: 1, visibility: :always }
  expect fits(Field { ..text([4, 5]), link }) == [(1, 1, 10), (2, 2, 20)]
  expect fits(Field { ..text([]), link }) == [(1, 0, 10)]
}

test "a field with nothing to show takes no line" {
  expect fits(Field { ..text([]), link: Link { width: 4 } }) == [(0, 0, 0)]
}

test "a field is cut at an item that's too wide" {
  expect fits(text([4, 11, 3])) == [(1, 1, 10)]
  expect fits(text([11])) == [(1, 0, 10)]
  expect fits(text([4, 5, 11])) == [(1, 1, 10), (2, 2, 20)]
}

test "a line that shows nothing more is offered only to reach the minimum" {
  expect fits(text([4, 10, 3])) == [(1, 1, 10), (3, 3, 30)]
  expect fits(Field { ..text([4, 10, 3]), min_lines: 2 }) == [(1, 1, 10), (2, 1, 20), (3, 3, 30)]
}

test "a line can also be cut before each item that makes it taller" {
  var field = text([1, 1, 1, 1, 1])
  field.items[1].height = 15
  field.items[3].height = 40
  expect fits(field) == [(1, 1, 10), (1, 3, 15), (1, 5, 40)]
}
