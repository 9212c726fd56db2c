import ../tests/samples { corners, text }
import ../textcards { Link }

// Returns where each piece goes, on a card that's 10 wide.
fn placed(field: Field, fit: Fit) -> List<(PieceKind, Int, Int)> {
  corners(place(field, Frame { width: 10, height: 100 }, fit, 0))
}

test "an excerpt has an ellipsis at each end where something is hidden" {
  fit = Fit { start: 1, end: 3, line_count: 1, height: 10 }
  expect placed(text([2, 3, 4, 5]), fit)
    == [(:ellipsis, 0, 0), (:item(1), 1, 0), (:item(2), 5, 0), (:ellipsis, 9, 0)]
  expect placed(text([2, 3, 4]), fit) == [(:ellipsis, 0, 0), (:item(1), 1, 0), (:item(2), 5, 0)]
}

test "the leading ellipsis takes room on the first line, and may stand alone there" {
  expect placed(text([2, 4, 5]), Fit { start: 1, end: 3, line_count: 2, height: 20 })
    == [(:ellipsis, 0, 0), (:item(1), 1, 0), (:item(2), 0, 10)]
  expect placed(text([2, 10]), Fit { start: 1, end: 2, line_count: 2, height: 20 })
    == [(:ellipsis, 0, 0), (:item(1), 0, 10)]
}

test "the leading ellipsis is centered on a tall line" {
  var field = text([2, 2])
  field.items[1].height = 16
  expect placed(field, Fit { start: 1, end: 2, line_count: 1, height: 16 })
    == [(:ellipsis, 0, 3), (:item(1), 1, 0)]
}

test "a More link is due when only the start is hidden" {
  field = Field { ..text([9, 2]), link: Link { width: 4, space_before: 1 } }
  expect placed(field, Fit { start: 1, end: 2, line_count: 1, height: 10 })
    == [(:ellipsis, 0, 0), (:item(1), 1, 0), (:link, 4, 0)]
}
