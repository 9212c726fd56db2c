// Examples of giving up room. It takes both a hit and a picture for a better excerpt to be shorter.
import ../textcards { Card, lay_out, lay_out_row }
import ./samples { tops }
import ./worded { Passage, card_of, more, numbers, passage, readings, shown }

fn summary(priority: Int = 1) -> Passage {
  text = "PIC one two three four five waterproof tent"
  passage(text, "waterproof", priority, max_lines: 2, link: more)
}

const its_hit = "…three four five / waterproof… More"
const its_picture = "PIC one… More"
const one_line = "one two three…"
const two_lines = "one two three / four five six…"

test "a taller card doesn't hide a hit behind a picture" {
  expect shown(each(2, 3, 100), [summary()]) == [(0, 2, its_hit)]
}

test "a pinned field ends at the bottom edge after it gives up room" {
  expect lay_out(Card { ..card_of(100, [summary()]), pins_last_field: true })[0].top == 98
}

test "text that fits stays whole on a taller card" {
  gallery = passage("one two three PICTURE PICTURE tent", "tent", min_lines: 2)
  expect shown(each(7, 10, 100), [gallery]) == [(0, 7, "one two three / PICTURE PICTURE / tent")]
}

test "naming a hit that's already in view changes nothing" {
  first = passage("one two three four five PIC", each("", "five"), priority: 1)
  expect shown(4, [first, passage(numbers, min_lines: 2)])
    == [(0, 2, "one two three / four five…"), (2, 2, two_lines)]
}

test "optional lines may leave a field as tall as it was, or make it shorter" {
  height = each(2, 3)
  var text = passage(numbers, "four five", max_lines: 2)
  text.field.items[5].height = height
  expect readings(height, [text]) == ["one two three / four five…"]
}

// README.md shows this card.
test "room that's given up goes to a less important minimum" {
  expect shown(4, [summary(), passage(numbers, min_lines: 3)])
    == [(0, 2, its_hit), (2, 2, two_lines)]
}

test "room that's given up passes over a gap and an empty field" {
  (height, last_top) = each((8, 7), (10, 9))
  middle = passage(numbers, min_lines: 3, max_lines: 3)
  passages = [summary(), passage(""), middle, passage("sale")]
  layouts = lay_out(Card { ..card_of(height, passages), gap: 1, pins_last_field: true })
  expect tops(layouts) == [0, 2, 3, last_top]
  expect summary().reading(layouts[0]) == its_hit
  expect middle.reading(layouts[2]) == "one two three / four five six / seven eight…"
}

test "room that's given up goes to a more important optional line" {
  expect shown(4, [passage(numbers, priority: 2), summary()])
    == [(0, 2, two_lines), (2, 2, its_hit)]
}

test "room that's given up goes to minimums before optional lines" {
  expect shown(5, [passage(numbers, priority: 2), summary(), passage(numbers, min_lines: 2)])
    == [(0, 1, one_line), (1, 2, its_hit), (3, 2, two_lines)]
}

test "a field that's held back gets no optional line, even one that would save room" {
  title = passage("one two three PICTURE", priority: 2, min_lines: 3)
  expect shown(6, [title, summary()]) == [(0, 2, "one two three / …"), (2, 3, its_picture)]
}

test "a row gives up only the room that none of its cards uses" {
  (beside, top) = each(("tent", 2), ("PIC tent", 3))
  sale = passage("sale")
  row = lay_out_row([
    card_of(6, [summary(), sale]),
    card_of(6, [passage(beside, priority: 1), sale]),
  ])
  expect row.map(layouts => layouts[1].top) == [top, top]
  expect summary().reading(row[0][0]) == its_hit and row[0][0].height == 2
}

test "room that's given up goes to a picture on a less important required line" {
  expect shown(5, [summary(), summary(priority: 0)]) == [(0, 2, its_hit), (2, 2, its_hit)]
  expect shown(5, [summary(), passage("PIC tent")]) == [(0, 2, its_hit), (2, 3, "PIC tent")]
}

test "a minimum takes back optional lines if room that's given up puts it within reach" {
  last = passage(numbers, min_lines: 2, line_height: 2)
  expect shown(7, [passage(numbers, priority: 2), summary(), last])
    == [(0, 1, one_line), (1, 2, its_hit), (3, 4, two_lines)]
}

test "a minimum takes back a less important picture if room that's given up puts it within reach" {
  middle = passage(numbers, min_lines: 2, line_height: 3)
  expect shown(9, [summary(), middle, summary(priority: -1)]).map(one => one.1) == [2, 6, 1]
}

test "equally important minimums are offered room that's given up in the card's order" {
  long = passage(numbers, min_lines: 4)
  expect shown(8, [summary(priority: 0), long, long]).map(one => one.1) == [2, 4, 2]
}

test "a field gives up nothing if it goes on to use all that it won" {
  var first = summary()
  first.field.max_lines = none
  last = passage(numbers, min_lines: 2, line_height: 3)
  expect shown(8, [first, last])
    == [(0, 5, "PIC one two / three four five / waterproof tent"), (5, 3, one_line)]
}

// Rule 7 of NOTES.md allows this. The last field could reach its minimum with the title's two
// optional lines and the spare room, but then the summary couldn't have given up that room.
test "a field keeps the optional lines that let less important fields give up room" {
  var title = passage("our characterization tent PICTURE", "tent", priority: 2, min_lines: 2)
  title.field.items[3].height = 9
  last = passage(numbers, min_lines: 2, line_height: 3)
  expect shown(9, [title, summary(), last])
    == [(0, 3, "our / characterization / tent…"), (3, 2, its_hit), (5, 3, one_line)]
}

test "room that a field wins for a picture is its own to spend on plain lines" {
  text = "waterproof four person tents with two porches"
  first = each(passage(numbers, priority: 1), passage(numbers, priority: -1, min_lines: 3))
  expect shown(4, [first, passage("PIC {text}", text)])
    == [(0, 1, one_line), (1, 3, "…waterproof four / person tents / with two porches")]
}
