// Lays out inputs that are large in each direction. Quadratic work on any of them would take hours.
import textcards { Card, Field, Item }

const count = 200_000

fn field(take items: List<Item>, priority: Int = 0) -> Field {
  Field { items, line_height: 1, ellipsis_width: 1, priority }
}

// Each word needs a line to itself on a card that's 10 wide.
fn words(size: Size) -> List<Item> { List.filled(size, Item { width: 8, space_after: 1 }) }

fn check(name: Str, cards: [Card], expected_shown: Int) {
  start = Clock.monotonic()
  row = textcards.lay_out_row(cards)
  Console.print("{name}: {Clock.monotonic() - start}")
  shown = row.sum(layouts => layouts.sum(layout => Int(layout.shown.end)))
  if shown != expected_shown { panic("the wrong number of items was shown") }
}

fn main() {
  long = field(words(5 * count))
  check("a long field", [Card { width: 10, height: 4 * count, fields: [long] }], 4 * count)
  check("a long field on a small card", [Card { width: 10, height: 3, fields: [long] }], 3)

  stairs = field(List.filled_by(count, index => Item { width: 0, height: index + 1 }))
  check(
    "a line of ever taller items",
    [Card { width: 10, height: count / 2, fields: [stairs] }],
    count / 2,
  )

  fields = List.filled_by(count, index => field(words(4), index % 100))
  check("many fields", [Card { width: 10, height: 3 * count, fields }], 3 * count)

  card = Card { width: 10, height: 7, fields: [field(words(2)), field(words(6)), field(words(2))] }
  check("many cards", List.filled(count, card), 7 * count)
}
