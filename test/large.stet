// Lays out inputs that are large in each direction. Quadratic work on any of them would take hours.
import textcards { Card, Field, Item, ItemRange }

const count = 200_000

fn field(take items: List<Item>, priority: Int = 0) -> Field {
  Field { items, line_height: 1, ellipsis_width: 1, priority }
}

// Each word needs a line to itself on a card that's 10 wide.
fn words(size: Size) -> List<Item> { List.filled(size, Item { width: 8, space_after: 1 }) }

fn check(name: Str, cards: [Card], expected_shown: Int) {
  start = Clock.monotonic()
  row = textcards.lay_out_row(cards)
  Console.print("{name}: {Clock.monotonic() - start}")
  shown = row.sum(layouts => layouts.sum(layout => layout.shown.end - layout.shown.start))
  if shown != expected_shown { panic("the wrong number of items was shown") }
}

fn main() {
  check_without_hits()
  check_with_hits()
  check_giving_up()
  check_pinned()
}

fn check_without_hits() {
  long = field(words(5 * count))
  check("a long field", [Card { width: 10, height: 4 * count, fields: [long] }], 4 * count)
  check("a long field on a small card", [Card { width: 10, height: 3, fields: [long] }], 3)

  stairs = field(List.filled_by(count, index => Item { width: 0, height: index + 1 }))
  check(
    "a line of ever taller items",
    [Card { width: 10, height: count / 2, fields: [stairs] }],
    count / 2,
  )

  fields = List.filled_by(count, index => field(words(4), index % 100))
  check("many fields", [Card { width: 10, height: 3 * count, fields }], 3 * count)

  card = Card { width: 10, height: 7, fields: [field(words(2)), field(words(6)), field(words(2))] }
  check("many cards", List.filled(count, card), 7 * count)
}

fn with_hit(take items: List<Item>, start: Size, end: Size) -> Field {
  Field { ..field(items), hit: ItemRange { start, end } }
}

fn check_with_hits() {
  half = count / 2
  late = with_hit(words(count), count - 1, count)
  check("a late hit on a small card", [Card { width: 10, height: 3, fields: [late] }], 3)
  check("a late hit on a tall card", [Card { width: 10, height: half, fields: [late] }], half)
  check("a late hit on a wide card", [Card { width: 9 * half, height: 1, fields: [late] }], half)
  check("hits that tie", [Card { width: 10, height: count, fields: [late, late, late] }], count)

  long = with_hit(words(count), half, count)
  check("a long hit", [Card { width: 10, height: half / 2, fields: [long] }], half / 2)

  stairs = List.filled_by(count, index => Item { width: 0, height: count - index })
  check(
    "a hit after a line of ever shorter items",
    [Card { width: 10, height: half, fields: [with_hit(stairs, count - 1, count)] }],
    half,
  )

  // This field has a different excerpt at each of 4 billion heights.
  posters = List.filled(half, Item { width: 8, height: 40_000 })
  gallery = with_hit(posters + words(half), half, half + 1)
  check(
    "hits after many tall items",
    [Card { width: 10, height: 4_000_000_020, fields: [gallery, gallery] }],
    half + 20,
  )

  short = with_hit(words(4), 3, 4)
  fields = List.filled(count, short)
  check("many fields with hits", [Card { width: 10, height: 5 * half, fields }], 5 * half)

  card = Card { width: 10, height: 5, fields: [short, short] }
  check("many cards with hits", List.filled(half, card), 5 * half)
}

// Each field wins 1,000 for its picture and uses 2, which leaves just enough for the next to win.
fn check_giving_up() {
  var summary = Field {
    ..with_hit([Item { width: 8, height: 1000 }] + words(3), 3, 4),
    max_lines: 2,
  }

  summary.items[3].width = 10
  card = Card { width: 10, height: 2 * count + 998, fields: List.filled(count, summary) }
  check("many fields that tie and give up room", [card], 2 * count)

  fields = List.filled_by(count, index => Field { ..summary, priority: index })
  check("many fields that give up room", [Card { ..card, fields }], 2 * count)

  small = Card { width: 10, height: 1001, fields: [summary, summary] }
  check("many cards that give up room", List.filled(count / 2, small), 2 * count)
}

fn check_pinned() {
  roomy = Card { width: 10, height: 0xffff_ffff, fields: [], pins_last_field: true }
  check("a long pinned field", [Card { ..roomy, fields: [field(words(5 * count))] }], 5 * count)

  card = Card { ..roomy, fields: [field(words(2)), field(words(3))] }
  check("many pinned cards", List.filled(count, card), 5 * count)
}
