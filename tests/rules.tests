// Checks each rule of NOTES.md on random rows, by looking only at what a caller gets back.
import random
import ../textcards {
  Card, Field, FieldLayout, ItemRange, LayoutError, Piece, PieceKind, TooNarrow, TooShort,
}
import ./plain { Ways }
import ./random_cards { picture_row, random_row, with_hits }

test "every rule holds on random rows" (seed: u64) {
  var rng = random.new(seed)
  for _ in 0..40 { check_outcome(random_row(edit rng, 3)) }
}

test "every rule holds on random rows with hits" (seed: u64) {
  var rng = random.new(seed)
  for _ in 0..40 { check_outcome(with_hits(edit rng, random_row(edit rng, 3))) }
}

test "every rule holds on random rows with hits and pictures" (seed: u64) {
  var rng = random.new(seed)
  for _ in 0..40 { check_outcome(picture_row(edit rng)) }
}

// Random rows are small, but generated values reach the ends of their types' ranges.
test "every rule holds for any lengths and priorities" (card: Card, seed: u64) {
  check_outcome([card])

  // Most generated cards are refused, so their fields are tried on the largest card too.
  largest = Card { ..card, width: 0xffff_ffff, height: 0xffff_ffff }
  check_outcome([largest])
  check_outcome([largest, Card { ..largest, width: card.width }])

  var rng = random.new(seed)
  check_outcome(with_hits(edit rng, [largest]))
}

test "a card by itself is laid out as a row of one" (seed: u64) {
  var rng = random.new(seed)
  for _ in 0..40 {
    cards = random_row(edit rng, 1)
    if refusal(cards) is none {
      expect textcards.lay_out(cards[0]) == textcards.lay_out_row(cards)[0]
    }
  }
}

test "the height that a refusal asks for is enough, and no less would be" (seed: u64) {
  var rng = random.new(seed)
  for _ in 0..40 {
    cards = with_height(random_row(edit rng, 3), 0)
    if refusal(cards) is some(:too_short(short)) {
      expect refusal(with_height(cards, short.needed_height)) is none
      expect refusal(with_height(cards, short.needed_height - 1)) == :too_short(short)
    }
  }
}

test "pinning moves the last field down as a whole, and changes nothing else" (seed: u64) {
  var rng = random.new(seed)
  for _ in 0..40 {
    cards = random_row(edit rng, 3)
    check_pinning(cards)
    check_pinning(with_hits(edit rng, cards))
  }
}

// Rule 9, and what rule 8 says of pinning.
fn check_pinning(cards: [Card]) {
  unpinned = cards.map(card => Card { ..card, pins_last_field: false })
  pinned = cards.map(card => Card { ..card, pins_last_field: true })
  expect refusal(pinned) == refusal(unpinned)
  if refusal(unpinned) is not none { return }

  var expected = textcards.lay_out_row(unpinned)
  bottom = expected.flat_map(layouts => layouts.map(one => one.top + one.height)).max() else 0
  drop = cards[0].height - bottom
  for edit layouts in expected {
    edit last = layouts.last() else continue
    last.top += drop
    for edit piece in last.pieces { piece.y += drop }
  }

  expect textcards.lay_out_row(pinned) == expected
}

fn check_outcome(cards: [Card]) {
  needed_height = first_lines_height(cards)
  if first_too_narrow(cards) is some(expected) {
    expect refusal(cards) == :too_narrow(expected)
  } else if needed_height > cards[0].height {
    expect refusal(cards) == :too_short(TooShort { needed_height })
  } else {
    check_row(cards, textcards.lay_out_row(cards))
  }
}

fn with_height(cards: [Card], height: Int) -> List<Card> {
  cards.map(card => Card { ..card, height })
}

fn refusal(cards: [Card]) -> LayoutError? {
  _ = textcards.lay_out_row(cards) catch error { return error }
  none
}

fn first_too_narrow(cards: [Card]) -> TooNarrow? {
  for at, card in cards {
    for index, field in card.fields {
      link_width = field.link.map(link => link.space_before + link.width) else 0
      needed_width = field.ellipsis_width + link_width
      if needed_width > card.width { return TooNarrow { card: at, field: index, needed_width } }
    }
  }

  none
}

fn first_lines_height(cards: [Card]) -> Int {
  heights = List.filled_by(cards[0].fields.size, index => plain.tallest_first_line(cards, index))
  plain.stacked(heights, cards[0].gap)
}

fn check_row(cards: [Card], row: [List<FieldLayout>]) {
  expect row.map(layouts => layouts.size) == cards.map(card => card.fields.size)
  for at, card in cards {
    for index, field in card.fields { check_content(field, row[at][index]) }
    check_geometry(card, row[at])
  }

  check_alignment(cards[0], row)
  check_sharing(cards, row)
}

// Rules 1 and 2, and that the link comes last.
fn check_content(field: Field, layout: FieldLayout) {
  shown = layout.shown
  expect shown.start <= min(shown.end, field.hit?.start else 0)
  expect layout.hidden_before == ItemRange { start: 0, end: shown.start }
  expect layout.hidden == ItemRange { start: shown.end, end: field.items.size }
  var kinds = List<PieceKind>()
  if shown.start > 0 { kinds.push(:ellipsis) }
  for index in shown.start..shown.end { kinds.push(:item(index)) }
  if shown.end < field.items.size { kinds.push(:ellipsis) }
  is_cut = kinds.has(:ellipsis)
  if field.link is some(link) and (is_cut or link.visibility == :always) { kinds.push(:link) }
  expect layout.pieces.map(piece => piece.kind) == kinds
}

// Rule 4, and that each piece has the size and spacing that it was given.
fn check_geometry(card: Card, layouts: [FieldLayout]) {
  for index, layout in layouts {
    expect 0 <= layout.top and layout.top + layout.height <= card.height
    var top = layout.top, number = 0
    for line in layout.pieces.chunks_by(piece => piece.line) {
      expect line[0].line == number
      top += check_line(card, card.fields[index], line, top)
      number += 1
    }

    expect top == layout.top + layout.height and number == layout.line_count
  }

  pieces = layouts.flat_map(layout => layout.pieces)
  for index, b in pieces {
    expect pieces[..index].all(a => a.x + a.width <= b.x or a.y + a.height <= b.y)
  }
}

// Returns the line's height.
fn check_line(card: Card, field: Field, line: [Piece], top: Int) -> Int {
  height = max(field.line_height, line.map(piece => piece.height).max() else 0)
  var right = 0
  for position, piece in line {
    space = if position == 0 {
      0
    } else {
      space_between(field, line[position - 1].kind, piece.kind)
    }

    expect (Int(piece.width), Int(piece.height)) == measured_size(field, piece.kind)
    expect piece.x == right + space and piece.y == top + (height - piece.height) / 2
    right = piece.x + piece.width
  }

  expect right <= card.width
  height
}

fn space_between(field: Field, previous: PieceKind, kind: PieceKind) -> Int {
  match kind {
    :item(_) if previous == :ellipsis => 0
    :item(index) => field.items[index - 1].space_after
    :ellipsis => 0
    :link => field.link?.space_before else panic("the field has no link")
  }
}

fn measured_size(field: Field, kind: PieceKind) -> (Int, Int) {
  match kind {
    :item(index) => (field.items[index].width, field.items[index].height else field.line_height)
    :ellipsis => (field.ellipsis_width, field.line_height)
    :link => (field.link?.width else panic("the field has no link"), field.line_height)
  }
}

// Rule 6, and that a field starts one gap below the tallest of those before it, unless it's pinned.
fn check_alignment(first: Card, row: [List<FieldLayout>]) {
  var bottom = 0
  for index in 0..first.fields.size {
    if bottom > 0 and tallest(row, index) > 0 { bottom += first.gap }
    is_pinned = first.pins_last_field and index == first.fields.size - 1
    top = if is_pinned { first.height - tallest(row, index) } else { bottom }
    expect top >= bottom and row.all(layouts => layouts[index].top == top)
    bottom += tallest(row, index)
  }
}

fn tallest(row: [List<FieldLayout>], index: Size) -> Int {
  row.map(layouts => layouts[index].height).max() else panic("the row has a card")
}

// Rules 3, 5 and 7.
fn check_sharing(cards: [Card], row: [List<FieldLayout>]) {
  heights = List.filled_by(row[0].size, index => tallest(row, index))
  spare = cards[0].height - plain.stacked(heights, cards[0].gap)
  ways = cards.map(card => plain.ways_of(card))
  takable = List.filled_by(heights.size, index => heights[index] - most_owned(ways, heights, index))
  var lacking = List<Int>()
  for at, card in cards {
    for index, layout in row[at] {
      if ways[at][index].is_below_minimum(plain.excerpt_of(layout)) {
        lacking.push(card.fields[index].priority)
      }
    }
  }

  for at, card in cards {
    for index, field in card.fields {
      is_blocked = lacking.any(priority => priority > field.priority)
      allowed = if is_blocked { field.min_lines } else { field.max_lines else Int.max_value() }
      shown = plain.excerpt_of(row[at][index])
      expect shown.line_count <= allowed
      room = tallest(row, index) + spare
      expect ways[at][index].best(allowed, room) == shown
      if field.hit is some(hit) and shown.end < hit.end {
        expect not ways[at][index].excerpts.any(one => {
          one.end >= hit.end and one.line_count <= allowed and one.height <= room
        })
      }

      // The optional lines of less important fields wouldn't help it, nor any help its minimum.
      var outranked = 0
      for other, rival in card.fields {
        if rival.priority < field.priority { outranked += takable[other] }
      }

      expect ways[at][index].best(allowed, room + outranked) == shown
      required = ways[at][index].best(field.min_lines, room + takable.sum() - takable[index])
      expect not ways[at][index].is_before(required, shown)
    }
  }
}

// Returns the most of a field's room that rule 7 could call its own. A layout doesn't say whether
// room was given up, so wherever that could matter all of it counts, and model.tests is exact.
fn most_owned(ways: [List<Ways>], heights: [Int], index: Size) -> Int {
  own = ways.map(card => card[index])
  priority = own[0].field.priority
  could_matter = own.any(can_give_up)
    or ways.any(card => card.any(one => one.field.priority < priority and can_give_up(one)))
  if could_matter { return heights[index] }
  own.map(one => one.choice(heights[index], false).height).max() else panic("the row has a card")
}

fn can_give_up(ways: Ways) -> Bool {
  ways.excerpts.any(
    one => ways.choice(one.height, true).height < ways.choice(one.height, false).height
  )
}
