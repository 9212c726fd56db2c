// A slow, plain account of what fits, for the other tests. It uses only the package's types.
import ../textcards { Card, Field, Item }

// Each line's height, and the width of the last.
data Lines { heights: List<Int>, last_width: Int }

// Sets the first `count` items, or returns none if one of them can't be shown.
fn set_items(field: Field, count: Int, card: Card) -> Lines? {
  var heights = List<Int>(), x = 0
  for index, item in field.items[..count] {
    if is_too_large(item, card) { return none }
    before = field.items.get(index - 1)
    x += (before?.space_after else 0) + item.width
    if (before?.ends_line else true) or x > card.width {
      heights.push(field.line_height)
      x = item.width
    }

    heights[heights.size - 1] = max(heights[heights.size - 1], item.height else 0)
  }

  Lines { heights, last_width: x }
}

fn is_too_large(item: Item, card: Card) -> Bool {
  item.width > card.width or (item.height else 0) > card.height
}

// Returns how many lines it takes to reach the item at `index`.
pub fn line_count_through(field: Field, index: Int, card: Card) -> Int {
  set_items(field, index + 1, card)?.heights.size else panic("the item can be shown")
}

// Sets the first `shown` items, and then the ellipsis and link as one block. Returns each line's
// height, or none if the field can't end there.
pub fn line_heights(field: Field, shown: Int, card: Card) -> List<Int>? {
  lines = try set_items(field, shown, card)
  var heights = lines.heights, x = lines.last_width
  is_mid_line = field.items.get(shown - 1) is some(last)
    and field.items.get(shown) is some(next)
    and not last.ends_line
    and not is_too_large(next, card)
    and x + last.space_after + next.width <= card.width

  is_cut = shown < field.items.size
  if is_cut or field.link?.visibility == :always {
    if is_cut { x += field.ellipsis_width }
    if field.link is some(link) { x += link.space_before + link.width }

    // Only the final line is refitted, so the one before it can't be broken early.
    if x > card.width and is_mid_line { return none }
    if shown == 0 or x > card.width { heights.push(field.line_height) }
  }

  heights
}

// Returns the most items that fit in `line_count` lines and `height`.
pub fn most_shown(field: Field, card: Card, line_count: Int, height: Int) -> Int? {
  for shown in reverse 0..=field.items.size {
    heights = line_heights(field, shown, card) else continue
    if heights.size <= line_count and heights.sum() <= height { return shown }
  }

  none
}

// Returns the height of a field's tallest first line on any card, or 0 if it's empty on all.
pub fn first_line_height(cards: [Card], index: Size) -> Int {
  fields = cards.map(card => card.fields[index]).filter(has_content)
  fields.map(field => Int(field.line_height)).max() else 0
}

pub fn stacked(heights: [Int], gap: Int) -> Int {
  max(heights.filter(height => height > 0).sum(height => height + gap) - gap, 0)
}

fn has_content(field: Field) -> Bool {
  not field.items.is_empty() or field.link?.visibility == :always
}

// A field that's shown whole, or up to an item that's too large, isn't below its minimum.
pub fn lacks_lines(card: Card, index: Size, line_count: Int, shown: Int) -> Bool {
  field = card.fields[index]
  line_count < field.min_lines
    and field.items.get(shown) is some(next)
    and not is_too_large(next, card)
}
