// A slow, plain account of what fits, for the other tests. It uses only the package's types.
import ../textcards { Card, Field }

// Sets the first `shown` items, and then the ellipsis and link as one block. Returns each line's
// height, or none if the field can't end there.
pub fn line_heights(field: Field, shown: Int, width: Int) -> List<Int>? {
  var heights = List<Int>(), x = 0
  for index, item in field.items[..shown] {
    if item.width > width { return none }
    before = field.items.get(index - 1)
    x += (before?.space_after else 0) + item.width
    if (before?.ends_line else true) or x > width {
      heights.push(field.line_height)
      x = item.width
    }

    heights[heights.size - 1] = max(heights[heights.size - 1], item.height else 0)
  }

  is_mid_line = field.items.get(shown - 1) is some(last)
    and field.items.get(shown) is some(next)
    and not last.ends_line
    and x + last.space_after + next.width <= width

  is_cut = shown < field.items.size
  if is_cut or field.link?.visibility == :always {
    if is_cut { x += field.ellipsis_width }
    if field.link is some(link) { x += link.space_before + link.width }

    // Only the final line is refitted, so the one before it can't be broken early.
    if x > width and is_mid_line { return none }
    if shown == 0 or x > width { heights.push(field.line_height) }
  }

  heights
}

// Returns the most items that fit in `line_count` lines and `height`.
pub fn most_shown(field: Field, width: Int, line_count: Int, height: Int) -> Int? {
  for shown in reverse 0..=field.items.size {
    heights = line_heights(field, shown, width) else continue
    if heights.size <= line_count and heights.sum() <= height { return shown }
  }

  none
}

pub fn has_content(field: Field) -> Bool {
  not field.items.is_empty() or field.link?.visibility == :always
}

// A field with nothing more that it could show isn't below its minimum, however few lines it has.
pub fn lacks_lines(card: Card, index: Size, line_count: Int, shown: Int) -> Bool {
  field = card.fields[index]
  line_count < field.min_lines and field.items.get(shown) is some(next) and next.width <= card.width
}
