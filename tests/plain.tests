// A slow, plain account of what fits, for the other tests. It uses only the package's types.
import ../textcards { Card, Field, FieldLayout, Item, Link }

// Each line's height, and the width of the last.
data Lines { heights: List<Int>, last_width: Int }

// Sets the first `count` items, or returns none if one of them can't be shown.
fn set_items(field: Field, count: Int, card: Card) -> Lines? {
  var heights = List<Int>(), x = 0
  for index, item in field.items[..count] {
    if is_too_large(item, card) { return none }
    before = field.items.get(index - 1)
    x += (before?.space_after else 0) + item.width
    if (before?.ends_line else true) or x > card.width {
      heights.push(field.line_height)
      x = item.width
    }

    heights[heights.size - 1] = max(heights[heights.size - 1], item.height else 0)
  }

  Lines { heights, last_width: x }
}

fn is_too_large(item: Item, card: Card) -> Bool {
  item.width > card.width or (item.height else 0) > card.height
}

// Returns how many lines it takes to reach the item at `index`.
fn line_count_through(field: Field, index: Int, card: Card) -> Int {
  set_items(field, index + 1, card)?.heights.size else panic("the item can be shown")
}

// Sets the items before `end`, and then the ellipsis and link as one block. Returns each line's
// height, or none if the field can't end there.
fn line_heights(field: Field, end: Int, card: Card) -> List<Int>? {
  lines = try set_items(field, end, card)
  var heights = lines.heights, x = lines.last_width
  is_mid_line = field.items.get(end - 1) is some(last)
    and field.items.get(end) is some(next)
    and not last.ends_line
    and not is_too_large(next, card)
    and x + last.space_after + next.width <= card.width

  is_cut = end < field.items.size
  if is_cut or field.link?.visibility == :always {
    if is_cut { x += field.ellipsis_width }
    if field.link is some(link) { x += link.space_before + link.width }

    // Only the final line is refitted, so the one before it can't be broken early.
    if x > card.width and is_mid_line { return none }
    if end == 0 or x > card.width { heights.push(field.line_height) }
  }

  heights
}

pub data Excerpt { start: Int, end: Int, line_count: Int, height: Int }

pub fn excerpt_of(layout: FieldLayout) -> Excerpt {
  shown = layout.shown
  Excerpt {
    start: shown.start,
    end: shown.end,
    line_count: layout.line_count,
    height: layout.height,
  }
}

// Every way to show a field on a card, the best first.
pub data Ways { field: Field, card: Card, excerpts: List<Excerpt> }

pub fn ways_of(card: Card) -> List<Ways> {
  card.fields.map(field => {
    var excerpts = List<Excerpt>()
    for start in 0..=(field.hit?.start else 0) {
      excerpts.append(excerpts_from(start, field, card))
    }

    excerpts.sort_by(one => (rank(one, field), -one.line_count))
    Ways { field, card, excerpts }
  })
}

// A lower rank is better.
fn rank(excerpt: Excerpt, field: Field) -> (Int, Int, Int) {
  hit_count = field.hit.map(hit => excerpt.end.clamp(hit.start, hit.end) - hit.start) else 0
  (-hit_count, excerpt.start, -excerpt.end)
}

fn excerpts_from(start: Int, field: Field, card: Card) -> List<Excerpt> {
  rest = if start == 0 { field } else { behind_ellipsis(start, field) }
  var excerpts = List<Excerpt>()
  for end in start..=field.items.size {
    count = rest.items.size - (field.items.size - end)
    heights = line_heights(rest, count, card) else continue
    excerpt = Excerpt { start, end, line_count: heights.size, height: heights.sum() }
    excerpts.push(excerpt)

    // A field reaches its minimum by moving its ellipsis down to the line where the next item
    // belongs.
    if is_cut_below_minimum(excerpt, field, card)
        and line_count_through(rest, count, card) > heights.size {
      height = excerpt.height + field.line_height
      excerpts.push(Excerpt { ..excerpt, line_count: heights.size + 1, height })
    }
  }

  excerpts
}

// Returns the field with one item, its leading ellipsis, in place of those before `start`.
fn behind_ellipsis(start: Int, field: Field) -> Field {
  var items = copy field.items[start - 1..]
  items[0] = Item { width: field.ellipsis_width }
  link = field.link.map(given => Link { ..given, visibility: :always })
  Field { ..field, items, link, hit: none }
}

pub fn Ways.best(self, line_count: Int, height: Int) -> Excerpt {
  @excerpts.first_where(one => one.line_count <= line_count and one.height <= height)
    else panic("an ellipsis fits on one line")
}

// `a` is better than `b`, or shows the same and comes nearer to the field's minimum.
pub fn Ways.is_before(self, a: Excerpt, b: Excerpt) -> Bool {
  (rank(a, @field), -a.line_count) < (rank(b, @field), -b.line_count)
}

pub fn Ways.choice(self, height: Int, allows_optional: Bool) -> Excerpt {
  @best(
    if allows_optional { @field.max_lines else Int.max_value() } else { @field.min_lines },
    height,
  )
}

pub fn Ways.is_below_minimum(self, excerpt: Excerpt) -> Bool {
  could_be_better = rank(@best(@field.min_lines, Int.max_value()), @field) < rank(excerpt, @field)
  is_cut_below_minimum(excerpt, @field, @card)
    or (excerpt.line_count < @field.min_lines and could_be_better)
}

// Returns the height of a field's tallest first line on any card, or 0 if it's empty on all.
pub fn tallest_first_line(cards: [Card], index: Size) -> Int {
  fields = cards.map(card => card.fields[index]).filter(has_content)
  fields.map(field => Int(field.line_height)).max() else 0
}

pub fn stacked(heights: [Int], gap: Int) -> Int {
  max(heights.filter(height => height > 0).sum(height => height + gap) - gap, 0)
}

fn has_content(field: Field) -> Bool {
  not field.items.is_empty() or field.link?.visibility == :always
}

// A field that's shown to its end, or up to an item that's too large, couldn't go on.
fn is_cut_below_minimum(excerpt: Excerpt, field: Field, card: Card) -> Bool {
  excerpt.line_count < field.min_lines
    and field.items.get(excerpt.end) is some(next)
    and not is_too_large(next, card)
}
