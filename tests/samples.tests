// Builds small inputs for the other tests, and reads positions back.
import ../textcards { Card, Field, FieldLayout, Item, Length, LineCount, PieceKind }

pub fn words(widths: [Length]) -> List<Item> { widths.map(width => Item { width, space_after: 1 }) }

// A field whose lines are 10 tall, and whose spaces and ellipsis are 1 wide.
pub fn text(widths: [Length]) -> Field {
  Field { items: words(widths), line_height: 10, ellipsis_width: 1 }
}

// A field with one word on each of its lines, on a card that's 10 wide.
pub fn lines(count: Size, priority: Int = 0, min_lines: LineCount = 1, height: Int = 10) -> Field {
  Field { ..text(List.filled(count, Length(8))), line_height: height, priority, min_lines }
}

pub fn card(height: Length, take fields: List<Field>) -> Card { Card { width: 10, height, fields } }

pub fn line_counts(layouts: [FieldLayout]) -> List<Int> {
  layouts.map(layout => Int(layout.line_count))
}

pub fn tops(layouts: [FieldLayout]) -> List<Int> { layouts.map(layout => layout.top) }

pub fn corners(layout: FieldLayout) -> List<(PieceKind, Int, Int)> {
  layout.pieces.map(piece => (piece.kind, piece.x, piece.y))
}
