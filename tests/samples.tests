// Builds small inputs for the other tests.
import ../textcards { Field, Item, Length }

pub fn words(widths: [Length]) -> List<Item> { widths.map(width => Item { width, space_after: 1 }) }

// A field whose lines are 10 tall, and whose spaces and ellipsis are 1 wide.
pub fn text(widths: [Length]) -> Field {
  Field { items: words(widths), line_height: 10, ellipsis_width: 1 }
}
