// Prints three product cards: each by itself, with its price pinned, aligned as a row, and as the
// results of a search. The unit of length is a terminal cell. With a proportional font, only the
// measuring and the drawing would change.
import textcards { Card, Field, FieldLayout, Item, ItemRange, Link }
import unicode { display_width }

const card_width = 24
const card_height = 9
const ellipsis = "…"
const link_label = "More>"
const query = "folds gales wet"

data Product { title: Text, summary: Text, badges: List<Text> }

const products: List<Product> = [
  Product {
    title: "Camp kettle",
    summary: "Boils a liter in three minutes on any stove, and nests inside our largest pot. Its "
      + "handle stays cool and folds flat for packing.",
    badges: ["[$24]", "[In stock]"],
  },
  Product {
    title: "Four-season expedition tent with two porches, snow skirts and a repair kit",
    summary: "Pitches in five minutes, even in gloves, and has stood through gales on three "
      + "continents.",
    badges: ["[$610]", "[2 left]", "[Free delivery]", "[Ten-year warranty]"],
  },
  Product { title: "Wool socks", summary: "Warm when wet.", badges: ["[$12]", "[In stock]"] },
]

// Returns the text of each field's items. A badge is one item, so it's never split.
fn Product.labels(self) -> List<List<Text>> { [words(@title), words(@summary), @badges] }

fn words(text: Str) -> List<Text> { text.words().map(word => "{word}") }

fn measured(labels: [Text]) -> Field {
  Field {
    items: labels.map(label => Item { width: display_width(label), space_after: 1 }),
    line_height: 1,
    ellipsis_width: display_width(ellipsis),
  }
}

// Returns the first word that matches a term, and the word after it for context.
fn find_hit(labels: [Text], terms: [Text]) -> ItemRange? {
  start = try labels.find_where(label => terms.any(term => label.starts_with(term)))
  ItemRange { start, end: min(start + 2, labels.size) }
}

fn Product.card(self, terms: [Text]) -> Card {
  more = Link { width: display_width(link_label), space_before: 1 }
  title = Field { ..measured(words(@title)), priority: 3, min_lines: 2, max_lines: 2 }
  hit = find_hit(words(@summary), terms)
  summary = Field { ..measured(words(@summary)), priority: 2, link: more, hit }
  details = Field { ..measured(@badges), priority: 1, min_lines: 2 }
  Card { width: card_width, height: card_height, gap: 1, fields: [title, summary, details] }
}

// Returns the card's rows of text, inside a border.
fn draw(product: Product, layouts: [FieldLayout]) -> List<Text> {
  var rows = List<Text>.filled(card_height, "")
  for index, labels in product.labels() {
    for piece in layouts[index].pieces {
      label: Str = match piece.kind {
        :item(number) => labels[number]
        :ellipsis => ellipsis
        :link => link_label
      }

      rows[piece.y] = unicode.pad_end(rows[piece.y], piece.x) + label
    }
  }

  edge = "─".repeat(card_width + 2)
  var boxed: List<Text> = ["┌{edge}┐"]
  for row in rows { boxed.push("│ {unicode.pad_end(row, card_width)} │") }
  boxed.push("└{edge}┘")
  boxed
}

fn print_row(row: [List<FieldLayout>]) {
  drawn = List.filled_by(row.size, at => draw(products[at], row[at]))
  for y in 0..drawn[0].size { Console.print(drawn.map(rows => rows[y]).join(" ")) }
}

fn main() {
  cards = products.map(product => product.card([]))
  Console.print("Each card by itself:")
  print_row(cards.map(card => textcards.lay_out(card)))
  Console.print("With the price pinned to the bottom:")
  print_row(cards.map(card => textcards.lay_out(Card { ..card, pins_last_field: true })))
  Console.print("Aligned as a row:")
  print_row(textcards.lay_out_row(cards))
  Console.print("Search results for: {query}")
  print_row(textcards.lay_out_row(products.map(product => product.card(words(query)))))
}
