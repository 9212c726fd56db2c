// Builds fields from words, and reads their layouts back as text. A slash marks a new line.
import ../textcards { Field, FieldLayout, ItemRange, Length, Link }
import ./samples

pub const numbers: List<Text> = [
  "one", "two", "three", "four", "five", "six", "seven", "eight", "nine", "ten",
]

pub const more = Link { width: 4, space_before: 1 }

pub fn field_of(words: [Text]) -> Field {
  Field { ..samples.text(words.map(word => Length(word.size))), line_height: 1 }
}

pub fn with_hit(start: Size, end: Size) -> Field {
  Field { ..field_of(numbers), hit: ItemRange { start, end } }
}

pub fn reading(layout: FieldLayout) -> Text { reading_of(layout, numbers) }

pub fn reading_of(layout: FieldLayout, words: [Text]) -> Text {
  var lines = List<Text>.filled(layout.line_count, "")
  for piece in layout.pieces {
    label: Str = match piece.kind {
      :item(index) => words[index]
      :ellipsis => "…"
      :link => "More"
    }

    lines[piece.line] += " ".repeat(piece.x - lines[piece.line].char_count()) + label
  }

  lines.join(" / ")
}
