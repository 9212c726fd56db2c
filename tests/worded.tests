// Builds fields from words, and reads their layouts back as text. A slash marks a new line.
import ../textcards { Card, Field, FieldLayout, ItemRange, Length, LineCount, Link, lay_out }
import ./samples

// A field, and the words that it was measured from.
pub data Passage { words: List<Text>, field: Field }

pub const numbers = "one two three four five six seven eight nine ten"
pub const more = Link { width: 4, space_before: 1 }
pub const always_more = Link { ..more, visibility: :always }

// Each word is as wide as its letters. "PIC" is 3 tall, and "PICTURE" is 5 tall. `hit` is some of
// the words of `text`.
pub fn passage(
  text: Str,
  hit: Str = "",
  priority: Int = 0,
  min_lines: LineCount = 1,
  max_lines: LineCount? = none,
  link: Link? = none,
  line_height: Int = 1,
) -> Passage {
  words = text.words().map(word => "{word}")
  plain = samples.text(words.map(word => Length(word.size)))
  var field = Field { ..plain, line_height, link, priority, min_lines, max_lines }
  for index, word in words {
    if word == "PIC" { field.items[index].height = 3 }
    if word == "PICTURE" { field.items[index].height = 5 }
  }

  if not hit.is_empty() {
    offset = text.find_bytes(hit) else panic("the hit is in the text")
    start = text[..offset].words().count()
    field.hit = ItemRange { start, end: start + hit.words().count() }
  }

  Passage { words, field }
}

pub fn card_of(height: Length, passages: [Passage]) -> Card {
  Card { width: 16, height, fields: passages.map(one => one.field) }
}

pub fn Passage.reading(self, layout: FieldLayout) -> Text {
  var lines = List<Text>.filled(layout.line_count, "")
  for piece in layout.pieces {
    label: Str = match piece.kind {
      :item(index) => @words[index]
      :ellipsis => "…"
      :link => "More"
    }

    lines[piece.line] += " ".repeat(piece.x - lines[piece.line].char_count()) + label
  }

  lines.join(" / ")
}

// Returns each field's top, height and text.
pub fn shown(height: Length, passages: [Passage]) -> List<(Int, Int, Text)> {
  layouts = lay_out(card_of(height, passages))
  List.filled_by(layouts.size, index => {
    layout = layouts[index]
    (layout.top, layout.height, passages[index].reading(layout))
  })
}

pub fn readings(height: Length, passages: [Passage]) -> List<Text> {
  shown(height, passages).map(one => one.2)
}
