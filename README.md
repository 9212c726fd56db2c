# textcards
Shares a card's height among several wrapping text fields, such as a search result's title, summary and details. You measure the words. It hands out the lines, ends each cut field with an ellipsis and its link, and says where to draw everything and what's hidden. It can also align the fields across a row of cards:

    ┌──────────────────────────┐ ┌──────────────────────────┐ ┌──────────────────────────┐
    │ Camp kettle              │ │ Four-season expedition   │ │ Wool socks               │
    │                          │ │ tent with two porches,…  │ │                          │
    │                          │ │                          │ │                          │
    │ Boils a liter in three   │ │ Pitches in five minutes, │ │ Warm when wet.           │
    │ minutes on any stove,    │ │ even in gloves, and has  │ │                          │
    │ and nests inside… More>  │ │ stood through… More>     │ │                          │
    │                          │ │                          │ │                          │
    │ [$24] [In stock]         │ │ [$610] [2 left]          │ │ [$12] [In stock]         │
    │                          │ │ [Free delivery]…         │ │                          │
    └──────────────────────────┘ └──────────────────────────┘ └──────────────────────────┘

demo/main.stet prints those, and shows the whole job from measuring to drawing.

## Using it
Add it to your project with `stet add PATH/TO/THIS/FOLDER ui/textcards`.

```stet
import ui/textcards { Card, Field, Item, Link }

// A real program would ask its font for these sizes.
fn measured(words: [Str]) -> Field {
  items = words.map(word => Item { width: 8 * word.char_count(), space_after: 8 })
  Field { items, line_height: 20, ellipsis_width: 8 }
}

fn main() {
  texts = ["Camp kettle", "Boils fast on any stove and folds flat"].map(text => text.words().list())
  title = Field { ..measured(texts[0]), priority: 2, min_lines: 2 }
  summary = Field { ..measured(texts[1]), priority: 1, link: Link { width: 32, space_before: 8 } }

  for index, layout in textcards.lay_out(Card { width: 128, height: 60, fields: [title, summary] }) {
    words = texts[index]
    for piece in layout.pieces {
      label = match piece.kind { :item(number) => words[number]; :ellipsis => "…"; :link => "More" }
      Console.print("{label} at {piece.x}, {piece.y}")
    }

    hidden = words[layout.hidden.start..layout.hidden.end]
    if not hidden.is_empty() { Console.print("hidden: {hidden.join(" ")}") }
  }
}
```

The title needs only one of its two lines, so the summary gets the other. It reads "Boils fast on / any stove… More", and hides "and folds flat".

| Call | Returns |
|-|-|
| `lay_out(card)` | For each field: its `top`, `height` and `line_count`, the `pieces` to draw, and its `shown` and `hidden` ranges of items. |
| `lay_out_row(cards)` | The same for each card, with each field starting at the same height on all of them. |

textcards.stet describes every option. Lengths are whole numbers from 0 to 2^32 - 1, in any unit, and a `line_height` is at least 1. For fractional pixels, count in 1/64 of a pixel, round the card's size down, and round everything else up. `min_lines` is at least 1, and at most `max_lines`.

For JavaScript, build it with `stet release --lib js textcards.stet -o dist/js`, and call `layOut` as hosts/js/cards.mjs does.

## How lines are handed out
1. Each field with content gets one line, so that it can at least show an ellipsis. An empty field gets no line and no gap.
2. Fields grow to their `min_lines`, highest `priority` first. That includes the room for any tall items on those lines.
3. The rest goes to optional lines, highest priority first, up to each field's `max_lines`. A field gets none while a more important one, on any card of the row, is below its minimum.

Room that a field doesn't need or can't use passes to the next. A field counts as having its minimum once it shows all of its items, or all up to one that's wider or taller than the card. Between equal priorities, the next line goes to the field that it leaves shorter, or else to the earlier one.

An item is never split, so a last line gives up whole items to make room for its ellipsis and link. A field is cut at an item that's wider or taller than the card, so pass a long address as several items with no space between them. A tall item makes its line taller, and the field is cut there if there's no room for that. If the item is no taller than the card, that can leave the field below its minimum, and then less important fields get no optional lines, even if the room stays blank.

| Failure | When |
|-|-|
| `:too_short` | The card can't hold one line of each field with content, and the gaps. In a row, each field needs its tallest line height among the cards where it has content. It gives the height that's needed, so that you can enlarge the card or leave a field out. |
| `:too_narrow` | A field's ellipsis and link together are wider than the card, even if its text would fit. |
| `:mismatched` | The cards of a row differ in height, gap, number of fields or priorities. Their widths may differ. |

Time grows about in step with the input. A field of a million words takes around 0.2 s, or 2 s from JavaScript.

## What's proved
These hold for both calls, on every input. The claims are in textcards.stet, and rules.stet and rules/ define their terms, without calling any of the code that they judge.

**The spec's rules**
- A field has an ellipsis exactly when something in it is hidden.
- Its shown and hidden ranges together are its content, and the items drawn are the shown ones, once each and in order.
- No field has an optional line while a more important one in the row is below its minimum. A field that shows all of its items, or all up to one that's wider or taller than the card, isn't below it.

**What's drawn**
- Each piece has the size that you gave it, and is centered on its line with the spaces that you asked for. Lines above the last are as full as they can be.
- `line_count` is the number of lines that have pieces on them, and is at most `max_lines`. `height` is those lines' total.
- A link is there, once and last, exactly when it's due.
- Every piece is inside the card, and no two on a card overlap.
- Each field starts at the same height on every card of a row, one gap below the tallest of the fields above it. A field that's empty on every card takes no room and no gap.

**Spare room**
- No field could show more, or come nearer to its minimum, even with all the room that's left at the bottom of the row, unless `max_lines` or a more important field's minimum forbids it. This is among the layouts that refit only the field's last line and take no room from another field.
- No field is padded: with one line fewer, it would show less or be below its minimum.

**Priorities**
- No field could show more within its `min_lines`, or come nearer to them, even with the spare room, the room of every other field's optional lines, and that of all but the first line of each less important field.
- No field that may have optional lines could show more within its `max_lines`, even with the spare room and the room of every less important field's optional lines.

As above, these are among the layouts that refit only the field's last line. In a row, a field's room is the most that it takes on any card.

**Refusals**
- A card or a row is refused exactly when the table above says. The failure names the first card and field at fault, or the exact height that's needed. For a field that's too wide, it gives the exact width too.
- The calls always end. They can't panic, except where they add up the heights of a field's lines or of a card's first lines. Those sums aren't proved to fit in 64 bits, but it takes over a billion lines or fields to overflow them. Running out of memory isn't covered, and nor is passing an answer to JavaScript: a needed height of 2^53 or more, which takes over a million fields, throws `AnswerLost` in place of `too_short`.

## What's only tested
- Which of several equally important fields gets room that each could use. Random rows with tall items are compared with a slow model.
- The wording of a failure's message, the JavaScript build, and that large inputs are laid out in good time.

The ranges of lengths and line counts are checked at run time. In Stet a bad one panics where you build it, and in JavaScript the call throws.
