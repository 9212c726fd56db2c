# textcards
Shares a card's height among several wrapping text fields, such as a search result's title, summary and details. You measure the words. It hands out the lines, ends each cut field with an ellipsis and its link, and says where to draw everything and what's hidden. It can also keep a search hit in view, pin the last field to the bottom, and align the fields across a row of cards:

    ┌──────────────────────────┐ ┌──────────────────────────┐ ┌──────────────────────────┐
    │ Camp kettle              │ │ Four-season expedition   │ │ Wool socks               │
    │                          │ │ tent with two porches,…  │ │                          │
    │                          │ │                          │ │                          │
    │ Boils a liter in three   │ │ Pitches in five minutes, │ │ Warm when wet.           │
    │ minutes on any stove,    │ │ even in gloves, and has  │ │                          │
    │ and nests inside… More>  │ │ stood through… More>     │ │                          │
    │                          │ │                          │ │                          │
    │ [$24] [In stock]         │ │ [$610] [2 left]          │ │ [$12] [In stock]         │
    │                          │ │ [Free delivery]…         │ │                          │
    └──────────────────────────┘ └──────────────────────────┘ └──────────────────────────┘

demo/main.stet prints those, and shows the whole job from measuring to drawing.

## Using it
Add it to your project with `stet add PATH/TO/THIS/FOLDER ui/textcards`.

```stet
import ui/textcards { Card, Field, Item, Link }

// A real program would ask its font for these sizes.
fn measured(words: [Str]) -> Field {
  items = words.map(word => Item { width: 8 * word.char_count(), space_after: 8 })
  Field { items, line_height: 20, ellipsis_width: 8 }
}

fn main() {
  texts = ["Camp kettle", "Boils fast on any stove and folds flat"].map(text => text.words().list())
  title = Field { ..measured(texts[0]), priority: 2, min_lines: 2 }
  summary = Field { ..measured(texts[1]), priority: 1, link: Link { width: 32, space_before: 8 } }

  for index, layout in textcards.lay_out(Card { width: 128, height: 60, fields: [title, summary] }) {
    words = texts[index]
    for piece in layout.pieces {
      label = match piece.kind { :item(number) => words[number]; :ellipsis => "…"; :link => "More" }
      Console.print("{label} at {piece.x}, {piece.y}")
    }

    hidden = words[layout.hidden.start..layout.hidden.end]
    if not hidden.is_empty() { Console.print("hidden: {hidden.join(" ")}") }
  }
}
```

The title needs only one of its two lines, so the summary gets the other. It reads "Boils fast on / any stove… More", and hides "and folds flat".

| Call | Returns |
|-|-|
| `lay_out(card)` | For each field: its `top`, `height` and `line_count`, the `pieces` to draw, and three ranges of its items: `hidden_before`, `shown`, and `hidden`, which comes after. |
| `lay_out_row(cards)` | The same for each card, with each field starting at the same height on all of them. |

textcards.stet describes every option. Lengths are whole numbers from 0 to 2^32 - 1, in any unit, and a `line_height` is at least 1. For fractional pixels, count in 1/64 of a pixel, round the card's size down, and round everything else up. `min_lines` is at least 1, and at most `max_lines`.

For JavaScript, build it with `stet release --lib js textcards.stet -o dist/js`, and call `layOut` as hosts/js/cards.mjs does.

## Keeping a search hit in view
Give a field a `hit`, which is a range of its items, and it starts late enough to show them. These are the same cards as results for "folds gales wet":

    ┌──────────────────────────┐ ┌──────────────────────────┐ ┌──────────────────────────┐
    │ Camp kettle              │ │ Four-season expedition   │ │ Wool socks               │
    │                          │ │ tent with two porches,…  │ │                          │
    │                          │ │                          │ │                          │
    │ …inside our largest pot. │ │ …in five minutes, even   │ │ Warm when wet.           │
    │ Its handle stays cool    │ │ in gloves, and has stood │ │                          │
    │ and folds flat… More>    │ │ through gales on… More>  │ │                          │
    │                          │ │                          │ │                          │
    │ [$24] [In stock]         │ │ [$610] [2 left]          │ │ [$12] [In stock]         │
    │                          │ │ [Free delivery]…         │ │                          │
    └──────────────────────────┘ └──────────────────────────┘ └──────────────────────────┘

In the example above, this makes the summary read "…any stove and / folds flat More":

```stet
summary = Field {
  ..measured(texts[1]),
  priority: 1,
  link: Link { width: 32, space_before: 8 },
  hit: textcards.ItemRange { start: 6, end: 8 },
}
```

In JavaScript, that's `hit: { start: 6, end: 8 }`. A range leaves out its end, and a hit can't be empty or reach outside the items. If you want words after the match, include them in the hit.

A field shows one unbroken run of items, its *excerpt*, which starts no later than its hit's first item, even one that's too large to show. Of those that fit its room and the lines that it's allowed, it takes the best:
1. the one that shows the most items of the hit,
2. then the one that starts earliest,
3. then the one that ends latest.

So a field starts at its first item if it has no hit, or none of the hit can be shown. If it starts later, `hidden_before` isn't empty, and the first piece is an `:ellipsis`. That wraps like an item with no space after it, so it may have a line to itself. A link that's shown when the field is cut is due when either end is hidden.

Tall items can make a better excerpt have more lines than a worse one, and yet be shorter, as when two lines of text replace one with a picture. A field that's allowed optional lines still shows the best, and the room that it doesn't use passes on.

## Pinning the last field to the bottom
Room that no field uses is normally left at the bottom of the card. Set `pins_last_field`, and it lies above the last field instead, on top of the usual gap. These cards are each laid out by themselves, and all end with their price:

    ┌──────────────────────────┐ ┌──────────────────────────┐ ┌──────────────────────────┐
    │ Camp kettle              │ │ Four-season expedition   │ │ Wool socks               │
    │                          │ │ tent with two porches,…  │ │                          │
    │ Boils a liter in three   │ │                          │ │ Warm when wet.           │
    │ minutes on any stove,    │ │ Pitches in five minutes, │ │                          │
    │ and nests inside our     │ │ even in gloves, and has  │ │                          │
    │ largest pot. Its handle  │ │ stood through… More>     │ │                          │
    │ stays cool and… More>    │ │                          │ │                          │
    │                          │ │ [$610] [2 left]          │ │                          │
    │ [$24] [In stock]         │ │ [Free delivery]…         │ │ [$12] [In stock]         │
    └──────────────────────────┘ └──────────────────────────┘ └──────────────────────────┘

```stet
card = Card { width: 128, height: 200, fields: [title, summary, price], pins_last_field: true }
```

In JavaScript, that's `pinsLastField: true`. The field's `top` and all its pieces move down together, so that its last line ends at the bottom edge. Nothing else changes, and it gets no more room or importance. If it's empty, its `top` is the card's height, and no other field is pinned in its place.

The cards of a row have to make the same choice. **In a row, the pinned field still starts at the same height on every card.** So the tallest ends at the bottom edge, and a shorter or empty one starts level with it.

## How lines are handed out
1. Each field with content gets one line, so that it can at least show an ellipsis. Even an ellipsis alone counts as a line toward its minimum. An empty field gets no line and no gap.
2. Fields grow to their `min_lines`, highest `priority` first. That includes the room for any tall items on those lines.
3. The rest goes to optional lines, highest priority first, up to each field's `max_lines`. A field gets none while a more important one, on any card of the row, is below its minimum.

Room that a field doesn't need or can't use passes to the next, and a hit makes no field more important. A field with fewer lines than its minimum counts as having it if its excerpt runs to its last item, or up to one that's wider or taller than the card, and no excerpt within that minimum would be better. Between equal priorities, the next line goes to the field that it leaves shorter, or else to the earlier one.

Room that a field wins in step 2 is its own, to spend on a better excerpt, even a shorter one. So it may win room for a picture, and spend it on several plain lines while a more important field stays cut.

If step 3 leaves a field with room that it uses on no card, steps 2 and 3 start again. This time each field that's allowed optional lines gives up such room as soon as it has won it, so that it goes to minimums first and then to optional lines, each by priority. Equally important fields first share step 2 as usual, and all give up what they don't use. Then each **in the card's order** wins all that its required lines can use of what's left, and keeps what it uses. They share step 3 as usual. A more important field that needed optional lines to get past its minimum keeps the fewest that do that, since no less important field could give up room without them.

An item is never split, so a last line gives up whole items to make room for its ellipsis and link. A field is cut at an item that's wider or taller than the card, so pass a long address as several items with no space between them. An excerpt may start after such an item, but never jumps over it. A tall item makes its line taller, and the field is cut there if there's no room for that. If the item is no taller than the card, that can leave the field below its minimum, and then less important fields get no optional lines, even if the room stays blank.

| Failure | When |
|-|-|
| `:too_short` | The card can't hold one line of each field with content, and the gaps. In a row, each field needs its tallest line height among the cards where it has content. It gives the height that's needed, so that you can enlarge the card or leave a field out. |
| `:too_narrow` | A field's ellipsis and link together are wider than the card, even if its text would fit. |
| `:mismatched` | The cards of a row differ in height, gap, pinning, number of fields or priorities. Their widths may differ. |

## How long it takes
**If strangers choose a card's fields, limit how many there may be.** Time grows about in step with the input, apart from these two cases:
- **Equally important fields that compete for room.** Each time that one of them runs out of room, all of them may be searched again, once or twice for each doubling of the card's height. So at worst, time grows with the number of tied fields, times all their items, times that number of doublings. One field of 100,000 words with a hit, tied with 1,000 short ones that each just miss their room at a different height, takes about 90 s. With 100 short ones it takes 15 s, and with a higher priority under 0.3 s. That card is 10 wide, and the long field's minimum is 100,000.
- **Giving up room.** That usually means handing out the lines twice. But they're handed out once more for each priority at which a field needs optional lines to get past its minimum. So at worst, the time is also multiplied by the number of priorities. 4,000 fields of four items that are built to do that take 3 s.

The times below are for a card that's 10 wide, with one word on each line and a `min_lines` of 1. **Wide cards and higher minimums take longer.**

| Input | Native | From JavaScript |
|-|-|-|
| One field of a million words | 0.1 s | 1 to 2 s |
| The same with its last word as its hit, on a card of 3 to 500,000 lines | 0.3 to 0.5 s | 4 to 7 s |
| Three tied fields of 200,000 words with such hits, on a card of 200,000 lines | 2 to 3 s | not measured |

The second takes 0.8 s natively with a minimum of a million lines, and 1.5 s with 500,000 words on each line.

## What's proved
These hold for both calls, on every input, pinned or not. The claims are in textcards.stet, and rules.stet and rules/ define their terms, without calling any of the code that they judge.

A field's *required* lines are its first `min_lines`, and any others are *optional*. Its *room* is its height, or in a row the most that it takes on any card. *Spare room* is what no field or gap takes.

Where a rule says what a field could show, it assumes that each line is filled before the next, and that only the last is cut. Breaking a line early might fit more, as by putting two tall items together, but that's never tried.

**The spec's rules**
- Each end of a field has an ellipsis exactly when something is hidden there.
- Its three ranges together are its content, in order, and the items drawn are the shown ones, once each and in order.
- No field has an optional line while a more important one in the row is below its minimum, as that's described above.

**Hits**
- The whole hit is shown if it could be, given all the spare room. Lines that `max_lines` or a more important field's minimum forbids don't count.
- A field never starts after its hit's first item, and hides its start only if it shows some of the hit.

**What's drawn**
- Each piece has the size that you gave it, and is centered on its line with the spaces that you asked for. Lines above the last are as full as they can be.
- `line_count` is the number of lines that have pieces on them, and is at most `max_lines`. `height` is those lines' total.
- A link is there, once and last, exactly when it's due.
- Every piece is inside the card, and no two on a card overlap.
- Each field starts at the same height on every card of a row. Unless it's pinned, that's one gap below the room of the field above it. A field that's empty on every card takes no room and no gap.
- A pinned field ends at the card's bottom edge, and is never higher than it would be by that rule. In a row, it's the tallest of them that ends there.

**Spare room**
- Given all the spare room, no field could show a better excerpt, or come nearer to its minimum by starting the line that its next item belongs on. Lines that `max_lines` or a more important field's minimum forbids don't count. There's no other exception.
- No field is padded: with one line fewer, it would show less or be below its minimum.

**Priorities**
- Required lines come first. No field could do better on its required lines, even with the spare room, all the room that isn't another field's own, and all but the first line of each less important field.
- Optional lines go by priority. No field would show anything different, even with the spare room and all the room of less important fields that isn't their own.

Room that a field wins for its required lines is its *own*, to spend on a better excerpt, even a shorter one. Lines within that room don't count as taken from another field. The proof counts as won any of a field's room that its required lines would fill, or that it could have won by winning every tie. It also lets a field own the fewest optional lines that get it past its minimum, if a less important field can save room with optional lines.

**Refusals**
- A card or a row is refused exactly when the table above says, so never for a hit. The failure names the first card and field at fault, or the exact height that's needed. For a field that's too wide, it gives the exact width too.
- The calls always end. They can't panic, except where they add up the heights of a field's lines or of a card's first lines. Those sums aren't proved to fit in 64 bits, but it takes over a billion lines or fields to overflow them. Running out of memory isn't covered, and nor is passing an answer to JavaScript: a needed height of 2^53 or more, which takes over a million fields, throws `AnswerLost` in place of `too_short`.

## What's only tested
- Which of several equally important fields gets room that each could use. Random rows with tall items, with and without hits, are compared with a slow model.
- That no room is given up where step 3 lets every field use all that it won, and that the optional lines that get a field past its minimum are its own only if room is given up. The same model checks those.
- That a card shows just the same pinned as unpinned. Each is proved to follow every rule above, but the two are only compared on random rows.
- The wording of a failure's message, the JavaScript build, and that large inputs are laid out in good time.

The ranges of lengths, line counts and hits are checked at run time. In Stet a bad one panics where you build it, and in JavaScript the call throws.
