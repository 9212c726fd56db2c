# textcards
This package fits several wrapping text fields into a card of a fixed size, such as a search result's title, summary and details. You measure the words. It decides how many lines each field gets, ends each cut field with an ellipsis and its link, and tells you where to draw everything and what's hidden. It can also keep a search hit in view, pin the last field to the bottom, and align the fields across a row of cards.

    ┌──────────────────────────┐ ┌──────────────────────────┐ ┌──────────────────────────┐
    │ Camp kettle              │ │ Four-season expedition   │ │ Wool socks               │
    │                          │ │ tent with two porches,…  │ │                          │
    │                          │ │                          │ │                          │
    │ Boils a liter in three   │ │ Pitches in five minutes, │ │ Warm when wet.           │
    │ minutes on any stove,    │ │ even in gloves, and has  │ │                          │
    │ and nests inside… More>  │ │ stood through… More>     │ │                          │
    │                          │ │                          │ │                          │
    │ [$24] [In stock]         │ │ [$610] [2 left]          │ │ [$12] [In stock]         │
    │                          │ │ [Free delivery]…         │ │                          │
    └──────────────────────────┘ └──────────────────────────┘ └──────────────────────────┘

`stet run demo/main.stet` prints these cards, and its source shows the whole job from measuring to drawing.

## Laying out a card
Add the package to your project with `stet add PATH/TO/THIS/FOLDER ui/textcards`. Then save this program as src/main.stet, and run it with `stet run`.

```stet
import ui/textcards { Card, Field, Item, Link }

// A real program would ask its font for these sizes.
fn measured(words: [Str]) -> Field {
  items = words.map(word => Item { width: 8 * word.char_count(), space_after: 8 })
  Field { items, line_height: 20, ellipsis_width: 8 }
}

fn main() {
  texts = ["Camp kettle", "Boils fast on any stove and folds flat"].map(text => text.words().list())
  title = Field { ..measured(texts[0]), priority: 2, min_lines: 2 }
  summary = Field { ..measured(texts[1]), priority: 1, link: Link { width: 32, space_before: 8 } }

  for index, layout in textcards.lay_out(Card { width: 128, height: 60, fields: [title, summary] }) {
    words = texts[index]
    for piece in layout.pieces {
      label = match piece.kind { :item(number) => words[number]; :ellipsis => "…"; :link => "More" }
      Console.print("{label} at {piece.x}, {piece.y}")
    }

    hidden = words[layout.hidden.start..layout.hidden.end]
    if not hidden.is_empty() { Console.print("hidden: {hidden.join(" ")}") }
  }
}
```

The card has room for three lines. The title needs only one of its two, so the summary gets the other, and reads "Boils fast on / any stove… More". The program prints this:

```text
Camp at 0, 0
kettle at 40, 0
Boils at 0, 20
fast at 48, 20
on at 88, 20
any at 0, 40
stove at 32, 40
… at 72, 40
More at 88, 40
hidden: and folds flat
```

`lay_out` returns a layout for each field. It has the field's `top`, `height` and `line_count`, the `pieces` to draw, and three ranges of its items: `hidden_before`, `shown`, and `hidden`, which comes after.

Lengths are whole numbers from 0 to 2^32 - 1, in any unit. For fractional pixels, count in 1/64 of a pixel, round the card's size down, and round everything else up. textcards.stet describes every option and its range. A value that's out of range panics where you build it, or throws in JavaScript.

For JavaScript, build the package with `stet release --lib js textcards.stet -o dist/js`, and call `layOut` as hosts/js/cards.mjs does. Options are in camel case there.

### How lines are handed out
A field's first `min_lines` lines are *required*, and any others are *optional*. One that's shown whole in fewer lines counts as having its minimum.
1. Each field with content gets one line, so that it can at least show an ellipsis. An empty field gets no line and no gap.
2. Fields get their required lines, highest `priority` first. That includes the room for any tall items on those lines.
3. The rest goes to optional lines, highest priority first, up to each field's `max_lines`. A field gets none while a more important one is below its minimum, even if that minimum is out of reach and the room stays blank.

Room that a field doesn't need or can't use passes to the next, and what's left over lies at the bottom of the card. Between equal priorities, the next line goes to the field that it leaves shorter, or else to the earlier one.

Each line is filled before the next, and cutting a field changes only its last line, which gives up whole items to make room for the ellipsis and link. An item is never split, and a field is cut at one that's wider or taller than the card. So pass a long address as several items with no space between them.

### When a card is refused
| Failure | When |
|-|-|
| `:too_short` | The card can't hold one line of each field with content, and the gaps. The failure gives the height that's needed. |
| `:too_narrow` | A field's ellipsis and link together are wider than the card, even if its text would fit. |
| `:mismatched` | The cards of a row differ in height, gap, pinning, number of fields or priorities. |

## Hits, rows and pinning
**To keep a search hit in view,** give a field a `hit`, which is a range of its items. Adding `hit: textcards.ItemRange { start: 6, end: 8 }` to the summary above makes it read "…any stove and / folds flat More". A range leaves out its end, and a hit can't be empty or reach outside the items. If you want words after the match, include them in the hit. A hit makes no field more important.

A field shows one unbroken run of items, its *excerpt*. Of the excerpts that fit, it takes the one that shows the most items of the hit, then the one that starts earliest, and then the one that ends latest. That's what *better* means below. An excerpt that starts after the first item begins with an ellipsis, and counts as cut for its link.

**To align a row of cards,** call `lay_out_row(cards)`. Each field then starts at the same height on every card, and their widths may differ. A field's *room* is the most height that it takes on any card, so one that's empty on some cards keeps its place there. It needs at least its tallest line height among the cards where it has content. A field that's below its minimum on one card holds less important fields back on all of them.

**To pin the last field to the bottom,** as for a price, set `pins_last_field: true` on the card. The field moves down as a whole until it ends at the bottom edge, and nothing else changes. In a row, the tallest pinned field ends at the edge, and the others start level with it.

## How long it takes
**If strangers choose a card's fields, limit how many there may be.** Time usually grows about in step with the input. A field of a million words takes 0.1 s, or 0.3 to 0.5 s with a late hit, and from JavaScript 1 to 2 s or 4 to 7 s. Those times are for one word on each line and a `min_lines` of 1, and wide cards and higher minimums take longer. Two kinds of crafted card take far longer:
- Each time that one of several equally important fields runs out of room, all of them may be searched again. At worst, time grows with the number of tied fields, times all their items, times the logarithm of the card's height. One field of 100,000 words with a hit, tied with 1,000 short ones, can take about 90 s.
- Where room is given up, the lines may be handed out once more for each priority. 4,000 small fields can take 3 s that way.

## What's proved
The following holds for both calls, on every input. The claims are in textcards.stet, and rules.stet and rules/ define their terms without using any of the code that they judge. Where a rule says what a field could show, it assumes that each line is filled before the next. *Spare room* is what no field or gap takes.

- **Nothing is lost.** A field's three ranges together are its content, and the items drawn are the shown ones, once each and in order. Each end has an ellipsis exactly when something is hidden there, and a link comes last exactly when it's due.
- **Everything fits.** Every piece is inside the card, and no two overlap. Each has the size and spaces that you gave it, and is centered on its line. A field's `height` and `line_count` are those of the lines that it draws, and it has at most `max_lines`.
- **Fields line up.** Each starts at the same height on every card, one gap below the room of the field above it. A field that's empty on every card takes no room and no gap. A pinned field's room ends at the bottom edge, and is never higher than that rule would put it.
- **Minimums come first.** No field has an optional line while a more important one is below its minimum. No field could do better on its required lines, even with the spare room, all the room that isn't another field's own, and all but the first line of each less important field. "Giving up room" below says what room is a field's own.
- **Optional lines go by priority.** No field would show anything different, even with the spare room and all the room of less important fields that isn't their own.
- **No room is wasted.** No field could show a better excerpt or come nearer to its minimum with the spare room, unless `max_lines` or a more important field's minimum forbids it. With one line fewer, any field would show less or be below its minimum.
- **Hits are in view.** The whole hit is shown if it could be, on those same terms. A field never starts after its hit's first item, and hides its start only if it shows some of the hit.
- **Refusals are exact.** A card or a row is refused exactly when the table above says, and the failure names the first card and field at fault, or the exact size that's needed.
- **The calls always end.** They can only panic where they add up heights, which takes over a billion lines or fields to overflow. Running out of memory isn't covered. Nor is passing an answer to JavaScript, where a needed height of 2^53 or more throws `AnswerLost`.

## What's only tested
- Random rows are compared with a slow model, to check which of several equally important fields gets room that each could use.
- The same model checks that room is given up only when step 3 leaves some unused, and exactly how much room is a field's own. The proof is looser there. It counts as won any room that a field's required lines would fill, or that it could have won by winning every tie. It also lets a field keep the optional lines that get it past its minimum whenever a less important field could give up room, even if none does.
- Random rows are laid out both pinned and unpinned, to check that they show the same.
- Examples check the wording of failures, the JavaScript build, and that large inputs are laid out in good time.

## Rare cases
You can skip this section unless some items are taller than their line or too large for the card. NOTES.md has the finer points.

### Tall and oversized items
A tall item makes its line taller, and the field is cut there if there's no room for that. An excerpt may start after an item that's wider or taller than the card, but never jumps over it. It never starts after its hit's first item, even one that's too large to show.

A field with fewer lines than `min_lines` still has its minimum if it runs to its last item, or up to one that's too large for the card. The exception is when a better excerpt would fit in `min_lines` lines, however tall they'd be.

### Giving up room
With a hit and a tall item, a better excerpt can be shorter than a worse one. Take a card that's 16 letters wide and 4 tall, whose lines are 1 tall. It has these two fields:
- The first is "PIC one two three four five waterproof tent", where PIC is a picture that's 3 tall. It has priority 1, a maximum of 2 lines, the hit "waterproof" and a More link.
- The second is the words "one" to "ten", with priority 0 and a minimum of 3 lines.

In step 2, the first field wins a height of 3 for the picture on its required line. In step 3, it finds that two plain lines show its hit. So it gives up the room that it doesn't use, and the second field gets another line:

    After step 2            In the end
    ┌──────────────────┐    ┌──────────────────┐
    │ ███              │    │ …three four five │
    │ ███ one… More    │    │ waterproof… More │
    │ ███              │    │ one two three    │
    │ one two three…   │    │ four five six…   │
    └──────────────────┘    └──────────────────┘

Whenever step 3 leaves a field with room that it uses on no card, steps 2 and 3 start again. This time each field that's allowed optional lines gives up such room as soon as it has won it. So the room goes to minimums first and then to optional lines, each by priority.

Two kinds of room are a field's *own*, which no other field can claim. The first is what it wins in step 2. It may spend that on a better excerpt, such as several plain lines in place of a picture, even while a more important field stays cut. The second only arises where room is given up. A more important field then keeps the fewest optional lines that get it past its minimum, since without them no less important field could give up room.
