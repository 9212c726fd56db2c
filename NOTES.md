# Notes

## Open questions
- **May a field keep optional lines against another's claim, if less important fields can give up room only because it has them?** Rarely, a field with a hit and a tall item gets past its minimum only by optional lines. Another field may be able to use those lines together with room that a less important one gave up. But taking them would put the first field below its minimum, and then rule 3 would forbid giving that room up. So when room is given up below it, it keeps the fewest lines that get it past its minimum, ahead of less important minimums and other fields' optional lines. That keeps rules 3 and 5, but read strictly it's a second exception to rule 7. The alternative is to leave the field below its minimum, and hits below it hidden, on a card with room for both. tests/pictures.tests has an example.

## Rules that must always hold
1. Each end of a field has an ellipsis exactly when something is hidden there.
2. Nothing is lost or repeated: the range hidden before, the shown range and the range hidden after are together the field's content, in order. What's drawn is the shown range, in order.
3. No field gets an optional line while a more important one is still below its minimum.
4. Nothing sticks out of the card, and nothing is drawn over anything else, including the ellipses and the link.
5. No field could show a better excerpt with the card's spare room, unless rule 3 or the field's own maximum forbids it. There's no other exception.
6. In a row, each field starts at the same height on every card.
7. No field shows a worse excerpt to give a less important one an optional line, or is kept below its minimum to give any field one. Room that a field wins for its required lines is its own, to spend on a better excerpt, even a shorter one. Lines within that room don't count as taken from another field.
8. If some excerpt could show the whole hit within the lines that its field is allowed, and its room and the card's spare room, I see the whole hit.
9. A hit never gets a card refused.
10. Pinning never changes what's shown or hidden, where lines break, or any other field's place.
11. A card that doesn't ask for pinning is laid out exactly as if there were no such option, and as fast.
12. A row with no hit, or with no item taller than its line height, is laid out exactly as if no field could give up room, and as fast.

## Other rules
- No field with content is left out. Each gets a first line, even before a more important field's second, and a card that's too short for those lines is refused.
- An item that's wider or taller than the card ends what's shown, though an excerpt may start after it.
- A minimum that's out of reach still holds less important fields back, on every card of the row, even if the room stays blank. So a better excerpt within the minimum counts however tall it is.
- A tall item on a required line comes before a less important field's minimum, whether or not it's in the hit.
- A card that's too narrow for a field's ellipsis and link is always refused, even if nothing on it is cut. The leading ellipsis doesn't count toward that width.
- A row with several faults is refused for the first card that has one, and for a mismatch there before a lack of width. Its height is judged last.
- Cutting a field's end changes only its final line. The lines above it break where they would if all the rest were shown.
- Lines start at the left, and each is filled before the next. A piece is centered in its line's height, rounding toward the top.
- The trailing ellipsis follows the last shown item with no space. It and the link stay together, and may have a line to themselves. They get one only if that lets more items be shown, or if it's a required line on which the next item belongs.
- A field with no next item to show doesn't move its link down to reach its minimum. It stays below its minimum if a better excerpt within it is out of reach, and holds less important fields back.
- A field that's allowed optional lines shows the best excerpt that its room holds, even if that's shorter than its best on required lines. The room that it then uses on no card of the row passes on, to minimums first. It's never left blank between fields.
- A field that's held back by a more important one's minimum gets no optional line, even one that would save room.
- An ellipsis alone counts as a line toward a field's minimum.
- An excerpt never starts after its hit's first item, even one that's too large to show.
- A field never takes a worse excerpt to reach its minimum. So a tall hit on one line beats two lines without it, even if that leaves the field below its minimum.
- `ends_line` doesn't push an ellipsis or a link to a new line, and has no effect on a hidden item.
- A link that's always visible is kept even if words must be hidden for it, and a field with only such a link counts as having content.
- In a row, a field that's empty on one card keeps its place there, unless it's empty on all of them.
- Room that no field uses is left at the bottom of the card. If the last field is pinned, that room lies above it instead, on top of the usual gap, even if no other field has content.
- A pinned field moves as a whole, with its top, ellipses and link, and ends at the card's bottom edge. In a row, it's the tallest that ends there, and the others start level with it, so that prices line up.
- A pinned field that's empty on every card has its top at the bottom edge, and no other field is pinned in its place. A card with no fields may ask for pinning too.
- A row whose cards don't all make the same choice about pinning is refused as mismatched, even if they have no fields. Pinning causes no other refusal.
