# Notes

## Rules that must always hold
1. Each end of a field has an ellipsis exactly when something is hidden there.
2. Nothing is lost or repeated: the range hidden before, the shown range and the range hidden after are together the field's content, in order. What's drawn is the shown range, in order.
3. No field gets an optional line while a more important one is still below its minimum.
4. Nothing sticks out of the card, and nothing is drawn over anything else, including the ellipses and the link.
5. No field could show a better excerpt with its room and the card's spare room, unless rule 3 or the field's own maximum forbids it. There's no other exception. So if such an excerpt could show the whole hit, the whole hit is shown.
6. In a row, each field starts at the same height on every card.
7. No field shows a worse excerpt to give a less important one an optional line, or is kept below its minimum to give any field one. Lines within a field's own room don't count as taken from another field, and only two kinds of room are its own:
   - Room that it wins for its required lines is its own, to spend on a better excerpt, even a shorter one.
   - Where room is given up, a more important field keeps the fewest optional lines that get it past its minimum.
8. A hit never gets a card refused. Nor does pinning, unless the cards of a row differ on it.
9. Pinning never changes what's shown or hidden, where lines break, or any other field's place.

## Other rules
SPEC.md and README.md give the rest.

**Lines**
- Lines start at the left. A piece that can't be centered exactly in its line's height is rounded toward the top.
- The leading ellipsis wraps like an item with no space after it, so it may have a line to itself.
- The trailing ellipsis follows the last shown item with no space. It and the link stay together, and may have a line to themselves. They get one only if that lets more items be shown, or if it's a required line on which the next item belongs.
- `ends_line` doesn't push an ellipsis or a link to a new line, and has no effect on a hidden item.
- A link that's always visible is kept even if words must be hidden for it, and a field with only such a link counts as having content.

**Minimums**
- An ellipsis alone counts as a line toward a field's minimum. But a field with no next item to show doesn't move its link down to reach its minimum.
- A field never takes a worse excerpt to reach its minimum. So a tall hit on one line beats two lines without it, even if that leaves the field below its minimum.
- A field that's held back by a more important one's minimum gets no optional line, even one that would save room.

**Giving up room**
- Equally important fields first share the room for required lines as usual, and all give up what they don't use. Then each, in the card's order, wins all that its required lines can use of what's left, and keeps what it uses. They share optional lines as usual.

**Pinning**
- A pinned field goes to the bottom even if no other field has content. If it's empty on every card, its top is at the bottom edge, and no other field is pinned in its place.
- A card with no fields may ask for pinning too, and the other cards of its row have to make the same choice.

**Refusals**
- The leading ellipsis doesn't count toward the width that a field needs.
- A row with several faults is refused for the first card that has one, and for a mismatch there before a lack of width. Its height is judged last.
