# Notes

## Open questions
- **May a field be left out altogether?** SPEC.md wants an ellipsis whenever something is hidden, and a field with no line has nowhere to put one. So every field with content gets a first line, even before a more important field's second. A minimum is at least 1, and a card that's too short for those first lines is refused, with the height that it needs.
- **What becomes of an item that's wider or taller than the card?** It can't be broken, and mustn't stick out. So its line ends before it, the field is cut there, and what follows is hidden too. More lines couldn't help, so a field that's shown up to such an item counts as having its minimum. A caller who wants a long word broken passes it as several items.
- **Should a minimum that's out of reach for another reason hold other fields back?** An item may be no taller than the card, and still not fit with the lines above it and the other fields' first lines. If that leaves its field below its minimum, SPEC.md's rule applies as it's written: less important fields get no optional lines on any card of the row, even if the room stays blank. Take a card 300 tall with lines of 20, a title and a summary that each have a minimum of 2, and a picture on the title's first line. If the picture is 281 to 300 tall, it's hidden, the summary gets 2 lines, and 240 stay blank. If it's 301, the summary gets 14. The alternative is to count a minimum that could never be met as met, which would loosen that rule.
- **Does a tall item come before another field's minimum?** If it's on one of its own field's required lines, it comes before a less important field's minimum, even if its own field has enough lines without it. So a title's picture can leave a summary with one line. The alternative is to meet every minimum first, and cut the title at the picture.
- **Should a narrow card be refused if nothing on it is cut?** It's refused whenever a field's ellipsis and link couldn't share a line, even if that field is short or empty, and the rest of its row is refused with it. That shows the fault before the first long text arrives. The alternative is to refuse it only when they have to be drawn.

## Rules that must always hold
1. I see an ellipsis exactly when something in that field is hidden.
2. Nothing is lost or repeated: a field's shown and hidden ranges together are its content, and what's drawn is the shown range, in order.
3. No field gets an optional line while a more important one is still below its minimum.
4. Nothing sticks out of the card, and nothing is drawn over anything else, including the ellipsis and the link.
5. Nothing is hidden that the card's spare room could show, unless rule 3 or the field's own maximum forbids it.
6. In a row, each field starts at the same height on every card.
7. No field is cut to give a less important one an optional line, or is kept below its minimum to give any field one.

## Other rules
- A row with several faults is refused for the first card that has one, and for a mismatch there before a lack of width. Its height is judged last.
- Cutting a field changes only its final line. The lines above it break where they would if all of it were shown.
- Lines start at the left, and each is filled before the next. A piece is centered in its line's height, rounding toward the top.
- The ellipsis follows the last shown item with no space. It and the link stay together, and may have a line to themselves. If that line is optional, it's granted only when it lets more items be shown.
- `ends_line` doesn't push an ellipsis or a link to a new line.
- A link that's always visible is kept even if words must be hidden for it, and a field with only such a link counts as having content.
- In a row, a field that's empty on one card keeps its place there, unless it's empty on all of them.
- Room that no field uses is left at the bottom of the card.
