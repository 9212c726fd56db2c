# Reviews

## 2027-01-08, at 785f764: no bug found

### What I tried
- **Random rows.** About 660,000 went through the JavaScript release, with up to seven fields, many ties, hits, links, tall and oversized items, forced breaks, and extreme priorities and minimums. Every piece, range and kind of refusal matched a brute-force model of my own.
- **One change at a time.** The 540,000 that weren't refused showed the same with pinning switched, and with every length multiplied by up to 53 million.
- **Edges.** Lengths of 0, 2^32 - 1 and 2^32, bad values from JavaScript, and removing a hit's item in Stet. Each bad one was refused.
- **The documentation.** README's example gives what it says in a fresh project, with and without the hit. Its pictures match the demo.
- **Size.** Up to a million words, in one field, many tied fields or many cards, took at most 3 s natively. README's times with a hit are on the low side for very wide cards or a `min_lines` above 1. From JavaScript, a million words with a hit took 6 to 8 s, or 17 s beside two short fields of the same priority.

One series of small rows ran up to ten times slower in Node than the others, on all three tries. No call took more than about 12 ms, and I didn't find out why.

### For the owner to decide
Each of these follows a documented rule, but could hurt a user. The card is 16 wide, and each word is as wide as its letters, with a space of 1. Line heights, minimums and the ellipsis's width are 1. `PIC` is 3 tall and `PICTURE` is 5 tall. "The numbers" are "one two three four five six seven eight nine ten".

1. **Should a taller card be able to hide a hit that a shorter one shows?** Take "PIC one two three four five waterproof tent", with the hit "waterproof", a maximum of 2 lines and the link "More". At height 2 it reads "…three four five / waterproof… More". At height 3 or 100 it reads "PIC one… More", with none of the hit and its second line unused. The rule is that optional lines never make a field shorter, and an ordinary summary that starts with a picture can meet it.
   - It can also cut text that would all fit. "one two three PICTURE PICTURE tent", with the hit "tent", a minimum of 2 and no maximum, is shown whole at height 7. At height 10 or 100 it reads "…three PICTURE / PICTURE tent".
2. **Should every pinned field of a row reach the bottom?** On two pinned cards of height 10, "$12" beside "$610 with free / delivery" is at y = 8, with a blank line under it. The ticket asks for the bottom edge, and rule 6 for level tops. This is the open question in NOTES.md.
3. **Should a field keep the room for a tall item that it doesn't show?** At height 4, the numbers have priority 1. Below them is "PIC waterproof four person tents with two porches", with priority 0 and all but PIC as its hit. The more important field reads "one two three…", while the other has three plain lines: "…waterproof four / person tents / with two porches". It won the room for PIC, and then spent it on optional lines. To a reader, that looks like a breach of rule 7. The same happens if the numbers have priority -1 and a minimum of 3.

The owner has already settled these two, which behave as documented:
- At height 10, a title with a minimum of 2 and an item 10 tall holds a less important summary to one line, and leaves 8 blank. If the item is 11 tall, the summary gets all four of its lines.
- "internationalization one two three" shows only "…", since its first word is wider than the card.
