# Reviews
These describe the program as it was at each review. The owner has since answered questions 1 to 7, and NOTES.md and README.md have today's rules.

## 2027-01-08, at 785f764: no bug found

### What I tried
- **Random rows.** About 660,000 went through the JavaScript release, with up to seven fields, many ties, hits, links, tall and oversized items, forced breaks, and extreme priorities and minimums. Every piece, range and kind of refusal matched a brute-force model of my own.
- **One change at a time.** The 540,000 that weren't refused showed the same with pinning switched, and with every length multiplied by up to 53 million.
- **Edges.** Lengths of 0, 2^32 - 1 and 2^32, bad values from JavaScript, and removing a hit's item in Stet. Each bad one was refused.
- **The documentation.** README's example gives what it says in a fresh project, with and without the hit. Its pictures match the demo.
- **Size.** Up to a million words, in one field, many tied fields or many cards, took at most 3 s natively. README's times with a hit are on the low side for very wide cards or a `min_lines` above 1. From JavaScript, a million words with a hit took 6 to 8 s, or 17 s beside two short fields of the same priority.

One series of small rows ran up to ten times slower in Node than the others, on all three tries. No call took more than about 12 ms, and I didn't find out why.

### For the owner to decide
Each of these follows a documented rule, but could hurt a user. The card is 16 wide, and each word is as wide as its letters, with a space of 1. Line heights, minimums and the ellipsis's width are 1. `PIC` is 3 tall and `PICTURE` is 5 tall. "The numbers" are "one two three four five six seven eight nine ten".

1. **Should a taller card be able to hide a hit that a shorter one shows?** Take "PIC one two three four five waterproof tent", with the hit "waterproof", a maximum of 2 lines and the link "More". At height 2 it reads "…three four five / waterproof… More". At height 3 or 100 it reads "PIC one… More", with none of the hit and its second line unused. The rule is that optional lines never make a field shorter, and an ordinary summary that starts with a picture can meet it.
   - It can also cut text that would all fit. "one two three PICTURE PICTURE tent", with the hit "tent", a minimum of 2 and no maximum, is shown whole at height 7. At height 10 or 100 it reads "…three PICTURE / PICTURE tent".
2. **Should every pinned field of a row reach the bottom?** On two pinned cards of height 10, "$12" beside "$610 with free / delivery" is at y = 8, with a blank line under it. The ticket asks for the bottom edge, and rule 6 for level tops. This is the open question in NOTES.md.
3. **Should a field keep the room for a tall item that it doesn't show?** At height 4, the numbers have priority 1. Below them is "PIC waterproof four person tents with two porches", with priority 0 and all but PIC as its hit. The more important field reads "one two three…", while the other has three plain lines: "…waterproof four / person tents / with two porches". It won the room for PIC, and then spent it on optional lines. To a reader, that looks like a breach of rule 7. The same happens if the numbers have priority -1 and a minimum of 3.

The owner has already settled these two, which behave as documented:
- At height 10, a title with a minimum of 2 and an item 10 tall holds a less important summary to one line, and leaves 8 blank. If the item is 11 tall, the summary gets all four of its lines.
- "internationalization one two three" shows only "…", since its first word is wider than the card.

## 2027-01-08, at 8db9a38, a second look: no bug found

### What I tried
- **Related inputs.** I laid out 80,000 random rows of ordinary card sizes, half of them with tall items, and then changed one thing at a time.
  - The order of the cards, a repeated or blank card, an empty field, renumbered priorities and a hit at the first item never changed a layout. A row that was too short was accepted at exactly the height that it asked for.
  - Without tall items, no field showed a worse excerpt for a higher priority, minimum or maximum, or a taller card. No wider card showed less of a hit, and a hit that was already in view changed nothing. With tall items there were exceptions. The small ones that I read, from 700,000 more cards, all follow documented rules. See 4 below.
- **Other hosts.** 20,000 rows, with lengths up to 4 billion, got the same layouts and refusals from JavaScript, Wasm and Python, the last from eight threads at once. The C and Rust releases build, but I didn't call them.
- **Odd JavaScript.** Frozen objects and proxies work, and answers share no objects. Options in snake_case, sparse arrays and values of the wrong type are refused. The library still works after a getter throws, and after the `AnswerLost` that README names. Lines whose heights add up to over 2^53 do no harm.
- **Time.** I tried fields of 200,000 words with uneven widths and heights, forced breaks, oversized items and huge minimums, and also 100,000 tied fields and 20,000 cards. Each took under 9 s from Python, and a finer unit of length made little difference. One input that I built from reading the code was far slower. See 7 below.

### For the owner to decide
These add to the three questions above, and use the same cards.

4. **Should a hit that's already in view make its field worse, at another's cost?** At height 4, "one two three four five PIC" has priority 1, and below it the numbers have priority 0 and a minimum of 2. With no hit, they read "one two three / four five…" and "one two three / four five six…". With the hit "five", the first reads "…four five PIC", which is a worse excerpt by README's order, and the numbers drop below their minimum, to "one two three…". With that hit and both priorities 0, it's as with no hit, so raising a field's priority can lose its opening words. The rule is the one in question 1, but here the picture comes after the hit, and a second field pays too.
5. **Should the most important field count as having its minimum when it shows nothing?** At height 5, "PICTURE tent" has priority 1, and the numbers have priority 0. The first reads just "…", and the numbers get all four of their lines. The default minimum of 1 is met by the ellipsis alone. With a minimum of 2, the first still reads "…", and the numbers get one line.
6. **Should one overlong word in a hit hide the rest of it?** At height 100, "our internationalization guide is here", with the hit "internationalization guide", reads "our…". With the hit "guide", it reads "…guide is here". An excerpt may not start after its hit's first item, even one that can never be shown.
7. **Does the bound on time have to hold for crafted input?** README says that time grows about in step with the input, and that tied fields are searched again about once for each doubling of the height. This card of 101,000 items takes 92 s, or 16 s with every tenth short field. It takes 0.13 s if the long field has a higher priority.
   - It's 10 wide, with no gap, and its height is 50,001 plus the short fields' line heights. All priorities are 0.
   - The first field has 100,000 words that are 8 wide, a minimum of 100,000, and its last word as its hit.
   - Then come 1,000 short fields. Field j, from 0, has one item that's 5 wide and h = 25,010 + 24j tall, and a line height of 2h - 50,002. So each just misses the room for its item, at a different height.
   - I don't count it as a bug, since no real card looks like that: with random heights, it takes under 0.6 s. It would matter only if strangers could choose a card's fields and line heights.
