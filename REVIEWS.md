# Reviews

## 2027-01-07, at b11c4df

One bug, which needs an uncommon keyboard. Nothing was found wrong in the written numbers, the
tracing or the layout.

### Bug: some East Asian commas don't part voters, so the wrong cause wins

Run `--report --top 1` on these notes. Line 3 has the half-width Japanese comma, U+FF64.

    Late
    Staff
      Hiring freeze [Ana､Bo､Cy]
      Old scanners [Di, Ed]

- **Right answer:** "Hiring freeze" has 3 votes, is best supported and is to fix first, as it is with
  the full-width `、`. NOTES.md says that commas and semicolons part voters, "including the Arabic and
  East Asian ones", and its rule 4 has each vote count once "whichever separators list them".
- **What it did:** it counted the three as one person, with no warning. It printed
  `1. #2 Old scanners [2 backers; drives Staff]` under "Fix first", and
  `2. #1 Hiring freeze [1 backer; drives Staff]` under "Other roots". The best supported was
  "Old scanners".
- The small Chinese forms `﹐`, `﹑` and `﹔` (U+FE50, U+FE51 and U+FE54) do the same.

### For the owner to decide

Each of these was seen, with no warning. They follow the written rules, or a fair reading of them,
but could hurt a user.

1. **The notes can still be lost to `--out`,** which spares only an exact copy of what was read.
   `grep -v '^//' notes | tmp/main --out notes` replaces them with the picture. So does swapping the
   names, as in `tmp/main fish.svg --out notes`, since an SVG is accepted as notes.
2. **A number that's written nearly right splits its cause.** `#12: Hiring freeze` and
   `#12. Hiring freeze` don't get 12. `#12 - Hiring freeze` does, but keeps the dash. Each is a
   different cause from "Hiring freeze" elsewhere, with its own votes.
3. **Spacing can split a cause or a voter.** `[J.R. Okoro]` and `[J. R. Okoro]` are two votes, and
   "Scan / print fails" and "Scan/print fails" are two causes. NOTES.md calls wordings the same if they
   differ only in "spacing", but the program ignores only the size and kind of a gap.
4. **Any bracket at the end of a line is a vote.** `Wrong form [DS-160]` has one vote, and the card
   loses the form's name. `[none]`, `[votes: 5]`, `[Ana +2]` and `[Ana/Bo]` are each one person, and
   `[Smith, J.]` is two. Voters in `( )`, `［ ］` or `【 】` aren't counted, and split the cause.
5. **Bullets that Word pastes can split a cause.** `·`, `o` and U+F0B7 stay in the words. The other way
   around, "1. Stock" and "2. Stock" (two floors, in German) become one cause.
6. **Indentation can make a link that nobody meant.** If a cause is commented out, its own causes go
   under the cause above it, and gain that one's backers. Right-aligned labels (`viii.`, `ix.`, `x.`)
   turn a list into a chain, though `9.` and `10.` aligned that way are refused.

The open question in NOTES.md stands: unwritten numbers skip the written ones.

### What was tried

- 3,000 random meetings, with written numbers, circles, ties and repeated lines, against a separate
  model. Every report matched byte for byte. In the plain and traced pictures, each card's number,
  votes and highlights matched, its words were inside it, and only the right bones and cards touched.
- About 120 odd lines: the edges of written numbers, list marks, voters, indentation, invisible
  characters, markup and other encodings. Also the same notes twice, and the program's own report and
  picture as notes.
- `--out` to a link, a hard link to the notes, a pipe and a folder; a full or closed standard output;
  and the edges of `--top`.
- 10,000 numbered causes, a chain 5,000 deep, 1,000 headings, 5,000 tied causes, 100,000 voters and a
  word of 200,000 letters. None panicked, or took more than 2 seconds.
- Two traced pictures by eye in Chromium, one with Arabic and six-digit numbers.
