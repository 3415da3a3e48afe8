# Reviews

## 2027-01-07, at b11c4df

One bug, which needs an uncommon keyboard. Nothing was found wrong in the written numbers, the
tracing or the layout.

### Bug: some East Asian commas don't part voters, so the wrong cause wins

Run `--report --top 1` on these notes. Line 3 has the half-width Japanese comma, U+FF64.

    Late
    Staff
      Hiring freeze [Ana､Bo､Cy]
      Old scanners [Di, Ed]

- **Right answer:** "Hiring freeze" has 3 votes, is best supported and is to fix first, as it is with
  the full-width `、`. NOTES.md says that commas and semicolons part voters, "including the Arabic and
  East Asian ones", and its rule 4 has each vote count once "whichever separators list them".
- **What it did:** it counted the three as one person, with no warning. It printed
  `1. #2 Old scanners [2 backers; drives Staff]` under "Fix first", and
  `2. #1 Hiring freeze [1 backer; drives Staff]` under "Other roots". The best supported was
  "Old scanners".
- The small Chinese forms `﹐`, `﹑` and `﹔` (U+FE50, U+FE51 and U+FE54) do the same.

### For the owner to decide

Each of these was seen, with no warning. They follow the written rules, or a fair reading of them,
but could hurt a user.

1. **The notes can still be lost to `--out`,** which spares only an exact copy of what was read.
   `grep -v '^//' notes | tmp/main --out notes` replaces them with the picture. So does swapping the
   names, as in `tmp/main fish.svg --out notes`, since an SVG is accepted as notes.
2. **A number that's written nearly right splits its cause.** `#12: Hiring freeze` and
   `#12. Hiring freeze` don't get 12. `#12 - Hiring freeze` does, but keeps the dash. Each is a
   different cause from "Hiring freeze" elsewhere, with its own votes.
3. **Spacing can split a cause or a voter.** `[J.R. Okoro]` and `[J. R. Okoro]` are two votes, and
   "Scan / print fails" and "Scan/print fails" are two causes. NOTES.md calls wordings the same if they
   differ only in "spacing", but the program ignores only the size and kind of a gap.
4. **Any bracket at the end of a line is a vote.** `Wrong form [DS-160]` has one vote, and the card
   loses the form's name. `[none]`, `[votes: 5]`, `[Ana +2]` and `[Ana/Bo]` are each one person, and
   `[Smith, J.]` is two. Voters in `( )`, `［ ］` or `【 】` aren't counted, and split the cause.
5. **Bullets that Word pastes can split a cause.** `·`, `o` and U+F0B7 stay in the words. The other way
   around, "1. Stock" and "2. Stock" (two floors, in German) become one cause.
6. **Indentation can make a link that nobody meant.** If a cause is commented out, its own causes go
   under the cause above it, and gain that one's backers. Right-aligned labels (`viii.`, `ix.`, `x.`)
   turn a list into a chain, though `9.` and `10.` aligned that way are refused.

The open question in NOTES.md stands: unwritten numbers skip the written ones.

### What was tried

- 3,000 random meetings, with written numbers, circles, ties and repeated lines, against a separate
  model. Every report matched byte for byte. In the plain and traced pictures, each card's number,
  votes and highlights matched, its words were inside it, and only the right bones and cards touched.
- About 120 odd lines: the edges of written numbers, list marks, voters, indentation, invisible
  characters, markup and other encodings. Also the same notes twice, and the program's own report and
  picture as notes.
- `--out` to a link, a hard link to the notes, a pipe and a folder; a full or closed standard output;
  and the edges of `--top`.
- 10,000 numbered causes, a chain 5,000 deep, 1,000 headings, 5,000 tied causes, 100,000 voters and a
  word of 200,000 letters. None panicked, or took more than 2 seconds.
- Two traced pictures by eye in Chromium, one with Arabic and six-digit numbers.

## 2027-01-07, second review, at 0eb15b3

One new bug, which spoils the look of the picture, but changes no number or vote. The bug above, with
the East Asian commas, is still open.

### Bug: ordinary words are cut at any letter, even in the problem

Draw these notes, with no options:

    Delays at the Consulate-General
    Staff
      Rework
        Non-machine-readable passports

- **Right answer:** the lines break between words or after a hyphen, as in "Delays at the /
  Consulate-General". No written rule says how words wrap, but no owner would hand out a picture with
  the title below, and the head and the cards already grow to hold their words.
- **What it did:** the head reads "Delays at the Co / nsulate-General", and the card reads
  "Non-machine-re / adable passports". Nothing marks the cut.
- Words with no hyphen are cut too. The problem "Miscommunication with applicants" becomes
  "Miscommunicatio / n with applicants". Under another cause, "Telecommunications outage" becomes
  "Telecommunic / ations outage", and "RECOMMENDATIONS" becomes "RECOMME / NDATIONS".

### For the owner to decide

Each of these was seen, with no warning. They're numbered on from the six above.

7. **In some viewers, the votes cover a cause's words.** librsvg 2.54, which many Linux viewers and
   converters use, doesn't fit a line to the width that the SVG gives. There `ОШИБКИ ПОДАЧИ [Ana]` has
   its dot and its count on top of its last letters, against rule 1. Lower-case Russian and Greek, and
   examples/visas.txt, were clear. README.md vouches only for Chromium.
8. **The report seems to swap the numbers in an Arabic circle.** On a page that runs from the left,
   "#1" is shown beside the words of #2, and the words of #1 come last. The bytes are right, and
   NOTES.md says that the report adds no marks for direction, but the minutes cite these numbers.
9. **Markdown headings give the wrong ribs.** If "Staff" and "Tools" are each underlined with `-----`,
   their causes all go on one rib named "-----", and a root under both loses its diamond. With
   `## Staff` and then bullets that aren't indented, each bullet is a heading, so a root under two of
   them gets a diamond that it hasn't earned.
10. **A long line that's wrapped becomes a chain.** If `- Too few officers at the counter in the` goes
    on below with `summer months [Ana]`, indented, the root to fix first is "summer months".
11. **`//` after a list mark isn't a comment.** `- // Hiring freeze [Ana, Bo]` keeps its votes, and
    can be the root to fix first. `Hiring freeze // since May` is a different cause from "Hiring freeze".
12. **Two keyboards can give one person two votes.** That happens with the Arabic and Persian yeh
    (U+064A and U+06CC), and with a Hebrew name typed with `'` and with a geresh (U+05F3), though
    NOTES.md ignores "the style of an apostrophe". `ＶＩＳＡ` and `VISA` are two causes, and so are two
    that differ by U+FFFC, which stands for a pasted picture.
13. **Tabs don't part voters.** Three names pasted into the brackets from a row of a spreadsheet are
    one vote.

### What was tried

This review looked at what the first didn't: the drawn words, a second viewer, the choice of sides,
rule 13, and saving. None of it is a lasting test.

- Pictures by eye in Chromium and librsvg, with long words, Russian, Greek, Hebrew, Arabic and emoji,
  and an Arabic report in Chromium. There were no fonts to see Chinese, Thai or Indian scripts with.
- 156,000 different characters in causes and voters, and 40,000 random notes of marks, accents, markup
  and invisible characters. None panicked, each refusal named a line, and each picture was sound XML.
- 1,500 meetings with no written number, but with other uses of `#`, against the program at 704a059.
  The pictures, traced pictures and reports had the same bytes.
- Every choice of sides for 500 fish of 2 to 8 ribs. The program's was always the shortest before
  slanting, and within 1% of it with the slant and the tail.
- Saving that's cut short, 20 runs that save to one file at once, dangling and looping links, odd file
  names, and other spellings and orders of the options. A failed save left the earlier file whole, and
  a private picture stayed private.
- A chain of 10,000 causes written in pairs, one cause in 10,000 places, 5,000 tied symptoms over
  layers of roots, and one meeting written 10,000 times. None took more than 2 seconds.
