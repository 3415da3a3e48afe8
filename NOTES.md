# Notes

## Open questions
None.

## Rules that must always hold
1. A cause touches only the bone it explains and its own smaller bones. Nothing else crosses or
   covers its bone or its words.
2. Every cause that we recorded is in the picture, joined to the bone it explains, and the bones
   alternate between slanted and level.
3. A cause has one reference number wherever it's listed, with or without its full stop, and no
   other cause has that number. A written number stays with its cause, however other lines are
   added, removed or moved.
4. A person counts once among a cause's votes, however many places the vote is written in, whatever
   the spacing around punctuation, and whichever separators list them. They count once among a
   root's backers, however many routes lead to their votes.
5. The best-supported causes are highlighted, and so is every cause that ties at the cutoff.
6. A root cause is marked as shared exactly when it's listed under two or more headings. With
   `--trace`, it's exactly when nothing drives it and it drives two or more headings.
7. Swapping one list mark for another never changes the picture.
8. No cause is lost in tracing. Each is a root, is part of one, or is driven by one.
9. No root's backers, headings or rank change when a number is written, or when a recurring cause's
   own causes are written out again in its other places. Nor does a number change any votes or gold.
10. `--out` never replaces notes that have a cause, however the input arrived.
11. A word of up to 30 characters, in a script that uses spaces, is broken only after a hyphen.

## Other rules
These are the ones that neither SPEC.md nor README.md gives.

### Reading the notes
- Lines end with LF or CR LF. Any other line break, or a control character other than a tab, is
  refused, even in a comment. White space at the end of a line is ignored, whatever its kind.
- A line's indentation has to extend that of the line above, or equal that of a line it follows on
  from, so tabs and spaces aren't interchangeable.
- Invisible characters never change what a line means, even in its indentation, beside its mark,
  or inside its number.
- Two causes, headings or voters are also the same if they differ only in case, the style of an
  apostrophe, or how an accent was typed. Turkish capitals get no special matching, so `IŞIK` and
  `Işık` differ. Numerals such as `½` and `Ⅳ` count as digits beside a gap, and the digits of any
  script count in a tally.
- A list mark alone or full stops alone are refused, as a line with no words or as a missing name.
  So `2019.` or `a)` can't be a cause without a mark before it.
- Square brackets are only for voters, and aren't white space. So `#5[Ana]` is a cause with the words
  "#5", and `#5:[Ana]` has the words "#5:", while `#5 [Ana]` is refused.
- A list mark after a written number stays in the words, unless it's the number's own hyphen or dash.
- A clash of written numbers is reported at the later line.
- A separator of voters needs a name on both sides, so `[and Ana]`, `[Ana and, Bo]` and `[Ana and...]`
  are refused.
- A vote counts only for the cause that it's beside, and not for what that cause explains. Votes on
  the problem or a heading are refused. A person may vote for any number of causes.
- A line that's repeated under the same parent isn't a second place.
- A cause may be listed under itself. It then recurs, never gets a diamond, and is a circle in tracing.

### The picture
- Ribs keep their order, starting at the head, and the first is above the spine. On any bone, the
  first cause is nearest its base.
- A deeper bone is smaller in its thickness. Its length is whatever its own causes need.
- Each card keeps its own spelling, and shows its cause's whole count of votes. The key uses the
  first spelling.
- Shared roots take six colors in turn, in order of number, so a seventh repeats the first.
- A word that fits its shape's usual width isn't broken, even at a hyphen. A wider one may break after
  `-` or U+2010, but not after a dash, a non-breaking hyphen, or a hyphen at its start or its end.
- A word's 30 characters are those that a reader sees, with its letters and digits counted apart
  from its punctuation. They start again after a hyphen, or a character of a script without spaces.
- Words run from the right if their first letter is in Arabic, Hebrew or a script like them.
- With `--trace`, a card grows to hold its star or its diamond, so bones may move, and a rib may
  change sides.

### The key and the report
- An empty column of the key is left out. So is an empty section of the report, with the blank line
  before it.
- Causes go in order of most votes, and then of number. Headings are in the order first written, and
  a circle's causes in order of number.
- In the key's "Fix first" column, each cause of a circle has a row, and the last has the rank and
  the backers. Even with `--trace`, a dashed cause lists the headings that it's written under.
- The report's words are as first written. Its counts are plain digits, as in `1200 backers`, while
  the key's have commas.

### Saving
- `--out` is checked first, so a refused file exits with 2 even if the notes have a mistake. The
  check follows links, so it also refuses `--out /dev/stdout >> notes.txt`.
