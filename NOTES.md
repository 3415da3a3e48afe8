# Notes

## Open questions
None.

## Rules that must always hold
1. A cause touches only the bone it explains and its own smaller bones. Nothing else crosses or
   covers its bone or its words.
2. Every cause that we recorded is in the picture, joined to the bone it explains, and the bones
   alternate between slanted and level.
3. A cause has one reference number wherever it's listed, with or without its full stop, and no
   other cause has that number.
4. Each person's vote for a cause counts once, however many places it's written in, whatever the
   spacing around punctuation, and whichever separators list them.
5. The best-supported causes are highlighted, and so is every cause that ties at the cutoff.
6. A root cause is marked as shared exactly when it's listed under two or more headings. With
   `--trace`, it's exactly when nothing drives it and it drives two or more headings.
7. Swapping one list mark for another never changes the picture.
8. No cause is lost in tracing. Each is a root, is part of one, or is driven by one.
9. A person counts once among a root's backers, however many routes lead to their votes.
10. Writing a recurring cause's own causes out again in its other places changes no root's backers,
    headings or rank.
11. A written number stays with its cause, however other lines are added, removed or moved.
12. Writing a number changes no cause's votes or gold, and no root's backers, headings or rank.
13. Notes with no written number give the same bytes as they did before numbers could be written,
    except as rules 4, 14 and 15 require, or where wordings differ only in their spacing.
14. `--out` never replaces notes that have a cause, however the input arrived.
15. A word of up to 30 characters, in a script that uses spaces, is broken only after a hyphen.

## Other rules
- Two causes, headings or voters are the same if they differ only in case, invisible characters, the
  style of an apostrophe, how an accent was typed, or the punctuation and spacing that README.md
  lists. Numerals such as `½` and `Ⅳ` count as digits there.
- Each card keeps its own spelling, and the key uses the first.
- Turkish capitals get no special matching, so `IŞIK` and `Işık` are two causes, or two voters.
- Full stops alone are refused, as a line with no words or as a missing name.
- Invisible characters never change what a line means, even in its indentation, beside its mark,
  or inside its number.
- A line that's repeated under the same parent adds to the same bone, and isn't a second place.
- A root cause has no deeper cause in any place where it's listed. Without `--trace`, it turns up
  under a heading only if it's written there, and not just because a cause that it explains elsewhere
  is.
- Shared roots take six colors in turn, in order of number, so a seventh repeats the first.
- A cause may be listed under itself, as in a vicious circle. It then recurs, and never gets a
  diamond. In tracing it's a circle, which is a root if no other cause drives it.
- A number that's written on any line of a cause is its number in every place. The other causes take
  the lowest numbers that are left, in the order that they're first written. Headings have no numbers.
- One number on two causes, or two numbers on one, is refused at the later line.
- A bracket isn't white space, so `#5[Ana]` is a cause with the words "#5", while `#5 [Ana]` is
  refused. Likewise `#5:[Ana]` has the words "#5:". A list mark after a written number stays in the
  words, unless it's the number's own hyphen or dash.
- Causes with the same votes are in order of number, in the key and in the report.
- Ribs keep their order, starting at the head, and the first is above the spine. On any bone, the
  first cause is nearest its base.
- A deeper bone is smaller in its thickness. Its length is whatever its own causes need.
- A word that fits its shape's usual width isn't broken, even at a hyphen. A wider one may break after
  `-` or U+2010, but not after a dash, a non-breaking hyphen, or a hyphen at its start or its end.
- A word's 30 characters are those that a reader sees, with its letters and digits counted apart
  from its punctuation. They start again after a hyphen, or a character of a script without spaces.
- Words run from the right if their first letter is in Arabic, Hebrew or a script like them.
- A vote is a person's name beside a cause. There's no list of those present.
- A vote counts only for the cause that it's beside, and not for what that cause explains, though it
  makes the voter a backer of each root behind that cause. Votes on the problem or a heading are
  refused. A person may vote for any number of causes.
- Every place of a recurring cause shows its whole count of votes.
- A cause with no votes is never highlighted for support, even if fewer have votes than `--top` asks.
- `--top 0` highlights nothing for its votes, and picks no root to fix first.
- The report leaves out an empty section, with the blank line before it. Its words are as first
  written, with no marks added for their direction. Headings are in the order first written, a
  circle's causes in order of number, and "Best supported" in the key's order.
- The report's counts are plain digits, as in `1200 backers`, while the key's have commas.
- In the key's "Fix first" column, each cause of a circle has a row, and the last has the rank and
  the backers.
- With `--trace`, a card grows to hold its star or its diamond, so bones may move, and a rib may
  change sides.
- With `--trace`, the key's "Fix first" column is left out if there's no such root. The other columns
  keep their titles, and a dashed cause still lists the headings that it's written under.
- A separator of voters needs a name on both sides, so `[and Ana]`, `[Ana and, Bo]` and `[Ana and...]`
  are refused. A comma or a semicolon with an "and" after it is one separator.
- A voter's name has a letter before any digit, and its last word isn't `x`, `X` or `×` and then
  digits. Anything else is refused as a tally. Here the digits of any script count.
- Square brackets are only for voters.
- A list mark with no words is refused, so `2019.` or `a)` can't be a cause without a mark before it.
- A line's indentation has to extend that of the line above, or equal that of a line it follows on
  from, so tabs and spaces aren't interchangeable.
- Lines end with LF or CR LF. Any other line break, or a control character other than a tab, is
  refused, even in a comment. White space at the end of a line is ignored, whatever its kind.
- Nothing is written if the notes have a mistake. `--out` is checked first, so a refused file exits
  with 2 even then. The check follows links, so it also refuses `--out /dev/stdout >> notes.txt`.
