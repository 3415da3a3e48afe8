# Fishbone Of Delays

Draws a meeting's notes as a fishbone diagram in SVG. The problem is the head, the headings are ribs,
and deeper causes are ever smaller bones, level and slanted by turns. The ribs go above or below the
spine, whichever packs them shorter, and their slanted outlines slide together.

    stet build
    tmp/main examples/visas.txt --out tmp/visas.svg
    tmp/main --top 5 < examples/visas.txt > tmp/visas.svg
    tmp/main examples/visas.txt --report
    tmp/main examples/visas.txt --trace --out tmp/traced.svg

## Writing the notes

    Visa applications are decided late
    Staff
      Too few officers [Amara, Bo]
        Hiring freeze [Amara, Chen]
    Systems
      No local technician
        Hiring freeze [Chen, Dina]

The first line is the problem. Headings follow, with each cause indented under what it explains, to
any depth. The people who voted for a cause go in brackets after it, with commas between them. Lines
with the same words are the same cause, so here "Hiring freeze" has one number and three votes. Blank
lines and lines that start with `//` are ignored.

**List marks.** One mark is ignored at the start of a line, when white space follows it:
- a bullet, which is any of `- * + • ◦ ▪ ‣ ● ○ ■ –`
- a label that ends in `.` or `)`, after the digits 0 to 9 in groups joined by full stops (`1.`,
  `12)`, `2.1.`), one lower-case letter from a to z (`a)`), or only lower-case i, v and x (`iv.`)

Other marks, such as `A.`, `(1)` or `→`, stay in the words, so "J. Smith is away" and "1.5 hour
queue" are kept whole. Words that look like a mark are taken for one, so write `- 3. Mai` to keep
"3. Mai".

**Punctuation.** When causes, headings or voters are compared, full stops at the end are ignored,
with any spaces among or before them. `“`, `”` and `„` match `"`, and the hyphens and dashes from
U+2010 to U+2014 match `-`. Other punctuation, such as `?`, `…` or `。`, tells two wordings apart.

**Spacing.** In those comparisons, a gap counts only between two letters or digits, whatever its size.
An accent or a vowel sign belongs to its letter. So "Scan / print" matches "Scan/print", and "J. R.
Okoro" matches "J.R. Okoro", but "Jo Ann" and "Joann" are two people. Spacing does matter in reading
list marks, numbers, separators and tallies.

**Voters.** Commas and semicolons part them, and so does "and" in any case, or "&", as a word of its
own. So `[Ana, Bo and Cy]` and `[Ana, Bo, and Cy]` are three people, "Sandy" and "R&D desk" are one
each, and `[Ana and]` is refused. Another language's "and" is part of a name, so `[Ana y Bo]` is one
person, while `[Visas and Passports desk]` is two. The Arabic comma and semicolon and the ideographic
comma `、` part voters too, as does every half-width, full-width, small or vertical form of these signs.

**Tallies** are refused, since nobody could tell whether two of them count the same person. That's
a voter with no letter before its first digit, as in `[5 votes]`, or whose last word is `x`, `X` or
`×` and then digits, as in `[Ana x2]`. "Max2" and "Desk 4" are names. There's no list of those
present, so "Ana x 2", "Ana (x2)" and a misspelled name each count as another person.

## Keeping a cause's number

Causes are numbered in the order that they're first written, so one new line can move every later
number. To keep a number that the minutes cite, start the cause's line with it, after any list mark:

    Late
    Staff
      Too few officers [Ana, Bo]
        #12 Hiring freeze [Cy]
    Systems
      Old scanners [Di]

"Hiring freeze" is now 12 in the picture, the key and the report. The other causes are numbered among
themselves from 1, so "Too few officers" is 1 and "Old scanners" is 2. They skip any number that's
written, so with `#2 Hiring freeze`, "Old scanners" would be 3. Only written numbers stay put, so write
in every one that the minutes cite.

- A written number is `#`, the digits 0 to 9, and then white space. Leading zeros are dropped, and
  gaps are fine. It isn't part of the cause's words, and one of the cause's lines is enough.
- One `:`, `.`, `)`, hyphen, or dash from U+2010 to U+2014 may follow it, with or without white space
  before. It's dropped with the number if white space or the line's end comes next. So `#12: Rework`
  and `#12 - Rework` are cause 12, "Rework", and `#12 -5 degrees` is cause 12, "-5 degrees".
- Whatever is ordered or named by number, such as tied roots or a circle, goes by these numbers. Bones
  keep the order in which they're written.
- It's a mistake to write a number outside 1 to 999999, a number with no words after it, one number
  on two causes, or two different numbers on a cause's lines.
- Any other `#` stays in the words, as in "#1st floor", "#12.5 hours", "#12-14 are shut", "# 5",
  "Desk #4", or a second number after the first. So does one on the problem or a heading.

**A cause whose words start like a number needs a number written before them,** on each of its lines.
`#3 window is shut` is cause 3, "window is shut", so write `#50 #3 window is shut` to keep the "#3".
To number words that start with a dash of their own, give the number a colon, as in `#50: — Rework`.

## Reading the picture

Each cause has its reference number on the left, and its votes, after a dot, on the right. A key
below the fish lists the highlighted causes.

| A card with | Is |
|-|-|
| a gold fill | one of the 3 causes with the most votes (or `--top N`), or tied with one |
| a diamond and a colored border | a root cause that turns up under several headings |
| a dashed border | any other cause that's listed more than once |

In the head, the cards and the key, a word of up to 30 characters stays whole, or breaks only after a
hyphen in it, and its shape grows to hold it. Longer words, and scripts that are written without
spaces, such as Chinese, Japanese or Thai, may be cut anywhere, with nothing to mark the cut.

The exit code is 1 for a mistake in the notes, which is reported with its line, 2 for a wrong option,
notes that can't be read or a refused `--out`, and 3 if the picture or the report can't be written.

## Saving

`--out` refuses, with exit code 2, to replace a file that may be notes. That's any file with an
indented line that isn't blank, even notes with a mistake, and any exact copy of what was read. Other
files are replaced without asking, including earlier pictures and reports. **If a refused file is
really unwanted, delete it** and run the command again. The check has limits:

- It refuses other indented files too, such as a report or a picture that an editor has indented.
- Notes with no indented line, which have no cause yet, are spared only if they're an exact copy.
- It reads UTF-8, and UTF-16 with a byte-order mark. In an older encoding such as Latin-1, it sees
  only plain spaces and tabs as indentation. It doesn't look inside a word processor's document.
- A file that it can't read is left alone, with exit code 3.
- It can't stop the shell, so `> notes.txt` still destroys the notes.

## Tracing causes to their roots

People vote mostly for symptoms, and a recurring cause has its own causes written out only once.
`--report` and `--trace` follow the chains for you.

- A cause **drives** each cause or heading that it's written directly under, in any place, and all
  that those drive in turn. A heading is never a cause, even with the same words.
- A **root** is a cause that nothing drives. A vicious circle is one root too, if no other cause
  drives it.
- A root's **backers** are the people who voted for it or for any cause that it drives, once each.
  Its rank is 1 plus the number of roots with more backers. Roots go in order of most backers, then
  most headings driven, then lowest number.
- A root is **to fix first** if it has a backer and its rank is within 3 (or `--top N`).

**Backers measure how much of the room's concern a root lies behind. They don't mean that fixing it
alone is enough,** since what it drives may have other roots too.

`--report` gives plain text in place of the picture, even with `--trace`. For these notes:

    Late
    Staff
      Too few officers [Ana, Bo]
        Hiring freeze [Cy]
    Systems
      Too few officers [Ana]
      Rework [Di]
        Haste
          Rework

`--report --top 1` prints:

    Late

    Fix first
    1. #2 Hiring freeze [3 backers; drives Staff · Systems]

    Other roots
    2. #3 Rework + #4 Haste [circle; 1 backer; drives Systems]

    Best supported
    #1 Too few officers [2 votes; from #2]

The numbers are the picture's. "Best supported" has the gold causes, and "from" lists the roots that
drive each, with a circle by its lowest number. One that's a root, or part of one, says "a root".

`--trace` puts the findings in the picture. The key starts with a "Fix first" column, which has each
such root's numbers, words, rank and backers. Numbers, votes and gold stay as they are.

| With `--trace`, a card with | Is |
|-|-|
| a star | a root to fix first, or part of a circle that is one |
| a diamond and a colored border | a cause that nothing drives and that drives several headings, even if it's written once. The key lists them |
| a dashed border | any other cause that's listed more than once, in a circle or not |

## What's proved

The proofs cover the steps between reading the lines and writing the result. These gaps apply to
every rule below:

- **Reading a line is only tested.** That includes its number, its voters, whether two wordings name
  the same cause or person, and which notes are refused.
- **Writing the result is only tested.** That includes all of the report and the key, and that the
  picture puts each bone and card where the layout says. The layout is the plan of the bones and
  cards, before they're slanted, without the head or the key.
- It isn't proved that the program always finishes without crashing.

The rules:

- **The notes become a tree.** Each heading or cause goes under the nearest line above it that's
  indented less, or else under the problem. Lines that repeat under the same parent make one bone, with
  the words of the first and the voters of all. No line or voter is lost, and none is added.
- **Bones keep to themselves.** In the layout, a bone may touch only its own card, the bone it
  explains and its own smaller bones. All other bones and cards are at least 16 pixels apart.
- **Nothing is left out or loose.** The layout has a bone and a card for every heading and for every
  place of a cause, and each is sent to be drawn. Each card meets its bone, and each bone meets the
  one it explains.
- **Bones alternate.** In the layout, the spine is level, and the bones on it are upright and level by
  turns. The upright ones are slanted when they're drawn.
- **One number.** Every cause has one number, which no other cause has. If a number is written on any
  of its lines, it's that one. The other causes take the lowest numbers from 1 that are left, in the
  order that they're first written.
- **Votes count once.** A cause's votes are the people who voted for it in any place, once each.
- **Ties.** A cause is picked as best supported exactly when it has a vote and fewer than N causes
  have more, where N is `--top`. So causes that tie are all picked, or none is. Fewer than N are
  picked only if no other cause has a vote.
- **Recurring causes.** A cause recurs exactly when it's in two or more places. Without `--trace`, it
  earns a diamond exactly when it's under two or more headings and has no deeper cause anywhere. Up to
  six such causes are all assigned different colors.
- **No cause is lost in tracing.** Each is a root, is part of one, or is driven by one. The causes in
  a root all drive each other, no other cause drives them, and no root is found twice.
- **Backers count once.** A root's backers are the people who voted for one of its causes or for one
  that it drives, once each. Its headings are just those that it drives.
- **Roots are ranked fairly.** Their ranks, their order and which are to fix first follow "Tracing
  causes to their roots" above. No root is passed over for one with the same backers or fewer.
- **Stars and diamonds.** With `--trace`, a cause earns a star exactly when it's a root to fix first,
  or part of one. It earns a diamond exactly when it's a root that isn't a circle and drives two or
  more headings. Telling which roots are circles is only tested, and so is that the picture gets the
  roots for the same notes and the same `--top`.
- **Each card is its own.** The card that's sent to be drawn on a bone is made from that bone's words,
  and has its cause's number, votes and kinds of highlight.
- **Checks come first.** No picture or report is saved or printed until the notes have been accepted
  and `--out` has passed its check. Which files that check refuses is only tested.

## What's only tested

- Reading a single line, which includes dropping its list mark, reading its number, parting its
  voters, deciding when two lines name the same cause or person, and which notes are accepted or
  refused. Generated notes mean the same with any list marks, final full stops, quotes, dashes,
  separators, signs after their numbers and gaps around punctuation.
- That writing numbers changes no cause's votes or gold, and no root's backers, headings or rank.
- Wrapping words, sizing cards, slanting the layout and writing the SVG. Tests read pictures of
  short and long meetings back, and measure them:
  - Only the right strokes touch, and each bone is drawn once, in order, level or slanted by turns,
    and thinner than the one it explains.
  - Words stay inside their card, the head or the key, stand out from it, and have nothing over them.
    Those that run from the right are marked so on every line.
  - A word of up to 30 characters is broken only after a hyphen.
  - The head touches only the spine, the key touches no part of the fish, and all is on the page.
  - Each card's words, number, votes and highlights match a plain model, and so do the key's words.
    That includes meetings with written numbers, and the order of the key's rows.
  - A shared root has the same color on each of its cards and in the key.
- Tracing, against a plain model on generated meetings:
  - Which roots are circles, all of the report's words, including its "from" lists, and that
    `--trace` draws the findings for the same notes and the same `--top`.
  - Traced pictures get the checks above on touching, on words and on the key. A star is inside its
    card, and clear of its words, number and votes.
  - Writing a cause's own causes out again changes no root's backers, headings or rank.
- That with up to ten ribs, no other choice of sides packs them shorter, measured before they're
  slanted and without the tail. With more, it's a good choice but may not be the best.
- The options, the exit codes, and that a mistake costs neither the notes nor an earlier picture.
- That `--out` spares notes with a cause whatever is read, and replaces any picture or report.
- Size. Time grows with the square of the number of causes: 10,000 take about a second, and 50,000
  about 16. Headings cost more: 500 take under a second, and 4,000 nearly a minute. With 10,000
  causes in long chains, circles and layers, `--report` took about 2 seconds at most, and `--trace`
  added about as much to the picture. It can add more if thousands of roots each drive their own list
  of hundreds of headings, which the key has to spell out.

The tests take each line of text to be as wide as the SVG says. That a viewer draws it so and in
the marked direction, and that the whole looks like a fish, were checked by eye in Chromium.
