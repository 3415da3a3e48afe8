# Fishbone Of Delays

This command turns the notes of a meeting into a fishbone diagram. It's for whoever takes the minutes
when a team meets to work out why something goes wrong, as a consulate's visa section does when its
applications are late. You write down the causes, the causes of those causes, and who voted for each.
The command draws them as an SVG picture, and highlights the causes that have the most votes and
those that turn up under several headings. It can also follow the causes to their roots, and write a
short report on which to fix first.

## From notes to a picture and a report

Run these commands in the project's folder. They build the program, save some notes and draw them.

```sh
stet build
cat > tmp/notes.txt <<'END'
Late
Staff
  Too few officers [Ana, Bo]
    Hiring freeze [Cy]
Systems
  Too few officers [Ana]
  Rework [Di]
    Haste
      Rework
END
tmp/main tmp/notes.txt --out tmp/fish.svg
```

The first line of the notes is the problem. Headings follow, with each cause indented under what it
explains, to any depth. The people who voted for a cause go in brackets after it. Lines with the same
words are the same cause, so "Too few officers" has one number, and Ana's vote for it counts once.

Open tmp/fish.svg in a web browser to see the picture. Then ask for the report:

```sh
tmp/main tmp/notes.txt --report --top 1
```

```text
Late

Fix first
1. #2 Hiring freeze [3 backers; drives Staff · Systems]

Other roots
2. #3 Rework + #4 Haste [circle; 1 backer; drives Systems]

Best supported
#1 Too few officers [2 votes; from #2]
```

"Too few officers" has the most votes, but the hiring freeze lies behind it, and so behind the votes
of three people. For a fuller meeting, try examples/visas.txt in place of tmp/notes.txt.

| Option | What it does |
|-|-|
| `--out FILE` | It saves the picture or the report, which is otherwise printed. |
| `--top N` | It sets how many causes are gold, and how many roots are to fix first. N is 3 unless you give it, and 0 picks none. |
| `--report` | It gives plain text in place of the picture, even with `--trace`. |
| `--trace` | It marks the roots to fix first in the picture. |

If no file is named, the notes are read from standard input. The exit code is 1 for a mistake in the
notes, which is reported with its line. It's 2 for a wrong option, notes that can't be read or a
refused `--out`, and 3 if the picture or the report can't be written.

## Reading the picture

The problem is the fish's head, the headings are its ribs, and deeper causes are ever smaller bones,
level and slanted by turns. The ribs go above or below the spine, whichever packs them shorter, and
their slanted outlines slide together. Each cause is on a card, with its reference number on the left
and its votes, after a dot, on the right. A key below the fish lists the highlighted causes.

| A card with | Is |
|-|-|
| a gold fill | one of the 3 causes with the most votes (or `--top N`), or tied with one |
| a diamond and a colored border | a root cause, which has no deeper cause anywhere, that's written under several headings |
| a dashed border | any other cause that's listed more than once |

In the head, the cards and the key, a word of up to 30 characters stays whole, or breaks only after a
hyphen in it, and its shape grows to hold it. Longer words, and scripts that are written without
spaces, such as Chinese, Japanese or Thai, may be cut anywhere, with nothing to mark the cut.

## Tracing causes to their roots

People vote mostly for symptoms, and a recurring cause has its own causes written out only once.
`--report` and `--trace` follow the chains for you.

- A cause **drives** each cause or heading that it's written directly under, in any place, and all
  that those drive in turn. A heading is never a cause, even with the same words.
- A **root** is a cause that nothing drives. A vicious circle is one root too, if no other cause
  drives it.
- A root's **backers** are the people who voted for it or for any cause that it drives, once each.
  Its rank is 1 plus the number of roots with more backers. Roots go in order of most backers, then
  most headings driven, then lowest number.
- A root is **to fix first** if it has a backer and its rank is within 3 (or `--top N`).

**Backers measure how much of the room's concern a root lies behind. They don't mean that fixing it
alone is enough,** since what it drives may have other roots too.

The report's numbers are the picture's. "Best supported" has the gold causes, and "from" lists the
roots that drive each, with a circle by its lowest number. One that's a root, or part of one, says
"a root".

`--trace` puts the findings in the picture. The key starts with a "Fix first" column, which has each
such root's numbers, words, rank and backers. Numbers, votes and gold stay as they are.

| With `--trace`, a card with | Is |
|-|-|
| a star | a root to fix first, or part of a circle that is one |
| a diamond and a colored border | a cause that nothing drives and that drives several headings, even if it's written once. The key lists them |
| a dashed border | any other cause that's listed more than once, in a circle or not |

## The fine points of the notes

Blank lines and lines that start with `//` are ignored.

**List marks.** One mark is ignored at the start of a line, when white space follows it:
- a bullet, which is any of `- * + • ◦ ▪ ‣ ● ○ ■ –`
- a label that ends in `.` or `)`, after the digits 0 to 9 in groups joined by full stops (`1.`,
  `12)`, `2.1.`), one lower-case letter from a to z (`a)`), or only lower-case i, v and x (`iv.`)

Other marks, such as `A.`, `(1)` or `→`, stay in the words, so "J. Smith is away" and "1.5 hour
queue" are kept whole. Words that look like a mark are taken for one, so write `- 3. Mai` to keep
"3. Mai".

**Punctuation.** When causes, headings or voters are compared, full stops at the end are ignored,
with any spaces among or before them. `“`, `”` and `„` match `"`, and the hyphens and dashes from
U+2010 to U+2014 match `-`. Other punctuation, such as `?`, `…` or `。`, tells two wordings apart.

**Spacing.** In those comparisons, a gap counts only between two letters or digits, whatever its size.
An accent or a vowel sign belongs to its letter. So "Scan / print" matches "Scan/print", and "J. R.
Okoro" matches "J.R. Okoro", but "Jo Ann" and "Joann" are two people. Spacing does matter in reading
list marks, numbers, separators and tallies.

**Voters.** Commas and semicolons part them, and so does "and" in any case, or "&", as a word of its
own. So `[Ana, Bo and Cy]` and `[Ana, Bo, and Cy]` are three people, "Sandy" and "R&D desk" are one
each, and `[Ana and]` is refused. Another language's "and" is part of a name, so `[Ana y Bo]` is one
person, while `[Visas and Passports desk]` is two. The Arabic comma and semicolon and the ideographic
comma `、` part voters too, as does every half-width, full-width, small or vertical form of these signs.

**Tallies** are refused, since nobody could tell whether two of them count the same person. That's
a voter with no letter before its first digit, as in `[5 votes]`, or whose last word is `x`, `X` or
`×` and then digits, as in `[Ana x2]`. "Max2" and "Desk 4" are names. There's no list of those
present, so "Ana x 2", "Ana (x2)" and a misspelled name each count as another person.

## Keeping a cause's number

Causes are numbered in the order that they're first written, so one new line can move every later
number. To keep a number that the minutes cite, start the cause's line with it, after any list mark:

    Late
    Staff
      Too few officers [Ana, Bo]
        #12 Hiring freeze [Cy]
    Systems
      Old scanners [Di]

"Hiring freeze" is now 12 in the picture, the key and the report. The other causes are numbered among
themselves from 1, so "Too few officers" is 1 and "Old scanners" is 2. They skip any number that's
written, so with `#2 Hiring freeze`, "Old scanners" would be 3. Only written numbers stay put, so write
in every one that the minutes cite.

- A written number is `#`, the digits 0 to 9, and then white space. Leading zeros are dropped, and
  gaps are fine. It isn't part of the cause's words, and one of the cause's lines is enough.
- One `:`, `.`, `)`, hyphen, or dash from U+2010 to U+2014 may follow it, with or without white space
  before. It's dropped with the number if white space or the line's end comes next. So `#12: Rework`
  and `#12 - Rework` are cause 12, "Rework", and `#12 -5 degrees` is cause 12, "-5 degrees".
- Whatever is ordered or named by number, such as tied roots or a circle, goes by these numbers. Bones
  keep the order in which they're written.
- It's a mistake to write a number outside 1 to 999999, a number with no words after it, one number
  on two causes, or two different numbers on a cause's lines.
- Any other `#` stays in the words, as in "#1st floor", "#12.5 hours", "#12-14 are shut", "# 5",
  "Desk #4", or a second number after the first. So does one on the problem or a heading.

**A cause whose words start like a number needs a number written before them,** on each of its lines.
`#3 window is shut` is cause 3, "window is shut", so write `#50 #3 window is shut` to keep the "#3".
To number words that start with a dash of their own, give the number a colon, as in `#50: — Rework`.

## Saving

`--out` refuses, with exit code 2, to replace a file that may be notes. That's any file with an
indented line that isn't blank, even notes with a mistake, and any exact copy of what was read. Other
files are replaced without asking, including earlier pictures and reports. **If a refused file is
really unwanted, delete it** and run the command again. The check has limits:

- It refuses other indented files too, such as a report or a picture that an editor has indented.
- Notes with no indented line, which have no cause yet, are spared only if they're an exact copy.
- It reads UTF-8, and UTF-16 with a byte-order mark. In an older encoding such as Latin-1, it sees
  only plain spaces and tabs as indentation. It doesn't look inside a word processor's document.
- A file that it can't read is left alone, with exit code 3.
- It can't stop the shell, so `> notes.txt` still destroys the notes.

## Limits that you may meet

The program gives no warning of any of these.

- **Any square bracket at the end of a line holds voters.** `Wrong form [DS-160]` has one vote, and
  its card loses the form's name. `[none]`, `[votes: 5]`, `[Ana +2]` and `[Ana/Bo]` are each one
  person, and `[Smith, J.]` is two. Names in `( )`, `［ ］` or `【 】` are just part of the words.
- **Tabs don't part voters,** so names that are pasted from a row of a spreadsheet are one vote.
- **Two keyboards can split a person or a cause.** The Arabic and the Persian yeh differ, and so do
  `'` and the Hebrew geresh, and `ＶＩＳＡ` and `VISA`. The character that stands for a pasted picture,
  U+FFFC, also tells two wordings apart.
- **Some of Word's bullets stay in the words,** and so can split a cause. These include `·`, `o` and
  U+F0B7. The other way around, "1. Stock" and "2. Stock", two floors in German, are one cause.
- **Indentation always makes a link.** If a long line is wrapped and indented, its second half becomes
  a deeper cause. Right-aligned labels, such as `viii.`, `ix.` and `x.`, turn a list into a chain. If a
  cause is commented out, its own causes go under the cause above it.
- **Markdown headings aren't understood.** An underline of `-----` becomes a heading itself, and so
  does each bullet under `## Staff` that isn't indented.
- **A comment has to be a whole line.** `- // Hiring freeze [Ana]` is a cause with a vote, and
  `Hiring freeze // since May` is a different cause from "Hiring freeze".
- **Some viewers draw votes over a cause's words.** librsvg 2.54, which many Linux programs use,
  doesn't fit a line to its given width, as Chromium does, so Russian capitals can overrun.
- **An Arabic circle can seem to have its numbers swapped in the report,** on a page that runs from
  the left. The text is right, but the report adds no marks for direction.
- **Time grows with the square of the size.** 10,000 causes take about a second, and 50,000 about 16.
  500 headings take under a second, and 4,000 nearly a minute. With 10,000 causes in long chains,
  circles and layers, `--report` took about 2 seconds at most, and `--trace` added about as much to the
  picture. It can add more if thousands of roots each drive their own list of hundreds of headings.

## What's proved

`stet prove` shows that these rules hold for all notes. They cover the steps between reading the lines
and writing the result. "The layout" here is the plan of the bones and cards, before they're slanted,
without the head or the key.

- **The notes become a tree.** Each heading or cause goes under the nearest line above it that's
  indented less, or else under the problem. Lines that repeat under the same parent make one bone, with
  the words of the first and the voters of all. No line or voter is lost, and none is added.
- **Bones keep to themselves.** In the layout, a bone may touch only its own card, the bone it
  explains and its own smaller bones. All other bones and cards are at least 16 pixels apart.
- **Nothing is left out or loose.** The layout has a bone and a card for every heading and for every
  place of a cause, and each is sent to be drawn. Each card meets its bone, and each bone meets the
  one it explains.
- **Bones alternate.** In the layout, the spine is level, and the bones on it are upright and level by
  turns. The upright ones are slanted when they're drawn.
- **One number.** Every cause has one number, which no other cause has. If a number is written on any
  of its lines, it's that one. The other causes take the lowest numbers from 1 that are left, in the
  order that they're first written.
- **Votes count once.** A cause's votes are the people who voted for it in any place, once each.
- **Ties.** A cause is picked as best supported exactly when it has a vote and fewer than N causes
  have more, where N is `--top`. So causes that tie are all picked, or none is. Fewer than N are
  picked only if no other cause has a vote.
- **Recurring causes.** A cause recurs exactly when it's in two or more places. Without `--trace`, it
  earns a diamond exactly when it's under two or more headings and has no deeper cause anywhere. Up to
  six such causes are all assigned different colors.
- **No cause is lost in tracing.** Each is a root, is part of one, or is driven by one. The causes in
  a root all drive each other, no other cause drives them, and no root is found twice.
- **Backers count once.** A root's backers are the people who voted for one of its causes or for one
  that it drives, once each. Its headings are just those that it drives.
- **Roots are ranked fairly.** Their ranks, their order and which are to fix first follow "Tracing
  causes to their roots" above. No root is passed over for one with the same backers or fewer.
- **Stars and diamonds.** With `--trace`, a cause earns a star exactly when it's a root to fix first,
  or part of one. It earns a diamond exactly when it's a root that isn't a circle and drives two or
  more headings. The roots are those for the same notes and the same `--top` as the picture.
- **Each card is its own.** The card that's sent to be drawn on a bone is made from that bone's words,
  and has its cause's number, votes and kinds of highlight.
- **Checks come first.** No picture or report is saved or printed until the notes have been accepted
  and `--out` has passed its check.

## What's only tested

`stet test --scripts` tries the rest, on written cases and on generated meetings. The rules above
rest on the first two of these.

- **Reading a line is only tested.** That covers its list mark, its number and its voters, whether two
  wordings name the same cause or person, and which notes are refused. Generated notes mean the same
  with any list marks, final full stops, quotes, dashes, separators, signs after their numbers and gaps
  around punctuation.
- **Writing the result is only tested.** That covers the report, the key, wrapping words, sizing cards,
  slanting the layout and drawing each bone and card where it says. The tests compare the report with
  a plain model. They read pictures back, with and without `--trace` and written numbers, and check
  these things:
  - Only the right strokes touch, and each bone is drawn once, level or slanted by turns. Without
    `--trace`, they also check that it's in order, and thinner than the one it explains.
  - Words stay inside their card, the head or the key, stand out from it, and have nothing over them.
    Those that run from the right are marked so on every line.
  - A star is inside its card, and clear of the card's words, number and votes.
  - A word of up to 30 characters is broken only after a hyphen.
  - The key touches no part of the fish, and all is on the page. The head touches only the spine.
  - Each card's words, number, votes and highlights match a plain model, and so do the key's rows.
  - A shared root has the same color on each of its cards and in the key.
- Which roots are circles is checked against a plain model.
- Writing numbers changes no cause's votes or gold. Neither that nor writing a cause's own causes out
  again changes a root's backers, headings or rank.
- With up to ten ribs, no other choice of sides packs them shorter, measured before they're slanted
  and without the tail. With more, it's a good choice but may not be the best.
- The options and the exit codes work as described. `--out` spares notes with a cause whatever is
  read, and replaces any picture or report.
- The program finishes without crashing, on notes of up to 10,000 causes.

The tests take each line of text to be as wide as the SVG says. That a viewer draws it so and in
the marked direction, and that the whole looks like a fish, were checked by eye in Chromium.

## Finding your way in the code

Each module in src/ starts by saying what it does, and its tests are beside it in a .tests file.

| To | The modules are |
|-|-|
| run the command | `main`, and `saving`, which guards `--out` |
| read the notes | `notation` and `voter_list` for a line, `matching` for wordings, `outline` for the tree, and `mistakes` |
| count and trace | `causes`, `numbering`, `ranking`, `chains` and `tracing` |
| place the bones | `layout`, `packing` and `ribs` |
| write the result | `report`, and `picture` with `anatomy`, `cards`, `marks`, `key`, `lettering`, `direction` and `canvas` |

The tests share `samples` and `styles`, which generate notes, `reading` and `viewer`, which sum up
what was read and drawn, and `model`, which works out the right answers apart from the program.
