# Fishbone Of Delays

Draws a meeting's notes as a fishbone diagram in SVG. The problem is the head, the headings are ribs,
and deeper causes are ever smaller bones, level and slanted by turns. The ribs go above or below the
spine, whichever packs them shorter, and their slanted outlines slide together.

    stet build
    tmp/main examples/visas.txt --out tmp/visas.svg
    tmp/main --top 5 < examples/visas.txt > tmp/visas.svg

## Writing the notes

    Visa applications are decided late
    Staff
      Too few officers [Amara, Bo]
        Hiring freeze [Amara, Chen]
    Systems
      No local technician
        Hiring freeze [Chen, Dina]

The first line is the problem. Headings follow, with each cause indented under what it explains, to
any depth. The people who voted for a cause go in brackets after it. Lines with the same words are
the same cause, so here "Hiring freeze" has one number and three votes. Blank lines, lines that start
with `//`, and bullets are ignored.

## Reading the picture

Each cause has its reference number on the left, and its votes, after a dot, on the right. A key
below the fish lists the highlighted causes.

| A card with | Is |
|-|-|
| a gold fill | one of the 3 causes with the most votes (or `--top N`), or tied with one |
| a diamond and a colored border | a root cause that turns up under several headings |
| a dashed border | any other cause that's listed more than once |

The exit code is 1 for a mistake in the notes, which is reported with its line, 2 for a wrong option
or a file that can't be read, and 3 if the picture can't be written.

## What's proved

These hold whenever the step in question finishes. That it never panics isn't proved.

- **Bones keep to themselves.** In the layout, before it's slanted, a bone may touch only its own
  card, the bone it explains and its own smaller bones. All other bones and cards are at least 16
  units apart.
- **Nothing is left out or loose.** The layout has the spine, and each bone in it has its card and
  all its smaller bones. Each card meets its bone, and each bone meets the one it explains.
- **One number.** Every cause has one number, which no other cause has.
- **Votes count once.** A cause's votes are the people who voted for it in any place, once each.
- **Ties.** A cause is picked as best supported exactly when it has a vote and fewer than N causes
  have more. None is passed over for one with the same votes or fewer, and fewer than N are picked
  only if no other cause has a vote.
- **Recurring causes.** A cause counts as recurring exactly when it's in two or more places, and as a
  shared root exactly when it's under two or more headings and has no deeper cause anywhere.

## What's only tested

- Reading the notes, which includes deciding when two lines name the same cause or person.
- Turning the layout and the counts into SVG. Tests read generated pictures back, measure which
  strokes touch, check that bones alternate and words stay in their cards, and compare each card's
  number, votes and highlights with a plain model.
- That with up to ten ribs, no other choice of sides packs them shorter. With more, it's a good
  choice but may not be the best.
- Size. Time grows with the square of the number of causes: 10,000 take about a second, and 50,000
  about 16.

The shape of the head, the fit of its words and the key's layout were checked by eye.
