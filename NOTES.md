# Notes

## Open questions
- **What is a vote?** SPEC.md doesn't say. Here a vote is a person's name beside a cause, so that
  "count once" has an exact meaning when two places list different votes: each person counts once.
  Anonymous tallies such as `[5]` are refused, since nobody could tell whether two of them overlap.
- **Is a tie at no votes a tie at the cutoff?** Here it isn't. If fewer causes have votes than
  `--top` asks for, the rest stay plain, or else one vote could light up the whole fish.
- **What is a root cause?** Here it's a cause that has no deeper cause in any place where it's listed.
  It turns up under a heading only if it's written there, and not just because a cause that it
  explains elsewhere is.

## Rules that must always hold
1. A cause touches only the bone it explains and its own smaller bones. Nothing else crosses or
   covers its bone or its words.
2. Every cause that we recorded is in the picture, joined to the bone it explains, and the bones
   alternate between slanted and level.
3. A cause has one reference number wherever it's listed, and no other cause has that number.
4. Each person's vote for a cause counts once, however many places it's written in.
5. The best-supported causes are highlighted, and so is every cause that ties at the cutoff.
6. A root cause is marked as shared exactly when it's listed under two or more headings.
