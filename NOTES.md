# Notes

## Open questions
- **Does a repeat that the chart's edge cuts off count?** Yes, once the chart shows two whole
  repeats in that direction, since knitters often chart "a multiple of 8, plus 1". The price is that
  `X..X..X` is read as `X..` and never as a 7-stitch tile. Its shift `XX..X..` is therefore in
  another family, as is the same chart repeated twice, and those go to the moderators as near matches.
  If only whole repeats counted, every such copy would share a family, but a chart with an extra edge
  stitch wouldn't, and would be listed for the wrong stitch counts. Asking the uploader would allow both.
- **What does a moderator's "yes" do?** It lists two families as variants of each other. It doesn't
  merge them, so a chain of small differences can't pull unlike motifs into one family.
- **Is a quarter turn the same motif?** No. The spec names only mirroring, and a stitch isn't square.
- **Can a chart be taken down?** No, by nobody, since the spec says that every original is kept. The
  owner may want an exception for copyright or abuse. A photo can be removed.
- **Should anyone be able to join?** They can, 600 an hour from one address, each with a full quota,
  and nobody can ban a member. So one person can fill the store for good, or bury the moderators'
  queue. The alternative is invitations, or letting an admin close an account and take down its charts.
- **Should a photo keep its record of where it was taken?** It does, since it's kept as it was sent.
  Photos are public, so that can show a member's home. The alternative is to show a copy without it.

## Rules that must always hold
1. My file downloads exactly as I sent it, with my name on it, however many copies there are, and
   even after I leave.
2. A chart is in a family only if the transformation shown with it turns its tile exactly into the
   family's tile, without merging two colors.
3. The same motif is in the same family when it's recolored, mirrored, shifted or repeated. (The first
   open question has the one exception.)
4. The families are the same whatever order the charts came in.
5. Repeating my chart's tile gives back every stitch of my file, and no smaller tile does. (A tile
   that's cut off needs two whole repeats.)
6. The list for my stitch count has every family that goes around it a whole number of times, once,
   and no other.
7. Only a moderator decides a near match, in their own name, and no decision moves a chart. Nobody
   removes a near match, or points it at other charts or families.
8. A near match's differences are exactly the stitches that its transformation gets wrong, and are
   within the limits in README.md.
9. The search skips a pair of charts only if they share a family, their families were suggested
   already, or neither's tile fits in the other chart. It may put a pair off, under the next rule.
10. An upload adds at most ten near matches, and each further one takes a moderator's decision.
11. The library's last admin can't leave, even if two admins try at once.

## Other rules
- An upload that's sent again under its `idempotency-key` isn't saved twice. It gets 409, and not
  the first response.
- A pair of families is suggested once, whatever is decided. Any moderator can change a decision,
  and only the latest is kept.
- A chart's title and notes can't be edited. A title has 1 to 200 characters, and notes up to 10,000.
- A form's text fields other than `title` and `notes` are ignored.
- A name is free again once its member leaves, so a credit also has the member's id.
- A character is what a person sees as one, so "ä" is one color however it's encoded. Tabs and
  invisible stitches are refused. So is a chart with two symbols that differ only by an invisible
  character, or that are two kinds of space.
- Charts are listed newest first, a family's charts and near matches oldest first, and families by id.
