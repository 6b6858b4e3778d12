# Notes

## Open questions
None.

## Rules that must always hold
1. My file downloads exactly as I sent it, with my name on it, however many copies there are, and
   even after I leave. No chart is ever deleted.
2. A chart is in a family only if the transformation shown with it turns its tile exactly into the
   family's tile, without merging two colors.
3. The same motif is in the same family when it's recolored, mirrored, shifted or repeated. (The one
   exception is a chart with no box that looks cut off, under Other rules.)
4. The families are the same whatever order the charts came in.
5. Repeating my chart's tile gives back every stitch of my file, or of my box if I marked one, and
   no smaller tile does. (A tile that's cut off needs two whole repeats, and a box is never cut off.)
6. The list of families for my stitch count has every one whose tile goes around it a whole number
   of times, once, and no other.
7. Only a moderator decides a near match, in their own name, and no decision moves a chart. Nobody
   removes a near match, or points it at other charts or families.
8. A near match's differences are exactly the stitches that its transformation gets wrong, and are
   within the limits in README.md.
9. The search skips a pair of charts only if they share a family, their families were suggested
   already, or neither's tile fits in the other chart, or in its box if it has one. It may put a
   pair off, under the next rule.
10. An upload adds at most ten near matches, and each further one takes a moderator's decision.
11. The library's last admin can't leave, even if two admins try at once.
12. Nobody can read from the library where my photo was taken, and it looks just as it did when I
    sent it.
13. A member keeps at most 1 GiB of photos, over all of their charts.
14. Two boxes that hold the same motif are in one family, whatever is drawn around them. Stitches
    outside a box count for nothing in near matches either.
15. A layout has exactly the stitches and rows that I asked for, and never breaks a repeat or a
    border. Flat, at the chart's own size, it's the chart, stitch for stitch.
16. The charts listed for my stitch count are exactly those that I can lay out at it.
17. However often I send the same upload, it's in the library once, even if two tries arrive at the
    same time. (Copies that were saved before this rule stay.)
18. If I'm told that my upload is saved or already done, the library has everything that I sent in
    it. (This is about charts. A photo that's been removed still gets its first response under its
    old key, which the owner has left so.)
19. Whether two charts are a near match never depends on which came first.
20. Up to 80 by 80, exact copies that each show exactly one repeat or at least two, each way, share a
    family or are a near match.

## Other rules
- An upload is a resend if its member already has a chart with the same file (name and bytes), title,
  notes, and box or lack of one. Titles and notes are compared exactly, and an empty `notes` or
  `repeat` counts as left out.
- A resend gets 200 with the oldest such chart. It saves nothing, starts no search and needs no room in
  the quota. A form is checked first, so one that's refused is never a resend.
- Two symbols that join at a layout's seam, such as halves of a flag, are left so. The row has every
  stitch, but reads as fewer characters than `width`.
- A repeat that the chart's edge cuts off counts after two whole ones. The file alone can't settle
  what `X..X..X` means, so that guess isn't to be sharpened. A member who knows can mark a box.
- A box's four numbers are plain digits, so a sign or a space gets `bad_repeat`, and so does a second
  `repeat` field.
- A 409 `does_not_fit` names only counts that can be asked for, so never one over 512.
- An empty `stitches` or `rows` counts as left out, as it does for families, but an empty `knit` gets
  400. `knit` without `stitches` leaves no chart out of the list.
- A moderator's yes links two families as variants, and never merges them.
- A quarter turn isn't the same motif.
- Anyone may join, up to 600 an hour from one address, and nobody can ban a member.
- A photo that's sent again under the `idempotency-key` that saved it gets the first response. Under a
  key that anything but a chart has used, a chart gets `key_reused`, even if it's a resend.
- Photos stay stored as they were sent, so the data folder and its backups hold their hidden records.
- A photo with no image data, or with stray bytes between its parts, counts as damaged. Exif data that
  can't be read is just left out.
- A photo's background color and pixel density are kept, since they can change how it looks. Its
  orientation is taken from Exif, and never from XMP.
- If each of two charts can cover the other, the way round with fewer differences is shown. In a tie,
  it's from the older chart to the newer. Other readings are tried only if the tiles aren't near, and
  then the one with the fewest differences is shown.
- A pair of families is suggested once, whatever is decided. Any moderator can change a decision,
  and only the latest is kept.
- A chart's title and notes can't be edited. A title has 1 to 200 characters, and notes up to 10,000.
- `unknown_field` comes before a bad title, notes, file or box, so `Title`, or `chart` sent as text,
  gets it too. A browser's file input that was left empty isn't a field or a file.
- A name is free again once its member leaves, so a credit also has the member's id.
- A character is what a person sees as one, so "ä" is one color however it's encoded. Tabs and
  invisible stitches are refused. So is a chart with two symbols that differ only by an invisible
  character, or that are two kinds of space.
- Charts are listed newest first, a family's charts and near matches oldest first, and families by id.
