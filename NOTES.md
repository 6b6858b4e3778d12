# Notes

## Rules that must always hold
1. My file downloads exactly as I sent it, with my name on it, however many copies there are, and
   even after I leave. No chart is ever deleted.
2. If I'm told that my chart is saved or already done, the library has everything that I sent with
   it. However often I send the same upload, it's saved once, even if two tries arrive at the same
   time. (Copies that were saved before this rule stay.)
3. Repeating my chart's tile gives back every stitch of my file, or of my box if I marked one, and
   no smaller tile does. (A tile that's cut off needs two whole repeats, and a box is never cut off.)
4. A chart is in a family only if the transformation shown with it turns its tile exactly into the
   family's tile, without merging two colors.
5. The same motif is in the same family when it's recolored, mirrored, shifted or repeated, and
   stitches outside a box count for nothing, in families or in near matches. The one exception is a
   chart with no box that looks cut off. Even then, up to 80 by 80, exact copies that each show
   exactly one repeat or at least two, each way, share a family or are a near match.
6. The order that charts came in never changes the families, or whether two charts are a near match.
7. The list of families for my stitch count has every one whose tile goes around it a whole number
   of times, once, and no other. The charts listed for it are exactly those that I can lay out at it.
8. A layout has exactly the stitches and rows that I asked for, and never breaks a repeat or a
   border. Flat, at the chart's own size, it's the chart, stitch for stitch.
9. A near match's differences are exactly the stitches that its transformation gets wrong, and are
   within the limits in README.md.
10. An upload adds at most ten near matches, and each further one takes a moderator's decision, so
    the search may put a pair of charts off. It skips a pair only if they share a family, their
    families were suggested already, or neither's tile fits in the other chart, or in its box if it
    has one.
11. Only a moderator decides a near match, in their own name, and no decision moves a chart. Nobody
    removes a near match, or points it at other charts or families.
12. Nobody can read from the library where my photo was taken, and it looks just as it did when I
    sent it.
13. A member keeps at most 1 GiB of photos, over all of their charts.
14. The library's last admin can't leave, even if two admins try at once.

## Other rules

### Members
- Up to 600 members an hour may join from one address, and nobody can ban a member.
- A name is free again once its member leaves.

### Uploads
- A title has 1 to 200 characters and isn't blank, notes have up to 10,000, and a file's name has 1
  to 255 bytes. A second `title` or `notes` field is refused.
- A box's four numbers are plain digits, so a sign or a space gets `bad_repeat`, and so does a second
  `repeat` field.
- A form's faults are reported in this order: an unknown text field (such as `Title`, or `chart` sent
  as text), the title, the notes, the file, a box that can't be read, the chart's text, and a box
  that's outside the chart. A form that's refused is never a resend.
- A browser's file input that was left empty isn't a field or a file.
- A character is what a person sees as one, so "ä" is one color however it's encoded. Tabs and
  invisible stitches are refused. So is a chart with two symbols that differ only by an invisible
  character, or that are two kinds of space.
- To tell a resend, titles and notes are compared exactly, and an empty `notes` counts as left out.
- Under an `idempotency-key` that anything but a chart has used, a chart gets `key_reused`, even if
  it's a resend. Each member has their own keys.

### Families and near matches
- A quarter turn isn't the same motif.
- A pair of families is suggested once, whatever is decided. Any moderator can change a decision,
  and only the latest is kept.
- If each of two charts can cover the other, the way round with fewer differences is shown. In a tie,
  it's from the older chart to the newer. If the tiles aren't near, the reading with the fewest
  differences is shown.

### Lists and layouts
- Charts are listed newest first, a family's charts and near matches oldest first, and families by id.
- An empty `stitches` or `rows` counts as left out, but an empty `knit` gets 400. `knit` without
  `stitches` leaves no chart out of the list.
- A 409 `does_not_fit` names only counts that can be asked for, so never one over 512.

### Photos
- A photo that's sent again under the `idempotency-key` that saved it gets the first response, even
  if it has been removed since.
- A photo with no image data, or with stray bytes between its parts, counts as damaged. Exif data that
  can't be read is just left out.
- A photo's background color and pixel density are kept, since they can change how it looks. Its
  orientation is taken from Exif, and never from XMP.
