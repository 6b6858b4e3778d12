# Reviews

## 2027-01-07, of a98fad2

**No bug found.** Seven known gaps could hurt a user, and are listed below for the owner to decide.

### What was tried, on the built server
- Odd files (line endings, a byte order mark, blank lines, accents, emoji, UTF-16), file names,
  titles, boxes and queries. Every original that was saved downloaded byte for byte.
- 900 random charts, recolored, mirrored, shifted, repeated, cut off and boxed, against a separate
  model, with kills in between: their tiles, families, steps, lists, 2,700 layouts or refusals, and
  the differences of 359 near matches. Another 1,479 pairs with planted mistakes were all found.
- 32 tries of one upload at once, and 40 alike charts uploaded during decisions and kills.
- Strangers and other members on photos, leaving and reusing a name, the last admin, both quotas
  with eight callers at once, and the largest charts.
- Photos with GPS, XMP and comments in all four formats, and 8,000 damaged ones.
- A second server on the same data, and a journal cut short. It refuses to start on either.

### Known gaps, for the owner to decide
README.md or NOTES.md names each of these. The ones most likely to hurt come first.

1. **A near match can be missed at mitten size, without warning.** Draw a 60 by 60 checkerboard,
   with `.` where row + column is even and `X` elsewhere. For i from 0 to 19, put `o` at row
   (i² + 3) mod 60 and column 7i mod 60. For a second chart, mirror that both ways, shift it 7 right
   and 7 down with wrapping, and change its top left stitch to `X`. They're one stitch apart, but in
   either order of upload there's no near match, and `charts_waiting` is 0. It's found at 52 by 52,
   or without the shift. README.md says that such a pair can be missed, but not that it can be so small.
2. **A slip in a form is saved for good.** An upload with `note=…` or `Repeat=0,0,3,1` gets 201,
   with no notes or no box, since unknown fields are ignored. The chart can't be edited or removed.
3. **A resend has to be the very same file.** The same member, title and stitches get 201 and a
   second listing if the line endings changed, or if `c.txt` became `c (1).txt`. This is NOTES.md's
   open question.
4. **A chart that's cut off can miss its family.** `X..X..X` and its shift `XX..X..` are in two
   families, and the first is listed for 12 stitches but not for 14. They do become a near match.
   But take the motif with the rows `X...O...`, `XX..OO..`, `.X.X.O..` and `..XX..O.`, and draw it one
   and a half times across (12 by 4), and then one and a half times down (8 by 6). Those are in two
   families, and are never suggested, since neither fits in the other.
5. **Another chart under a used `idempotency-key` is told that it's done.** It gets 409
   `already_done`, word for word as a true repeat does, and isn't saved. A photo gets `key_reused`.
6. **Anyone who joins can hold up the search.** About 225 of the largest charts, 200 of them noise,
   fit in two members' quotas, and were still being searched after 400 s on two cores. Nobody can
   ban a member or remove a chart. By comparison, 1,500 charts of mitten size took 133 s. Also, a
   chart of one stitch in a 63-byte symbol gives any visitor a layout of 32.5 MB.
7. **Photos.** A JPEG with no end marker or with a stray byte between its parts, and a GIF with no
   trailer, get 400 `bad_photo`. Text that's been put inside a color profile is still shown.
