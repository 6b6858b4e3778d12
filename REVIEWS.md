# Reviews

## 2027-01-07, of a98fad2

**No bug found.** Seven known gaps could hurt a user, and are listed below for the owner to decide.

### What was tried, on the built server
- Odd files (line endings, a byte order mark, blank lines, accents, emoji, UTF-16), file names,
  titles, boxes and queries. Every original that was saved downloaded byte for byte.
- 900 random charts, recolored, mirrored, shifted, repeated, cut off and boxed, against a separate
  model, with kills in between: their tiles, families, steps, lists, 2,700 layouts or refusals, and
  the differences of 359 near matches. Another 1,479 pairs with planted mistakes were all found.
- 32 tries of one upload at once, and 40 alike charts uploaded during decisions and kills.
- Strangers and other members on photos, leaving and reusing a name, the last admin, both quotas
  with eight callers at once, and the largest charts.
- Photos with GPS, XMP and comments in all four formats, and 8,000 damaged ones.
- A second server on the same data, and a journal cut short. It refuses to start on either.

### Known gaps, for the owner to decide
README.md or NOTES.md names each of these. The ones most likely to hurt come first.

1. **A near match can be missed at mitten size, without warning.** Draw a 60 by 60 checkerboard,
   with `.` where row + column is even and `X` elsewhere. For i from 0 to 19, put `o` at row
   (i² + 3) mod 60 and column 7i mod 60. For a second chart, mirror that both ways, shift it 7 right
   and 7 down with wrapping, and change its top left stitch to `X`. They're one stitch apart, but in
   either order of upload there's no near match, and `charts_waiting` is 0. It's found at 52 by 52,
   or without the shift. README.md says that such a pair can be missed, but not that it can be so small.
2. **A slip in a form is saved for good.** An upload with `note=…` or `Repeat=0,0,3,1` gets 201,
   with no notes or no box, since unknown fields are ignored. The chart can't be edited or removed.
3. **A resend has to be the very same file.** The same member, title and stitches get 201 and a
   second listing if the line endings changed, or if `c.txt` became `c (1).txt`. This is NOTES.md's
   open question.
4. **A chart that's cut off can miss its family.** `X..X..X` and its shift `XX..X..` are in two
   families, and the first is listed for 12 stitches but not for 14. They do become a near match.
   But take the motif with the rows `X...O...`, `XX..OO..`, `.X.X.O..` and `..XX..O.`, and draw it one
   and a half times across (12 by 4), and then one and a half times down (8 by 6). Those are in two
   families, and are never suggested, since neither fits in the other.
5. **Another chart under a used `idempotency-key` is told that it's done.** It gets 409
   `already_done`, word for word as a true repeat does, and isn't saved. A photo gets `key_reused`.
6. **Anyone who joins can hold up the search.** About 225 of the largest charts, 200 of them noise,
   fit in two members' quotas, and were still being searched after 400 s on two cores. Nobody can
   ban a member or remove a chart. By comparison, 1,500 charts of mitten size took 133 s. Also, a
   chart of one stitch in a 63-byte symbol gives any visitor a layout of 32.5 MB.
7. **Photos.** A JPEG with no end marker or with a stray byte between its parts, and a GIF with no
   trailer, get 400 `bad_photo`. Text that's been put inside a color profile is still shown.

## 2027-01-07, a second review, of 5c3ca0c

**Two small bugs found.** In each, a near match is missed without warning. Both need a chart with no
box that looks cut off. No file or credit was lost, and no chart was put in a wrong family.

### Bugs, worst first
A `/` separates rows. Each example starts with an empty library, and no chart has a box.

1. **Two exact copies that look cut off can be neither one family nor a near match.**
   - Input: take the 7 by 7 motif `X..X..X/......./......./X..X..X/......./......./X..X..X`. Upload
     it repeated across to 17 stitches (17 by 7), and then repeated down to 17 rows (7 by 17).
   - Right answer: a near match with no differences. README.md says that "exact copies which look cut
     off, and so are in different families, are found as a near match". Each chart has two whole
     repeats before its cut, as README.md asks, and each one's tile fits in the other chart, so this
     isn't gap 4 above. (README.md's paragraph that defines a near match doesn't reach this pair, so
     it promises less than that sentence does.)
   - What it did: the tiles are 7 by 3 and 3 by 7, in two families. `GET /near-matches` has no items
     and `charts_waiting` is 0, in either order of upload. It's the same with 15 in place of 17, but
     with 14 or 21 the pair is found.
2. **Whether a near match is found can depend on which chart came first.**
   - Input: A is `........./X...X...X/.........`, and B is `....X..../XX...X.../.........`, which is A
     shifted one to the right, with one more stitch. Upload B, and then A.
   - Right answer: a near match that's wrong only at x 4, y 0, which is what uploading A and then B
     gives. A looks cut off, and read as whole repeats it's B's size. One stitch is within B's limits:
     1 in 16 of 27 stitches, and 1 in 4 of four `X`s. README.md's rule says nothing of order. It
     allows a miss from pairing colors greedily or from limited work, but the search manages this
     same two-color pair in the other order.
   - What it did: no near match, and `charts_waiting` is 0.

### What was tried, on the built server
- 22,000 pairs of small charts in up to four colors, uploaded in both orders, against a model that
  tries every placement and every pairing of colors. Of about 8,500 near matches, ten were missed,
  all as in bug 2. Nothing was suggested that the model rules out.
- Lists of charts and families so large that a page ends early, at four limits and six stitch counts.
  Each item came once, in order. Also bad cursors, and deciding the largest near matches.
- 1,500 real PNG, JPEG and GIF files. Two were refused, both cut short. Of the rest, each of the 1,496
  that another decoder could read gave it the same pixels when shown.
- Photos by `HEAD`, ranges and conditions, and 12 MiB sent and fetched at 0.5 Mbit/s. Also 600 broken
  connections, 30 large uploads at once, removal during a download, and a restart after the uploader left.
- A second admin after 300 members, one admin demoting another, and names that look alike.
- Uploading until a 200 MB memory limit was reached, and then a kill. Every chart that got 201 was
  intact. Near that limit, the server library stops an upload of a 500 KB file with 500, and seldom 507.

### Two more gaps, for the owner to decide
8. **A credit can look like another member's.** `аino`, with a Cyrillic `а`, can join beside the admin
   `aino`. Only the member's id tells their credits apart.
9. **A removed photo's `idempotency-key` still says that it's saved.** Send a photo under a key, remove
   it, and send it again under that key. It gets 201 with the old id, as NOTES.md says, but the chart
   doesn't have the photo.
