# Knitting Chart Library

An HTTP service that keeps knitters' charts, and recognizes the same motif when it has been
recolored, mirrored, shifted or repeated. Members upload charts, visitors browse the families that
fit their stitch count and lay charts out for it, and moderators review near matches. NOTES.md has
the open questions.

## Running it

    stet build
    ADMIN_NAME=aino ADMIN_PASSWORD='a long admin password' tmp/main

It listens on `HOST` and `PORT` (127.0.0.1:8080), and keeps its data in the folder `DATA` (data/).
`HOSTS` lists the public names that it answers to. The admin is created at the first start.

To make a second admin, restart it on the same data with another `ADMIN_NAME` and `ADMIN_PASSWORD`.
The name has to be one that no member has, and that no admin has had. An admin may leave while
another remains, and the last one gets 409 `last_admin`.

Two members' names can look alike, as `aino` does with a Latin or a Cyrillic `a`. A credit's
`member_id` tells them apart.

To try it:

    TOKEN=$(curl -s 127.0.0.1:8080/join --json '{"name": "ann", "password": "a long password"}' |
      sed 's/.*"token":"\([^"]*\)".*/\1/')
    printf '#...#...#\n##..##..#\n' > border.txt
    curl 127.0.0.1:8080/charts -H "Authorization: Bearer $TOKEN" \
      -F chart=@border.txt -F title=Sawtooth -F notes='From a mitten cuff'
    curl '127.0.0.1:8080/families?stitches=60'
    curl '127.0.0.1:8080/charts?stitches=60&knit=round'

## Routes

| Who | Route | |
|-|-|-|
| Anyone | `POST /join`, `POST /login` | Takes `name` and `password`, and returns the member's `id` and `token` |
| | `GET /families?stitches=N` | The families whose tile's width divides N, or all of them |
| | `GET /families/:id` | A family's tile. Add `/charts` for its charts, or `/variants` |
| | `GET /charts`, `GET /charts/:id` | A chart's credit, notes, box, edges, step, tile, family and transformation |
| | `GET /charts?stitches=N&knit=flat` | Just the charts that can be laid out at N stitches |
| | `GET /charts/:id/layout?stitches=N&rows=M&knit=flat` | The chart laid out at that size, with its title and credit |
| | `GET /charts/:id/original` | The file, as it was uploaded |
| | `GET /charts/:id/photos` | Its photos. Add `/:photo_id` for the picture |
| | `GET /healthz` | Whether the server is up |
| Member | `POST /charts` | A multipart form with the file `chart`, a `title`, and optional `notes` and `repeat`. Any other file is refused, and any other text field, even an empty one, gets 400 `unknown_field`. A resend gets 200 |
| | `POST /charts/:id/photos` | The body is a JPEG, PNG, WebP or GIF, for the member's own chart |
| | `DELETE /charts/:id/photos/:photo_id` | Their own photo, or for a moderator, anyone's |
| | `POST /logout`, `DELETE /me` | A member who leaves keeps their charts, photos and credit |
| Moderator | `GET /near-matches?verdict=pending` | Also `variant` or `different`. `charts_waiting` counts the charts still to be searched |
| | `PUT /near-matches/:id` | Takes one of those, as in `{"verdict": "variant"}` |
| Admin | `PUT`, `DELETE /moderators/:id` | Appoints or dismisses the member with that id |

A list has `items` and `next`. Pass `next` as `from` for the following page, and up to 200 as `limit`.

## Charts, families and near matches

A **chart** is UTF-8 text, with a line for each row and a character for each stitch. A space is a
color like any other, and every row has the same length. Empty lines before and after are ignored.
It can have 256 rows of 256 stitches in 64 colors, in 512 KiB, and a photo can have 20 MiB. A member
can keep 10,000 charts, of 64 MiB in all with their titles and notes, and 1 GiB of photos.
**These quotas are for each account, and anyone may join, so many accounts can fill the store.**

An upload is a **resend** if its member already has a chart with the same file, title, notes, and box or
lack of one. It gets 200 in place of 201, with the oldest such chart. Nothing is saved, so it works
even with a full quota. The file has to have the same name and the same bytes. Another member's copy,
or the same stitches in another file, is a new chart, since every file and credit is kept.

An upload that's saved uses up its `idempotency-key`, if it has one, for a day. Under that key a resend
gets 409 `already_done`, and any other upload gets 409 `key_reused` and isn't saved. A resend or a
refused form doesn't use up a new key.

A chart's **tile** is the smallest top left corner that repeats to give the whole chart. The edge may cut
the last repeat short, if two whole ones come before it. That's a guess, since a file doesn't say
whether it's cut off. So `X..X..X` is read as `X..` and never as a 7-stitch tile, and its shift
`XX..X..` is in another family, as is the same chart repeated twice. Those become near matches.
To leave nothing to guess, mark the repeat with a box.

A **family** has one standard tile. Each chart's `to_family` says how its own tile becomes that one:
mirror it, shift it left and up with the stitches wrapping around, and then replace the `colors`.

Two charts are a **near match** if one's tile, transformed and repeated, covers the other's tile (or
the whole chart, if that tile is too small) with few stitches wrong. That's at most 1 in 16 of the
stitches, 1 in 4 of those that aren't the commonest color, and 16 in all. `differences` lists them,
counting from 0 at the top left. Failing that, a chart that looks cut off may be read as whole repeats
across, down, both or neither, and the two are compared under all readings that make their repeats the
same size. So up to 80 by 80, exact copies that each show exactly one repeat or at least two, each way,
share a family or are a near match. Copies with one and a half repeats may need boxes to meet.

Where neither chart, or its box if it has one, is over **80 stitches or 80 rows,** every mirror and
shift is considered, and the one that leaves the fewest differences is shown. The colors are paired
greedily, so a pair can be missed only if it has over half of the differences allowed. The work on a
larger pair is limited. If its charts are nearly the same at very many placements, as on a checked
ground, it can be missed, or shown with more differences than it needs.

The search runs in the background, and takes about a quarter of a second for a new chart among
1,500, but up to a few seconds for each of the slowest pairs.

A chart's search takes the earlier charts oldest first, and stops while ten of its near matches are
undecided. It goes on as moderators decide them, and until then isn't counted in `charts_waiting`.

## Boxes and layouts

An upload's `repeat` marks a **box**, as `left,top,width,height`, counted from 0 at the chart's top
left. An empty field means no box. Anything else, or a box that's empty or reaches outside the chart,
gets 400 `bad_repeat`. A box can't be changed later. Once one is saved, a version from before boxes
won't start on the data.

A box holds whole repeats, and is never read as cut off. The chart's tile is the box's smallest top
left corner that repeats a whole number of times, both ways, to give the box. For families and near
matches the box is the whole chart, so `differences` count from its top left.

Every chart shows its `repeat`, or null, and these. For them, an unmarked chart's box is all of its
whole repeats, so what's cut off is its right or bottom edge.
- `edges` are how many stitches or rows lie outside the box, at the `left`, `right`, `top` and `bottom`.
- `step.across` is the fewest columns that repeat a whole number of times to give the box's columns,
  over the chart's full height, and `step.down` is the same for its rows. So a border can make a step
  larger than the tile, and a chart may not fit a count that its family is listed for.

A **layout** has the left edge, one or more whole steps and the right edge, and the same from top to
bottom. `knit=round` leaves out the left and right edges, and the default is `flat`. `stitches` and
`rows` run from 1 to 512, and one that's left out keeps the chart's own size, less any edges left out.
A count that can't be made gets 409 `does_not_fit`, whose message names the nearest that can. If both
are wrong, it's about the stitches.

One limit is that a few symbols, such as half of a flag or a bare accent, join the one before them. If
a layout puts two side by side at a seam, they're left so. The row has every stitch, but reads as
fewer characters than `width`.

A layout is built in memory, and isn't saved. The largest has 260 KB in plain letters, but 33 MB in
the longest symbols, and the server then needs about 100 MB for one.

## Photos

A photo is shown with only what displays it: its image data, unchanged, its color profile,
transparency and animation, and which way up it is. Everything else is left out, including other Exif
data such as a GPS position, XMP, IPTC, comments, text, thumbnails, parts of an unknown kind, and
whatever follows the picture's end. Image data and color profiles aren't decoded, so anything that's
been put inside those stays.

A photo whose parts can't be told apart, as when it's cut short, gets 400 `bad_photo`. If an earlier
version saved such a photo, it's still listed and can be removed, but its picture gets 404.

`bytes` and the quota count a photo **as it was sent**. It's stored that way too, so keep the data
folder and its backups private. The server reads a whole photo to find its parts, and does that for
four at a time, so allow at least 80 MiB of memory for it. An upload is held in memory as it arrives.

## How sure it is

The proofs cover the code that works out an answer or changes what's saved, provided that it
finishes. They take the store on trust. Three things are only tested, for every rule below: reading
a request (its form, grid and box), passing what was read to the proved code, and showing the answer.

**Proved**
- A saved chart or family is never changed or removed. That includes a chart's file, its credit and
  which family it's in. A chart is credited to the id and name of the member who uploads it.
- A form is accepted only if it has exactly one file, whose name and bytes are taken unchanged. Each
  of its text fields is taken as the title, the notes or the box, so none is dropped.
- A chart's tile, transformation and family id are saved with the file that they were worked out from.
- An upload isn't saved if its member already has a chart with the same file, title, notes and box.
  It's taken for a resend only then, and is matched with the oldest such chart. Which is oldest goes
  by the charts' ids, whose order is checked at every change.
- Repeating an unmarked chart's tile gives back every stitch, and no narrower or shorter tile would
  do, apart from one that's cut off before its second repeat ends.
- A box is accepted if it's inside the chart, and refused if not. A whole number of the chart's tiles
  give the box, and no narrower or shorter tile would do.
- The transformation stated for a chart turns its tile exactly into its family's tile, and neither
  merges nor splits a color.
- Two charts get the same family id if one's repeat can be recolored, mirrored and shifted into the
  other's. A box may hold any whole number of repeats, with anything drawn around it. In each
  direction, an unmarked chart has to show at least two whole repeats, or exactly one that doesn't
  look like a shorter repeat cut off. The id depends on the file and the box alone, so the order of
  uploads can't change it.
- A layout has exactly the stitches and rows that were asked for. Its edges are the chart's, and
  between them the box goes round and round. Flat, at the chart's own size, it's the chart.
- A layout is made if each count is the edges and one or more whole steps, and is refused if not.
  Two things are only tested: that the step used is the smallest, so that no count that fits is
  refused, and that the list of charts for a stitch count goes by the same rule.
- Every family listed for a stitch count is a saved one, and its `repeats` times its width is that
  count. No family that fits is filtered out. Splitting the list into pages is only tested.
- When two charts are found to be near, the `differences` are exactly the stitches that the
  transformation gets wrong, each once, and are within the three limits above. Choosing which part of
  each chart to compare, and saving the result, are only tested.
- Comparing two charts finds them near or not, and with as many differences, whichever came first.
- A near match is never removed, and nothing in it changes but its review. Only a moderator or an
  admin changes a review, and it then has their id. That it has their name, and the verdict that they
  sent, is only tested.

**Checked at every change,** which is refused otherwise
- A new chart's saved transformation gives its family's saved tile, and a family's id is its tile's
  hash. So two unlike motifs can't share a family, even if their hashes were equal.
- A new chart's id sorts after every earlier one, which the search relies on.
- A new near match names two saved charts, and links their families. Its newer chart then has at
  most ten that are undecided.
- Only a chart's uploader adds its photos, and a member's charts are within their quota.

**Only tested**
- Reading a file as a grid and a field as a box, and hashing a family's tile to its id.
- That what's drawn around a box makes no difference to a near match.
- That an unmarked chart's box is all of its whole repeats, that a step is a whole number of tiles,
  and that a 409 names the nearest counts. Layouts and their refusals are compared with a slow model.
- That charts which were saved before there were boxes are as they were, on a real journal from then.
- That a resend gets 200 and saves nothing, even with a full quota, and gets the oldest of three copies
  in a real journal from before. Tries are also sent at the same time, and through crashes.
- That under a used key only a resend is called done, also when uploads race for it and through crashes.
- All that responses show, including lists, downloads and a layout's symbols.
- That every family that fits is on exactly one page, even while others are being added.
- That the search finds the near matches, at their fewest differences. It's compared with trying every
  placement of two-color tiles and of dotted checks, and with planted mistakes in random tiles and in
  checks of up to eight colors.
- That exact copies which show one repeat or at least two, but are in different families because one
  looks cut off, are found as a near match, and that every reading of the same size is compared.
- That a pair of charts is still compared after a crash, when they're uploaded at the same time, and
  when the clock has stepped back.
- That a search which has stopped at ten undecided near matches goes on to the end.
- That a photo is shown with all that displays it and nothing else. Photos in the four formats are
  drawn from every kind of part, and compared byte for byte.
- That a member's photos, over all of their charts, are limited to 1 GiB.
- That the last admin can't leave.
- Access to each route, requests at the same time, crashes and disk faults, and the largest inputs.
