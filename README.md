# Knitting Chart Library

A knitting community collects many copies of the same traditional motifs, drawn in other colors,
mirrored, shifted or repeated. This HTTP service keeps every copy with its contributor's name, and
recognizes which ones are the same motif. Members upload charts and photos, visitors find the motifs
that fit their stitch count, and moderators review the ones that are almost the same.

These words are used throughout.
- A **chart** is a text file with a line for each row and a character for each stitch's color.
- A chart's **tile** is the smallest part that repeats to give it. The tile of `X..X..` is `X..`.
- A **box** marks the part of a chart that repeats, if it also has borders or edge stitches.
- A **family** has all the charts whose tiles are the same, once they're recolored, mirrored and
  shifted. Charts join one automatically.
- A **near match** is a pair of charts from two families that differ in few stitches, if any.
- A **layout** is a chart that's been repeated to a knitter's own count of stitches and rows.
- A **resend** is an upload that its member has already sent. It isn't saved again.

NOTES.md has the rules that must always hold, and the finer points that this page leaves out.

## Running it

Build the server and start it.

    stet build
    ADMIN_NAME=aino ADMIN_PASSWORD='a long admin password' tmp/main

It listens on `HOST` and `PORT` (127.0.0.1:8080), and keeps its data in the folder `DATA` (data/).
`HOSTS` lists the public names that it answers to. The admin is created at the first start. To run
the proofs and the tests, use `stet prove --thorough` and `stet test --thorough --scripts`.

## An example

With a new server running, type the lines that begin with `$` into another terminal. They need curl
and jq. First, Ann joins, and uploads two repeats of a sawtooth border. The library finds its tile.

    $ URL=http://127.0.0.1:8080
    $ TOKEN=$(curl -s $URL/join --json '{"name": "ann", "password": "a long password"}' | jq -r .token)
    $ upload() { curl -s $URL/charts -H "Authorization: Bearer $TOKEN" -F chart=@$1 -F title=$2; }
    $ printf 'X...X...\nXX..XX..\n' > sawtooth.txt
    $ upload sawtooth.txt Sawtooth > sawtooth.json
    $ jq -c '{tile: .tile.rows, family_id}' sawtooth.json
    {"tile":["X...","XX.."],"family_id":"cdf536a7bbedaa156b32d5fd78ee8b13"}

Then she uploads one repeat of it, mirrored and in other colors. It lands in the same family.

    $ printf 'ooo#\noo##\n' > copy.txt
    $ upload copy.txt Copy | jq -c '{tile: .tile.rows, family_id}'
    {"tile":["ooo#","oo##"],"family_id":"cdf536a7bbedaa156b32d5fd78ee8b13"}

A visitor with 12 stitches finds that one family, with both charts in it. It goes around three times.

    $ curl -s "$URL/families?stitches=12" | jq -c '.items[] | {id, chart_count, repeats}'
    {"id":"cdf536a7bbedaa156b32d5fd78ee8b13","chart_count":2,"repeats":3}

The visitor lays the first chart out for 12 stitches. At 10, the pattern would break.

    $ CHART=$(jq -r .id sawtooth.json)
    $ curl -s "$URL/charts/$CHART/layout?stitches=12" | jq -r '.rows[]'
    X...X...X...
    XX..XX..XX..
    $ curl -s "$URL/charts/$CHART/layout?stitches=10" | jq -r .message
    the chart doesn't fit that many stitches. The nearest counts are 8 and 12

## Routes

| Who | Route | |
|-|-|-|
| Anyone | `POST /join`, `POST /login` | Takes `name` and `password`, and returns the member's `id` and `token` |
| | `GET /families?stitches=N` | The families whose tile's width divides N, or all of them |
| | `GET /families/:id` | A family's tile. Add `/charts` for its charts, or `/variants` |
| | `GET /charts`, `GET /charts/:id` | A chart's credit, notes, box, edges, step, tile, family and transformation, which are explained below |
| | `GET /charts?stitches=N&knit=flat` | Just the charts that can be laid out at N stitches |
| | `GET /charts/:id/layout?stitches=N&rows=M&knit=flat` | The chart laid out at that size, with its title and credit |
| | `GET /charts/:id/original` | The file, as it was uploaded |
| | `GET /charts/:id/photos` | Its photos. Add `/:photo_id` for the picture |
| | `GET /healthz` | Whether the server is up |
| Member | `POST /charts` | A multipart form with the file `chart`, a `title`, and optional `notes` and `repeat`. Any other file is refused, and any other text field, even an empty one, gets 400 `unknown_field`. A new chart gets 201 |
| | `POST /charts/:id/photos` | The body is a JPEG, PNG, WebP or GIF, for the member's own chart |
| | `DELETE /charts/:id/photos/:photo_id` | Their own photo, or for a moderator, anyone's |
| | `POST /logout`, `DELETE /me` | A member who leaves keeps their charts, photos and credit |
| Moderator | `GET /near-matches?verdict=pending` | Also `variant` or `different`. `charts_waiting` counts the charts still to be searched |
| | `PUT /near-matches/:id` | Takes one of those, as in `{"verdict": "variant"}` |
| Admin | `PUT`, `DELETE /moderators/:id` | Appoints or dismisses the member with that id |

A list has `items` and `next`. Pass `next` as `from` for the following page, and up to 200 as `limit`.

## Members

To make a second admin, restart the server on the same data with another `ADMIN_NAME` and
`ADMIN_PASSWORD`. The name has to be one that no member has, and that no admin has had. An admin may
leave while another remains, and the last one gets 409 `last_admin`.

Two members' names can look alike, as `aino` does with a Latin or a Cyrillic `a`. A credit's
`member_id` tells them apart.

## Uploads

A chart's file is UTF-8 text. A space is a color like any other, and every row has the same length.
Empty lines before and after are ignored. A chart can have 256 rows of 256 stitches in 64 colors, in
512 KiB, and a photo can have 20 MiB. A member can keep 10,000 charts, of 64 MiB in all with their
titles and notes, and 1 GiB of photos. A saved chart can't be edited or removed.

An upload is a resend if its member already has a chart with the same file, title, notes, and box or
lack of one. It gets 200 in place of 201, with the oldest such chart. Nothing is saved, so it works
even with a full quota. The file has to have the same name and the same bytes. Another member's copy,
or the same stitches in another file, is a new chart, since every file and credit is kept.

An upload that's saved uses up its `idempotency-key`, if it has one, for a day. Under that key a resend
gets 409 `already_done`, and any other upload gets 409 `key_reused` and isn't saved. A resend or a
refused form doesn't use up a new key.

## Tiles and families

A chart's tile is the smallest top left corner that repeats to give the whole chart. The edge may cut
the last repeat short, if two whole ones come before it. That's a guess, since a file doesn't say
whether it's cut off. So `X..X..X` is read as `X..` and never as a 7-stitch tile, and its family is
listed for 12 stitches but not for 14. Its shift `XX..X..` is in another family, as is the same chart
repeated twice. Those become near matches. To leave nothing to guess, mark the repeat with a box.

A family has one standard tile. Each chart's `to_family` says how its own tile becomes that one:
mirror it, shift it left and up with the stitches wrapping around, and then replace the `colors`.

## Boxes and layouts

An upload's `repeat` marks a box, as `left,top,width,height`, counted from 0 at the chart's top
left. An empty field means no box. Anything else, or a box that's empty or reaches outside the chart,
gets 400 `bad_repeat`. A box can't be changed later. Once one is saved, a version from before boxes
won't start on the data.

A box holds whole repeats, and is never read as cut off. The chart's tile is the box's smallest top
left corner that repeats a whole number of times, both ways, to give the box. For families and near
matches the box is the whole chart, so `differences` count from its top left.

Every chart shows its `repeat`, or null, along with its `edges` and its `step`. For those two, an
unmarked chart's box is all of its whole repeats, so what's cut off is its right or bottom edge.
- `edges` are how many stitches or rows lie outside the box, at the `left`, `right`, `top` and `bottom`.
- `step.across` is the fewest columns that repeat a whole number of times to give the box's columns,
  over the chart's full height, and `step.down` is the same for its rows. So a border can make a step
  larger than the tile, and a chart may not fit a count that its family is listed for.

A layout has the left edge, one or more whole steps and the right edge, and the same from top to
bottom. `knit=round` leaves out the left and right edges, and the default is `flat`. `stitches` and
`rows` run from 1 to 512, and one that's left out keeps the chart's own size, less any edges left out.
A count that can't be made gets 409 `does_not_fit`, whose message names the nearest that can. If both
are wrong, it's about the stitches.

One limit is that a few symbols, such as half of a flag or a bare accent, join the one before them. If
a layout puts two side by side at a seam, they're left so. The row has every stitch, but reads as
fewer characters than `width`.

A layout is built in memory, and isn't saved. The largest has 260 KB in plain letters, but 33 MB in
the longest symbols, and the server then needs about 100 MB for one.

## Near matches

Two charts are a near match if one's tile, transformed and repeated, covers the other's tile (or the
whole chart, if that tile is too small) with few stitches wrong. That's at most 1 in 16 of the
stitches, 1 in 4 of those that aren't the commonest color, and 16 in all. `differences` lists them,
counting from 0 at the top left. If a moderator decides that they're variants, each family lists the
other, and the two are never merged.

If the tiles aren't near, a chart that looks cut off is given other **readings**, as whole repeats
across, down, both or neither. The two are compared under all readings that make their repeats the
same size. So up to 80 by 80, exact copies that each show exactly one repeat or at least two, each way,
share a family or are a near match. Copies with one and a half repeats may need boxes to meet.

Where neither chart, or its box if it has one, is over **80 stitches or 80 rows,** every mirror and
shift is considered, and the one that leaves the fewest differences is shown. The colors are paired
greedily, so a pair can be missed only if it has over half of the differences allowed. The work on a
larger pair is limited. If its charts are nearly the same at very many placements, as on a checked
ground, it can be missed, or shown with more differences than it needs.

The search runs in the background, and takes about a quarter of a second for a new chart among
1,500, but up to a few seconds for each of the slowest pairs.

A chart's search takes the earlier charts oldest first, and stops while ten of its near matches are
undecided. It goes on as moderators decide them, and until then isn't counted in `charts_waiting`.

## Photos

A photo is shown with only what displays it: its image data, unchanged, its color profile,
transparency and animation, and which way up it is. Everything else is left out, including other Exif
data such as a GPS position, XMP, IPTC, comments, text, thumbnails, parts of an unknown kind, and
whatever follows the picture's end. Image data and color profiles aren't decoded, so anything that's
been put inside those stays.

A photo whose parts can't be told apart gets 400 `bad_photo`. That includes one that's cut short, even
a JPEG or a GIF that lacks only its end marker. If an earlier version saved such a photo, it's still
listed and can be removed, but its picture gets 404.

`bytes` and the quota count a photo **as it was sent**. It's stored that way too, so keep the data
folder and its backups private. The server reads a whole photo to find its parts, and does that for
four at a time, so allow at least 80 MiB of memory for it. An upload is held in memory as it arrives.

Showing a photo depends on the module `server/blobs`, which the toolchain doesn't document. The
documented `server/attachments` can only send a file whole, hidden records and all. So check that
photos still show when you upgrade the toolchain.

## Limits for whoever runs it

- **Quotas are for each account, and anyone may join, so many accounts can fill the store.**
- **Anyone who joins can hold up the search for near matches.** About 225 of the largest charts fit in
  two members' quotas. When that was tried, they were still being searched after 400 s on two cores,
  while 1,500 charts of mitten size took 133 s.
- Near its memory limit, the server may stop the upload of a large chart with 500, and seldom with
  507. The charts that it has saved stay intact.
- The server won't start on data that another server is using, or whose journal has been cut short.

## What's proved, and what's only tested

A rule that's **proved** holds for every input. The proofs cover the code that works out an answer or
changes what's saved, provided that it finishes, and they take the store on trust. A rule that's
**checked** is tested at every change to the saved data, and a change that breaks it is refused. A rule
that's **only tested** has held for the inputs that the tests try.

Three things are only tested for every rule below: reading a request (its form, grid and box), passing
what was read to the proved code, and showing the answer, including lists, downloads and a layout's
symbols. Access to each route, requests at the same time, crashes, disk faults and the largest inputs
are also only tested.

### Files and credit
- **Proved:** A saved chart or family is never changed or removed. That includes a chart's file, its
  credit and which family it's in. A chart is credited to the id and name of the member who uploads it.
- **Proved:** A form is accepted only if it has exactly one file, whose name and bytes are taken
  unchanged. Each of its text fields is taken as the title, the notes or the box, so none is dropped.
- **Checked:** A member's charts are within their quota.
- **Only tested:** Charts and near matches that earlier versions saved are shown as they were. The
  tests use real journals from those versions.

### Resends
- **Proved:** An upload isn't saved if its member already has a chart with the same file, title, notes
  and box. It's taken for a resend only then, and is matched with the oldest such chart, going by
  their ids.
- **Checked:** A new chart's id sorts after every earlier one. The search for near matches relies on
  that too.
- **Only tested:** A resend gets 200 and saves nothing, even with a full quota, and under a used key
  only a resend is called done. The tests also send uploads at the same time and through crashes, and
  resend a chart that an earlier version saved three times.

### Tiles and boxes
- **Proved:** Repeating an unmarked chart's tile gives back every stitch, and no narrower or shorter
  tile would do, apart from one that's cut off before its second repeat ends.
- **Proved:** A box is accepted if it's inside the chart, and refused if not. A whole number of the
  chart's tiles give the box, and no narrower or shorter tile would do.
- **Proved:** A chart's tile, transformation and family id are saved with the file that they were
  worked out from.
- **Only tested:** A file is read as the right grid, and a field as the right box. An unmarked chart's
  box is all of its whole repeats, and a step is a whole number of tiles.

### Families
- **Proved:** The transformation stated for a chart turns its tile exactly into its family's tile, and
  neither merges nor splits a color.
- **Proved:** Two charts get the same family id if one's repeat can be recolored, mirrored and shifted
  into the other's. A box may hold any whole number of repeats, with anything drawn around it. In each
  direction, an unmarked chart has to show at least two whole repeats, or exactly one that doesn't
  look like a shorter repeat cut off. The id depends on the file and the box alone, so the order of
  uploads can't change it.
- **Proved:** Every family listed for a stitch count is a saved one, and its `repeats` times its width
  is that count. No family that fits is filtered out.
- **Checked:** A new chart's saved transformation gives its family's saved tile, and a family's id is
  its tile's hash. So two unlike motifs can't share a family, even if their hashes were equal.
- **Only tested:** A tile is hashed to the right id. Every family that fits is on exactly one page of
  the list, even while others are being added.

### Layouts
- **Proved:** A layout has exactly the stitches and rows that were asked for. Its edges are the
  chart's, and between them the box goes round and round. Flat, at the chart's own size, it's the chart.
- **Proved:** A layout is made if each count is the edges and one or more whole steps, and is refused
  if not.
- **Only tested:** The step used is the smallest, so no count that fits is refused, and a 409 names the
  nearest counts. The list of charts for a stitch count goes by the same rule. The tests compare
  layouts and their refusals with a slow model.

### Near matches
- **Proved:** When two charts are found to be near, the `differences` are exactly the stitches that the
  transformation gets wrong, each once, and are within the three limits above.
- **Proved:** Comparing two charts finds them near or not, and with as many differences, whichever came
  first.
- **Proved:** A near match is never removed, and nothing in it changes but its review. Only a moderator
  or an admin changes a review, and it then has their id.
- **Checked:** A new near match names two saved charts, and links their families. Its newer chart then
  has at most ten that are undecided.
- **Only tested:** The right part of each chart is compared, so what's drawn around a box makes no
  difference, and every reading of the same size is tried. Exact copies that show one repeat or at
  least two, but are in different families because one looks cut off, are found as a near match.
- **Only tested:** The search finds the near matches, at their fewest differences. The tests compare it
  with trying every placement of two-color tiles and of dotted checks, and plant mistakes in random
  tiles and in checks of up to eight colors.
- **Only tested:** What the search finds is saved. A pair is still compared after a crash, when its
  charts are uploaded at the same time, and when the clock has stepped back. A search that has stopped
  at ten undecided near matches goes on to the end.
- **Only tested:** A review has its moderator's name, and the verdict that they sent.

### Photos and members
- **Checked:** Only a chart's uploader adds its photos.
- **Only tested:** A photo is shown with all that displays it and nothing else. The tests draw photos
  in the four formats from every kind of part, and compare them byte for byte.
- **Only tested:** A member's photos, over all of their charts, are limited to 1 GiB.
- **Only tested:** The last admin can't leave.
