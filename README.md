# Knitting Chart Library

An HTTP service that keeps knitters' charts, and recognizes the same motif when it has been
recolored, mirrored, shifted or repeated. Members upload charts, visitors browse the families that
fit their stitch count, and moderators review near matches. NOTES.md has the open questions.

## Running it

    stet build
    ADMIN_NAME=aino ADMIN_PASSWORD='a long admin password' tmp/main

It listens on `HOST` and `PORT` (127.0.0.1:8080), and keeps its data in the folder `DATA` (data/).
`HOSTS` lists the public names that it answers to. The admin is created at the first start.

    TOKEN=$(curl -s 127.0.0.1:8080/join --json '{"name": "ann", "password": "a long password"}' |
      sed 's/.*"token":"\([^"]*\)".*/\1/')
    printf '#...#...#\n##..##..#\n' > border.txt
    curl 127.0.0.1:8080/charts -H "Authorization: Bearer $TOKEN" \
      -F chart=@border.txt -F title=Sawtooth -F notes='From a mitten cuff'
    curl '127.0.0.1:8080/families?stitches=60'

## Routes

| Who | Route | |
|-|-|-|
| Anyone | `POST /join`, `POST /login` | Takes `name` and `password`, and returns the member's `id` and `token` |
| | `GET /families?stitches=N` | The families whose tile's width divides N, or all of them |
| | `GET /families/:id` | A family's tile. Add `/charts` for its charts, or `/variants` |
| | `GET /charts`, `GET /charts/:id` | A chart's credit, notes, tile, family and transformation |
| | `GET /charts/:id/original` | The file, as it was uploaded |
| | `GET /charts/:id/photos` | Its photos. Add `/:photo_id` for the picture |
| | `GET /healthz` | Whether the server is up |
| Member | `POST /charts` | A multipart form with the file `chart`, a `title` and optional `notes` |
| | `POST /charts/:id/photos` | The body is a JPEG, PNG, WebP or GIF, for the member's own chart |
| | `DELETE /charts/:id/photos/:photo_id` | Their own photo, or for a moderator, anyone's |
| | `POST /logout`, `DELETE /me` | A member who leaves keeps their charts, photos and credit |
| Moderator | `GET /near-matches?verdict=pending` | Also `variant` or `different`. `charts_waiting` counts the charts still to be searched |
| | `PUT /near-matches/:id` | Takes one of those, as in `{"verdict": "variant"}` |
| Admin | `PUT`, `DELETE /moderators/:id` | Appoints or dismisses the member with that id |

A list has `items` and `next`. Pass `next` as `from` for the following page, and up to 200 as `limit`.

## Charts, families and near matches

A **chart** is UTF-8 text, with a line for each row and a character for each stitch. A space is a
color like any other, and every row has the same length. Empty lines before and after are ignored.
It can have 256 rows of 256 stitches in 64 colors, in 512 KiB, and a photo can have 20 MiB. A member
can keep 10,000 charts, of 64 MiB in all, and 1 GiB of photos.

Its **tile** is the smallest top left corner that repeats to give the whole chart. The edge may cut
the last repeat short, if two whole ones come before it.

A **family** has one standard tile. Each chart's `to_family` says how its own tile becomes that one:
mirror it, shift it left and up with the stitches wrapping around, and then replace the `colors`.

Two charts are a **near match** if one's tile, transformed and repeated, covers the other's tile (or
the whole chart, if that tile is too small) with few stitches wrong. That's at most 1 in 16 of the
stitches, 1 in 4 of those that aren't background, and 16 in all. `differences` lists them, counting
from 0 at the top left. The search runs in the background, and takes about a quarter of a second for
a new chart among 1,500. It tries only the 64 likeliest placements, and pairs the colors greedily,
so it can miss a borderline pair.

## How sure it is

**Proved**
- No route or job changes or removes a saved chart or family. That includes a chart's file, its
  credit and which family it's in. A chart is credited to the id of the member who uploads it.
- Repeating the tile that's found for a grid gives back every stitch, and no narrower or shorter tile
  would do.
- The transformation that's found for a tile turns it exactly into its standard tile, and neither
  merges nor splits a color.
- The test of a stitch count accepts a tile exactly when it goes around a whole number of times.

**Checked at every change,** which is refused otherwise
- A new chart's saved transformation gives its family's saved tile, and a family's id is its tile's hash.
- Only a moderator decides a near match, and only a chart's uploader adds its photos. Quotas hold.

**Only tested**
- That every recoloring, mirror image, shift and repeat of a motif reaches the same family, in any
  order of uploads. Every tile of several small sizes is compared with a plain model, and larger ones
  are generated.
- Reading a file as a grid, copying the member's name, and all that responses show, including lists
  and downloads.
- The search for near matches, against trying every placement of two-color tiles.
- Access to each route, requests at the same time, crashes and disk faults, and the largest inputs.
