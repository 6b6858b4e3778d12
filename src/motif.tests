import random
import ./grid { max_colors }
import ./samples { Sample, SampleSide, grid_of, random_grid, repeated, shown }
import ./tile { smallest_tile }

fn family_of(chart: Grid) -> Text { family_id(identify(smallest_tile(chart)).standard_tile) }

fn are_related(a: Str, b: Str) -> Bool { family_of(grid_of(a)) == family_of(grid_of(b)) }

expect are_related("XX./X../...", "..X/.XX/XXX")
expect are_related("XO../X...", "..OX/...X")
expect are_related("X./../..", ".X.X./...../...../.X.X./...../.....")
expect not are_related("X..", "X/./.")
expect not are_related("X.O", "X..")
expect not are_related("XX..", "X.")

// Saved charts are filed under these ids, so they must never change.
test "a motif's standard tile and id are fixed" {
  standard_tile = identify(grid_of("#..o./.#.../##.o.")).standard_tile
  expect shown(standard_tile) == "....X/.O.XX/.O.X."
  expect family_id(standard_tile) == "71d4876abbc5d10cbc244ca8b36aeba3"
}

// The model, which shares no code with the program. It mirrors and shifts whole lists, and writes
// each result with its colors renamed in order.
fn every_form(tile: Grid) -> List<Text> {
  var forms = List<Text>(), rows = copy tile.rows
  for turn in 0..4 {
    if turn % 2 == 0 { rows.reverse() } else { rows = rows.map(row => row.reversed()) }
    for _ in 0..tile.height {
      rows.rotate_left(1)
      for _ in 0..tile.width {
        for edit row in rows { row.rotate_left(1) }
        var names = Map<Color, Int>(), form = ""
        for row in rows {
          for color in row {
            if not names.has(color) { names[color] = names.size }
            form.add("{names[color]} ")
          }

          form.add("/")
        }

        forms.push(form)
      }
    }
  }

  forms
}

test "every small tile is grouped as the model groups it" {
  set_time_limit(120s)
  (width, height, colors) = each((4, 3, 2), (2, 5, 2), (1, 10, 2), (10, 1, 2), (2, 3, 3), (2, 2, 4))
  var id_of_form = Map<Text, Text>(), form_of_id = Map<Text, Text>()
  for number in 0..colors.pow(width * height) {
    tile =
      Grid.filled_by(width, height, (x, y) => Color(number / colors.pow(y * width + x) % colors))
    form = every_form(tile).min() else panic("a tile has a form")
    id = family_id(identify(tile).standard_tile)
    expect id_of_form.get_or_insert(form, id) == id and form_of_id.get_or_insert(id, form) == form
  }
}

fn disguised(tile: Grid, placement: Placement, seed: u64) -> Grid {
  var rng = random.new(seed), swaps = List.filled_by(max_colors, color => Color(color))
  rng.shuffle(edit swaps)
  placed = placement.lay(tile, tile.width, tile.height)
  Grid.filled_by(tile.width, tile.height, (x, y) => swaps[placed.rows[y][x]])
}

test "a motif keeps its family when it's recolored, mirrored, shifted and repeated" (
  sample: Sample,
  placement: Placement,
  seed: u64,
  extra: SampleSide,
) {
  tile = sample.grid()
  chart = repeated(tile, 2 * tile.width, 2 * tile.height)
  other = repeated(disguised(tile, placement, seed), chart.width + extra, 3 * tile.height)
  expect family_of(other) == family_of(chart)
}

test "a large or sparse tile has one standard form" {
  tile = each(
    random_grid(40, 30, max_colors, 1),
    Grid.filled_by(30, 40, (x, y) => if (x, y) is (3, 5) | (9, 30) | (4, 5) { 1 } else { 0 }),
    Grid.filled_by(24, 24, (x, y) => Color((x + y) % 24)),
  )
  other = disguised(tile, Placement { mirror: each(Mirror.all), left: 7, up: 19 }, 2)
  expect identify(other).standard_tile == identify(tile).standard_tile
}
