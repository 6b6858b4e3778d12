import random
import server/scenarios
import ./samples { grid_of, random_grid, repeated, star }
import ./scenes { settled_queue, sign_up, upload, with_server }

fn flipped(source: Grid, stitches: [(Int, Int)]) -> Grid {
  Grid.filled_by(source.width, source.height, (x, y) => {
    if stitches.has((x, y)) { source.rows[y][x] ^ 1 } else { source.rows[y][x] }
  })
}

fn differences(tile: Grid, target: Grid) -> List<(Int, Int)>? {
  find(tile, target)?.differences.map(stitch => (stitch.x, stitch.y))
}

test "one wrong stitch is found among many repeats" {
  chart = flipped(repeated(grid_of(star), 35, 20), [(34, 19)])
  expect differences(grid_of(star), chart) == [(34, 19)]
}

test "a repeat with one more edge stitch has no differences" {
  expect differences(grid_of(star), repeated(grid_of(star), 9, 9)) == []
}

test "a stitch in a third color is a difference" {
  expect differences(grid_of(star), grid_of(star.replace("XX...XX.", "XX.O.XX."))) == [(3, 3)]
}

test "at most one stitch in 16 may differ, and at most 16 in all" {
  (side, most) = each((8, 4), (40, 16))
  tile = random_grid(side, side, 2, 1)
  wrong = List.filled_by(most + 1, i => (i, i))
  expect differences(tile, flipped(tile, wrong[..most])) == wrong[..most]
  expect differences(tile, flipped(tile, wrong)) is none
}

test "a sparse motif isn't near a plain background" {
  expect differences(grid_of("."), flipped(repeated(grid_of("."), 20, 20), [(1, 1), (2, 7)]))
    is none
}

// The model tries every placement and each of these ways to pair the colors.
fn fewest_differences(tile: Grid, target: Grid, pairings: [List<Color>]) -> Int {
  var fewest = target.width * target.height
  for mirror in Mirror.all {
    for up in 0..tile.height {
      for left in 0..tile.width {
        placed =
          Placement { mirror, left, up }.lay(tile, target.width, target.height).rows.flatten()
        for becomes in pairings {
          var unequal = 0
          for at, color in target.rows.flatten() { unequal += Int(becomes[placed[at]] != color) }
          fewest = min(fewest, unequal)
        }
      }
    }
  }

  fewest
}

test "it finds what trying every placement finds" (placement: Placement, seed: u64) {
  var rng = random.new(seed)
  tile = random_grid(1 + rng.below(9), 1 + rng.below(9), 2, seed)
  exact = placement.lay(tile, tile.width + rng.below(8), tile.height + rng.below(8))
  mistakes = List.filled_by(rng.below(8), _ => (rng.below(exact.width), rng.below(exact.height)))
  target = flipped(exact, mistakes)

  fewest = fewest_differences(tile, target, [[0, 1], [1, 0]])
  expected = if fewest <= allowed_differences(target) { some(fewest) } else { none }
  expect find(tile, target)?.differences.size == expected
}

// A random tile this large has no symmetry, so the planted mistakes are the only answer.
test "in many colors, the differences are the mistakes that were made" (
  placement: Placement,
  seed: u64,
) {
  var rng = random.new(seed), swaps = List.filled_by(max_colors, color => Color(color))
  rng.shuffle(edit swaps)
  colors = 3 + rng.below(3)
  tile = random_grid(10 + rng.below(5), 10 + rng.below(5), colors, seed)
  chart = placement.lay(tile, tile.width + rng.below(8), tile.height + rng.below(8))

  // A mistake may be in a color that the tile doesn't have.
  var places = List.filled_by(chart.width * chart.height, at => at)
  rng.shuffle(edit places)
  mistakes = places[..rng.below(19)].sorted().map(at => (at % chart.width, at / chart.width))
  target = Grid.filled_by(chart.width, chart.height, (x, y) => {
    slip = if mistakes.has((x, y)) { 1 + rng.below(colors) } else { 0 }
    swaps[(chart.rows[y][x] + slip) % (colors + 1)]
  })

  stitches = target.rows.flatten()
  is_near = mistakes.size <= 16
    and 16 * mistakes.size <= stitches.size
    and swaps.all(background => 4 * mistakes.size <= stitches.count(color => color != background))
  expect differences(tile, target) == if is_near { some(mistakes) } else { none }
}

test "at most one in 4 of the stitches that aren't background may differ" {
  (pattern, is_near) = each((8, true), (7, false))
  target = Grid.filled_by(16, 16, (x, y) => if y == 3 and x < pattern { 1 } else { 0 })
  expect (find(flipped(target, [(5, 9), (12, 12)]), target) is not none) == is_near
}

test "one wrong stitch is found in a mirrored check, whose color changes at every stitch" {
  tile = grid_of("acbdacbd/cadbdaca/bcacadad/dbdbdada/acbcbdbd/dbdadada/bcadbcad/dadadacb")
  mirrored = grid_of("adbcadbc/dbdacaca/acacbdad/dbdbdada/bcacadbd/dadbdada/bdacbdac/dadadbca")
  expect differences(tile, mirrored) == [(2, 4)]
}

// Each block's color is drawn from those that the blocks to its left and above it can't have, so
// the places where the color changes say little about how the tile was moved.
fn blocks(edit rng: random.Rng, colors: Int) -> Grid {
  (block_width, block_height) = (1 + rng.below(2), 1 + rng.below(2))
  shades = random_grid(8 + 2 * rng.below(5), 8 + 2 * rng.below(5), colors / 2, u64(rng.below(9999)))
  Grid.filled_by(shades.width * block_width, shades.height * block_height, (x, y) => {
    (column, row) = (x / block_width, y / block_height)
    Color(2 * shades.rows[row][column] + (column + row) % 2)
  })
}

test "a copy that's well within the limits is found, however regular its blocks" (
  placement: Placement,
  seed: u64,
) {
  var rng = random.new(seed), swaps = List.filled_by(max_colors, color => Color(color))
  rng.shuffle(edit swaps)
  colors = 4 + 2 * rng.below(3)
  tile = blocks(edit rng, colors)
  chart = placement.lay(tile, tile.width + rng.below(8), tile.height + rng.below(8))

  half_the_limit = min(chart.width * chart.height / 32, 8)
  mistakes = List.filled_by(rng.below(half_the_limit + 1), _ => {
    (rng.below(chart.width), rng.below(chart.height))
  })

  target = Grid.filled_by(chart.width, chart.height, (x, y) => {
    slip = if mistakes.has((x, y)) { 1 + rng.below(colors) } else { 0 }
    swaps[(chart.rows[y][x] + slip) % (colors + 1)]
  })

  expect differences(tile, target) is some(found) and found.size <= mistakes.size
}

// Dots in a third color don't change a check's outline, so every placement looks promising.
fn dotted_check(edit rng: random.Rng, width: Side, height: Side, dots: Int) -> Grid {
  var chart = Grid.filled_by(width, height, (x, y) => Color((x + y) % 2))
  for _ in 0..dots { chart.rows[rng.below(height)][rng.below(width)] = 2 }
  chart
}

test "on a checked ground, it finds what trying every placement finds" (
  placement: Placement,
  seed: u64,
) {
  var rng = random.new(seed)
  (width, height, dots) = (10 + 2 * rng.below(5), 10 + 2 * rng.below(5), rng.below(14))
  tile = dotted_check(edit rng, width, height, dots)
  var target = placement.lay(tile, width + rng.below(4), height + rng.below(4))
  for _ in 0..rng.below(1 + rng.below(24)) {
    target.rows[rng.below(target.height)][rng.below(target.width)] = Color(rng.below(3))
  }

  pairings: List<List<Color>> = [[0, 1, 2], [0, 2, 1], [1, 0, 2], [1, 2, 0], [2, 0, 1], [2, 1, 0]]
  fewest = fewest_differences(tile, target, pairings)
  expected = if fewest <= allowed_differences(target) { some(fewest) } else { none }
  expect find(tile, target)?.differences.size == expected
}

test "at 80 by 80, even the last placement is tried" {
  set_time_limit(120s)
  var rng = random.new(1)
  tile = dotted_check(edit rng, 80, 80, each(6, 12, 40))
  var target = Placement { mirror: :both, left: 79, up: 79 }.lay(tile, 80, 80)
  target.rows[79][79] = 3
  expect differences(tile, target) == [(79, 79)]
}

// Two charts on a checked ground, which are one stitch apart once one is mirrored and shifted.
fn checks(side: Side, dots: Int) -> List<Text> {
  var first = Grid.filled_by(side, side, (x, y) => Color((x + y) % 2))
  for i in 0..dots { first.rows[(i * i + 3) % side][7 * i % side] = 2 }

  var second = Placement { mirror: :both, left: side - 7, up: side - 7 }.lay(first, side, side)
  second.rows[0][0] = 1
  [first, second].map(chart => chart.lines([".", "X", "o"]).join("\n"))
}

test "copies on a checked ground are shown one stitch apart" with scenarios {
  set_time_limit(120s)
  with_server(() => {
    ann = sign_up("ann")
    (side, dots) = each((24, 12), (60, 20), (80, 20), (20, 6), (20, 12))
    (files, first) = (checks(side, dots), each(0, 1))
    for file in [files[first], files[1 - first]] { _ = upload(ann, file) }
    expect ann.get("/families").int_at("items.size") == 2

    queue = settled_queue()
    expect queue.int_at("items.size") == 1 and queue.int_at("items.0.differences.size") == 1
  })
}
