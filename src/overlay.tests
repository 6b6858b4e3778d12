import random
import ./samples { grid_of, random_grid, repeated }

const star = "...X..../..XXX.../.XX.XX../XX...XX./.XX.XX../..XXX.../...X..../........"

fn flipped(source: Grid, stitches: [(Int, Int)]) -> Grid {
  Grid.filled_by(source.width, source.height, (x, y) => {
    if stitches.has((x, y)) { source.rows[y][x] ^ 1 } else { source.rows[y][x] }
  })
}

fn differences(tile: Grid, target: Grid) -> List<(Int, Int)>? {
  find(tile, target)?.differences.map(stitch => (stitch.x, stitch.y))
}

test "one wrong stitch is found among many repeats" {
  chart = flipped(repeated(grid_of(star), 35, 20), [(34, 19)])
  expect differences(grid_of(star), chart) == [(34, 19)]
}

test "a repeat with one more edge stitch has no differences" {
  expect differences(grid_of(star), repeated(grid_of(star), 9, 9)) == []
}

test "a stitch in a third color is a difference" {
  expect differences(grid_of(star), grid_of(star.replace("XX...XX.", "XX.O.XX."))) == [(3, 3)]
}

test "at most one stitch in 16 may differ, and at most 16 in all" {
  (side, most) = each((8, 4), (40, 16))
  tile = random_grid(side, side, 2, 1)
  wrong = List.filled_by(most + 1, i => (i, i))
  expect differences(tile, flipped(tile, wrong[..most])) == wrong[..most]
  expect differences(tile, flipped(tile, wrong)) is none
}

test "a sparse motif isn't near a plain background" {
  expect differences(grid_of("."), flipped(repeated(grid_of("."), 20, 20), [(1, 1), (2, 7)]))
    is none
}

// The model tries every placement and both ways of pairing two colors.
fn fewest_differences(tile: Grid, target: Grid) -> Int {
  var fewest = target.width * target.height
  for mirror in Mirror.all {
    for up in 0..tile.height {
      for left in 0..tile.width {
        placed =
          Placement { mirror, left, up }.lay(tile, target.width, target.height).rows.flatten()
        var unequal = 0
        for at, color in target.rows.flatten() { unequal += Int(placed[at] != color) }
        fewest = min(fewest, min(unequal, placed.size - unequal))
      }
    }
  }

  fewest
}

test "it finds what trying every placement finds" (placement: Placement, seed: u64) {
  var rng = random.new(seed)
  tile = random_grid(1 + rng.below(9), 1 + rng.below(9), 2, seed)
  exact = placement.lay(tile, tile.width + rng.below(8), tile.height + rng.below(8))
  mistakes = List.filled_by(rng.below(8), _ => (rng.below(exact.width), rng.below(exact.height)))
  target = flipped(exact, mistakes)

  fewest = fewest_differences(tile, target)
  expected = if fewest <= allowed_differences(target) { some(fewest) } else { none }
  expect find(tile, target)?.differences.size == expected
}
