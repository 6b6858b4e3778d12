import ./samples { Sample, grid_of }

fn is_ruled_out(tile: Grid, placement: Placement, target: Grid, limit: Int) -> Bool {
  var stitches_read = 0
  rule_out(tile, placement, target, limit, edit stitches_read)
}

test "a color that's split or merged counts as a wrong stitch" {
  (tile, target) = each(("XXX...", "XXO..."), ("XXO...", "XXX..."))
  expect is_ruled_out(grid_of(tile), Placement {}, grid_of(target), 0)
  expect not is_ruled_out(grid_of(tile), Placement {}, grid_of(target), 1)
}

test "splits and merges add up" {
  (tile, target) = (grid_of("XX..OOX."), grid_of("XX..X.OO"))
  expect is_ruled_out(tile, Placement {}, target, 2)
}

// The model tries every way to pair four colors.
fn fewest_wrong(placed: Grid, target: Grid) -> Int {
  var fewest = target.width * target.height
  for number in 0..256 {
    becomes = List.filled_by(4, from => (number >> (2 * from)) & 3)
    if Set.of(becomes).size < 4 { continue }

    var wrong = 0
    for y, row in target.rows {
      for x, to in row { wrong += Int(becomes[placed.rows[y][x]] != to) }
    }

    fewest = min(fewest, wrong)
  }

  fewest
}

test "a placement that some pairing would allow is never ruled out" (
  tile: Sample,
  placement: Placement,
  target: Sample,
) {
  fewest = fewest_wrong(placement.lay(tile.grid(), target.width, target.height), target.grid())
  expect not is_ruled_out(tile.grid(), placement, target.grid(), fewest)
}
